// The data folder. Each trip has its own files, so damage to one can't affect another: its plan in
// trips/, and how far it has got in progress/. When it ends, it gets an empty file in ended/.
// `end --safe` leaves ID.safe there, and the worker adds the other once the all-clears have gone
// out.
import error
import io
import json
import ./escalation { Progress }
import ./trips { Trip }

pub type Store { root: Path }

// The folders are private, since they say who is away from home and how to reach their family.
pub fn open(root: Path, durable: Bool = true) -> Store {
  io.make_private_folders("{root}/trips", durable)
  io.make_private_folders("{root}/progress", durable)
  io.make_private_folders("{root}/ended", durable)
  Store { root }
}

// A disk that can't sync mustn't keep the worker from starting. Its saves will report the trouble.
pub fn open_for_watching(root: Path) -> Store {
  open(root) catch _ { open(root, durable: false) }
}

// Keeps out a second worker. The system releases the lock however this process ends.
pub fn Store.lock_for_watching(self) -> io.Lock {
  io.lock("{@root}/progress/", 0s) catch io.Error { reason: :busy, .. } {
    fail error.other("another worker is already watching {@root.display()}")
  }
}

fn Store.trip_file(self, id: Str) -> Path { "{@root}/trips/{id}.json" }
fn Store.ended_file(self, id: Str) -> Path { "{@root}/ended/{id}" }
fn Store.safe_file(self, id: Str) -> Path { "{@root}/ended/{id}.safe" }
fn Store.progress_file(self, id: Str) -> Path { "{@root}/progress/{id}.json" }

// An id is never reused, or a new trip would inherit an old one's progress and acknowledgments.
// Adding the very same trip again succeeds, so it's safe to repeat a command that was interrupted.
pub fn Store.add(self, trip: Trip) {
  if @has_ended(trip.id) or @is_safe(trip.id) {
    fail error.other("the trip {trip.id} has ended, and an id can't be used again")
  }

  file = @trip_file(trip.id)
  contents = json.encode(trip)
  io.save_new(file, contents) catch io.Error { reason: :exists, .. } {
    if io.read(file) != contents.bytes {
      fail error.other("there's already a trip called {trip.id}")
    }

    io.sync_parent(file)
  }
}

// This leaves a mark, and doesn't move the plan, since a power loss can tear a move between
// folders.
pub fn Store.end(self, id: Str) {
  @check_exists(id)
  io.save(@ended_file(id), "")
}

pub fn Store.end_as_safe(self, id: Str) {
  @check_exists(id)
  if @has_ended(id) and not @is_safe(id) { fail error.other("the trip {id} has already ended") }
  io.save(@safe_file(id), "")
}

fn Store.check_exists(self, id: Str) {
  if not io.exists(@trip_file(id)) { fail error.other("there's no trip called {id}") }
}

pub fn Store.is_safe(self, id: Str) -> Bool { io.exists(@safe_file(id)) }

pub fn Store.has_ended(self, id: Str) -> Bool { io.exists(@ended_file(id)) }

// Returns the ids of the trips that the worker isn't done with. The temporary file of a save is
// hidden.
pub fn Store.active_ids(self) -> List<Text> {
  ended = Set.of(io.list_names("{@root}/ended"))
  var ids = List<Text>()
  for name in io.list_names("{@root}/trips") {
    id = name.strip_suffix(".json") else continue
    if not id.starts_with(".") and not ended.has(id) { ids.push(id) }
  }

  ids
}

pub fn Store.trip(self, id: Str) -> Trip {
  trip = json.decode_saved<Trip>(io.read(@trip_file(id)))
  if trip.id != id { fail error.other("its file holds another trip, {trip.id}") }
  trip
}

pub fn Store.progress(self, id: Str, contact_count: Size) -> Progress {
  claim if succeeds { result.notices.has_only_known_contacts(contact_count) }

  saved = io.read(@progress_file(id)) catch io.Error { reason: :missing, .. } { return Progress {} }
  progress = json.decode_saved<Progress>(saved)
  if not progress.notices.has_only_known_contacts(contact_count) {
    fail error.other("it names an unknown contact")
  }

  progress
}

pub fn Store.save_progress(self, id: Str, progress: Progress) {
  io.save(@progress_file(id), json.encode(progress))
}

// Keeps a file that can't be read for a person to look at, where the next save won't replace it.
pub fn Store.set_progress_aside(self, id: Str) {
  io.rename(@progress_file(id), "{@root}/progress/{id}.json.damaged")
}
