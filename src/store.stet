// The data folder. Each trip has its own files, so damage to one can't affect another: its plan in
// trips/, and how far it has got in progress/.
import error
import io
import json
import ./escalation { Progress }
import ./trips { Trip }

pub type Store { root: Path }

// The folders are private, since they say who is away from home and how to reach their family.
pub fn open(root: Path) -> Store {
  io.make_private_folders("{root}/trips")
  io.make_private_folders("{root}/progress")
  Store { root }
}

// Keeps out a second worker. The system releases the lock however this process ends.
pub fn Store.lock_for_watching(self) -> io.Lock {
  io.lock("{@root}/progress/", 0s) catch io.Error { reason: :busy, .. } {
    fail error.other("another worker is already watching {@root.display()}")
  }
}

fn Store.trip_file(self, id: Str) -> Path { "{@root}/trips/{id}.json" }
fn Store.progress_file(self, id: Str) -> Path { "{@root}/progress/{id}.json" }

// Adding the very same trip again succeeds, so it's safe to repeat a command that was interrupted.
pub fn Store.add(self, trip: Trip) {
  file = @trip_file(trip.id)
  contents = json.encode(trip)
  io.save_new(file, contents) catch io.Error { reason: :exists, .. } {
    if io.read(file) != contents.bytes {
      fail error.other("there's already a trip called {trip.id}")
    }

    io.sync_parent(file)
  }
}

// This leaves out other names, such as the temporary file of a save that was killed.
pub fn Store.trip_ids(self) -> List<Text> {
  io.list_names("{@root}/trips").filter_map(name => if name.starts_with(".") {
    none
  } else {
    name.strip_suffix(".json").map(id => copy id)
  })
}

pub fn Store.trip(self, id: Str) -> Trip {
  trip = json.decode_saved<Trip>(io.read(@trip_file(id)))
  if trip.id != id { fail error.other("its file holds another trip, {trip.id}") }
  trip
}

pub fn Store.progress(self, id: Str) -> Progress {
  saved = io.read(@progress_file(id)) catch io.Error { reason: :missing, .. } { return Progress {} }
  json.decode_saved<Progress>(saved)
}

pub fn Store.save_progress(self, id: Str, progress: Progress) {
  io.save(@progress_file(id), json.encode(progress))
}

// Keeps a file that can't be read for a person to look at, where the next save won't replace it.
pub fn Store.set_progress_aside(self, id: Str) {
  io.rename(@progress_file(id), "{@root}/progress/{id}.json.damaged")
}
