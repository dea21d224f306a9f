// The data folder. Each trip has its own file in trips/, so damage to one can't affect another.
import error
import io
import json
import ./trips { Trip }

pub type Store { root: Path }

// The folders are private, since they say who is away from home and how to reach their family.
pub fn open(root: Path) -> Store {
  io.make_private_folders("{root}/trips")
  Store { root }
}

fn Store.trip_file(self, id: Str) -> Path { "{@root}/trips/{id}.json" }

// Adding the very same trip again succeeds, so it's safe to repeat a command that was interrupted.
pub fn Store.add(self, trip: Trip) {
  file = @trip_file(trip.id)
  contents = json.encode(trip)
  io.save_new(file, contents) catch io.Error { reason: :exists, .. } {
    if io.read(file) != contents.bytes {
      fail error.other("there's already a trip called {trip.id}")
    }

    io.sync_parent(file)
  }
}

// This leaves out other names, such as the temporary file of a save that was killed.
pub fn Store.trip_ids(self) -> List<Text> {
  io.list_names("{@root}/trips").filter_map(name => if name.starts_with(".") {
    none
  } else {
    name.strip_suffix(".json").map(id => copy id)
  })
}

pub fn Store.trip(self, id: Str) -> Trip {
  trip = json.decode_saved<Trip>(io.read(@trip_file(id)))
  if trip.id != id { fail error.other("its file holds another trip, {trip.id}") }
  trip
}
