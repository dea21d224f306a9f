// escalator add FILE
//
// Keeps hikers' trips in a data folder.
import cli
import error
import io
import json
import ./store
import ./trips

// Alerts the contacts of hikers who miss a check-in.
data Options {
  data: cli.File?,  // where trips and their progress are kept (default: ./data)
  command: Command,
}

type Command =
  | add(file: cli.File)  // add the trip that a JSON file describes

Options is cli.Cli { data as "--data FOLDER", command as "COMMAND" }

fn add(folder: Path, file: Path) {
  trip = trips.parse(io.read(file)) catch json.Error(e) {
    fail error.other("{file.display()} isn't a valid trip: {e}")
  }

  store.open(folder).add(trip)
  Console.print("Added {trip.id}. Its first check-in is due at {trip.checkpoints[0]}.")
}

fn run(options: Options) {
  folder = options.data?.path() else "data"
  match options.command {
    :add(file) => add(folder, file.path())
  }
}

fn main() -> u8 {
  options = cli.read<Options>("escalator") catch e { return cli.report(e) }
  run(options) catch e { return io.report(1, "escalator: {e}") }
  0
}
