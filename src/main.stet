// escalator add FILE | end ID [--safe] | watch
//
// Keeps hikers' trips in a data folder, and watches them. MESSAGES_URL and ALERTS_URL say where the
// two services are, and MESSAGES_TOKEN and ALERTS_TOKEN are their tokens.
import cli
import client
import error
import io
import json
import sockets
import unix
import web
import ./alert_service { AlertService }
import ./log_queue { Backlog, QueuedLog }
import ./message_service { MessageService }
import ./watcher { Watcher }
import ./store
import ./trips

// Alerts the contacts of hikers who miss a check-in.
data Options {
  data: cli.File?,  // where trips and their progress are kept (default: ./data)
  command: Command,
}

type Command =
  | add(file: cli.File)            // add the trip that a JSON file describes
  | end(id: trips.TripId, Ending)  // stop watching a trip, even during an alarm
  | watch(Timing)                  // watch every trip until stopped

data Ending {
  safe: Bool,  // tell anyone who was alerted that the hiker is safe
}

data Timing {
  poll: PositiveDuration = 30s,  // how often to ask the services for news, and to retry what failed
  wait: PositiveDuration = 15m,  // how long each contact has to answer
}

type PositiveDuration = Duration where it > 0s, "must be more than 0s"

Ending is cli.Cli
Timing is cli.Cli { poll as "--poll DURATION", wait as "--wait DURATION" }
Options is cli.Cli { data as "--data FOLDER", command as "COMMAND" }

fn add(folder: Path, file: Path) {
  trip = trips.parse(io.read(file)) catch json.Error(e) {
    fail error.other("{file.display()} isn't a valid trip: {e}")
  }

  store.open(folder).add(trip)
  Console.print("Added {trip.id}. Its first check-in is due at {trip.checkpoints[0]}.")
}

fn end(folder: Path, id: Str, ending: Ending) {
  if ending.safe {
    store.open(folder).end_as_safe(id)
    Console.print("Ended {id}. Anyone who was alerted will be told that the hiker is safe.")
  } else {
    store.open(folder).end(id)
    Console.print("Ended {id}.")
  }
}

// Every call is safe to repeat. One that still fails is made again in the trip's next round.
fn with_retries(take api: web.Client) -> web.Client {
  web.Client { ..api, timeout: 10s, retry: web.Retry { max_attempts: 3, time_limit: 30s } }
}

fn watch(folder: Path, timing: Timing) {
  worker = Watcher {
    messages: MessageService(
      with_retries(web.from_env(url: "MESSAGES_URL", bearer: "MESSAGES_TOKEN"))
    ),
    alerts: AlertService(with_retries(web.from_env(url: "ALERTS_URL", bearer: "ALERTS_TOKEN"))),
    store: store.open_for_watching(folder),
    poll: timing.poll,
    wait: timing.wait,
  }

  _lock = worker.store.lock_for_watching()
  with Backlog = log_queue.new_backlog() { log_queue.write_during(() => run_until_stopped(worker)) }
}

// A print blocks every task while its reader is stalled, so this list mustn't have Log, Stderr,
// Stdout or Console.
fn run_until_stopped(worker: Watcher)
    uses files, network, tasks, Clock, Process, Random, Signals.catch, Signals.received,
      Signals.release, client.Limiters, Backlog, Log.implement {
  // The watcher logs each failure itself, with the trip that it belongs to.
  with Log = QueuedLog {}, Http = client.new_pool(quiet: true) {
    _ = sockets.until_signal([:int, :term, :hup], 10s, () => worker.run())
  }
}

fn run(options: Options) {
  folder = options.data?.path() else "data"
  match options.command {
    :add(file) => add(folder, file.path())
    :end(id, ending) => end(folder, id, ending)
    :watch(timing) => watch(folder, timing)
  }
}

fn main() -> u8 {
  options = cli.read<Options>("escalator") catch e { return cli.report(e) }
  run(options) catch e { return io.report(1, "escalator: {e}") }
  0
}
