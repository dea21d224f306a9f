// The lines that the worker logs about a trip.
part of watcher

fn log(id: Str, line: LogLine) { Log.line("trip {id}: {line}") }

fn log_change(trip: Trip, change: Change) {
  match change {
    :raised(missed) => log(trip.id, "ALARM: no check-in for {missed}")
    :called_off => log(trip.id, "alarm called off by a message from the hiker")
    :acknowledged(by) => log(trip.id, "alarm acknowledged by {by}")
    :unanswered => log(trip.id, "nobody has answered, so moving on")
  }
}

fn log_passed_over(trip: Trip, from: Turn, to: Turn) {
  for number in from.number..to.number {
    contact = trip.contacts[Turn { number }.contact_index(trip.contacts.size)]
    log(trip.id, "passing over {contact.name}, who can't be reached")
  }
}

// A call that was cut off by the worker's own shutdown isn't a service's fault.
fn log_failure(trip: Trip, failure: LogLine) {
  if not is_stopping() { log(trip.id, failure) }
}
