// How many calls and saves may be under way at once, and how long the rest may wait in line.
part of watcher

// Calls that hang mustn't use up the process's file descriptors, or no alert could be sent and
// nothing saved. So each service gets a third of them, which is usually more than it ever needs.
// Notices have a line of their own, so that no alert ever waits behind one.
shared port MessageCalls = semaphore.Semaphore
shared port AlertCalls = semaphore.Semaphore
shared port NoticeCalls = semaphore.Semaphore
shared port Saves = semaphore.Semaphore

const max_saves = 16

// Notices get an eighth of the descriptors, but not so many that they could use up the local ports.
const max_notice_calls = 1000

// A round goes on without the news that it can't ask for in this time. An alert keeps its place.
const max_queue_time = 30s

// A notice keeps its place until a checkpoint is due, but may always wait this long.
const min_notice_queue_time = 10s

fn max_open_files() -> Size {
  :ok(max_files, _) =
    Process.resource_limit(:files) else fail error.other("can't read the limit on open files")
  max_files
}

// Makes an alert's call, or one for acknowledgments, once there's room for it. A failure is logged
// before it's passed on. A 429 means that the service's own limit is reached, so notices give way.
fn Watcher.call_alert_service<R>(
  self,
  trip: Trip,
  purpose: LogLine,
  queue_time: Duration,
  call: fn() -> R fails error.Error,
) -> R {
  semaphore.with_permit(AlertCalls, queue_time, call) catch e {
    log_failure(trip, "can't {purpose}: {e}")
    if e is error.Error { code: "429", .. } { @pause_notices() }
    fail e
  }
}
