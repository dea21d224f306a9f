// Keeps the log from holding up the worker. A print blocks every task while its reader is stalled,
// so lines wait in a queue, and a task of their own writes them.
import exec
import queue
import system { LogLevel, LogRecord }
import tasks

// This is several lines for each of 10,000 trips. A line that finds the queue full is dropped.
const max_lines = 100_000

// How long a worker that's stopping waits for its last lines to be read.
const max_flush_time = 2s

pub shared port Backlog = queue.Queue<LogLine> { handle }

pub fn new_backlog() -> queue.Queue<LogLine> { queue.Queue<LogLine>.new(max_lines) }

fn backlog(take request: queue.Request<LogLine>) -> queue.Response<LogLine> {
  Backlog.handle(request)
}

pub data QueuedLog {}

pub QueuedLog is Log {
  fn line(self, line: LogLine) { _ = queue.try_put(backlog, line) }
  fn record(self, record: LogRecord) { @line(record.text()) }
  fn is_enabled(self, _level: LogLevel) -> Bool { true }
}

// Runs `work`, and meanwhile writes what's put in the backlog to standard error.
pub fn write_during<E>(work: fn() fails E) {
  tasks.cancel_when(() => {
    work()
    queue.close(backlog)
    _ = tasks.sleep(max_flush_time)  // This is canceled as soon as the last line is written.
  }, write_until_closed)
}

// This mustn't return at a failed write, since that would cancel the work.
fn write_until_closed() {
  stderr = Exec.standard_stream(:error)
  while queue.pop_many(backlog, max_lines) is :ok(lines) {
    if stderr is :ok(stream) {
      _ = Net.write(stream, lines.map(line => "{line}\n").join(""))
    } else {
      for line in lines { Log.line(line) }  // There's no such stream in a scene.
    }
  }
}
