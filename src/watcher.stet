// The worker. Each trip has a task of its own, so a slow call holds up only that trip.
import backoff
import error
import io
import queue
import semaphore
import tasks
import unix
import ./alert_service { AlertService }
import ./escalation { Acknowledgment, Alarm, Change, News, Progress }
import ./message_service { Inbox, MessageService }
import ./store { Store }
import ./trips { Trip }
import ./turns { Delivery }

pub data Watcher {
  store: Store,
  messages: MessageService,
  alerts: AlertService,
  poll: Duration,  // the pause between a trip's rounds
  wait: Duration,  // how long each contact has to answer
}

// ## Every trip

// The trips that have a task. If a task ends early, even by a panic, the next scan starts another.
shared port Roster = Watched { enter, leave }

type Watched { ids: Set<Text> = Set() }
unique type RosterEntry { id: Text } cleanup Roster.leave(id)

fn Watched.enter(edit self, id: Str) -> Bool { @ids.add(id) }
fn Watched.leave(edit self, id: Str) { @ids.swap_remove(id) }

// Calls that hang mustn't use up the process's file descriptors, or no alert could be sent and
// nothing saved. So each service gets a third of them, which is usually more than it ever needs.
shared port MessageCalls = semaphore.Semaphore
shared port AlertCalls = semaphore.Semaphore
shared port Saves = semaphore.Semaphore

const max_saves = 16

// A round goes on without the news that it can't ask for in this time. An alert keeps its place.
const max_queue_time = 30s

fn calls_per_service() -> Size {
  :ok(max_files, _) =
    Process.resource_limit(:files) else fail error.other("can't read the limit on open files")
  max(max_files / 3, 1)
}

// Watches every trip, including those that are added later, until it's canceled.
pub fn Watcher.run(self) {
  permits = calls_per_service()
  with Roster = Watched {},
      MessageCalls = semaphore.Semaphore.new(permits),
      AlertCalls = semaphore.Semaphore.new(permits),
      Saves = semaphore.Semaphore.new(max_saves) {
    queue.Queue<Text>.new(64).feed_workers(
      max_tasks: tasks.unlimited,
      start => @scan(start),
      id => {
        _entry = RosterEntry { id }
        @watch(id) catch e { log(id, "NOT WATCHED, will try again: {e}") }
      },
    ) catch queue.Unfinished(_) {}  // This only says that trips were still under way at the cancel.
  }
}

fn Watcher.scan(self, start: fn(take Text) -> Bool) {
  loop {
    ids = @store.active_ids() catch e {
      Log.line("can't look for new trips: {e}")
      []
    }

    for id in ids {
      if Roster.enter(id) and not start(id) { return }
    }

    if tasks.sleep(@poll) is not :woke { return }
  }
}

// ## One trip

// `saved` is the progress that's on the disk.
type Tracked { trip: Trip, progress: Progress, saved: Progress }

fn Watcher.watch(self, id: Str) {
  if @was_ended(id) { return }  // It may have ended since the scan listed it.
  trip = @store.trip(id)
  progress = @load_progress(id) else return
  var tracked = Tracked { trip, progress, saved: progress }
  log(id, "watching")
  while not @was_ended(id) {
    if tracked.progress.awaits_check_in(trip, Clock.now()) { @run_round(edit tracked) }
    @save(edit tracked)
    if tracked.progress.is_finished(trip) and @mark_ended(id) { break }
    if tasks.sleep(@poll) is not :woke { return }
  }

  log(id, "ended")
}

// If there's no telling, it's safer to go on watching.
fn Watcher.was_ended(self, id: Str) -> Bool {
  @store.has_ended(id) catch e {
    log(id, "can't tell whether it was ended: {e}")
    false
  }
}

// Returns whether it worked. If it didn't, the task has to stay and try again, since a new one
// would start from whatever progress was last saved, and might not know that the hiker had checked
// in.
fn Watcher.mark_ended(self, id: Str) -> Bool {
  write(() => @store.end(id)) catch e {
    log(id, "can't record that it has ended: {e}")
    return false
  }

  true
}

// Damaged progress mustn't leave a hiker unwatched, so the trip starts over. The services remember
// its messages, alerts and acknowledgments, so it soon catches up.
// Returns none if the task is canceled.
fn Watcher.load_progress(self, id: Str) -> Progress? {
  backoff.retry_any_failure(() => @store.progress(id), first_delay: 2s) catch e {
    if tasks.is_canceled() { return none }
    if e is io.Error(failure) and failure.reason is :too_many { fail failure }  // The file is fine.
    log(id, "starting over, since its progress can't be read: {e}")
    @store.set_progress_aside(id) catch failure { log(id, "can't set it aside: {failure}") }
    Progress {}
  }
}

// Changes the disk, even if the worker is being stopped.
fn write(change: fn() fails error.Error | io.Error) {
  as_cleanup(() => semaphore.with_permit(Saves, change))
}

// A failing disk mustn't silence an alarm, so the trip goes on, and each round tries the save
// again.
fn Watcher.save(self, edit tracked: Tracked) {
  if tracked.progress == tracked.saved { return }
  write(() => @store.save_progress(tracked.trip.id, tracked.progress)) catch e {
    return log(tracked.trip.id, "can't save its progress: {e}")
  }

  tracked.saved = tracked.progress
}

// Always asks for news first, so that no alert goes out that a waiting message would have spared.
// If a service can't be reached, the round goes on without it, since silence has to raise the
// alarm.
fn Watcher.run_round(self, edit tracked: Tracked) {
  trip = tracked.trip
  (inbox, status) = tasks.all(
    () => @check_messages(trip, tracked.progress),
    () => @check_alarm(trip, tracked.progress),
  )
  if tasks.is_canceled() { return }

  news = News {
    messages: inbox?.messages else [],
    acknowledgment: if status is :acknowledged(answer) { answer } else { none },
  }

  change = tracked.progress.advance(trip, news, Clock.now(), @wait)
  if change is some(made) { log_change(trip, made) }

  var alarm = tracked.progress.alarm else return
  if alarm.turn.stage is :waiting(_) { return }

  // Save before anyone is alerted. If a crash forgot the alarm, a message that's too old to call it
  // off could still keep it from being raised again.
  @save(edit tracked)

  alert =
    alert_service.compose(trip, tracked.progress, alarm, has_checked_messages: inbox is not none)
  delivery = @deliver(trip, alarm, alert, status)
  if alarm.turn.record(delivery) {
    log(trip.id, "passing over {alert.to.name}, who can't be reached")
  }

  tracked.progress.alarm = alarm
}

// Returns none if the service didn't answer.
fn Watcher.check_messages(self, trip: Trip, progress: Progress) -> Inbox? {
  inbox = semaphore.with_permit(
    MessageCalls,
    max_queue_time,
    () => @messages.fetch(trip.device, progress.last_written),
  ) catch e {
    log_failure(trip, "can't fetch messages: {e}")
    return none
  }

  if inbox.unusable > 0 {
    log(trip.id, "ignoring garbled or misdated messages: {inbox.unusable}")
  }

  inbox
}

type AlarmStatus = unknown | unanswered | acknowledged(Acknowledgment)

fn Watcher.check_alarm(self, trip: Trip, progress: Progress) -> AlarmStatus {
  alarm = progress.alarm else return :unknown
  found = semaphore.with_permit(
    AlertCalls,
    max_queue_time,
    () => @alerts.acknowledgment(trip, alarm),
  ) catch e {
    log_failure(trip, "can't collect acknowledgments: {e}")
    return :unknown
  }

  if found is some(answer) { :acknowledged(answer) } else { :unanswered }
}

fn Watcher.deliver(
  self,
  trip: Trip,
  alarm: Alarm,
  alert: alert_service.Alert,
  status: AlarmStatus,
) -> Delivery {
  receipt = semaphore.with_permit(AlertCalls, () => @alerts.send(trip, alarm, alert)) catch e {
    log_failure(trip, "can't alert {alert.to.name}: {e}")

    // It only counts against the contact if the service has just answered another call.
    return if status is :unknown or tasks.is_canceled() { :service_down } else { :failed }
  }

  :accepted(age) = receipt else return :refused
  log(trip.id, "alerted {alert.to.name}")
  :accepted(Clock.now() - age)
}

// ## The log

fn log(id: Str, line: LogLine) { Log.line("trip {id}: {line}") }

fn log_change(trip: Trip, change: Change) {
  match change {
    :raised(missed) => log(trip.id, "ALARM: no check-in for {missed}")
    :called_off => log(trip.id, "alarm called off by a message from the hiker")
    :acknowledged(by) => log(trip.id, "alarm acknowledged by {by}")
    :unanswered => log(trip.id, "nobody has answered, so moving on")
  }
}

// A call that was cut off by the worker's own shutdown isn't a service's fault.
fn log_failure(trip: Trip, failure: LogLine) {
  if not tasks.is_canceled() { log(trip.id, failure) }
}
