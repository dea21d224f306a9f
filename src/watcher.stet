// The worker. Each trip has a task of its own, so a slow call holds up only that trip.
import backoff
import error
import io
import queue
import semaphore
import tasks
import unix
import web
import ./alert_service { AlertService }
import ./escalation { Acknowledgment, Alarm, Change, Fetch, News, Progress }
import ./message_service { Inbox, MessageService }
import ./notices { Notice }
import ./pauses { Holds, Pause }
import ./store { Store }
import ./trips { Trip }
import ./turns { Delivery, Turn }

pub data Watcher {
  store: Store,
  messages: MessageService,
  alerts: AlertService,
  poll: Duration,  // the time between a trip's rounds
  wait: Duration,  // how long each contact has to answer
}

// ## Every trip

// The trips that have a task. If a task ends early, even by a panic, the next scan starts another.
shared port Roster = Watched { enter, leave }

type Watched { ids: Set<Text> = Set() }
unique type RosterEntry { id: Text } cleanup Roster.leave(id)

fn Watched.enter(edit self, id: Str) -> Bool { @ids.add(id) }
fn Watched.leave(edit self, id: Str) { @ids.swap_remove(id) }

// Calls that hang mustn't use up the process's file descriptors, or no alert could be sent and
// nothing saved. So each service gets a third of them, which is usually more than it ever needs.
// Notices have a line of their own, so that no alert ever waits behind one.
shared port MessageCalls = semaphore.Semaphore
shared port AlertCalls = semaphore.Semaphore
shared port NoticeCalls = semaphore.Semaphore
shared port Saves = semaphore.Semaphore

// There's one pause for all trips, and each trip has holds of its own.
shared port NoticePause = Pause { start, is_on }
shared port NoticeHolds = Holds { admit_or_hold }

const max_saves = 16

// Notices get an eighth of the descriptors, but not so many that they could use up the local ports.
const max_notice_calls = 1000

// A round goes on without the news that it can't ask for in this time. An alert keeps its place.
const max_queue_time = 30s

// A notice keeps its place until a checkpoint is due, but may always wait this long.
const min_notice_queue_time = 10s

fn max_open_files() -> Size {
  :ok(max_files, _) =
    Process.resource_limit(:files) else fail error.other("can't read the limit on open files")
  max_files
}

// Watches every trip, including those that are added later, until it's canceled.
pub fn Watcher.run(self) {
  // Every alert comes from a round, so the claims on a round cover them all.
  claim never uses AlertService.send except [Watcher.deliver]
  claim never uses Watcher.deliver except [Watcher.try_contact]
  claim never uses Watcher.try_contact except [Watcher.alert]
  claim never uses Watcher.alert except [Watcher.run_round]

  // So does every notice.
  claim never uses AlertService.notify except [Watcher.tell]
  claim never uses Watcher.tell except [Watcher.notify]

  // Likewise, the claims on `watch` cover every end of a trip.
  claim never uses Store.end_as_safe
  claim never uses Store.end except [Watcher.mark_ended]
  claim never uses Watcher.mark_ended except [Watcher.watch]

  // No reply is turned down just because it ends by closing the connection.
  claim never uses Http.send except [web.Client.request]
  claim before web.Client.request(_, _, call) { call.allow_close_delimited or call.status_only }

  max_files = max_open_files()
  permits = max(max_files / 3, 1)
  with Roster = Watched {},
      MessageCalls = semaphore.Semaphore.new(permits),
      AlertCalls = semaphore.Semaphore.new(permits),
      NoticeCalls = semaphore.Semaphore.new((max_files / 8).clamp(1, max_notice_calls)),
      NoticePause = Pause(),
      Saves = semaphore.Semaphore.new(max_saves) {
    queue.Queue<Text>.new(64).feed_workers(
      max_tasks: tasks.unlimited,
      start => @scan(start),
      id => {
        _entry = RosterEntry { id }
        with NoticeHolds = Holds() {
          @watch(id) catch e { log(id, "NOT WATCHED, will try again: {e}") }
        }
      },
    ) catch queue.Unfinished(_) {}  // This only says that trips were still under way at the cancel.
  }
}

fn Watcher.scan(self, start: fn(take Text) -> Bool) {
  loop {
    ids = @store.active_ids() catch e {
      Log.line("can't look for new trips: {e}")
      []
    }

    for id in ids {
      if Roster.enter(id) and not start(id) { return }
    }

    if tasks.sleep(@poll) is not :woke { return }
  }
}

// This has a name of its own so that a claim can ask what it answered.
fn is_stopping() -> Bool { tasks.is_canceled() }

// ## One trip

// `saved` is the progress that's on the disk.
type Tracked { trip: Trip, progress: Progress, saved: Progress }

fn Watcher.watch(self, id: Str) {
  // The first round begins from the progress that was loaded, and each other where the last ended.
  claim before Watcher.tend(_, given) {
    Store.trip(id: id) returned given.trip
      and if Watcher.tend called {
        last Watcher.tend(_, left) returned _ and given.progress == left.progress
      } else {
        any Watcher.load_progress(_, loaded_id) returned loaded {
          loaded_id == id and loaded?.upgraded(given.trip) == given.progress
        }
      }
  }

  // Whatever was on the disk, it begins by owing notices only to the trip's own contacts.
  claim before Watcher.tend(_, given) {
    notices = given.progress.notices
    Watcher.tend called or every contact: Size {
      contact < given.trip.contacts.size
        or not (notices.awaiting_taken.has(contact) or notices.uncleared.has(contact))
    }
  }

  claim never uses Watcher.run_round except [Watcher.tend]
  claim never uses Watcher.notify except [Watcher.tend]

  // The worker only ends a trip that's finished, going by when its last round began. A reply that
  // was asked for any earlier could leave out a message that had arrived in time.
  claim before Watcher.tend(_, _, began_at) { Clock.now returned began_at }
  claim before Watcher.mark_ended(_, ended) {
    ended == id
      and last Watcher.tend(_, left, began_at) returned fetch
      and left.progress.is_finished(left.trip, began_at, fetch)
  }

  if @was_ended(id) { return }  // It may have ended since the scan listed it.
  trip = @store.trip(id)
  progress = @load_progress(id, trip.contacts.size)?.upgraded(trip) else return
  var tracked = Tracked { trip, progress, saved: progress }
  log(id, "watching")
  while not @was_ended(id) {
    now = Clock.now()
    fetch = @tend(edit tracked, now)
    if tracked.progress.is_finished(trip, now, fetch) and @mark_ended(id) { break }
    if tasks.sleep(@poll) is not :woke { return }
  }

  log(id, "ended")
}

// Does all that's due in one round: first the news and alerts, and then the notices.
fn Watcher.tend(self, edit tracked: Tracked, began_at: Moment) -> Fetch {
  claim (result is :fetched) == (Watcher.run_round returned :fetched)

  // Each part starts from what the one before it left, and nothing else changes the progress.
  claim Watcher.run_round.calls.size <= 1 and Watcher.notify.calls.size == 1
  claim before Watcher.run_round(_, given) { given == old tracked }
  claim before Watcher.review_notices(_, given) {
    if Watcher.run_round called {
      last Watcher.run_round(_, left) returned _ and given == left
    } else {
      given == old tracked
    }
  }

  claim before Watcher.notify(_, given) {
    last Watcher.review_notices(_, left) returned _ and given.progress == left.progress
  }

  claim last Watcher.notify(_, left) returned _ and tracked == left
  claim tracked.trip == old tracked.trip

  // No round begins once the operator has said that the hiker is safe.
  claim before Watcher.run_round {
    Watcher.was_confirmed_safe(_, old tracked.trip.id) returned false
  }

  // What changed is saved, or at least tried, before anyone is told and before the next round.
  claim before Watcher.notify(_, given) { last Watcher.save(_, kept) returned _ and kept == given }

  awaits_news = tracked.progress.awaits_check_in(tracked.trip, began_at)
    and not @was_confirmed_safe(tracked.trip.id)
  fetch = if awaits_news { @run_round(edit tracked) } else { Fetch.not_fetched }

  @review_notices(edit tracked)
  @save(edit tracked)
  @notify(edit tracked)
  fetch
}

// If there's no telling, it's safer to go on watching.
fn Watcher.was_ended(self, id: Str) -> Bool {
  @store.has_ended(id) catch e {
    log(id, "can't tell whether it was ended: {e}")
    false
  }
}

fn Watcher.was_confirmed_safe(self, id: Str) -> Bool {
  claim result == (Store.is_safe(_, id) returned true)

  @store.is_safe(id) catch e {
    log(id, "can't tell whether the hiker was confirmed safe: {e}")
    false
  }
}

// Returns whether it worked. If it didn't, the task has to stay and try again, since a new one
// would start from whatever progress was last saved, and might not know that the hiker had checked
// in.
fn Watcher.mark_ended(self, id: Str) -> Bool {
  claim before Store.end(_, ended) { ended == id }
  claim result == (Store.end returned _)

  write(() => @store.end(id)) catch e {
    log(id, "can't record that it has ended: {e}")
    return false
  }

  true
}

// Damaged progress mustn't leave a hiker unwatched, so the trip starts over. The services remember
// its messages, alerts and acknowledgments, so it soon catches up.
// Returns none if the task is canceled.
fn Watcher.load_progress(self, id: Str, contact_count: Size) -> Progress? {
  claim if succeeds and result is some(progress) {
    progress.notices.has_only_known_contacts(contact_count)
  }

  claim if succeeds and result is some(progress) {
    Store.progress(id: id) returned progress
      or (Store.set_progress_aside(id: id) called and progress == Progress {})
  }

  backoff.retry_any_failure(() => @store.progress(id, contact_count), first_delay: 2s) catch e {
    if is_stopping() { return none }
    if e is io.Error(failure) and failure.reason is :too_many { fail failure }  // The file is fine.
    log(id, "starting over, since its progress can't be read: {e}")
    @store.set_progress_aside(id) catch failure { log(id, "can't set it aside: {failure}") }
    Progress {}
  }
}

// Changes the disk, even if the worker is being stopped.
fn write(change: fn() fails error.Error | io.Error) {
  as_cleanup(() => semaphore.with_permit(Saves, change))
}

// A failing disk mustn't silence an alarm, so the trip goes on, and each round tries the save
// again.
fn Watcher.save(self, edit tracked: Tracked) {
  claim tracked.trip == old tracked.trip and tracked.progress == old tracked.progress

  // The progress is saved unless the write fails, and only counts as saved if the store took it.
  claim before Store.save_progress(_, id, progress) {
    id == old tracked.trip.id and progress == old tracked.progress
  }

  claim tracked.saved
    == if Store.save_progress returned _ { tracked.progress } else { old tracked.saved }
  claim tracked.saved == tracked.progress or write failed _

  if tracked.progress == tracked.saved { return }
  write(() => @store.save_progress(tracked.trip.id, tracked.progress)) catch e {
    return log(tracked.trip.id, "can't save its progress: {e}")
  }

  tracked.saved = tracked.progress
}

// Always asks for news first, so that no alert goes out that a waiting message would have spared.
// If a service can't be reached, the round goes on without it, since silence has to raise the
// alarm.
fn Watcher.run_round(self, edit tracked: Tracked) -> Fetch {
  claim (result is :fetched) == (Watcher.decide called and Watcher.check_messages returned some(_))

  // Unless the worker is stopping, the rules are applied once, to what the services have just said.
  claim Watcher.decide.calls.size <= 1
  claim Watcher.decide called or is_stopping returned true
  claim before Watcher.decide(_, given, news) {
    given == old tracked
      and (any Watcher.check_messages(_, trip, progress) returned inbox {
        (trip, progress) == (given.trip, given.progress)
          and news.messages == (inbox?.messages else [])
      })
      and any Watcher.check_alarm(_, trip, progress) returned answer {
        (trip, progress) == (given.trip, given.progress) and news.acknowledgment == answer
      }
  }

  // Contacts are tried exactly when the rules leave an alert owed, and then just once.
  claim (Watcher.alert called)
    == any Watcher.decide(_, decided) returned _ { decided.progress.owed_alert() is not none }
  claim Watcher.alert.calls.size <= 1
  claim before Watcher.alert(_, given) {
    any Watcher.decide(_, decided) returned _ { given == decided }
  }

  // Nothing else changes the progress.
  claim every Watcher.alert(_, alerted) returned _ { tracked == alerted }
  claim Watcher.alert called or every Watcher.decide(_, decided) returned _ { tracked == decided }
  claim Watcher.decide called or tracked == old tracked

  trip = tracked.trip
  (inbox, acknowledgment) = tasks.all(
    () => @check_messages(trip, tracked.progress),
    () => @check_alarm(trip, tracked.progress),
  )
  if is_stopping() { return :not_fetched }

  fetch: Fetch = if inbox is none { :not_fetched } else { :fetched }
  @decide(edit tracked, News { messages: inbox?.messages else [], acknowledgment })
  if tracked.progress.owed_alert() is not none { @alert(edit tracked, fetch) }
  fetch
}

// Applies the rules to the news, as of this moment.
fn Watcher.decide(self, edit tracked: Tracked, news: News) {
  claim any Clock.now returned now {
    tracked == Tracked {
      ..old tracked,
      progress: (old tracked.progress).advanced(tracked.trip, news, now, @wait),
    }
  }

  had_signed_off = tracked.progress.signed_off_at is not none
  change = tracked.progress.advance(tracked.trip, news, Clock.now(), @wait)
  has_signed_off = tracked.progress.signed_off_at is not none
  if has_signed_off != had_signed_off {
    log(tracked.trip.id, if has_signed_off { "signed off" } else { "a message undid the sign-off" })
  }

  if change is some(made) { log_change(tracked.trip, made) }
}

// Tries the alert that's owed, and then stand-ins for as long as the rules say to go on.
fn Watcher.alert(self, edit tracked: Tracked, fetch: Fetch) {
  require tracked.progress.owed_alert() is not none

  // It starts with the alert that's owed, and goes down the list one contact at a time, trying none
  // twice. Each try starts from where the last one left the progress.
  claim before Watcher.try_contact(_, given, given_fetch) {
    given_fetch == fetch
      and if Watcher.try_contact called {
        last Watcher.try_contact(_, left) returned true and given == left
      } else {
        given == old tracked
      }
  }

  claim Watcher.try_contact.calls.size <= old tracked.trip.contacts.size

  // It doesn't give up while a stand-in is called for, and nothing else changes the progress.
  claim last Watcher.try_contact(_, left) returned false and tracked == left

  owed = tracked.progress.alarm else panic("no alert is owed")
  loop {
    invariant tracked.progress.alarm is some(alarm)
      and Watcher.try_contact.calls.size <= min(alarm.turn.ahead, tracked.trip.contacts.size - 1)

    if not @try_contact(edit tracked, fetch) { break }
  }

  alarm = tracked.progress.alarm else panic("no try ends an alarm")
  log_passed_over(tracked.trip, owed.turn, alarm.turn)
}

// Tries the alert that's owed, and returns whether to go on to a stand-in.
fn Watcher.try_contact(self, edit tracked: Tracked, fetch: Fetch) -> Bool {
  require tracked.progress.owed_alert() is not none

  // It makes one try, at that alert, once it has tried to save what a stop during it would leave.
  claim Watcher.deliver.calls.size == 1
  claim before Watcher.deliver(_, trip, alarm, alert) {
    trip == old tracked.trip
      and alarm == old tracked.progress.alarm
      and alert == alert_service.compose(trip, old tracked.progress, alarm, fetch)
      and any Watcher.save(_, kept) returned _ {
        kept.progress == (old tracked.progress).recorded(trip, :interrupted)
      }
  }

  // The progress changes by how the try ended, and by nothing else.
  claim tracked.trip == old tracked.trip
  claim last Watcher.deliver returned delivery
    and tracked.progress == (old tracked.progress).recorded(tracked.trip, delivery)
    and result == needs_stand_in(old tracked.progress, tracked.trip, delivery)

  // Save before anyone is alerted. If a crash forgot the alarm, a message that's too old to call it
  // off could still keep it from being raised again. If it forgot a stand-in, someone else could be
  // alerted in their time. And if it forgot that this contact may be reached, they'd get no notice.
  trip = tracked.trip
  untried = tracked.progress
  tracked.progress = untried.recorded(trip, :interrupted)
  @save(edit tracked)
  tracked.progress = untried

  alarm = tracked.progress.alarm else panic("no alert is owed")
  alert = alert_service.compose(trip, tracked.progress, alarm, fetch)
  tracked.progress.record(trip, @deliver(trip, alarm, alert))
}

// There's a contact left to try. The turn's alert had already failed in ten rounds and this try
// failed too, or it was at a stand-in whose address was refused.
spec fn needs_stand_in(was: Progress, trip: Trip, delivery: Delivery) -> Bool {
  was.alarm is some(owed)
    and owed.turn.ahead + 1 < trip.contacts.size
    and owed.turn.stage is :sending(failures)
    and ((delivery is :failed and failures >= 10) or (delivery is :refused and owed.turn.ahead > 0))
}

// Returns none if the service didn't answer.
fn Watcher.check_messages(self, trip: Trip, progress: Progress) -> Inbox? {
  // It asks about this hiker's device, unless it gives up waiting in line, and passes on just what
  // the service answered. It asks for all that's both new and from this trip, and for no more.
  claim MessageService.fetch called or semaphore.with_permit failed _
  claim before MessageService.fetch(_, device, written_after) {
    device == trip.device
      and (progress.signed_off_at is not none or every time: Moment {
        is_after(time, written_after)
          == (is_after(time, progress.last_written) and is_after(time, trip.starts))
      })
  }

  // After a sign-off it goes back by a millisecond at most, but far enough that no text which could
  // undo that is left out.
  claim before MessageService.fetch(_, _, written_after) {
    if progress.signed_off_at is some(since) {
      earliest = trip.starts else trip.checkpoints[0]
      written_after is some(bound)
        and bound >= max(earliest, since - 1ms)
        and (bound < since or since <= earliest)
    }
  }

  claim every MessageService.fetch returned inbox { result == inbox }
  claim result is none or MessageService.fetch returned _

  inbox = semaphore.with_permit(
    MessageCalls,
    max_queue_time,
    () => @messages.fetch(trip.device, progress.fetch_after(trip)),
  ) catch e {
    log_failure(trip, "can't fetch messages: {e}")
    return none
  }

  if inbox.unusable > 0 {
    log(trip.id, "ignoring garbled or misdated messages: {inbox.unusable}")
  }

  inbox
}

spec fn is_after(time: Moment, bound: Moment?) -> Bool {
  if bound is some(limit) { time > limit } else { true }
}

// Returns none if there's no acknowledgment, or the service didn't answer.
fn Watcher.check_alarm(self, trip: Trip, progress: Progress) -> Acknowledgment? {
  // It asks about this alarm, unless it gives up waiting in line, and passes on just what the
  // service answered.
  claim progress.alarm is none
    or AlertService.acknowledgment called
    or semaphore.with_permit failed _
  claim before AlertService.acknowledgment(_, asked_trip, alarm) {
    asked_trip == trip and alarm == progress.alarm
  }

  claim every AlertService.acknowledgment returned found { result == found }
  claim result is none or AlertService.acknowledgment returned _

  // A 429 pauses the notices, and nothing else does.
  claim (Watcher.pause_notices called)
    == any AlertService.acknowledgment failed e { e.code == "429" }

  alarm = try progress.alarm
  semaphore.with_permit(
    AlertCalls,
    max_queue_time,
    () => @alerts.acknowledgment(trip, alarm),
  ) catch e {
    log_failure(trip, "can't collect acknowledgments: {e}")
    if e is error.Error { code: "429", .. } { @pause_notices() }
    none
  }
}

fn Watcher.deliver(self, trip: Trip, alarm: Alarm, alert: alert_service.AddressedText) -> Delivery {
  // The service is asked just once, unless the worker is stopped while this waits in line.
  claim AlertService.send.calls.size <= 1
  claim AlertService.send called or semaphore.with_permit failed _
  claim before AlertService.send(_, sent_trip, sent_alarm, sent) {
    sent_trip == trip and sent_alarm == alarm and sent == alert
  }

  // A contact only counts as alerted, or as out of reach, on the service's word.
  claim (result is :accepted(_)) == (AlertService.send returned :accepted(_))
  claim (result is :refused) == (AlertService.send returned :refused)

  // Any other try counts as failed, unless the worker is stopping.
  claim if result is :interrupted { is_stopping returned true }

  // A 429 pauses the notices, and nothing else does.
  claim (Watcher.pause_notices called) == any AlertService.send failed e { e.code == "429" }

  // Whatever the service says, none of their time to answer is spent before the checkpoint, unless
  // the clock has been set back to before it.
  claim if result is :accepted(at) { at >= alarm.missed or Clock.now returned at }

  // Their time to answer runs from when the service says that it accepted the alert, or from now if
  // that's before the checkpoint.
  claim after AlertService.send returned :accepted(age) {
    any Clock.now returned now {
      result == :accepted(if now - age >= alarm.missed { now - age } else { now })
    }
  }

  receipt = semaphore.with_permit(AlertCalls, () => @alerts.send(trip, alarm, alert)) catch e {
    log_failure(trip, "can't alert {alert.to.name}: {e}")
    if e is error.Error { code: "429", .. } { @pause_notices() }
    return if is_stopping() { :interrupted } else { :failed }
  }

  :accepted(age) = receipt else return :refused
  log(trip.id, "alerted {alert.to.name}")

  // No alert can be older than its checkpoint, so such an age says nothing.
  now = Clock.now()
  :accepted(if now - age < alarm.missed { now } else { now - age })
}

// ## Notices

// Takes in the operator's word, and then drops the notices whose time has passed.
fn Watcher.review_notices(self, edit tracked: Tracked) {
  claim any Clock.now returned now {
    is_safe =
      old tracked.progress.is_safe or Watcher.was_confirmed_safe(_, tracked.trip.id) returned true
    tracked == Tracked {
      ..old tracked,
      progress: Progress { ..old tracked.progress, is_safe }.without_stale_notices(
        tracked.trip, now,
      ),
    }
  }

  if not tracked.progress.is_safe and @was_confirmed_safe(tracked.trip.id) {
    log(tracked.trip.id, "the hiker is confirmed safe")
    tracked.progress.is_safe = true
  }

  owed = tracked.progress.notices.uncleared.size
  tracked.progress.drop_stale_notices(tracked.trip, Clock.now())
  if tracked.progress.notices.uncleared.size < owed {
    log(tracked.trip.id, "dropping the all-clear, since no message has come in 72 hours")
  }
}

// Tries the notice that's due on everyone who is owed it, all at once, so that one that hangs holds
// up no other. That can't hold up an alert for long either: there's no notice during an alarm, and
// this returns within 20 s once a checkpoint is due.
fn Watcher.notify(self, edit tracked: Tracked) {
  claim tracked.trip == old tracked.trip
  claim tracked.progress == Progress { ..old tracked.progress, notices: tracked.progress.notices }

  // Only those who are owed a notice are tried.
  claim before Watcher.tell(_, given, notice, contact) {
    given == old tracked and given.progress.notices.recipients(notice.topic).has(contact)
  }

  // An all-clear stays owed until a try has settled it.
  claim every contact in old tracked.progress.notices.uncleared {
    tracked.progress.notices.uncleared.has(contact)
      or any Watcher.tell(_, _, notice, told) returned true {
        told == contact and notice.topic is not :taken(_)
      }
  }

  // What has been settled is saved, or at least tried, and nobody is added.
  claim tracked == old tracked or (last Watcher.save(_, kept) returned _ and kept == tracked)
  claim every contact in tracked.progress.notices.uncleared {
    (old tracked.progress.notices.uncleared).has(contact)
  }

  now = Clock.now()
  notice = tracked.progress.notice(tracked.trip, now) else return
  queue_time = tracked.progress.next_checkpoint(tracked.trip)
      .map(due => max(due - now, min_notice_queue_time))
    else forever
  outcomes = tasks.map(tracked.progress.notices.recipients(notice.topic), contact => {
    if @tell(tracked, notice, contact, queue_time) { some(contact) } else { none }
  })

  prove every outcome in outcomes {
    if outcome is some(contact) { Watcher.tell(_, _, notice, contact) returned true }
  }

  settled = outcomes.filter_map(outcome => outcome)
  if settled.is_empty() { return }
  tracked.progress.notices.settle(notice.topic, settled)
  @save(edit tracked)
}

// Tries one contact's notice, and returns whether it's no longer owed.
fn Watcher.tell(
  self,
  tracked: Tracked,
  notice: Notice,
  contact: Size,
  queue_time: Duration,
) -> Bool {
  // The rules still allow the notice as its call begins, however long it has waited in line.
  claim before AlertService.notify(_, trip, sent, to) {
    (trip, sent, to) == (tracked.trip, notice, contact)
      and last Watcher.is_due(_, checked, due) returned true
      and (checked, due) == (tracked, notice)
  }

  // So does any pause.
  claim before AlertService.notify { last Watcher.admit_or_hold(_, notice, contact) returned true }

  // It stays owed unless the service accepts or refuses it.
  claim result == (AlertService.notify returned _)

  trip = tracked.trip
  name = trip.contacts[contact].name
  receipt = semaphore.with_permit(NoticeCalls, queue_time, () => {
    may_try = @is_due(tracked, notice) and @admit_or_hold(notice, contact)
    if may_try { @alerts.notify(trip, notice, contact) } else { none }
  }) catch e {
    log_failure(trip, "can't notify {name}: {e}")
    return false
  }

  match receipt {
    none => return false
    some(:accepted) => log(trip.id, "notified {name}")
    some(:refused) => log(trip.id, "not notifying {name}, who can't be reached")
  }

  true
}

// Returns whether the notice may be tried at this moment. The operator may have ended the trip, in
// either way, since it was chosen.
fn Watcher.is_due(self, tracked: Tracked, notice: Notice) -> Bool {
  claim result
    == (Watcher.was_ended(_, tracked.trip.id) returned false
      and Watcher.was_confirmed_safe never returned true
      and any Clock.now returned now { tracked.progress.notice(tracked.trip, now) == notice })

  Tracked { trip, progress, .. } = tracked
  not @was_ended(trip.id)
    and (progress.is_safe or not @was_confirmed_safe(trip.id))
    and progress.notice(trip, Clock.now()) == notice
}

fn Watcher.pause_notices(self) {
  now = Clock.monotonic()
  if not NoticePause.is_on(now) { Log.line("pausing notices, since the alert service is busy") }
  NoticePause.start(now, @poll)
}

// Starts or clears the hold on this contact's notice, and returns whether to try it now.
fn Watcher.admit_or_hold(self, notice: Notice, contact: Size) -> Bool {
  now = Clock.monotonic()
  NoticeHolds.admit_or_hold(notice, contact, NoticePause.is_on(now), now, @poll)
}

// ## The log

fn log(id: Str, line: LogLine) { Log.line("trip {id}: {line}") }

fn log_change(trip: Trip, change: Change) {
  match change {
    :raised(missed) => log(trip.id, "ALARM: no check-in for {missed}")
    :called_off => log(trip.id, "alarm called off by a message from the hiker")
    :acknowledged(by) => log(trip.id, "alarm acknowledged by {by}")
    :unanswered => log(trip.id, "nobody has answered, so moving on")
  }
}

fn log_passed_over(trip: Trip, from: Turn, to: Turn) {
  for number in from.number..to.number {
    contact = trip.contacts[Turn { number }.contact_index(trip.contacts.size)]
    log(trip.id, "passing over {contact.name}, who can't be reached")
  }
}

// A call that was cut off by the worker's own shutdown isn't a service's fault.
fn log_failure(trip: Trip, failure: LogLine) {
  if not is_stopping() { log(trip.id, failure) }
}
