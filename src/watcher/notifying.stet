// Sends the notices that the rules call for, unless a pause holds them.
part of watcher

// Takes in the operator's word, and then drops the notices whose time has passed.
fn Watcher.review_notices(self, edit tracked: Tracked) {
  claim any Clock.now returned now {
    is_safe =
      old tracked.progress.is_safe or Watcher.was_confirmed_safe(_, tracked.trip.id) returned true
    tracked == Tracked {
      ..old tracked,
      progress: Progress { ..old tracked.progress, is_safe }.without_stale_notices(
        tracked.trip, now,
      ),
    }
  }

  if not tracked.progress.is_safe and @was_confirmed_safe(tracked.trip.id) {
    log(tracked.trip.id, "the hiker is confirmed safe")
    tracked.progress.is_safe = true
  }

  owed = tracked.progress.notices.uncleared.size
  tracked.progress.drop_stale_notices(tracked.trip, Clock.now())
  if tracked.progress.notices.uncleared.size < owed {
    log(tracked.trip.id, "dropping the all-clear, since no message has come in 72 hours")
  }
}

// Tries the notice that's due on everyone who is owed it, all at once, so that one that hangs holds
// up no other. That can't hold up an alert for long either: there's no notice during an alarm, and
// this returns within 20 s once a checkpoint is due.
fn Watcher.notify(self, edit tracked: Tracked) {
  claim tracked.trip == old tracked.trip
  claim tracked.progress == Progress { ..old tracked.progress, notices: tracked.progress.notices }

  // Only those who are owed a notice are tried.
  claim before Watcher.tell(_, given, notice, contact) {
    given == old tracked and given.progress.notices.recipients(notice.topic).has(contact)
  }

  // An all-clear stays owed until a try has settled it.
  claim every contact in old tracked.progress.notices.uncleared {
    tracked.progress.notices.uncleared.has(contact)
      or any Watcher.tell(_, _, notice, told) returned true {
        told == contact and notice.topic is not :taken(_)
      }
  }

  // What has been settled is saved, or at least tried, and nobody is added.
  claim tracked == old tracked
    or (last Watcher.save(_, id, progress, on_disk) returned _
      and (id, progress, on_disk) == (tracked.trip.id, tracked.progress, tracked.on_disk))
  claim every contact in tracked.progress.notices.uncleared {
    (old tracked.progress.notices.uncleared).has(contact)
  }

  now = Clock.now()
  notice = tracked.progress.notice(tracked.trip, now) else return
  queue_time = tracked.progress.next_checkpoint(tracked.trip)
      .map(due => max(due - now, min_notice_queue_time))
    else forever
  outcomes = tasks.map(tracked.progress.notices.recipients(notice.topic), contact => {
    if @tell(tracked, notice, contact, queue_time) { some(contact) } else { none }
  })

  prove every outcome in outcomes {
    if outcome is some(contact) { Watcher.tell(_, _, notice, contact) returned true }
  }

  settled = outcomes.filter_map(outcome => outcome)
  if settled.is_empty() { return }
  tracked.progress.notices.settle(notice.topic, settled)
  @save(tracked.trip.id, tracked.progress, edit tracked.on_disk)
}

// Tries one contact's notice, and returns whether it's no longer owed.
fn Watcher.tell(
  self,
  tracked: Tracked,
  notice: Notice,
  contact: Size,
  queue_time: Duration,
) -> Bool {
  // The rules still allow the notice as its call begins, however long it has waited in line.
  claim before AlertService.notify(_, trip, sent, to) {
    (trip, sent, to) == (tracked.trip, notice, contact)
      and last Watcher.is_due(_, checked, due) returned true
      and (checked, due) == (tracked, notice)
  }

  // So does any pause.
  claim before AlertService.notify { last Watcher.admit_or_hold(_, notice, contact) returned true }

  // It stays owed unless the service accepts or refuses it.
  claim result == (AlertService.notify returned _)

  trip = tracked.trip
  name = trip.contacts[contact].name
  receipt = semaphore.with_permit(NoticeCalls, queue_time, () => {
    may_try = @is_due(tracked, notice) and @admit_or_hold(notice, contact)
    if may_try { @alerts.notify(trip, notice, contact) } else { none }
  }) catch e {
    log_failure(trip, "can't notify {name}: {e}")
    return false
  }

  match receipt {
    none => return false
    some(:accepted) => log(trip.id, "notified {name}")
    some(:refused) => log(trip.id, "not notifying {name}, who can't be reached")
  }

  true
}

// Returns whether the notice may be tried at this moment. The operator may have ended the trip, in
// either way, since it was chosen.
fn Watcher.is_due(self, tracked: Tracked, notice: Notice) -> Bool {
  claim result
    == (Watcher.was_ended(_, tracked.trip.id) returned false
      and Watcher.was_confirmed_safe never returned true
      and any Clock.now returned now { tracked.progress.notice(tracked.trip, now) == notice })

  Tracked { trip, progress, .. } = tracked
  not @was_ended(trip.id)
    and (progress.is_safe or not @was_confirmed_safe(trip.id))
    and progress.notice(trip, Clock.now()) == notice
}

// ## Pauses

// There's one pause for all trips, and each trip has holds of its own.
shared port NoticePause = Pause { start, is_on }
shared port NoticeHolds = Holds { admit_or_hold }

fn Watcher.pause_notices(self) {
  now = Clock.monotonic()
  if not NoticePause.is_on(now) { Log.line("pausing notices, since the alert service is busy") }
  NoticePause.start(now, @poll)
}

// Starts or clears the hold on this contact's notice, and returns whether to try it now.
fn Watcher.admit_or_hold(self, notice: Notice, contact: Size) -> Bool {
  now = Clock.monotonic()
  NoticeHolds.admit_or_hold(notice, contact, NoticePause.is_on(now), now, @poll)
}
