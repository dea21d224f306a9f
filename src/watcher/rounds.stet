// A round asks both services for news, and applies the rules to it.
part of watcher

// Always asks for news first, so that no alert goes out that a waiting message would have spared.
// If a service can't be reached, the round goes on without it, since silence has to raise the
// alarm.
fn Watcher.run_round(self, edit tracked: Tracked) -> Fetch {
  claim (result is :fetched) == (Watcher.decide called and Watcher.check_messages returned some(_))

  // Unless the worker is stopping, the rules are applied once, to what the services have just said.
  claim Watcher.decide.calls.size <= 1
  claim Watcher.decide called or is_stopping returned true
  claim before Watcher.decide(_, given, news) {
    given == old tracked
      and (any Watcher.check_messages(_, trip, progress) returned inbox {
        (trip, progress) == (given.trip, given.progress)
          and news.messages == (inbox?.messages else [])
      })
      and any Watcher.check_alarm(_, trip, progress) returned answer {
        (trip, progress) == (given.trip, given.progress) and news.acknowledgment == answer
      }
  }

  // Contacts are tried exactly when the rules leave an alert owed, and then just once.
  claim (Watcher.alert called)
    == any Watcher.decide(_, decided) returned _ { decided.progress.owed_alert() is not none }
  claim Watcher.alert.calls.size <= 1
  claim before Watcher.alert(_, given) {
    any Watcher.decide(_, decided) returned _ { given == decided }
  }

  // Nothing else changes the progress.
  claim every Watcher.alert(_, alerted) returned _ { tracked == alerted }
  claim Watcher.alert called or every Watcher.decide(_, decided) returned _ { tracked == decided }
  claim Watcher.decide called or tracked == old tracked

  trip = tracked.trip
  (inbox, acknowledgment) = tasks.all(
    () => @check_messages(trip, tracked.progress),
    () => @check_alarm(trip, tracked.progress),
  )
  if is_stopping() { return :not_fetched }

  fetch: Fetch = if inbox is none { :not_fetched } else { :fetched }
  @decide(edit tracked, News { messages: inbox?.messages else [], acknowledgment })
  if tracked.progress.owed_alert() is not none { @alert(edit tracked, fetch) }
  fetch
}

// Applies the rules to the news, as of this moment.
fn Watcher.decide(self, edit tracked: Tracked, news: News) {
  claim any Clock.now returned now {
    tracked == Tracked {
      ..old tracked,
      progress: (old tracked.progress).advanced(tracked.trip, news, now, @wait),
    }
  }

  had_signed_off = tracked.progress.signed_off_at is not none
  change = tracked.progress.advance(tracked.trip, news, Clock.now(), @wait)
  has_signed_off = tracked.progress.signed_off_at is not none
  if has_signed_off != had_signed_off {
    log(tracked.trip.id, if has_signed_off { "signed off" } else { "a message undid the sign-off" })
  }

  if change is some(made) { log_change(tracked.trip, made) }
}

// ## Asking for news

// Returns none if the service didn't answer.
fn Watcher.check_messages(self, trip: Trip, progress: Progress) -> Inbox? {
  // It asks about this hiker's device, unless it gives up waiting in line, and passes on just what
  // the service answered. It asks for all that's both new and from this trip, and for no more.
  claim MessageService.fetch called or semaphore.with_permit failed _
  claim before MessageService.fetch(_, device, written_after) {
    device == trip.device
      and (progress.signed_off_at is not none or every time: Moment {
        is_after(time, written_after)
          == (is_after(time, progress.last_written) and is_after(time, trip.starts))
      })
  }

  // After a sign-off it goes back by a millisecond at most, but far enough that no text which could
  // undo that is left out.
  claim before MessageService.fetch(_, _, written_after) {
    if progress.signed_off_at is some(since) {
      earliest = trip.starts else trip.checkpoints[0]
      written_after is some(bound)
        and bound >= max(earliest, since - 1ms)
        and (bound < since or since <= earliest)
    }
  }

  claim every MessageService.fetch returned inbox { result == inbox }
  claim result is none or MessageService.fetch returned _

  inbox = semaphore.with_permit(
    MessageCalls,
    max_queue_time,
    () => @messages.fetch(trip.device, progress.fetch_after(trip)),
  ) catch e {
    log_failure(trip, "can't fetch messages: {e}")
    return none
  }

  if inbox.unusable > 0 {
    log(trip.id, "ignoring garbled or misdated messages: {inbox.unusable}")
  }

  inbox
}

spec fn is_after(time: Moment, bound: Moment?) -> Bool {
  if bound is some(limit) { time > limit } else { true }
}

// Returns none if there's no acknowledgment, or the service didn't answer.
fn Watcher.check_alarm(self, trip: Trip, progress: Progress) -> Acknowledgment? {
  // It asks about this alarm, unless it gives up waiting in line, and passes on just what the
  // service answered.
  claim progress.alarm is none
    or AlertService.acknowledgment called
    or semaphore.with_permit failed _
  claim before AlertService.acknowledgment(_, asked_trip, alarm) {
    asked_trip == trip and alarm == progress.alarm
  }

  claim every AlertService.acknowledgment returned found { result == found }
  claim result is none or AlertService.acknowledgment returned _

  // A 429 pauses the notices, and nothing else does.
  claim (Watcher.pause_notices called)
    == any AlertService.acknowledgment failed e { e.code == "429" }

  alarm = try progress.alarm
  @call_alert_service(
    trip,
    "collect acknowledgments",
    max_queue_time,
    () => @alerts.acknowledgment(trip, alarm),
  ) catch _ {
    none
  }
}
