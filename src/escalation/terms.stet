// What the claims are written in. The program never runs this.
part of escalation

// ## The rules' steps, as values

// A claim can't call a method that edits, so these return what it would leave. The worker's claims
// use them.
pub fn Progress.advanced(self, trip: Trip, news: News, now: Moment, wait: Duration) -> Progress {
  var after = copy self
  _ = after.advance(trip, news, now, wait)
  after
}

pub fn Progress.recorded(self, trip: Trip, delivery: Delivery) -> Progress {
  require @owed_alert() is not none

  var after = copy self
  _ = after.record(trip, delivery)
  after
}

pub fn Progress.without_stale_notices(self, trip: Trip, now: Moment) -> Progress {
  var after = copy self
  after.drop_stale_notices(trip, now)
  after
}

// The messages are heard first. Then an alarm may be raised, or the one under way may end or move
// on.
spec fn after_each_step(
  was: Progress,
  trip: Trip,
  news: News,
  now: Moment,
  wait: Duration,
) -> Progress {
  var after = copy was
  after.hear(trip, news.messages, now)
  if was.alarm is none {
    _ = after.raise_alarm(trip, now)
  } else {
    _ = after.end_alarm(trip, news.acknowledgment, now)
    if after.alarm is not none { _ = after.move_on(now, wait) }
  }

  after
}

// ## Terms that share no code with the rules

spec fn wrote_after(was: Progress, messages: [Message], now: Moment, time: Moment) -> Bool {
  (was.last_written is some(written) and written > time) or any message in messages {
    message.written_at - message.received_at <= 120s
      and time < message.written_at
      and time < message.received_at
      and (message.written_at <= now or message.received_at <= now)
  }
}

spec fn has_own_text(progress: Progress, was: Progress, messages: [Message]) -> Bool {
  (progress.last_written == was.last_written and progress.last_text == was.last_text)
    or any message in messages {
      progress.last_written == min(message.written_at, message.received_at)
        and progress.last_text == message.text.first_chars(500)
    }
}

spec fn standing_sign_off(
  progress: Progress,
  was: Progress,
  trip: Trip,
  messages: [Message],
) -> Moment? {
  is_new = progress.last_written != was.last_written
  since = try if is_new { progress.last_written } else { was.signed_off_at }
  if is_new and since <= (trip.starts else trip.checkpoints[0]) { return none }

  has_other_text = any message in messages {
    not trip.is_sign_off_phrase(message.text)
      and message.written_at >= since
      and ((message.written_at - message.received_at <= 120s and message.received_at >= since)
        or is_dated_last(message, trip, messages, since))
  }

  if has_other_text { none } else { since }
}

// It arrived after the trip began, and is dated no earlier than all that count as written `since`.
spec fn is_dated_last(message: Message, trip: Trip, messages: [Message], since: Moment) -> Bool {
  (if trip.starts is some(start) { message.received_at > start } else { true })
    and every other in messages {
      if other.received_at == since and other.written_at - since <= 120s {
        other.written_at <= message.written_at
      }
    }
}

spec fn is_answered_for(progress: Progress, due: Moment) -> Bool {
  progress.acknowledged_through is some(through) and due <= through
}

pub spec fn is_open(progress: Progress, due: Moment) -> Bool {
  not is_answered_for(progress, due)
    and not (progress.last_written is some(written) and written > due)
}

spec fn is_signed_off_by(progress: Progress, due: Moment) -> Bool {
  progress.signed_off_at is some(written) and due >= written
}

spec fn is_expected(progress: Progress, due: Moment) -> Bool {
  is_open(progress, due) and not is_signed_off_by(progress, due)
}

// No checkpoint is open, or the first one's grace period is over, and either the messages have been
// fetched since or it's 72 hours after the last checkpoint.
spec fn has_had_time_to_undo(progress: Progress, trip: Trip, now: Moment, fetch: Fetch) -> Bool {
  (every due in trip.checkpoints { not is_open(progress, due) })
    or ((any due in trip.checkpoints {
      is_open(progress, due) and now >= due + 1m * trip.grace_minutes
    }) and (fetch is :fetched or every due in trip.checkpoints { now - due >= 72h }))
}

// This holds of a new trip, and every round keeps it.
pub spec fn is_sound(progress: Progress, trip: Trip) -> Bool {
  if progress.alarm is some(alarm) {
    trip.checkpoints.has(alarm.missed) and not is_answered_for(progress, alarm.missed)
  } else {
    true
  }
}

spec fn is_missed(was: Progress, trip: Trip, news: News, now: Moment, due: Moment) -> Bool {
  now >= due + 1m * trip.grace_minutes
    and not wrote_after(was, news.messages, now, due)
    and not is_answered_for(was, due)
}

spec fn is_checked_in(was: Progress, trip: Trip, news: News, now: Moment, alarm: Alarm) -> Bool {
  wrote_after(was, news.messages, now, alarm.missed) and every due in trip.checkpoints {
    if due <= now { wrote_after(was, news.messages, now, due) }
  }
}

// The latest alarm is over, and the hiker has written after every checkpoint that has come due and
// isn't canceled.
spec fn has_written_since(progress: Progress, trip: Trip, now: Moment) -> Bool {
  progress.alarm is none
    and progress.notices.latest_alarm is some(missed)
    and progress.last_written is some(written)
    and missed < written
    and every due in trip.checkpoints {
      if (due <= now and not is_signed_off_by(progress, due)) or is_answered_for(progress, due) {
        due < written
      }
    }
}

pub spec fn has_lapsed(progress: Progress, trip: Trip, now: Moment) -> Bool {
  not progress.is_safe
    and progress.alarm is none
    and not has_written_since(progress, trip, now)
    and every due in trip.checkpoints { now - due >= 72h and not is_expected(progress, due) }
}
