// The rules for one trip. Nothing here reads a clock, a file or the network.
part escalation/messages, escalation/sign_offs, escalation/alarms, escalation/due_notices
part escalation/endings, escalation/old_saves, escalation/terms

import json { Json }
import ./notices { Notice, Notices, Topic }
import ./trips { Trip }
import ./turns { Delivery, Turn, max_failures }

// All that has to survive a restart.
pub data Progress {
  last_written: Moment? = none,          // when the device's newest message was written
  last_text: Text = "",                  // and as much of it as an all-clear would quote
  signed_off_at: Moment? = none,         // when that message was written, if it signs off
  acknowledged_through: Moment? = none,  // contacts have answered for the checkpoints up to this
  alarm: Alarm? = none,
  notices: Notices = Notices {},
  is_safe: Bool = false,  // The operator has said so, which leaves only all-clears to send.
}

pub Progress is Json { is_saved = true }

// What's saved is what a restart reads back.
claim every progress: Progress { json.try_decode<Progress>(json.encode(progress)) == progress }

// ## Checkpoints

fn Progress.has_met(self, checkpoint: Moment) -> Bool {
  @last_written is some(written) and written > checkpoint
}

fn Progress.is_settled(self, checkpoint: Moment) -> Bool {
  @has_met(checkpoint) or (@acknowledged_through is some(through) and checkpoint <= through)
}

// Returns the earliest checkpoint that's neither met nor answered for. It may be canceled, but one
// more message would undo that.
pub fn Progress.next_checkpoint(self, trip: Trip) -> Moment? {
  claim every due in trip.checkpoints {
    if is_open(self, due) { result is some(next) and next <= due }
  }

  trip.checkpoints.first_where(due => not @is_settled(due))
}

// ## Taking in news

// What the services have just reported. A service that couldn't be reached reports nothing.
pub data News { messages: List<Message> = [], acknowledgment: Acknowledgment? = none }

// Takes in the news, and makes the one change that's called for, if there is one. `wait` is how
// long each contact has to answer.
pub fn Progress.advance(edit self, trip: Trip, news: News, now: Moment, wait: Duration) -> Change? {
  // An alarm is raised when a checkpoint and its grace period have passed in silence, and only
  // then, unless the hiker has signed off.
  claim if old @alarm is none {
    (@alarm is not none) == any due in trip.checkpoints {
      is_missed(old self, trip, news, now, due) and not is_signed_off_by(self, due)
    }
  }

  // It's raised for the earliest such checkpoint.
  claim if old @alarm is none and @alarm is some(alarm) {
    trip.checkpoints.has(alarm.missed)
      and is_missed(old self, trip, news, now, alarm.missed)
      and every due in trip.checkpoints { due >= alarm.missed or not is_open(self, due) }
  }

  // It ends with an acknowledgment, or a message from after every checkpoint that has come due.
  // Nothing else ends it.
  claim if old @alarm is some(alarm) {
    (@alarm is none)
      == (news.acknowledgment is not none or is_checked_in(old self, trip, news, now, alarm))
  }

  // It starts with the first contact, and moves on by just one, when their time to answer is over.
  claim if old @alarm is none and @alarm is some(alarm) {
    alarm.turn == Turn { number: 0, stage: :sending(0) }
  }

  claim if old @alarm is some(was) and @alarm is some(alarm) {
    alarm.missed == was.missed
      and if was.turn.stage is :waiting(since) and now >= since + wait {
        alarm.turn.number == was.turn.number + 1 and alarm.turn.stage == :sending(0)
      } else {
        alarm.turn.number == was.turn.number
          and (alarm.turn == was.turn
            or (was.turn.stage is :waiting(since)
              and since > now
              and alarm.turn.stage == :waiting(now)))
      }
  }

  // An acknowledgment never excuses a later checkpoint that the hiker still had time to meet.
  claim every due in trip.checkpoints {
    if is_answered_for(self, due) and not is_answered_for(old self, due) {
      old @alarm is some(alarm)
        and news.acknowledgment is some(answer)
        and (due <= alarm.missed or due + 1m * trip.grace_minutes <= min(answer.at, now))
    }
  }

  // It does answer for every checkpoint whose grace period had ended by then, so that the same
  // silence never raises a second alarm.
  claim if old @alarm is not none and news.acknowledgment is some(answer) {
    every due in trip.checkpoints {
      if min(answer.at, now) - due >= 1m * trip.grace_minutes { not is_open(self, due) }
    }
  }

  // What a contact has answered for stays answered for.
  claim if is_sound(old self, trip) {
    every due in trip.checkpoints {
      if is_answered_for(old self, due) { is_answered_for(self, due) }
    }
  }

  // An alarm that has ended leaves its checkpoint settled, so it isn't raised again at once.
  claim if old @alarm is some(alarm) and @alarm is none { not is_open(self, alarm.missed) }

  // Contacts are never told that the hiker missed a check-in that's known to be made, or that's
  // still to come. The alarm's own checkpoint stays due even if the clock is set back.
  claim if is_sound(old self, trip) and @alarm is some(alarm) {
    named = @overdue_since(trip, alarm)
    trip.checkpoints.has(named) and is_open(self, named) and named <= max(now, alarm.missed)
  }

  claim if is_sound(old self, trip) { is_sound(self, trip) }

  // The device is only ever credited with a message that it wrote, and none is forgotten.
  claim every time: Moment {
    (@last_written is some(written) and written > time)
      == wrote_after(old self, news.messages, now, time)
  }

  // A new alarm names the notices from then on, and has reached nobody. It drops any `taken`, but
  // no all-clear. An acknowledgment is to be told, unless the hiker has checked in as well.
  claim @notices
    == if old @alarm is none and @alarm is some(alarm) {
      Notices { latest_alarm: alarm.missed, uncleared: old @notices.uncleared }
    } else if old @alarm is some(alarm)
        and news.acknowledgment is some(answer)
        and not is_checked_in(old self, trip, news, now, alarm) {
          Notices { ..old @notices, taken_by: answer.by }
        } else {
          old @notices
        }

  claim @is_safe == old @is_safe

  // The text that's kept is the newest message's own.
  claim has_own_text(self, old self, news.messages)

  // The newest message signs off if it's this hiker's, and all that's been listed from that moment
  // on, or from its date on, is the phrase. That stands until another text is.
  claim @signed_off_at == standing_sign_off(self, old self, trip, news.messages)

  // A hiker is still watched if the device's own dates don't show that the phrase came last.
  claim if @signed_off_at is some(since) {
    every other in news.messages {
      trip.is_sign_off_phrase(other.text)
        or (trip.starts is some(start) and other.received_at <= start)
        or other.written_at < since
        or any phrase in news.messages {
          trip.is_sign_off_phrase(phrase.text) and phrase.written_at > other.written_at
        }
    }
  }

  // Nothing but the agreed phrase cancels a checkpoint, and never from before the trip.
  claim every due in trip.checkpoints {
    if is_signed_off_by(self, due) and not is_signed_off_by(old self, due) {
      any message in news.messages {
        trip.is_sign_off_phrase(message.text)
          and message.written_at > (trip.starts else trip.checkpoints[0])
      }
    }
  }

  // What the service had received by a checkpoint's time never meets it, whatever its date.
  claim every due in trip.checkpoints {
    if @has_met(due) and not (old self).has_met(due) {
      any message in news.messages { message.received_at > due }
    }
  }

  @hear(trip, news.messages, now)
  var alarm = @alarm else {
    missed = try @first_missed(trip, now)
    @alarm = Alarm { missed }
    @notices.start_alarm(missed)
    return :raised(missed)
  }

  if @has_checked_in(trip, alarm, now) {
    @alarm = none
    return :called_off
  }

  if news.acknowledgment is some(answer) {
    @acknowledged_through = answered_through(trip, alarm, answer, now)
    @alarm = none
    @notices.taken_by = answer.by
    return :acknowledged(answer.by)
  }

  has_moved_on = alarm.turn.expire(now, wait)
  @alarm = alarm
  if has_moved_on { :unanswered } else { none }
}
