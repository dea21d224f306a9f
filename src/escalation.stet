// The rules for one trip. Nothing here reads a clock, a file or the network.
part escalation/messages, escalation/sign_offs, escalation/alarms, escalation/due_notices
part escalation/endings, escalation/old_saves, escalation/terms

import json { Json }
import ./notices { Notice, Notices, Topic }
import ./trips { Trip }
import ./turns { Delivery, Turn, max_failures }

// All that has to survive a restart.
pub data Progress {
  last_written: Moment? = none,          // when the device's newest message was written
  last_text: Text = "",                  // and as much of it as an all-clear would quote
  signed_off_at: Moment? = none,         // when that message was written, if it signs off
  acknowledged_through: Moment? = none,  // contacts have answered for the checkpoints up to this
  alarm: Alarm? = none,
  notices: Notices = Notices {},
  is_safe: Bool = false,  // The operator has said so, which leaves only all-clears to send.
}

pub Progress is Json { is_saved = true }

// What's saved is what a restart reads back.
claim every progress: Progress { json.try_decode<Progress>(json.encode(progress)) == progress }

// ## Checkpoints

fn Progress.has_met(self, checkpoint: Moment) -> Bool {
  @last_written is some(written) and written > checkpoint
}

fn Progress.is_settled(self, checkpoint: Moment) -> Bool {
  @has_met(checkpoint) or (@acknowledged_through is some(through) and checkpoint <= through)
}

// Returns the earliest checkpoint that's neither met nor answered for. It may be canceled, but one
// more message would undo that.
pub fn Progress.next_checkpoint(self, trip: Trip) -> Moment? {
  claim every due in trip.checkpoints {
    if is_open(self, due) { result is some(next) and next <= due }
  }

  trip.checkpoints.first_where(due => not @is_settled(due))
}

// ## Taking in news

// What the services have just reported. A service that couldn't be reached reports nothing.
pub data News { messages: List<Message> = [], acknowledgment: Acknowledgment? = none }

// Takes in the news, and makes the one change that's called for, if there is one. `wait` is how
// long each contact has to answer.
pub fn Progress.advance(edit self, trip: Trip, news: News, now: Moment, wait: Duration) -> Change? {
  // Only its steps change the progress, so their claims cover the rest.
  claim self == after_each_step(old self, trip, news, now, wait)

  // An alarm is raised when a checkpoint and its grace period have passed in silence, and only
  // then, unless the hiker has signed off.
  claim if old @alarm is none {
    (@alarm is not none) == any due in trip.checkpoints {
      is_missed(old self, trip, news, now, due) and not is_signed_off_by(self, due)
    }
  }

  // It ends with an acknowledgment, or a message from after every checkpoint that has come due.
  // Nothing else ends it.
  claim if old @alarm is some(alarm) {
    (@alarm is none)
      == (news.acknowledgment is not none or is_checked_in(old self, trip, news, now, alarm))
  }

  // Contacts are never told that the hiker missed a check-in that's known to be made, or that's
  // still to come. The alarm's own checkpoint stays due even if the clock is set back.
  claim if is_sound(old self, trip) and @alarm is some(alarm) {
    named = @overdue_since(trip, alarm)
    trip.checkpoints.has(named) and is_open(self, named) and named <= max(now, alarm.missed)
  }

  claim if is_sound(old self, trip) { is_sound(self, trip) }

  @hear(trip, news.messages, now)
  if @alarm is none { return @raise_alarm(trip, now) }
  @end_alarm(trip, news.acknowledgment, now) else @move_on(now, wait)
}
