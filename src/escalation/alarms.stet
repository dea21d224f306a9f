// When an alarm is raised, moves down the list and ends.
part of escalation

// `missed` is the checkpoint that raised it.
pub data Alarm { missed: Moment, turn: Turn = Turn {} }

pub data Acknowledgment is Json { by: Text, at: Moment }

pub type Change = raised(missed: Moment) | called_off | acknowledged(by: Text) | unanswered

fn Progress.could_raise_alarm(self, checkpoint: Moment) -> Bool {
  not @is_settled(checkpoint) and not @is_canceled(checkpoint)
}

fn Progress.may_alert(self, trip: Trip) -> Bool {
  @alarm is not none or trip.checkpoints.any(due => @could_raise_alarm(due))
}

// ## Raising it

fn Progress.first_missed(self, trip: Trip, now: Moment) -> Moment? {
  trip.checkpoints.first_where(due => due + trip.grace() <= now and @could_raise_alarm(due))
}

// Raises an alarm if a checkpoint has been missed.
fn Progress.raise_alarm(edit self, trip: Trip, now: Moment) -> Change? {
  require @alarm is none

  // It's raised for the earliest checkpoint that has been missed.
  claim if @alarm is some(alarm) {
    trip.checkpoints.has(alarm.missed)
      and now >= alarm.missed + 1m * trip.grace_minutes
      and is_open(self, alarm.missed)
      and every due in trip.checkpoints { due >= alarm.missed or not is_open(self, due) }
  }

  // It starts with the first contact, names the notices from then on, and has reached nobody. It
  // drops any `taken`, but no all-clear.
  claim if @alarm is some(alarm) {
    notices = Notices { latest_alarm: alarm.missed, uncleared: old @notices.uncleared }
    alarm.turn == Turn { number: 0, stage: :sending(0) }
      and self == Progress { ..old self, alarm, notices }
  } else {
    self == old self
  }

  missed = try @first_missed(trip, now)
  @alarm = Alarm { missed }
  @notices.start_alarm(missed)
  :raised(missed)
}

// ## Ending it

// The alarm's own checkpoint stays due even if the clock is set back. Canceled ones count too,
// since an older message never calls off an alarm, even if it's a sign-off.
fn Progress.has_checked_in(self, trip: Trip, alarm: Alarm, now: Moment) -> Bool {
  @has_met(alarm.missed) and trip.checkpoints.all(due => due > now or @has_met(due))
}

// A contact answers for all that the hiker had missed by then. That goes by when they answered, and
// not by when it's heard, or a worker that had been stopped would excuse what was missed meanwhile.
fn answered_through(trip: Trip, alarm: Alarm, answer: Acknowledgment, now: Moment) -> Moment {
  max(alarm.missed, min(answer.at, now) - trip.grace())
}

// Ends the alarm if the hiker has checked in, or a contact has acknowledged it.
fn Progress.end_alarm(
  edit self,
  trip: Trip,
  acknowledgment: Acknowledgment?,
  now: Moment,
) -> Change? {
  require @alarm is not none

  claim if result is none {
    self == old self
  } else {
    self == Progress {
      ..old self,
      alarm: none,
      acknowledged_through: @acknowledged_through,
      notices: @notices,
    }
  }

  // An acknowledgment never excuses a later checkpoint that the hiker still had time to meet.
  claim every due in trip.checkpoints {
    if is_answered_for(self, due) and not is_answered_for(old self, due) {
      old @alarm is some(alarm)
        and acknowledgment is some(answer)
        and (due <= alarm.missed or due + 1m * trip.grace_minutes <= min(answer.at, now))
    }
  }

  // It does answer for every checkpoint whose grace period had ended by then, so that the same
  // silence never raises a second alarm.
  claim if acknowledgment is some(answer) {
    every due in trip.checkpoints {
      if min(answer.at, now) - due >= 1m * trip.grace_minutes { not is_open(self, due) }
    }
  }

  // What a contact has answered for stays answered for.
  claim if is_sound(old self, trip) {
    every due in trip.checkpoints {
      if is_answered_for(old self, due) { is_answered_for(self, due) }
    }
  }

  // An alarm that has ended leaves its checkpoint settled, so it isn't raised again at once.
  claim if old @alarm is some(alarm) and @alarm is none { not is_open(self, alarm.missed) }

  // An acknowledgment is to be told, unless the hiker has checked in as well.
  claim @notices
    == if old @alarm is some(alarm)
        and acknowledgment is some(answer)
        and not is_checked_in(old self, trip, News {}, now, alarm) {
          Notices { ..old @notices, taken_by: answer.by }
        } else {
          old @notices
        }

  alarm = @alarm else panic("there's no alarm")
  if @has_checked_in(trip, alarm, now) {
    @alarm = none
    return :called_off
  }

  answer = try acknowledgment
  @acknowledged_through = answered_through(trip, alarm, answer, now)
  @alarm = none
  @notices.taken_by = answer.by
  :acknowledged(answer.by)
}

// ## Going down the list

// Gives the turn to the next contact, if this one's time to answer is over.
fn Progress.move_on(edit self, now: Moment, wait: Duration) -> Change? {
  require @alarm is not none

  claim self == Progress { ..old self, alarm: @alarm }

  // It moves on by just one, and only then.
  claim old @alarm is some(was)
    and @alarm is some(alarm)
    and alarm.missed == was.missed
    and if was.turn.stage is :waiting(since) and now >= since + wait {
      alarm.turn.number == was.turn.number + 1 and alarm.turn.stage == :sending(0)
    } else {
      alarm.turn.number == was.turn.number
        and (alarm.turn == was.turn
          or (was.turn.stage is :waiting(since)
            and since > now
            and alarm.turn.stage == :waiting(now)))
    }

  edit alarm = @alarm else panic("there's no alarm")
  if alarm.turn.expire(now, wait) { :unanswered } else { none }
}

// Returns the checkpoint to tell contacts about. That's the alarm's own, unless a late message has
// shown that the hiker went silent at a later one.
pub fn Progress.overdue_since(self, trip: Trip, alarm: Alarm) -> Moment {
  // It's the earliest checkpoint that the hiker hasn't met, and that nobody has answered for.
  claim if any due in trip.checkpoints { is_open(self, due) } {
    trip.checkpoints.has(result)
      and is_open(self, result)
      and every due in trip.checkpoints { due >= result or not is_open(self, due) }
  }

  @next_checkpoint(trip) else alarm.missed
}

// Returns the alarm if the contact whose turn it is, or a stand-in, has yet to be alerted.
pub fn Progress.owed_alert(self) -> Alarm? {
  claim result
    == if @alarm is some(alarm) and alarm.turn.stage is :sending(_) { @alarm } else { none }

  alarm = try @alarm
  if alarm.turn.stage is :waiting(_) { none } else { alarm }
}

// Records a try at sending the alert that's owed, as `Turn.record` does.
pub fn Progress.record(edit self, trip: Trip, delivery: Delivery) -> Bool {
  require @owed_alert() is not none

  // No delivery ever ends an alarm.
  claim old @alarm is some(was) and @alarm is some(alarm) and alarm.missed == was.missed
  claim self == Progress { ..old self, alarm: @alarm, notices: @notices }

  // The contact is reached unless their address is refused, and nobody else is.
  claim @notices == Notices {
    ..old @notices,
    awaiting_taken: @notices.awaiting_taken,
    uncleared: @notices.uncleared,
  }

  claim old @alarm is some(was) and every contact: Size {
    is_new = contact == (was.turn.number + was.turn.ahead) % trip.contacts.size
      and delivery is not :refused
    @notices.awaiting_taken.has(contact) == (is_new or (old @notices.awaiting_taken).has(contact))
      and @notices.uncleared.has(contact) == (is_new or (old @notices.uncleared).has(contact))
  }

  edit alarm = @alarm else panic("no alert is owed")
  if delivery is not :refused { @notices.reach(alarm.turn.contact_index(trip.contacts.size)) }
  alarm.turn.record(delivery, trip.contacts.size)
}
