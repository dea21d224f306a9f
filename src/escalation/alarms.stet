// When an alarm is raised, moves down the list and ends.
part of escalation

// `missed` is the checkpoint that raised it.
pub data Alarm { missed: Moment, turn: Turn = Turn {} }

pub data Acknowledgment is Json { by: Text, at: Moment }

pub type Change = raised(missed: Moment) | called_off | acknowledged(by: Text) | unanswered

fn Progress.could_raise_alarm(self, checkpoint: Moment) -> Bool {
  not @is_settled(checkpoint) and not @is_canceled(checkpoint)
}

fn Progress.may_alert(self, trip: Trip) -> Bool {
  @alarm is not none or trip.checkpoints.any(due => @could_raise_alarm(due))
}

fn Progress.first_missed(self, trip: Trip, now: Moment) -> Moment? {
  trip.checkpoints.first_where(due => due + trip.grace() <= now and @could_raise_alarm(due))
}

// The alarm's own checkpoint stays due even if the clock is set back. Canceled ones count too,
// since an older message never calls off an alarm, even if it's a sign-off.
fn Progress.has_checked_in(self, trip: Trip, alarm: Alarm, now: Moment) -> Bool {
  @has_met(alarm.missed) and trip.checkpoints.all(due => due > now or @has_met(due))
}

// A contact answers for all that the hiker had missed by then. That goes by when they answered, and
// not by when it's heard, or a worker that had been stopped would excuse what was missed meanwhile.
fn answered_through(trip: Trip, alarm: Alarm, answer: Acknowledgment, now: Moment) -> Moment {
  max(alarm.missed, min(answer.at, now) - trip.grace())
}

// ## Its alerts

// Returns the checkpoint to tell contacts about. That's the alarm's own, unless a late message has
// shown that the hiker went silent at a later one.
pub fn Progress.overdue_since(self, trip: Trip, alarm: Alarm) -> Moment {
  // It's the earliest checkpoint that the hiker hasn't met, and that nobody has answered for.
  claim if any due in trip.checkpoints { is_open(self, due) } {
    trip.checkpoints.has(result)
      and is_open(self, result)
      and every due in trip.checkpoints { due >= result or not is_open(self, due) }
  }

  @next_checkpoint(trip) else alarm.missed
}

// Returns the alarm if the contact whose turn it is, or a stand-in, has yet to be alerted.
pub fn Progress.owed_alert(self) -> Alarm? {
  claim result
    == if @alarm is some(alarm) and alarm.turn.stage is :sending(_) { @alarm } else { none }

  alarm = try @alarm
  if alarm.turn.stage is :waiting(_) { none } else { alarm }
}

// Records a try at sending the alert that's owed, as `Turn.record` does.
pub fn Progress.record(edit self, trip: Trip, delivery: Delivery) -> Bool {
  require @owed_alert() is not none

  // No delivery ever ends an alarm.
  claim old @alarm is some(was) and @alarm is some(alarm) and alarm.missed == was.missed
  claim self == Progress { ..old self, alarm: @alarm, notices: @notices }

  // The contact is reached unless their address is refused, and nobody else is.
  claim @notices == Notices {
    ..old @notices,
    awaiting_taken: @notices.awaiting_taken,
    uncleared: @notices.uncleared,
  }

  claim old @alarm is some(was) and every contact: Size {
    is_new = contact == (was.turn.number + was.turn.ahead) % trip.contacts.size
      and delivery is not :refused
    @notices.awaiting_taken.has(contact) == (is_new or (old @notices.awaiting_taken).has(contact))
      and @notices.uncleared.has(contact) == (is_new or (old @notices.uncleared).has(contact))
  }

  edit alarm = @alarm else panic("no alert is owed")
  if delivery is not :refused { @notices.reach(alarm.turn.contact_index(trip.contacts.size)) }
  alarm.turn.record(delivery, trip.contacts.size)
}
