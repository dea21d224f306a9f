// For how long a trip's messages are awaited, and when it's finished.
part of escalation

// This long after the last checkpoint, the device may have been rented to someone else.
const max_wait_for_message = 72h

fn is_long_over(trip: Trip, now: Moment) -> Bool {
  trip.checkpoints.all(due => now - due >= max_wait_for_message)
}

// Returns whether to give up on the messages that could bring back this canceled checkpoint.
fn is_past_undoing(trip: Trip, canceled: Moment, now: Moment) -> Bool {
  is_long_over(trip, now) and now >= canceled + trip.grace()
}

// Returns whether the hiker's messages could make a difference now.
pub fn Progress.awaits_check_in(self, trip: Trip, now: Moment) -> Bool {
  // Unless the hiker is confirmed safe, there's a round whenever one could raise an alarm or move
  // it on. Until 72 hours after the last checkpoint, there's also one while an all-clear is owed,
  // or a canceled checkpoint is due. The 72 hours don't cut short the first one's grace period.
  claim result
    == (not @is_safe
      and (@alarm is not none
        or (any due in trip.checkpoints { due <= now and is_expected(self, due) })
        or (@notices.uncleared.size > 0 and any due in trip.checkpoints { now - due < 72h })
        or ((any due in trip.checkpoints { due <= now and is_open(self, due) })
          and not has_had_time_to_undo(self, trip, now, :not_fetched))))

  if @is_safe { return false }
  @alarm is not none
    or trip.checkpoints.any(due => due <= now and @could_raise_alarm(due))
    or (not @notices.uncleared.is_empty() and not is_long_over(trip, now))
    or (@next_checkpoint(trip) is some(due) and due <= now and not is_past_undoing(trip, due, now))
}

// Returns whether there's nothing left to watch for, or to tell anyone, after a round that began at
// `now`.
pub fn Progress.is_finished(self, trip: Trip, now: Moment, fetch: Fetch) -> Bool {
  // A hiker is never dropped during an alarm, while there's a checkpoint that they could miss, or
  // while a notice is owed. Once they're confirmed safe, only the all-clears matter.
  claim result
    == (@notices.uncleared.is_empty()
      and (@is_safe
        or (@alarm is none
          and (every due in trip.checkpoints { not is_expected(self, due) })
          and has_had_time_to_undo(self, trip, now, fetch)
          and (@notices.taken_by is none or @notices.awaiting_taken.is_empty()))))

  if @is_safe { return @notices.uncleared.is_empty() }
  if @may_alert(trip) or @notices.is_any_owed() { return false }

  canceled = @next_checkpoint(trip) else return true
  (fetch is :fetched and now >= canceled + trip.grace()) or is_past_undoing(trip, canceled, now)
}
