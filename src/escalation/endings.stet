// For how long a trip's messages are awaited, and when it's finished.
part of escalation

// This long after the last checkpoint, the device may have been rented to someone else.
const max_wait_for_message = 72h

fn is_long_over(trip: Trip, now: Moment) -> Bool {
  trip.checkpoints.all(due => now - due >= max_wait_for_message)
}

// A sign-off doesn't end its trip at once, since a message that undoes it may be on its way. The
// trip goes through these stages first, which are timed by its next checkpoint.
table SignOffStage  | awaits_messages: Bool | ends_if_fetched: Bool | ends_unfetched: Bool {
  before_checkpoint | false                 | false                 | false
  in_grace_period   | true                  | false                 | false
  needs_last_fetch  | true                  | true                  | false
  past_undoing      | false                 | true                  | true
  nothing_to_undo   | false                 | true                  | true  // The next checkpoint isn't canceled, or there's none.
}

fn Progress.sign_off_stage(self, trip: Trip, now: Moment) -> SignOffStage {
  match @next_checkpoint(trip) {
    none => :nothing_to_undo
    some(due) if not @is_canceled(due) => :nothing_to_undo
    some(due) if now < due => :before_checkpoint
    some(due) if now < due + trip.grace() => :in_grace_period
    some(_) if not is_long_over(trip, now) => :needs_last_fetch
    some(_) => :past_undoing
  }
}

// Returns whether the hiker's messages could make a difference now.
pub fn Progress.awaits_check_in(self, trip: Trip, now: Moment) -> Bool {
  // Unless the hiker is confirmed safe, there's a round whenever one could raise an alarm or move
  // it on. Until 72 hours after the last checkpoint, there's also one while an all-clear is owed,
  // or a canceled checkpoint is due. The 72 hours don't cut short the first one's grace period.
  claim result
    == (not @is_safe
      and (@alarm is not none
        or (any due in trip.checkpoints { due <= now and is_expected(self, due) })
        or (@notices.uncleared.size > 0 and any due in trip.checkpoints { now - due < 72h })
        or ((any due in trip.checkpoints { due <= now and is_open(self, due) })
          and not has_had_time_to_undo(self, trip, now, :not_fetched))))

  if @is_safe { return false }
  @alarm is not none
    or trip.checkpoints.any(due => due <= now and @could_raise_alarm(due))
    or (not @notices.uncleared.is_empty() and not is_long_over(trip, now))
    or @sign_off_stage(trip, now).awaits_messages
}

// Returns whether there's nothing left to watch for, or to tell anyone, after a round that began at
// `now`.
pub fn Progress.is_finished(self, trip: Trip, now: Moment, fetch: Fetch) -> Bool {
  // A hiker is never dropped during an alarm, while there's a checkpoint that they could miss, or
  // while a notice is owed. Once they're confirmed safe, only the all-clears matter.
  claim result
    == (@notices.uncleared.is_empty()
      and (@is_safe
        or (@alarm is none
          and (every due in trip.checkpoints { not is_expected(self, due) })
          and has_had_time_to_undo(self, trip, now, fetch)
          and (@notices.taken_by is none or @notices.awaiting_taken.is_empty()))))

  if @is_safe { return @notices.uncleared.is_empty() }
  if @may_alert(trip) or @notices.is_any_owed() { return false }

  stage = @sign_off_stage(trip, now)
  if fetch is :fetched { stage.ends_if_fetched } else { stage.ends_unfetched }
}
