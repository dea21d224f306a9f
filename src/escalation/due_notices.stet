// Which notice may be tried now, and which are dropped. ../notices.stet has who is owed them.
part of escalation

// A checkpoint that raised an alarm, or was answered for, stays due even if the clock is set back,
// or a sign-off from before it turns up.
fn Progress.is_all_clear(self, trip: Trip, now: Moment) -> Bool {
  missed = @notices.latest_alarm else return false
  @alarm is none and @has_met(missed) and trip.checkpoints.all(due => {
    @has_met(due) or ((due > now or @is_canceled(due)) and not @is_settled(due))
  })
}

// Returns the notice that may be tried now, for whoever is owed it.
pub fn Progress.notice(self, trip: Trip, now: Moment) -> Notice? {
  // No all-clear is tried while the hiker owes a check-in, and it gives their newest message.
  claim if result?.topic is some(:checked_in(written, text)) {
    written == @last_written and text == @last_text and every due in trip.checkpoints {
      due > now or due < written or is_signed_off_by(self, due)
    }
  }

  // Nor is it held back once they've written.
  claim (result?.topic is some(:checked_in(_, _)))
    == (not @is_safe and has_written_since(self, trip, now))

  // The other kind of all-clear is only on the operator's word.
  claim (result?.topic == :safe) == (@is_safe and @notices.latest_alarm is not none)

  // Until then, contacts are told who has acknowledged the alarm, if anyone has.
  claim if not @is_safe
      and @alarm is none
      and @notices.latest_alarm is not none
      and not has_written_since(self, trip, now) {
    result?.topic == @notices.taken_by.map(by => Topic.taken(by))
  }

  // A notice is named by the latest alarm, and none is tried while that's under way.
  claim if result is some(notice) {
    notice.alarm == @notices.latest_alarm and (@is_safe or @alarm is none)
  }

  topic: Topic = if @is_safe {
    :safe
  } else if @alarm is not none {
    return none
  } else if @is_all_clear(trip, now) {
    :checked_in(try @last_written, @last_text)
  } else {
    :taken(try @notices.taken_by)
  }

  Notice { alarm: try @notices.latest_alarm, topic }
}

// Drops the notices whose time has passed.
pub fn Progress.drop_stale_notices(edit self, trip: Trip, now: Moment) {
  claim self == Progress { ..old self, notices: @notices }
  claim @notices.latest_alarm == old @notices.latest_alarm
    and @notices.awaiting_taken == old @notices.awaiting_taken

  // "This is not an all-clear" never follows one.
  claim @notices.taken_by
    == if has_written_since(old self, trip, now) { none } else { old @notices.taken_by }

  // An all-clear is only dropped if it's waiting for a message that will never be fetched.
  claim if has_lapsed(old self, trip, now) {
    @notices.uncleared.is_empty()
  } else {
    @notices.uncleared == old @notices.uncleared
  }

  if @is_all_clear(trip, now) {
    @notices.taken_by = none
  } else if not @is_safe and not @may_alert(trip) and is_long_over(trip, now) {
    @notices.uncleared.clear()
  }
}
