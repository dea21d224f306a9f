// The rules for one trip. Nothing here reads a clock, a file or the network.
import json { Json }
import ./notices { Notice, Notices, Topic }
import ./trips { Trip }
import ./turns { Delivery, Turn, max_failures }

// `written_at` is by the hiker's device, and `received_at` by the message service.
pub data Message is Json { written_at: Moment, received_at: Moment, text: Text = "" }

pub data Acknowledgment is Json { by: Text, at: Moment }

// What the services have just reported. A service that couldn't be reached reports nothing.
pub data News { messages: List<Message> = [], acknowledgment: Acknowledgment? = none }

// `missed` is the checkpoint that raised it.
pub data Alarm { missed: Moment, turn: Turn = Turn {} }

// All that has to survive a restart.
pub data Progress {
  last_written: Moment? = none,          // when the device's newest message was written
  last_text: Text = "",                  // and as much of it as an all-clear would quote
  signed_off_at: Moment? = none,         // when that message was written, if it signs off
  acknowledged_through: Moment? = none,  // contacts have answered for the checkpoints up to this
  alarm: Alarm? = none,
  notices: Notices = Notices {},
  is_safe: Bool = false,  // The operator has said so, which leaves only all-clears to send.
}

pub Progress is Json { is_saved = true }

// What's saved is what a restart reads back.
claim every progress: Progress { json.try_decode<Progress>(json.encode(progress)) == progress }

// Works out whom an alarm has reached, if it was saved by a release that had no notices.
pub fn Progress.upgraded(self, trip: Trip) -> Progress {
  claim result == Progress { ..self, notices: result.notices }
  claim if @alarm is some(alarm) and @notices.latest_alarm is none {
    result.notices.latest_alarm == alarm.missed
      and result.notices.awaiting_taken == result.notices.uncleared
      and every contact: Size {
        result.notices.awaiting_taken.has(contact)
          == (contact < trip.contacts.size
            and (contact <= alarm.turn.number or (alarm.turn.stage is :sending(n) and n >= 10)))
      }
  } else {
    result == self
  }

  Alarm { missed, turn } = @alarm else return self
  if @notices.latest_alarm is not none { return self }

  has_stand_ins = turn.stage is :sending(failures) and failures >= max_failures
  count = if has_stand_ins { trip.contacts.size } else { min(turn.number + 1, trip.contacts.size) }
  reached = List.filled_by(count, contact => Size(contact))
  Progress {
    ..self,
    notices: Notices { latest_alarm: missed, awaiting_taken: reached, uncleared: reached },
  }
}

pub type Change = raised(missed: Moment) | called_off | acknowledged(by: Text) | unanswered

// How fast a device's clock may be. If it's out by more, there's no telling when it wrote anything.
const max_clock_lead = 2m

// Returns when the message counts as written, or none if it never counts. That's never after its
// receipt, or a fast clock would meet checkpoints that are still to come.
pub fn Message.counts_from(self) -> Moment? {
  if @written_at > @received_at + max_clock_lead { none } else { min(@written_at, @received_at) }
}

const max_quoted_chars = 500

// The device's last user may have had the same phrase. With no start to go by, only a message from
// after the first checkpoint is sure to be this hiker's.
fn signs_off(trip: Trip, text: Str, written: Moment) -> Bool {
  written > (trip.starts else trip.checkpoints[0]) and trip.is_sign_off_phrase(text)
}

// Returns whether there's other text from the sign-off's time or later, going either by when they
// count as written or by their dates. If there's doubt about which came last, the hiker is still
// watched. So this includes a message that doesn't count yet, and one that never will.
fn is_undone(trip: Trip, messages: [Message], signed_off_at: Moment) -> Bool {
  // Every fetch lists a standing sign-off again, so its date needn't be saved.
  dated = messages
      .filter_map(message => {
        if message.counts_from() == signed_off_at { some(message.written_at) } else { none }
      })
      .max()
    else signed_off_at

  messages.any(message => {
    counts_later = message.counts_from() is some(written) and written >= signed_off_at
    is_last_users = trip.starts is some(start) and message.received_at <= start
    (counts_later or (message.written_at >= dated and not is_last_users))
      and not trip.is_sign_off_phrase(message.text)
  })
}

fn Progress.hear(edit self, trip: Trip, messages: [Message], now: Moment) {
  claim self == Progress {
    ..old self,
    last_written: @last_written,
    last_text: @last_text,
    signed_off_at: @signed_off_at,
  }

  claim every time: Moment { @has_met(time) == wrote_after(old self, messages, now, time) }
  claim has_own_text(self, old self, messages)
  claim @signed_off_at == standing_sign_off(self, old self, trip, messages)

  for message in messages {
    invariant if @last_written == old @last_written {
      @signed_off_at == old @signed_off_at
    } else {
      @last_written is some(newest)
        and (old @last_written is none or (old @last_written is some(was) and was < newest))
        and any heard in messages {
          heard.counts_from() == newest
            and @signed_off_at
              == if signs_off(trip, heard.text, newest) { some(newest) } else { none }
        }
    }

    written = message.counts_from() else continue
    if written > now { continue }
    if @last_written is some(newest) and newest >= written { continue }
    @last_written = written
    @last_text = message.text.first_chars(max_quoted_chars)
    @signed_off_at = if signs_off(trip, message.text, written) { written } else { none }
  }

  if @signed_off_at is some(since) and is_undone(trip, messages, since) { @signed_off_at = none }
}

// Returns when the hiker's own newest message was written. The service may have listed one from
// before the trip, which is someone else's.
pub fn Progress.last_heard(self, trip: Trip) -> Moment? {
  written = try @last_written
  if trip.starts is some(start) and written <= start { none } else { written }
}

// Returns the date after which messages could be news. That includes a sign-off's own moment, since
// another text from then would undo it.
pub fn Progress.fetch_after(self, trip: Trip) -> Moment? {
  if @signed_off_at is some(since) {
    return max(since - 1ms, trip.starts else trip.checkpoints[0])
  }

  @last_heard(trip) else trip.starts
}

fn Progress.has_met(self, checkpoint: Moment) -> Bool {
  @last_written is some(written) and written > checkpoint
}

fn Progress.is_settled(self, checkpoint: Moment) -> Bool {
  @has_met(checkpoint) or (@acknowledged_through is some(through) and checkpoint <= through)
}

fn Progress.is_canceled(self, checkpoint: Moment) -> Bool {
  @signed_off_at is some(written) and written <= checkpoint
}

fn Progress.could_raise_alarm(self, checkpoint: Moment) -> Bool {
  not @is_settled(checkpoint) and not @is_canceled(checkpoint)
}

// The alarm's own checkpoint stays due even if the clock is set back. Canceled ones count too,
// since an older message never calls off an alarm, even if it's a sign-off.
fn Progress.has_checked_in(self, trip: Trip, alarm: Alarm, now: Moment) -> Bool {
  @has_met(alarm.missed) and trip.checkpoints.all(due => due > now or @has_met(due))
}

fn Progress.first_missed(self, trip: Trip, now: Moment) -> Moment? {
  trip.checkpoints.first_where(due => due + trip.grace() <= now and @could_raise_alarm(due))
}

// A contact answers for all that the hiker had missed by then. That goes by when they answered, and
// not by when it's heard, or a worker that had been stopped would excuse what was missed meanwhile.
fn answered_through(trip: Trip, alarm: Alarm, answer: Acknowledgment, now: Moment) -> Moment {
  max(alarm.missed, min(answer.at, now) - trip.grace())
}

// Returns the checkpoint to tell contacts about. That's the alarm's own, unless a late message has
// shown that the hiker went silent at a later one.
pub fn Progress.overdue_since(self, trip: Trip, alarm: Alarm) -> Moment {
  // It's the earliest checkpoint that the hiker hasn't met, and that nobody has answered for.
  claim if any due in trip.checkpoints { is_open(self, due) } {
    trip.checkpoints.has(result)
      and is_open(self, result)
      and every due in trip.checkpoints { due >= result or not is_open(self, due) }
  }

  @next_checkpoint(trip) else alarm.missed
}

fn Progress.may_alert(self, trip: Trip) -> Bool {
  @alarm is not none or trip.checkpoints.any(due => @could_raise_alarm(due))
}

// Returns whether there's nothing left to watch for, or to tell anyone, after a round that began at
// `now`. `has_fetched` is whether that round got the hiker's messages.
pub fn Progress.is_finished(self, trip: Trip, now: Moment, has_fetched: Bool) -> Bool {
  // A hiker is never dropped during an alarm, while there's a checkpoint that they could miss, or
  // while a notice is owed. Once they're confirmed safe, only the all-clears matter.
  claim result
    == (@notices.uncleared.is_empty()
      and (@is_safe
        or (@alarm is none
          and (every due in trip.checkpoints { not is_expected(self, due) })
          and has_had_time_to_undo(self, trip, now, has_fetched)
          and (@notices.taken_by is none or @notices.awaiting_taken.is_empty()))))

  if @is_safe { return @notices.uncleared.is_empty() }
  if @may_alert(trip) or @notices.is_any_owed() { return false }

  canceled = @next_checkpoint(trip) else return true
  (has_fetched and now >= canceled + trip.grace()) or is_past_undoing(trip, canceled, now)
}

// This long after the last checkpoint, the device may have been rented to someone else.
const max_wait_for_message = 72h

fn is_long_over(trip: Trip, now: Moment) -> Bool {
  trip.checkpoints.all(due => now - due >= max_wait_for_message)
}

// Returns whether to give up on the messages that could bring back this canceled checkpoint.
fn is_past_undoing(trip: Trip, canceled: Moment, now: Moment) -> Bool {
  is_long_over(trip, now) and now >= canceled + trip.grace()
}

// Returns whether the hiker's messages could make a difference now.
pub fn Progress.awaits_check_in(self, trip: Trip, now: Moment) -> Bool {
  // Unless the hiker is confirmed safe, there's a round whenever one could raise an alarm or move
  // it on. Until 72 hours after the last checkpoint, there's also one while an all-clear is owed,
  // or a canceled checkpoint is due. The 72 hours don't cut short the first one's grace period.
  claim result
    == (not @is_safe
      and (@alarm is not none
        or (any due in trip.checkpoints { due <= now and is_expected(self, due) })
        or (@notices.uncleared.size > 0 and any due in trip.checkpoints { now - due < 72h })
        or ((any due in trip.checkpoints { due <= now and is_open(self, due) })
          and not has_had_time_to_undo(self, trip, now, has_fetched: false))))

  if @is_safe { return false }
  @alarm is not none
    or trip.checkpoints.any(due => due <= now and @could_raise_alarm(due))
    or (not @notices.uncleared.is_empty() and not is_long_over(trip, now))
    or (@next_checkpoint(trip) is some(due) and due <= now and not is_past_undoing(trip, due, now))
}

// Takes in the news, and makes the one change that's called for, if there is one. `wait` is how
// long each contact has to answer.
pub fn Progress.advance(edit self, trip: Trip, news: News, now: Moment, wait: Duration) -> Change? {
  // An alarm is raised when a checkpoint and its grace period have passed in silence, and only
  // then, unless the hiker has signed off.
  claim if old @alarm is none {
    (@alarm is not none) == any due in trip.checkpoints {
      is_missed(old self, trip, news, now, due) and not is_signed_off_by(self, due)
    }
  }

  // It's raised for the earliest such checkpoint.
  claim if old @alarm is none and @alarm is some(alarm) {
    trip.checkpoints.has(alarm.missed)
      and is_missed(old self, trip, news, now, alarm.missed)
      and every due in trip.checkpoints { due >= alarm.missed or not is_open(self, due) }
  }

  // It ends with an acknowledgment, or a message from after every checkpoint that has come due.
  // Nothing else ends it.
  claim if old @alarm is some(alarm) {
    (@alarm is none)
      == (news.acknowledgment is not none or is_checked_in(old self, trip, news, now, alarm))
  }

  // It starts with the first contact, and moves on by just one, when their time to answer is over.
  claim if old @alarm is none and @alarm is some(alarm) {
    alarm.turn == Turn { number: 0, stage: :sending(0) }
  }

  claim if old @alarm is some(was) and @alarm is some(alarm) {
    alarm.missed == was.missed
      and if was.turn.stage is :waiting(since) and now >= since + wait {
        alarm.turn.number == was.turn.number + 1 and alarm.turn.stage == :sending(0)
      } else {
        alarm.turn.number == was.turn.number
          and (alarm.turn == was.turn
            or (was.turn.stage is :waiting(since)
              and since > now
              and alarm.turn.stage == :waiting(now)))
      }
  }

  // An acknowledgment never excuses a later checkpoint that the hiker still had time to meet.
  claim every due in trip.checkpoints {
    if is_answered_for(self, due) and not is_answered_for(old self, due) {
      old @alarm is some(alarm)
        and news.acknowledgment is some(answer)
        and (due <= alarm.missed or due + 1m * trip.grace_minutes <= min(answer.at, now))
    }
  }

  // It does answer for every checkpoint whose grace period had ended by then, so that the same
  // silence never raises a second alarm.
  claim if old @alarm is not none and news.acknowledgment is some(answer) {
    every due in trip.checkpoints {
      if min(answer.at, now) - due >= 1m * trip.grace_minutes { not is_open(self, due) }
    }
  }

  // What a contact has answered for stays answered for.
  claim if is_sound(old self, trip) {
    every due in trip.checkpoints {
      if is_answered_for(old self, due) { is_answered_for(self, due) }
    }
  }

  // An alarm that has ended leaves its checkpoint settled, so it isn't raised again at once.
  claim if old @alarm is some(alarm) and @alarm is none { not is_open(self, alarm.missed) }

  // Contacts are never told that the hiker missed a check-in that's known to be made, or that's
  // still to come. The alarm's own checkpoint stays due even if the clock is set back.
  claim if is_sound(old self, trip) and @alarm is some(alarm) {
    named = @overdue_since(trip, alarm)
    trip.checkpoints.has(named) and is_open(self, named) and named <= max(now, alarm.missed)
  }

  claim if is_sound(old self, trip) { is_sound(self, trip) }

  // The device is only ever credited with a message that it wrote, and none is forgotten.
  claim every time: Moment {
    (@last_written is some(written) and written > time)
      == wrote_after(old self, news.messages, now, time)
  }

  // A new alarm names the notices from then on, and has reached nobody. It drops any `taken`, but
  // no all-clear. An acknowledgment is to be told, unless the hiker has checked in as well.
  claim @notices
    == if old @alarm is none and @alarm is some(alarm) {
      Notices { latest_alarm: alarm.missed, uncleared: old @notices.uncleared }
    } else if old @alarm is some(alarm)
        and news.acknowledgment is some(answer)
        and not is_checked_in(old self, trip, news, now, alarm) {
          Notices { ..old @notices, taken_by: answer.by }
        } else {
          old @notices
        }

  claim @is_safe == old @is_safe

  // The text that's kept is the newest message's own.
  claim has_own_text(self, old self, news.messages)

  // The newest message signs off if it's this hiker's, and all that's been listed from that moment
  // on, or from its date on, is the phrase. That stands until another text is.
  claim @signed_off_at == standing_sign_off(self, old self, trip, news.messages)

  // A hiker is still watched if the device's own dates don't show that the phrase came last.
  claim if @signed_off_at is some(since) {
    every other in news.messages {
      trip.is_sign_off_phrase(other.text)
        or (trip.starts is some(start) and other.received_at <= start)
        or other.written_at < since
        or any phrase in news.messages {
          trip.is_sign_off_phrase(phrase.text) and phrase.written_at > other.written_at
        }
    }
  }

  // Nothing but the agreed phrase cancels a checkpoint, and never from before the trip.
  claim every due in trip.checkpoints {
    if is_signed_off_by(self, due) and not is_signed_off_by(old self, due) {
      any message in news.messages {
        trip.is_sign_off_phrase(message.text)
          and message.written_at > (trip.starts else trip.checkpoints[0])
      }
    }
  }

  // What the service had received by a checkpoint's time never meets it, whatever its date.
  claim every due in trip.checkpoints {
    if @has_met(due) and not (old self).has_met(due) {
      any message in news.messages { message.received_at > due }
    }
  }

  @hear(trip, news.messages, now)
  var alarm = @alarm else {
    missed = try @first_missed(trip, now)
    @alarm = Alarm { missed }
    @notices.start_alarm(missed)
    return :raised(missed)
  }

  if @has_checked_in(trip, alarm, now) {
    @alarm = none
    return :called_off
  }

  if news.acknowledgment is some(answer) {
    @acknowledged_through = answered_through(trip, alarm, answer, now)
    @alarm = none
    @notices.taken_by = answer.by
    return :acknowledged(answer.by)
  }

  has_moved_on = alarm.turn.expire(now, wait)
  @alarm = alarm
  if has_moved_on { :unanswered } else { none }
}

// Returns the alarm if the contact whose turn it is, or a stand-in, has yet to be alerted.
pub fn Progress.owed_alert(self) -> Alarm? {
  claim result
    == if @alarm is some(alarm) and alarm.turn.stage is :sending(_) { @alarm } else { none }

  alarm = try @alarm
  if alarm.turn.stage is :waiting(_) { none } else { alarm }
}

// Records a try at sending the alert that's owed, as `Turn.record` does.
pub fn Progress.record(edit self, trip: Trip, delivery: Delivery) -> Bool {
  require @owed_alert() is not none

  // No delivery ever ends an alarm.
  claim old @alarm is some(was) and @alarm is some(alarm) and alarm.missed == was.missed
  claim self == Progress { ..old self, alarm: @alarm, notices: @notices }

  // The contact is reached unless their address is refused, and nobody else is.
  claim @notices == Notices {
    ..old @notices,
    awaiting_taken: @notices.awaiting_taken,
    uncleared: @notices.uncleared,
  }

  claim old @alarm is some(was) and every contact: Size {
    is_new = contact == (was.turn.number + was.turn.ahead) % trip.contacts.size
      and delivery is not :refused
    @notices.awaiting_taken.has(contact) == (is_new or (old @notices.awaiting_taken).has(contact))
      and @notices.uncleared.has(contact) == (is_new or (old @notices.uncleared).has(contact))
  }

  edit alarm = @alarm else panic("no alert is owed")
  if delivery is not :refused { @notices.reach(alarm.turn.contact_index(trip.contacts.size)) }
  alarm.turn.record(delivery, trip.contacts.size)
}

// ## Notices

// A checkpoint that raised an alarm, or was answered for, stays due even if the clock is set back,
// or a sign-off from before it turns up.
fn Progress.is_all_clear(self, trip: Trip, now: Moment) -> Bool {
  missed = @notices.latest_alarm else return false
  @alarm is none and @has_met(missed) and trip.checkpoints.all(due => {
    @has_met(due) or ((due > now or @is_canceled(due)) and not @is_settled(due))
  })
}

// Returns the notice that may be tried now, for whoever is owed it.
pub fn Progress.notice(self, trip: Trip, now: Moment) -> Notice? {
  // No all-clear is tried while the hiker owes a check-in, and it gives their newest message.
  claim if result?.topic is some(:checked_in(written, text)) {
    written == @last_written and text == @last_text and every due in trip.checkpoints {
      due > now or due < written or is_signed_off_by(self, due)
    }
  }

  // Nor is it held back once they've written.
  claim (result?.topic is some(:checked_in(_, _)))
    == (not @is_safe and has_written_since(self, trip, now))

  // The other kind of all-clear is only on the operator's word.
  claim (result?.topic == :safe) == (@is_safe and @notices.latest_alarm is not none)

  // Until then, contacts are told who has acknowledged the alarm, if anyone has.
  claim if not @is_safe
      and @alarm is none
      and @notices.latest_alarm is not none
      and not has_written_since(self, trip, now) {
    result?.topic == @notices.taken_by.map(by => Topic.taken(by))
  }

  // A notice is named by the latest alarm, and none is tried while that's under way.
  claim if result is some(notice) {
    notice.alarm == @notices.latest_alarm and (@is_safe or @alarm is none)
  }

  topic: Topic = if @is_safe {
    :safe
  } else if @alarm is not none {
    return none
  } else if @is_all_clear(trip, now) {
    :checked_in(try @last_written, @last_text)
  } else {
    :taken(try @notices.taken_by)
  }

  Notice { alarm: try @notices.latest_alarm, topic }
}

// Drops the notices whose time has passed.
pub fn Progress.drop_stale_notices(edit self, trip: Trip, now: Moment) {
  claim self == Progress { ..old self, notices: @notices }
  claim @notices.latest_alarm == old @notices.latest_alarm
    and @notices.awaiting_taken == old @notices.awaiting_taken

  // "This is not an all-clear" never follows one.
  claim @notices.taken_by
    == if has_written_since(old self, trip, now) { none } else { old @notices.taken_by }

  // An all-clear is only dropped if it's waiting for a message that will never be fetched.
  claim if has_lapsed(old self, trip, now) {
    @notices.uncleared.is_empty()
  } else {
    @notices.uncleared == old @notices.uncleared
  }

  if @is_all_clear(trip, now) {
    @notices.taken_by = none
  } else if not @is_safe and not @may_alert(trip) and is_long_over(trip, now) {
    @notices.uncleared.clear()
  }
}

// Returns the earliest checkpoint that's neither met nor answered for. It may be canceled, but one
// more message would undo that.
pub fn Progress.next_checkpoint(self, trip: Trip) -> Moment? {
  claim every due in trip.checkpoints {
    if is_open(self, due) { result is some(next) and next <= due }
  }

  trip.checkpoints.first_where(due => not @is_settled(due))
}

// ## For claims

// A claim can't call a method that edits, so these return what it would leave. The worker's claims
// use them.
pub fn Progress.advanced(self, trip: Trip, news: News, now: Moment, wait: Duration) -> Progress {
  var after = copy self
  _ = after.advance(trip, news, now, wait)
  after
}

pub fn Progress.recorded(self, trip: Trip, delivery: Delivery) -> Progress {
  require @owed_alert() is not none

  var after = copy self
  _ = after.record(trip, delivery)
  after
}

pub fn Progress.without_stale_notices(self, trip: Trip, now: Moment) -> Progress {
  var after = copy self
  after.drop_stale_notices(trip, now)
  after
}

// ## The claims' terms, which share no code with the rules

spec fn wrote_after(was: Progress, messages: [Message], now: Moment, time: Moment) -> Bool {
  (was.last_written is some(written) and written > time) or any message in messages {
    message.written_at - message.received_at <= 120s
      and time < message.written_at
      and time < message.received_at
      and (message.written_at <= now or message.received_at <= now)
  }
}

spec fn has_own_text(progress: Progress, was: Progress, messages: [Message]) -> Bool {
  (progress.last_written == was.last_written and progress.last_text == was.last_text)
    or any message in messages {
      progress.last_written == min(message.written_at, message.received_at)
        and progress.last_text == message.text.first_chars(500)
    }
}

spec fn standing_sign_off(
  progress: Progress,
  was: Progress,
  trip: Trip,
  messages: [Message],
) -> Moment? {
  is_new = progress.last_written != was.last_written
  since = try if is_new { progress.last_written } else { was.signed_off_at }
  if is_new and since <= (trip.starts else trip.checkpoints[0]) { return none }

  has_other_text = any message in messages {
    not trip.is_sign_off_phrase(message.text)
      and message.written_at >= since
      and ((message.written_at - message.received_at <= 120s and message.received_at >= since)
        or is_dated_last(message, trip, messages, since))
  }

  if has_other_text { none } else { since }
}

// It arrived after the trip began, and is dated no earlier than all that count as written `since`.
spec fn is_dated_last(message: Message, trip: Trip, messages: [Message], since: Moment) -> Bool {
  (if trip.starts is some(start) { message.received_at > start } else { true })
    and every other in messages {
      if other.received_at == since and other.written_at - since <= 120s {
        other.written_at <= message.written_at
      }
    }
}

spec fn is_answered_for(progress: Progress, due: Moment) -> Bool {
  progress.acknowledged_through is some(through) and due <= through
}

pub spec fn is_open(progress: Progress, due: Moment) -> Bool {
  not is_answered_for(progress, due)
    and not (progress.last_written is some(written) and written > due)
}

spec fn is_signed_off_by(progress: Progress, due: Moment) -> Bool {
  progress.signed_off_at is some(written) and due >= written
}

spec fn is_expected(progress: Progress, due: Moment) -> Bool {
  is_open(progress, due) and not is_signed_off_by(progress, due)
}

// No checkpoint is open, or the first one's grace period is over, and either the messages have been
// fetched since or it's 72 hours after the last checkpoint.
spec fn has_had_time_to_undo(
  progress: Progress,
  trip: Trip,
  now: Moment,
  has_fetched: Bool,
) -> Bool {
  (every due in trip.checkpoints { not is_open(progress, due) })
    or ((any due in trip.checkpoints {
      is_open(progress, due) and now >= due + 1m * trip.grace_minutes
    }) and (has_fetched or every due in trip.checkpoints { now - due >= 72h }))
}

// This holds of a new trip, and every round keeps it.
pub spec fn is_sound(progress: Progress, trip: Trip) -> Bool {
  if progress.alarm is some(alarm) {
    trip.checkpoints.has(alarm.missed) and not is_answered_for(progress, alarm.missed)
  } else {
    true
  }
}

spec fn is_missed(was: Progress, trip: Trip, news: News, now: Moment, due: Moment) -> Bool {
  now >= due + 1m * trip.grace_minutes
    and not wrote_after(was, news.messages, now, due)
    and not is_answered_for(was, due)
}

spec fn is_checked_in(was: Progress, trip: Trip, news: News, now: Moment, alarm: Alarm) -> Bool {
  wrote_after(was, news.messages, now, alarm.missed) and every due in trip.checkpoints {
    if due <= now { wrote_after(was, news.messages, now, due) }
  }
}

// The latest alarm is over, and the hiker has written after every checkpoint that has come due and
// isn't canceled.
spec fn has_written_since(progress: Progress, trip: Trip, now: Moment) -> Bool {
  progress.alarm is none
    and progress.notices.latest_alarm is some(missed)
    and progress.last_written is some(written)
    and missed < written
    and every due in trip.checkpoints {
      if (due <= now and not is_signed_off_by(progress, due)) or is_answered_for(progress, due) {
        due < written
      }
    }
}

pub spec fn has_lapsed(progress: Progress, trip: Trip, now: Moment) -> Bool {
  not progress.is_safe
    and progress.alarm is none
    and not has_written_since(progress, trip, now)
    and every due in trip.checkpoints { now - due >= 72h and not is_expected(progress, due) }
}
