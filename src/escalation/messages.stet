// What the hiker's messages count for, and which ones to ask for.
part of escalation

// `written_at` is by the hiker's device, and `received_at` by the message service.
pub data Message is Json { written_at: Moment, received_at: Moment, text: Text = "" }

// Whether a round got the hiker's messages from the service, even if there were none.
pub type Fetch = fetched | not_fetched

// How fast a device's clock may be. If it's out by more, there's no telling when it wrote anything.
const max_clock_lead = 2m

// Returns when the message counts as written, or none if it never counts. That's never after its
// receipt, or a fast clock would meet checkpoints that are still to come.
pub fn Message.counts_from(self) -> Moment? {
  if @written_at > @received_at + max_clock_lead { none } else { min(@written_at, @received_at) }
}

const max_quoted_chars = 500

fn Progress.hear(edit self, trip: Trip, messages: [Message], now: Moment) {
  claim self == Progress {
    ..old self,
    last_written: @last_written,
    last_text: @last_text,
    signed_off_at: @signed_off_at,
  }

  // The device is only ever credited with a message that it wrote, and none is forgotten.
  claim every time: Moment { @has_met(time) == wrote_after(old self, messages, now, time) }
  claim every time: Moment {
    (@last_written is some(written) and written > time)
      == wrote_after(old self, messages, now, time)
  }

  // The text that's kept is the newest message's own.
  claim has_own_text(self, old self, messages)

  // The newest message signs off if it's this hiker's, and all that's been listed from that moment
  // on, or from its date on, is the phrase. That stands until another text is.
  claim @signed_off_at == standing_sign_off(self, old self, trip, messages)

  // A hiker is still watched if the device's own dates don't show that the phrase came last.
  claim if @signed_off_at is some(since) {
    every other in messages {
      trip.is_sign_off_phrase(other.text)
        or (trip.starts is some(start) and other.received_at <= start)
        or other.written_at < since
        or any phrase in messages {
          trip.is_sign_off_phrase(phrase.text) and phrase.written_at > other.written_at
        }
    }
  }

  // Nothing but the agreed phrase cancels a checkpoint, and never from before the trip.
  claim every due in trip.checkpoints {
    if is_signed_off_by(self, due) and not is_signed_off_by(old self, due) {
      any message in messages {
        trip.is_sign_off_phrase(message.text)
          and message.written_at > (trip.starts else trip.checkpoints[0])
      }
    }
  }

  // What the service had received by a checkpoint's time never meets it, whatever its date.
  claim every due in trip.checkpoints {
    if @has_met(due) and not (old self).has_met(due) {
      any message in messages { message.received_at > due }
    }
  }

  for message in messages {
    invariant if @last_written == old @last_written {
      @signed_off_at == old @signed_off_at
    } else {
      @last_written is some(newest)
        and (old @last_written is none or (old @last_written is some(was) and was < newest))
        and any heard in messages {
          heard.counts_from() == newest
            and @signed_off_at
              == if signs_off(trip, heard.text, newest) { some(newest) } else { none }
        }
    }

    written = message.counts_from() else continue
    if written > now { continue }
    if @last_written is some(newest) and newest >= written { continue }
    @last_written = written
    @last_text = message.text.first_chars(max_quoted_chars)
    @signed_off_at = if signs_off(trip, message.text, written) { written } else { none }
  }

  if @signed_off_at is some(since) and is_undone(trip, messages, since) { @signed_off_at = none }
}

// Returns when the hiker's own newest message was written. The service may have listed one from
// before the trip, which is someone else's.
pub fn Progress.last_heard(self, trip: Trip) -> Moment? {
  written = try @last_written
  if trip.starts is some(start) and written <= start { none } else { written }
}

// Returns the date after which messages could be news. That includes a sign-off's own moment, since
// another text from then would undo it.
pub fn Progress.fetch_after(self, trip: Trip) -> Moment? {
  if @signed_off_at is some(since) { return max(since - 1ms, sign_offs_count_after(trip)) }

  @last_heard(trip) else trip.starts
}
