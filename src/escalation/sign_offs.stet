// A hiker who finishes early writes the agreed phrase, which cancels the checkpoints ahead.
part of escalation

// Returns the time after which a sign-off is this hiker's, since the device's last user may have
// had the same phrase. With no start to go by, that's only sure after the first checkpoint.
fn sign_offs_count_after(trip: Trip) -> Moment { trip.starts else trip.checkpoints[0] }

fn signs_off(trip: Trip, text: Str, written: Moment) -> Bool {
  written > sign_offs_count_after(trip) and trip.is_sign_off_phrase(text)
}

// Returns whether there's other text from the sign-off's time or later, going either by when they
// count as written or by their dates. If there's doubt about which came last, the hiker is still
// watched. So this includes a message that doesn't count yet, and one that never will.
fn is_undone(trip: Trip, messages: [Message], signed_off_at: Moment) -> Bool {
  // Every fetch lists a standing sign-off again, so its date needn't be saved.
  dated = messages
      .filter_map(message => {
        if message.counts_from() == signed_off_at { some(message.written_at) } else { none }
      })
      .max()
    else signed_off_at

  messages.any(message => {
    counts_later = message.counts_from() is some(written) and written >= signed_off_at
    is_last_users = trip.starts is some(start) and message.received_at <= start
    (counts_later or (message.written_at >= dated and not is_last_users))
      and not trip.is_sign_off_phrase(message.text)
  })
}

fn Progress.is_canceled(self, checkpoint: Moment) -> Bool {
  @signed_off_at is some(written) and written <= checkpoint
}
