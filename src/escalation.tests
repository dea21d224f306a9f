import ./samples { at, sample_trip }

fn ridge() -> Trip { sample_trip("ridge", ["12:00", "14:00"]) }

// Advances the trip to `now`, when messages that were written at these times have just arrived.
fn Progress.tick(edit self, now: Str, written: [Str] = []) -> Change? {
  messages = written.map(time => Message { written_at: at(time), received_at: at(now) })
  @advance(ridge(), News { messages }, at(now), 15m)
}

fn alarmed() -> Progress {
  var progress = Progress {}
  expect progress.tick("12:30") == :raised(at("12:00"))
  progress
}

// ## Raising an alarm

test "the alarm is raised as the grace period ends" {
  var progress = Progress {}
  expect progress.tick("12:29") is none
  expect progress.tick("12:30") == :raised(at("12:00"))
}

test "a check-in meets its own checkpoint, but not the next" {
  var progress = Progress {}
  expect progress.tick("12:30", ["12:01"]) is none
  expect progress.tick("14:29") is none
  expect progress.tick("14:30") == :raised(at("14:00"))
}

test "a message from before the checkpoint, or from that very moment, doesn't meet it" {
  var progress = Progress {}
  expect progress.tick("12:30", [each("11:59", "12:00")]) == :raised(at("12:00"))
}

test "where grace periods overlap, each checkpoint gets all of its own" {
  trip = sample_trip("ridge", ["12:00", "12:20"])
  news = News { messages: [Message { written_at: at("12:05"), received_at: at("12:25") }] }
  var progress = Progress {}
  expect progress.advance(trip, news, at("12:49"), 15m) is none
  expect progress.advance(trip, news, at("12:50"), 15m) == :raised(at("12:20"))
}

test "several missed checkpoints raise one alarm" {
  var progress = Progress {}
  expect progress.tick("18:00") == :raised(at("12:00"))
  expect progress.tick("18:00") is none
}

// ## Calling it off

test "a late message calls off the alarm, in whatever order it arrives" {
  var progress = alarmed()
  written: [Str] = each(["12:05", "11:00"], ["11:00", "12:05"])
  expect progress.tick("13:59", written) == :called_off
  expect progress.tick("14:00", ["10:00"]) is none
  expect progress.last_written == at("12:05")
}

test "the newest message's text is kept, even if it has none" {
  newest = each("broken leg", "")
  older = Message { written_at: at("12:05"), received_at: at("12:40"), text: "all fine" }
  newer = Message { written_at: at("12:10"), received_at: at("12:35"), text: newest }
  var progress = alarmed()
  messages: List<Message> = each([older, newer], [newer, older])
  _ = progress.advance(ridge(), News { messages }, at("12:40"), 15m)
  expect progress.last_text == newest
}

test "a text is cut after 500 characters, however many bytes they take" {
  char = each("x", "é", "👍")
  text = char.repeat(each(500, 501, 9000))
  message = Message { written_at: at("12:05"), received_at: at("12:40"), text }
  after = alarmed().advanced(ridge(), News { messages: [message] }, at("12:40"), 15m)
  expect after.last_text == char.repeat(500)
}

test "once the next checkpoint is due, only a message from after that calls off the alarm" {
  var progress = alarmed()
  expect progress.tick("14:00", ["13:00"]) is none
  expect progress.tick("14:05", ["14:00"]) is none
  expect progress.tick("14:10", ["14:01"]) == :called_off
}

test "a message that's dated long after its arrival never counts, even once that date has passed" {
  news = News { messages: [Message { written_at: at("14:05"), received_at: at("11:00") }] }
  var progress = Progress {}
  expect progress.advance(ridge(), news, at("12:30"), 15m) == :raised(at("12:00"))
  expect progress.advance(ridge(), news, at("14:10"), 15m) is none
}

test "a message from a fast clock calls off the alarm as soon as it's received" {
  news = News { messages: [Message { written_at: at("12:42"), received_at: at("12:40") }] }
  var progress = alarmed()
  expect progress.advance(ridge(), news, at("12:40"), 15m) == :called_off
  expect progress.last_written == at("12:40")
}

test "a message from the future doesn't count yet, even if the service's clock agrees with it" {
  news = News { messages: [Message { written_at: at("23:00"), received_at: at("23:01") }] }
  var progress = alarmed()
  expect progress.advance(ridge(), news, at("12:31"), 15m) is none
}

test "setting the clock back doesn't let an older message call off the alarm" {
  var progress = alarmed()
  expect progress.tick("11:30", ["11:00"]) is none
}

// ## Acknowledgments

// Advances the trip to `now`, when it's heard that Ann acknowledged at the time `answered`.
fn Progress.hear_ann(edit self, answered: Str, now: Str) -> Change? {
  @advance(
    ridge(),
    News { acknowledgment: Acknowledgment { by: "Ann", at: at(answered) } },
    at(now),
    15m,
  )
}

test "an acknowledgment ends the alarm, and the next missed checkpoint raises a new one" {
  var progress = alarmed()
  expect progress.hear_ann("14:29", now: "14:29") == :acknowledged("Ann")
  expect progress.tick("14:29") is none
  expect progress.tick("14:30") == :raised(at("14:00"))
}

test "an acknowledgment covers every checkpoint that had been missed by then" {
  var progress = alarmed()
  expect progress.hear_ann("14:30", now: "14:31") == :acknowledged("Ann")
  expect progress.is_finished(ridge(), at("14:31"), :not_fetched)
}

test "an acknowledgment that's heard late, or misdated, covers no more than that" {
  var progress = alarmed()
  (answered, now) = each(("12:35", "18:00"), ("23:00", "12:35"), ("01:00", "12:35"))
  expect progress.hear_ann(answered, now) == :acknowledged("Ann")
  expect progress.tick("18:00") == :raised(at("14:00"))
}

test "messages are awaited from each checkpoint until it's met, and the last one ends the trip" {
  var progress = Progress {}
  expect not progress.awaits_check_in(ridge(), at("11:59"))
  expect progress.awaits_check_in(ridge(), at("12:00"))

  _ = progress.tick("12:10", ["12:05"])
  expect not progress.awaits_check_in(ridge(), at("13:59"))
  expect not progress.is_finished(ridge(), at("13:59"), :fetched)

  _ = progress.tick("14:10", ["14:05"])
  expect progress.is_finished(ridge(), at("14:10"), :not_fetched)
}

// ## Moving down the list

test "an acknowledgment or a message that comes as the wait ends spares the next contact" {
  waiting = Progress {
    alarm: Alarm { missed: at("12:00"), turn: Turn { stage: :waiting(at("12:30")) } },
  }

  var silent = copy waiting, answered = copy waiting, checked_in = copy waiting
  expect silent.tick("12:44") is none
  expect silent.tick("12:45", ["11:00"]) == :unanswered
  expect answered.hear_ann("12:45", now: "12:45") == :acknowledged("Ann")
  expect checked_in.tick("12:45", ["12:01"]) == :called_off
}

// ## Who has been reached

test "a contact is reached by any try that isn't refused, and a later refusal doesn't undo it" {
  var progress = alarmed()
  _ = progress.record(ridge(), :refused)
  expect progress.notices == Notices { latest_alarm: at("12:00") }

  _ = progress.record(ridge(), each(:failed, :interrupted))
  _ = progress.record(ridge(), :refused)
  _ = progress.record(ridge(), :accepted(at("12:31")))
  expect progress.notices.awaiting_taken == [1, 2] and progress.notices.uncleared == [1, 2]
}

test "a new alarm has reached nobody, but the last one's all-clears are still owed" {
  var progress = alarmed()
  _ = progress.record(ridge(), :accepted(at("12:30")))
  _ = progress.hear_ann("12:40", now: "12:40")
  _ = progress.tick("14:30")
  expect progress.notices == Notices { latest_alarm: at("14:00"), uncleared: [0] }
}

// Returns whom an alarm has reached, if a release that had no notices saved it at this turn.
fn reached_by_old_alarm(number: Int, stage: Str) -> List<Size> {
  turn = "\{\"number\":{number},\"stage\":{stage}\}"
  saved = `{"alarm":{"missed":"2027-03-01T12:00:00.000Z","turn":` + turn + "\}\}"
  json.decode_saved<Progress>(saved).upgraded(ridge()).notices.uncleared
}

test "an old alarm has reached everyone up to its turn, or all if stand-ins were being tried" {
  expect reached_by_old_alarm(0, `{"sending":0}`) == [0]
  expect reached_by_old_alarm(1, `{"sending":9}`) == [0, 1]
  expect reached_by_old_alarm(1, `{"waiting":"2027-03-01T12:45:00.000Z"}`) == [0, 1]
  expect reached_by_old_alarm(0, `{"sending":10}`) == [0, 1, 2]
  expect reached_by_old_alarm(3, `{"sending":0}`) == [0, 1, 2]
}

test "an old alarm that had ended has reached nobody, and nor has a new one that was refused" {
  ended = json.decode_saved<Progress>(`{"acknowledged_through":"2027-03-01T12:20:00.000Z"}`)
  expect ended.upgraded(ridge()).notices == Notices {}

  refused = alarmed().recorded(ridge(), :refused)
  expect refused.upgraded(ridge()) == refused
}

// ## Signing off

fn agreed() -> Trip {
  trip = sample_trip("ridge", ["12:00", "14:00", "16:00"])
  Trip { ..trip, starts: at("06:00"), sign_off: "Trip over" }
}

fn said(text: Str, written: Str) -> Message {
  Message { written_at: at(written), received_at: at(written), text }
}

fn Progress.fetch(edit self, now: Str, messages: [Message] = []) -> Change? {
  @advance(agreed(), News { messages }, at(now), 15m)
}

// Returns whether these messages, fetched at 12:30, leave nothing to watch for by the evening.
fn is_ended_by(messages: [Message], trip: Trip = agreed()) -> Bool {
  progress = Progress {}.advanced(trip, News { messages }, at("12:30"), 15m)
  progress.is_finished(trip, at("18:00"), :fetched)
}

test "a sign-off cancels the checkpoints from when it was written, even if they've come since" {
  var progress = Progress {}
  sign_off = said("trip over", each("06:01", "12:00", "13:00"))
  expect progress.fetch(each("13:00", "14:10", "23:00"), [sign_off]) is none
  expect progress.fetch("23:30") is none
  expect progress.is_finished(agreed(), at("23:30"), :fetched)
}

test "messages are awaited from the first canceled checkpoint, until its grace period is over" {
  var progress = Progress {}
  _ = progress.fetch("13:00", [said("Trip over", "13:00")])
  expect not progress.awaits_check_in(agreed(), at("13:59"))
  expect progress.awaits_check_in(agreed(), at("14:00"))
  expect not progress.is_finished(agreed(), at("14:30") - 1ms, :fetched)
  expect not progress.is_finished(agreed(), at("14:30"), :not_fetched)
  expect progress.is_finished(agreed(), at("14:30"), :fetched)
}

test "they're given up on 72 hours after the last checkpoint, but never within that grace period" {
  (grace_minutes, limit) = each((30, at("16:00") + 72h), (6000, at("14:00") + 100h))
  trip = Trip { ..agreed(), grace_minutes }
  news = News { messages: [said("Trip over", "13:00")] }
  progress = Progress {}.advanced(trip, news, at("13:00"), 15m)
  expect progress.awaits_check_in(trip, limit - 1ms) and not progress.awaits_check_in(trip, limit)
  expect not progress.is_finished(trip, limit - 1ms, :not_fetched)
  expect progress.is_finished(trip, limit, :not_fetched)
}

test "a sign-off is judged by its whole text, and not by what an all-clear would quote" {
  padding = " ".repeat(600)
  expect not is_ended_by([said("Trip over{padding}for my leg", "11:00")])
  expect is_ended_by([said("{padding}Trip over", "11:00")])
}

test "the phrase from the device's last user cancels nothing" {
  expect not is_ended_by([said("Trip over", each("05:00", "06:00"))])
  expect not is_ended_by([Message { ..said("Trip over", "06:00"), written_at: at("06:02") }])
}

test "a trip with no start can only be signed off after its first checkpoint" {
  trip = Trip { ..agreed(), starts: none }
  expect not is_ended_by([said("Trip over", each("05:00", "12:00"))], trip)
  expect is_ended_by([said("Trip over", "12:01")], trip)
}

test "a phrase that's misdated, or doesn't count yet, cancels nothing" {
  expect not is_ended_by([Message { ..said("Trip over", "11:00"), written_at: at("11:03") }])
  expect not is_ended_by([said("Trip over", "12:31")])
}

test "any other text from that moment or later undoes a sign-off, in whatever order they come" {
  sign_off = said("Trip over", "11:00")
  other = said(each("going back", ""), each("11:00", "11:01", "12:31"))
  (first, second) = each((sign_off, other), (other, sign_off))
  expect not is_ended_by([first, second])

  var progress = Progress {}
  _ = progress.fetch("12:00", [first])
  expect progress.fetch("12:30", [other, second]) == :raised(at("12:00"))
}

test "an older text doesn't undo it, and nor does the phrase again" {
  sign_off = said("Trip over", "11:00")
  other = each(said("going back", "10:59"), said("TRIP OVER", "11:00"))
  expect is_ended_by([sign_off, other]) and is_ended_by([other, sign_off])
}

test "a text that's dated far ahead blocks a sign-off, unless it came before the trip" {
  far_ahead = Message { ..said("hello", "06:01"), written_at: at("06:01") + 24h * 365 }
  last_users = Message { ..far_ahead, received_at: at("06:00") }
  sign_off = said("Trip over", "12:10")
  expect not is_ended_by([far_ahead, sign_off]) and is_ended_by([last_users, sign_off])
  expect is_ended_by([Message { ..far_ahead, text: "Trip over" }, sign_off])

  // With no start, there's no telling whose it is.
  expect not is_ended_by([last_users, sign_off], Trip { ..agreed(), starts: none })
}

test "of two sign-offs that count from one moment, the later date stands" {
  dated =
    ["11:00", "11:02"].map(time => Message { ..said("Trip over", "11:00"), written_at: at(time) })
  between = Message { ..said("nearly down", "10:59"), written_at: at("11:01") }
  expect is_ended_by(dated + [between]) and is_ended_by(dated.reversed() + [between])
  expect not is_ended_by([dated[0], between])
}

test "a sign-off from before a checkpoint that has come doesn't call off the alarm" {
  var progress = alarmed()
  (written, now, named) = each(("11:00", "12:40", "12:00"), ("13:00", "14:10", "14:00"))
  expect progress.fetch(now, [said("Trip over", written)]) is none
  expect progress.owed_alert() is some(alarm)
    and progress.overdue_since(agreed(), alarm) == at(named)
  expect progress.fetch("14:20", [said("Trip over", "14:20")]) == :called_off
}

test "nor is it an all-clear for a checkpoint that was answered for, though it cancels the rest" {
  var progress = alarmed().recorded(agreed(), :accepted(at("12:30")))
  (answered, written) = each(("12:35", "11:00"), ("14:35", "13:00"))
  _ = progress.hear_ann(answered, now: answered)
  expect progress.fetch("16:30", [said("Trip over", written)]) is none
  expect progress.notice(agreed(), at("16:30"))?.topic == :taken("Ann")
  expect progress.without_stale_notices(agreed(), at("16:00") + 72h).notices.uncleared.is_empty()
}

test "progress that has no sign-off is saved as it was before there were any" {
  expect not json.encode(alarmed()).contains("signed_off")
}

// ## Saved files

test "those who are awaiting a `taken` are saved as `reached`" {
  progress = Progress { notices: Notices { awaiting_taken: [1] } }
  expect json.encode(progress).contains(`"notices":{"reached":[1],"uncleared":[]}`)
  expect json.decode_saved<Progress>(`{"notices":{"reached":[1]}}`) == progress
}
