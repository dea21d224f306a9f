import ./samples { at, quotable, reply_of, sample_trip }
import ./turns { Turn }

fn ridge() -> Trip { sample_trip("ridge", ["12:00", "14:00"]) }
fn second_turn() -> Alarm { Alarm { missed: at("12:00"), turn: Turn { number: 1 } } }

fn service() -> AlertService {
  AlertService(web.Client { site: web.site("https://alerts.example") })
}

fn send_second() -> Receipt {
  alert = compose(ridge(), Progress {}, second_turn(), :fetched)
  service().send(ridge(), second_turn(), alert)
}

test "an alert is named by its trip, its checkpoint and its turn" {
  var http = web.FakeHttp { replies: [web.reply(200, `{"age_seconds": 90}`)] }
  with Http = edit http { expect send_second() == :accepted(90s) }

  expect http.sent[0].method == "PUT"
  expect http.sent[0].url == "https://alerts.example/alarms/ridge_1803902400000/alerts/1"
  expect http.sent[0].body.utf8_lossy()
    == `{"to":{"name":"Bo","address":"sms:ridge-Bo"},"text":"Hana is overdue on the trip ridge, `
      + "and was due to check in at 12:00 UTC on 2027-03-01. No message from them has been seen. "
      + `Please acknowledge this alert if you're acting on it."}`
}

test "an alert says what's known of the hiker, and what isn't" {
  progress = Progress { last_written: at("13:05") }
  expect compose(ridge(), progress, second_turn(), :not_fetched).text
    == "Hana is overdue on the trip ridge, and was due to check in at 14:00 UTC on 2027-03-01. "
      + "Their last message was written at 13:05 UTC on 2027-03-01. "
      + "The satellite service can't be reached, so there may be a newer message. "
      + "Please acknowledge this alert if you're acting on it."
}

test "only a 422 means that a contact can't be reached" {
  with Http = web.FakeHttp { replies: [web.reply(422)] } { expect send_second() == :refused }

  reply = each(web.reply(401), web.reply(404), web.reply(500), web.reply(200, "<html>"))
  with Http = web.FakeHttp { replies: [reply] } { expect send_second() fails _ }
}

test "a receipt that's cut short, or has no age, is a failure" {
  body = each("", `{"age_seconds"`, `{"age_seconds": 1`, "\{\}", `{"age_seconds": null}`)
  with Http = web.FakeHttp { replies: [web.reply(200, body)] } { expect send_second() fails _ }
}

test "an alarm has an acknowledgment or none" {
  answered = `{"acknowledgment": {"by": "Ann", "at": "2027-03-01T12:40:00Z"}}`
  var http = web.FakeHttp {
    replies: [web.reply(200, `{"acknowledgment": null}`), web.reply(200, answered)],
  }

  with Http = edit http {
    expect service().acknowledgment(ridge(), second_turn()) is none
    expect service().acknowledgment(ridge(), second_turn())
      == Acknowledgment { by: "Ann", at: at("12:40") }
  }

  expect http.sent[0].url == "https://alerts.example/alarms/ridge_1803902400000"
}

test "whatever bytes a contact's name has, their acknowledgment counts" (name: List<u8>) {
  reply =
    reply_of([`{"acknowledgment": {"by": "`, quotable(name), `", "at": "2027-03-01T12:40:00Z"}}`])
  with Http = web.FakeHttp { replies: [reply] } {
    expect service().acknowledgment(ridge(), second_turn())?.at == at("12:40")
  }
}

test "whatever bytes come with a receipt, the alert counts as accepted" (note: List<u8>) {
  reply = reply_of([`{"age_seconds": 0, "note": "`, quotable(note), `"}`])
  with Http = web.FakeHttp { replies: [reply] } { expect send_second() == :accepted(0s) }
}

// A service whose clock was set back gives an age below zero.
test "whatever a receipt's age is, the alert counts as accepted, and never in the future" (
  ms: i32,
) {
  reply = web.reply(200, "\{\"age_seconds\": {F64(ms) / 1000.0}\}")
  with Http = web.FakeHttp { replies: [reply] } {
    expect send_second() == :accepted(if ms > 0 { Duration.from_ms(ms) } else { 0s })
  }
}

// ## Notices

fn july(time_of_day: Str) -> Moment {
  time.parse("2027-07-10T{time_of_day}:00Z") else panic("not a time of day")
}

fn notify_bo(topic: Topic) -> NoticeReceipt {
  service()
    .notify(Trip { ..ridge(), hiker: "Hana Novak" }, Notice { alarm: july("12:00"), topic }, 1)
}

// Returns the notice's name and its text.
fn sent_to_bo(topic: Topic) -> (Text, Text) {
  var http = web.FakeHttp { replies: [web.reply(200)] }
  with Http = edit http { expect notify_bo(topic) == :accepted }

  body = json.decode<AddressedText>(http.sent[0].body)
  expect http.sent[0].method == "PUT" and body.to == ridge().contacts[1]
  url = "{http.sent[0].url}"
  (url.trim_prefix("https://alerts.example/alarms/ridge_1815220800000/notices/"), body.text)
}

test "an all-clear gives the message's time, and its text if it has one" {
  opening = "Hana Novak has checked in on the trip ridge, with a message written at "
  expect sent_to_bo(:checked_in(july("12:10"), "Slow going, all fine"))
    == ("clear-1", opening + `12:10 UTC on 2027-07-10. It says: "Slow going, all fine"`)
  expect sent_to_bo(:checked_in(july("20:00"), ""))
    == ("clear-1", opening + "20:00 UTC on 2027-07-10.")
}

test "a `taken` notice says who acknowledged, and that it's no all-clear" {
  text = "Bo has acknowledged the alert about Hana Novak on the trip ridge. "
  expect sent_to_bo(:taken("Bo")) == ("taken-1", text + "This is not an all-clear.")
}

test "the operator's all-clear has the same name as the hiker's" {
  expect sent_to_bo(:safe)
    == ("clear-1", "Hana Novak is confirmed safe, and the trip ridge has ended.")
}

test "any 200 accepts a notice, a 422 refuses it, and all else is a failure" {
  topic = Topic.checked_in(july("12:10"), "")
  with Http = web.FakeHttp { replies: [web.reply(200, each("", "<html>", "null"))] } {
    expect notify_bo(topic) == :accepted
  }

  with Http = web.FakeHttp { replies: [web.reply(422)] } { expect notify_bo(topic) == :refused }
  with Http = web.FakeHttp { replies: [web.reply(each(202, 302, 404, 409, 500))] } {
    expect notify_bo(topic) fails _
  }
}
