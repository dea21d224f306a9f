import ./samples { at, quotable, reply_of }

fn service() -> MessageService {
  MessageService(web.Client { site: web.site("https://sat.example") })
}

test "it asks for what a device has written since its newest known message" {
  var http = web.FakeHttp { replies: List.filled(2, web.reply(200, `{"messages": []}`)) }
  with Http = edit http {
    expect service().fetch("a&b", none) == Inbox {}
    expect service().fetch("sat-1", at("12:05")) == Inbox {}
  }

  expect http.sent[0].url == "https://sat.example/messages?device=a%26b"
  expect http.sent[1].url
    == "https://sat.example/messages?device=sat-1&written_after=2027-03-01T12%3A05%3A00.000Z"
}

test "a garbled message doesn't hide a good one" {
  bad = each(
    `{"written_at": "noon", "received_at": "2027-03-01T12:00:00Z"}`,
    `{"received_at": "2027-03-01T12:00:00Z"}`,
    "null",
  )
  good =
    `{"written_at": "2027-03-01T12:05:00Z", "received_at": "2027-03-01T12:20:00Z", "text": "ok"}`
  with Http = web.FakeHttp { replies: [web.reply(200, "\{\"messages\": [{bad}, {good}]\}")] } {
    expect service().fetch("sat-1", none) == Inbox {
      messages: [Message { written_at: at("12:05"), received_at: at("12:20"), text: "ok" }],
      unusable: 1,
    }
  }
}

test "a message is passed on whatever its date, and reported if that's misdated" (drawn: i16) {
  lead = each(Duration.from_ms(Int(drawn) * 10), 120s, 120s + 1ms, 24h * 365 * 72)
  messages: List<Message> = [
    Message { written_at: at("12:05") + lead, received_at: at("12:05") },
    Message { written_at: at("12:05"), received_at: at("12:20"), text: "ok" },
  ]
  reply = web.reply(200, json.object().put("messages", messages).finish())
  with Http = web.FakeHttp { replies: [reply] } {
    expect service().fetch("sat-1", none)
      == Inbox { messages, unusable: if lead <= 120s { 0 } else { 1 } }
  }
}

test "an error or a strange reply isn't taken for an empty inbox" {
  reply = each(web.reply(404), web.reply(500), web.reply(200, `{}`), web.reply(200, "<html>"))
  with Http = web.FakeHttp { replies: [reply] } { expect service().fetch("sat-1", none) fails _ }
}

// ## Text that was garbled on its way

// Returns what's fetched when an old message and a check-in both have this text.
fn fetch_with_text(text: [u8]) -> Inbox {
  reply = reply_of([
    `{"messages": [`,
    `{"written_at": "2027-03-01T08:00:00Z", "received_at": "2027-03-01T08:10:00Z", "text": "`,
    text,
    `"}, {"written_at": "2027-03-01T12:05:00Z", "received_at": "2027-03-01T12:20:00Z", "text": "`,
    text,
    `"}]}`,
  ])
  with Http = web.FakeHttp { replies: [reply] } { service().fetch("sat-1", none) }
}

fn both_messages(text: Str) -> Inbox {
  Inbox {
    messages: [
      Message { written_at: at("08:00"), received_at: at("08:10"), text },
      Message { written_at: at("12:05"), received_at: at("12:20"), text },
    ],
  }
}

test "a text that was cut off inside an emoji is kept, with a mark for the damage" {
  half: [u8] = each("👍".bytes[..2], `\ud83d`.bytes, `\udc4d`.bytes)
  expect fetch_with_text(concat(["broken leg ", half])) == both_messages("broken leg \u{FFFD}")
}

test "whatever bytes a text has, every message counts" (text: List<u8>) {
  listed = quotable(text)
  expect fetch_with_text(listed) == both_messages(listed.utf8_lossy())
}

test "a text is passed on whole, however long it is" {
  text = each("x", "é", "👍").repeat(each(500, 501, 9000))
  expect fetch_with_text(text) == both_messages(text)
}

test "a text that's missing or not a string is left empty, and its message still counts" {
  text = each(`"txt": "ok"`, `"text": null`, `"text": 7`, `"text": ["ok"]`)
  listed = `{"written_at": "2027-03-01T12:05:00Z", "received_at": "2027-03-01T12:20:00Z", ` + text
  with Http = web.FakeHttp { replies: [reply_of([`{"messages": [`, listed, `}]}`])] } {
    expect service().fetch("sat-1", none)
      == Inbox { messages: [Message { written_at: at("12:05"), received_at: at("12:20") }] }
  }
}
