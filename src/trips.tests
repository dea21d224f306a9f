const ridge = """
  \{"id": "ridge", "hiker": "Hana", "device": "sat-1",
   "checkpoints": ["2027-03-01T12:00:00Z", "2027-03-01T16:00:00+02:00"],
   "contacts": [\{"name": "Ann", "address": "sms:1"\}]\}
  """

fn problem(from: Str, to: Str) -> Text {
  _ = parse(ridge.replace(from, to)) catch e { return "{e}" }
  "accepted"
}

test "checkpoints may be in any time zone, and the grace period is 30 minutes by default" {
  trip = parse(ridge)
  expect trip.checkpoints[1] - trip.checkpoints[0] == 2h
  expect trip.grace_minutes == 30
}

test "an id has to be safe in a path" {
  id = each("", "..", "a/b", "Ridge", "a.b", "a".repeat(101))
  expect problem("ridge", id).contains("lower-case letters")
}

test "a trip that couldn't be watched is refused" {
  expect problem("16:00", each("14:00", "13:00")).contains("earliest first")
  expect problem(`"2027-03-01T12:00:00Z", "2027-03-01T16:00:00+02:00"`, "")
    .contains("a time or more")
  expect problem("12:00:00Z", "12:00:00").contains("checkpoints[0]")
  expect problem(`{"name": "Ann", "address": "sms:1"}`, "").contains("a contact or more")
  expect problem(each("Hana", "sat-1", "Ann", "sms:1"), " ").contains("can't be blank")
  expect problem(`"hiker"`, `"grace_minutes": 0, "hiker"`).contains("at least 1")
  expect problem(`"hiker"`, `"grace_minute": 5, "hiker"`).contains("grace_minute")
}

test "a start has the form of a checkpoint" {
  starts = each(`"2027-03-01T06:00:00"`, `"2027-03-01"`, "1803880800")
  expect problem(`"hiker"`, `"starts": ` + starts + `, "hiker"`).contains("starts")
}

// `add` compares these bytes, to tell a repeat from another trip with the same id.
test "a trip with no start or sign-off is saved as it was before trips could have them" {
  saved = `{"id":"ridge","hiker":"Hana","device":"sat-1",`
    + `"checkpoints":["2027-03-01T12:00:00.000Z","2027-03-01T14:00:00.000Z"],"grace_minutes":30,`
    + `"contacts":[{"name":"Ann","address":"sms:1"}]}`
  expect json.encode(parse(ridge)) == saved
  expect json.decode_saved<Trip>(saved) == parse(ridge)
}

test "any trip that's accepted can be read back as it was saved" (trip: Trip) {
  expect json.decode_saved<Trip>(json.encode(trip)) == trip
}

test "so can one at the ends of the calendar, or with very close checkpoints" {
  times = each(
    `"0000-01-01T00:00:00+02:00", "9999-12-31T23:59:59-02:00"`,
    `"2027-03-01T12:00:00.000001Z", "2027-03-01T12:00:00.000002Z"`,
  )
  trip = parse(ridge.replace(`"2027-03-01T12:00:00Z", "2027-03-01T16:00:00+02:00"`, times))
  expect json.decode_saved<Trip>(json.encode(trip)) == trip
}

// ## The sign-off phrase

fn with_phrase(phrase: Str) -> Trip { Trip { ..parse(ridge), sign_off: phrase } }

test "a phrase can't be blank in any script, since an empty message would match it" {
  blank = each("", "\t\r\n", "\u{A0}", "\u{85}", "\u{3000}", "\u{200B}")
  expect problem(`"hiker"`, `"sign_off": ` + json.quote(blank) + `, "hiker"`)
    == `"sign_off": can't be blank`
}

test "a phrase matches whatever the case of A to Z, and the white space at either end of both" {
  trip = with_phrase(each("Trip over", " trip OVER\n", "\u{3000}Trip over"))
  expect trip.is_sign_off_phrase(each("Trip over", " TRIP OVER ", "\ttrip over\r\n\u{A0}"))
}

test "nothing else matches it" {
  text = each("", " ", "Trip", "Trip over!", "trip over by 6", "no trip over", "Trip  over")
  expect not with_phrase("Trip over").is_sign_off_phrase(text)
  expect not with_phrase("Arrivée").is_sign_off_phrase("ARRIVÉE")
  expect not with_phrase("Home \u{FFFD}").is_sign_off_phrase("Home \u{FFFD}")
  expect not parse(ridge).is_sign_off_phrase(each("", "Trip over"))
}
