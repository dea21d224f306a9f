import ./samples { at }

test "each contact has the whole wait, and after the last the list starts over" {
  var turn = Turn {}, now = at("12:30"), order = List<Int>()
  for _ in 0..5 {
    order.push(turn.contact_index(3))
    expect not turn.record(:accepted(now), 3)
    expect not turn.expire(now + 15m - 1ms, 15m)
    now += 15m
    expect turn.expire(now, 15m)
  }

  expect order == [0, 1, 2, 0, 1]
}

test "however long the service is down, the first contact stays first" {
  var turn = Turn {}
  for round in 1..=100 {
    expect not turn.record(:interrupted, 3)
    var tries = 1
    while turn.record(:failed, 3) { tries += 1 }
    expect tries == if round > 10 { 3 } else { 1 }
  }

  expect not turn.expire(at("23:00"), 15m)
  expect turn == Turn { number: 0, stage: :sending(10) }
}

test "a contact is passed over when refused, or when a stand-in's alert is accepted" {
  var turn = Turn { stage: :sending(each(0, 10)) }
  expect not turn.record(:refused, 3)
  expect turn == Turn { number: 1 }

  for _ in 0..10 { expect not turn.record(:failed, 3) }
  expect turn.record(:failed, 3)
  expect turn.record(each(:failed, :refused), 3)
  expect turn.number == 1
  expect not turn.record(:accepted(at("12:35")), 3)
  expect turn == Turn { number: 3, stage: :waiting(at("12:35")) }
}

test "setting the clock back doesn't stall the escalation" {
  var turn = Turn { stage: :waiting(at("23:00")) }
  expect not turn.expire(at("12:30"), 15m)
  expect turn.expire(at("12:45"), 15m)
}
