import ./samples { at }

test "each contact has the whole wait, and after the last the list starts over" {
  var turn = Turn {}, now = at("12:30"), order = List<Int>()
  for _ in 0..5 {
    order.push(turn.contact_index(3))
    expect not turn.record(:accepted(now))
    expect not turn.expire(now + 15m - 1ms, 15m)
    now += 15m
    expect turn.expire(now, 15m)
  }

  expect order == [0, 1, 2, 0, 1]
}

test "however long the service is down, the first contact stays first" {
  var turn = Turn {}
  for _ in 0..100 { expect not turn.record(:service_down) }
  expect not turn.expire(at("23:00"), 15m)
  expect turn == Turn {}
}

test "a contact is passed over when refused, or at the tenth failure" {
  var turn = Turn {}
  expect turn.record(:refused)
  for _ in 0..9 { expect not turn.record(:failed) }
  expect turn.record(:failed)
  expect turn == Turn { number: 2 }
}

test "setting the clock back doesn't stall the escalation" {
  var turn = Turn { stage: :waiting(at("23:00")) }
  expect not turn.expire(at("12:30"), 15m)
  expect turn.expire(at("12:45"), 15m)
}
