import ./samples { at, sample_trip }

// The claims would also hold of steps that did nothing.
test "a history has the tries that the worker would make" {
  var history = History(sample_trip("ridge", ["12:00"]), 15m, at("12:00"))
  history.decide(News {}, at("12:30"))
  history.alert(does_save_work: true, delivery: :accepted(at("12:30")))
  history.restart()  // That the alert was accepted hadn't been saved, so it's repeated.
  history.alert(does_save_work: true, delivery: :accepted(at("12:30")))
  history.save(does_work: true)
  history.restart()
  history.decide(News {}, at("12:44"))
  expect history.memory.progress.owed_alert() is none

  history.decide(News {}, at("12:45"))
  history.alert(does_save_work: true, delivery: :refused)
  history.alert(does_save_work: true, delivery: :failed)
  expect history.tries.map(sent => sent.number) == [0, 0, 1, 2]
  expect not history.has_disk_failed and not history.was_clock_set_back
}

test "a history goes round the list after ten failed rounds, and stops at a stand-in" {
  var history = History(sample_trip("ridge", ["12:00"]), 15m, at("12:00"))
  history.decide(News {}, at("12:30"))
  for _ in 0..14 { history.alert(does_save_work: true, delivery: :failed) }
  history.alert(does_save_work: true, delivery: :accepted(at("12:36")))
  history.decide(News {}, at("12:51"))
  history.alert(does_save_work: true, delivery: :failed)
  expect history.tries[9..].map(sent => sent.number) == [0, 0, 1, 2, 0, 1, 2]
}

test "a history resumes at a stand-in whose alert a stop kept from being saved" {
  var history = History(sample_trip("ridge", ["12:00"]), 15m, at("12:00"))
  history.decide(News {}, at("12:30"))
  for _ in 0..11 { history.alert(does_save_work: true, delivery: :failed) }
  history.alert(does_save_work: true, delivery: :accepted(at("12:35")))
  history.restart()
  history.decide(News {}, at("12:36"))
  history.alert(does_save_work: true, delivery: :accepted(at("12:35")))
  expect history.tries[10..].map(sent => sent.number) == [0, 1, 1]
}

test "a history still owes an all-clear after a restart, until the service takes it" {
  trip = sample_trip("ridge", ["12:00"])
  var history = History(trip, 15m, at("12:00"))
  history.decide(News {}, at("12:30"))
  history.alert(does_save_work: true, delivery: :refused)
  history.alert(does_save_work: true, delivery: :interrupted)
  history.restart()
  history.review_notices(is_confirmed_safe: true, now: at("12:40"))
  expect history.untold == [1] and history.memory.progress.notices.uncleared == [1]

  notice = history.memory.progress.notice(trip, at("12:40")) else panic("no notice is due")
  history.notify(notice, [1])
  expect history.untold.is_empty()
    and history.memory.progress.is_finished(trip, at("12:40"), :not_fetched)
}
