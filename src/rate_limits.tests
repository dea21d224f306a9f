// These tests run the real worker against an alert service that answers some calls with a 429.
import json
import random
import unix
import server/scenarios {
  FakeResponse, Peers, becomes_true, move_clock, start_command, wait, write_file,
}
import ./escalation { Progress }
import ./notices { Notices }
import ./samples { at, sample_trip }
import ./scene { Services, add_trip, hang, has_ended, wait_until, wait_until_moment, with_trips }
import ./trips { Contact, Trip }

with scenarios
with Peers = Services {}

// Adds a trip whose contacts are all owed an all-clear, which gets this status.
fn add_found_hiker(id: Str, contact_count: Size, status: Int = 500) {
  contacts = List.filled_by(contact_count, i => Contact { name: "C{i}", address: "sms:{id}-{i}" })
  for i in 0..contact_count { Peers.broken_notices["{id}-{i}"] = FakeResponse { status } }

  uncleared = List.filled_by(contact_count, i => Size(i))
  notices = Notices { latest_alarm: at("08:00"), uncleared }
  progress = Progress { last_written: at("08:50"), notices }
  write_file("data/progress/{id}.json", json.encode(progress))
  add_trip(Trip { ..sample_trip(id, ["08:00"]), contacts })
}

// Returns a trip whose grace period ends at this time.
fn overdue_at(id: Str, moment: Moment) -> Trip {
  Trip { ..sample_trip(id, ["12:00"]), checkpoints: [moment - 30m] }
}

fn first_alerted_at(id: Str) -> Moment? {
  Peers.delivered.first_where(alert => alert.to.starts_with("{id}-"))?.at
}

test "a hundred failing all-clears starve nobody's alerts, and are all sent in the end" {
  set_time_limit(120s)
  ids: [Str] = ["ridge", "marsh", "coast"]
  with_trips(List.filled_by(3, i => overdue_at(ids[i], at("12:30") + 30s * i)), () => {
    Peers.max_calls_a_minute = 60
    move_clock(3h + 20m)
    add_found_hiker("gorge", 100)
    wait_until_moment(at("12:30") - each(5m, 75s, 40s, 10s, 0s))
    _ = start_command("watch")
    wait_until("12:34")
    for i, id in ids {
      expect first_alerted_at(id) is some(sent) and sent <= at("12:33") + 30s * i
    }

    expect Peers.recipients().sorted() == ["coast-Ann", "marsh-Ann", "ridge-Ann"]

    Peers.broken_notices.clear()
    expect becomes_true(10m, () => has_ended("gorge"))
    expect Peers.notices.size == 100
  })
}

test "an all-clear waits ten minutes at most, though another trip's alerts get a 429 for an hour" {
  with_trips([overdue_at("ridge", at("12:30"))], () => {
    for name in ["Ann", "Bo", "Cy"] { Peers.broken["ridge-{name}"] = FakeResponse { status: 429 } }
    move_clock(3h + 29m)
    _ = start_command("watch")
    wait_until("12:35")
    add_found_hiker("gorge", 1)
    Peers.broken_notices.clear()
    wait_until("12:44")
    expect Peers.notice_tries.is_empty()

    wait_until("12:46")
    expect Peers.notices.size == 1 and has_ended("gorge")
  })
}

// Returns how long a failing notice goes untried, when these calls get this status for one round.
fn longest_gap(broken: Str, status: Int) -> Duration {
  with_trips([overdue_at("ridge", at("09:01"))], () => {
    add_found_hiker("gorge", 1, status: if broken == "gorge-0" { status } else { 500 })
    _ = start_command("watch")
    wait(if broken == "ridge" { 1m + 15s } else { 45s })
    Peers.broken[broken] = FakeResponse { status, delay_ms: 1000 }
    wait(30s)
    Peers.broken.clear()
    wait(4m)
  })

  tries = Peers.notice_tries
  List.filled_by(tries.size - 1, i => tries[i + 1].at - tries[i].at).max() else panic("no retry")
}

test "a 429 for an alert or for acknowledgments pauses another trip's notices for two minutes" {
  expect 2m + 30s <= longest_gap(each("ridge-Ann", "ridge"), 429) < 2m + 31s
}

test "no other failure pauses them, and nor does a 429 for a notice or for messages" {
  (broken, status) =
    each(("ridge-Ann", 503), ("ridge", 500), ("gorge-0", 429), ("ridge-device", 429))
  expect longest_gap(broken, status) < 31s
}

test "a call that gets a 429 is logged, and then so is the pause" {
  contacts: List<Contact> = [Contact { name: "Ann Lee", address: "sms:ridge-Ann" }]
  with_trips([Trip { ..overdue_at("ridge", at("09:00")), contacts }], () => {
    (broken, failure) =
      each(("ridge-Ann", `can't alert "Ann Lee"`), ("ridge", "can't collect acknowledgments"))
    Peers.broken[broken] = FakeResponse { status: 429 }
    worker = start_command("watch")
    wait(1m)
    log = worker.stderr()
    lines = log.lines()
    pause = lines.find("pausing notices, since the alert service is busy") else panic("no pause")
    expect lines[pause - 1].starts_with("trip ridge: {failure}: ")
  })
}

test "a pause also stops the notices that were already waiting in line" {
  with_trips([overdue_at("ridge", at("09:01"))], () => {
    add_found_hiker("gorge", 60)
    for i in 0..60 { Peers.broken_notices["gorge-{i}"] = hang }

    Peers.broken["ridge-Ann"] = FakeResponse { status: 429 }
    Process.resource_limit.answer_next(:ok(16, 16))  // This leaves room for two notices at a time.
    worker = start_command("watch")
    wait_until("09:05")
    expect Peers.notice_tries.size > 10
    expect Peers.notice_tries.all(sent => sent.at < at("09:01") + 5s)
    expect worker.stderr().count("pausing notices") == 1
  })
}

// ## Any mix of limits and failures

const polls: List<Duration> = [20s, 30s, 45s, 3m]

test "whatever notices fail, an overdue hiker's contact is alerted once the limit allows" (
  seed: u32,
) {
  set_time_limit(120s)
  var rng = random.new(seed)
  poll = polls[rng.below(polls.size)]
  deadlines = List.filled_by(3, _ => at("09:04") + 1s * rng.below(240))
  with_trips([], () => {
    Peers.max_calls_a_minute = 15 + rng.below(15)
    for i in 0..=rng.below(3) {
      add_found_hiker("gorge-{i}", 15 + rng.below(25), status: [429, 500, 503][rng.below(3)])
    }

    _ = start_command("watch --poll {poll.seconds()}s")
    for i, deadline in deadlines {
      wait(1s * rng.below(30))
      add_trip(overdue_at("ridge-{i}", deadline))
    }

    // The first try comes within a poll. It takes a minute for the calls before it to be forgotten.
    max_delay = poll + 1m + poll + 5s
    wait_until_moment(at("09:08") + max_delay)
    for i, deadline in deadlines {
      expect first_alerted_at("ridge-{i}") is some(sent) and sent - deadline <= max_delay
    }
  })
}

test "however pauses come and go, none keeps a notice for over ten minutes or drops it" (
  seed: u32,
) {
  set_time_limit(120s)
  var rng = random.new(seed)
  poll = polls[rng.below(polls.size)]
  with_trips([overdue_at("ridge", at("09:00"))], () => {
    add_found_hiker("gorge", 2)
    _ = start_command("watch --poll {poll.seconds()}s")
    for _ in 0..50 {
      wait(30s)
      Peers.broken.clear()
      if rng.below(2) == 0 { Peers.broken["ridge"] = FakeResponse { status: 429 } }
    }

    Peers.broken_notices.clear()
    expect becomes_true(10m + poll, () => has_ended("gorge"))
    expect Peers.notice_timeline().size == 2

    // A pause only keeps a notice from the round after its last try.
    for to in ["gorge-0", "gorge-1"] {
      tries = Peers.notice_tries.filter(sent => sent.to == to)
      for i in 1..tries.size { expect tries[i].at - tries[i - 1].at <= poll + 10m }
    }
  })
}
