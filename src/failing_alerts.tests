// These tests run the real worker against an alert service that won't take some alerts.
import random { Rng }
import server/scenarios { FakeResponse, HostProcess, Peers, becomes_true, start_command, wait }
import ./samples { sample_trip }
import ./scene { Services, Stop, hang, stop_worker, wait_until, with_trips }
import ./trips { Contact, Trip }

with scenarios
with Peers = Services {}

// Runs the scene from 12:30, when Hana's grace period ends, and these calls get this status.
fn with_overdue_hiker(broken: [Str], status: Int, scene: fn()) {
  with_trips([sample_trip("ridge", ["12:00"])], () => {
    for name in broken { Peers.broken[name] = FakeResponse { status } }
    wait_until("12:30")
    scene()
  })
}

test "after ten failed rounds it goes on down the list, though acknowledgments fail too" {
  with_overdue_hiker(["ridge", "ridge-Ann", "ridge-Bo"], 500, () => {
    worker = start_command("watch")
    wait(30s * 9 + 15s)
    expect Peers.tries == List.filled(10, "ridge-Ann 0")

    wait(30s)
    expect Peers.tries[10..] == ["ridge-Ann 0", "ridge-Bo 1", "ridge-Cy 2"]
    expect Peers.timeline() == ["12:35 ridge-Cy"]

    stop_worker(worker, each(Stop.all))
    _ = start_command("watch")
    wait_until("12:50")
    expect Peers.tries.size == 13

    wait(30s)
    expect Peers.tries[13..] == ["ridge-Ann 3"]
  })
}

test "while every alert fails, nobody loses their turn, though acknowledgments work" {
  everyone: [Str] = ["ridge-Ann", "ridge-Bo", "ridge-Cy"]
  with_overdue_hiker(everyone, each(429, 503), () => {
    _ = start_command("watch")
    wait_until("13:30")
    wait_for_round_to_end()
    Peers.broken.clear()
    wait_until("13:50")
    expect Peers.delivered.map(alert => "{alert.to} {alert.number}")
      == ["ridge-Ann 0", "ridge-Bo 1"]
    expect 15m <= Peers.delivered[1].at - Peers.delivered[0].at <= 15m + 30s
  })
}

test "a stand-in whose reply was cut off by a stop isn't alerted twice, and keeps their time" {
  with_overdue_hiker(["ridge-Ann"], 500, () => {
    Peers.receipt_delay_ms = 8_000
    worker = start_command("watch")
    wait(5m + 4s)
    stop_worker(worker, each(Stop.all))
    wait_until("12:40")
    _ = start_command("watch")
    wait_until("12:52")
    expect Peers.timeline() == ["12:35 ridge-Bo", "12:50 ridge-Cy"]
  })
}

test "a stand-in keeps their time, though the first contact's alerts work after the restart" {
  with_overdue_hiker(["ridge-Ann"], 500, () => {
    Peers.receipt_delay_ms = 8_000
    worker = start_command("watch")
    wait(5m + 4s)
    stop_worker(worker, each(Stop.all))
    Peers.broken.clear()
    _ = start_command("watch")
    wait_until("12:52")
    expect Peers.tries[10..] == ["ridge-Ann 0", "ridge-Bo 1", "ridge-Bo 1", "ridge-Cy 2"]
    expect Peers.timeline() == ["12:35 ridge-Bo", "12:50 ridge-Cy"]
    expect Peers.delivered[1].at - Peers.delivered[0].at >= 15m
  })
}

test "a resumed round goes on to the end of the list, and the next starts from the turn" {
  with_overdue_hiker(["ridge-Ann", "ridge-Cy"], 500, () => {
    Peers.broken["ridge-Bo"] = FakeResponse { status: 500, delay_ms: 8_000 }
    worker = start_command("watch")
    wait(5m + 4s)
    stop_worker(worker, each(Stop.all))
    _ = start_command("watch")
    wait(40s)
    expect Peers.tries[12..] == ["ridge-Bo 1", "ridge-Cy 2", "ridge-Ann 0", "ridge-Bo 1"]
  })
}

fn wait_for_round_to_end() {
  loop {
    count = Peers.tries.size
    wait(5s)
    if Peers.tries.size == count { return }
  }
}

// ## Any mix of failures

// Draws a trip that's already overdue, with up to four contacts.
fn draw_trip(edit rng: Rng) -> Trip {
  contacts = List.filled_by(1 + rng.below(4), i => Contact { name: "C{i}", address: "sms:c{i}" })
  Trip { ..sample_trip("ridge", ["08:00"]), contacts }
}

// The last two are a dropped connection and a hang.
fn draw_failure(edit rng: Rng) -> FakeResponse {
  failures = [401, 422, 429, 500, 503, 0].map(status => FakeResponse { status }) + [hang]
  failures[rng.below(failures.size)]
}

test "whichever other calls fail, the first contact who can be reached is alerted" (seed: u32) {
  set_time_limit(120s)
  var rng = random.new(seed)
  trip = draw_trip(edit rng)
  with_trips([trip], () => {
    reachable = rng.below(trip.contacts.size)
    for i in 0..reachable { Peers.broken["c{i}"] = draw_failure(edit rng) }
    for name in ["ridge", "ridge-device"] {
      if rng.below(3) > 0 { Peers.broken[name] = draw_failure(edit rng) }
    }

    _ = start_command("watch")
    expect becomes_true(25m, () => not Peers.delivered.is_empty())
    expect Peers.recipients() == ["c{reachable}"]
  })
}

// A plain model of one alarm, written from the rule in README.md. A wait lasts for two rounds.
data Model { turn: Int = 0, failed_rounds: Int = 0, next_round: Int = 0, tries: List<Text> = [] }

// `statuses` has the service's answer for each contact in this round.
fn Model.play(edit self, round: Int, statuses: [Int]) {
  if round < @next_round { return }

  reach = if @failed_rounds >= 10 { statuses.size } else { 1 }
  for number in @turn..@turn + reach {
    contact = number % statuses.size
    @tries.push("c{contact} {number}")
    is_accepted = statuses[contact] == 201
    if is_accepted or (statuses[contact] == 422 and number == @turn) {
      @turn = number + 1
      @failed_rounds = 0
      if is_accepted { @next_round = round + 2 }
      return
    }
  }

  @failed_rounds += 1
}

// None of these is retried within a round, so the rounds keep their times.
const drawn_statuses: List<Int> = [201, 422, 401, 500, 500, 500, 500, 500]

test "as failures come and go, each round tries just the contacts that it should" (seed: u32) {
  set_time_limit(120s)
  var rng = random.new(seed), model = Model {}
  trip = draw_trip(edit rng)
  var statuses = List.filled(trip.contacts.size, 500)
  watch = "watch --wait 45s"
  with_trips([trip], () => {
    var worker: HostProcess? = none
    for round in 0..45 {
      Peers.broken.clear()
      if rng.below(2) == 0 { Peers.broken["ridge"] = FakeResponse { status: 500 } }
      for i in 0..statuses.size {
        if rng.below(8) == 0 { statuses[i] = drawn_statuses[rng.below(drawn_statuses.size)] }
        if statuses[i] != 201 { Peers.broken["c{i}"] = FakeResponse { status: statuses[i] } }
      }

      // Each round comes 10 s after the draw.
      wait(10s)
      running = worker else start_command(watch)
      worker = running
      wait(10s)
      model.play(round, statuses)
      expect Peers.tries == model.tries

      if rng.below(8) == 0 {
        stop_worker(running, Stop.all[rng.below(Stop.all.size)])
        worker = none
      }

      wait(10s)
    }
  })
}
