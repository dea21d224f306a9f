// These tests run the real worker against services that fail. Each begins at 09:00.
import server/scenarios {
  Behavior, FakeResponse, HostProcess, Peers, becomes_true, checkpoint, move_clock, set_peer,
  set_peer_behavior, start_command, wait,
}
import ./samples { sample_trip }
import ./scene { Services, Stop, hang, has_ended, restart, stop_worker, wait_until, with_trips }
import ./trips { Trip }

with scenarios
with Peers = Services {}

const watch = "watch --wait 5m"

fn due_at_once(id: Str) -> Trip { sample_trip(id, ["09:01"], grace_minutes: 1) }

// ## An outage

test "if messages can't be fetched, the alarm is raised anyway, and says so" {
  with_trips([due_at_once("ridge")], () => {
    Peers.hiker_writes("ridge", "09:02", arrives: "09:02")
    set_peer("messages", each(:down, :stall, :drop, :status(401), :status(503)))
    _ = start_command(watch)
    wait_until("09:04")
    expect Peers.recipients() == ["ridge-Ann"]
    expect Peers.delivered[0].text.contains("The satellite service can't be reached")

    set_peer("messages", :ok)
    wait_until("09:12")
    expect Peers.recipients() == ["ridge-Ann"]
  })
}

test "while the alert service is down, nobody loses their turn" {
  with_trips([due_at_once("ridge")], () => {
    set_peer("alerts", each(:down, :stall, :status(401), :status(503)))
    worker = start_command(watch)
    wait_until("09:25")
    wait_for_failure(worker, "Cy")  // That's the end of a round.
    set_peer("alerts", :ok)
    wait(4m)
    expect Peers.recipients() == ["ridge-Ann"]
    wait(3m)
    expect Peers.recipients() == ["ridge-Ann", "ridge-Bo"]
  })
}

test "if it recovers in the middle of a round, the turn goes to whoever is tried next" {
  with_trips([due_at_once("ridge")], () => {
    set_peer("alerts", :stall)
    worker = start_command(watch)
    wait_until("09:25")
    wait_for_failure(worker, "Ann")
    set_peer("alerts", :ok)
    wait(4m)
    expect Peers.recipients() == ["ridge-Bo"]
    expect worker.stderr().ends_with("trip ridge: passing over Ann, who can't be reached\n")
  })
}

test "after a stop, the round resumes at the stand-in, even if that gives them the turn" {
  with_trips([due_at_once("ridge")], () => {
    set_peer("alerts", :stall)
    worker = start_command(watch)
    wait_until("09:25")
    wait_for_failure(worker, "Ann")
    stop_worker(worker, each(Stop.all))
    set_peer("alerts", :ok)
    _ = start_command(watch)
    wait(1m)
    expect Peers.recipients() == ["ridge-Bo"]
  })
}

// Waits for the next time that this contact's alert fails.
fn wait_for_failure(worker: HostProcess, name: Str) {
  line = "can't alert {name}"
  count = worker.stderr().count(line)
  while worker.stderr().count(line) == count { wait(1s) }
}

test "a message cancels an alert that was still waiting to be sent" {
  with_trips([due_at_once("ridge")], () => {
    Peers.hiker_writes("ridge", "09:02", arrives: "09:04")
    set_peer("alerts", :down)
    _ = start_command(watch)
    wait_until("09:05")
    set_peer("alerts", :ok)
    wait_until("09:08")
    expect Peers.delivered.is_empty()
  })
}

test "an alert whose replies are lost reaches its contact once" {
  with_trips([due_at_once("ridge")], () => {
    set_peer("alerts", :slow(20s))
    since = checkpoint()
    _ = start_command(watch)
    wait_until("09:05")
    set_peer("alerts", :ok)
    wait_until("09:09")
    expect since.outgoing_calls("PUT").size > 3
    expect Peers.timeline() == ["09:02 ridge-Ann", "09:07 ridge-Bo"]
  })
}

test "a contact has all their time, though their receipt's age isn't a whole number" {
  with_trips([due_at_once("ridge")], () => {
    Peers.broken["ridge-Ann"] = FakeResponse { body: `{"age_seconds": 0.25}` }
    _ = start_command("watch --wait 15m")
    wait_until("09:18")
    expect Peers.timeline() == ["09:17 ridge-Bo"]  // The fake doesn't list Ann's, at 09:02.
  })
}

test "a contact's time starts now if their receipt's age is from before the checkpoint" {
  with_trips([sample_trip("ridge", ["08:30"])], () => {
    age = each("1000000000", "1e12", "1e300")
    for to in ["ridge-Ann", "ridge-Bo", "ridge-Cy"] {
      Peers.broken[to] = FakeResponse { body: "\{\"age_seconds\": {age}\}" }
    }

    worker = start_command("watch")
    for count, minute in ["09:15", "09:30"] {
      wait_until(minute)
      expect Peers.tries.size == count + 1
      wait(30s)
      expect Peers.tries.size == count + 2
    }

    expect Peers.tries == ["ridge-Ann 0", "ridge-Bo 1", "ridge-Cy 2"]
    expect not worker.stderr().contains("can't")
  })
}

test "an age from just after the checkpoint is believed, and one from just before it isn't" {
  with_trips([sample_trip("ridge", ["08:30"])], () => {
    (age, next) = each((1799, "09:10"), (1801, "09:40"))
    Peers.broken["ridge-Ann"] = FakeResponse { body: "\{\"age_seconds\": {age}\}" }
    _ = start_command("watch --wait 40m")
    wait_until("09:41")
    expect Peers.timeline() == ["{next} ridge-Bo"]
  })
}

// ## Trouble with one trip

test "a contact who can't be reached is passed over" {
  with_trips([due_at_once("ridge")], () => {
    Peers.broken["ridge-Ann"] = FakeResponse { status: 422 }
    Peers.broken["ridge-Bo"] = FakeResponse { status: 500 }
    _ = start_command(watch)
    wait_until("09:09")
    expect Peers.timeline() == ["09:07 ridge-Cy"]
  })
}

test "calls that hang hold up no other trip" {
  stuck = List.filled_by(20, i => due_at_once("gorge-{i}"))
  with_trips(stuck + [due_at_once("ridge")], () => {
    for trip in stuck {
      Peers.broken[trip.device] = hang
      Peers.broken["{trip.id}-Ann"] = hang
    }

    _ = start_command(watch)
    wait_until("09:08")
    expect Peers.timeline() == ["09:02 ridge-Ann", "09:07 ridge-Bo"]
  })
}

test "stopping during a call is prompt, and isn't taken for silence" {
  with_trips([sample_trip("ridge", ["08:00"])], () => {
    set_peer("messages", :stall)
    worker = start_command(watch)
    wait(5s)
    worker.signal(:term)
    expect worker.wait_for_exit(1s) == 0
    expect worker.stderr() == "trip ridge: watching\n"
  })
}

// ## Any failure at any point

test "whatever fails, each contact is alerted once, in order, with their time to answer" {
  with_trips([sample_trip("ridge", ["08:00"])], () => {
    Peers.hiker_writes("ridge", "07:59", arrives: "09:01")
    simulate(() => {
      restart()
      wait(75s)
    })

    restart()
    expect becomes_true(5m, () => Peers.delivered.size >= 3)
    expect Peers.recipients()[..3] == ["ridge-Ann", "ridge-Bo", "ridge-Cy"]
    for i in 1..3 {
      expect Peers.delivered[i].steady_at - Peers.delivered[i - 1].steady_at >= 1m
    }
  })
}

test "whatever fails, an acknowledgment isn't forgotten, and the trip ends 72 hours on" {
  with_trips([sample_trip("ridge", ["08:00"])], () => {
    _ = start_command("watch --poll 10s")
    wait(5s)
    Peers.acknowledge("ridge-Ann", "09:00")
    simulate(() => wait(10s))

    _ = start_command("watch --poll 10s")
    wait(2m)
    move_clock(72h)
    expect becomes_true(2m, () => has_ended("ridge"))
    expect Peers.recipients() == ["ridge-Ann"]
  })
}
