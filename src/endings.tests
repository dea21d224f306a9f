// These tests run the real worker, to see what contacts are told of how an alarm ended.
import server/scenarios {
  FakeResponse, HostProcess, Peers, checkpoint, move_clock, run_command, start_command, wait,
  write_file,
}
import ./samples { at, sample_trip }
import ./scene { Services, Stop, hang, has_ended, stop_worker, wait_until, with_trips }

with scenarios
with Peers = Services {}

const slow_going = "Hana has checked in on the trip ridge, with a message written at 12:10 UTC on "
  + `2027-03-01. It says: "Slow going, all fine"`

// Runs the scene from 12:49, when Ann and Bo have been alerted about the 12:00 checkpoint.
fn with_two_alerted(checkpoints: [Str], scene: fn(HostProcess)) {
  with_trips([sample_trip("ridge", checkpoints)], () => {
    wait_until("12:30")
    worker = start_command("watch")
    wait_until("12:49")
    expect Peers.timeline() == ["12:30 ridge-Ann", "12:45 ridge-Bo"]
    scene(worker)
  })
}

fn alarm_at(checkpoint: Str) -> Text { "ridge_{at(checkpoint).ms()}" }

// ## The all-clear

test "those who were alerted get an all-clear, and then the trip ends" {
  with_two_alerted(["12:00"], _ => {
    Peers.hiker_writes("ridge", "12:10", arrives: "12:50", text: "Slow going, all fine")
    wait_until("12:52")
    expect Peers.notice_timeline() == ["12:50 ridge-Ann clear-0", "12:50 ridge-Bo clear-1"]
    expect Peers.notices.all(sent => sent.text == slow_going and sent.alarm == alarm_at("12:00"))
    expect Peers.notice_tries.size == 2 and has_ended("ridge")
  })
}

test "all-clears that fail are tried in every round, and sent after a restart with the same text" {
  with_two_alerted(["12:00"], worker => {
    for to in ["ridge-Ann", "ridge-Bo"] { Peers.broken_notices[to] = FakeResponse { status: 500 } }
    Peers.hiker_writes("ridge", "12:10", arrives: "12:50", text: "Slow going, all fine")
    wait_until("12:55")
    expect Peers.notice_tries.size == 20 and not has_ended("ridge")

    stop_worker(worker, each(Stop.all))
    Peers.broken_notices.clear()
    _ = start_command("watch")
    wait(1m)
    expect Peers.notices.map(sent => sent.text) == [slow_going, slow_going] and has_ended("ridge")
  })
}

test "a refused all-clear is dropped, and one that's tried again gives the newest message" {
  with_two_alerted(["12:00"], _ => {
    Peers.broken_notices["ridge-Ann"] = FakeResponse { status: 422 }
    Peers.broken_notices["ridge-Bo"] = FakeResponse { status: 503 }
    Peers.hiker_writes("ridge", "12:10", arrives: "12:50", text: "Slow going, all fine")
    Peers.hiker_writes("ridge", "12:52", arrives: "12:53", text: "broken leg")
    wait_until("12:55")
    Peers.broken_notices.clear()
    wait_until("12:57")
    expect Peers.notice_timeline() == ["12:55 ridge-Bo clear-1"] and has_ended("ridge")
    expect Peers.notices[0].text.ends_with(`12:52 UTC on 2027-03-01. It says: "broken leg"`)
  })
}

test "an all-clear that hangs holds up nobody, and isn't tried while a check-in is owed" {
  with_two_alerted(["12:00", "14:00"], _ => {
    Peers.broken_notices["ridge-Ann"] = hang
    Peers.hiker_writes("ridge", "12:10", arrives: "12:50", text: "Slow going, all fine")
    Peers.hiker_writes("ridge", "14:40", arrives: "14:40")
    wait_until("14:05")
    Peers.broken_notices.clear()
    wait_until("14:42")
    expect Peers.notice_timeline() == ["12:50 ridge-Bo clear-1", "14:40 ridge-Ann clear-0"]
    expect Peers.notice_tries.all(sent => not (at("14:00") <= sent.at < at("14:40")))
    expect Peers.timeline()[2..] == ["14:30 ridge-Ann"]
  })
}

// ## An acknowledgment

const both_taken: List<Text> = ["12:50 ridge-Ann taken-0", "12:50 ridge-Bo taken-1"]

fn bo_acknowledges() {
  wait_until("12:50")
  Peers.acknowledge("ridge-Bo", "12:50")
}

test "all who were reached hear of an acknowledgment, and of a check-in that comes hours later" {
  with_two_alerted(["12:00"], _ => {
    bo_acknowledges()
    Peers.hiker_writes("ridge", "11:55", arrives: "13:00", text: "Setting off")
    Peers.hiker_writes("ridge", "20:00", arrives: "20:00")
    wait_until("13:05")
    move_clock(6h + 54m)
    wait_until("20:02")
    expect Peers.notice_timeline()
      == both_taken + ["20:00 ridge-Ann clear-0", "20:00 ridge-Bo clear-1"]
    expect Peers.notices[..2].all(sent => sent.text.starts_with("ridge-Bo has acknowledged"))
    expect Peers.notices[2..].all(
      sent => sent.text.ends_with("written at 20:00 UTC on 2027-03-01.")
    )
    expect has_ended("ridge")
  })
}

test "one all-clear covers both alarms, and is named by the second" {
  with_two_alerted(["12:00", "14:00"], _ => {
    bo_acknowledges()
    Peers.hiker_writes("ridge", "13:00", arrives: "14:10")
    Peers.hiker_writes("ridge", "14:40", arrives: "14:40")
    wait_until("14:42")
    expect Peers.timeline()[2..] == ["14:30 ridge-Ann"]
    expect Peers.notice_timeline()
      == both_taken + ["14:40 ridge-Ann clear-0", "14:40 ridge-Bo clear-1"]
    expect Peers.delivered[2].alarm == alarm_at("14:00")
    expect Peers.notices[2..].all(sent => sent.alarm == alarm_at("14:00"))
  })
}

test "a `taken` that's failing is dropped for good by an all-clear, or by a new alarm" {
  with_two_alerted(["12:00", "13:00"], _ => {
    Peers.broken_notices["ridge-Bo"] = FakeResponse { status: 500 }
    bo_acknowledges()
    has_written = each(false, true)
    if has_written { Peers.hiker_writes("ridge", "12:55", arrives: "12:55") }
    wait_until(if has_written { "13:05" } else { "13:31" })
    Peers.broken_notices.clear()
    if not has_written { Peers.acknowledge("ridge-Ann", "13:31") }
    wait(5m)
    expect Peers.notices.all(sent => sent.to == "ridge-Ann")
    expect Peers.notices.map(sent => sent.number)
      == ["taken-0", if has_written { "clear-0" } else { "taken-0" }]
  })
}

// ## The 72 hours

test "a `taken` that's failing keeps its trip from ending, even after the 72 hours" {
  with_two_alerted(["12:00"], _ => {
    Peers.broken_notices["ridge-Ann"] = FakeResponse { status: 500 }
    bo_acknowledges()
    wait(1m)
    move_clock(72h)
    wait(2m)
    expect not has_ended("ridge")

    Peers.broken_notices.clear()
    wait(1m)
    expect Peers.notices.map(sent => sent.number) == ["taken-1", "taken-0"] and has_ended("ridge")
  })
}

test "from 72 hours on, nothing is fetched, and an all-clear that's waiting is dropped" {
  with_two_alerted(["12:00"], worker => {
    Peers.acknowledge("ridge-Bo", "12:49")
    wait_until("12:58")
    move_clock(71h + 1m)
    wait(59s)
    expect not has_ended("ridge")

    wait(2s)
    since = checkpoint()
    Peers.device_sends("ridge", dated: at("12:00") + 72h, arrives: at("12:00") + 72h)
    wait(1m)
    expect has_ended("ridge") and since.outgoing_calls("GET").is_empty()
    expect since.outgoing_calls("PUT").is_empty()
    expect worker.stderr().count("dropping the all-clear") == 1
  })
}

test "an all-clear that's only failing outlasts the 72 hours, but quotes nothing from after them" {
  with_two_alerted(["12:00"], _ => {
    Peers.broken_notices["ridge-Ann"] = FakeResponse { status: 500 }
    Peers.hiker_writes("ridge", "12:10", arrives: "12:50", text: "Slow going, all fine")
    wait_until("12:52")
    move_clock(72h)
    too_late = at("12:30") + 72h
    Peers.device_sends("ridge", dated: too_late, arrives: too_late, text: "Setting off")
    wait(2m)
    expect not has_ended("ridge")

    Peers.broken_notices.clear()
    wait(1m)
    expect Peers.notices.map(sent => sent.text) == [slow_going, slow_going] and has_ended("ridge")
  })
}

test "a worker that was down for the 72 hours still judges an open checkpoint by its messages" {
  with_trips([sample_trip("ridge", ["12:00"]), sample_trip("gorge", ["12:00"])], () => {
    Peers.hiker_writes("gorge", "12:10", arrives: "12:10")
    move_clock(100h)
    _ = start_command("watch")
    wait(1m)
    expect Peers.recipients() == ["ridge-Ann"]

    Peers.hiker_writes("ridge", "12:10", arrives: "12:10")
    wait(1m)
    expect Peers.notices.map(sent => sent.to) == ["ridge-Ann"]
  })
}

// ## The operator ends the trip

const confirmed_safe = "Hana is confirmed safe, and the trip ridge has ended."

fn end_as_safe() { expect run_command("end ridge --safe").exit_code == 0 }

test "a contact whose alert a stop left in doubt hears that the hiker is safe, and a refused one doesn't" {
  with_trips([sample_trip("ridge", ["08:00"])], () => {
    Peers.broken["ridge-Ann"] = FakeResponse { status: 422 }
    Peers.receipt_delay_ms = 8_000
    worker = start_command("watch")
    wait(34s)
    stop_worker(worker, each(Stop.all))
    end_as_safe()
    _ = start_command("watch")
    wait(1m)
    expect has_ended("ridge")

    end_as_safe()
    wait(20m)
    expect Peers.tries == ["ridge-Ann 0", "ridge-Bo 1"] and Peers.notice_tries.size == 1
    expect Peers.notice_timeline() == ["09:00 ridge-Bo clear-1"]
    expect Peers.notices[0].text == confirmed_safe
  })
}

test "a running worker stops alerting a safe hiker's contacts, and tells them however long it takes" {
  with_two_alerted(["12:00"], _ => {
    Peers.broken_notices["ridge-Ann"] = FakeResponse { status: 500 }
    if each(false, true) { bo_acknowledges() }
    wait_until("12:51")
    end_as_safe()
    since = checkpoint()
    wait(1m)
    move_clock(100h)
    wait(1m)
    Peers.broken_notices.clear()
    wait(1m)
    told = Peers.notices.filter(sent => sent.at > at("12:51"))
    expect told.map(sent => sent.number) == ["clear-1", "clear-0"]
    expect told.all(sent => sent.text == confirmed_safe) and has_ended("ridge")
    expect Peers.tries.size == 2 and since.outgoing_calls("GET").is_empty()
  })
}

test "an all-clear that was waiting when the worker stopped is sent if the hiker is safe days later" {
  with_two_alerted(["12:00"], worker => {
    bo_acknowledges()
    wait(1m)
    stop_worker(worker, :signal)
    move_clock(100h)
    end_as_safe()
    _ = start_command("watch")
    wait(1m)
    expect Peers.notices[2..].map(sent => sent.text) == [confirmed_safe, confirmed_safe]
  })
}

test "a plain end drops the notices that are owed, even once the hiker is safe" {
  with_two_alerted(["12:00"], _ => {
    Peers.broken_notices["ridge-Ann"] = FakeResponse { status: 500 }
    match each(0..3) {
      0 => bo_acknowledges()
      1 => Peers.hiker_writes("ridge", "12:10", arrives: "12:50")
      else => end_as_safe()
    }

    wait_until("12:52")
    expect run_command("end ridge").exit_code == 0
    count = Peers.notice_tries.size
    wait(2m)
    expect count > 2 and Peers.notice_tries.size == count
  })
}

test "an alarm that was saved before there were notices gets its all-clears, whichever way it ends" {
  with_trips([sample_trip("ridge", ["08:00"])], () => {
    write_file(
      "data/progress/ridge.json",
      `{"alarm":{"missed":"2027-03-01T08:00:00.000Z",`
        + `"turn":{"number":1,"stage":{"waiting":"2027-03-01T08:55:00.000Z"}}}}`,
    )
    if each(false, true) {
      end_as_safe()
    } else {
      Peers.hiker_writes("ridge", "08:10", arrives: "08:59")
    }

    _ = start_command("watch")
    wait(1m)
    expect Peers.notice_timeline() == ["09:00 ridge-Ann clear-0", "09:00 ridge-Bo clear-1"]
    expect Peers.tries.is_empty() and Peers.notices.all(sent => sent.alarm == alarm_at("08:00"))
  })
}
