// These tests stop the real worker and break its disk. Each begins at 09:00.
import json
import sim
import server/scenarios {
  DiskFault, Peers, checkpoint, kill, power_loss, read_file, read_file_bytes, remove_file,
  run_command, set_disk_fault, set_peer, start_command, wait, write_file,
}
import ./escalation { Alarm, Progress }
import ./samples { at, sample_trip }
import ./scene { Services, Stop, has_ended, stop_worker, wait_until, with_trips }
import ./trips { Trip }
import ./turns { Turn }

with scenarios
with Peers = Services {}

const watch = "watch --wait 5m"
const in_turn: List<Text> = ["09:02 ridge-Ann", "09:07 ridge-Bo", "09:12 ridge-Cy"]

fn ridge() -> Trip { sample_trip("ridge", ["09:01"], grace_minutes: 1) }

test "a restart keeps the escalation's place, and the rest of the wait" {
  with_trips([ridge()], () => {
    worker = start_command(watch)
    wait_until("09:09")
    stop_worker(worker, each(Stop.all))

    since = checkpoint()
    _ = start_command(watch)
    wait_until("09:14")
    expect Peers.timeline() == in_turn
    expect since.outgoing_calls("PUT").size == 1
  })
}

test "after a long stop it goes on with the next contact, and gives them their time" {
  with_trips([ridge()], () => {
    _ = start_command(watch)
    wait_until("09:03")
    kill()
    wait_until("09:40")
    _ = start_command(watch)
    wait_until("09:44")
    expect Peers.timeline() == ["09:02 ridge-Ann", "09:40 ridge-Bo"]
  })
}

test "an alert whose reply was cut off by a crash isn't forgotten, or sent twice" {
  with_trips([sample_trip("ridge", ["08:30", "09:03"])], () => {
    set_peer("alerts", :slow(5s))
    _ = start_command(watch)
    wait(2s)
    power_loss()
    set_peer("alerts", :ok)

    // This would have kept the alarm from being raised, but it's too old to call it off.
    Peers.hiker_writes("ridge", "08:40", arrives: "09:02")
    wait_until("09:04")
    _ = start_command(watch)
    wait_until("09:07")
    expect Peers.timeline() == ["09:00 ridge-Ann", "09:05 ridge-Bo"]
  })
}

test "a full disk doesn't silence the alarm, and the progress is saved once there's room" {
  with_trips([ridge()], () => {
    _ = start_command(watch)
    wait_until("09:01")
    set_disk_fault(:full)
    wait_until("09:08")
    set_disk_fault(:ok)
    wait_until("09:09")
    kill()

    since = checkpoint()
    _ = start_command(watch)
    wait_until("09:14")
    expect Peers.timeline() == in_turn
    expect since.outgoing_calls("PUT").size == 1
  })
}

test "a worker that's started on a failing disk still raises the alarm" {
  with_trips([ridge()], () => {
    set_disk_fault(:error)
    _ = start_command(watch)
    wait_until("09:14")
    expect Peers.timeline() == in_turn
  })
}

test "however the disk fails for good, and whenever the worker restarts, nobody misses an alert" {
  with_trips([ridge()], () => {
    fault: DiskFault = each(:full, :error, :error_after(each(1..4)))
    (fails_at, stops_at) = each(("09:00", "09:01"), ("09:01", "09:03"), ("09:04", "09:09"))
    worker = start_command(watch)
    wait_until(fails_at)
    set_disk_fault(fault, checks_next_run: false)
    wait_until(stops_at)
    stop_worker(worker, each(Stop.all))

    _ = start_command(watch)
    wait_until("09:14")
    expect Peers.timeline() == in_turn
  })
}

test "a last check-in isn't forgotten while the disk won't take the trip's end" {
  with_trips([sample_trip("ridge", ["09:01"], grace_minutes: 5)], () => {
    Peers.hiker_writes("ridge", "09:02", arrives: "09:02")
    _ = start_command(watch)
    wait_until("09:01")
    set_disk_fault(each(:full, :error))
    wait_until("09:03")

    // A worker that forgot the message couldn't fetch it again, and would raise the alarm.
    set_peer("messages", :down, optional: true)
    wait_until("09:08")
    expect Peers.delivered.is_empty()

    set_disk_fault(:ok)
    wait_until("09:09")
    expect has_ended("ridge")
  })
}

test "damaged progress is set aside, and the escalation finds its place again" {
  with_trips([ridge()], () => {
    _ = start_command(watch)
    wait_until("09:09")
    kill()
    write_file("data/progress/ridge.json", "garbage")
    _ = start_command(watch)
    wait_until("09:14")
    expect Peers.timeline() == in_turn
    expect read_file("data/progress/ridge.json.damaged") == "garbage"
  })
}

test "progress that owes a notice to someone who isn't on the list counts as damaged" {
  with_trips([ridge()], () => {
    owed = each(`"uncleared":[0,1,2023]`, `"uncleared":[3]`, `"reached":[3],"taken_by":"Bo"`)
    saved = `{"last_written":"2027-03-01T08:50:00.000Z",`
      + `"notices":{"latest_alarm":"2027-03-01T08:00:00.000Z",`
      + owed
      + "\}\}"
    write_file("data/progress/ridge.json", saved)
    _ = start_command(watch)
    wait_until("09:14")
    expect Peers.timeline() == in_turn and Peers.notice_tries.is_empty()
    expect read_file("data/progress/ridge.json.damaged") == saved
  })
}

test "progress that can't be read for lack of file descriptors isn't taken for damaged" {
  with_trips([ridge()], () => {
    _ = start_command(watch)
    wait_until("09:09")
    kill()

    // The worker reads the plan, and then runs out of descriptors at each try at the progress.
    Fs.read.answer_next(:ok(read_file_bytes("data/trips/ridge.json") else panic("no plan")))
    for _ in 0..4 { Fs.read.answer_next(:failed(:too_many)) }

    since = checkpoint()
    worker = start_command(watch)
    wait_until("09:14")
    expect worker.stderr().contains("ridge: NOT WATCHED")
    expect read_file("data/progress/ridge.json.damaged") is none
    expect Peers.timeline() == in_turn
    expect since.outgoing_calls("PUT").size == 1
  })
}

test "a damaged trip is reported, and the others are watched" {
  with_trips([ridge()], () => {
    // Watching a copy of ridge's plan as gorge would mix up the two trips' progress.
    write_file("data/trips/gorge.json", each("garbage", json.encode(ridge())))
    worker = start_command(watch)
    wait_until("09:03")
    expect Peers.recipients() == ["ridge-Ann"]
    expect worker.stderr().contains("gorge: NOT WATCHED")
  })
}

test "a panic in one trip's task stops no other trip, and the next scan takes that one up again" {
  sim.allow_panics(1)
  with_trips([ridge(), sample_trip("gorge", ["08:00"])], () => {
    // No turn can follow this one, so moving on from it panics.
    last_turn = Turn { number: 1 << 56, stage: :waiting(at("08:30")) }
    stuck = Progress { alarm: Alarm { missed: at("08:00"), turn: last_turn } }
    write_file("data/progress/gorge.json", json.encode(stuck))
    _ = start_command(watch)
    wait(10s)
    expect Peers.delivered.is_empty()

    remove_file("data/progress/gorge.json")
    wait_until("09:03")
    expect Peers.timeline() == ["09:00 gorge-Ann", "09:02 ridge-Ann"]
  })
}

test "a second worker is refused" {
  with_trips([], () => {
    _ = start_command(watch)
    wait(1s)
    second = run_command(watch)
    expect second.exit_code == 1 and second.stderr.contains("another worker")
  })
}
