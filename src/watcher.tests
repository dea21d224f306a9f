// These tests run the real worker against fake services. Each begins at 09:00.
import server/scenarios { Peers, checkpoint, move_clock, run_command, start_command, wait }
import ./samples { at, sample_trip }
import ./scene { Services, add_trip, has_ended, wait_until, with_trips }

with scenarios
with Peers = Services {}

fn ridge() -> Trip { sample_trip("ridge", ["09:05"], grace_minutes: 5) }

test "contacts are alerted in turn, and then from the top again, until one acknowledges" {
  with_trips([sample_trip("ridge", ["09:05"])], () => {
    _ = start_command("watch")
    wait_until("10:25")
    expect Peers.timeline()
      == ["09:35 ridge-Ann", "09:50 ridge-Bo", "10:05 ridge-Cy", "10:20 ridge-Ann"]

    Peers.acknowledge("ridge-Bo", "10:25")  // Bo's turn is long over.
    wait_until("10:45")
    expect Peers.delivered.size == 4
  })
}

test "a hiker who checks in alarms nobody" {
  with_trips([ridge()], () => {
    Peers.hiker_writes("ridge", "09:06", arrives: "09:10")
    _ = start_command("watch")
    wait_until("09:20")
    expect Peers.delivered.is_empty()
  })
}

test "a delayed message is judged by when it was written" {
  with_trips([ridge()], () => {
    Peers.hiker_writes("ridge", "09:04", arrives: "09:11")
    Peers.hiker_writes("ridge", "09:06", arrives: "09:18")
    Peers.hiker_writes("ridge", "09:01", arrives: "09:18")
    _ = start_command("watch --wait 5m")
    wait_until("09:30")
    expect Peers.timeline() == ["09:10 ridge-Ann", "09:15 ridge-Bo"]
  })
}

test "an acknowledgment of one alarm doesn't answer the next" {
  with_trips([sample_trip("ridge", ["09:05", "09:15"], grace_minutes: 5)], () => {
    _ = start_command("watch --wait 5m")
    wait_until("09:11")
    Peers.acknowledge("ridge-Ann", "09:11")
    wait_until("09:26")
    expect Peers.timeline() == ["09:10 ridge-Ann", "09:20 ridge-Ann", "09:25 ridge-Bo"]
  })
}

test "a trip that's added later is watched too" {
  with_trips([], () => {
    _ = start_command("watch")
    wait_until("09:02")
    add_trip(ridge())
    wait_until("09:11")
    expect Peers.timeline() == ["09:10 ridge-Ann"]
  })
}

test "a trip ends by itself once its last checkpoint is met, or 72 hours on if it's answered for" {
  with_trips([ridge(), sample_trip("gorge", ["09:05"], grace_minutes: 5)], () => {
    Peers.hiker_writes("gorge", "09:06", arrives: "09:07")
    _ = start_command("watch")
    wait_until("09:11")
    expect has_ended("gorge")
    expect not has_ended("ridge")

    Peers.acknowledge("ridge-Ann", "09:11")
    wait_until("09:12")
    move_clock(72h - 8m)
    wait(45s)
    expect not has_ended("ridge")

    wait(1m)
    expect has_ended("ridge")

    since = checkpoint()
    wait(3m)
    expect since.outgoing_calls("GET").is_empty()
  })
}

test "ending a trip stops its alarm, and no other" {
  with_trips([ridge(), sample_trip("gorge", ["09:06"], grace_minutes: 5)], () => {
    _ = start_command("watch --wait 5m")
    wait_until("09:12")
    expect run_command("end ridge").exit_code == 0
    wait_until("09:18")
    expect Peers.timeline() == ["09:10 ridge-Ann", "09:11 gorge-Ann", "09:16 gorge-Bo"]
  })
}

// ## A device whose clock is fast

fn due_at_noon(id: Str) -> Trip { sample_trip(id, ["12:00"]) }

test "a message dated up to two minutes after its receipt counts as written when it was received" {
  with_trips(["ridge", "gorge", "marsh"].map(id => due_at_noon(id)), () => {
    Peers.device_sends("ridge", dated: at("12:07"), arrives: at("12:05"))
    Peers.device_sends("gorge", dated: at("12:07") + 1s, arrives: at("12:05"))
    Peers.device_sends("marsh", dated: at("12:00") + 30s, arrives: at("12:00"))
    wait_until("11:59")
    _ = start_command("watch")
    wait_until("12:40")
    expect Peers.timeline().sorted() == ["12:30 gorge-Ann", "12:30 marsh-Ann"]
    expect Peers.text_for("gorge-Ann").contains("No message from them has been seen.")
    expect Peers.text_for("marsh-Ann").contains("Their last message was written at 12:00 UTC")
  })
}

test "a check-in that's dated two seconds after its receipt alarms nobody" {
  with_trips([ridge()], () => {
    Peers.device_sends("ridge", dated: at("09:05") + 32s, arrives: at("09:05") + 30s)
    _ = start_command("watch")
    wait_until("09:20")
    expect Peers.timeline() == []
  })
}
