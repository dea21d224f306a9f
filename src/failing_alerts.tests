// These tests run the real worker against an alert service that won't take some alerts.
import server/scenarios { FakeResponse, Peers, start_command, wait }
import ./samples { sample_trip }
import ./scene { Services, Stop, stop_worker, wait_until, with_trips }

with scenarios
with Peers = Services {}

// Runs the scene from 12:30, when Hana's grace period ends, and these calls get this status.
fn with_overdue_hiker(broken: [Str], status: Int, scene: fn()) {
  with_trips([sample_trip("ridge", ["12:00"])], () => {
    for name in broken { Peers.broken[name] = FakeResponse { status } }
    wait_until("12:30")
    scene()
  })
}

test "after ten failed rounds it goes on down the list, though acknowledgments fail too" {
  with_overdue_hiker(["ridge", "ridge-Ann", "ridge-Bo"], 500, () => {
    worker = start_command("watch")
    wait(30s * 9 + 15s)
    expect Peers.tries == List.filled(10, "ridge-Ann 0")

    wait(30s)
    expect Peers.tries[10..] == ["ridge-Ann 0", "ridge-Bo 1", "ridge-Cy 2"]
    expect Peers.timeline() == ["12:35 ridge-Cy"]

    stop_worker(worker, each(Stop.all))
    _ = start_command("watch")
    wait_until("12:50")
    expect Peers.tries.size == 13

    wait(30s)
    expect Peers.tries[13..] == ["ridge-Ann 3"]
  })
}

test "while every alert fails, nobody loses their turn, though acknowledgments work" {
  everyone: [Str] = ["ridge-Ann", "ridge-Bo", "ridge-Cy"]
  with_overdue_hiker(everyone, each(429, 503), () => {
    _ = start_command("watch")
    wait_until("13:30")
    wait_for_pause()
    Peers.broken.clear()
    wait_until("13:50")
    expect Peers.delivered.map(alert => "{alert.to} {alert.number}")
      == ["ridge-Ann 0", "ridge-Bo 1"]
    expect 15m <= Peers.delivered[1].at - Peers.delivered[0].at <= 15m + 30s
  })
}

// Waits until the worker is between two rounds.
fn wait_for_pause() {
  loop {
    count = Peers.tries.size
    wait(5s)
    if Peers.tries.size == count { return }
  }
}
