// These tests run the real worker on devices that others have used before.
import server/scenarios { Peers, start_command }
import ./samples { at, sample_trip }
import ./scene { Services, wait_until, with_trips }
import ./trips { Trip }

with scenarios
with Peers = Services {}

fn from_six(id: Str) -> Trip { Trip { ..sample_trip(id, ["12:00"]), starts: at("06:00") } }

// Gives the trip's device a message at 06:00, and one on each of this many days in earlier months.
fn add_history(id: Str, days: Int, text: Str = "") {
  Peers.hiker_writes(id, "06:00", arrives: "06:00", text: text)
  for day in 0..days {
    written = at("07:15") - 24h * (60 + day)
    Peers.device_sends(id, dated: written, arrives: written, text: text)
  }
}

fn watch_past_deadline() {
  wait_until("12:29")
  _ = start_command("watch")
  wait_until("12:35")
}

test "an alert doesn't quote a message from before the trip" {
  with_trips([from_six("ridge")], () => {
    add_history("ridge", days: 1)
    Peers.device_sends("ridge", dated: at("06:02"), arrives: at("06:00"))  // This counts as 06:00.
    Peers.ignores_written_after = each(false, true)
    watch_past_deadline()
    expect Peers.text_for("ridge-Ann").contains("No message from them has been seen.")
  })
}

test "an alert does quote one from just after the start" {
  with_trips([from_six("ridge")], () => {
    add_history("ridge", days: 1)
    Peers.device_sends("ridge", dated: at("06:00") + 1ms, arrives: at("06:05"))
    watch_past_deadline()
    expect Peers.text_for("ridge-Ann").contains("last message was written at 06:00 UTC")
  })
}

test "17 MB of old messages hide neither a check-in nor a silence" {
  with_trips([from_six("ridge"), from_six("gorge")], () => {
    text = "x".repeat(100_000)
    for id in ["ridge", "gorge"] { add_history(id, days: 175, text: text) }
    Peers.hiker_writes("gorge", "12:10", arrives: "12:10", text: text)
    watch_past_deadline()
    expect Peers.timeline() == ["12:30 ridge-Ann"]
    expect Peers.text_for("ridge-Ann").contains("No message from them has been seen.")
    expect not Peers.text_for("ridge-Ann").contains("can't be reached")
  })
}
