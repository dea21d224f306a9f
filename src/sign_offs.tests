// These tests run the real worker on a hiker who may sign off early.
import time
import server/scenarios {
  FakeResponse, HostProcess, Peers, checkpoint, move_clock, start_command, wait,
}
import ./samples { at, sample_trip }
import ./scene {
  Services, Stop, half_emoji, has_ended, stop_worker, wait_until, wait_until_moment, with_trips,
}
import ./trips { Trip }

with scenarios
with Peers = Services {}

// Runs the scene from just after 11:00.
fn with_ridge(scene: fn(HostProcess)) {
  sample = sample_trip("ridge", ["12:00", "18:00", "21:00"])
  ridge = Trip {
    ..sample,
    hiker: "Hana Novak",
    starts: at("06:00"),
    sign_off: "Trip over",
    contacts: sample.contacts[..2],
  }

  with_trips([ridge], () => {
    move_clock(2h)
    scene(start_command("watch"))
  })
}

// ## With no alarm under way

test "a sign-off ends the trip once the next grace period is over, and nobody hears of it" {
  with_ridge(first => {
    Peers.hiker_writes("ridge", "12:05", arrives: "12:05", text: "At the col")
    Peers.hiker_writes("ridge", "15:00", arrives: "15:00", text: " TRIP OVER ")
    var worker = first
    if each(false, true) {
      wait_until("16:00")
      stop_worker(worker, :kill)
      wait_until("17:00")
      worker = start_command("watch")
    }

    wait_until("18:29")
    expect not has_ended("ridge")

    wait_until("18:31")
    expect has_ended("ridge") and worker.stderr().count("trip ridge: signed off") == 1

    // This reopens nothing.
    Peers.hiker_writes("ridge", "18:32", arrives: "18:32", text: "going back for the tent")
    wait_until("21:35")
    expect Peers.tries.is_empty() and Peers.notice_tries.is_empty()
  })
}

test "a text that's only like the phrase cancels nothing" {
  with_ridge(worker => {
    Peers.hiker_writes("ridge", "12:05", arrives: "12:05", text: "At the col")
    text = each("trip over by 6", "Trip over!", "Trip over" + " ".repeat(600) + "but hurt")
    Peers.hiker_writes("ridge", "15:00", arrives: "15:00", text: text)
    wait_until("18:31")
    expect Peers.timeline() == ["18:30 ridge-Ann"] and not worker.stderr().contains("signed off")
  })
}

test "a hiker who has written something else since is still watched" {
  with_ridge(_ => {
    Peers.hiker_writes("ridge", "12:05", arrives: "12:05", text: "At the col")
    Peers.hiker_writes("ridge", "15:01", arrives: "15:02", text: "going back for the tent")
    Peers.hiker_writes("ridge", "15:00", arrives: "15:02", text: " TRIP OVER ")
    wait_until("18:31")
    expect Peers.timeline() == ["18:30 ridge-Ann"]
  })
}

// ## Which came last

test "a text that's dated later undoes a sign-off, though a fast clock makes it older or misdated" {
  with_ridge(_ => {
    (signed_off, went_back) = each(("15:02", "15:03"), ("15:03", "15:04"))
    Peers.hiker_writes("ridge", "12:05", arrives: "12:05", text: "At the col")
    Peers.hiker_writes("ridge", signed_off, arrives: each("15:10", "18:10"), text: "Trip over")
    Peers.device_sends(
      "ridge",
      dated: at(went_back),
      arrives: at("15:01") + 10s,
      text: "going back",
    )
    wait_until("18:31")
    expect Peers.timeline() == ["18:30 ridge-Ann"]
  })
}

test "a text from the sign-off's very moment undoes it, though it arrives in a later round" {
  with_ridge(_ => {
    is_all_clear_late = each(true, false)
    if is_all_clear_late {
      Peers.broken_notices["ridge-Ann"] = FakeResponse { status: 500 }
    }

    Peers.hiker_writes("ridge", "12:40", arrives: "12:41", text: "Trip over")
    Peers.hiker_writes("ridge", "12:40", arrives: "12:45", text: "going back")
    wait_until("12:50")
    Peers.broken_notices.clear()
    wait_until("18:31")
    expect Peers.timeline() == ["12:30 ridge-Ann", "18:30 ridge-Ann"]
    expect Peers.notice_timeline()
      == ["{if is_all_clear_late { "12:50" } else { "12:41" }} ridge-Ann clear-0"]
  })
}

test "an older text doesn't undo it, and nor does one that the service had before the trip" {
  with_ridge(_ => {
    Peers.hiker_writes("ridge", "12:05", arrives: "12:05", text: "At the col")
    Peers.hiker_writes("ridge", each("15:00", "15:02"), arrives: "15:00", text: "Trip over")
    Peers.hiker_writes("ridge", "14:50", arrives: "18:05", text: "nearly down")
    far_ahead = time.parse("2099-01-01T00:00:00Z") else panic("not a time")
    Peers.device_sends(
      "ridge",
      dated: far_ahead,
      arrives: at(each("05:00", "06:00")),
      text: "hello",
    )
    wait_until("18:31")
    expect has_ended("ridge") and Peers.tries.is_empty()
  })
}

test "nor does one that a fast clock dated after the sign-off's receipt, but before its date" {
  with_ridge(_ => {
    Peers.hiker_writes("ridge", "15:01", arrives: "14:59", text: "nearly down")
    Peers.hiker_writes("ridge", "12:05", arrives: "12:05", text: "At the col")
    Peers.hiker_writes("ridge", "15:02", arrives: "15:00", text: "Trip over")
    wait_until("18:31")
    expect has_ended("ridge") and Peers.tries.is_empty()
  })
}

// ## Until the next grace period is over

// Runs the scene from 18:02, when the worker has heard the sign-off that Hana wrote at 15:00.
fn with_sign_off_heard(scene: fn(HostProcess)) {
  with_ridge(worker => {
    Peers.hiker_writes("ridge", "12:05", arrives: "12:05", text: "At the col")
    Peers.hiker_writes("ridge", "15:00", arrives: "15:00", text: "Trip over")
    wait_until("18:02")
    scene(worker)
  })
}

test "a message that arrives in the grace period undoes the sign-off, even across a restart" {
  with_sign_off_heard(worker => {
    Peers.hiker_writes("ridge", "17:50", arrives: "18:05", text: "broken leg")
    if each(false, true) {
      stop_worker(worker, :kill)
      wait_until("18:20")
      _ = start_command("watch")
    }

    wait_until("18:31")
    expect Peers.timeline() == ["18:30 ridge-Ann"]
  })
}

test "while messages can't be fetched, a signed-off trip neither ends nor raises an alarm" {
  with_sign_off_heard(_ => {
    is_hurt = each(false, true)
    if is_hurt {
      Peers.hiker_writes("ridge", "17:50", arrives: "18:05", text: "broken leg")
    }

    Peers.broken["ridge-device"] = FakeResponse { status: 500 }
    wait_until("19:00")
    expect not has_ended("ridge") and Peers.tries.is_empty()

    Peers.broken.clear()
    wait_until("19:01")
    expect Peers.timeline() == if is_hurt { ["19:00 ridge-Ann"] } else { [] }
    expect has_ended("ridge") == not is_hurt
  })
}

test "from 72 hours after the last checkpoint, it ends without them" {
  with_sign_off_heard(_ => {
    Peers.broken["ridge-device"] = FakeResponse { status: 500 }
    move_clock(72h + 2h + 56m)
    wait(1m)
    expect not has_ended("ridge")

    wait(2m)
    expect has_ended("ridge") and Peers.tries.is_empty()
  })
}

test "a slow reply from before the end of the grace period doesn't end the trip" {
  with_sign_off_heard(worker => {
    stop_worker(worker, :kill)
    wait_until_moment(at("18:30") - 5s)
    Peers.broken["ridge-device"] = FakeResponse { body: `{"messages": []}`, delay_ms: 8_000 }
    _ = start_command("watch")
    wait(2s)
    Peers.broken.clear()
    Peers.device_sends("ridge", dated: at("17:50"), arrives: at("18:30") - 2s, text: "broken leg")
    wait_until("18:31")
    expect Peers.timeline() == ["18:30 ridge-Ann"]
  })
}

test "a sign-off that cancels nothing ends the trip at once" {
  with_ridge(_ => {
    Peers.hiker_writes("ridge", "12:05", arrives: "12:05", text: "At the col")
    Peers.hiker_writes("ridge", "18:05", arrives: "18:05", text: "At the hut")
    Peers.hiker_writes("ridge", "21:05", arrives: "21:05", text: "Trip over")
    wait_until("21:06")
    expect has_ended("ridge") and Peers.tries.is_empty()
  })
}

// ## After an alarm

const all_clear =
  "Hana Novak has checked in on the trip ridge, with a message written at 12:40 UTC "
    + `on 2027-03-01. It says: "trip over"`

test "a sign-off calls off an alarm, its all-clear quotes it, and the trip ends" {
  with_ridge(worker => {
    Peers.hiker_writes("ridge", "12:40", arrives: "12:40", text: "trip over")
    wait_until("18:29")
    expect not has_ended("ridge")

    wait_until("18:31")
    expect has_ended("ridge") and worker.stderr().count("trip ridge: signed off") == 1

    wait_until("21:35")
    expect Peers.timeline() == ["12:30 ridge-Ann"] and Peers.notice_tries.size == 1
    expect Peers.notice_timeline() == ["12:40 ridge-Ann clear-0"]
    expect Peers.notices[0].text == all_clear
  })
}

test "a garbled check-in is quoted, and the hiker is still watched" {
  with_ridge(_ => {
    Peers.hiker_writes("ridge", "12:40", arrives: "12:40", text: "broken leg {half_emoji}")
    wait_until("18:31")
    expect Peers.notice_timeline() == ["12:40 ridge-Ann clear-0"]
    expect Peers.notices[0].text.ends_with("It says: \"broken leg \u{FFFD}\"")
    expect Peers.timeline() == ["12:30 ridge-Ann", "18:30 ridge-Ann"]
  })
}

test "a sign-off that's heard late doesn't stop the escalation, but raises no other" {
  with_ridge(_ => {
    Peers.hiker_writes("ridge", "12:05", arrives: "12:05", text: "At the col")
    Peers.hiker_writes("ridge", "15:00", arrives: "18:40", text: "Trip over")
    wait_until("18:50")
    Peers.acknowledge("ridge-Bo", "18:50")
    wait_until("21:35")
    expect Peers.timeline() == ["18:30 ridge-Ann", "18:45 ridge-Bo"]
    expect Peers.notice_timeline() == ["18:50 ridge-Ann taken-0", "18:50 ridge-Bo taken-1"]
  })
}

// ## While the all-clear is failing

// Runs the scene from 12:42, when Hana has signed off and Ann's all-clear gets a 500.
fn with_failing_all_clear(scene: fn(HostProcess)) {
  with_ridge(worker => {
    Peers.broken_notices["ridge-Ann"] = FakeResponse { status: 500 }
    Peers.hiker_writes("ridge", "12:40", arrives: "12:40", text: "trip over")
    wait_until("12:42")
    scene(worker)
  })
}

test "it's still tried after a canceled checkpoint, and the trip ends once it's sent" {
  set_time_limit(120s)
  with_failing_all_clear(worker => {
    if each(none, some(Stop.kill), some(Stop.power_loss)) is some(how) {
      stop_worker(worker, how)
      _ = start_command("watch")
    }

    wait_until("19:00")
    expect not has_ended("ridge")

    Peers.broken_notices.clear()
    wait_until("19:01")
    expect Peers.notice_timeline() == ["19:00 ridge-Ann clear-0"] and has_ended("ridge")
    expect Peers.notices[0].text == all_clear and Peers.timeline() == ["12:30 ridge-Ann"]
  })
}

test "another message brings the checkpoints back" {
  with_failing_all_clear(worker => {
    Peers.hiker_writes("ridge", "12:45", arrives: "12:45", text: "going back for the tent")
    wait_until("12:50")
    Peers.broken_notices.clear()
    wait_until("18:31")
    expect Peers.notices.size == 1 and Peers.notices[0].text.contains("going back for the tent")
    expect Peers.timeline() == ["12:30 ridge-Ann", "18:30 ridge-Ann"]
    expect worker.stderr().count("a message undid the sign-off") == 1
  })
}

test "canceled checkpoints don't keep messages coming after the 72 hours" {
  with_failing_all_clear(_ => {
    move_clock(81h)
    since = checkpoint()
    wait(2m)
    Peers.broken_notices.clear()
    wait(1m)
    expect since.outgoing_calls("GET").is_empty() and has_ended("ridge")
    expect Peers.notices.map(sent => sent.text) == [all_clear]
  })
}
