// These tests run the real worker against an alert service that won't take some notices.
import unix
import server/scenarios { FakeResponse, Peers, becomes_true, run_command, start_command, wait }
import ./samples { at, sample_trip }
import ./scene { Services, hang, has_ended, restart, wait_until, with_trips }
import ./trips { Contact, Trip }

with scenarios
with Peers = Services {}

// Runs the scene from 09:05, when every contact of gorge but the last has a notice that hangs.
// There are 60, and room for two calls at a time, so it takes five minutes to try them all.
// The notice is an all-clear if Hana has checked in with a `message`, and otherwise a `taken`.
fn with_jammed_line(next_checkpoint: Str, message: Str?, others: [Trip], scene: fn()) {
  contacts = List.filled_by(60, i => Contact { name: "C{i}", address: "sms:c{i}" })
  gorge = Trip {
    ..sample_trip("gorge", ["08:00", next_checkpoint], grace_minutes: 1),
    sign_off: "Trip over",
    contacts,
  }

  with_trips([gorge] + others, () => {
    for i in 0..59 {
      Peers.broken["c{i}"] = FakeResponse { status: 500 }
      Peers.broken_notices["c{i}"] = hang
    }

    Process.resource_limit.answer_next(:ok(16, 16))
    _ = start_command("watch")
    wait(5m + 15s)
    expect Peers.recipients() == ["c59"]

    Peers.broken.clear()
    if message is some(text) {
      Peers.hiker_writes("gorge", "09:05", arrives: "09:05", text: text)
    } else {
      Peers.acknowledge("c59", "09:05")
    }

    scene()
  })
}

test "notices that hang put off no other trip's alert, and the last in line still gets theirs" {
  with_jammed_line("12:00", each(none, some("")), [sample_trip("ridge", ["08:37"])], () => {
    wait_until("09:12")
    expect Peers.timeline()[1..] == ["09:07 ridge-Ann"]
    expect Peers.notices.map(sent => sent.to) == ["c59"]
  })
}

test "nor do they put off their own trip's next alarm by more than a minute" {
  message: Str? = each(none, some(""))
  with_jammed_line("09:07", message, [], () => {
    wait_until("09:09")
    expect Peers.timeline()[1..] == ["09:08 c0"]

    // An all-clear that was waiting in line isn't tried once the checkpoint has come.
    expect Peers.notice_tries.size > 10
    expect message is none or Peers.notice_tries.all(sent => sent.at < at("09:07"))
  })
}

test "nor the alarm of a hiker who signs off, and then writes again while they wait in line" {
  with_jammed_line("09:07", message: "Trip over", others: [], () => {
    Peers.hiker_writes("gorge", "09:06", arrives: "09:06", text: "going back for the tent")
    wait_until("09:09")
    expect Peers.notice_tries[0].text.contains("Trip over")
    expect Peers.timeline()[1..] == ["09:08 c0"]
  })
}

test "a notice that's waiting in line isn't tried once the operator has ended the trip" {
  with_jammed_line("12:00", each(none, some("")), [], () => {
    wait_until("09:07")
    expect run_command(each("end gorge", "end gorge --safe")).exit_code == 0
    count = Peers.notice_tries.size
    wait(2m)
    expect count > 10
    expect Peers.notice_tries[count..].all(sent => sent.text.contains("is confirmed safe"))
  })
}

// ## Any failure at any point

test "whatever fails, those who were alerted get one all-clear each, and nobody else gets any" {
  set_time_limit(120s)
  with_trips([sample_trip("ridge", ["08:00"])], () => {
    restart()
    expect becomes_true(2m, () => Peers.delivered.size == 2)
    if each(false, true) { Peers.acknowledge("ridge-Ann", "09:01") }
    Peers.device_sends("ridge", dated: at("08:10"), arrives: at("09:01") + 20s, text: "All fine")
    simulate(() => wait(25s))

    restart()
    expect becomes_true(3m, () => has_ended("ridge"))
    all_clears = Peers.notices.filter(sent => sent.number.starts_with("clear"))
    expect all_clears.map(sent => sent.to).sorted() == Peers.recipients()
    expect all_clears.all(sent => sent.text.ends_with(`It says: "All fine"`))
    expect Peers.notice_tries.all(sent => Peers.recipients().has(sent.to))
  })
}
