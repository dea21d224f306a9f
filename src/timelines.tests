// This test draws a whole morning at random: starts, checkpoints, late messages, fast clocks,
// sign-offs, acknowledgments, outages and stops. The real worker has to send just the alerts and
// notices that a plain model does, each in the same minute.
// `stet test src/timelines.tests --for 5m` draws more.
//
// Things happen as a minute begins, and the worker's rounds come 10 s and 40 s into it. So no
// timing is close, and the model can count in whole minutes, from 09:00.
import random { Rng }
import time
import server/scenarios { HostProcess, Peers, set_peer, start_command }
import ./samples { at, sample_trip }
import ./scene { Services, Stop, has_ended, minute_of, stop_worker, wait_until_moment, with_trips }
import ./trips { Trip }

with scenarios
with Peers = Services {}

const last_minute = 30
const names: List<Text> = ["Ann", "Bo", "Cy"]

// The wait is a little short, so that it's over by the round that comes two minutes later.
const wait_minutes = 2
const watch = "watch --poll 30s --wait 115s"

fn clock(minute: Int) -> Text { "09:{minute.zero_pad(2)}" }

// ## The model, which is written from SPEC.md, README.md and NOTES.md

data Alarm { missed: Int, alerts_sent: Int = 0, failed_minutes: Int = 0, next_alert_at: Int }
data Answer { by: Text, at: Int }
data Alert { alarm: Int, to: Text, summary: Text }
data Said { dated: Int, received: Int, is_phrase: Bool }

data Hike {
  id: Text,
  starts: Int?,
  checkpoints: List<Int>,
  grace: Int,
  has_phrase: Bool,
  arrived: List<Said> = [],           // the messages that the service has
  known: List<Said> = [],             // those that it had when it last answered the worker
  answers: Map<Int, Answer> = Map(),  // each alarm's first acknowledgment
  heard_answers: List<Int> = [],      // the times of those that ended an alarm
  alarm: Alarm? = none,
  alerts: List<Alert> = [],
  latest_alarm: Int = 0,
  reached_by_latest: Set<Int> = Set(),
  taken_by: Text? = none,
  owed_all_clear: Set<Int> = Set(),
  notices: List<Text> = [],
  has_ended: Bool = false,
}

data Reach { messages: Bool, alerts: Bool }

// Returns when it counts as written, or none if it's misdated.
fn Said.written(self) -> Int? {
  if @dated > @received + 2 { none } else { min(@dated, @received) }
}

fn Hike.has_met(self, due: Int) -> Bool { @newest() is some(written) and written > due }

fn Hike.is_answered(self, due: Int) -> Bool {
  @heard_answers.any(answered => due + @grace <= answered)
}

fn Hike.first_open(self) -> Int? {
  @checkpoints.first_where(due => not @has_met(due) and not @is_answered(due))
}

fn Hike.newest(self) -> Int? { @known.filter_map(said => said.written()).max() }

fn Hike.has_signed_off(self) -> Bool {
  newest = @newest() else return false
  @has_phrase
    and newest > (@starts else @checkpoints[0])
    and @known.any(said => said.is_phrase and said.written() == newest and not @is_undone(said))
}

fn Hike.is_undone(self, sign_off: Said) -> Bool {
  @known.filter(other => not other.is_phrase).any(other => {
    (other.dated >= sign_off.dated and other.received > (@starts else -1))
      or (other.written() is some(written) and written >= min(sign_off.dated, sign_off.received))
  })
}

// Does what a running worker owes the hiker in this minute.
fn Hike.pass(edit self, minute: Int, reach: Reach) {
  if @has_ended { return }
  @play_round(minute, reach)
  @has_ended = @is_over(minute, reach)
}

fn Hike.play_round(edit self, minute: Int, reach: Reach) {
  is_awaited = @alarm is not none
    or (@first_open() is some(open) and open <= minute)
    or not @owed_all_clear.is_empty()
  if is_awaited and reach.messages { @known = @arrived }
  if @alarm is some(alarm) {
    if @checkpoints.all(due => due > minute or @has_met(due)) {
      @alarm = none
    } else if reach.alerts and @answers.get(alarm.missed) is some(answer) {
      @heard_answers.push(answer.at)
      @taken_by = answer.by
      @alarm = none
    }
  }

  if @alarm is none { @notify(minute, reach) }

  due = @first_open() else return
  if @alarm is none and due + @grace <= minute and not @has_signed_off() {
    @alarm = Alarm { missed: due, next_alert_at: minute }
    @latest_alarm = due
    @reached_by_latest.clear()
    @taken_by = none
  }

  alarm = @alarm else return
  if minute < alarm.next_alert_at { return }
  @mark_reached(alarm.alerts_sent % names.size)
  if not reach.alerts {
    // The eleventh round that fails, which tries everyone, comes in the sixth minute.
    @alarm = Alarm { ..alarm, failed_minutes: alarm.failed_minutes + 1 }
    if alarm.failed_minutes >= 5 {
      for contact in 0..names.size { @mark_reached(contact) }
    }

    return
  }

  to = "{@id}-{names[alarm.alerts_sent % names.size]}"
  own = @known.filter_map(said => said.written()).filter(written => written > (@starts else -1))
  quoted = own.max().map(written => clock(written)) else "never"
  summary = summarize(clock(minute), to, clock(due), quoted, is_unsure: not reach.messages)
  @alerts.push(Alert { alarm: alarm.missed, to, summary })
  @alarm = Alarm {
    missed: alarm.missed,
    alerts_sent: alarm.alerts_sent + 1,
    next_alert_at: minute + wait_minutes,
  }
}

fn Hike.mark_reached(edit self, contact: Int) {
  @reached_by_latest.add(contact)
  @owed_all_clear.add(contact)
}

fn Hike.notify(edit self, minute: Int, reach: Reach) {
  owes_check_in = @checkpoints.any(due => {
    is_canceled = @has_signed_off() and not @is_answered(due)
    due <= minute and not @has_met(due) and not is_canceled
  })

  if not owes_check_in { @taken_by = none }
  if not reach.alerts { return }

  if @taken_by.take() is some(by) {
    for contact in copy @reached_by_latest { @send_notice(minute, contact, "taken", by) }
  }

  if owes_check_in { return }
  newest = @newest() else return
  for contact in copy @owed_all_clear {
    @send_notice(minute, contact, "clear", "with a message written at {clock(newest)}")
  }

  @owed_all_clear.clear()
}

fn Hike.send_notice(edit self, minute: Int, contact: Int, kind: Str, gist: Str) {
  alarm = "{@id}_{at(clock(@latest_alarm)).ms()}"
  @notices.push("{clock(minute)} {@id}-{names[contact]} {alarm} {kind}-{contact} {gist}")
}

fn Hike.is_over(self, minute: Int, reach: Reach) -> Bool {
  if @alarm is not none or not @owed_all_clear.is_empty() { return false }
  open = @first_open() else return true
  @has_signed_off() and reach.messages and open + @grace <= minute
}

fn summarize(sent: Str, to: Str, due: Str, quoted: Str, is_unsure: Bool) -> Text {
  "{sent} {to} about {due}, last heard {quoted}{if is_unsure { ", unsure" } else { "" }}"
}

// ## Drawing a morning

fn one_in(edit rng: Rng, odds: Int) -> Bool { rng.below(odds) == 0 }

// Checkpoints may be close enough for their grace periods to overlap.
fn draw_hike(edit rng: Rng, id: Str, has_phrase: Bool) -> Hike {
  var checkpoints = List<Int>(), due = 0
  for _ in 0..=rng.below(5) {
    due += 1 + rng.below(7)
    checkpoints.push(due)
  }

  starts: Int? = if one_in(edit rng, 3) { none } else { rng.below(checkpoints[0]) }
  Hike { id, starts, checkpoints, grace: 1 + rng.below(4), has_phrase }
}

fn add_message(edit hike: Hike, said: Said) {
  hike.arrived.push(said)
  text = if said.is_phrase { "trip over " } else { "trip over soon" }
  Peers.hiker_writes(hike.id, clock(said.dated), arrives: clock(said.received), text: text)
}

// A message is dated from five minutes before it arrives to five after, or within a minute of the
// one before it. It may be the phrase, even on a trip that has none. Anyone who has been alerted
// may answer, even about an alarm that's over.
fn draw_news(edit rng: Rng, edit hike: Hike, minute: Int) {
  if one_in(edit rng, 6) {
    dated = max(minute + 5 - rng.below(11), 0)
    add_message(edit hike, Said { dated, received: minute, is_phrase: one_in(edit rng, 2) })
  }

  if hike.arrived.last() is some(last) and minute <= last.received + 3 and one_in(edit rng, 5) {
    dated = (last.dated + 1 - rng.below(3)).clamp(0, 59)
    add_message(edit hike, Said { dated, received: minute, is_phrase: not last.is_phrase })
  }

  to = "{hike.id}-{names[rng.below(names.size)]}"
  if one_in(edit rng, 4) and hike.alerts.last_where(alert => alert.to == to) is some(alert) {
    _ = hike.answers.get_or_insert(alert.alarm, Answer { by: to, at: minute })
    Peers.acknowledge(to, clock(minute))
  }
}

// A 401 isn't retried, so an outage doesn't shift the rounds.
fn draw_outages(edit rng: Rng) -> Reach {
  reach = Reach { messages: not one_in(edit rng, 8), alerts: not one_in(edit rng, 8) }
  set_peer("messages", if reach.messages { :ok } else { :status(401) }, optional: true)
  set_peer("alerts", if reach.alerts { :ok } else { :status(401) }, optional: true)
  reach
}

fn draw_stop(edit rng: Rng) -> Stop { Stop.all[rng.below(Stop.all.size)] }

// ## Playing it

fn wait_into(minute: Int, offset: Duration) { wait_until_moment(at(clock(minute)) + offset) }

// Starts the worker if it's stopped, and may stop it again between the minute's two rounds.
// Returns the one that's left running.
fn play_rounds(edit rng: Rng, running: HostProcess?, minute: Int) -> HostProcess {
  // This stop comes when the first round's alerts have gone out, but before their replies.
  is_cut_off = one_in(edit rng, 6)
  if is_cut_off { Peers.receipt_delay_ms = 5_000 }
  wait_into(minute, 10s)
  worker = running else start_command(watch)
  if not is_cut_off { return worker }

  wait_into(minute, 13s)
  stop_worker(worker, draw_stop(edit rng))
  Peers.receipt_delay_ms = 0
  wait_into(minute, 40s)
  start_command(watch)
}

fn delivered_summaries(id: Str) -> List<Text> {
  Peers.delivered.filter(alert => alert.to.starts_with("{id}-")).map(alert => {
    due = alert.text.cut_text("due to check in at ").1 else panic("it names no checkpoint")
    quoted = alert.text.cut_text("message was written at ").1 else "never"
    is_unsure = alert.text.contains("can't be reached")
    summarize(
      "{time.time_of_day(alert.at)}".first_bytes(5),
      alert.to,
      due.first_bytes(5),
      quoted.first_bytes(5),
      is_unsure,
    )
  })
}

fn delivered_notices(id: Str) -> List<Text> {
  Peers.notices.filter(notice => notice.to.starts_with("{id}-")).map(notice => {
    gist = notice.text.cut_text(" UTC").0.cut_text(", ").1 else notice.text.cut(' ').0
    "{minute_of(notice.at)} {notice.to} {notice.alarm} {notice.number} {gist}"
  })
}

fn Hike.trip(self) -> Trip {
  times = @checkpoints.map(due => clock(due))
  trip = sample_trip(@id, times.map(time => time[..]), @grace)
  Trip {
    ..trip,
    starts: @starts.map(minute => at(clock(minute))),
    sign_off: if @has_phrase { "Trip over" } else { none },
  }
}

test "whatever happens in a morning, the worker sends just what's owed" (seed: u32) {
  set_time_limit(120s)
  var rng = random.new(seed)
  var hikes = List<Hike>()
  for id in ["ridge", "gorge", "marsh", "coast"] {
    hikes.push(draw_hike(edit rng, id, has_phrase: false))
  }

  for id in ["creek", "dunes", "fjord"] { hikes.push(draw_hike(edit rng, id, has_phrase: true)) }

  Peers.ignores_written_after = one_in(edit rng, 2)
  with_trips(hikes.map(hike => hike.trip()), () => {
    var worker: HostProcess? = none, restart_at = 0
    for minute in 1..=last_minute {
      wait_into(minute, 0s)
      for edit hike in hikes { draw_news(edit rng, edit hike, minute) }
      reach = draw_outages(edit rng)
      if worker is some(running) and one_in(edit rng, 6) {
        stop_worker(running, draw_stop(edit rng))
        worker = none
        restart_at = minute + rng.below(5)
      }

      if minute < restart_at { continue }
      worker = play_rounds(edit rng, worker, minute)
      wait_into(minute, 50s)
      for edit hike in hikes {
        hike.pass(minute, reach)
        expect delivered_summaries(hike.id) == hike.alerts.map(alert => alert.summary)
        expect delivered_notices(hike.id).sorted() == hike.notices.sorted()
        expect has_ended(hike.id) == hike.has_ended
      }
    }
  })
}
