// Fakes of both services, as README.md describes them, and the steps that scenes share.
import json { Json }
import time
import server/scenarios {
  FakeResponse, HostProcess, PeerRequest, Peers, checkpoint, kill, peer_address, power_loss,
  read_file, run_command, start_command, wait, write_file,
}
import ./escalation { Acknowledgment, Message }
import ./main
import ./samples { at }
import ./trips { Trip }

// ## The fake services

// An alert or a notice that has reached a contact. `to` is its address without "sms:", such as
// "ridge-Ann". `at` is by the date, which a simulation may set back, and `steady_at` isn't.
pub data Delivered {
  alarm: Text,
  number: Text,
  to: Text,
  text: Text,
  at: Moment,
  steady_at: MonotonicTime,
}

pub shared data Services {
  messages: List<(Text, Message)> = [],  // Each is hidden until the time that it's received.
  ignores_written_after: Bool = false,
  tries: List<Text> = [],  // every request to send an alert, as in "ridge-Ann 0"
  delivered: List<Delivered> = [],
  notice_tries: List<Delivered> = [],
  notices: List<Delivered> = [],  // Their `number` is a name, such as "clear-0".
  acknowledgments: Map<Text, Acknowledgment> = Map(),

  // Calls about these devices and addresses get these responses. Under a trip's id, it's the calls
  // for that trip's acknowledgments.
  broken: Map<Text, FakeResponse> = Map(),
  broken_notices: Map<Text, FakeResponse> = Map(),  // the same, for notices to these addresses
  receipt_delay_ms: Int = 0,  // how long after a new alert or notice has gone out its reply comes

  // The alert service takes this many calls in any minute, and answers the rest with a 429.
  max_calls_a_minute: Int? = none,
  recent_calls: List<Moment> = [],
}

// A reply that comes long after any call has timed out.
pub const hang = FakeResponse { delay_ms: 3_600_000 }

pub Services is Peers {
  fn respond(edit self, request: PeerRequest) -> FakeResponse {
    expect request.header("authorization") == "Bearer {request.peer}-token"
    if request.peer == "alerts" and not @takes_call(request.at) {
      return FakeResponse { status: 429 }
    }

    match (request.peer[..], request.route[..]) {
      ("messages", ["GET", "messages"]) => @list_messages(request)
      ("alerts", ["PUT", "alarms", alarm, "alerts", number]) =>
        @accept_alert(alarm, number, request)
      ("alerts", ["PUT", "alarms", alarm, "notices", name]) => @accept_notice(alarm, name, request)
      ("alerts", ["GET", "alarms", alarm]) => {
        if @broken.get(alarm.cut('_').0) is some(response) { return response }
        answer = @acknowledgments.get(alarm).map(found => json.encode(found)) else "null"
        FakeResponse { body: "\{\"acknowledgment\": {answer}\}" }
      }
      else => panic("the services have no such route")
    }
  }
}

fn Services.takes_call(edit self, now: Moment) -> Bool {
  limit = @max_calls_a_minute else return true
  @recent_calls.retain(taken => now - taken < 1m)
  if @recent_calls.size >= limit { return false }
  @recent_calls.push(now)
  true
}

// No Text can hold half a surrogate pair, so a message has this where the service is to list one.
pub const half_emoji = "<half an emoji>"

fn Services.list_messages(self, request: PeerRequest) -> FakeResponse {
  device = request.query.get("device") else panic("no device")
  if @broken.get(device) is some(response) { return response }

  after = request.query.get("written_after").map(text => time.parse(text) else panic("not a time"))
  found = @messages.filter(((from, message)) => {
    from == device
      and message.received_at <= request.at
      and (@ignores_written_after or message.written_at > (after else Moment.epoch()))
  })

  listed = found.map(((_, message)) => message)
  FakeResponse {
    body: json.object().put("messages", listed).finish().replace(half_emoji, `\ud83d`),
  }
}

fn Services.accept_alert(edit self, alarm: Str, number: Str, request: PeerRequest) -> FakeResponse {
  to = copy request.text_at("to.address").trim_prefix("sms:")
  @tries.push("{to} {number}")
  if @broken.get(to) is some(response) { return response }

  if @delivered.first_where(alert => alert.alarm == alarm and alert.number == number)
      is some(first) {
    expect first.to == to  // An alert's name is never used for someone else.
    return FakeResponse { body: "\{\"age_seconds\": {(request.at - first.at).seconds()}\}" }
  }

  @delivered.push(Delivered {
    alarm,
    number,
    to,
    text: request.text_at("text"),
    at: request.at,
    steady_at: Clock.monotonic(),
  })

  FakeResponse { status: 201, body: `{"age_seconds": 0}`, delay_ms: @receipt_delay_ms }
}

fn Services.accept_notice(edit self, alarm: Str, name: Str, request: PeerRequest) -> FakeResponse {
  notice = Delivered {
    alarm,
    number: name,
    to: request.text_at("to.address").trim_prefix("sms:"),
    text: request.text_at("text"),
    at: request.at,
    steady_at: Clock.monotonic(),
  }

  @notice_tries.push(notice)
  if @broken_notices.get(notice.to) is some(response) { return response }
  if @notices.any(sent => sent.alarm == alarm and sent.number == name) { return FakeResponse {} }

  @notices.push(notice)
  FakeResponse { delay_ms: @receipt_delay_ms }
}

pub fn Services.hiker_writes(edit self, trip: Str, written: Str, arrives: Str, text: Str = "") {
  @device_sends(trip, dated: at(written), arrives: at(arrives), text: text)
}

pub fn Services.device_sends(edit self, trip: Str, dated: Moment, arrives: Moment, text: Str = "") {
  @messages.push(("{trip}-device", Message { written_at: dated, received_at: arrives, text }))
}

// The contact answers the last alert that they got. The service keeps an alarm's first answer.
pub fn Services.acknowledge(edit self, to: Str, time_of_day: Str) {
  alert = @delivered.last_where(alert => alert.to == to) else panic("they weren't alerted")
  _ = @acknowledgments.get_or_insert(alert.alarm, Acknowledgment { by: to, at: at(time_of_day) })
}

pub fn Services.recipients(self) -> List<Text> { @delivered.map(alert => alert.to) }

// Returns the text of the last alert that this contact got.
pub fn Services.text_for(self, to: Str) -> Text {
  alert = @delivered.last_where(alert => alert.to == to) else panic("they weren't alerted")
  alert.text
}

// Returns who was alerted and in which minute, as in "09:35 ridge-Ann".
pub fn Services.timeline(self) -> List<Text> {
  @delivered.map(alert => "{minute_of(alert.at)} {alert.to}")
}

// The same for notices, as in "09:35 ridge-Ann clear-0".
pub fn Services.notice_timeline(self) -> List<Text> {
  @notices.map(notice => "{minute_of(notice.at)} {notice.to} {notice.number}").sorted()
}

pub fn minute_of(moment: Moment) -> Text { "{time.time_of_day(moment)}".first_bytes(5) }

// ## Steps

pub fn with_trips(planned: [Trip], scene: fn()) {
  settings: [Str] = [
    "MESSAGES_URL={peer_address("messages")}",
    "MESSAGES_TOKEN=messages-token",
    "ALERTS_URL={peer_address("alerts")}",
    "ALERTS_TOKEN=alerts-token",
  ]
  scenarios.run(main.main, autostart: false, settings: settings, () => {
    for trip in planned { add_trip(trip) }
    scene()
  })
}

pub fn add_trip(trip: Trip) {
  write_file("new.json", json.encode(trip))
  expect run_command("add new.json").exit_code == 0
}

pub fn has_ended(id: Str) -> Bool { read_file("data/ended/{id}") is not none }

pub type Stop = signal | kill | power_loss

pub fn stop_worker(worker: HostProcess, how: Stop) {
  match how {
    :signal => {
      worker.signal(:term)
      expect worker.wait_for_exit(1s) == 0
    }
    :kill => kill()
    :power_loss => power_loss()
  }
}

// Starts a worker with short times, as a service manager would after any stop. If one is still
// running, this one is refused.
pub fn restart() { _ = start_command("watch --poll 10s --wait 1m") }

pub fn wait_until(time_of_day: Str) { wait_until_moment(at(time_of_day)) }

// Waits in short steps, since a scene skips some of a worker's rounds in a long one.
pub fn wait_until_moment(moment: Moment) {
  loop {
    left = moment - Moment.from_ms(checkpoint().at)
    if left <= 0s { return }
    wait(min(left, 10m))
  }
}
