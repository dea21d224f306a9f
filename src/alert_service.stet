// The service that sends alerts and notices, and collects acknowledgments. README.md has its API.
import error
import json { Json }
import time
import web
import ./escalation { Acknowledgment, Alarm, Fetch, Progress }
import ./notices { Notice, Topic }
import ./replies
import ./trips { Contact, Trip }

pub type AlertService { api: web.Client }

// The body of an alert or a notice.
pub data AddressedText is Json { to: Contact, text: Text }

// `age` is how long ago the service first accepted the alert, which is 0 unless this was a repeat.
pub type Receipt = accepted(age: Duration) | refused

data Accepted is Json { age_seconds: F64 }
data AlarmStatus is Json { acknowledgment: Acknowledgment? = none }

pub fn AlertService.new(take api: web.Client) -> AlertService { AlertService { api } }

// Nothing here is random or taken from the clock, so the service knows a repeat even after a crash
// that left nothing on the disk.
fn alarm_id(trip: Trip, missed: Moment) -> Text { "{trip.id}_{missed.ms()}" }

fn readable(moment: Moment) -> Text {
  clock = time.time_of_day(moment)
  "{clock.hour.zero_pad(2)}:{clock.minute.zero_pad(2)} UTC on {time.date(moment)}"
}

// Returns the alert for the contact whose turn it is, or for the stand-in who is being tried.
pub fn compose(trip: Trip, progress: Progress, alarm: Alarm, fetch: Fetch) -> AddressedText {
  claim result.to == trip.contacts[(alarm.turn.number + alarm.turn.ahead) % trip.contacts.size]
  claim result.text.starts_with(
    "{trip.hiker} is overdue on the trip {trip.id}, and was due to check in at "
      + "{readable(progress.overdue_since(trip, alarm))}."
  )

  due = readable(progress.overdue_since(trip, alarm))
  var text = "{trip.hiker} is overdue on the trip {trip.id}, and was due to check in at {due}."
  if progress.last_heard(trip) is some(written) {
    text.add(" Their last message was written at {readable(written)}.")
  } else {
    text.add(" No message from them has been seen.")
  }

  if fetch is :not_fetched {
    text.add(" The satellite service can't be reached, so there may be a newer message.")
  }

  text.add(" Please acknowledge this alert if you're acting on it.")
  AddressedText { to: trip.contacts[alarm.turn.contact_index(trip.contacts.size)], text }
}

// A message from before the trip makes no difference to an alert.
pub proof fn quotes_no_stranger(trip: Trip, progress: Progress, alarm: Alarm, fetch: Fetch) {
  require trip.starts is some(start) and progress.last_written is some(written) and written <= start
  claim compose(trip, progress, alarm, fetch)
    == compose(trip, Progress { ..progress, last_written: none }, alarm, fetch)

  unheard = Progress { ..progress, last_written: none }
  prove progress.overdue_since(trip, alarm) == unheard.overdue_since(trip, alarm)
}

// It's safe to call this again for the same turn, since the service sends each alert just once.
pub fn AlertService.send(self, trip: Trip, alarm: Alarm, alert: AddressedText) -> Receipt {
  call = web.Request {
    method: "PUT",
    body: :json(json.encode(alert)),
    allow_close_delimited: true,  // A receipt that was cut short doesn't parse.
  }

  response = @api.request(
    "/alarms/{alarm_id(trip, alarm.missed)}/alerts/{alarm.turn.alert_number()}",
    call,
  ) catch error.Error { code: "422", .. } {
    return :refused
  }

  // The alert went out, so if its age can't be right, the contact's time starts now.
  age = Duration.from_float_seconds(replies.parse<Accepted>(response).age_seconds) else 0s
  :accepted(max(age, 0s))
}

// This covers every alert of the alarm, so a contact can still answer once their turn is over.
pub fn AlertService.acknowledgment(self, trip: Trip, alarm: Alarm) -> Acknowledgment? {
  replies.get<AlarmStatus>(@api, "/alarms/{alarm_id(trip, alarm.missed)}").acknowledgment
}

// ## Notices

pub type NoticeReceipt = accepted | refused

fn kind(topic: Topic) -> Str {
  match topic {
    :taken(_) => "taken"
    :checked_in(_, _) | :safe => "clear"
  }
}

fn notice_text(trip: Trip, topic: Topic) -> Text {
  match topic {
    :taken(by) => "{by} has acknowledged the alert about {trip.hiker} on the trip {trip.id}. "
      + "This is not an all-clear."
    :checked_in(written, text) => {
      quote = if text.is_empty() { "" } else { " It says: \"{text}\"" }
      "{trip.hiker} has checked in on the trip {trip.id}, with a message written at "
        + "{readable(written)}.{quote}"
    }
    :safe => "{trip.hiker} is confirmed safe, and the trip {trip.id} has ended."
  }
}

// It's safe to call this again, since the service drops repeats. `status_only` makes it a single
// attempt, since a retry could begin after a checkpoint has come due.
pub fn AlertService.notify(self, trip: Trip, notice: Notice, contact: Size) -> NoticeReceipt {
  body = AddressedText { to: trip.contacts[contact], text: notice_text(trip, notice.topic) }
  response = @api.request(
    "/alarms/{alarm_id(trip, notice.alarm)}/notices/{kind(notice.topic)}-{contact}",
    web.Request { method: "PUT", body: :json(json.encode(body)), status_only: true },
  ) catch error.Error { code: "422", .. } {
    return :refused
  }

  if response.status != 200 { fail error.other("the service answered {response.status}") }
  :accepted
}
