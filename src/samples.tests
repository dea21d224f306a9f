// A trip, its times and replies, for the tests of every module.
import time
import web
import ./trips { Contact, Trip }

// Returns a time such as "12:30" on the day that a scene starts, which it does at 09:00.
pub fn at(time_of_day: Str) -> Moment {
  time.parse("2027-03-01T{time_of_day}:00Z") else panic("not a time of day")
}

pub fn sample_trip(id: Str, checkpoints: [Str], grace_minutes: Int = 30) -> Trip {
  Trip {
    id,
    hiker: "Hana",
    device: "{id}-device",
    checkpoints: checkpoints.map(checkpoint => at(checkpoint)),
    grace_minutes,
    contacts: ["Ann", "Bo", "Cy"].map(name => Contact { name, address: "sms:{id}-{name}" }),
  }
}

// Makes any bytes fit between JSON's quotes, without making them valid UTF-8.
pub fn quotable(bytes: [u8]) -> List<u8> {
  bytes.filter(byte => byte >= ' ' and byte != '"' and byte != '\\')
}

pub fn reply_of(parts: [[u8]]) -> web.SendResult {
  :response(web.Response { status: 200, body: concat(parts) })
}
