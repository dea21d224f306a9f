// A trip and its times, for the tests of every module.
import time
import ./trips { Contact, Trip }

// Returns a time such as "12:30" on the day that a scene starts, which it does at 09:00.
pub fn at(time_of_day: Str) -> Moment {
  time.parse("2027-03-01T{time_of_day}:00Z") else panic("not a time of day")
}

pub fn sample_trip(id: Str, checkpoints: [Str], grace_minutes: Int = 30) -> Trip {
  Trip {
    id,
    hiker: "Hana",
    device: "{id}-device",
    checkpoints: checkpoints.map(checkpoint => at(checkpoint)),
    grace_minutes,
    contacts: ["Ann", "Bo", "Cy"].map(name => Contact { name, address: "sms:{id}-{name}" }),
  }
}
