// An alarm's place in its list of contacts.
import json { Json }

// After this many tries at one alert, while the alert service answers other calls, the trouble is
// taken to be with that contact.
pub const max_failures = 10

pub type Stage = sending(failures: Size) | waiting(since: Moment)

// `number` counts from 0. It goes on rising when nobody has answered and the list starts over.
pub data Turn is Json { number: Size = 0, stage: Stage = :sending(0) }

// How a try at sending an alert ended.
pub type Delivery =
  | accepted(at: Moment)
  | refused       // This contact can't be reached, so there's no use in trying again.
  | failed        // The service is answering, but it didn't take this alert.
  | service_down  // No other contact could be alerted either.

pub fn Turn.contact_index(self, contact_count: Size) -> Size {
  require contact_count > 0

  @number % contact_count
}

fn Turn.next(self) -> Turn { Turn { number: @number + 1 } }

// Moves on if the contact's time to answer is over, and returns whether it did.
pub fn Turn.expire(edit self, now: Moment, wait: Duration) -> Bool {
  claim result == (old @stage is :waiting(since) and now >= since + wait)
  claim if result { self == Turn { number: old @number + 1, stage: :sending(0) } }
  claim if not result { @number == old @number }

  :waiting(since) = @stage else return false
  if now >= since + wait {
    self = @next()
    return true
  }

  // Otherwise, a clock that was set back by a year would stall the escalation for a year.
  if since > now { @stage = :waiting(now) }
  false
}

// Records a try at sending this turn's alert, and returns whether its contact was passed over.
pub fn Turn.record(edit self, delivery: Delivery) -> Bool {
  require @stage is :sending(_)

  // The wait starts when the alert is accepted, and an outage costs nobody their turn.
  claim if delivery is :accepted(at) { self == Turn { number: old @number, stage: :waiting(at) } }
  claim if delivery is :service_down { self == old self }

  // Only a contact who can't be reached is passed over, and nobody is passed over with them.
  claim result
    == (delivery is :refused or (delivery is :failed and old @stage is :sending(n) and n >= 9))
  claim if result { self == Turn { number: old @number + 1, stage: :sending(0) } }
  claim if delivery is :failed and not result and old @stage is :sending(n) {
    self == Turn { number: old @number, stage: :sending(n + 1) }
  }

  :sending(failures) = @stage else panic("the alert hasn't been sent")
  match delivery {
    :accepted(at) => @stage = :waiting(at)
    :service_down => {}
    :failed if failures + 1 < max_failures => @stage = :sending(failures + 1)
    :failed | :refused => {
      self = @next()
      return true
    }
  }

  false
}
