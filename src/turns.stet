// An alarm's place in its list of contacts.
import json { Json }

// Once an alert has failed in this many rounds, each later round that it fails in goes on down the
// list. A contact who is tried like that, ahead of their turn, is a stand-in.
pub const max_failures = 10

pub type Stage = sending(failures: Size) | waiting(since: Moment)

// `number` counts from 0. It goes on rising when nobody has answered and the list starts over.
// `ahead` is how far down the list the round has gone. It's saved, so that a restart asks about the
// stand-in who may have been alerted before it alerts anyone else.
pub data Turn is Json { number: Size = 0, stage: Stage = :sending(0), ahead: Size = 0 }

// How a try at sending an alert ended.
pub type Delivery =
  | accepted(at: Moment)
  | refused      // This contact can't be reached, so there's no use in trying again.
  | failed       // The trouble may be with this contact, or with the whole service.
  | interrupted  // The worker is stopping.

// Returns the number of the alert to try, which is this turn's own or a stand-in's.
pub fn Turn.alert_number(self) -> Int { @number + @ahead }

// Returns the place in the list of the contact whom that alert is for.
pub fn Turn.contact_index(self, contact_count: Size) -> Size {
  require contact_count > 0

  @alert_number() % contact_count
}

fn Turn.next(self) -> Turn { Turn { number: @number + 1 } }

// Moves on if the contact's time to answer is over, and returns whether it did.
pub fn Turn.expire(edit self, now: Moment, wait: Duration) -> Bool {
  claim result == (old @stage is :waiting(since) and now >= since + wait)
  claim if result { self == Turn { number: old @number + 1, stage: :sending(0) } }
  claim if not result { @number == old @number }

  :waiting(since) = @stage else return false
  if now >= since + wait {
    self = @next()
    return true
  }

  // Otherwise, a clock that was set back by a year would stall the escalation for a year.
  if since > now { @stage = :waiting(now) }
  false
}

// Records a try at the alert, and returns whether the round should go on to the next contact.
pub fn Turn.record(edit self, delivery: Delivery, contact_count: Size) -> Bool {
  require @stage is :sending(_)

  // Whoever's alert is accepted has the turn, and their wait starts then.
  claim if delivery is :accepted(at) {
    self == Turn { number: old @number + old @ahead, stage: :waiting(at) }
  }

  // Otherwise a contact only loses their turn if their own address is refused. A try that a stop
  // cuts off is made again, and after the last stand-in, the next round starts from the turn.
  claim if delivery is :refused and old @ahead == 0 {
    self == Turn { number: old @number + 1, stage: :sending(0) }
  } else if delivery is :failed and old @stage is :sending(n) and n < 10 {
    self == Turn { ..old self, stage: :sending(n + 1) }
  } else if delivery is :failed | :refused {
    self == Turn { ..old self, ahead: if result { old @ahead + 1 } else { 0 } }
  } else {
    delivery is :accepted(_) or self == old self
  }

  claim result
    == (old @ahead + 1 < contact_count
      and ((delivery is :failed and old @stage is :sending(n) and n >= 10)
        or (delivery is :refused and old @ahead > 0)))

  :sending(failures) = @stage else panic("the alert hasn't been sent")
  match delivery {
    :accepted(at) => self = Turn { number: @alert_number(), stage: :waiting(at) }
    :refused if @ahead == 0 => self = @next()
    :failed if failures < max_failures => @stage = :sending(failures + 1)
    :failed | :refused => {
      @ahead = if @ahead + 1 < contact_count { @ahead + 1 } else { 0 }
      return @ahead > 0
    }
    :interrupted => {}
  }

  false
}
