// A trip's whole life, for the prover. The program never runs this.
//
// A History takes the worker's steps, with the real rules, in any order and any number of times.
// The claims in watcher/ say that the worker's rounds are made of these steps. The services may
// say anything, and the clock may show any time.
import ./escalation { Alarm, News, Progress, has_lapsed, is_open, is_sound }
import ./notices { Notice }
import ./trips { Trip }
import ./turns { Delivery }

// A try at sending an alert. The service knows the alert by `missed` and `number`, and drops a
// repeat. `turn` is the number whose turn it was, so `number` is above it for a stand-in.
data Try { missed: Moment, turn: Size, number: Size, delivery: Delivery, made_at: Moment }

// `ended` has the checkpoints whose alarms were acknowledged or called off.
data State { progress: Progress = Progress {}, ended: List<Moment> = [] }

pub type History {
  trip: Trip,
  wait: Duration,
  memory: State = State {},
  disk: State = State {},
  tries: List<Try> = [],
  untold: List<Size> = [],  // those whom an alert may have reached since their last all-clear
  tried: List<Size> = [],   // those whose alert was ever tried
  latest: Moment,           // the latest time that the clock has shown
  was_clock_set_back: Bool = false,
  has_disk_failed: Bool = false,
}
  // Nobody is skipped, whatever the disk does.
  claim every sent in @tries {
    every earlier in 0..sent.turn { has_had_turn(@tries, sent.missed, earlier) }
  }

  // A stand-in is another contact, and is only tried once all those before them have been.
  claim every sent in @tries { may_try(@tries, @trip, sent.missed, sent.turn, sent.number) }

  // Nobody is alerted twice. An escalation never goes back to an earlier turn, and only starts
  // again under a new name once its alarm has ended.
  claim @has_disk_failed or every i in 0..@tries.size {
    every earlier in @tries[..i] {
      if earlier.missed == @tries[i].missed {
        earlier.turn <= @tries[i].turn
      } else {
        @disk.ended.has(earlier.missed)
      }
    }
  }

  // Each contact has all their time to answer, however many restarts come in it.
  claim @has_disk_failed
    or @was_clock_set_back
    or every i in 1..@tries.size { had_time(@tries[i - 1], @tries[i], @wait) }

  // No restart loses an all-clear.
  claim @has_disk_failed or every contact in @untold {
    @memory.progress.notices.uncleared.has(contact)
      and @disk.progress.notices.uncleared.has(contact)
  }

  // Nobody is owed a notice unless an alert to them was tried, whatever the disk does.
  claim owes_only(@memory.progress, @tried) and owes_only(@disk.progress, @tried)

  // Only the newest message signs off, and never on a trip with no phrase, whatever the disk does.
  claim has_valid_sign_off(@memory.progress, @trip) and has_valid_sign_off(@disk.progress, @trip)

  // These carry the first four above from each step to the next.
  claim is_faithful(self, @memory) and is_faithful(self, @disk)
  claim every missed in @disk.ended { @memory.ended.has(missed) }
  claim @has_disk_failed or (is_current(self, @memory) and is_current(self, @disk))

pub fn History.new(trip: Trip, wait: Duration, now: Moment) -> History {
  History { trip, wait, latest: now }
}

// ## The steps

pub fn History.decide(edit self, news: News, now: Moment) {
  @read_clock(now)
  after = @memory.progress.advanced(@trip, news, now, @wait)
  var ended = copy @memory.ended
  if @memory.progress.alarm is some(alarm) and after.alarm is none { ended.push(alarm.missed) }
  @memory = State { progress: after, ended }
}

pub fn History.save(edit self, does_work: Bool) {
  if does_work { @disk = @memory } else { @has_disk_failed = true }
}

// This is any stop, even a power cut. One that comes during a call is an alert that ends with
// `:interrupted`, and then this.
pub fn History.restart(edit self) { @memory = @disk }

// After this, the next start is from nothing.
pub fn History.damage_disk(edit self) {
  @has_disk_failed = true
  @disk = State {}
}

// Makes the round's next try.
pub fn History.alert(edit self, does_save_work: Bool, delivery: Delivery) {
  require @memory.progress.owed_alert() is not none

  // Nobody is alerted about an alarm that has ended, unless a stop came before its end was saved.
  claim @tries.last() is some(sent) and not (old @memory.ended).has(sent.missed)

  if does_save_work {
    @disk = State { ..@memory, progress: @memory.progress.recorded(@trip, :interrupted) }
  } else {
    @has_disk_failed = true
  }

  made_at = @latest
  if delivery is :accepted(at) { @latest = max(@latest, at) }
  alarm = @memory.progress.alarm else panic("no alert is owed")
  after = @memory.progress.recorded(@trip, delivery)
  @tries.push(Try {
    missed: alarm.missed,
    turn: alarm.turn.number,
    number: alarm.turn.alert_number(),
    delivery,
    made_at,
  })

  contact = alarm.turn.contact_index(@trip.contacts.size)
  @tried.push(contact)
  if delivery is not :refused { @untold.push(contact) }
  @memory.progress = after
}

pub fn History.review_notices(edit self, is_confirmed_safe: Bool, now: Moment) {
  // Only the 72 hours excuse an all-clear.
  claim @untold == old @untold or has_lapsed(old @memory.progress, @trip, now)

  @read_clock(now)
  owed = @memory.progress.notices.uncleared.size
  if is_confirmed_safe { @memory.progress.is_safe = true }
  @memory.progress.drop_stale_notices(@trip, now)
  if @memory.progress.notices.uncleared.size < owed { @untold.clear() }
}

// The service accepts or refuses these contacts' notices. A try that fails changes nothing.
pub fn History.notify(edit self, notice: Notice, contacts: [Size]) {
  if notice.topic is not :taken(_) { @untold.retain(contact => not contacts.has(contact)) }
  @memory.progress.notices.settle(notice.topic, contacts)
}

fn History.read_clock(edit self, now: Moment) {
  if now < @latest { @was_clock_set_back = true } else { @latest = now }
}

// ## The claims' terms

// Counts a contact's failures in their own turn, of which a round has one at most.
spec fn failures(tries: [Try], missed: Moment, turn: Int) -> Int {
  tries.count(past => {
    past.missed == missed and past.turn == turn and past.number == turn and past.delivery is :failed
  })
}

spec fn was_turned_down(tries: [Try], missed: Moment, turn: Int, number: Int) -> Bool {
  any past in tries {
    past.missed == missed
      and past.turn == turn
      and past.number == number
      and past.delivery is :failed | :refused
  }
}

spec fn may_try(tries: [Try], trip: Trip, missed: Moment, turn: Int, number: Int) -> Bool {
  turn <= number < turn + trip.contacts.size
    and (number == turn or failures(tries, missed, turn) > 10)
    and every earlier in turn..number { was_turned_down(tries, missed, turn, earlier) }
}

// The contact was alerted, or their address was refused, or a stand-in was alerted after they had
// been tried.
spec fn has_had_turn(tries: [Try], missed: Moment, number: Int) -> Bool {
  any past in tries {
    past.missed == missed
      and ((past.delivery is :accepted(_) and past.turn <= number <= past.number)
        or (past.delivery is :refused and past.number == number))
  }
}

spec fn had_time(last: Try, next: Try, wait: Duration) -> Bool {
  if last.missed == next.missed and last.number != next.number and last.delivery is :accepted(at) {
    next.made_at >= at + wait
  } else {
    true
  }
}

spec fn owes_only(progress: Progress, contacts: [Size]) -> Bool {
  (every contact in progress.notices.awaiting_taken { contacts.has(contact) })
    and every contact in progress.notices.uncleared { contacts.has(contact) }
}

spec fn has_valid_sign_off(progress: Progress, trip: Trip) -> Bool {
  progress.signed_off_at is none
    or (trip.sign_off is not none and progress.signed_off_at == progress.last_written)
}

// The state may be out of date, but all that it records did happen.
spec fn is_faithful(history: History, state: State) -> Bool {
  if any missed in state.ended { is_open(state.progress, missed) } { return false }

  Alarm { missed, turn } = state.progress.alarm else return true
  is_sound(state.progress, history.trip)
    and not state.ended.has(missed)
    and (every earlier in 0..turn.number { has_had_turn(history.tries, missed, earlier) })
    and match turn.stage {
      :sending(count) => count <= failures(history.tries, missed, turn.number)
        and (turn.ahead == 0 or count >= 10)
        and may_try(history.tries, history.trip, missed, turn.number, turn.number + turn.ahead)
      :waiting(_) => turn.ahead == 0 and has_had_turn(history.tries, missed, turn.number)
    }
}

// The state is behind none of the tries.
spec fn is_current(history: History, state: State) -> Bool {
  keeps_time(history, state.progress) and every past in history.tries {
    state.ended.has(past.missed)
      or (state.progress.alarm is some(alarm)
        and alarm.missed == past.missed
        and past.turn <= alarm.turn.number)
  }
}

// If the last try was accepted, its wait is counted from then, or is already over, or that same
// alert is the next to be tried.
spec fn keeps_time(history: History, progress: Progress) -> Bool {
  Alarm { missed, turn } = progress.alarm else return true
  last = history.tries.last() else return true
  :accepted(at) = last.delivery else return true
  if last.missed != missed or history.was_clock_set_back { return true }

  at <= history.latest and match turn.stage {
    _ if last.number < turn.number => history.latest >= at + history.wait
    :waiting(since) => last.number == turn.number and since == at
    :sending(_) => last.number == turn.number + turn.ahead
  }
}
