// The rules for one trip. Nothing here reads a clock, a file or the network.
import json { Json }
import ./trips { Trip }

// `written_at` is by the hiker's device, and `received_at` by the message service.
pub data Message is Json { written_at: Moment, received_at: Moment }

// What the services have just reported. A service that couldn't be reached reports nothing.
pub data News { messages: List<Message> = [] }

pub data Alarm { missed: Moment }  // This is the checkpoint that raised it.

// All that has to survive a restart.
pub data Progress {
  last_written: Moment? = none,  // when the hiker's newest message was written
  alarm: Alarm? = none,
}

pub type Change = raised(missed: Moment) | called_off

// A device whose clock is fast would otherwise meet checkpoints that are still to come.
pub fn Message.is_misdated(self) -> Bool { @written_at > @received_at }

fn Progress.hear(edit self, messages: [Message], now: Moment) {
  claim self == Progress { ..old self, last_written: @last_written }
  claim every time: Moment { @has_met(time) == wrote_after(old self, messages, now, time) }

  for at, message in messages {
    invariant every time: Moment {
      @has_met(time) == wrote_after(old self, messages[..at], now, time)
    }

    if message.is_misdated() or message.written_at > now { continue }
    if @last_written is some(newest) and newest >= message.written_at { continue }
    @last_written = message.written_at
  }
}

fn Progress.has_met(self, checkpoint: Moment) -> Bool {
  @last_written is some(written) and written > checkpoint
}

// The alarm's own checkpoint stays due even if the clock is set back.
fn Progress.has_checked_in(self, trip: Trip, alarm: Alarm, now: Moment) -> Bool {
  @has_met(alarm.missed) and trip.checkpoints.all(due => due > now or @has_met(due))
}

fn Progress.first_missed(self, trip: Trip, now: Moment) -> Moment? {
  trip.checkpoints.first_where(due => trip.deadline(due) <= now and not @has_met(due))
}

// Takes in the news, and makes the one change that's called for, if there is one.
pub fn Progress.advance(edit self, trip: Trip, news: News, now: Moment) -> Change? {
  // An alarm is raised when a checkpoint and its grace period have passed in silence, and only
  // then.
  claim if old @alarm is none {
    (@alarm is not none)
      == any due in trip.checkpoints { is_missed(old self, trip, news, now, due) }
  }

  // It's called off by a message from after every checkpoint that has come due, and by no other.
  claim if old @alarm is some(alarm) {
    (@alarm is none) == is_checked_in(old self, trip, news, now, alarm)
  }

  @hear(news.messages, now)
  alarm = @alarm else {
    missed = try @first_missed(trip, now)
    @alarm = Alarm { missed }
    return :raised(missed)
  }

  if not @has_checked_in(trip, alarm, now) { return none }
  @alarm = none
  :called_off
}

// ## The claims' terms, which share no code with the rules

spec fn wrote_after(was: Progress, messages: [Message], now: Moment, time: Moment) -> Bool {
  (was.last_written is some(written) and written > time) or any message in messages {
    time < message.written_at <= message.received_at and message.written_at <= now
  }
}

spec fn is_missed(was: Progress, trip: Trip, news: News, now: Moment, due: Moment) -> Bool {
  now >= due + 1m * trip.grace_minutes and not wrote_after(was, news.messages, now, due)
}

spec fn is_checked_in(was: Progress, trip: Trip, news: News, now: Moment, alarm: Alarm) -> Bool {
  wrote_after(was, news.messages, now, alarm.missed) and every due in trip.checkpoints {
    if due <= now { wrote_after(was, news.messages, now, due) }
  }
}
