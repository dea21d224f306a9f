// Notices share the alert service's rate limit with alerts, so they give way when it's reached.
import ./notices { Notice }

const pause_time = 2m
const max_hold_time = 10m

// How much later than the poll says an alert's next try may come, since news is fetched first.
const retry_margin = 30s

// The pause of every trip's notices.
pub type Pause { until: MonotonicTime }

pub fn Pause.new() -> Pause { Pause { until: MonotonicTime.distant_past() } }

pub fn Pause.is_on(self, now: MonotonicTime) -> Bool { now < @until }

// With a long poll, two minutes would be over before the alert is tried again, and notices could
// use up the limit ahead of every try. So the pause lasts until then.
pub fn Pause.start(edit self, now: MonotonicTime, poll: Duration) {
  claim every time: MonotonicTime {
    @is_on(time) == (time < now + 2m or (poll > 90s and time < now + (poll + 30s)))
  }

  @until = now + max(pause_time, poll + retry_margin)
}

// A notice is the same one for as long as the service would know it by the same name.
data Name { alarm: Moment, is_taken: Bool, contact: Size }

fn name_of(notice: Notice, contact: Size) -> Name {
  Name { alarm: notice.alarm, is_taken: notice.topic is :taken(_), contact }
}

// For each of one trip's notices that pauses have kept from being tried, when they first did.
pub type Holds { since: Map<Name, MonotonicTime> }

pub fn Holds.new() -> Holds { Holds { since: Map() } }

// Returns whether to try the notice now. If it's held, its next chance is `poll` from now.
pub fn Holds.admit_or_hold(
  edit self,
  notice: Notice,
  contact: Size,
  is_paused: Bool,
  now: MonotonicTime,
  poll: Duration,
) -> Bool {
  // It's held during a pause, unless that would keep it for ten minutes. Only a try of that very
  // notice starts the ten minutes over.
  claim {
    name = name_of(notice, contact)
    first_held = (old @since).get(name) else now
    result == (not is_paused or (now - first_held) + poll >= 10m)
      and @since.get(name) == if result { none } else { some(first_held) }
  }

  claim every other: Name {
    other == name_of(notice, contact) or @since.get(other) == (old @since).get(other)
  }

  name = name_of(notice, contact)
  held_for = now - @since.get_or_insert(name, now)
  if is_paused and held_for + poll < max_hold_time { return false }
  @since.swap_remove(name)
  true
}
