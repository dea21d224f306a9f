// Who has to be told how an alarm ended. A contact is known by their place in the trip's list.
import json { Json }

pub type Topic = taken(by: Text) | checked_in(written: Moment, text: Text) | safe

// `alarm` is the checkpoint that raised the trip's latest alarm.
pub data Notice { alarm: Moment, topic: Topic }

pub data Notices {
  latest_alarm: Moment? = none,  // the checkpoint that raised it, which names every notice
  // whom it has reached, less those who've had its `taken`
  awaiting_taken: List<Size> = [],
  taken_by: Text? = none,      // who acknowledged it, unless that's no longer to be told
  uncleared: List<Size> = [],  // whom any alarm has reached since their last all-clear
}

pub Notices is Json { awaiting_taken as "reached" }

pub fn Notices.start_alarm(edit self, missed: Moment) {
  self = Notices { latest_alarm: missed, uncleared: @uncleared }
}

pub fn Notices.reach(edit self, contact: Size) {
  @awaiting_taken.push_unique(contact)
  @uncleared.push_unique(contact)
}

// Returns the contacts who are owed a notice on this topic.
pub fn Notices.recipients(self, topic: Topic) -> [Size] {
  match topic {
    :taken(_) => @awaiting_taken
    :checked_in(_, _) | :safe => @uncleared
  }
}

// Records that the service has accepted or refused these contacts' notices.
pub fn Notices.settle(edit self, topic: Topic, contacts: [Size]) {
  // Nobody else's notice is dropped, and nor is a notice of the other kind.
  claim @latest_alarm == old @latest_alarm and @taken_by == old @taken_by
  claim every contact: Size {
    (is_taken, is_settled) = (topic is :taken(_), contacts.has(contact))
    @awaiting_taken.has(contact)
        == ((old @awaiting_taken).has(contact) and not (is_settled and is_taken))
      and @uncleared.has(contact)
        == ((old @uncleared).has(contact) and not (is_settled and not is_taken))
  }

  match topic {
    :taken(_) => @awaiting_taken.retain(contact => not contacts.has(contact))
    :checked_in(_, _) | :safe => @uncleared.retain(contact => not contacts.has(contact))
  }
}

pub fn Notices.has_only_known_contacts(self, contact_count: Size) -> Bool {
  @awaiting_taken.all(contact => contact < contact_count)
    and @uncleared.all(contact => contact < contact_count)
}

pub fn Notices.is_any_owed(self) -> Bool {
  not @uncleared.is_empty() or (@taken_by is not none and not @awaiting_taken.is_empty())
}
