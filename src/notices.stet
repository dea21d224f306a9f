// Who has to be told how an alarm ended. A contact is known by their place in the trip's list.

pub type Topic = taken(by: Text) | checked_in(written: Moment, text: Text) | safe

// `alarm` is the checkpoint that raised the trip's latest alarm.
pub data Notice { alarm: Moment, topic: Topic }

pub data Notices {
  latest_alarm: Moment? = none,  // the checkpoint that raised it, which names every notice
  reached: List<Size> = [],      // whom that alarm has reached, less those who've had its `taken`
  taken_by: Text? = none,        // who acknowledged it, unless that's no longer to be told
  uncleared: List<Size> = [],    // whom any alarm has reached since their last all-clear
}

pub fn Notices.start_alarm(edit self, missed: Moment) {
  self = Notices { latest_alarm: missed, uncleared: @uncleared }
}

pub fn Notices.reach(edit self, contact: Size) {
  @reached.push_unique(contact)
  @uncleared.push_unique(contact)
}

// Returns the contacts who are owed a notice on this topic.
pub fn Notices.recipients(self, topic: Topic) -> [Size] {
  match topic {
    :taken(_) => @reached
    :checked_in(_, _) | :safe => @uncleared
  }
}

// Records that the service has accepted or refused these contacts' notices.
pub fn Notices.settle(edit self, topic: Topic, contacts: [Size]) {
  // Nobody else's notice is dropped, and nor is a notice of the other kind.
  claim @latest_alarm == old @latest_alarm and @taken_by == old @taken_by
  claim every contact: Size {
    (is_taken, is_settled) = (topic is :taken(_), contacts.has(contact))
    @reached.has(contact) == ((old @reached).has(contact) and not (is_settled and is_taken))
      and @uncleared.has(contact)
        == ((old @uncleared).has(contact) and not (is_settled and not is_taken))
  }

  match topic {
    :taken(_) => @reached.retain(contact => not contacts.has(contact))
    :checked_in(_, _) | :safe => @uncleared.retain(contact => not contacts.has(contact))
  }
}

pub fn Notices.fit(self, contact_count: Size) -> Bool {
  @reached.all(contact => contact < contact_count)
    and @uncleared.all(contact => contact < contact_count)
}

pub fn Notices.is_any_owed(self) -> Bool {
  not @uncleared.is_empty() or (@taken_by is not none and not @reached.is_empty())
}
