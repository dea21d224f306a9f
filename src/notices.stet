// Who has to be told how an alarm ended. A contact is known by their place in the trip's list.

pub type Topic = checked_in(written: Moment, text: Text)

// `alarm` is the checkpoint that raised the trip's latest alarm.
pub data Notice { alarm: Moment, topic: Topic }

pub data Notices {
  latest_alarm: Moment? = none,  // the checkpoint that raised it, which names every notice
  reached: List<Size> = [],      // whom that alarm has reached
  uncleared: List<Size> = [],    // whom any alarm has reached since their last all-clear
}

pub fn Notices.start_alarm(edit self, missed: Moment) {
  self = Notices { latest_alarm: missed, uncleared: @uncleared }
}

pub fn Notices.reach(edit self, contact: Size) {
  @reached.push_unique(contact)
  @uncleared.push_unique(contact)
}

// Returns the contacts who are owed a notice on this topic.
pub fn Notices.recipients(self, topic: Topic) -> [Size] {
  match topic {
    :checked_in(_, _) => @uncleared
  }
}

// Records that the service has accepted or refused these contacts' notices.
pub fn Notices.settle(edit self, topic: Topic, contacts: [Size]) {
  match topic {
    :checked_in(_, _) => @uncleared.retain(contact => not contacts.has(contact))
  }
}

pub fn Notices.is_any_owed(self) -> Bool { not @uncleared.is_empty() }
