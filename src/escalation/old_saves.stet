// Progress that earlier releases saved.
part of escalation

// Works out whom an alarm has reached, if it was saved by a release that had no notices.
pub fn Progress.upgraded(self, trip: Trip) -> Progress {
  claim result == Progress { ..self, notices: result.notices }
  claim if @alarm is some(alarm) and @notices.latest_alarm is none {
    result.notices.latest_alarm == alarm.missed
      and result.notices.awaiting_taken == result.notices.uncleared
      and every contact: Size {
        result.notices.awaiting_taken.has(contact)
          == (contact < trip.contacts.size
            and (contact <= alarm.turn.number or (alarm.turn.stage is :sending(n) and n >= 10)))
      }
  } else {
    result == self
  }

  Alarm { missed, turn } = @alarm else return self
  if @notices.latest_alarm is not none { return self }

  has_stand_ins = turn.stage is :sending(failures) and failures >= max_failures
  count = if has_stand_ins { trip.contacts.size } else { min(turn.number + 1, trip.contacts.size) }
  reached = List.filled_by(count, contact => Size(contact))
  Progress {
    ..self,
    notices: Notices { latest_alarm: missed, awaiting_taken: reached, uncleared: reached },
  }
}
