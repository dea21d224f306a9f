// Sends the alert that the rules call for.
part of watcher

// Tries the alert that's owed, and then stand-ins for as long as the rules say to go on.
fn Watcher.alert(self, edit tracked: Tracked, fetch: Fetch) {
  require tracked.progress.owed_alert() is not none

  // It starts with the alert that's owed, and goes down the list one contact at a time, trying none
  // twice. Each try starts from where the last one left the progress.
  claim before Watcher.try_contact(_, given, given_fetch) {
    given_fetch == fetch
      and if Watcher.try_contact called {
        last Watcher.try_contact(_, left) returned true and given == left
      } else {
        given == old tracked
      }
  }

  claim Watcher.try_contact.calls.size <= old tracked.trip.contacts.size

  // It doesn't give up while a stand-in is called for, and nothing else changes the progress.
  claim last Watcher.try_contact(_, left) returned false and tracked == left

  owed = tracked.progress.alarm else panic("no alert is owed")
  loop {
    invariant tracked.progress.alarm is some(alarm)
      and Watcher.try_contact.calls.size <= min(alarm.turn.ahead, tracked.trip.contacts.size - 1)

    if not @try_contact(edit tracked, fetch) { break }
  }

  alarm = tracked.progress.alarm else panic("no try ends an alarm")
  log_passed_over(tracked.trip, owed.turn, alarm.turn)
}

// Tries the alert that's owed, and returns whether to go on to a stand-in.
fn Watcher.try_contact(self, edit tracked: Tracked, fetch: Fetch) -> Bool {
  require tracked.progress.owed_alert() is not none

  // It makes one try, at that alert, once it has tried to save what a stop during it would leave.
  claim Watcher.deliver.calls.size == 1
  claim before Watcher.deliver(_, trip, alarm, alert) {
    trip == old tracked.trip
      and alarm == old tracked.progress.alarm
      and alert == alert_service.compose(trip, old tracked.progress, alarm, fetch)
      and any Watcher.save(_, id, progress) returned _ {
        id == trip.id and progress == (old tracked.progress).recorded(trip, :interrupted)
      }
  }

  // The progress changes by how the try ended, and by nothing else.
  claim tracked.trip == old tracked.trip
  claim last Watcher.deliver returned delivery
    and tracked.progress == (old tracked.progress).recorded(tracked.trip, delivery)
    and result == needs_stand_in(old tracked.progress, tracked.trip, delivery)

  // Save before anyone is alerted. If a crash forgot the alarm, a message that's too old to call it
  // off could still keep it from being raised again. If it forgot a stand-in, someone else could be
  // alerted in their time. And if it forgot that this contact may be reached, they'd get no notice.
  trip = tracked.trip
  var if_stopped = copy tracked.progress
  _ = if_stopped.record(trip, :interrupted)
  @save(trip.id, if_stopped, edit tracked.on_disk)

  alarm = tracked.progress.alarm else panic("no alert is owed")
  alert = alert_service.compose(trip, tracked.progress, alarm, fetch)
  tracked.progress.record(trip, @deliver(trip, alarm, alert))
}

// There's a contact left to try. The turn's alert had already failed in ten rounds and this try
// failed too, or it was at a stand-in whose address was refused.
spec fn needs_stand_in(was: Progress, trip: Trip, delivery: Delivery) -> Bool {
  was.alarm is some(owed)
    and owed.turn.ahead + 1 < trip.contacts.size
    and owed.turn.stage is :sending(failures)
    and ((delivery is :failed and failures >= 10) or (delivery is :refused and owed.turn.ahead > 0))
}

fn Watcher.deliver(self, trip: Trip, alarm: Alarm, alert: alert_service.AddressedText) -> Delivery {
  // The service is asked just once, unless the worker is stopped while this waits in line.
  claim AlertService.send.calls.size <= 1
  claim AlertService.send called or semaphore.with_permit failed _
  claim before AlertService.send(_, sent_trip, sent_alarm, sent) {
    sent_trip == trip and sent_alarm == alarm and sent == alert
  }

  // A contact only counts as alerted, or as out of reach, on the service's word.
  claim (result is :accepted(_)) == (AlertService.send returned :accepted(_))
  claim (result is :refused) == (AlertService.send returned :refused)

  // Any other try counts as failed, unless the worker is stopping.
  claim if result is :interrupted { is_stopping returned true }

  // A 429 pauses the notices, and nothing else does.
  claim (Watcher.pause_notices called) == any AlertService.send failed e { e.code == "429" }

  // Their time to answer runs from when the service says that it accepted the alert, or from now if
  // that's before the checkpoint. So no age can spend any of it before the checkpoint.
  claim after AlertService.send returned :accepted(age) {
    any Clock.now returned now {
      result == :accepted(if now - age >= alarm.missed { now - age } else { now })
    }
  }

  receipt = @call_alert_service(
    trip,
    "alert {alert.to.name}",
    queue_time: forever,
    call: () => @alerts.send(trip, alarm, alert),
  ) catch _ {
    return if is_stopping() { :interrupted } else { :failed }
  }

  :accepted(age) = receipt else return :refused
  log(trip.id, "alerted {alert.to.name}")

  // No alert can be older than its checkpoint, so such an age says nothing.
  now = Clock.now()
  :accepted(if now - age < alarm.missed { now } else { now - age })
}
