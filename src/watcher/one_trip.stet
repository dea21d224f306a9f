// A trip's task, which runs its rounds until it ends.
part of watcher

// `on_disk` is the progress that was last saved or loaded.
type Tracked { trip: Trip, progress: Progress, on_disk: Progress }

fn Watcher.watch(self, id: Str) {
  // The first round begins from the progress that was loaded, and each other where the last ended.
  claim before Watcher.tend(_, given) {
    Store.trip(id: id) returned given.trip
      and if Watcher.tend called {
        last Watcher.tend(_, left) returned _ and given.progress == left.progress
      } else {
        any Watcher.load_progress(_, loaded_id) returned loaded {
          loaded_id == id and loaded?.upgraded(given.trip) == given.progress
        }
      }
  }

  // Whatever was on the disk, it begins by owing notices only to the trip's own contacts.
  claim before Watcher.tend(_, given) {
    notices = given.progress.notices
    Watcher.tend called or every contact: Size {
      contact < given.trip.contacts.size
        or not (notices.awaiting_taken.has(contact) or notices.uncleared.has(contact))
    }
  }

  claim never uses Watcher.run_round except [Watcher.tend]
  claim never uses Watcher.notify except [Watcher.tend]

  // The worker only ends a trip that's finished, going by when its last round began. A reply that
  // was asked for any earlier could leave out a message that had arrived in time.
  claim before Watcher.tend(_, _, began_at) { Clock.now returned began_at }
  claim before Watcher.mark_ended(_, ended) {
    ended == id
      and last Watcher.tend(_, left, began_at) returned fetch
      and left.progress.is_finished(left.trip, began_at, fetch)
  }

  if @was_ended(id) { return }  // It may have ended since the scan listed it.
  trip = @store.trip(id)
  progress = @load_progress(id, trip.contacts.size)?.upgraded(trip) else return
  var tracked = Tracked { trip, progress, on_disk: progress }
  log(id, "watching")
  while not @was_ended(id) {
    now = Clock.now()
    fetch = @tend(edit tracked, now)
    if tracked.progress.is_finished(trip, now, fetch) and @mark_ended(id) { break }
    if tasks.sleep(@poll) is not :woke { return }
  }

  log(id, "ended")
}

// Does all that's due in one round: first the news and alerts, and then the notices.
fn Watcher.tend(self, edit tracked: Tracked, began_at: Moment) -> Fetch {
  claim (result is :fetched) == (Watcher.run_round returned :fetched)

  // Each part starts from what the one before it left, and nothing else changes the progress.
  claim Watcher.run_round.calls.size <= 1 and Watcher.notify.calls.size == 1
  claim before Watcher.run_round(_, given) { given == old tracked }
  claim before Watcher.review_notices(_, given) {
    if Watcher.run_round called {
      last Watcher.run_round(_, left) returned _ and given == left
    } else {
      given == old tracked
    }
  }

  claim before Watcher.notify(_, given) {
    last Watcher.review_notices(_, left) returned _ and given.progress == left.progress
  }

  claim last Watcher.notify(_, left) returned _ and tracked == left
  claim tracked.trip == old tracked.trip

  // No round begins once the operator has said that the hiker is safe.
  claim before Watcher.run_round {
    Watcher.was_confirmed_safe(_, old tracked.trip.id) returned false
  }

  // What changed is saved, or at least tried, before anyone is told and before the next round.
  claim before Watcher.notify(_, given) {
    last Watcher.save(_, id, progress, on_disk) returned _
      and (id, progress, on_disk) == (given.trip.id, given.progress, given.on_disk)
  }

  awaits_news = tracked.progress.awaits_check_in(tracked.trip, began_at)
    and not @was_confirmed_safe(tracked.trip.id)
  fetch = if awaits_news { @run_round(edit tracked) } else { Fetch.not_fetched }

  @review_notices(edit tracked)
  @save(tracked.trip.id, tracked.progress, edit tracked.on_disk)
  @notify(edit tracked)
  fetch
}
