// What the worker keeps in the data folder, and what it does when the disk fails.
part of watcher

// Changes the disk, even if the worker is being stopped.
fn write(change: fn() fails error.Error | io.Error) {
  as_cleanup(() => semaphore.with_permit(Saves, change))
}

// ## Progress

// Damaged progress mustn't leave a hiker unwatched, so the trip starts over. The services remember
// its messages, alerts and acknowledgments, so it soon catches up.
// Returns none if the task is canceled.
fn Watcher.load_progress(self, id: Str, contact_count: Size) -> Progress? {
  claim if succeeds and result is some(progress) {
    progress.notices.has_only_known_contacts(contact_count)
  }

  claim if succeeds and result is some(progress) {
    Store.progress(id: id) returned progress
      or (Store.set_progress_aside(id: id) called and progress == Progress {})
  }

  backoff.retry_any_failure(() => @store.progress(id, contact_count), first_delay: 2s) catch e {
    if is_stopping() { return none }
    if e is io.Error(failure) and failure.reason is :too_many { fail failure }  // The file is fine.
    log(id, "starting over, since its progress can't be read: {e}")
    @store.set_progress_aside(id) catch failure { log(id, "can't set it aside: {failure}") }
    Progress {}
  }
}

// Saves the progress, unless it's what is `on_disk` already. A failing disk mustn't silence an
// alarm, so the trip goes on, and each round tries the save again.
fn Watcher.save(self, id: Str, progress: Progress, edit on_disk: Progress) {
  // The progress is saved unless the write fails, and only counts as saved if the store took it.
  claim before Store.save_progress(_, saved_id, saved) { saved_id == id and saved == progress }
  claim on_disk == if Store.save_progress returned _ { progress } else { old on_disk }
  claim on_disk == progress or write failed _

  if progress == on_disk { return }
  write(() => @store.save_progress(id, progress)) catch e {
    return log(id, "can't save its progress: {e}")
  }

  on_disk = progress
}

// ## How a trip has ended

// If there's no telling, it's safer to go on watching.
fn Watcher.was_ended(self, id: Str) -> Bool {
  @store.has_ended(id) catch e {
    log(id, "can't tell whether it was ended: {e}")
    false
  }
}

fn Watcher.was_confirmed_safe(self, id: Str) -> Bool {
  claim result == (Store.is_safe(_, id) returned true)

  @store.is_safe(id) catch e {
    log(id, "can't tell whether the hiker was confirmed safe: {e}")
    false
  }
}

// Returns whether it worked. If it didn't, the task has to stay and try again, since a new one
// would start from whatever progress was last saved, and might not know that the hiker had checked
// in.
fn Watcher.mark_ended(self, id: Str) -> Bool {
  claim before Store.end(_, ended) { ended == id }
  claim result == (Store.end returned _)

  write(() => @store.end(id)) catch e {
    log(id, "can't record that it has ended: {e}")
    return false
  }

  true
}
