// The worker. Each trip has a task of its own, so a slow call holds up only that trip.
part watcher/one_trip, watcher/rounds, watcher/alerting, watcher/notifying
part watcher/saving, watcher/call_limits, watcher/logging

import backoff
import error
import io
import queue
import semaphore
import tasks
import unix
import web
import ./alert_service { AlertService }
import ./escalation { Acknowledgment, Alarm, Change, Fetch, News, Progress }
import ./message_service { Inbox, MessageService }
import ./notices { Notice }
import ./pauses { Holds, Pause }
import ./store { Store }
import ./trips { Trip }
import ./turns { Delivery, Turn }

pub data Watcher {
  store: Store,
  messages: MessageService,
  alerts: AlertService,
  poll: Duration,  // the time between a trip's rounds
  wait: Duration,  // how long each contact has to answer
}

// The trips that have a task. If a task ends early, even by a panic, the next scan starts another.
shared port Roster = Watched { enter, leave }

type Watched { ids: Set<Text> = Set() }
unique type RosterEntry { id: Text } cleanup Roster.leave(id)

fn Watched.enter(edit self, id: Str) -> Bool { @ids.add(id) }
fn Watched.leave(edit self, id: Str) { @ids.swap_remove(id) }

// Watches every trip, including those that are added later, until it's canceled.
pub fn Watcher.run(self) {
  // Every alert comes from a round, so the claims on a round cover them all.
  claim never uses AlertService.send except [Watcher.deliver]
  claim never uses Watcher.deliver except [Watcher.try_contact]
  claim never uses Watcher.try_contact except [Watcher.alert]
  claim never uses Watcher.alert except [Watcher.run_round]

  // So does every notice.
  claim never uses AlertService.notify except [Watcher.tell]
  claim never uses Watcher.tell except [Watcher.notify]

  // Likewise, the claims on `watch` cover every end of a trip.
  claim never uses Store.end_as_safe
  claim never uses Store.end except [Watcher.mark_ended]
  claim never uses Watcher.mark_ended except [Watcher.watch]

  // No reply is turned down just because it ends by closing the connection.
  claim never uses Http.send except [web.Client.request]
  claim before web.Client.request(_, _, call) { call.allow_close_delimited or call.status_only }

  max_files = max_open_files()
  permits = max(max_files / 3, 1)
  with Roster = Watched {},
      MessageCalls = semaphore.Semaphore.new(permits),
      AlertCalls = semaphore.Semaphore.new(permits),
      NoticeCalls = semaphore.Semaphore.new((max_files / 8).clamp(1, max_notice_calls)),
      NoticePause = Pause(),
      Saves = semaphore.Semaphore.new(max_saves) {
    queue.Queue<Text>.new(64).feed_workers(
      max_tasks: tasks.unlimited,
      start => @scan(start),
      id => {
        _entry = RosterEntry { id }
        with NoticeHolds = Holds() {
          @watch(id) catch e { log(id, "NOT WATCHED, will try again: {e}") }
        }
      },
    ) catch queue.Unfinished(_) {}  // This only says that trips were still under way at the cancel.
  }
}

fn Watcher.scan(self, start: fn(take Text) -> Bool) {
  loop {
    ids = @store.active_ids() catch e {
      Log.line("can't look for new trips: {e}")
      []
    }

    for id in ids {
      if Roster.enter(id) and not start(id) { return }
    }

    if tasks.sleep(@poll) is not :woke { return }
  }
}

// This has a name of its own so that a claim can ask what it answered.
fn is_stopping() -> Bool { tasks.is_canceled() }
