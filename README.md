# Overdue Hiker Escalator
When a hiker misses a promised check-in, somebody at home needs to know. This program watches the
check-in times, or *checkpoints*, of many trips at once. When a checkpoint and its grace period pass
in silence, it alerts the trip's contacts in turn until one acknowledges, and later tells them how it
ended. Satellite messages can arrive late, so it judges each one by when it was written.

It's a command, `escalator`, for whoever keeps watch over the hikers, who is called the *operator*
here. It calls two web services that you provide: one has the hikers' messages, and the other sends
the alerts.

## Try it
You need Stet and Python 3, and nothing leaves your machine. In example/ridge.json, Hana was due to
check in long ago, and her contacts are Ann and Bo. example/services.py plays both services, and
prints whatever it's asked to send.

Build the program in the project's folder:

```sh
stet build -o out/escalator
```

Then run these commands, which take about ten seconds. They give each contact five seconds to answer.

```sh
python3 example/services.py 8040 & services=$!
export MESSAGES_URL=http://127.0.0.1:8040 MESSAGES_TOKEN=demo
export ALERTS_URL=http://127.0.0.1:8040 ALERTS_TOKEN=demo
sleep 1

rm -rf out/demo
out/escalator add example/ridge.json --data out/demo
out/escalator watch --poll 200ms --wait 5s --data out/demo 2> out/demo/log & worker=$!
until grep -qs 'alerted Bo' out/demo/log; do sleep 1; done

out/escalator end ridge --safe --data out/demo
until grep -qs 'ridge: ended' out/demo/log; do sleep 1; done
kill $worker $services
```

Ann is alerted at once. She doesn't answer, so Bo is next. Then you report that Hana has turned up,
and both of them are told. The last three lines may come in any order.

```text
Added ridge. Its first check-in is due at 2026-07-10T10:00:00.000Z.
To Ann: Hana Novak is overdue on the trip ridge, and was due to check in at 10:00 UTC on 2026-07-10. No message from them has been seen. Please acknowledge this alert if you're acting on it.
To Bo: Hana Novak is overdue on the trip ridge, and was due to check in at 10:00 UTC on 2026-07-10. No message from them has been seen. Please acknowledge this alert if you're acting on it.
Ended ridge. Anyone who was alerted will be told that the hiker is safe.
To Ann: Hana Novak is confirmed safe, and the trip ridge has ended.
To Bo: Hana Novak is confirmed safe, and the trip ridge has ended.
```

The worker's own account of it is in out/demo/log.

## Watching real trips
Build it with `stet release -o out/escalator`, which also runs the proofs and the tests, and ship the
whole of out/. Point the four variables above at your own [services](#the-two-services), and read the
[limits](#limits) before anyone relies on it.

| Command | What it does |
|-|-|
| `escalator add FILE` | It adds a trip, whether or not the worker is running. |
| `escalator watch` | It runs the *worker*, which watches every trip until it's stopped, and logs to standard error. |
| `escalator end ID --safe` | It ends the trip of a hiker who has turned up, and those who were alerted are told. |
| `escalator end ID` | It ends a trip and tells nobody, even if they're owed a notice. |

A trip's file is JSON, like example/ridge.json. It has these fields, and its times are in RFC 3339.

| Field | What it holds |
|-|-|
| `id` | The trip's name has 1 to 100 lower-case letters, digits or hyphens. |
| `hiker` | This is the name that alerts give. |
| `device` | The message service knows the hiker's satellite messenger by this. |
| `checkpoints` | These are the times when the hiker must check in, earliest first. |
| `contacts` | Each has a `name` and an `address`, and they're alerted in this order. |
| `grace_minutes` | This is how long to wait after each checkpoint. It's 30 if you leave it out. |
| `starts` | This is optional. Messages from up to this time are someone else's. |
| `sign_off` | This is optional. It's the phrase with which the hiker can finish early. |

A trip can't be changed, and its id can't be reused. To change plans, add a new trip and end the old
one. Everything is kept in ./data, or in the folder that `--data` names. The worker can be stopped or
killed at any time, so run it under a service manager that always restarts it.

The worker gives each trip regular *rounds*, in which it asks for news and sends what's due.

| What | Default | Set by |
|-|-|-|
| Each contact's time to answer | 15 minutes | `watch --wait 15m` |
| The *poll*, which is the time between a trip's rounds | 30 seconds | `watch --poll 30s` |
| A call's time limit | 10 seconds, and 3 attempts in a round, or 1 for a notice | |

## How it decides

### Checking in
Hikers have to write after each checkpoint's time, and within its grace period. A message written at
11:59, or at 12:00 exactly, doesn't meet a 12:00 checkpoint. Once a checkpoint's time has come, only
a message from after it calls off an alarm, even one that was raised for an earlier checkpoint.

A device's clock may be up to two minutes fast. A message that's dated up to two minutes after the
service received it, two minutes included, counts as written when it was received. One that's dated
later is *misdated*, and meets no checkpoint.

Give a trip `starts` if its device has been used before. Only messages written after it are asked for
or quoted. It has to be earlier than the first checkpoint.

### Alerts
A missed checkpoint raises an *alarm*, which alerts the contacts one at a time. If nobody answers, it
starts again from the first contact, and never gives up. If messages can't be fetched, that counts as
silence, and the alert says so. If acknowledgments can't be fetched, the alerts go on.

If a contact's alert fails in ten rounds, each later round tries it first, and then tries the other
contacts as *stand-ins*: once each, down the list and round to the top. It stops at the first alert
that's accepted. It's then that contact's turn, and those tried before them are passed over. If none
is accepted, nobody loses their turn. A contact whose address is refused in their turn is passed over
at once. After a stop, the round resumes at the stand-in who was being tried.

### Notices
A *notice* tells a contact how an alarm ended. A contact is *reached* once an alert to them is tried
and not refused, since one that failed may have gone out. Only they get notices, of two kinds:
- `taken` goes to everyone whom an alarm reached, when it's acknowledged. It says by whom, and that
  it's not an all-clear. It's dropped if an all-clear can be tried first, or a new alarm is raised.
- `clear`, the all-clear, goes to everyone who has been reached since their last one. It waits until
  the hiker has written after every checkpoint that has come due and isn't canceled. It gives the
  newest message's time and the first 500 characters of its text, which may be bad news, with � for
  any that were garbled. After `end --safe`, it says instead that the hiker is confirmed safe, and the
  worker sends it now or when it's next started.

A notice that fails is tried again in every round, but notices give way to alerts. When an alert, or
a call for acknowledgments, fails with a 429, every trip's notices *pause* for the next two minutes.
A pause drops no notice, and pauses never keep one from being tried for over ten minutes.

### Signing off
Hikers who finish early can sign off, if their trip has a `sign_off`. That's a phrase of up to 100
characters, which is agreed beforehand. Tell them this:
- Send the phrase as a message by itself. The case of A to Z doesn't matter, and nor does white space
  at either end. `trip over` works, but `Trip over!` and `trip over by 6` are only check-ins.
- Make it your last message. If you write anything else, even "thanks", you may still be watched, so
  send the phrase again. Any text that's dated the same as the sign-off or later undoes it, whichever
  arrives first, and your checkpoints then hold again.
- Once the trip has ended, nothing reopens it. If you go back out, ask the operator for a new one.
- If your contacts are already being alerted when it arrives, it only stops that if you wrote it
  after your latest checkpoint. If it may have been held up, send it again.

A sign-off cancels the checkpoints from the time that it was written, even if it's heard later, and
is a check-in like any other. The worker may only notice it at the next checkpoint. It then logs
`signed off`, and waits out that checkpoint's grace period, in case another message is on its way.
After that, the trip can end in a round that has fetched its messages. If they can't be fetched, it
raises no alarm and keeps trying, until 72 hours after the last checkpoint.

### The end of a trip
A trip ends by itself once every checkpoint is met or a contact has answered for it, or a sign-off has
stood as above, so long as no alarm is under way and no notice is owed.

From 72 hours after the last checkpoint, messages aren't fetched, and an all-clear that's still
waiting for one is dropped and logged. That doesn't apply while an alarm is under way, or a
checkpoint could still raise one.

NOTES.md has the rules that must always hold, and the smaller ones.

## Limits

### Running the worker
- Nothing warns anyone if the worker is down, so watching it is your job. A trip whose plan can't be
  read is only logged, as NOT WATCHED, at every poll.
- A wrong `ALERTS_TOKEN` only shows once a hiker is overdue, since that service isn't called before
  then. Every alert then fails, which is only logged.
- A hangup (SIGHUP) stops the worker with exit code 0, and logs nothing, unless it's run under `nohup`.
  A service manager that only restarts it after a failure would leave it down.
- If you delete a trip's plan by hand and add it again, `add` succeeds, but a running worker goes on
  by the old plan, so a new checkpoint raises no alarm.
- The data folder has to be on a disk that doesn't hang, as a dead network mount does. Every alert
  would wait for it, and nothing would be logged.
- The worker needs more than three file descriptors for each trip. Each service's calls may take a
  third of them, and if that many are hanging, other trips wait in line. Their alerts go out late,
  and after 30 s without their messages they count as silent, which can raise a false alarm. Notices
  have a line of their own, with an eighth of the descriptors or 1,000, whichever is less.
- You can't go back to a release that had no notices. It takes the progress that this one saves for
  damaged, and goes on watching a trip that `end --safe` ended, unless its all-clears have gone out.
  One that had no sign-offs can't read a trip with a `sign_off`, and so doesn't watch it.

### The services
- A reply that isn't valid JSON hides all of its messages, even if the fault is one raw tab in an old
  text. The hiker then counts as silent, and the alert says that the service can't be reached.
- An acknowledgment with a null `by` or a garbled `at` never stops the alerts.
- A rate limit that alerts share with notices can delay an alert by over a minute, since a pause only
  begins once a call has failed.
- With a poll of over 90 seconds, a pause grows to the poll and 30 seconds. With a poll of ten minutes
  or more, no notice is ever held.
- An alert's age is believed if it's from after the checkpoint. So an alert service that always says
  1000 seconds takes away each contact's time to answer.

### Devices and sign-offs
- The next user's message can pass for the hiker's, and undo a sign-off or be quoted in an all-clear.
  So end a trip when its device comes back, with `--safe` if the hiker is.
- Without `starts`, an alert may quote the last user's message, and a history of over 16 MB can't be
  fetched, so the hiker counts as silent.
- A trip with no `starts` can only be signed off after its first checkpoint, since an earlier message
  may be the last user's. An earlier sign-off leads to a false alarm, and `add` doesn't warn of that.
- Nor does `add` warn of a phrase with � (U+FFFD) in it, which can never sign off.
- A new trip that keeps the last one's device, `starts` and phrase can be signed off by the last one's
  message, and nothing warns of it. So give a hiker who goes back out a new `starts`.
- A sign-off that's heard late leaves the alarm going, even if only the message service was down. The
  alerts don't mention it and may name a canceled checkpoint, and no all-clear follows an
  acknowledgment until the hiker writes again.
- A fast or misdated message can undo a sign-off by its own date. So one that's dated far ahead blocks
  later sign-offs, unless the service had received it by `starts`. The hiker then has to meet each
  checkpoint, or you have to end the trip.

### What contacts are told
- Bad news is easily lost, since any message is a check-in, and only an all-clear quotes one. Contacts
  never see `broken leg` if it's written just before a checkpoint, if it's a check-in that comes in
  time, if it arrives along with a newer message, or if it comes after their all-clear.
- Two messages from a fast clock that are received together count as a tie, so an all-clear may quote
  `all fine` and leave out the `broken leg` that followed it.
- If a hiker's messages are all misdated, the alert says that none has been seen. Only the log says
  that they were ignored.
- `end --safe` says that anyone who was alerted will be told, but a contact who has already had an
  all-clear gets nothing more, even if it quoted bad news.
- If an alarm is acknowledged over 72 hours after the last checkpoint, the trip ends as soon as its
  `taken` notices are sent. No all-clear follows, though a search may just have begun.
- An outage across the end of the 72 hours can lose an all-clear. If the worker or the message service
  is down then, a message that was written in time is never fetched. The log says that none has come,
  and once the trip has ended, `end --safe` is refused.
- If a trip's saved progress is damaged, the notices that it owed are lost.

## The two services
Both take `Authorization: Bearer TOKEN`, and use JSON with RFC 3339 times. src/scene.tests fakes them.
A reply may end by closing the connection, even over HTTPS, so long as its JSON is whole.

**Messages**
- `GET /messages?device=D&written_after=T` lists all of that device's messages that were written
  after T, or all of them if there's no T, in any order:
  `{"messages": [{"written_at": "…", "received_at": "…", "text": "…"}]}`. The first time is by the
  device's clock, and the second by the service's. The text is optional.

**Alerts.** An alarm is named by its trip and the missed checkpoint in Unix milliseconds, as in
`ridge_1815213600000`. Its alerts are numbered from 0, down the list and round again, so a contact
who's passed over leaves a gap.
- `PUT /alarms/ALARM/alerts/N` with `{"to": {"name": "…", "address": "…"}, "text": "…"}` sends an
  alert, unless that one has been sent already. It answers `{"age_seconds": 0}`, or for a repeat how
  long ago it was first accepted, which may have a fraction. If that's before the alarm's checkpoint,
  the contact's time starts now. A 422 means that the address can't be reached.
- `PUT /alarms/ALARM/notices/KIND-N`, with the same body, sends a notice, unless that one has been
  sent already. ALARM is the trip's latest alarm, and N the contact's place in the list, from 0. A 200
  accepts it, whatever its body, and a 422 drops it.
- `GET /alarms/ALARM` gives the first acknowledgment of any of its alerts, as
  `{"acknowledgment": {"by": "…", "at": "…"}}`. If there's none, or the alarm is unknown, it answers
  `{"acknowledgment": null}`.

## What's proved, and what's tested
In short, it's proved when an alarm is raised and ended, whose turn it is, and when a notice may be
tried. That the worker keeps time, and talks to the services and the disk correctly, is only tested.
`stet prove` checks the proofs, and `stet test --scripts` runs the tests.

Below, a checkpoint is *met* by a message that counts as written after it, and a trip's *progress* is
what the worker saves about it.

**The rules** are proved for any trip, messages and time. They're in src/escalation.stet and its parts
in src/escalation/, and in src/trips.stet, src/turns.stet, src/notices.stet and src/pauses.stet.

*Messages and sign-offs*
- A message counts as written at its date or its receipt, whichever is earlier. One that's dated over
  two minutes after its receipt meets no checkpoint, and makes no sign-off. What the service had
  received by a checkpoint's time never meets it.
- A text is the sign-off phrase exactly when it differs only by the case of A to Z and white space at
  either end, and has no U+FFFD. Nothing else cancels a checkpoint.
- The phrase signs off exactly when it's the newest message, it's from after `starts` (or the first
  checkpoint, if there's no `starts`), and nothing that's fetched with it undoes it. Another text
  does that, then or in a later fetch, if it's as new or newer. It also does if it's dated no earlier
  and was received after any `starts`.

In all these rules, "newest" goes by when a message counts as written. They're about one fetch at a
time, and rely on the service to list all that's asked for, even if it has listed it before. That a
hiker who writes again in time is still watched, across all of a trip's rounds, is only tested.

*Alarms*
- If no alarm is under way, one is raised exactly when a checkpoint's grace period has passed, and it
  isn't met, answered for by a contact, or canceled. It's raised for the earliest such checkpoint.
- Unless the operator ends the trip, an alarm ends exactly when it's acknowledged, or every checkpoint
  that has come due is met. An older message never ends it, even if it's a sign-off.
- An acknowledgment answers, for good, for every checkpoint whose grace period had ended by then. It
  never excuses a later one that the hiker still had time to meet.
- An alert names the earliest checkpoint that's neither met nor answered for. That one has come due,
  though it may be in its grace period, or canceled by a sign-off that was heard late.
- A message from at or before `starts` makes no difference to what an alert says.
- An alarm starts with the first contact. It moves on by one when their time to answer is over or
  their address is refused, and to a stand-in whose alert is accepted. Nothing else moves it. That
  an accepted or refused alert is passed on to this rule is only tested.

*Notices and endings*
- Trying an alert counts as reaching that contact, unless it's refused, and reaches nobody else. An
  alarm that was saved before there were notices has reached everyone up to its turn, or the whole
  list if stand-ins were being tried.
- Unless the hiker is confirmed safe, an all-clear may be tried exactly when the alarm is over and
  every checkpoint that has come due is met. A canceled checkpoint needn't be, unless it raised an
  alarm or was answered for. Until then, the only notice is `taken`, after an acknowledgment.
- An all-clear has the newest message's time and the first 500 characters of its text. In a tie, that
  may be either message.
- An all-clear that's owed only expires if it's still waiting for a message 72 hours after the last
  checkpoint, no alarm can come any more, and the hiker isn't confirmed safe.
- A trip only counts as finished when no all-clear is owed. Unless the hiker is confirmed safe, it
  also has no alarm, no `taken` is owed, and every checkpoint is met, answered for or canceled. If
  any is canceled, the first one's grace period was over when the round began, and either that round
  fetched the messages, or it's 72 hours after the last checkpoint.
- A pause lasts for two minutes, or for the poll and 30 s if that's longer. It holds a notice unless
  one more poll would make ten minutes since that notice was first held, with no try in between.
- Progress reads back from its JSON exactly as it was.

**A round** of the real worker, in src/watcher/, is proved, whatever the services and the disk do:
- Unless the worker is stopping, it asks for that trip's messages and acknowledgment, and applies the
  rules once to the answers. A call that fails, or waits too long in line, counts as no news.
- It asks for just the messages that are dated after both `starts` and the newest that it knows.
  While a sign-off stands, it asks for those from that very moment too.
- It tries contacts exactly when the rules call for an alert. It starts with the contact whose turn it
  is, or the stand-in at whom it was stopped. Before each try, it tries to save whom that's for. No
  other part of the worker sends alerts.
- It goes on down the list exactly when that alert has failed in ten rounds and fails again, whatever
  the other calls did. Unless the worker is stopping, it then tries each other contact once, until an
  alert is accepted.
- A contact only counts as alerted, or as refused, if the alert service said so. Their time to answer
  runs from when it says that it accepted the alert, or from now if that's before the checkpoint.
- A notice is only tried if the rules still allow it after its wait in line. An all-clear that's tried
  stays owed until the service accepts or refuses it. That each kind of notice goes to the contacts
  who are owed that kind is only tested.
- An alert or a call for acknowledgments pauses the notices exactly when it fails with a 429.
- It only takes a hiker to be safe if the data folder says so, and once it has read that, it begins
  no more rounds of news and alerts.
- It goes on from where the last round ended, or from the progress that was loaded. The worker only
  ends a trip that's finished.

Every call that the worker makes is proved to allow a reply that ends by closing the connection.
The compiler also checks that the running worker's code prints only through a queue.

**A whole escalation** is proved of a model (src/history.stet), which takes a round's steps with the
real rules, in any order and any number of times, with restarts anywhere.

*Even if saves fail or progress is damaged*
- Nobody is skipped. Before it's a contact's turn, each earlier one was alerted, or refused, or their
  alert failed and a stand-in's was then accepted.
- No alert is tried for an alarm that has ended, unless its end was lost: by a stop that came before
  it was saved, or by damage to the disk.
- Nobody is owed a notice unless an alert to them was tried.
- A trip with no `sign_off` never has a checkpoint canceled. On other trips, a sign-off only stands
  while it's the newest message in the progress.

*As long as the disk works, and the alert service drops repeats*
- Nobody is alerted twice for one turn. The escalation never goes back to an earlier turn, and only
  starts again once its alarm has ended.
- Each contact whose alert the service confirmed has all their time to answer, unless the clock is
  changed. If a stop comes before the confirmation is saved, that alert is the next to be tried, and
  if it then fails, it counts as any other failure does.
- Everyone who has been reached is owed an all-clear until the service accepts or refuses it, or it
  expires. NOTES.md has a case where it can arrive twice (rule 9).

The proofs stop there. That the worker takes the same steps as the model was only checked by reading
the two, and the model assumes that a restart finds what was last saved.

**The rest is only tested.** Only tests show that:
- Every trip gets its rounds, and on time, and calls time out and are retried.
- Every notice that's owed is tried in each round, outside a pause. A pause reaches every trip, and
  lets alerts through.
- Alerts and notices are worded rightly, and their times are spelled rightly.
- The requests to both services are right, and so is the reading of their replies. That includes each
  message's whole text, and how long ago an alert was accepted.
- The files in the data folder are right.
- No trip, notice or unread log holds the others up.

These are the main tests:
- The real worker runs against the fake services with lost replies, hangs, a failing disk, no file
  descriptors left, a panic in one trip, kills and power cuts. It's also restarted on a failing disk.
- src/timelines.tests draws starts, checkpoints, late messages, fast clocks, sign-offs, acknowledgments,
  outages and stops together, and compares every alert and notice with a plain model's, minute by
  minute.
- src/failing_alerts.tests draws failing alerts and restarts, and compares every try, round by round.
- src/rate_limits.tests draws rate limits, failing notices and polls, and bounds how long an alert or a
  notice waits.
- A script runs the built program on 1,200 trips at once. By hand it has run 10,000, in about 240 MB.
  Others run it with a log that nobody reads, with 1,000 contacts and 17 MB of old messages,
  with 1,000 notices that hang, with sign-offs in replies of 15 MB, and with HTTPS replies that have
  no length. By hand it has sent 20,000 all-clears in 5 s. Each stand-in takes a save, so a round
  tried 14,000 in 2 minutes.
- test/readme_example.py runs the example at the top of this page.

Trip files and saved progress are **checked at run time**, against their types, as they're read.
