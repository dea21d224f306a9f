# Overdue Hiker Escalator
A worker that watches hikers' check-in deadlines. When a checkpoint and its grace period pass in
silence, it alerts the trip's contacts in turn until one acknowledges. Satellite messages are judged
by when they were written, and not by when they arrive.

## Running it
Build it with `stet release -o out/escalator`, and describe a trip in a file such as ridge.json:

```json
{
  "id": "ridge",
  "hiker": "Hana Novak",
  "device": "sat-4471",
  "checkpoints": ["2027-07-10T12:00:00+02:00", "2027-07-10T18:00:00+02:00"],
  "grace_minutes": 30,
  "contacts": [
    {"name": "Ann", "address": "sms:+15550100"},
    {"name": "Bo", "address": "mailto:bo@example.com"}
  ]
}
```

```sh
export MESSAGES_URL=https://messages.example MESSAGES_TOKEN=placeholder
export ALERTS_URL=https://alerts.example ALERTS_TOKEN=placeholder

out/escalator add ridge.json  # works whether or not the worker is running
out/escalator watch &         # runs until it's stopped, and logs to standard error
out/escalator end ridge       # only if plans change: a finished trip ends by itself
```

Everything is kept in ./data, or in the folder that `--data` names. The worker can be stopped or
killed at any time, so run it under a service manager that restarts it.

**Hikers have to write after each checkpoint's time,** and within its grace period.

| What | Default | Set by |
|-|-|-|
| The grace period | 30 minutes | `grace_minutes` |
| Each contact's time to answer | 15 minutes | `watch --wait 15m` |
| The pause between a trip's rounds of checking and retrying | 30 seconds | `watch --poll 30s` |
| A call's time limit | 10 seconds, and 3 attempts in a round | |

If nobody answers, it starts again from the first contact, and never gives up. NOTES.md has the
smaller rules.

## The two services
Both take `Authorization: Bearer TOKEN`, and use JSON with RFC 3339 times. src/scene.tests fakes them.

**Messages**
- `GET /messages?device=D&written_after=T` lists all of that device's messages that were written
  after T, or all of them if there's no T, in any order:
  `{"messages": [{"written_at": "…", "received_at": "…"}]}`. The first time is by the device's clock,
  and the second by the service's.

**Alerts.** An alarm is named by its trip and the missed checkpoint in Unix milliseconds, as in
`ridge_1815213600000`. Its alerts are numbered from 0.
- `PUT /alarms/ALARM/alerts/N` with `{"to": {"name": "…", "address": "…"}, "text": "…"}` sends an
  alert, unless that one has been sent already. It answers `{"age_seconds": 0}`, or for a repeat how
  long ago it was first accepted. A 422 means that the address can't be reached.
- `GET /alarms/ALARM` gives the first acknowledgment of any of its alerts, as
  `{"acknowledgment": {"by": "…", "at": "…"}}`. If there's none, or the alarm is unknown, it answers
  `{"acknowledgment": null}`.

## What's proved, and what's tested
These are proved of the rules that decide each round, for any trip, messages and time:
- If no alarm is under way, one is raised exactly when a checkpoint's grace period has passed with no
  message written after it, and no contact has answered for it.
- An alarm ends exactly when it's acknowledged, or there's a message written after every checkpoint
  that has come due. An older message never ends it, and nor does one dated after its own arrival.
- An acknowledgment never excuses a later checkpoint that the hiker still had time to meet.
- An alarm starts with the first contact and moves on one at a time: when their time to answer is
  over, or their alert is refused or has failed ten times.
- A trip only counts as finished when it has no alarm and every checkpoint is met or answered for.
- Progress reads back from its JSON exactly as it was.

The worker around those rules is only tested: fetching messages and acknowledgments, sending alerts,
telling an outage from a bad contact, timeouts and retries, keeping trips from holding each other up,
and keeping an escalation's place through a restart. The tests run it against the fake services with
lost replies, hangs, a full disk, kills and power cuts. A script runs the built program on 1,200
trips at once, and by hand it has run 10,000, in about 240 MB. Trip files are checked as they're read.
