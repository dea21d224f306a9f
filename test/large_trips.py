#!/usr/bin/env python3
# Runs the built worker on two devices that each have over 17 MB of old messages. One hiker has
# checked in. The other is overdue, and only the last of her many contacts can be alerted.
import json
import os

from harness import Services, add_trip, ended_trips, message, serve, stop, wait_for, watching

CONTACTS = [f"C{i}" for i in range(int(os.environ.get("CONTACTS", 1000)))]

history = [message("2019-10-08T07:15:00.000Z")] * 220_000 + [message("2020-03-01T06:00:00.000Z")]
inboxes = {"silent": history, "safe": history + [message("2020-03-01T12:10:00.000Z")]}
assert len(json.dumps(history)) > 17 << 20
tries = []
accepted = []


class MostlyFailing(Services):
    def messages(self, call):
        after = call.query.get("written_after", "")
        return 200, {"messages": [m for m in inboxes[call.trip] if m["written_at"] > after]}

    def acknowledgment(self, call):
        return 500, {}

    def alert(self, call):
        tries.append(call.path)
        if call.body["to"]["name"] != CONTACTS[-1]:
            return 500, {}

        accepted.append(call.body["text"])
        return 201, {"age_seconds": 0}

    notice = alert  # None is owed, so one would show among the tries.


serve(MostlyFailing(), keep_alive=False)
for id in inboxes:
    add_trip(id, CONTACTS, starts="2020-03-01T06:00:00Z")

with watching("--poll 100ms") as worker:
    wait_for("an alert, and the other trip's end", lambda: accepted and "safe" in ended_trips(), 120)
    stop(worker)

# The first contact's alert fails in ten rounds, and the next round tries each contact once.
numbers = [0] * 10 + list(range(len(CONTACTS)))
assert tries == [f"/alarms/silent_1583064000000/alerts/{number}" for number in numbers], tries[:20]

# The old messages are neither quoted, nor too many to fetch.
assert "No message from them has been seen." in accepted[0], accepted
assert "can't be reached" not in accepted[0], accepted
