#!/usr/bin/env python3
# Runs the built worker on replies that are nearly as long as it takes. Two hikers have signed off.
# The third one's text only begins like the phrase.
from harness import Services, add_trip, ended_trips, message, read_log, serve, stop, wait_for, watching

PHRASE = "x" * 100
PADDING = " " * 15_000_000
WRITTEN = "2020-03-01T11:00:00Z"

inboxes = {
    "padded": [message(WRITTEN, text=PADDING + PHRASE.upper())],
    "repeated": [message(WRITTEN, text=PHRASE)] * 75_000,
    "hurt": [message(WRITTEN, text=PHRASE + PADDING + "but hurt")],
}
alerts = []


class LongReplies(Services):
    def messages(self, call):
        is_first = call.query["written_after"].startswith("2020-03-01T06")
        return 200, {"messages": inboxes[call.trip] if is_first else []}

    def alert(self, call):
        alerts.append((call.path, call.body["text"]))
        return 201, {"age_seconds": 0}

    notice = alert  # None is owed, so one would show among the alerts.


serve(LongReplies(), keep_alive=False)
for id in inboxes:
    add_trip(id, ["Ann"], starts="2020-03-01T06:00:00Z", sign_off=PHRASE)

with watching("--poll 100ms") as worker:
    wait_for("an alert and two ends", lambda: alerts and {"padded", "repeated"} <= ended_trips(), 60)
    stop(worker)

assert [path for path, _ in alerts] == ["/alarms/hurt_1583064000000/alerts/0"], alerts
assert "last message was written at 11:00" in alerts[0][1], alerts
assert read_log().count("signed off") == 2
