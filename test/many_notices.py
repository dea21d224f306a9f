#!/usr/bin/env python3
# Runs the built worker on a trip that owes a long list of contacts an all-clear. At first those
# calls all hang, and there are far more of them than it has file descriptors.
import json
import os

from harness import (
    HANG, Services, add_trip, ended_trips, has_run_out_of_files, message, serve, stop, wait_for, watching,
)

CONTACTS = [f"C{i}" for i in range(int(os.environ.get("CONTACTS", 1000)))]

hanging, alerted, notices = [], [], {}


class HangingNotices(Services):
    has_recovered = False

    def messages(self, call):
        check_in = message("2020-03-01T12:10:00.000Z", text="é" * 1_000_000)
        return 200, {"messages": [check_in] if call.trip == "found" else []}

    def alert(self, call):
        alerted.append(call.path)
        return 200, {"age_seconds": 0}

    def notice(self, call):
        if not self.has_recovered:
            hanging.append(call.path)
            return HANG

        notices[call.path] = call.body["text"]
        return 200, {}


def test_hanging_notices_leave_room_for_alerts():
    with watching("--poll 200ms", max_files=256) as worker:
        wait_for("the first notices", lambda: len(hanging) >= 32, 60)
        add_trip("silent", ["Ann"])
        wait_for("another trip's alert", lambda: alerted, 60)
        stop(worker)

    assert not has_run_out_of_files()


def test_everyone_is_told_after_a_restart():
    services.has_recovered = True
    with watching("--poll 200ms", max_files=1024):
        wait_for("the trip's end", lambda: "found" in ended_trips(), 60)

    assert set(notices) == {f"/alarms/found_1583064000000/notices/clear-{i}" for i in range(len(CONTACTS))}
    assert all(text.endswith(f'It says: "{"é" * 500}"') for text in notices.values())
    assert alerted == ["/alarms/silent_1583064000000/alerts/0"], alerted


services = HangingNotices()
serve(services)
add_trip("found", CONTACTS)

# This is how a release that had no notices saved an alarm whose stand-ins were being tried.
with open("data/progress/found.json", "w") as file:
    turn = {"number": 0, "stage": {"sending": 10}}
    json.dump({"alarm": {"missed": "2020-03-01T12:00:00.000Z", "turn": turn}}, file)

test_hanging_notices_leave_room_for_alerts()
test_everyone_is_told_after_a_restart()
