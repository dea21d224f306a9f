#!/usr/bin/env python3
# Runs the built worker on many trips at once, over real sockets and on a real disk. Some trips'
# calls hang, and the worker is killed in the middle of every escalation. Then it's run again with so
# few file descriptors that the hanging calls could take them all.
import collections
import datetime
import os
import shutil
import time

from harness import (
    HANG, Services, add_trip, ended_trips, has_run_out_of_files, serve, stop, wait_for, watching,
)

TRIPS = int(os.environ.get("TRIPS", 1200))
KINDS = ["silent", "stale", "safe", "hanging"]
CONTACTS = ["Ann", "Bo", "Cy"]
TIMING = "--poll 1s --wait 3s"

now = datetime.datetime.now(datetime.timezone.utc)
ids = [f"{KINDS[i % 4]}-{i}" for i in range(TRIPS)]
overdue = [id for id in ids if id.startswith(("silent", "stale"))]
accepted = {}  # the time that each alert was first sent
alerted = collections.defaultdict(list)
acknowledged = set()
found = set()  # These hikers write, once their contacts have all heard who acknowledged.
notices = collections.defaultdict(set)


def ago(minutes):
    return (now - datetime.timedelta(minutes=minutes)).isoformat()


class CyAcknowledges(Services):
    def messages(self, call):
        kind = "safe" if call.trip in found else call.trip.split("-")[0]
        if kind == "hanging":
            return HANG

        written = {"silent": [], "stale": [ago(61)], "safe": [ago(59), ago(61)]}[kind]
        return 200, {"messages": [{"written_at": at, "received_at": ago(1)} for at in written]}

    def acknowledgment(self, call):
        answer = {"by": "Cy", "at": ago(0)} if call.trip in acknowledged else None
        return 200, {"acknowledgment": answer}

    def alert(self, call):
        if call.path not in accepted:
            accepted[call.path] = time.monotonic()
            alerted[call.trip].append(call.body["to"]["name"])
            if alerted[call.trip][-1] == "Cy":
                acknowledged.add(call.trip)
        return 200, {"age_seconds": int(time.monotonic() - accepted[call.path])}

    def notice(self, call):
        notices[call.trip].add(call.name)
        if len(notices[call.trip]) == len(CONTACTS):
            found.add(call.trip)
        return 200, {}


def has_every_first_alert():
    return all(alerted[id] for id in overdue)


def test_a_kill_loses_no_place():
    with watching(TIMING) as worker:
        wait_for("every first alert", has_every_first_alert, 120)
        worker.kill()

    answered = {id for id in ids if not id.startswith("hanging")}
    with watching(TIMING) as worker:
        wait_for("every trip's end", lambda: answered <= ended_trips(), 120)
        stop(worker)

    for id in answered:
        assert alerted[id] == (CONTACTS if id in overdue else []), (id, alerted[id])
        told = {f"{kind}-{place}" for kind in ["taken", "clear"] for place in range(len(alerted[id]))}
        assert notices[id] == told, (id, notices[id])


def test_hanging_calls_leave_room_for_alerts():
    shutil.rmtree("data/progress")
    shutil.rmtree("data/ended")
    for record in (accepted, alerted, acknowledged, found):
        record.clear()

    with watching(TIMING, max_files=256):
        wait_for("every first alert, with few descriptors", has_every_first_alert, 120)

    assert not has_run_out_of_files()


serve(CyAcknowledges())
for id in ids:
    add_trip(id, CONTACTS, checkpoints=[ago(60)])

test_a_kill_loses_no_place()
test_hanging_calls_leave_room_for_alerts()
