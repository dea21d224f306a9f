#!/usr/bin/env python3
# Runs the built worker, $PROGRAM, on many trips at once, over real sockets and on a real disk. Some
# trips' calls hang, and the worker is killed in the middle of every escalation. Then it's run again
# with so few file descriptors that the hanging calls could take them all.
import asyncio
import collections
import datetime
import json
import os
import resource
import shutil
import subprocess
import time
import urllib.parse

TRIPS = int(os.environ.get("TRIPS", 1200))
KINDS = ["silent", "stale", "safe", "hanging"]
CONTACTS = ["Ann", "Bo", "Cy"]

now = datetime.datetime.now(datetime.timezone.utc)
ids = [f"{KINDS[i % 4]}-{i}" for i in range(TRIPS)]
overdue = [id for id in ids if id.startswith(("silent", "stale"))]
accepted = {}  # the time that each alert was first sent
alerted = collections.defaultdict(list)
acknowledged = set()
found = set()  # These hikers write, once their contacts have all heard who acknowledged.
notices = collections.defaultdict(set)


def ago(minutes):
    return (now - datetime.timedelta(minutes=minutes)).isoformat()


async def respond(method, target, body):
    url = urllib.parse.urlparse(target)
    if url.path == "/messages":
        id = urllib.parse.parse_qs(url.query)["device"][0]
        kind = "safe" if id in found else id.split("-")[0]
        if kind == "hanging":
            await asyncio.sleep(3600)
        written = {"silent": [], "stale": [ago(61)], "safe": [ago(59), ago(61)]}[kind]
        return {"messages": [{"written_at": at, "received_at": ago(1)} for at in written]}

    id = url.path.split("/")[2].split("_")[0]
    if method == "GET":
        return {"acknowledgment": {"by": "Cy", "at": ago(0)} if id in acknowledged else None}

    if "/notices/" in url.path:
        notices[id].add(url.path.split("/")[-1])
        if len(notices[id]) == len(CONTACTS):
            found.add(id)
        return {}

    if url.path not in accepted:
        accepted[url.path] = time.monotonic()
        alerted[id].append(json.loads(body)["to"]["name"])
        if alerted[id][-1] == "Cy":
            acknowledged.add(id)
    return {"age_seconds": int(time.monotonic() - accepted[url.path])}


async def serve(reader, writer):
    try:
        while True:
            head = (await reader.readuntil(b"\r\n\r\n")).decode().split("\r\n")
            headers = dict(line.lower().split(": ", 1) for line in head[1:] if line)
            body = await reader.readexactly(int(headers.get("content-length", 0)))
            reply = json.dumps(await respond(*head[0].split()[:2], body)).encode()
            writer.write(b"HTTP/1.1 200 OK\r\nContent-Length: %d\r\n\r\n%s" % (len(reply), reply))
    except (asyncio.IncompleteReadError, ConnectionError, asyncio.CancelledError):
        writer.close()


async def until(what, condition):
    started = time.monotonic()
    while not condition():
        assert time.monotonic() - started < 120, f"timed out before {what}"
        await asyncio.sleep(0.05)
    print(f"{what}: {time.monotonic() - started:.1f} s")


def add_trips():
    for id in ids:
        contacts = [{"name": name, "address": f"sms:{name}"} for name in CONTACTS]
        trip = {"id": id, "hiker": "Hana", "device": id, "checkpoints": [ago(60)], "contacts": contacts}
        with open("trip.json", "w") as file:
            json.dump(trip, file)
        subprocess.run([os.environ["PROGRAM"], "add", "trip.json"], check=True, stdout=subprocess.DEVNULL)


def start_worker(max_files=None):
    url = f"http://127.0.0.1:{os.environ['PORT']}"
    settings = {"MESSAGES_URL": url, "MESSAGES_TOKEN": "m", "ALERTS_URL": url, "ALERTS_TOKEN": "a"}
    command = [os.environ["PROGRAM"], "watch", "--poll", "1s", "--wait", "3s"]
    if max_files:
        command = ["sh", "-c", f'ulimit -n {max_files} && exec "$@"', "sh", *command]
    return subprocess.Popen(command, env={**os.environ, **settings}, stderr=open("worker.log", "a"))


async def test_a_kill_loses_no_place():
    worker = start_worker()
    try:
        await until("every first alert", lambda: all(alerted[id] for id in overdue))
        worker.kill()
        worker.wait()

        worker = start_worker()
        answered = {id for id in ids if not id.startswith("hanging")}
        await until("every trip's end", lambda: answered <= set(os.listdir("data/ended")))
        worker.terminate()
        assert worker.wait(15) == 0
    finally:
        worker.kill()

    for id in answered:
        assert alerted[id] == (CONTACTS if id in overdue else []), (id, alerted[id])
        told = {f"{kind}-{place}" for kind in ["taken", "clear"] for place in range(len(alerted[id]))}
        assert notices[id] == told, (id, notices[id])


async def test_hanging_calls_leave_room_for_alerts():
    shutil.rmtree("data/progress")
    shutil.rmtree("data/ended")
    for record in (accepted, alerted, acknowledged, found):
        record.clear()

    worker = start_worker(max_files=256)
    try:
        await until("every first alert, with few descriptors", lambda: all(alerted[id] for id in overdue))
    finally:
        worker.kill()

    log = open("worker.log").read()
    assert "too many files" not in log and "too_many" not in log


async def main():
    _, most_files = resource.getrlimit(resource.RLIMIT_NOFILE)
    resource.setrlimit(resource.RLIMIT_NOFILE, (most_files, most_files))
    await asyncio.start_server(serve, "127.0.0.1", int(os.environ["PORT"]), backlog=4096)
    add_trips()
    await test_a_kill_loses_no_place()
    await test_hanging_calls_leave_room_for_alerts()


asyncio.run(main())
