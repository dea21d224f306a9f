#!/usr/bin/env python3
# Runs the built worker, $PROGRAM, on a trip that owes a long list of contacts an all-clear. At first
# those calls all hang, and there are far more of them than it has file descriptors.
import asyncio
import json
import os
import resource
import subprocess
import time

PROGRAM, PORT = os.environ["PROGRAM"], int(os.environ["PORT"])
CONTACTS = int(os.environ.get("CONTACTS", 1000))
DUE, WRITTEN = "2020-03-01T12:00:00.000Z", "2020-03-01T12:10:00.000Z"

hanging, alerted, notices = [], [], {}
has_recovered = False


async def respond(method, path, body):
    if path.startswith("/messages"):
        message = {"written_at": WRITTEN, "received_at": WRITTEN, "text": "é" * 1_000_000}
        return {"messages": [message] if "device=found" in path else []}

    if method == "GET":
        return {"acknowledgment": None}

    if "/alerts/" in path:
        alerted.append(path)
        return {"age_seconds": 0}

    if not has_recovered:
        hanging.append(path)
        await asyncio.sleep(3600)
    notices[path] = json.loads(body)["text"]
    return {}


async def serve(reader, writer):
    try:
        while True:
            head = (await reader.readuntil(b"\r\n\r\n")).decode().split("\r\n")
            headers = dict(line.lower().split(": ", 1) for line in head[1:] if line)
            body = await reader.readexactly(int(headers.get("content-length", 0)))
            reply = json.dumps(await respond(*head[0].split()[:2], body)).encode()
            writer.write(b"HTTP/1.1 200 OK\r\nContent-Length: %d\r\n\r\n%s" % (len(reply), reply))
    except (asyncio.IncompleteReadError, ConnectionError, asyncio.CancelledError):
        writer.close()


async def until(what, condition):
    started = time.monotonic()
    while not condition():
        assert time.monotonic() - started < 60, f"timed out before {what}"
        await asyncio.sleep(0.05)
    print(f"{what}: {time.monotonic() - started:.1f} s")


def add_trip(id, contact_count):
    contacts = [{"name": f"C{i}", "address": f"sms:{i}"} for i in range(contact_count)]
    with open("trip.json", "w") as file:
        json.dump({"id": id, "hiker": "Hana", "device": id, "checkpoints": [DUE], "contacts": contacts}, file)
    subprocess.run([PROGRAM, "add", "trip.json"], check=True, stdout=subprocess.DEVNULL)


def start_worker(max_files):
    url = f"http://127.0.0.1:{PORT}"
    settings = {"MESSAGES_URL": url, "MESSAGES_TOKEN": "m", "ALERTS_URL": url, "ALERTS_TOKEN": "a"}
    command = ["sh", "-c", f'ulimit -n {max_files} && exec "$@"', "sh", PROGRAM, "watch", "--poll", "200ms"]
    return subprocess.Popen(command, env={**os.environ, **settings}, stderr=open("worker.log", "a"))


async def test_hanging_notices_leave_room_for_alerts():
    worker = start_worker(max_files=256)
    try:
        await until("the first notices", lambda: len(hanging) >= 32)
        add_trip("silent", 1)
        await until("another trip's alert", lambda: alerted)
        worker.terminate()
        assert worker.wait(15) == 0
    finally:
        worker.kill()

    log = open("worker.log").read()
    assert "too many files" not in log and "too_many" not in log


async def test_everyone_is_told_after_a_restart():
    global has_recovered
    has_recovered = True
    worker = start_worker(max_files=1024)
    try:
        await until("the trip's end", lambda: os.path.exists("data/ended/found"))
    finally:
        worker.kill()

    assert set(notices) == {f"/alarms/found_1583064000000/notices/clear-{i}" for i in range(CONTACTS)}
    assert all(text.endswith(f'It says: "{"é" * 500}"') for text in notices.values())
    assert alerted == ["/alarms/silent_1583064000000/alerts/0"], alerted


async def main():
    _, most_files = resource.getrlimit(resource.RLIMIT_NOFILE)
    resource.setrlimit(resource.RLIMIT_NOFILE, (most_files, most_files))
    await asyncio.start_server(serve, "127.0.0.1", PORT, backlog=4096)

    # This is how a release that had no notices saved an alarm whose stand-ins were being tried.
    add_trip("found", CONTACTS)
    with open("data/progress/found.json", "w") as file:
        json.dump({"alarm": {"missed": DUE, "turn": {"number": 0, "stage": {"sending": 10}}}}, file)

    await test_hanging_notices_leave_room_for_alerts()
    await test_everyone_is_told_after_a_restart()


asyncio.run(main())
