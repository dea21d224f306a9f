# What the Python scripts here share: fake services on $PORT, trips, and the built worker, $PROGRAM.
# This has no #! line, so it isn't run as a test.
import asyncio
import contextlib
import dataclasses
import json
import os
import resource
import subprocess
import threading
import time
import urllib.parse

PROGRAM, PORT = os.environ["PROGRAM"], int(os.environ["PORT"])

# ## The services


@dataclasses.dataclass
class Call:
    kind: str  # "messages", "acknowledgment", "alert" or "notice"
    path: str
    query: dict
    body: dict
    trip: str  # Each trip's device has the trip's own id.
    name: str  # an alert's number, or a notice's name, such as "clear-0"


def parse_call(target, body):
    url = urllib.parse.urlparse(target)
    query = dict(urllib.parse.parse_qsl(url.query))
    match url.path.split("/")[1:]:
        case ["messages"]:
            kind, trip, name = "messages", query["device"], ""
        case ["alarms", alarm]:
            kind, trip, name = "acknowledgment", alarm.split("_")[0], ""
        case ["alarms", alarm, "alerts", name]:
            kind, trip = "alert", alarm.split("_")[0]
        case ["alarms", alarm, "notices", name]:
            kind, trip = "notice", alarm.split("_")[0]
        case _:
            raise ValueError(f"the services have no route for {target}")
    return Call(kind, url.path, query, json.loads(body or "{}"), trip, name)


class Services:
    """Both services, for a hiker who never writes and contacts who never answer.

    A script overrides the calls that it's about. Each returns a status and a body, which is sent as
    JSON unless it's bytes. It may return HANG instead.
    """

    def messages(self, call):
        return 200, {"messages": []}

    def acknowledgment(self, call):
        return 200, {"acknowledgment": None}

    def alert(self, call):
        return 200, {"age_seconds": 0}

    def notice(self, call):
        return 200, {}


HANG = object()


def serve(services, keep_alive=True, has_length=True, tls=None):
    """Answers calls on a thread of its own, until the script ends."""

    async def answer(reader, writer):
        head = (await reader.readuntil(b"\r\n\r\n")).decode().split("\r\n")
        headers = dict(line.lower().split(": ", 1) for line in head[1:] if line)
        method, target, _ = head[0].split()
        call = parse_call(target, await reader.readexactly(int(headers.get("content-length", 0))))
        assert method == ("PUT" if call.kind in ["alert", "notice"] else "GET"), head[0]

        reply = getattr(services, call.kind)(call)
        if reply is HANG:
            await asyncio.sleep(3600)
        status, value = reply
        body = value if isinstance(value, bytes) else json.dumps(value).encode()
        length = f"Content-Length: {len(body)}\r\n" if has_length else ""
        closing = "" if keep_alive else "Connection: close\r\n"
        writer.write(f"HTTP/1.1 {status} \r\n{length}{closing}\r\n".encode() + body)

    async def converse(reader, writer):
        with contextlib.suppress(asyncio.IncompleteReadError, ConnectionError):
            await answer(reader, writer)
            while keep_alive:
                await answer(reader, writer)
        if tls:
            writer.transport.abort()  # This sends no close_notify.
        else:
            writer.close()

    _, most_files = resource.getrlimit(resource.RLIMIT_NOFILE)
    resource.setrlimit(resource.RLIMIT_NOFILE, (most_files, most_files))
    loop = asyncio.new_event_loop()
    loop.run_until_complete(asyncio.start_server(converse, "127.0.0.1", PORT, backlog=4096, ssl=tls))
    threading.Thread(target=loop.run_forever, daemon=True).start()


def message(written_at, **fields):
    return {"written_at": written_at, "received_at": written_at, **fields}


# ## The program


def add_trip(id, contacts=("Ann", "Bo", "Cy"), options=(), **fields):
    """Adds a trip. Unless `fields` say otherwise, its one checkpoint is long past."""
    plan = {
        "id": id,
        "hiker": "Hana",
        "device": id,
        "checkpoints": ["2020-03-01T12:00:00Z"],
        "contacts": [{"name": name, "address": f"sms:{name}"} for name in contacts],
        **fields,
    }
    with open("trip.json", "w") as file:
        json.dump(plan, file)
    subprocess.run([PROGRAM, "add", "trip.json", *options], check=True, stdout=subprocess.DEVNULL)


@contextlib.contextmanager
def watching(options, max_files=None, stderr=None, certificate=None):
    """Runs a worker, and kills it afterward if it hasn't stopped. It logs to worker.log by default."""
    url = f"{'https' if certificate else 'http'}://127.0.0.1:{PORT}"
    settings = {"MESSAGES_URL": url, "MESSAGES_TOKEN": "m", "ALERTS_URL": url, "ALERTS_TOKEN": "a"}
    if certificate:
        settings["SSL_CERT_FILE"] = os.path.abspath(certificate)

    command = [PROGRAM, "watch", *options.split()]
    if max_files:
        command = ["sh", "-c", f'ulimit -n {max_files} && exec "$@"', "sh", *command]

    with open("worker.log", "a") as log:
        worker = subprocess.Popen(command, env={**os.environ, **settings}, stderr=stderr or log)
    try:
        yield worker
    finally:
        worker.kill()
        worker.wait()


def stop(worker):
    worker.terminate()
    assert worker.wait(15) == 0


def read_log():
    with open("worker.log") as log:
        return log.read()


def has_run_out_of_files():
    log = read_log()
    return "too many files" in log or "too_many" in log


def ended_trips():
    return set(os.listdir("data/ended"))


def wait_for(what, condition, seconds):
    started = time.monotonic()
    while not condition():
        is_in_time = time.monotonic() - started < seconds
        assert is_in_time, f"timed out before {what}, with the log {read_log()[:2000]}"
        time.sleep(0.05)
    print(f"{what}: {time.monotonic() - started:.1f} s")
