#!/usr/bin/env python3
# Runs the built worker, $PROGRAM, with its log in a pipe that's full, and that nobody is reading.
# A scene can't show this, since its standard error always has room.
import http.server
import json
import os
import subprocess
import threading
import time

PROGRAM, PORT = os.environ["PROGRAM"], int(os.environ["PORT"])
alerted = []


class Services(http.server.BaseHTTPRequestHandler):
    def do_GET(self):
        self.reply({"messages": []} if self.path.startswith("/messages") else {"acknowledgment": None})

    def do_PUT(self):
        alerted.append(json.loads(self.rfile.read(int(self.headers["content-length"])))["to"]["name"])
        self.reply({"age_seconds": 0})

    def reply(self, value):
        body = json.dumps(value).encode()
        self.send_response(200)
        self.send_header("content-length", len(body))
        self.end_headers()
        self.wfile.write(body)

    def log_message(self, *_):
        pass


def full_pipe():
    reader, writer = os.pipe()
    os.set_blocking(writer, False)
    try:
        while True:
            os.write(writer, b"\n" * 4096)
    except BlockingIOError:
        os.set_blocking(writer, True)
    return reader, writer


# Runs a worker until it has alerted Ann and then Bo, and calls `finish` with it and its unread log.
def escalate(folder, finish):
    alerted.clear()
    subprocess.run([PROGRAM, "add", "trip.json", "--data", folder], check=True, stdout=subprocess.DEVNULL)

    url = f"http://127.0.0.1:{PORT}"
    settings = {"MESSAGES_URL": url, "MESSAGES_TOKEN": "m", "ALERTS_URL": url, "ALERTS_TOKEN": "a"}
    command = [PROGRAM, "watch", "--data", folder, "--poll", "100ms", "--wait", "500ms"]
    reader, writer = full_pipe()
    worker = subprocess.Popen(command, env={**os.environ, **settings}, stderr=writer)
    os.close(writer)
    try:
        deadline = time.monotonic() + 30
        while alerted[:2] != ["Ann", "Bo"]:
            assert time.monotonic() < deadline, f"with the log stalled, it alerted only {alerted}"
            time.sleep(0.05)

        with open(reader) as log:
            finish(worker, log)
    finally:
        worker.kill()


def test_it_stops_though_nobody_reads(worker, _log):
    worker.terminate()
    assert worker.wait(15) == 0


def test_a_late_reader_gets_the_lines_in_order(worker, log):
    worker.terminate()
    lines = log.read().strip().split("\n")
    assert worker.wait(15) == 0
    assert lines[:4] == [
        "trip ridge: watching",
        "trip ridge: ALARM: no check-in for 2020-03-01T12:00:00.000Z",
        "trip ridge: alerted Ann",
        "trip ridge: nobody has answered, so moving on",
    ], lines


contacts = [{"name": name, "address": f"sms:{name}"} for name in ["Ann", "Bo"]]
trip = {"id": "ridge", "hiker": "Hana", "device": "sat-1", "checkpoints": ["2020-03-01T12:00:00Z"]}
with open("trip.json", "w") as file:
    json.dump({**trip, "contacts": contacts}, file)

server = http.server.ThreadingHTTPServer(("127.0.0.1", PORT), Services)
threading.Thread(target=server.serve_forever, daemon=True).start()
escalate("unread", test_it_stops_though_nobody_reads)
escalate("read-late", test_a_late_reader_gets_the_lines_in_order)
