#!/usr/bin/env python3
# Runs the built worker, $PROGRAM, on replies that are nearly as long as it takes. Two hikers have
# signed off. The third one's text only begins like the phrase.
import http.server
import json
import os
import subprocess
import threading
import time
import urllib.parse

PROGRAM, PORT = os.environ["PROGRAM"], int(os.environ["PORT"])
PHRASE = "x" * 100
PADDING = " " * 15_000_000


def message(text):
    return {"written_at": "2020-03-01T11:00:00Z", "received_at": "2020-03-01T11:00:00Z", "text": text}


inboxes = {
    "padded": [message(PADDING + PHRASE.upper())],
    "repeated": [message(PHRASE)] * 75_000,
    "hurt": [message(PHRASE + PADDING + "but hurt")],
}
alerts = []


class Services(http.server.BaseHTTPRequestHandler):
    def do_GET(self):
        url = urllib.parse.urlparse(self.path)
        if url.path != "/messages":
            return self.reply(200, {"acknowledgment": None})

        query = dict(urllib.parse.parse_qsl(url.query))
        is_first = query["written_after"].startswith("2020-03-01T06")
        self.reply(200, {"messages": inboxes[query["device"]] if is_first else []})

    def do_PUT(self):
        alert = json.loads(self.rfile.read(int(self.headers["content-length"])))
        alerts.append((self.path, alert["text"]))
        self.reply(201, {"age_seconds": 0})

    def reply(self, status, value):
        body = json.dumps(value).encode()
        self.send_response(status)
        self.send_header("content-length", len(body))
        self.send_header("connection", "close")
        self.end_headers()
        self.wfile.write(body)

    def log_message(self, *_):
        pass


plan = {
    "hiker": "Hana",
    "starts": "2020-03-01T06:00:00Z",
    "checkpoints": ["2020-03-01T12:00:00Z"],
    "sign_off": PHRASE,
    "contacts": [{"name": "Ann", "address": "sms:1"}],
}
for id in inboxes:
    with open("trip.json", "w") as file:
        json.dump({"id": id, "device": id, **plan}, file)
    subprocess.run([PROGRAM, "add", "trip.json"], check=True, stdout=subprocess.DEVNULL)

server = http.server.ThreadingHTTPServer(("127.0.0.1", PORT), Services)
threading.Thread(target=server.serve_forever, daemon=True).start()

url = f"http://127.0.0.1:{PORT}"
settings = {"MESSAGES_URL": url, "MESSAGES_TOKEN": "m", "ALERTS_URL": url, "ALERTS_TOKEN": "a"}
command = [PROGRAM, "watch", "--poll", "100ms"]
worker = subprocess.Popen(command, env={**os.environ, **settings}, stderr=open("worker.log", "w"))
try:
    deadline = time.monotonic() + 60
    while not (alerts and all(os.path.exists(f"data/ended/{id}") for id in ["padded", "repeated"])):
        assert time.monotonic() < deadline, f"timed out, with the alerts {alerts}"
        time.sleep(0.05)
    worker.terminate()
    assert worker.wait(15) == 0
finally:
    worker.kill()

assert [path for path, _ in alerts] == ["/alarms/hurt_1583064000000/alerts/0"], alerts
assert "last message was written at 11:00" in alerts[0][1], alerts
assert open("worker.log").read().count("signed off") == 2
