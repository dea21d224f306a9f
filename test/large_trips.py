#!/usr/bin/env python3
# Runs the built worker, $PROGRAM, on two devices that each have over 17 MB of old messages. One
# hiker has checked in. The other is overdue, and only the last of her many contacts can be alerted.
import http.server
import json
import os
import subprocess
import threading
import time
import urllib.parse

PROGRAM, PORT = os.environ["PROGRAM"], int(os.environ["PORT"])
CONTACTS = int(os.environ.get("CONTACTS", 1000))


def message(time):
    return {"written_at": time, "received_at": time}


history = [message("2019-10-08T07:15:00.000Z")] * 220_000 + [message("2020-03-01T06:00:00.000Z")]
inboxes = {"silent": history, "safe": history + [message("2020-03-01T12:10:00.000Z")]}
assert len(json.dumps(history)) > 17 << 20
tries = []
accepted = []


class Services(http.server.BaseHTTPRequestHandler):
    def do_GET(self):
        url = urllib.parse.urlparse(self.path)
        if url.path != "/messages":
            return self.reply(500, {})

        query = dict(urllib.parse.parse_qsl(url.query))
        after = query.get("written_after", "")
        self.reply(200, {"messages": [m for m in inboxes[query["device"]] if m["written_at"] > after]})

    def do_PUT(self):
        alert = json.loads(self.rfile.read(int(self.headers["content-length"])))
        tries.append(self.path)
        if alert["to"]["name"] != f"C{CONTACTS - 1}":
            return self.reply(500, {})

        accepted.append(alert["text"])
        self.reply(201, {"age_seconds": 0})

    def reply(self, status, value):
        body = json.dumps(value).encode()
        self.send_response(status)
        self.send_header("content-length", len(body))
        self.send_header("connection", "close")
        self.end_headers()
        self.wfile.write(body)

    def log_message(self, *_):
        pass


contacts = [{"name": f"C{i}", "address": f"sms:{i}"} for i in range(CONTACTS)]
times = {"starts": "2020-03-01T06:00:00Z", "checkpoints": ["2020-03-01T12:00:00Z"]}
for id in inboxes:
    with open("trip.json", "w") as file:
        json.dump({"id": id, "hiker": "Hana", "device": id, "contacts": contacts, **times}, file)
    subprocess.run([PROGRAM, "add", "trip.json"], check=True, stdout=subprocess.DEVNULL)

server = http.server.ThreadingHTTPServer(("127.0.0.1", PORT), Services)
threading.Thread(target=server.serve_forever, daemon=True).start()

url = f"http://127.0.0.1:{PORT}"
settings = {"MESSAGES_URL": url, "MESSAGES_TOKEN": "m", "ALERTS_URL": url, "ALERTS_TOKEN": "a"}
command = [PROGRAM, "watch", "--poll", "100ms"]
worker = subprocess.Popen(command, env={**os.environ, **settings}, stderr=open("worker.log", "w"))
try:
    deadline = time.monotonic() + 120
    while not (accepted and os.path.exists("data/ended/safe")):
        assert time.monotonic() < deadline, f"timed out after {len(tries)} tries"
        time.sleep(0.05)
    worker.terminate()
    assert worker.wait(15) == 0
finally:
    worker.kill()

numbers = [0] * 10 + list(range(CONTACTS))
assert tries == [f"/alarms/silent_1583064000000/alerts/{number}" for number in numbers], tries[:20]
assert "No message from them has been seen." in accepted[0], accepted
assert "can't be reached" not in accepted[0], accepted
