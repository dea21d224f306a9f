#!/usr/bin/env python3
# Runs the built worker, $PROGRAM, against an HTTPS service that gives no Content-Length, and closes
# each connection without close_notify. A scene's fakes can't do that.
import http.server
import json
import os
import ssl
import subprocess
import threading
import time

PROGRAM, PORT = os.environ["PROGRAM"], int(os.environ["PORT"])
WAIT = 2

# Each trip's alerts get this status and body.
receipts = {
    "whole": (200, b'{"age_seconds": 0}'),
    "cut": (200, b'{"age_seconds"'),
    "ageless": (200, b"{}"),
    "refused": (422, b"{}"),
    "limited": (429, b"{}"),
}
tries = {id: [] for id in receipts}


class Services(http.server.BaseHTTPRequestHandler):
    def do_GET(self):
        self.reply(200, b'{"messages": [], "acknowledgment": null}')

    def do_PUT(self):
        self.rfile.read(int(self.headers["content-length"]))
        _, _, alarm, _, number = self.path.split("/")
        id = alarm.split("_")[0]
        tries[id].append((int(number), time.monotonic()))
        self.reply(*receipts[id])

    def reply(self, status, body):
        self.send_response(status)
        self.end_headers()
        self.wfile.write(body)

    def log_message(self, *_):
        pass


def start_services():
    subprocess.run(
        "openssl req -x509 -newkey ec -pkeyopt ec_paramgen_curve:P-256 -nodes -days 2 -subj /CN=fake"
        " -addext subjectAltName=IP:127.0.0.1 -addext basicConstraints=critical,CA:FALSE"
        " -keyout key.pem -out cert.pem".split(),
        check=True,
        capture_output=True,
    )
    context = ssl.SSLContext(ssl.PROTOCOL_TLS_SERVER)
    context.load_cert_chain("cert.pem", "key.pem")
    Server = type("Server", (http.server.ThreadingHTTPServer,), {"request_queue_size": 256})
    server = Server(("127.0.0.1", PORT), Services)
    server.socket = context.wrap_socket(server.socket, server_side=True, do_handshake_on_connect=False)
    threading.Thread(target=server.serve_forever, daemon=True).start()


def add_trip(id):
    contacts = [{"name": name, "address": f"sms:{name}"} for name in ["Ann", "Bo", "Cy"]]
    plan = {"id": id, "hiker": "Hana", "device": id, "checkpoints": ["2020-03-01T12:00:00Z"], "contacts": contacts}
    with open("trip.json", "w") as file:
        json.dump(plan, file)
    subprocess.run([PROGRAM, "add", "trip.json"], check=True, stdout=subprocess.DEVNULL)


def watch_until(condition):
    url = f"https://127.0.0.1:{PORT}"
    settings = {"MESSAGES_URL": url, "MESSAGES_TOKEN": "m", "ALERTS_URL": url, "ALERTS_TOKEN": "a"}
    env = {**os.environ, **settings, "SSL_CERT_FILE": os.path.abspath("cert.pem")}
    command = [PROGRAM, "watch", "--poll", "200ms", "--wait", f"{WAIT}s"]
    worker = subprocess.Popen(command, env=env, stderr=open("worker.log", "w"))
    try:
        deadline = time.monotonic() + 60
        while not condition():
            assert time.monotonic() < deadline, f"timed out, with the log {open('worker.log').read()[:2000]}"
            time.sleep(0.05)
        worker.terminate()
        assert worker.wait(15) == 0
    finally:
        worker.kill()

    return open("worker.log").read()


start_services()
for id in receipts:
    add_trip(id)
log = watch_until(lambda: all(len(made) >= 4 for made in tries.values()))

numbers, times = zip(*tries["whole"][:3])
assert numbers == (0, 1, 2), numbers
assert times[1] - times[0] >= WAIT and times[2] - times[1] >= WAIT, times
assert "trip whole: can't" not in log

for id in ["cut", "ageless"]:
    assert [number for number, _ in tries[id][:3]] == [0, 0, 0], id
    assert f"trip {id}: can't alert Ann" in log and f"trip {id}: alerted" not in log

assert [number for number, _ in tries["refused"][:3]] == [0, 1, 2], tries["refused"]
assert "trip refused: can't" not in log and "pausing notices" in log
