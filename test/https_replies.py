#!/usr/bin/env python3
# Runs the built worker against an HTTPS service that gives no Content-Length, and closes each
# connection without close_notify. A scene's fakes can't do that.
import ssl
import subprocess
import time

from harness import Services, add_trip, read_log, serve, stop, wait_for, watching

WAIT = 2

# Each trip's alerts get this status and body.
receipts = {
    "whole": (200, b'{"age_seconds": 0}'),
    "cut": (200, b'{"age_seconds"'),
    "ageless": (200, b"{}"),
    "refused": (422, b"{}"),
    "limited": (429, b"{}"),
}
tries = {id: [] for id in receipts}


class OddReceipts(Services):
    def alert(self, call):
        tries[call.trip].append((int(call.name), time.monotonic()))
        return receipts[call.trip]


def self_signed_tls():
    subprocess.run(
        "openssl req -x509 -newkey ec -pkeyopt ec_paramgen_curve:P-256 -nodes -days 2 -subj /CN=fake"
        " -addext subjectAltName=IP:127.0.0.1 -addext basicConstraints=critical,CA:FALSE"
        " -keyout key.pem -out cert.pem".split(),
        check=True,
        capture_output=True,
    )
    context = ssl.SSLContext(ssl.PROTOCOL_TLS_SERVER)
    context.load_cert_chain("cert.pem", "key.pem")
    return context


serve(OddReceipts(), keep_alive=False, has_length=False, tls=self_signed_tls())
for id in receipts:
    add_trip(id)

with watching(f"--poll 200ms --wait {WAIT}s", certificate="cert.pem") as worker:
    wait_for("four tries for each trip", lambda: all(len(made) >= 4 for made in tries.values()), 60)
    stop(worker)

# A whole receipt is accepted, so each contact has their time.
log = read_log()
numbers, times = zip(*tries["whole"][:3])
assert numbers == (0, 1, 2), numbers
assert times[1] - times[0] >= WAIT and times[2] - times[1] >= WAIT, times
assert "trip whole: can't" not in log

# One that's cut short, or has no age, is a failure.
for id in ["cut", "ageless"]:
    assert [number for number, _ in tries[id][:3]] == [0, 0, 0], id
    assert f"trip {id}: can't alert Ann" in log and f"trip {id}: alerted" not in log

# A 422 still passes a contact over, and a 429 still pauses the notices.
assert [number for number, _ in tries["refused"][:3]] == [0, 1, 2], tries["refused"]
assert "trip refused: can't" not in log and "pausing notices" in log
