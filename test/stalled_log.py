#!/usr/bin/env python3
# Runs the built worker with its log in a pipe that's full, and that nobody is reading. A scene can't
# show this, since its standard error always has room.
import contextlib
import os

from harness import Services, add_trip, serve, stop, wait_for, watching

alerted = []


class Recording(Services):
    def alert(self, call):
        alerted.append(call.body["to"]["name"])
        return 200, {"age_seconds": 0}

    notice = alert  # None is owed, so one would show among the alerts.


def full_pipe():
    reader, writer = os.pipe()
    os.set_blocking(writer, False)
    try:
        while True:
            os.write(writer, b"\n" * 4096)
    except BlockingIOError:
        os.set_blocking(writer, True)
    return reader, writer


@contextlib.contextmanager
def after_two_alerts(folder):
    """Gives a worker that has alerted Ann and then Bo, and its unread log."""
    alerted.clear()
    add_trip("ridge", ["Ann", "Bo"], options=["--data", folder])
    reader, writer = full_pipe()
    with watching(f"--data {folder} --poll 100ms --wait 500ms", stderr=writer) as worker:
        os.close(writer)
        wait_for("two alerts, with the log stalled", lambda: alerted[:2] == ["Ann", "Bo"], 30)
        with open(reader) as log:
            yield worker, log


def test_it_stops_though_nobody_reads():
    with after_two_alerts("unread") as (worker, _):
        stop(worker)


def test_a_late_reader_gets_the_lines_in_order():
    with after_two_alerts("read-late") as (worker, log):
        worker.terminate()
        lines = log.read().strip().split("\n")
        assert worker.wait(15) == 0

    assert lines[:4] == [
        "trip ridge: watching",
        "trip ridge: ALARM: no check-in for 2020-03-01T12:00:00.000Z",
        "trip ridge: alerted Ann",
        "trip ridge: nobody has answered, so moving on",
    ], lines


serve(Recording(), keep_alive=False)
test_it_stops_though_nobody_reads()
test_a_late_reader_gets_the_lines_in_order()
