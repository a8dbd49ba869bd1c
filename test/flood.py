#!/usr/bin/env python3
"""Input that never lets up can't stop the work, or hide a link failure that's within the limit."""
import json
import subprocess
import threading
import time
from pathlib import Path

from hospital import line, link_down, request, set_up

FILLER = line(type="link_up", link="ward1-a uplink")


def run(folder, pieces, outcome):
    """Returns the events of the request for ward0-a, until one of them has the outcome."""
    command = set_up(folder, wards=2) + ["--gather", "0s"]
    pipes = dict(stdin=subprocess.PIPE, stdout=subprocess.PIPE)
    worker = subprocess.Popen(command, cwd=folder, **pipes)
    watchdog = threading.Timer(120, worker.kill)
    watchdog.start()

    def write():
        try:
            for piece in pieces:
                worker.stdin.write(piece)
                worker.stdin.flush()
        except BrokenPipeError:
            pass

    try:
        # The first notice shows that the run is past its start.
        worker.stdin.write(FILLER)
        worker.stdin.flush()
        worker.stdout.readline()
        writer = threading.Thread(target=write)
        writer.start()
        events = []
        for text in worker.stdout:
            if b"ward0-a" in text:
                events.append(json.loads(text)["event"])
                if outcome in text:
                    return events

        raise AssertionError(f"{folder} got only {events}")
    finally:
        worker.kill()
        watchdog.cancel()


def endless(piece, pause):
    yield request("ward0-a")
    while True:
        yield piece
        time.sleep(pause)


for name, flow in dict(
    torrent=endless(FILLER * 10_000, 0),
    blanks=endless(b"\n" * 1_000_000, 0),
    waves=endless(FILLER * 200, 0.05),
    trickle=endless(FILLER, 0.0005),
    one_line=endless(b" " * 5000, 0.001),
).items():
    assert run(name, flow, b"confirmed") == ["started", "confirmed"], name

longest = request("ward0-a") + FILLER * 99_999 + link_down("ward0-b")
assert run("limit", [longest], b"no working path would be left to ward0") == ["waiting"]
assert not Path("limit/switches/ward0-a").exists()
