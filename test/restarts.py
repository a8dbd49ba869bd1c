#!/usr/bin/env python3
"""However a worker is stopped in a flow of input, it answers every line that it took."""
import json
import math
import os
import random
import signal
import subprocess
import time
from pathlib import Path

from hospital import demo_command, line

rng = random.Random(1)


def request(number):
    """lab-1 has no window, so its requests wait, and no driver is run."""
    fields = dict(id=f"r{number}", requester="ann", switch="lab-1", settings={"vlan": "20"})
    return line(type="request", **fields)


def stop_in_flow(state, how, pause, splits_lines):
    command = demo_command(state=state)
    reader, writer = os.pipe()
    os.set_blocking(writer, False)
    output = Path(f"{state}.out")
    worker = subprocess.Popen(command, stdin=reader, stdout=output.open("w"))
    sent, unsent, count = b"", b"", 0
    deadline, stop_at = time.monotonic() + 60, None
    try:
        while worker.poll() is None:
            assert time.monotonic() < deadline, "the worker didn't stop"
            if not unsent:
                unsent, count = request(count), count + 1
            piece = unsent[: rng.randrange(1, 200)] if splits_lines else unsent
            try:
                os.write(writer, piece)
                sent, unsent = sent + piece, unsent[len(piece) :]
            except BlockingIOError:
                pass

            time.sleep(pause)
            if stop_at is None and output.stat().st_size > 0:
                stop_at = count + rng.randrange(50)
            if stop_at is not None and count >= stop_at:
                worker.send_signal(how)
                stop_at = math.inf
    finally:
        worker.kill()
        os.close(writer)

    with open(reader, "rb") as pipe:
        taken = sent[: len(sent) - len(pipe.read())].splitlines()

    notices = [json.loads(text) for text in output.read_text().splitlines()]
    answered = {notice.get("id") or f"r{notice['line'] - 1}" for notice in notices}
    missing = {f"r{number}" for number in range(len(taken))} - answered
    assert not missing, f"{len(missing)} of the {len(taken)} lines taken got no notice"
    assert worker.returncode == 1, f"exit code {worker.returncode}"

    # What was acknowledged has been saved too.
    later = subprocess.run(command, input=b"", stdout=subprocess.PIPE).stdout
    accepted = {notice["id"] for notice in notices if notice["event"] == "waiting"}
    assert {json.loads(text)["id"] for text in later.splitlines()} == accepted


for run in range(12):
    how = rng.choice([signal.SIGINT, signal.SIGTERM, signal.SIGHUP])
    stop_in_flow(f"state{run}", how, rng.choice([0.0002, 0.001, 0.005]), splits_lines=run % 2 == 1)
