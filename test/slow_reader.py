#!/usr/bin/env python3
"""A worker that's stopped while its reader is behind leaves just the rest for the next run."""
import json
import os
import select
import subprocess
import time
from pathlib import Path

from hospital import id_of, request, set_up, ward_switches


def read_slowly(pipe):
    """That's 50 KB/s."""
    time.sleep(0.1)
    return os.read(pipe, 5000) if select.select([pipe], [], [], 0)[0] else b""


command = set_up(".", wards=500) + ["--jobs", "32"]
switches = ward_switches(500)

# The ids are long, so that the reader is far behind on a machine of any speed.
requests = [request(switch, f"port{n}", "up" * 200) for switch in switches for n in range(5)]
Path("input").write_bytes(b"".join(requests))

reader, writer = os.pipe()
worker = subprocess.Popen(command, stdin=open("input"), stdout=writer)
try:
    output = b""
    while len(os.listdir("switches")) < 900 and worker.poll() is None:
        output += read_slowly(reader)

    worker.terminate()
    while worker.poll() is None:
        output += read_slowly(reader)

    assert worker.returncode == 3, worker.returncode
    worker = subprocess.Popen(command, stdin=subprocess.DEVNULL, stdout=writer)
    os.close(writer)
    output += open(reader, "rb").read()
    assert worker.wait() == 0
finally:
    worker.kill()

notices = [json.loads(line) for line in output.splitlines()]
confirmed = [notice["id"] for notice in notices if notice["event"] == "confirmed"]
assert sorted(confirmed) == sorted(map(id_of, requests))
