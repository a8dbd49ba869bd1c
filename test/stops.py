#!/usr/bin/env python3
"""However often workers are stopped, and whatever their reader does, each result comes just once."""
import json
import os
import random
import select
import signal
import socket
import subprocess
import time
from concurrent.futures import ThreadPoolExecutor
from pathlib import Path

from hospital import line, set_up


def small_socket():
    """A socket accepts more only once it's mostly empty, so a large one would seem to stall."""
    reader, writer = socket.socketpair()
    writer.setsockopt(socket.SOL_SOCKET, socket.SO_SNDBUF, 32_768)
    return reader.detach(), writer.detach()


def check(seed):
    rng = random.Random(seed)
    folder = f"run{seed}"
    command = set_up(folder, wards=1)

    # A line of over 4 KB may be cut if the reader has stalled, so those go to one that's just slow.
    longest, speeds = rng.choice([(3900, [0, 20_000]), (100, [0, 50_000]), (250_000, [50_000])])
    count = 2_000_000 // (longest // 2 + 100)
    names = [f"{number}-" + "x" * rng.randrange(longest) for number in range(count)]

    wish = dict(type="request", requester="ann", switch="ward0-a", settings={"vlan": "20"})
    lines = [line(id=name, **wish) + line(type="withdraw", id=name) for name in names]
    Path(folder, "input").write_bytes(b"".join(lines))
    source = open(Path(folder, "input"))
    reader, writer = os.pipe() if seed % 3 else small_socket()
    output = b""
    for _ in range(2):
        worker = subprocess.Popen(command, cwd=folder, stdin=source, stdout=writer)
        try:
            # It handles signals by the time that it prints.
            assert select.select([reader], [], [], 60)[0]
            worker.send_signal(rng.choice([signal.SIGINT, signal.SIGTERM, signal.SIGHUP]))
            speed = rng.choice(speeds)
            deadline = time.monotonic() + 60
            while worker.poll() is None:
                assert time.monotonic() < deadline, f"{folder} didn't stop"
                time.sleep(0.1)
                if select.select([reader], [], [], 0)[0]:
                    output += os.read(reader, speed // 10)
        finally:
            worker.kill()

        while select.select([reader], [], [], 0)[0]:
            output += os.read(reader, 1 << 16)

        assert worker.returncode == 3, f"{folder} exited with {worker.returncode}"
        assert output.endswith(b"\n"), f"{folder} stopped in the middle of a line"

    output += subprocess.check_output(command, cwd=folder, stdin=source)
    notices = [json.loads(text) for text in output.splitlines()]
    results = [notice["id"] for notice in notices if notice["event"] == "withdrawn"]
    assert results == names, f"{folder} gave {len(results)} results for {len(names)} requests"


with ThreadPoolExecutor(12) as pool:
    list(pool.map(check, range(12)))
