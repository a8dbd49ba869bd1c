#!/usr/bin/env python3
"""A link failure behind a burst of requests counts before any of them is applied."""
import json
import subprocess
import threading
from pathlib import Path

from hospital import link_down, request, set_up

worker = subprocess.Popen(set_up(".", wards=2000), stdin=subprocess.PIPE, stdout=subprocess.PIPE)
notices = map(json.loads, worker.stdout)


def send(lines):
    def write():
        worker.stdin.write(b"".join(lines))
        worker.stdin.flush()

    threading.Thread(target=write, daemon=True).start()


def is_unsafe(notice, ward):
    return notice.get("reason") == f"no working path would be left to {ward}"


try:
    send([link_down(f"ward{n}-b") + request(f"ward{n}-a") for n in range(1000)])
    assert any(is_unsafe(notice, "ward999") for notice in notices)

    switches = [f"ward{n}-{side}" for n in range(1000, 2000) for side in "ab"]
    burst = [request(switch, f"port{n}") for switch in switches for n in range(10)]
    send(burst + [link_down("ward1000-b")])

    told = []
    for notice in notices:
        assert not Path("switches/ward1000-a").exists(), "the ward's only path was taken away"
        if notice.get("switch") == "ward1000-a":
            told.append(notice)
        if notice["event"] == "confirmed":
            break

    assert notice["event"] == "confirmed" and is_unsafe(told[-1], "ward1000"), told[-1]
finally:
    worker.kill()
