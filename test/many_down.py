#!/usr/bin/env python3
"""Hundreds of switches that are down all recover, in a worker that can't run a driver for each."""
import json
import os
import resource
import subprocess
from pathlib import Path

switches = [f"office{n}" for n in range(300)]
network = {"switches": switches, "cores": [], "links": {}, "critical_areas": {}}
Path("network.json").write_text(json.dumps(network))
requests = [
    dict(type="request", id=switch, requester="ann", switch=switch, settings={"vlan": "20"})
    for switch in switches
]


def run(driver, retry, messages):
    Path("driver").write_text(f"#!/bin/sh\n{driver}\n")
    Path("driver").chmod(0o755)
    options = f"--network network.json --driver ./driver --state state --jobs 32 --retry {retry}"
    ran = subprocess.run(
        [os.environ["PROGRAM"], *options.split()],
        input="\n".join(map(json.dumps, messages)),
        stdout=subprocess.PIPE,
        text=True,
    )
    return ran.returncode, [json.loads(line)["event"] for line in ran.stdout.splitlines()]


resource.setrlimit(resource.RLIMIT_NOFILE, (512, 512))

code, events = run("exit 1", "1h", requests)
assert (code, events.count("switch_down")) == (1, len(switches))

code, events = run("sleep 0.5", "1us", [])
assert (code, events) == (0, ["switch_up"] * len(switches)), (code, events.count("switch_up"))
