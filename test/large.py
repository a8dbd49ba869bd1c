#!/usr/bin/env python3
"""Sends five requests at once for every switch of a large hospital group."""
import json
import os
import subprocess
from pathlib import Path

WARDS = int(os.environ.get("WARDS", 500))

# Each switch starts empty, so its settings are the edits that it was sent. The folder that apply
# makes is the ward's, so a call fails if both of its switches are ever changed together.
DRIVER = """#!/bin/sh
case $1 in
  read) if [ -e "$2" ]; then cat "$2"; else echo '{}'; fi ;;
  apply) mkdir "${2%-*}" && cat > "$2" ;;
  confirm) rmdir "${2%-*}" ;;
esac
"""

areas = {f"ward{n}": [f"ward{n}-a", f"ward{n}-b"] for n in range(WARDS)}
cores = ["core-a", "core-b"]
edges = [switch for pair in areas.values() for switch in pair]
switches = edges[:WARDS] + cores + edges[WARDS:]
links = {f"{switch} uplink": [switch, f"core-{switch[-1]}"] for switch in edges}
network = {"switches": switches, "cores": cores, "links": links, "critical_areas": areas}
Path("network.json").write_text(json.dumps(network))
Path("driver").write_text(DRIVER)
Path("driver").chmod(0o755)

ports = [f"port{n}" for n in range(5)]
requests = [
    dict(type="request", id=f"{switch} {port}", requester="ann", switch=switch, settings={port: "up"})
    for switch in switches
    for port in ports
]

options = "--network network.json --driver ./driver --state state --jobs 32".split()
run = subprocess.run(
    [os.environ["PROGRAM"], *options],
    input="\n".join(map(json.dumps, requests)),
    stdout=subprocess.PIPE,
    text=True,
    check=True,
)

notices = [json.loads(line) for line in run.stdout.splitlines()]
confirmed = [notice["id"] for notice in notices if notice["event"] == "confirmed"]
assert sorted(confirmed) == sorted(request["id"] for request in requests)
for switch in switches:
    assert json.loads(Path(switch).read_text()) == dict.fromkeys(ports, "up"), switch

print(f"{len(requests)} requests, {len(notices)} notices")
