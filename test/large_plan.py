#!/usr/bin/env python3
"""Backs out a plan for half of a large hospital group, while the other half is being changed."""
import json
import os
import subprocess
from pathlib import Path

WARDS = int(os.environ.get("WARDS", 200))

# Each switch starts empty and has one setting at most. The folder that apply makes is the ward's,
# so a call fails if both of its switches are ever changed together.
DRIVER = """#!/bin/sh
case $1 in
  read) grep -sv null "$2" || echo '{}' ;;
  apply) mkdir "${2%-*}" && cat > "$2" ;;
  test) rmdir "${2%-*}" && ! grep -q 666 "$2" ;;
esac
"""

areas = {f"ward{n}": [f"ward{n}-a", f"ward{n}-b"] for n in range(WARDS)}
cores = ["core-a", "core-b"]
edges = [switch for pair in areas.values() for switch in pair]
links = {f"{switch} uplink": [switch, f"core-{switch[-1]}"] for switch in edges}
network = {"switches": cores + edges, "cores": cores, "links": links, "critical_areas": areas}
Path("network.json").write_text(json.dumps(network))
Path("driver").write_text(DRIVER)
Path("driver").chmod(0o755)

steps = [dict(switch=switch, settings={"vlan": "20"}) for switch in edges[::2]]
steps[-1]["settings"] = {"vlan": "666"}
messages = [
    dict(type="request", id=switch, requester="ann", switch=switch, settings={"vlan": "30"})
    for switch in reversed(edges[1::2])
]

# The first request holds up the plan's last step, so all the others have to give way to the plan.
messages.insert(1, dict(type="plan", id="plan", requester="bo", steps=steps))

options = "--network network.json --driver ./driver --state state --jobs 32 --gather 0s".split()
run = subprocess.run(
    [os.environ["PROGRAM"], *options],
    input="\n".join(map(json.dumps, messages)),
    stdout=subprocess.PIPE,
    text=True,
    check=True,
)

notices = [json.loads(line) for line in run.stdout.splitlines()]


def switches_told(event):
    return [notice.get("switch") for notice in notices if notice["event"] == event]


applied = edges[::2][:-1]
assert switches_told("step_confirmed") == applied == switches_told("backed_out")[::-1]
assert switches_told("undone") == [None]
assert sorted(switches_told("confirmed")) == sorted(edges[1::2])
for one, other in areas.values():
    assert json.loads(Path(one).read_text()) == {"vlan": None}, one
    assert json.loads(Path(other).read_text()) == {"vlan": "30"}, other

print(f"{len(steps)} steps, {len(notices)} notices")
