#!/usr/bin/env python3
"""Backs out a plan for half of a large hospital group, while the other half is being changed."""
import json
import os
from pathlib import Path

from hospital import line, request, run, set_up, ward_switches

WARDS = int(os.environ.get("WARDS", 200))

# Each switch starts empty and has one setting at most. The folder that apply makes is the ward's,
# so a call fails if both of its switches are ever changed together.
DRIVER = """#!/bin/sh
case $1 in
  read) grep -sv null "$2" || echo '{}' ;;
  apply) mkdir "${2%-*}" && cat > "$2" ;;
  test) rmdir "${2%-*}" && ! grep -q 666 "$2" ;;
esac
"""

edges = ward_switches(WARDS)
steps = [dict(switch=switch, settings={"vlan": "20"}) for switch in edges[::2]]
steps[-1]["settings"] = {"vlan": "666"}
messages = [request(switch, "vlan", "30") for switch in reversed(edges[1::2])]

# The first request holds up the plan's last step, so all the others have to give way to the plan.
messages.insert(1, line(type="plan", id="plan", requester="bo", steps=steps))
notices = run(set_up(".", WARDS, driver=DRIVER) + ["--jobs", "32", "--gather", "0s"], messages)


def switches_told(event):
    return [notice.get("switch") for notice in notices if notice["event"] == event]


applied = edges[::2][:-1]
assert switches_told("step_confirmed") == applied == switches_told("backed_out")[::-1]
assert switches_told("undone") == [None]
assert sorted(switches_told("confirmed")) == sorted(edges[1::2])
for one, other in zip(edges[::2], edges[1::2]):
    assert json.loads(Path(one).read_text()) == {"vlan": None}, one
    assert json.loads(Path(other).read_text()) == {"vlan": "30"}, other

print(f"{len(steps)} steps, {len(notices)} notices")
