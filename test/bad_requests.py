#!/usr/bin/env python3
"""In a large backlog with some bad requests, just those are undone."""
import json
import os
import random
from pathlib import Path

from hospital import id_of, request, run, set_up, ward_switches

WARDS = int(os.environ.get("WARDS", 500))
PORTS = int(os.environ.get("PORTS", 5))

# Each switch is a file of the edits that it was sent, of which the last for each setting counts.
# The folder that apply makes is the ward's, and stays until that switch confirms. So a call fails
# if both of its switches are ever changed together.
DRIVER = r"""#!/bin/sh
settings() {
  awk -F: '{ v[$1] = $2 } END { for (k in v) if (v[k] != "null") print k ":" v[k] }' "$1"
}
case $1 in
  read) echo "{$(settings "$2" | paste -sd,)}" ;;
  apply) { [ -d "${2%-*}/$2" ] || mkdir "${2%-*}" "${2%-*}/$2"; } && grep -o '"[^,}]*' >> "$2" ;;
  test) ! settings "$2" | grep -q bad ;;
  confirm) rmdir "${2%-*}/$2" "${2%-*}" ;;
esac
"""

edges = ward_switches(WARDS)
for switch in edges:
    Path(switch).touch()

wishes = [(switch, f"port{n}") for switch in edges for n in range(PORTS)]
bad = set(random.Random(1).sample(wishes, len(wishes) * 155 // 5000))
requests = {wish: request(*wish, "bad" if wish in bad else "up") for wish in wishes}
notices = run(set_up(".", WARDS, driver=DRIVER) + ["--jobs", "32"], requests.values())

results = [
    (notice["id"], notice["event"])
    for notice in notices
    if notice["event"] not in ("waiting", "started", "trying_alone")
]

expected = [(id_of(requests[wish]), "undone" if wish in bad else "confirmed") for wish in wishes]
assert sorted(results) == sorted(expected)

left = set()
for switch in edges:
    edits = json.loads("{" + ",".join(Path(switch).read_text().split()) + "}")
    left |= {(switch, port) for port, value in edits.items() if value is not None}

assert left == set(wishes) - bad
print(f"{len(requests)} requests, {len(bad)} bad, {len(notices)} notices")
