#!/usr/bin/env python3
"""In a large backlog with some bad requests, just those are undone."""
import json
import os
import random
import subprocess
from pathlib import Path

WARDS = int(os.environ.get("WARDS", 500))
PORTS = int(os.environ.get("PORTS", 5))

# Each switch is a file of the edits that it was sent, of which the last for each setting counts.
# The folder that apply makes is the ward's, and stays until that switch confirms. So a call fails
# if both of its switches are ever changed together.
DRIVER = r"""#!/bin/sh
settings() {
  awk -F: '{ v[$1] = $2 } END { for (k in v) if (v[k] != "null") print k ":" v[k] }' "$1"
}
case $1 in
  read) echo "{$(settings "$2" | paste -sd,)}" ;;
  apply) { [ -d "${2%-*}/$2" ] || mkdir "${2%-*}" "${2%-*}/$2"; } && grep -o '"[^,}]*' >> "$2" ;;
  test) ! settings "$2" | grep -q bad ;;
  confirm) rmdir "${2%-*}/$2" "${2%-*}" ;;
esac
"""

areas = {f"ward{n}": [f"ward{n}-a", f"ward{n}-b"] for n in range(WARDS)}
cores = ["core-a", "core-b"]
edges = [switch for pair in areas.values() for switch in pair]
links = {f"{switch} uplink": [switch, f"core-{switch[-1]}"] for switch in edges}
network = {"switches": cores + edges, "cores": cores, "links": links, "critical_areas": areas}
Path("network.json").write_text(json.dumps(network))
Path("driver").write_text(DRIVER)
Path("driver").chmod(0o755)
for switch in edges:
    Path(switch).touch()

wishes = [(switch, f"port{n}") for switch in edges for n in range(PORTS)]
bad = set(random.Random(1).sample(wishes, len(wishes) * 155 // 5000))
requests = [
    dict(type="request", id=f"{switch} {port}", requester="ann", switch=switch, settings={port: value})
    for switch, port in wishes
    for value in ["bad" if (switch, port) in bad else "up"]
]

options = "--network network.json --driver ./driver --state state --jobs 32".split()
run = subprocess.run(
    [os.environ["PROGRAM"], *options],
    input="\n".join(map(json.dumps, requests)),
    stdout=subprocess.PIPE,
    text=True,
    check=True,
)

notices = [json.loads(line) for line in run.stdout.splitlines()]
results = [
    (notice["id"], notice["event"])
    for notice in notices
    if notice["event"] not in ("waiting", "started", "trying_alone")
]

expected = [(" ".join(wish), "undone" if wish in bad else "confirmed") for wish in wishes]
assert sorted(results) == sorted(expected)

left = set()
for switch in edges:
    edits = json.loads("{" + ",".join(Path(switch).read_text().split()) + "}")
    left |= {(switch, port) for port, value in edits.items() if value is not None}

assert left == set(wishes) - bad
print(f"{len(requests)} requests, {len(bad)} bad, {len(notices)} notices")
