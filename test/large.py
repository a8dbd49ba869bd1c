#!/usr/bin/env python3
"""Sends five requests at once for every switch of a large hospital group."""
import json
import os
from pathlib import Path

from hospital import id_of, request, run, set_up, ward_switches

WARDS = int(os.environ.get("WARDS", 500))

# Each switch starts empty, so its settings are the edits that it was sent. The folder that apply
# makes is the ward's, so a call fails if both of its switches are ever changed together.
DRIVER = """#!/bin/sh
case $1 in
  read) if [ -e "$2" ]; then cat "$2"; else echo '{}'; fi ;;
  apply) mkdir "${2%-*}" && cat > "$2" ;;
  confirm) rmdir "${2%-*}" ;;
esac
"""

edges = ward_switches(WARDS)
switches = edges[:WARDS] + ["core-a", "core-b"] + edges[WARDS:]
ports = [f"port{n}" for n in range(5)]
requests = [request(switch, port, "up") for switch in switches for port in ports]
notices = run(set_up(".", WARDS, driver=DRIVER) + ["--jobs", "32"], requests)

confirmed = [notice["id"] for notice in notices if notice["event"] == "confirmed"]
assert sorted(confirmed) == sorted(map(id_of, requests))
for switch in switches:
    assert json.loads(Path(switch).read_text()) == dict.fromkeys(ports, "up"), switch

print(f"{len(requests)} requests, {len(notices)} notices")
