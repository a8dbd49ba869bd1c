#!/usr/bin/env python3
"""A driver for pretend switches, which are files in the folder that SWITCHES names.

A switch on VLAN 666 fails its test.
"""
import json
import os
import sys
from pathlib import Path

verb, switch = sys.argv[1:]
folder = Path(os.environ.get("SWITCHES", "run/switches"))
folder.mkdir(parents=True, exist_ok=True)
running = folder / f"{switch}.running"
settings = json.loads(running.read_text()) if running.exists() else {"mtu": "1500", "vlan": "10"}

if verb == "read":
    print(json.dumps(settings))
elif verb == "apply":
    settings.update(json.load(sys.stdin))
    kept = {key: value for key, value in settings.items() if value is not None}
    running.write_text(json.dumps(kept, sort_keys=True))
elif verb == "test":
    if settings.get("vlan") == "666":
        sys.exit("no reply from the ward")
elif verb == "confirm":
    (folder / f"{switch}.saved").write_text(json.dumps(settings, sort_keys=True))
else:
    sys.exit(f"unknown call: {verb}")
