#!/usr/bin/env python3
"""A killed worker's driver dies with it, so a late edit can't land on top of the rollback."""
import os
import subprocess
import time
from pathlib import Path

from hospital import DEMO, demo_command, demo_request, write_driver

# The first apply changes the switch, and changes it again once the file `go` appears.
DRIVER = """#!/bin/sh
[ "$1" = apply ] && [ ! -e applied ] || exec "$DEMO_DRIVER" "$@"
"$DEMO_DRIVER" "$@"
touch applied
(
  for _ in $(seq 600); do [ -e go ] && break; sleep 0.1; done
  echo '{"late":"yes"}' | "$DEMO_DRIVER" "$@"
) &
wait
"""

os.environ["DEMO_DRIVER"] = str(DEMO / "driver.py")
write_driver(".", DRIVER)
command = demo_command(driver="./driver")
Path("input").write_bytes(demo_request())

worker = subprocess.Popen(command, stdin=open("input"), stdout=subprocess.DEVNULL)
try:
    deadline = time.monotonic() + 30
    while not Path("applied").exists():
        assert time.monotonic() < deadline, "the batch wasn't applied"
        time.sleep(0.05)
finally:
    worker.kill()
    worker.wait()

Path("state/state.json").chmod(0o644)
assert b'"event":"undone","id":"r1"' in subprocess.check_output(command, input=b"")
Path("go").touch()
time.sleep(2)
assert Path("switches/icu-1.running").read_text() == '{"mtu": "1500", "vlan": "10"}'

# The saved state can hold a switch's passwords, so each save makes it private again.
assert Path("state/state.json").stat().st_mode & 0o777 == 0o600
