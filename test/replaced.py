#!/usr/bin/env python3
"""A worker whose state folder has been replaced leaves the new one alone."""
import shutil
import subprocess
from pathlib import Path

from hospital import link_down, request, set_up

for name, clear in dict(removed=shutil.rmtree, moved=lambda old: old.rename(f"{old}.old")).items():
    command = set_up(name, wards=2) + ["--gather", "0s"]
    state = Path(name, "state")
    pipes = dict(stdin=subprocess.PIPE, stdout=subprocess.PIPE, stderr=subprocess.PIPE)
    first = subprocess.Popen(command, cwd=name, bufsize=0, **pipes)
    try:
        first.stdin.write(link_down("ward1-a"))
        assert b"noted" in first.stdout.readline()

        # It saves again after it has printed.
        while b"noted" in (state / "state.json").read_bytes():
            assert first.poll() is None

        clear(state)
        assert b"noted" in subprocess.check_output(command, cwd=name, input=link_down("ward0-b"))
        files = {file: file.read_bytes() for file in state.iterdir()}
        output, error = first.communicate(request("ward0-a"), timeout=30)
    finally:
        first.kill()

    assert {file: file.read_bytes() for file in state.iterdir()} == files
    assert (first.returncode, output) == (3, b"") and b"replaced" in error, (output, error)
    assert not Path(name, "switches/ward0-a").exists()
