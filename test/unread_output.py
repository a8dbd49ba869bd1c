#!/usr/bin/env python3
"""A full output pipe holds up neither a change nor a signal, and loses no result."""
import subprocess
import time
from pathlib import Path

from hospital import demo_command, demo_request

command = demo_command()
worker = subprocess.Popen(command, stdin=subprocess.PIPE, stdout=subprocess.PIPE)
try:
    # The refusals come to several megabytes, which is more than a pipe holds.
    worker.stdin.write(b"nonsense\n" * 50_000 + demo_request())
    worker.stdin.flush()
    deadline = time.monotonic() + 30
    while not Path("switches/icu-1.saved").exists():
        assert time.monotonic() < deadline, "the change was held up"
        time.sleep(0.1)

    worker.terminate()
    assert worker.wait(timeout=30) == 3
finally:
    worker.kill()

assert b'"event":"confirmed","id":"r1"' in subprocess.check_output(command, input=b"")
