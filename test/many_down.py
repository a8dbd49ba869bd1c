#!/usr/bin/env python3
"""Hundreds of switches that are down all recover, in a worker that can't run a driver for each."""
import json
import resource
from pathlib import Path

from hospital import command_for, request, run, write_driver

switches = [f"office{n}" for n in range(300)]
network = {"switches": switches, "cores": [], "links": {}, "critical_areas": {}}
Path("network.json").write_text(json.dumps(network))


def events_with(driver, retry, lines, exit_code):
    write_driver(".", f"#!/bin/sh\n{driver}\n")
    command = command_for("network.json", "./driver") + ["--jobs", "32", "--retry", retry]
    return [notice["event"] for notice in run(command, lines, exit_code)]


resource.setrlimit(resource.RLIMIT_NOFILE, (512, 512))

events = events_with("exit 1", "1h", map(request, switches), exit_code=1)
assert events.count("switch_down") == len(switches)

events = events_with("sleep 0.5", "1us", [], exit_code=0)
assert events == ["switch_up"] * len(switches), events.count("switch_up")
