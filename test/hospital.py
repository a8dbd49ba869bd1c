"""A large hospital group, and messages about it, for the scripts beside this one."""
import json
import os
import subprocess
from pathlib import Path

# It answers at once. Each switch starts empty, so its settings are the edits that it was last sent.
DRIVER = """#!/bin/sh
case $1 in
  read) if [ -e "switches/$2" ]; then cat "switches/$2"; else echo '{}'; fi ;;
  apply) cat > "switches/$2" ;;
esac
"""


def set_up(folder, wards, offices=0):
    """Returns the command to run in the folder.

    Each ward is a critical area, with a switch on each of two cores. The offices are on core-a.
    """
    areas = {f"ward{n}": [f"ward{n}-a", f"ward{n}-b"] for n in range(wards)}
    cores = ["core-a", "core-b"]
    edges = [switch for pair in areas.values() for switch in pair]
    edges += [f"office{n}-a" for n in range(offices)]
    links = {f"{switch} uplink": [switch, f"core-{switch[-1]}"] for switch in edges}
    network = {"switches": cores + edges, "cores": cores, "links": links, "critical_areas": areas}
    Path(folder, "switches").mkdir(parents=True)
    Path(folder, "network.json").write_text(json.dumps(network))
    Path(folder, "driver").write_text(DRIVER)
    Path(folder, "driver").chmod(0o755)
    return [os.environ["PROGRAM"], *"--network network.json --driver ./driver --state state".split()]


def line(**members):
    return json.dumps(members).encode() + b"\n"


def request(switch, setting="vlan", value="20"):
    name = f"{switch} {setting} {value}"
    return line(type="request", id=name, requester="ann", switch=switch, settings={setting: value})


def link_down(switch):
    return line(type="link_down", link=f"{switch} uplink")


def cost_of(folder, command, lines, confirmed):
    """Returns the seconds of processor time that the worker and its drivers take for this input.

    Unlike the time on the clock, that hardly depends on what else the machine is doing.
    """
    Path(folder, "input").write_bytes(b"".join(lines))
    source = open(Path(folder, "input"))
    worker = subprocess.Popen(command, cwd=folder, stdin=source, stdout=subprocess.PIPE)
    assert worker.stdout.read().count(b'"event":"confirmed"') == confirmed
    usage = os.wait4(worker.pid, 0)[2]
    return usage.ru_utime + usage.ru_stime
