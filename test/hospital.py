"""The demo, a large hospital group, and ways to run the worker, for the scripts beside this one."""
import json
import os
import subprocess
from pathlib import Path

DEMO = Path(__file__).parent.parent / "demo"

# It answers at once. Each switch starts empty, so its settings are the edits that it was last sent.
DRIVER = """#!/bin/sh
case $1 in
  read) if [ -e "switches/$2" ]; then cat "switches/$2"; else echo '{}'; fi ;;
  apply) cat > "switches/$2" ;;
esac
"""


def command_for(network, driver, state="state"):
    return [os.environ["PROGRAM"], "--network", network, "--driver", driver, "--state", state]


def demo_command(driver=DEMO / "driver.py", state="state"):
    """Returns the command for the demo's network. Its pretend switches go in the folder switches."""
    os.environ["SWITCHES"] = "switches"
    return command_for(DEMO / "network.json", driver, state)


def demo_request():
    """That's r1, for icu-1."""
    return (DEMO / "messages.jsonl").read_bytes().splitlines(keepends=True)[0]


def write_driver(folder, script):
    Path(folder, "driver").write_text(script)
    Path(folder, "driver").chmod(0o755)


def ward_switches(wards):
    return [f"ward{n}-{side}" for n in range(wards) for side in "ab"]


def set_up(folder, wards, offices=0, driver=DRIVER):
    """Returns the command to run in the folder.

    Each ward is a critical area, with a switch on each of two cores. The offices are on core-a.
    """
    areas = {f"ward{n}": [f"ward{n}-a", f"ward{n}-b"] for n in range(wards)}
    cores = ["core-a", "core-b"]
    edges = ward_switches(wards) + [f"office{n}-a" for n in range(offices)]
    links = {f"{switch} uplink": [switch, f"core-{switch[-1]}"] for switch in edges}
    network = {"switches": cores + edges, "cores": cores, "links": links, "critical_areas": areas}
    Path(folder, "switches").mkdir(parents=True)
    Path(folder, "network.json").write_text(json.dumps(network))
    write_driver(folder, driver)
    return command_for("network.json", "./driver")


def line(**members):
    return json.dumps(members).encode() + b"\n"


def id_of(request):
    return json.loads(request)["id"]


def request(switch, setting="vlan", value="20"):
    name = f"{switch} {setting} {value}"
    return line(type="request", id=name, requester="ann", switch=switch, settings={setting: value})


def link_down(switch):
    return line(type="link_down", link=f"{switch} uplink")


def run(command, lines, exit_code=0):
    """Runs the worker to the end of this input, and returns its notices."""
    ran = subprocess.run(command, input=b"".join(lines), stdout=subprocess.PIPE)
    assert ran.returncode == exit_code, f"exit code {ran.returncode}"
    return [json.loads(text) for text in ran.stdout.splitlines()]


def cost_of(folder, command, lines, confirmed):
    """Returns the seconds of processor time that the worker and its drivers take for this input.

    Unlike the time on the clock, that hardly depends on what else the machine is doing.
    """
    Path(folder, "input").write_bytes(b"".join(lines))
    source = open(Path(folder, "input"))
    worker = subprocess.Popen(command, cwd=folder, stdin=source, stdout=subprocess.PIPE)
    assert worker.stdout.read().count(b'"event":"confirmed"') == confirmed
    usage = os.wait4(worker.pid, 0)[2]
    return usage.ru_utime + usage.ru_stime
