#!/usr/bin/env python3
"""Whatever piles up, its cost to unrelated work grows no faster than the pile."""
from hospital import cost_of, line, link_down, request, set_up

OFFICES = 5


def window(n):
    times = {"from": "2000-01-01T00:00:00Z", "until": "9999-01-01T00:00:00Z"}
    return line(type="window", area=f"ward{n}", **times)


def plan(name, settings):
    steps = [dict(switch="core-a", settings=settings)]
    return line(type="plan", id=name, requester="bo", steps=steps)


def wish(name, settings):
    return line(type="request", id=name, requester="ann", switch="core-a", settings=settings)


def pairs(size):
    return [(f"{value}{n}", f"port{n}", value) for value in "xy" for n in range(size // 2)]


PILES = {
    "failed links": lambda size: [link_down(f"ward{n}-b") for n in range(size)],
    "windows": lambda size: [window(n) for n in range(size)],
    "excused outages": lambda size: [
        window(n) + link_down(f"ward{n}-a") + link_down(f"ward{n}-b") for n in range(size)
    ],
    "flagged pairs": lambda size: [wish(name, {key: value}) for name, key, value in pairs(size)],
    "flagged camps": lambda size: [wish(name, {"vlan": value}) for name, _, value in pairs(size)],
    "flagged plans": lambda size: [plan(name, {key: value}) for name, key, value in pairs(size)],
    "a wide request": lambda size: [wish("wide", {f"port{n}": "x" for n in range(size)})]
    + [wish(f"y{n}", {f"port{n}": "y"}) for n in range(size)],
}


def cost_beside(pile, size):
    folder = f"{pile} {size}"
    command = set_up(folder, wards=size, offices=OFFICES) + ["--jobs", "1"]
    lines = PILES[pile](size) + [request(f"office{n}-a") for n in range(OFFICES)]
    return cost_of(folder, command, lines, confirmed=OFFICES)


# A pile of eight times the size may cost eight times as much, with half as much again for noise.
growth = {pile: round(cost_beside(pile, 8000) / cost_beside(pile, 1000), 1) for pile in PILES}
print(growth)
assert max(growth.values()) < 12
