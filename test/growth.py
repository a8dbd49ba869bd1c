#!/usr/bin/env python3
"""Whatever piles up, its cost to unrelated work grows no faster than the pile."""
from hospital import cost_of, line, link_down, request, set_up

OFFICES = 5


def window(n):
    times = {"from": "2000-01-01T00:00:00Z", "until": "9999-01-01T00:00:00Z"}
    return line(type="window", area=f"ward{n}", **times)


PILES = {
    "failed links": lambda size: [link_down(f"ward{n}-b") for n in range(size)],
    "windows": lambda size: [window(n) for n in range(size)],
    "excused outages": lambda size: [
        window(n) + link_down(f"ward{n}-a") + link_down(f"ward{n}-b") for n in range(size)
    ],
}


def cost_beside(pile, size):
    folder = f"{pile} {size}"
    command = set_up(folder, wards=size, offices=OFFICES) + ["--jobs", "1"]
    lines = PILES[pile](size) + [request(f"office{n}-a") for n in range(OFFICES)]
    return cost_of(folder, command, lines, confirmed=OFFICES)


# A pile of eight times the size may cost eight times as much, with half as much again for noise.
growth = {pile: round(cost_beside(pile, 8000) / cost_beside(pile, 1000), 1) for pile in PILES}
print(growth)
assert max(growth.values()) < 12
