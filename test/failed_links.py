#!/usr/bin/env python3
"""Changes to offices take about as long when all the links of the other core have failed."""
from hospital import cost_of, link_down, request, set_up

OFFICES = 300


def cost_with(failures):
    folder = f"failed{failures}"
    command = set_up(folder, wards=2000, offices=2000)
    lines = [link_down(f"ward{n}-b") for n in range(failures)]
    lines += [request(f"office{n}-a") for n in range(OFFICES)]
    return cost_of(folder, command, lines, confirmed=OFFICES)


without, beside = cost_with(0), cost_with(2000)
print(f"{beside:.1f} s with the failures, and {without:.1f} s without")
assert beside < 1.6 * without
