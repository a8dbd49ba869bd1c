#!/usr/bin/env python3
"""Contradictions for one switch slow other work no more than if they were spread over the wards."""
from hospital import cost_of, request, set_up, ward_switches

switches = ward_switches(250)
good = [request(switch) for switch in switches[:100]]


def cost_with(folder, disputed):
    pairs = [
        request(disputed[n % len(disputed)], f"port{n}", value) for value in "xy" for n in range(2000)
    ]
    return cost_of(folder, set_up(folder, wards=250), pairs + good, confirmed=len(good))


spread, together = cost_with("spread", switches), cost_with("together", ["core-a"])
print(f"{together:.1f} s for one switch, and {spread:.1f} s spread out")
assert together < 1.5 * spread
