#!/usr/bin/env python3
"""Draws random streets whose text has little room, and audits them as drive.py does.

Their cycles last up to an hour, so a phase with no traffic may get less than a pixel. Their
names are as long and as odd as a signal's.
"""
from drive import audit_output, greenwave, load, random_name, random_street, rng, save, seen
from model import share_by_counts, shortest_cycle

for _ in range(150):
    street = {**random_street(), "name": random_name("treet")}
    quiet = rng.choice([0, 0.5, 1])
    for signal in street["signals"]:
        for phase in signal["phases"]:
            if rng.random() < quiet:
                phase["volume"] = 0
    save("street.json", street)
    street = load("street.json")
    need = max(shortest_cycle(signal, unit=1) for signal in street["signals"])
    cycle = rng.choice([rng.randint(need, 300), rng.randint(need, 3600), 3600])
    street["cycle"] = {"min": cycle, "max": cycle, "step": 1}
    save("street.json", street)
    for command in (["plan", "--save", "plan.json"], ["check", "plan.json"]):
        run = greenwave(command[0], "street.json", *command[1:], "--svg", "plan.svg")
        audit_output(run, street, load("plan.json"), share_by_counts(street), None)

print(", ".join(f"{count} {kind}" for kind, count in seen.items()))
