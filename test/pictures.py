#!/usr/bin/env python3
"""Draws random streets whose text has little room, and audits them as drive.py does.

Their cycles last up to an hour, so a phase with no traffic may get less than a pixel. Their
names are as long and as odd as a signal's.
"""
import random
from collections import Counter

from audit_commands import audit_output, print_counts
from model import share_by_counts, shortest_cycle
from program import greenwave, read_json, write_json
from random_inputs import Options, random_name, random_street


def cramped_street(rng):
    street = {**random_street(rng), "name": random_name(rng, prefix="Street")}
    quiet = rng.choice([0, 0.5, 1])
    for signal in street["signals"]:
        for phase in signal["phases"]:
            if rng.random() < quiet:
                phase["volume"] = 0
    need = max(shortest_cycle(signal, unit=1) for signal in street["signals"])
    cycle = rng.choice([rng.randint(need, 300), rng.randint(need, 3600), 3600])
    street["cycle"] = {"min": cycle, "max": cycle, "step": 1}
    return street


def main():
    rng, seen = random.Random(1), Counter()
    for _ in range(150):
        street = cramped_street(rng)
        write_json("street.json", street)
        options = Options(words=[], share=share_by_counts(street), limit=None)
        for command, *rest in (["plan", "--save", "plan.json"], ["check", "plan.json"]):
            run = greenwave(command, "street.json", *rest, "--svg", "plan.svg")
            audit_output(run, street, read_json("plan.json"), options, seen)

    print_counts(seen)


main()
