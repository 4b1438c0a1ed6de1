#!/usr/bin/env python3
"""Plans random streets with --whole-seconds, and audits them as drive.py does.

Most have hardly enough time for their slowest signal, since that's where rounding can do harm.
"""
import math
import random
from collections import Counter

import audit_text
from audit_commands import audit_planning, print_counts
from model import allowed_cycles, can_carry, find_phase, load, minimum, shortest_cycle, split
from program import greenwave, read_json, write_json
from random_inputs import random_options, random_street


def rounded_splits(signal, timing):
    """Follows README.md's steps, whether or not the result is safe."""
    found = {number: math.ceil(split(timing, number)) for number in (1, 3, 4, 5, 7, 8)}
    side = max(found[3] + found[4], found[7] + found[8])
    for main, turn, left, through in ((2, 1, 3, 4), (6, 5, 7, 8)):
        last = max((n for n in (left, through) if find_phase(signal, n)), default=through)
        found[last] += side - found[left] - found[through]
        gained = sum(found[n] - split(timing, n) for n in (turn, left, through))
        found[main] = split(timing, main) - gained
    return found


def audit_rounding(street, plan, exact, seen):
    for signal, timing, before in zip(street["signals"], plan["signals"], exact["signals"]):
        assert timing["offset"] in range(int(plan["cycle"]))
        assert all(time % 1 == 0 for time in timing["splits"].values())
        expected = rounded_splits(signal, before)
        is_safe = all(time >= minimum(signal, number) for number, time in expected.items())
        rounded = {"splits": {str(number): time for number, time in expected.items()}}
        if is_safe and not is_overloaded(signal, rounded, plan["cycle"], (2, 6)):
            assert {number: split(timing, number) for number in expected} == expected
            seen["rounded signals"] += 1
        else:
            seen["signals divided afresh"] += 1


def is_overloaded(signal, timing, cycle, numbers):
    return any(load(signal, timing, cycle, number) > 1 for number in numbers)


def audit_rows(rng, street, options):
    """A row of `cycles` rates what `plan --cycle` gives, which overloads no signal needlessly."""
    words, share, limit = options
    rows = audit_text.table_rows(greenwave("cycles", "street.json", *words).stdout, share)
    fitting = [cycle for cycle in allowed_cycles(street) if rows[f"{cycle} s"][0] != "-"]
    for cycle in rng.sample(fitting, min(3, len(fitting))):
        run = greenwave("plan", "street.json", "--save", "row.json", "--cycle", str(cycle), *words)
        plan = read_json("row.json")
        bands = audit_text.audit(run.stdout, street, plan, share, limit)
        audit_text.audit_rating(rows[f"{cycle} s"], street, plan, bands, share, limit)
        for signal, timing in zip(street["signals"], plan["signals"]):
            numbers = [phase["phase"] for phase in signal["phases"]]
            assert is_overloaded(signal, timing, cycle, numbers) != can_carry(signal, cycle)


def audit_whole_seconds(rng, street, options, seen):
    whole = options._replace(words=[*options.words, "--whole-seconds"])
    planned = audit_planning(street, whole, 1, seen)
    if planned is None:
        return

    plan, _, printed = planned
    audit_rows(rng, street, whole)
    assert greenwave("check", "street.json", "plan.json", *options.words).stdout == printed

    in_tenths = ["--save", "exact.json", "--cycle", str(plan["cycle"]), *options.words]
    assert greenwave("plan", "street.json", *in_tenths).returncode == 0
    audit_rounding(street, plan, read_json("exact.json"), seen)


def main():
    rng, seen = random.Random(1), Counter()
    for _ in range(200):
        street = random_street(rng)
        if rng.random() < 0.7:
            need = max(shortest_cycle(signal, unit=1) for signal in street["signals"])
            longest = need + rng.choice([-1, 0, 0, 0, 1])
            street["cycle"] = {"min": need - 4, "max": longest, "step": 1}
        write_json("street.json", street)
        audit_whole_seconds(rng, street, random_options(rng, street), seen)

    print_counts(seen)
    assert seen["rounded signals"] > 500 and seen["refused streets"] > 20
    assert seen["signals divided afresh"] > 10


main()
