#!/usr/bin/env python3
"""Plans random streets with --whole-seconds, and audits them as drive.py does.

Most have hardly enough time for their slowest signal, since that's where rounding can do harm.
"""
import math
import random
import re

import audit_text
import model
from drive import audit_cycles, audit_output, audit_splits, greenwave, load, random_street
from drive import rng, save, seen
from model import allowed_cycles, find_phase, minimum, share_by_counts, shortest_cycle, split

row_rng = random.Random(3)


def rounded_splits(signal, timing):
    """Follows README.md's steps, whether or not the result is safe."""
    found = {number: math.ceil(split(timing, number)) for number in (1, 3, 4, 5, 7, 8)}
    side = max(found[3] + found[4], found[7] + found[8])
    for main, turn, left, through in ((2, 1, 3, 4), (6, 5, 7, 8)):
        last = max((n for n in (left, through) if find_phase(signal, n)), default=through)
        found[last] += side - found[left] - found[through]
        gained = sum(found[n] - split(timing, n) for n in (turn, left, through))
        found[main] = split(timing, main) - gained
    return found


def audit_rounding(street, plan, exact):
    for signal, timing, before in zip(street["signals"], plan["signals"], exact["signals"]):
        audit_splits(signal, timing, plan["cycle"])
        assert timing["offset"] in range(int(plan["cycle"]))
        assert all(time % 1 == 0 for time in timing["splits"].values())
        expected = rounded_splits(signal, before)
        is_safe = all(time >= minimum(signal, number) for number, time in expected.items())
        rounded = {"splits": {str(number): time for number, time in expected.items()}}
        if is_safe and not is_overloaded(signal, rounded, plan["cycle"], (2, 6)):
            assert {number: split(timing, number) for number in expected} == expected
            seen["rounded signals"] += 1
        else:
            seen["signals divided afresh"] += 1


def is_overloaded(signal, timing, cycle, numbers):
    return any(model.load(signal, timing, cycle, number) > 1 for number in numbers)


def audit_rows(street, share, limit, whole):
    """A row of `cycles` rates what `plan --cycle` gives, which overloads no signal needlessly."""
    rows = audit_text.table_rows(greenwave("cycles", "street.json", *whole).stdout, share)
    fitting = [cycle for cycle in allowed_cycles(street) if rows[f"{cycle} s"][0] != "-"]
    for cycle in row_rng.sample(fitting, min(3, len(fitting))):
        run = greenwave("plan", "street.json", "--save", "row.json", "--cycle", str(cycle), *whole)
        plan = load("row.json")
        bands = audit_text.audit(run.stdout, street, plan, share, limit)
        audit_text.audit_rating(rows[f"{cycle} s"], street, plan, bands, share, limit)
        for signal, timing in zip(street["signals"], plan["signals"]):
            numbers = [phase["phase"] for phase in signal["phases"]]
            assert is_overloaded(signal, timing, cycle, numbers) != model.can_carry(signal, cycle)


def audit_street(street):
    weight = rng.choice([None, None, 0, 100, rng.randint(1, 99)])
    share = share_by_counts(street) if weight is None else weight
    limit = rng.choice([None, None, rng.randint(1, 50), rng.randint(30, 120)])
    options = [] if weight is None else ["--outbound-weight", str(weight)]
    options += [] if limit is None else ["--max-delay", str(limit)]
    whole = [*options, "--whole-seconds"]
    run = greenwave("plan", "street.json", "--save", "plan.json", "--svg", "plan.svg", *whole)
    needs = [(signal["name"], shortest_cycle(signal, unit=1)) for signal in street["signals"]]
    misfits = [(name, str(need)) for name, need in needs if need > allowed_cycles(street)[-1]]
    assert run.returncode == (1 if misfits else 0), run.stderr
    assert re.findall(r"^(\S+) needs at least (\d+) s", run.stderr, re.M) == misfits
    if misfits:
        seen["refused streets"] += 1
        return

    plan = load("plan.json")
    assert plan["cycle"] in allowed_cycles(street)
    bands = audit_output(run, street, plan, share, limit)
    audit_cycles(street, plan, bands, share, limit, whole, unit=1)
    audit_rows(street, share, limit, whole)
    assert greenwave("check", "street.json", "plan.json", *options).stdout == run.stdout

    cycle = ["--cycle", str(plan["cycle"])]
    assert greenwave("plan", "street.json", "--save", "exact.json", *cycle, *options).returncode == 0
    audit_rounding(street, plan, load("exact.json"))


for _ in range(200):
    save("street.json", random_street())
    street = load("street.json")
    if rng.random() < 0.7:
        need = max(shortest_cycle(signal, unit=1) for signal in street["signals"])
        street["cycle"] = {"min": need - 4, "max": need + rng.choice([-1, 0, 0, 0, 1]), "step": 1}
        save("street.json", street)
    audit_street(street)

print(", ".join(f"{count} {kind}" for kind, count in seen.items()))
assert seen["rounded signals"] > 500 and seen["refused streets"] > 20
assert seen["signals divided afresh"] > 10
