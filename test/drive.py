#!/usr/bin/env python3
"""Plans random streets with the built program, and audits what it prints, draws and saves.

This works from README.md's rules in exact fractions, so it covers what the proofs take as given:
decoding the files, and all that's printed or drawn.
"""
import random
from collections import Counter
from fractions import Fraction
from itertools import compress

import audit_text
from audit_commands import audit_output, audit_planning, print_counts
from model import TENTH, allowed_cycles
from program import greenwave, read_json, write_json
from random_inputs import random_options, random_street


def audit_delay(name, street, options):
    run = greenwave("delay", "street.json", name, *options.words)
    assert (run.returncode, run.stderr) == (0, ""), run.stderr
    audit_text.audit_delay(run.stdout, street, read_json(name), options.limit)


def audit_compare(street, bands_by_file, options, seen):
    words, share, limit = options
    run = greenwave("compare", "street.json", *bands_by_file, *words)
    assert run.returncode == 0
    rows = audit_text.table_rows(run.stdout, share).values()
    ranks = [
        audit_text.audit_rating(cells, street, read_json(name), bands, share, limit)
        for cells, (name, bands) in zip(rows, bands_by_file.items())
    ]
    allowed = [read_json(name)["cycle"] in allowed_cycles(street) for name in bands_by_file]
    best = min(compress(ranks, allowed), default=None)
    assert list(map(audit_text.is_marked_best, rows)) == [rank == best for rank in ranks]
    seen["better plans that aren't allowed"] += best != min(ranks)


def edit_by_hand(rng, plan):
    """An engineer moves some offsets, so that the bands are no longer the planner's."""
    for timing in rng.sample(plan["signals"], min(2, len(plan["signals"]))):
        timing["offset"] = Fraction(rng.randrange(int(plan["cycle"] * 10)), 10)
    # Sometimes the main street gets more time too, whether or not that cycle is allowed.
    extra = rng.choice([0, 0, rng.randint(1, 200)])
    plan["cycle"] += extra
    for timing in plan["signals"]:
        timing["splits"]["2"] += extra
        timing["splits"]["6"] += extra


def audit_every_command(rng, street, options, seen):
    planned = audit_planning(street, options, TENTH, seen)
    if planned is None:
        return

    plan, bands, _ = planned
    assert any(width for _, width in bands.values())
    audit_delay("plan.json", street, options)

    edit_by_hand(rng, plan)
    write_json("moved.json", plan)
    run = greenwave("check", "street.json", "moved.json", "--svg", "plan.svg", *options.words)
    moved_bands = audit_output(run, street, plan, options, seen)
    audit_delay("moved.json", street, options)
    audit_compare(street, {"moved.json": moved_bands, "plan.json": bands}, options, seen)


def main():
    rng, seen = random.Random(1), Counter()
    for _ in range(300):
        street = random_street(rng)
        write_json("street.json", street)
        audit_every_command(rng, street, random_options(rng, street), seen)

    print_counts(seen)
    assert seen["bands"] > 200 and seen["lagging turns"] > 100
    for kind in ["refused streets", "wrapped bands", "missing bands", "overloaded plans"]:
        assert seen[kind] > 20, kind
    for kind in ["short yellows", "short walks", "short clearances", "moved labels"]:
        assert seen[kind] > 100, kind
    assert seen["plans over the limit"] > 20
    assert seen["better plans that aren't allowed"] > 0


main()
