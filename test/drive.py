#!/usr/bin/env python3
"""Plans random streets with the built program, and audits what it prints, draws and saves.

This works from README.md's rules in exact fractions, so it covers what the proofs take as given:
decoding the files, and all that's printed or drawn.
"""
import json
import os
import random
import re
import subprocess
from collections import Counter
from fractions import Fraction
from itertools import compress

import audit_svg
import audit_text
from model import TENTH, allowed_cycles, find_phase, is_for_pedestrians_only
from model import minimum, share_by_counts, shortest_cycle

rng = random.Random(1)
limit_rng = random.Random(2)
seen = Counter()


def random_phase(number):
    phase = {
        "phase": number,
        "volume": rng.randrange(900 if number in (2, 6) else 250),
        "yellow": rng.randint(30, 50) / 10,
        "all_red": rng.randint(0, 25) / 10,
    }
    if rng.random() < 0.8:
        phase["min_green"] = rng.randint(30, 120) / 10
    if rng.random() < 0.3:
        phase["lanes"] = rng.randint(1, 3)
    if rng.random() < 0.3:
        phase["saturation_flow"] = rng.randint(1200, 2200)
    if number in (1, 5):
        phase["order"] = rng.choice(["lead", "lag", "either"])
    if rng.random() < (0.1 if number % 2 else 0.6):
        phase["crossing"] = {"walk": rng.randint(4, 10), "clearance": rng.randint(50, 250) / 10}
        for key in phase["crossing"]:
            if rng.random() < 0.15:
                phase["crossing"][key] = rng.choice([1, 39, 40, rng.randint(1, 40)]) / 10
    if rng.random() < 0.15:
        phase["volume"] = 0
    if is_for_pedestrians_only(phase) and rng.random() < 0.3:
        phase["yellow"] = 0
    elif rng.random() < 0.2:
        phase["yellow"] = rng.choice([1, 29, 30, rng.randint(1, 30)]) / 10
    return phase


def random_name(at):
    """Names may be near the picture's limit or far past it, with wide letters and accents."""
    letters = rng.choice(["abcW", "abcW", "東京", ["a", "e\u0301", "東", "&"]])
    size = rng.choice([0, 0, 0, 0, 29, 58, 59, rng.randint(1, 150)])
    return f"S{at}" + "".join(rng.choices(letters, k=size))


def random_street():
    signals = []
    crowding = rng.choice([0, 0, 0.3, 0.8])
    for at in range(rng.randint(1, 9)):
        numbers = [2, 6] + rng.sample([1, 5], rng.randint(0, 2))
        numbers += rng.sample([3, 4, 7, 8], rng.randint(1, 4))
        signal = {"name": random_name(at), "phases": [random_phase(number) for number in numbers]}
        if at > 0:
            signal["distance"] = rng.randint(500, 20000) / 10
            if rng.random() < crowding:
                signal["distance"] = rng.choice([1, rng.randint(1, 500)]) / 10
            for key in rng.sample(["outbound_speed", "inbound_speed"], rng.randint(0, 2)):
                signal[key] = rng.randint(150, 600) / 10
        signals.append(signal)
    cycle = {"min": 40, "max": rng.randint(60, 150), "step": rng.choice([1, 5, 7])}
    units = rng.choice(["us", "metric"])
    return {"name": "Main", "units": units, "speed": 35, "cycle": cycle, "signals": signals}


def load(name):
    with open(name) as file:
        return json.load(file, parse_float=Fraction)


def save(name, contents):
    with open(name, "w") as file:
        json.dump(contents, file, default=float)


def greenwave(*words):
    return subprocess.run([os.environ["PROGRAM"], *words], capture_output=True, text=True)


def audit_splits(signal, timing, cycle):
    split = [timing["splits"].get(str(number), 0) for number in range(9)]
    assert split[1] + split[2] == split[5] + split[6]
    assert sum(split[1:5]) == sum(split[5:9]) == cycle
    assert all(split[number] >= minimum(signal, number) for number in range(1, 9))
    for left in (1, 5):
        order = (find_phase(signal, left) or {"order": "lead"})["order"]
        assert order == "either" or (left in timing["lagging"]) == (order == "lag")


def audit_output(run, street, plan, share, limit):
    assert (run.returncode, run.stderr) == (0, ""), run.stderr
    bands = audit_text.audit(run.stdout, street, plan, share, limit)
    band_lines = run.stdout.splitlines()[1:3]
    seen["moved labels"] += audit_svg.audit("plan.svg", street, plan, bands, band_lines)
    os.remove("plan.svg")
    for start, width in bands.values():
        seen["bands" if width else "missing bands"] += 1
        seen["wrapped bands"] += start + width > plan["cycle"]
    seen["lagging turns"] += sum(len(timing["lagging"]) for timing in plan["signals"])
    seen["overloaded plans"] += "more traffic" in run.stdout
    seen["plans over the limit"] += "over the limit" in run.stdout
    for time in ("yellow", "walk", "clearance"):
        seen[f"short {time}s"] += f"{time} of only" in run.stdout
    return bands


def audit_delay(name, street, limit, options):
    run = greenwave("delay", "street.json", name, *options)
    assert (run.returncode, run.stderr) == (0, ""), run.stderr
    audit_text.audit_delay(run.stdout, street, load(name), limit)


def audit_cycles(street, plan, bands, share, limit, options, unit=TENTH):
    rows = audit_text.table_rows(greenwave("cycles", "street.json", *options).stdout, share)
    assert list(rows) == [f"{cycle} s" for cycle in allowed_cycles(street)]
    needs = {signal["name"]: shortest_cycle(signal, unit) for signal in street["signals"]}
    for cycle, cells in zip(allowed_cycles(street), rows.values()):
        misfits = [name for name, need in needs.items() if need > cycle]
        assert (cells == [*"------", f"too short for {', '.join(misfits)}"]) == bool(misfits)
        assert audit_text.is_marked_best(cells) == (cycle == plan["cycle"])
        if cycle == plan["cycle"]:
            audit_text.audit_rating(cells, street, plan, bands, share, limit)


def audit_compare(street, bands_by_file, share, limit, options):
    run = greenwave("compare", "street.json", *bands_by_file, *options)
    assert run.returncode == 0
    rows = audit_text.table_rows(run.stdout, share).values()
    ranks = [
        audit_text.audit_rating(cells, street, load(name), bands, share, limit)
        for cells, (name, bands) in zip(rows, bands_by_file.items())
    ]
    allowed = [load(name)["cycle"] in allowed_cycles(street) for name in bands_by_file]
    best = min(compress(ranks, allowed), default=None)
    assert list(map(audit_text.is_marked_best, rows)) == [rank == best for rank in ranks]
    seen["better plans that aren't allowed"] += best != min(ranks)


def audit_street(street):
    weight = rng.choice([None, None, None, 0, 100, rng.randint(1, 99)])
    options = [] if weight is None else ["--outbound-weight", str(weight)]
    share = share_by_counts(street) if weight is None else weight
    limit = limit_rng.choice([None, None, limit_rng.randint(1, 50), limit_rng.randint(30, 120)])
    options += [] if limit is None else ["--max-delay", str(limit)]
    run = greenwave("plan", "street.json", "--save", "plan.json", "--svg", "plan.svg", *options)
    allowed = allowed_cycles(street)
    misfits = [s["name"] for s in street["signals"] if shortest_cycle(s) > allowed[-1]]
    assert run.returncode == (1 if misfits else 0), run.stderr
    assert re.findall(r"^(\S+) needs at least", run.stderr, re.M) == misfits
    if misfits:
        seen["refused streets"] += 1
        return

    plan = load("plan.json")
    assert plan["cycle"] in allowed
    for signal, timing in zip(street["signals"], plan["signals"]):
        audit_splits(signal, timing, plan["cycle"])
    bands = audit_output(run, street, plan, share, limit)
    assert any(width for _, width in bands.values())
    audit_cycles(street, plan, bands, share, limit, options)
    audit_delay("plan.json", street, limit, options)

    # An engineer moves some offsets by hand, so that the bands are no longer the planner's.
    for timing in rng.sample(plan["signals"], min(2, len(plan["signals"]))):
        timing["offset"] = Fraction(rng.randrange(int(plan["cycle"] * 10)), 10)
    # Sometimes the main street gets more time too, whether or not that cycle is allowed.
    extra = rng.choice([0, 0, rng.randint(1, 200)])
    plan["cycle"] += extra
    for timing in plan["signals"]:
        timing["splits"]["2"] += extra
        timing["splits"]["6"] += extra
    save("moved.json", plan)
    run = greenwave("check", "street.json", "moved.json", "--svg", "plan.svg", *options)
    moved_bands = audit_output(run, street, plan, share, limit)
    audit_delay("moved.json", street, limit, options)
    audit_compare(street, {"moved.json": moved_bands, "plan.json": bands}, share, limit, options)


if __name__ == "__main__":
    for _ in range(300):
        save("street.json", random_street())
        audit_street(load("street.json"))

    print(", ".join(f"{count} {kind}" for kind, count in seen.items()))
    assert seen["bands"] > 200 and seen["lagging turns"] > 100
    for kind in ["refused streets", "wrapped bands", "missing bands", "overloaded plans"]:
        assert seen[kind] > 20, kind
    for kind in ["short yellows", "short walks", "short clearances", "moved labels"]:
        assert seen[kind] > 100, kind
    assert seen["plans over the limit"] > 20
    assert seen["better plans that aren't allowed"] > 0
