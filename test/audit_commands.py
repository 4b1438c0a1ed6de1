"""The audits of whole commands that several scripts share.

The street is in street.json. `unit` is what splits come in: a tenth, or a whole second. `seen` is
the script's Counter of the kinds of case that have come up.
"""
import os
import re

import audit_svg
import audit_text
from model import allowed_cycles, find_phase, minimum, shortest_cycle
from program import greenwave, read_json


def audit_splits(signal, timing, cycle):
    split = [timing["splits"].get(str(number), 0) for number in range(9)]
    assert split[1] + split[2] == split[5] + split[6]
    assert sum(split[1:5]) == sum(split[5:9]) == cycle
    assert all(split[number] >= minimum(signal, number) for number in range(1, 9))
    for left in (1, 5):
        order = (find_phase(signal, left) or {"order": "lead"})["order"]
        assert order == "either" or (left in timing["lagging"]) == (order == "lag")


def audit_output(run, street, plan, options, seen):
    """Audits what `plan` or `check` printed, and drew in plan.svg. Returns the bands."""
    assert (run.returncode, run.stderr) == (0, ""), run.stderr
    bands = audit_text.audit(run.stdout, street, plan, options.share, options.limit)
    band_lines = run.stdout.splitlines()[1:3]
    seen["moved labels"] += audit_svg.audit("plan.svg", street, plan, bands, band_lines)
    os.remove("plan.svg")
    for start, width in bands.values():
        seen["bands" if width else "missing bands"] += 1
        seen["wrapped bands"] += start + width > plan["cycle"]
    seen["lagging turns"] += sum(len(timing["lagging"]) for timing in plan["signals"])
    seen["overloaded plans"] += "more traffic" in run.stdout
    seen["plans over the limit"] += "over the limit" in run.stdout
    for time in ("yellow", "walk", "clearance"):
        seen[f"short {time}s"] += f"{time} of only" in run.stdout
    return bands


def audit_cycles(street, plan, bands, options, unit):
    words, share, limit = options
    rows = audit_text.table_rows(greenwave("cycles", "street.json", *words).stdout, share)
    assert list(rows) == [f"{cycle} s" for cycle in allowed_cycles(street)]
    needs = {signal["name"]: shortest_cycle(signal, unit) for signal in street["signals"]}
    for cycle, cells in zip(allowed_cycles(street), rows.values()):
        misfits = [name for name, need in needs.items() if need > cycle]
        assert (cells == [*"------", f"too short for {', '.join(misfits)}"]) == bool(misfits)
        assert audit_text.is_marked_best(cells) == (cycle == plan["cycle"])
        if cycle == plan["cycle"]:
            audit_text.audit_rating(cells, street, plan, bands, share, limit)


def audit_planning(street, options, unit, seen):
    """Audits `plan` and `cycles`, and leaves the plan in plan.json.

    Returns the plan, its bands and what `plan` printed, or None if no cycle fits.
    """
    files = ["--save", "plan.json", "--svg", "plan.svg"]
    run = greenwave("plan", "street.json", *files, *options.words)
    allowed = allowed_cycles(street)
    needs = [(signal["name"], shortest_cycle(signal, unit)) for signal in street["signals"]]
    misfits = [(name, audit_text.seconds(need)) for name, need in needs if need > allowed[-1]]
    assert run.returncode == (1 if misfits else 0), run.stderr
    assert re.findall(r"^(\S+) needs at least (.*):", run.stderr, re.M) == misfits
    if misfits:
        seen["refused streets"] += 1
        return None

    plan = read_json("plan.json")
    assert plan["cycle"] in allowed
    for signal, timing in zip(street["signals"], plan["signals"]):
        audit_splits(signal, timing, plan["cycle"])
    bands = audit_output(run, street, plan, options, seen)
    audit_cycles(street, plan, bands, options, unit)
    return plan, bands, run.stdout


def print_counts(seen):
    print(", ".join(f"{count} {kind}" for kind, count in seen.items()))
