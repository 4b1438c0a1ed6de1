"""Audits what the plan and check commands print, against the street's file and the plan's."""
import math
import re
from fractions import Fraction

import model

TITLES = {1: "inbound left", 2: "outbound through", 5: "outbound left", 6: "inbound through"}


def rounded_up(load):
    return Fraction(math.ceil(load * 100), 100)


def sheet_row(signal, timing, cycle, number, start):
    ring, split = (1 if number <= 4 else 2), model.split(timing, number)
    phase = model.find_phase(signal, number)
    if phase is None:
        return [ring, number, "waits in red", start, split]
    title = TITLES.get(number, "side left" if number % 2 else "side through")
    return [
        *(ring, number, title, start, split),
        *(model.minimum(signal, number), model.green(signal, timing, number)),
        *(phase["yellow"], phase["all_red"], rounded_up(model.load(signal, timing, cycle, number))),
    ]


def audit_sheet(sheet, signal, timing, cycle):
    heading, columns, *lines = sheet.splitlines()
    name, offset = re.fullmatch(r"(\w+): offset ([\d.]+) s", heading).groups()
    assert (name, Fraction(offset)) == (signal["name"], timing["offset"])
    assert columns.split() == "Ring Phase Start Split Minimum Green Yellow All-red v/c".split()
    rows = []
    for line in lines:
        ring, number, title, times = re.fullmatch(r" +(\d) +(\d) (\D+?) +(\d.*)", line).groups()
        rows.append([int(ring), int(number), title, *map(Fraction, times.split())])
    starts = model.starts(timing).items()
    assert rows == [sheet_row(signal, timing, cycle, *start) for start in starts], sheet


def audit(printed, street, plan):
    """Returns the start and the width of each direction's band, if it has one."""
    summary, _, *sheets = printed.split("\n\n")
    assert len(sheets) == len(street["signals"])
    for sheet, signal, timing in zip(sheets, street["signals"], plan["signals"]):
        audit_sheet(sheet, signal, timing, plan["cycle"])

    bands = {}
    pattern = r"^(\w+) band: ([\d.]+) s .* from ([\d.]+) s"
    for direction, width, start in re.findall(pattern, summary, re.M):
        assert Fraction(width) <= model.drivable_for(street, plan, direction.lower(), Fraction(start))
        bands[direction.lower()] = Fraction(start), Fraction(width)
    return bands
