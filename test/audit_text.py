"""Audits what the commands print, against the street's file and the plan's."""
import math
import re
from fractions import Fraction

import model
from model import TENTH

TITLES = {1: "inbound left", 2: "outbound through", 5: "outbound left", 6: "inbound through"}
MARKS = {"green": "=", "yellow": "-", "red": "."}


def rounded_up(load):
    return Fraction(math.ceil(load * 100), 100)


def percent(fraction):
    return f"{math.floor(fraction * 1000) / 10:.1f}%"


def seconds(time):
    return f"{float(time):.1f}".removesuffix(".0") + " s"


def phase_title(number):
    return TITLES.get(number, "side left" if number % 2 else "side through")


def sheet_row(signal, timing, cycle, number, start):
    ring, split = (1 if number <= 4 else 2), model.split(timing, number)
    phase = model.find_phase(signal, number)
    if phase is None:
        return [ring, number, "waits in red", start, split]
    return [
        *(ring, number, phase_title(number), start, split),
        *(model.minimum(signal, number), model.green(signal, timing, number)),
        *(phase["yellow"], phase["all_red"], rounded_up(model.load(signal, timing, cycle, number))),
    ]


def audit_sheet(sheet, signal, timing, cycle):
    heading, columns, *lines = sheet.splitlines()
    name, offset = re.fullmatch(r"(\S+): offset ([\d.]+) s", heading).groups()
    assert (name, Fraction(offset)) == (signal["name"], timing["offset"])
    assert columns.split() == "Ring Phase Start Split Minimum Green Yellow All-red v/c".split()
    rows = []
    for line in lines:
        ring, number, title, times = re.fullmatch(r" +(\d) +(\d) (\D+?) +(\d.*)", line).groups()
        rows.append([int(ring), int(number), title, *map(Fraction, times.split())])
    starts = model.starts(timing).items()
    assert rows == [sheet_row(signal, timing, cycle, *start) for start in starts], sheet


def audit_band(line, street, plan, direction):
    """Returns the band's start and width. They're both 0 if there's none."""
    start = width = 0
    if line != f"{direction.title()} band: none":
        width, start, _ = map(Fraction, re.findall(r" ([\d.]+) s", line))
        cycle, end = plan["cycle"], start + width
        until = seconds(end) if end <= cycle else f"{seconds(end - cycle)} of the next cycle"
        first = street["signals"][0 if direction == "outbound" else -1]["name"]
        assert line == (
            f"{direction.title()} band: {seconds(width)} ({percent(width / cycle)}), "
            f"passing {first} from {seconds(start)} to {until}"
        )
        assert start < cycle and 0 < width <= model.drivable_for(street, plan, direction, start)
    assert model.widest_band(street, plan, direction) - width <= 2 * TENTH
    return start, width


def safety_times(phase):
    """Yields each time that somebody relies on, and the least that needs no warning."""
    if phase["yellow"] > 0:
        yield "yellow", phase["yellow"], 3
    if "crossing" in phase:
        yield "walk", phase["crossing"]["walk"], 4
        yield "pedestrian clearance", phase["crossing"]["clearance"], 4


def delay_warnings(street, plan, limit):
    for name, number, delay in model.minor_delays(street, plan) if limit else []:
        if delay > limit:
            excess = f"a delay of {seconds(delay)}, over the limit of {limit} s"
            yield f"{name}, phase {number} has {excess}"


def warnings(street, plan, widths, share, limit):
    if plan["cycle"] not in model.allowed_cycles(street):
        yield "this isn't one of the street's allowed cycles"
    if model.is_lopsided(*widths, share):
        yield "a band of under 4 s carries hardly any traffic"
    for name, number, load in model.loads(street, plan):
        if load > 1:
            shown = f"v/c {float(rounded_up(load)):.2f}"
            yield f"{name}, phase {number} has more traffic than it can carry ({shown})"
    for signal in street["signals"]:
        for phase in sorted(signal["phases"], key=lambda phase: phase["phase"]):
            place = f"{signal['name']}, phase {phase['phase']}"
            for title, time, enough in safety_times(phase):
                if time < enough:
                    yield f"{place} has a {title} of only {seconds(time)}"
    yield from delay_warnings(street, plan, limit)


def audit_summary(summary, street, plan, share, limit):
    heading, outbound, inbound, score, *rest = summary.splitlines()
    assert heading == f"{street['name']}: cycle {seconds(plan['cycle'])}"
    bands = {
        "outbound": audit_band(outbound, street, plan, "outbound"),
        "inbound": audit_band(inbound, street, plan, "inbound"),
    }
    widths = [width for _, width in bands.values()]
    assert score == (
        f"Score: {percent(model.score(*widths, share, plan['cycle']))} of the cycle, "
        f"weighted {share}% outbound and {100 - share}% inbound"
    )
    assert rest == [f"Warning: {line}" for line in warnings(street, plan, widths, share, limit)]
    return bands


def audit_diagram(diagram, street, plan, bands):
    cycle = plan["cycle"]
    # Each column shows the tenth of a second that's in its middle.
    times = [(2 * column + 1) * cycle / Fraction(120) // TENTH * TENTH for column in range(60)]
    lines = iter(diagram.splitlines())
    for direction, (start, width) in bands.items():
        assert next(lines).split() == f"{direction.title()} 0 s {seconds(cycle)}".split()
        for at, trip in model.earliest_arrivals(street, direction).items():
            arrival = start + trip
            strip = "".join(
                "#"
                if (time - arrival) % cycle < width
                else MARKS[model.light(street, plan, at, model.THROUGH[direction], time)]
                for time in times
            )
            assert next(lines).split() == [street["signals"][at]["name"], f"|{strip}|"], diagram


def audit(printed, street, plan, share, limit):
    """Returns the start and the width of each direction's band."""
    summary, diagram, *sheets = printed.split("\n\n")
    assert len(sheets) == len(street["signals"])
    for sheet, signal, timing in zip(sheets, street["signals"], plan["signals"]):
        audit_sheet(sheet, signal, timing, plan["cycle"])
    bands = audit_summary(summary, street, plan, share, limit)
    audit_diagram(diagram, street, plan, bands)
    return bands


def verdict(phases):
    mean = model.mean_delay(phases)
    return f"delay {seconds(mean)} a car, level {model.level(mean)}" if phases else "no traffic"


def audit_delay_table(table, signal, timing, cycle, phases):
    heading, *lines = table.splitlines()
    assert heading == f"{signal['name']}: {verdict(phases)}"
    rows = [["Phase", "Volume", "v/c", "On green", "Delay", "Level"]] if phases else []
    for number, volume, on_green, delay in phases:
        load = model.load(signal, timing, cycle, number)
        rows.append([
            *(f"{number} {phase_title(number)}", str(volume), f"{float(rounded_up(load)):.2f}"),
            *(percent(on_green), f"{float(delay):.1f}", "F" if load > 1 else model.level(delay)),
        ])
    assert [re.split("  +", line.strip()) for line in lines] == rows, table


def audit_delay(printed, street, plan, limit):
    summary, *tables = printed.split("\n\n")
    delays, cycle = model.delays(street, plan), plan["cycle"]
    heading, *rest = summary.splitlines()
    assert heading == f"{street['name']}: cycle {seconds(cycle)}, {verdict(sum(delays, []))}"
    assert rest == [f"Warning: {line}" for line in delay_warnings(street, plan, limit)]
    assert len(tables) == len(delays)
    for table, signal, timing, phases in zip(tables, street["signals"], plan["signals"], delays):
        audit_delay_table(table, signal, timing, cycle, phases)


def table_rows(printed, share):
    """Returns the cells of each row that cycles or compare prints, by its label."""
    heading, _, *lines = printed.splitlines()
    assert heading.endswith(f"weighted {share}% outbound and {100 - share}% inbound")
    return {label: cells for label, *cells in (re.split("  +", line) for line in lines)}


def audit_rating(cells, street, plan, bands, share, limit):
    """Returns the plan's rank, which is lowest for the best."""
    widths = [width for _, width in bands.values()]
    score = model.score(*widths, share, plan["cycle"])
    worst = max(load for _, _, load in model.loads(street, plan))
    mean = model.mean_delay(sum(model.delays(street, plan), []))
    worst_minor = max((delay for _, _, delay in model.minor_delays(street, plan)), default=None)
    assert cells[:6] == [
        *(f"{float(width):.1f} s" for width in widths),
        *(percent(score), f"{float(rounded_up(worst)):.2f}"),
        *("-" if delay is None else f"{float(delay):.1f} s" for delay in (mean, worst_minor)),
    ]
    overload = math.ceil(max(worst, 1) * 1000)
    excess = max(worst_minor - limit, 0) if limit and worst_minor else 0
    is_lopsided = model.is_lopsided(*widths, share)
    faults = {
        "over capacity": worst > 1,
        "over the delay limit": excess > 0,
        "no useful two-way band": is_lopsided,
        "not an allowed cycle": plan["cycle"] not in model.allowed_cycles(street),
    }
    assert remarks(cells) == ["best"] * is_marked_best(cells) + list(filter(faults.get, faults))
    return overload, excess, is_lopsided, -math.floor(score * 1000), plan["cycle"]


def remarks(cells):
    return cells[6].split(", ") if len(cells) == 7 else []


def is_marked_best(cells):
    return "best" in remarks(cells)
