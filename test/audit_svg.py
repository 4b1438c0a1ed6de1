"""Audits what a picture shows, by reading its shapes back into times."""
import math
import re
import unicodedata
from collections import namedtuple
from itertools import accumulate
from xml.etree import ElementTree

import model
from audit_text import seconds

LIGHTS = {"#2e9e4f": "green", "#f2c230": "yellow", "#d64541": "red"}
RING_COLORS = {**LIGHTS, "#b9e2c4": "green", "#f3d3d2": "waiting", "#222": "barrier"}
WIDTH = 960

# Coordinates are written to a tenth of a pixel, so an edge may be off by this much.
BLUR = 0.15


def number(shape, name):
    return float(shape.get(name, 0))


def measure_from(picture, left):
    """Makes every x a distance from the plot's left edge, which long names can move."""
    for shape in picture.iter():
        for name in {"x", "x1", "x2"} & shape.attrib.keys():
            shape.set(name, number(shape, name) - left)
        if "points" in shape.attrib:
            points = (point.split(",") for point in shape.get("points").split())
            shape.set("points", [(float(x) - left, float(y)) for x, y in points])


def x_at(time, shown):
    return WIDTH * float(time / shown)


def row_at(rects, y):
    return [rect for rect in rects if abs(number(rect, "y") - y) < BLUR]


def color_at(row, x):
    """Later shapes are painted over earlier ones."""
    under = [rect for rect in row if 0 <= x - number(rect, "x") < number(rect, "width")]
    return RING_COLORS[under[-1].get("fill")]


def audit_stretches(row, stretches, shown):
    """Looks just inside both ends of each stretch that's in view, and at its middle."""
    for color, start, end in stretches:
        left, right = x_at(max(start, 0), shown) + BLUR, x_at(min(end, shown), shown) - BLUR
        if left < right:
            for x in (left, (left + right) / 2, right):
                assert color_at(row, x) == color, (color, start, end)


def lights(signal, timing, phase, start, end):
    yellow = start + model.green(signal, timing, phase)
    red = yellow + model.find_phase(signal, phase)["yellow"]
    return [("green", start, yellow), ("yellow", yellow, red), ("red", red, end)]


def light_bars(picture):
    """Returns each signal's two bars. Those of close signals can share a y, so it goes by order."""
    bars = []
    for rect in picture.findall("{*}g/{*}rect"):
        if LIGHTS[rect.get("fill")] == "red":
            bars.append([])
        bars[-1].append(rect)
    return list(zip(bars[::2], bars[1::2]))


def audit_light_bars(bars, signal, timing, cycle, level):
    for bar, phase, y in zip(bars, (6, 2), (level - 5.5, level + 0.5)):
        row = row_at(bar, y)
        for lap in range(-2, 3):
            start = timing["offset"] + model.starts(timing)[phase] + lap * cycle
            audit_stretches(row, lights(signal, timing, phase, start, start + cycle), 3 * cycle)


def audit_rings(rects, signal, timing, cycle, top):
    for phase, start in model.starts(timing).items():
        y, split = top + (0 if phase <= 4 else 20), model.split(timing, phase)
        stretches = [("waiting", start, start + split)]
        if model.find_phase(signal, phase):
            stretches = lights(signal, timing, phase, start, start + split)
        audit_stretches(row_at(rects, y), stretches, cycle)

    barriers = [number(rect, "x") + 1.5 for rect in row_at(rects, top - 3)]
    times = [0, model.split(timing, 1) + model.split(timing, 2), cycle]
    assert [number(rect, "width") for rect in row_at(rects, top - 3)] == [3, 3, 3]
    assert all(abs(x - x_at(time, cycle)) < BLUR for x, time in zip(barriers, times))


def audit_band(polygons, street, cycle, levels, direction, start, width):
    """The band is drawn over each link, wherever its cars are in view, and nowhere else."""
    shown = 3 * cycle
    drawn = [polygon.get("points") for polygon in polygons]
    if not width:
        assert not drawn
        return

    # A trip may be drawn up to a tenth of a second early.
    early = WIDTH * 0.1 / shown

    def shows(points, corners):
        return len(points) == 4 and all(
            -early - BLUR < x - x_at(time, shown) < BLUR and abs(y - levels[at]) < BLUR
            for (x, y), (time, at) in zip(points, corners)
        )

    # Very short links' shapes can pass for each other, so they're taken in the order they're drawn.
    stops = list(model.trips(street, direction).items())
    for (near, leaves), (far, arrives) in sorted(zip(stops, stops[1:])):
        first_lap = math.floor(-(start + arrives + width) / cycle) + 1
        for lap in range(first_lap, math.ceil((shown - start - leaves) / cycle)):
            a, b = start + leaves + lap * cycle, start + arrives + lap * cycle
            corners = [(a, near), (a + width, near), (b + width, far), (b, far)]
            drawn.remove(next(points for points in drawn if shows(points, corners)))
    assert all(max(x for x, _ in points) < BLUR for points in drawn)


def columns(text):
    widths = (1 + (unicodedata.east_asian_width(c) in "WF") for c in text)
    return sum(width for c, width in zip(text, widths) if not unicodedata.combining(c))


def extent(text, column_width=8):
    """Returns a text's left and right ends."""
    width = column_width * columns(text.text)
    start = number(text, "x") - width * {"end": 1, "middle": 0.5, None: 0}[text.get("text-anchor")]
    return start, start + width


Box = namedtuple("Box", "left right top bottom")


def box(shape):
    """Text gets README.md's allowance for a phase's label, and reaches 3 below its baseline."""
    if shape.tag.endswith("line"):
        xs, ys = ([number(shape, axis + end) for end in "12"] for axis in "xy")
        return Box(*sorted(xs), *sorted(ys))
    x, y = number(shape, "x"), number(shape, "y")
    if shape.tag.endswith("text"):
        return Box(*extent(shape, 7), y - float(shape.get("font-size", 13)), y + 3)
    return Box(x, x + number(shape, "width"), y, y + number(shape, "height"))


def overlap(a, b):
    return a.top < b.bottom and b.top < a.bottom and a.left < b.right and b.left < a.right


def holds(outer, inner, slack):
    across = outer.left - slack <= inner.left and inner.right <= outer.right + slack
    return across and outer.top - slack <= inner.top and inner.bottom <= outer.bottom + slack


def joins(line, bar, label):
    ends = [Box(*(number(line, axis + end) for axis in "xxyy")) for end in "12"]
    return line.get("stroke") and holds(bar, ends[0], BLUR) and holds(label, ends[1], 2)


def audit_phase_labels(picture, plan, tops):
    """Each label is on its phase's bar or joined to it, and nothing is drawn over it."""
    drawn = [shape for shape in picture if re.search("}(rect|line|text)$", shape.tag)][1:]
    boxes = [box(shape) for shape in drawn]
    lines = [shape for shape in drawn if shape.tag.endswith("line")]
    texts = [at for at, shape in enumerate(drawn) if shape.text]
    labels = [at for at in texts if re.fullmatch(r"\d: [\d.]+ s", drawn[at].text)]
    for timing, top in zip(plan["signals"], tops):
        for phase, start in model.starts(timing).items():
            at, split = labels.pop(0), model.split(timing, phase)
            assert drawn[at].text == f"{phase}: {seconds(split)}"
            y = top + (0 if phase <= 4 else 20)
            bar = Box(x_at(start, plan["cycle"]), x_at(start + split, plan["cycle"]), y, y + 19)
            label = boxes[at]
            over = boxes[at + 1 :] + [boxes[other] for other in texts if other < at]
            assert not any(overlap(label, other) for other in over), drawn[at].text
            if not holds(bar, label, BLUR):
                assert not any(overlap(label, other) for other in boxes[:at]), drawn[at].text
                lines.remove(next(line for line in lines if joins(line, bar, label)))
    assert not labels


def audit_name(shown, name):
    if columns(name) <= 60:
        assert shown == name
        return

    # A wide character can't be split, and an accent stays with its letter.
    head, tail = shown.split("…")
    assert name.startswith(head) and name.endswith(tail)
    assert columns(shown) == 60 or (columns(shown) == 59 and 2 in map(columns, name)), shown
    assert 28 <= columns(head) <= 30
    assert not any(map(unicodedata.combining, (name[len(head)], tail[0]))), shown


def room_between(upper, lower):
    """A label is a name, in 13-pixel type, above a detail that reaches 3 below its baseline."""
    return number(lower[0], "y") - 13 - (number(upper[1], "y") + 3)


def audit_label_places(labels, levels, lines):
    rooms = [room_between(upper, lower) for lower, upper in zip(labels, labels[1:])]
    assert all(room >= 0 for room in rooms)
    for at, ((name, _), level) in enumerate(zip(labels, levels)):
        middle = number(name, "y") + 2
        line = next((line for line in lines if abs(number(line, "y1") - middle) < BLUR), None)
        if line is None:
            assert abs(middle - level) < BLUR
            continue

        # A label only moves if it's pushed, and its line reaches from it to its bars.
        assert min(rooms[max(at - 1, 0) : at + 1]) < 3
        assert 0 < number(line, "x1") - number(name, "x") < 8 and number(line, "x2") == 0
        assert abs(number(line, "y2") - level) < BLUR and line.get("stroke")
        lines.remove(line)
    assert not lines


def audit(path, street, plan, bands, band_lines):
    """Returns how many labels had to move."""
    picture, cycle = ElementTree.parse(path).getroot(), plan["cycle"]
    plot = picture.find(".//{*}clipPath/{*}rect")
    left = number(plot, "x")
    measure_from(picture, left)
    shapes = list(picture.iter())
    rects = [rect for rect in picture.iterfind(".//{*}rect") if rect.get("fill") in RING_COLORS]
    texts = picture.findall(".//{*}text")

    axis = [text for text in texts if text.get("text-anchor") == "middle"]
    assert len(axis) == 7
    for half, text in enumerate(axis):
        assert text.text == seconds(half * cycle / 2)
        assert abs(number(text, "x") - x_at(half, 6)) < BLUR

    # Each signal is named twice: beside its lights, and then beside its rings.
    beside = [text for text in texts if text.get("text-anchor") == "end"]
    labels = list(zip(beside[::2], beside[1::2]))
    bar_labels, ring_labels, bars = labels[::2], labels[1::2], light_bars(picture)
    assert len(bar_labels) == len(ring_labels) == len(bars) == len(street["signals"])
    levels = [number(outbound[0], "y") - 0.5 for _, outbound in bars]
    places = list(accumulate(signal.get("distance", 0) for signal in street["signals"]))
    for at, (signal, timing) in enumerate(zip(street["signals"], plan["signals"])):
        (upper, place), (lower, offset) = bar_labels[at], ring_labels[at]
        audit_name(upper.text, signal["name"])
        assert lower.text == upper.text
        unit = "ft" if street["units"] == "us" else "m"
        assert place.text == f"{float(places[at]):g} {unit}"
        assert offset.text == f"offset {seconds(timing['offset'])}"
        audit_light_bars(bars[at], signal, timing, cycle, levels[at])
        audit_rings(rects, signal, timing, cycle, number(lower, "y") - 16)
        band_lines = [line.replace(signal["name"], upper.text) for line in band_lines]

    audit_phase_labels(picture, plan, [number(name, "y") - 16 for name, _ in ring_labels])
    lines = [line for line in picture.findall(".//{*}line") if number(line, "x1") < 0]
    moved = len(lines)
    audit_label_places(bar_labels, levels, lines)
    from_the_top = [bar_labels[0], *ring_labels]
    assert all(room_between(*pair) >= 0 for pair in zip(from_the_top, from_the_top[1:]))

    # Nothing is cut off by the plot's edges, or by the page's.
    assert number(plot, "width") == WIDTH and left + WIDTH < number(picture, "width")
    assert picture.get("viewBox") == f"0 0 {picture.get('width')} {picture.get('height')}"
    assert all(0 <= left + x <= number(picture, "width") for text in texts for x in extent(text))
    title = next(text for text in texts if text.text == f"{street['name']}: cycle {seconds(cycle)}")
    assert all(0 <= left + x <= number(picture, "width") for x in extent(title, 14))
    assert all(6 < level - number(plot, "y") < number(plot, "height") - 6 for level in levels)
    assert all(0 < number(text, "y") < number(picture, "height") for text in texts)

    height = levels[0] - levels[-1]
    for level, place in zip(levels[1:], places[1:]):
        assert height > 0 and abs(levels[0] - level - height * place / places[-1]) < BLUR

    # A band's color is the one that the legend shows before its line.
    for (direction, band), line in zip(bands.items(), band_lines):
        swatch = shapes[[shape.text for shape in shapes].index(line) - 1]
        polygons = picture.findall(f".//{{*}}polygon[@fill='{swatch.get('fill')}']")
        audit_band(polygons, street, cycle, levels, direction, *band)
    return moved
