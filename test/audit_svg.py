"""Audits what a picture shows, by reading its shapes back into times."""
import math
from itertools import accumulate
from xml.etree import ElementTree

import model
from audit_text import seconds

LIGHTS = {"#2e9e4f": "green", "#f2c230": "yellow", "#d64541": "red"}
RING_COLORS = {**LIGHTS, "#b9e2c4": "green", "#f3d3d2": "waiting", "#222": "barrier"}
LEFT, WIDTH = 210, 960

# Coordinates are written to a tenth of a pixel, so an edge may be off by this much.
BLUR = 0.15


def number(shape, name):
    return float(shape.get(name, 0))


def x_at(time, shown):
    return LEFT + WIDTH * float(time / shown)


def row_at(rects, y):
    return [rect for rect in rects if abs(number(rect, "y") - y) < BLUR]


def color_at(row, x):
    """Later shapes are painted over earlier ones."""
    under = [rect for rect in row if 0 <= x - number(rect, "x") < number(rect, "width")]
    return RING_COLORS[under[-1].get("fill")]


def audit_stretches(row, stretches, shown):
    """Looks just inside both ends of each stretch that's in view, and at its middle."""
    for color, start, end in stretches:
        left, right = x_at(max(start, 0), shown) + BLUR, x_at(min(end, shown), shown) - BLUR
        if left < right:
            for x in (left, (left + right) / 2, right):
                assert color_at(row, x) == color, (color, start, end)


def lights(signal, timing, phase, start, end):
    yellow = start + model.green(signal, timing, phase)
    red = yellow + model.find_phase(signal, phase)["yellow"]
    return [("green", start, yellow), ("yellow", yellow, red), ("red", red, end)]


def audit_light_bars(rects, signal, timing, cycle, level):
    for phase, y in ((6, level - 5.5), (2, level + 0.5)):
        row = row_at(rects, y)
        for lap in range(-2, 3):
            start = timing["offset"] + model.starts(timing)[phase] + lap * cycle
            audit_stretches(row, lights(signal, timing, phase, start, start + cycle), 3 * cycle)


def audit_rings(rects, texts, signal, timing, cycle, top):
    for phase, start in model.starts(timing).items():
        y, split = top + (0 if phase <= 4 else 20), model.split(timing, phase)
        stretches = [("waiting", start, start + split)]
        if model.find_phase(signal, phase):
            stretches = lights(signal, timing, phase, start, start + split)
        audit_stretches(row_at(rects, y), stretches, cycle)
        x = x_at(start, cycle) + 6
        labels = [text.text for text in row_at(texts, y + 14) if abs(number(text, "x") - x) < BLUR]
        assert f"{phase}: {seconds(split)}" in labels

    barriers = [number(rect, "x") + 1.5 for rect in row_at(rects, top - 3)]
    times = [0, model.split(timing, 1) + model.split(timing, 2), cycle]
    assert [number(rect, "width") for rect in row_at(rects, top - 3)] == [3, 3, 3]
    assert all(abs(x - x_at(time, cycle)) < BLUR for x, time in zip(barriers, times))


def audit_band(polygons, street, cycle, levels, direction, start, width):
    """The band is drawn over each link, wherever its cars are in view, and nowhere else."""
    shown = 3 * cycle
    drawn = [
        [tuple(map(float, point.split(","))) for point in polygon.get("points").split()]
        for polygon in polygons
    ]
    if not width:
        assert not drawn
        return

    # A trip may be drawn up to a tenth of a second early.
    early = WIDTH * 0.1 / shown

    def shows(points, corners):
        return len(points) == 4 and all(
            -early - BLUR < x - x_at(time, shown) < BLUR and abs(y - levels[at]) < BLUR
            for (x, y), (time, at) in zip(points, corners)
        )

    stops = list(model.trips(street, direction).items())
    for (near, leaves), (far, arrives) in zip(stops, stops[1:]):
        first_lap = math.floor(-(start + arrives + width) / cycle) + 1
        for lap in range(first_lap, math.ceil((shown - start - leaves) / cycle)):
            a, b = start + leaves + lap * cycle, start + arrives + lap * cycle
            corners = [(a, near), (a + width, near), (b + width, far), (b, far)]
            drawn.remove(next(points for points in drawn if shows(points, corners)))
    assert all(max(x for x, _ in points) < LEFT + BLUR for points in drawn)


def audit(path, street, plan, bands, band_lines):
    picture, cycle = ElementTree.parse(path).getroot(), plan["cycle"]
    shapes = list(picture.iter())
    rects = [rect for rect in picture.iterfind(".//{*}rect") if rect.get("fill") in RING_COLORS]
    texts = picture.findall(".//{*}text")

    axis = [text for text in texts if text.get("text-anchor") == "middle"]
    assert len(axis) == 7
    for half, text in enumerate(axis):
        assert text.text == seconds(half * cycle / 2)
        assert abs(number(text, "x") - x_at(half, 6)) < BLUR

    # Each signal is named twice: beside its lights, and then beside its rings.
    levels = []
    places = list(accumulate(signal.get("distance", 0) for signal in street["signals"]))
    for signal, timing, place in zip(street["signals"], plan["signals"], places):
        upper, lower = (at for at, text in enumerate(texts) if text.text == signal["name"])
        unit = "ft" if street["units"] == "us" else "m"
        assert texts[upper + 1].text == f"{float(place):g} {unit}"
        assert texts[lower + 1].text == f"offset {seconds(timing['offset'])}"
        levels.append(number(texts[upper], "y") + 2)
        audit_light_bars(rects, signal, timing, cycle, levels[-1])
        audit_rings(rects, texts, signal, timing, cycle, number(texts[lower], "y") - 16)

    # Nothing is cut off by the plot's edges, or by the page's.
    plot = picture.find(".//{*}clipPath/{*}rect")
    assert (number(plot, "x"), number(plot, "width")) == (LEFT, WIDTH)
    assert all(6 < level - number(plot, "y") < number(plot, "height") - 6 for level in levels)
    assert all(0 < number(text, "y") < number(picture, "height") for text in texts)

    height = levels[0] - levels[-1]
    for level, place in zip(levels[1:], places[1:]):
        assert height > 0 and abs(levels[0] - level - height * place / places[-1]) < BLUR

    # A band's color is the one that the legend shows before its line.
    for (direction, band), line in zip(bands.items(), band_lines):
        swatch = shapes[[shape.text for shape in shapes].index(line) - 1]
        polygons = picture.findall(f".//{{*}}polygon[@fill='{swatch.get('fill')}']")
        audit_band(polygons, street, cycle, levels, direction, *band)
