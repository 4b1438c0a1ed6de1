#!/usr/bin/env python3
"""Plans random streets with the built program, and audits what it prints and saves.

This works from README.md's rules in exact fractions, so it covers what the proofs take as given:
reading the files, converting the units, and printing the bands.
"""
import json
import os
import random
import re
import subprocess
from fractions import Fraction

rng = random.Random(1)


def random_phase(number):
    phase = {
        "phase": number,
        "volume": rng.randrange(900 if number in (2, 6) else 250),
        "min_green": rng.randint(30, 120) / 10,
        "yellow": rng.randint(30, 50) / 10,
        "all_red": rng.randint(0, 25) / 10,
    }
    if number in (1, 5):
        phase["order"] = rng.choice(["lead", "lag", "either"])
    if number % 2 == 0 and rng.random() < 0.6:
        phase["crossing"] = {"walk": rng.randint(4, 10), "clearance": rng.randint(50, 250) / 10}
    return phase


def random_street():
    signals = []
    for at in range(rng.randint(1, 9)):
        numbers = [2, 6] + rng.sample([1, 5], rng.randint(0, 2))
        numbers += rng.sample([3, 4, 7, 8], rng.randint(1, 4))
        signal = {"name": f"S{at}", "phases": [random_phase(number) for number in numbers]}
        if at > 0:
            signal["distance"] = rng.randint(500, 20000) / 10
            for key in rng.sample(["outbound_speed", "inbound_speed"], rng.randint(0, 2)):
                signal[key] = rng.randint(150, 600) / 10
        signals.append(signal)
    cycle = {"min": 40, "max": rng.randint(60, 150), "step": rng.choice([1, 5, 7])}
    units = rng.choice(["us", "metric"])
    return {"name": "Main", "units": units, "speed": 35, "cycle": cycle, "signals": signals}


def load(name):
    with open(name) as file:
        return json.load(file, parse_float=Fraction)


def find_phase(signal, number):
    return next((phase for phase in signal["phases"] if phase["phase"] == number), None)


def minimum(signal, number):
    phase = find_phase(signal, number)
    if phase is None:
        return 0
    crossing = sum(phase.get("crossing", {}).values())
    return max(phase["min_green"], crossing) + phase["yellow"] + phase["all_red"]


def shortest_cycle(signal):
    def ring(left):
        return minimum(signal, left) + minimum(signal, left + 1)

    return max(ring(1), ring(5)) + max(ring(3), ring(7))


def audit_splits(signal, timing, cycle):
    split = [timing["splits"].get(str(number), 0) for number in range(9)]
    assert split[1] + split[2] == split[5] + split[6]
    assert sum(split[1:5]) == sum(split[5:9]) == cycle
    assert all(split[number] >= minimum(signal, number) for number in range(1, 9))
    for left in (1, 5):
        order = (find_phase(signal, left) or {"order": "lead"})["order"]
        assert order == "either" or (left in timing["lagging"]) == (order == "lag")


def audit_band(street, plan, direction, start, width):
    signals = street["signals"]
    through = 2 if direction == "outbound" else 6
    route = range(len(signals)) if through == 2 else range(len(signals) - 1, -1, -1)
    per_second = Fraction(5280 if street["units"] == "us" else 1000, 3600)
    now = start
    for step, at in enumerate(route):
        if step > 0:
            road = signals[at if through == 2 else at + 1]
            now += road["distance"] / (road.get(f"{direction}_speed", street["speed"]) * per_second)
        timing, phase = plan["signals"][at], find_phase(signals[at], through)
        left = 0 if through - 1 in timing["lagging"] else timing["splits"].get(str(through - 1), 0)
        green = timing["splits"][str(through)] - phase["yellow"] - phase["all_red"]
        assert (now - timing["offset"] - left) % plan["cycle"] + width <= green


refused = bands = wrapped = 0
for _ in range(300):
    with open("street.json", "w") as file:
        json.dump(random_street(), file)
    street = load("street.json")
    command = [os.environ["PROGRAM"], "plan", "street.json", "--save", "plan.json"]
    run = subprocess.run(command, capture_output=True, text=True)
    allowed = range(street["cycle"]["min"], street["cycle"]["max"] + 1, street["cycle"]["step"])
    misfits = [s["name"] for s in street["signals"] if shortest_cycle(s) > allowed[-1]]
    assert run.returncode == (1 if misfits else 0), run.stderr
    assert re.findall(r"^(\w+) needs at least", run.stderr, re.M) == misfits
    if misfits:
        refused += 1
        continue

    plan = load("plan.json")
    assert plan["cycle"] in allowed
    for signal, timing in zip(street["signals"], plan["signals"]):
        audit_splits(signal, timing, plan["cycle"])
    printed = re.findall(r"^(\w+) band: ([\d.]+) s .* from ([\d.]+) s", run.stdout, re.M)
    assert printed
    for direction, width, start in printed:
        audit_band(street, plan, direction.lower(), Fraction(start), Fraction(width))
        bands += 1
        wrapped += Fraction(start) + Fraction(width) > plan["cycle"]

print(f"{refused} streets refused, and {bands} bands driven, of which {wrapped} wrap")
assert refused > 20 and bands > 200 and wrapped > 20
