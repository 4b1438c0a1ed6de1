"""Draws random streets and options. Each script passes in its own seeded `rng`."""
import json
from collections import namedtuple
from fractions import Fraction

from model import is_for_pedestrians_only, share_by_counts

# `words` are for the command line, and should give the directions `share` and the delays `limit`.
Options = namedtuple("Options", "words share limit")


def random_phase(rng, number):
    phase = {
        "phase": number,
        "volume": rng.randrange(900 if number in (2, 6) else 250),
        "yellow": rng.randint(30, 50) / 10,
        "all_red": rng.randint(0, 25) / 10,
    }
    if rng.random() < 0.8:
        phase["min_green"] = rng.randint(30, 120) / 10
    if rng.random() < 0.3:
        phase["lanes"] = rng.randint(1, 3)
    if rng.random() < 0.3:
        phase["saturation_flow"] = rng.randint(1200, 2200)
    if number in (1, 5):
        phase["order"] = rng.choice(["lead", "lag", "either"])
    if rng.random() < (0.1 if number % 2 else 0.6):
        phase["crossing"] = {"walk": rng.randint(4, 10), "clearance": rng.randint(50, 250) / 10}
        for key in phase["crossing"]:
            if rng.random() < 0.15:
                phase["crossing"][key] = rng.choice([1, 39, 40, rng.randint(1, 40)]) / 10
    if rng.random() < 0.15:
        phase["volume"] = 0
    if is_for_pedestrians_only(phase) and rng.random() < 0.3:
        phase["yellow"] = 0
    elif rng.random() < 0.2:
        phase["yellow"] = rng.choice([1, 29, 30, rng.randint(1, 30)]) / 10
    return phase


def random_name(rng, prefix):
    """Names may be near the picture's limit or far past it, with wide letters and accents."""
    letters = rng.choice(["abcW", "abcW", "東京", ["a", "e\u0301", "東", "&"]])
    size = rng.choice([0, 0, 0, 0, 29, 58, 59, rng.randint(1, 150)])
    return prefix + "".join(rng.choices(letters, k=size))


def random_street(rng):
    signals = []
    crowding = rng.choice([0, 0, 0.3, 0.8])
    for at in range(rng.randint(1, 9)):
        numbers = [2, 6] + rng.sample([1, 5], rng.randint(0, 2))
        numbers += rng.sample([3, 4, 7, 8], rng.randint(1, 4))
        name = random_name(rng, prefix=f"S{at}")
        signal = {"name": name, "phases": [random_phase(rng, number) for number in numbers]}
        if at > 0:
            signal["distance"] = rng.randint(500, 20000) / 10
            if rng.random() < crowding:
                signal["distance"] = rng.choice([1, rng.randint(1, 500)]) / 10
            for key in rng.sample(["outbound_speed", "inbound_speed"], rng.randint(0, 2)):
                signal[key] = rng.randint(150, 600) / 10
        signals.append(signal)
    cycle = {"min": 40, "max": rng.randint(60, 150), "step": rng.choice([1, 5, 7])}
    units = rng.choice(["us", "metric"])
    street = {"name": "Main", "units": units, "speed": 35, "cycle": cycle, "signals": signals}

    # Its numbers become the exact fractions that its file will have.
    return json.loads(json.dumps(street), parse_float=Fraction)


def random_options(rng, street):
    weight = rng.choice([None, None, None, 0, 100, rng.randint(1, 99)])
    limit = rng.choice([None, None, rng.randint(1, 50), rng.randint(30, 120)])
    words = [] if weight is None else ["--outbound-weight", str(weight)]
    words += [] if limit is None else ["--max-delay", str(limit)]
    return Options(words, share_by_counts(street) if weight is None else weight, limit)
