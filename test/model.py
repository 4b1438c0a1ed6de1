"""README.md's rules in exact fractions, for the audits to share. Times are in seconds.

A street, a signal, a plan and a timing are just what the JSON files hold.
"""
import math
from collections import namedtuple
from fractions import Fraction

THROUGH = {"outbound": 2, "inbound": 6}
TENTH = Fraction(1, 10)


def find_phase(signal, number):
    return next((phase for phase in signal["phases"] if phase["phase"] == number), None)


def is_for_pedestrians_only(phase):
    return phase["phase"] in (3, 4, 7, 8) and phase["volume"] == 0 and "crossing" in phase


def flow(phase):
    return phase.get("lanes", 1) * phase.get("saturation_flow", 1800)


def minimum(signal, number):
    phase = find_phase(signal, number)
    if phase is None:
        return 0
    crossing = sum(phase.get("crossing", {}).values())
    return max(phase.get("min_green", 5), crossing) + phase["yellow"] + phase["all_red"]


def shortest_cycle(signal, unit=TENTH):
    def ring(left):
        return sum(math.ceil(minimum(signal, number) / unit) * unit for number in (left, left + 1))

    return max(ring(1), ring(5)) + max(ring(3), ring(7))


def can_carry(signal, cycle):
    """Returns whether any safe splits in whole seconds keep every v/c within 1."""

    def need(number):
        phase = find_phase(signal, number)
        if phase is None:
            return 0
        shown = Fraction(phase["volume"] * cycle, flow(phase))
        return math.ceil(max(shown + phase["yellow"] + phase["all_red"], minimum(signal, number)))

    sides = (max(need(left) + need(left + 1) for left in side) for side in ((1, 5), (3, 7)))
    return sum(sides) <= cycle


def allowed_cycles(street):
    return range(street["cycle"]["min"], street["cycle"]["max"] + 1, street["cycle"]["step"])


def split(timing, number):
    return timing["splits"].get(str(number), 0)


def starts(timing):
    """Runs the rings as a controller would, and returns when each phase that has time starts."""
    found = {}
    for left in (1, 5):
        main = [left + 1, left] if left in timing["lagging"] else [left, left + 1]
        now = 0
        for number in main + [left + 2, left + 3]:
            if split(timing, number):
                found[number] = now
            now += split(timing, number)
    return found


def green(signal, timing, number):
    phase = find_phase(signal, number)
    return split(timing, number) - phase["yellow"] - phase["all_red"]


def load(signal, timing, cycle, number):
    """Returns a phase's v/c."""
    phase = find_phase(signal, number)
    return Fraction(phase["volume"] * cycle, flow(phase) * green(signal, timing, number))


def trips(street, direction):
    """Returns each signal's position in the list, and the time to reach it, as a car meets them."""
    signals = street["signals"]
    route = list(range(len(signals)))[:: 1 if direction == "outbound" else -1]
    per_second = Fraction(5280 if street["units"] == "us" else 1000, 3600)
    found = {route[0]: 0}
    for before, at in zip(route, route[1:]):
        road = signals[max(before, at)]
        speed = road.get(f"{direction}_speed", street["speed"]) * per_second
        found[at] = found[before] + road["distance"] / speed
    return found


def earliest_arrivals(street, direction):
    """Returns the trips, with each stretch rounded down to a microsecond and the sum to a tenth."""
    found, before, micros = {}, 0, 0
    for at, trip in trips(street, direction).items():
        micros += math.floor((trip - before) * 1_000_000)
        found[at], before = micros // 100_000 * TENTH, trip
    return found


def since_green(plan, at, number, time):
    """Returns how long ago, at a time on the street's clock, a phase last turned green."""
    timing = plan["signals"][at]
    return (time - timing["offset"] - starts(timing)[number]) % plan["cycle"]


def drivable_for(street, plan, direction, start):
    """Returns for how long after `start` cars can set off and meet only greens."""
    through = THROUGH[direction]
    return min(
        green(street["signals"][at], plan["signals"][at], through)
        - since_green(plan, at, through, start + trip)
        for at, trip in trips(street, direction).items()
    )


def widest_band(street, plan, direction):
    """A band can be stretched back until its first car meets some signal just as it turns green."""
    openings = [
        -since_green(plan, at, THROUGH[direction], trip)
        for at, trip in trips(street, direction).items()
    ]
    return max(0, *(drivable_for(street, plan, direction, start) for start in openings))


def light(street, plan, at, number, time):
    signal = street["signals"][at]
    past_green = since_green(plan, at, number, time) - green(signal, plan["signals"][at], number)
    if past_green < 0:
        return "green"
    return "yellow" if past_green < find_phase(signal, number)["yellow"] else "red"


def loads(street, plan):
    """Returns each phase's signal, number and load."""
    return [
        (signal["name"], number, load(signal, timing, plan["cycle"], number))
        for signal, timing in zip(street["signals"], plan["signals"])
        for number in range(1, 9)
        if find_phase(signal, number)
    ]


def share_by_counts(street):
    outbound, inbound = (
        sum(find_phase(signal, number)["volume"] for signal in street["signals"])
        for number in (2, 6)
    )
    if outbound == inbound == 0:
        return 50
    nearest = math.floor(Fraction(100 * outbound, outbound + inbound) + Fraction(1, 2))
    return min(max(nearest, 1), 99) if outbound and inbound else nearest


def is_lopsided(outbound, inbound, share):
    return (share > 0 and outbound < 4) or (share < 100 and inbound < 4)


def score(outbound, inbound, share, cycle):
    return Fraction(outbound * share + inbound * (100 - share), 100 * cycle)


def formula(phase, cycle, shown, on_green):
    """Returns a phase's delay with a green of `shown`, rounded up to a tenth."""
    capacity = Fraction(flow(phase) * shown, cycle)
    x = phase["volume"] / capacity
    plain = (cycle - shown) * (1 - on_green) / (2 * (1 - min(1, x) * Fraction(shown, cycle)))
    plain += 225 * (x - 1)
    square = 225**2 * ((x - 1) ** 2 + 16 * x / capacity)
    time = Fraction(math.floor(10 * plain) + math.isqrt(math.floor(100 * square)), 10)
    while time < plain or (time - plain) ** 2 < square:
        time += TENTH
    return time


def even_delay(phase, cycle, shown):
    return formula(phase, cycle, shown, Fraction(shown, cycle))


def share_on_green(street, plan, at, number):
    signals, timings, cycle = street["signals"], plan["signals"], plan["cycle"]
    shown = green(signals[at], timings[at], number)
    even = Fraction(shown, cycle)
    upstream = {2: at - 1, 6: at + 1}.get(number)
    if upstream not in range(len(signals)):
        return even
    times = trips(street, "outbound" if number == 2 else "inbound")
    trip = (times[at] - times[upstream]) // TENTH * TENTH

    # The platoon is followed a tenth of a second at a time.
    leaves = timings[upstream]["offset"] + starts(timings[upstream])[number]
    first = int(10 * since_green(plan, at, number, leaves + trip))
    count = int(10 * green(signals[upstream], timings[upstream], number))
    period, lit = int(10 * cycle), int(10 * shown)
    lucky = Fraction(sum((first + tenth) % period < lit for tenth in range(count)), count)
    volume = find_phase(signals[at], number)["volume"]
    platoon = min(volume, find_phase(signals[upstream], number)["volume"])
    return (platoon * lucky + (volume - platoon) * even) / volume


PhaseDelay = namedtuple("PhaseDelay", "number volume on_green delay")


def delays(street, plan):
    """Returns a list for each signal, of its phases that have traffic."""
    found = []
    for at, (signal, timing) in enumerate(zip(street["signals"], plan["signals"])):
        found.append([])
        for number in range(1, 9):
            phase = find_phase(signal, number)
            if phase and phase["volume"]:
                on_green = share_on_green(street, plan, at, number)
                delay = formula(phase, plan["cycle"], green(signal, timing, number), on_green)
                found[-1].append(PhaseDelay(number, phase["volume"], on_green, delay))
    return found


def mean_delay(phases):
    if not phases:
        return None
    total = sum(phase.volume * phase.delay for phase in phases)
    return math.ceil(10 * total / sum(phase.volume for phase in phases)) * TENTH


def level(delay):
    return "ABCDEF"[sum(delay > most for most in (10, 20, 35, 55, 80))]


def minor_delays(street, plan):
    """Returns each minor phase's signal, number and delay."""
    return [
        (signal["name"], number, even_delay(phase, plan["cycle"], green(signal, timing, number)))
        for signal, timing in zip(street["signals"], plan["signals"])
        for number in (1, 3, 4, 5, 7, 8)
        if (phase := find_phase(signal, number)) and phase["volume"]
    ]
