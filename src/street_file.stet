// Reads a street from its JSON file, which README.md describes. Unknown names are refused, since a
// misspelled crossing would otherwise leave its pedestrians without any time.

import json { Json }
import unicode
import ./street {
  CycleRange, CycleSeconds, Link, Movement, Order, Phase, Signal, Street, Units, Volume,
}

pub data InvalidFile { message: Text }

pub type OnePlace = Decimal(1)
pub type Seconds = OnePlace where 0 <= it <= 3600
pub type PositiveSeconds = OnePlace where 1 <= it <= 3600
type Length = OnePlace where 0.1 <= it <= 100_000
type Velocity = OnePlace where 1 <= it <= 1000
type Lanes = Int where 1 <= it <= 100
type LaneFlow = Int where 1 <= it <= 10_000
type Name = Text where is_name(it), "must be one line of printable text"

// XML has no way to write U+FFFE or U+FFFF, so a picture with either in a name wouldn't open.
fn is_name(text: Str) -> Bool {
  not text.is_blank()
    and not text.char_list().any(c => c.is_unsafe_to_print() or Int(c) is 0xFFFE | 0xFFFF)
}

data StreetEntry is Json {
  name: Name,
  units: Units,
  speed: Velocity,
  cycle: CycleEntry,
  signals: List<SignalEntry>,
}

data CycleEntry is Json { min: CycleSeconds, max: CycleSeconds, step: CycleSeconds = 1 }

// The distance and the speeds are those of the road from the signal before.
data SignalEntry is Json {
  name: Name,
  distance: Length?,
  outbound_speed: Velocity?,
  inbound_speed: Velocity?,
  phases: List<PhaseEntry>,
}

data PhaseEntry is Json {
  phase: Int,
  volume: Volume,
  lanes: Lanes = 1,
  saturation_flow: LaneFlow = 1800,
  min_green: PositiveSeconds = 5,
  yellow: Seconds,
  all_red: Seconds,
  crossing: CrossingEntry??,  // none if it's left out, and some(none) if it's null
  order: Order?,
}

data CrossingEntry is Json { walk: Seconds, clearance: Seconds }

// What a file means, in README.md's words. These share nothing with the code that they judge.

// Pedestrians get the times that the file gives, and none only if it doesn't mention them.
spec fn has_crossing_of(entry: PhaseEntry, movement: Movement) -> Bool {
  mentioned = entry.crossing else return movement.walk == 0 and movement.ped_clearance == 0
  mentioned is some(crossing)
    and movement.walk == crossing.walk.units
    and movement.ped_clearance == crossing.clearance.units
}

spec fn is_movement_of(entry: PhaseEntry, movement: Movement) -> Bool {
  movement.volume == entry.volume
    and movement.saturation_flow == entry.lanes * entry.saturation_flow
    and movement.min_green == entry.min_green.units
    and has_crossing_of(entry, movement)
    and movement.yellow == entry.yellow.units
    and movement.all_red == entry.all_red.units
    and movement.order == (entry.order else :lead)
}

// Every phase that's listed is in its own place, and there are no others.
spec fn has_movements_of(phases: [PhaseEntry], signal: Signal) -> Bool {
  every listed in phases {
    signal.movements.get(listed.phase - 1) is some(some(movement))
      and is_movement_of(listed, movement)
  } and every at, movement in signal.movements { movement is none or lists(phases, at + 1) }
}

spec fn is_link_of(entry: SignalEntry, street_speed: Velocity, link: Link) -> Bool {
  entry.distance?.units == link.distance
    and link.outbound_speed == (entry.outbound_speed?.units else street_speed.units)
    and link.inbound_speed == (entry.inbound_speed?.units else street_speed.units)
}

spec fn is_street_of(entry: StreetEntry, road: Street) -> Bool {
  road.name == entry.name
    and road.units == entry.units
    and road.cycles.first == entry.cycle.min * 10
    and road.cycles.limit == entry.cycle.max * 10
    and road.cycles.step == entry.cycle.step * 10
    and road.signals.size == entry.signals.size
    and every at, signal in road.signals {
      signal.name == entry.signals[at].name and has_movements_of(entry.signals[at].phases, signal)
    }
    and every at, link in road.links { is_link_of(entry.signals[at + 1], entry.speed, link) }
}

spec fn lists(phases: [PhaseEntry], number: Int) -> Bool {
  any listed in phases { listed.phase == number }
}

// A crossing has both of its times, and there's a yellow unless the phase is for pedestrians only.
spec fn has_its_safety_times(entry: PhaseEntry) -> Bool {
  mentioned = entry.crossing else return entry.yellow.units > 0
  mentioned is some(crossing)
    and crossing.walk.units > 0
    and crossing.clearance.units > 0
    and (entry.yellow.units > 0 or (entry.volume == 0 and entry.phase is 3 | 4 | 7 | 8))
}

spec fn has_no_slip(phases: [PhaseEntry]) -> Bool {
  every at, listed in phases {
    1 <= listed.phase <= 8
      and not lists(phases[..at], listed.phase)
      and (listed.order is none or listed.phase is 1 | 5)
      and has_its_safety_times(listed)
  }
}

spec fn is_intersection(phases: [PhaseEntry]) -> Bool {
  lists(phases, 2)
    and lists(phases, 6)
    and (lists(phases, 3) or lists(phases, 4) or lists(phases, 7) or lists(phases, 8))
}

// Only the first signal has no road before it.
spec fn has_its_road(entry: SignalEntry, at: Int) -> Bool {
  if at > 0 { return entry.distance is not none }
  entry.distance is none and entry.outbound_speed is none and entry.inbound_speed is none
}

spec fn are_sound(signals: [SignalEntry]) -> Bool {
  every at, entry in signals {
    has_no_slip(entry.phases) and is_intersection(entry.phases) and has_its_road(entry, at)
  }
}

spec fn names_differ(signals: [SignalEntry]) -> Bool {
  every at, entry in signals {
    every earlier in signals[..at] {
      unicode.name_key(earlier.name) != unicode.name_key(entry.name)
    }
  }
}

// A green only turns straight to red where it serves pedestrians and no counted traffic, and
// whoever is let onto a crossing gets time to leave it.
spec fn stops_nobody_short(signal: Signal) -> Bool {
  every slot in signal.movements {
    if slot is some(movement) {
      (movement.yellow > 0 or (movement.volume == 0 and movement.walk > 0))
        and (movement.walk > 0) == (movement.ped_clearance > 0)
    }
  }
}

pub fn parse(source: [u8]) -> Street {
  // The street has every number that the file gives, unchanged and in its place.
  claim if succeeds {
    json.decode_strict<StreetEntry>(source) returns entry and is_street_of(entry, result)
  }

  // JSON of the right form is refused exactly when it has one of these slips.
  claim if json.decode_strict<StreetEntry>(source) returns entry {
    succeeds
      == (not entry.signals.is_empty()
        and entry.cycle.min <= entry.cycle.max
        and are_sound(entry.signals)
        and names_differ(entry.signals))
  }

  claim if succeeds {
    every signal in result.signals { stops_nobody_short(signal) }
  }

  entry = json.decode_strict<StreetEntry>(source) catch e { fail InvalidFile { message: "{e}" } }
  if entry.signals.is_empty() { fail InvalidFile { message: "there are no signals" } }
  if entry.cycle.min > entry.cycle.max {
    fail InvalidFile { message: "the cycle's min is above its max" }
  }

  var signals = List<Signal>(), links = List<Link>(), names = Set<Text>()
  for at, signal in entry.signals {
    // Each signal after the first brings the link that leads to it.
    invariant signals.size == at and links.size == max(at - 1, 0)
    invariant are_sound(entry.signals[..at]) and names_differ(entry.signals[..at])
    invariant every key: Text {
      names.has(key) == any earlier in entry.signals[..at] { unicode.name_key(earlier.name) == key }
    }

    key = unicode.name_key(signal.name)
    if names.has(key) { fail signal.invalid("another signal has this name") }
    names.add(key)

    signals.push(signal.to_signal())
    if at > 0 {
      links.push(signal.to_link(entry.speed))
    } else if (signal.distance else signal.outbound_speed else signal.inbound_speed) is not none {
      fail signal.invalid(
        "the first signal has no road before it, so it takes no distance or speed"
      )
    }
  }

  CycleEntry { min: first, max: limit, step } = entry.cycle
  cycles = CycleRange { first: first * 10, limit: limit * 10, step: step * 10 }
  Street { name: entry.name, units: entry.units, cycles, signals, links }
}

fn SignalEntry.invalid(self, reason: Str) -> InvalidFile {
  InvalidFile { message: "{@name}: {reason}" }
}

fn SignalEntry.to_link(self, street_speed: Velocity) -> Link {
  distance = @distance else fail @invalid("its distance from the signal before is needed")
  Link {
    distance: distance.units,
    outbound_speed: (@outbound_speed else street_speed).units,
    inbound_speed: (@inbound_speed else street_speed).units,
  }
}

fn SignalEntry.to_signal(self) -> Signal {
  claim succeeds == (has_no_slip(@phases) and is_intersection(@phases))
  claim if succeeds { result.name == @name and has_movements_of(@phases, result) }
  claim if succeeds { stops_nobody_short(result) }

  var signal = Signal { name: @name, movements: [none; 8] }
  for at, entry in @phases {
    invariant has_no_slip(@phases[..at]) and has_movements_of(@phases[..at], signal)

    phase = Phase.from_number(entry.phase) else fail @invalid("phase {entry.phase} isn't 1 to 8")
    if signal.has(phase) { fail @invalid("phase {entry.phase} is listed twice") }
    if entry.order is not none and phase is not :p1 | :p5 {
      fail @invalid("phase {entry.phase} can't have an order, which is for phases 1 and 5")
    }

    if entry.missing_time(phase) is some(reason) { fail @invalid("phase {entry.phase} {reason}") }

    signal.movements[Int(phase)] = entry.to_movement()
  }

  if not signal.has(:p2) or not signal.has(:p6) {
    fail @invalid("phases 2 and 6, the main street's through movements, are needed")
  }

  if not Phase.all.any(phase => phase.is_side_street() and signal.has(phase)) {
    fail @invalid("a side-street phase (3, 4, 7 or 8) is needed")
  }

  signal
}

fn PhaseEntry.to_movement(self) -> Movement {
  proved require @crossing is not some(none)
  claim is_movement_of(self, result)

  crossing = if @crossing is some(some(given)) {
    given
  } else {
    CrossingEntry { walk: 0, clearance: 0 }
  }

  Movement {
    volume: @volume,
    saturation_flow: @lanes * @saturation_flow,
    min_green: @min_green.units,
    walk: crossing.walk.units,
    ped_clearance: crossing.clearance.units,
    yellow: @yellow.units,
    all_red: @all_red.units,
    order: @order else :lead,
  }
}

// Returns why the phase is refused, if it lacks a time that keeps people safe.
fn PhaseEntry.missing_time(self, phase: Phase) -> Text? {
  if @crossing is some(mentioned) {
    crossing =
      mentioned else return "has a null crossing: give its times, or leave it out if nobody crosses"

    if crossing.walk == 0 { return "has a crossing, so it needs a walk above 0" }
    if crossing.clearance == 0 { return "has a crossing, so it needs a clearance above 0" }
  }

  if @yellow > 0 or @to_movement().is_for_pedestrians_only(phase) { return none }
  why = if @volume > 0 { "carries traffic" } else { "isn't for pedestrians only" }
  "{why}, so it needs a yellow"
}
