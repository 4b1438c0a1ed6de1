// Reads a street from its JSON file, which README.md describes. Unknown names are refused, since a
// misspelled crossing would otherwise leave its pedestrians without any time.

import json { Json }
import unicode
import ./street { CycleRange, Link, Movement, Order, Phase, Signal, Street, Units, Volume }

pub data InvalidFile { message: Text }

pub type OnePlace = Decimal(1)
pub type Seconds = OnePlace where 0 <= it <= 3600
pub type PositiveSeconds = OnePlace where 1 <= it <= 3600
type Length = OnePlace where 0.1 <= it <= 100_000
type Velocity = OnePlace where 1 <= it <= 1000
pub type WholeSeconds = Int where 1 <= it <= 3600
type Lanes = Int where 1 <= it <= 100
type LaneFlow = Int where 1 <= it <= 10_000
type Name = Text where is_name(it), "must be one line of printable text"

fn is_name(text: Str) -> Bool {
  not text.is_blank() and not text.char_list().any(c => c.is_unsafe_to_print())
}

data StreetEntry is Json {
  name: Name,
  units: Units,
  speed: Velocity,
  cycle: CycleEntry,
  signals: List<SignalEntry>,
}

data CycleEntry is Json { min: WholeSeconds, max: WholeSeconds, step: WholeSeconds = 1 }

// The distance and the speeds are those of the road from the signal before.
data SignalEntry is Json {
  name: Name,
  distance: Length?,
  outbound_speed: Velocity?,
  inbound_speed: Velocity?,
  phases: List<PhaseEntry>,
}

data PhaseEntry is Json {
  phase: Int,
  volume: Volume,
  lanes: Lanes = 1,
  saturation_flow: LaneFlow = 1800,
  min_green: PositiveSeconds = 5,
  yellow: Seconds,
  all_red: Seconds,
  crossing: CrossingEntry?,
  order: Order?,
}

data CrossingEntry is Json { walk: Seconds, clearance: Seconds }

pub fn parse(source: [u8]) -> Street {
  entry = json.decode_strict<StreetEntry>(source) catch e { fail InvalidFile { message: "{e}" } }
  if entry.signals.is_empty() { fail InvalidFile { message: "there are no signals" } }
  if entry.cycle.min > entry.cycle.max {
    fail InvalidFile { message: "the cycle's min is above its max" }
  }

  var signals = List<Signal>(), links = List<Link>(), names = Set<Text>()
  for at, signal in entry.signals {
    key = unicode.name_key(signal.name)
    if names.has(key) { fail signal.invalid("another signal has this name") }
    names.add(key)

    signals.push(signal.to_signal())
    if at > 0 {
      links.push(signal.to_link(entry.speed))
    } else if (signal.distance else signal.outbound_speed else signal.inbound_speed) is not none {
      fail signal.invalid(
        "the first signal has no road before it, so it takes no distance or speed"
      )
    }
  }

  CycleEntry { min: first, max: limit, step } = entry.cycle
  cycles = CycleRange { first: first * 10, limit: limit * 10, step: step * 10 }
  Street { name: entry.name, units: entry.units, cycles, signals, links }
}

fn SignalEntry.invalid(self, reason: Str) -> InvalidFile {
  InvalidFile { message: "{@name}: {reason}" }
}

fn SignalEntry.to_link(self, street_speed: Velocity) -> Link {
  distance = @distance else fail @invalid("its distance from the signal before is needed")
  Link {
    distance: distance.units,
    outbound_speed: (@outbound_speed else street_speed).units,
    inbound_speed: (@inbound_speed else street_speed).units,
  }
}

fn SignalEntry.to_signal(self) -> Signal {
  var signal = Signal { name: @name, movements: [none; 8] }
  for entry in @phases {
    phase = Phase.from_number(entry.phase) else fail @invalid("phase {entry.phase} isn't 1 to 8")
    if signal.has(phase) { fail @invalid("phase {entry.phase} is listed twice") }
    if entry.order is not none and phase is not :p1 | :p5 {
      fail @invalid("phase {entry.phase} can't have an order, which is for phases 1 and 5")
    }

    if entry.volume > 0 and entry.yellow == 0 {
      fail @invalid("phase {entry.phase} carries traffic, so it needs a yellow")
    }

    signal.movements[Int(phase)] = entry.to_movement()
  }

  if not signal.has(:p2) or not signal.has(:p6) {
    fail @invalid("phases 2 and 6, the main street's through movements, are needed")
  }

  if not [Phase.p3, :p4, :p7, :p8].any(phase => signal.has(phase)) {
    fail @invalid("a side-street phase (3, 4, 7 or 8) is needed")
  }

  signal
}

fn PhaseEntry.to_movement(self) -> Movement {
  crossing = @crossing else CrossingEntry { walk: 0, clearance: 0 }
  Movement {
    volume: @volume,
    saturation_flow: @lanes * @saturation_flow,
    min_green: @min_green.units,
    walk: crossing.walk.units,
    ped_clearance: crossing.clearance.units,
    yellow: @yellow.units,
    all_red: @all_red.units,
    order: @order else :lead,
  }
}
