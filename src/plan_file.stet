// Writes a plan as JSON, and reads one that was saved or written by hand. README.md has the format.

import json { Json }
import ./figures { seconds }
import ./plan { Draft, Plan }
import ./street { Cycle, Phase, Signal, Street }
import ./street_file { InvalidFile, OnePlace, PositiveSeconds, Seconds }
import ./timing { Sequence, Splits, Timing }

data PlanEntry { cycle: PositiveSeconds, signals: List<TimingEntry> }

PlanEntry is Json { is_saved = true }

data TimingEntry is Json {
  name: Text,
  offset: Seconds,
  splits: Map<Text, Seconds>,  // by phase number
  lagging: List<Int> = [],
}

pub fn encode(timed: Plan) -> Text {
  signals = List.filled_by(timed.timings.size, at => {
    to_entry(timed.street.signals[at].name, timed.timings[at])
  })

  json.pretty(json.encode(PlanEntry { cycle: OnePlace.units(timed.cycle), signals })) + "\n"
}

fn to_entry(name: Str, setting: Timing) -> TimingEntry {
  var entry = TimingEntry { name, offset: OnePlace.units(setting.offset), splits: Map() }
  for phase in Phase.all {
    split = setting.splits.of(phase)
    if split > 0 { entry.splits["{phase.number}"] = OnePlace.units(split) }
  }

  if setting.sequence.p1_lags { entry.lagging.push(1) }
  if setting.sequence.p5_lags { entry.lagging.push(5) }
  entry
}

// This only checks that the file is a plan for this street, and not that it's safe.
pub fn parse(source: [u8], road: Street) -> Draft {
  entry = json.decode_strict<PlanEntry>(source) catch e { fail InvalidFile { message: "{e}" } }
  names = road.signals.map(signal => signal.name)
  if entry.signals.map(signal => signal.name) != names {
    fail InvalidFile { message: "its signals must be the street's, in order: {names.join(", ")}" }
  }

  cycle = entry.cycle.units
  var timings = List<Timing>()
  for at, signal in road.signals { timings.push(entry.signals[at].to_timing(signal, cycle)) }
  Draft { cycle, timings }
}

fn TimingEntry.invalid(self, reason: Str) -> InvalidFile {
  InvalidFile { message: "{@name}: {reason}" }
}

fn TimingEntry.to_timing(self, signal: Signal, cycle: Cycle) -> Timing {
  if @offset.units >= cycle {
    fail @invalid("its offset must be less than {seconds(cycle)}")
  }

  if @lagging.any(number => number is not 1 | 5) { fail @invalid("only phases 1 and 5 can lag") }

  var splits = Splits { times: [0; 8] }
  for key, split in @splits {
    phase = Phase.all.first_where(phase => key == "{phase.number}")
      else fail @invalid("the phases of its splits must be 1 to 8")
    if split > 0 and not signal.has(phase) and not is_dummy(signal, phase) {
      fail @invalid("it has no phase {phase.number}")
    }

    splits.times[Int(phase)] = split.units
  }

  sequence = Sequence { p1_lags: @lagging.has(1), p5_lags: @lagging.has(5) }
  Timing { offset: @offset.units, splits, sequence }
}

// A ring with no side-street phase waits for the other ring in its phase 4 or 8.
fn is_dummy(signal: Signal, phase: Phase) -> Bool {
  (phase is :p4 and not signal.has(:p3)) or (phase is :p8 and not signal.has(:p7))
}
