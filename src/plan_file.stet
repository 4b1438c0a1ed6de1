// Writes a plan as JSON, and reads one that was saved or written by hand. README.md has the format.

import json { Json }
import ./figures { seconds }
import ./plan { Draft, Plan }
import ./street { Cycle, Phase, Signal, Street }
import ./street_file { InvalidFile, OnePlace, PositiveSeconds, Seconds }
import ./timing { Sequence, Splits, Timing }

data PlanEntry { cycle: PositiveSeconds, signals: List<TimingEntry> }

PlanEntry is Json { is_saved = true }

data TimingEntry is Json {
  name: Text,
  offset: Seconds,
  splits: Map<Text, Seconds>,  // by phase number
  lagging: List<Int> = [],
}

// What a file means, in README.md's words. These share nothing with the code that they judge.

spec fn split_in(entry: TimingEntry, phase: Phase) -> Int {
  entry.splits.get("{phase.number}")?.units else 0
}

spec fn is_timing_of(entry: TimingEntry, setting: Timing) -> Bool {
  setting.offset == entry.offset.units
    and setting.sequence.p1_lags == entry.lagging.has(1)
    and setting.sequence.p5_lags == entry.lagging.has(5)
    and every phase in Phase.all { setting.splits.of(phase) == split_in(entry, phase) }
}

// Only a signal's own phases have time, apart from the wait in a ring with no side-street phase.
spec fn may_have_time(signal: Signal, phase: Phase) -> Bool {
  match phase {
    :p4 => signal.has(:p4) or not signal.has(:p3)
    :p8 => signal.has(:p8) or not signal.has(:p7)
    else => signal.has(phase)
  }
}

spec fn suits(entry: TimingEntry, signal: Signal, cycle: Int) -> Bool {
  entry.offset.units < cycle
    and every number in entry.lagging { number is 1 | 5 }
    and every key, split in entry.splits {
      any phase in Phase.all {
        key == "{phase.number}" and (split.units == 0 or may_have_time(signal, phase))
      }
    }
}

spec fn is_file_of(entry: PlanEntry, timed: Plan) -> Bool {
  entry.cycle.units == timed.cycle
    and entry.signals.size == timed.timings.size
    and every at, saved in entry.signals {
      saved.name == timed.street.signals[at].name and is_timing_of(saved, timed.timings[at])
    }
}

pub fn encode(timed: Plan) -> Text {
  // The text means this plan, with every time unchanged and in its place.
  claim any saved: PlanEntry { json.means(result, saved) and is_file_of(saved, timed) }

  signals = List.filled_by(timed.timings.size, at => {
    to_entry(timed.street.signals[at].name, timed.timings[at])
  })

  json.pretty(json.encode(PlanEntry { cycle: OnePlace.units(timed.cycle), signals })) + "\n"
}

fn to_entry(name: Str, setting: Timing) -> TimingEntry {
  claim result.name == name and is_timing_of(result, setting)

  var entry = TimingEntry { name, offset: OnePlace.units(setting.offset), splits: Map() }
  for phase in Phase.all {
    split = setting.splits.of(phase)
    if split > 0 { entry.splits["{phase.number}"] = OnePlace.units(split) }
  }

  if setting.sequence.p1_lags { entry.lagging.push(1) }
  if setting.sequence.p5_lags { entry.lagging.push(5) }
  entry
}

// This only checks that the file is a plan for this street, and not that it's safe.
pub fn parse(source: [u8], road: Street) -> Draft {
  // The draft has every time that the file gives, unchanged and in its place.
  claim if succeeds {
    json.decode_strict<PlanEntry>(source) returns entry
      and result.cycle == entry.cycle.units
      and result.timings.size == entry.signals.size
      and every at, setting in result.timings { is_timing_of(entry.signals[at], setting) }
  }

  // JSON of the right form is refused exactly when it isn't about this street's signals and phases.
  claim if json.decode_strict<PlanEntry>(source) returns entry {
    succeeds
      == (entry.signals.size == road.signals.size and every at, signal in road.signals {
        entry.signals[at].name == signal.name
          and suits(entry.signals[at], signal, entry.cycle.units)
      })
  }

  entry = json.decode_strict<PlanEntry>(source) catch e { fail InvalidFile { message: "{e}" } }
  names = road.signals.map(signal => signal.name)
  if entry.signals.map(signal => signal.name) != names {
    fail InvalidFile { message: "its signals must be the street's, in order: {names.join(", ")}" }
  }

  cycle = entry.cycle.units
  var timings = List<Timing>()
  for at, signal in road.signals { timings.push(entry.signals[at].to_timing(signal, cycle)) }
  Draft { cycle, timings }
}

fn TimingEntry.invalid(self, reason: Str) -> InvalidFile {
  InvalidFile { message: "{@name}: {reason}" }
}

fn TimingEntry.to_timing(self, signal: Signal, cycle: Cycle) -> Timing {
  claim succeeds == suits(self, signal, cycle)
  claim if succeeds { is_timing_of(self, result) }

  if @offset.units >= cycle {
    fail @invalid("its offset must be less than {seconds(cycle)}")
  }

  if @lagging.any(number => number is not 1 | 5) { fail @invalid("only phases 1 and 5 can lag") }

  var splits = Splits { times: [0; 8] }
  for key, split in @splits {
    invariant every phase in Phase.all {
      splits.of(phase) == if _rest.has("{phase.number}") { 0 } else { split_in(self, phase) }
    }

    phase = Phase.all.first_where(phase => key == "{phase.number}")
      else fail @invalid("the phases of its splits must be 1 to 8")
    if split > 0 and not signal.has(phase) and not is_dummy(signal, phase) {
      fail @invalid("it has no phase {phase.number}")
    }

    splits.times[Int(phase)] = split.units
  }

  sequence = Sequence { p1_lags: @lagging.has(1), p5_lags: @lagging.has(5) }
  Timing { offset: @offset.units, splits, sequence }
}

// A ring with no side-street phase waits for the other ring in its phase 4 or 8.
fn is_dummy(signal: Signal, phase: Phase) -> Bool {
  (phase is :p4 and not signal.has(:p3)) or (phase is :p8 and not signal.has(:p7))
}
