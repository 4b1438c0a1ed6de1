// Divides a cycle among a signal's phases.
//
// The side street and the left turns get what their traffic needs, and the main street's through
// phases get the rest, since that's where the bands run. If there isn't enough for everyone, the
// phases that compete for time end up equally loaded. No phase ever goes below its minimum.
//
// A limit on delay adds to what a minor phase needs, but only as far as there's time for everyone.

part proofs/splits

import ./delay { Limit }
import ./street { Cycle, Phase, Signal, max_time }
import ./timing { Precision, Splits, can_key_in, minimum_split, splits_are_safe }

// A load is a phase's volume over its capacity (v/c), in thousandths.
pub const full_load = 1000
const target_load = 900

// At this load, the heaviest traffic that a street can have needs no more than a minimum green.
const highest_load = 1 << 40
type Load = Int where 1 <= it <= highest_load

// The two sides of the barriers, and the phases that the two rings run there.
pub table Side | left_1: Phase | through_1: Phase | left_2: Phase | through_2: Phase {
  main         | :p1           | :p2              | :p5           | :p6
  cross        | :p3           | :p4              | :p7           | :p8
}

// Something that competes for time.
type Part = phase(Phase) | side(Side)

// A side lasts as long as its slower ring takes, if each phase takes `time(phase)`.
fn Part.duration(self, time: fn(Phase) -> Int) -> Int {
  match self {
    :phase(phase) => time(phase)
    :side(side) =>
      max(time(side.left_1) + time(side.through_1), time(side.left_2) + time(side.through_2))
  }
}

fn minimum(signal: Signal, part: Part, precision: Precision) -> Int {
  part.duration(phase => precision.round_up(minimum_split(signal, phase)))
}

// What a limit asks for, in README.md's words.

// If the phase is a minor one, its delay is at most `time`.
pub spec fn waits_at_most(signal: Signal, cycle: Int, phase: Phase, split: Int, time: Int) -> Bool {
  movement = signal.movement(phase) else return true
  movement.volume == 0
    or phase.number is 2 | 6
    or delay.keeps_to(movement, cycle, split - movement.yellow - movement.all_red, time)
}

// The phase has a v/c within 0.9, and keeps to the limit.
pub spec fn is_served(signal: Signal, cycle: Int, phase: Phase, split: Int, limit: Int) -> Bool {
  movement = signal.movement(phase) else return true
  green = split - movement.yellow - movement.all_red
  10 * movement.volume * cycle <= 9 * movement.saturation_flow * green
    and waits_at_most(signal, cycle, phase, split, limit)
}

pub spec fn serves_all(signal: Signal, cycle: Int, splits: Splits, limit: Int) -> Bool {
  every phase in Phase.all { is_served(signal, cycle, phase, splits.of(phase), limit) }
}

// No more vehicles arrive in a cycle than the phase's green can let through.
pub spec fn carries(signal: Signal, cycle: Int, phase: Phase, split: Int) -> Bool {
  movement = signal.movement(phase) else return true
  movement.volume * cycle <= movement.saturation_flow * (split - movement.yellow - movement.all_red)
}

pub spec fn carries_all(signal: Signal, cycle: Int, splits: Splits) -> Bool {
  every phase in Phase.all { carries(signal, cycle, phase, splits.of(phase)) }
}

// Every v/c is within 1, and every minor delay is within the limit.
pub spec fn is_fair_to_all(signal: Signal, cycle: Int, splits: Splits, limit: Int) -> Bool {
  carries_all(signal, cycle, splits)
    and every phase in Phase.all { waits_at_most(signal, cycle, phase, splits.of(phase), limit) }
}

pub spec fn can_carry_all(signal: Signal, cycle: Int, precision: Precision) -> Bool {
  any other: Splits {
    splits_are_safe(signal, cycle, other)
      and other.are_in(precision)
      and carries_all(signal, cycle, other)
  }
}

// Returns the split that carries a phase's traffic at the given load, and within the limit.
fn needed_split(signal: Signal, phase: Phase, cycle: Cycle, load: Load, limit: Limit?) -> Int {
  claim result >= minimum_split(signal, phase)

  // At the target load, this split and all longer ones are enough, and no shorter one is.
  claim if load == target_load and limit is some(most) {
    every given in 0..=cycle {
      (given >= result)
        == (timing.protects(signal, phase, given) and is_served(signal, cycle, phase, given, most))
    }
  }

  // This split is enough if the load is at most 1, and no shorter one is if it's at least 1.
  claim every given in 0..=cycle {
    if is_enough(signal, cycle, phase, given, limit) {
      load < full_load or given >= result
    } else {
      load > full_load or given < result
    }
  }

  movement = signal.movement(phase) else return 0
  green = (movement.volume * cycle * full_load).ceil_div(movement.saturation_flow * load)
  clearance = timing.clearance(movement)
  split = max(green + clearance, minimum_split(signal, phase))
  if limit is some(most) and movement.is_minor(phase) {
    return delay.shortest_green(movement, cycle, least: split - clearance, most) + clearance
  }

  split
}

fn need(
  signal: Signal,
  part: Part,
  cycle: Cycle,
  load: Load,
  limit: Limit?,
  precision: Precision,
) -> Int {
  claim result >= minimum(signal, part, precision)
  claim can_key_in(result, precision)
  claim {
    least = least_time(signal, part, cycle, limit, precision)
    (load > full_load or result >= least) and (load < full_load or least > cycle or result <= least)
  }

  part.duration(phase => {
    proof a_full_load_needs_the_least(signal, phase, cycle, load, limit, precision)
    precision.round_up(needed_split(signal, phase, cycle, load, limit))
  })
}

// Returns `part`'s share of `total`, the rest of which goes to `favored`. That's what it needs at
// the lowest load, from the target up, at which both fit.
fn share(
  signal: Signal,
  cycle: Cycle,
  limit: Limit?,
  precision: Precision,
  total: Int,
  part: Part,
  favored: Part,
) -> Int {
  proved require minimum(signal, part, precision) + minimum(signal, favored, precision) <= total
  claim minimum(signal, part, precision) <= result <= total - minimum(signal, favored, precision)
  claim can_key_in(result, precision)
  claim if need(signal, part, cycle, target_load, limit, precision)
        + need(signal, favored, cycle, target_load, limit, precision)
      <= total {
    result == need(signal, part, cycle, target_load, limit, precision)
  }

  // If both can be within capacity, both are.
  spec for_part = least_time(signal, part, cycle, limit, precision)
  spec for_favored = least_time(signal, favored, cycle, limit, precision)
  claim if for_part + for_favored <= total <= cycle { for_part <= result <= total - for_favored }

  var time = minimum(signal, part, precision), low = target_load, high = highest_load
  while low <= high {
    invariant if for_part + for_favored <= total <= cycle {
      low <= full_load and (high >= full_load or for_part <= time <= total - for_favored)
    }

    // The target nearly always fits, so it's tried first.
    load = if low == target_load { low } else { (low + high) / 2 }
    wanted = need(signal, part, cycle, load, limit, precision)
    if wanted + need(signal, favored, cycle, load, limit, precision) <= total {
      time = wanted
      high = load - 1
    } else {
      low = load + 1
    }
  }

  time
}

// Returns the left turn's share of the `total` that its ring has on one side of the barrier.
fn left_split(
  signal: Signal,
  cycle: Cycle,
  limit: Limit?,
  precision: Precision,
  total: Int,
  left: Phase,
  through: Phase,
) -> Int {
  proved require minimum(signal, :phase(left), precision)
      + minimum(signal, :phase(through), precision)
    <= total
  claim minimum_split(signal, left) <= result <= total - minimum_split(signal, through)
  claim if can_key_in(total, precision) { can_key_in(result, precision) }
  claim {
    for_left = need(signal, :phase(left), cycle, target_load, limit, precision)
    for_through = need(signal, :phase(through), cycle, target_load, limit, precision)
    if for_left + for_through <= total { for_left <= result <= total - for_through }
  }

  // If both can be within capacity, both are.
  claim {
    for_left = least_split(signal, left, cycle, limit, precision)
    for_through = least_split(signal, through, cycle, limit, precision)
    if for_left + for_through <= total <= cycle { for_left <= result <= total - for_through }
  }

  if signal.has(left) and not signal.has(through) { return total }
  share(signal, cycle, limit, precision, total, :phase(left), favored: :phase(through))
}

// Returns the shortest cycle in which a signal can be timed safely.
pub fn shortest_cycle(signal: Signal, precision: Precision = :tenths) -> Int {
  // With `divide`, this shows that it can be timed safely in just the cycles from this one up.
  claim every cycle: Int, other: Splits {
    if splits_are_safe(signal, cycle, other) and other.are_in(precision) { result <= cycle }
  }

  minimum(signal, :side(:main), precision) + minimum(signal, :side(:cross), precision)
}

proof fn nothing_less_serves(
  signal: Signal,
  cycle: Cycle,
  limit: Limit,
  precision: Precision,
  splits: Splits,
) {
  claim every phase in Phase.all {
    if splits_are_safe(signal, cycle, splits)
        and splits.are_in(precision)
        and serves_all(signal, cycle, splits, limit)
        and needed_split(signal, phase, cycle, target_load, limit) returns needed {
      precision.round_up(needed) <= splits.of(phase)
    }
  }
}

// Returns whether every phase can have what it needs for this load and this limit.
fn has_time_for(
  signal: Signal,
  cycle: Cycle,
  limit: Limit,
  precision: Precision,
  load: Load = target_load,
) -> Bool {
  claim every other: Splits {
    if not result
        and load == target_load
        and splits_are_safe(signal, cycle, other)
        and other.are_in(precision) {
      not serves_all(signal, cycle, other, limit)
    }
  } by {
    nothing_less_serves(signal, cycle, limit, precision, other)
  }

  claim if result and load <= full_load { has_enough_time(signal, cycle, limit, precision) }

  need(signal, :side(:main), cycle, load, limit, precision)
      + need(signal, :side(:cross), cycle, load, limit, precision)
    <= cycle
}

// Returns the limit if the signal has time for it at this load, or else the lowest in whole seconds
// that it has time for, or none if there's no such limit.
fn fitting_limit(
  signal: Signal,
  cycle: Cycle,
  limit: Limit?,
  precision: Precision,
  load: Load,
) -> Limit? {
  claim if limit is some(asked) and has_time_for(signal, cycle, asked, precision, load) {
    result == asked
  }

  claim result is none or load > full_load or has_enough_time(signal, cycle, result, precision)

  asked = try limit
  if has_time_for(signal, cycle, asked, precision, load) { return asked }

  // Up to a full load nobody waits an hour, so no higher limit would help.
  if not has_time_for(signal, cycle, max_time, precision, load) { return none }
  var low = asked / 10 + 1, high = max_time / 10
  while low < high {
    middle = (low + high) / 2
    if has_time_for(signal, cycle, middle * 10, precision, load) {
      high = middle
    } else {
      low = middle + 1
    }
  }

  high * 10
}

// Returns the limit that a signal is timed for. Where whole seconds leave too little time for the
// one that it has in tenths, its loads may rise as far as 1 before the limit does.
fn held_limit(signal: Signal, cycle: Cycle, limit: Limit?, precision: Precision) -> Limit? {
  claim if limit is some(asked)
      and has_time_for(signal, cycle, asked, :tenths)
      and has_time_for(signal, cycle, asked, precision) {
    result == asked
  }

  // A limit never costs a signal its capacity.
  claim result is none or has_enough_time(signal, cycle, result, precision)

  in_tenths = try fitting_limit(signal, cycle, limit, :tenths, target_load)
  if precision is :tenths or has_time_for(signal, cycle, in_tenths, precision) { return in_tenths }
  fitting_limit(signal, cycle, in_tenths, precision, full_load)
}

pub fn divide(
  signal: Signal,
  cycle: Cycle,
  limit: Limit?,
  precision: Precision = :tenths,
) -> Splits {
  proved require shortest_cycle(signal, precision) <= cycle
  claim splits_are_safe(signal, cycle, result)
  claim if can_key_in(cycle, precision) { result.are_in(precision) }
  claim if can_carry_all(signal, cycle, precision) { carries_all(signal, cycle, result) }

  // If any safe splits of this precision keep every v/c within 0.9 and every minor delay within the
  // limit, these do.
  claim if limit is some(most) {
    every other: Splits {
      if splits_are_safe(signal, cycle, other)
          and other.are_in(precision)
          and serves_all(signal, cycle, other, most) {
        serves_all(signal, cycle, result, most)
      }
    }
  }

  held_to = held_limit(signal, cycle, limit, precision)
  cross = share(signal, cycle, held_to, precision, cycle, :side(:cross), favored: :side(:main))
  main = cycle - cross
  p1 = left_split(signal, cycle, held_to, precision, main, :p1, :p2)
  p3 = left_split(signal, cycle, held_to, precision, cross, :p3, :p4)
  p5 = left_split(signal, cycle, held_to, precision, main, :p5, :p6)
  p7 = left_split(signal, cycle, held_to, precision, cross, :p7, :p8)
  found = Splits { times: [p1, main - p1, p3, cross - p3, p5, main - p5, p7, cross - p7] }
  prove every phase in Phase.all {
    if limit is some(most)
        and has_time_for(signal, cycle, most, :tenths)
        and has_time_for(signal, cycle, most, precision) {
      needed_split(signal, phase, cycle, target_load, limit) <= found.of(phase) <= cycle
    }
  } by {
    cases phase
  }

  prove if limit is some(most)
      and has_time_for(signal, cycle, most, :tenths)
      and has_time_for(signal, cycle, most, precision) {
    serves_all(signal, cycle, found, most)
  }

  prove if can_carry_all(signal, cycle, precision) { carries_all(signal, cycle, found) } by {
    nothing_less_carries(signal, cycle, precision)
    enough_time_carries(signal, cycle, held_to, precision, found)
  }

  found
}

// Returns a phase's load under safe splits, rounded up. Its displayed green counts as its effective
// green: the time lost as the queue starts is taken to be made up in the yellow.
pub fn load(signal: Signal, cycle: Cycle, splits: Splits, phase: Phase) -> Int {
  // It's over 1 exactly when more vehicles arrive in a cycle than its green can let through.
  claim if signal.movement(phase) is some(served) {
    shown = splits.of(phase) - served.yellow - served.all_red
    shown <= 0 or (result > 1000) == (served.volume * cycle > served.saturation_flow * shown)
  }

  movement = signal.movement(phase) else return 0
  green = timing.green_time(signal, splits, phase)
  (movement.volume * cycle * full_load).ceil_div(movement.saturation_flow * green)
}
