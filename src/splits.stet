// Divides a cycle among a signal's phases.
//
// The side street and the left turns get what their traffic needs, and the main street's through
// phases get the rest, since that's where the bands run. If there isn't enough for everyone, the
// phases that compete for time end up equally loaded. No phase ever goes below its minimum.
//
// A limit on delay adds to what a minor phase needs, but only as far as there's time for everyone.

part proofs/splits

import ./delay { Limit }
import ./street { Cycle, Phase, Signal, max_time }
import ./terms {
  phase_is_within_capacity, phase_is_within_delay_limit, phase_is_within_target_load,
  signal_can_be_within_capacity, signal_can_be_within_target_load_and_delay_limit,
  signal_is_within_capacity, signal_is_within_delay_limit, signal_is_within_target_load,
}
import ./timing { Precision, Splits, can_key_in, minimum_split, splits_are_safe }

// A load is a phase's volume over its capacity (v/c), in thousandths.
pub const full_load = 1000
const target_load = 900

// At this load, the heaviest traffic that a street can have needs no more than a minimum green.
const highest_load = 1 << 40
type Load = Int where 1 <= it <= highest_load

// The two sides of the barriers, and the phases that the two rings run there.
pub table Side | left_1: Phase | through_1: Phase | left_2: Phase | through_2: Phase {
  main         | :p1           | :p2              | :p5           | :p6
  cross        | :p3           | :p4              | :p7           | :p8
}

// Something that competes for time.
type Part = phase(Phase) | side(Side)

// A side lasts as long as its slower ring takes, if each phase takes `time(phase)`.
fn Part.duration(self, time: fn(Phase) -> Int) -> Int {
  match self {
    :phase(phase) => time(phase)
    :side(side) =>
      max(time(side.left_1) + time(side.through_1), time(side.left_2) + time(side.through_2))
  }
}

fn minimum(signal: Signal, part: Part, precision: Precision) -> Int {
  part.duration(phase => precision.round_up(minimum_split(signal, phase)))
}

// Returns the split that carries a phase's traffic at the given load, and within the limit.
fn needed_split(signal: Signal, phase: Phase, cycle: Cycle, load: Load, limit: Limit?) -> Int {
  claim result >= minimum_split(signal, phase)

  // Where the load is a bound's own, this is the shortest split that keeps the bound. It's no
  // shorter than that for a lower load, and no longer for a higher one.
  claim every bound in LoadBound.all {
    every given in 0..=cycle {
      if keeps_minimum_load_and_delay_limit(signal, cycle, phase, given, bound, limit) {
        load < bound.load or given >= result
      } else {
        load > bound.load or given < result
      }
    }
  }

  movement = signal.movement(phase) else return 0
  green = (movement.volume * cycle * full_load).ceil_div(movement.saturation_flow * load)
  clearance = timing.clearance(movement)
  split = max(green + clearance, minimum_split(signal, phase))
  if limit is some(most) and movement.is_minor(phase) {
    return delay.shortest_green(movement, cycle, least: split - clearance, most) + clearance
  }

  split
}

fn need(
  signal: Signal,
  part: Part,
  cycle: Cycle,
  load: Load,
  limit: Limit?,
  precision: Precision,
) -> Int {
  claim result >= minimum(signal, part, precision)
  claim can_key_in(result, precision)
  claim every bound in LoadBound.all {
    least = least_time(signal, part, cycle, bound, limit, precision)
    (load > bound.load or result >= least)
      and (load < bound.load or least > cycle or result <= least)
  }

  part.duration(phase => {
    proof a_need_is_the_least_split(signal, phase, cycle, load, limit, precision)
    precision.round_up(needed_split(signal, phase, cycle, load, limit))
  })
}

// Returns `part`'s share of `total`, the rest of which goes to `favored`. That's what it needs at
// the lowest load, from the target up, at which both fit.
fn share(
  signal: Signal,
  cycle: Cycle,
  limit: Limit?,
  precision: Precision,
  total: Int,
  part: Part,
  favored: Part,
) -> Int {
  proved require minimum(signal, part, precision) + minimum(signal, favored, precision) <= total
  claim minimum(signal, part, precision) <= result <= total - minimum(signal, favored, precision)
  claim can_key_in(result, precision)
  claim if need(signal, part, cycle, target_load, limit, precision)
        + need(signal, favored, cycle, target_load, limit, precision)
      <= total {
    result == need(signal, part, cycle, target_load, limit, precision)
  }

  // If both can keep a bound, both do.
  claim every bound in LoadBound.all {
    for_part = least_time(signal, part, cycle, bound, limit, precision)
    for_favored = least_time(signal, favored, cycle, bound, limit, precision)
    if for_part + for_favored <= total <= cycle { for_part <= result <= total - for_favored }
  }

  var time = minimum(signal, part, precision), low = target_load, high = highest_load
  while low <= high {
    invariant every bound in LoadBound.all {
      for_part = least_time(signal, part, cycle, bound, limit, precision)
      for_favored = least_time(signal, favored, cycle, bound, limit, precision)
      if for_part + for_favored <= total <= cycle {
        low <= bound.load and (high >= bound.load or for_part <= time <= total - for_favored)
      }
    }

    // The target nearly always fits, so it's tried first.
    load = if low == target_load { low } else { (low + high) / 2 }
    wanted = need(signal, part, cycle, load, limit, precision)
    if wanted + need(signal, favored, cycle, load, limit, precision) <= total {
      time = wanted
      high = load - 1
    } else {
      low = load + 1
    }
  }

  time
}

// Returns the left turn's share of the `total` that its ring has on one side of the barrier.
fn left_split(
  signal: Signal,
  cycle: Cycle,
  limit: Limit?,
  precision: Precision,
  total: Int,
  left: Phase,
  through: Phase,
) -> Int {
  proved require minimum(signal, :phase(left), precision)
      + minimum(signal, :phase(through), precision)
    <= total
  claim minimum_split(signal, left) <= result <= total - minimum_split(signal, through)
  claim if can_key_in(total, precision) { can_key_in(result, precision) }

  // If both can keep a bound, both do.
  claim every bound in LoadBound.all {
    for_left = least_split(signal, left, cycle, bound, limit, precision)
    for_through = least_split(signal, through, cycle, bound, limit, precision)
    if for_left + for_through <= total <= cycle { for_left <= result <= total - for_through }
  }

  if signal.has(left) and not signal.has(through) { return total }
  share(signal, cycle, limit, precision, total, :phase(left), favored: :phase(through))
}

// Returns the shortest cycle in which a signal can be timed safely.
pub fn shortest_cycle(signal: Signal, precision: Precision) -> Int {
  // With `divide_by_need`, this shows that it can be timed safely in just the cycles from this one
  // up.
  claim every cycle: Int, other: Splits {
    if splits_are_safe(signal, cycle, other) and other.are_in(precision) { result <= cycle }
  }

  minimum(signal, :side(:main), precision) + minimum(signal, :side(:cross), precision)
}

// Returns whether the cycle holds what every phase needs, for its minimum, this load and this
// limit.
fn needs_fit(signal: Signal, cycle: Cycle, load: Load, limit: Limit, precision: Precision) -> Bool {
  claim every bound in LoadBound.all {
    if cycle_holds_least_splits(signal, cycle, bound, limit, precision) {
      load < bound.load or result
    } else {
      load > bound.load or not result
    }
  }

  need(signal, :side(:main), cycle, load, limit, precision)
      + need(signal, :side(:cross), cycle, load, limit, precision)
    <= cycle
}

// Returns the limit if the signal has time for it at this load, or else the lowest in whole seconds
// that it has time for, or none if there's no such limit.
fn fitting_limit(
  signal: Signal,
  cycle: Cycle,
  limit: Limit?,
  precision: Precision,
  load: Load,
) -> Limit? {
  claim if limit is some(asked) and needs_fit(signal, cycle, load, asked, precision) {
    result == asked
  }

  claim result is none
    or load > full_load
    or cycle_holds_least_splits(signal, cycle, :capacity, result, precision)

  asked = try limit
  if needs_fit(signal, cycle, load, asked, precision) { return asked }

  // Up to a full load nobody waits an hour, so no higher limit would help.
  if not needs_fit(signal, cycle, load, max_time, precision) { return none }
  var low = asked / 10 + 1, high = max_time / 10
  while low < high {
    middle = (low + high) / 2
    if needs_fit(signal, cycle, load, middle * 10, precision) {
      high = middle
    } else {
      low = middle + 1
    }
  }

  high * 10
}

// Returns the limit that a signal is timed for. Where whole seconds leave too little time for the
// one that it has in tenths, its loads may rise as far as 1 before the limit does.
fn held_limit(signal: Signal, cycle: Cycle, limit: Limit?, precision: Precision) -> Limit? {
  claim if cycle_holds_least_splits(signal, cycle, :target, limit, :tenths)
      and cycle_holds_least_splits(signal, cycle, :target, limit, precision) {
    result == limit
  }

  // A limit never costs a signal its capacity.
  claim result is none or cycle_holds_least_splits(signal, cycle, :capacity, result, precision)

  in_tenths = try fitting_limit(signal, cycle, limit, :tenths, target_load)
  if precision is :tenths or needs_fit(signal, cycle, target_load, in_tenths, precision) {
    return in_tenths
  }

  fitting_limit(signal, cycle, in_tenths, precision, full_load)
}

// Step 1 of README.md's "How a plan is chosen". In whole seconds, each minimum and need is rounded
// up before the cycle is divided, which README.md calls dividing a signal afresh.
pub fn divide_by_need(signal: Signal, cycle: Cycle, limit: Limit?, precision: Precision) -> Splits {
  proved require shortest_cycle(signal, precision) <= cycle
  claim splits_are_safe(signal, cycle, result)
  claim if can_key_in(cycle, precision) { result.are_in(precision) }
  claim if signal_can_be_within_capacity(signal, cycle, precision) {
    signal_is_within_capacity(signal, cycle, result)
  }

  // If any safe splits of this precision keep every v/c within 0.9 and every minor delay within the
  // limit, these do.
  claim if limit is some(most)
      and signal_can_be_within_target_load_and_delay_limit(signal, cycle, most, precision) {
    signal_is_within_target_load(signal, cycle, result)
      and signal_is_within_delay_limit(signal, cycle, result, most)
  }

  held_to = held_limit(signal, cycle, limit, precision)
  cross = share(signal, cycle, held_to, precision, cycle, :side(:cross), favored: :side(:main))
  main = cycle - cross
  p1 = left_split(signal, cycle, held_to, precision, main, :p1, :p2)
  p3 = left_split(signal, cycle, held_to, precision, cross, :p3, :p4)
  p5 = left_split(signal, cycle, held_to, precision, main, :p5, :p6)
  p7 = left_split(signal, cycle, held_to, precision, cross, :p7, :p8)
  found = Splits { times: [p1, main - p1, p3, cross - p3, p5, main - p5, p7, cross - p7] }
  prove if signal_can_be_within_capacity(signal, cycle, precision) {
    signal_is_within_capacity(signal, cycle, found)
  } by {
    nothing_less_keeps_capacity(signal, cycle, precision)
    the_least_splits_are_enough(signal, cycle, :capacity, held_to, precision, found)
  }

  prove if limit is some(most)
      and signal_can_be_within_target_load_and_delay_limit(signal, cycle, most, precision) {
    signal_is_within_target_load(signal, cycle, found)
      and signal_is_within_delay_limit(signal, cycle, found, most)
  } by {
    if limit is some(most) {
      nothing_less_keeps_target_load_and_delay_limit(signal, cycle, most, precision)
    }

    the_least_splits_are_enough(signal, cycle, :target, limit, precision, found)
  }

  found
}

// Returns a phase's load under safe splits, rounded up. Its displayed green counts as its effective
// green: the time lost as the queue starts is taken to be made up in the yellow.
pub fn load(signal: Signal, cycle: Cycle, splits: Splits, phase: Phase) -> Int {
  // It's over 1 exactly when more vehicles arrive in a cycle than its green can let through.
  claim if signal.movement(phase) is some(served) {
    shown = splits.of(phase) - served.yellow - served.all_red
    shown <= 0 or (result > 1000) == (served.volume * cycle > served.saturation_flow * shown)
  }

  movement = signal.movement(phase) else return 0
  green = timing.green_time(signal, splits, phase)
  (movement.volume * cycle * full_load).ceil_div(movement.saturation_flow * green)
}
