// Lemmas for the proofs that a signal keeps within capacity, and within a delay limit. The spec
// functions here are only steps on the way: what's promised is claimed in the terms of terms.stet.

part of splits

// The two v/c that something is promised about.
table LoadBound | load: Int {
  target        | target_load
  capacity      | full_load
}

spec fn keeps_minimum_load_and_delay_limit(
  signal: Signal,
  cycle: Int,
  phase: Phase,
  split: Int,
  bound: LoadBound,
  limit: Limit?,
) -> Bool {
  keeps_load = match bound {
    :target => phase_is_within_target_load(signal, cycle, phase, split)
    :capacity => phase_is_within_capacity(signal, cycle, phase, split)
  }

  timing.protects(signal, phase, split)
    and keeps_load
    and (limit is not some(most) or phase_is_within_delay_limit(signal, cycle, phase, split, most))
}

// A phase's least split is the shortest of this precision that keeps its minimum, the bound on its
// load and any delay limit. It's longer than the cycle if there's none.
spec fn least_split(
  signal: Signal,
  phase: Phase,
  cycle: Int,
  bound: LoadBound,
  limit: Limit?,
  precision: Precision,
) -> Int {
  least_split_from(signal, phase, cycle, bound, limit, precision, 0)
}

spec fn least_split_from(
  signal: Signal,
  phase: Phase,
  cycle: Int,
  bound: LoadBound,
  limit: Limit?,
  precision: Precision,
  from: Int,
) -> Int {
  claim from <= result <= max(from, cycle + 1)
  claim result > cycle
    or (can_key_in(result, precision)
      and keeps_minimum_load_and_delay_limit(signal, cycle, phase, result, bound, limit))
  claim every split in from..result {
    not (can_key_in(split, precision)
      and keeps_minimum_load_and_delay_limit(signal, cycle, phase, split, bound, limit))
  }

  if from > cycle
      or (can_key_in(from, precision)
        and keeps_minimum_load_and_delay_limit(signal, cycle, phase, from, bound, limit)) {
    return from
  }

  least_split_from(signal, phase, cycle, bound, limit, precision, from + 1)
}

// How long a part takes if its phases have their least splits.
spec fn least_time(
  signal: Signal,
  part: Part,
  cycle: Int,
  bound: LoadBound,
  limit: Limit?,
  precision: Precision,
) -> Int {
  match part {
    :phase(phase) => least_split(signal, phase, cycle, bound, limit, precision)
    :side(side) => max(
      least_split(signal, side.left_1, cycle, bound, limit, precision)
        + least_split(signal, side.through_1, cycle, bound, limit, precision),
      least_split(signal, side.left_2, cycle, bound, limit, precision)
        + least_split(signal, side.through_2, cycle, bound, limit, precision),
    )
  }
}

spec fn cycle_holds_least_splits(
  signal: Signal,
  cycle: Int,
  bound: LoadBound,
  limit: Limit?,
  precision: Precision,
) -> Bool {
  least_time(signal, :side(:main), cycle, bound, limit, precision)
      + least_time(signal, :side(:cross), cycle, bound, limit, precision)
    <= cycle
}

proof fn a_need_is_the_least_split(
  signal: Signal,
  phase: Phase,
  cycle: Cycle,
  load: Load,
  limit: Limit?,
  precision: Precision,
) {
  claim every bound in LoadBound.all {
    if needed_split(signal, phase, cycle, load, limit) returns needed
        and precision.round_up(needed) returns split {
      least = least_split(signal, phase, cycle, bound, limit, precision)
      (load > bound.load or split >= least)
        and (load < bound.load or least > cycle or split <= least)
    }
  }

  prove every bound in LoadBound.all {
    if needed_split(signal, phase, cycle, load, limit) returns needed
        and precision.round_up(needed) returns split
        and load <= bound.load
        and split <= cycle {
      split >= 0
        and can_key_in(split, precision)
        and keeps_minimum_load_and_delay_limit(signal, cycle, phase, split, bound, limit)
    }
  }
}

// If anyone could keep a bound, the cycle holds the least splits for it.

proof fn nothing_less_keeps_capacity(signal: Signal, cycle: Cycle, precision: Precision) {
  claim if signal_can_be_within_capacity(signal, cycle, precision) {
    cycle_holds_least_splits(signal, cycle, :capacity, none, precision)
  }
}

proof fn nothing_less_keeps_target_load_and_delay_limit(
  signal: Signal,
  cycle: Cycle,
  limit: Limit,
  precision: Precision,
) {
  claim if signal_can_be_within_target_load_and_delay_limit(signal, cycle, limit, precision) {
    cycle_holds_least_splits(signal, cycle, :target, limit, :tenths)
      and cycle_holds_least_splits(signal, cycle, :target, limit, precision)
  }
}

proof fn the_least_splits_are_enough(
  signal: Signal,
  cycle: Cycle,
  bound: LoadBound,
  limit: Limit?,
  precision: Precision,
  splits: Splits,
) {
  claim every phase in Phase.all {
    if least_split(signal, phase, cycle, bound, limit, precision) <= splits.of(phase) <= cycle {
      keeps_minimum_load_and_delay_limit(signal, cycle, phase, splits.of(phase), bound, limit)
    }
  } by {
    if limit is some(most) {
      least = least_split(signal, phase, cycle, bound, limit, precision)
      a_longer_split_never_hurts(signal, cycle, phase, least, splits.of(phase), most)
    }
  }
}

pub proof fn a_longer_split_never_hurts(
  signal: Signal,
  cycle: Cycle,
  phase: Phase,
  split: Int,
  longer: Int,
  time: Int,
) {
  claim if timing.protects(signal, phase, split)
      and split <= longer <= cycle
      and phase_is_within_delay_limit(signal, cycle, phase, split, time) {
    phase_is_within_delay_limit(signal, cycle, phase, longer, time)
  }

  movement = signal.movement(phase) else return
  clearance = movement.yellow + movement.all_red
  if clearance <= split <= longer <= cycle
      and delay.keeps_to(movement, cycle, split - clearance, time) {
    delay.more_green_never_hurts(movement, cycle, split - clearance, longer - clearance, time)
  }
}
