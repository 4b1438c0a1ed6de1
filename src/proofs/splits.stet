// Terms and lemmas for the proofs that a signal keeps within capacity, and within a delay limit.

part of splits

// The split is safe, and keeps the phase within capacity and within any limit.
spec fn is_enough(signal: Signal, cycle: Int, phase: Phase, split: Int, limit: Limit?) -> Bool {
  timing.protects(signal, phase, split)
    and carries(signal, cycle, phase, split)
    and (limit is not some(most) or waits_at_most(signal, cycle, phase, split, most))
}

// The first split from `from` up that's enough. It's longer than the cycle if there's none.
spec fn first_enough(
  signal: Signal,
  phase: Phase,
  cycle: Int,
  limit: Limit?,
  precision: Precision,
  from: Int,
) -> Int {
  claim from <= result <= max(from, cycle + 1)
  claim result > cycle
    or (can_key_in(result, precision) and is_enough(signal, cycle, phase, result, limit))
  claim every split in from..result {
    not (can_key_in(split, precision) and is_enough(signal, cycle, phase, split, limit))
  }

  if from > cycle
      or (can_key_in(from, precision) and is_enough(signal, cycle, phase, from, limit)) {
    return from
  }

  first_enough(signal, phase, cycle, limit, precision, from + 1)
}

spec fn least_split(
  signal: Signal,
  phase: Phase,
  cycle: Int,
  limit: Limit?,
  precision: Precision,
) -> Int {
  first_enough(signal, phase, cycle, limit, precision, 0)
}

spec fn least_time(
  signal: Signal,
  part: Part,
  cycle: Int,
  limit: Limit?,
  precision: Precision,
) -> Int {
  match part {
    :phase(phase) => least_split(signal, phase, cycle, limit, precision)
    :side(side) => max(
      least_split(signal, side.left_1, cycle, limit, precision)
        + least_split(signal, side.through_1, cycle, limit, precision),
      least_split(signal, side.left_2, cycle, limit, precision)
        + least_split(signal, side.through_2, cycle, limit, precision),
    )
  }
}

spec fn has_enough_time(signal: Signal, cycle: Int, limit: Limit?, precision: Precision) -> Bool {
  least_time(signal, :side(:main), cycle, limit, precision)
      + least_time(signal, :side(:cross), cycle, limit, precision)
    <= cycle
}

proof fn a_full_load_needs_the_least(
  signal: Signal,
  phase: Phase,
  cycle: Cycle,
  load: Load,
  limit: Limit?,
  precision: Precision,
) {
  claim if needed_split(signal, phase, cycle, load, limit) returns needed
      and precision.round_up(needed) returns split {
    least = least_split(signal, phase, cycle, limit, precision)
    (load > full_load or split >= least) and (load < full_load or least > cycle or split <= least)
  }

  prove if needed_split(signal, phase, cycle, load, limit) returns needed
      and precision.round_up(needed) returns split
      and load <= full_load
      and split <= cycle {
    split >= 0 and can_key_in(split, precision) and is_enough(signal, cycle, phase, split, limit)
  }
}

proof fn nothing_less_carries(signal: Signal, cycle: Cycle, precision: Precision) {
  claim if can_carry_all(signal, cycle, precision) {
    has_enough_time(signal, cycle, none, precision)
  }
}

proof fn enough_time_carries(
  signal: Signal,
  cycle: Cycle,
  limit: Limit?,
  precision: Precision,
  splits: Splits,
) {
  claim every phase in Phase.all {
    if least_split(signal, phase, cycle, limit, precision) <= splits.of(phase) <= cycle {
      carries(signal, cycle, phase, splits.of(phase))
    }
  }
}

pub proof fn a_longer_split_never_hurts(
  signal: Signal,
  cycle: Cycle,
  phase: Phase,
  split: Int,
  longer: Int,
  time: Int,
) {
  claim if timing.protects(signal, phase, split)
      and split <= longer <= cycle
      and waits_at_most(signal, cycle, phase, split, time) {
    waits_at_most(signal, cycle, phase, longer, time)
  }

  movement = signal.movement(phase) else return
  clearance = movement.yellow + movement.all_red
  if clearance <= split <= longer <= cycle
      and delay.keeps_to(movement, cycle, split - clearance, time) {
    delay.more_green_never_hurts(movement, cycle, split - clearance, longer - clearance, time)
  }
}
