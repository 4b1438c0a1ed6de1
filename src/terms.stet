// The terms in which README.md's promises on capacity, delay and whole seconds are claimed.
//
// A name says what it's about: a phase, a signal, a plan, or a street with any plan. It also says
// which of these bounds is kept:
//
//   capacity      a v/c of at most 1
//   target load   a v/c of at most 0.9
//   delay limit   a delay of at most `limit`, for a minor phase
//
// None of the bounds includes a phase's minimum, which is part of timing.stet's `splits_are_safe`.

import ./delay
import ./plan { Plan }
import ./street { Phase, Signal, Street }
import ./timing { Precision, Splits, Timing, can_key_in, splits_are_safe }

// One phase, with this split. A phase that the signal lacks keeps every bound.

// No more vehicles arrive in a cycle than the phase's green can let through.
pub spec fn phase_is_within_capacity(signal: Signal, cycle: Int, phase: Phase, split: Int) -> Bool {
  movement = signal.movement(phase) else return true
  movement.volume * cycle <= movement.saturation_flow * (split - movement.yellow - movement.all_red)
}

pub spec fn phase_is_within_target_load(
  signal: Signal,
  cycle: Int,
  phase: Phase,
  split: Int,
) -> Bool {
  movement = signal.movement(phase) else return true
  green = split - movement.yellow - movement.all_red
  10 * movement.volume * cycle <= 9 * movement.saturation_flow * green
}

// Only a minor phase has a limit. That's one that has traffic, and isn't 2 or 6.
pub spec fn phase_is_within_delay_limit(
  signal: Signal,
  cycle: Int,
  phase: Phase,
  split: Int,
  limit: Int,
) -> Bool {
  movement = signal.movement(phase) else return true
  movement.volume == 0
    or phase.number is 2 | 6
    or delay.keeps_to(movement, cycle, split - movement.yellow - movement.all_red, limit)
}

// Every phase of a signal, with these splits.

pub spec fn signal_is_within_capacity(signal: Signal, cycle: Int, splits: Splits) -> Bool {
  every phase in Phase.all {
    phase_is_within_capacity(signal, cycle, phase, splits.of(phase))
  }
}

pub spec fn signal_is_within_target_load(signal: Signal, cycle: Int, splits: Splits) -> Bool {
  every phase in Phase.all {
    phase_is_within_target_load(signal, cycle, phase, splits.of(phase))
  }
}

pub spec fn signal_is_within_delay_limit(
  signal: Signal,
  cycle: Int,
  splits: Splits,
  limit: Int,
) -> Bool {
  every phase in Phase.all {
    phase_is_within_delay_limit(signal, cycle, phase, splits.of(phase), limit)
  }
}

// Every signal of a plan.

pub spec fn plan_is_within_capacity(timed: Plan) -> Bool {
  every at, signal in timed.street.signals {
    signal_is_within_capacity(signal, timed.cycle, timed.timings[at].splits)
  }
}

pub spec fn plan_is_within_target_load(timed: Plan) -> Bool {
  every at, signal in timed.street.signals {
    signal_is_within_target_load(signal, timed.cycle, timed.timings[at].splits)
  }
}

pub spec fn plan_is_within_delay_limit(timed: Plan, limit: Int) -> Bool {
  every at, signal in timed.street.signals {
    signal_is_within_delay_limit(signal, timed.cycle, timed.timings[at].splits, limit)
  }
}

pub spec fn all_splits_are_in(timings: [Timing], precision: Precision) -> Bool {
  every setting in timings { setting.splits.are_in(precision) }
}

pub spec fn plan_is_in(timed: Plan, precision: Precision) -> Bool {
  all_splits_are_in(timed.timings, precision)
    and every setting in timed.timings { can_key_in(setting.offset, precision) }
}

// What anyone could achieve in this cycle, with safe splits of this precision.

pub spec fn signal_can_be_within_capacity(
  signal: Signal,
  cycle: Int,
  precision: Precision,
) -> Bool {
  any other: Splits {
    splits_are_safe(signal, cycle, other)
      and other.are_in(precision)
      and signal_is_within_capacity(signal, cycle, other)
  }
}

pub spec fn signal_can_be_within_target_load_and_delay_limit(
  signal: Signal,
  cycle: Int,
  limit: Int,
  precision: Precision,
) -> Bool {
  any other: Splits {
    splits_are_safe(signal, cycle, other)
      and other.are_in(precision)
      and signal_is_within_target_load(signal, cycle, other)
      and signal_is_within_delay_limit(signal, cycle, other, limit)
  }
}

pub spec fn street_can_be_within_target_load_and_delay_limit(
  road: Street,
  cycle: Int,
  limit: Int,
  precision: Precision,
) -> Bool {
  any timings: List<Timing> {
    plan.all_are_safe(road, cycle, timings)
      and all_splits_are_in(timings, precision)
      and every at, signal in road.signals {
        signal_is_within_target_load(signal, cycle, timings[at].splits)
          and signal_is_within_delay_limit(signal, cycle, timings[at].splits, limit)
      }
  }
}
