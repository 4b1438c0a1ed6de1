// Gives splits and offsets in whole seconds, for controllers that take no tenths.

import ./delay { Limit }
import ./splits { full_load, shortest_cycle }
import ./street { Cycle, Phase, Signal, Time }
import ./terms {
  phase_is_within_capacity, phase_is_within_delay_limit, signal_can_be_within_capacity,
  signal_can_be_within_target_load_and_delay_limit, signal_is_within_capacity,
  signal_is_within_delay_limit,
}
import ./timing { Splits, can_key_in, minimum_split, splits_are_safe }

// Rounds the splits that the signal has in tenths. If phase 2 or 6 can't spare the time for that,
// the signal is divided afresh.
pub fn round_or_divide_afresh(signal: Signal, cycle: Cycle, limit: Limit?) -> Splits {
  proved require shortest_cycle(signal, :whole_seconds) <= cycle
  claim splits_are_safe(signal, cycle, result)
  claim if cycle % 10 == 0 { result.are_in(:whole_seconds) }
  claim if signal_can_be_within_capacity(signal, cycle, :whole_seconds) {
    signal_is_within_capacity(signal, cycle, result)
  }

  // Rounding keeps the delay limit, but may take phases 2 and 6 from a v/c of 0.9 as far as 1.
  claim if limit is some(most)
      and signal_can_be_within_target_load_and_delay_limit(signal, cycle, most, :whole_seconds) {
    signal_is_within_delay_limit(signal, cycle, result, most)
      and signal_is_within_capacity(signal, cycle, result)
  }

  exact = splits.divide_by_need(signal, cycle, limit, :tenths)
  whole = round_splits(signal, cycle, exact)
    else return splits.divide_by_need(signal, cycle, limit, :whole_seconds)
  prove every phase in Phase.all {
    if limit is some(most) and signal_is_within_delay_limit(signal, cycle, exact, most) {
      phase_is_within_delay_limit(signal, cycle, phase, whole.of(phase), most)
    }
  } by {
    if limit is some(most) {
      splits.a_longer_split_never_hurts(
        signal,
        cycle,
        phase,
        exact.of(phase),
        whole.of(phase),
        most,
      )
    }
  }

  whole
}

// Rounds the side street and the turns up, at the expense of phases 2 and 6. Returns none if either
// of those would be left under its minimum, or over capacity.
fn round_splits(signal: Signal, cycle: Cycle, exact: Splits) -> Splits? {
  proved require splits_are_safe(signal, cycle, exact)
  claim if result is some(whole) { splits_are_safe(signal, cycle, whole) }
  claim if result is some(whole) and cycle % 10 == 0 { whole.are_in(:whole_seconds) }

  // Phases 2 and 6 are within capacity, and no other phase loses any time.
  claim if result is some(whole) {
    every phase in Phase.all {
      if phase is :p2 | :p6 {
        phase_is_within_capacity(signal, cycle, phase, whole.of(phase))
      } else {
        not signal.has(phase) or whole.of(phase) >= exact.of(phase)
      }
    }
  }

  (p1, p3, p4) = (rounded_up(exact, :p1), rounded_up(exact, :p3), rounded_up(exact, :p4))
  (p5, p7, p8) = (rounded_up(exact, :p5), rounded_up(exact, :p7), rounded_up(exact, :p8))
  cross = max(p3 + p4, p7 + p8)
  main = cycle - cross
  if main - p1 < minimum_split(signal, :p2) or main - p5 < minimum_split(signal, :p6) {
    return none
  }

  // Each ring's last side-street phase lasts until the barrier.
  left_3 = if signal.has(:p3) and not signal.has(:p4) { cross } else { p3 }
  left_7 = if signal.has(:p7) and not signal.has(:p8) { cross } else { p7 }
  whole = Splits {
    times: [p1, main - p1, left_3, cross - left_3, p5, main - p5, left_7, cross - left_7],
  }

  through_load = max(splits.load(signal, cycle, whole, :p2), splits.load(signal, cycle, whole, :p6))
  if through_load > full_load { none } else { whole }
}

fn rounded_up(exact: Splits, phase: Phase) -> Int { exact.of(phase).round_up(10) }

pub fn round_offset(offset: Time, cycle: Cycle) -> Time {
  claim can_key_in(result, :whole_seconds)

  nearest = (offset + 5) / 10 * 10
  if nearest < cycle { nearest } else { 0 }
}
