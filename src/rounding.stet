// Gives splits and offsets in whole seconds, for controllers that take no tenths.

import ./delay { Limit }
import ./splits { serves_all, shortest_cycle }
import ./street { Cycle, Phase, Signal, Time }
import ./timing { Precision, Splits, can_key_in, minimum_split, splits_are_safe }

// How a plan gets its splits. They're left in tenths, rounded from those, or divided in whole
// seconds from the start.
pub table Method | precision: Precision {
  in_tenths      | :tenths
  rounded        | :whole_seconds
  afresh         | :whole_seconds
}

pub fn Method.divide(self, signal: Signal, cycle: Cycle, limit: Limit?) -> Splits {
  proved require shortest_cycle(signal, @precision) <= cycle
  claim splits_are_safe(signal, cycle, result)
  claim if can_key_in(cycle, @precision) { result.are_in(@precision) }
  claim if self is not :rounded and limit is some(most) {
    every other: Splits {
      if splits_are_safe(signal, cycle, other)
          and other.are_in(@precision)
          and serves_all(signal, cycle, other, most) {
        serves_all(signal, cycle, result, most)
      }
    }
  }

  if self is :rounded
      and round_splits(signal, cycle, splits.divide(signal, cycle, limit)) is some(whole) {
    return whole
  }

  splits.divide(signal, cycle, limit, @precision)
}

// Rounds the side street and the turns up, at the expense of phases 2 and 6. Returns none if either
// of those would be left with less than its minimum.
fn round_splits(signal: Signal, cycle: Cycle, exact: Splits) -> Splits? {
  proved require splits_are_safe(signal, cycle, exact)
  claim if result is some(whole) { splits_are_safe(signal, cycle, whole) }
  claim if result is some(whole) and cycle % 10 == 0 { whole.are_in(:whole_seconds) }

  (p1, p3, p4) = (rounded_up(exact, :p1), rounded_up(exact, :p3), rounded_up(exact, :p4))
  (p5, p7, p8) = (rounded_up(exact, :p5), rounded_up(exact, :p7), rounded_up(exact, :p8))
  cross = max(p3 + p4, p7 + p8)
  main = cycle - cross
  if main - p1 < minimum_split(signal, :p2) or main - p5 < minimum_split(signal, :p6) {
    return none
  }

  // Each ring's last side-street phase lasts until the barrier.
  left_3 = if signal.has(:p3) and not signal.has(:p4) { cross } else { p3 }
  left_7 = if signal.has(:p7) and not signal.has(:p8) { cross } else { p7 }
  Splits { times: [p1, main - p1, left_3, cross - left_3, p5, main - p5, left_7, cross - left_7] }
}

fn rounded_up(exact: Splits, phase: Phase) -> Int { exact.of(phase).round_up(10) }

pub fn Method.round_offset(self, offset: Time, cycle: Cycle) -> Time {
  claim can_key_in(result, @precision)

  if self is :in_tenths { return offset }
  nearest = (offset + 5) / 10 * 10
  if nearest < cycle { nearest } else { 0 }
}
