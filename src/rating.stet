// Sums up how good a plan is, so that plans can be compared.

import ./bands
import ./delay { Limit }
import ./offsets { Share, useful_width }
import ./plan { Plan }
import ./plan_delay
import ./splits { full_load }
import ./street { Cycle, Phase, Street }
import ./terms { plan_is_within_delay_limit }

pub data Rating {
  cycle: Cycle,
  outbound: Int,  // the band's width, or 0 if there's none
  inbound: Int,
  is_lopsided: Bool,  // a direction that has some weight has no useful band
  score: Size,        // the weighted mean of the bands, in thousandths of the cycle
  worst_load: Int,
  excess_delay: Size,  // how far the worst minor delay is over the limit, or 0 if it isn't
}

// The order in which plans are preferred, in README.md's words. It shares nothing with `rank`.
pub spec fn is_better(a: Rating, b: Rating) -> Bool {
  is_either_overloaded = a.worst_load > 1000 or b.worst_load > 1000
  if is_either_overloaded and a.worst_load != b.worst_load { return a.worst_load < b.worst_load }
  if a.excess_delay != b.excess_delay { return a.excess_delay < b.excess_delay }
  if a.is_lopsided != b.is_lopsided { return b.is_lopsided }
  if a.score != b.score { return a.score > b.score }
  a.cycle < b.cycle
}

spec fn has_traffic(road: Street, phase: Phase) -> Bool {
  any signal in road.signals {
    signal.movement(phase) is some(movement) and movement.volume > 0
  }
}

// Weights the directions by their through traffic, or evenly if there's none.
pub fn share_by_counts(road: Street) -> Share {
  // A direction with no weight may be left without a band, so that's only for one that nobody
  // takes.
  claim (result == 0) == (has_traffic(road, :p6) and not has_traffic(road, :p2))
  claim (result == 100) == (has_traffic(road, :p2) and not has_traffic(road, :p6))

  outbound = through_volume(road, :p2)
  inbound = through_volume(road, :p6)
  total = outbound + inbound
  if total == 0 { return 50 }
  if outbound == 0 { return 0 }
  if inbound == 0 { return 100 }
  ((outbound * 100 + total / 2) / total).clamp(1, 99)
}

fn through_volume(road: Street, phase: Phase) -> Int {
  claim result >= 0 and (result > 0) == has_traffic(road, phase)

  road.signals.sum(signal => Int(signal.movement(phase)?.volume else 0))
}

pub fn rate(timed: Plan, share: Share, limit: Limit?) -> Rating {
  claim result.cycle == timed.cycle
  claim result.outbound == (bands.band(timed, :outbound)?.width else 0)
  claim result.inbound == (bands.band(timed, :inbound)?.width else 0)

  // Only a direction with no weight may have under 4 s without making the plan lopsided.
  claim result.is_lopsided
    != ((share == 0 or result.outbound >= 40) and (share == 100 or result.inbound >= 40))

  // The score is the weighted mean band, in thousandths of the cycle, rounded down.
  claim result.score
    == (result.outbound * share + result.inbound * (100 - share)) * 1000 / (100 * timed.cycle)

  // No phase has a load above the worst, and some phase has that load unless it's 0.
  claim every at, signal in timed.street.signals {
    every phase in Phase.all {
      splits.load(signal, timed.cycle, timed.timings[at].splits, phase) <= result.worst_load
    }
  }

  claim result.worst_load == 0 or any at, signal in timed.street.signals {
    any phase in Phase.all {
      splits.load(signal, timed.cycle, timed.timings[at].splits, phase) == result.worst_load
    }
  }

  // The excess is the least that would have to be added to the limit, for every minor phase to keep
  // it.
  claim if limit is some(most) {
    every extra: Size {
      plan_is_within_delay_limit(timed, most + extra) == (extra >= result.excess_delay)
    }
  } else {
    result.excess_delay == 0
  }

  outbound = bands.band(timed, :outbound)?.width else 0
  inbound = bands.band(timed, :inbound)?.width else 0
  var worst_load = 0
  for at, signal in timed.street.signals {
    for phase in Phase.all {
      worst_load =
        max(worst_load, splits.load(signal, timed.cycle, timed.timings[at].splits, phase))
    }
  }

  Rating {
    cycle: timed.cycle,
    outbound,
    inbound,
    is_lopsided: (share > 0 and outbound < useful_width)
      or (share < 100 and inbound < useful_width),
    score: (outbound * share + inbound * (100 - share)) * 10 / timed.cycle,
    worst_load,
    excess_delay: excess_delay(timed, limit),
  }
}

fn excess_delay(timed: Plan, limit: Limit?) -> Size {
  most = limit else return 0
  worst = plan_delay.worst_minor(timed) else return 0
  max(worst - most, 0)
}

pub type Rank = (Int, Int, Bool, Int, Int)

// The best plan has the lowest rank. Capacity comes first, since a queue that never clears blocks
// any band, and a shorter cycle settles a tie, since everyone waits less in it.
pub fn Rating.rank(self) -> Rank {
  (max(@worst_load, full_load), @excess_delay, @is_lopsided, -@score, @cycle)
}

pub proof fn a_lower_rank_is_better(a: Rating, b: Rating) {
  claim (a.rank() < b.rank()) == is_better(a, b)
}
