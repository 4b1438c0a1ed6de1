// Sums up how good a plan is, so that plans can be compared.

import ./bands
import ./offsets { Share, useful_width }
import ./plan { Plan }
import ./splits { full_load }
import ./street { Cycle, Phase, Street }

pub data Rating {
  cycle: Cycle,
  outbound: Int,  // the band's width, or 0 if there's none
  inbound: Int,
  is_lopsided: Bool,  // a direction that has some weight has no useful band
  score: Int,         // the weighted mean of the bands, in thousandths of the cycle
  worst_load: Int,
}

// Weights the directions by their through traffic, or evenly if there's none.
pub fn share_by_counts(road: Street) -> Share {
  outbound = through_volume(road, :p2)
  total = outbound + through_volume(road, :p6)
  if total == 0 { 50 } else { (outbound * 100 + total / 2) / total }
}

fn through_volume(road: Street, phase: Phase) -> Int {
  road.signals.sum(signal => Int(signal.movement(phase)?.volume else 0))
}

pub fn rate(timed: Plan, share: Share) -> Rating {
  outbound = bands.band(timed, :outbound)?.width else 0
  inbound = bands.band(timed, :inbound)?.width else 0
  var worst_load = 0
  for at, signal in timed.street.signals {
    for phase in Phase.all {
      worst_load =
        max(worst_load, splits.load(signal, timed.cycle, timed.timings[at].splits, phase))
    }
  }

  Rating {
    cycle: timed.cycle,
    outbound,
    inbound,
    is_lopsided: (share > 0 and outbound < useful_width)
      or (share < 100 and inbound < useful_width),
    score: (outbound * share + inbound * (100 - share)) * 10 / timed.cycle,
    worst_load,
  }
}

// The best plan has the lowest rank. Capacity comes first, since a queue that never clears blocks
// any band, and a shorter cycle settles a tie, since everyone waits less in it.
pub fn Rating.rank(self) -> (Int, Bool, Int, Int) {
  (max(@worst_load, full_load), @is_lopsided, -@score, @cycle)
}
