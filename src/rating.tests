import ./samples { half_green_plan, link, signal_with, street_with, traffic }
import ./street { Time, Volume }

fn rated(worst_load: Int, is_lopsided: Bool, score: Size, cycle: Cycle) -> Rating {
  Rating { cycle, outbound: 0, inbound: 0, is_lopsided, score, worst_load, excess_delay: 0 }
}

test "capacity comes first, then a band each way, then the score, and then a short cycle" {
  // Each plan loses to the one before it on one count, and wins or ties on all the later ones.
  best_first = [
    rated(1000, false, 300, 900),
    rated(500, false, 300, 901),
    rated(500, false, 299, 600),
    rated(400, true, 700, 600),
    rated(1001, false, 800, 600),
    rated(1002, false, 900, 500),
  ]
  for at in 1..best_first.size { expect best_first[at - 1].rank() < best_first[at].rank() }
}

test "delay over the limit counts after capacity, and before the bands" {
  best_first = [
    rated(1000, true, 0, 900),
    Rating { ..rated(500, true, 100, 800), excess_delay: 1 },
    Rating { ..rated(500, false, 300, 600), excess_delay: 2 },
    rated(1001, false, 800, 600),
    Rating { ..rated(1001, false, 900, 500), excess_delay: 1 },
  ]
  for at in 1..best_first.size { expect best_first[at - 1].rank() < best_first[at].rank() }
}

// Two signals 30 s apart, with 30 s of green in 60 s. Both bands are as wide as the second offset.
fn plan_with(offset: Time) -> Plan {
  signal = signal_with([(:p2, traffic(450)), (:p6, traffic(0)), (:p4, traffic(0))])
  half_green_plan([signal, signal], [link(13_200)], [0, offset])
}

test "a band of 4 s is useful, and a tenth less isn't" {
  expect rate(plan_with(40), 50, none) == Rating {
    cycle: 600,
    outbound: 40,
    inbound: 40,
    is_lopsided: false,
    score: 66,
    worst_load: 500,
    excess_delay: 0,
  }

  expect rate(plan_with(39), each(0, 50, 100), none).is_lopsided
}

test "a plan with no minor phase is within any limit" {
  expect rate(plan_with(40), 50, 10) == rate(plan_with(40), 50, none)
}

fn share_for(outbound: Volume, inbound: Volume) -> Share {
  signal = signal_with([(:p2, traffic(outbound)), (:p6, traffic(inbound)), (:p5, traffic(700))])
  share_by_counts(street_with([signal], []))
}

test share_for {
  0, 0     => 50
  1, 0     => 100
  100, 200 => 33
  200, 100 => 67
  1, 199   => 1
  1, 200   => 1
  200, 1   => 99
  0, 1     => 0
}
