import ./samples { link, signal_with, street_with, traffic }
import ./street { Distance, Time }
import ./timing { Splits, Timing }

// Signals with a 60 s cycle. Each has its through volume, its main street's green and its offset.
fn plan_with(signals: [(Volume, Time, Time)], distance: Distance = 4400) -> Plan {
  road = street_with(
    signals.map(((volume, _, _)) => signal_with([
      (:p2, traffic(volume)),
      (:p4, traffic(0)),
      (:p6, traffic(volume)),
    ])),
    List.filled(signals.size - 1, link(distance)),
  )
  timings = signals.map(((_, green, offset)) => Timing {
    offset,
    splits: Splits { times: [0, green + 50, 0, 550 - green, 0, green + 50, 0, 550 - green] },
  })

  Plan.new(road, 600, timings)
}

// Returns the thousandths of each through phase's cars that arrive on green.
fn on_green(timed: Plan, at: Int) -> List<Int> {
  at_signal(timed, at).map(each => each.on_green.part * 1000 / each.on_green.whole)
}

test "a platoon arrives a trip after the green upstream, except at a direction's first signal" {
  // The trip takes 10 s, so the inbound platoon reaches the first signal from 20 s to 50 s.
  timed = plan_with([(600, 300, 0), (600, 300, 100)])
  expect on_green(timed, 0) == [500, 333] and on_green(timed, 1) == [1000, 500]
}

test "a platoon is the lesser of the two volumes, and other cars arrive evenly" {
  timed = plan_with([(each(600, 900), 300, 0), (600, 300, 100)])
  expect on_green(timed, 1)[0] == 1000
  expect on_green(plan_with([(150, 300, 0), (600, 300, 100)]), 1)[0] == 625
  expect on_green(plan_with([(0, 300, 0), (600, 300, 100)]), 1)[0] == 500
}

test "a platoon can meet two greens" {
  // It arrives from 10 s to 60 s, and the light is red from 20 s to 40 s.
  expect on_green(plan_with([(600, 500, 0), (600, 400, 400)]), 1)[0] == 600
}

test "each stretch's trip is rounded down by itself" {
  // Each takes 10.09 s, so the two together would round to 20.1 s.
  timed = plan_with([(600, 100, 0), (600, 100, 100), (600, 100, 200)], distance: 4440)
  expect on_green(timed, 1)[0] == 1000 and on_green(timed, 2)[0] == 1000
}

fn phase_with(volume: Volume, delay: Int) -> PhaseDelay {
  PhaseDelay { phase: :p4, volume, on_green: Fraction { part: 1, whole: 2 }, delay }
}

test "a mean is weighted by volume and rounded up, however large it is" {
  expect mean([phase_with(300, 100), phase_with(100, 200)]) == 125
  expect mean([phase_with(999, 100), phase_with(1, 101)]) == 101
  expect mean(List.filled(100, phase_with(100_000, 1_600_000_000_000))) == 1_600_000_000_000
  expect of_street(plan_with([(0, 300, 0), (0, 300, 100)])) is none
}
