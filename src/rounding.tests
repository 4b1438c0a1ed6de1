import random
import ./samples { crossing, signal_with, traffic }
import ./street { Movement }
import ./timing { Timing }

test "an offset goes to the nearest second, with a half going up, and wraps at the cycle's end" {
  expect [0, 4, 5, 420, 424, 425, 894, 895].map(offset => Method.rounded.round_offset(offset, 900))
    == [0, 0, 10, 420, 420, 430, 890, 0]
  expect Method.afresh.round_offset(35_999, 36_000) == 0
  expect Method.in_tenths.round_offset(895, 900) == 895
}

// A phase with no traffic, whose minimum split is `time`.
fn needing(time: Int) -> Movement { Movement { ..traffic(0), min_green: time - 50 } }

test "a signal is divided afresh only if rounding would cut into the main street's crossing" {
  signal = signal_with([
    (:p2, crossing(0)),
    (:p3, needing(101)),
    (:p4, needing(100)),
    (:p6, traffic(0)),
    (:p8, crossing(0)),
  ])

  // Phases 3 and 4 share 30 s as 10.1 s and 19.9 s, which round up to 31 s.
  expect Method.rounded.divide(signal, 610, none).times == [0, 300, 110, 200, 0, 300, 0, 310]
  expect Method.rounded.divide(signal, 600, none).times == [0, 300, 110, 190, 0, 300, 0, 300]
}

// README.md's steps, one at a time. The result may not be safe.
fn round_by_hand(signal: Signal, exact: Splits) -> List<Int> {
  var times = exact.times.map(time => Int(time))
  for number in [1, 3, 4, 5, 7, 8] {
    while times[number - 1] % 10 != 0 { times[number - 1] += 1 }
  }

  for (ring, other) in [(0, 4), (4, 0)] {
    behind = times[other + 2] + times[other + 3] - times[ring + 2] - times[ring + 3]
    last = [ring + 2, ring + 3].last_where(at => signal.movements[at] is not none) else (ring + 3)
    if behind > 0 { times[last] += behind }
  }

  for ring in [0, 4] {
    gained = [ring, ring + 2, ring + 3].sum(at => times[at] - exact.times[at])
    times[ring + 1] -= gained
  }

  times
}

test "splits are always safe and whole, and follow the steps wherever those are safe" (seed: u64) {
  var rng = random.new(seed), phases = List<(Phase, Movement)>()
  for phase in Phase.all {
    movement = Movement { ..needing(60 + rng.below(200)), volume: rng.below(400) }
    if phase is :p2 | :p6 or rng.below(3) > 0 { phases.push((phase, movement)) }
  }

  signal = signal_with(phases)
  limit: Limit? = if rng.below(2) == 0 { none } else { 10 + 10 * rng.below(90) }
  for spare in [0, 10, 20, 50, 400] {
    cycle = shortest_cycle(signal, :whole_seconds) + spare
    whole = Method.rounded.divide(signal, cycle, limit)
    expect timing.faults(signal, cycle, Timing { offset: 0, splits: whole }) == []
    expect whole.times.all(time => time % 10 == 0)

    by_hand = round_by_hand(signal, splits.divide(signal, cycle, limit))
    if Phase.all.all(phase => by_hand[Int(phase)] >= minimum_split(signal, phase)) {
      expect whole.times.map(time => Int(time)) == by_hand
    }
  }
}
