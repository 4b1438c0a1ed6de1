import random
import ./samples { crossing, signal_with, traffic }
import ./street { Movement }
import ./timing { Timing }

test "an offset goes to the nearest second, with a half going up, and wraps at the cycle's end" {
  offsets = [0, 4, 5, 420, 424, 425, 894, 895]
  expect offsets.map(offset => round_offset(offset, 900)) == [0, 0, 10, 420, 420, 430, 890, 0]
  expect round_offset(35_999, 36_000) == 0
}

// A phase with no traffic, whose minimum split is `time`.
fn needing(time: Int) -> Movement { Movement { ..traffic(0), min_green: time - 50 } }

test "a signal is divided afresh if rounding would cut into the main street's crossing" {
  signal = signal_with([
    (:p2, crossing(0)),
    (:p3, needing(101)),
    (:p4, needing(100)),
    (:p6, traffic(0)),
    (:p8, crossing(0)),
  ])

  // Phases 3 and 4 share 30 s as 10.1 s and 19.9 s, which round up to 31 s.
  expect round_or_divide_afresh(signal, 610, none).times == [0, 300, 110, 200, 0, 300, 0, 310]
  expect round_or_divide_afresh(signal, 600, none).times == [0, 300, 110, 190, 0, 300, 0, 300]
}

test "a signal is divided afresh if rounding would put phase 2 or 6 over a v/c of 1, but not at 1" {
  (busy, quiet) = each((Phase.p2, Phase.p6), (Phase.p6, Phase.p2))
  (volume, main) = each((720, 290), (721, 300))
  signal = signal_with([
    (busy, traffic(volume)),
    (quiet, traffic(0)),
    (:p3, needing(101)),
    (:p4, needing(100)),
    (:p8, crossing(0)),
  ])

  // Rounding leaves the main street a green of 24 s in 60 s, which carries 720 cars an hour.
  expect round_or_divide_afresh(signal, 600, none).of(busy) == main
}

// README.md's steps, one at a time. The result may not be safe.
fn round_by_hand(signal: Signal, exact: Splits) -> List<Int> {
  var times = exact.times.map(time => Int(time))
  for number in [1, 3, 4, 5, 7, 8] {
    while times[number - 1] % 10 != 0 { times[number - 1] += 1 }
  }

  for (ring, other) in [(0, 4), (4, 0)] {
    behind = times[other + 2] + times[other + 3] - times[ring + 2] - times[ring + 3]
    last = [ring + 2, ring + 3].last_where(at => signal.movements[at] is not none) else (ring + 3)
    if behind > 0 { times[last] += behind }
  }

  for ring in [0, 4] {
    gained = [ring, ring + 2, ring + 3].sum(at => times[at] - exact.times[at])
    times[ring + 1] -= gained
  }

  times
}

fn overloads(signal: Signal, cycle: Cycle, phase: Phase, split: Int) -> Bool {
  signal.movement(phase) is some(movement) and movement.volume * cycle > 1800 * (split - 50)
}

test "splits are always safe and whole, and follow the steps unless the main street would suffer" (
  seed: u64,
) {
  var rng = random.new(seed), phases = List<(Phase, Movement)>()
  for phase in Phase.all {
    movement = Movement { ..needing(60 + rng.below(200)), volume: rng.below(400) }
    if phase is :p2 | :p6 or rng.below(3) > 0 { phases.push((phase, movement)) }
  }

  signal = signal_with(phases)
  limit: Limit? = if rng.below(2) == 0 { none } else { 10 + 10 * rng.below(90) }
  for spare in [0, 10, 20, 50, 400] {
    cycle = shortest_cycle(signal, :whole_seconds) + spare
    whole = round_or_divide_afresh(signal, cycle, limit)
    expect timing.faults(signal, cycle, Timing { offset: 0, splits: whole }) == []
    expect whole.times.all(time => time % 10 == 0)

    by_hand = round_by_hand(signal, splits.divide_by_need(signal, cycle, limit, :tenths))
    if Phase.all.all(phase => by_hand[Int(phase)] >= minimum_split(signal, phase))
        and not [Phase.p2, :p6].any(phase => overloads(signal, cycle, phase, by_hand[Int(phase)])) {
      expect whole.times.map(time => Int(time)) == by_hand
    } else {
      expect whole == splits.divide_by_need(signal, cycle, limit, :whole_seconds)
    }
  }
}
