import random
import ./samples { crossing, signal_with, traffic }
import ./street { Movement }
import ./timing { Timing }

fn two_phase(main: Movement, cross: Movement) -> Signal {
  signal_with([(:p2, main), (:p6, main), (:p4, cross), (:p8, cross)])
}

test "the side street gets what its traffic needs, and the main street the rest" {
  // 324 vehicles an hour fill 90% of a 20 s green in a 100 s cycle.
  expect divide_by_need(two_phase(traffic(500), traffic(324)), 1000, none, :tenths).times
    == [0, 750, 0, 250, 0, 750, 0, 250]
}

test "pedestrians get their time, however heavy the main street is" {
  signal = two_phase(traffic(100_000), crossing(0))
  expect divide_by_need(signal, 1000, none, :tenths).times == [0, 700, 0, 300, 0, 700, 0, 300]
  expect shortest_cycle(signal, :tenths) == 400
  expect divide_by_need(signal, 400, none, :tenths).times == [0, 100, 0, 300, 0, 100, 0, 300]
}

test "an overloaded signal loads both streets equally" {
  signal = two_phase(traffic(1440), traffic(720))
  splits = divide_by_need(signal, 1000, none, :tenths)
  expect splits.times == [0, 650, 0, 350, 0, 650, 0, 350]
  expect load(signal, 1000, splits, :p2) == 1334 and load(signal, 1000, splits, :p4) == 1334
}

test "a turn in the ring with time to spare isn't squeezed by the other ring" {
  signal = signal_with([
    (:p2, traffic(1800)),
    (:p5, traffic(324)),
    (:p6, traffic(100)),
    (:p4, crossing(0)),
  ])
  expect divide_by_need(signal, 1000, none, :tenths).times == [0, 700, 0, 300, 250, 450, 0, 300]
}

test "a side-street turn with no through movement keeps its ring's whole side" {
  signal =
    signal_with([(:p2, traffic(0)), (:p6, traffic(0)), (:p3, traffic(0)), (:p8, crossing(0))])
  expect divide_by_need(signal, 600, none, :tenths).times == [0, 300, 300, 0, 0, 300, 0, 300]
}

test "any signal's splits have no faults" (signal: Signal, spare: u8, limit: Limit?) {
  precision = each(Precision.all)
  cycle = Cycle.of(shortest_cycle(signal, precision) + spare) else return
  sequence = timing.permitted_sequences(signal)[0]
  splits = divide_by_need(signal, cycle, limit, precision)
  expect timing.faults(signal, cycle, Timing { offset: 0, splits, sequence }) == []
}

type LightVolume = Int where 0 <= it <= 900

test "no phase is overloaded if that can be avoided" (volumes: [LightVolume; 8], extra: u8) {
  signal = signal_with(Phase.all.map(phase => (phase, traffic(volumes[Int(phase)]))))
  cycle = 400 + Int(extra) * 10
  (precision, step) = each((Precision.tenths, 1), (Precision.whole_seconds, 10))
  needs = volumes.map(v => max((v * cycle).ceil_div(1800 * step) * step, 50) + 50)
  [a, b, c, d, e, f, g, h] = needs else panic("there are eight")
  splits = divide_by_need(signal, cycle, none, precision)
  expect Phase.all.all(phase => load(signal, cycle, splits, phase) <= full_load)
    == (max(a + b, e + f) + max(c + d, g + h) <= cycle)
}

test "a minor phase gets the shortest split that keeps it within the limit" {
  signal = two_phase(traffic(500), traffic(324))
  green = divide_by_need(signal, 1000, 450, :tenths).of(:p4) - 50
  expect delay.evenly(traffic(324), 1000, green).delay() <= 450
  expect delay.evenly(traffic(324), 1000, green - 1).delay() > 450
}

test "a limit changes nothing if it's met anyway, or if there's no time for the target load" {
  signal = two_phase(traffic(500), traffic(324))
  expect divide_by_need(signal, 1000, 36_000, :tenths)
    == divide_by_need(signal, 1000, none, :tenths)

  busy = two_phase(traffic(1200), traffic(324))
  expect divide_by_need(busy, 1000, each(10, 450, 36_000), :tenths)
    == divide_by_need(busy, 1000, none, :tenths)
}

test "a phase with no traffic needs no more under a limit" {
  expect divide_by_need(two_phase(traffic(500), crossing(0)), 1000, 10, :tenths).times
    == [0, 700, 0, 300, 0, 700, 0, 300]
}

test "up to a full load, nobody waits for as long as the highest limit" {
  // One car an hour has the longest queue, and the longest cycle has the longest red.
  movement = Movement { ..traffic(1), saturation_flow: each(2, 4000) }
  green = (36_000 * 10).ceil_div(movement.saturation_flow * each(9, 10))
  expect delay.evenly(movement, 36_000, green).delay() < max_time
}

// Returns each split that holds a phase's minimum and a v/c of 0.9, with its delay if it's minor.
fn possible_splits(signal: Signal, phase: Phase, cycle: Cycle) -> List<(Int, Int)> {
  movement = signal.movement(phase) else return [(0, 0)]
  is_minor = movement.volume > 0 and phase.number is not 2 | 6
  var found = List<(Int, Int)>()
  for green in max(movement.min_green, movement.walk + movement.ped_clearance)..cycle {
    if 10 * movement.volume * cycle > 9 * movement.saturation_flow * green { continue }
    wait = if is_minor { delay.evenly(movement, cycle, green).delay() } else { 0 }
    found.push((green + movement.yellow + movement.all_red, wait))
  }

  found
}

// README.md's rule, by trying every limit and every split in turn.
fn slowly_divide(signal: Signal, cycle: Cycle, seconds: Int) -> List<Int> {
  possible = Phase.all.map(phase => possible_splits(signal, phase, cycle))
  for limit in seconds..=3600 {
    needs = possible.filter_map(splits => splits.first_where(((_, wait)) => wait <= 10 * limit)?.0)
    [p1, p2, p3, p4, p5, p6, p7, p8] = needs else continue
    cross = max(p3 + p4, p7 + p8)
    main = cycle - cross
    if max(p1 + p2, p5 + p6) > main { continue }
    left_3 = if p3 > 0 and p4 == 0 { cross } else { p3 }
    left_7 = if p7 > 0 and p8 == 0 { cross } else { p7 }
    return [p1, main - p1, left_3, cross - left_3, p5, main - p5, left_7, cross - left_7]
  }

  divide_by_need(signal, cycle, none, :tenths).times.map(time => Int(time))
}

test "the splits under a limit are those that trying everything finds" (seed: u64) {
  var rng = random.new(seed), phases = List<(Phase, Movement)>()
  for phase in Phase.all {
    is_through = phase is :p2 | :p6
    volume = if rng.below(6) == 0 {
      0
    } else {
      rng.below(if is_through { 900 } else { 250 })
    }

    movement = if rng.below(5) == 0 { crossing(volume) } else { traffic(volume) }
    if is_through or rng.below(3) > 0 { phases.push((phase, movement)) }
  }

  signal = signal_with(phases)
  cycle = shortest_cycle(signal, :tenths) + rng.below(600)
  seconds = 1 + rng.below(80)
  expect divide_by_need(signal, cycle, seconds * 10, :tenths).times.map(time => Int(time))
    == slowly_divide(signal, cycle, seconds)
}

test "in whole seconds, each phase's minimum is rounded up" {
  phase = Movement { ..traffic(0), yellow: 41 }
  signal = two_phase(phase, phase)
  expect shortest_cycle(signal, :tenths) == 202 and shortest_cycle(signal, :whole_seconds) == 220
  expect divide_by_need(signal, 220, none, :whole_seconds).times == [0, 110, 0, 110, 0, 110, 0, 110]
}

test "in whole seconds, the main street passes the target load before a limit is given up" {
  // The limit needs a green of 25.8 s, which leaves the main street just enough for its traffic.
  signal = two_phase(traffic(1040), traffic(324))
  expect divide_by_need(signal, 1000, 420, :tenths).of(:p4) == 308
  whole = divide_by_need(signal, 1000, 420, :whole_seconds)
  expect whole.of(:p4) == 310 and load(signal, 1000, whole, :p2) == 903
}
