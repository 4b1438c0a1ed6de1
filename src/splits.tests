import ./samples { crossing, signal_with, traffic }
import ./street { Movement }
import ./timing { Timing }

fn two_phase(main: Movement, cross: Movement) -> Signal {
  signal_with([(:p2, main), (:p6, main), (:p4, cross), (:p8, cross)])
}

test "the side street gets what its traffic needs, and the main street the rest" {
  // 324 vehicles an hour fill 90% of a 20 s green in a 100 s cycle.
  expect divide(two_phase(traffic(500), traffic(324)), 1000).times
    == [0, 750, 0, 250, 0, 750, 0, 250]
}

test "pedestrians get their time, however heavy the main street is" {
  signal = two_phase(traffic(100_000), crossing(0))
  expect divide(signal, 1000).times == [0, 700, 0, 300, 0, 700, 0, 300]
  expect shortest_cycle(signal) == 400
  expect divide(signal, 400).times == [0, 100, 0, 300, 0, 100, 0, 300]
}

test "an overloaded signal loads both streets equally" {
  signal = two_phase(traffic(1440), traffic(720))
  splits = divide(signal, 1000)
  expect splits.times == [0, 650, 0, 350, 0, 650, 0, 350]
  expect load(signal, 1000, splits, :p2) == 1334 and load(signal, 1000, splits, :p4) == 1334
}

test "a turn in the ring with time to spare isn't squeezed by the other ring" {
  signal = signal_with([
    (:p2, traffic(1800)),
    (:p5, traffic(324)),
    (:p6, traffic(100)),
    (:p4, crossing(0)),
  ])
  expect divide(signal, 1000).times == [0, 700, 0, 300, 250, 450, 0, 300]
}

test "a side-street turn with no through movement keeps its ring's whole side" {
  signal =
    signal_with([(:p2, traffic(0)), (:p6, traffic(0)), (:p3, traffic(0)), (:p8, crossing(0))])
  expect divide(signal, 600).times == [0, 300, 300, 0, 0, 300, 0, 300]
}

test "any signal's splits have no faults" (signal: Signal, spare: u8) {
  cycle = Cycle.of(shortest_cycle(signal) + spare) else return
  sequence = timing.permitted_sequences(signal)[0]
  splits = divide(signal, cycle)
  expect timing.faults(signal, cycle, Timing { offset: 0, splits, sequence }) == []
}

type LightVolume = Int where 0 <= it <= 900

test "no phase is overloaded if that can be avoided" (volumes: [LightVolume; 8], extra: u8) {
  signal = signal_with(Phase.all.map(phase => (phase, traffic(volumes[Int(phase)]))))
  cycle = 400 + Int(extra) * 10
  needs = volumes.map(v => max((v * cycle).ceil_div(1800), 50) + 50)
  [a, b, c, d, e, f, g, h] = needs else panic("there are eight")
  splits = divide(signal, cycle)
  expect Phase.all.all(phase => load(signal, cycle, splits, phase) <= full_load)
    == (max(a + b, e + f) + max(c + d, g + h) <= cycle)
}
