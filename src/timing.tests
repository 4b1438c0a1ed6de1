import ./samples { crossing, signal_with, traffic }

fn oak() -> Signal {
  signal_with([
    (:p1, Movement { ..traffic(100), order: :either }),
    (:p2, traffic(600)),
    (:p5, traffic(100)),
    (:p6, traffic(600)),
    (:p4, crossing(100)),
  ])
}

fn faults_of(times: [Time; 8], sequence: Sequence = Sequence {}) -> List<Fault> {
  faults(oak(), 800, Timing { offset: 0, splits: Splits { times }, sequence })
}

test "a split may be exactly its minimum, and not a tenth less" {
  expect faults_of([100, 400, 0, 300, 150, 350, 0, 300]) == []
  expect faults_of([100, 401, 0, 299, 150, 351, 0, 299]) == [:short_split(:p4)]
  expect faults_of([99, 401, 0, 300, 150, 350, 0, 300]) == [:short_split(:p1)]
}

test "the rings must meet at the barrier and fill the cycle" {
  expect faults_of([100, 400, 0, 300, 150, 349, 0, 301]) == [:misses_barrier(500, 499)]
  expect faults_of([100, 400, 0, 301, 150, 350, 0, 299])
    == [:misses_cycle(1, 801), :misses_cycle(2, 799)]
  expect faults_of([100, 400, 20, 300, 150, 350, 30, 300])
    == [:misses_cycle(1, 820), :misses_cycle(2, 830)]
}

test "a turn lags only where that's permitted" {
  expect permitted_sequences(oak()) == [Sequence {}, Sequence { p1_lags: true }]
  expect faults_of([100, 400, 0, 300, 150, 350, 0, 300], Sequence { p1_lags: true, p5_lags: true })
    == [:wrong_order(:p5)]
}

test "a lagging turn starts after its through movement" {
  splits = Splits { times: [100, 400, 0, 300, 150, 350, 0, 300] }
  timing = Timing { offset: 0, splits, sequence: Sequence { p1_lags: true } }
  expect Phase.all.map(phase => timing.start(phase)) == [400, 0, 500, 500, 0, 150, 500, 500]
}

test "each ring's phases are listed as they run, without those that have no time" {
  splits = Splits { times: [100, 400, 0, 300, 150, 350, 120, 180] }
  timing = Timing { offset: 0, splits, sequence: Sequence { p5_lags: true } }
  expect timing.running_order().map(phase => (phase.number, timing.start(phase)))
    == [(1, 0), (2, 100), (4, 500), (6, 0), (5, 350), (7, 500), (8, 620)]
}
