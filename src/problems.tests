import ./samples { crossing, link, signal_with, signal_with_no_traffic, street_with, traffic }
import ./street { CycleRange, Movement }
import ./timing { Sequence, Splits }

// It needs 40 s in ring 2 for the main street, and 40 s in ring 1 for the side street.
fn slow(name: Str) -> Signal {
  signal_with(
    [
      (:p1, Movement { ..traffic(0), order: :lag }),
      (:p2, traffic(0)),
      (:p3, traffic(0)),
      (:p4, crossing(0)),
      (:p5, traffic(0)),
      (:p6, crossing(0)),
      (:p8, crossing(0)),
    ],
    name,
  )
}

test "every signal that doesn't fit is named, with the phases of its slower rings" {
  quick = signal_with_no_traffic("Elm")
  var road = street_with([slow("Oak"), quick, slow("Ash")], [link(4400), link(4400)])

  // 80 s would do, but it isn't on a step.
  road.cycles = CycleRange { first: 100, limit: 800, step: 300 }
  phases = """
      phase 5 needs 10 s (minimum green 5 s + yellow 4 s + all-red 1 s)
      phase 6 needs 30 s (walk 7 s + pedestrian clearance 18 s + yellow 4 s + all-red 1 s)
      phase 3 needs 10 s (minimum green 5 s + yellow 4 s + all-red 1 s)
      phase 4 needs 30 s (walk 7 s + pedestrian clearance 18 s + yellow 4 s + all-red 1 s)
    """
  expect no_cycle_fits(road, :tenths) == """
    no allowed cycle fits: the longest is 70 s
    Oak needs at least 80 s:
    {phases}
    Ash needs at least 80 s:
    {phases}
    """
}

test "every fault of every signal is listed" {
  road = street_with([slow("Oak"), slow("Elm"), slow("Ash")], [link(4400), link(4400)])
  safe = Timing {
    offset: 0,
    splits: Splits { times: [100, 300, 100, 300, 100, 300, 0, 400] },
    sequence: Sequence { p1_lags: true },
  }

  leading = Timing { ..safe, sequence: Sequence {} }
  short = Timing { ..safe, splits: Splits { times: [100, 300, 0, 399, 101, 299, 0, 400] } }
  expect faults(road, Draft { cycle: 800, timings: [leading, safe, short] }) == [
    "Oak: phase 1 has to lag",
    "Ash: ring 1 takes 79.9 s, but the cycle is 80 s",
    "Ash: phase 3 needs 10 s (minimum green 5 s + yellow 4 s + all-red 1 s), but has 0 s",
    "Ash: phase 6 needs 30 s (walk 7 s + pedestrian clearance 18 s + yellow 4 s + all-red 1 s), but has 29.9 s",
  ]
}

test "in whole seconds, the slower ring is the one whose rounded minimums take longer" {
  // Ring 1 needs 20.9 s for the main street, and ring 2 needs 20.2 s.
  (longer, long) = (Movement { ..traffic(0), yellow: 49 }, Movement { ..traffic(0), yellow: 41 })
  signal =
    signal_with([(:p1, traffic(0)), (:p2, longer), (:p4, traffic(0)), (:p5, long), (:p6, long)])
  var road = street_with([signal], [])
  road.cycles = CycleRange { first: 310, limit: 310, step: 10 }
  expect no_cycle_fits(road, :whole_seconds) == """
    no allowed cycle fits: the longest is 31 s
    Oak needs at least 32 s:
      phase 5 needs 10.1 s (minimum green 5 s + yellow 4.1 s + all-red 1 s), so 11 s in whole seconds
      phase 6 needs 10.1 s (minimum green 5 s + yellow 4.1 s + all-red 1 s), so 11 s in whole seconds
      phase 4 needs 10 s (minimum green 5 s + yellow 4 s + all-red 1 s)
    """
}
