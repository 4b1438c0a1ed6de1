import ./samples { crossing, link, signal_with, street_with, traffic }
import ./street { CycleRange, Movement }
import ./timing { Sequence, Splits }

// It needs 40 s in ring 2 for the main street, and 40 s in ring 1 for the side street.
fn slow(name: Str) -> Signal {
  signal_with(
    [
      (:p1, Movement { ..traffic(0), order: :lag }),
      (:p2, traffic(0)),
      (:p3, traffic(0)),
      (:p4, crossing(0)),
      (:p5, traffic(0)),
      (:p6, crossing(0)),
      (:p8, crossing(0)),
    ],
    name,
  )
}

test "every signal that doesn't fit is named, with the phases of its slower rings" {
  quick = signal_with([(:p2, traffic(0)), (:p6, traffic(0)), (:p4, traffic(0))], "Elm")
  var road = street_with([slow("Oak"), quick, slow("Ash")], [link(4400), link(4400)])

  // 80 s would do, but it isn't on a step.
  road.cycles = CycleRange { first: 100, limit: 800, step: 300 }
  phases = """
      phase 5 needs 10 s (minimum green 5 s + yellow 4 s + all-red 1 s)
      phase 6 needs 30 s (walk 7 s + pedestrian clearance 18 s + yellow 4 s + all-red 1 s)
      phase 3 needs 10 s (minimum green 5 s + yellow 4 s + all-red 1 s)
      phase 4 needs 30 s (walk 7 s + pedestrian clearance 18 s + yellow 4 s + all-red 1 s)
    """
  expect no_cycle_fits(road) == """
    no allowed cycle fits: the longest is 70 s
    Oak needs at least 80 s:
    {phases}
    Ash needs at least 80 s:
    {phases}
    """
}

test "every fault of every signal is listed" {
  road = street_with([slow("Oak"), slow("Elm"), slow("Ash")], [link(4400), link(4400)])
  safe = Timing {
    offset: 0,
    splits: Splits { times: [100, 300, 100, 300, 100, 300, 0, 400] },
    sequence: Sequence { p1_lags: true },
  }

  leading = Timing { ..safe, sequence: Sequence {} }
  short = Timing { ..safe, splits: Splits { times: [100, 300, 0, 399, 101, 299, 0, 400] } }
  expect faults(road, Draft { cycle: 800, timings: [leading, safe, short] }) == [
    "Oak: phase 1 has to lag",
    "Ash: ring 1 takes 79.9 s, but the cycle is 80 s",
    "Ash: phase 3 needs 10 s (minimum green 5 s + yellow 4 s + all-red 1 s), but has 0 s",
    "Ash: phase 6 needs 30 s (walk 7 s + pedestrian clearance 18 s + yellow 4 s + all-red 1 s), but has 29.9 s",
  ]
}
