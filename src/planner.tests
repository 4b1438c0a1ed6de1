import ./samples { crossing, link, signal_with, street_with, traffic }
import ./street_file
import ./street { Link, Movement, Order, Phase }
import ./plan_delay

fn simple(cross: Movement) -> Signal {
  signal_with([(:p2, traffic(600)), (:p6, traffic(200)), (:p4, cross)])
}

fn best_rating(road: Street) -> rating.Rating {
  rating.rate(best_plan(road, 50, none, :tenths) else panic("a cycle fits"), 50, none)
}

test "evenly spaced signals get a cycle of twice the trip between them" {
  // Each block takes 40 s.
  found =
    best_rating(street_with(List.filled(6, simple(crossing(0))), List.filled(5, link(17_600))))
  expect (found.cycle, found.outbound, found.inbound) == (800, 450, 450)
}

test "a cycle that carries the traffic beats one with wider bands" {
  busy = signal_with([(:p2, traffic(1200)), (:p6, traffic(200)), (:p4, crossing(0))])
  found = best_rating(street_with(List.filled(6, busy), List.filled(5, link(17_600))))

  // The traffic needs at least 105 s, which rules out the 80 s above. A 110 s cycle has room for
  // 70 s of bands, and a 120 s cycle for 90 s.
  expect (found.cycle, found.outbound, found.inbound) == (1200, 450, 450)
  expect found.worst_load <= 1000
}

test "a cycle with a band each way beats one that scores more with one band" {
  // The side street takes 45 s, and the signals are 15 s apart.
  signal = signal_with([
    (:p2, traffic(0)),
    (:p6, traffic(0)),
    (:p4, Movement { ..traffic(0), min_green: 400 }),
  ])
  var road = street_with([signal, signal], [link(6600)])
  road.cycles = CycleRange { first: 600, limit: 700, step: 100 }
  expect rating_at(road, 600, 90, none, :tenths)
    is some(Rating { outbound: 100, inbound: 0, score: 150, .. })
  expect rating_at(road, 700, 90, none, :tenths)
    is some(Rating { outbound: 60, inbound: 40, score: 82, .. })
  expect best_plan(road, 90, none, :tenths)?.cycle == 700

  // With no weight on inbound traffic, its band doesn't matter.
  expect rating_at(road, 600, 100, none, :tenths)
    is some(Rating { inbound: 0, is_lopsided: false, .. })
}

test "of cycles that score the same, the shortest wins" {
  // With no clearances, the main street's green is 80% of any cycle.
  phase = Movement { ..traffic(324), yellow: 0, all_red: 0 }
  road = street_with([signal_with([(:p2, phase), (:p6, phase), (:p4, phase)])], [])
  for cycle in 600..=1200 by 100 {
    expect rating_at(road, cycle, 50, none, :tenths)?.score == 800
  }

  expect best_plan(road, 50, none, :tenths)?.cycle == 600
}

test "lagging a turn can widen the bands" {
  scores = [Order.lead, :either].map(order => {
    turn = Movement { ..traffic(200), order }
    signal = signal_with([
      (:p1, turn),
      (:p2, traffic(0)),
      (:p5, turn),
      (:p6, traffic(0)),
      (:p4, crossing(0)),
    ])
    best_rating(street_with([signal, signal], [link(4400)])).score
  })

  expect scores[1] > scores[0]
}

test "a turn doesn't lag where leading gives the same bands" {
  plans = [Order.lead, :either].map(order => {
    through = [(Phase.p2, traffic(0)), (Phase.p6, traffic(0))]
    plain = signal_with(through + [(:p4, traffic(0))])
    turning = signal_with(through + [(:p1, Movement { ..traffic(0), order }), (:p4, traffic(200))])
    plan_at(street_with([plain, turning], [link(9900)]), 900, 50, none, :tenths)
      else panic("90 s is plenty")
  })

  expect rating.rate(plans[1], 50, none) == rating.rate(plans[0], 50, none)
  expect not plans[1].timings[1].sequence.p1_lags
}

test "only a cycle that's on a step is allowed, so only the last of those decides what fits" {
  // This needs 10 s for the main street and 115 s for the side street.
  slow = simple(Movement { ..crossing(0), ped_clearance: 1030 })
  var road = street_with([slow, simple(traffic(0)), slow], [link(4400), link(4400)])
  road.cycles = CycleRange { first: 600, limit: 1290, step: 100 }
  expect best_plan(road, 50, none, :tenths) is none
  expect misfits(road, longest_cycle(road.cycles), :tenths) == [0, 2]

  road.cycles = CycleRange { first: 600, limit: 1290, step: 50 }
  expect best_plan(road, 50, none, :tenths)?.cycle == 1250
}

test "the directions are weighted by their through traffic" {
  expect rating.share_by_counts(street_with([simple(traffic(900))], [])) == 75
}

test "a direction with very little traffic still gets a band" {
  // The side street takes 45 s, and the signals are 15 s apart, so only 70 s has room for two
  // bands.
  (outbound, inbound) = each((250, 1), (1, 250))
  signal = signal_with([
    (:p2, traffic(outbound)),
    (:p6, traffic(inbound)),
    (:p4, Movement { ..traffic(0), min_green: 400 }),
  ])
  var road = street_with([signal, signal], [link(6600)])
  road.cycles = CycleRange { first: 600, limit: 700, step: 100 }
  share = rating.share_by_counts(road)
  found = rating.rate(best_plan(road, share, none, :tenths) else panic("a cycle fits"), share, none)
  expect [found.outbound, found.inbound].sorted() == [40, 60]
}

const harbor_avenue: [u8] = embed "../examples/harbor-avenue.json"

test "Harbor Avenue's turns can wait 80 s, with bands just as wide" {
  road = street_file.parse(harbor_avenue)
  share = rating.share_by_counts(road)
  starved = best_plan(road, share, none, :tenths) else panic("a cycle fits")
  held = best_plan(road, share, 800, :tenths) else panic("a cycle fits")
  expect plan_delay.worst_minor(starved) is some(worst) and worst > 1200
  expect plan_delay.worst_minor(held) is some(fair) and fair <= 800
  (before, after) = (rating.rate(starved, share, none), rating.rate(held, share, none))
  expect after.outbound + after.inbound >= before.outbound + before.inbound
}

// Gives a generated signal the phases that a street file has to have, and times that fit an hour.
fn completed(take signal: Signal) -> Signal {
  for at in [1, 3, 5] { signal.movements[at] = signal.movements[at] else traffic(0) }
  for edit slot in signal.movements {
    if edit slot is some(movement) {
      movement.min_green = min(movement.min_green, 2000)
      movement.walk = min(movement.walk, 2000)
      movement.ped_clearance = min(movement.ped_clearance, 2000)
      movement.yellow = min(movement.yellow, 2000)
      movement.all_red = min(movement.all_red, 2000)
    }
  }

  signal
}

test "any street gets a band, and its first signal starts the clock" (
  signals: [Signal; 3],
  links: [Link; 2],
  spare: u8,
  share: Share,
) {
  road = street_with(signals.map(signal => completed(signal)), links)
  cycle = (road.signals.map(signal => shortest_cycle(signal, :tenths)).max()
      else panic("there are 3"))
    + spare
  timed = plan_at(road, cycle, share, none, :tenths) else panic("the cycle fits")
  found = rating.rate(timed, share, none)
  expect timed.timings[0].offset == 0 and timed.timings.all(setting => setting.offset < cycle)
  expect if share >= 50 { found.outbound > 0 } else { found.inbound > 0 }
}

// A signal that fits a 45 s cycle, and leaves the main street a green of 1 s or more.
type Spare = Int where 0 <= it <= 230
data SmallSignal { spare: Spare, turns: [Order?; 2] }

fn SmallSignal.to_signal(self) -> Signal {
  through = Movement { ..traffic(0), min_green: 10 }
  side = Movement { ..traffic(0), min_green: 250 - @spare }
  var phases: List<(Phase, Movement)> = [(:p2, through), (:p6, through), (:p4, side)]
  for at, phase in [Phase.p1, :p5] {
    if @turns[at] is some(order) {
      phases.push((phase, Movement { ..through, min_green: 30 + 10 * at, order }))
    }
  }

  signal_with(phases)
}

// Returns the two bands' widths for every other way to time two signals with the same splits.
fn every_pair_of_widths(timed: Plan) -> List<(Int, Int)> {
  var pairs = List<(Int, Int)>(), timings = copy timed.timings
  for first in timing.permitted_sequences(timed.street.signals[0]) {
    for second in timing.permitted_sequences(timed.street.signals[1]) {
      for offset in 0..timed.cycle {
        timings[0].sequence = first
        timings[1] = Timing { ..timings[1], offset, sequence: second }
        other = Plan.new(timed.street, timed.cycle, timings)
        pairs.push(
          (bands.band(other, :outbound)?.width else 0, bands.band(other, :inbound)?.width else 0)
        )
      }
    }
  }

  pairs
}

test "a plan's bands are as wide as any offset gives, and divided by the weights" (
  small: [SmallSignal; 2],
  road_link: Link,
  share: Share,
) {
  road = street_with(small.map(signal => signal.to_signal()), [road_link])
  timed = plan_at(road, 450, share, none, :tenths) else panic("45 s fits")
  found = rating.rate(timed, share, none)
  pairs = every_pair_of_widths(timed)

  // A direction is due 4 s, or its widest band if that's less or it has all of the weight.
  widest_outbound = pairs.map(pair => pair.0).max() else panic("there are offsets")
  widest_inbound = pairs.map(pair => pair.1).max() else panic("there are offsets")
  fair = pairs.filter(((outbound, inbound)) => {
    (outbound == widest_outbound or (outbound >= 40 and share < 100))
      and (inbound == widest_inbound or (inbound >= 40 and share > 0))
  })

  // The widest total comes first, and then how near each band is to its share of that.
  shortfalls = fair.map(((outbound, inbound)) => shortfall(outbound, inbound, share))
  if shortfalls.min() is some(least) {
    expect fair.has((found.outbound, found.inbound))
    expect shortfall(found.outbound, found.inbound, share) == least
  } else if share >= 50 {
    expect found.outbound == widest_outbound
  } else {
    expect found.inbound == widest_inbound
  }
}

fn shortfall(outbound: Int, inbound: Int, share: Share) -> (Int, Int) {
  total = outbound + inbound
  (-total, (100 * outbound - share * total).abs())
}

fn turns(setting: Timing) -> [(Phase, Bool); 2] {
  [(:p1, setting.sequence.p1_lags), (:p5, setting.sequence.p5_lags)]
}

// Returns the street on which one more turn has to lead, besides those that do in the plan.
fn with_turn_leading(timed: Plan, signal: Int, turn: Phase) -> Street {
  var road = copy timed.street
  for at, setting in timed.timings {
    for (phase, lags) in turns(setting) {
      if edit road.signals[at].movements[Int(phase)] is some(movement) {
        if not lags or (at == signal and phase == turn) { movement.order = :lead }
      }
    }
  }

  road
}

test "a turn that may run either way lags only if leading would change the bands" (
  small: [SmallSignal; 3],
  last_link: Link,
  share: Share,
) {
  // The first trip takes each whole number of seconds in the cycle, since ties are rare.
  for trip in 1..=45 {
    road = street_with(small.map(signal => signal.to_signal()), [link(440 * trip), last_link])
    timed = plan_at(road, 450, share, none, :tenths) else panic("45 s fits")
    for at, setting in timed.timings {
      for (turn, lags) in turns(setting) {
        if lags and road.signals[at].movement(turn)?.order == :either {
          expect rating_at(with_turn_leading(timed, at, turn), 450, share, none, :tenths)
            != rating.rate(timed, share, none)
        }
      }
    }
  }
}

test "an offset is only rounded in whole seconds" {
  expect offset_for(895, 900, :tenths) == 895 and offset_for(895, 900, :whole_seconds) == 0
}

test "where the splits are whole already, rounding the offsets costs each band under a second" (
  small: [SmallSignal; 3],
  links: [Link; 2],
  share: Share,
) {
  signals = small.map(signal => SmallSignal { ..signal, spare: signal.spare / 10 * 10 }.to_signal())
  road = street_with(signals, links)
  exact = plan_at(road, 450, share, none, :tenths) else panic("45 s fits")
  whole = plan_at(road, 450, share, none, :whole_seconds) else panic("45 s fits")
  for at, setting in whole.timings {
    expect setting.offset % 10 == 0 and setting.offset < 450
    expect setting == Timing { ..exact.timings[at], offset: setting.offset }
  }

  (before, after) = (rating.rate(exact, share, none), rating.rate(whole, share, none))
  expect after.outbound >= before.outbound - 9 and after.inbound >= before.inbound - 9
}

test "a delay limit that whole seconds can keep isn't lost to rounding" {
  // In 60 s, the crossing leaves the main street a green of 5 s, and rounding would take one.
  through = Movement { ..traffic(130), min_green: 40 }
  signal = signal_with([
    (:p2, through),
    (:p3, traffic(100)),
    (:p4, traffic(100)),
    (:p6, through),
    (:p8, Movement { ..crossing(0), ped_clearance: 380 }),
  ])
  var road = street_with([signal], [])
  road.cycles = CycleRange { first: 600, limit: 1200, step: 600 }
  fair = best_plan(road, 50, 180, :whole_seconds) else panic("a cycle fits")
  expect rating.rate(fair, 50, 180) is Rating { cycle: 600, worst_load: 867, excess_delay: 0, .. }

  // The other allowed cycles have no part in it.
  road.cycles = CycleRange { first: 600, limit: 600, step: 600 }
  expect best_plan(road, 50, 180, :whole_seconds)?.timings == fair.timings
}
