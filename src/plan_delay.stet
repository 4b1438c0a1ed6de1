// Estimates the delays under a plan, in which each signal sends platoons of cars to the next.

import ./delay { Approach, Fraction, Limit }
import ./plan { Plan }
import ./street { Phase, Volume }
import ./terms { phase_is_within_delay_limit, plan_is_within_delay_limit }
import ./timing
import ./travel { Direction }

pub data PhaseDelay { phase: Phase, volume: Volume, on_green: Fraction, delay: Int }

// Returns a delay for each phase of signal `at` that has traffic, by number.
pub fn at_signal(timed: Plan, at: Int) -> List<PhaseDelay> {
  signal = timed.street.signals[at]
  var found = List<PhaseDelay>()
  for phase in Phase.all {
    movement = signal.movement(phase) else continue
    if movement.volume == 0 { continue }

    green = timing.green_time(signal, timed.timings[at].splits, phase)
    var approach = delay.evenly(movement, timed.cycle, green)
    if platoon(timed, at, phase) is some(cars) { approach.on_green = cars.share_on_green(approach) }
    found.push(PhaseDelay {
      phase,
      volume: movement.volume,
      on_green: approach.on_green,
      delay: approach.delay(),
    })
  }

  found
}

// Cars that arrive evenly for `width`, from `start` after their phase turns green.
data Platoon { volume: Volume, start: Int, width: Int }

// Returns none except for a through phase after its direction's first signal.
fn platoon(timed: Plan, at: Int, phase: Phase) -> Platoon? {
  road = timed.street
  direction = try Direction.all.first_where(direction => direction.through == phase)
  upstream = if direction is :outbound { at - 1 } else { at + 1 }
  link = try road.links.get(min(at, upstream))
  (here, there) = (timed.timings[at], timed.timings[upstream])
  arrival = there.offset + there.start(phase) + travel.link_trip(road.units, link, direction)
  Platoon {
    volume: min(
      (try road.signals[at].movement(phase)).volume,
      (try road.signals[upstream].movement(phase)).volume,
    ),
    start: (arrival - here.offset - here.start(phase)).floor_mod(timed.cycle),
    width: timing.green_time(road.signals[upstream], there.splits, phase),
  }
}

// Returns the share of all the approach's cars, of which the rest arrive evenly through the cycle.
fn Platoon.share_on_green(self, approach: Approach) -> Fraction {
  Approach { movement, cycle, green, .. } = approach

  // A platoon can meet the end of one green, and the start of the next.
  end = @start + @width
  overlap = max(min(end, green) - @start, 0) + (end - cycle).clamp(0, green)
  Fraction {
    part: @volume * overlap * cycle + (movement.volume - @volume) * green * @width,
    whole: movement.volume * @width * cycle,
  }
}

// Returns the mean delay for each car, rounded up, or none if there's no traffic.
pub fn mean(phases: [PhaseDelay]) -> Int? {
  if phases.is_empty() { return none }

  // A long street that's far over capacity has more in all than an Int holds.
  total = phases.sum(each => i128(each.delay) * each.volume)
  cars = phases.sum(each => Int(each.volume))
  Int((total + cars - 1) / cars)
}

pub fn of_street(timed: Plan) -> Int? {
  var phases = List<PhaseDelay>()
  for at in 0..timed.timings.size { phases.append(at_signal(timed, at)) }
  mean(phases)
}

spec fn is_within_delay_limit(timed: Plan, at: Int, phase: Phase, limit: Int) -> Bool {
  split = timed.timings[at].splits.of(phase)
  phase_is_within_delay_limit(timed.street.signals[at], timed.cycle, phase, split, limit)
}

// Returns none unless the phase is a minor one of signal `at`.
fn minor_delay(timed: Plan, at: Int, phase: Phase) -> Int? {
  proved require 0 <= at < timed.timings.size
  claim every time: Int {
    is_within_delay_limit(timed, at, phase, time) == ((result else time) <= time)
  }

  signal = timed.street.signals[at]
  movement = try signal.movement(phase)
  if not movement.is_minor(phase) { return none }
  green = timing.green_time(signal, timed.timings[at].splits, phase)
  delay.evenly(movement, timed.cycle, green).delay()
}

// Returns the longest delay of any minor phase, or none if there's no such phase.
pub fn worst_minor(timed: Plan) -> Int? {
  claim every time: Int {
    plan_is_within_delay_limit(timed, time) == ((result else time) <= time)
  }

  var worst: Int? = none
  for at in 0..timed.timings.size {
    for phase in Phase.all {
      time = minor_delay(timed, at, phase) else continue
      worst = max(time, worst else time)
    }
  }

  worst
}

// A minor phase of signal `at`, whose delay is over the limit.
pub data LongWait { at: Int, phase: Phase, delay: Int }

// Returns them by signal, and then by phase number.
pub fn long_waits(timed: Plan, limit: Limit) -> List<LongWait> {
  // A phase is listed exactly when it's a minor one that's over the limit.
  claim every wait in result {
    0 <= wait.at < timed.timings.size
      and not is_within_delay_limit(timed, wait.at, wait.phase, limit)
  }

  claim every at in 0..timed.timings.size {
    every phase in Phase.all {
      is_within_delay_limit(timed, at, phase, limit)
        or any wait in result { wait.at == at and wait.phase == phase }
    }
  }

  var found = List<LongWait>()
  for at in 0..timed.timings.size {
    for phase in Phase.all {
      time = minor_delay(timed, at, phase) else continue
      if time > limit { found.push(LongWait { at, phase, delay: time }) }
    }
  }

  found
}
