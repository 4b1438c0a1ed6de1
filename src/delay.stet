// Estimates how long one phase's cars wait, by the formula in README.md.
//
// The formula has a square root, and a float can land on the wrong side of a tenth. So floats only
// make a guess, and whole numbers decide.

part proofs/delay

import big { Integer }
import ./street { Cycle, Movement, Time, max_time }

// The longest delay that a minor phase should have.
pub type Limit = Int where 10 <= it <= max_time

// A share of a phase's cars, kept exact. The largest whole is a volume times two times.
pub data Fraction { part: Count, whole: Count }
type Count = Int where 0 <= it <= 100_000 * 36_000 * 36_000

// A phase's traffic, and the green that serves it.
pub data Approach {
  movement: Movement,
  cycle: Cycle,
  green: Time,
  on_green: Fraction,  // the cars that arrive while it's green
} where green <= cycle

// The formula for the proofs, without its fractions and its root. `is_within` explains how.

// Whether the second term is at most `slack` / `scale`.
spec fn queue_fits(movement: Movement, cycle: Int, green: Int, slack: Int, scale: Int) -> Bool {
  served = movement.saturation_flow * green
  left = slack * served
  root = scale * (9000 * cycle)
  left > 0
    and left * (left - scale * (4500 * (movement.volume * cycle - served)))
      >= root * (root * movement.volume)
}

// Whether the delay is at most `time`, if `part` in `whole` of the cars arrive on green.
spec fn is_at_most(
  movement: Movement,
  cycle: Int,
  green: Int,
  part: Int,
  whole: Int,
  time: Int,
) -> Bool {
  (volume, flow) = (movement.volume, movement.saturation_flow)
  if volume * cycle >= flow * green {
    return queue_fits(movement, cycle, green, 2 * whole * time - (whole - part) * cycle, 2 * whole)
  }

  scale = 2 * whole * (flow - volume)
  queue_fits(movement, cycle, green, scale * time - (whole - part) * (cycle - green) * flow, scale)
}

// Whether cars that arrive evenly have a delay of at most `time`.
pub spec fn keeps_to(movement: Movement, cycle: Int, green: Int, time: Int) -> Bool {
  is_at_most(movement, cycle, green, green, cycle, time)
}

spec fn Approach.takes_at_most(self, time: Int) -> Bool {
  is_at_most(@movement, @cycle, @green, @on_green.part, @on_green.whole, time)
}

// Returns an approach whose cars arrive evenly through the cycle.
pub fn evenly(movement: Movement, cycle: Cycle, green: Time) -> Approach {
  Approach { movement, cycle, green, on_green: Fraction { part: green, whole: cycle } }
}

// Returns the delay for each car, rounded up to a tenth.
pub fn Approach.delay(self) -> Int {
  claim every other: Int { @takes_at_most(other) == (result <= other) }

  var time = @guess()
  while not @is_within(time) { time += 1 }
  while @is_within(time - 1) {
    invariant @takes_at_most(time)

    time -= 1
  }

  prove every other: Int {
    if time <= other { @takes_at_most(other) }
  } by {
    a_longer_time_is_kept_too(self, time, other)
  }

  time
}

// Returns the shortest green, from `least` up, in which cars that arrive evenly keep to the limit.
// It's longer than the cycle if there's none.
pub fn shortest_green(movement: Movement, cycle: Cycle, least: Size, limit: Limit) -> Int {
  claim least <= result <= max(least, cycle + 1)
  claim every green in least..=cycle {
    keeps_to(movement, cycle, green, limit) == (green >= result)
  }

  var low = least, high = cycle + 1
  while low < high {
    invariant low == least or not keeps_to(movement, cycle, low - 1, limit)

    // `high` is the shortest green that's known to keep the limit, if there is one.
    invariant high == cycle + 1 or keeps_to(movement, cycle, high, limit)

    // The least is often enough, so it's tried first.
    green = if low == least { low } else { (low + high) / 2 }
    if evenly(movement, cycle, green).is_within(limit) { high = green } else { low = green + 1 }
  }

  prove every green in least..=cycle {
    keeps_to(movement, cycle, green, limit) == (green >= low)
  } by {
    if green >= low {
      // If `low` keeps the limit, so does every longer green.
      more_green_never_hurts(movement, cycle, low, green, limit)
    } else if keeps_to(movement, cycle, green, limit) {
      more_green_never_hurts(movement, cycle, green, low - 1, limit)
    }
  }

  low
}

fn Approach.guess(self) -> Int {
  (red_wait, scale) = @red_wait()
  capacity = F64(@movement.saturation_flow * @green) / F64(@cycle)
  load = F64(@movement.volume) / capacity
  queue_wait = 2250.0 * (load - 1.0 + ((load - 1.0).powi(2) + 16.0 * load / capacity).sqrt())
  (F64(red_wait) / F64(scale) + queue_wait).ceil().to_int() else panic("a phase has some green")
}

// Returns the formula's first term, in tenths, as a numerator and a denominator.
fn Approach.red_wait(self) -> (i128, i128) {
  Movement { volume, saturation_flow: flow, .. } = @movement
  whole = i128(@on_green.whole)
  on_red = whole - @on_green.part

  // From capacity up, min(1, X) is 1, and C - g cancels. Below that, X·g/C is volume/flow.
  if volume * @cycle >= flow * @green { return (on_red * @cycle, 2 * whole) }
  (on_red * (@cycle - @green) * flow, 2 * whole * (flow - volume))
}

// Returns whether the exact delay is at most `time`.
//
// If the first term leaves t tenths of that, the second fits when t·(t - 4500(X - 1)) is at least
// 9000²·X/c. Here both sides are multiplied by the square of their denominators.
fn Approach.is_within(self, time: Int) -> Bool {
  claim result == @takes_at_most(time)

  (red_wait, scale) = @red_wait()
  served = @movement.saturation_flow * @green
  unserved = @movement.volume * @cycle - served
  left = (scale * time - red_wait) * served
  root = scale * (9000 * @cycle)
  prove @takes_at_most(time)
    == queue_fits(@movement, @cycle, @green, scale * time - red_wait, scale)
  left > 0
    and is_product_at_least(left, left - scale * (4500 * unserved), root, root * @movement.volume)
}

// Returns whether a·b is at least c·d. They usually fit an i128, which is much quicker.
fn is_product_at_least(a: i128, b: i128, c: i128, d: i128) -> Bool {
  claim result == (a * b >= c * d)

  if a.checked_mul(b) is some(first) and c.checked_mul(d) is some(second) { return first >= second }
  big_product(a, b).compare(big_product(c, d)) >= 0
}

fn big_product(a: i128, b: i128) -> Integer { Integer.from_i128(a).mul(Integer.from_i128(b)) }

// The level of service for a delay.
pub table level(delay: Int) -> Str {
  ..=100    => "A"
  101..=200 => "B"
  201..=350 => "C"
  351..=550 => "D"
  551..=800 => "E"
  else      => "F"
}
