import ./samples { traffic }
import ./street { Flow, Volume }

fn even_delay(volume: Volume, saturation_flow: Flow, cycle: Cycle, green: Time) -> Int {
  evenly(Movement { ..traffic(volume), saturation_flow }, cycle, green).delay()
}

// These were worked out apart from the program, in exact fractions.
test even_delay {
  120, 1800, 800, 100          => 416
  1000, 1800, 600, 330         => 447
  100_000, 1, 36_000, 10       => 1_620_064_810_904
  1, 1_000_000, 36_000, 35_990 => 1
}

test "a delay of whole tenths isn't rounded up, though a float comes out just above it" {
  expect even_delay(225, 1800, 600, 60) == 1770
  expect even_delay(567, 1800, 500, 150) == 700
}

test "cars that all arrive on green only wait for the queue" {
  // At a capacity of 900, that's 225·√(16/900), or 30 s. Arriving on red adds half of the cycle.
  even = evenly(traffic(900), 600, 300)
  delays = [2, 1, 0].map(part => Approach { ..even, on_green: Fraction { part, whole: 2 } }.delay())
  expect delays == [300, 450, 600]
}

test "numbers too long for an i128 are compared exactly" {
  movement = Movement { ..traffic(100_000), saturation_flow: 1_000_000 }
  on_green = Fraction { part: 43_200_000_000_000, whole: 129_600_000_000_000 }
  expect Approach { movement, cycle: 36_000, green: 18_000, on_green }.delay() == 6667

  large: i128 = 1_000_000_000_000_000_000_000_000_000_000
  expect is_product_at_least(large, large, large, large)
  expect not is_product_at_least(large + 1, large - 1, large, large)
}

test "any delay is within a tenth of the formula in floats" (
  movement: Movement,
  cycle: Cycle,
  time: Time,
  shares: [Count; 2],
) {
  green = time.clamp(10, cycle)
  on_green = Fraction { part: min(shares[0], shares[1]), whole: max(shares[0], shares[1]) }
  if movement.volume == 0 or on_green.whole == 0 or green == cycle { return }

  (period, lit) = (F64(cycle) / 10.0, F64(green) / 10.0)
  c = F64(movement.saturation_flow) * lit / period
  x = F64(movement.volume) / c
  p = F64(on_green.part) / F64(on_green.whole)
  expected = (period - lit) * (1.0 - p) / (2.0 * (1.0 - min(1.0, x) * lit / period))
    + 225.0 * (x - 1.0 + ((x - 1.0).powi(2) + 16.0 * x / c).sqrt())
  found = F64(Approach { movement, cycle, green, on_green }.delay())
  expect -0.01 < found - 10.0 * expected < 1.01
}

test "a level includes its upper limit" {
  expect [0, 100, 101, 200, 201, 350, 351, 550, 551, 800, 801].map(time => level(time))
    == ["A", "A", "B", "B", "C", "C", "D", "D", "E", "E", "F"]
}
