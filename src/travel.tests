import ./samples { signal_with, street_with }

fn trips(units: Units, links: [Link], direction: Direction) -> List<(Int, Int)> {
  road = Street { ..street_with(List.filled(links.size + 1, signal_with([])), links), units }
  arrivals(road, direction).map(arrival => (arrival.earliest, arrival.latest))
}

test "each direction has its own speeds, and starts at its own end" {
  links = [Link { distance: 13_200, outbound_speed: 300, inbound_speed: 450 }, samples.link(4400)]
  expect trips(:us, links, :outbound) == [(0, 0), (300, 300), (400, 400)]
  expect trips(:us, links, :inbound) == [(300, 300), (100, 100), (0, 0)]
}

test "a trip that isn't whole tenths is rounded both ways" {
  // 100 m at 30 km/h takes 12 s, and 101 m takes 12.12 s.
  expect trips(:metric, [samples.link(1000), samples.link(1010)], :outbound)
    == [(0, 0), (120, 120), (241, 242)]
}

test "a trip of whole tenths is rounded both ways if its links aren't whole microseconds" {
  // 100 ft and 340 ft take 10 s together.
  expect trips(:us, [samples.link(1000), samples.link(3400)], :outbound).last() == (99, 101)
}

test "the rounding doesn't grow along the street" {
  expect trips(:us, List.filled(1000, samples.link(10_000)), :outbound).last() == (227_272, 227_273)
}
