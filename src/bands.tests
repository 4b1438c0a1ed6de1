import ./samples { half_green_plan, signal_with_no_traffic }
import ./street { Link, Time }

fn plan_with(links: [Link], offsets: [Time]) -> Plan {
  half_green_plan(List.filled(offsets.size, signal_with_no_traffic()), links, offsets)
}

test "signals half a cycle apart can give both directions the whole green" {
  timed = plan_with([samples.link(13_200)], [0, 300])
  expect band(timed, :outbound) == Span { start: 0, width: 300 }
  expect band(timed, :inbound) == Span { start: 300, width: 300 }
}

test "a band runs on past the cycle's end" {
  timed = plan_with([samples.link(4400)], [500, 50])
  expect band(timed, :outbound) == Span { start: 550, width: 250 }
  expect band(timed, :inbound) == Span { start: 50, width: 50 }
}

test "the yellow isn't part of a band" {
  expect band(plan_with([samples.link(13_200)], [0, 0]), :outbound) is none
}

test "two greens that overlap at both ends don't make one band" {
  windows = [Span { start: 0, width: 400 }, Span { start: 300, width: 450 }]
  expect widest_overlap(windows, 600) == Span { start: 0, width: 150 }
}

// Drives the first and the last car of one tenth of a second, keeping the trip as an exact
// fraction.
fn drives_through(timed: Plan, direction: Direction, tenth: Int) -> Bool {
  var tenths = 0, divisor = 1
  last = timed.street.links.size
  for step in 0..=last {
    at = if direction is :outbound { step } else { last - step }
    for trip in [tenths / divisor, tenths.ceil_div(divisor)] {
      if timed.light(at, direction.through, tenth + trip) is not :green { return false }
    }

    if timed.street.links.get(if direction is :outbound { at } else { at - 1 }) is some(link) {
      // A mile an hour is 11 feet in 75 tenths of a second.
      speed = 11 * if direction is :outbound { link.outbound_speed } else { link.inbound_speed }
      tenths = tenths * speed + link.distance * 75 * divisor
      divisor *= speed
    }
  }

  true
}

test "the band is the longest run of cars that get through" (
  links: [Link; 2],
  offsets: [Time; 3],
  direction: Direction,
) {
  timed = plan_with(links, offsets)
  span = band(timed, direction) else Span { start: 0, width: 0 }
  var run = 0, longest = 0
  for tenth in span.start..span.start + 1200 {
    passes = drives_through(timed, direction, tenth)
    if tenth < span.start + span.width { expect passes }
    run = if passes { run + 1 } else { 0 }
    longest = max(longest, run)
  }

  // Where a trip is within microseconds of a whole tenth, the band may give up a tenth at each end.
  arrivals = travel.arrivals(timed.street, direction)
  is_borderline = arrivals.any(arrival => arrival.latest - arrival.earliest == 2)
  expect longest - span.width <= if is_borderline { 2 } else { 0 }
}
