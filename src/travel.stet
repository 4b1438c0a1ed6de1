// When a car that keeps to the given speeds reaches each signal.
//
// A trip seldom takes a whole number of tenths, so it's rounded both ways, and a band has to allow
// for both. Links are added up in microseconds, so that the rounding doesn't grow along the street.

import ./street { Link, Phase, Speed, Street, Units }

pub table Direction | through: Phase | title: Str {
  outbound          | :p2            | "Outbound"
  inbound           | :p6            | "Inbound"
}

// Tenths of a second since the car passed the first signal in its direction.
pub data Arrival { earliest: Int, latest: Int }

const micros_per_tenth = 100_000
const micros_per_hour = 3_600_000_000

pub fn speed(link: Link, direction: Direction) -> Speed {
  match direction {
    :outbound => link.outbound_speed
    :inbound => link.inbound_speed
  }
}

// How far a car goes in an hour, in the unit of a link's distance.
fn hourly_distance(units: Units, link: Link, direction: Direction) -> Int {
  match units {
    :us => speed(link, direction) * 5280
    :metric => speed(link, direction) * 1000
  }
}

// Compares how far a car has gone after `micros` with the link's length. It's negative if the car
// hasn't reached the next signal. This shares nothing with the code that it judges.
spec fn overshoot(units: Units, link: Link, direction: Direction, micros: Int) -> Int {
  given_speed = if direction is :outbound { link.outbound_speed } else { link.inbound_speed }
  per_hour = if units is :us { given_speed * 5280 } else { given_speed * 1000 }
  micros * per_hour - link.distance * 60 * 60 * 1_000_000
}

fn micros_down(units: Units, link: Link, direction: Direction) -> Int {
  // This is the last microsecond at which the car hasn't passed the next signal.
  claim overshoot(units, link, direction, result) <= 0
  claim overshoot(units, link, direction, result + 1) > 0

  link.distance * micros_per_hour / hourly_distance(units, link, direction)
}

fn micros_up(units: Units, link: Link, direction: Direction) -> Int {
  // This is the first at which it has reached it.
  claim overshoot(units, link, direction, result) >= 0
  claim overshoot(units, link, direction, result - 1) < 0

  (link.distance * micros_per_hour).ceil_div(hourly_distance(units, link, direction))
}

// Returns the trip along one link, rounded down to a tenth.
pub fn link_trip(units: Units, link: Link, direction: Direction) -> Int {
  micros_down(units, link, direction) / micros_per_tenth
}

spec fn links_before(street: Street, direction: Direction, at: Int) -> [Link] {
  if at < 0 or at > street.links.size { return [] }
  if direction is :outbound { street.links[..at] } else { street.links[at..] }
}

// The true trip to signal `at` takes from `shortest_trip` to `longest_trip` microseconds.
pub spec fn shortest_trip(street: Street, direction: Direction, at: Int) -> Int {
  links_before(street, direction, at).sum(link => micros_down(street.units, link, direction))
}

pub spec fn longest_trip(street: Street, direction: Direction, at: Int) -> Int {
  links_before(street, direction, at).sum(link => micros_up(street.units, link, direction))
}

// The arrival is the trip, rounded out to the nearest tenths.
pub spec fn covers_trip(arrival: Arrival, street: Street, direction: Direction, at: Int) -> Bool {
  0 <= shortest_trip(street, direction, at) - arrival.earliest * micros_per_tenth < micros_per_tenth
    and 0
      <= arrival.latest * micros_per_tenth - longest_trip(street, direction, at)
      < micros_per_tenth
}

// Returns an arrival for each signal, in the street's order.
pub fn arrivals(street: Street, direction: Direction) -> List<Arrival> {
  claim result.size == street.signals.size
  claim every at, arrival in result { covers_trip(arrival, street, direction, at) }

  // Inbound, the whole street lies before signal 0, and each link shortens the trip.
  var shortest = 0, longest = 0, sign = 1
  if direction is :inbound {
    shortest = street.links.sum(link => micros_down(street.units, link, direction))
    longest = street.links.sum(link => micros_up(street.units, link, direction))
    sign = -1
  }

  var found: List<Arrival> = [rounded(shortest, longest)]
  for at, link in street.links {
    invariant shortest == shortest_trip(street, direction, at)
    invariant longest == longest_trip(street, direction, at)
    invariant found.size == at + 1
    invariant every done, arrival in found { covers_trip(arrival, street, direction, done) }

    shortest += sign * micros_down(street.units, link, direction)
    longest += sign * micros_up(street.units, link, direction)
    found.push(rounded(shortest, longest))
  }

  found
}

fn rounded(shortest: Int, longest: Int) -> Arrival {
  Arrival {
    earliest: shortest.floor_div(micros_per_tenth),
    latest: longest.ceil_div(micros_per_tenth),
  }
}
