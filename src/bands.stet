// Measures a plan's green bands. This knows nothing of how the plan was found, so a mistake in the
// search can make a band narrow, but can't make it wrong.

import ./plan { Plan }
import ./street { Cycle, Phase, Signal }
import ./timing { Timing }
import ./travel { Arrival, Direction, micros_per_tenth }

// A stretch of time that comes round in every cycle. It may run past the cycle's end.
pub data Span { start: Int, width: Int }

spec fn contains(outer: Span, inner: Span, cycle: Cycle) -> Bool {
  (inner.start - outer.start).floor_mod(cycle) + inner.width <= outer.width
}

// Returns when a car may pass the first signal in its direction, and be sure of a green at this
// one.
pub fn window(signal: Signal, setting: Timing, direction: Direction, arrival: Arrival) -> Span {
  green = timing.green_time(signal, setting.splits, direction.through)
  Span {
    start: setting.offset + setting.start(direction.through) - arrival.earliest,
    width: green - (arrival.latest - arrival.earliest),
  }
}

// Returns the longest span from `start` that's inside every window, if it's longer than `to_beat`.
fn span_from(start: Int, windows: [Span], cycle: Cycle, to_beat: Int) -> Span? {
  claim if result is some(span) {
    span.start == start
      and span.width > to_beat
      and every open in windows { contains(open, span, cycle) }
  }

  var width: Int = cycle
  for open in windows {
    width = min(width, open.width - (start - open.start).floor_mod(cycle))
    if width <= to_beat { return none }
  }

  if width > to_beat { Span { start, width } } else { none }
}

// Returns the widest span that's inside every window. It can only begin as one of them opens.
fn widest_overlap(windows: [Span], cycle: Cycle) -> Span? {
  claim if result is some(span) {
    every open in windows { contains(open, span, cycle) }
  }

  var widest: Span? = none
  for first in windows {
    start = first.start.floor_mod(cycle)
    widest = span_from(start, windows, cycle, to_beat: widest?.width else 0) else widest
  }

  widest
}

// Whether a car that passes its first signal at `departure`, and takes `trip` to get to signal
// `at`, finds it green. Both are in microseconds.
spec fn meets_green(timed: Plan, direction: Direction, at: Int, departure: Int, trip: Int) -> Bool {
  phase: Phase = if direction is :outbound { :p2 } else { :p6 }
  movement = timed.street.signals[at].movement(phase) else return false
  setting = timed.timings[at]
  now = (departure + trip).floor_div(micros_per_tenth)
  elapsed = (now - setting.offset - setting.start(phase)).floor_mod(timed.cycle)
  elapsed < setting.splits.of(phase) - movement.yellow - movement.all_red
}

// Returns the widest band, timed at the first signal in its direction, or none if every car stops.
pub fn band(timed: Plan, direction: Direction) -> Span? {
  // Whenever in the band a car sets off, it meets a green at every signal.
  claim if result is some(span) {
    every at in 0..timed.street.signals.size {
      every departure: Int, trip: Int {
        if span.start * micros_per_tenth <= departure < (span.start + span.width) * micros_per_tenth
            and travel.shortest_trip(timed.street, direction, at) <= trip
            and trip <= travel.longest_trip(timed.street, direction, at) {
          meets_green(timed, direction, at, departure, trip)
        }
      }
    }
  }

  arrivals = travel.arrivals(timed.street, direction)
  windows = List.filled_by(arrivals.size, at => {
    window(timed.street.signals[at], timed.timings[at], direction, arrivals[at])
  })

  widest_overlap(windows, timed.cycle)
}
