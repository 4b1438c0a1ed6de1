// Measures a plan's green bands. This knows nothing of how the plan was found, so a mistake in the
// search can make a band narrow, but can't make it wrong.

import ./plan { Plan }
import ./street { Cycle, Phase, Signal }
import ./timing { Timing }
import ./travel { Arrival, Direction }

// A stretch of time that comes round in every cycle. It may run past the cycle's end.
pub data Span { start: Int, width: Int }

spec fn contains(outer: Span, inner: Span, cycle: Cycle) -> Bool {
  (inner.start - outer.start).floor_mod(cycle) + inner.width <= outer.width
}

spec fn fits(span: Span, windows: [Span], cycle: Cycle) -> Bool {
  0 < span.width <= cycle and every open in windows { contains(open, span, cycle) }
}

// Returns when a car may pass the first signal in its direction, and be sure of a green at this
// one.
pub fn window(signal: Signal, setting: Timing, direction: Direction, arrival: Arrival) -> Span {
  green = timing.green_time(signal, setting.splits, direction.through)
  Span {
    start: setting.offset + setting.start(direction.through) - arrival.earliest,
    width: green - (arrival.latest - arrival.earliest),
  }
}

// Returns the longest span from `start` that's inside every window, if it's longer than `to_beat`.
fn span_from(start: Int, windows: [Span], cycle: Cycle, to_beat: Int) -> Span? {
  claim if result is some(span) {
    span.start == start
      and span.width > to_beat
      and every open in windows { contains(open, span, cycle) }
  }

  claim every other: Span {
    if fits(other, windows, cycle) and other.start == start and other.width > to_beat {
      result is some(span) and span.width >= other.width
    }
  }

  var width: Int = cycle
  for open in windows {
    invariant every other: Span {
      if fits(other, windows, cycle) and other.start == start { width >= other.width }
    }

    width = min(width, open.width - (start - open.start).floor_mod(cycle))
    if width <= to_beat { return none }
  }

  if width > to_beat { Span { start, width } } else { none }
}

// A span that fits still does if it's moved back to when the last of the windows opened.
proof fn a_span_can_start_as_a_window_opens(span: Span, windows: [Span], cycle: Cycle) {
  require not windows.is_empty(), fits(span, windows, cycle)
  claim any open in windows {
    fits(Span { start: open.start.floor_mod(cycle), width: span.width }, windows, cycle)
  }

  if windows.min_by(open => (span.start - open.start).floor_mod(cycle)) is some(last) {
    prove every open in windows {
      (last.start.floor_mod(cycle) - open.start).floor_mod(cycle)
        <= (span.start - open.start).floor_mod(cycle)
    } by {
      moving_back(span.start, last.start, open.start, cycle)
    }
  }
}

proof fn moving_back(time: Int, later: Int, earlier: Int, cycle: Cycle) {
  require (time - later).floor_mod(cycle) <= (time - earlier).floor_mod(cycle)
  claim (later.floor_mod(cycle) - earlier).floor_mod(cycle)
    == (time - earlier).floor_mod(cycle) - (time - later).floor_mod(cycle)
}

// Returns the widest span that's inside every window. It can only begin as one of them opens.
fn widest_overlap(windows: [Span], cycle: Cycle) -> Span? {
  claim if result is some(span) {
    every open in windows { contains(open, span, cycle) }
  }

  claim every other: Span {
    if not windows.is_empty() and fits(other, windows, cycle) {
      result is some(span) and span.width >= other.width
    }
  }

  var widest: Span? = none
  for at, first in windows {
    invariant every done in windows[..at] {
      every other: Span {
        if fits(other, windows, cycle) and other.start == done.start.floor_mod(cycle) {
          widest is some(span) and span.width >= other.width
        }
      }
    }

    start = first.start.floor_mod(cycle)
    widest = span_from(start, windows, cycle, to_beat: widest?.width else 0) else widest
  }

  prove every other: Span {
    if not windows.is_empty() and fits(other, windows, cycle) {
      widest is some(span) and span.width >= other.width
    }
  } by {
    a_span_can_start_as_a_window_opens(other, windows, cycle)
  }

  widest
}

// Whether a car that passes its first signal at `departure`, and takes `trip` to get to signal
// `at`, finds it green. Both are in microseconds, of which a tenth has 100,000.
spec fn meets_green(timed: Plan, direction: Direction, at: Int, departure: Int, trip: Int) -> Bool {
  phase: Phase = if direction is :outbound { :p2 } else { :p6 }
  movement = timed.street.signals[at].movement(phase) else return false
  setting = timed.timings[at]
  now = (departure + trip).floor_div(100_000)
  elapsed = (now - setting.offset - setting.start(phase)).floor_mod(timed.cycle)
  elapsed < setting.splits.of(phase) - movement.yellow - movement.all_red
}

// Whether one green at signal `at` lasts from before a span's first car arrives until its last has
// passed, if their trips are rounded out to whole tenths.
spec fn is_let_through(timed: Plan, direction: Direction, at: Int, span: Span) -> Bool {
  phase: Phase = if direction is :outbound { :p2 } else { :p6 }
  movement = timed.street.signals[at].movement(phase) else return false
  setting = timed.timings[at]
  soonest = travel.shortest_trip(timed.street, direction, at).floor_div(100_000)
  latest = travel.longest_trip(timed.street, direction, at).ceil_div(100_000)
  elapsed = (span.start + soonest - setting.offset - setting.start(phase)).floor_mod(timed.cycle)
  elapsed + span.width + latest - soonest
    <= setting.splits.of(phase) - movement.yellow - movement.all_red
}

// Returns the widest band, timed at the first signal in its direction, or none if every car stops.
pub fn band(timed: Plan, direction: Direction) -> Span? {
  // Whenever in the band a car sets off, it meets a green at every signal.
  claim if result is some(span) {
    every at in 0..timed.street.signals.size {
      every departure: Int, trip: Int {
        if span.start * 100_000 <= departure < (span.start + span.width) * 100_000
            and travel.shortest_trip(timed.street, direction, at) <= trip
            and trip <= travel.longest_trip(timed.street, direction, at) {
          meets_green(timed, direction, at, departure, trip)
        }
      }
    }
  }

  // No wider band is overlooked.
  claim every other: Span {
    if 0 < other.width <= timed.cycle and every at in 0..timed.street.signals.size {
      is_let_through(timed, direction, at, other)
    } {
      result is some(span) and span.width >= other.width
    }
  }

  arrivals = travel.arrivals(timed.street, direction)
  windows = List.filled_by(arrivals.size, at => {
    window(timed.street.signals[at], timed.timings[at], direction, arrivals[at])
  })

  widest_overlap(windows, timed.cycle)
}
