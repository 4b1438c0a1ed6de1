// Signals, streets and plans for the tests to share.

import ./plan { Plan }
import ./street { CycleRange, Distance, Link, Movement, Phase, Signal, Street, Time, Volume }
import ./timing { Splits, Timing }

// One lane, which needs at least 10 s: 5 s of green, 4 s of yellow and 1 s of all-red.
pub fn traffic(volume: Volume) -> Movement {
  Movement { volume, saturation_flow: 1800, min_green: 50, yellow: 40, all_red: 10 }
}

// The same with a crossing, which needs at least 30 s.
pub fn crossing(volume: Volume) -> Movement {
  Movement { ..traffic(volume), walk: 70, ped_clearance: 180 }
}

pub fn signal_with(phases: [(Phase, Movement)], name: Str = "Oak") -> Signal {
  var signal = Signal { name, movements: [none; 8] }
  for (phase, movement) in phases { signal.movements[Int(phase)] = movement }
  signal
}

// It has just phases 2, 6 and 4.
pub fn signal_with_no_traffic(name: Str = "Oak") -> Signal {
  signal_with([(:p2, traffic(0)), (:p6, traffic(0)), (:p4, traffic(0))], name)
}

// At 30 mph, which is 44 ft a second.
pub fn link(distance: Distance) -> Link {
  Link { distance, outbound_speed: 300, inbound_speed: 300 }
}

// Its cycle may be 60 s to 120 s, in steps of 10 s.
pub fn street_with(signals: [Signal], links: [Link]) -> Street {
  cycles = CycleRange { first: 600, limit: 1200, step: 100 }
  Street { name: "Main", units: :us, cycles, signals, links }
}

// Each signal's 60 s cycle starts with 30 s of green on the main street. There are no turns.
pub fn half_green_plan(signals: [Signal], links: [Link], offsets: [Time]) -> Plan {
  splits = Splits { times: [0, 350, 0, 250, 0, 350, 0, 250] }
  Plan.new(street_with(signals, links), 600, offsets.map(offset => Timing { offset, splits }))
}
