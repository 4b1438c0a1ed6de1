// Signals and streets for the tests to share.

import ./street { Movement, Phase, Signal, Volume }

// One lane, which needs at least 10 s: 5 s of green, 4 s of yellow and 1 s of all-red.
pub fn traffic(volume: Volume) -> Movement {
  Movement { volume, saturation_flow: 1800, min_green: 50, yellow: 40, all_red: 10 }
}

// The same with a crossing, which needs at least 30 s.
pub fn crossing(volume: Volume) -> Movement {
  Movement { ..traffic(volume), walk: 70, ped_clearance: 180 }
}

pub fn signal_with(phases: [(Phase, Movement)], name: Str = "Oak") -> Signal {
  var signal = Signal { name, movements: [none; 8] }
  for (phase, movement) in phases { signal.movements[Int(phase)] = movement }
  signal
}
