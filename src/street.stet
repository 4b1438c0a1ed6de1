// What the engineer knows about a street, before any timing is chosen.
//
// Every time in the program is a whole number of tenths of a second, which is what signal
// controllers count in, so sums of times are exact.

// These ranges are far beyond any real street, and keep the arithmetic from overflowing.
pub const max_time = 36_000  // one hour

pub type Time = Int where 0 <= it <= max_time
pub type Cycle = Int where 10 <= it <= max_time
pub type MinGreen = Int where 10 <= it <= max_time
pub type Distance = Int where 1 <= it <= 1_000_000  // tenths of a foot or of a meter
pub type Speed = Int where 10 <= it <= 10_000       // tenths of a mph or of a km/h
pub type Volume = Int where 0 <= it <= 100_000      // vehicles an hour
pub type Flow = Int where 1 <= it <= 1_000_000      // vehicles an hour of green

// A cycle, or the step between two, as an engineer gives it. This is in seconds, and not in tenths.
pub type CycleSeconds = Int where 1 <= it <= 3600

pub table Units | distance: Str {
  us            | "ft"
  metric        | "m"
}

// The eight standard (NEMA) phases. Each ring runs a left turn and then the through movement that
// it crosses, or the other way round, on each side of the barrier.
//
//            main street   side street
//   ring 1     1   2     |   3   4
//   ring 2     5   6     |   7   8
pub table Phase | number: Int | ring: Int | title: Str {
  p1            | 1           | 1         | "inbound left"
  p2            | 2           | 1         | "outbound through"
  p3            | 3           | 1         | "side left"
  p4            | 4           | 1         | "side through"
  p5            | 5           | 2         | "outbound left"
  p6            | 6           | 2         | "inbound through"
  p7            | 7           | 2         | "side left"
  p8            | 8           | 2         | "side through"
}

pub fn Phase.from_number(number: Int) -> Phase? {
  Phase.all.first_where(phase => phase.number == number)
}

pub fn Phase.is_side_street(self) -> Bool { self is :p3 | :p4 | :p7 | :p8 }

// Where a main-street left turn may run: before the through movement in its ring, after it, or
// wherever gives the wider bands.
pub type Order = lead | lag | either

// The traffic and the pedestrians that one phase serves.
pub data Movement {
  volume: Volume,
  saturation_flow: Flow,  // of all its lanes together
  min_green: MinGreen,
  walk: Time = 0,           // 0 if nobody crosses in this phase
  ped_clearance: Time = 0,  // the flashing "don't walk"
  yellow: Time,
  all_red: Time,
  order: Order = :lead,
}

pub fn Movement.has_crossing(self) -> Bool { @walk > 0 or @ped_clearance > 0 }

// Any other phase has drivers, even if none were counted.
pub fn Movement.is_for_pedestrians_only(self, phase: Phase) -> Bool {
  phase.is_side_street() and @volume == 0 and @has_crossing()
}

// A side street or a turn that has traffic.
pub fn Movement.is_minor(self, phase: Phase) -> Bool { @volume > 0 and phase is not :p2 | :p6 }

pub data Signal { name: Text, movements: [Movement?; 8] }

pub fn Signal.movement(self, phase: Phase) -> Movement? { @movements[Int(phase)] }
pub fn Signal.has(self, phase: Phase) -> Bool { @movement(phase) is not none }

// The road between one signal and the next.
pub data Link { distance: Distance, outbound_speed: Speed, inbound_speed: Speed }

// The allowed cycles are `first`, `first + step` and so on, as far as `limit`.
pub data CycleRange { first: Cycle, limit: Cycle, step: Cycle } where first <= limit

pub fn CycleRange.allows(self, cycle: Int) -> Bool {
  @first <= cycle <= @limit and (cycle - @first) % @step == 0
}

// Outbound traffic meets the signals in the order of the list.
pub data Street {
  name: Text,
  units: Units,
  cycles: CycleRange,
  signals: List<Signal>,
  links: List<Link>,
} where links.size == signals.size - 1
