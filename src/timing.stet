// One signal's timing, and the rules that make it safe.

import ./street { Cycle, Movement, Phase, Signal, Time }

// Each phase's share of the cycle: its green, its yellow and its all-red. If the signal doesn't
// have a phase, its ring waits in red for that long.
pub data Splits { times: [Time; 8] }

pub fn Splits.of(self, phase: Phase) -> Time { @times[Int(phase)] }

// Which of the main street's left turns run after the through movement in their ring.
pub data Sequence { p1_lags: Bool = false, p5_lags: Bool = false }

// The signal's cycle starts with its main-street phases, `offset` after the street's clock does.
pub data Timing { offset: Time, splits: Splits, sequence: Sequence = Sequence {} }

// What a controller takes its splits and offsets in.
pub type Precision = tenths | whole_seconds

pub fn Precision.round_up(self, time: Int) -> Int {
  if self is :tenths { time } else { time.round_up(10) }
}

// The rules, in the spec's words. They share nothing with the code that they judge.

pub spec fn rings_agree(cycle: Int, splits: Splits) -> Bool {
  splits.of(:p1) + splits.of(:p2) == splits.of(:p5) + splits.of(:p6)
    and splits.of(:p1) + splits.of(:p2) + splits.of(:p3) + splits.of(:p4) == cycle
    and splits.of(:p5) + splits.of(:p6) + splits.of(:p7) + splits.of(:p8) == cycle
}

pub spec fn protects(signal: Signal, phase: Phase, split: Int) -> Bool {
  movement = signal.movement(phase) else return true
  green = split - movement.yellow - movement.all_red
  green >= movement.min_green and green >= movement.walk + movement.ped_clearance
}

pub spec fn splits_are_safe(signal: Signal, cycle: Int, splits: Splits) -> Bool {
  rings_agree(cycle, splits)
    and every phase in Phase.all { protects(signal, phase, splits.of(phase)) }
}

pub spec fn can_key_in(time: Int, precision: Precision) -> Bool {
  precision is :tenths or time % 10 == 0
}

pub spec fn Splits.are_in(self, precision: Precision) -> Bool {
  every phase in Phase.all { can_key_in(@of(phase), precision) }
}

spec fn keeps_order(signal: Signal, phase: Phase, lags: Bool) -> Bool {
  turn = signal.movement(phase) else return not lags
  turn.order is :either or lags == (turn.order is :lag)
}

pub spec fn is_permitted(signal: Signal, sequence: Sequence) -> Bool {
  keeps_order(signal, :p1, sequence.p1_lags) and keeps_order(signal, :p5, sequence.p5_lags)
}

pub spec fn is_safe(signal: Signal, cycle: Int, timing: Timing) -> Bool {
  splits_are_safe(signal, cycle, timing.splits) and is_permitted(signal, timing.sequence)
}

pub fn clearance(movement: Movement) -> Int { movement.yellow + movement.all_red }

pub fn minimum_split(signal: Signal, phase: Phase) -> Int {
  movement = signal.movement(phase) else return 0
  max(movement.min_green, movement.walk + movement.ped_clearance) + clearance(movement)
}

fn allows(signal: Signal, phase: Phase, lags: Bool) -> Bool {
  match signal.movement(phase)?.order else :lead {
    :lead => not lags
    :lag => lags
    :either => true
  }
}

// Returns the sequences that the engineer permits, with leading turns first.
pub fn permitted_sequences(signal: Signal) -> List<Sequence> {
  claim not result.is_empty()
  claim every sequence: Sequence { result.has(sequence) == is_permitted(signal, sequence) }

  var sequences = List<Sequence>()
  for p1_lags in [false, true] {
    for p5_lags in [false, true] {
      if allows(signal, :p1, p1_lags) and allows(signal, :p5, p5_lags) {
        sequences.push(Sequence { p1_lags, p5_lags })
      }
    }
  }

  sequences
}

pub type Fault =
  | misses_barrier(ring_1: Int, ring_2: Int)
  | misses_cycle(ring: Int, total: Int)
  | short_split(Phase)
  | wrong_order(Phase)

// Returns every rule that a timing breaks.
pub fn faults(signal: Signal, cycle: Cycle, timing: Timing) -> List<Fault> {
  claim result.is_empty() == is_safe(signal, cycle, timing)

  [p1, p2, p3, p4, p5, p6, p7, p8] = timing.splits.times
  var found = List<Fault>()
  if p1 + p2 != p5 + p6 { found.push(:misses_barrier(p1 + p2, p5 + p6)) }
  if p1 + p2 + p3 + p4 != cycle { found.push(:misses_cycle(1, p1 + p2 + p3 + p4)) }
  if p5 + p6 + p7 + p8 != cycle { found.push(:misses_cycle(2, p5 + p6 + p7 + p8)) }
  if not allows(signal, :p1, timing.sequence.p1_lags) { found.push(:wrong_order(:p1)) }
  if not allows(signal, :p5, timing.sequence.p5_lags) { found.push(:wrong_order(:p5)) }

  short = Phase.all.filter(phase => timing.splits.of(phase) < minimum_split(signal, phase))
  found + short.map(phase => Fault.short_split(phase))
}

// Returns how long after the start of the signal's own cycle a phase turns green.
pub fn Timing.start(self, phase: Phase) -> Int {
  [p1, p2, p3, _, p5, p6, p7, _] = @splits.times
  match phase {
    :p1 => if @sequence.p1_lags { p2 } else { 0 }
    :p2 => if @sequence.p1_lags { 0 } else { p1 }
    :p3 => p1 + p2
    :p4 => p1 + p2 + p3
    :p5 => if @sequence.p5_lags { p6 } else { 0 }
    :p6 => if @sequence.p5_lags { 0 } else { p5 }
    :p7 => p5 + p6
    :p8 => p5 + p6 + p7
  }
}

spec fn runs_back_to_back(
  timing: Timing,
  first: Phase,
  second: Phase,
  third: Phase,
  last: Phase,
) -> Bool {
  timing.start(first) == 0
    and timing.start(second) == timing.start(first) + timing.splits.of(first)
    and timing.start(third) == timing.start(second) + timing.splits.of(second)
    and timing.start(last) == timing.start(third) + timing.splits.of(third)
}

// Other claims rely on `start`, so this ties it to the order in which a controller runs the phases.
pub proof fn each_ring_runs_in_its_order(timing: Timing) {
  claim if timing.sequence.p1_lags {
    runs_back_to_back(timing, :p2, :p1, :p3, :p4)
  } else {
    runs_back_to_back(timing, :p1, :p2, :p3, :p4)
  }

  claim if timing.sequence.p5_lags {
    runs_back_to_back(timing, :p6, :p5, :p7, :p8)
  } else {
    runs_back_to_back(timing, :p5, :p6, :p7, :p8)
  }
}

// Returns the phases that have any time, ring by ring.
pub fn Timing.running_order(self) -> List<Phase> {
  Phase.all.filter(phase => @splits.of(phase) > 0).sorted_by(phase => (phase.ring, @start(phase)))
}

pub fn green_time(signal: Signal, splits: Splits, phase: Phase) -> Int {
  movement = signal.movement(phase) else return 0
  splits.of(phase) - clearance(movement)
}

// The only movements whose paths don't cross.
spec fn may_run_together(a: Phase, b: Phase) -> Bool {
  (a, b) is (:p1 | :p2, :p5 | :p6) | (:p3 | :p4, :p7 | :p8)
}

pub spec fn paths_cross(a: Phase, b: Phase) -> Bool {
  a != b and not may_run_together(a, b) and not may_run_together(b, a)
}

// Of two movements that cross, one has finished its all-red before the other turns green, and
// neither runs on into the next cycle.
pub proof fn crossing_traffic_never_meets(cycle: Cycle, timing: Timing, a: Phase, b: Phase) {
  require rings_agree(cycle, timing.splits)
  require paths_cross(a, b)
  claim timing.start(a) + timing.splits.of(a) <= timing.start(b)
    or timing.start(b) + timing.splits.of(b) <= timing.start(a)
  claim 0 <= timing.start(a) and timing.start(a) + timing.splits.of(a) <= cycle
}
