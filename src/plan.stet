// A timing for every signal of a street. Whatever is printed, drawn or saved comes from a Plan, and
// an unsafe one can't be built.

import ./street { Cycle, Phase, Street }
import ./timing { Timing, is_safe }

pub spec fn all_are_safe(street: Street, cycle: Int, timings: [Timing]) -> Bool {
  timings.size == street.signals.size
    and every at, signal in street.signals { is_safe(signal, cycle, timings[at]) }
}

pub type Plan {
  pub readonly street: Street,
  pub readonly cycle: Cycle,
  pub readonly timings: List<Timing>,
}
  claim all_are_safe(@street, @cycle, @timings)

pub fn Plan.new(take street: Street, cycle: Cycle, take timings: List<Timing>) -> Plan {
  proved require all_are_safe(street, cycle, timings)

  Plan { street, cycle, timings }
}

// Timings from outside, which may not be safe.
pub data Draft { cycle: Cycle, timings: List<Timing> }

pub fn Draft.approve(self, road: Street) -> Plan? {
  claim (result is not none) == all_are_safe(road, @cycle, @timings)
  claim if result is some(timed) {
    timed.street == road and timed.cycle == @cycle and timed.timings == @timings
  }

  if @timings.size != road.signals.size { return none }
  for at, signal in road.signals {
    if not timing.faults(signal, @cycle, @timings[at]).is_empty() { return none }
  }

  Plan.new(road, @cycle, @timings)
}

pub type Light = green | yellow | red

// Returns what a phase of signal `at` shows during one tenth of a second on the street's clock.
pub fn Plan.light(self, at: Int, phase: Phase, time: Int) -> Light {
  movement = @street.signals[at].movement(phase) else return :red
  setting = @timings[at]
  elapsed = (time - setting.offset - setting.start(phase)).floor_mod(@cycle)
  red_from = setting.splits.of(phase) - movement.all_red
  if elapsed >= red_from { return :red }
  if elapsed >= red_from - movement.yellow { :yellow } else { :green }
}

// What people at the intersection rely on, at any time on the street's clock.

pub proof fn crossing_traffic_has_a_red(timed: Plan, at: Int, a: Phase, b: Phase, time: Int) {
  require 0 <= at < timed.timings.size, 0 <= time, timing.paths_cross(a, b)
  claim timed.light(at, a, time) is :red or timed.light(at, b, time) is :red
}

// Nobody waits for ever: in every cycle, each phase is green at the start that its sheet gives.
pub proof fn every_phase_gets_its_green(timed: Plan, at: Int, phase: Phase, time: Int) {
  require 0 <= at < timed.timings.size, 0 <= time, timed.street.signals[at].has(phase)
  require time % timed.cycle
    == (timed.timings[at].offset + timed.timings[at].start(phase)) % timed.cycle
  claim timed.light(at, phase, time) is :green
}

// A driver who sees a green has the whole yellow before a red, and the whole all-red after that
// before any crossing traffic is let in.
pub proof fn a_driver_has_time_to_clear(timed: Plan, at: Int, phase: Phase, time: Int, later: Int) {
  require 0 <= at < timed.timings.size, 0 <= time <= later
  require timed.light(at, phase, time) is :green
  claim timed.street.signals[at].movement(phase) is some(movement)
    and (later > time + movement.yellow or timed.light(at, phase, later) is not :red)
    and every other in Phase.all {
      if timing.paths_cross(phase, other) and later <= time + movement.yellow + movement.all_red {
        timed.light(at, other, later) is :red
      }
    }
}

// A light that has just turned green stays so for its minimum green, and for its whole crossing.
pub proof fn a_pedestrian_has_time_to_cross(
  timed: Plan,
  at: Int,
  phase: Phase,
  time: Int,
  later: Int,
) {
  require 0 <= at < timed.timings.size, 0 <= time <= later
  require timed.light(at, phase, time - 1) is not :green, timed.light(at, phase, time) is :green
  claim timed.street.signals[at].movement(phase) is some(movement)
    and (later >= time + max(movement.min_green, movement.walk + movement.ped_clearance)
      or timed.light(at, phase, later) is :green)
}
