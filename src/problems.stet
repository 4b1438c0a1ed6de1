// Explains why a street can't be timed, or why a plan is unsafe.

import ./figures { seconds }
import ./plan { Draft }
import ./planner
import ./splits { Side }
import ./street { Phase, Signal, Street }
import ./timing { Fault, Precision, Timing, minimum_split }

// Names each signal that needs more than the longest allowed cycle, and the phases that it's for.
pub fn no_cycle_fits(road: Street, precision: Precision) -> Text {
  longest = planner.longest_cycle(road.cycles)
  var text = "no allowed cycle fits: the longest is {seconds(longest)}"
  for at in planner.misfits(road, longest, precision) {
    signal = road.signals[at]
    shortest = splits.shortest_cycle(signal, precision)
    text.add("\n{signal.name} needs at least {seconds(shortest)}:")
    for phase in Side.all.flat_map(side => slower_ring(signal, side, precision)) {
      if not signal.has(phase) { continue }
      text.add("\n  {minimum_line(signal, phase)}")
      least = minimum_split(signal, phase)
      rounded = precision.round_up(least)
      if rounded > least { text.add(", so {seconds(rounded)} in whole seconds") }
    }
  }

  text
}

// Lists every rule that a draft breaks, a line for each.
pub fn faults(road: Street, draft: Draft) -> List<Text> {
  var lines = List<Text>()
  for at, signal in road.signals {
    setting = draft.timings[at]
    for fault in timing.faults(signal, draft.cycle, setting) {
      lines.push("{signal.name}: {fault_line(fault, signal, draft.cycle, setting)}")
    }
  }

  lines
}

fn fault_line(fault: Fault, signal: Signal, cycle: Int, setting: Timing) -> Text {
  match fault {
    :misses_barrier(ring_1, ring_2) =>
      "ring 1 reaches the barrier after {seconds(ring_1)}, but ring 2 after {seconds(ring_2)}"
    :misses_cycle(ring, total) =>
      "ring {ring} takes {seconds(total)}, but the cycle is {seconds(cycle)}"
    :short_split(phase) =>
      "{minimum_line(signal, phase)}, but has {seconds(setting.splits.of(phase))}"
    :wrong_order(phase) => match signal.movement(phase)?.order {
      some(:lag) => "phase {phase.number} has to lag"
      else => "phase {phase.number} isn't permitted to lag"
    }
  }
}

fn slower_ring(signal: Signal, side: Side, precision: Precision) -> List<Phase> {
  rings: List<List<Phase>> = [[side.left_1, side.through_1], [side.left_2, side.through_2]]
  rings.min_by(ring => -ring.sum(phase => precision.round_up(minimum_split(signal, phase))))
    else panic("there are two")
}

fn minimum_line(signal: Signal, phase: Phase) -> Text {
  movement = signal.movement(phase) else panic("only a signal's own phases have a minimum")
  green = if movement.walk + movement.ped_clearance > movement.min_green {
    "walk {seconds(movement.walk)} + pedestrian clearance {seconds(movement.ped_clearance)}"
  } else {
    "minimum green {seconds(movement.min_green)}"
  }

  clearance = "yellow {seconds(movement.yellow)} + all-red {seconds(movement.all_red)}"
  "phase {phase.number} needs {seconds(minimum_split(signal, phase))} ({green} + {clearance})"
}
