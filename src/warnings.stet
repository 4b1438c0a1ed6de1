// Every warning that a plan can get. None of them changes a timing, a rank or the exit code.

import ./delay { Limit }
import ./figures { seconds }
import ./offsets { useful_width }
import ./plan { Plan }
import ./plan_delay
import ./rating { Rating }
import ./splits { full_load }
import ./street { Phase, Signal }

// Anything shorter is likely to be a typing mistake.
const least_usual_yellow = 30
const least_usual_crossing_time = 40

// Returns a line for each warning that `plan` and `check` give, in their order.
pub fn of_every_kind(timed: Plan, rated: Rating, limit: Limit?) -> Text {
  var found = List<Text>()
  if not timed.street.cycles.allows(timed.cycle) {
    found.push("this isn't one of the street's allowed cycles")
  }

  if rated.is_lopsided {
    found.push("a band of under {seconds(useful_width)} carries hardly any traffic")
  }

  found.append(for_each_phase(timed, (at, phase) => overload(timed, at, phase)))
  found.append(for_each_phase(timed, (at, phase) => short_times(timed.street.signals[at], phase)))
  found.append(long_delays(timed, limit))
  lines(found)
}

// Returns a line for each warning that `delay` gives.
pub fn of_delays(timed: Plan, limit: Limit?) -> Text { lines(long_delays(timed, limit)) }

fn lines(found: [Text]) -> Text {
  var text = ""
  for warning in found { text.add("Warning: {warning}\n") }
  text
}

fn phase_has(signal: Signal, phase: Phase, problem: Str) -> Text {
  "{signal.name}, phase {phase.number} has {problem}"
}

// Words the problems that each phase has, by signal and then by phase number.
fn for_each_phase(timed: Plan, problems: fn(Int, Phase) -> List<Text>) -> List<Text> {
  var found = List<Text>()
  for at, signal in timed.street.signals {
    for phase in Phase.all {
      for problem in problems(at, phase) { found.push(phase_has(signal, phase, problem)) }
    }
  }

  found
}

fn overload(timed: Plan, at: Int, phase: Phase) -> List<Text> {
  load = splits.load(timed.street.signals[at], timed.cycle, timed.timings[at].splits, phase)
  if load <= full_load { return [] }
  ["more traffic than it can carry (v/c {figures.load(load)})"]
}

fn short_times(signal: Signal, phase: Phase) -> List<Text> {
  movement = signal.movement(phase) else return []
  var found = List<Text>()
  if 0 < movement.yellow < least_usual_yellow {
    found.push("a yellow of only {seconds(movement.yellow)}")
  }

  if not movement.has_crossing() { return found }
  if movement.walk < least_usual_crossing_time {
    found.push("a walk of only {seconds(movement.walk)}")
  }

  if movement.ped_clearance < least_usual_crossing_time {
    found.push("a pedestrian clearance of only {seconds(movement.ped_clearance)}")
  }

  found
}

// The phases come from `long_waits`, which is proved to pick just those that are over the limit.
fn long_delays(timed: Plan, limit: Limit?) -> List<Text> {
  most = limit else return []
  plan_delay.long_waits(timed, most).map(wait => {
    problem = "a delay of {seconds(wait.delay)}, over the limit of {seconds(most)}"
    phase_has(timed.street.signals[wait.at], wait.phase, problem)
  })
}
