// Describes a plan's delays in text, for the street, each signal and each phase.

import unicode
import ./delay { Limit }
import ./figures { percent, seconds, tenths }
import ./plan { Plan }
import ./plan_delay
import ./splits { full_load }
import ./warnings

pub fn describe(timed: Plan, limit: Limit?) -> Text {
  overall = verdict(plan_delay.of_street(timed))
  heading = "{timed.street.name}: cycle {seconds(timed.cycle)}, {overall}\n"
  summary = heading + warnings.of_delays(timed, limit)
  ([summary] + List.filled_by(timed.timings.size, at => signal_table(timed, at))).join("\n")
}

fn verdict(mean: Int?) -> Text {
  time = mean else return "no traffic"
  "delay {seconds(time)} a car, level {delay.level(time)}"
}

fn signal_table(timed: Plan, at: Int) -> Text {
  signal = timed.street.signals[at]
  phases = plan_delay.at_signal(timed, at)
  heading = "{signal.name}: {verdict(plan_delay.mean(phases))}\n"
  if phases.is_empty() { return heading }

  var rows: List<List<Text>> = [["  Phase", "Volume", "v/c", "On green", "Delay", "Level"]]
  for each in phases {
    load = splits.load(signal, timed.cycle, timed.timings[at].splits, each.phase)
    rows.push([
      "  {each.phase.number} {each.phase.title}",
      "{each.volume}",
      figures.load(load),
      percent(each.on_green.part * 1000 / each.on_green.whole),
      tenths(each.delay),
      if load > full_load { "F" } else { delay.level(each.delay) },
    ])
  }

  heading + unicode.format_table(rows, [:left, :right, :right, :right, :right, :right])
}
