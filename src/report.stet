// Describes a plan in text: its bands, anything to beware of, a diagram and the timing sheets.

import unicode { Align }
import ./bands
import ./delay { Limit }
import ./figures { percent, seconds, tenths }
import ./offsets { Share }
import ./plan { Plan }
import ./rating
import ./splits
import ./text_diagram
import ./timing
import ./travel { Direction }
import ./warnings

pub fn weights(share: Share) -> Text { "weighted {share}% outbound and {100 - share}% inbound" }

pub fn describe(timed: Plan, share: Share, limit: Limit?) -> Text {
  sheets = List.filled_by(timed.timings.size, at => timing_sheet(timed, at))
  ([summary(timed, share, limit), text_diagram.draw(timed)] + sheets).join("\n")
}

fn summary(timed: Plan, share: Share, limit: Limit?) -> Text {
  rated = rating.rate(timed, share, limit)
  var text = "{timed.street.name}: cycle {seconds(timed.cycle)}\n"
  for direction in Direction.all { text.add("{band_line(timed, direction, name => name)}\n") }
  text.add("Score: {percent(rated.score)} of the cycle, {weights(share)}\n")
  text + warnings.of_every_kind(timed, rated, limit)
}

// `show` gives the form in which the signal's name appears.
pub fn band_line(timed: Plan, direction: Direction, show: fn(Str) -> Text) -> Text {
  span = bands.band(timed, direction) else return "{direction.title} band: none"
  entry = timed.street.signals[if direction is :outbound { 0 } else { timed.street.links.size }]
  size = "{seconds(span.width)} ({percent(span.width * 1000 / timed.cycle)})"
  end = span.start + span.width
  until = if end > timed.cycle {
    "{seconds(end - timed.cycle)} of the next cycle"
  } else {
    seconds(end)
  }

  "{direction.title} band: {size}, passing {show(entry.name)} from {seconds(span.start)} to {until}"
}

fn timing_sheet(timed: Plan, at: Int) -> Text {
  signal = timed.street.signals[at]
  setting = timed.timings[at]
  var rows: List<List<Text>> = [
    ["  Ring  Phase", "Start", "Split", "Minimum", "Green", "Yellow", "All-red", "v/c"],
  ]
  for phase in setting.running_order() {
    split = setting.splits.of(phase)
    start = tenths(setting.start(phase))
    if signal.movement(phase) is some(movement) {
      rows.push([
        "  {phase.ring}     {phase.number} {phase.title}",
        start,
        tenths(split),
        tenths(timing.minimum_split(signal, phase)),
        tenths(timing.green_time(signal, setting.splits, phase)),
        tenths(movement.yellow),
        tenths(movement.all_red),
        figures.load(splits.load(signal, timed.cycle, setting.splits, phase)),
      ])
    } else {
      rows.push(["  {phase.ring}     {phase.number} waits in red", start, tenths(split)])
    }
  }

  alignments = List.filled_by(rows[0].size, column => if column == 0 { Align.left } else { :right })
  "{signal.name}: offset {seconds(setting.offset)}\n{unicode.format_table(rows, alignments)}"
}
