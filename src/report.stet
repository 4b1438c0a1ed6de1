// Describes a plan in text: its bands, anything to beware of, a diagram and the timing sheets.

import unicode { Align }
import ./bands
import ./delay { Limit }
import ./delay_report
import ./figures { percent, seconds, tenths }
import ./offsets { Share, useful_width }
import ./plan { Plan }
import ./rating
import ./splits { full_load }
import ./street { Movement, Phase }
import ./text_diagram
import ./timing
import ./travel { Direction }

// Anything shorter is likely to be a typing mistake, and gets a warning.
const least_usual_yellow = 30
const least_usual_crossing_time = 40

pub fn weights(share: Share) -> Text { "weighted {share}% outbound and {100 - share}% inbound" }

pub fn describe(timed: Plan, share: Share, limit: Limit?) -> Text {
  sheets = List.filled_by(timed.timings.size, at => timing_sheet(timed, at))
  ([summary(timed, share, limit), text_diagram.draw(timed)] + sheets).join("\n")
}

fn summary(timed: Plan, share: Share, limit: Limit?) -> Text {
  rated = rating.rate(timed, share, limit)
  var text = "{timed.street.name}: cycle {seconds(timed.cycle)}\n"
  for direction in Direction.all { text.add("{band_line(timed, direction, name => name)}\n") }
  text.add("Score: {percent(rated.score)} of the cycle, {weights(share)}\n")
  if not timed.street.cycles.allows(timed.cycle) {
    text.add("Warning: this isn't one of the street's allowed cycles\n")
  }

  if rated.is_lopsided {
    text.add("Warning: a band of under {seconds(useful_width)} carries hardly any traffic\n")
  }

  for at, signal in timed.street.signals {
    for phase in Phase.all {
      load = splits.load(signal, timed.cycle, timed.timings[at].splits, phase)
      if load > full_load {
        place = "{signal.name}, phase {phase.number}"
        text.add("Warning: {place} has more traffic than it can carry (v/c {figures.load(load)})\n")
      }
    }
  }

  for signal in timed.street.signals {
    for phase in Phase.all {
      movement = signal.movement(phase) else continue
      for short in short_times(movement) {
        text.add("Warning: {signal.name}, phase {phase.number} has {short}\n")
      }
    }
  }

  text + delay_report.warnings(timed, limit)
}

fn short_times(movement: Movement) -> List<Text> {
  var found = List<Text>()
  if 0 < movement.yellow < least_usual_yellow {
    found.push("a yellow of only {seconds(movement.yellow)}")
  }

  if not movement.has_crossing() { return found }
  if movement.walk < least_usual_crossing_time {
    found.push("a walk of only {seconds(movement.walk)}")
  }

  if movement.ped_clearance < least_usual_crossing_time {
    found.push("a pedestrian clearance of only {seconds(movement.ped_clearance)}")
  }

  found
}

// `show` gives the form in which the signal's name appears.
pub fn band_line(timed: Plan, direction: Direction, show: fn(Str) -> Text) -> Text {
  span = bands.band(timed, direction) else return "{direction.title} band: none"
  entry = timed.street.signals[if direction is :outbound { 0 } else { timed.street.links.size }]
  size = "{seconds(span.width)} ({percent(span.width * 1000 / timed.cycle)})"
  end = span.start + span.width
  until = if end > timed.cycle {
    "{seconds(end - timed.cycle)} of the next cycle"
  } else {
    seconds(end)
  }

  "{direction.title} band: {size}, passing {show(entry.name)} from {seconds(span.start)} to {until}"
}

fn timing_sheet(timed: Plan, at: Int) -> Text {
  signal = timed.street.signals[at]
  setting = timed.timings[at]
  var rows: List<List<Text>> = [
    ["  Ring  Phase", "Start", "Split", "Minimum", "Green", "Yellow", "All-red", "v/c"],
  ]
  for phase in setting.running_order() {
    split = setting.splits.of(phase)
    start = tenths(setting.start(phase))
    if signal.movement(phase) is some(movement) {
      rows.push([
        "  {phase.ring}     {phase.number} {phase.title}",
        start,
        tenths(split),
        tenths(timing.minimum_split(signal, phase)),
        tenths(timing.green_time(signal, setting.splits, phase)),
        tenths(movement.yellow),
        tenths(movement.all_red),
        figures.load(splits.load(signal, timed.cycle, setting.splits, phase)),
      ])
    } else {
      rows.push(["  {phase.ring}     {phase.number} waits in red", start, tenths(split)])
    }
  }

  alignments = List.filled_by(rows[0].size, column => if column == 0 { Align.left } else { :right })
  "{signal.name}: offset {seconds(setting.offset)}\n{unicode.format_table(rows, alignments)}"
}
