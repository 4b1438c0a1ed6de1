// Draws one signal's rings and barriers, from the start of its own cycle.

import markup
import ../figures { seconds }
import ../plan { Plan }
import ../street { Phase, Signal }
import ../timing { Timing }
import ./drawing { TimeAxis, block, diagram_width, joining_line, name_tag, px, red, yellow }

const ring_height = 20.0
const ring_gap = 1.0  // below each ring's bars
const bar_height = ring_height - ring_gap
const rings_pitch = 52.0  // from one signal's rings to the next's, if neither has callouts
const barrier_width = 3.0
const barrier_overhang = 3.0

// A phase's label gives its number and its split.
const label_font_size = 12.0
const label_descent = 3.0  // how far its text reaches below the baseline
const label_column_width = 7.0
const label_indent = 6.0     // from the start of its bar
const label_end_gap = 2.0    // at the end of its bar, where a barrier may cover half its own width
const label_baseline = 14.0  // below the top of its bar

// A callout is a label that's too long for its bar. It goes above ring 1 or below ring 2. Outward
// from the ring, a row of callouts has their joining lines, a gap, and then their text.
const callout_line = 10.0
const callout_gap = 1.0
const callout_height = callout_line + callout_gap + label_font_size + label_descent
const baseline_above = callout_line + callout_gap + label_descent
const baseline_below = callout_line + callout_gap + label_font_size

const pale_green = "#b9e2c4"
const pale_red = "#f3d3d2"

// A signal's diagram, and where the next signal's can start.
pub data Drawn { shapes: Html, bottom: F64 }

pub fn draw(timed: Plan, at: Int, left: F64, free_top: F64) -> Drawn {
  (signal, setting) = (timed.street.signals[at], timed.timings[at])
  axis = TimeAxis { left, duration: timed.cycle }
  (upper, lower) = (phase_labels(setting, 1, axis), phase_labels(setting, 2, axis))
  top = free_top + callout_room(upper)

  var parts = setting.running_order().map(phase => phase_bar(signal, setting, phase, axis, top))
  for time in [0, setting.start(:p3), timed.cycle] { parts.push(barrier(axis.x_at(time), top)) }
  parts.append(draw_phase_labels(upper, 1, axis, top))
  parts.append(draw_phase_labels(lower, 2, axis, top))

  tag = name_tag(signal.name, "offset {seconds(setting.offset)}", axis, top + ring_height - 2.0)
  Drawn { shapes: "{tag}{parts}", bottom: top + rings_pitch + callout_room(lower) }
}

fn ring_top(rings_top: F64, ring: Int) -> F64 { rings_top + ring_height * F64(ring - 1) }

fn phase_bar(
  signal: Signal,
  setting: Timing,
  phase: Phase,
  axis: TimeAxis,
  rings_top: F64,
) -> Html {
  start = setting.start(phase)
  end = start + setting.splits.of(phase)
  stretches: List<(Int, Str)> = match signal.movement(phase) {
    some(movement) => [
      (end, red),
      (end - movement.all_red, yellow),
      (end - timing.clearance(movement), pale_green),
    ]
    none => [(end, pale_red)]
  }

  // Each stretch is painted from the phase's start, over the longer ones before it.
  (x, y) = (axis.x_at(start), ring_top(rings_top, phase.ring))
  blocks = stretches.map(((until, color)) => block(x, axis.x_at(until), y, bar_height, color))
  "{blocks}"
}

fn barrier(x: F64, rings_top: F64) -> Html {
  half = barrier_width / 2.0
  height = ring_height + bar_height + 2.0 * barrier_overhang
  block(x - half, x + half, rings_top - barrier_overhang, height, "#222")
}

// The ends of its bar are distances along the axis.
data PhaseLabel { text: Text, bar_start: F64, bar_end: F64 }

fn PhaseLabel.width(self) -> F64 { label_column_width * F64(@text.size) }

fn PhaseLabel.fits(self) -> Bool {
  @bar_start + label_indent + @width() + label_end_gap <= @bar_end
}

fn PhaseLabel.draw(self, x: F64, y: F64) -> Html {
  "<text x='{px(x)}' y='{px(y)}' font-size='{label_font_size}'>{@text}</text>\n"
}

fn phase_labels(setting: Timing, ring: Int, axis: TimeAxis) -> List<PhaseLabel> {
  setting.running_order().filter(phase => phase.ring == ring).map(phase => {
    (start, split) = (setting.start(phase), setting.splits.of(phase))
    PhaseLabel {
      text: "{phase.number}: {seconds(split)}",
      bar_start: axis.distance(start),
      bar_end: axis.distance(start + split),
    }
  })
}

fn callout_room(labels: [PhaseLabel]) -> F64 {
  if labels.all(label => label.fits()) { 0.0 } else { callout_height }
}

// A callout is centered on its bar, unless it has to clear the one before it, or leave room for
// those after it.
fn draw_phase_labels(
  labels: [PhaseLabel],
  ring: Int,
  axis: TimeAxis,
  rings_top: F64,
) -> List<Html> {
  top = ring_top(rings_top, ring)
  bottom = top + ring_height - ring_gap
  (edge_y, line_y, callout_y) = if ring == 1 {
    (top, top - callout_line, top - baseline_above)
  } else {
    (bottom, bottom + callout_line, bottom + baseline_below)
  }

  var parts = List<Html>(), free_from = 0.0
  for at, label in labels {
    if label.fits() {
      parts.push(label.draw(axis.x(label.bar_start) + label_indent, top + label_baseline))
      continue
    }

    middle = (label.bar_start + label.bar_end) / 2.0
    later = labels[at + 1..].filter(other => not other.fits())
    last_start =
      diagram_width - label.width() - later.sum(other => label_column_width + other.width())
    start = min(max(middle - label.width() / 2.0, free_from), last_start)
    free_from = start + label.width() + label_column_width
    parts.push(joining_line(axis.x(middle), edge_y, axis.x(start) + label.width() / 2.0, line_y))
    parts.push(label.draw(axis.x(start), callout_y))
  }

  parts
}
