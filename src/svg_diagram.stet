// Draws a plan as an SVG picture: a time-space diagram, above each signal's rings and barriers.

import markup
import unicode
import ./bands
import ./figures { seconds, tenths }
import ./plan { Plan }
import ./report
import ./street { Phase, Street }
import ./timing
import ./travel { Direction }

const cycles_shown = 3
const max_name_columns = 60

// The layout, in pixels.
const least_left = 210.0  // where the plot starts, unless long names push it right
const plot_width = 960.0
const right_margin = 80.0
const plot_top = 130.0
const margin = 24.0  // between the plot's edge and the signal nearest to it
const bar_height = 5.0
const ring_height = 20.0
const rings_pitch = 52.0
const column_width = 8.0  // Signals' names are in a fixed-width font, so this holds for any letter.
const label_pitch = 32.0  // the least distance between two labels
const label_gap = 40.0    // between a label and the plot, for the line that may join them
const caption_indent = 30.0
const title_column_width = 14.0  // The title is in a fixed-width font too.
const phase_column_width = 7.0
const phase_label_indent = 6.0
const callout_height = 26.0  // a row of labels that are too long for their bars, and their lines

const green = "#2e9e4f"
const yellow = "#f2c230"
const red = "#d64541"

table band_color(direction: Direction) -> Str {
  :outbound => "#2b7bd6"
  :inbound  => "#9a55c9"
}

pub fn draw(timed: Plan) -> Text {
  left = plot_left(timed.street)
  legend = Direction.all.map(direction => report.band_line(timed, direction, shown_name))
  title = "{timed.street.name}: cycle {seconds(timed.cycle)}"
  title_width = title_column_width * F64(unicode.display_width(title))
  page_width =
    left + max(max(plot_width, title_width), caption_indent + widest(legend)) + right_margin
  levels = signal_levels(timed.street)
  label_levels = spread_labels(levels)
  plot_bottom = levels[0] + margin
  rings_top = plot_bottom + 100.0

  var plot = List<Html>(), captions = List<Html>(), rings_bottom = rings_top
  for direction in Direction.all {
    plot.append(band_shapes(timed, direction, left, levels))
    captions.push(band_caption(direction, legend[Int(direction)], left))
  }

  for at, level in levels {
    plot.push(light_bar(timed, at, :p6, left, level - bar_height - 0.5))
    plot.push(light_bar(timed, at, :p2, left, level + 0.5))
    y = label_levels[at]
    captions.push(signal_label(timed.street.signals[at].name, left, y, position(timed.street, at)))
    if y != level {
      captions.push(joining_line(left - label_gap + 4.0, y, left, level))
    }

    top = rings_bottom + callout_room(timed, at, ring: 1)
    captions.push(rings(timed, at, left, top))
    rings_bottom = top + rings_pitch + callout_room(timed, at, ring: 2)
  }

  height = px(rings_bottom + 10.0)
  area: Html = """
    <rect x="{left}" y="{plot_top}" width="{plot_width}" height="{px(plot_bottom - plot_top)}" fill="#f6f7f9"/>
    """
  picture: Html = """
    <svg xmlns="http://www.w3.org/2000/svg" width="{page_width}" height="{height}" viewBox="0 0 {page_width} {height}" font-family="sans-serif" font-size="13" fill="#222">
    <rect width="100%" height="100%" fill="white"/>
    <text x="{left}" y="36" font-size="20" font-family="monospace" font-weight="bold">{title}</text>
    <text x="{left}" y="112" fill="#666">At each signal, the upper bar is the inbound light and the lower bar is the outbound light.</text>
    {area}<clipPath id="plot">{area}</clipPath>
    {time_axis(timed, left, plot_bottom)}
    <g clip-path="url(#plot)">{plot}</g>
    <text x="{left}" y="{px(rings_top - 14.0)}" font-weight="bold">Rings and barriers, from the start of each signal's own cycle</text>
    {captions}
    </svg>
    """
  "{picture.text()}\n"
}

fn px(value: F64) -> Text { value.to_fixed(1) }

fn time_x(timed: Plan, left: F64, time: Int) -> F64 {
  left + plot_width * F64(time) / F64(cycles_shown * timed.cycle)
}

// Returns each signal's y, to scale, with the first at the bottom. The plot grows, within reason,
// to keep the closest signals' labels apart.
fn signal_levels(road: Street) -> List<F64> {
  distances = road.links.map(link => F64(link.distance))
  closest = distances.min() else return [plot_top + margin]
  length = distances.sum()
  height = (36.0 * length / closest).clamp(480.0, 480.0 + 100.0 * F64(distances.size))
  var levels: List<F64> = [plot_top + margin + height]
  for at, distance in distances { levels.push(levels[at] - height * distance / length) }
  levels
}

fn position(road: Street, at: Int) -> Text {
  distance = road.links[..at].sum(link => Int(link.distance))
  "{tenths(distance).trim_suffix(".0")} {road.units.distance}"
}

// Names on one street often differ only at one end, so a long one loses its middle.
fn shown_name(name: Str) -> Text {
  if unicode.display_width(name) <= max_name_columns { return name }
  head = unicode.truncate(name, max_name_columns / 2, "…")
  head + unicode.truncate_start(name, max_name_columns - unicode.display_width(head), "")
}

fn widest(texts: [Text]) -> F64 {
  columns = texts.map(text => unicode.display_width(text)).max() else panic("there's some text")
  column_width * F64(columns)
}

fn plot_left(road: Street) -> F64 {
  max(least_left, 10.0 + widest(road.signals.map(signal => shown_name(signal.name))) + label_gap)
}

// Returns each label's y. That's its signal's, unless it has to rise above the label before it, or
// sink to leave room for those after it. `signal_levels` makes the plot tall enough for them all.
fn spread_labels(levels: [F64]) -> List<F64> {
  last = levels.size - 1
  var placed = List<F64>()
  for at, level in levels {
    lowest = if placed.last() is some(below) { min(level, below - label_pitch) } else { level }
    placed.push(max(lowest, levels[last] + label_pitch * F64(last - at)))
  }

  placed
}

fn joining_line(from_x: F64, from_y: F64, to_x: F64, to_y: F64) -> Html {
  "<line x1='{px(from_x)}' y1='{px(from_y)}' x2='{px(to_x)}' y2='{px(to_y)}' stroke='#666' stroke-width='0.75'/>\n"
}

fn signal_label(name: Str, left: F64, y: F64, detail: Str) -> Html {
  """
    <text x="{left - label_gap}" y="{px(y - 2.0)}" text-anchor="end" font-family="monospace" font-weight="bold">{shown_name(name)}</text>
    <text x="{left - label_gap}" y="{px(y + 12.0)}" text-anchor="end" font-size="11" fill="#666">{detail}</text>

    """
}

fn time_axis(timed: Plan, left: F64, bottom: F64) -> List<Html> {
  List.filled_by(2 * cycles_shown + 1, half => {
    time = half * timed.cycle / 2
    x = px(time_x(timed, left, time))
    color = if half % 2 == 0 { "#9aa0a8" } else { "#dfe2e6" }
    """
      <line x1="{x}" x2="{x}" y1="{plot_top}" y2="{px(bottom)}" stroke="{color}"/>
      <text x="{x}" y="{px(bottom + 18.0)}" text-anchor="middle">{seconds(time)}</text>

      """
  })
}

fn band_caption(direction: Direction, line: Str, left: F64) -> Html {
  y = 62 + 22 * Int(direction)
  """
    <rect x="{left}" y="{y - 12}" width="22" height="14" fill="{band_color(direction)}" opacity="0.45"/>
    <text x="{left + caption_indent}" y="{y}">{line}</text>

    """
}

// Returns a parallelogram for each time that the band crosses a link within the plot.
fn band_shapes(timed: Plan, direction: Direction, left: F64, levels: [F64]) -> List<Html> {
  span = bands.band(timed, direction) else return []
  arrivals = travel.arrivals(timed.street, direction)
  var shapes = List<Html>()
  for link in 0..timed.street.links.size {
    (from, to) = if direction is :outbound { (link, link + 1) } else { (link + 1, link) }
    trip = arrivals[to].earliest - arrivals[from].earliest
    first = (span.start + arrivals[from].earliest).floor_mod(timed.cycle)
    for lap in -(trip + span.width).ceil_div(timed.cycle)..cycles_shown {
      start = first + lap * timed.cycle
      corners = [
        (start, from),
        (start + span.width, from),
        (start + span.width + trip, to),
        (start + trip, to),
      ]
      points =
        corners.map(((time, at)) => "{px(time_x(timed, left, time))},{px(levels[at])}").join(" ")
      shapes.push("<polygon points='{points}' fill='{band_color(direction)}' opacity='0.3'/>\n")
    }
  }

  shapes
}

fn block(from_x: F64, to_x: F64, y: F64, height: F64, color: Str) -> Html {
  "<rect x='{px(from_x)}' y='{px(y)}' width='{px(to_x - from_x)}' height='{height}' fill='{color}'/>\n"
}

fn light_bar(timed: Plan, at: Int, phase: Phase, left: F64, y: F64) -> Html {
  signal = timed.street.signals[at]
  setting = timed.timings[at]
  movement = signal.movement(phase) else panic("every signal has the main street's through phases")
  var blocks: List<Html> = [block(left, left + plot_width, y, bar_height, red)]
  for lap in -1..cycles_shown {
    start = (setting.offset + setting.start(phase)) % timed.cycle + lap * timed.cycle
    end = start + timing.green_time(signal, setting.splits, phase)
    blocks.push(block(time_x(timed, left, start), time_x(timed, left, end), y, bar_height, green))
    blocks.push(
      block(
        time_x(timed, left, end),
        time_x(timed, left, end + movement.yellow),
        y,
        bar_height,
        yellow,
      )
    )
  }

  "{blocks}"
}

fn ring_x(timed: Plan, left: F64, time: Int) -> F64 {
  left + plot_width * F64(time) / F64(timed.cycle)
}

fn rings(timed: Plan, at: Int, left: F64, top: F64) -> Html {
  setting = timed.timings[at]
  var parts = setting.running_order().map(phase => phase_block(timed, at, phase, left, top))
  for barrier in [0, setting.start(:p3), timed.cycle] {
    x = ring_x(timed, left, barrier)
    parts.push(block(x - 1.5, x + 1.5, top - 3.0, 2.0 * ring_height + 5.0, "#222"))
  }

  for ring in [1, 2] {
    parts.append(draw_labels(ring_labels(timed, at, ring), ring, left, top))
  }

  offset = "offset {seconds(setting.offset)}"
  "{signal_label(timed.street.signals[at].name, left, top + ring_height - 2.0, offset)}{parts}"
}

fn phase_block(timed: Plan, at: Int, phase: Phase, left: F64, rings_top: F64) -> Html {
  setting = timed.timings[at]
  start = setting.start(phase)
  end = start + setting.splits.of(phase)
  y = rings_top + ring_height * F64(phase.ring - 1)
  stretches: List<(Int, Str)> = match timed.street.signals[at].movement(phase) {
    some(movement) => [
      (end, red),
      (end - movement.all_red, yellow),
      (end - timing.clearance(movement), "#b9e2c4"),
    ]
    none => [(end, "#f3d3d2")]
  }

  // Each stretch is painted from the phase's start, over the longer ones before it.
  x = ring_x(timed, left, start)
  blocks = stretches.map(
    ((until, color)) => block(x, ring_x(timed, left, until), y, ring_height - 1.0, color)
  )
  "{blocks}"
}

// A phase's label, and the ends of its bar, measured from the start of its ring.
data PhaseLabel { text: Text, bar_start: F64, bar_end: F64 }

fn PhaseLabel.width(self) -> F64 { phase_column_width * F64(@text.size) }

// A barrier may cover the last 1.5 pixels of the bar.
fn PhaseLabel.fits(self) -> Bool { @bar_start + phase_label_indent + @width() + 2.0 <= @bar_end }

fn PhaseLabel.draw(self, x: F64, y: F64) -> Html {
  "<text x='{px(x)}' y='{px(y)}' font-size='12'>{@text}</text>\n"
}

fn ring_labels(timed: Plan, at: Int, ring: Int) -> List<PhaseLabel> {
  setting = timed.timings[at]
  setting.running_order().filter(phase => phase.ring == ring).map(phase => {
    (start, split) = (setting.start(phase), setting.splits.of(phase))
    PhaseLabel {
      text: "{phase.number}: {seconds(split)}",
      bar_start: ring_x(timed, 0.0, start),
      bar_end: ring_x(timed, 0.0, start + split),
    }
  })
}

fn callout_room(timed: Plan, at: Int, ring: Int) -> F64 {
  if ring_labels(timed, at, ring).all(label => label.fits()) { 0.0 } else { callout_height }
}

// A label that doesn't fit its bar goes above ring 1 or below ring 2. It's centered on the bar,
// unless it has to clear the one before it there, or leave room for those after it.
fn draw_labels(labels: [PhaseLabel], ring: Int, left: F64, rings_top: F64) -> List<Html> {
  top = rings_top + ring_height * F64(ring - 1)
  bottom = top + ring_height - 1.0
  (edge_y, line_y, callout_y) = if ring == 1 {
    (top, top - 10.0, top - 14.0)
  } else {
    (bottom, bottom + 10.0, bottom + 23.0)
  }

  var parts = List<Html>(), free_from = 0.0
  for at, label in labels {
    if label.fits() {
      parts.push(label.draw(left + label.bar_start + phase_label_indent, top + 14.0))
      continue
    }

    middle = (label.bar_start + label.bar_end) / 2.0
    later = labels[at + 1..].filter(other => not other.fits())
    last_x = plot_width - label.width() - later.sum(other => phase_column_width + other.width())
    x = min(max(middle - label.width() / 2.0, free_from), last_x)
    free_from = x + label.width() + phase_column_width
    parts.push(joining_line(left + middle, edge_y, left + x + label.width() / 2.0, line_y))
    parts.push(label.draw(left + x, callout_y))
  }

  parts
}
