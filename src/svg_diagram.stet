// Draws a plan as an SVG picture: a time-space diagram, above each signal's rings and barriers.

import markup
import unicode
import ./bands
import ./figures { seconds, tenths }
import ./plan { Plan }
import ./report
import ./street { Phase, Street }
import ./svg/drawing {
  TimeAxis, block, diagram_width, green, joining_line, name_gap, name_tag, px, red, shown_name,
  widest, yellow,
}
import ./svg/rings
import ./timing
import ./travel { Direction }

const cycles_shown = 3

// The layout, in pixels.
const least_left = 210.0  // where the plot starts, unless long names push it right
const right_margin = 80.0
const plot_top = 130.0
const margin = 24.0  // between the plot's edge and the signal nearest to it
const bar_height = 5.0
const label_pitch = 32.0  // the least distance between two labels
const caption_indent = 30.0
const title_column_width = 14.0  // The title is in a fixed-width font too.

table band_color(direction: Direction) -> Str {
  :outbound => "#2b7bd6"
  :inbound  => "#9a55c9"
}

pub fn draw(timed: Plan) -> Text {
  left = plot_left(timed.street)
  axis = TimeAxis { left, duration: cycles_shown * timed.cycle }
  legend = Direction.all.map(direction => report.band_line(timed, direction, shown_name))
  title = "{timed.street.name}: cycle {seconds(timed.cycle)}"
  title_width = title_column_width * F64(unicode.display_width(title))
  page_width =
    left + max(max(diagram_width, title_width), caption_indent + widest(legend)) + right_margin
  levels = signal_levels(timed.street)
  label_levels = spread_labels(levels)
  plot_bottom = levels[0] + margin
  rings_top = plot_bottom + 100.0

  var plot = List<Html>(), captions = List<Html>(), rings_bottom = rings_top
  for direction in Direction.all {
    plot.append(band_shapes(timed, direction, left, levels))
    captions.push(band_caption(direction, legend[Int(direction)], left))
  }

  for at, level in levels {
    plot.push(light_bar(timed, at, :p6, left, level - bar_height - 0.5))
    plot.push(light_bar(timed, at, :p2, left, level + 0.5))
    y = label_levels[at]
    captions.push(name_tag(timed.street.signals[at].name, position(timed.street, at), axis, y))
    if y != level {
      captions.push(joining_line(left - name_gap + 4.0, y, left, level))
    }

    drawn = rings.draw(timed, at, left, rings_bottom)
    captions.push(drawn.shapes)
    rings_bottom = drawn.bottom
  }

  height = px(rings_bottom + 10.0)
  area: Html = """
    <rect x="{left}" y="{plot_top}" width="{diagram_width}" height="{px(plot_bottom - plot_top)}" fill="#f6f7f9"/>
    """
  picture: Html = """
    <svg xmlns="http://www.w3.org/2000/svg" width="{page_width}" height="{height}" viewBox="0 0 {page_width} {height}" font-family="sans-serif" font-size="13" fill="#222">
    <rect width="100%" height="100%" fill="white"/>
    <text x="{left}" y="36" font-size="20" font-family="monospace" font-weight="bold">{title}</text>
    <text x="{left}" y="112" fill="#666">At each signal, the upper bar is the inbound light and the lower bar is the outbound light.</text>
    {area}<clipPath id="plot">{area}</clipPath>
    {time_axis(timed, left, plot_bottom)}
    <g clip-path="url(#plot)">{plot}</g>
    <text x="{left}" y="{px(rings_top - 14.0)}" font-weight="bold">Rings and barriers, from the start of each signal's own cycle</text>
    {captions}
    </svg>
    """
  "{picture.text()}\n"
}

fn time_x(timed: Plan, left: F64, time: Int) -> F64 {
  left + diagram_width * F64(time) / F64(cycles_shown * timed.cycle)
}

// Returns each signal's y, to scale, with the first at the bottom. The plot grows, within reason,
// to keep the closest signals' labels apart.
fn signal_levels(road: Street) -> List<F64> {
  distances = road.links.map(link => F64(link.distance))
  closest = distances.min() else return [plot_top + margin]
  length = distances.sum()
  height = (36.0 * length / closest).clamp(480.0, 480.0 + 100.0 * F64(distances.size))
  var levels: List<F64> = [plot_top + margin + height]
  for at, distance in distances { levels.push(levels[at] - height * distance / length) }
  levels
}

fn position(road: Street, at: Int) -> Text {
  distance = road.links[..at].sum(link => Int(link.distance))
  "{tenths(distance).trim_suffix(".0")} {road.units.distance}"
}

fn plot_left(road: Street) -> F64 {
  max(least_left, 10.0 + widest(road.signals.map(signal => shown_name(signal.name))) + name_gap)
}

// Returns each label's y. That's its signal's, unless it has to rise above the label before it, or
// sink to leave room for those after it. `signal_levels` makes the plot tall enough for them all.
fn spread_labels(levels: [F64]) -> List<F64> {
  last = levels.size - 1
  var placed = List<F64>()
  for at, level in levels {
    lowest = if placed.last() is some(below) { min(level, below - label_pitch) } else { level }
    placed.push(max(lowest, levels[last] + label_pitch * F64(last - at)))
  }

  placed
}

fn time_axis(timed: Plan, left: F64, bottom: F64) -> List<Html> {
  List.filled_by(2 * cycles_shown + 1, half => {
    time = half * timed.cycle / 2
    x = px(time_x(timed, left, time))
    color = if half % 2 == 0 { "#9aa0a8" } else { "#dfe2e6" }
    """
      <line x1="{x}" x2="{x}" y1="{plot_top}" y2="{px(bottom)}" stroke="{color}"/>
      <text x="{x}" y="{px(bottom + 18.0)}" text-anchor="middle">{seconds(time)}</text>

      """
  })
}

fn band_caption(direction: Direction, line: Str, left: F64) -> Html {
  y = 62 + 22 * Int(direction)
  """
    <rect x="{left}" y="{y - 12}" width="22" height="14" fill="{band_color(direction)}" opacity="0.45"/>
    <text x="{left + caption_indent}" y="{y}">{line}</text>

    """
}

// Returns a parallelogram for each time that the band crosses a link within the plot.
fn band_shapes(timed: Plan, direction: Direction, left: F64, levels: [F64]) -> List<Html> {
  span = bands.band(timed, direction) else return []
  arrivals = travel.arrivals(timed.street, direction)
  var shapes = List<Html>()
  for link in 0..timed.street.links.size {
    (from, to) = if direction is :outbound { (link, link + 1) } else { (link + 1, link) }
    trip = arrivals[to].earliest - arrivals[from].earliest
    first = (span.start + arrivals[from].earliest).floor_mod(timed.cycle)
    for lap in -(trip + span.width).ceil_div(timed.cycle)..cycles_shown {
      start = first + lap * timed.cycle
      corners = [
        (start, from),
        (start + span.width, from),
        (start + span.width + trip, to),
        (start + trip, to),
      ]
      points =
        corners.map(((time, at)) => "{px(time_x(timed, left, time))},{px(levels[at])}").join(" ")
      shapes.push("<polygon points='{points}' fill='{band_color(direction)}' opacity='0.3'/>\n")
    }
  }

  shapes
}

fn light_bar(timed: Plan, at: Int, phase: Phase, left: F64, y: F64) -> Html {
  signal = timed.street.signals[at]
  setting = timed.timings[at]
  movement = signal.movement(phase) else panic("every signal has the main street's through phases")
  var blocks: List<Html> = [block(left, left + diagram_width, y, bar_height, red)]
  for lap in -1..cycles_shown {
    start = (setting.offset + setting.start(phase)) % timed.cycle + lap * timed.cycle
    end = start + timing.green_time(signal, setting.splits, phase)
    blocks.push(block(time_x(timed, left, start), time_x(timed, left, end), y, bar_height, green))
    blocks.push(
      block(
        time_x(timed, left, end),
        time_x(timed, left, end + movement.yellow),
        y,
        bar_height,
        yellow,
      )
    )
  }

  "{blocks}"
}
