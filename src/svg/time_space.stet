// Draws the time-space diagram: each signal's main-street lights, and the bands that pass them.

import markup
import ../bands
import ../figures { seconds, tenths }
import ../plan { Plan }
import ../street { Phase, Street }
import ../timing
import ../travel { Direction }
import ./drawing {
  TimeAxis, block, diagram_width, green, joining_line, name_gap, name_tag, px, red, yellow,
}

const cycles_shown = 3
const margin = 24.0  // between the plot's edge and the signal nearest to it
const bar_height = 5.0
const name_pitch = 32.0  // the least distance between two signals' names

pub table band_color(direction: Direction) -> Str {
  :outbound => "#2b7bd6"
  :inbound  => "#9a55c9"
}

// Where the diagram's parts go on the page.
pub type Plot {
  axis: TimeAxis,
  top: F64,
  levels: List<F64>,       // the y between each signal's two bars
  name_levels: List<F64>,  // the y of each signal's name
}

pub fn Plot.new(timed: Plan, left: F64, top: F64) -> Plot {
  levels = signal_levels(timed.street, top + margin)
  axis = TimeAxis { left, duration: cycles_shown * timed.cycle }
  Plot { axis, top, name_levels: spread_names(levels), levels }
}

pub fn Plot.bottom(self) -> F64 { @levels[0] + margin }

// Returns each signal's y, to scale, with the first at the bottom and the last at `highest`. The
// plot grows, within reason, to keep the closest signals' names apart.
fn signal_levels(road: Street, highest: F64) -> List<F64> {
  distances = road.links.map(link => F64(link.distance))
  closest = distances.min() else return [highest]
  length = distances.sum()
  height = (36.0 * length / closest).clamp(480.0, 480.0 + 100.0 * F64(distances.size))
  var levels: List<F64> = [highest + height]
  for at, distance in distances { levels.push(levels[at] - height * distance / length) }
  levels
}

// Returns each name's y. That's its signal's, unless it has to rise above the name before it, or
// sink to leave room for those after it. `signal_levels` makes the plot tall enough for them all.
fn spread_names(levels: [F64]) -> List<F64> {
  last = levels.size - 1
  var placed = List<F64>()
  for at, level in levels {
    lowest = if placed.last() is some(below) { min(level, below - name_pitch) } else { level }
    placed.push(max(lowest, levels[last] + name_pitch * F64(last - at)))
  }

  placed
}

// Draws everything but the signals' names.
pub fn Plot.draw(self, timed: Plan) -> Html {
  var shapes = List<Html>()
  for direction in Direction.all { shapes.append(@band_shapes(timed, direction)) }
  for at, level in @levels {
    shapes.push(@light_bar(timed, at, :p6, level - bar_height - 0.5))
    shapes.push(@light_bar(timed, at, :p2, level + 0.5))
  }

  area: Html = """
    <rect x="{@axis.left}" y="{@top}" width="{diagram_width}" height="{px(@bottom() - @top)}" fill="#f6f7f9"/>
    """
  """
    {area}<clipPath id="plot">{area}</clipPath>
    {@time_marks(timed.cycle)}
    <g clip-path="url(#plot)">{shapes}</g>
    """
}

// A name that had to move gets a line to its signal's bars.
pub fn Plot.draw_name(self, road: Street, at: Int) -> Html {
  (y, level) = (@name_levels[at], @levels[at])
  tag = name_tag(road.signals[at].name, position(road, at), @axis, y)
  if y == level { return tag }
  "{tag}{joining_line(@axis.x(-name_gap) + 4.0, y, @axis.left, level)}"
}

fn position(road: Street, at: Int) -> Text {
  distance = road.links[..at].sum(link => Int(link.distance))
  "{tenths(distance).trim_suffix(".0")} {road.units.distance}"
}

fn Plot.time_marks(self, cycle: Int) -> List<Html> {
  List.filled_by(2 * cycles_shown + 1, half => {
    time = half * cycle / 2
    x = px(@axis.x_at(time))
    color = if half % 2 == 0 { "#9aa0a8" } else { "#dfe2e6" }
    """
      <line x1="{x}" x2="{x}" y1="{@top}" y2="{px(@bottom())}" stroke="{color}"/>
      <text x="{x}" y="{px(@bottom() + 18.0)}" text-anchor="middle">{seconds(time)}</text>

      """
  })
}

// Returns a parallelogram for each time that the band crosses a link within the plot.
fn Plot.band_shapes(self, timed: Plan, direction: Direction) -> List<Html> {
  span = bands.band(timed, direction) else return []
  arrivals = travel.arrivals(timed.street, direction)
  var shapes = List<Html>()
  for link in 0..timed.street.links.size {
    (from, to) = if direction is :outbound { (link, link + 1) } else { (link + 1, link) }
    trip = arrivals[to].earliest - arrivals[from].earliest
    first = (span.start + arrivals[from].earliest).floor_mod(timed.cycle)
    for lap in -(trip + span.width).ceil_div(timed.cycle)..cycles_shown {
      start = first + lap * timed.cycle
      corners = [
        (start, from),
        (start + span.width, from),
        (start + span.width + trip, to),
        (start + trip, to),
      ]
      points = corners.map(((time, at)) => "{px(@axis.x_at(time))},{px(@levels[at])}").join(" ")
      shapes.push("<polygon points='{points}' fill='{band_color(direction)}' opacity='0.3'/>\n")
    }
  }

  shapes
}

fn Plot.light_bar(self, timed: Plan, at: Int, phase: Phase, y: F64) -> Html {
  signal = timed.street.signals[at]
  setting = timed.timings[at]
  movement = signal.movement(phase) else panic("every signal has the main street's through phases")
  var blocks: List<Html> = [block(@axis.left, @axis.x(diagram_width), y, bar_height, red)]
  for lap in -1..cycles_shown {
    start = (setting.offset + setting.start(phase)) % timed.cycle + lap * timed.cycle
    end = start + timing.green_time(signal, setting.splits, phase)
    blocks.push(block(@axis.x_at(start), @axis.x_at(end), y, bar_height, green))
    blocks.push(block(@axis.x_at(end), @axis.x_at(end + movement.yellow), y, bar_height, yellow))
  }

  "{blocks}"
}
