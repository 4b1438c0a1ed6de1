// Lays out a plan's SVG picture: a title and a legend, the time-space diagram, and then each
// signal's rings and barriers. The modules in svg/ draw the diagrams.

import markup
import unicode
import ./figures { seconds }
import ./plan { Plan }
import ./report
import ./street { Street }
import ./svg/drawing { diagram_width, name_gap, px, shown_name, widest }
import ./svg/rings
import ./svg/time_space { Plot, band_color }
import ./travel { Direction }

// The layout, in pixels.
const least_left = 210.0  // where the diagrams start, unless long names push them right
const edge_margin = 10.0  // left of the longest name, and below the last rings
const right_margin = 80.0
const plot_top = 130.0
const diagram_gap = 100.0  // between the time-space diagram and the first rings
const legend_indent = 30.0
const title_column_width = 14.0  // The title is in a fixed-width font, as signals' names are.

pub fn draw(timed: Plan) -> Text {
  left = diagrams_left(timed.street)
  title = "{timed.street.name}: cycle {seconds(timed.cycle)}"
  legend = Direction.all.map(direction => report.band_line(timed, direction, shown_name))
  plot = Plot.new(timed, left, plot_top)
  rings_top = plot.bottom() + diagram_gap

  // The file keeps a signal's name in the plot together with its rings.
  var signals = List<Html>(), bottom = rings_top
  for at in 0..timed.timings.size {
    drawn = rings.draw(timed, at, left, free_top: bottom)
    signals.push(plot.draw_name(timed.street, at))
    signals.push(drawn.shapes)
    bottom = drawn.bottom
  }

  width = left + contents_width(title, legend) + right_margin
  height = px(bottom + edge_margin)
  picture: Html = """
    <svg xmlns="http://www.w3.org/2000/svg" width="{width}" height="{height}" viewBox="0 0 {width} {height}" font-family="sans-serif" font-size="13" fill="#222">
    <rect width="100%" height="100%" fill="white"/>
    <text x="{left}" y="36" font-size="20" font-family="monospace" font-weight="bold">{title}</text>
    <text x="{left}" y="112" fill="#666">At each signal, the upper bar is the inbound light and the lower bar is the outbound light.</text>
    {plot.draw(timed)}
    <text x="{left}" y="{px(rings_top - 14.0)}" font-weight="bold">Rings and barriers, from the start of each signal's own cycle</text>
    {draw_legend(legend, left)}{signals}
    </svg>
    """
  "{picture.text()}\n"
}

fn diagrams_left(road: Street) -> F64 {
  names = road.signals.map(signal => shown_name(signal.name))
  max(least_left, edge_margin + widest(names) + name_gap)
}

fn contents_width(title: Str, legend: [Text]) -> F64 {
  title_width = title_column_width * F64(unicode.display_width(title))
  max(max(diagram_width, title_width), legend_indent + widest(legend))
}

// `legend` has a line for each direction.
fn draw_legend(legend: [Text], left: F64) -> List<Html> {
  Direction.all.map(direction => {
    y = 62 + 22 * Int(direction)
    """
      <rect x="{left}" y="{y - 12}" width="22" height="14" fill="{band_color(direction)}" opacity="0.45"/>
      <text x="{left + legend_indent}" y="{y}">{legend[Int(direction)]}</text>

      """
  })
}
