// What the picture's two diagrams share. Every length is in pixels.

import markup
import unicode

pub const diagram_width = 960.0

pub const green = "#2e9e4f"
pub const yellow = "#f2c230"
pub const red = "#d64541"

// A signal's name ends this far left of its diagram, to leave room for a line that joins them.
pub const name_gap = 40.0

const max_name_columns = 60
const column_width = 8.0  // Signals' names are in a fixed-width font, so this holds for any letter.

// A diagram starts at `left` on the page, and shows `duration` across its width. A `distance` is
// measured from that edge, and an `x` from the page's.
pub data TimeAxis { left: F64, duration: Int }

pub fn TimeAxis.distance(self, time: Int) -> F64 { diagram_width * F64(time) / F64(@duration) }
pub fn TimeAxis.x(self, distance: F64) -> F64 { @left + distance }
pub fn TimeAxis.x_at(self, time: Int) -> F64 { @x(@distance(time)) }

pub fn px(value: F64) -> Text { value.to_fixed(1) }

pub fn block(from_x: F64, to_x: F64, y: F64, height: F64, color: Str) -> Html {
  "<rect x='{px(from_x)}' y='{px(y)}' width='{px(to_x - from_x)}' height='{height}' fill='{color}'/>\n"
}

pub fn joining_line(from_x: F64, from_y: F64, to_x: F64, to_y: F64) -> Html {
  "<line x1='{px(from_x)}' y1='{px(from_y)}' x2='{px(to_x)}' y2='{px(to_y)}' stroke='#666' stroke-width='0.75'/>\n"
}

// Names on one street often differ only at one end, so a long one loses its middle.
pub fn shown_name(name: Str) -> Text {
  if unicode.display_width(name) <= max_name_columns { return name }
  head = unicode.truncate(name, max_name_columns / 2, "…")
  head + unicode.truncate_start(name, max_name_columns - unicode.display_width(head), "")
}

pub fn widest(texts: [Text]) -> F64 {
  columns = texts.map(text => unicode.display_width(text)).max() else panic("there's some text")
  column_width * F64(columns)
}

// A signal's name above a line of detail, to the left of a diagram. `y` is between the two lines.
pub fn name_tag(name: Str, detail: Str, axis: TimeAxis, y: F64) -> Html {
  x = axis.x(-name_gap)
  """
    <text x="{x}" y="{px(y - 2.0)}" text-anchor="end" font-family="monospace" font-weight="bold">{shown_name(name)}</text>
    <text x="{x}" y="{px(y + 12.0)}" text-anchor="end" font-size="11" fill="#666">{detail}</text>

    """
}
