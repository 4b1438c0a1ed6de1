// Draws one cycle of the main street's lights in text, with the band passing through them.

import unicode
import ./bands
import ./figures { seconds }
import ./plan { Plan }
import ./travel { Direction }

const columns = 60

pub fn draw(timed: Plan) -> Text {
  var rows = List<List<Text>>()
  for direction in Direction.all {
    end = seconds(timed.cycle)
    rows.push([direction.title, "0 s".pad_end(columns + 2 - end.size) + end])
    rows.append(strips(timed, direction))
  }

  "{unicode.format_table(rows, [])}(# band, = other green, - yellow, . red)\n"
}

// Returns a row for each signal, in the order in which a car meets them.
fn strips(timed: Plan, direction: Direction) -> List<List<Text>> {
  band = bands.band(timed, direction)
  var rows = List<List<Text>>()
  for at, arrival in travel.arrivals(timed.street, direction) {
    var strip = ""
    for column in 0..columns {
      time = (2 * column + 1) * timed.cycle / (2 * columns)  // the middle of the column
      is_in_band = band is some(span)
        and (time - arrival.earliest - span.start).floor_mod(timed.cycle) < span.width
      strip.push(match timed.light(at, direction.through, time) {
        :green => if is_in_band { '#' } else { '=' }
        :yellow => '-'
        :red => '.'
      })
    }

    rows.push(["  {timed.street.signals[at].name}", "|{strip}|"])
  }

  if direction is :inbound { rows.reverse() }
  rows
}
