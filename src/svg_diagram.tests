import ./planner
import ./samples { link, signal_with, street_with, traffic }
import ./street { Link }

fn picture(name: Str, links: [Link]) -> Text {
  signal = signal_with([(:p2, traffic(0)), (:p6, traffic(0)), (:p4, traffic(0))], name)
  road = street_with(List.filled(links.size + 1, signal), links)
  draw(planner.plan_at(road, 600, 50) else panic("60 s is plenty"))
}

test "the band is drawn from one green to the next" {
  // 60 s is 320 pixels. The greens are 45 s long, and the signals are 30 s apart.
  drawn = picture("Oak", [link(13_200)])
  expect drawn.contains("points='210.0,634.0 450.0,634.0 610.0,154.0 370.0,154.0'")
  expect drawn.contains("x='210.0' y='634.5' width='240.0' height='5' fill='{green}'")
  expect drawn.contains("x='370.0' y='154.5' width='240.0' height='5' fill='{green}'")
}

test "a name can't add markup" {
  expect picture("<b>A & B", [link(4400)]).contains("&lt;b&gt;A &amp; B")
}

test "a lone signal can be drawn" { expect not picture("Oak", []).contains("NaN") }
