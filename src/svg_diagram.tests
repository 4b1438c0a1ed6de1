import ./planner
import ./samples { link, signal_with, signal_with_no_traffic, street_with, traffic }
import ./street { Link, Movement }
import ./svg/drawing { green }

fn picture(name: Str, links: [Link]) -> Text {
  signal = signal_with_no_traffic(name)
  road = street_with(List.filled(links.size + 1, signal), links)
  draw(planner.plan_at(road, 600, 50, none, :tenths) else panic("60 s is plenty"))
}

test "the band is drawn from one green to the next" {
  // 60 s is 320 pixels. The greens are 45 s long, and the signals are 30 s apart.
  drawn = picture("Oak", [link(13_200)])
  expect drawn.contains("points='210.0,634.0 450.0,634.0 610.0,154.0 370.0,154.0'")
  expect drawn.contains("x='210.0' y='634.5' width='240.0' height='5' fill='{green}'")
  expect drawn.contains("x='370.0' y='154.5' width='240.0' height='5' fill='{green}'")
}

test "the inbound band is drawn down the street, at its own speed" {
  // Inbound cars take 20 s, which is 106.7 pixels, and outbound cars take 40 s.
  drawn = picture("Oak", [Link { distance: 17_600, outbound_speed: 300, inbound_speed: 600 }])
  expect drawn.contains("Inbound band: 45 s (75.0%), passing Oak from 40 s to 25 s of the next")
  expect drawn.contains(
    "points='423.3,154.0 663.3,154.0 770.0,634.0 530.0,634.0' fill='{band_color(:inbound)}'"
  )
}

test "a name can't add markup" {
  expect picture("<b>A & B", [link(4400)]).contains("&lt;b&gt;A &amp; B")
}

test "a lone signal can be drawn" { expect not picture("Oak", []).contains("NaN") }

// Returns the number in the first attribute that has this name.
fn attribute(svg: Str, name: Str) -> F64 {
  quoted = svg.cut_text(" {name}=").1 else panic("there's no {name}")
  quoted[1..].cut_text(quoted[..1]).0.to_float() else panic("{name} isn't a number")
}

// Returns the y of each label that shows `name`: those beside the bars, and then the rings.
fn baselines(drawn: Str, name: Str) -> List<F64> {
  labels = drawn.lines().filter(line => line.ends_with(">{name}</text>"))
  labels.map(label => attribute(label, "y")).sorted()
}

test "a long name is shown whole in both diagrams" {
  name = "Martin Luther King Jr Blvd at 11th St"
  expect baselines(picture(name, []), name).size == 2
}

test "the labels of signals that are 120 ft apart don't overlap" {
  links = [link(12_500), link(1200), link(7600), link(15_000), link(17_200)]
  found = baselines(picture("Oak", links), "Oak")
  expect found.size == 12

  // A label's two lines take 30 pixels.
  for at in 1..found.size { expect found[at] - found[at - 1] >= 30.0 }
}

test "the label of a short phase at the end of a long cycle is inside the picture" {
  signal = signal_with_no_traffic()
  timed = planner.plan_at(street_with([signal], []), each(3600, 36_000), 50, none, :tenths)
  drawn = draw(timed else panic("6 minutes is plenty"))
  label = drawn.lines().first_where(line => line.ends_with(">4: 10 s</text>"))
    else panic("phase 4 has a label")
  expect attribute(label, "x") + 8.0 * F64("4: 10 s".size) <= attribute(drawn, "width")
}

// In this cycle, phases 1 and 5 have their minimums of 10.5 s and 7.5 s.
fn long_cycle(name: Str) -> Text {
  signal = signal_with([
    (:p1, Movement { ..traffic(20), yellow: 35, all_red: 20 }),
    (:p5, Movement { ..traffic(20), min_green: 40, yellow: 30, all_red: 5 }),
    (:p2, traffic(900)),
    (:p6, traffic(800)),
    (:p4, traffic(200)),
  ])
  road = Street { ..street_with([signal], []), name }
  draw(planner.plan_at(road, 2400, 50, none, :tenths) else panic("240 s is plenty"))
}

test "the next phase's bar doesn't hide the end of a short phase's label" {
  label = each("1: 10.5 s", "5: 7.5 s")
  lines = long_cycle("Main").lines()
  text = lines.first_where(line => line.ends_with(">{label}</text>")) else panic("it has a label")
  (x, y) = (attribute(text, "x"), attribute(text, "y"))
  for bar in lines.filter(line => line.starts_with("<rect x='")) {
    (left, top) = (attribute(bar, "x"), attribute(bar, "y"))
    starts_within = x < left < x + 7.0 * F64(label.size)
    expect not starts_within or top >= y + 3.0 or top + attribute(bar, "height") <= y - 12.0
  }
}

test "a long street name doesn't push the cycle's length off the picture" {
  name = "Martin Luther King Jr Boulevard from 11th Street to 26th Street, weekday PM peak, "
    + "proposed retiming with the January 2027 counts"
  (drawn, title) = (long_cycle(name), "{name}: cycle 240 s")
  text = drawn.lines().first_where(line => line.ends_with(">{title}</text>"))
    else panic("it has a title")
  expect attribute(text, "x") + 14.0 * F64(title.size) <= attribute(drawn, "width")
}
