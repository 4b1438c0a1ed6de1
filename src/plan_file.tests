import ./planner
import ./samples { link, signal_with, street_with, traffic }
import ./street { Movement, Order, Volume }

test "any plan reads back as it was saved" (turns: [Order?; 4], has_side: [Bool; 3], v: Volume) {
  var phases: List<(Phase, Movement)> = [(:p2, traffic(v)), (:p6, traffic(90)), (:p8, traffic(90))]
  for at, phase in [Phase.p3, :p4, :p7] {
    if has_side[at] { phases.push((phase, traffic(50))) }
  }

  signals = [0, 2].map(first => {
    var all = copy phases
    for at, phase in [Phase.p1, :p5] {
      if turns[first + at] is some(order) { all.push((phase, Movement { ..traffic(50), order })) }
    }

    signal_with(all, name: "Signal \"{first}\"")
  })

  road = street_with(signals, [link(7000)])
  timed = planner.plan_at(road, 900, 50) else panic("90 s is plenty")
  expect parse(encode(timed), road) == Draft { cycle: 900, timings: timed.timings }
}

// Returns why a good plan is refused once `from` has been changed to `to`.
fn refusal(from: Str, to: Str) -> Text {
  signal = signal_with([(:p2, traffic(0)), (:p6, traffic(0)), (:p3, traffic(0))])
  good = `
    {"cycle": 60, "signals": [
      {"name": "Oak", "offset": 59.9, "splits": {"2": 40, "3": 20, "6": 40, "8": 20}}]}
    `
  _ = parse(good.replace(from, to), street_with([signal], [])) catch e { return e.message }
  "accepted"
}

test "a file that isn't a plan for the street is refused" {
  expect refusal("Oak", "Oak") == "accepted"
  expect refusal("Oak", "Elm") == "its signals must be the street's, in order: Oak"
  expect refusal("59.9", "60") == "Oak: its offset must be less than 60 s"
  expect refusal(`"3"`, `"4"`) == "Oak: it has no phase 4"
  expect refusal(`"3"`, `"03"`) == "Oak: the phases of its splits must be 1 to 8"
  expect refusal(`"3"`, `"2"`) != "accepted"
  expect refusal(`"splits"`, `"lagging": [2], "splits"`) == "Oak: only phases 1 and 5 can lag"
  expect refusal(`"splits"`, `"laging": [1], "splits"`).contains("laging")
}
