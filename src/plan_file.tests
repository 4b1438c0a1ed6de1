import ./planner
import ./samples { link, signal_with, street_with, traffic }
import ./street { Movement, Order, Volume }

test "any plan reads back as it was saved" (turns: [Order?; 4], has_side: [Bool; 3], v: Volume) {
  var phases: List<(Phase, Movement)> = [(:p2, traffic(v)), (:p6, traffic(90)), (:p8, traffic(90))]
  for at, phase in [Phase.p3, :p4, :p7] {
    if has_side[at] { phases.push((phase, traffic(50))) }
  }

  signals = [0, 2].map(first => {
    var all = copy phases
    for at, phase in [Phase.p1, :p5] {
      if turns[first + at] is some(order) { all.push((phase, Movement { ..traffic(50), order })) }
    }

    signal_with(all, name: "Signal \"{first}\"")
  })

  road = street_with(signals, [link(7000)])
  timed = planner.plan_at(road, 900, 50, none, :tenths) else panic("90 s is plenty")
  expect parse(encode(timed), road) == Draft { cycle: 900, timings: timed.timings }
}

// Returns why a good plan is refused once `from` has been changed to `to`.
fn refusal(from: Str, to: Str) -> Text {
  signal = signal_with([(:p2, traffic(0)), (:p6, traffic(0)), (:p3, traffic(0))])
  good = `
    {"cycle": 60, "signals": [
      {"name": "Oak", "offset": 59.9, "splits": {"2": 40, "3": 20, "6": 40, "8": 20}}]}
    `
  _ = parse(good.replace(from, to), street_with([signal], [])) catch e { return e.message }
  "accepted"
}

test "a file that isn't a plan for the street is refused" {
  expect refusal("Oak", "Oak") == "accepted"
  expect refusal("Oak", "Elm") == "its signals must be the street's, in order: Oak"
  expect refusal("59.9", "60") == "Oak: its offset must be less than 60 s"
  expect refusal(`"3"`, `"4"`) == "Oak: it has no phase 4"
  expect refusal(`"3"`, `"03"`) == "Oak: the phases of its splits must be 1 to 8"
  expect refusal(`"3"`, `"2"`) != "accepted"
  expect refusal(`"splits"`, `"lagging": [2], "splits"`) == "Oak: only phases 1 and 5 can lag"
  expect refusal(`"splits"`, `"laging": [1], "splits"`).contains("laging")
}

test "a phase that the signal lacks has time only where its ring has no side-street phase" {
  // Each row is a signal's one side-street phase, and the others that a plan may give time to.
  (side, waits) = each((Phase.p3, "8"), (Phase.p4, "8"), (Phase.p7, "4"), (Phase.p8, "4"))
  road = street_with([signal_with([(:p2, traffic(0)), (:p6, traffic(0)), (side, traffic(0))])], [])
  for phase in Phase.all {
    key = "{phase.number}"
    file =
      `{"cycle": 60, "signals": [{"name": "Oak", "offset": 0, "splits": {"KEY": TIME}}]}`.replace(
        "KEY",
        key,
      )
    expect parse(file.replace("TIME", "0"), road) succeeds
    if phase is :p2 | :p6 or phase == side or key == waits {
      expect parse(file.replace("TIME", "0.1"), road).timings[0].splits.of(phase) == 1
    } else {
      expect parse(file.replace("TIME", "0.1"), road) fails InvalidFile {
        message: "Oak: it has no phase {key}",
      }
    }
  }
}

test "a time is needed, and is never rounded or taken below 0" {
  expect refusal(`"offset": 59.9,`, "").contains("offset")
  expect refusal(`"cycle": 60,`, "").contains("cycle")
  expect refusal("59.9", each("59.85", "-0.1")).contains("offset")
  expect refusal("40", each("40.05", "-40", "3600.1")).contains("splits")
  expect refusal("60", each("60.05", "0.9", "3600.1")).contains("cycle")
}
