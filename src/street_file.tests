const sample = `
  {
  "name": "Main", "units": "us", "speed": 30, "cycle": {"min": 60, "max": 90, "step": 5},
  "signals": [
    {"name": "Oak", "phases": [
      {"phase": 1, "volume": 90, "yellow": 3, "all_red": 1, "order": "either"},
      {"phase": 2, "volume": 800, "lanes": 2, "yellow": 4, "all_red": 1.5},
      {"phase": 6, "volume": 700, "yellow": 4, "all_red": 1},
      {"phase": 4, "volume": 200, "yellow": 3.5, "all_red": 2,
       "crossing": {"walk": 7, "clearance": 14.5}}]},
    {"name": "Elm", "distance": 1320, "inbound_speed": 27.5, "phases": [
      {"phase": 2, "volume": 810, "yellow": 4, "all_red": 1},
      {"phase": 6, "volume": 710, "yellow": 4, "all_red": 1},
      {"phase": 8, "volume": 0, "yellow": 0, "all_red": 2}]}]}
  `

test "a street is read in tenths, with its defaults" {
  read = parse(sample)
  expect read.cycles == CycleRange { first: 600, limit: 900, step: 50 }
  expect read.links == [Link { distance: 13_200, outbound_speed: 300, inbound_speed: 275 }]
  expect read.signals[0].movement(:p4) == Movement {
    volume: 200,
    saturation_flow: 1800,
    min_green: 50,
    walk: 70,
    ped_clearance: 145,
    yellow: 35,
    all_red: 20,
  }

  expect read.signals[0].movement(:p2)?.saturation_flow == 3600
  expect read.signals[0].movement(:p1)?.order == :either
  expect not read.signals[0].has(:p5)
}

// Returns why the sample is refused once `from` has been changed to `to`.
fn refusal(from: Str, to: Str) -> Text {
  _ = parse(sample.replace(from, to)) catch e { return e.message }
  "accepted"
}

test "a slip that would shorten a crossing or a clearance is refused" {
  expect refusal("crossing", "crosing").contains("crosing")
  expect refusal(`, "clearance": 14.5`, "").contains("clearance")
  expect refusal(`"walk": 7`, `"walk": 7, "walk": 1`).contains("walk")
  expect refusal("14.5", "14.55").contains("clearance")
  expect refusal("14.5", "-14.5").contains("clearance")
  expect refusal(`, "all_red": 1.5`, "").contains("all_red")
  expect refusal("3.5", "0") == "Oak: phase 4 carries traffic, so it needs a yellow"
  expect refusal(`"phase": 1`, `"phase": 4`).starts_with("Oak: phase 4 can't have an order")
  expect refusal(`"phase": 4`, `"phase": 2`) == "Oak: phase 2 is listed twice"
}

test "a street that makes no sense is refused" {
  expect refusal(`"phase": 4`, `"phase": 9`) == "Oak: phase 9 isn't 1 to 8"
  expect refusal(`"phase": 6`, `"phase": 7`).starts_with("Oak: phases 2 and 6")
  expect refusal(`"phase": 8`, `"phase": 5`).starts_with("Elm: a side-street phase")
  expect refusal(`"distance": 1320,`, "").starts_with("Elm: its distance")
  expect refusal(`"Oak",`, `"Oak", "distance": 5,`).starts_with("Oak: the first signal")
  expect refusal("Elm", "oak") == "oak: another signal has this name"
  expect refusal("Elm", `E\u001bm`).contains("printable")
  expect refusal("27.5", "0").contains("inbound_speed")
  expect refusal(`"min": 60`, `"min": 91`) == "the cycle's min is above its max"
  expect parse(sample.cut_text(`"signals"`).0 + `"signals": []}`) fails InvalidFile {
    message: "there are no signals",
  }
}
