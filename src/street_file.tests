const sample = `
  {
  "name": "Main", "units": "us", "speed": 30, "cycle": {"min": 60, "max": 90, "step": 5},
  "signals": [
    {"name": "Oak", "phases": [
      {"phase": 1, "volume": 90, "yellow": 3, "all_red": 1, "order": "either"},
      {"phase": 2, "volume": 800, "lanes": 2, "yellow": 4, "all_red": 1.5},
      {"phase": 6, "volume": 700, "yellow": 4, "all_red": 1},
      {"phase": 4, "volume": 200, "yellow": 3.5, "all_red": 2,
       "crossing": {"walk": 7, "clearance": 14.5}}]},
    {"name": "Elm", "distance": 1320, "inbound_speed": 27.5, "phases": [
      {"phase": 2, "volume": 810, "yellow": 4, "all_red": 1},
      {"phase": 6, "volume": 710, "yellow": 4, "all_red": 1},
      {"phase": 8, "volume": 0, "yellow": 0, "all_red": 2,
       "crossing": {"walk": 8, "clearance": 12}}]}]}
  `

test "a street is read in tenths, with its defaults" {
  read = parse(sample)
  expect read.cycles == CycleRange { first: 600, limit: 900, step: 50 }
  expect read.links == [Link { distance: 13_200, outbound_speed: 300, inbound_speed: 275 }]
  expect read.signals[0].movement(:p4) == Movement {
    volume: 200,
    saturation_flow: 1800,
    min_green: 50,
    walk: 70,
    ped_clearance: 145,
    yellow: 35,
    all_red: 20,
  }

  expect read.signals[0].movement(:p2)?.saturation_flow == 3600
  expect read.signals[0].movement(:p1)?.order == :either
  expect not read.signals[0].has(:p5)
}

// Returns why the sample is refused once `from` has been changed to `to`.
fn refusal(from: Str, to: Str) -> Text {
  _ = parse(sample.replace(from, to)) catch e { return e.message }
  "accepted"
}

test "a slip that would shorten a crossing or a clearance is refused" {
  expect refusal("crossing", "crosing").contains("crosing")
  expect refusal(`, "clearance": 14.5`, "").contains("clearance")
  expect refusal(`"walk": 7`, `"walk": 7, "walk": 1`).contains("walk")
  expect refusal("14.5", "14.55").contains("clearance")
  expect refusal("14.5", "-14.5").contains("clearance")
  expect refusal(`, "all_red": 1.5`, "").contains("all_red")
  expect refusal("3.5", "0") == "Oak: phase 4 carries traffic, so it needs a yellow"
  expect refusal(`"phase": 1`, `"phase": 4`).starts_with("Oak: phase 4 can't have an order")
  expect refusal(`"phase": 4`, `"phase": 2`) == "Oak: phase 2 is listed twice"
}

test "a street that makes no sense is refused" {
  expect refusal(`"phase": 4`, `"phase": 9`) == "Oak: phase 9 isn't 1 to 8"
  expect refusal(`"phase": 6`, `"phase": 7`).starts_with("Oak: phases 2 and 6")
  expect refusal(`8, "volume": 0, "yellow": 0`, `5, "volume": 0, "yellow": 3`)
    .starts_with("Elm: a side-street phase")
  expect refusal(`"distance": 1320,`, "").starts_with("Elm: its distance")
  expect refusal(`"Oak",`, `"Oak", "distance": 5,`).starts_with("Oak: the first signal")
  expect refusal("Elm", "oak") == "oak: another signal has this name"
  expect refusal("Elm", `E\u001bm`).contains("printable")
  expect refusal("27.5", "0").contains("inbound_speed")
  expect refusal(`"min": 60`, `"min": 91`) == "the cycle's min is above its max"
  expect parse(sample.cut_text(`"signals"`).0 + `"signals": []}`) fails InvalidFile {
    message: "there are no signals",
  }
}

// Every field is given, and no two numbers are the same, so a test can change any one of them.
const full = `
  {"name": "Rue Haute", "units": "metric", "speed": 48.5,
   "cycle": {"min": 61, "max": 97, "step": 9},
   "signals": [
    {"name": "Oak", "phases": [
      {"phase": 2, "volume": 801, "yellow": 4.1, "all_red": 1.1},
      {"phase": 6, "volume": 802, "yellow": 4.2, "all_red": 1.2},
      {"phase": 7, "volume": 803, "yellow": 4.3, "all_red": 1.3}]},
    {"name": "Elm", "distance": 402.5, "outbound_speed": 52.5, "inbound_speed": 37.5, "phases": [
      {"phase": 5, "volume": 123, "lanes": 3, "saturation_flow": 1450, "min_green": 3.4,
       "yellow": 3.6, "all_red": 0.7, "crossing": {"walk": 6.5, "clearance": 11.5}, "order": "lag"},
      {"phase": 2, "volume": 804, "yellow": 4.4, "all_red": 1.4},
      {"phase": 6, "volume": 805, "yellow": 4.5, "all_red": 1.5},
      {"phase": 3, "volume": 806, "yellow": 4.6, "all_red": 1.6}]}]}
  `

test "a field that's given replaces its default, even if it's smaller" {
  read = parse(full)
  expect read.name == "Rue Haute" and read.units is :metric
  expect read.cycles == CycleRange { first: 610, limit: 970, step: 90 }
  expect parse(full.replace(`, "step": 9`, "")).cycles.step == 10
  expect read.links == [Link { distance: 4025, outbound_speed: 525, inbound_speed: 375 }]
  expect read.signals[1].movement(:p5) == Movement {
    volume: 123,
    saturation_flow: 4350,
    min_green: 34,
    walk: 65,
    ped_clearance: 115,
    yellow: 36,
    all_red: 7,
    order: :lag,
  }
}

test "any misspelled name or word is refused" {
  // The odd parts are the ones in quotes.
  parts = full.split('"').list()
  for at in 1..parts.size by 2 {
    var misspelled = parts.map(part => "{part}")
    misspelled[at].add("x")
    if parts[at] is "Rue Haute" | "Oak" | "Elm" {
      expect parse(misspelled.join(`"`)) succeeds
    } else {
      expect parse(misspelled.join(`"`)) fails InvalidFile { .. }
    }
  }
}

test "a field that's needed can't be left out" {
  field = each(
    `"name": "Rue Haute", `,
    `"units": "metric", `,
    `"speed": 48.5,`,
    `"min": 61, `,
    `"max": 97, `,
    `"name": "Elm", `,
    `"distance": 402.5, `,
    `"phase": 5, `,
    `"volume": 123, `,
    `"yellow": 3.6, `,
    `"all_red": 0.7, `,
    `"walk": 6.5, `,
    `, "clearance": 11.5`,
  )
  expect parse(full.replace(field, "")) fails InvalidFile { .. }
}

test "a number may be at its limit, and not past it or finer than its unit" {
  // Each row is a field, its value in the sample, the ends of its range and what lies outside it.
  (field, given, inside, outside) = each(
    ("speed", "48.5", "1 1000", "0.9 1000.1 48.55"),
    ("outbound_speed", "52.5", "1 1000", "0.9 1000.1 52.55"),
    ("inbound_speed", "37.5", "1 1000", "0.9 1000.1 37.55"),
    ("distance", "402.5", "0.1 100000", "0 100000.1 402.55"),
    ("min", "61", "1 97", "0 98 61.5"),
    ("max", "97", "61 3600", "60 3601 97.5"),
    ("step", "9", "1 3600", "0 3601 9.5"),
    ("volume", "123", "0 100000", "-1 100001 123.5"),
    ("lanes", "3", "1 100", "0 101 2.5"),
    ("saturation_flow", "1450", "1 10000", "0 10001 1450.5"),
    ("min_green", "3.4", "1 3600", "0.9 3600.1 3.45"),
    ("yellow", "3.6", "0.1 3600", "0 3600.1 3.65"),
    ("all_red", "0.7", "0 3600", "-0.1 3600.1 0.75"),
    ("walk", "6.5", "0.1 3600", "0 -0.1 3600.1 6.55"),
    ("clearance", "11.5", "0.1 3600", "0 -0.1 3600.1 11.55"),
  )
  before = "\"{field}\": {given}"
  expect full.count(before) == 1
  for number in inside.words() {
    expect parse(full.replace(before, "\"{field}\": {number}")) succeeds
  }

  for number in outside.words() {
    expect parse(full.replace(before, "\"{field}\": {number}")) fails InvalidFile { .. }
  }
}

test "null never stands for a crossing, a time or a count" {
  value =
    each(`{"walk": 6.5, "clearance": 11.5}`, "3.4", "3.6", "0.7", "6.5", "11.5", "123", "1450")
  expect parse(full.replace(value, "null")) fails InvalidFile { .. }
}

test "null leaves out an order or a stretch's own speed" {
  (field, value) = each(("order", `"lag"`), ("outbound_speed", "52.5"), ("inbound_speed", "37.5"))
  expect parse(full.replace(value, "null")) == parse(full.replace(", \"{field}\": {value}", ""))
}

test "the most lanes can each have the highest flow" {
  widest = full.replace(`"lanes": 3`, `"lanes": 100`).replace("1450", "10000")
  expect parse(widest).signals[1].movement(:p5)?.saturation_flow == 1_000_000
}

test "a name can't be blank, or hold what an SVG can't" {
  expect refusal("Elm", each("", " ", `E\ufffem`, `E\uffffm`)).contains("printable")
  expect refusal("Elm", `\u00c9lys\u00e9e \ufffd`) == "accepted"
}
