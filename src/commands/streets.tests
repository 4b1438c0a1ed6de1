// The streets and plans that several of this folder's files use. Any other is beside its tests.

// Two signals 30 s apart, with cycles of 60 s to 80 s. Elm's crossing makes it need 65 s, and Oak
// needs 40 s.
pub const simple_street = `
  {"name": "Main", "units": "us", "speed": 30, "cycle": {"min": 60, "max": 80, "step": 10},
   "signals": [
    {"name": "Oak", "phases": [
      {"phase": 1, "volume": 0, "yellow": 4, "all_red": 1, "order": "either"},
      {"phase": 2, "volume": 600, "yellow": 4, "all_red": 1},
      {"phase": 6, "volume": 400, "yellow": 4, "all_red": 1},
      {"phase": 4, "volume": 90, "yellow": 4, "all_red": 1, "min_green": 15}]},
    {"name": "Elm", "distance": 1320, "phases": [
      {"phase": 2, "volume": 600, "yellow": 4, "all_red": 1, "min_green": 30},
      {"phase": 6, "volume": 400, "yellow": 4, "all_red": 1},
      {"phase": 8, "volume": 0, "yellow": 4, "all_red": 1,
       "crossing": {"walk": 7, "clearance": 18}}]}]}
  `

// Only 60 s is allowed, which is too short for Elm.
pub const street_that_no_cycle_fits = simple_street.replace("80", "60")

// A plan written by hand, in which both signals start their cycles together.
pub const simple_plan = `
  {"cycle": 70, "signals": [
    {"name": "Oak", "offset": 0, "splits": {"1": 10, "2": 40, "4": 20, "6": 50, "8": 20}},
    {"name": "Elm", "offset": 0, "splits": {"2": 40, "4": 30, "6": 40, "8": 30}}]}
  `

// Elm breaks four rules.
pub const unsafe_simple_plan =
  simple_plan.replace(`"6": 40, "8": 30}`, `"6": 41, "8": 28}, "lagging": [5]`)

// Two signals with the same traffic each way and no turns. Nothing in it gets a warning.
pub const symmetric_street = `
  {"name": "Main Street", "units": "us", "speed": 30, "cycle": {"min": 60, "max": 80, "step": 10},
   "signals": [
    {"name": "Oak", "phases": [
      {"phase": 2, "volume": 600, "yellow": 4, "all_red": 1},
      {"phase": 6, "volume": 600, "yellow": 4, "all_red": 1},
      {"phase": 4, "volume": 150, "yellow": 4, "all_red": 1,
       "crossing": {"walk": 7, "clearance": 18}}]},
    {"name": "Elm", "distance": 1320, "phases": [
      {"phase": 2, "volume": 600, "yellow": 4, "all_red": 1},
      {"phase": 6, "all_red": 1, "volume": 600, "yellow": 4},
      {"phase": 8, "all_red": 1, "volume": 150, "yellow": 4}]}]}
  `

// A plan for that street, in which Oak's side street has 30 s and Elm's has 20 s.
pub fn symmetric_plan(cycle: Int, elm_offset: Int = 25) -> Text {
  """
    \{"cycle": {cycle}, "signals": [
      \{"name": "Oak", "offset": 0,
       "splits": \{"2": {cycle - 30}, "4": 30, "6": {cycle - 30}, "8": 30}},
      \{"name": "Elm", "offset": {elm_offset},
       "splits": \{"2": {cycle - 20}, "4": 20, "6": {cycle - 20}, "8": 20}}]}
    """
}

// A street with turns and uneven counts, and cycles of 50 s to 120 s.
pub const turning_street = `
  {"name": "Main Street", "units": "us", "speed": 30, "cycle": {"min": 50, "max": 120, "step": 10},
   "signals": [
    {"name": "Oak", "phases": [
      {"phase": 1, "volume": 120, "yellow": 3, "all_red": 1, "order": "either"},
      {"phase": 2, "volume": 1200, "yellow": 4, "all_red": 1, "lanes": 2},
      {"phase": 6, "volume": 800, "yellow": 4, "all_red": 1, "lanes": 2},
      {"phase": 4, "volume": 340, "yellow": 4, "all_red": 1,
       "crossing": {"walk": 7, "clearance": 14}}]},
    {"name": "Elm", "distance": 1320, "inbound_speed": 25, "phases": [
      {"phase": 2, "volume": 900, "yellow": 4, "all_red": 1, "lanes": 2},
      {"phase": 6, "volume": 600, "yellow": 4, "all_red": 1, "lanes": 2},
      {"phase": 5, "volume": 90, "yellow": 3, "all_red": 1},
      {"phase": 3, "volume": 60, "yellow": 3, "all_red": 1},
      {"phase": 4, "volume": 150, "yellow": 4, "all_red": 1},
      {"phase": 8, "volume": 200, "yellow": 4, "all_red": 1,
       "crossing": {"walk": 7, "clearance": 14}}]}]}
  `

// A plan for that street, whose worst minor delay is 45.7 s.
pub const turning_plan = `
  {"cycle": 80, "signals": [
    {"name": "Oak", "offset": 0, "splits": {"1": 14, "2": 39, "4": 27, "6": 53, "8": 27},
     "lagging": [1]},
    {"name": "Elm", "offset": 55,
     "splits": {"2": 50, "3": 10, "4": 20, "5": 12, "6": 38, "8": 30}}]}
  `

// Oak's phase 4 is a second short of its crossing.
pub const unsafe_turning_plan =
  turning_plan.replace(`"2": 39, "4": 27, "6": 53, "8": 27`, `"2": 41, "4": 25, "6": 55, "8": 25`)

// Under the plan below, Lock's phase 2 is over capacity. Nobody drives at Yard.
pub const canal_road = `
  {"name": "Canal Road", "units": "metric", "speed": 50, "cycle": {"min": 60, "max": 60},
   "signals": [
    {"name": "Lock", "phases": [
      {"phase": 2, "volume": 1000, "yellow": 4, "all_red": 1},
      {"phase": 6, "volume": 300, "yellow": 4, "all_red": 1},
      {"phase": 4, "volume": 400, "yellow": 4, "all_red": 1},
      {"phase": 8, "volume": 0, "yellow": 4, "all_red": 1}]},
    {"name": "School", "distance": 300, "phases": [
      {"phase": 2, "volume": 500, "yellow": 4, "all_red": 1},
      {"phase": 6, "volume": 350, "yellow": 4, "all_red": 1},
      {"phase": 4, "volume": 0, "yellow": 0, "all_red": 2,
       "crossing": {"walk": 7, "clearance": 14}}]},
    {"name": "Yard", "distance": 200, "phases": [
      {"phase": 2, "volume": 0, "yellow": 4, "all_red": 1},
      {"phase": 6, "volume": 0, "yellow": 4, "all_red": 1},
      {"phase": 4, "volume": 0, "yellow": 4, "all_red": 1}]}]}
  `

pub const canal_road_plan = `
  {"cycle": 60, "signals": [
    {"name": "Lock", "offset": 0, "splits": {"2": 38, "4": 22, "6": 38, "8": 22}},
    {"name": "School", "offset": 30, "splits": {"2": 37, "4": 23, "6": 37, "8": 23}},
    {"name": "Yard", "offset": 10, "splits": {"2": 45, "4": 15, "6": 45, "8": 15}}]}
  `

// Two signals 15 s apart, whose crossings take 45 s. So 60 s has room for only one band, and 70 s
// for two.
pub const street_with_short_greens = `
  {"name": "Main Street", "units": "us", "speed": 30, "cycle": {"min": 50, "max": 70, "step": 10},
   "signals": [
    {"name": "Oak", "phases": [
      {"phase": 2, "volume": 200, "yellow": 4, "all_red": 1},
      {"phase": 6, "volume": 100, "yellow": 4, "all_red": 1},
      {"phase": 4, "volume": 150, "yellow": 4, "all_red": 1,
       "crossing": {"walk": 7, "clearance": 33}}]},
    {"name": "Elm", "distance": 660, "phases": [
      {"phase": 2, "volume": 200, "yellow": 4, "all_red": 1},
      {"phase": 6, "volume": 100, "yellow": 4, "all_red": 1},
      {"phase": 8, "volume": 120, "yellow": 4, "all_red": 1,
       "crossing": {"walk": 7, "clearance": 33}}]}]}
  `

pub fn short_greens_plan(cycle: F64, oak_offset: F64, elm_offset: F64) -> Text {
  splits = "\{\"2\": {cycle - 45.0}, \"4\": 45, \"6\": {cycle - 45.0}, \"8\": 45}"
  """
    \{"cycle": {cycle}, "signals": [
      \{"name": "Oak", "offset": {oak_offset}, "splits": {splits}},
      \{"name": "Elm", "offset": {elm_offset}, "splits": {splits}}]}
    """
}
