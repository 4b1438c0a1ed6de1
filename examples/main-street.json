{
  "name": "Main Street", "units": "us", "speed": 30,
  "cycle": {"min": 60, "max": 90, "step": 5},
  "signals": [
    {"name": "Oak", "phases": [
      {"phase": 1, "volume": 90, "yellow": 3, "all_red": 1, "order": "either"},
      {"phase": 2, "volume": 800, "lanes": 2, "yellow": 4, "all_red": 1.5},
      {"phase": 6, "volume": 700, "lanes": 2, "yellow": 4, "all_red": 1.5},
      {"phase": 4, "volume": 200, "yellow": 3.5, "all_red": 2,
       "crossing": {"walk": 7, "clearance": 14.5}}]},
    {"name": "Elm", "distance": 1320, "inbound_speed": 25, "phases": [
      {"phase": 2, "volume": 810, "lanes": 2, "yellow": 4, "all_red": 1},
      {"phase": 6, "volume": 710, "lanes": 2, "yellow": 4, "all_red": 1},
      {"phase": 8, "volume": 150, "yellow": 3.5, "all_red": 2}]}]
}
