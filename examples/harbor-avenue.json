{
  "name": "Harbor Avenue",
  "units": "us",
  "speed": 35,
  "cycle": {"min": 60, "max": 120, "step": 5},
  "signals": [
    {
      "name": "Mill Road",
      "phases": [
        {"phase": 1, "volume": 110, "yellow": 3, "all_red": 1, "order": "either"},
        {"phase": 5, "volume": 90, "yellow": 3, "all_red": 1, "order": "either"},
        {"phase": 2, "volume": 1050, "lanes": 2, "yellow": 4, "all_red": 1.5,
         "crossing": {"walk": 7, "clearance": 12}},
        {"phase": 6, "volume": 760, "lanes": 2, "yellow": 4, "all_red": 1.5,
         "crossing": {"walk": 7, "clearance": 12}},
        {"phase": 4, "volume": 260, "yellow": 3.5, "all_red": 2,
         "crossing": {"walk": 7, "clearance": 16}},
        {"phase": 8, "volume": 220, "yellow": 3.5, "all_red": 2,
         "crossing": {"walk": 7, "clearance": 16}}
      ]
    },
    {
      "name": "Oak Street",
      "distance": 1250,
      "phases": [
        {"phase": 2, "volume": 1100, "lanes": 2, "yellow": 4, "all_red": 1.5,
         "crossing": {"walk": 7, "clearance": 10}},
        {"phase": 6, "volume": 780, "lanes": 2, "yellow": 4, "all_red": 1.5,
         "crossing": {"walk": 7, "clearance": 10}},
        {"phase": 4, "volume": 140, "yellow": 3.5, "all_red": 2,
         "crossing": {"walk": 7, "clearance": 15}},
        {"phase": 8, "volume": 120, "yellow": 3.5, "all_red": 2,
         "crossing": {"walk": 7, "clearance": 15}}
      ]
    },
    {
      "name": "Market Street",
      "distance": 980,
      "phases": [
        {"phase": 1, "volume": 150, "yellow": 3, "all_red": 1, "order": "either"},
        {"phase": 5, "volume": 130, "yellow": 3, "all_red": 1, "order": "either"},
        {"phase": 2, "volume": 1080, "lanes": 2, "yellow": 4, "all_red": 1.5,
         "crossing": {"walk": 7, "clearance": 15}},
        {"phase": 6, "volume": 820, "lanes": 2, "yellow": 4, "all_red": 1.5,
         "crossing": {"walk": 7, "clearance": 15}},
        {"phase": 3, "volume": 100, "yellow": 3, "all_red": 1},
        {"phase": 7, "volume": 120, "yellow": 3, "all_red": 1},
        {"phase": 4, "volume": 330, "yellow": 3.5, "all_red": 2,
         "crossing": {"walk": 7, "clearance": 18}},
        {"phase": 8, "volume": 300, "yellow": 3.5, "all_red": 2,
         "crossing": {"walk": 7, "clearance": 18}}
      ]
    },
    {
      "name": "School Crossing",
      "distance": 760, "outbound_speed": 25, "inbound_speed": 25,
      "phases": [
        {"phase": 2, "volume": 1020, "lanes": 2, "yellow": 3.5, "all_red": 1},
        {"phase": 6, "volume": 800, "lanes": 2, "yellow": 3.5, "all_red": 1},
        {"phase": 4, "volume": 0, "yellow": 0, "all_red": 2,
         "crossing": {"walk": 10, "clearance": 18}}
      ]
    },
    {
      "name": "Depot Lane",
      "distance": 1500,
      "phases": [
        {"phase": 1, "volume": 120, "yellow": 3, "all_red": 1, "order": "either"},
        {"phase": 2, "volume": 990, "lanes": 2, "yellow": 4, "all_red": 1.5,
         "crossing": {"walk": 7, "clearance": 10}},
        {"phase": 6, "volume": 770, "lanes": 2, "yellow": 4, "all_red": 1.5,
         "crossing": {"walk": 7, "clearance": 10}},
        {"phase": 8, "volume": 180, "yellow": 3.5, "all_red": 2,
         "crossing": {"walk": 7, "clearance": 15}}
      ]
    },
    {
      "name": "Ferry Way",
      "distance": 1720, "inbound_speed": 30,
      "phases": [
        {"phase": 1, "volume": 100, "yellow": 3, "all_red": 1, "order": "either"},
        {"phase": 5, "volume": 140, "yellow": 3, "all_red": 1, "order": "either"},
        {"phase": 2, "volume": 940, "lanes": 2, "yellow": 4, "all_red": 1.5,
         "crossing": {"walk": 7, "clearance": 12}},
        {"phase": 6, "volume": 720, "lanes": 2, "yellow": 4, "all_red": 1.5,
         "crossing": {"walk": 7, "clearance": 12}},
        {"phase": 4, "volume": 280, "yellow": 3.5, "all_red": 2,
         "crossing": {"walk": 7, "clearance": 16}},
        {"phase": 8, "volume": 240, "yellow": 3.5, "all_red": 2,
         "crossing": {"walk": 7, "clearance": 16}}
      ]
    }
  ]
}
