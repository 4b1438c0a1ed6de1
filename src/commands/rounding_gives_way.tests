// Where --whole-seconds refuses a cycle, or divides a signal afresh, since rounding would do harm.

import server/scenarios { CommandResult, read_file, run_command }
import ../main { with_files }
import ./streets { simple_street }

test "a cycle that fits only in tenths is too short in whole seconds" with scenarios {
  // Elm needs 70 s in tenths, and 71 s in whole seconds.
  snug = simple_street.replace(`"min_green": 30`, `"min_green": 34.5`).replace("18", "18.5")
  with_files([("up_to_80", snug), ("up_to_70", snug.replace("80", "70"))], () => {
    expect run_command("cycles up_to_80 --whole-seconds").stdout.count("too short for Elm") == 2
    expect run_command("plan up_to_80 --whole-seconds --cycle 71").exit_code == 0

    expect run_command("plan up_to_70").exit_code == 0
    refused = run_command("plan up_to_70 --whole-seconds --save whole")
    expect refused == CommandResult {
      exit_code: 1,
      stderr: """
        greenwave: no allowed cycle fits: the longest is 70 s
        Elm needs at least 71 s:
          phase 2 needs 39.5 s (minimum green 34.5 s + yellow 4 s + all-red 1 s), so 40 s in whole seconds
          phase 8 needs 30.5 s (walk 7 s + pedestrian clearance 18.5 s + yellow 4 s + all-red 1 s), so 31 s in whole seconds

        """,
    }

    expect read_file("whole") is none
    expect run_command("cycles up_to_70 --whole-seconds") == refused
  })
}

// Lock needs 60 s in tenths, and 61 s in whole seconds.
const street_that_just_fits = `
  {"name": "Canal Road", "units": "metric", "speed": 50, "cycle": {"min": 60, "max": 62},
   "signals": [
    {"name": "Lock", "phases": [
      {"phase": 2, "volume": 100, "yellow": 4.3, "all_red": 1},
      {"phase": 6, "volume": 100, "yellow": 4.3, "all_red": 1},
      {"phase": 4, "volume": 150, "yellow": 4, "all_red": 1.5,
       "crossing": {"walk": 7, "clearance": 37.2}}]}]}
  `

test "cycles rates the cycles that fit in whole seconds, after one that doesn't" with scenarios {
  with_files([("street.json", street_that_just_fits)], () => {
    expect run_command("cycles street.json --whole-seconds") == CommandResult {
      stdout: """
        Canal Road: bands weighted 50% outbound and 50% inbound
        Cycle  Outbound  Inbound  Score  Worst v/c   Delay  Worst minor
        60 s          -        -      -          -       -            -  too short for Lock
        61 s      5.7 s    5.7 s   9.3%       0.60  24.7 s        2.7 s
        62 s      6.7 s    6.7 s  10.8%       0.52  21.6 s        2.9 s  best

        """,
    }
  })
}

const harbor_avenue: [u8] = embed "../../examples/harbor-avenue.json"

test "a signal that rounding would overload is divided afresh, and no other is" with scenarios {
  with_files([("street", harbor_avenue)], () => {
    // Rounding would give Market Street's phase 2 a v/c of 1.06.
    expect run_command("plan street --cycle 83 --whole-seconds") == CommandResult {
      stdout: """
        Harbor Avenue: cycle 83 s
        Outbound band: 22.5 s (27.1%), passing Mill Road from 4.6 s to 27.1 s
        Inbound band: 18.5 s (22.2%), passing Ferry Way from 59.9 s to 78.4 s
        Score: 25.0% of the cycle, weighted 57% outbound and 43% inbound

        Outbound           0 s                                                       83 s
          Mill Road        |===#################========---.............................|
          Oak Street       |.====================################---....................|
          Market Street    |...................................################==---....|
          School Crossing  |######=--.......................==================##########|
          Depot Lane       |.....======################======---........................|
          Ferry Way        |---.............................===################=========|
        Inbound            0 s                                                       83 s
          Ferry Way        |---..............................==========##############===|
          Depot Lane       |===========##############========---.....................===|
          School Crossing  |=======--.......................=#############==============|
          Market Street    |#---.......................................=====############|
          Oak Street       |.##############======================---....................|
          Mill Road        |.......============#############===---......................|
        (# band, = other green, - yellow, . red)

        Mill Road: offset 0 s
          Ring  Phase               Start  Split  Minimum  Green  Yellow  All-red   v/c
          1     2 outbound through    0.0   44.0     24.5   38.5     4.0      1.5  0.63
          1     1 inbound left       44.0   10.0      9.0    6.0     3.0      1.0  0.85
          1     4 side through       54.0   29.0     28.5   23.5     3.5      2.0  0.52
          2     5 outbound left       0.0    9.0      9.0    5.0     3.0      1.0  0.83
          2     6 inbound through     9.0   45.0     24.5   39.5     4.0      1.5  0.45
          2     8 side through       54.0   29.0     28.5   23.5     3.5      2.0  0.44

        Oak Street: offset 2 s
          Ring  Phase               Start  Split  Minimum  Green  Yellow  All-red   v/c
          1     2 outbound through    0.0   55.0     22.5   49.5     4.0      1.5  0.52
          1     4 side through       55.0   28.0     27.5   22.5     3.5      2.0  0.29
          2     6 inbound through     0.0   55.0     22.5   49.5     4.0      1.5  0.37
          2     8 side through       55.0   28.0     27.5   22.5     3.5      2.0  0.25

        Market Street: offset 48 s
          Ring  Phase               Start  Split  Minimum  Green  Yellow  All-red   v/c
          1     2 outbound through    0.0   31.0     27.5   25.5     4.0      1.5  0.98
          1     1 inbound left       31.0   11.0      9.0    7.0     3.0      1.0  0.99
          1     3 side left          42.0   10.0      9.0    6.0     3.0      1.0  0.77
          1     4 side through       52.0   31.0     30.5   25.5     3.5      2.0  0.60
          2     5 outbound left       0.0   11.0      9.0    7.0     3.0      1.0  0.86
          2     6 inbound through    11.0   31.0     27.5   25.5     4.0      1.5  0.75
          2     7 side left          42.0   10.0      9.0    6.0     3.0      1.0  0.93
          2     8 side through       52.0   31.0     30.5   25.5     3.5      2.0  0.55

        School Crossing: offset 44 s
          Ring  Phase               Start  Split  Minimum  Green  Yellow  All-red   v/c
          1     2 outbound through    0.0   53.0      9.5   48.5     3.5      1.0  0.49
          1     4 side through       53.0   30.0     30.0   28.0     0.0      2.0  0.00
          2     6 inbound through     0.0   53.0      9.5   48.5     3.5      1.0  0.39
          2     8 waits in red       53.0   30.0

        Depot Lane: offset 79 s
          Ring  Phase               Start  Split  Minimum  Green  Yellow  All-red   v/c
          1     1 inbound left        0.0   11.0      9.0    7.0     3.0      1.0  0.80
          1     2 outbound through   11.0   44.0     22.5   38.5     4.0      1.5  0.60
          1     4 waits in red       55.0   28.0
          2     6 inbound through     0.0   55.0     22.5   49.5     4.0      1.5  0.36
          2     8 side through       55.0   28.0     27.5   22.5     3.5      2.0  0.37

        Ferry Way: offset 34 s
          Ring  Phase               Start  Split  Minimum  Green  Yellow  All-red   v/c
          1     1 inbound left        0.0   10.0      9.0    6.0     3.0      1.0  0.77
          1     2 outbound through   10.0   44.0     24.5   38.5     4.0      1.5  0.57
          1     4 side through       54.0   29.0     28.5   23.5     3.5      2.0  0.55
          2     5 outbound left       0.0   12.0      9.0    8.0     3.0      1.0  0.81
          2     6 inbound through    12.0   42.0     24.5   36.5     4.0      1.5  0.46
          2     8 side through       54.0   29.0     28.5   23.5     3.5      2.0  0.48

        """,
    }
  })
}

// In 60 s, rounding would take one of the five seconds of green that phase 2's traffic needs.
const street_with_a_long_crossing = `
  {"name": "Main", "units": "us", "speed": 30, "cycle": {"min": 60, "max": 120, "step": 60},
   "signals": [
    {"name": "Oak", "phases": [
      {"phase": 2, "volume": 130, "yellow": 4, "all_red": 1, "min_green": 4},
      {"phase": 6, "volume": 100, "yellow": 4, "all_red": 1, "min_green": 4},
      {"phase": 3, "volume": 100, "yellow": 4, "all_red": 1},
      {"phase": 4, "volume": 100, "yellow": 4, "all_red": 1},
      {"phase": 8, "volume": 0, "yellow": 4, "all_red": 1,
       "crossing": {"walk": 7, "clearance": 38}}]}]}
  `

test "plan and cycles both keep a delay limit that rounding would lose" with scenarios {
  with_files([("street", street_with_a_long_crossing)], () => {
    planned = run_command("plan street --whole-seconds --max-delay 18").stdout
    expect planned.starts_with("Main: cycle 60 s\n") and not planned.contains("Warning")
    rated = run_command("cycles street --whole-seconds --max-delay 18").stdout
    expect rated.contains(" s  best\n120 s") and rated.ends_with(" s  over the delay limit\n")
  })
}

test "a cycle that's asked for gets the plan on its row of cycles" with scenarios {
  with_files([("street", street_with_a_long_crossing)], () => {
    expect run_command("plan street --whole-seconds --max-delay 18 --cycle 60") == CommandResult {
      stdout: """
        Main: cycle 60 s
        Outbound band: 5 s (8.3%), passing Oak from 0 s to 5 s
        Inbound band: 5 s (8.3%), passing Oak from 0 s to 5 s
        Score: 8.3% of the cycle, weighted 57% outbound and 43% inbound

        Outbound  0 s                                                       60 s
          Oak     |#####----...................................................|
        Inbound   0 s                                                       60 s
          Oak     |#####----...................................................|
        (# band, = other green, - yellow, . red)

        Oak: offset 0 s
          Ring  Phase               Start  Split  Minimum  Green  Yellow  All-red   v/c
          1     2 outbound through    0.0   10.0      9.0    5.0     4.0      1.0  0.87
          1     3 side left          10.0   22.0     10.0   17.0     4.0      1.0  0.20
          1     4 side through       32.0   28.0     10.0   23.0     4.0      1.0  0.15
          2     6 inbound through     0.0   10.0      9.0    5.0     4.0      1.0  0.67
          2     8 side through       10.0   50.0     50.0   45.0     4.0      1.0  0.00

        """,
    }

    expect run_command("cycles street --whole-seconds --max-delay 18").stdout
      .contains("60 s      5.0 s    5.0 s   8.3%       0.87")
  })
}

// With a limit of 30 s, rounding would give phase 2 a v/c of 1.12 in 50 s.
const street_with_a_busy_side = `
  {"name": "Main Street", "units": "us", "speed": 30, "cycle": {"min": 50, "max": 60, "step": 10},
   "signals": [
    {"name": "Oak", "phases": [
      {"phase": 1, "volume": 60, "yellow": 3.5, "all_red": 1},
      {"phase": 2, "volume": 220, "yellow": 3.5, "all_red": 1},
      {"phase": 6, "volume": 470, "yellow": 3.5, "all_red": 2},
      {"phase": 3, "volume": 80, "yellow": 4, "all_red": 2},
      {"phase": 4, "volume": 450, "yellow": 3.5, "all_red": 2}]}]}
  `

test "a delay limit doesn't make an overloaded plan the best in whole seconds" with scenarios {
  with_files([("street", street_with_a_busy_side)], () => {
    expect run_command("cycles street --whole-seconds --max-delay 30") == CommandResult {
      stdout: """
        Main Street: bands weighted 32% outbound and 68% inbound
        Cycle  Outbound  Inbound  Score  Worst v/c   Delay  Worst minor
        50 s      6.5 s   15.5 s  25.2%       1.00  47.2 s       61.2 s  over the delay limit
        60 s      8.5 s   17.5 s  24.3%       0.90  38.9 s       31.8 s  best, over the delay limit

        """,
    }
  })
}
