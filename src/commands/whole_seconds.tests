// How --whole-seconds rounds a plan. rounding_gives_way.tests has the cases in which it can't.

import server/scenarios { CommandResult, read_file, run_command }
import ../main { with_files }
import ./streets { simple_plan, simple_street }

// Its yellows, all-reds and crossings have tenths, and so its minimums do.
const street_with_tenths = `
  {"name": "Main Street", "units": "us", "speed": 30,
   "cycle": {"min": 70, "max": 100, "step": 10},
   "signals": [
    {"name": "Oak", "phases": [
      {"phase": 1, "volume": 120, "yellow": 3.2, "all_red": 1, "order": "either"},
      {"phase": 2, "volume": 1200, "yellow": 4.3, "all_red": 1.5, "lanes": 2},
      {"phase": 6, "volume": 800, "yellow": 4.3, "all_red": 1.5, "lanes": 2},
      {"phase": 4, "volume": 340, "yellow": 3.6, "all_red": 2,
       "crossing": {"walk": 7, "clearance": 14.5}}]},
    {"name": "Elm", "distance": 1320, "inbound_speed": 25, "phases": [
      {"phase": 2, "volume": 900, "yellow": 4.3, "all_red": 1, "lanes": 2},
      {"phase": 6, "volume": 600, "yellow": 4.3, "all_red": 1, "lanes": 2},
      {"phase": 5, "volume": 90, "yellow": 3.2, "all_red": 1},
      {"phase": 3, "volume": 60, "yellow": 3.2, "all_red": 1},
      {"phase": 4, "volume": 300, "yellow": 3.6, "all_red": 2},
      {"phase": 8, "volume": 200, "yellow": 3.6, "all_red": 2,
       "crossing": {"walk": 7, "clearance": 14.5}}]}]}
  `

test "only plan and cycles take --whole-seconds, and it has no value" with scenarios {
  with_files([("street", simple_street), ("saved", simple_plan)], () => {
    for command in ["check", "compare", "delay"] {
      expect run_command("{command} street saved --whole-seconds") == CommandResult {
        exit_code: 2,
        stderr: "greenwave: unknown option --whole-seconds (see --help)\n",
      }
    }

    for command in ["plan", "cycles"] {
      expect run_command("{command} --help").stdout.contains("--whole-seconds")
      expect run_command("{command} street --whole-seconds=1").exit_code == 2
    }
  })
}

test "a plan in whole seconds is saved, drawn and checked as it was printed" with scenarios {
  with_files([("street", street_with_tenths)], () => {
    planned = run_command("plan street --whole-seconds --save whole --svg planned.svg")
    expect planned == CommandResult {
      stdout: """
        Main Street: cycle 100 s
        Outbound band: 54.2 s (54.2%), passing Oak from 12 s to 66.2 s
        Inbound band: 37.7 s (37.7%), passing Elm from 64 s to 1.7 s of the next cycle
        Score: 47.6% of the cycle, weighted 60% outbound and 40% inbound

        Outbound  0 s                                                      100 s
          Oak     |.......#################################--..................|
          Elm     |=---.....................#################################==|
        Inbound   0 s                                                      100 s
          Elm     |#---...........................=======######################|
          Oak     |#######################=================--..................|
        (# band, = other green, - yellow, . red)

        Oak: offset 0 s
          Ring  Phase               Start  Split  Minimum  Green  Yellow  All-red   v/c
          1     1 inbound left        0.0   12.0      9.2    7.8     3.2      1.0  0.86
          1     2 outbound through   12.0   60.0     10.8   54.2     4.3      1.5  0.62
          1     4 side through       72.0   28.0     27.1   22.4     3.6      2.0  0.85
          2     6 inbound through     0.0   72.0     10.8   66.2     4.3      1.5  0.34
          2     8 waits in red       72.0   28.0

        Elm: offset 42 s
          Ring  Phase               Start  Split  Minimum  Green  Yellow  All-red   v/c
          1     2 outbound through    0.0   65.0     10.3   59.7     4.3      1.0  0.42
          1     3 side left          65.0   10.0      9.2    5.8     3.2      1.0  0.58
          1     4 side through       75.0   25.0     10.6   19.4     3.6      2.0  0.86
          2     5 outbound left       0.0   10.0      9.2    5.8     3.2      1.0  0.87
          2     6 inbound through    10.0   55.0     10.3   49.7     4.3      1.0  0.34
          2     8 side through       65.0   35.0     27.1   29.4     3.6      2.0  0.38

        """,
    }

    expect run_command("check street whole --svg checked.svg") == planned
    expect read_file("planned.svg") is some(picture) and read_file("checked.svg") == picture
  })
}

test "cycles are ranked after their plans are rounded" with scenarios {
  closer = street_with_tenths.replace("1320", "1120")
  road = closer.replace(`70, "max": 100, "step": 10`, `80, "max": 90, "step": 2`)
  with_files([("street", road)], () => {
    expect run_command("cycles street --whole-seconds") == CommandResult {
      stdout: """
        Main Street: bands weighted 60% outbound and 40% inbound
        Cycle  Outbound  Inbound  Score  Worst v/c   Delay  Worst minor
        80 s     35.2 s   30.2 s  41.5%       0.87  19.6 s       68.1 s
        82 s     37.2 s   30.2 s  41.9%       0.89  20.1 s       72.3 s
        84 s     39.2 s   29.2 s  41.9%       0.86  20.1 s       76.8 s
        86 s     41.2 s   29.2 s  42.3%       0.88  20.6 s       81.6 s
        88 s     43.2 s   29.2 s  42.7%       0.90  21.2 s       86.6 s  best
        90 s     44.6 s   29.2 s  42.7%       0.89  21.3 s       92.0 s

        """,
    }

    expect run_command("plan street --whole-seconds") == CommandResult {
      stdout: """
        Main Street: cycle 88 s
        Outbound band: 43.2 s (49.0%), passing Oak from 11 s to 54.2 s
        Inbound band: 29.2 s (33.1%), passing Elm from 57.5 s to 86.7 s
        Score: 42.7% of the cycle, weighted 60% outbound and 40% inbound

        Outbound  0 s                                                       88 s
          Oak     |.......##############################---....................|
          Elm     |--.......................#############################=====-|
        Inbound   0 s                                                       88 s
          Elm     |--.............................========####################-|
          Oak     |####################=================---....................|
        (# band, = other green, - yellow, . red)

        Oak: offset 0 s
          Ring  Phase               Start  Split  Minimum  Green  Yellow  All-red   v/c
          1     1 inbound left        0.0   11.0      9.2    6.8     3.2      1.0  0.87
          1     2 outbound through   11.0   49.0     10.8   43.2     4.3      1.5  0.68
          1     4 side through       60.0   28.0     27.1   22.4     3.6      2.0  0.75
          2     6 inbound through     0.0   60.0     10.8   54.2     4.3      1.5  0.37
          2     8 waits in red       60.0   28.0

        Elm: offset 36 s
          Ring  Phase               Start  Split  Minimum  Green  Yellow  All-red   v/c
          1     2 outbound through    0.0   56.0     10.3   50.7     4.3      1.0  0.44
          1     3 side left          56.0   10.0      9.2    5.8     3.2      1.0  0.51
          1     4 side through       66.0   22.0     10.6   16.4     3.6      2.0  0.90
          2     5 outbound left       0.0   10.0      9.2    5.8     3.2      1.0  0.76
          2     6 inbound through    10.0   46.0     10.3   40.7     4.3      1.0  0.37
          2     8 side through       56.0   32.0     27.1   26.4     3.6      2.0  0.38

        """,
    }
  })
}

test "whole seconds work with a given cycle and a delay limit" with scenarios {
  with_files([("street", street_with_tenths)], () => {
    expect run_command("plan street --whole-seconds --cycle 90 --max-delay 50") == CommandResult {
      stdout: """
        Main Street: cycle 90 s
        Outbound band: 41.2 s (45.7%), passing Oak from 15 s to 56.2 s
        Inbound band: 35.7 s (39.6%), passing Elm from 54 s to 89.7 s
        Score: 43.3% of the cycle, weighted 60% outbound and 40% inbound

        Outbound  0 s                                                       90 s
          Oak     |..........###########################---....................|
          Elm     |---........................===###########################===|
        Inbound   0 s                                                       90 s
          Elm     |---.................................########################|
          Oak     |########################=============---....................|
        (# band, = other green, - yellow, . red)

        Oak: offset 0 s
          Ring  Phase               Start  Split  Minimum  Green  Yellow  All-red   v/c
          1     1 inbound left        0.0   15.0      9.2   10.8     3.2      1.0  0.56
          1     2 outbound through   15.0   47.0     10.8   41.2     4.3      1.5  0.73
          1     4 side through       62.0   28.0     27.1   22.4     3.6      2.0  0.76
          2     6 inbound through     0.0   62.0     10.8   56.2     4.3      1.5  0.36
          2     8 waits in red       62.0   28.0

        Elm: offset 41 s
          Ring  Phase               Start  Split  Minimum  Green  Yellow  All-red   v/c
          1     2 outbound through    0.0   54.0     10.3   48.7     4.3      1.0  0.47
          1     3 side left          54.0   11.0      9.2    6.8     3.2      1.0  0.45
          1     4 side through       65.0   25.0     10.6   19.4     3.6      2.0  0.78
          2     5 outbound left       0.0   13.0      9.2    8.8     3.2      1.0  0.52
          2     6 inbound through    13.0   41.0     10.3   35.7     4.3      1.0  0.43
          2     8 side through       54.0   36.0     27.1   30.4     3.6      2.0  0.33

        """,
    }
  })
}

// At each signal, the two rings have different side-street phases.
const street_with_uneven_rings = `
  {"name": "Canal Road", "units": "metric", "speed": 50,
   "cycle": {"min": 60, "max": 60},
   "signals": [
    {"name": "Lock", "phases": [
      {"phase": 2, "volume": 600, "yellow": 4, "all_red": 1},
      {"phase": 6, "volume": 400, "yellow": 4, "all_red": 1},
      {"phase": 4, "volume": 250, "yellow": 3.5, "all_red": 2},
      {"phase": 7, "volume": 80, "yellow": 3.5, "all_red": 2}]},
    {"name": "School", "distance": 320, "phases": [
      {"phase": 2, "volume": 600, "yellow": 4, "all_red": 1},
      {"phase": 6, "volume": 400, "yellow": 4, "all_red": 1},
      {"phase": 4, "volume": 0, "yellow": 0, "all_red": 2,
       "crossing": {"walk": 7, "clearance": 11}}]},
    {"name": "Yard", "distance": 240, "phases": [
      {"phase": 2, "volume": 600, "yellow": 4, "all_red": 1},
      {"phase": 6, "volume": 400, "yellow": 4, "all_red": 1},
      {"phase": 3, "volume": 60, "yellow": 3.2, "all_red": 1},
      {"phase": 7, "volume": 50, "yellow": 3.2, "all_red": 1},
      {"phase": 8, "volume": 100, "yellow": 3.5, "all_red": 2}]}]}
  `

test "a ring's last side-street phase, or its wait, makes up what rounding leaves" with scenarios {
  with_files([("street", street_with_uneven_rings)], () => {
    expect run_command("plan street --whole-seconds") == CommandResult {
      stdout: """
        Canal Road: cycle 60 s
        Outbound band: 20.3 s (33.8%), passing Lock from 19.7 s to 40 s
        Inbound band: 14.3 s (23.8%), passing Yard from 19.7 s to 34 s
        Score: 29.8% of the cycle, weighted 60% outbound and 40% inbound

        Outbound  0 s                                                       60 s
          Lock    |====================####################----................|
          School  |###=====----.....................==========#################|
          Yard    |####################==============----......................|
        Inbound   0 s                                                       60 s
          Yard    |====================##############----......................|
          School  |========----.....................====##############=========|
          Lock    |##############==========================----................|
        (# band, = other green, - yellow, . red)

        Lock: offset 0 s
          Ring  Phase               Start  Split  Minimum  Green  Yellow  All-red   v/c
          1     2 outbound through    0.0   45.0     10.0   40.0     4.0      1.0  0.50
          1     4 side through       45.0   15.0     10.5    9.5     3.5      2.0  0.88
          2     6 inbound through     0.0   45.0     10.0   40.0     4.0      1.0  0.34
          2     7 side left          45.0   15.0     10.5    9.5     3.5      2.0  0.29

        School: offset 33 s
          Ring  Phase               Start  Split  Minimum  Green  Yellow  All-red   v/c
          1     2 outbound through    0.0   40.0     10.0   35.0     4.0      1.0  0.58
          1     4 side through       40.0   20.0     20.0   18.0     0.0      2.0  0.00
          2     6 inbound through     0.0   40.0     10.0   35.0     4.0      1.0  0.39
          2     8 waits in red       40.0   20.0

        Yard: offset 0 s
          Ring  Phase               Start  Split  Minimum  Green  Yellow  All-red   v/c
          1     2 outbound through    0.0   39.0     10.0   34.0     4.0      1.0  0.59
          1     3 side left          39.0   21.0      9.2   16.8     3.2      1.0  0.12
          2     6 inbound through     0.0   39.0     10.0   34.0     4.0      1.0  0.40
          2     7 side left          39.0   10.0      9.2    5.8     3.2      1.0  0.29
          2     8 side through       49.0   11.0     10.5    5.5     3.5      2.0  0.61

        """,
    }
  })
}
