// What --max-delay does to plans, ranks and warnings.

import server/scenarios { CommandResult, run_command }
import ../main { with_files }
import ./streets {
  canal_road, canal_road_plan, symmetric_plan, symmetric_street, turning_plan, turning_street,
  unsafe_turning_plan,
}

test "a limit is a whole number of seconds, up to an hour" with scenarios {
  with_files([("street.json", turning_street), ("a.json", turning_plan)], () => {
    command = each(
      "plan street.json",
      "cycles street.json",
      "check street.json a.json",
      "compare street.json a.json",
      "delay street.json a.json",
    )
    for limit in ["1", "3600"] {
      expect run_command("{command} --max-delay {limit}").exit_code == 0
    }

    for limit in ["0", "3601", "-5", "45.5", "45s", ""] {
      ran = run_command("{command} --max-delay {limit}")
      expect ran.exit_code == 2 and ran.stdout == "" and ran.stderr.contains("max-delay")
    }
  })
}

test "a limit gives the turns and side streets time, and picks the cycle" with scenarios {
  with_files([("street.json", turning_street)], () => {
    expect run_command("plan street.json --max-delay 45") == CommandResult {
      stdout: """
        Main Street: cycle 90 s
        Outbound band: 42.7 s (47.4%), passing Oak from 15.5 s to 58.2 s
        Inbound band: 41 s (45.5%), passing Elm from 54 s to 5 s of the next cycle
        Score: 46.6% of the cycle, weighted 60% outbound and 40% inbound

        Outbound  0 s                                                       90 s
          Oak     |..........#############################--...................|
          Elm     |===---.....................===#############################=|
        Inbound   0 s                                                       90 s
          Elm     |###---..............................########################|
          Oak     |###########################============--...................|
        (# band, = other green, - yellow, . red)

        Oak: offset 0 s
          Ring  Phase               Start  Split  Minimum  Green  Yellow  All-red   v/c
          1     1 inbound left        0.0   15.5      9.0   11.5     3.0      1.0  0.53
          1     2 outbound through   15.5   47.7     10.0   42.7     4.0      1.0  0.71
          1     4 side through       63.2   26.8     26.0   21.8     4.0      1.0  0.78
          2     6 inbound through     0.0   63.2     10.0   58.2     4.0      1.0  0.35
          2     8 waits in red       63.2   26.8

        Elm: offset 40.1 s
          Ring  Phase               Start  Split  Minimum  Green  Yellow  All-red   v/c
          1     2 outbound through    0.0   59.9     10.0   54.9     4.0      1.0  0.41
          1     3 side left          59.9   12.1      9.0    8.1     3.0      1.0  0.38
          1     4 side through       72.0   18.0     10.0   13.0     4.0      1.0  0.58
          2     5 outbound left       0.0   13.9      9.0    9.9     3.0      1.0  0.46
          2     6 inbound through    13.9   46.0     10.0   41.0     4.0      1.0  0.37
          2     8 side through       59.9   30.1     26.0   25.1     4.0      1.0  0.40

        """,
    }

    expect run_command("cycles street.json --max-delay 45") == CommandResult {
      stdout: """
        Main Street: bands weighted 60% outbound and 40% inbound
        Cycle  Outbound  Inbound  Score  Worst v/c   Delay  Worst minor
        50 s      7.8 s    5.2 s  13.5%       1.67  99.5 s       39.6 s  over capacity
        60 s     20.0 s   20.0 s  33.3%       1.00  21.6 s       61.7 s  over the delay limit
        70 s     27.6 s   28.8 s  40.1%       0.85  16.5 s       44.9 s
        80 s     35.8 s   37.2 s  45.4%       0.75  16.5 s       44.9 s
        90 s     42.7 s   41.0 s  46.6%       0.78  17.4 s       45.0 s  best
        100 s    46.1 s   42.1 s  44.5%       0.75  19.0 s       45.0 s
        110 s    48.3 s   39.5 s  40.7%       0.76  21.3 s       45.0 s
        120 s    49.3 s   34.7 s  36.2%       0.82  24.5 s       45.0 s

        """,
    }
  })
}

test "a signal that's short of time is timed for the lowest limit that fits" with scenarios {
  road = turning_street.replace(`60, "yellow": 3`, `60, "yellow": 2.5`)
  with_files([("street.json", road)], () => {
    expect run_command("plan street.json --cycle 120 --max-delay 38") == CommandResult {
      stdout: """
        Main Street: cycle 120 s
        Outbound band: 44.5 s (37.0%), passing Oak from 29.6 s to 74.1 s
        Inbound band: 22.6 s (18.8%), passing Elm from 84 s to 106.6 s
        Score: 29.7% of the cycle, weighted 60% outbound and 40% inbound
        Warning: Elm, phase 3 has a yellow of only 2.5 s
        Warning: Oak, phase 1 has a delay of 41.9 s, over the limit of 38 s
        Warning: Oak, phase 4 has a delay of 41.9 s, over the limit of 38 s
        Warning: Elm, phase 3 has a delay of 40 s, over the limit of 38 s
        Warning: Elm, phase 4 has a delay of 40 s, over the limit of 38 s
        Warning: Elm, phase 5 has a delay of 40 s, over the limit of 38 s

        Outbound  0 s                                                      120 s
          Oak     |...............######################--.....................|
          Elm     |...........................===######################=--.....|
        Inbound   0 s                                                      120 s
          Elm     |..........................................###########--.....|
          Oak     |###########==========================--.....................|
        (# band, = other green, - yellow, . red)

        Oak: offset 0 s
          Ring  Phase               Start  Split  Minimum  Green  Yellow  All-red   v/c
          1     1 inbound left        0.0   29.6      9.0   25.6     3.0      1.0  0.32
          1     2 outbound through   29.6   49.5     10.0   44.5     4.0      1.0  0.90
          1     4 side through       79.1   40.9     26.0   35.9     4.0      1.0  0.64
          2     6 inbound through     0.0   79.1     10.0   74.1     4.0      1.0  0.36
          2     8 waits in red       79.1   40.9

        Elm: offset 53.8 s
          Ring  Phase               Start  Split  Minimum  Green  Yellow  All-red   v/c
          1     2 outbound through    0.0   57.8     10.0   52.8     4.0      1.0  0.57
          1     3 side left          57.8   28.3      8.5   24.8     2.5      1.0  0.17
          1     4 side through       86.1   33.9     10.0   28.9     4.0      1.0  0.35
          2     5 outbound left       0.0   30.2      9.0   26.2     3.0      1.0  0.23
          2     6 inbound through    30.2   27.6     10.0   22.6     4.0      1.0  0.89
          2     8 side through       57.8   62.2     26.0   57.2     4.0      1.0  0.24

        """,
    }
  })
}

// Two more plans for the turning street. This one has a worst minor delay of 110.9 s.
const plan_with_widest_bands = `
  {"cycle": 100, "signals": [
    {"name": "Oak", "offset": 0, "splits": {"1": 11.5, "2": 62.5, "4": 26, "6": 74, "8": 26}},
    {"name": "Elm", "offset": 41.5,
     "splits": {"2": 74, "3": 9, "4": 17, "5": 9.6, "6": 64.4, "8": 26}}]}
  `

// This one's bands are a little narrower, and its worst minor delay is 54.9 s.
const plan_within_55_seconds = `
  {"cycle": 90, "signals": [
    {"name": "Oak", "offset": 0, "splits": {"1": 13.3, "2": 50.7, "4": 26, "6": 64, "8": 26}},
    {"name": "Elm", "offset": 42.3,
     "splits": {"2": 64, "3": 10, "4": 16, "5": 11.7, "6": 52.3, "8": 26}}]}
  `

test "of plans within the limit, the widest bands win, and of others the least delay"
    with scenarios {
  files: [(Str, [u8])] = [
    ("street.json", turning_street),
    ("wide.json", plan_with_widest_bands),
    ("a.json", turning_plan),
    ("fair.json", plan_within_55_seconds),
    ("bad.json", unsafe_turning_plan),
  ]
  with_files(files, () => {
    expect run_command("compare street.json wide.json a.json fair.json bad.json --max-delay 55")
      == CommandResult {
        exit_code: 1,
        stdout: """
          Main Street: bands weighted 60% outbound and 40% inbound
          Plan               Outbound  Inbound  Score  Worst v/c   Delay  Worst minor
          wide.json (100 s)    57.5 s   46.5 s  53.1%       0.90  21.2 s      110.9 s  over the delay limit
          a.json (80 s)         9.0 s   25.0 s  19.2%       0.79  20.9 s       45.7 s
          fair.json (90 s)     45.7 s   47.3 s  51.4%       0.81  17.5 s       54.9 s  best
          bad.json (80 s)           -        -      -          -       -            -  unsafe

          """,
        stderr: "greenwave: not every plan is safe; the check command says why\n",
      }

    expect run_command("compare street.json wide.json a.json fair.json --max-delay 40").stdout
      .contains("45.7 s  best, over the delay limit\n")
    expect run_command("compare street.json wide.json a.json fair.json").stdout
      .contains("110.9 s  best\n")
  })
}

test "delay warns of minor phases over the limit, under its first line" with scenarios {
  with_files([("street", canal_road), ("saved", canal_road_plan)], () => {
    plain = run_command("delay street saved")
    warning = "Warning: Lock, phase 4 has a delay of 31.3 s, over the limit of 30 s"
    expect run_command("delay street saved --max-delay 30")
      == CommandResult { stdout: plain.stdout.replace("C\n\nLock", "C\n{warning}\n\nLock") }

    // Lock's phase 2 waits longer than this, but isn't minor.
    expect run_command("delay street saved --max-delay 32") == plain
  })
}

test "check warns of long delays last, and a delay just at the limit is within it" with scenarios {
  // Oak's phase 4 is at capacity, and waits 15 s for its green and 30 s for the queue.
  oak = `"volume": 900, "yellow": 2, "all_red": 1`
  road = symmetric_street.replace(`"volume": 150, "yellow": 4, "all_red": 1`, oak)
  saved =
    symmetric_plan(60).replace(`30, "4": 30, "6": 30, "8": 30`, `27, "4": 33, "6": 27, "8": 33`)
  with_files([("street", road), ("saved", saved)], () => {
    plain = run_command("check street saved")
    warning = "Warning: Oak, phase 4 has a delay of 45 s, over the limit of 44 s"
    expect run_command("check street saved --max-delay 45") == plain
    expect run_command("check street saved --max-delay 44")
      == CommandResult { stdout: plain.stdout.replace("only 2 s\n\n", "only 2 s\n{warning}\n\n") }
    expect plain.stdout.contains("only 2 s\n\n")
  })
}
