// The warnings of a short yellow, walk or clearance.

import server/scenarios { CommandResult, read_file, run_command }
import ../main { with_files }
import ./streets { symmetric_plan }

// Oak's phase 2 has the least that gets no warning.
const street_with_short_times = `
  {"name": "Main Street", "units": "us", "speed": 30, "cycle": {"min": 60, "max": 80, "step": 10},
   "signals": [
    {"name": "Oak", "phases": [
      {"phase": 6, "volume": 600, "yellow": 2.9, "all_red": 1},
      {"phase": 2, "volume": 600, "yellow": 3, "all_red": 0,
       "crossing": {"walk": 4, "clearance": 4}},
      {"phase": 4, "volume": 150, "yellow": 0.4, "all_red": 1,
       "crossing": {"walk": 3.9, "clearance": 1.8}}]},
    {"name": "Elm", "distance": 1320, "phases": [
      {"phase": 2, "volume": 1200, "yellow": 2, "all_red": 1},
      {"phase": 6, "volume": 600, "yellow": 4, "all_red": 1},
      {"phase": 8, "volume": 150, "yellow": 4, "all_red": 1}]}]}
  `

test "short safety times are warned of last, by signal and then by phase" with scenarios {
  with_files([("street", street_with_short_times), ("saved", symmetric_plan(60))], () => {
    expect run_command("check street saved --svg a.svg") == CommandResult {
      stdout: """
        Main Street: cycle 60 s
        Outbound band: 27 s (45.0%), passing Oak from 0 s to 27 s
        Inbound band: 26.1 s (43.5%), passing Elm from 30 s to 56.1 s
        Score: 44.4% of the cycle, weighted 60% outbound and 40% inbound
        Warning: Elm, phase 2 has more traffic than it can carry (v/c 1.09)
        Warning: Oak, phase 4 has a yellow of only 0.4 s
        Warning: Oak, phase 4 has a walk of only 3.9 s
        Warning: Oak, phase 4 has a pedestrian clearance of only 1.8 s
        Warning: Oak, phase 6 has a yellow of only 2.9 s
        Warning: Elm, phase 2 has a yellow of only 2 s

        Outbound  0 s                                                       60 s
          Oak     |###########################---..............................|
          Elm     |==--.....................=====###########################===|
        Inbound   0 s                                                       60 s
          Elm     |----.....................=====##########################====|
          Oak     |##########################---...............................|
        (# band, = other green, - yellow, . red)

        Oak: offset 0 s
          Ring  Phase               Start  Split  Minimum  Green  Yellow  All-red   v/c
          1     2 outbound through    0.0   30.0     11.0   27.0     3.0      0.0  0.75
          1     4 side through       30.0   30.0      7.1   28.6     0.4      1.0  0.18
          2     6 inbound through     0.0   30.0      8.9   26.1     2.9      1.0  0.77
          2     8 waits in red       30.0   30.0

        Elm: offset 25 s
          Ring  Phase               Start  Split  Minimum  Green  Yellow  All-red   v/c
          1     2 outbound through    0.0   40.0      8.0   37.0     2.0      1.0  1.09
          1     4 waits in red       40.0   20.0
          2     6 inbound through     0.0   40.0     10.0   35.0     4.0      1.0  0.58
          2     8 side through       40.0   20.0     10.0   15.0     4.0      1.0  0.34

        """,
    }

    expect read_file("a.svg") is some(picture) and not picture.contains("only")
    for command in ["cycles street", "compare street saved"] {
      ran = run_command(command)
      expect ran.exit_code == 0 and ran.stderr == "" and not ran.stdout.contains("only")
    }
  })
}

// Elm's phases 4 and 8 are for pedestrians only.
const street_with_a_footpath = `
  {"name": "Main Street", "units": "us", "speed": 30, "cycle": {"min": 60, "max": 80, "step": 10},
   "signals": [
    {"name": "Oak", "phases": [
      {"phase": 2, "volume": 600, "yellow": 4, "all_red": 1},
      {"phase": 6, "volume": 600, "yellow": 4, "all_red": 1},
      {"phase": 4, "volume": 150, "yellow": 4, "all_red": 1,
       "crossing": {"walk": 7, "clearance": 18}}]},
    {"name": "Elm", "distance": 1320, "phases": [
      {"phase": 2, "volume": 600, "yellow": 4, "all_red": 1},
      {"phase": 6, "volume": 600, "yellow": 4, "all_red": 1},
      {"phase": 4, "volume": 0, "yellow": 0, "all_red": 1,
       "crossing": {"walk": 3, "clearance": 16}},
      {"phase": 8, "volume": 0, "yellow": 1, "all_red": 1,
       "crossing": {"walk": 7, "clearance": 11}}]}]}
  `

test "a phase for pedestrians only gets a warning for any short time but a yellow of 0"
    with scenarios {
  with_files([("street", street_with_a_footpath)], () => {
    expect run_command("plan street --cycle 60") == CommandResult {
      stdout: """
        Main Street: cycle 60 s
        Outbound band: 25 s (41.6%), passing Oak from 0 s to 25 s
        Inbound band: 25 s (41.6%), passing Elm from 30 s to 55 s
        Score: 41.6% of the cycle, weighted 50% outbound and 50% inbound
        Warning: Elm, phase 4 has a walk of only 3 s
        Warning: Elm, phase 8 has a yellow of only 1 s

        Outbound  0 s                                                       60 s
          Oak     |#########################----...............................|
          Elm     |----.....................=====#########################=====|
        Inbound   0 s                                                       60 s
          Elm     |----.....................=====#########################=====|
          Oak     |#########################----...............................|
        (# band, = other green, - yellow, . red)

        Oak: offset 0 s
          Ring  Phase               Start  Split  Minimum  Green  Yellow  All-red   v/c
          1     2 outbound through    0.0   30.0     10.0   25.0     4.0      1.0  0.80
          1     4 side through       30.0   30.0     30.0   25.0     4.0      1.0  0.20
          2     6 inbound through     0.0   30.0     10.0   25.0     4.0      1.0  0.80
          2     8 waits in red       30.0   30.0

        Elm: offset 25 s
          Ring  Phase               Start  Split  Minimum  Green  Yellow  All-red   v/c
          1     2 outbound through    0.0   40.0     10.0   35.0     4.0      1.0  0.58
          1     4 side through       40.0   20.0     20.0   19.0     0.0      1.0  0.00
          2     6 inbound through     0.0   40.0     10.0   35.0     4.0      1.0  0.58
          2     8 side through       40.0   20.0     20.0   18.0     1.0      1.0  0.00

        """,
    }
  })
}

// No side street has a count. Oak's phase 4 has a yellow of 0.4 s, typed for 4 s.
const street_with_no_side_counts = `
  {"name": "Main Street", "units": "us", "speed": 30, "cycle": {"min": 80, "max": 80},
   "signals": [
    {"name": "Oak", "phases": [
      {"phase": 2, "volume": 600, "yellow": 4, "all_red": 1},
      {"phase": 6, "volume": 400, "yellow": 4, "all_red": 1},
      {"phase": 4, "volume": 0, "yellow": 0.4, "all_red": 1,
       "crossing": {"walk": 3, "clearance": 14}},
      {"phase": 8, "volume": 0, "yellow": 3, "all_red": 1,
       "crossing": {"walk": 7, "clearance": 12}}]},
    {"name": "Elm", "distance": 1320, "phases": [
      {"phase": 2, "volume": 600, "yellow": 4, "all_red": 1},
      {"phase": 6, "volume": 400, "yellow": 4, "all_red": 1},
      {"phase": 4, "volume": 0, "yellow": 0, "all_red": 2,
       "crossing": {"walk": 7, "clearance": 12}},
      {"phase": 8, "volume": 0, "yellow": 2.9, "all_red": 1,
       "crossing": {"walk": 7, "clearance": 12}}]}]}
  `

test "a count of 0 doesn't hide a short yellow" with scenarios {
  with_files([("street", street_with_no_side_counts)], () => {
    planned = run_command("plan street --save saved")
    expect planned == CommandResult {
      stdout: """
        Main Street: cycle 80 s
        Outbound band: 50.5 s (63.1%), passing Oak from 1.5 s to 52 s
        Inbound band: 33.6 s (42.0%), passing Elm from 50 s to 3.6 s of the next cycle
        Score: 54.6% of the cycle, weighted 60% outbound and 40% inbound
        Warning: Oak, phase 4 has a yellow of only 0.4 s
        Warning: Oak, phase 4 has a walk of only 3 s
        Warning: Elm, phase 8 has a yellow of only 2.9 s

        Outbound  0 s                                                       80 s
          Oak     |=######################################---..................|
          Elm     |#==---..................####################################|
        Inbound   0 s                                                       80 s
          Elm     |###---..................=============#######################|
          Oak     |#########################==============---..................|
        (# band, = other green, - yellow, . red)

        Oak: offset 0 s
          Ring  Phase               Start  Split  Minimum  Green  Yellow  All-red   v/c
          1     2 outbound through    0.0   57.0     10.0   52.0     4.0      1.0  0.52
          1     4 side through       57.0   23.0     18.4   21.6     0.4      1.0  0.00
          2     6 inbound through     0.0   57.0     10.0   52.0     4.0      1.0  0.35
          2     8 side through       57.0   23.0     23.0   19.0     3.0      1.0  0.00

        Elm: offset 31.5 s
          Ring  Phase               Start  Split  Minimum  Green  Yellow  All-red   v/c
          1     2 outbound through    0.0   57.1     10.0   52.1     4.0      1.0  0.52
          1     4 side through       57.1   22.9     21.0   20.9     0.0      2.0  0.00
          2     6 inbound through     0.0   57.1     10.0   52.1     4.0      1.0  0.35
          2     8 side through       57.1   22.9     22.9   19.0     2.9      1.0  0.00

        """,
    }

    expect run_command("check street saved") == planned
  })
}
