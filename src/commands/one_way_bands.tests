// What happens where there's little room, or none, for a band in each direction.

import server/scenarios { CommandResult, run_command }
import ../main { with_files }
import ./streets { short_greens_plan, street_with_short_greens }

test "a cycle with a band each way is best, though one with a single band scores more"
    with scenarios {
  with_files([("street.json", street_with_short_greens)], () => {
    expect run_command("cycles street.json") == CommandResult {
      stdout: """
        Main Street: bands weighted 67% outbound and 33% inbound
        Cycle  Outbound  Inbound  Score  Worst v/c   Delay  Worst minor
        50 s          -        -      -          -       -            -  too short for Oak, Elm
        60 s     10.0 s    0.0 s  11.1%       0.67  18.1 s        3.9 s  no useful two-way band
        70 s      6.0 s    4.0 s   7.6%       0.39  17.3 s        7.4 s  best

        """,
    }
  })
}

test "with no room for both bands, the heavier direction gets one, and there's a warning"
    with scenarios {
  with_files([("street.json", street_with_short_greens)], () => {
    expect run_command("plan street.json --cycle 60") == CommandResult {
      stdout: """
        Main Street: cycle 60 s
        Outbound band: 10 s (16.6%), passing Oak from 0 s to 10 s
        Inbound band: none
        Score: 11.1% of the cycle, weighted 67% outbound and 33% inbound
        Warning: a band of under 4 s carries hardly any traffic

        Outbound  0 s                                                       60 s
          Oak     |##########----..............................................|
          Elm     |...............##########----...............................|
        Inbound   0 s                                                       60 s
          Elm     |...............==========----...............................|
          Oak     |==========----..............................................|
        (# band, = other green, - yellow, . red)

        Oak: offset 0 s
          Ring  Phase               Start  Split  Minimum  Green  Yellow  All-red   v/c
          1     2 outbound through    0.0   15.0     10.0   10.0     4.0      1.0  0.67
          1     4 side through       15.0   45.0     45.0   40.0     4.0      1.0  0.13
          2     6 inbound through     0.0   15.0     10.0   10.0     4.0      1.0  0.34
          2     8 waits in red       15.0   45.0

        Elm: offset 15 s
          Ring  Phase               Start  Split  Minimum  Green  Yellow  All-red   v/c
          1     2 outbound through    0.0   15.0     10.0   10.0     4.0      1.0  0.67
          1     4 waits in red       15.0   45.0
          2     6 inbound through     0.0   15.0     10.0   10.0     4.0      1.0  0.34
          2     8 side through       15.0   45.0     45.0   40.0     4.0      1.0  0.10

        """,
    }
  })
}

test "a direction with no weight may go without a band, and there's no warning" with scenarios {
  with_files([("street.json", street_with_short_greens)], () => {
    expect run_command("plan street.json --outbound-weight 0") == CommandResult {
      stdout: """
        Main Street: cycle 70 s
        Outbound band: none
        Inbound band: 20 s (28.5%), passing Elm from 55 s to 5 s of the next cycle
        Score: 28.5% of the cycle, weighted 0% outbound and 100% inbound

        Outbound  0 s                                                       70 s
          Oak     |=================----.......................................|
          Elm     |====----.......................................=============|
        Inbound   0 s                                                       70 s
          Elm     |####----.......................................#############|
          Oak     |#################----.......................................|
        (# band, = other green, - yellow, . red)

        Oak: offset 0 s
          Ring  Phase               Start  Split  Minimum  Green  Yellow  All-red   v/c
          1     2 outbound through    0.0   25.0     10.0   20.0     4.0      1.0  0.39
          1     4 side through       25.0   45.0     45.0   40.0     4.0      1.0  0.15
          2     6 inbound through     0.0   25.0     10.0   20.0     4.0      1.0  0.20
          2     8 waits in red       25.0   45.0

        Elm: offset 55 s
          Ring  Phase               Start  Split  Minimum  Green  Yellow  All-red   v/c
          1     2 outbound through    0.0   25.0     10.0   20.0     4.0      1.0  0.39
          1     4 waits in red       25.0   45.0
          2     6 inbound through     0.0   25.0     10.0   20.0     4.0      1.0  0.20
          2     8 side through       25.0   45.0     45.0   40.0     4.0      1.0  0.12

        """,
    }
  })
}

test "plans that tie are all best, and beat one with a single band" with scenarios {
  files: [(Str, [u8])] = [
    ("street.json", street_with_short_greens),
    ("a.json", short_greens_plan(70.0, oak_offset: 0.0, elm_offset: 1.0)),
    ("one-way.json", short_greens_plan(70.0, oak_offset: 0.0, elm_offset: 15.0)),
    ("b.json", short_greens_plan(70.0, oak_offset: 69.0, elm_offset: 0.0)),
  ]
  with_files(files, () => {
    expect run_command("compare street.json a.json one-way.json b.json") == CommandResult {
      stdout: """
        Main Street: bands weighted 67% outbound and 33% inbound
        Plan                 Outbound  Inbound  Score  Worst v/c   Delay  Worst minor
        a.json (70 s)           6.0 s    4.0 s   7.6%       0.39  17.3 s        7.4 s  best
        one-way.json (70 s)    20.0 s    0.0 s  19.1%       0.39  13.4 s        7.4 s  no useful two-way band
        b.json (70 s)           6.0 s    4.0 s   7.6%       0.39  17.3 s        7.4 s  best

        """,
    }
  })
}
