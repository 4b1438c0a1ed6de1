// What plan, cycles and check print for a street, with no delay limit and in tenths.

import server/scenarios { CommandResult, run_command }
import ../main { with_files }
import ./streets { short_greens_plan, simple_plan, simple_street, street_with_short_greens }

test "plan prints the bands, a diagram and a timing sheet for each signal" with scenarios {
  with_files([("street", simple_street)], () => {
    expect run_command("plan street") == CommandResult {
      stdout: """
        Main: cycle 80 s
        Outbound band: 45 s (56.2%), passing Oak from 10 s to 55 s
        Inbound band: 35 s (43.7%), passing Elm from 50 s to 5 s of the next cycle
        Score: 51.2% of the cycle, weighted 60% outbound and 40% inbound

        Outbound  0 s                                                       80 s
          Oak     |.......##################################---................|
          Elm     |####---.......................##############################|
        Inbound   0 s                                                       80 s
          Elm     |####---.......................=======#######################|
          Oak     |##########################===============---................|
        (# band, = other green, - yellow, . red)

        Oak: offset 0 s
          Ring  Phase               Start  Split  Minimum  Green  Yellow  All-red   v/c
          1     1 inbound left        0.0   10.0     10.0    5.0     4.0      1.0  0.00
          1     2 outbound through   10.0   50.0     10.0   45.0     4.0      1.0  0.60
          1     4 side through       60.0   20.0     20.0   15.0     4.0      1.0  0.27
          2     6 inbound through     0.0   60.0     10.0   55.0     4.0      1.0  0.33
          2     8 waits in red       60.0   20.0

        Elm: offset 40 s
          Ring  Phase               Start  Split  Minimum  Green  Yellow  All-red   v/c
          1     2 outbound through    0.0   50.0     35.0   45.0     4.0      1.0  0.60
          1     4 waits in red       50.0   30.0
          2     6 inbound through     0.0   50.0     10.0   45.0     4.0      1.0  0.40
          2     8 side through       50.0   30.0     30.0   25.0     4.0      1.0  0.00

        """,
    }
  })
}

test "the weight can be given" with scenarios {
  with_files([("street", simple_street)], () => {
    expect run_command("plan street --outbound-weight 20").stdout.contains("20% outbound and 80%")
  })
}

test "--cycle replaces the allowed cycles, even with one that scores less" with scenarios {
  with_files([("street", simple_street)], () => {
    cycle = each(70, 73, 200)
    printed = run_command("plan street --cycle {cycle}").stdout
    expect printed.starts_with("Main: cycle {cycle} s\n") and not printed.contains("Warning")
  })
}

test "cycles compares every allowed cycle" with scenarios {
  with_files([("street", simple_street)], () => {
    expect run_command("cycles street") == CommandResult {
      stdout: """
        Main: bands weighted 60% outbound and 40% inbound
        Cycle  Outbound  Inbound  Score  Worst v/c  Delay  Worst minor
        60 s          -        -      -          -      -            -  too short for Elm
        70 s     35.0 s   35.0 s  50.0%       0.67  9.8 s       24.2 s
        80 s     45.0 s   35.0 s  51.2%       0.60  9.1 s       29.8 s  best

        """,
    }
  })
}

test "an overloaded phase gets a warning, and its plan a remark" with scenarios {
  with_files([("street", simple_street.replace("600", "1500"))], () => {
    expect run_command("plan street").stdout
      .contains("Warning: Elm, phase 2 has more traffic than it can carry (v/c 1.49)\n")
    expect run_command("cycles street").stdout
      .contains("1.49  180.3 s       29.8 s  best, over capacity\n")
  })
}

test "a saved plan checks out as it was printed" with scenarios {
  with_files([("street", simple_street)], () => {
    expect run_command("plan street --save best") == run_command("check street best")
    expect run_command("plan street --cycle 65 --save odd").exit_code == 0
    expect run_command("check street odd").stdout.contains("isn't one of the street's allowed")
  })
}

test "check measures a plan that was written by hand" with scenarios {
  with_files([("street", simple_street), ("saved", simple_plan)], () => {
    expect run_command("check street saved").stdout.starts_with("""
      Main: cycle 70 s
      Outbound band: 5 s (7.1%), passing Oak from 40 s to 45 s
      Inbound band: 15 s (21.4%), passing Elm from 0 s to 15 s
      """)
  })
}

test "check takes a cycle with tenths, and bands that wrap past its end" with scenarios {
  saved = short_greens_plan(82.5, oak_offset: 70.0, elm_offset: 72.5)
  with_files([("street.json", street_with_short_greens), ("a.json", saved)], () => {
    expect run_command("check street.json a.json") == CommandResult {
      stdout: """
        Main Street: cycle 82.5 s
        Outbound band: 20 s (24.2%), passing Oak from 70 s to 7.5 s of the next cycle
        Inbound band: 15 s (18.1%), passing Elm from 72.5 s to 5 s of the next cycle
        Score: 22.2% of the cycle, weighted 67% outbound and 33% inbound
        Warning: this isn't one of the street's allowed cycles

        Outbound  0 s                                                     82.5 s
          Oak     |#####==========--..................................#########|
          Elm     |==##############---..................................=======|
        Inbound   0 s                                                     82.5 s
          Elm     |####============---..................................#######|
          Oak     |====###########--..................................=========|
        (# band, = other green, - yellow, . red)

        Oak: offset 70 s
          Ring  Phase               Start  Split  Minimum  Green  Yellow  All-red   v/c
          1     2 outbound through    0.0   37.5     10.0   32.5     4.0      1.0  0.29
          1     4 side through       37.5   45.0     45.0   40.0     4.0      1.0  0.18
          2     6 inbound through     0.0   37.5     10.0   32.5     4.0      1.0  0.15
          2     8 waits in red       37.5   45.0

        Elm: offset 72.5 s
          Ring  Phase               Start  Split  Minimum  Green  Yellow  All-red   v/c
          1     2 outbound through    0.0   37.5     10.0   32.5     4.0      1.0  0.29
          1     4 waits in red       37.5   45.0
          2     6 inbound through     0.0   37.5     10.0   32.5     4.0      1.0  0.15
          2     8 side through       37.5   45.0     45.0   40.0     4.0      1.0  0.14

        """,
    }
  })
}
