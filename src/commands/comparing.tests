// Which plan compare marks as best, and its table. delay_limit.tests has the ranks under a limit.

import server/scenarios { CommandResult, run_command }
import ../main { with_files }
import ./streets {
  simple_plan, simple_street, symmetric_plan, symmetric_street, unsafe_simple_plan,
}

test "compare marks the best plan, and gives an unsafe one no rating" with scenarios {
  files: [(Str, [u8])] = [
    ("street", simple_street),
    ("together", simple_plan),
    ("unsafe", unsafe_simple_plan),
  ]
  with_files(files, () => {
    expect run_command("plan street --save best").exit_code == 0
    expect run_command("compare street together best").exit_code == 0
    expect run_command("compare street together best unsafe") == CommandResult {
      exit_code: 1,
      stdout: """
        Main: bands weighted 60% outbound and 40% inbound
        Plan             Outbound  Inbound  Score  Worst v/c   Delay  Worst minor
        together (70 s)     5.0 s   15.0 s  12.8%       0.67  18.0 s       24.2 s
        best (80 s)        45.0 s   35.0 s  51.2%       0.60   9.1 s       29.8 s  best
        unsafe (70 s)           -        -      -          -       -            -  unsafe

        """,
      stderr: "greenwave: not every plan is safe; the check command says why\n",
    }
  })
}

test "only a plan with an allowed cycle can be best" with scenarios {
  files: [(Str, [u8])] = [
    ("street", symmetric_street),
    ("a.json", symmetric_plan(60)),
    ("between.json", symmetric_plan(65)),
    ("b.json", symmetric_plan(80)),
    ("long.json", symmetric_plan(180, elm_offset: 0)),
  ]
  with_files(files, () => {
    expect run_command("compare street long.json b.json a.json") == CommandResult {
      stdout: """
        Main Street: bands weighted 50% outbound and 50% inbound
        Plan               Outbound  Inbound  Score  Worst v/c   Delay  Worst minor
        long.json (180 s)   125.0 s  115.0 s  66.6%       1.00  17.7 s      156.0 s  not an allowed cycle
        b.json (80 s)        45.0 s   30.0 s  46.8%       0.60  11.4 s       33.1 s  best
        a.json (60 s)        25.0 s   25.0 s  41.6%       0.80  13.6 s       20.4 s

        """,
    }

    expect run_command("compare street between.json long.json") == CommandResult {
      stdout: """
        Main Street: bands weighted 50% outbound and 50% inbound
        Plan                 Outbound  Inbound  Score  Worst v/c   Delay  Worst minor
        between.json (65 s)    30.0 s   30.0 s  46.1%       0.73  11.7 s       23.5 s  not an allowed cycle
        long.json (180 s)     125.0 s  115.0 s  66.6%       1.00  17.7 s      156.0 s  not an allowed cycle

        """,
    }
  })
}

test "a table has no figure for delays that nobody has" with scenarios {
  files: [(Str, [u8])] = [
    ("through", symmetric_street.replace("150", "0")),
    ("empty", symmetric_street.replace("150", "0").replace("600", "0")),
    ("saved", symmetric_plan(60)),
  ]
  with_files(files, () => {
    expect run_command("compare through saved").stdout.ends_with(" s            -  best\n")
    expect run_command("compare empty saved").stdout.ends_with("0.00      -            -  best\n")
  })
}
