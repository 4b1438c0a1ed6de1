// What the delay command prints.

import server/scenarios { CommandResult, run_command }
import ../main { with_files }
import ./streets {
  canal_road, canal_road_plan, symmetric_plan, symmetric_street, turning_plan, turning_street,
  unsafe_turning_plan,
}

test "delay rates the street, each signal and each phase" with scenarios {
  with_files([("street.json", turning_street), ("a.json", turning_plan)], () => {
    expect run_command("delay street.json a.json") == CommandResult {
      stdout: """
        Main Street: cycle 80 s, delay 20.9 s a car, level C

        Oak: delay 20.5 s a car, level C
          Phase               Volume   v/c  On green  Delay  Level
          1 inbound left         120  0.54     12.5%   41.6      D
          2 outbound through    1200  0.79     42.5%   24.0      C
          4 side through         340  0.69     27.5%   33.5      C
          6 inbound through      800  0.38     71.8%    6.3      A

        Elm: delay 21.5 s a car, level C
          Phase               Volume   v/c  On green  Delay  Level
          2 outbound through     900  0.45     26.4%   17.9      B
          3 side left             60  0.45      7.5%   45.7      D
          4 side through         150  0.45     18.7%   33.1      C
          5 outbound left         90  0.50     10.0%   43.7      D
          6 inbound through      600  0.41     41.2%   17.4      B
          8 side through         200  0.36     31.2%   23.1      C

        """,
    }
  })
}

test "delay refuses what check does, in the same way" with scenarios {
  files: [(Str, [u8])] = [
    ("street.json", turning_street),
    ("a.json", turning_plan),
    ("bad.json", unsafe_turning_plan),
  ]
  with_files(files, () => {
    (inputs, exit_code) = each(
      ("street.json bad.json", 1),
      ("street.json street.json", 2),
      ("street.json none", 2),
      ("a.json a.json", 2),
    )
    refused = run_command("delay {inputs}")
    expect refused == run_command("check {inputs}")
    expect refused.exit_code == exit_code and refused.stdout == ""
    expect exit_code == 2 or refused.stderr.contains("Oak: phase 4 needs 26 s")
  })
}

test "a phase over capacity is level F, and one with no traffic isn't listed" with scenarios {
  with_files([("street", canal_road), ("saved", canal_road_plan)], () => {
    expect run_command("delay street saved") == CommandResult {
      stdout: """
        Canal Road: cycle 60 s, delay 25.7 s a car, level C

        Lock: delay 34.6 s a car, level C
          Phase               Volume   v/c  On green  Delay  Level
          2 outbound through    1000  1.02     55.0%   44.7      F
          4 side through         400  0.79     28.3%   31.3      C
          6 inbound through      300  0.31     73.7%    5.1      A

        School: delay 8 s a car, level A
          Phase               Volume   v/c  On green  Delay  Level
          2 outbound through     500  0.53     74.5%    7.0      A
          6 inbound through      350  0.37     53.3%    9.2      A

        Yard: no traffic

        """,
    }
  })
}

test "a street with no traffic has no delay" with scenarios {
  empty = symmetric_street.replace("150", "0").replace("600", "0")
  with_files([("street", empty), ("saved", symmetric_plan(60))], () => {
    expect run_command("delay street saved") == CommandResult {
      stdout: "Main Street: cycle 60 s, no traffic\n\nOak: no traffic\n\nElm: no traffic\n",
    }
  })
}
