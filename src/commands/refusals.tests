// What's refused: a bad file or option, a street that no cycle fits, and an unsafe plan.

import server/scenarios { CommandResult, read_file, run_command }
import ../main { with_files }
import ./streets {
  simple_plan, simple_street, street_that_no_cycle_fits, street_with_short_greens, symmetric_plan,
  symmetric_street, unsafe_simple_plan,
}

test "bad input exits with 2" with scenarios {
  with_files([("street", simple_street), ("saved", simple_plan), ("bad", "\{")], () => {
    expect run_command("plan none")
      == CommandResult { exit_code: 2, stderr: "greenwave: none: no such file or folder\n" }
    expect run_command("plan bad")
      == CommandResult { exit_code: 2, stderr: "greenwave: bad: must be JSON, but ends too soon\n" }
    expect run_command("check street bad").exit_code == 2
    expect run_command("compare street saved none")
      == CommandResult { exit_code: 2, stderr: "greenwave: none: no such file or folder\n" }
    expect run_command("plan street --cycle 0").exit_code == 2
    expect run_command("compare street").exit_code == 2
    expect run_command("plan street --outbound-weight 101").exit_code == 2
  })
}

test "a plan that lists the signals in another order is refused" with scenarios {
  swapped = `
    {"cycle": 70, "signals": [
      {"name": "Elm", "offset": 1, "splits": {"2": 25, "4": 45, "6": 25, "8": 45}},
      {"name": "Oak", "offset": 0, "splits": {"2": 25, "4": 45, "6": 25, "8": 45}}]}
    `
  with_files([("street", street_with_short_greens), ("saved", swapped)], () => {
    expect run_command("check street saved") == CommandResult {
      exit_code: 2,
      stderr: "greenwave: saved: its signals must be the street's, in order: Oak, Elm\n",
    }
  })
}

fn expect_every_command_refuses(source: Str, reason: Str) {
  with_files([("spoiled", source), ("saved", symmetric_plan(60))], () => {
    for command in [
      "plan spoiled --save new --svg new.svg",
      "cycles spoiled",
      "check spoiled saved --svg new.svg",
      "compare spoiled saved",
      "delay spoiled saved",
    ] {
      expect run_command(command)
        == CommandResult { exit_code: 2, stderr: "greenwave: spoiled: {reason}\n" }
      expect read_file("new") is none and read_file("new.svg") is none
    }
  })
}

test "a null crossing is refused" with scenarios {
  expect_every_command_refuses(
    symmetric_street.replace(`{"walk": 7, "clearance": 18}`, "null"),
    "Oak: phase 4 has a null crossing: give its times, or leave it out if nobody crosses",
  )
}

test "a crossing with no walk or no clearance is refused" with scenarios {
  (field, given) = each(("walk", 7), ("clearance", 18))
  expect_every_command_refuses(
    symmetric_street.replace("\"{field}\": {given}", "\"{field}\": 0"),
    "Oak: phase 4 has a crossing, so it needs a {field} above 0",
  )
}

test "a count of 0 doesn't let a drivers' phase go without a yellow" with scenarios {
  (phase, volume, crossing) =
    each((6, 600, `, "crossing": {"walk": 7, "clearance": 10}`), (8, 150, ""))
  expect_every_command_refuses(
    symmetric_street.replace("{volume}, \"yellow\": 4}", "0, \"yellow\": 0{crossing}}"),
    "Elm: phase {phase} isn't for pedestrians only, so it needs a yellow",
  )
}

test "if no cycle fits, the signal responsible is named" with scenarios {
  with_files([("street", simple_street)], () => {
    expect run_command("plan street --cycle 65").exit_code == 0
    expect run_command("plan street --cycle 64") == CommandResult {
      exit_code: 1,
      stderr: """
        greenwave: no allowed cycle fits: the longest is 64 s
        Elm needs at least 65 s:
          phase 2 needs 35 s (minimum green 30 s + yellow 4 s + all-red 1 s)
          phase 8 needs 30 s (walk 7 s + pedestrian clearance 18 s + yellow 4 s + all-red 1 s)

        """,
    }
  })
}

test "if no cycle fits two signals, both are named" with scenarios {
  with_files([("street", street_with_short_greens)], () => {
    refused = run_command("plan street --cycle 54")
    expect refused.exit_code == 1 and refused.stdout == ""
    expect refused.stderr.lines().filter(line => line.contains("at least"))
      == ["Oak needs at least 55 s:", "Elm needs at least 55 s:"]
  })
}

test "cycles refuses a street that no cycle fits, just as plan does" with scenarios {
  with_files([("street", street_that_no_cycle_fits)], () => {
    expect run_command("cycles street") == run_command("plan street")
    expect run_command("cycles street").exit_code == 1
  })
}

test "check lists all that's wrong with an unsafe plan" with scenarios {
  with_files([("street", simple_street), ("unsafe", unsafe_simple_plan)], () => {
    expect run_command("check street unsafe") == CommandResult {
      exit_code: 1,
      stderr: """
        greenwave: unsafe isn't safe:
        Elm: ring 1 reaches the barrier after 40 s, but ring 2 after 41 s
        Elm: ring 2 takes 69 s, but the cycle is 70 s
        Elm: phase 5 isn't permitted to lag
        Elm: phase 8 needs 30 s (walk 7 s + pedestrian clearance 18 s + yellow 4 s + all-red 1 s), but has 28 s

        """,
    }
  })
}
