// That README.md's examples run as shown.

import server/scenarios { run_command }
import ../main { with_files }

const readme: [u8] = embed "../../README.md"
const main_street: [u8] = embed "../../examples/main-street.json"

test "README.md shows the example street, and just what plan prints for it" with scenarios {
  with_files([("street", main_street)], () => {
    expect readme.contains(concat(["```json\n", main_street, "```\n"]))
    expect readme.contains("```text\n{run_command("plan street").stdout}```\n")
  })
}

test "every command that README.md shows succeeds, in order" with scenarios {
  with_files([("examples/main-street.json", main_street), ("tmp/greenwave", "")], () => {
    lines = (readme.utf8() else panic("it's text")).lines()
    commands = lines
      .filter_map(line => line.strip_prefix("greenwave "))
      .filter(line => line.contains("examples/"))
    expect commands.size == 6
    for command in commands { expect run_command(command).exit_code == 0 }
  })
}
