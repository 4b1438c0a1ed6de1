// What --save and --svg write, and that a command that fails leaves every file as it was.

import file_trees
import server/scenarios { CommandResult, check_all_or_nothing, read_file, run_command }
import ../main { with_files }
import ./streets { simple_plan, simple_street, street_that_no_cycle_fits, unsafe_simple_plan }

const old_picture = "<svg/>"

// This leaves out what the fake disk keeps of a replaced file, under a key that can't be a name,
// and the empty hidden file that std leaves if the disk fails just as it starts a draft.
fn all_files() -> Map<Text, List<u8>> {
  var found = scenarios.main_host().edit_disk(disk => copy disk.files)
  found.retain((name, _) => not name.starts_with("\0"))
  found.retain((name, contents) => not (file_trees.is_unfinished(name) and contents.is_empty()))
  found
}

test "plan and check draw the same picture" with scenarios {
  with_files([("street", simple_street)], () => {
    expect run_command("plan street --save best --svg a.svg").exit_code == 0
    expect run_command("check street best --svg b.svg").exit_code == 0
    expect read_file("a.svg") is some(picture) and picture.starts_with("<svg")
    expect read_file("a.svg") == read_file("b.svg")
  })
}

test "a file is replaced only by a command that asks for that and isn't refused" with scenarios {
  files: [(Str, [u8])] = [
    ("street", simple_street),
    ("tight", street_that_no_cycle_fits),
    ("bad", "\{"),
    ("saved", simple_plan),
    ("unsafe", unsafe_simple_plan),
    ("old.svg", old_picture),
  ]
  with_files(files, () => {
    // Each row is a command, the files that it reads, and its exit code if no names clash.
    (command, inputs, exit_code) = each(
      ("plan street", "street", 0),
      ("plan tight", "tight", 1),
      ("plan bad", "bad", 2),
      ("check street saved", "street saved", 0),
      ("check street unsafe", "street unsafe", 1),
    )
    save = if command.starts_with("plan") { each("", "street", "saved", "new") } else { "" }
    svg = each("", "street", "saved", "old.svg", "new")
    var line = "{command}"
    if save != "" { line.add(" --save {save}") }
    if svg != "" { line.add(" --svg ./{svg}") }

    names = ["street", "tight", "bad", "saved", "unsafe", "old.svg", "new"]
    before = names.map(name => read_file(name))
    clashes = inputs.words().any(name => name == save or name == svg) or (save == svg and svg != "")
    expected = if exit_code == 0 and clashes { 2 } else { exit_code }
    expect run_command(line).exit_code == expected
    for at, name in names {
      expect (read_file(name) != before[at]) == (expected == 0 and (name == save or name == svg))
    }
  })
}

test "a file that a command reads, or names twice, is refused as an output" with scenarios {
  with_files([("street", simple_street), ("saved", simple_plan)], () => {
    // Each row is a command, and the name that it's refused for.
    (line, name) = each(
      ("plan street --save ./street", "./street"),
      ("check street saved --svg street", "street"),
      ("check street saved --svg saved", "saved"),
      ("plan street --save saved --svg saved", "saved"),
      ("plan street --save new --svg new", "new"),
      ("plan street --save new --svg ./new", "./new"),
    )
    before = all_files()
    expect run_command(line) == CommandResult {
      exit_code: 2,
      stderr: "greenwave: {name}: this is already used for something else, so it wasn't overwritten\n",
    }

    expect all_files() == before
    expect run_command("check street new")
      == CommandResult { exit_code: 2, stderr: "greenwave: new: no such file or folder\n" }
  })
}

test "a saved plan stays if a file can't be written" with scenarios {
  with_files([("street", simple_street), ("saved", simple_plan)], () => {
    options = each("--save missing/x", "--save saved --svg missing/x")
    (before, checked) = (all_files(), run_command("check street saved"))
    expect run_command("plan street {options}") == CommandResult {
      exit_code: 3,
      stderr: "greenwave: missing/x: can't write it: no such file or folder\n",
    }

    expect all_files() == before and run_command("check street saved") == checked
  })
}

test "whatever fails, a saved plan is the old one or the new one" with scenarios {
  with_files(
    [("street", simple_street), ("saved", simple_plan)],
    () => check_all_or_nothing("plan street --save saved"),
  )
}

test "whichever call to the disk fails, a command writes all of its files or none" with scenarios {
  with_files([("street", simple_street), ("saved", simple_plan), ("old.svg", old_picture)], () => {
    line = each(
      "plan street --save saved --svg old.svg",
      "plan street --save new --svg old.svg",
      "plan street --save saved --svg new",
      "plan street --save new",
      "check street saved --svg old.svg",
    )
    before = all_files()
    expect run_command(line).exit_code == 0
    written = all_files()
    for calls in 0..1000 {
      scenarios.main_host().edit_disk(disk => {
        disk.files = before
        disk.failing_calls = [calls]
      })

      expected = if run_command(line).exit_code == 0 { written } else { before }
      expect all_files() == expected
      if scenarios.main_host().edit_disk(disk => disk.failing_calls != []) { return }
    }

    panic("no command makes so many calls")
  })
}

test "a run that fails doesn't undo one that saves the same file meanwhile" with scenarios {
  with_files([("street", simple_street)], () => {
    failing = each("--svg missing/x.svg", "--svg ./new")
    scenarios.check_concurrent(
      "plan street --save new",
      "plan street --cycle 70 --save new {failing}",
    )
  })
}
