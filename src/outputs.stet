// Writes the files that --save and --svg name, so that a command that fails changes none of them.

part of main

import file_changes
import file_details

data Output { file: cli.File, text: Text }

fn cannot_write(file: cli.File, e: io.Error) -> Failure {
  Failure { trouble: :lost_output, message: "{file.text()}: can't write it: {e.reason}" }
}

fn refuse_if_in_use(file: cli.File, in_use: [cli.File]) {
  for other in in_use {
    is_same = io.is_same_file(file.path(), other.path()) catch e { fail cannot_write(file, e) }
    if is_same {
      fail bad_file(file, "this is already used for something else, so it wasn't overwritten")
    }
  }
}

// Writes all of a command's files, or none. That's refused if any is an input, or is named twice.
fn write(outputs: [Output], inputs: [cli.File]) {
  files = outputs.map(output => output.file)
  for at, file in files { refuse_if_in_use(file, inputs + files[..at]) }

  // Streams go first, since a closed one can end the program, and that would leave a draft behind.
  var saves = List<Output>()
  for output in outputs {
    if is_ordinary(output.file) {
      saves.push(output)
      continue
    }

    // What's sent can't be recalled, so nothing is sent after a file that can't be written.
    for earlier in saves { rehearse(earlier) }
    io.save_or_print(output.file.path(), add => add(output.text)) catch e {
      fail cannot_write(output.file, e)
    }
  }

  var replacements = List<Replacement>()
  save_together(saves, edit replacements) catch failure {
    var message = copy failure.message
    for replacement in replacements {
      replacement.undo() catch e {
        name = replacement.output.file.text()
        message.add("\n{name}: it may have changed, and can't be put back: {e.reason}")
      }
    }

    fail Failure { ..failure, message }
  }
}

// Returns whether the name is free or a plain file's, after following any link that a save would.
// That leaves out a link to a standard stream, even if the stream has been sent to a file.
fn is_ordinary(file: cli.File) -> Bool {
  // A descriptor is never one, even if it isn't open, or isn't a link on this system.
  if file.text().starts_with("/dev/fd/") { return false }
  target = io.stat_no_follow(file_details.resolve_link(file.path())) catch e {
    if e.reason is :denied | :not_folder { return false }
    fail cannot_write(file, e)
  }

  target?.kind is none | some(:file)
}

// Writes a whole draft of the file, which takes the file's place unless `then` fails.
fn save_after<E>(output: Output, then: fn() fails E | Failure) {
  file_changes.save_by_writer(output.file.path(), draft => {
    draft.add(output.text)
    draft.sync()
    then()
  }) catch io.Error(e) {
    fail cannot_write(output.file, e)
  }
}

data Rehearsed {}

fn rehearse(output: Output) {
  save_after(output, () => fail Rehearsed {}) catch Rehearsed(_) {}
}

// Each draft waits while the files after it are saved, so no file is replaced until all are ready.
fn save_together(outputs: [Output], edit replacements: List<Replacement>) fails Failure {
  output = outputs.first() else return
  save_after(output, () => {
    save_together(outputs[1..], edit replacements)

    // Two names for a new file can only be told to be the same once it exists.
    for later in outputs[1..] { refuse_if_in_use(later.file, [output.file]) }
    replacements.push(Replacement { output, original: open_original(output.file) })
  })
}

// A file that's open can still be read after another has taken its name.
type Original = open(io.File) | missing | unreadable(io.Error)

// A draft that has taken a file's place, or is about to.
data Replacement { output: Output, original: Original }

fn open_original(file: cli.File) -> Original {
  Original.open(io.open(file.path())) catch e {
    match e.reason {
      :missing => :missing
      :denied => :unreadable(e)
      else => fail cannot_write(file, e)
    }
  }
}

// Puts a file back as it was, unless it wasn't replaced after all, or someone has changed it since.
fn Replacement.undo(self) {
  path = @output.file.path()
  if file_changes.snapshot(path).bytes != @output.text.bytes { return }
  match @original {
    :open(file) => if io.stat(path) != file.stat() { io.save(path, file.read_all()) }
    :missing => io.remove(file_details.resolve_link(path))
    :unreadable(e) => fail e
  }
}
