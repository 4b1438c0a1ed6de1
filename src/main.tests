// The tests that run whole commands are in commands/, with a file for each group of rules.

import server/scenarios

// Runs `scene` on a simulated machine that has the real main, and just these files.
pub fn with_files(files: [(Str, [u8])], scene: fn()) {
  scenarios.run(main, autostart: false, files: files, scene)
}
