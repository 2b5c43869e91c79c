// Checks that a line stops a real shell under `set -e` just where its script does, and otherwise
// leaves the same status, in each of the forms that its literals and its length can give it.

import sh { Runnable, command }
import ./support/places { Place, put }
import ./support/shells { Shell }

fn main() {
  long = "a".repeat(5000)
  samples = in_every_place(in_every_place(steps_with("a\n")))
    + in_every_place(steps_with(long) + steps_with("{long}\n"))
  for shell in shells.installed() {
    for script in samples { line_does_as_script(shell.with_e(), script) }
    for script in in_every_place(steps_with("a\n")) { line_does_as_script(shell, script) }
  }
}

// A step that succeeds, and one that fails with a status of its own.
fn steps_with(text: Str) -> List<sh.Script> {
  [command("echo", [text]).to_script(), command("sh", ["-c", "exit 3", text]).to_script()]
}

fn in_every_place(scripts: [sh.Script]) -> List<sh.Script> {
  scripts.flat_map(script => Place.all.map(place => put(script, place)))
}

fn line_does_as_script(shell: Shell, script: sh.Script) {
  shell.expect_same([script.line()], twin: script.script())
}
