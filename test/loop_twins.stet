// Checks that the state of a shell affects a loop only through its source and its body. Each loop
// has to do the same as its twin, a plain `for` that needs no pipe and reads no input.

import sh { Runnable, command, variable }
import ./support/shells { Shell }
import ./support/steps { echo_variable }

fn main() {
  for shell in shells.installed() {
    for around in surroundings(shell) {
      for source in sources() {
        for body in bodies() {
          does_as_a_plain_for(shell, around, source, body)
          does_as_a_plain_for(shell.with_e(), around, source, body)
        }
      }
    }
  }
}

// Each is a shell's text, with LOOP where the loop goes.
fn surroundings(shell: Shell) -> List<Text> {
  var texts: List<Text> = [
    "LOOP",
    "trap '' PIPE; LOOP",
    "trap 'echo caught' PIPE; LOOP",
    "exec <&-; LOOP",
    "exec <&- 2>&-; LOOP",
    `f() { LOOP; }; f <&-`,
    `exec <&-; echo rest | { LOOP; cat; }`,
  ]
  if shell.program == "bash" {
    texts.append([
      "set -o pipefail; LOOP",
      "set -o pipefail; trap '' PIPE; LOOP",
      "set -o pipefail; shopt -s lastpipe; exec <&-; LOOP",
      "set -o pipefail; shopt -s lastpipe; LOOP",
    ])
  }

  texts
}

// They print only numbers, so a `for` can split their output.
fn sources() -> List<sh.Script> {
  [
    command("seq", ["2"]).to_script(),
    // This is more than a pipe holds.
    command("seq", ["20000"]).to_script(),
    command("false").pipe(command("seq", ["2"])),
  ]
}

// None of them goes past the third line.
fn bodies() -> List<sh.Script> {
  is_third = command("test").arg(variable("x")).args(["=", "3"])
  endings = [
    command("break").to_script(),
    command("exit", ["0"]).to_script(),
    command("exit", ["3"]).to_script(),
    command("false").to_script(),
    command("false").pipe(command("cat")).and_then(command("break")),
    // This shows whether the body's programs ignore SIGPIPE.
    command("sh", ["-c", "kill -s PIPE $$; exit 4"]).to_script(),
  ]
  endings.map(ending => echo_variable("x").then(sh.if_then(is_third, ending)))
}

fn does_as_a_plain_for(shell: Shell, around: Str, source: sh.Script, body: sh.Script) {
  round = "\{ {body.line()}; } </dev/null; case $? in 0) ;; *) exit $? ;; esac"
  twin = "( lines=$( {source.line()} ) && for x in $lines; do {round}; done )"
  line = sh.for_each_line("x", source, body).line()
  shell.expect_same([around.replace("LOOP", line)], twin: around.replace("LOOP", twin))
}
