// Checks where real shells stop under `set -e`, when a script uses a command's output.

import sh { Runnable, command, output_of, sequence, variable }
import ./support/shells { Shell }

// A shell that stops runs no report, so this lists its folder as it ends.
const list_on_exit = "trap ls EXIT"

fn main() {
  for shell in shells.installed() {
    nothing_is_removed_if_the_link_is_missing(shell)
    the_shell_can_be_started_with_e(shell)
    a_failure_that_is_tested_stops_nothing(shell)
    a_group_stops_when_its_path_is_an_output(shell)
    a_failed_output_keeps_its_status_in_a_trap(shell)
  }
}

fn set_e() -> sh.Script { command("set", ["-e"]).to_script() }
fn echo(text: Str) -> sh.Script { command("echo", [text]).to_script() }

fn failed_output() -> sh.Script {
  command("echo").arg(output_of(command("exit", ["3"]))).to_script()
}

fn nothing_is_removed_if_the_link_is_missing(shell: Shell) {
  script = set_e()
    .then(sh.assign("d", output_of(command("readlink", ["current"]))))
    .then(command("echo", ["removing"]).arg(variable("d").plus("/cache")))
  shell.expect_run(script, "", status: 1)
  shell.expect_run(script, "removing rel 1/cache\n", setup: "ln -s 'rel 1' current")
}

fn the_shell_can_be_started_with_e(shell: Shell) {
  for first in [
    command("true").and_then(failed_output()),
    sh.if_then(command("true"), failed_output()),
    failed_output().redirect([sh.output_to("log")]),
  ] {
    script = first.then(echo("after"))
    shell.with_e().expect_run(script, "", list_on_exit, status: 3)
    shell.expect_run(script, "after\n", list_on_exit)

    // A new shell doesn't inherit it.
    shell.with_e().expect_run(script.in_shell(), "after\n", list_on_exit)
  }
}

fn a_failure_that_is_tested_stops_nothing(shell: Shell) {
  script = sequence([
    set_e(),
    failed_output().or_else(echo("or")),
    failed_output().and_then(echo("and")),
    failed_output().negated(),
    sh.if_else(failed_output(), echo("yes"), echo("no")),
    echo("end"),
  ])
  shell.expect_run(script, "or\nno\nend\n")
}

fn a_group_stops_when_its_path_is_an_output(shell: Shell) {
  group = echo("one").then(command("false")).then(echo("two"))
  script =
    sequence([set_e(), group.redirect([sh.output_to(output_of(echo("log")))]), echo("after")])
  shell.expect_run(script, "log: one\n", setup: `trap 'sed "s/^/log: /" log' EXIT`, status: 1)
}

fn a_failed_output_keeps_its_status_in_a_trap(shell: Shell) {
  trapped = command("trap").arg(failed_output().then(echo("after")).as_word()).arg("EXIT")
  shell.with_e().expect_run(trapped, "", status: 3)
}
