// Checks where real shells stop under `set -e`, when a script has an output, a loop or a literal
// that ends with a line break.

import sh { Runnable, command, output_of, sequence, variable }
import ./support/shells { Shell }
import ./support/steps { echo, echo_variable, failed_output }

// A shell that stops runs no report, so this lists its folder as it ends.
const list_on_exit = "trap ls EXIT"

fn main() {
  for shell in shells.installed() {
    nothing_is_removed_if_the_link_is_missing(shell)
    the_shell_can_be_started_with_e(shell)
    a_failure_that_is_tested_stops_nothing(shell)
    a_group_stops_when_its_path_is_an_output(shell)
    a_failed_output_keeps_its_status_in_a_trap(shell)
    a_failed_step_ends_the_loop_and_the_shell(shell)
    a_failed_output_ends_the_loop(shell)
    a_loop_that_is_tested_ignores_set_e(shell)
    a_final_line_break_stops_nothing(shell)
    a_line_that_is_given_up_still_fails(shell)
  }
}

fn set_e() -> sh.Script { command("set", ["-e"]).to_script() }
fn echo_failed_output() -> sh.Command { echo(failed_output()) }

fn nothing_is_removed_if_the_link_is_missing(shell: Shell) {
  script = set_e()
    .then(sh.assign("d", output_of(command("readlink", ["current"]))))
    .then(command("echo", ["removing"]).arg(variable("d").plus("/cache")))
  shell.expect_run(script, "", status: 1)
  shell.expect_run(script, "removing rel 1/cache\n", setup: "ln -s 'rel 1' current")
}

fn the_shell_can_be_started_with_e(shell: Shell) {
  for first in [
    command("true").and_then(echo_failed_output()),
    sh.if_then(command("true"), echo_failed_output()),
    echo_failed_output().redirect([sh.output_to("log")]),
  ] {
    script = first.then(echo("after"))
    shell.with_e().expect_run(script, "", list_on_exit, status: 3)
    shell.expect_run(script, "after\n", list_on_exit)

    // A new shell doesn't inherit it.
    shell.with_e().expect_run(script.in_shell(), "after\n", list_on_exit)
  }
}

fn a_failure_that_is_tested_stops_nothing(shell: Shell) {
  script = sequence([
    set_e(),
    echo_failed_output().or_else(echo("or")),
    echo_failed_output().and_then(echo("and")),
    echo_failed_output().negated(),
    sh.if_else(echo_failed_output(), echo("yes"), echo("no")),
    echo("end").to_script(),
  ])
  shell.expect_run(script, "or\nno\nend\n")
}

fn a_group_stops_when_its_path_is_an_output(shell: Shell) {
  group = echo("one").then(command("false")).then(echo("two"))
  script = set_e().then(group.redirect([sh.output_to(output_of(echo("log")))])).then(echo("after"))
  shell.expect_run(script, "log: one\n", setup: `trap 'sed "s/^/log: /" log' EXIT`, status: 1)
}

fn a_failed_output_keeps_its_status_in_a_trap(shell: Shell) {
  trapped = command("trap").arg(echo_failed_output().then(echo("after")).as_word()).arg("EXIT")
  shell.with_e().expect_run(trapped, "", status: 3)
}

fn for_each_of(lines: [Text], body: any Runnable) -> sh.Script {
  sh.for_each_line("d", command("printf", [`%s\n`] + lines), body)
}

fn is_folder() -> sh.Command { command("test", ["-d"]).arg(variable("d")) }

fn a_failed_step_ends_the_loop_and_the_shell(shell: Shell) {
  body = is_folder().then(command("echo", ["cleaning"]).arg(variable("d")))
  steps = for_each_of(["a", "b", "c"], body).then(echo("done"))
  script = set_e().then(steps)
  shell.expect_run(script, "cleaning a\n", setup: "mkdir a c", status: 1)
  shell.expect_run(script, "cleaning a\ncleaning b\ncleaning c\ndone\n", setup: "mkdir a b c")
  shell.with_e().expect_run(steps, "cleaning a\n", setup: "mkdir a c", status: 1)
}

fn a_failed_output_ends_the_loop(shell: Shell) {
  body = echo_variable("d").then(echo_failed_output()).then(echo("rest"))
  steps = for_each_of(["a", "b"], body).then(echo("after"))
  shell.expect_run(set_e().then(steps), "a\n", status: 3)
  shell.expect_run(steps, "a\nrest\nb\nrest\nafter\n")
}

fn a_loop_that_is_tested_ignores_set_e(shell: Shell) {
  for (body, printed) in [
    (is_folder().to_script(), "failed\nafter\n"),
    (is_folder().then(echo_variable("d")), "a\nb\nc\nafter\n"),
  ] {
    tested = for_each_of(["a", "b", "c"], body).or_else(echo("failed"))
    shell.expect_run(set_e().then(tested).then(echo("after")), printed, setup: "mkdir a c")
  }
}

fn a_final_line_break_stops_nothing(shell: Shell) {
  print = command("printf", ["locked\n"]).to_script()
  report = `echo "after $status"; exit`
  shell.expect_run(command("test", ["-f", "lock"]).and_then(print), "after 1\n", "set -e", report)
  shell.expect_run(print.negated(), "locked\nafter 1\n", "set -e", report)

  steps = print.then(command("false")).then(echo("rest"))
  shell.expect_run(steps, "locked\n", "set -e", report, status: 1)
  shell.expect_run(steps.then(print.negated()), "locked\n", "set -e", report, status: 1)
}

// dash exits here, but bash only gives up the eval, before that has saved a status.
fn a_line_that_is_given_up_still_fails(shell: Shell) {
  line = sh.assign("fixed", "a\n").and_then(echo("rest")).line()
  outcome = shell.run(["-c", "readonly fixed; _output_1=0\n{line}"], ".")
  if outcome.status == 0 or not outcome.output.is_empty() { panic("{shell} gave {outcome}") }
}
