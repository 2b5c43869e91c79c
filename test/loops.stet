// Checks what real shells do with a command's output, when it's used a line at a time.

import sh { Runnable, command, for_each_line, variable }
import ./support/samples { awkward_texts, show, shown }
import ./support/shells { Shell }
import ./support/steps { echo_variable }

fn main() {
  for shell in shells.installed() {
    the_body_gets_each_line_and_no_input(shell)
    any_line_arrives_unchanged(shell)
    the_first_failure_ends_the_loop(shell)
    only_the_body_decides_whether_to_go_on(shell)
    the_source_ends_before_the_body_begins(shell)
    changes_last_until_the_loop_ends(shell)
    the_body_keeps_my_locale_and_separators(shell)
    any_name_can_be_the_variable(shell)
    a_loop_is_a_command_like_any_other(shell)
    a_large_output_is_read_to_its_end(shell)
    a_large_output_can_be_left_unread(shell)
    only_the_source_needs_the_input(shell)
  }
}

fn print_lines(lines: [Text]) -> sh.Command { command("printf", [`%s\n`]).args(lines) }

fn the_body_gets_each_line_and_no_input(shell: Shell) {
  body = command("cat").then(command("printf", ["[%s]"]).arg(variable("h")))
  setup = `printf 'web 1\n\n a\\b * \nlast' >hosts; echo stolen >in; exec <in`
  expected = `[web 1][ a\b * ][last]`
  shell.expect_run(for_each_line("h", command("cat", ["hosts"]), body), expected, setup)

  fed = for_each_line("h", command("cat"), body).redirect([sh.input_from("hosts")])
  shell.expect_run(fed, expected, setup)

  own_input = body.redirect([sh.input_from("in")])
  script = for_each_line("h", print_lines(["1", "2"]), own_input)
  shell.expect_run(script, "stolen\n[1]stolen\n[2]", setup)
}

fn any_line_arrives_unchanged(shell: Shell) {
  texts = awkward_texts()
  lines =
    texts.join("\n").split_text("\n").filter(line => not line.is_empty()).map(line => "{line}")
  shell.expect_run(
    for_each_line("x", print_lines(texts), show([]).arg(variable("x"))),
    shown(lines),
  )

  // The first line ends with a byte that begins a character in UTF-8.
  latin1 = command("printf", [`caf\351\nb\n`])
  count = command("printf", ["%s"]).arg(variable("x")).pipe(command("wc", ["-c"]))
  shell.expect_run(for_each_line("x", latin1, count), "4\n1\n", setup: "LC_ALL=C.UTF-8")
}

fn the_first_failure_ends_the_loop(shell: Shell) {
  body = echo_variable("x").then(command("test").arg(variable("x")).args(["!=", "b"]))
  failing = print_lines(["a"]).then(command("exit", ["3"]))
  for (source, printed, status) in [
    (print_lines(["a", "b", "c"]).to_script(), "a\nb\n", 1),
    (failing, "", 3),
    (command("true").to_script(), "", 0),
  ] {
    shell.expect_run(
      for_each_line("x", source, copy body),
      "{printed}old\n",
      "x=old",
      "echo $x",
      status,
    )
  }

  stop = echo_variable("x").then(command("exit").arg(variable("x")).in_subshell())
  script = for_each_line("x", print_lines(["0", "7", "8"]), stop)
  shell.expect_run(script, "0\n7\n", status: 7)

  trapped = command("trap").arg(script.or_else(command("echo", ["failed"])).as_word()).arg("EXIT")
  shell.expect_run(trapped, "0\n7\nfailed\n")

  leaving = for_each_line("x", print_lines(["5", "6"]), command("exit").arg(variable("x")))
  shell.expect_run(leaving, "on\n", report: "echo on", status: 5)
}

fn only_the_body_decides_whether_to_go_on(shell: Shell) {
  lines = print_lines(["a", "b", "c"])
  shell.expect_run(
    command("false").then(for_each_line("x", lines, echo_variable("x"))),
    "a\nb\nc\n",
  )

  is_wanted = command("test").arg(variable("x")).args(["!=", "b"])
  for (word, printed) in [("continue", "a\nc\n"), ("break", "a\n")] {
    script = for_each_line(
      "x",
      copy lines,
      (copy is_wanted).or_else(command(word)).then(echo_variable("x")),
    )
    shell.expect_run(script, printed)
    shell.with_e().expect_run(script, printed)
  }
}

fn the_source_ends_before_the_body_begins(shell: Shell) {
  source = sh.sequence([print_lines(["a"]), command("sleep", ["0.1"]), command("touch", ["end"])])
  shell.expect_run(for_each_line("x", source, command("ls")), "end\n")
}

fn changes_last_until_the_loop_ends(shell: Shell) {
  body = command("cd")
    .arg(variable("x"))
    .then(sh.assign("n", variable("n").plus(variable("x"))))
    .then(echo_variable("n"))
  script = for_each_line("x", echo_variable("x").then(print_lines(["b"])), body)
  shell.expect_run(script, "0a\n0ab\n0 a\na\n", "mkdir -p a/b; n=0 x=a", report: "echo $n $x; ls")
}

fn the_body_keeps_my_locale_and_separators(shell: Shell) {
  body = command("printenv", ["LC_ALL"]).then(echo_variable("IFS"))
  script = for_each_line("x", command("seq", ["1"]), body)
  shell.expect_run(script, "C.UTF-8\n:\n", setup: "export LC_ALL=C.UTF-8; IFS=:")
}

fn any_name_can_be_the_variable(shell: Shell) {
  for name in ["IFS", "PATH", "REPLY", "done", "_output_1"] {
    script = for_each_line(name, print_lines([" a b ", "b a"]), show([]).arg(variable(name)))
    shell.expect_run(script, shown([" a b ", "b a"]))
  }

  // bash sets _ after every command, but the rounds still have to run.
  shell.expect_run(for_each_line("_", print_lines(["a", "b"]), print_lines(["."])), ".\n.\n")
}

fn a_loop_is_a_command_like_any_other(shell: Shell) {
  pair = command("echo").arg(variable("x").plus(sh.output_of(echo_variable("y"))))
  pairs = for_each_line("x", command("cat"), for_each_line("y", print_lines(["1", "2"]), pair))
  piped = print_lines(["a", "b"]).pipe(pairs)
  expected = "a1\na2\nb1\nb2\n"
  shell.expect_run(piped.pipe(command("cat")), expected)
  shell.expect_run(
    piped.redirect([sh.output_to("log")]),
    ".\n{expected}",
    report: "echo .; cat log",
  )
  shell.expect_run(for_each_line("x", piped, echo_variable("x")), expected)
  shell.expect_run(command("echo").arg(sh.output_of(piped)), expected)
  shell.expect_run(piped.in_shell().in_shell().in_shell().in_shell().negated(), expected, status: 1)
}

// This is more than a pipe holds, or than a program can be given as an argument.
fn a_large_output_is_read_to_its_end(shell: Shell) {
  numbers = command("seq", ["30000"])
  last = for_each_line("x", numbers, echo_variable("x")).pipe(command("tail", ["-n", "1"]))
  shell.expect_run(last, "30000\n")
  shell.expect_run(
    for_each_line("x", numbers, echo_variable("x").then(command("false"))),
    "1\n",
    status: 1,
  )
}

fn a_large_output_can_be_left_unread(shell: Shell) {
  numbers = command("seq", ["20000"])
  shell.expect_run(for_each_line("x", numbers, command("break")), "", setup: "trap '' PIPE")

  if shell.program != "bash" { return }
  for (body, printed, status) in [
    (command("break").to_script(), "after\n", 0),
    (command("exit", ["0"]).to_script(), "after\n", 0),
    (command("exit", ["3"]).to_script(), "", 3),
    (command("false").pipe(command("cat")), "", 1),
  ] {
    script = for_each_line("x", copy numbers, body).then(command("echo", ["after"]))
    shell.expect_run(script, printed, setup: "set -eo pipefail", status: status)
  }
}

fn only_the_source_needs_the_input(shell: Shell) {
  count = for_each_line("x", command("seq", ["3"]), echo_variable("x"))
  shell.expect_run(count, "1\n2\n3\n", setup: "exec <&-")
  for text in [count.line(), count.script()] {
    shell.expect_output("count() \{\n{text}\n}; count <&-", ".", "1\n2\n3\n")
  }

  setup = `printf 'a\nb\n' >in; exec <in`
  shell.expect_run(for_each_line("x", command("cat"), echo_variable("x")), "a\nb\n", setup)
}
