// Checks what real shells do with a command's output, when it's used as a word.

import sh { Runnable, command, output_of }
import ./support/fake_ssh
import ./support/samples { awkward_texts, show, shown }
import ./support/shells { Shell }
import ./support/steps { echo }

fn main() {
  for shell in shells.installed() {
    output_is_one_word_of_data(shell)
    any_output_arrives_unchanged(shell)
    nothing_is_removed_if_the_link_is_missing(shell)
    the_first_failure_stops_the_rest(shell)
    a_cd_or_an_assignment_lasts(shell)
    output_is_taken_in_its_own_layer(shell)
    output_can_go_wherever_a_variable_can(shell)
    a_source_does_not_see_the_env_of_its_command(shell)
    only_a_pipe_or_a_group_is_shared(shell)
    a_sequence_of_one_step_is_a_group(shell)
    helpers_leave_my_variables_alone(shell)
  }
}

fn cat(path: any sh.Argument) -> sh.Command { command("cat").arg(path) }
fn bracketed(word: sh.Word) -> sh.Command { command("printf", ["[%s]"]).arg(word) }

fn output_is_one_word_of_data(shell: Shell) {
  script = bracketed(output_of(cat("f")))
  setup = `printf 'a  b *\n$(touch x)\n\n' >f`
  shell.expect_run(script, "[a  b *\n$(touch x)]f\n", setup, report: "ls")
  shell.expect_run(script, "[]", setup: ": >f")
  if not script.line().contains(" cat f ") { panic("harmless words were quoted") }
}

fn any_output_arrives_unchanged(shell: Shell) {
  texts = awkward_texts()
  for batch in texts.chunks(500) {
    script = show([]).args(batch.map(text => output_of(command("printf", ["%s", text]))))
    expected = shown(batch.map(text => text.trim_end_chars("\n")))
    shell.expect_run(script, expected + "a\n", setup: "touch a", report: "ls")
  }
}

fn nothing_is_removed_if_the_link_is_missing(shell: Shell) {
  cache = output_of(command("readlink", ["current"])).plus("/cache")
  script = command("rm", ["-rv", "--"]).arg(cache).redirect([sh.output_to("log")])
  setup = `rm() { echo started >&2; printf '[%s]' "$@"; }; echo old >log; exec 2>&1`
  linked = "{setup}; ln -s 'rel 1' current"
  shell.expect_run(script, "started\n[-rv][--][rel 1/cache]", linked, report: "cat log")
  shell.expect_run(script, "old\n", setup, report: "cat log", status: 1)
}

fn the_first_failure_stops_the_rest(shell: Shell) {
  sources = [command("touch", ["a"]), command("exit", ["3"]), command("touch", ["c"])]
  script = command("echo").args(sources.map(source => output_of(source)))
  shell.expect_run(script, "a\n", report: "ls", status: 3)
  shell.expect_run(script.negated(), "a\n", report: "ls")
  shell.expect_run(command("false").and_then(script), "", report: "ls", status: 1)
  shell.expect_run(command("true").or_else(script), "", report: "ls")
  shell.expect_run(sh.if_else(script, echo("yes"), echo("no")), "no\n")
}

fn a_cd_or_an_assignment_lasts(shell: Shell) {
  n = sh.variable("n")
  script = command("cd")
    .arg(output_of(echo("sub")))
    .then(sh.assign("n", "old"))
    .then(sh.assign("n", output_of(echo("new").then(command("false")))))
    .then(echo(n))
    .then(command("pwd").pipe(command("sed", ["s|.*/|/|"])))
  shell.expect_run(script, "old\n/sub\n", setup: "mkdir sub")

  inner = sh.assign("n", "inner").then(command("cd", ["sub"])).then(echo(n))
  shell.expect_run(sh.assign("m", output_of(inner)), "inner,\nsub\n", "mkdir sub", "echo $m,$n; ls")
}

fn output_is_taken_in_its_own_layer(shell: Shell) {
  script =
    bracketed(output_of(cat(output_of(cat("which"))))).in_shell().over_ssh(output_of(cat("host")))

  // A folder stands in for the server, whose errors are discarded.
  setup = fake_ssh.as_function(on_arrival: `cd "$host" && exec 2>/dev/null`) + `
    echo web1 >host
    mkdir web1
    echo '$HOME' >"web1/it's )"'!'
    `
  shell.expect_run(script, "[$HOME]", setup + "\n" + `echo "it's )"'!' >web1/which`)
  shell.expect_run(script, "", setup, status: 1)
}

fn output_can_go_wherever_a_variable_can(shell: Shell) {
  text = output_of(echo("* b"))
  script = sh.sequence([
    command(output_of(echo("printenv")), ["v"]).env("v", text).redirect([sh.output_to(text)]),
    echo("more").redirect([sh.append_to(text)]),
    command("cat").redirect([sh.input_from(text)]),
    bracketed(text.plus(sh.any_text())).to_script(),
    bracketed(sh.positional(1)).in_shell(arguments: [text]),
  ])
  shell.expect_run(script, "* b\nmore\n[* b][* b2][* b]", setup: "touch 'a b' '* b2'")

  // A program's name isn't shell text either.
  program = command(output_of(echo("echo a; n=1"))).redirect([sh.errors_to("/dev/null")])
  shell.expect_run(program, "", status: 127)
}

fn a_source_does_not_see_the_env_of_its_command(shell: Shell) {
  script = echo(output_of(command("printenv", ["V"]))).env("V", "inner")
  shell.expect_run(script, "outer\n", setup: "export V=outer")
}

fn only_a_pipe_or_a_group_is_shared(shell: Shell) {
  setup = "echo outer >a; echo inner >b; exec <a"
  (script, from_b) = (bracketed(output_of(command("cat"))), [sh.input_from("b")])
  shell.expect_run(script.redirect(from_b), "[outer]", setup)
  shell.expect_run(script.redirect(from_b).redirect(from_b), "[outer]", setup)
  shell.expect_run(cat("b").pipe(script), "[inner]", setup)
  shell.expect_run(script.and_then(command("true")).redirect(from_b), "[inner]", setup)
  shell.expect_run(script.in_subshell().redirect(from_b), "[inner]", setup)

  // The group doesn't start, and no file of its own is opened.
  group = command("touch", ["c"]).in_subshell()
  failing = [sh.output_to(output_of(command("exit", ["4"])))]
  logged = group.redirect(failing).redirect([sh.output_to("log")])
  shell.expect_run(logged, "", report: "ls", status: 4)
}

fn a_sequence_of_one_step_is_a_group(shell: Shell) {
  setup = "echo file >f; echo terminal >in; exec <in"
  (step, from_f) = (echo(output_of(command("cat"))), [sh.input_from("f")])
  shell.expect_run(sh.sequence([copy step]).redirect(from_f), "file\n", setup)
  shell.expect_run(step.redirect(from_f), "terminal\n", setup)

  logged = sh.sequence([echo(output_of(cat("missing")))]).redirect([sh.errors_to("log")])
  shell.expect_run(logged, "1\n", report: "grep -c '^cat: missing' log", status: 1)
}

fn helpers_leave_my_variables_alone(shell: Shell) {
  user = echo(output_of(echo("theirs")))
  for name in ["_output_1", "_output1_1"] {
    (set, get) = (sh.assign(name, "mine"), echo(sh.variable(name)))
    both = sh.assign("_output_1", "mine").then(set)
    shell.expect_run(both.then(copy user).then(get), "theirs\nmine\n")
    shell.expect_run(set.then((copy user).arg(sh.variable(name))), "theirs mine\n")
    shell.expect_run(eval(both).then(copy user).then(eval(get)), "theirs\nmine\n")
    shell.expect_run(set.then(eval((copy user).then(get))), "theirs\nmine\n")

    exported = command("export", ["{name}=mine"])
    shell.expect_run(exported.then(copy user).then(command("printenv", [name])), "theirs\nmine\n")
  }
}

fn eval(script: any Runnable) -> sh.Command { command("eval").arg(script.as_word()) }
