// Checks that a pasted line runs whole or not at all.

import io
import sh { Runnable }
import ./support/fake_ssh
import ./support/shells { Shell }
import ./support/terminal { expect_nothing_runs, max_line_size }

fn main() {
  for shell in shells.installed() {
    io.with_temp_folder(folder => only_the_named_folders_are_removed(shell, folder))
    io.with_temp_folder(folder => no_part_of_a_comment_runs(shell, folder))
    io.with_temp_folder(folder => a_redirection_is_not_cut_short(shell, folder))
    io.with_temp_folder(folder => all_steps_run_or_none_do(shell, folder))
    io.with_temp_folder(folder => bytes_count_and_not_characters(shell, folder))
    io.with_temp_folder(folder => a_long_line_runs_in_the_same_shell(shell, folder))
    a_long_line_keeps_the_arguments_and_set_e(shell)
    the_seam_does_not_make_a_word_of_no_arguments(shell)
    only_a_line_with_a_seam_escapes_its_backquotes(shell)
    io.with_temp_folder(folder => a_long_line_passes_through_layers(shell, folder))
    io.with_temp_folder(folder => a_cut_loop_does_not_begin(shell, folder))
    io.with_temp_folder(folder => no_cut_runs_anything(shell, folder))
    io.with_temp_folder(folder => a_line_with_a_cut_comment_runs_nothing(shell, folder))
  }
}

fn only_the_named_folders_are_removed(shell: Shell, folder: Path) {
  releases: Path = "{folder}/srv/releases"
  names = numbered("2026-", 4, 200)
  for name in names + ["current"] { io.make_folders("{releases}/{name}", durable: false) }

  paths = names.map(name => "srv/releases/{name}")
  line = sh.command("rm", ["-rfv", "--"]).args(paths).line()
  for end in max_line_size + 1..=line.size { expect_nothing_runs(shell, line, folder, end: end) }
  expect_names(releases, names + ["current"])
  shell.expect_output(line, folder, paths.map(path => "removed directory '{path}'\n").join(""))
  expect_names(releases, ["current"])
}

fn no_part_of_a_comment_runs(shell: Shell, folder: Path) {
  text = "é".repeat(2100)
  steps = sh.sequence([
    sh.command("touch", ["begun"]).to_script(),
    sh.command("echo", [text]).redirect([sh.output_to("out")]),
    sh.command("touch", ["ended"]).to_script(),
  ]).comment("it's; touch oops; }")

  line = steps.line()
  for locale in ["C", "C.UTF-8"] {
    setup = "export LC_ALL={locale}\n"
    shell.expect_run(steps, "begun\nended\nout\n{text}\n", setup, report: "ls; cat out")
    for end in max_line_size + 1..=line.size {
      expect_nothing_runs(shell, line, folder, setup, end)
    }
  }
}

fn a_redirection_is_not_cut_short(shell: Shell, folder: Path) {
  text = "a".repeat(4086)
  line = sh.command("echo", [text]).redirect([sh.output_to("out")]).line()
  expect_nothing_runs(shell, line, folder)
  shell.expect_output(line, folder, "")
  shell.expect_output("cat out", folder, "{text}\n")
}

fn all_steps_run_or_none_do(shell: Shell, folder: Path) {
  line = touch(400).line()
  expect_nothing_runs(shell, line, folder)
  shell.expect_output(line, folder, "")
  expect_names(folder, numbered("f", 3, 400))
}

fn bytes_count_and_not_characters(shell: Shell, folder: Path) {
  expect_nothing_runs(shell, sh.command("echo", ["é".repeat(2000)]).then(touch(20)).line(), folder)
}

fn a_long_line_runs_in_the_same_shell(shell: Shell, folder: Path) {
  io.make_folders("{folder}/sub")
  text = "a".repeat(5000)
  line = sh.command("cd", ["sub"])
    .then(sh.assign("n", "1"))
    .then(sh.command("echo", [text]))
    .then(sh.command("false"))
    .line()

  report = `echo "$? $n ${PWD##*/}"`
  shell.expect_output("{line}\n{report}", folder, "{text}\n1 1 sub\n")
}

fn a_long_line_keeps_the_arguments_and_set_e(shell: Shell) {
  steps = sh.sequence([
    sh.command("cd", ["srv"]).to_script(),
    sh.assign("n", "7"),
    sh.command("echo").arg(sh.positional(1)).to_script(),
    sh.command("true", ["a".repeat(5000)]).to_script(),
    sh.command("test", ["-f", "lock"]).and_then(sh.command("echo", ["locked"])),
  ])

  report = `echo "$status $n ${PWD##*/}"; exit`
  shell.expect_run(steps, "one\n1 7 srv\n", "mkdir srv; set -e; set -- one", report)
}

fn the_seam_does_not_make_a_word_of_no_arguments(shell: Shell) {
  text = "a".repeat(4069)
  step = sh.command("printf", ["[%s]", text]).arg(sh.all_arguments()).arg("the-last-word")
  seam = "\"`{" ".repeat(8)}`\""
  line = step.line()
  if line != "\{ printf '[%s]' {text}{seam} \"$@\" the-last-word; }" {
    panic("the seam is misplaced in {line}")
  }

  shell.expect_run(step, "[{text}][the-last-word]")
}

fn only_a_line_with_a_seam_escapes_its_backquotes(shell: Shell) {
  text = "a".repeat(5000)
  step = sh.command("echo", [text, "`"])
  (line, script) = (step.line(), step.in_shell().script())
  if not line.ends_with(`"$(printf %b '\0140')"; }`) { panic("no escape ends {line}") }
  if script != "#!/bin/sh\nsh -c \\\n  '\{ echo {text} '\\''`'\\''; }'\n" {
    panic("the nested line isn't just quoted in {script}")
  }

  shell.expect_run(step, "{text} `\n")
  shell.expect_run(step.in_shell(), "{text} `\n")
}

fn a_long_line_passes_through_layers(shell: Shell, folder: Path) {
  // A folder stands in for the server.
  define_ssh = fake_ssh.as_function(on_arrival: `mkdir "$host" && cd "$host"`)
  line = touch(400).in_shell().over_ssh("web1").line()
  expect_nothing_runs(shell, line, folder, setup: define_ssh)
  shell.expect_output(define_ssh + line, folder, "")
  expect_names("{folder}/web1", numbered("f", 3, 400))
}

fn a_cut_loop_does_not_begin(shell: Shell, folder: Path) {
  text = "a".repeat(5000)
  source = sh.command("touch", ["begun"]).then(sh.command("echo", ["1"]))
  each_line = sh.for_each_line("x", source, sh.command("echo").arg(sh.variable("x")).arg(text))
  expect_nothing_runs(shell, each_line.line(), folder)
  shell.expect_run(each_line, "1 {text}\nbegun\n", report: "ls")
}

// Lengthens the start of each line, so that the cut falls at each byte of its ending in turn.
fn no_cut_runs_anything(shell: Shell, folder: Path) {
  for ending in endings() {
    for way in 0..4 {
      shortest = after_padding(1, way, ending).line().size
      for excess in 1..shortest - "echo a".size {
        line = after_padding(1 + max_line_size + excess - shortest, way, ending).line()
        expect_nothing_runs(shell, line, folder)
      }
    }
  }
}

// The cut would fall at each byte of the comment in turn, and then of the command's end.
fn a_line_with_a_cut_comment_runs_nothing(shell: Shell, folder: Path) {
  for size in max_line_size + 1 - "echo  # é; }".size..=max_line_size {
    text = "a".repeat(size)
    line = sh.command("echo", [text]).comment("é; }").line()
    expect_nothing_runs(shell, line, folder)
    shell.expect_output(line, folder, "{text}\n")
  }

  short = sh.command("echo", ["a"]).comment("why ".repeat(2000)).line()
  expect_nothing_runs(shell, short, folder)
  shell.expect_output(short, folder, "a\n")
}

fn after_padding(size: Size, way: Int, ending: sh.Script) -> sh.Script {
  first = sh.command("echo", ["a".repeat(size)])
  match way {
    0 => first.then(ending)
    1 => first.and_then(ending)
    2 => first.pipe(ending)
    else => first.then(ending).redirect([sh.output_to("log")])
  }
}

// Between them, these have every kind of token and of quote, and names that begin with a keyword.
fn endings() -> List<sh.Script> {
  (a, find, brace) = (sh.command("a"), sh.command("find"), sh.command("}"))
  [
    a.args(["b c", "it's", "'$", "é", "; }", "\t"]).arg(sh.positional(10)).to_script(),
    sh.assign("n", "1").then(a.env("n", "2").arg(sh.any_text())),
    a.redirect([sh.append_to("out"), sh.errors_to_output(), sh.input_from("in")]),
    find.or_else(brace.then(find)).negated().in_subshell(),
    sh.if_else(a, find, sh.if_else(a, sh.command("elsewhere"), brace)),
    sh.for_each_line("x", a, find),
    a.over_ssh("web1").then(a.arg("b\n")),
  ]
}

fn touch(count: Size) -> sh.Script {
  sh.sequence(numbered("f", 3, count).map(name => sh.command("touch", [name])))
}

fn numbered(prefix: Str, digits: Size, count: Size) -> List<Text> {
  List.filled_by(count, number => "{prefix}{number.zero_pad(digits)}")
}

fn expect_names(folder: Path, expected: [Text]) {
  actual = io.list_names(folder)
  if actual != expected { panic("expected the files {expected}, but found {actual}") }
}
