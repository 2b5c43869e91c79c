// Checks that a long line does what its script does if it arrives whole, and nothing if it loses a
// stretch from its 4,096th byte on, whatever is at the cut and whatever comes after it.

import io
import random
import sh { Runnable, command, output_of, variable }
import ./support/samples { mixture, show }
import ./support/shells { Outcome, Shell }
import ./support/steps { echo, failed_output }
import ./support/terminal { expect_nothing_runs, expect_pasted, max_line_size }

// An empty argument and an odd IFS show whether a word is still expanded as it was. The last line
// gives bash's history a backquote.
const setup = "unset HISTFILE; set -- 'a b' ''; IFS='a/:='\n: '`'\n"

fn main() {
  var rng = random.new(1)
  io.with_temp_folder(folder => {
    shells.add_files(folder)
    for shell in shells.installed() {
      the_cut_can_fall_in_any_token(shell, edit rng, folder)
      for script in without_arguments() { check(shell, script, 10, edit rng, folder) }
      check(shell, show(["it's `a`! ".repeat(5000)]).to_script(), 10, edit rng, folder)
      for _ in 0..60 { check(shell, random_script(edit rng), 10, edit rng, folder) }
    }

    if shells.is_installed("bash") {
      bash = Shell { program: "bash", options: ["--norc", "-i"] }
      for _ in 0..40 { check(bash, random_script(edit rng), 5, edit rng, folder) }
    }
  })
}

fn the_cut_can_fall_in_any_token(shell: Shell, edit rng: random.Rng, folder: Path) {
  expected = run_as_script(shell, every_token(), folder)
  for shift in 0..=every_token().line().size {
    line = command(":", ["a".repeat(max_line_size - shift)]).then(every_token()).line()
    expect_pasted(shell, line.bytes, folder, setup, expected.status, expected.output)
    lose_a_stretch(shell, line, edit rng, folder)
  }
}

fn every_token() -> sh.Script {
  words = [sh.all_arguments(), variable("n"), sh.any_text().plus(".log"), sh.literal("")]
  failing = echo(failed_output())
  sh.sequence([
    sh.assign("n", "a/b"),
    show(["it's", "é`", "\t"]).args(words).redirect([sh.errors_to_output()]),
    command("printenv", ["m"]).env("m", "1 2").negated(),
    sh.for_each_line("x", command("seq", ["2"]), failing),
  ]).comment("`; }")
}

// The first 4,095 bytes of each have no argument.
fn without_arguments() -> List<sh.Script> {
  var deep = show(["`"]).to_script()
  for _ in 0..1100 { deep = sh.if_then(command(":"), deep) }
  name = "n".repeat(5000)
  [
    deep,
    sh.sequence(List.filled(2000, command(":"))).then(show(["`"])),
    sh.assign(name, "1").then(show([]).arg(variable(name))),
    sh.assign("n", name).then(show([]).arg(variable("n"))),
    command("false").comment("`why` ".repeat(700)).to_script(),
  ]
}

fn random_script(edit rng: random.Rng) -> sh.Script {
  var script = random_step(edit rng)
  while script.line().size <= max_line_size + 100 { script = script.then(random_step(edit rng)) }
  script
}

fn random_step(edit rng: random.Rng) -> sh.Script {
  text = mixture(edit rng).repeat(if rng.chance(0.2) { rng.between(1, 300) } else { 1 })

  // A final line break puts the whole line in an eval.
  word = if rng.chance(0.05) { text + "\n" } else { text + "." }
  step = show([word])
  match rng.below(6) {
    0 => sh.assign("n", word).then(show([]).arg(variable("n")))
    1 => show([]).arg(sh.all_arguments().plus(word).plus(sh.positional(1))).to_script()
    2 => show([]).arg(output_of(step.pipe(command("cksum")))).to_script()
    3 => step.in_shell().negated()
    4 => step.comment(mixture(edit rng)).to_script()
    else => step.to_script()
  }
}

// Tries the whole line, and then `losses` stretches.
fn check(shell: Shell, script: sh.Script, losses: Size, edit rng: random.Rng, folder: Path) {
  line = script.line()
  expected = run_as_script(shell, script, folder)
  expect_pasted(shell, line.bytes, folder, setup, expected.status, expected.output)
  for _ in 0..losses { lose_a_stretch(shell, line, edit rng, folder) }
}

fn run_as_script(shell: Shell, script: sh.Script, folder: Path) -> Outcome {
  outcome = Shell { program: shell.program }.run([], folder, input: setup + script.script())
  if not outcome.errors.is_empty() { panic("the script failed: {outcome.errors}") }
  outcome
}

fn lose_a_stretch(shell: Shell, line: Str, edit rng: random.Rng, folder: Path) {
  expect_nothing_runs(shell, line, folder, setup, end: rng.between(max_line_size + 1, line.size))
}
