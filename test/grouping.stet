// Checks that random scripts do the same in real shells as a plain rendering, which puts braces
// around everything and so doesn't depend on precedence.

import random
import sh { Runnable }
import ./support/shells { Outcome, Shell }

// A step passes on its input, and reports on both streams how many steps its shell has run. So the
// output shows which steps ran, in what order, in which subshell and with what connected to them.
const define_step = `
  count=0
  step() {
    count=$((count + 1))
    while read -r line; do echo "$1 read $line"; done
    echo "$1 output $count"
    echo "$1 error $count" >&2
    return "$2"
  }
  `

data Sample { script: sh.Script, plain: Text }

fn main() {
  var rng = random.new(1)
  installed = shells.installed()
  for round in 0..300 {
    sample = random_sample(edit rng, "s", 2 + round % 3)
    for shell in installed {
      expected = observe(shell, sample.plain)
      if expected.status != 0 { panic("the plain rendering failed: {sample.plain}") }
      for text in [sample.script.line(), sample.script.script()] {
        shell.expect_outcome(text, observe(shell, text), expected)
      }
    }
  }
}

// The stages of a pipeline run at the same time, so the lines are sorted.
fn observe(shell: Shell, text: Str) -> Outcome {
  outcome = shell.run(["-c", "{define_step}\n{text}\necho status $? count $count"], ".")
  Outcome {
    ..outcome,
    output: outcome.output.lines().sorted().join("\n"),
    errors: outcome.errors.lines().sorted().join("\n"),
  }
}

fn random_sample(edit rng: random.Rng, name: Str, depth: Int) -> Sample {
  if depth == 0 or rng.chance(0.1) {
    status = rng.below(3) / 2 * rng.between(1, 9)
    return Sample {
      script: sh.command("step", [name, "{status}"]).to_script(),
      plain: "step {name} {status}",
    }
  }

  // allow(may-not-terminate): `depth` counts down to 0.
  a = random_sample(edit rng, "{name}a", depth - 1)
  b = random_sample(edit rng, "{name}b", depth - 1)
  (script, plain) = match rng.below(11) {
    0 => (a.script.pipe(b.script), "{a.plain} | {b.plain}")
    1 | 2 => (a.script.and_then(b.script), "{a.plain} && {b.plain}")
    3 => (a.script.or_else(b.script), "{a.plain} || {b.plain}")
    4 => (a.script.then(b.script), "{a.plain}; {b.plain}")
    5 => (a.script.negated(), "! {a.plain}")
    6 => (a.script.in_subshell(), "( {a.plain} )")
    7 => (sh.if_then(a.script, b.script), "if {a.plain}; then {b.plain}; fi")
    8 => {
      c = random_sample(edit rng, "{name}c", depth - 1)
      (sh.if_else(a.script, b.script, c.script), "if {a.plain}; then {b.plain}; else {c.plain}; fi")
    }
    else => {
      chosen = rng.sample(redirections(), rng.between(1, 2))
      (
        a.script.redirect(chosen.map(pair => pair.0)),
        "{a.plain} {chosen.map(pair => pair.1).join(" ")}",
      )
    }
  }

  Sample { script, plain: "\{ {plain}; }" }
}

fn redirections() -> List<(sh.Redirection, Text)> {
  [
    (sh.errors_to_output(), "2>&1"),
    (sh.output_to_errors(), "1>&2"),
    (sh.output_to("/dev/null"), "1>/dev/null"),
    (sh.errors_to("/dev/null"), "2>/dev/null"),
  ]
}
