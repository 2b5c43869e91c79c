// Checks that scripts do the same in real shells as a plain rendering, which makes a function of
// each part. That has no precedence, and no compound command directly inside another, so a shell
// that mishandles some way of grouping can't make the same mistake in both.
//
// Careful: a generic call is proved for the types that it's given, and this is the only program
// that gives a Script to some, such as `pipe`.

import io
import random
import sh { Runnable }
import ./support/fake_ssh
import ./support/shells { Outcome, Shell }

// A step passes on its input, and reports on both streams how many steps its shell has run. So the
// output shows which steps ran, in what order, in which subshell and with what connected to them.
// It also shows the variable v, and its third argument. `use` shows each line of an output first.
//
// An assignment, or a step whose input is redirected, doesn't read its pipe. Whether the stage
// before it can still write is then a race, so a step ignores a write that fails.
const define_step = `
  trap '' PIPE
  count=0
  step() {
    count=$((count + 1))
    while read -r line; do echo "$1 read $line" 2>/dev/null; done
    echo "$1 output $count $v $3" 2>/dev/null
    echo "$1 error $count" >&2 2>/dev/null
    return "$2"
  }
  use() { printf '%s\n' "$2" | sed "s/^/$1 got /" 2>/dev/null; step "$1" "$3"; }
  `

// `functions` defines the function `name`, which does what `script` should. If that's one command
// with outputs, `before` takes them, and the function `alone` does the rest.
data Sample {
  script: sh.Script,
  name: Text,
  functions: Text,
  before: Text = "",
  alone: Text? = none,
}

// The ways to make a script part of a larger one.
type Way =
  | pipe
  | and_then
  | or_else
  | then
  | negated
  | subshell
  | if_then
  | if_else
  | sequence
  | sequence_of_one
  | nested
  | redirected
  | badly_redirected
  | output_as_argument
  | output_as_value
  | redirected_to_output
  | loop_source
  | loop_body

const output_ways: List<Way> = [
  :output_as_argument,
  :output_as_value,
  :redirected_to_output,
  :loop_source,
  :loop_body,
]

fn main() {
  var rng = random.new(1)
  installed = shells.installed()
  io.with_temp_folder(folder => {
    io.save("{folder}/my input", "from a file\n")
    for shell in installed {
      a_redirection_surrounds_an_assignment(shell, folder)
      a_subshell_keeps_its_own_redirections(shell, folder)
      a_failed_redirection_is_negated(shell, folder)
    }

    plain_ways = Way.all.filter(way => not output_ways.has(way))
    stacking: List<Way> = [:negated, :subshell, :if_then, :redirected, :badly_redirected]
    commands = [random_command(edit rng, "s"), long_command("s", 3)].list()
    samples = random_samples(edit rng, plain_ways, 450)
      + stacked_samples(edit rng, commands, stacking)
      + random_samples(edit rng, Way.all, 200)
      + stacked_samples(edit rng, commands[..1], [
        :negated,
        :subshell,
        :sequence_of_one,
        :redirected,
        :output_as_argument,
        :redirected_to_output,
        :loop_body,
      ])
    for sample in samples {
      for shell in installed { compare(shell, sample, folder) }
    }
  })
}

// The path is expanded before the variable is set, and it isn't set if the file can't be opened.
fn a_redirection_surrounds_an_assignment(shell: Shell, folder: Path) {
  script = sh.sequence([
    sh.assign("f", "my input"),
    sh.assign("f", "first").redirect([sh.errors_to("/dev/null"), sh.input_from(sh.variable("f"))]),
    sh.assign("f", "second").redirect([sh.errors_to("/dev/null"), sh.input_from("missing")]),
    sh.command("echo").arg(sh.variable("f")).to_script(),
  ])

  shell.expect_output(script.line(), folder, "first\n")
}

fn a_subshell_keeps_its_own_redirections(shell: Shell, folder: Path) {
  dump = sh.command("echo", ["rows"]).in_subshell().redirect([sh.output_to("dump")])
  script = dump.redirect([sh.output_to("/dev/null")]).and_then(sh.command("cat", ["dump"]))
  io.save("{folder}/dump", "stale\n")
  shell.expect_output(script.line(), folder, "rows\n")
}

fn a_failed_redirection_is_negated(shell: Shell, folder: Path) {
  load = sh.command("sort").pipe(sh.command("uniq"))
  failing = load.redirect([sh.errors_to("/dev/null"), sh.input_from("missing")])
  script = sh.if_then(failing.negated(), sh.command("echo", ["it failed"]))
  shell.expect_output(script.line(), folder, "it failed\n")
}

fn compare(shell: Shell, sample: Sample, folder: Path) {
  expected = observe(shell, sample.name, folder, sample.functions)
  if expected.status != 0 { panic("the plain rendering failed: {sample.functions}") }
  for text in [sample.script.line(), sample.script.script()] {
    shell.expect_outcome(text, observe(shell, text, folder), expected)
  }
}

// The stages of a pipeline run at the same time, so the lines are sorted.
fn observe(shell: Shell, text: Str, folder: Path, functions: Str = "") -> Outcome {
  // A nested shell finds the definitions in its environment.
  definitions = "{fake_ssh.as_function()}{define_step}\n{functions}"
  start = `export definitions="$1"; eval "$1"; unset v; : >log`
  report = `echo status $? count $count v $v; while read -r line; do echo "log $line"; done <log`
  outcome = shell.run(["-c", "{start}\n{text}\n{report}", "sh", definitions], folder)
  Outcome {
    ..outcome,
    output: outcome.output.lines().sorted().join("\n"),
    errors: outcome.errors.lines().sorted().join("\n"),
  }
}

fn random_samples(edit rng: random.Rng, ways: [Way], count: Size) -> List<Sample> {
  List.filled_by(count, round => random_sample(edit rng, ways, "s", 2 + round % 3))
}

// Shells take shortcuts when a form holds just one other, so this tries every stack of three.
fn stacked_samples(edit rng: random.Rng, commands: [Sample], ways: [Way]) -> List<Sample> {
  var samples = copy commands
  for name in ["t", "u", "w"] {
    samples =
      samples.flat_map(inner => ways.map(way => enclose(edit rng, ways, inner, way, name, 0)))
  }

  samples
}

fn random_sample(edit rng: random.Rng, ways: [Way], name: Str, depth: Int) -> Sample {
  if depth == 0 or rng.chance(0.1) { return random_command(edit rng, name) }

  // allow(may-not-terminate): `depth` counts down to 0.
  inner = random_sample(edit rng, ways, "{name}a", depth - 1)
  weighted = ways + [:and_then, :redirected, :redirected]
  way = weighted[rng.below(weighted.size)]
  enclose(edit rng, ways, inner, way, name, depth - 1)
}

// Builds on `a`. Any other parts are random, and at most `depth` deep.
fn enclose(
  edit rng: random.Rng,
  ways: [Way],
  a: Sample,
  way: Way,
  name: Str,
  depth: Int,
) -> Sample {
  b = random_sample(edit rng, ways, "{name}b", depth)
  var functions = a.functions + b.functions

  // A redirection leaves the outputs of its own command outside.
  var before: Text = if way is :redirected | :badly_redirected | :redirected_to_output {
    a.before
  } else {
    ""
  }

  alone = a.alone else a.name
  (script, plain) = match way {
    :pipe => (a.script.pipe(b.script), "{a.name} | {b.name}")
    :and_then => (a.script.and_then(b.script), "{a.name} && {b.name}")
    :or_else => (a.script.or_else(b.script), "{a.name} || {b.name}")
    :then => (a.script.then(b.script), "{a.name}; {b.name}")
    :negated => (a.script.negated(), "! {a.name}")
    :subshell => (a.script.in_subshell(), "( {a.name} )")
    :if_then => (sh.if_then(a.script, b.script), "if {a.name}; then {b.name}; fi")
    :if_else => {
      c = random_sample(edit rng, ways, "{name}c", depth)
      functions.add(c.functions)
      (sh.if_else(a.script, b.script, c.script), "if {a.name}; then {b.name}; else {c.name}; fi")
    }
    :sequence => {
      steps = [a, b, a].list()[..rng.between(0, 3)]
      (
        sh.sequence(steps.map(step => step.script)),
        "true{steps.map(step => "; {step.name}").join("")}",
      )
    }
    :sequence_of_one => (sh.sequence([a.script]), a.name)
    :nested => {
      inner = sh.command("eval").arg(sh.variable("definitions")).then(a.script)
      line = `eval "$definitions"; ` + a.name
      (if rng.chance(0.5) { inner.in_shell() } else { inner.over_ssh("web1") }, "sh -c '{line}'")
    }
    :redirected => {
      chosen = rng.sample(redirections(), rng.between(1, 2))
      (
        a.script.redirect(chosen.flat_map(pair => pair.0)),
        "{alone} {chosen.map(pair => pair.1).join(" ")}",
      )
    }
    // The shell's message is discarded, since it has a line number in it.
    :badly_redirected => (
      a.script.redirect([sh.errors_to("/dev/null"), sh.input_from("missing")]),
      "{alone} 2>/dev/null <missing",
    )
    :output_as_argument => {
      before.add(take_output(name, a.name))
      status = rng.below(2)
      use = sh.command("use", [name]).arg(sh.output_of(a.script)).arg("{status}")
      (use.to_script(), "use {name} \"$out_{name}\" {status}")
    }
    :output_as_value => {
      before.add(take_output(name, "{a.name} >&2 && echo {name}"))
      (sh.assign("v", sh.output_of(then_print(a, [name]))), "v=$out_{name}")
    }
    :redirected_to_output => {
      before.add(take_output(name, "{b.name} >&2 && echo log"))
      path = sh.output_of(then_print(b, ["log"]))
      (a.script.redirect([sh.append_to(path)]), "{alone} >>\"$out_{name}\"")
    }
    :loop_source => plain_loop(a, b)
    :loop_body => plain_loop(b, a)
  }

  functions.add(define("{name}_alone", plain) + define(name, "{before}{name}_alone"))
  Sample { script, name, functions, before, alone: "{name}_alone" }
}

fn take_output(name: Str, source: Str) -> Text { "out_{name}=$({source}) || return; " }

// Steps in a pipeline write in no fixed order, so where order matters, only `lines` are the output.
fn then_print(sample: Sample, lines: [Text]) -> sh.Script {
  sample.script.redirect([sh.output_to_errors()]).and_then(sh.command("printf", [`%s\n`] + lines))
}

fn plain_loop(source: Sample, body: Sample) -> (sh.Script, Text) {
  rounds = ["1", "2"].map(line => " && v={line} && {body.name} </dev/null").join("")
  (
    sh.for_each_line("v", then_print(source, ["1", "", "2"]), body.script),
    "( ( {source.name} >&2 ){rounds} )",
  )
}

fn define(name: Str, body: Str) -> Text { "{name}() \{ {body}; }\n" }

fn random_command(edit rng: random.Rng, name: Str) -> Sample {
  status = rng.below(3) / 2 * rng.between(1, 9)
  step = sh.command("step", [name, "{status}"])
  value = sh.variable("v").plus("'{name}")
  (script, plain) = match rng.below(20) {
    0 | 1 | 2 => (sh.assign("v", value), "v=\"$v'{name}\"")
    3 | 4 => (step.env("v", value).to_script(), "v=\"$v'{name}\" step {name} {status}")
    // This has the whole line wrapped in eval.
    5 => (step.arg("; a\n").to_script(), "step {name} {status} '; a\n'")
    6 => return long_command(name, status)
    else => (step.to_script(), "step {name} {status}")
  }

  Sample { script, name, functions: define(name, plain) }
}

// This makes any line that it's in too long for a terminal.
fn long_command(name: Str, status: Int) -> Sample {
  padding = "a".repeat(4096)
  script = sh.command("step", [name, "{status}", "", padding]).to_script()
  Sample { script, name, functions: define(name, "step {name} {status} '' {padding}") }
}

fn redirections() -> List<(List<sh.Redirection>, Text)> {
  [
    ([sh.errors_to_output()], "2>&1"),
    ([sh.output_to_errors()], "1>&2"),
    ([sh.output_to("/dev/null")], "1>/dev/null"),
    ([sh.errors_to("/dev/null")], "2>/dev/null"),
    ([sh.append_to("log")], "1>>log"),
    ([sh.append_to("log").on(2)], "2>>log"),
    ([sh.input_from("my input")], "0<'my input'"),
    ([sh.input_from("my input").on(3), sh.duplicate(0, 3)], "3<'my input' 0<&3"),
  ]
}
