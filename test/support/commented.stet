// Generates scripts with comments, each with a twin that has none and a list of where they belong.

import random
import sh { Runnable, command, output_of }

// Defines the one program that the scripts use. It passes on its input before it prints its name,
// so the output has a fixed order.
pub const define_step =
  `step() { while read -r line; do echo "$line"; done; echo "$1"; return "$2"; }`

// A comment, and the line that its step has by itself.
pub data Placement { comment: Text, step: Text }

pub data Sample {
  commented: sh.Script,
  plain: sh.Script,
  // The comments on the whole of it.
  own: List<Text> = [],
  // Those in the sources of its outputs, and in the rest of it.
  sources: List<Placement> = [],
  inner: List<Placement> = [],
}

// All of its comments, in the order that they have to be shown.
pub fn Sample.placements(self) -> List<Placement> {
  step = @plain.line()
  @own.map(comment => Placement { comment, step }) + @sources + @inner
}

type Way =
  | pipe
  | and_then
  | or_else
  | then
  | negated
  | subshell
  | if_then
  | if_else
  | sequence_of_one
  | redirected
  | redirected_to_output
  | output_as_argument
  | for_each_line

// Each comment is drawn from `texts`, and each command has a name of its own.
pub fn random_sample(edit rng: random.Rng, texts: [Text], depth: Int, name: Str = "s") -> Sample {
  var sample = if depth == 0 or rng.chance(0.1) {
    random_step(edit rng, name)
  } else {
    // allow(may-not-terminate): `depth` counts down to 0.
    parts = ["a", "b", "c"].map(part => random_sample(edit rng, texts, depth - 1, name + part))
    combine(Way.all[rng.below(Way.all.size)], parts[0], parts[1], parts[2])
  }

  while rng.chance(0.3) {
    text = texts[rng.below(texts.size)]
    sample.commented = sample.commented.comment(text)
    if not text.is_empty() { sample.own.push(text) }
  }

  sample
}

fn random_step(edit rng: random.Rng, name: Str) -> Sample {
  // Some are too long for one line of a script.
  padding = if rng.chance(0.1) { ["x".repeat(70)].list() } else { [] }
  step = command("step", [name, "{rng.below(3) / 2}"]).args(padding).to_script()
  Sample { commented: step, plain: step }
}

fn combine(way: Way, a: Sample, b: Sample, c: Sample) -> Sample {
  commented = build(way, a.commented, b.commented, c.commented)
  plain = build(way, a.plain, b.plain, c.plain)
  group = Sample { commented, plain }
  match way {
    :redirected => Sample { ..a, commented, plain }
    :redirected_to_output => Sample { ..a, commented, plain, sources: a.sources + b.placements() }
    :output_as_argument => Sample { ..group, sources: a.placements() }
    :negated | :subshell | :sequence_of_one => Sample { ..group, inner: a.placements() }
    :pipe | :and_then | :or_else | :then | :if_then | :for_each_line => Sample {
      ..group,
      inner: a.placements() + b.placements(),
    }
    :if_else => Sample { ..group, inner: a.placements() + b.placements() + c.placements() }
  }
}

fn build(way: Way, take a: sh.Script, take b: sh.Script, take c: sh.Script) -> sh.Script {
  match way {
    :pipe => a.pipe(b)
    :and_then => a.and_then(b)
    :or_else => a.or_else(b)
    :then => a.then(b)
    :negated => a.negated()
    :subshell => a.in_subshell()
    :if_then => sh.if_then(a, b)
    :if_else => sh.if_else(a, b, c)
    :sequence_of_one => sh.sequence([a])
    :redirected => a.redirect([sh.errors_to_output()])
    :redirected_to_output => {
      path = b.pipe(command("sed", ["d"])).then(command("echo", ["/dev/null"]))
      a.redirect([sh.input_from(output_of(path)).on(3)])
    }
    :output_as_argument => command("step").arg(output_of(a)).arg("0").to_script()
    :for_each_line => sh.for_each_line("x", a, b)
  }
}
