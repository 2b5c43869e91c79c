// Checks that comments stay with their steps, however those are combined, and that real shells
// do nothing with them.

import io
import random
import sh { Runnable, command, output_of }
import ./support/commented { Placement, Sample, define_step, random_sample }
import ./support/samples { awkward_texts, show, shown }
import ./support/shells { Outcome, Shell }

fn main() {
  var rng = random.new(1)
  numbers = List.filled_by(1000, number => "comment {number}") + [""]
  for round in 0..5000 {
    sample = random_sample(edit rng, numbers, 1 + round % 4)
    the_line_ends_with_the_comments(sample)
    each_comment_is_above_its_step(sample)
  }

  texts = awkward_texts()
  for shell in shells.installed() {
    count = command("echo", ["a", "b"]).pipe(command("wc", ["-w"]).comment("count"))
    shell.expect_run(count, "2\n")
    no_text_runs_or_hides_a_step(shell, texts)
    for round in 0..200 {
      comments_change_nothing(shell, random_sample(edit rng, texts, 1 + round % 4))
    }
  }

  if shells.is_installed("bash") {
    io.with_temp_folder(folder => a_pasted_comment_reaches_the_history(folder, texts))
  }
}

fn the_line_ends_with_the_comments(sample: Sample) {
  comments = sample.placements().map(placement => placement.comment)
  ending = if comments.is_empty() { "" } else { " # {comments.join("; ")}" }
  (expected, actual) = (sample.plain.line() + ending, sample.commented.line())
  if actual != expected { panic("expected {expected}, but got {actual}") }
}

fn each_comment_is_above_its_step(sample: Sample) {
  script = sample.commented.script()
  lines = script.lines()[1..]
  var found = List<Placement>()
  for at, line in lines {
    comment = line.trim_start().strip_prefix("# ") else continue
    below = lines[at..].filter(each => not each.trim_start().starts_with("#"))
    if indent_of(line) != indent_of(below[0]) { panic("{comment} isn't in line in\n{script}") }
    found.push(Placement { comment, step: opening_of(below.join("\n")) })
  }

  expected = sample.placements().map(each => Placement { ..each, step: opening_of(each.step) })
  if found != expected { panic("expected {expected}, but found {found} in\n{script}") }
}

fn indent_of(line: Str) -> Int { line.size - line.trim_start().size }

// The words of `text` as far as the name of its first command, which tell which step it is. A step
// may be given braces or a !, or become an elif, so those make no difference.
fn opening_of(text: Str) -> Text {
  words = text.words().filter(word => word is not `{` | "!" | `\`)
  name_at = words.find_where(word => word == "step") else panic("no step in {text}")
  words[..name_at + 2].join(" ").trim_prefix("el")
}

// Shells have their own ways to find the end of a $(…), so each text is tried in one too.
fn no_text_runs_or_hides_a_step(shell: Shell, texts: [Text]) {
  for batch in texts.chunks(200) {
    steps = sh.sequence(batch.map(text => command("printf", ["."]).comment(text)))
    dots = ".".repeat(batch.size)
    shell.expect_run(steps.then(command("printf").arg(output_of(steps))), dots + dots)
    shell.expect_run(steps.in_shell().comment("outer").in_shell().then(steps), dots + dots)
  }
}

fn comments_change_nothing(shell: Shell, sample: Sample) {
  texts = [sample.commented.line(), sample.commented.script()]
  shell.expect_same(texts, twin: sample.plain.line(), setup: define_step)
}

// bash expands its history before it parses a line, so a ! is only safe if it sees the # there too.
fn a_pasted_comment_reaches_the_history(folder: Path, texts: [Text]) {
  bash = Shell { program: "bash", options: ["--norc", "-i"] }
  lines = texts
    .flat_map(text => {
      step = show([text])
      groups = [
        (copy step).to_script(),
        step.negated().in_shell(),
        command(":").arg(output_of(step)).negated(),
      ]
      groups.map(group => group.comment("!! !missing {text}").line())
    })
    .join("\n")
  setup = "unset HISTFILE HISTCONTROL HISTIGNORE; HISTSIZE=-1; history -c"
  pasted = bash.run([], folder, input: "{setup}\n{lines}\nhistory -w saved\n")

  // Its prompts go to standard error.
  expected = Outcome {
    status: 0,
    output: shown(texts.flat_map(text => [text, text].list())),
    errors: pasted.errors,
  }

  bash.expect_outcome(lines, pasted, expected)
  Shell { program: "sh" }.expect_output("cat saved", folder, "{lines}\nhistory -w saved\n")
}
