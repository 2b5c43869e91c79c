// Checks that comments stay with their steps, however those are combined.

import random
import sh { Runnable }
import ./support/commented { Placement, Sample, random_sample }

fn main() {
  var rng = random.new(1)
  numbers = List.filled_by(1000, number => "comment {number}") + [""]
  for round in 0..5000 {
    sample = random_sample(edit rng, numbers, 1 + round % 4)
    the_line_ends_with_the_comments(sample)
    each_comment_is_above_its_step(sample)
  }
}

fn the_line_ends_with_the_comments(sample: Sample) {
  comments = sample.placements().map(placement => placement.comment)
  ending = if comments.is_empty() { "" } else { " # {comments.join("; ")}" }
  (expected, actual) = (sample.plain.line() + ending, sample.commented.line())
  if actual != expected { panic("expected {expected}, but got {actual}") }
}

fn each_comment_is_above_its_step(sample: Sample) {
  script = sample.commented.script()
  lines = script.lines()[1..]
  var found = List<Placement>()
  for at, line in lines {
    comment = line.trim_start().strip_prefix("# ") else continue
    below = lines[at..].filter(each => not each.trim_start().starts_with("#"))
    if indent_of(line) != indent_of(below[0]) { panic("{comment} isn't in line in\n{script}") }
    found.push(Placement { comment, step: opening_of(below.join("\n")) })
  }

  expected = sample.placements().map(each => Placement { ..each, step: opening_of(each.step) })
  if found != expected { panic("expected {expected}, but found {found} in\n{script}") }
}

fn indent_of(line: Str) -> Int { line.size - line.trim_start().size }

// The words of `text` as far as the name of its first command, which tell which step it is. A step
// may be given braces or a !, or become an elif, so those make no difference.
fn opening_of(text: Str) -> Text {
  words = text.words().filter(word => word is not `{` | "!" | `\`)
  name_at = words.find_where(word => word == "step") else panic("no step in {text}")
  words[..name_at + 2].join(" ").trim_prefix("el")
}
