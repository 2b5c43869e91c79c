// Text that's likely to be quoted wrongly, and a command that shows how it arrived.

import random
import sh

const fragments: List<Text> = [
  "",
  "a",
  "7",
  " ",
  "\n",
  "\t",
  "\r",
  "'",
  "\"",
  "\\",
  "$",
  "`",
  "!",
  "!!",
  "^",
  "*",
  "?",
  "[a]",
  "~",
  "#",
  "&",
  ";",
  "|",
  "<",
  ">",
  "(",
  ")",
  `{a,b}`,
  "=",
  "%s",
  "-n",
  "$HOME",
  "$(echo run)",
  "`echo run`",
  `'\''`,
  `\c`,
  `\0047`,
  "\\\n",
  "if",
  "\u{1}",
  "\u{3}",
  "\u{7f}",
  "\u{85}",
  "\u{a0}",
  "é",
  "ā",
  "\u{202e}",
  "😀",
]

// Each ASCII character but null, each pair of fragments, and some longer mixtures.
pub fn awkward_texts() -> List<Text> {
  var texts = List<Text>(), rng = random.new(1)
  for byte in 1..128 { texts.push("{Char(u8(byte))}") }
  for first in fragments {
    for second in fragments { texts.push(first + second) }
  }

  for _ in 0..1000 { texts.push(mixture(edit rng)) }
  texts
}

pub fn mixture(edit rng: random.Rng) -> Text {
  var text = ""
  for _ in 0..rng.between(1, 8) { text.add(fragments[rng.below(fragments.size)]) }
  text
}

// Prints each of its arguments, followed by a null byte.
pub fn show(texts: [Text]) -> sh.Command { sh.command("printf", [`%s\000`]).args(texts) }

pub fn shown(texts: [Text]) -> Text { texts.map(text => "{text}\0").join("") }
