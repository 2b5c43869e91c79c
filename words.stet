// Words, which are made of literal text, variables and wildcards.

part of sh

// Each layer of quotes can triple a word's size, while escapes grow by a few bytes each. Quotes are
// easier to read, so they're used for as many layers as people write by hand.
const max_quoted_layers = 3

// A shell would drop a null byte, or cut the word short at it.
type LiteralText = Text where not it.has(0)
type VariableName = Text where is_variable_name(it)

type Part =
  | literal(LiteralText)
  | variable(VariableName)
  | positional(Size)
  | all_arguments
  | any_text
  | any_char

// One word of a command. Only its variables and wildcards expand.
pub type Word {
  parts: List<Part>,
  // How many levels of commands are nested in it.
  layers: Size = 0,
}

// What can be given where a word is expected: a Word, or text, which is always literal.
pub trait Argument { to_word(self) -> Word fails Problem }

pub Word is Argument {
  fn to_word(self) -> Word { self }
}

pub Str is Argument {
  fn to_word(self) -> Word { literal(self) }
}

pub Text is Argument {
  fn to_word(self) -> Word { literal(self) }
}

// A word that arrives as exactly `text`. Fails if that contains a null byte.
pub fn literal(text: Str) -> Word fails Problem {
  claim fails == text.has(0)

  if text.has(0) { fail Problem.null_byte }
  Word { parts: [:literal(text)] }
}

// A variable's value, which is never split into words or matched against file names.
pub fn variable(name: Str) -> Word fails Problem {
  if not is_variable_name(name) { fail Problem.invalid_variable_name }
  Word { parts: [:variable(name)] }
}

// One of the arguments that the script was given: "$1" for 1.
pub fn positional(number: Size) -> Word { Word { parts: [:positional(number)] } }

// "$@", which gives one word for each argument that the script was given.
pub fn all_arguments() -> Word { Word { parts: [:all_arguments] } }

// The wildcard *, which matches any run of characters in a file's name.
pub fn any_text() -> Word { Word { parts: [:any_text] } }

// The wildcard ?, which matches one character in a file's name.
pub fn any_char() -> Word { Word { parts: [:any_char] } }

// Adds `more` to the end of this word, as in `variable("HOME").plus("/my logs/").plus(any_text())`.
pub fn Word.plus(take self, more: any Argument) -> Word fails Problem {
  var word = take self
  ending = more.to_word()
  for part in ending.parts { word.add(part) }
  word.layers = max(word.layers, ending.layers)
  word
}

// Neighboring literals are merged, so that "i" and "f" are seen to spell a keyword.
fn Word.add(edit self, take part: Part) {
  if part is :literal(text) and @parts.last() is some(:literal(before)) {
    @parts[@parts.size - 1] = :literal(before + text)
  } else {
    @parts.push(part)
  }
}

// Refuses what may become several words. Shells disagree about those in a path or a value.
fn single_word(argument: any Argument) -> Word {
  word = argument.to_word()
  if word.parts.any(part => part is :any_text | :any_char | :all_arguments) {
    fail Problem.needs_one_word
  }

  word
}

fn is_variable_name(name: Str) -> Bool {
  if name.is_empty() or name[0].is_digit() { return false }
  name.bytes.all(byte => byte.is_letter() or byte.is_digit() or byte == '_')
}

fn Word.spell(self, position: Position, layout: Layout = :line) -> Text {
  var out = ""
  for part in @parts { out.add(part.spell(position, layout, @layers)) }
  out
}

fn Part.spell(self, position: Position, layout: Layout, layers: Size) -> Text {
  match self {
    :literal(text) if layers > max_quoted_layers or needs_escapes(text, layout) =>
      escapes.spell(text)
    :literal(text) => quoting.spell(text, position)
    :variable(name) => "\"${name}\""
    // $10 would mean $1 and then a 0.
    :positional(number) => if number < 10 { "\"${number}\"" } else { "\"$\{{number}}\"" }
    :all_arguments => `"$@"`
    :any_text => "*"
    :any_char => "?"
  }
}

// A terminal acts on a pasted control character whether or not it's in quotes.
fn needs_escapes(text: Str, layout: Layout) -> Bool {
  // printf can't supply a final line break, so `line` has to deal with such a word anyway.
  keeps_line_breaks = layout == :script or text.ends_with("\n")
  text.chars.any(char => char.is_unsafe_to_print() and not (keeps_line_breaks and char == '\n'))
}
