// Words, which are made of literal text, variables, wildcards and outputs.

part of sh

// Each layer of quotes can triple a word's size, while escapes grow by a few bytes each. Quotes are
// easier to read, so they're used for as many layers as people write by hand.
const max_quoted_layers = 3

// A shell would drop a null byte, or cut the word short at it.
type LiteralText = Text where not it.has(0)
type VariableName = Text where is_variable_name(it)

type Part =
  | literal(LiteralText)
  | variable(VariableName)
  | positional(Size)
  | all_arguments
  | any_text
  | any_char
  | last_status
  // This becomes a helper when its command becomes a Script.
  | output(Box<Node>)
  // These become a variable and its name when their Script is rendered.
  | helper(Size)
  | helper_name(Size)

// One word of a command. Only its variables, wildcards and outputs expand.
pub type Word {
  parts: List<Part>,
  // How many levels of commands are nested in it.
  layers: Size = 0,
} where parts.size > 0
  // Each literal is quoted by itself, so "i" and then "f" would spell a keyword.
  claim every at in 1..@parts.size {
    @parts[at - 1] is not :literal(_) or @parts[at] is not :literal(_)
  }

// The bytes, parameters and wildcards that a shell has to find in this word.
spec fn Word.items(self) -> [Item] { items_of(@parts) }

spec fn items_of(parts: [Part]) -> [Item] { parts.flat_map(part => part.items()) }

spec fn Part.items(self) -> [Item] {
  match self {
    :literal(text) => literally(text)
    :variable(name) => [:parameter(name.bytes)]
    :positional(number) if number < 10 => [:parameter(signed_decimal(number))]
    :positional(number) => [:parameter(['{'] + signed_decimal(number) + ['}'])]
    :all_arguments => [:parameter(['@'])]
    :any_text => [:wildcard('*')]
    :any_char => [:wildcard('?')]
    :last_status => [:parameter(['?'])]
    :output(source) => [:output(Box.of(source.tree()))]
    :helper(number) => [:helper(number)]
    :helper_name(number) => [:helper_name(number)]
  }
}

// Its text, if it's a single literal.
spec fn Word.text(self) -> [u8] {
  if @parts is [:literal(text)] { text } else { [] }
}

spec fn Word.is_harmless(self, position: Position) -> Bool {
  @layers <= max_quoted_layers and is_harmless(@text(), position)
}

// What can be given where a word is expected: a Word, or text, which is always literal.
pub trait Argument { to_word(self) -> Word fails Problem }

pub Word is Argument {
  fn to_word(self) -> Word {
    claim succeeds and result == self

    self
  }
}

pub Str is Argument {
  fn to_word(self) -> Word {
    claim fails == @has(0)
    claim if succeeds { result.items() == literally(self) }

    literal(self)
  }
}

pub Text is Argument {
  fn to_word(self) -> Word {
    claim fails == @has(0)
    claim if succeeds { result.items() == literally(self) }

    literal(self)
  }
}

// A word that arrives as exactly `text`. Fails if that contains a null byte.
pub fn literal(text: Str) -> Word fails Problem {
  claim fails == text.has(0)
  claim if succeeds { result.items() == literally(text) }

  if text.has(0) { fail Problem.null_byte }
  Word { parts: [:literal(text)] }
}

// A variable's value, which is never split into words or matched against file names.
pub fn variable(name: Str) -> Word fails Problem {
  claim succeeds == is_name(name)
  claim if succeeds { result.items() == [Item.parameter(name.bytes)] }

  if not is_variable_name(name) { fail Problem.invalid_variable_name }
  Word { parts: [:variable(name)] }
}

// One of the arguments that the script was given: "$1" for 1.
pub fn positional(number: Size) -> Word {
  spec digits = signed_decimal(number)
  claim result.items()
    == [Item.parameter(if number < 10 { digits } else { ['{'] + digits + ['}'] })]

  Word { parts: [:positional(number)] }
}

// "$@", which gives one word for each argument that the script was given.
pub fn all_arguments() -> Word {
  claim result.items() == [Item.parameter(['@'])]

  Word { parts: [:all_arguments] }
}

// The wildcard *, which matches any run of characters in a file's name.
pub fn any_text() -> Word {
  claim result.items() == [Item.wildcard('*')]

  Word { parts: [:any_text] }
}

// The wildcard ?, which matches one character in a file's name.
pub fn any_char() -> Word {
  claim result.items() == [Item.wildcard('?')]

  Word { parts: [:any_char] }
}

// Adds `more` to the end of this word, as in `variable("HOME").plus("/my logs/").plus(any_text())`.
pub fn Word.plus(take self, more: any Argument) -> Word fails Problem {
  claim succeeds == (more.to_word() succeeds)
  claim if succeeds {
    result.items() == (old self).items() + more.to_word().items()
  }

  var word = take self
  word.append(more.to_word())
  word
}

fn Word.append(edit self, ending: Word) {
  claim @items() == (old self).items() + ending.items()

  for at, part in ending.parts {
    invariant @items() == (old self).items() + items_of(ending.parts[..at])

    @add(part)
  }

  @layers = max(@layers, ending.layers)
}

// Neighboring literals are merged.
fn Word.add(edit self, take part: Part) {
  claim @items() == (old self).items() + part.items()

  if part is :literal(text) and @parts.last() is some(:literal(before)) {
    @parts[@parts.size - 1] = :literal(before + text)
  } else {
    @parts.push(part)
  }
}

// Refuses what may become several words. Shells disagree about those in a path or a value.
fn single_word(argument: any Argument) -> Word {
  claim succeeds == (argument.to_word() returns given and is_one_word(given.items()))
  claim if succeeds { result == argument.to_word() }

  word = argument.to_word()
  if word.parts.any(part => part is :any_text | :any_char | :all_arguments) {
    fail Problem.needs_one_word
  }

  word
}

fn is_variable_name(name: Str) -> Bool {
  claim result == is_name(name)

  if name.is_empty() or name[0].is_digit() { return false }
  name.bytes.all(byte => byte.is_letter() or byte.is_digit() or byte == '_')
}

fn Word.spell(self, position: Position, layout: Layout = :line) -> Text {
  claim stands_for(result, @items()) and is_printable(result)
  claim if position == :program { is_program_name(result) }
  claim if @is_harmless(position) { result == @text() }

  // Even an empty literal has to leave a word behind.
  claim result.size > 0 and result.bytes.last() != '\n'

  var out = ""
  for at, part in @parts {
    invariant stands_for(out, items_of(@parts[..at])) and is_printable(out)

    // Of any two neighbors, one isn't a literal, and it keeps the whole from being a keyword.
    invariant if position == :program { is_program_name(out) }
    invariant (at == 0) == out.is_empty()
    invariant if at > 0 and @parts[at - 1] is not :literal(_) { token_model.cannot_be_keyword(out) }

    spelled = part.spell(position, layout, @layers)
    proof token_model.joins_program_name(out, spelled)
    proof shell_model.reads_in_turn(:unquoted, out, spelled)
    out.add(spelled)
  }

  out
}

fn Part.spell(self, position: Position, layout: Layout, layers: Size) -> Text {
  claim stands_for(result, @items()) and result.size > 0 and is_printable(result)
  claim if position == :program { is_program_name(result) }
  claim self is :literal(_) or result[0] is '"' | '*' | '?'
  claim if self is :literal(text) and layers <= max_quoted_layers and is_harmless(text, position) {
    result == text
  }

  match self {
    :literal(text) if layers > max_quoted_layers or needs_escapes(text, layout) =>
      escapes.spell(text)
    :literal(text) => quoting.spell(text, position)
    :variable(name) => spell_parameter(name)
    // $10 would mean $1 and then a 0.
    :positional(number) => spell_parameter(if number < 10 { "{number}" } else { "\{{number}}" })
    :all_arguments => spell_parameter("@")
    :any_text => "*"
    :any_char => "?"
    :last_status => spell_parameter("?")
    :output(_) | :helper(_) | :helper_name(_) =>
      panic("outputs and helpers are replaced before they're written")
  }
}

// The quotes stop the value from being split or matched, and end the name.
fn spell_parameter(name: Str) -> Text {
  proved require shell_model.is_parameter(name)

  claim stands_for(result, [Item.parameter(name.bytes)]) and result.size > 0
  claim is_printable(result) and result[0] == '"'

  proof shell_model.reads_name(name)
  proof shell_model.reads_in_turn(:unquoted, `"$`, name)
  proof shell_model.reads_in_turn(:unquoted, `"$` + name, `"`)
  `"$` + name + `"`
}

// A terminal acts on a pasted control character whether or not it's in quotes.
fn needs_escapes(text: Str, layout: Layout) -> Bool {
  claim result or is_printable(text) by { terminal_model.chars_are_code_points(text) }
  claim if terminal_model.is_printable_ascii(text)
      and (layout != :long_line or not (text.has('`') or text.has('!'))) {
    not result
  }

  // dash crashes on a word with thousands of $(…), so one has to do for the whole literal.
  if layout == :long_line and could_close_seam(text) { return true }

  // printf can't supply a final line break, so `line` has to deal with such a word anyway.
  keeps_line_breaks = layout == :script or text.ends_with("\n")
  text.chars.any(char => char.is_unsafe_to_print() and not (keeps_line_breaks and char == '\n'))
}
