// Writes text so that a POSIX shell reads it back unchanged.

import ./shell_model { is_reserved, items_read, literally, mode_after, stands_for }
import ./terminal_model { is_printable }
import ./token_model { is_program_name }

// Where a word stands. The shell gives more spellings a meaning in a command's first word.
pub type Position = program | argument

// This lists what's known to be safe, so anything that was overlooked gets quoted. It leaves out
// all of non-ASCII, since the locale decides which of those bytes separate words.
const harmless = ascii_set_where(byte => {
  byte is 'a'..='z' | 'A'..='Z' | '0'..='9' | '_' | '-' | '.' | '/' | ':' | ',' | '+' | '=' | '@'
    | '%'
})

// POSIX's reserved words that are made of harmless characters, and then those that other shells
// add.
const reserved_words: List<Text> = [
  "case", "do", "done", "elif", "else", "esac", "fi", "for", "if", "in", "then", "until", "while",
  "coproc", "end", "foreach", "function", "namespace", "nocorrect", "repeat", "select", "time",
]

// Returns shell text that stands for exactly `text`, as a word or as part of one.
pub fn spell(text: Str, position: Position) -> Text {
  claim if not text.has(0) { stands_for(result, literally(text)) }
  claim result.size > 0
  claim if is_printable(text) { is_printable(result) }
  claim if position == :program { is_program_name(result) }
  claim (result == text) == is_harmless(text, position)

  if needs_no_quotes(text, position) { return text }
  if text.is_empty() { return "''" }

  // Double quotes save writing each apostrophe as '\'', which the next layer would quote again.
  if text.has('\'') and not text.bytes.any(is_special_in_double_quotes) {
    return double_quoted(text)
  }

  single_quoted(text)
}

// The words that NOTES.md promises to leave unquoted.
pub spec fn is_harmless(text: [u8], position: Position) -> Bool {
  is_plain = text.size > 0 and every byte in text {
    byte is 'a'..='z' | 'A'..='Z' | '0'..='9' or "_-./:,+=@%".has(byte)
  }

  is_plain and match position {
    :argument => text == "=" or text[0] != '='
    :program => not is_reserved(text)
      and not text.has('=')
      and text[0] is not '-' | '+'
      and (text == ":" or text.last() != ':')
  }
}

pub fn needs_no_quotes(text: Str, position: Position) -> Bool {
  claim result == is_harmless(text, position)
  claim if result { text.size > 0 and stands_for(text, literally(text)) } by {
    shell_model.reads_plainly(:unquoted, text)
  }

  if text.is_empty() or not text.bytes.all(byte => harmless.has(byte)) { return false }

  match position {
    // zsh, which people often paste into, replaces =name with a program's path.
    :argument => text.size == 1 or text[0] != '='
    :program => not is_special_as_program(text)
  }
}

fn is_special_as_program(text: Str) -> Bool {
  is_assignment = text.has('=')
  is_reserved = reserved_words.any(word => word == text) or text.size > 1 and text.ends_with(":")

  // `sh -c` would take a line that began this way for its own options.
  is_option = text.starts_with("-") or text.starts_with("+")
  is_assignment or is_reserved or is_option
}

// An interactive shell may expand ! from its history, even between double quotes.
fn is_special_in_double_quotes(byte: u8) -> Bool { byte is '$' | '`' | '"' | '\\' | '!' }

fn double_quoted(text: Str) -> Text {
  proved require not text.bytes.any(is_special_in_double_quotes)

  claim if not text.has(0) { stands_for(result, literally(text)) } by {
    shell_model.reads_plainly(:double_quoted, text)
    shell_model.reads_in_turn(:unquoted, "\"", text)
  }

  claim result.size > text.size and result[0] == '"'
  claim if is_printable(text) { is_printable(result) }

  "\"{text}\""
}

// Puts each run of other characters in single quotes, and a backslash before each apostrophe.
fn single_quoted(text: Str) -> Text {
  claim if not text.has(0) { stands_for(result, literally(text)) }
  claim text.is_empty() or (result.size > text.size and result[0] is '\'' | '\\')
  claim if is_printable(text) { is_printable(result) }

  var out = List<u8>(), is_open = false

  // `out` ends with the run of `text` that begins at `start`, which may stop inside a character.
  spec var start = 0
  spec var before_run: [u8] = []
  for at, byte in text.bytes {
    invariant if not text.has(0) {
      mode_after(:unquoted, out) == if is_open { :single_quoted } else { :unquoted }
    }

    invariant if not text.has(0) { items_read(:unquoted, out) == literally(text.bytes[..at]) }
    invariant 0 <= start <= at and text.is_boundary(start) and is_open == (start < at)
    invariant out == before_run + text.bytes[start..at]
    invariant if is_printable(text) { is_printable(before_run) }

    prove if is_printable(text) and text.is_boundary(at) { is_printable(out) }

    spec before = out
    needs_quotes = byte != '\''
    if needs_quotes != is_open { out.push('\'') }
    if not needs_quotes { out.push('\\') }
    out.push(byte)
    if not needs_quotes {
      spec before_run = out
      spec start = at + 1
    } else if not is_open {
      spec before_run = before + "'"
    }

    is_open = needs_quotes
  }

  prove if is_printable(text) { is_printable(out) and is_printable(out + "'") } by {
    terminal_model.slice_is_printable(text, start, text.size)
  }

  if is_open { out.push('\'') }
  out.into_text() else panic("quotes are only added between characters")
}
