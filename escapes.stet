// Writes text as backslash escapes that the shell's printf turns back into it. POSIX quotes have no
// escapes of their own, and $'…' is missing from shells that are still common, such as dash.

import ./quoting
import ./shell_model { items_read, literally, mode_after, stands_for }
import ./terminal_model { is_printable, is_printable_ascii }

// Returns shell text that stands for exactly `text`, as a word or as part of one. It's printable
// ASCII, apart from any line breaks that `text` ends with.
pub fn spell(text: Str) -> Text {
  claim if not text.has(0) { stands_for(result, literally(text)) }
  claim result.size > 0 and result[0] == '"'
  claim is_printable(result)
  claim if text.bytes.last() != '\n' { is_printable_ascii(result) }

  // $(…) drops line breaks from the end of what's printed, so those have to stay outside it.
  body = text.trim_end_chars("\n")
  if body.size == text.size { return substitution(body) }
  line_breaks = text[body.size..]
  printed = substitution(body)
  quoted = quoting.spell(line_breaks, :argument)
  proof shell_model.reads_in_turn(:unquoted, printed, quoted)
  printed + quoted
}

fn substitution(text: Str) -> Text {
  proved require text.bytes.last() != '\n'

  claim if not text.has(0) { stands_for(result, literally(text)) }
  claim result.size > 0 and result[0] == '"' and is_printable_ascii(result)

  opening = `"$(printf %b '`
  operand = encode(text)
  closing = `')"`
  prove mode_after(:unquoted, opening) == :operand([]) by {
    unfold mode_after(:unquoted, opening) 15
  }

  prove items_read(:unquoted, opening) == [] by { unfold items_read(:unquoted, opening) 15 }
  proof shell_model.reads_in_turn(:unquoted, opening, operand)
  proof shell_model.reads_in_turn(:unquoted, opening + operand, closing)
  opening + operand + closing
}

// Returns printable ASCII that `printf %b` turns into `text`.
pub fn encode(text: Str) -> Text {
  claim if not text.has(0) { prints(result, [], text) }
  claim is_printable_ascii(result)

  var out = ""
  for at, byte in text.bytes {
    invariant if not text.has(0) { prints(out, [], text.bytes[..at]) }

    escape = encode_byte(byte)
    proof shell_model.reads_in_turn(:operand([]), out, escape)
    out.add(escape)
  }

  out
}

fn encode_byte(byte: u8) -> Text {
  claim if byte != 0 {
    every before: List<u8> { prints(result, before, before + [byte]) }
  }

  claim is_printable_ascii(result)

  match byte {
    '\n' => `\n`
    '\t' => `\t`
    // " and ! are escaped because history expansion doesn't always see the quotes inside $(…).
    // \ is escaped by number because \\ would double at each layer.
    '\'' | '"' | '!' | '\\' => octal(byte)
    ' '..='~' => Text.of([byte])
    else => octal(byte)
  }
}

// This always writes three digits, so that a digit after it isn't taken for part of it.
fn octal(byte: u8) -> Text {
  Text.of(['\\', '0', '0' + byte / 64, '0' + byte / 8 % 8, '0' + byte % 8])
}

// Whether reading `source` in printf's operand takes what it prints from `before` to `after`.
spec fn prints(source: [u8], before: [u8], after: [u8]) -> Bool {
  mode_after(:operand(before), source) == :operand(after)
    and items_read(:operand(before), source) == []
}
