// Writes text as backslash escapes that the shell's printf turns back into it. POSIX quotes have no
// escapes of their own, and $'…' is missing from shells that are still common, such as dash.

// Returns shell text that stands for exactly `text`, as a word or as part of one. It's printable
// ASCII, apart from any line breaks that `text` ends with.
pub fn spell(text: Str) -> Text {
  // $(…) drops line breaks from the end of what's printed, so those have to stay outside it.
  body = text.trim_end_chars("\n")
  printed = "\"$(printf %b '{encode(body)}')\""
  if body.size == text.size { printed } else { "{printed}'{text[body.size..]}'" }
}

fn encode(text: Str) -> Text {
  var out = ""
  for byte in text.bytes {
    match byte {
      '\n' => out.add(`\n`)
      '\t' => out.add(`\t`)
      // " and ! are escaped because history expansion doesn't always see the quotes inside $(…).
      // \ is escaped by number because \\ would double at each layer.
      '\'' | '"' | '!' | '\\' => add_octal(edit out, byte)
      ' '..='~' => out.push(byte)
      else => add_octal(edit out, byte)
    }
  }

  out
}

// This always writes three digits, so that a digit after it isn't taken for part of it.
fn add_octal(edit out: Text, byte: u8) {
  out.add(`\0`)
  out.push('0' + byte / 64)
  out.push('0' + byte / 8 % 8)
  out.push('0' + byte % 8)
}
