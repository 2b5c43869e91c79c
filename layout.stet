// Turns commands into text.

part of sh

// Returns the command as a single line, which has no line breaks or other control characters.
pub fn Command.line(self) -> Text {
  var out = @program.spell(:program)
  for argument in @arguments { out.add(" {argument.spell(:argument)}") }
  without_line_breaks(out)
}

// A word that ends with a line break can only be written with a real one. So the whole text, which
// never ends with one, is escaped and given to eval.
fn without_line_breaks(take text: Text) -> Text {
  if text.has('\n') { "eval {escapes.spell(text)}" } else { text }
}
