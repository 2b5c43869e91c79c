// Turns commands into text.

part of sh

// Returns the command as a single line, with no line break at its end.
pub fn Command.line(self) -> Text {
  var out = @program.spell(:program)
  for argument in @arguments { out.add(" {argument.spell(:argument)}") }
  out
}
