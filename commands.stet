// Commands, and the ways to combine them.

part of sh

// A program and its arguments.
pub type Command { program: Word, arguments: List<Word> = [] }

// Runs `program`, which may be text or a Word, with some literal arguments.
pub fn command(program: any Argument, arguments: [Text] = []) -> Command fails Problem {
  Command { program: program.to_word() }.args(arguments)
}

// Adds an argument. Text is passed literally.
pub fn Command.arg(take self, argument: any Argument) -> Command fails Problem {
  var longer = take self
  longer.arguments.push(argument.to_word())
  longer
}

// Adds an argument for each item.
pub fn Command.args<T: Argument>(take self, arguments: [T]) -> Command fails Problem {
  var longer = take self
  for argument in arguments { longer.arguments.push(argument.to_word()) }
  longer
}
