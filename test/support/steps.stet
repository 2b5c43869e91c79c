// Small commands and words that many tests build on.

import sh { command, output_of, variable }

pub fn echo(word: any sh.Argument) -> sh.Command { command("echo").arg(word) }
pub fn echo_variable(name: Str) -> sh.Command { echo(variable(name)) }

// The output of a source that fails with status 3.
pub fn failed_output() -> sh.Word { output_of(command("exit", ["3"])) }
