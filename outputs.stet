// A command's output, used as a word.
//
// Inside another command, "$(a)" would lose a's status. So each output is first taken into a helper
// variable, as in `if _output_1=$( a ); then b "$_output_1"; else ( exit "$?" ); fi`. Each command
// numbers its helpers from 1, since it expands them all before anything else can set one.

part of sh

// What `source` writes to standard output, less its final line breaks, as exactly one word. If it
// fails, the command that has the word doesn't happen, and fails with its status.
pub fn output_of(take source: any Runnable) -> Word {
  claim result.items() == [Item.output(Box.of((old source).to_script().tree()))]

  Word { parts: [:output(Box.of(source.to_node()))] }
}

// Whatever `source` is, its output reaches `program` only as one variable, which the model reads
// only between double quotes. And `program` only runs if `source` succeeds.
pub proof fn output_is_only_data(program: Text, source: Script) {
  claim if command(program) returns alone
      and alone.arg(output_of(source)) returns built
      and built.script() returns text {
    parse(text) is some(:conditional(:capture(variable, _), user, otherwise))
      and variable is :parameter(_)
      and user == Tree.simple([], [literally(program), [variable]])
      and otherwise == failing_tree()
  }

  if command(program) returns alone
      and alone.arg(output_of(source)) returns built
      and built.to_script() returns script
      and script.helper_stem() returns found {
    takes_one_output(program, source.tree(), found else "")
  }
}

// Under `set -e`, a command's outputs give it no new way to fail without stopping the shell, and
// each step in it that would stop the shell still does.
pub proof fn outputs_keep_set_e(script: Script) {
  claim can_fail_unheeded(script.tree()) == can_fail_unheeded(script.command())
  claim every step: Tree {
    if heeds(script.command(), step) { heeds(script.tree(), step) }
  }
}

// These four move each output's command to the end of `sources`, and leave a helper in its place.

fn Word.move_outputs(edit self, edit sources: List<Node>) {
  claim trees_of(sources) == trees_of(old sources) + outputs_in((old self).items())
  claim @items() == with_helpers((old self).items(), old sources.size)
  claim if (old @parts) is [:literal(_)] { self == old self and sources == old sources }

  spec given = @parts
  for at, edit part in @parts {
    invariant trees_of(sources) == trees_of(old sources) + outputs_in(items_of(given[..at]))
    invariant items_of(@parts[..at]) == with_helpers(items_of(given[..at]), old sources.size)
    invariant @parts[at..] == given[at..]
    invariant if given is [:literal(_)] { @parts == given and sources == old sources }
    invariant every index in 0..at {
      (@parts[index] is :literal(_)) == (given[index] is :literal(_))
    }

    proof helpers_in_turn(items_of(given[..at]), part.items(), old sources.size)
    part.move_output(edit sources)
  }
}

fn Part.move_output(edit self, edit sources: List<Node>) {
  claim trees_of(sources) == trees_of(old sources) + outputs_in((old self).items())
  claim @items() == with_helpers((old self).items(), old sources.size)

  if self is :output(source) {
    sources.push(source.value)
    self = :helper(sources.size)
  }
}

// Returns the commands whose output this used.
fn SimpleCommand.take_outputs(edit self) -> List<Node> {
  spec settings = (old self).settings()
  spec words = (old self).words()
  spec in_values = outputs_in_all(values_of(settings))
  claim trees_of(result) == in_values + outputs_in_all(words)
  claim @settings() == settings_with_helpers(settings)
  claim @words() == words_with_helpers(words, in_values.size)
  claim if (old self).is_harmless() { self == old self and result.is_empty() }

  var sources = List<Node>()
  for at, edit setting in @environment {
    invariant trees_of(sources) == outputs_in_all(values_of(settings[..at]))
    invariant @settings()[..at] == settings_with_helpers(settings[..at])
    invariant @environment[at..] == (old @environment)[at..]

    setting.value.move_outputs(edit sources)
  }

  @program.move_outputs(edit sources)
  for at, edit argument in @arguments {
    invariant trees_of(sources) == in_values + outputs_in_all(words[..at + 1])
    invariant @words()[..at + 1] == words_with_helpers(words[..at + 1], in_values.size)
    invariant @arguments[at..] == (old @arguments)[at..]
    invariant if (old self).is_harmless() { self == old self and sources.is_empty() }

    argument.move_outputs(edit sources)
  }

  sources
}

fn Redirection.move_outputs(edit self, edit sources: List<Node>) {
  spec given = (old self).redirect()
  claim trees_of(sources) == trees_of(old sources) + outputs_in(given.target)
  claim @redirect() == Redirect { ..given, target: with_helpers(given.target, old sources.size) }

  match edit @target {
    :read_file(path) | :write_file(path) | :append_file(path) => path.move_outputs(edit sources)
    :duplicate(_) => {}
  }
}
