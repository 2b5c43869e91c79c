// A command's output, used as a word.
//
// Inside another command, "$(a)" would lose a's status. So each output is first taken into a helper
// variable, as in `_output_1=$( a ) && b "$_output_1"`. Each command numbers its helpers from 1,
// since it expands them all before anything else can set one.

part of sh

// What `source` writes to standard output, less its final line breaks, as exactly one word. If it
// fails, the command that has the word doesn't happen, and ends with its status.
pub fn output_of(take source: any Runnable) -> Word {
  claim result.items() == [Item.output(Box.of((old source).to_script().tree()))]

  Word { parts: [:output(Box.of(source.to_node()))] }
}

// These three move each output's command to the end of `sources`, and leave a helper in its place.

fn Word.move_outputs(edit self, edit sources: List<Node>) {
  claim trees_of(sources) == trees_of(old sources) + outputs_in((old self).items())
  claim @items() == with_helpers((old self).items(), old sources.size)

  for edit part in @parts {
    if part is :output(source) {
      sources.push(source.value)
      part = :helper(sources.size)
    }
  }
}

fn Command.move_outputs(edit self, edit sources: List<Node>) {
  for edit setting in @environment { setting.value.move_outputs(edit sources) }
  @program.move_outputs(edit sources)
  for edit argument in @arguments { argument.move_outputs(edit sources) }
}

fn Redirection.move_outputs(edit self, edit sources: List<Node>) {
  match edit @target {
    :read_file(path) | :write_file(path) | :append_file(path) => path.move_outputs(edit sources)
    :duplicate(_) => {}
  }
}

// The whole of this, with its outputs taken first. It's then no longer one command, so a later
// redirection covers them too.
fn Runnable.to_node(take self) -> Node {
  claim result.tree() == (old self).to_script().tree()

  Script { sources, node } = @to_script()
  var captures: Node? = none
  for at, source in take sources {
    capture = Node.capture(:helper(at + 1), source)
    captures = if take captures is some(earlier) {
      chain(earlier, :and_then, capture)
    } else {
      capture
    }
  }

  if take captures is some(all) { chain(all, :and_then, node) } else { node }
}
