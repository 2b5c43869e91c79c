// A command's output, used as a word or a line at a time.
//
// Inside another command, "$(a)" would lose a's status. So each output is first taken into a helper
// variable, as in `_output_1=$( a ) && b "$_output_1"`. Each command numbers its helpers from 1,
// since it expands them all before anything else can set one.

part of sh

// What `source` writes to standard output, less its final line breaks, as exactly one word. If it
// fails, the command that has the word doesn't happen, and ends with its status.
pub fn output_of(take source: any Runnable) -> Word {
  claim result.items() == [Item.output(Box.of((old source).to_script().tree()))]

  Word { parts: [:output(Box.of(source.to_node()))] }
}

// Runs `source` to its end, and then `body` once for each line of its output that isn't empty, with
// the variable `name` set to that line. It stops at the first failure of either, with that status.
// The body's input is empty, and the whole loop runs in a subshell.
pub fn for_each_line(name: Str, take source: any Runnable, take body: any Runnable) -> Script
    fails Problem {
  claim succeeds == is_name(name)
  claim if succeeds {
    result.tree() == loop_tree(name, (old source).to_script().tree(), (old body).to_script().tree())
  }

  // One helper holds the whole output, and then each line. `read` can't be given `name` itself,
  // which might be IFS or LC_ALL.
  helper = Word { parts: [:helper(1)] }
  print = command("printf", [`%s\n`]).arg(helper)

  // In a UTF-8 locale, bash joins two lines if the first ends with part of a character.
  read =
    command("read", ["-r"]).arg(Word { parts: [:helper_name(1)] }).env("IFS", "").env("LC_ALL", "C")

  // In a trap, dash would give a bare `exit` the status from before the trap.
  stop = command("exit").arg(Word { parts: [:last_status] })
  round = if_then(command("test", ["-n"]).arg(helper), assign(name, helper).then(body))
    .redirect([input_from("/dev/null")])
    .or_else(stop)

  rounds = Script { node: :while_loop(read.to_node(), round.to_node()) }
  Script { sources: [source.to_node()], node: print.pipe(rounds).to_node() }.in_subshell()
}

// These three move each output's command to the end of `sources`, and leave a helper in its place.

fn Word.move_outputs(edit self, edit sources: List<Node>) {
  claim trees_of(sources) == trees_of(old sources) + outputs_in((old self).items())
  claim @items() == with_helpers((old self).items(), old sources.size)

  for edit part in @parts {
    if part is :output(source) {
      sources.push(source.value)
      part = :helper(sources.size)
    }
  }
}

fn Command.move_outputs(edit self, edit sources: List<Node>) {
  for edit setting in @environment { setting.value.move_outputs(edit sources) }
  @program.move_outputs(edit sources)
  for edit argument in @arguments { argument.move_outputs(edit sources) }
}

fn Redirection.move_outputs(edit self, edit sources: List<Node>) {
  match edit @target {
    :read_file(path) | :write_file(path) | :append_file(path) => path.move_outputs(edit sources)
    :duplicate(_) => {}
  }
}

// The whole of this, with its outputs taken first. It's then no longer one command, so a later
// redirection covers them too.
fn Runnable.to_node(take self) -> Node {
  claim result.tree() == (old self).to_script().tree()

  Script { sources, node } = @to_script()
  var captures: Node? = none
  for at, source in take sources {
    capture = Node.capture(:helper(at + 1), source)
    captures = if take captures is some(earlier) {
      chain(earlier, :and_then, capture)
    } else {
      capture
    }
  }

  if take captures is some(all) { chain(all, :and_then, node) } else { node }
}
