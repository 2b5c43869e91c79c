// A command's output, used as a word or a line at a time.
//
// Inside another command, "$(a)" would lose a's status. So each output is first taken into a helper
// variable, as in `if _output_1=$( a ); then b "$_output_1"; else ( exit "$?" ); fi`. Each command
// numbers its helpers from 1, since it expands them all before anything else can set one.

part of sh

// What `source` writes to standard output, less its final line breaks, as exactly one word. If it
// fails, the command that has the word doesn't happen, and fails with its status.
pub fn output_of(take source: any Runnable) -> Word {
  claim result.items() == [Item.output(Box.of((old source).to_script().tree()))]

  Word { parts: [:output(Box.of(source.to_node()))] }
}

// Whatever `source` is, its output reaches `program` only as one variable, which the model reads
// only between double quotes. And `program` only runs if `source` succeeds.
pub proof fn output_is_only_data(program: Text, source: Script) {
  claim if command(program) returns alone
      and alone.arg(output_of(source)) returns built
      and built.script() returns text {
    parse(text) is some(:conditional(:capture(variable, _), user, otherwise))
      and variable is :parameter(_)
      and user == Tree.simple([], [literally(program), [variable]])
      and otherwise == failing_tree()
  }

  if command(program) returns alone
      and alone.arg(output_of(source)) returns built
      and built.to_script() returns script
      and script.helper_stem() returns found {
    takes_one_output(program, source.tree(), found else "")
  }
}

// Under `set -e`, a command's outputs give it no new way to fail without stopping the shell, and
// each step in it that would stop the shell still does.
pub proof fn outputs_keep_set_e(script: Script) {
  claim can_fail_unheeded(script.tree()) == can_fail_unheeded(script.command())
  claim every step: Tree {
    if heeds(script.command(), step) { heeds(script.tree(), step) }
  }
}

// Runs `source` to its end, and then `body` once for each line of its output that isn't empty, with
// the variable `name` set to that line. It stops at the first failure of either, with that status.
// The body's input is empty, and the whole loop runs in a subshell.
pub fn for_each_line(name: Str, take source: any Runnable, take body: any Runnable) -> Script
    fails Problem {
  claim succeeds == is_name(name)
  claim if succeeds {
    result.tree() == loop_tree(name, (old source).to_script().tree(), (old body).to_script().tree())
      and result.outputs().is_empty()
  }

  // Each step that would stop a shell under `set -e` still does in the loop.
  claim if succeeds {
    every step: Tree {
      if heeds((old body).to_script().tree(), step) { heeds(result.tree(), step) }
    }
  }

  claim if succeeds { not can_fail_unheeded(result.tree()) }

  if not is_variable_name(name) { fail Problem.invalid_variable_name }

  // One helper holds the whole output, and then each line. `read` can't be given `name` itself,
  // which might be IFS or LC_ALL.
  rounds = Script { node: :while_loop(read_unless_failed(), round(name, body.to_script())) }
  feeding = print_lines().pipe(rounds)

  // If dash thinks that the input is closed, it closes the pipe when the first round ends.
  open_input = Script { node: :redirected(plain_command(["exec"]), [no_input()]) }

  // An && will do here, since `set -e` sees the subshell fail.
  capture = Script { node: :capture(:helper(1), source.to_node()) }
  capture.and_then(open_input).and_then(feeding).in_subshell()
}

// A loop that ends early leaves this with no reader, and that mustn't show, even under `pipefail`.
// It's a stage of its own, so the body doesn't get its trap.
fn print_lines() -> Script {
  claim result.tree() == printing_tree()

  ignore_signal = Script { node: plain_command(["trap", "", "PIPE"]) }
  no_errors = Redirection { descriptor: 2, target: :write_file(word_of(:literal("/dev/null"))) }
  print = Node.redirected(on_helper("printf", `%s\n`).node, [no_errors])
  ignore_signal.then(Script { node: chain(print, :or_else, plain_command(["true"])) })
}

// The body's status is tested here, since `set -e` would be ignored in a body that's before an ||.
// A `while` ends with the status of its last round, and the first round sees that of the source.
fn read_unless_failed() -> Node {
  claim result.tree() == reading_tree()

  // In a UTF-8 locale, bash joins two lines if the first ends with part of a character.
  read_line = Node.simple(SimpleCommand {
    environment: [
      Assignment { name: "IFS", value: word_of(:literal("")) },
      Assignment { name: "LC_ALL", value: word_of(:literal("C")) },
    ],
    program: word_of(:literal("read")),
    arguments: [word_of(:literal("-r")), word_of(:helper_name(1))],
  })

  chain(has_succeeded(), :and_then, read_line)
}

fn has_succeeded() -> Node {
  :simple(SimpleCommand {
    program: word_of(:literal("test")),
    arguments: [word_of(:last_status), word_of(:literal("=")), word_of(:literal("0"))],
  })
}

fn round(name: VariableName, take body: Script) -> Node {
  claim result.tree() == round_tree(name, (old body).tree())

  setting = Script { node: :assignment(Assignment { name, value: word_of(:helper(1)) }) }
  unless_empty = Node.conditional([branch(on_helper("test", "-n"), setting.then(body))], none)
  :redirected(unless_empty, [no_input()])
}

fn no_input() -> Redirection {
  claim result.redirect() == no_input_redirect()

  Redirection { descriptor: 0, target: :read_file(word_of(:literal("/dev/null"))) }
}

fn on_helper(program: LiteralText, option: LiteralText) -> Script {
  claim result.tree() == on_helper_tree(program, option)

  arguments = [word_of(:literal(option)), word_of(:helper(1))].list()
  Script { node: :simple(SimpleCommand { program: word_of(:literal(program)), arguments }) }
}

fn plain_command(texts: [LiteralText]) -> Node {
  proved require texts.size > 0

  claim result.tree() == Tree.simple([], texts.map(text => literally(text)))

  arguments = texts[1..].map(text => word_of(:literal(text)))
  :simple(SimpleCommand { program: word_of(:literal(texts[0])), arguments })
}

fn word_of(take part: Part) -> Word {
  claim result.items() == (old part).items()

  Word { parts: [part] }
}

// These four move each output's command to the end of `sources`, and leave a helper in its place.

fn Word.move_outputs(edit self, edit sources: List<Node>) {
  claim trees_of(sources) == trees_of(old sources) + outputs_in((old self).items())
  claim @items() == with_helpers((old self).items(), old sources.size)
  claim if (old @parts) is [:literal(_)] { self == old self and sources == old sources }

  spec given = @parts
  for at, edit part in @parts {
    invariant trees_of(sources) == trees_of(old sources) + outputs_in(items_of(given[..at]))
    invariant items_of(@parts[..at]) == with_helpers(items_of(given[..at]), old sources.size)
    invariant @parts[at..] == given[at..]
    invariant if given is [:literal(_)] { @parts == given and sources == old sources }
    invariant every index in 0..at {
      (@parts[index] is :literal(_)) == (given[index] is :literal(_))
    }

    proof helpers_in_turn(items_of(given[..at]), part.items(), old sources.size)
    part.move_output(edit sources)
  }
}

fn Part.move_output(edit self, edit sources: List<Node>) {
  claim trees_of(sources) == trees_of(old sources) + outputs_in((old self).items())
  claim @items() == with_helpers((old self).items(), old sources.size)

  if self is :output(source) {
    sources.push(source.value)
    self = :helper(sources.size)
  }
}

// Returns the commands whose output this used.
fn SimpleCommand.take_outputs(edit self) -> List<Node> {
  spec settings = (old self).settings()
  spec words = (old self).words()
  spec in_values = outputs_in_all(values_of(settings))
  claim trees_of(result) == in_values + outputs_in_all(words)
  claim @settings() == settings_with_helpers(settings)
  claim @words() == words_with_helpers(words, in_values.size)
  claim if (old self).is_harmless() { self == old self and result.is_empty() }

  var sources = List<Node>()
  for at, edit setting in @environment {
    invariant trees_of(sources) == outputs_in_all(values_of(settings[..at]))
    invariant @settings()[..at] == settings_with_helpers(settings[..at])
    invariant @environment[at..] == (old @environment)[at..]

    setting.value.move_outputs(edit sources)
  }

  @program.move_outputs(edit sources)
  for at, edit argument in @arguments {
    invariant trees_of(sources) == in_values + outputs_in_all(words[..at + 1])
    invariant @words()[..at + 1] == words_with_helpers(words[..at + 1], in_values.size)
    invariant @arguments[at..] == (old @arguments)[at..]
    invariant if (old self).is_harmless() { self == old self and sources.is_empty() }

    argument.move_outputs(edit sources)
  }

  sources
}

fn Redirection.move_outputs(edit self, edit sources: List<Node>) {
  spec given = (old self).redirect()
  claim trees_of(sources) == trees_of(old sources) + outputs_in(given.target)
  claim @redirect() == Redirect { ..given, target: with_helpers(given.target, old sources.size) }

  match edit @target {
    :read_file(path) | :write_file(path) | :append_file(path) => path.move_outputs(edit sources)
    :duplicate(_) => {}
  }
}

// The whole of this, with its outputs taken first and its own comments above those. It's then no
// longer one command, so a later redirection covers the outputs too.
fn Runnable.to_node(take self) -> Node {
  claim result.tree() == (old self).to_script().tree()

  Script { comments, sources, node } = @to_script()
  spec outputs = trees_of(sources)
  var captures: Node? = none
  for at, source in take sources {
    invariant optional_tree(captures) == captures_of(outputs[..at])

    capture = Node.capture(:helper(at + 1), source)
    captures = if take captures is some(earlier) {
      chain(earlier, :and_then, capture)
    } else {
      capture
    }
  }

  condition = take captures else return node.under(comments)

  // `set -e` ignores a failure in a condition, as it does before an &&, so a subshell repeats it.
  // In a trap, dash would give a bare `exit` the status from before the trap.
  Node.conditional([Branch { condition, body: node }], fail_with(:last_status)).under(comments)
}

fn fail_with(take status: Part) -> Node {
  claim result.tree() == Tree.subshell(:simple([], [literally("exit"), (old status).items()]))

  :subshell(:simple(SimpleCommand {
    program: word_of(:literal("exit")),
    arguments: [word_of(status)],
  }))
}
