// A command's output, used a line at a time.

part of sh

// Runs `source` to its end, and then `body` once for each line of its output that isn't empty, with
// the variable `name` set to that line. It stops at the first failure of either, with that status.
// The body's input is empty, and the whole loop runs in a subshell.
pub fn for_each_line(name: Str, take source: any Runnable, take body: any Runnable) -> Script
    fails Problem {
  claim succeeds == is_name(name)
  claim if succeeds {
    result.tree() == loop_tree(name, (old source).to_script().tree(), (old body).to_script().tree())
      and result.outputs().is_empty()
  }

  // Each step that would stop a shell under `set -e` still does in the loop.
  claim if succeeds {
    every step: Tree {
      if heeds((old body).to_script().tree(), step) { heeds(result.tree(), step) }
    }
  }

  claim if succeeds { not can_fail_unheeded(result.tree()) }

  if not is_variable_name(name) { fail Problem.invalid_variable_name }

  // One helper holds the whole output, and then each line. `read` can't be given `name` itself,
  // which might be IFS or LC_ALL.
  rounds = Script { node: :while_loop(read_unless_failed(), round(name, body.to_script())) }
  feeding = print_lines().pipe(rounds)

  // If dash thinks that the input is closed, it closes the pipe when the first round ends.
  open_input = Script { node: :redirected(plain_command(["exec"]), [no_input()]) }

  // An && will do here, since `set -e` sees the subshell fail.
  capture = Script { node: :capture(:helper(1), source.to_node()) }
  capture.and_then(open_input).and_then(feeding).in_subshell()
}

// A loop that ends early leaves this with no reader, and that mustn't show, even under `pipefail`.
// It's a stage of its own, so the body doesn't get its trap.
fn print_lines() -> Script {
  claim result.tree() == printing_tree()

  ignore_signal = Script { node: plain_command(["trap", "", "PIPE"]) }
  no_errors = Redirection { descriptor: 2, target: :write_file(word_of(:literal("/dev/null"))) }
  print = Node.redirected(on_helper("printf", `%s\n`).node, [no_errors])
  ignore_signal.then(Script { node: chain(print, :or_else, plain_command(["true"])) })
}

// The body's status is tested here, since `set -e` would be ignored in a body that's before an ||.
// A `while` ends with the status of its last round, and the first round sees that of the source.
fn read_unless_failed() -> Node {
  claim result.tree() == reading_tree()

  // In a UTF-8 locale, bash joins two lines if the first ends with part of a character.
  read_line = Node.simple(SimpleCommand {
    environment: [
      Assignment { name: "IFS", value: word_of(:literal("")) },
      Assignment { name: "LC_ALL", value: word_of(:literal("C")) },
    ],
    program: word_of(:literal("read")),
    arguments: [word_of(:literal("-r")), word_of(:helper_name(1))],
  })

  chain(has_succeeded(), :and_then, read_line)
}

fn round(name: VariableName, take body: Script) -> Node {
  claim result.tree() == round_tree(name, (old body).tree())

  setting = Script { node: :assignment(Assignment { name, value: word_of(:helper(1)) }) }
  unless_empty = Node.conditional([branch(on_helper("test", "-n"), setting.then(body))], none)
  :redirected(unless_empty, [no_input()])
}

fn no_input() -> Redirection {
  claim result.redirect() == no_input_redirect()

  Redirection { descriptor: 0, target: :read_file(word_of(:literal("/dev/null"))) }
}

fn on_helper(program: LiteralText, option: LiteralText) -> Script {
  claim result.tree() == on_helper_tree(program, option)

  arguments = [word_of(:literal(option)), word_of(:helper(1))].list()
  Script { node: :simple(SimpleCommand { program: word_of(:literal(program)), arguments }) }
}
