// A command's output, used a line at a time. A loop is always this text:
//
//     (
//       _output_1=$( SOURCE ) &&
//         exec </dev/null &&
//         { trap '' PIPE; printf '%s\n' "$_output_1" 2>/dev/null || true; } |
//           while test "$?" = 0 && IFS='' LC_ALL=C read -r _output_1; do
//             if test -n "$_output_1"; then NAME="$_output_1"; BODY; fi </dev/null
//           done
//     )
//
// One helper holds the whole output, and then each line. `read` can't be given NAME itself, which
// might be IFS or LC_ALL.

part of sh

// Runs `source` to its end, and then `body` once for each line of its output that isn't empty, with
// the variable `name` set to that line. It stops at the first failure of either, with that status.
// The body's input is empty, and the whole loop runs in a subshell.
pub fn for_each_line(name: Str, take source: any Runnable, take body: any Runnable) -> Script
    fails Problem {
  claim succeeds == is_name(name)
  claim if succeeds {
    result.tree() == loop_tree(name, (old source).to_script().tree(), (old body).to_script().tree())
      and result.outputs().is_empty()
  }

  // Each step that would stop a shell under `set -e` still does in the loop.
  claim if succeeds {
    every step: Tree {
      if heeds((old body).to_script().tree(), step) { heeds(result.tree(), step) }
    }
  }

  claim if succeeds { not can_fail_unheeded(result.tree()) }

  if not is_variable_name(name) { fail Problem.invalid_variable_name }

  capture = Node.capture(:helper(1), source.to_node())

  // If dash thinks that the input is closed, it closes the pipe when the first round ends.
  open_input = Node.redirected(own_command("exec"), [no_input()])
  rounds = Node.while_loop(read_unless_failed(), round(name, body.to_node()))
  feeding = Node.pipeline([print_lines(), rounds])

  // An && will do here, since `set -e` sees the subshell fail.
  Script { node: :subshell(capture.and_then(open_input).and_then(feeding)) }
}

// A loop that ends early leaves this with no reader, and that mustn't show, even under `pipefail`.
// It's a stage of its own, so the body doesn't get its trap.
fn print_lines() -> Node {
  claim result.tree() == printing_tree()

  ignore_signal = own_command("trap", [:literal(""), :literal("PIPE")])
  print = Node.redirected(own_command("printf", [:literal(`%s\n`), :helper(1)]), [no_errors()])
  ignore_signal.then(print.or_else(own_command("true")))
}

// The body's status is tested here, since `set -e` would be ignored in a body that's before an ||.
// A `while` ends with the status of its last round, and the first round sees that of the source.
fn read_unless_failed() -> Node {
  claim result.tree() == reading_tree()

  // In a UTF-8 locale, bash joins two lines if the first ends with part of a character.
  read_line = own_command("read", [:literal("-r"), :helper_name(1)], environment: [
    own_assignment("IFS", :literal("")),
    own_assignment("LC_ALL", :literal("C")),
  ])

  has_succeeded().and_then(read_line)
}

fn round(name: VariableName, take body: Node) -> Node {
  claim result.tree() == round_tree(name, (old body).tree())

  has_text = own_command("test", [:literal("-n"), :helper(1)])
  steps = Node.assignment(own_assignment(name, :helper(1))).then(body)
  :redirected(:conditional([Branch { condition: has_text, body: steps }], none), [no_input()])
}

fn no_input() -> Redirection {
  claim result.redirect() == no_input_redirect()

  Redirection { descriptor: 0, target: :read_file(word_of(:literal("/dev/null"))) }
}

fn no_errors() -> Redirection {
  Redirection { descriptor: 2, target: :write_file(word_of(:literal("/dev/null"))) }
}
