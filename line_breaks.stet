// Keeps line breaks out of a line. A word that ends with one can only be written with a real one,
// so the whole text, which never ends with one, is escaped and given to eval.

part of sh

// `may_go_on` says that `text` can end with a failure that `set -e` ignores.
fn without_line_breaks(take text: Text, may_go_on: Bool) -> Text {
  proved require is_printable(text), is_open_list(text)
  proved require parse(text) is some(tree) and may_go_on == can_fail_unheeded(tree)

  claim parse(old text) is some(tree)
    and runs_without_padding(result, tree)
    and is_open_list(result)
  claim is_printable(result) and not result.has('\n')
  claim if not (old text).has('\n') { result == old text }

  if not text.has('\n') { return text }
  if not may_go_on { return in_eval(text) }

  // `set -e` would stop at an eval that failed, and would be off inside one that's before an &&. So
  // the eval succeeds, and a later step fails in its place.
  name: VariableName = "{unused_stem(text)}1"
  eval = in_eval(in_turn(text, text_of(save_status(name))))
  in_turn(eval, text_of(end_unheeded(name)))
}

fn in_eval(text: Str) -> Text {
  proved require is_printable(text), is_open_list(text)

  claim parse(result) is some(found) and evaluated(found) == parse(text) and is_open_list(result)
  claim is_printable(result) and not result.has('\n')

  argument = escapes.spell(text)
  proof parses_eval(argument, text)
  "eval {argument}"
}

fn save_status(name: VariableName) -> Node {
  claim result.tree() == saving_status(name)

  :assignment(own_assignment(name, :last_status))
}

// Ends with the status that was saved. bash may give up on an eval before it gets that far, as it
// does after an assignment to a read-only variable, and then this fails.
fn end_unheeded(name: VariableName) -> Node {
  claim result.tree() == ending_unheeded(name)

  has_succeeded().and_then(fail_with(:variable(name))).and_then(own_command("true"))
}

// Whether this can end with a failure that doesn't stop a shell under `set -e`.
fn Node.can_fail_unheeded(self) -> Bool {
  claim result == can_fail_unheeded(@tree())

  // allow(may-not-terminate): each round of this recursion goes one level down a finite tree.
  match self {
    :simple(_) | :assignment(_) | :capture(_, _) | :subshell(_) | :pipeline(_) => false
    :negation(_) => true
    :chain(_, links) => {
      last = links[links.size - 1]
      proof has_operands(last.node)
      last.operator == :and_then or last.node.can_fail_unheeded()
    }
    :sequence(steps) => steps[steps.size - 1].can_fail_unheeded()
    :redirected(inner, _) => inner.can_fail_unheeded()
    :while_loop(_, body) => body.can_fail_unheeded()
    :commented(_, inner) => inner.can_fail_unheeded()
    :conditional(branches, otherwise) => {
      proof arms_fail_unheeded(branches, branches.size)
      proof nest_fails_unheeded(arms(branches, branches.size), optional_tree(otherwise))
      branches.any(each => each.body.can_fail_unheeded())
        or (otherwise is some(last) and last.can_fail_unheeded())
    }
  }
}
