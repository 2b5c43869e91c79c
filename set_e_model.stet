// Where a POSIX shell heeds `set -e`, for the package's claims. It's written from the standard's
// page on `set`, and says nothing about what's inside a capture, since shells disagree there.

import ./grammar_model { Tree }

// Whether `tree` can end with a failure that doesn't stop its shell, as `a && b` does if a fails.
pub spec fn can_fail_unheeded(tree: Tree) -> Bool {
  match tree {
    :simple(_, _) | :capture(_, _) | :subshell(_) | :joined(:pipe, _) => false
    :negated(_) | :joined(:and_then, _) => true
    :joined(:or_else | :semicolon, trees) =>
      trees.size > 0 and can_fail_unheeded(trees[trees.size - 1])
    :redirected(inner, _) | :while_loop(_, inner) => can_fail_unheeded(inner)
    :conditional(_, body, otherwise) =>
      can_fail_unheeded(body) or (otherwise is some(last) and can_fail_unheeded(last))
  }
}

// Whether `tree` has the simple command `step` in a place where its failure stops the shell or the
// subshell that runs it. That's anywhere but in a condition, after a !, or before an && or an ||.
pub spec fn heeds(tree: Tree, step: Tree) -> Bool {
  match tree {
    :simple(_, _) | :capture(_, _) => tree == step
    :negated(_) => false
    :joined(:and_then | :or_else, trees) => trees.size > 0 and heeds(trees[trees.size - 1], step)
    :joined(:pipe | :semicolon, trees) => trees.any(each => heeds(each, step))
    :redirected(inner, _) | :while_loop(_, inner) | :subshell(inner) => heeds(inner, step)
    :conditional(_, body, otherwise) =>
      heeds(body, step) or (otherwise is some(last) and heeds(last, step))
  }
}
