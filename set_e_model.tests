// The proofs are only as good as the models, so these check that this one knows both answers.

import ./grammar_model { parse }
import ./shell_model { literally }

spec fn a() -> Tree { :simple([], [literally("a")]) }

test "the model knows where a failure stops the shell" {
  text = each("a", "a; b", "b && a", "b || a", "( a ) >log", "if b; then c; else a; fi")
  claim parse(text) is some(tree) and heeds(tree, a())
}

test "the model knows where set -e is ignored" {
  text = each("a && b", `{ a; b; } || c`, "! ( a )", "if a; then b; fi", "while a; do b; done")
  claim parse(text) is some(tree) and not heeds(tree, a())
}

test "the model knows which failures a shell goes on after" {
  text = each("a && b", "! a", `{ a && b; } >log`, "a; b && c", "if a; then b; else ! c; fi")
  claim parse(text) is some(tree) and can_fail_unheeded(tree)
}

test "the model knows which commands can't fail without stopping the shell" {
  text = each("a", "x=$( a && b )", "( a && b )", "a && b || c", "! a; b", "if ! a; then b; fi")
  claim parse(text) is some(tree) and not can_fail_unheeded(tree)
}
