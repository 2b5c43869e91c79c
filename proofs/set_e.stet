// Proves which failures `set -e` ignores in a node, and that naming its helpers doesn't change
// them.

part of sh

proof fn has_operands(node: Node) {
  claim if node.tree() is :joined(_, trees) { trees.size > 0 }
}

proof fn nest_fails_unheeded(list: [Arm], otherwise: Tree?) {
  decreases list.size

  claim (nest(list, otherwise) is some(tree) and can_fail_unheeded(tree))
    == (list.any(arm => can_fail_unheeded(arm.body))
      or (otherwise is some(last) and can_fail_unheeded(last)))

  if list.size > 0 { nest_fails_unheeded(list[1..], otherwise) }
}

proof fn arms_fail_unheeded(branches: [Branch], count: Int) {
  require 0 <= count <= branches.size
  decreases count

  claim arms(branches, count).any(arm => can_fail_unheeded(arm.body))
    == branches[..count].any(each => can_fail_unheeded(each.body.tree()))

  if count > 0 { arms_fail_unheeded(branches, count - 1) }
}

proof fn names_keep_set_e(tree: Tree, stem: [u8]) {
  claim can_fail_unheeded(named_tree(tree, stem)) == can_fail_unheeded(tree)
}
