// Proves that merging two pipelines, sequences, chains or conditionals keeps their meaning.

part of sh

proof fn joins_lists(joint: Joint, left: [Node], right: [Node]) {
  require left.size > 0, right.size > 0

  claim joined_tree(joint, left + right, left.size + right.size)
    == join(joint, joined_tree(joint, left, left.size), joined_tree(joint, right, right.size))

  joins_start_of_list(joint, left, right, left.size + right.size)
}

proof fn joins_start_of_list(joint: Joint, left: [Node], right: [Node], count: Int) {
  require left.size > 0, 0 < count <= left.size + right.size
  decreases count

  claim joined_tree(joint, left + right, count)
    == if count <= left.size {
      joined_tree(joint, left, count)
    } else {
      join(joint, joined_tree(joint, left, left.size), joined_tree(joint, right, count - left.size))
    }

  if count > 1 { joins_start_of_list(joint, left, right, count - 1) }
}

proof fn merges_links(first: Tree, earlier: [Link], head: Link, rest: [Link], count: Int) {
  require 0 <= count <= rest.size, every link in rest { link.operator == head.operator }
  decreases count

  spec left = chain_tree(first, earlier, earlier.size)
  spec right = chain_tree(head.node.tree(), rest, count)
  claim chain_tree(first, earlier + [head] + rest, earlier.size + 1 + count)
    == join(head.operator.joint(), left, right)

  if count > 0 { merges_links(first, earlier, head, rest, count - 1) }
}

proof fn joins_arms(first: [Branch], later: [Branch], count: Int) {
  require first.size == 1, 0 <= count <= later.size

  claim arms(first + later, 1 + count) == arms(first, 1) + arms(later, count)
}

proof fn is_redirected_subshell_as_tree(node: Uncommented) {
  claim node.tree().is_redirected_subshell() == (node is :redirected(:subshell(_), _))
}
