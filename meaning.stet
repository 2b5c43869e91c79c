// What a shell has to find in the text of each value, in the terms of grammar_model.stet.

part of sh

spec fn Script.tree(self) -> Tree { @node.tree() }

spec fn Node.tree(self) -> Tree {
  match self {
    :simple(simple) => :simple(simple.settings(), simple.words())
    :assignment(setting) => :simple([setting.setting()], [])
    :redirected(inner, redirections) =>
      with_redirects(inner.tree(), redirections.map(each => each.redirect()))
    :pipeline(stages) => joined_tree(:pipe, stages, stages.size)
    :negation(inner) => :negated(inner.tree())
    :chain(first, links) => chain_tree(first.tree(), links, links.size)
    :sequence(steps) => joined_tree(:semicolon, steps, steps.size)
    :conditional(branches, otherwise) =>
      nest(arms(branches, branches.size), optional_tree(otherwise)) else :simple([], [])
    :subshell(inner) => :subshell(inner.tree())
  }
}

spec fn Redirection.redirect(self) -> Redirect {
  Redirect { descriptor: @descriptor, direction: @target.direction(), target: @target.items() }
}

spec fn optional_tree(node: Node?) -> Tree? { (try node).tree() }

// These three are about a list's first `count` items.

spec fn joined_tree(joint: Joint, nodes: [Node], count: Int) -> Tree {
  if not (0 < count <= nodes.size) { return :simple([], []) }
  last = nodes[count - 1].tree()
  if count == 1 { last } else { join(joint, joined_tree(joint, nodes, count - 1), last) }
}

spec fn chain_tree(first: Tree, links: [Link], count: Int) -> Tree {
  if not (0 < count <= links.size) { return first }
  last = links[count - 1]
  join(last.operator.joint(), chain_tree(first, links, count - 1), last.node.tree())
}

spec fn arms(branches: [Branch], count: Int) -> [Arm] {
  claim if 0 <= count <= branches.size { result.size == count }

  if not (0 < count <= branches.size) { return [] }
  last = branches[count - 1]
  arms(branches, count - 1) + [Arm { condition: last.condition.tree(), body: last.body.tree() }]
}
