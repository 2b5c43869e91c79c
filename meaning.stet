// What a shell has to find in the text of each value, in the terms of grammar_model.stet.

part of sh

spec fn Script.tree(self) -> Tree { after_outputs(@outputs(), @command()) }

// Whether this stands for `tree`, whatever its helpers would be named.
internal spec fn Script.is_just(self, tree: Tree) -> Bool {
  every stem: Text? { with_names(@tree(), stem) == tree }
}

// A script has outputs of its own only while it's one command, with or without redirections.
spec fn Script.outputs(self) -> [Tree] { trees_of(@sources) }
spec fn Script.command(self) -> Tree { @node.tree() }

spec fn trees_of(nodes: [Node]) -> [Tree] { nodes.map(node => node.tree()) }

spec fn Node.tree(self) -> Tree {
  match self {
    :simple(simple) => :simple(simple.settings(), simple.words())
    :assignment(setting) => :simple([setting.setting()], [])
    :redirected(inner, redirections) =>
      with_redirects(inner.tree(), redirections.map(each => each.redirect()))
    :pipeline(stages) => joined_tree(:pipe, stages, stages.size)
    :negation(inner) => :negated(inner.tree())
    :chain(first, links) => chain_tree(first.tree(), links, links.size)
    :sequence(steps) => joined_tree(:semicolon, steps, steps.size)
    :conditional(branches, otherwise) =>
      nest(arms(branches, branches.size), optional_tree(otherwise)) else :simple([], [])
    :while_loop(condition, body) => :while_loop(condition.tree(), body.tree())
    :subshell(inner) => :subshell(inner.tree())
    :capture(variable, source) => :capture(variable.as_variable(), source.tree())
    :commented(_, inner) => inner.tree()
  }
}

spec fn Part.as_variable(self) -> Item {
  match self {
    :variable(name) => :parameter(name.bytes)
    :helper(number) => :helper(number)
    else => :parameter([])
  }
}

spec fn Redirection.redirect(self) -> Redirect {
  Redirect { descriptor: @descriptor, direction: @target.direction(), target: @target.items() }
}

spec fn optional_tree(node: Node?) -> Tree? { (try node).tree() }

// These three are about a list's first `count` items.

spec fn joined_tree(joint: Joint, nodes: [Node], count: Int) -> Tree {
  if not (0 < count <= nodes.size) { return :simple([], []) }
  last = nodes[count - 1].tree()
  if count == 1 { last } else { join(joint, joined_tree(joint, nodes, count - 1), last) }
}

spec fn chain_tree(first: Tree, links: [Link], count: Int) -> Tree {
  if not (0 < count <= links.size) { return first }
  last = links[count - 1]
  join(last.operator.joint(), chain_tree(first, links, count - 1), last.node.tree())
}

spec fn arms(branches: [Branch], count: Int) -> [Arm] {
  claim if 0 <= count <= branches.size { result.size == count }

  if not (0 < count <= branches.size) { return [] }
  last = branches[count - 1]
  arms(branches, count - 1) + [Arm { condition: last.condition.tree(), body: last.body.tree() }]
}

// A simple command, after the outputs that it uses. If it has none, this is just the command.
spec fn simple_tree(settings: [Setting], words: [List<Item>]) -> Tree {
  claim if (every setting in settings { has_no_output(setting.value) })
      and (every items in words { has_no_output(items) }) {
    result == Tree.simple(settings, words)
  } by {
    settings_need_no_helpers(settings)
    words_need_no_helpers(words, 0)
  }

  in_values = outputs_in_all(values_of(settings))
  after_outputs(
    in_values + outputs_in_all(words),
    :simple(settings_with_helpers(settings), words_with_helpers(words, in_values.size)),
  )
}

// if captures; then command; else ( exit "$?" ); fi
spec fn after_outputs(outputs: [Tree], command: Tree) -> Tree {
  captures = captures_of(outputs) else return command
  :conditional(captures, command, failing_tree())
}

// A command that only fails, with the status of the one before it.
spec fn failing_tree() -> Tree {
  :subshell(:simple([], [literally("exit"), [Item.parameter("?")]]))
}

// Helper n takes the nth output. They're joined by &&, so none is taken after one that fails.
spec fn captures_of(outputs: [Tree]) -> Tree? {
  last = outputs.last() else return none
  follow(captures_of(outputs[..outputs.size - 1]), :and_then, :capture(:helper(outputs.size), last))
}

spec fn values_of(settings: [Setting]) -> [List<Item>] { settings.map(each => each.value) }
spec fn targets_of(redirects: [Redirect]) -> [List<Item>] { redirects.map(each => each.target) }

// The commands whose output a word uses, from left to right.
spec fn outputs_in(items: [Item]) -> [Tree] {
  items.flat_map(item => if item is :output(source) { [source.value] } else { [] })
}

spec fn outputs_in_all(words: [List<Item>]) -> [Tree] { words.flat_map(items => outputs_in(items)) }

spec fn has_no_output(items: [Item]) -> Bool {
  every item in items { item is not :output(_) }
}

// These four put the next helper in the place of each output, once `taken` of them are in use.

spec fn with_helpers(items: [Item], taken: Int) -> [Item] {
  last = items.last() else return []
  with_helpers(items[..items.size - 1], taken)
    + [if last is :output(_) { Item.helper(taken + outputs_in(items).size) } else { last }]
}

spec fn words_with_helpers(words: [List<Item>], taken: Int) -> [List<Item>] {
  last = words.last() else return []
  earlier = words[..words.size - 1]
  words_with_helpers(earlier, taken) + [with_helpers(last, taken + outputs_in_all(earlier).size)]
}

spec fn settings_with_helpers(settings: [Setting]) -> [Setting] {
  last = settings.last() else return []
  earlier = settings[..settings.size - 1]
  value = with_helpers(last.value, outputs_in_all(values_of(earlier)).size)
  settings_with_helpers(earlier) + [Setting { ..last, value }]
}

spec fn redirects_with_helpers(redirects: [Redirect], taken: Int) -> [Redirect] {
  last = redirects.last() else return []
  earlier = redirects[..redirects.size - 1]
  target = with_helpers(last.target, taken + outputs_in_all(targets_of(earlier)).size)
  redirects_with_helpers(earlier, taken) + [Redirect { ..last, target }]
}

// ( helper=$( source ) && exec </dev/null && printing | while reading; do round; done )
spec fn loop_tree(name: [u8], source: Tree, body: Tree) -> Tree {
  rounds = Tree.while_loop(reading_tree(), round_tree(name, body))
  feeding = join(:pipe, printing_tree(), rounds)
  open_input = Tree.redirected(:simple([], [literally("exec")]), [no_input_redirect()])
  :subshell(join(:and_then, join(:and_then, :capture(:helper(1), source), open_input), feeding))
}

// { trap '' PIPE; printf '%s\n' "$helper" 2>/dev/null || true; }
spec fn printing_tree() -> Tree {
  ignore_signal = Tree.simple([], [literally("trap"), literally(""), literally("PIPE")])
  no_errors = Redirect { descriptor: 2, direction: :write, target: literally("/dev/null") }
  print = Tree.redirected(on_helper_tree("printf", `%s\n`), [no_errors])
  join(:semicolon, ignore_signal, join(:or_else, print, :simple([], [literally("true")])))
}

// test "$?" = 0 && IFS='' LC_ALL=C read -r helper
spec fn reading_tree() -> Tree {
  has_succeeded =
    Tree.simple([], [literally("test"), [Item.parameter("?")], literally("="), literally("0")])
  read_line = Tree.simple(
    [Setting { name: "IFS", value: [] }, Setting { name: "LC_ALL", value: literally("C") }],
    [literally("read"), literally("-r"), [Item.helper_name(1)]],
  )

  join(:and_then, has_succeeded, read_line)
}

// if test -n "$helper"; then name="$helper"; body; fi </dev/null
spec fn round_tree(name: [u8], body: Tree) -> Tree {
  steps = join(:semicolon, :simple([Setting { name, value: [Item.helper(1)] }], []), body)
  :redirected(:conditional(on_helper_tree("test", "-n"), steps, none), [no_input_redirect()])
}

spec fn no_input_redirect() -> Redirect {
  Redirect { descriptor: 0, direction: :read, target: literally("/dev/null") }
}

spec fn on_helper_tree(program: [u8], option: [u8]) -> Tree {
  :simple([], [literally(program), literally(option), [Item.helper(1)]])
}

// `tree` with a name for each helper, and nothing else changed.
spec fn with_names(tree: Tree, stem: Text?) -> Tree {
  claim if tree is :simple([], words) and (every items in words { has_no_helper(items) }) {
    result == tree
  }

  if stem is some(text) { named_tree(tree, text) } else { tree }
}

spec fn named_tree(tree: Tree, stem: [u8]) -> Tree {
  match tree {
    :simple(settings, words) => :simple(
      settings.map(each => Setting { ..each, value: named_items(each.value, stem) }),
      words.map(items => named_items(items, stem)),
    )
    :redirected(inner, redirects) => :redirected(
      named_tree(inner, stem),
      redirects.map(each => Redirect { ..each, target: named_items(each.target, stem) }),
    )
    :joined(joint, trees) => :joined(joint, trees.map(each => named_tree(each, stem)))
    :negated(inner) => :negated(named_tree(inner, stem))
    :conditional(condition, body, otherwise) => :conditional(
      named_tree(condition, stem),
      named_tree(body, stem),
      if otherwise is some(last) { named_tree(last, stem) } else { none },
    )
    :while_loop(condition, body) => :while_loop(named_tree(condition, stem), named_tree(body, stem))
    :subshell(inner) => :subshell(named_tree(inner, stem))
    :capture(variable, source) => :capture(named_item(variable, stem), named_tree(source, stem))
  }
}

spec fn has_no_helper(items: [Item]) -> Bool {
  every item in items { item is not :helper(_) | :helper_name(_) }
}

spec fn named_items(items: [Item], stem: [u8]) -> [Item] {
  claim if has_no_helper(items) { result == items }

  items.flat_map(item => if item is :helper_name(number) {
    literally(stem + signed_decimal(number))
  } else {
    [named_item(item, stem)]
  })
}

spec fn named_item(item: Item, stem: [u8]) -> Item {
  if item is :helper(number) { :parameter(stem + signed_decimal(number)) } else { item }
}
