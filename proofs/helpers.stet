// Proves that helpers take the places of outputs in order, and that naming them changes nothing
// else.

part of sh

proof fn helpers_in_turn(first: [Item], second: [Item], taken: Int) {
  decreases second.size

  claim with_helpers(first + second, taken)
    == with_helpers(first, taken) + with_helpers(second, taken + outputs_in(first).size)

  if second.size > 0 { helpers_in_turn(first, second[..second.size - 1], taken) }
}

proof fn needs_no_helpers(items: [Item], taken: Int) {
  require has_no_output(items)
  decreases items.size

  claim outputs_in(items) == [] and with_helpers(items, taken) == items

  if items.size > 0 { needs_no_helpers(items[..items.size - 1], taken) }
}

proof fn words_need_no_helpers(words: [List<Item>], taken: Int) {
  require every items in words { has_no_output(items) }
  decreases words.size

  claim outputs_in_all(words) == [] and words_with_helpers(words, taken) == words

  if words.last() is some(last) {
    words_need_no_helpers(words[..words.size - 1], taken)
    needs_no_helpers(last, taken)
  }
}

proof fn settings_need_no_helpers(settings: [Setting]) {
  require every setting in settings { has_no_output(setting.value) }
  decreases settings.size

  claim outputs_in_all(values_of(settings)) == [] and settings_with_helpers(settings) == settings

  if settings.last() is some(last) {
    settings_need_no_helpers(settings[..settings.size - 1])
    needs_no_helpers(last.value, 0)
  }
}

proof fn names_join(joint: Joint, left: Tree, right: Tree, stem: [u8]) {
  claim named_tree(join(joint, left, right), stem)
    == join(joint, named_tree(left, stem), named_tree(right, stem))
}

proof fn names_list(joint: Joint, before: [Node], after: [Node], count: Int, stem: [u8]) {
  require 0 < count <= before.size, after.size == before.size
  require every at, node in before { after[at].tree() == named_tree(node.tree(), stem) }
  decreases count

  claim joined_tree(joint, after, count) == named_tree(joined_tree(joint, before, count), stem)

  if count > 1 {
    names_list(joint, before, after, count - 1, stem)
    names_join(joint, joined_tree(joint, before, count - 1), before[count - 1].tree(), stem)
  }
}

proof fn names_links(first: Tree, before: [Link], after: [Link], count: Int, stem: [u8]) {
  require 0 <= count <= before.size, after.size == before.size
  require every at, link in before {
    after[at].operator == link.operator
      and after[at].node.tree() == named_tree(link.node.tree(), stem)
  }

  decreases count

  claim chain_tree(named_tree(first, stem), after, count)
    == named_tree(chain_tree(first, before, count), stem)

  if count > 0 {
    last = before[count - 1]
    names_links(first, before, after, count - 1, stem)
    names_join(last.operator.joint(), chain_tree(first, before, count - 1), last.node.tree(), stem)
  }
}

spec fn named_arm(arm: Arm, stem: [u8]) -> Arm {
  Arm { condition: named_tree(arm.condition, stem), body: named_tree(arm.body, stem) }
}

spec fn named_optional(tree: Tree?, stem: [u8]) -> Tree? { named_tree(try tree, stem) }

spec fn are_named(before: [Branch], after: [Branch], stem: [u8]) -> Bool {
  after.size == before.size and every at, branch in before {
    after[at].condition.tree() == named_tree(branch.condition.tree(), stem)
      and after[at].body.tree() == named_tree(branch.body.tree(), stem)
  }
}

proof fn names_arms(before: [Branch], after: [Branch], count: Int, stem: [u8]) {
  require 0 <= count <= before.size, are_named(before, after, stem)
  decreases count

  claim arms(after, count) == arms(before, count).map(arm => named_arm(arm, stem))

  if count > 0 { names_arms(before, after, count - 1, stem) }
}

proof fn names_nest(list: [Arm], otherwise: Tree?, stem: [u8]) {
  decreases list.size

  claim nest(list.map(arm => named_arm(arm, stem)), named_optional(otherwise, stem))
    == named_optional(nest(list, otherwise), stem)

  if list.size > 0 { names_nest(list[1..], otherwise, stem) }
}

proof fn takes_one_output(program: [u8], source: Tree, stem: [u8]) {
  spec variable = Item.parameter(stem + signed_decimal(1))
  spec words = [literally(program), [Item.output(Box.of(source))]]
  claim outputs_in_all(words) == [source]
  claim named_tree(simple_tree([], words), stem) == Tree.conditional(
    :capture(variable, named_tree(source, stem)),
    :simple([], [literally(program), [variable]]),
    failing_tree(),
  )

  needs_no_helpers(literally(program), 0)
  words_need_no_helpers(words[..1], 0)
  prove with_helpers(words[1], 0) == [Item.helper(1)]
  prove words_with_helpers(words, 0) == [literally(program), [Item.helper(1)]]
  prove outputs_in_all(words) == [source]
  user = Tree.simple([], [literally(program), [Item.helper(1)]])
  prove simple_tree([], words)
    == Tree.conditional(:capture(:helper(1), source), user, failing_tree())
  prove named_items([Item.helper(1)], stem) == [variable]
  prove named_items(literally(program), stem) == literally(program)
  prove named_tree(user, stem) == Tree.simple([], [literally(program), [variable]])
}
