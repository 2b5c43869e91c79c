// Proves that a shell groups a node's tokens into that node's tree.

part of sh

// Whether a node of this precedence can begin at `level` with no braces around it.
spec fn can_begin(level: Level, precedence: Precedence) -> Bool {
  level.awaits_command() and match precedence {
    :command | :redirected => true
    :pipeline => level.stages is none
    :negation => level.awaits_pipeline()
    :chain | :sequence => level.awaits_pipeline() and level.operands is none
  }
}

// Whether reading `tokens` at `start` gives `tree` in the place for that precedence, and leaves the
// looser parts of the level alone.
spec fn reads_as(start: Level, tokens: [Token], precedence: Precedence, tree: Tree) -> Bool {
  end = read_all(start, tokens) else return false
  keeps_steps = end.steps == start.steps
  keeps_operands = keeps_steps and end.operands == start.operands
  keeps_negation = keeps_operands and end.is_negated == start.is_negated
  keeps_stages = keeps_negation and end.stages == start.stages
  end.inside == start.inside and match precedence {
    :command => keeps_stages
      and end.command() == tree
      and end.redirects.is_empty()
      and (end.can_be_redirected() or tree.is_redirected_subshell())
    :redirected => keeps_stages and end.command() == tree
    :pipeline => keeps_negation and end.pipeline() == tree
    :negation => keeps_operands and end.negation() == tree
    :chain => keeps_steps and end.chain() == tree
    :sequence => end.sequence() == follow(start.steps, :semicolon, tree)
  }
}

proof fn reads_looser(
  start: Level,
  tokens: [Token],
  tighter: Precedence,
  looser: Precedence,
  tree: Tree,
) {
  require reads_as(start, tokens, tighter, tree),
    can_begin(start, looser),
    Int(tighter) <= Int(looser)

  claim reads_as(start, tokens, looser, tree)
}

proof fn reads_node(start: Level, node: Node) {
  require can_begin(start, node.precedence())

  claim reads_as(start, node.tokens(), node.precedence(), node.tree())
  claim if node.loosest_negated() == :pipeline {
    read_all(start, node.tokens()) is some(end) and end.can_be_negated()
  }

  match node {
    :simple(simple) => reads_simple(start, simple.settings(), simple.words())
    :assignment(_) => {}
    :redirected(inner, redirections) => {
      first = grouped(inner, :command, inner.tokens())
      reads_operand(start, inner, :command)
      if inner is :simple(simple) { reads_simple(start, simple.settings(), simple.words()) }
      if read_all(start, first) is some(middle) { reads_redirections(middle, redirections) }
      reads_in_turn(start, first, redirections.flat_map(each => each.tokens()))
    }
    :pipeline(stages) => reads_pipeline(start, stages, stages.size)
    :negation(inner) => {
      negated = Level { ..start, is_negated: true }
      loosest = inner.loosest_negated()
      reads_operand(negated, inner, loosest)
      if loosest == :pipeline { reads_node(negated, inner) }
      reads_in_turn(start, [Token.bang], grouped(inner, loosest, inner.tokens()))
    }
    :chain(first, links) => {
      reads_operand(start, first, :negation)
      reads_links(start, grouped(first, :negation, first.tokens()), first.tree(), links, links.size)
    }
    :sequence(steps) => reads_sequence(start, steps, steps.size)
    :conditional(branches, otherwise) => {
      tokens = branch_tokens(branches, branches.size)
      reads_branches(start, branches, branches.size)
      if otherwise is some(last) {
        inside = Inside.otherwise(start, arms(branches, branches.size))
        reads_block(start, tokens + [Token.else_keyword], inside, last)
      }
    }
    :while_loop(condition, body) => {
      reads_block(start, [Token.while_keyword], :loop_condition(start), condition)
      opening = [Token.while_keyword] + condition.tokens() + [semicolon(), Token.do_keyword]
      reads_block(start, opening, :loop_body(start, condition.tree()), body)
    }
    :subshell(inner) => reads_block(start, [Token.open_parenthesis], :parentheses(start), inner)
    :capture(variable, source) => {
      item = variable.as_variable()
      reads_block(start, [Token.open_capture(item)], :capture(start, item), source)
    }
    :commented(_, inner) => reads_node(start, inner)
  }
}

proof fn reads_operand(start: Level, node: Node, loosest: Precedence) {
  require can_begin(start, loosest)

  spec tokens = grouped(node, loosest, node.tokens())
  claim reads_as(start, tokens, loosest, node.tree())

  if node.needs_braces(loosest) {
    reads_block(start, [Token.open_brace], :braces(start), node)
  } else {
    reads_node(start, node)
  }
}

// Any node can follow the tokens that open a block.
proof fn reads_block(start: Level, opening: [Token], inside: Inside, node: Node) {
  require read_all(start, opening) == Level.new(inside)

  claim read_all(start, opening + node.tokens() + [semicolon()])
    == Level { inside, steps: node.tree() }

  reads_node(Level.new(inside), node)
  reads_looser(Level.new(inside), node.tokens(), node.precedence(), :sequence, node.tree())
  reads_in_turn(start, opening, node.tokens())
}

proof fn reads_simple(start: Level, settings: [Setting], words: [List<Item>]) {
  require start.awaits_command()
  decreases settings.size + words.size

  claim read_all(start, setting_tokens(settings) + word_tokens(words))
    == if settings.size + words.size == 0 {
      start
    } else {
      Level { ..start, current: :simple(settings, words) }
    }

  if words.size > 0 {
    reads_simple(start, settings, words[..words.size - 1])
  } else if settings.size > 0 {
    reads_simple(start, settings[..settings.size - 1], words)
  }
}

proof fn reads_redirections(start: Level, redirections: [Redirection]) {
  require start.command() is not none, start.redirects.is_empty(), start.can_be_redirected()
  decreases redirections.size

  claim read_all(start, redirections.flat_map(each => each.tokens()))
    == Level { ..start, redirects: redirections.map(each => each.redirect()) }

  if redirections.last() is some(last) {
    earlier = redirections[..redirections.size - 1]
    reads_redirections(start, earlier)
    reads_in_turn(start, earlier.flat_map(each => each.tokens()), last.tokens())
  }
}

proof fn reads_pipeline(start: Level, stages: [Node], count: Int) {
  require can_begin(start, :pipeline), 0 < count <= stages.size

  claim reads_as(
    start,
    pipeline_tokens(stages, count),
    :pipeline,
    joined_tree(:pipe, stages, count),
  )

  last = stages[count - 1]
  if count == 1 {
    reads_operand(start, last, :redirected)
  } else {
    reads_pipeline(start, stages, count - 1)
    before = pipeline_tokens(stages, count - 1) + [Token.joint(:pipe)]
    middle = Level { ..start, stages: joined_tree(:pipe, stages, count - 1) }
    prove read_all(start, before) == middle
    reads_operand(middle, last, :redirected)
    reads_in_turn(start, before, grouped(last, :redirected, last.tokens()))
  }
}

proof fn reads_links(start: Level, first_tokens: [Token], first: Tree, links: [Link], count: Int) {
  require can_begin(start, :chain),
    reads_as(start, first_tokens, :negation, first),
    0 <= count <= links.size

  claim reads_as(
    start,
    first_tokens + link_tokens(links, count),
    :chain,
    chain_tree(first, links, count),
  )

  if count > 0 {
    last = links[count - 1]
    reads_links(start, first_tokens, first, links, count - 1)
    before = first_tokens + link_tokens(links, count - 1) + [Token.joint(last.operator.joint())]
    middle = Level {
      ..start,
      operands: (chain_tree(first, links, count - 1), last.operator.joint()),
    }

    prove read_all(start, before) == middle
    reads_operand(middle, last.node, :negation)
    reads_in_turn(start, before, grouped(last.node, :negation, last.node.tokens()))
  }
}

proof fn reads_sequence(start: Level, steps: [Node], count: Int) {
  require can_begin(start, :sequence), 0 < count <= steps.size

  claim reads_as(
    start,
    sequence_tokens(steps, count),
    :sequence,
    joined_tree(:semicolon, steps, count),
  )

  last = steps[count - 1]
  if count == 1 {
    reads_operand(start, last, :sequence)
  } else {
    reads_sequence(start, steps, count - 1)
    before = sequence_tokens(steps, count - 1) + [semicolon()]
    middle = Level {
      ..start,
      steps: follow(start.steps, :semicolon, joined_tree(:semicolon, steps, count - 1)),
    }

    prove read_all(start, before) == middle
    reads_operand(middle, last, :sequence)
    reads_in_turn(start, before, last.tokens())
  }
}

proof fn reads_branches(start: Level, branches: [Branch], count: Int) {
  require start.awaits_command(), 0 < count <= branches.size

  spec last = branches[count - 1]
  spec earlier = arms(branches, count - 1)
  spec body = Inside.body(start, earlier, last.condition.tree())
  claim read_all(start, branch_tokens(branches, count))
    == Level { inside: body, steps: last.body.tree() }

  if count > 1 { reads_branches(start, branches, count - 1) }
  keyword: Token = if count == 1 { :if_keyword } else { :elif_keyword }
  opening = branch_tokens(branches, count - 1) + [keyword]
  reads_block(start, opening, :condition(start, earlier), last.condition)
  reads_block(
    start,
    opening + last.condition.tokens() + [semicolon(), Token.then_keyword],
    body,
    last.body,
  )
}

proof fn parses(text: [u8], node: Node) {
  require is_complete(text), terminated(tokens_in(text)) == node.tokens() + [semicolon()]

  claim parse(text) == node.tree()

  reads_block(Level.new(:top), [], :top, node)
}

proof fn parses_eval(argument: [u8], text: [u8]) {
  require stands_for(argument, literally(text)), argument.size > 0

  claim parse("eval " + argument) is some(found) and evaluated(found) == parse(text)
  claim is_complete("eval " + argument) and not awaits_command(tokens_in("eval " + argument))

  words = [literally("eval"), literally(text)]
  shell_model.reads_plainly(:unquoted, "eval")
  scans_word("eval ", argument)
  prove tokens_in("eval " + argument) == word_tokens(words)
  reads_simple(Level.new(:top), [], words)
  prove parse("eval " + argument) == Tree.simple([], words)
  prove literally(text).map(item => if item is :byte(byte) { byte } else { u8(0) }) == text
}
