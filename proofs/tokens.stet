// The tokens that the Writer produces for a node, in any layout. They're a step between the text
// and the commands that a shell finds in it, so no public claim depends on their being right.

part of sh

spec fn Node.tokens(self) -> [Token] {
  match self {
    :simple(simple) => setting_tokens(simple.settings()) + word_tokens(simple.words())
    :assignment(setting) => [:assignment(setting.setting())]
    :redirected(inner, redirections) => grouped(inner, :command, inner.tokens())
      + redirections.flat_map(redirection => redirection.tokens())
    :pipeline(stages) => pipeline_tokens(stages, stages.size)
    :negation(inner) => [Token.bang] + grouped(inner, inner.loosest_negated(), inner.tokens())
    :chain(first, links) =>
      grouped(first, :negation, first.tokens()) + link_tokens(links, links.size)
    :sequence(steps) => sequence_tokens(steps, steps.size)
    :conditional(branches, otherwise) =>
      branch_tokens(branches, branches.size) + ending_tokens(otherwise)
    :while_loop(condition, body) => [Token.while_keyword]
      + condition.tokens()
      + [semicolon(), Token.do_keyword]
      + body.tokens()
      + [semicolon(), Token.done_keyword]
    :subshell(inner) =>
      [Token.open_parenthesis] + inner.tokens() + [semicolon(), Token.close_parenthesis]
    :capture(variable, source) => [Token.open_capture(variable.as_variable())]
      + source.tokens()
      + [semicolon(), Token.close_parenthesis]
    :commented(_, inner) => inner.tokens()
  }
}

spec fn semicolon() -> Token { :joint(:semicolon) }

spec fn setting_tokens(settings: [Setting]) -> [Token] {
  settings.map(each => Token.assignment(each))
}

spec fn word_tokens(words: [List<Item>]) -> [Token] { words.map(items => Token.word(items)) }

spec fn Redirection.tokens(self) -> [Token] {
  [Token.redirection(@descriptor, @target.direction()), Token.word(@target.items())]
}

spec fn grouped(node: Node, loosest: Precedence, tokens: [Token]) -> [Token] {
  if not node.needs_braces(loosest) { return tokens }
  [Token.open_brace] + tokens + [semicolon(), Token.close_brace]
}

spec fn ending_tokens(otherwise: Node?) -> [Token] {
  last = otherwise else return [Token.fi_keyword]
  [Token.else_keyword] + last.tokens() + [semicolon(), Token.fi_keyword]
}

// These four give the tokens of a list's first `count` items.

spec fn pipeline_tokens(stages: [Node], count: Int) -> [Token] {
  if not (0 < count <= stages.size) { return [] }
  stage = stages[count - 1]
  last = grouped(stage, :redirected, stage.tokens())
  if count == 1 {
    last
  } else {
    pipeline_tokens(stages, count - 1) + [Token.joint(:pipe)] + last
  }
}

spec fn link_tokens(links: [Link], count: Int) -> [Token] {
  if not (0 < count <= links.size) { return [] }
  link = links[count - 1]
  link_tokens(links, count - 1)
    + [Token.joint(link.operator.joint())]
    + grouped(link.node, :negation, link.node.tokens())
}

spec fn sequence_tokens(steps: [Node], count: Int) -> [Token] {
  if not (0 < count <= steps.size) { return [] }
  last = steps[count - 1].tokens()
  if count == 1 { last } else { sequence_tokens(steps, count - 1) + [semicolon()] + last }
}

spec fn branch_tokens(branches: [Branch], count: Int) -> [Token] {
  if not (0 < count <= branches.size) { return [] }
  last = branches[count - 1]
  keyword: Token = if count == 1 { :if_keyword } else { :elif_keyword }
  branch_tokens(branches, count - 1)
    + [keyword]
    + last.condition.tokens()
    + [semicolon(), Token.then_keyword]
    + last.body.tokens()
    + [semicolon()]
}

// Whether `after` is `before` and then `tokens`, with nothing left open.
spec fn adds(before: [u8], tokens: [Token], after: [u8]) -> Bool {
  is_complete(after) and tokens_in(after) == tokens_in(before) + tokens
}

spec fn is_between_tokens(text: [u8]) -> Bool { scan(text).partial is :nothing }

// Whether a command can be written next.
spec fn is_ready(text: [u8]) -> Bool { is_between_tokens(text) and awaits_command(tokens_in(text)) }

spec fn ends_command(text: [u8]) -> Bool {
  text.last() != '\n' and not awaits_command(tokens_in(text))
}

// Whether `text` ends with an operator or a keyword after which a new line may begin.
spec fn may_break(text: [u8]) -> Bool {
  is_complete(text)
    and awaits_command(tokens_in(text))
    and tokens_in(text).last() is not some(:bang)
}

proof fn scans_blanks(text: [u8], blanks: [u8]) {
  require is_complete(text),
    blanks.size > 0 or is_between_tokens(text),
    every byte in blanks { byte == ' ' }
  decreases blanks.size

  claim adds(text, [], text + blanks) and is_between_tokens(text + blanks)

  if blanks.size > 1 { scans_blanks(text, blanks[..blanks.size - 1]) }
}

proof fn scans_semicolon(text: [u8]) {
  require is_complete(text)

  claim adds(text, [semicolon()], text + "; ") and is_between_tokens(text + "; ")

  scans_blanks(text + ";", " ")
}

proof fn scans_line_break(text: [u8], indent: [u8]) {
  require is_complete(text), every byte in indent { byte == ' ' }

  claim is_between_tokens(text + "\n" + indent)
    and tokens_in(text + "\n" + indent) == token_model.after_line_break(tokens_in(text))

  scans_blanks(text + "\n", indent)
}

proof fn scans_continued_line(text: [u8], indent: [u8]) {
  require is_complete(text), every byte in indent { byte == ' ' }

  claim adds(text, [], text + " \\\n" + indent)

  prove scan(text + " " + "\\") == Scan { tokens: tokens_in(text), partial: :word(['\\']) }

  scans_blanks(text + " \\\n", indent)
}

// A word can begin after a blank or straight after an operator.
spec fn may_begin_word(text: [u8]) -> Bool { scan(text).partial is :nothing | :operator(_) }

// Nothing ends a word while the model of a word can still read it. `begun` is as much of the word
// as `text` ends with, which may be none of it.
proof fn scans_part_of_word(text: [u8], begun: [u8], more: [u8]) {
  require scan(text).partial == :word(begun)
    or (begun.is_empty() and may_begin_word(text) and more.size > 0)
  require mode_after(:unquoted, begun + more) != :unknown
  decreases more.size

  spec tokens = if may_begin_word(text) { tokens_in(text) } else { scan(text).tokens }
  claim scan(text + more) == Scan { tokens, partial: :word(begun + more) }

  if more.size > 1 or (more.size == 1 and not may_begin_word(text)) {
    earlier = more[..more.size - 1]
    scans_part_of_word(text, begun, earlier)
    is_no_capture(begun + earlier)
  }
}

proof fn is_no_capture(source: [u8]) {
  claim if token_model.awaits_capture(source) { mode_after(:unquoted, source) == :unknown }

  if token_model.awaits_capture(source) {
    shell_model.reads_plainly(:unquoted, source[..source.size - 1])
  }
}

proof fn scans_word(text: [u8], source: [u8]) {
  require may_begin_word(text), source.size > 0, mode_after(:unquoted, source) == :unquoted

  claim adds(text, [word_token(tokens_in(text), source)], text + source)

  scans_part_of_word(text, [], source)
}

proof fn scans_keyword(text: [u8], keyword: [u8]) {
  require is_ready(text), keyword_token(keyword) != :unknown

  claim adds(text, [keyword_token(keyword)], text + keyword)

  if keyword.size > 1 { scans_word(text, keyword) }
}

proof fn scans_assignment(text: [u8], name: [u8], value: [u8]) {
  require is_between_tokens(text), awaits_program(tokens_in(text))
  require is_name(name), mode_after(:unquoted, value) == :unquoted

  spec setting = Setting { name, value: items_read(:unquoted, value) }
  claim adds(text, [Token.assignment(setting)], text + name + "=" + value)

  spec source = name + "=" + value
  shell_model.reads_plainly(:unquoted, name + "=")
  scans_word(text, source)
}

proof fn scans_capture(text: [u8], name: [u8]) {
  require is_ready(text), is_name(name)

  claim adds(text, [Token.open_capture(:parameter(name))], text + name + "=$(")

  shell_model.reads_plainly(:unquoted, name + "=")
  scans_part_of_word(text, [], name + "=")
  prove scan(text + name + "=$") == Scan { tokens: tokens_in(text), partial: :word(name + "=$") }
}

proof fn scans_operator(text: [u8], source: [u8]) {
  require is_between_tokens(text), source.size > 0
  require token_model.is_operator_byte(source[0])
    or (source[0] is '0'..='9' and source.get(1) is some('<' | '>'))
  require every byte in source[1..] { token_model.is_operator_byte(byte) }
  decreases source.size

  claim scan(text + source) == Scan { tokens: tokens_in(text), partial: :operator(source) }

  if source.size > 2 or (source.size == 2 and source[0] is not '0'..='9') {
    scans_operator(text, source[..source.size - 1])
  }
}

spec fn redirects(text: [u8], operator: [u8], descriptor: Int, direction: Direction) -> Bool {
  adds(text, [Token.redirection(descriptor, direction)], text + operator)
    and may_begin_word(text + operator)
}

proof fn scans_redirection(text: [u8], descriptor: Descriptor) {
  require is_between_tokens(text)

  spec digit = signed_decimal(descriptor)
  spec reader = if descriptor == 0 { "<".bytes } else { digit + "<" }
  spec writer = if descriptor == 1 { ">".bytes } else { digit + ">" }
  spec duplicator = (if descriptor == 0 { reader } else { writer }) + "&"
  claim redirects(text, reader, descriptor, :read)
  claim redirects(text, writer, descriptor, :write)
  claim redirects(text, writer + ">", descriptor, :append)
  claim redirects(text, duplicator, descriptor, :duplicate)

  prove digit == [u8('0' + descriptor)]
  scans_operator(text, reader)
  scans_operator(text, writer)
  scans_operator(text, writer + ">")
  scans_operator(text, duplicator)
}

proof fn harmless_has_no_line_break(simple: SimpleCommand) {
  require simple.is_harmless()

  claim not simple.unquoted().has('\n')
}
