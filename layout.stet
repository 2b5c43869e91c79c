// Turns commands into text, and groups them where the shell's precedence calls for it.

part of sh

// A script's lines are broken at about this many bytes.
const script_width = 80

// A long line differs from a short one in writing with printf any literal that could close its
// seam.
type Layout = line | long_line | script

// Returns an indented script of the same commands as `line`, which is ready to be saved as a file.
pub fn Runnable.script(self) -> Text {
  claim parse(result) == with_names(@to_script().tree(), @to_script().helper_stem())
  claim is_printable(result)

  var writer = Writer { layout: :script, is_spread: true, text: "#!/bin/sh\n" }
  writer.write_script(@to_script())
  writer.text + "\n"
}

// From the form that binds most tightly to the one that binds least.
type Precedence = command | redirected | pipeline | negation | chain | sequence

fn Node.precedence(self) -> Precedence {
  match @uncommented() {
    :simple(_) | :conditional(_, _) | :while_loop(_, _) | :subshell(_) => :command
    // Without braces, bash would make the assignment before a redirection, and even if that fails.
    :redirected(_, _) | :assignment(_) | :capture(_, _) => :redirected
    :pipeline(_) => :pipeline
    :negation(_) => :negation
    :chain(_, _) => :chain
    :sequence(_) => :sequence
    :commented(_, _) => panic("a node's comments are all in one list")
  }
}

fn Node.needs_braces(self, loosest: Precedence) -> Bool { Int(@precedence()) > Int(loosest) }

// The loosest form that this may take after a !. bash ignores the ! in `! { a; } <x` if the
// redirection fails, so a redirected compound command needs braces around it.
fn Node.loosest_negated(self) -> Precedence {
  if @uncommented() is :pipeline(_) | :assignment(_) | :redirected(:simple(_), _) {
    :pipeline
  } else {
    :command
  }
}

type Writer {
  layout: Layout,
  // Whether what's being written may be spread over several lines.
  is_spread: Bool = false,
  // From a loop's `do` to the `if` that holds its body, which is spread even if it would fit.
  begins_round: Bool = false,
  indent: Size = 0,
  text: Text = "",
  // The most layers in any word that has been written.
  layers: Size = 0,
  // The comments on the steps that have been written.
  comments: List<Comment> = [],
}
  claim is_printable(@text)

fn Writer.write_script(edit self, script: Script) {
  proved require is_between_tokens(@text), tokens_in(@text).is_empty()

  spec tree = with_names(script.tree(), script.helper_stem())
  claim parse(@text) == tree and parse(@text + "\n") == tree and is_open_list(@text)
  claim if script.harmless_command() is some(simple) and not old @is_spread {
    @text == old @text + simple.unquoted() and @comments == old @comments
  }

  if script.helper_stem() is some(stem) {
    @write_whole(script.to_node().named(stem))
  } else {
    // With no outputs to put first, this saves the copy that `to_node` would make.
    @write_comments(script.comments)
    @comments.extend(script.comments)
    @write_whole(script.node)
  }
}

fn Writer.write_whole(edit self, node: Node) {
  proved require is_between_tokens(@text), tokens_in(@text).is_empty()

  claim parse(@text) == node.tree() and parse(@text + "\n") == node.tree() and is_open_list(@text)
  claim if node is :simple(simple) and simple.is_harmless() and not old @is_spread {
    @text == old @text + simple.unquoted() and @comments == old @comments
  }

  @write_comments(node.opening_comments())
  @write(node)
  proof parses(@text, node)
  proof scans_line_break(@text, "")
}

// Whatever began this line has already written the node's opening comments above it.
fn Writer.write(edit self, node: Node) {
  proved require is_ready(@text)

  claim adds(old @text, node.tokens(), @text) and ends_command(@text)
  claim if node is :simple(simple) and simple.is_harmless() and not old @is_spread {
    @text == old @text + simple.unquoted() and @comments == old @comments
  }

  was_spread = @is_spread

  // allow(may-not-terminate): each round of this recursion goes one level down a finite tree.
  if was_spread
      and node is not :sequence(_) | :conditional(_, _) | :while_loop(_, _) | :commented(_, _) {
    @is_spread = @begins_round or not @fits(node, comments_above: node.opening_comments().size)
  }

  match node {
    :simple(simple) => @write_command(simple)
    :assignment(setting) => @write_assignment(setting)
    :redirected(inner, redirections) => {
      @write_operand(inner, :command)
      for at, redirection in redirections {
        invariant adds(
          old @text,
          grouped(inner, :command, inner.tokens())
            + redirections[..at].flat_map(each => each.tokens()),
          @text,
        ) and ends_command(@text)

        if @is_spread { @make_room_for(redirection.spell(@layout)) }
        proof scans_blanks(@text, " ")
        @text.add(" ")
        @write_redirection(redirection)
      }
    }
    :pipeline(stages) => {
      outer = @indent
      @write_operand(stages[0], :redirected)
      for at, stage in stages[1..] {
        invariant adds(old @text, pipeline_tokens(stages, at + 1), @text) and ends_command(@text)

        @write_link("|", stage, :redirected, outer)
      }

      @indent = outer
    }
    :negation(inner) => {
      proof scans_keyword(@text, "!")
      proof scans_blanks(@text + "!", " ")
      @text.add("! ")
      @write_operand(inner, inner.loosest_negated())
    }
    :chain(first, links) => {
      outer = @indent
      @write_operand(first, :negation)
      for at, link in links {
        invariant adds(
          old @text,
          grouped(first, :negation, first.tokens()) + link_tokens(links, at),
          @text,
        ) and ends_command(@text)

        @write_link(link.operator.symbol, link.node, :negation, outer)
      }

      @indent = outer
    }
    :sequence(steps) => {
      for index, step in steps {
        invariant adds(old @text, sequence_tokens(steps, index), @text)
        invariant if index == 0 { is_ready(@text) } else { ends_command(@text) }

        if index > 0 {
          @separate("; ")
          @write_comments(step.opening_comments())
        }

        @write(step)
      }
    }
    :conditional(branches, otherwise) => @write_conditional(branches, otherwise)
    :while_loop(condition, body) => {
      @write_block("while", condition, "do")
      @begins_round = true
      @write_body(body)
      proof scans_keyword(@text, "done")
      @text.add("done")
    }
    :subshell(inner) => {
      // A space or a new line always follows, since (( begins arithmetic in many shells.
      proof scans_operator(@text, "(")
      @text.add("(")
      @write_body(inner, terminator: " ")
      @text.add(")")
    }
    :capture(variable, source) => {
      :variable(name) = variable else panic("helpers are named before they're written")
      proof scans_capture(@text, name)
      @text.add("{name}=$(")
      @write_body(source, terminator: " ")
      @text.add(")")
    }
    :commented(comments, inner) => {
      @comments.extend(comments)
      @write(inner)
    }
  }

  @is_spread = was_spread
}

// Groups `node` if it binds less tightly than `loosest`. Parentheses would start a subshell, and
// lose the effect of a `cd` or an `exit`, so it uses braces.
fn Writer.write_operand(edit self, node: Node, loosest: Precedence) {
  proved require is_ready(@text)

  claim adds(old @text, grouped(node, loosest, node.tokens()), @text) and ends_command(@text)

  if node.needs_braces(loosest) {
    @comments.extend(node.comments())
    @write_block(`{`, node.uncommented(), "}")
  } else {
    @write(node)
  }
}

// Writes an operator and what follows it. A line can only be broken after the operator.
fn Writer.write_link(
  edit self,
  operator: Str,
  node: Node,
  loosest: Precedence,
  outer_indent: Size,
) {
  proved require is_complete(@text), operator is "|" | "&&" | "||"

  claim adds(old @text, [operator_token(operator)] + grouped(node, loosest, node.tokens()), @text)
    and ends_command(@text)

  @text.add(" {operator}")
  prove adds(old @text, [operator_token(operator)], @text) and may_break(@text)
  if @is_spread and node.needs_braces(loosest) and node.comments().is_empty() {
    proof scans_blanks(@text, " ")
    @text.add(" ")
  } else {
    @indent = outer_indent + 1
    @separate(" ")
    @write_comments(node.opening_comments_as(loosest))
  }

  @write_operand(node, loosest)
}

fn Writer.write_conditional(edit self, branches: [Branch], otherwise: Node?) {
  proved require is_ready(@text), branches.size > 0

  claim adds(old @text, branch_tokens(branches, branches.size) + ending_tokens(otherwise), @text)
    and ends_command(@text)

  @begins_round = false
  for index, next in branches {
    invariant adds(old @text, branch_tokens(branches, index), @text) and is_ready(@text)

    @comments.extend(next.comments)
    if index > 0 { @write_comments(next.comments) }
    @write_block(if index == 0 { "if" } else { "elif" }, next.condition, "then")
    @write_body(next.body)
  }

  if otherwise is some(last) {
    proof scans_keyword(@text, "else")
    @text.add("else")
    @write_body(last)
  }

  proof scans_keyword(@text, "fi")
  @text.add("fi")
}

// Writes a block, which stays on one line if it fits, even in a script.
fn Writer.write_block(edit self, opening: Str, body: Node, closing: Str) {
  proved require is_ready(@text),
    opening is `{` | "if" | "elif" | "while",
    closing is "}" | "then" | "do"

  claim adds(
    old @text,
    [keyword_token(opening)] + body.tokens() + [semicolon(), keyword_token(closing)],
    @text,
  )
  claim @text.bytes.last() != '\n'

  was_spread = @is_spread
  @is_spread = was_spread and not @fits(body)
  proof scans_keyword(@text, opening)
  @text.add(opening)
  @write_body(body)
  proof scans_keyword(@text, closing)
  @text.add(closing)
  @is_spread = was_spread
}

// Writes what goes between two keywords or brackets. On one line, it ends with `terminator`.
fn Writer.write_body(edit self, body: Node, terminator: Str = "; ") {
  proved require may_break(@text), terminator is "; " | " "

  spec expected = tokens_in(old @text) + body.tokens() + [semicolon()]
  claim is_between_tokens(@text) and terminated(tokens_in(@text)) == expected
  claim if terminator == "; " { tokens_in(@text) == expected }

  @indent += 1
  @separate(" ")
  @write_comments(body.opening_comments())
  @write(body)
  @indent -= 1
  @separate(terminator)
}

// Starts a new line, or writes `separator` if this part is being kept on one.
fn Writer.separate(edit self, separator: Str) {
  proved require is_complete(@text), separator is "; " | " "

  spec before = tokens_in(old @text)
  claim is_between_tokens(@text)
    and tokens_in(@text)
      == if @is_spread {
        token_model.after_line_break(before)
      } else if separator == "; " {
        before + [semicolon()]
      } else {
        before
      }

  proof scans_line_break(@text, "  ".repeat(@indent))
  proof scans_semicolon(@text)
  if @is_spread { @text.add("\n{"  ".repeat(@indent)}") } else { @text.add(separator) }
}

// Gives each comment a line of its own. What's being kept on one line has no room for them, so its
// comments are above that line in a script, and otherwise at its end.
fn Writer.write_comments(edit self, comments: [Comment]) {
  proved require is_between_tokens(@text), may_break(@text)

  claim adds(old @text, [], @text) and is_between_tokens(@text)
  claim if comments.is_empty() or not @is_spread { @text == old @text }

  if not @is_spread { return }
  for comment in comments {
    proof scans_comment_line(@text, comment.text, "  ".repeat(@indent))
    @text.add("# {comment.text}\n{"  ".repeat(@indent)}")
  }
}

// Whether `node` can be kept on this line. That takes room for it, and no comments in it but those
// that are already above the line.
fn Writer.fits(self, node: Node, comments_above: Size = 0) -> Bool {
  var trial = Writer { layout: @layout }
  trial.write(node)
  trial.comments.size == comments_above and @has_room_for(trial.text)
}

fn Writer.has_room_for(self, text: Str) -> Bool {
  line_start = (@text.bytes.find_last('\n') else -1) + 1
  @text.size - line_start + text.size <= script_width
}

// Continues the command on a new line, unless a space and `next` fit on this one.
fn Writer.make_room_for(edit self, next: Str) {
  proved require is_complete(@text)

  claim adds(old @text, [], @text)

  if @has_room_for(" {next}") { return }
  proof scans_continued_line(@text, "  ".repeat(@indent) + " ")
  @text.add(" \\\n{"  ".repeat(@indent)} ")
}

fn Writer.write_command(edit self, simple: SimpleCommand) {
  proved require is_ready(@text)

  claim adds(old @text, setting_tokens(simple.settings()) + word_tokens(simple.words()), @text)
    and ends_command(@text)

  claim if simple.is_harmless() and not @is_spread { @text == old @text + simple.unquoted() }

  for at, setting in simple.environment {
    invariant adds(old @text, setting_tokens(simple.settings()[..at]), @text)
    invariant is_between_tokens(@text) and awaits_program(tokens_in(@text))

    @write_assignment(setting)
    if @is_spread {
      next =
        simple.environment.get(at + 1)?.spell(@layout) else simple.program.spell(:program, @layout)
      @make_room_for(next)
    }

    proof scans_blanks(@text, " ")
    @text.add(" ")
  }

  @write_word("", simple.program, :program)
  for at, argument in simple.arguments {
    invariant adds(
      old @text,
      setting_tokens(simple.settings()) + word_tokens(simple.words()[..at + 1]),
      @text,
    )
    invariant if simple.is_harmless() and not @is_spread {
      @text
        == old @text
          + simple.program.text()
          + simple.arguments[..at].flat_map(each => " " + each.text())
    }

    invariant ends_command(@text) and not awaits_program(tokens_in(@text))

    if @is_spread { @make_room_for(argument.spell(:argument, @layout)) }
    proof scans_blanks(@text, " ")
    @write_word(" ", argument)
  }
}

fn Assignment.spell(self, layout: Layout) -> Text {
  var trial = Writer { layout }
  trial.write_assignment(self)
  trial.text
}

fn Writer.write_assignment(edit self, setting: Assignment) {
  proved require is_between_tokens(@text), awaits_program(tokens_in(@text))

  claim adds(old @text, [Token.assignment(setting.setting())], @text) and ends_command(@text)

  @write_word("{setting.name}=", setting.value)
  proof scans_assignment(
    old @text,
    setting.name,
    @text.bytes[old @text.size + setting.name.size + 1..],
  )
}

fn Redirection.spell(self, layout: Layout) -> Text {
  var trial = Writer { layout }
  trial.write_redirection(self)
  trial.text
}

fn Writer.write_redirection(edit self, redirection: Redirection) {
  proved require is_between_tokens(@text)

  claim adds(old @text, redirection.tokens(), @text) and ends_command(@text)

  descriptor = redirection.descriptor
  reader = if descriptor == 0 { "<" } else { "{descriptor}<" }
  writer = if descriptor == 1 { ">" } else { "{descriptor}>" }
  proof scans_redirection(@text, descriptor)
  match redirection.target {
    :read_file(path) => @write_word(reader, path)
    :write_file(path) => @write_word(writer, path)
    :append_file(path) => @write_word("{writer}>", path)
    :duplicate(source) => @text.add("{if descriptor == 0 { reader } else { writer }}&{source}")
  }

  prove if redirection.target is :duplicate(_) { adds(old @text, redirection.tokens(), @text) } by {
    if redirection.target is :duplicate(source) {
      prove signed_decimal(source) == [u8('0' + source)]
      scans_word(@text.bytes[..@text.size - 1], signed_decimal(source))
    }
  }
}

fn Writer.write_word(edit self, prefix: Str, word: Word, position: Position = :argument) {
  proved require is_printable(prefix)

  spec start = old @text + prefix
  claim start.is_prefix_of(@text)
    and stands_for(@text.bytes[start.size..], word.items())
    and @text.bytes.last() != '\n'
  claim if may_begin_word(start)
      and (position == :program or not awaits_program(tokens_in(start))) {
    adds(start, [Token.word(word.items())], @text)
  } by {
    scans_word(start, @text.bytes[start.size..])
  }

  @text.add(prefix)
  @text.add(word.spell(position, @layout))
  @layers = max(@layers, word.layers)
}
