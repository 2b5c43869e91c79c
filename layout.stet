// Turns commands into text, and groups them where the shell's precedence calls for it.

part of sh

// A script's lines are broken at about this many bytes.
const script_width = 80

type Layout = line | script

// Returns a single line, which has no line breaks or other control characters.
pub fn Runnable.line(self) -> Text {
  claim is_printable(result) and not result.has('\n')

  var writer = Writer { layout: :line }
  writer.write(@to_script().node)
  without_line_breaks(writer.text)
}

// Returns an indented script that does the same as `line`, and is ready to be saved as a file.
pub fn Runnable.script(self) -> Text {
  claim is_printable(result)

  var writer = Writer { layout: :script, is_spread: true, text: "#!/bin/sh\n" }
  writer.write(@to_script().node)
  writer.text + "\n"
}

// A word that ends with a line break can only be written with a real one. So the whole text, which
// never ends with one, is escaped and given to eval.
fn without_line_breaks(take text: Text) -> Text {
  if text.has('\n') { "eval {escapes.spell(text)}" } else { text }
}

// From the form that binds most tightly to the one that binds least.
type Precedence = command | redirected | pipeline | negation | chain | sequence

fn Node.precedence(self) -> Precedence {
  match self {
    :simple(_) | :assignment(_) | :conditional(_, _) | :subshell(_) => :command
    :redirected(_, _) => :redirected
    :pipeline(_) => :pipeline
    :negation(_) => :negation
    :chain(_, _) => :chain
    :sequence(_) => :sequence
  }
}

fn Node.needs_braces(self, loosest: Precedence) -> Bool { Int(@precedence()) > Int(loosest) }

type Writer {
  layout: Layout,
  // Whether what's being written may be spread over several lines.
  is_spread: Bool = false,
  indent: Size = 0,
  text: Text = "",
  // The most layers in any word that has been written.
  layers: Size = 0,
}
  claim is_printable(@text)

fn Writer.write(edit self, node: Node) {
  claim @text.bytes.last() != '\n'

  was_spread = @is_spread

  // allow(may-not-terminate): each round of this recursion goes one level down a finite tree.
  if was_spread and node is not :sequence(_) | :conditional(_, _) { @is_spread = not @fits(node) }

  match node {
    :simple(simple) => @write_command(simple)
    :assignment(setting) => @write_assignment(setting)
    :redirected(inner, redirections) => {
      @write_operand(inner, :command)
      for redirection in redirections {
        @text.add(" ")
        @write_redirection(redirection)
      }
    }
    :pipeline(stages) => {
      outer = @indent
      @write_operand(stages[0], :redirected)
      for stage in stages[1..] { @write_link("|", stage, :redirected, outer) }
      @indent = outer
    }
    :negation(inner) => {
      @text.add("! ")
      @write_operand(inner, :pipeline)
    }
    :chain(first, links) => {
      outer = @indent
      @write_operand(first, :negation)
      for link in links {
        @write_link(link.operator.symbol, link.node, :negation, outer)
      }

      @indent = outer
    }
    :sequence(steps) => {
      for index, step in steps {
        if index > 0 { @separate("; ") }
        @write(step)
      }
    }
    :conditional(branches, otherwise) => @write_conditional(branches, otherwise)
    :subshell(inner) => {
      // A space or a new line always follows, since (( begins arithmetic in many shells.
      @text.add("(")
      @write_body(inner, terminator: " ")
      @text.add(")")
    }
  }

  @is_spread = was_spread
}

// Groups `node` if it binds less tightly than `loosest`. Parentheses would start a subshell, and
// lose the effect of a `cd` or an `exit`, so it uses braces.
fn Writer.write_operand(edit self, node: Node, loosest: Precedence) {
  if node.needs_braces(loosest) { @write_block(`{`, node, "}") } else { @write(node) }
}

// Writes an operator and what follows it. A line can only be broken after the operator.
fn Writer.write_link(
  edit self,
  operator: Str,
  node: Node,
  loosest: Precedence,
  outer_indent: Size,
) {
  proved require is_printable(operator)

  @text.add(" {operator}")
  if @is_spread and node.needs_braces(loosest) {
    @text.add(" ")
  } else {
    @indent = outer_indent + 1
    @separate(" ")
  }

  @write_operand(node, loosest)
}

fn Writer.write_conditional(edit self, branches: [Branch], otherwise: Node?) {
  for index, next in branches {
    @write_block(if index == 0 { "if" } else { "elif" }, next.condition, "then")
    @write_body(next.body)
  }

  if otherwise is some(last) {
    @text.add("else")
    @write_body(last)
  }

  @text.add("fi")
}

// Writes a block, which stays on one line if it fits, even in a script.
fn Writer.write_block(edit self, opening: Str, body: Node, closing: Str) {
  proved require is_printable(opening), is_printable(closing)

  was_spread = @is_spread
  @is_spread = was_spread and not @fits(body)
  @text.add(opening)
  @write_body(body)
  @text.add(closing)
  @is_spread = was_spread
}

// Writes what goes between two keywords or brackets. On one line, it ends with `terminator`.
fn Writer.write_body(edit self, body: Node, terminator: Str = "; ") {
  proved require is_printable(terminator)

  @indent += 1
  @separate(" ")
  @write(body)
  @indent -= 1
  @separate(terminator)
}

// Starts a new line, or writes `separator` if this part is being kept on one.
fn Writer.separate(edit self, separator: Str) {
  proved require is_printable(separator)

  if @is_spread { @text.add("\n{"  ".repeat(@indent)}") } else { @text.add(separator) }
}

fn Writer.fits(self, node: Node) -> Bool {
  var trial = Writer { layout: @layout }
  trial.write(node)
  @has_room_for(trial.text)
}

fn Writer.has_room_for(self, text: Str) -> Bool {
  line_start = (@text.bytes.find_last('\n') else -1) + 1
  @text.size - line_start + text.size <= script_width
}

fn Writer.write_command(edit self, simple: Command) {
  for setting in simple.environment {
    @write_assignment(setting)
    @text.add(" ")
  }

  @write_word("", simple.program, :program)
  for argument in simple.arguments {
    if @is_spread and not @has_room_for(" {argument.spell(:argument, @layout)}") {
      @text.add(" \\\n{"  ".repeat(@indent)} ")
    }

    @write_word(" ", argument)
  }
}

fn Writer.write_assignment(edit self, setting: Assignment) {
  @write_word("{setting.name}=", setting.value)
}

fn Writer.write_redirection(edit self, redirection: Redirection) {
  descriptor = redirection.descriptor
  reader = if descriptor == 0 { "<" } else { "{descriptor}<" }
  writer = if descriptor == 1 { ">" } else { "{descriptor}>" }
  match redirection.target {
    :read_file(path) => @write_word(reader, path)
    :write_file(path) => @write_word(writer, path)
    :append_file(path) => @write_word("{writer}>", path)
    :duplicate(source) => @text.add("{if descriptor == 0 { reader } else { writer }}&{source}")
  }
}

fn Writer.write_word(edit self, prefix: Str, word: Word, position: Position = :argument) {
  proved require is_printable(prefix)

  @text.add(prefix)
  @text.add(word.spell(position, @layout))
  @layers = max(@layers, word.layers)
}
