// Turns commands into text, and groups them where the shell's precedence calls for it.

part of sh

// Returns a single line, which has no line breaks or other control characters.
pub fn Runnable.line(take self) -> Text {
  var writer = Writer {}
  writer.write(@to_script().node)
  without_line_breaks(writer.text)
}

// A word that ends with a line break can only be written with a real one. So the whole text, which
// never ends with one, is escaped and given to eval.
fn without_line_breaks(take text: Text) -> Text {
  if text.has('\n') { "eval {escapes.spell(text)}" } else { text }
}

// From the form that binds most tightly to the one that binds least.
type Precedence = command | redirected | pipeline | negation | chain | sequence

fn Node.precedence(self) -> Precedence {
  match self {
    :simple(_) | :assignment(_) | :conditional(_, _) | :subshell(_) => :command
    :redirected(_, _) => :redirected
    :pipeline(_) => :pipeline
    :negation(_) => :negation
    :chain(_, _) => :chain
    :sequence(_) => :sequence
  }
}

type Writer {
  text: Text = "",
  // The most layers in any word that has been written.
  layers: Size = 0,
}

fn Writer.write(edit self, node: Node) {
  match node {
    :simple(simple) => @write_command(simple)
    :assignment(setting) => @write_assignment(setting)
    :redirected(inner, redirections) => {
      @write_operand(inner, :command)
      for redirection in redirections {
        @text.add(" ")
        @write_redirection(redirection)
      }
    }
    :pipeline(stages) => {
      for index, stage in stages {
        if index > 0 { @text.add(" | ") }
        @write_operand(stage, :redirected)
      }
    }
    :negation(inner) => {
      @text.add("! ")
      @write_operand(inner, :pipeline)
    }
    :chain(first, links) => {
      @write_operand(first, :negation)
      for link in links {
        @text.add(" {link.operator.symbol} ")
        @write_operand(link.node, :negation)
      }
    }
    :sequence(steps) => {
      for index, step in steps {
        if index > 0 { @text.add("; ") }
        @write(step)
      }
    }
    :conditional(branches, otherwise) => @write_conditional(branches, otherwise)
    :subshell(inner) => {
      // The space matters, since (( begins arithmetic in many shells.
      @text.add("( ")
      @write(inner)
      @text.add(" )")
    }
  }
}

// Groups `node` if it binds less tightly than `loosest`. Parentheses would start a subshell, and
// lose the effect of a `cd` or an `exit`, so it uses braces.
fn Writer.write_operand(edit self, node: Node, loosest: Precedence) {
  if Int(node.precedence()) <= Int(loosest) { return @write(node) }

  @text.add(`{`)
  @write_body(node)
  @text.add("}")
}

// Writes what goes between two keywords or braces.
fn Writer.write_body(edit self, body: Node) {
  @text.add(" ")
  @write(body)
  @text.add("; ")
}

fn Writer.write_conditional(edit self, branches: [Branch], otherwise: Node?) {
  for index, next in branches {
    @text.add(if index == 0 { "if" } else { "elif" })
    @write_body(next.condition)
    @text.add("then")
    @write_body(next.body)
  }

  if otherwise is some(last) {
    @text.add("else")
    @write_body(last)
  }

  @text.add("fi")
}

fn Writer.write_command(edit self, simple: Command) {
  for setting in simple.environment {
    @write_assignment(setting)
    @text.add(" ")
  }

  @write_word("", simple.program, :program)
  for argument in simple.arguments { @write_word(" ", argument) }
}

fn Writer.write_assignment(edit self, setting: Assignment) {
  @write_word("{setting.name}=", setting.value)
}

fn Writer.write_redirection(edit self, redirection: Redirection) {
  descriptor = redirection.descriptor
  reader = if descriptor == 0 { "<" } else { "{descriptor}<" }
  writer = if descriptor == 1 { ">" } else { "{descriptor}>" }
  match redirection.target {
    :read_file(path) => @write_word(reader, path)
    :write_file(path) => @write_word(writer, path)
    :append_file(path) => @write_word("{writer}>", path)
    :duplicate(source) => @text.add("{if descriptor == 0 { reader } else { writer }}&{source}")
  }
}

fn Writer.write_word(edit self, prefix: Str, word: Word, position: Position = :argument) {
  @text.add(prefix)
  @text.add(word.spell(position))
  @layers = max(@layers, word.layers)
}
