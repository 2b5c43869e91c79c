// Comments on steps. They're for people, and never change what a shell runs.
//
// A Command or a Script has its own comments in a list, which `comment` adds to. When it becomes a
// step of a group, `to_node` puts them in a `:commented` node around it. So a group's comments are
// always outside its node, and its steps' are inside. An `elif` has no node, so its Branch has such
// a list too.

part of sh

// What's written after a #. A line break in it would turn the rest into a command.
type Comment { text: Text }
  claim is_printable(@text) and not @text.has('\n')

// Puts a comment on the whole of this, after any that it already has. An empty one is the same as
// none. It's shown as it's given, except that line breaks and other control characters are shown as
// escapes, such as \n. Fails if `text` contains a null byte.
pub fn Runnable.comment(take self, text: Str) -> Script fails Problem {
  claim fails == text.has(0)
  claim if succeeds {
    result.command() == (old self).to_script().command()
      and result.outputs() == (old self).to_script().outputs()
  }

  var script = @to_script()
  if comment_of(text) is some(comment) { script.comments.push(comment) }
  script
}

// The same for a Command, which can still be given more arguments.
pub fn Command.comment(take self, text: Str) -> Command fails Problem {
  claim fails == text.has(0)
  claim if succeeds {
    result.words() == (old self).words() and result.settings() == (old self).settings()
  }

  var commented = take self
  if comment_of(text) is some(comment) { commented.comments.push(comment) }
  commented
}

fn comment_of(text: Str) -> Comment? {
  claim fails == text.has(0)

  if text.has(0) { fail Problem.null_byte }
  if text.is_empty() { return none }
  var shown = ""
  for char in text.chars {
    invariant is_printable(shown) and not shown.has('\n')

    if char.is_unsafe_to_print() {
      shown.add(escapes.encode("{char}"))
    } else {
      shown.push_char(char)
    }
  }

  Comment { text: shown }
}

// Returns the comments on the whole of this, and what they're on.
fn Node.cut_comments(take self) -> (List<Comment>, Uncommented) {
  claim result.1.tree() == (old self).tree()

  match take self {
    :commented(comments, inner) => (comments, inner)
    other => ([], other)
  }
}

// Puts `comments` before any that this has.
fn Node.under(take self, take comments: List<Comment>) -> Node {
  claim result.tree() == (old self).tree()

  if comments.is_empty() { return self }
  (later, inner) = @cut_comments()
  :commented(comments + later, inner)
}

// A list that's merged into a longer one leaves its comments with its first node, which is where it
// begins.
fn with_first_under(take nodes: Nodes, take comments: List<Comment>) -> Nodes {
  claim result.size == (old nodes).size
  claim every joint: Joint {
    joined_tree(joint, result, result.size) == joined_tree(joint, old nodes, result.size)
  }

  var commented = take nodes

  // The first node may be large, so a placeholder saves copying it.
  first = replace(edit commented[0], :simple(SimpleCommand { program: any_text() }))
  commented[0] = first.under(comments)
  commented
}

fn Node.comments(self) -> [Comment] {
  if self is :commented(comments, _) { comments } else { [] }
}

fn Node.uncommented(self) -> read Node {
  if self is :commented(_, inner) { inner } else { self }
}

// What follows a line that has `comments`.
fn line_ending(comments: [Comment]) -> Text {
  claim is_line_ending(result) and is_printable(result)
  claim result.is_empty() == comments.is_empty()

  var ending = ""
  for at, comment in comments {
    ending.add(if at == 0 { " # " } else { "; " })
    ending.add(comment.text)
  }

  ending
}

// The comments that a script puts above the line where this begins. They're its own, and then those
// of the steps in it that begin on that line whatever the layout.
fn Node.opening_comments(self) -> List<Comment> {
  // allow(may-not-terminate): each round of this recursion goes one level down a finite tree.
  match self {
    :commented(comments, inner) => comments + inner.opening_comments()
    :redirected(inner, _) => inner.opening_comments_as(:command)
    :pipeline(stages) => stages[0].opening_comments_as(:redirected)
    // A line can't be broken after a !.
    :negation(inner) => inner.opening_comments_as(inner.loosest_negated())
    :chain(first, _) => first.opening_comments_as(:negation)
    :sequence(steps) => steps[0].opening_comments()
    :simple(_)
      | :assignment(_)
      | :conditional(_, _)
      | :while_loop(_, _)
      | :subshell(_)
      | :capture(_, _) => []
  }
}

// The same for an operand. If it's put in braces, the steps in it begin on later lines.
fn Node.opening_comments_as(self, loosest: Precedence) -> List<Comment> {
  if @needs_braces(loosest) { @comments() } else { @opening_comments() }
}
