// Redirections of input and output.

part of sh

// POSIX shells only have to understand one digit.
pub type Descriptor = Int where 0 <= it <= 9

// Connects a descriptor to a file, or to another descriptor.
pub type Redirection { descriptor: Descriptor, target: Target }

type Target = read_file(Word) | write_file(Word) | append_file(Word) | duplicate(Descriptor)

spec fn Target.direction(self) -> Direction {
  match self {
    :read_file(_) => :read
    :write_file(_) => :write
    :append_file(_) => :append
    :duplicate(_) => :duplicate
  }
}

// The word that a shell has to find after the operator.
spec fn Target.items(self) -> [Item] {
  match self {
    :read_file(path) | :write_file(path) | :append_file(path) => path.items()
    :duplicate(source) => literally(signed_decimal(source))
  }
}

// <path
pub fn input_from(path: any Argument) -> Redirection fails Problem {
  claim succeeds == (single_word(path) succeeds)
  claim if succeeds {
    result.redirect()
      == Redirect { descriptor: 0, direction: :read, target: path.to_word().items() }
  }

  Redirection { descriptor: 0, target: :read_file(single_word(path)) }
}

// >path
pub fn output_to(path: any Argument) -> Redirection fails Problem {
  claim succeeds == (single_word(path) succeeds)
  claim if succeeds {
    result.redirect()
      == Redirect { descriptor: 1, direction: :write, target: path.to_word().items() }
  }

  Redirection { descriptor: 1, target: :write_file(single_word(path)) }
}

// >>path
pub fn append_to(path: any Argument) -> Redirection fails Problem {
  claim succeeds == (single_word(path) succeeds)
  claim if succeeds {
    result.redirect()
      == Redirect { descriptor: 1, direction: :append, target: path.to_word().items() }
  }

  Redirection { descriptor: 1, target: :append_file(single_word(path)) }
}

// 2>path
pub fn errors_to(path: any Argument) -> Redirection fails Problem {
  claim succeeds == (single_word(path) succeeds)
  claim if succeeds {
    result.redirect()
      == Redirect { descriptor: 2, direction: :write, target: path.to_word().items() }
  }

  output_to(path).on(2)
}

// 2>&1
pub fn errors_to_output() -> Redirection {
  claim result.redirect()
    == Redirect { descriptor: 2, direction: :duplicate, target: literally("1") }

  duplicate(2, 1)
}

// >&2
pub fn output_to_errors() -> Redirection {
  claim result.redirect()
    == Redirect { descriptor: 1, direction: :duplicate, target: literally("2") }

  duplicate(1, 2)
}

// Makes `descriptor` lead to wherever `source` does at this point.
pub fn duplicate(descriptor: Descriptor, source: Descriptor) -> Redirection {
  claim result.redirect()
    == Redirect { descriptor, direction: :duplicate, target: literally("{source}") }

  Redirection { descriptor, target: :duplicate(source) }
}

// Redirects another descriptor instead, so `append_to("log").on(2)` is 2>>log.
pub fn Redirection.on(take self, descriptor: Descriptor) -> Redirection {
  claim result.redirect() == Redirect { ..(old self).redirect(), descriptor }

  Redirection { ..self, descriptor }
}

// Applies `redirections` from left to right, as a shell does. They surround any that this already
// has, so output that it sends to one file isn't diverted to another.
pub fn Runnable.redirect(take self, redirections: [Redirection]) -> Script {
  // A redirected subshell can't be grouped by braces, and does the same in a second subshell.
  spec given = (old self).to_script().tree()
  spec group = if given.is_redirected_subshell() { Tree.subshell(given) } else { given }
  claim result.tree()
    == if redirections.is_empty() {
      given
    } else {
      Tree.redirected(group, redirections.map(each => each.redirect()))
    }

  script = @to_script()
  if redirections.is_empty() { return script }
  inner = if script.node is :redirected(:subshell(_), _) { script.in_subshell() } else { script }
  Script { node: :redirected(inner.node, copy redirections) }
}
