// Redirections of input and output.

part of sh

// POSIX shells only have to understand one digit.
pub type Descriptor = Int where 0 <= it <= 9

// Connects a descriptor to a file, or to another descriptor.
pub type Redirection { descriptor: Descriptor, target: Target }

type Target = read_file(Word) | write_file(Word) | append_file(Word) | duplicate(Descriptor)

spec fn Target.direction(self) -> Direction {
  match self {
    :read_file(_) => :read
    :write_file(_) => :write
    :append_file(_) => :append
    :duplicate(_) => :duplicate
  }
}

// The word that a shell has to find after the operator.
spec fn Target.items(self) -> [Item] {
  match self {
    :read_file(path) | :write_file(path) | :append_file(path) => path.items()
    :duplicate(source) => literally(signed_decimal(source))
  }
}

// <path
pub fn input_from(path: any Argument) -> Redirection fails Problem {
  claim succeeds == (single_word(path) succeeds)
  claim if succeeds {
    result.redirect()
      == Redirect { descriptor: 0, direction: :read, target: path.to_word().items() }
  }

  Redirection { descriptor: 0, target: :read_file(single_word(path)) }
}

// >path
pub fn output_to(path: any Argument) -> Redirection fails Problem {
  claim succeeds == (single_word(path) succeeds)
  claim if succeeds {
    result.redirect()
      == Redirect { descriptor: 1, direction: :write, target: path.to_word().items() }
  }

  Redirection { descriptor: 1, target: :write_file(single_word(path)) }
}

// >>path
pub fn append_to(path: any Argument) -> Redirection fails Problem {
  claim succeeds == (single_word(path) succeeds)
  claim if succeeds {
    result.redirect()
      == Redirect { descriptor: 1, direction: :append, target: path.to_word().items() }
  }

  Redirection { descriptor: 1, target: :append_file(single_word(path)) }
}

// 2>path
pub fn errors_to(path: any Argument) -> Redirection fails Problem {
  claim succeeds == (single_word(path) succeeds)
  claim if succeeds {
    result.redirect()
      == Redirect { descriptor: 2, direction: :write, target: path.to_word().items() }
  }

  output_to(path).on(2)
}

// 2>&1
pub fn errors_to_output() -> Redirection {
  claim result.redirect()
    == Redirect { descriptor: 2, direction: :duplicate, target: literally("1") }

  duplicate(2, 1)
}

// >&2
pub fn output_to_errors() -> Redirection {
  claim result.redirect()
    == Redirect { descriptor: 1, direction: :duplicate, target: literally("2") }

  duplicate(1, 2)
}

// Makes `descriptor` lead to wherever `source` does at this point.
pub fn duplicate(descriptor: Descriptor, source: Descriptor) -> Redirection {
  claim result.redirect()
    == Redirect { descriptor, direction: :duplicate, target: literally("{source}") }

  Redirection { descriptor, target: :duplicate(source) }
}

// Redirects another descriptor instead, so `append_to("log").on(2)` is 2>>log.
pub fn Redirection.on(take self, descriptor: Descriptor) -> Redirection {
  claim result.redirect() == Redirect { ..(old self).redirect(), descriptor }

  Redirection { ..self, descriptor }
}

// Applies `redirections` from left to right, as a shell does. They surround any that this already
// has, so output that it sends to one file isn't diverted to another. They don't apply to the
// outputs that this one command uses, which are taken first.
pub fn Runnable.redirect(take self, redirections: [Redirection]) -> Script {
  // A redirected subshell can't be grouped by braces, and does the same in a second subshell.
  spec given = (old self).to_script()
  spec alone = given.command()
  spec group = if alone.is_redirected_subshell() { Tree.subshell(alone) } else { alone }
  spec redirects = redirections.map(each => each.redirect())
  claim result.outputs() == given.outputs() + outputs_in_all(targets_of(redirects))
  claim result.command()
    == if redirections.is_empty() {
      alone
    } else {
      Tree.redirected(group, redirects_with_helpers(redirects, given.outputs().size))
    }

  script = @to_script()
  if redirections.is_empty() { return script }
  var sources = take script.sources, applied = copy redirections
  for at, edit redirection in applied {
    invariant trees_of(sources) == given.outputs() + outputs_in_all(targets_of(redirects[..at]))
    invariant applied[..at].map(each => each.redirect())
      == redirects_with_helpers(redirects[..at], given.outputs().size)
    invariant applied[at..] == redirections[at..]

    redirection.move_outputs(edit sources)
  }

  // The one step of a sequence is still the same step, so its comments go above any braces.
  (comments, node) = script.node.cut_comments()
  proof is_redirected_subshell_as_tree(node)
  inner: Node = if node is :redirected(:subshell(_), _) { :subshell(node) } else { node }
  Script { ..script, sources, node: Node.redirected(inner, applied).under(comments) }
}
