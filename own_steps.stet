// Builds the steps that the package adds of its own, around an output, in a loop or in a line.

part of sh

fn plain_command(texts: [LiteralText]) -> Node {
  proved require texts.size > 0

  claim result.tree() == Tree.simple([], texts.map(text => literally(text)))

  arguments = texts[1..].map(text => word_of(:literal(text)))
  :simple(SimpleCommand { program: word_of(:literal(texts[0])), arguments })
}

fn word_of(take part: Part) -> Word {
  claim result.items() == (old part).items()

  Word { parts: [part] }
}

fn has_succeeded() -> Node {
  :simple(SimpleCommand {
    program: word_of(:literal("test")),
    arguments: [word_of(:last_status), word_of(:literal("=")), word_of(:literal("0"))],
  })
}

fn fail_with(take status: Part) -> Node {
  claim result.tree() == Tree.subshell(:simple([], [literally("exit"), (old status).items()]))

  :subshell(:simple(SimpleCommand {
    program: word_of(:literal("exit")),
    arguments: [word_of(status)],
  }))
}
