// Builds the steps that the package adds of its own, around an output, in a loop or in a line. They
// have no comments or outputs and can't be refused, so they're built directly as nodes.

part of sh

// Each of `arguments` is a word by itself.
fn own_command(
  take program: LiteralText,
  arguments: [Part] = [],
  take environment: List<Assignment> = [],
) -> Node {
  claim result.tree() == Tree.simple(
    (old environment).map(each => each.setting()),
    [literally(old program)] + arguments.map(part => part.items()),
  )

  :simple(SimpleCommand {
    environment,
    program: word_of(:literal(program)),
    arguments: arguments.map(part => word_of(part)),
  })
}

// name=value
fn own_assignment(take name: VariableName, take value: Part) -> Assignment {
  claim result.setting() == Setting { name: (old name).bytes, value: (old value).items() }

  Assignment { name, value: word_of(value) }
}

fn word_of(take part: Part) -> Word {
  claim result.items() == (old part).items()

  Word { parts: [part] }
}

// test "$?" = 0
fn has_succeeded() -> Node {
  own_command("test", [:last_status, :literal("="), :literal("0")])
}

// ( exit "$status" )
fn fail_with(take status: Part) -> Node {
  claim result.tree() == Tree.subshell(:simple([], [literally("exit"), (old status).items()]))

  :subshell(own_command("exit", [status]))
}
