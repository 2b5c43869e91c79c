// Commands, and the ways to combine them.

part of sh

// A program and its arguments.
pub type Command { comments: List<Comment> = [], simple: SimpleCommand }

// All of a command that a shell acts on.
type SimpleCommand { environment: List<Assignment> = [], program: Word, arguments: List<Word> = [] }

type Assignment { name: VariableName, value: Word }

spec fn Command.words(self) -> [List<Item>] { @simple.words() }
spec fn Command.settings(self) -> [Setting] { @simple.settings() }
spec fn Command.is_harmless(self) -> Bool { @comments.is_empty() and @simple.is_harmless() }

// The words that a shell has to find in this command, beginning with the program's name.
spec fn SimpleCommand.words(self) -> [List<Item>] {
  [@program.items()] + @arguments.map(argument => argument.items())
}

// The variables that a shell has to set for this command.
spec fn SimpleCommand.settings(self) -> [Setting] { @environment.map(each => each.setting()) }

spec fn SimpleCommand.is_harmless(self) -> Bool {
  @environment.is_empty()
    and @program.is_harmless(:program)
    and every argument in @arguments { argument.is_harmless(:argument) }
}

spec fn SimpleCommand.unquoted(self) -> [u8] {
  @program.text() + @arguments.flat_map(argument => " " + argument.text())
}

spec fn Assignment.setting(self) -> Setting { Setting { name: @name.bytes, value: @value.items() } }

// Runs `program`, which may be text or a Word, with some literal arguments.
pub fn command(program: any Argument, arguments: [Text] = []) -> Command fails Problem {
  claim succeeds == (program.to_word() succeeds and not arguments.any(text => text.has(0)))
  claim if succeeds {
    result.words() == [program.to_word().items()] + arguments.map(text => literally(text))
      and result.settings() == []
  }

  claim if succeeds
      and program.to_word().is_harmless(:program)
      and (every text in arguments { is_harmless(text, :argument) }) {
    result.is_harmless()
      and result.simple.unquoted()
        == program.to_word().text() + arguments.flat_map(text => " " + text.bytes)
  } by {
    flat_map_same(
      result.simple.arguments,
      word => " " + word.text(),
      arguments,
      text => " " + text.bytes,
    )
  }

  Command { simple: SimpleCommand { program: program.to_word() } }.args(arguments)
}

// Adds an argument. Text is passed literally.
pub fn Command.arg(take self, argument: any Argument) -> Command fails Problem {
  claim succeeds == (argument.to_word() succeeds)
  claim if succeeds {
    result.words() == (old self).words() + [argument.to_word().items()]
      and result.settings() == (old self).settings()
  }

  var longer = take self
  longer.simple.arguments.push(argument.to_word())
  longer
}

// Adds an argument for each item.
pub fn Command.args<T: Argument>(take self, arguments: [T]) -> Command fails Problem {
  spec before = (old self).words()
  claim succeeds == every argument in arguments { argument.to_word() succeeds }
  claim if succeeds {
    result.words().size == before.size + arguments.size
      and before.is_prefix_of(result.words())
      and result.settings() == (old self).settings()
  }

  claim if succeeds {
    every at, argument in arguments {
      result.words()[before.size + at] == argument.to_word().items()
    }
  }

  var longer = take self
  for argument in arguments { longer.simple.arguments.push(argument.to_word()) }
  longer
}

// Sets an environment variable for this command. Its own arguments still see the old value.
pub fn Command.env(take self, name: Str, value: any Argument) -> Command fails Problem {
  claim succeeds == (is_name(name) and single_word(value) succeeds)
  claim if succeeds {
    result.settings()
        == (old self).settings() + [Setting { name: name.bytes, value: value.to_word().items() }]
      and result.words() == (old self).words()
  }

  var longer = take self
  longer.simple.environment.push(assignment(name, value))
  longer
}

// Sets a variable for the later commands in the same shell.
pub fn assign(name: Str, value: any Argument) -> Script fails Problem {
  claim succeeds == (is_name(name) and single_word(value) succeeds)
  claim if succeeds {
    result.tree() == simple_tree([Setting { name: name.bytes, value: value.to_word().items() }], [])
      and result.outputs() == outputs_in(value.to_word().items())
  }

  var setting = assignment(name, value), sources = List<Node>()
  setting.value.move_outputs(edit sources)
  Script { sources, node: :assignment(setting) }
}

fn assignment(name: Str, value: any Argument) -> Assignment {
  if not is_variable_name(name) { fail Problem.invalid_variable_name }
  Assignment { name, value: single_word(value) }
}

// One or more commands, combined in any way.
pub type Script {
  // The comments on the whole of this. Those in `node` are on the steps of a group, even if that's
  // a sequence of one step, whose node is just that step's.
  comments: List<Comment> = [],
  // The commands whose output `node` uses. They're kept apart, so that its redirections don't cover
  // them.
  sources: List<Node> = [],
  node: Node,
}

spec fn Script.harmless_command(self) -> SimpleCommand? {
  :simple(simple) = @node else return none
  if @comments.is_empty() and @sources.is_empty() and simple.is_harmless() { simple } else { none }
}

// The whole of this, with its outputs taken first and its own comments above those. It's then no
// longer one command, so a later redirection covers the outputs too.
fn Runnable.to_node(take self) -> Node {
  claim result.tree() == (old self).to_script().tree()

  Script { comments, sources, node } = @to_script()
  spec outputs = trees_of(sources)
  var captures: Node? = none
  for at, source in take sources {
    invariant optional_tree(captures) == captures_of(outputs[..at])

    capture = Node.capture(:helper(at + 1), source)
    captures = if take captures is some(earlier) { earlier.and_then(capture) } else { capture }
  }

  condition = take captures else return node.under(comments)

  // `set -e` ignores a failure in a condition, as it does before an &&, so a subshell repeats it.
  // In a trap, dash would give a bare `exit` the status from before the trap.
  Node.conditional([Branch { condition, body: node }], fail_with(:last_status)).under(comments)
}

// Long pipelines and chains are kept as lists, so their length doesn't deepen any recursion.
type Node =
  | simple(SimpleCommand)
  | assignment(Assignment)
  | redirected(Redirectable, Redirections)
  | pipeline(Nodes)
  | negation(Node)
  | chain(Node, Links)
  | sequence(Nodes)
  | conditional(Branches, Node?)
  | while_loop(Node, Node)
  | subshell(Node)
  // Sets a variable to a command's output.
  | capture(Part, Node)
  | commented(List<Comment>, Uncommented)

// No node is empty or is just another in disguise, so its case says what form a shell will find.
type Nodes = List<Node> where it.size > 1
type Links = List<Link> where it.size > 0
type Branches = List<Branch> where it.size > 0
type Redirections = List<Redirection> where it.size > 0

type Uncommented = Node where it is not :commented(_, _)

// dash would drop x from `{ ( a ) >x; } >y`.
type Redirectable = Node where it is not :redirected(:subshell(_), _) | :commented(_, _)

type Link { operator: Operator, node: Node }

type Branch {
  // The comments on the whole of the `if` that became this `elif`.
  comments: List<Comment> = [],
  condition: Node,
  body: Node,
}

table Operator | symbol: Str {
  and_then     | "&&"
  or_else      | "||"
}

spec fn Operator.joint(self) -> Joint {
  match self {
    :and_then => :and_then
    :or_else => :or_else
  }
}

// A Command or a Script. Each method applies to the whole of what it's called on, and to the whole
// of its argument. Combining them makes a group, which has no outputs of its own, so a later
// redirection covers the outputs in it.
pub trait Runnable: Copy { to_script(take self) -> Script }

pub Script is Runnable {
  fn to_script(take self) -> Script {
    claim result == old self

    self
  }
}

pub Command is Runnable {
  fn to_script(take self) -> Script {
    claim result.tree() == simple_tree((old self).settings(), (old self).words())
    claim result.outputs()
      == outputs_in_all(values_of((old self).settings())) + outputs_in_all((old self).words())
    claim if (old self).is_harmless() { result.harmless_command() == old @simple }

    var simple = take @simple
    sources = simple.take_outputs()
    Script { comments: take @comments, sources, node: :simple(simple) }
  }
}

// Sends this one's output to the input of `next`.
pub fn Runnable.pipe(take self, take next: any Runnable) -> Script {
  claim result.tree() == join(:pipe, (old self).to_script().tree(), (old next).to_script().tree())
  claim result.outputs().is_empty()

  var stages = stages_of(@to_node())
  later = stages_of(next.to_node())
  proof joins_lists(:pipe, stages, later)
  stages.append(later)
  Script { node: :pipeline(stages) }
}

// Runs `next` if this succeeds.
pub fn Runnable.and_then(take self, take next: any Runnable) -> Script {
  claim result.tree()
    == join(:and_then, (old self).to_script().tree(), (old next).to_script().tree())
  claim result.outputs().is_empty()

  Script { node: @to_node().and_then(next.to_node()) }
}

// Runs `next` if this fails.
pub fn Runnable.or_else(take self, take next: any Runnable) -> Script {
  claim result.tree()
    == join(:or_else, (old self).to_script().tree(), (old next).to_script().tree())
  claim result.outputs().is_empty()

  Script { node: @to_node().or_else(next.to_node()) }
}

// Runs `next` after this, whether or not this succeeds.
pub fn Runnable.then(take self, take next: any Runnable) -> Script {
  claim result.tree()
    == join(:semicolon, (old self).to_script().tree(), (old next).to_script().tree())
  claim result.outputs().is_empty()

  Script { node: @to_node().then(next.to_node()) }
}

// Runs each of `steps` in turn, whether or not the one before succeeded.
pub fn sequence<T: Runnable>(steps: [T]) -> Script {
  claim if steps.is_empty() {
    result.tree() == Tree.simple([], [literally("true")])
  } else {
    operands(:semicolon, result.tree())
      == steps.flat_map(step => operands(:semicolon, step.to_script().tree()))
  }

  claim result.outputs().is_empty()

  // A shell rejects an empty block.
  if steps.is_empty() { return Script { node: own_command("true") } }

  var script = Script { node: steps[0].to_node() }
  for at, step in steps[1..] {
    invariant operands(:semicolon, script.tree())
      == steps[..at + 1].flat_map(each => operands(:semicolon, each.to_script().tree()))
    invariant script.outputs().is_empty()

    script = script.then(step)
  }

  script
}

// Succeeds if this fails, and fails if it succeeds.
pub fn Runnable.negated(take self) -> Script {
  claim result.tree() == Tree.negated((old self).to_script().tree())
  claim result.outputs().is_empty()

  Script { node: :negation(@to_node()) }
}

// Runs this in a copy of the shell, so that a `cd` or an `exit` in it goes no further.
pub fn Runnable.in_subshell(take self) -> Script {
  claim result.tree() == Tree.subshell((old self).to_script().tree())
  claim result.outputs().is_empty()

  Script { node: :subshell(@to_node()) }
}

// Runs `body` if `condition` succeeds. Unlike `and_then`, it succeeds if the condition fails.
pub fn if_then(take condition: any Runnable, take body: any Runnable) -> Script {
  claim result.tree()
    == Tree.conditional((old condition).to_script().tree(), (old body).to_script().tree(), none)
  claim result.outputs().is_empty()

  Script { node: :conditional([branch(condition, body)], none) }
}

// Runs `body` if `condition` succeeds, and `otherwise` if it fails.
pub fn if_else(
  take condition: any Runnable,
  take body: any Runnable,
  take otherwise: any Runnable,
) -> Script {
  claim result.tree() == Tree.conditional(
    (old condition).to_script().tree(),
    (old body).to_script().tree(),
    (old otherwise).to_script().tree(),
  )
  claim result.outputs().is_empty()

  first = [branch(condition, body)].list()
  (comments, other) = otherwise.to_node().cut_comments()
  node: Node = match take other {
    :conditional(branches, last) => {
      var later = take branches
      later[0].comments = comments
      proof joins_arms(first, later, later.size)
      :conditional(first + later, last)
    }
    last => :conditional(first, last.under(comments))
  }

  Script { node }
}

fn branch(take condition: any Runnable, take body: any Runnable) -> Branch {
  Branch { condition: condition.to_node(), body: body.to_node() }
}

fn stages_of(take node: Node) -> List<Node> {
  match take node {
    :pipeline(stages) => stages
    :commented(comments, :pipeline(stages)) => with_first_under(stages, comments)
    other => [other]
  }
}

fn steps_of(take node: Node) -> List<Node> {
  match take node {
    :sequence(steps) => steps
    :commented(comments, :sequence(steps)) => with_first_under(steps, comments)
    other => [other]
  }
}

fn Node.then(take self, take next: Node) -> Node {
  claim result.tree() == join(:semicolon, (old self).tree(), (old next).tree())

  var steps = steps_of(self)
  later = steps_of(next)
  proof joins_lists(:semicolon, steps, later)
  steps.append(later)
  :sequence(steps)
}

fn Node.and_then(take self, take next: Node) -> Node { chain(self, :and_then, next) }
fn Node.or_else(take self, take next: Node) -> Node { chain(self, :or_else, next) }

// && and || have the same precedence and group from the left. So any chain on the left can be
// continued, but one on the right can only be merged if it has no other operator.
fn chain(take left: Node, operator: Operator, take right: Node) -> Node {
  claim result.tree() == join(operator.joint(), (old left).tree(), (old right).tree())

  var (first, links) = match take left {
    :chain(head, rest) => (head, rest)
    :commented(comments, :chain(head, rest)) => (head.under(comments), rest)
    other => (other, List<Link>())
  }

  spec earlier = links
  (comments, next) = right.cut_comments()
  match take next {
    :chain(head, rest) if rest.all(link => link.operator == operator) => {
      joining = Link { operator, node: head.under(comments) }
      proof merges_links(first.tree(), earlier, joining, rest, rest.size)
      links.push(joining)
      links.append(rest)
    }
    other => links.push(Link { operator, node: other.under(comments) })
  }

  :chain(first, links)
}
