// How a POSIX shell groups tokens into commands, for the package's claims. It's written from
// sections 2.9 and 2.10 of the standard, and shares nothing with the code that adds braces.
//
// It only knows some of the language, and gives none for anything else.

import ./set_e_model { can_fail_unheeded }
import ./shell_model { Item, Setting, literally, mode_after }
import ./token_model {
  Direction, Joint, Partial, Token, is_complete, is_known_word, scan, terminated, tokens_in,
}

// What a shell is to run. Braces only group, so they don't appear.
pub spec type Tree =
  | simple(List<Setting>, List<List<Item>>)
  | redirected(Tree, List<Redirect>)
  | joined(Joint, List<Tree>)
  | negated(Tree)
  | conditional(Tree, Tree, Tree?)
  | while_loop(Tree, Tree)
  | subshell(Tree)
  // Runs the tree in a subshell, sets the variable to its output, and ends with its status.
  | capture(Item, Tree)

pub spec data Redirect { descriptor: Int, direction: Direction, target: List<Item> }

pub spec fn Tree.is_redirected_subshell(self) -> Bool { self is :redirected(:subshell(_), _) }

// What a shell finds in the whole of `text`.
pub spec fn parse(text: [u8]) -> Tree? {
  if not is_complete(text) and scan(text).partial is not :comment { return none }
  end = try read_all(Level.new(:top), terminated(tokens_in(text)))
  if end.inside is :top { end.finished() } else { none }
}

// Whether a shell finds `tree` in `line`, or an eval that does just the same.
pub spec fn runs_without_padding(line: [u8], tree: Tree) -> Bool {
  parse(line) is some(found) and steps_run(operands(:semicolon, found), tree)
}

// The same, except that the step `: padding`, which does nothing, may come first.
pub spec fn runs(line: [u8], tree: Tree) -> Bool {
  opaque

  found = parse(line) else return false
  steps = operands(:semicolon, found)
  steps_run(steps, tree)
    or (steps.first() == Tree.simple([], [literally(":"), literally("padding")])
      and steps_run(steps[1..], tree))
}

spec fn steps_run(steps: [Tree], tree: Tree) -> Bool {
  steps == operands(:semicolon, tree) or match steps {
    // `set -e` takes an eval for one command, so it would stop after a failure that it should
    // ignore.
    [only] => evaluated(only) == tree and not can_fail_unheeded(tree)
    [first, last] => evaluates_then_ends(first, last, tree)
    else => false
  }
}

// What a shell finds in the argument, if `tree` is an eval of one literal.
pub spec fn evaluated(tree: Tree) -> Tree? {
  :simple([], [program, argument]) = tree else return none
  text = argument.map(item => if item is :byte(byte) { byte } else { u8(0) })
  if program == literally("eval") and argument == literally(text) { parse(text) } else { none }
}

// Whether `first` is an eval of `tree` that saves its status, and `last` ends with that status.
pub spec fn evaluates_then_ends(first: Tree, last: Tree, tree: Tree) -> Bool {
  :joined(_, [_, :subshell(:simple(_, [_, [:parameter(name)]])), _]) = last else return false
  evaluated(first) == join(:semicolon, tree, saving_status(name)) and last == ending_unheeded(name)
}

// name="$?"
pub spec fn saving_status(name: [u8]) -> Tree {
  :simple([Setting { name, value: [Item.parameter("?")] }], [])
}

// test "$?" = 0 && ( exit "$name" ) && true
pub spec fn ending_unheeded(name: [u8]) -> Tree {
  :joined(:and_then, [
    :simple([], [literally("test"), [Item.parameter("?")], literally("="), literally("0")]),
    :subshell(:simple([], [literally("exit"), [Item.parameter(name)]])),
    :simple([], [literally("true")]),
  ])
}

// Whether a shell that gets `line` and a line break is sure to run nothing. It reads all of a
// line's commands before it runs any, so inside a compound command or backquotes it can only wait
// for more or report a syntax error.
pub spec fn runs_nothing(line: [u8]) -> Bool {
  end = scan(line)
  level = read_all(Level.new(:top), end.tokens) else return false
  not line.has('\n') and (level.stays_open(end.partial) or is_in_backquotes(end.partial))
}

pub spec fn is_in_backquotes(last: Partial) -> Bool {
  last is :word(source) and mode_after(:unquoted, source) is :backquoted(_) | :backquoted_command
}

// Whether a compound command is still open after one more token, which may be a syntax error.
spec fn Level.stays_open(self, last: Partial) -> Bool {
  outer = @outer() else return false
  :word(source) = last else return true
  closing = match @inside {
    :braces(_) => "}"
    :loop_body(_, _) => "done"
    else => "fi"
  }

  is_known_word(source) and (source != closing or outer.inside is not :top)
}

// Each joint is associative, so `a && { b && c; }` and `a && b && c` are given the same tree.
pub spec fn join(joint: Joint, left: Tree, right: Tree) -> Tree {
  :joined(joint, operands(joint, left) + operands(joint, right))
}

pub spec fn operands(joint: Joint, tree: Tree) -> [Tree] {
  if tree is :joined(inner, trees) and inner == joint { trees } else { [tree] }
}

pub spec fn with_redirects(tree: Tree, redirects: [Redirect]) -> Tree {
  if redirects.is_empty() { tree } else { :redirected(tree, redirects) }
}

// A condition and what's run if it succeeds.
pub spec data Arm { condition: Tree, body: Tree }

// An `elif` is an `if` inside an `else`.
pub spec fn nest(arms: [Arm], otherwise: Tree?) -> Tree? {
  first = arms.first() else return otherwise
  Tree.conditional(first.condition, first.body, nest(arms[1..], otherwise))
}

// What has been opened and not yet closed. Each holds what was read before it.
pub spec type Inside =
  | top
  | braces(Level)
  | parentheses(Level)
  | capture(Level, Item)
  | condition(Level, List<Arm>)
  | body(Level, List<Arm>, Tree)
  | otherwise(Level, List<Arm>)
  | loop_condition(Level)
  | loop_body(Level, Tree)

// The command that's being read. Only a simple one can take more words.
pub spec type Current =
  | nothing
  | simple(List<Setting>, List<List<Item>>)
  | capture(Tree)
  | compound(Tree)

// A list of commands that has been read as far as
// `steps; operands && ! stages | current redirects operator`, where any part may be missing.
pub spec data Level {
  inside: Inside,
  steps: Tree? = none,
  operands: (Tree, Joint)? = none,
  is_negated: Bool = false,
  stages: Tree? = none,
  current: Current = :nothing,
  redirects: List<Redirect> = [],
  operator: (Int, Direction)? = none,
}

pub spec fn Level.new(inside: Inside) -> Level { Level { inside } }

// The level that this one was opened in.
pub spec fn Level.outer(self) -> Level? {
  match @inside {
    :top => none
    :braces(outer) | :parentheses(outer) | :capture(outer, _) => outer
    :condition(outer, _) | :body(outer, _, _) | :otherwise(outer, _) => outer
    :loop_condition(outer) | :loop_body(outer, _) => outer
  }
}

// These five say what has been read, from the form that binds most tightly to the one that binds
// least. They give none unless a command has just ended.

pub spec fn Level.command(self) -> Tree? {
  if @operator is not none { return none }

  match @current {
    :nothing => none
    :simple(settings, words) => with_redirects(:simple(settings, words), @redirects)
    :capture(tree) | :compound(tree) => with_redirects(tree, @redirects)
  }
}

pub spec fn Level.pipeline(self) -> Tree? { follow(@stages, :pipe, try @command()) }

pub spec fn Level.negation(self) -> Tree? {
  pipeline = try @pipeline()
  if not @is_negated { return pipeline }
  if @can_be_negated() { Tree.negated(pipeline) } else { none }
}

pub spec fn Level.chain(self) -> Tree? {
  last = try @negation()
  if @operands is some((before, joint)) { join(joint, before, last) } else { last }
}

pub spec fn Level.sequence(self) -> Tree? { follow(@steps, :semicolon, try @chain()) }

pub spec fn follow(before: Tree?, joint: Joint, last: Tree) -> Tree {
  if before is some(tree) { join(joint, tree, last) } else { last }
}

// The whole list, if it has just ended with a ;
pub spec fn Level.finished(self) -> Tree? {
  if @awaits_pipeline() and @operands is none { @steps } else { none }
}

pub spec fn Level.awaits_command(self) -> Bool {
  @current is :nothing and @redirects.is_empty() and @operator is none
}

pub spec fn Level.awaits_pipeline(self) -> Bool {
  @awaits_command() and @stages is none and not @is_negated
}

pub spec fn Level.can_be_redirected(self) -> Bool {
  match @current {
    :nothing => false
    // Shells disagree about whether a bare assignment is made before its redirections or after.
    :simple(_, words) => not words.is_empty()
    :capture(_) => false
    // In `{ ( a ) >x; } >y`, dash replaces the inner redirections with the outer ones.
    :compound(tree) => not tree.is_redirected_subshell()
  }
}

// In `! { a; } <x`, bash ignores the ! if the redirection fails.
pub spec fn Level.can_be_negated(self) -> Bool {
  @stages is not none or @current is not :compound(_) or @redirects.is_empty()
}

pub spec fn read_all(start: Level, tokens: [Token]) -> Level? {
  last = tokens.last() else return start
  read_token(try read_all(start, tokens[..tokens.size - 1]), last)
}

pub spec fn read_token(level: Level, token: Token) -> Level? {
  if level.operator is some((descriptor, direction)) {
    :word(target) = token else return none
    redirects = level.redirects + [Redirect { descriptor, direction, target }]
    return Level { ..level, redirects, operator: none }
  }

  match token {
    :word(items) => read_word(level, [], [items])
    :assignment(setting) => read_word(level, [setting], [])
    :redirection(descriptor, direction) => if not level.can_be_redirected() {
      none
    } else {
      Level { ..level, operator: (descriptor, direction) }
    }
    :joint(joint) => read_joint(level, joint)
    :bang => if level.awaits_pipeline() { Level { ..level, is_negated: true } } else { none }
    :open_brace => open(level, :braces(level))
    :open_parenthesis => open(level, :parentheses(level))
    :open_capture(variable) => open(level, :capture(level, variable))
    :if_keyword => open(level, :condition(level, []))
    :while_keyword => open(level, :loop_condition(level))
    :unknown => none
    else => close(level.inside, try level.finished(), token)
  }
}

spec fn read_word(level: Level, settings: [Setting], words: [List<Item>]) -> Level? {
  if not level.redirects.is_empty() { return none }

  match level.current {
    :nothing => Level { ..level, current: :simple(settings, words) }
    :simple(earlier_settings, earlier_words) => Level {
      ..level,
      current: :simple(earlier_settings + settings, earlier_words + words),
    }
    :capture(_) | :compound(_) => none
  }
}

// A joint ends all the forms that bind more tightly than it does.
spec fn read_joint(level: Level, joint: Joint) -> Level? {
  match joint {
    :pipe => Level { ..level, stages: try level.pipeline(), current: :nothing, redirects: [] }
    :and_then | :or_else => Level {
      inside: level.inside,
      steps: level.steps,
      operands: (try level.chain(), joint),
    }
    :semicolon => Level { inside: level.inside, steps: try level.sequence() }
  }
}

spec fn open(level: Level, inside: Inside) -> Level? {
  if level.awaits_command() { Level.new(inside) } else { none }
}

// Reads the token that ends `list`.
spec fn close(inside: Inside, list: Tree, token: Token) -> Level? {
  match (inside, token) {
    (:braces(outer), :close_brace) => outer.with_compound(list)
    (:parentheses(outer), :close_parenthesis) => outer.with_compound(:subshell(list))
    (:capture(outer, variable), :close_parenthesis) => Level {
      ..outer,
      current: :capture(:capture(variable, list)),
    }
    (:condition(outer, arms), :then_keyword) => Level.new(:body(outer, arms, list))
    (:body(outer, earlier, condition), _) => {
      arms = earlier + [Arm { condition, body: list }]
      match token {
        :elif_keyword => Level.new(:condition(outer, arms))
        :else_keyword => Level.new(:otherwise(outer, arms))
        :fi_keyword => outer.with_compound(try nest(arms, none))
        else => none
      }
    }
    (:otherwise(outer, arms), :fi_keyword) => outer.with_compound(try nest(arms, list))
    (:loop_condition(outer), :do_keyword) => Level.new(:loop_body(outer, list))
    (:loop_body(outer, condition), :done_keyword) =>
      outer.with_compound(:while_loop(condition, list))
    else => none
  }
}

pub spec fn Level.with_compound(self, tree: Tree) -> Level {
  Level { ..self, current: :compound(tree) }
}

// Reading two runs of tokens in a row is reading the second from where the first left off.
pub proof fn reads_in_turn(start: Level, first: [Token], second: [Token]) {
  claim read_all(start, first + second)
    == if read_all(start, first) is some(middle) { read_all(middle, second) } else { none }
}
