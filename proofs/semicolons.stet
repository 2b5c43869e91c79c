// Proves that two lists can be joined by a semicolon.

part of sh

proof fn scans_after_steps(steps: [u8], text: [u8]) {
  require is_between_tokens(steps), tokens_in(steps).last() == semicolon()
  require is_valid_so_far(scan(text))
  decreases text.size

  spec alone = scan(text)
  claim scan(steps + text) == Scan { ..alone, tokens: tokens_in(steps) + alone.tokens }

  if text.last() is some(last) {
    earlier = text[..text.size - 1]
    was_valid_before_byte(scan(earlier), last)
    scans_after_steps(steps, earlier)
    scans_byte_after_steps(tokens_in(steps), scan(earlier), last)
  }
}

proof fn scans_byte_after_steps(steps: [Token], before: Scan, byte: u8) {
  require steps.last() == semicolon(), is_valid_so_far(next_scan(before, byte))

  spec alone = next_scan(before, byte)
  claim next_scan(Scan { ..before, tokens: steps + before.tokens }, byte)
    == Scan { ..alone, tokens: steps + alone.tokens }

  prove read_all(Level.new(:top), [semicolon(), Token.close_parenthesis]) is none
}

// What `level` would be if its whole line came after `steps`.
spec fn after_steps(steps: Tree, level: Level) -> Level {
  inside: Inside = match level.inside {
    :top => return Level {
      ..level,
      steps: if level.steps is some(later) { join(:semicolon, steps, later) } else { steps },
    }
    :braces(outer) => :braces(after_steps(steps, outer))
    :parentheses(outer) => :parentheses(after_steps(steps, outer))
    :capture(outer, variable) => :capture(after_steps(steps, outer), variable)
    :condition(outer, earlier) => :condition(after_steps(steps, outer), earlier)
    :body(outer, earlier, condition) => :body(after_steps(steps, outer), earlier, condition)
    :otherwise(outer, earlier) => :otherwise(after_steps(steps, outer), earlier)
    :loop_condition(outer) => :loop_condition(after_steps(steps, outer))
    :loop_body(outer, condition) => :loop_body(after_steps(steps, outer), condition)
  }

  Level { ..level, inside }
}

proof fn reads_token_after_steps(steps: Tree, level: Level, token: Token) {
  claim if read_token(level, token) is some(next) {
    read_token(after_steps(steps, level), token) == after_steps(steps, next)
  }
}

proof fn reads_after_steps(steps: Tree, tokens: [Token]) {
  decreases tokens.size

  claim if read_all(Level.new(:top), tokens) is some(end) {
    read_all(Level { inside: :top, steps }, tokens) == after_steps(steps, end)
  }

  if tokens.last() is some(last) {
    earlier = tokens[..tokens.size - 1]
    reads_after_steps(steps, earlier)
    if read_all(Level.new(:top), earlier) is some(level) {
      reads_token_after_steps(steps, level, last)
    }
  }
}

proof fn parses_in_turn(first: [u8], second: [u8]) {
  require is_open_list(first), is_open_list(second)

  spec both = first + "; " + second
  claim parse(first) is some(a)
    and parse(second) is some(b)
    and parse(both) == join(:semicolon, a, b)
  claim is_open_list(both)

  scans_semicolon(first)
  prove is_valid_so_far(scan(second + " "))
  scans_after_steps(first + "; ", second + " ")
  earlier = tokens_in(first) + [semicolon()]
  later = tokens_in(second) + [semicolon()]
  prove is_complete(both) and tokens_in(both) == earlier + tokens_in(second)
  reads_in_turn(Level.new(:top), earlier, later)
  if parse(first) is some(steps) {
    prove read_all(Level.new(:top), earlier) == Level { inside: :top, steps }
    reads_after_steps(steps, later)
  }
}
