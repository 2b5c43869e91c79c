// Proves that braces around a line don't change what it runs, and that a shell runs nothing if the
// line is cut between them.

part of sh

// Whether `text` is a list of commands that a ; can follow.
spec fn is_open_list(text: [u8]) -> Bool {
  parse(text) is not none and is_complete(text) and ends_command(text)
}

proof fn scans_after_brace(text: [u8]) {
  decreases text.size

  spec alone = scan(text)
  claim scan(`{ ` + text) == Scan { ..alone, tokens: [Token.open_brace] + alone.tokens }

  if text.last() is some(last) {
    earlier = text[..text.size - 1]
    scans_after_brace(earlier)
    scans_byte_after_brace(scan(earlier), last)
  }
}

proof fn scans_byte_after_brace(before: Scan, byte: u8) {
  spec alone = next_scan(before, byte)
  claim next_scan(Scan { ..before, tokens: [Token.open_brace] + before.tokens }, byte)
    == Scan { ..alone, tokens: [Token.open_brace] + alone.tokens }
}

// What `level` would be if its whole line came after a {.
spec fn after_brace(level: Level) -> Level {
  inside: Inside = match level.inside {
    :top => :braces(Level.new(:top))
    :braces(outer) => :braces(after_brace(outer))
    :parentheses(outer) => :parentheses(after_brace(outer))
    :capture(outer, variable) => :capture(after_brace(outer), variable)
    :condition(outer, earlier) => :condition(after_brace(outer), earlier)
    :body(outer, earlier, condition) => :body(after_brace(outer), earlier, condition)
    :otherwise(outer, earlier) => :otherwise(after_brace(outer), earlier)
    :loop_condition(outer) => :loop_condition(after_brace(outer))
    :loop_body(outer, condition) => :loop_body(after_brace(outer), condition)
  }

  Level { ..level, inside }
}

proof fn reads_token_after_brace(level: Level, token: Token) {
  claim if read_token(level, token) is some(next) {
    read_token(after_brace(level), token) == after_brace(next)
  }
}

proof fn reads_after_brace(tokens: [Token]) {
  decreases tokens.size

  claim if read_all(Level.new(:top), tokens) is some(end) {
    read_all(Level.new(:top), [Token.open_brace] + tokens) == after_brace(end)
  }

  if tokens.last() is some(last) {
    earlier = tokens[..tokens.size - 1]
    reads_after_brace(earlier)
    if read_all(Level.new(:top), earlier) is some(level) { reads_token_after_brace(level, last) }
  }
}

proof fn parses_in_braces(text: [u8]) {
  require is_open_list(text)

  claim parse(`{ ` + text + "; }") == parse(text) and is_complete(`{ ` + text + "; }")

  scans_after_brace(text)
  scans_byte_after_brace(scan(text), ' ')
  scans_semicolon(`{ ` + text)
  scans_keyword(`{ ` + text + "; ", "}")
  list = [Token.open_brace] + tokens_in(text) + [semicolon()]
  prove tokens_in(`{ ` + text + "; }") == list + [Token.close_brace]
  reads_after_brace(tokens_in(text) + [semicolon()])
  reads_in_turn(Level.new(:top), list, [Token.close_brace, semicolon()])
}

// Whether there's no error in what has been scanned, even in the word that it stops in.
spec fn is_valid_so_far(end: Scan) -> Bool {
  level = read_all(Level.new(:top), end.tokens) else return false
  :word(source) = end.partial else return true
  is_known_word(source) and (source != "}" or level.inside is not :top)
}

proof fn was_valid_before_byte(before: Scan, byte: u8) {
  require is_valid_so_far(next_scan(before, byte))

  claim is_valid_so_far(before)

  after = next_scan(before, byte).tokens
  prove before.tokens.is_prefix_of(after)
  reads_in_turn(Level.new(:top), before.tokens, after[before.tokens.size..])
  if before.partial is :word(source) and after.size > before.tokens.size {
    token = word_token(before.tokens, source)
    if source is "if" | "then" | "elif" | "else" | "fi" | "while" | "do" | "done" {
      shell_model.reads_plainly(:unquoted, source)
    }

    prove (before.tokens + [token]).is_prefix_of(after)
    reads_in_turn(Level.new(:top), before.tokens + [token], after[before.tokens.size + 1..])
  }
}

proof fn was_valid_before(text: [u8], size: Int) {
  require is_valid_so_far(scan(text)), 0 <= size <= text.size
  decreases text.size

  claim is_valid_so_far(scan(text[..size]))

  if size < text.size {
    earlier = text[..text.size - 1]
    was_valid_before_byte(scan(earlier), text[text.size - 1])
    was_valid_before(earlier, size)
  }
}

proof fn cut_in_braces_runs_nothing(text: [u8], size: Int) {
  require is_open_list(text), not text.has('\n'), 0 <= size <= text.size

  claim runs_nothing(`{ ` + text[..size])

  was_valid_before(text + " ", size)
  scans_after_brace(text[..size])
  reads_after_brace(scan(text[..size]).tokens)
}
