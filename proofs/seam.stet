// Proves that the seam and the escapes after it don't change what a shell finds in a line, and that
// a shell runs nothing while the seam is open.

part of sh

spec fn is_valid_line(line: [u8]) -> Bool { is_valid_so_far(scan(line)) and not line.has('\n') }

proof fn is_valid_if_parsed(line: [u8]) {
  require parse(line) is not none

  claim is_valid_so_far(scan(line))

  was_valid_before_byte(scan(line), ' ')
}

// Whether the code's idea of where a shell is agrees with the model's.
spec fn is_in(end: Scan, context: Context) -> Bool {
  match end.partial {
    :comment => context == :comment
    :word(source) => source.size > 0 and context_of(mode_after(:unquoted, source)) == context
    else => context == :unquoted
  }
}

spec fn context_of(mode: Mode) -> Context? {
  match mode {
    :unquoted | :unknown => :unquoted
    :after_backslash => :after_backslash
    :single_quoted => :single_quoted
    :double_quoted => :double_quoted
    :parameter(_) => :parameter
    :substitution(_) => :substitution
    :operand(_) | :operand_escape(_) | :operand_octal(_, _, _) => :operand
    :after_operand(_) => :after_operand
    :backquoted(_) | :backquoted_command => none
  }
}

proof fn follows_byte(before: Scan, context: Context, byte: u8) {
  require is_in(before, context), is_valid_so_far(next_scan(before, byte)), byte != '\n'

  claim if context.after(byte) returns next { is_in(next_scan(before, byte), next) }

  if before.partial is :word(source) { is_no_capture(source) }
}

proof fn follows_context(line: [u8], at: Int, context: Context) {
  require is_valid_line(line), 0 <= at < line.size, is_in(scan(line[..at]), context)

  claim scan(line[..at + 1]) == next_scan(scan(line[..at]), line[at])
  claim is_valid_so_far(scan(line[..at])) and is_valid_so_far(scan(line[..at + 1]))
  claim if context.after(line[at]) returns next { is_in(scan(line[..at + 1]), next) }

  was_valid_before(line, at + 1)
  follows_byte(scan(line[..at]), context, line[at])
}

// The same, and that `word` is as much of a word as has been read. If `has_program`, it's an
// argument.
spec fn is_reading(end: Scan, context: Context, word: [u8], has_program: Bool) -> Bool {
  is_in(end, context) and match end.partial {
    :comment => true
    :word(source) => source == word and not (has_program and awaits_program(end.tokens))
    :nothing => word.is_empty() and not (has_program and awaits_program(end.tokens))
    :operator(_) | :after_parenthesis => word.is_empty() and not has_program
  }
}

proof fn reads_next_byte(before: Scan, context: Context, word: [u8], has_program: Bool, byte: u8) {
  require is_reading(before, context, word, has_program), byte != '\n'
  require is_valid_so_far(before), is_valid_so_far(next_scan(before, byte))

  spec after = next_scan(before, byte)
  spec is_program = word.size > 0 and not shell_model.is_reserved(word) and not word.has('=')
  claim if context.after(byte) returns next {
    if context == :unquoted and byte is ' ' | ';' | '|' | '&' | '<' | '>' | '(' | ')' {
      is_reading(after, next, [], byte == ' ' and (has_program or is_program))
    } else {
      is_reading(after, next, word + [byte], has_program)
    }
  }

  follows_byte(before, context, byte)
}

// A word up to its first = or quote, which decide what it's taken for where a command begins.
spec fn opening_of(source: [u8]) -> [u8] {
  at = source.find_where(byte => byte is '=' | '\'' | '"' | '\\') else return source
  source[..at + 1]
}

// Whether no more bytes can make `source` part of an operator, or change its opening.
spec fn is_settled(tokens: [Token], source: [u8]) -> Bool {
  if not awaits_program(tokens) { return source is not [] | ['0'..='9'] }
  opening_of(source).size < source.size and not token_model.awaits_capture(source)
}

// Whether two scans differ at most in how their last word is spelled.
spec fn are_alike(first: Scan, second: Scan) -> Bool {
  if first == second { return true }
  :word(a) = first.partial else return false
  :word(b) = second.partial else return false
  first.tokens == second.tokens
    and mode_after(:unquoted, a) == mode_after(:unquoted, b)
    and items_read(:unquoted, a) == items_read(:unquoted, b)
    and is_settled(first.tokens, a)
    and is_settled(first.tokens, b)
    and (not awaits_program(first.tokens) or opening_of(a) == opening_of(b))
}

proof fn keeps_opening(source: [u8], more: [u8]) {
  require source.any(byte => byte is '=' | '\'' | '"' | '\\')

  claim opening_of(source + more) == opening_of(source)
  claim opening_of(source).size <= source.size
}

proof fn stays_settled(tokens: [Token], source: [u8], more: [u8]) {
  require is_settled(tokens, source)

  claim is_settled(tokens, source + more)
  claim if awaits_program(tokens) { opening_of(source + more) == opening_of(source) }
}

proof fn reads_value(source: [u8], at: Int) {
  require 0 <= at < source.size, source[at] == '=', is_name(source[..at])

  claim items_read(:unquoted, source)
    == literally(source[..at + 1]) + items_read(:unquoted, source[at + 1..])

  shell_model.reads_plainly(:unquoted, source[..at + 1])
  shell_model.reads_in_turn(:unquoted, source[..at + 1], source[at + 1..])
}

proof fn give_one_token(tokens: [Token], a: [u8], b: [u8]) {
  require are_alike(Scan { tokens, partial: :word(a) }, Scan { tokens, partial: :word(b) })

  claim word_token(tokens, a) == word_token(tokens, b)

  if a != b and awaits_program(tokens) {
    at = opening_of(a).size - 1
    prove a[..at + 1] == b[..at + 1] and a[at] == b[at] and a[0] == b[0]
    prove not shell_model.is_reserved(a) and not shell_model.is_reserved(b)
    if a[at] == '=' and is_name(a[..at]) { reads_value(a, at) }
  }
}

proof fn stay_alike(first: Scan, second: Scan, byte: u8) {
  require are_alike(first, second), byte != '\n'

  claim are_alike(next_scan(first, byte), next_scan(second, byte))

  if first != second and first.partial is :word(a) and second.partial is :word(b) {
    give_one_token(first.tokens, a, b)
    stays_settled(first.tokens, a, [byte])
    stays_settled(first.tokens, b, [byte])
  }
}

proof fn parse_alike(first: [u8], second: [u8]) {
  require are_alike(scan(first), scan(second)), parse(second) is not none

  claim parse(first) == parse(second)

  stay_alike(scan(first), scan(second), ' ')
}

proof fn scans_more_of_comment(text: [u8], more: [u8]) {
  require scan(text).partial is :comment, not more.has('\n')
  decreases more.size

  claim scan(text + more) == scan(text)

  if more.size > 0 { scans_more_of_comment(text, more[..more.size - 1]) }
}

// Whether the seam can go at the end of what has been scanned.
spec fn can_hold_seam(end: Scan, context: Context) -> Bool {
  :word(source) = end.partial else return false
  is_in(end, context)
    and is_valid_so_far(end)
    and is_settled(end.tokens, source)
    and mode_after(:unquoted, source) is :unquoted | :single_quoted | :double_quoted | :operand(_)
}

spec fn is_place(line: Str, place: Place) -> Bool {
  place.at < min(line.size, 4093)
    and line.is_boundary(place.at)
    and can_hold_seam(scan(line.bytes[..place.at]), place.context)
}

proof fn allowed_place_holds_seam(
  end: Scan,
  context: Context,
  word: [u8],
  has_program: Bool,
  next: u8,
) {
  require is_reading(end, context, word, has_program), next != '\n', next != '('
  require is_valid_so_far(end), is_valid_so_far(next_scan(end, next))
  require word is not [] | ['0'..='9']
  require context is :unquoted | :single_quoted | :double_quoted
    or (context is :operand and next is not '0'..='7' | 'n' | 't')
  require has_program or word[..word.size - 1].any(byte => byte is '=' | '\'' | '"' | '\\')

  claim can_hold_seam(end, context)

  is_no_capture(word)
}

proof fn reads_blanks_in_backquotes(outer: Mode, blanks: [u8]) {
  require every byte in blanks { byte == ' ' }
  decreases blanks.size

  claim mode_after(:backquoted(outer), blanks) == :backquoted(outer)
    and items_read(:backquoted(outer), blanks) == []

  if blanks.size > 0 { reads_blanks_in_backquotes(outer, blanks[..blanks.size - 1]) }
}

proof fn reads_seam(mode: Mode, context: Context, opening: Str, blanks: [u8], closing: Str) {
  require mode is :unquoted | :single_quoted | :double_quoted | :operand(_)
  require context_of(mode) == context, context.around_seam() == (opening, closing)
  require every byte in blanks { byte == ' ' }

  spec open = opening.bytes + "`" + blanks
  claim mode_after(mode, open) is :backquoted(_)
  claim mode_after(mode, open + "`" + closing) == mode
    and items_read(mode, open + "`" + closing) == []

  outer = mode_after(mode, opening)
  prove items_read(mode, opening.bytes + "`") == []
    and mode_after(mode, opening.bytes + "`") == :backquoted(outer)
  prove mode_after(outer, closing) == mode and items_read(outer, closing) == []
  reads_blanks_in_backquotes(outer, blanks)
  shell_model.reads_in_turn(mode, opening.bytes + "`", blanks)
  shell_model.reads_in_turn(mode, open + "`", closing)
}

// Whether `text` has no error so far, and ends inside backquotes.
spec fn is_seam_open(text: [u8]) -> Bool {
  read_all(Level.new(:top), scan(text).tokens) is not none and is_in_backquotes(scan(text).partial)
}

proof fn scans_seam(text: [u8], context: Context, opening: Str, blanks: [u8], closing: Str) {
  require can_hold_seam(scan(text), context), context.around_seam() == (opening, closing)
  require every byte in blanks { byte == ' ' }

  spec open = opening.bytes + "`" + blanks
  claim is_seam_open(text + open) and are_alike(scan(text + open + "`" + closing), scan(text))

  if scan(text).partial is :word(source) {
    seam = open + "`" + closing
    reads_seam(mode_after(:unquoted, source), context, opening, blanks, closing)
    shell_model.reads_in_turn(:unquoted, source, open)
    shell_model.reads_in_turn(:unquoted, source, seam)
    scans_part_of_word(text, source, open)
    scans_part_of_word(text, source, seam)
    stays_settled(scan(text).tokens, source, seam)
  }
}

spec fn is_escape(escape: [u8], byte: u8) -> Bool {
  (byte == '`' and escape == `\0140`) or (byte == '!' and escape == `\0041`)
}

proof fn reads_escape(mode: Mode, byte: u8, escape: [u8]) {
  require context_of(mode) == Context.operand,
    is_escape(escape, byte),
    next_mode(mode, byte) != :unknown

  claim mode_after(mode, escape) == next_mode(mode, byte)
    and items_read(mode, escape) == next_items(mode, byte)
}

proof fn is_quoted(source: [u8]) {
  decreases source.size

  claim mode_after(:unquoted, source) is :unquoted | :unknown
    or source.any(byte => byte is '\'' | '"' | '\\')

  if source.size > 0 { is_quoted(source[..source.size - 1]) }
}

proof fn scans_escape(text: [u8], plain: Scan, context: Context, byte: u8, escape: [u8]) {
  require are_alike(scan(text), plain),
    is_in(plain, context),
    is_valid_so_far(next_scan(plain, byte))
  require is_escape(escape, byte), context is :operand | :comment

  claim are_alike(scan(text + escape), next_scan(plain, byte))

  if context == :comment {
    scans_more_of_comment(text, escape)
  } else if scan(text).partial is :word(a) and plain.partial is :word(b) {
    prove next_scan(plain, byte) == Scan { ..plain, partial: :word(b + [byte]) }
    is_quoted(a)
    is_quoted(b)
    reads_escape(mode_after(:unquoted, a), byte, escape)
    shell_model.reads_in_turn(:unquoted, a, escape)
    scans_part_of_word(text, a, escape)
    keeps_opening(a, escape)
    keeps_opening(b, [byte])
    is_no_capture(a + escape)
    is_no_capture(b + [byte])
    prove escape.size > 0
  }
}

proof fn stays_in_backquotes(text: [u8], more: [u8]) {
  require is_seam_open(text), not more.has('`'), not more.has(0)
  decreases more.size

  claim is_seam_open(text + more)

  if more.size > 0 {
    stays_in_backquotes(text, more[..more.size - 1])
    if scan(text + more[..more.size - 1]).partial is :word(source) { is_no_capture(source) }
  }
}

proof fn open_seam_runs_nothing(line: [u8]) {
  require line.size > 4095, is_seam_open(line[..4095]), not line[4096..].has('`')
  require is_printable(line), not line.has('\n')

  claim is_all_or_nothing(line)

  terminal_model.has_no_null(line)
  prove every end in 4096..=line.size { runs_nothing(passed_on_resuming(line, end)) } by {
    stays_in_backquotes(line[..4095], line[end..])
  }
}

spec fn is_all_or_nothing(line: [u8]) -> Bool {
  line.size > 4095 and every end in 4096..=line.size { runs_nothing(passed_on_resuming(line, end)) }
}
