// Makes a long line run nothing if a terminal drops any stretch that begins at its 4,096th byte.
//
// That byte is made the second of two backquotes, with only blanks between them:
//
//     { rm -- a b"`   `" c; }
//
// This is the seam. If it arrives, it expands to nothing. If it doesn't, a shell waits for another
// backquote, and the rest of the line has none.

part of sh

// The seam goes at the end of a word, unless more than this many of its bytes are before the cut.
const max_unbroken_size = 80

// What a shell is in the middle of reading.
type Context =
  | unquoted
  | after_backslash
  | single_quoted
  | double_quoted
  | parameter
  | substitution
  | operand
  | after_operand
  | comment

fn Context.after(self, byte: u8) -> Context {
  match (self, byte) {
    (:unquoted, '\\') => :after_backslash
    (:unquoted, '\'') => :single_quoted
    (:unquoted, '"') => :double_quoted
    (:unquoted, '#') => :comment
    (:after_backslash, _) | (:single_quoted, '\'') | (:double_quoted | :parameter, '"') => :unquoted
    (:double_quoted, '$') => :parameter
    (:parameter, '(') => :substitution
    (:substitution | :after_operand, '\'') => :operand
    (:operand, '\'') => :after_operand
    (:after_operand, ')') => :double_quoted
    (:double_quoted | :after_operand, '`') => panic("a line has only one seam")
    else => self
  }
}

data Place { at: Size, context: Context }

// Returns none if there's nowhere to put the seam.
fn with_seam(line: Str) -> Text? {
  proved require parse(line) is not none, is_printable(line), not line.has('\n')

  claim if result is some(sealed) {
    parse(sealed) == parse(line) and is_printable(sealed) and not sealed.has('\n')
  }

  claim if result is some(sealed) { is_all_or_nothing(sealed) }

  proof is_valid_if_parsed(line)
  place = try find_place(line)
  (opening, closing) = place.context.around_seam()
  blanks = " ".repeat(max_pasted_size - place.at - opening.size - 1)
  head = "{line[..place.at]}{opening}`{blanks}"
  proof scans_seam(line.bytes[..place.at], place.context, opening, blanks, closing)
  proof terminal_model.slice_is_printable(line, 0, place.at)

  sealed = with_rest("{head}`{closing}", line, place)
  proof parse_alike(sealed, line)
  proof open_seam_runs_nothing(sealed)
  sealed
}

// What goes on each side of the backquotes, so that they're active but their word isn't split.
fn Context.around_seam(self) -> (Str, Str) {
  match self {
    :unquoted => (`"`, `"`)
    :single_quoted => (`'"`, `"'`)
    :operand => ("'", "'")
    else => ("", "")
  }
}

// Returns the last place that leaves room for the seam to open before the cut. That takes up to
// three bytes.
fn find_place(line: Str) -> Place? {
  proved require is_valid_line(line)

  claim if result is some(place) { is_place(line, place) }

  var place: Place? = none, context = Context.unquoted, start = 0, has_program = false
  for at, byte in line.bytes.first_items(max_pasted_size - 2) {
    invariant 0 <= start <= at
      and is_reading(scan(line.bytes[..at]), context, line.bytes[start..at], has_program)

    word = line.bytes[start..at]
    spec before = scan(line.bytes[..at])
    proof follows_context(line, at, context)
    proof reads_next_byte(before, context, word, has_program, byte)
    ends_word = context == :unquoted and byte is ' ' | ';' | '|' | '&' | '<' | '>' | '(' | ')'
    if (ends_word or word.size > max_unbroken_size)
        and line.is_boundary(at)
        and allows_seam(word, context, byte)
        and (has_program or is_past_name(word)) {
      proof allowed_place_holds_seam(before, context, word, has_program, byte)
      place = Place { at, context }
    }

    if ends_word {
      has_program = byte == ' ' and (has_program or is_harmless_program(word))
      start = at + 1
    }

    context = context.after(byte)
  }

  place
}

// Whether the seam can go between `word` and `next`.
fn allows_seam(word: [u8], context: Context, next: u8) -> Bool {
  // A digit may be a descriptor, and "$@" may be no word at all, unless it's given more quotes.
  if word is [] | ['0'..='9'] or word.ends_with(`@"`) or next is '(' | '$' { return false }

  match context {
    :unquoted | :single_quoted | :double_quoted => true
    // These may be part of an escape.
    :operand => next is not '0'..='7' | 'n' | 't'
    else => false
  }
}

// Whether `word` has got past anything that could be a keyword, an alias or a variable's name.
fn is_past_name(word: [u8]) -> Bool {
  word.size > 0 and word[..word.size - 1].any(byte => byte is '=' | '\'' | '"' | '\\')
}

fn is_harmless_program(word: [u8]) -> Bool {
  claim if result { not shell_model.is_reserved(word) and not word.has('=') }

  word.utf8() is some(text) and quoting.needs_no_quotes(text, :program)
}

// Adds what follows the seam, with escapes for what could close it.
fn with_rest(take start: Text, line: Str, place: Place) -> Text {
  proved require is_valid_line(line),
    is_printable(line),
    place.at <= line.size,
    line.is_boundary(place.at)
  proved require is_in(scan(line.bytes[..place.at]), place.context)
  proved require are_alike(scan(start), scan(line.bytes[..place.at]))
  proved require is_printable(start), not start.has('\n')

  claim are_alike(scan(result), scan(line)) and is_printable(result) and not result.has('\n')
  claim (old start).is_prefix_of(result) and not result.bytes[(old start).size..].has('`')

  var out = take start, context = place.context, copied = place.at
  for at in place.at..line.size {
    // A shell reads what has been written as it would read that much of the line.
    invariant are_alike(scan(out.bytes + line.bytes[copied..at]), scan(line.bytes[..at]))
    invariant is_printable(out) and not out.has('\n') and not line.bytes[copied..at].has('`')
    invariant (old start).is_prefix_of(out) and not out.bytes[(old start).size..].has('`')

    byte = line[at]
    proof follows_context(line, at, context)
    if could_close_seam_at(line, at) {
      if context is not :operand | :comment {
        panic("a long line writes such literals with printf")
      }

      proof terminal_model.slice_is_printable(line, copied, at)
      out.add(line[copied..at])
      escape = if byte == '`' { `\0140` } else { `\0041` }
      proof scans_escape(out, scan(line.bytes[..at]), context, byte, escape)
      out.add(escape)
      copied = at + 1
    } else {
      proof stay_alike(scan(out.bytes + line.bytes[copied..at]), scan(line.bytes[..at]), byte)
    }

    context = context.after(byte)
  }

  proof terminal_model.slice_is_printable(line, copied, line.size)
  out + line[copied..]
}

fn could_close_seam(text: Str) -> Bool {
  claim if result { text.has('`') or text.has('!') }

  for at in 0..text.size {
    if could_close_seam_at(text, at) { return true }
  }

  false
}

// Once the quotes around a ! are lost, bash may replace it with a backquote from its history.
fn could_close_seam_at(text: Str, at: Size) -> Bool {
  text[at] == '`' or text[at] == '!' and text.get(at + 1) is not some(' ' | '=')
}
