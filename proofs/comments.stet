// Proves that a shell skips a comment, at the end of a line or on a line of its own.

part of sh

// Whether `ending` is nothing, or a comment that can follow a line.
spec fn is_line_ending(ending: [u8]) -> Bool {
  (ending.is_empty() or " #".bytes.is_prefix_of(ending)) and not ending.has('\n')
}

proof fn scans_comment(text: [u8], comment: [u8]) {
  require is_between_tokens(text), not comment.has('\n')
  decreases comment.size

  claim scan(text + "#" + comment) == Scan { tokens: tokens_in(text), partial: :comment }

  if comment.size > 0 { scans_comment(text, comment[..comment.size - 1]) }
}

proof fn scans_comment_line(text: [u8], comment: [u8], indent: [u8]) {
  require is_between_tokens(text), may_break(text), not comment.has('\n')
  require every byte in indent { byte == ' ' }

  spec after = text + "# " + comment + "\n" + indent
  claim adds(text, [], after) and is_between_tokens(after)

  scans_comment(text, " " + comment)
  scans_blanks(text + "# " + comment + "\n", indent)
}

proof fn parses_with_ending(text: [u8], ending: [u8]) {
  require is_complete(text), is_line_ending(ending)

  claim parse(text + ending) == parse(text)

  if ending.size > 0 { scans_comment(text + " ", ending[2..]) }
}

proof fn parses_with_blanks(text: [u8], blanks: [u8]) {
  require is_open_list(text), every byte in blanks { byte == ' ' }

  claim is_open_list(text + blanks) and parse(text + blanks) == parse(text)

  if blanks.size > 0 { scans_blanks(text, blanks) }
}
