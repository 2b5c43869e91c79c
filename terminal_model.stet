// What's safe to send to a terminal, for the package's claims. It lists the characters itself, and
// doesn't ask `is_unsafe_to_print` as the code does.

// What a Linux terminal passes on of a line that's pasted while no line editor is reading.
pub spec fn passed_on(line: [u8]) -> [u8] { line[..min(line.size, 4095)] }

// What it passes on if a line editor starts to read when the paste has reached `end`.
pub spec fn passed_on_resuming(line: [u8], end: Int) -> [u8] {
  passed_on(line) + if 0 <= end <= line.size { line[end..] } else { [] }
}

// Unicode's control characters, its line and paragraph separators, and its direction marks.
pub spec fn is_control(point: Int) -> Bool {
  point is 0x00..=0x1f | 0x7f..=0x9f
    or point is 0x2028 | 0x2029
    or point is 0x061c | 0x200e | 0x200f | 0x202a..=0x202e | 0x2066..=0x2069
}

// Whether `text` is valid UTF-8, and has no control characters other than line breaks.
pub spec fn is_printable(text: [u8]) -> Bool {
  opaque

  is_utf8(text) and every point in utf8_chars(text) { point == '\n' or not is_control(point) }
}

pub spec fn is_printable_ascii(text: [u8]) -> Bool {
  every byte in text { byte is ' '..='~' }
}

pub proof fn ascii_is_printable(text: [u8]) {
  about is_printable(text)

  decreases text.size

  claim if every byte in text { byte is '\n' | ' '..='~' } { is_printable(text) }

  if text.size > 0 { ascii_is_printable(text[1..]) }
}

pub proof fn joined_is_printable(first: [u8], second: [u8]) {
  about is_printable(first + second)

  claim if is_printable(first) and is_printable(second) { is_printable(first + second) }
}

pub proof fn slice_is_printable(text: [u8], start: Int, end: Int) {
  require is_printable(text), start <= end, text.is_boundary(start), text.is_boundary(end)

  claim is_printable(text[start..end])

  utf8_chars_cut(text, end)
  utf8_chars_cut(text[..end], start)
}

pub proof fn chars_are_code_points(text: Str) {
  claim text.chars.remaining().map(char => Int(char)) == utf8_chars(text)
}

pub proof fn has_no_null(text: [u8]) {
  require is_printable(text)

  claim not text.has(0)
}
