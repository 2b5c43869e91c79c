// How a POSIX shell reads a word, for the package's claims. It's written from sections 2.2, 2.3 and
// 2.6 of the standard and its page on printf, and shares nothing with the code that writes words.
//
// It only knows some of the language. Anything else, including whatever would end the word, leads
// to `:unknown`, which no claim accepts.

import ./grammar_model { Tree }

// What the shell takes a word to be made of.
pub spec type Item =
  | byte(u8)
  | parameter(List<u8>)
  | wildcard(u8)
  // No text is read as these. They stand for a command's output, and for the value and the name of
  // a helper variable, until meaning.stet replaces them.
  | output(Box<Tree>)
  | helper(Int)
  | helper_name(Int)

// What `name=value` sets.
pub spec data Setting { name: List<u8>, value: List<Item> }

pub spec type Mode =
  | unquoted
  | after_backslash
  | single_quoted
  | double_quoted
  // These follow a $ between double quotes, and hold what has been read since.
  | parameter(List<u8>)
  | substitution(List<u8>)
  // These are inside $(printf %b '…'), and hold what it has printed so far.
  | operand(List<u8>)
  | operand_escape(List<u8>)
  | operand_octal(List<u8>, Int, Int)
  | after_operand(List<u8>)
  // This follows a backquote and any blanks, and holds where it was opened. If it's closed now, it
  // stands for nothing.
  | backquoted(Mode)
  // Anything else between backquotes is a command, which the model doesn't read.
  | backquoted_command
  | unknown

// Whether the shell reads `source` as exactly `items`, with no quote left open.
pub spec fn stands_for(source: [u8], items: [Item]) -> Bool {
  mode_after(:unquoted, source) == :unquoted and items_read(:unquoted, source) == items
}

pub spec fn literally(text: [u8]) -> [Item] { text.map(byte => Item.byte(byte)) }

pub spec fn mode_after(start: Mode, source: [u8]) -> Mode {
  last = source.last() else return start
  next_mode(mode_after(start, source[..source.size - 1]), last)
}

pub spec fn items_read(start: Mode, source: [u8]) -> [Item] {
  last = source.last() else return []
  before = source[..source.size - 1]
  items_read(start, before) + next_items(mode_after(start, before), last)
}

pub spec fn next_mode(mode: Mode, byte: u8) -> Mode {
  if byte == 0 { return :unknown }

  match mode {
    :unquoted => match byte {
      '\\' => :after_backslash
      '\'' => :single_quoted
      '"' => :double_quoted
      else => if is_special(byte) { :unknown } else { :unquoted }
    }
    :after_backslash => if byte == '\n' { :unknown } else { :unquoted }
    :single_quoted => if byte == '\'' { :unquoted } else { :single_quoted }
    :double_quoted => match byte {
      '"' => :unquoted
      '$' => :parameter([])
      '`' => :backquoted(mode)
      '\\' | '!' => :unknown
      else => :double_quoted
    }
    :parameter(name) => match byte {
      '(' => if name.size == 0 { :substitution([]) } else { :unknown }
      '"' => if is_parameter(name) { :unquoted } else { :unknown }
      else => :parameter(name + [byte])
    }
    :substitution(command) => match byte {
      '\'' => if command == "printf %b ".bytes { :operand([]) } else { :unknown }
      else => :substitution(command + [byte])
    }
    :operand(printed) => match byte {
      '\'' => :after_operand(printed)
      '\\' => :operand_escape(printed)
      else => :operand(printed + [byte])
    }
    :operand_escape(printed) => match byte {
      'n' => :operand(printed + ['\n'])
      't' => :operand(printed + ['\t'])
      '0' => :operand_octal(printed, 0, 0)
      else => :unknown
    }
    :operand_octal(printed, digits, value) => after_octal_digit(printed, digits, value, byte)
    :after_operand(printed) => match byte {
      // The shell would drop a final line break.
      ')' if printed.last() != '\n' => :double_quoted
      '\'' => :operand(printed)
      '`' => :backquoted(mode)
      else => :unknown
    }
    :backquoted(outer) => match byte {
      '`' => outer
      ' ' => mode
      else => :backquoted_command
    }
    :backquoted_command => if byte == '`' { :unknown } else { mode }
    :unknown => :unknown
  }
}

pub spec fn next_items(mode: Mode, byte: u8) -> [Item] {
  match mode {
    :unquoted => match byte {
      '\\' | '\'' | '"' => []
      '*' | '?' => [:wildcard(byte)]
      else => [:byte(byte)]
    }
    :after_backslash => [:byte(byte)]
    :single_quoted => if byte == '\'' { [] } else { [:byte(byte)] }
    :double_quoted => if byte is '"' | '$' | '`' { [] } else { [:byte(byte)] }
    :parameter(name) => if byte == '"' { [:parameter(name)] } else { [] }
    :after_operand(printed) => if byte == ')' { literally(printed) } else { [] }
    else => []
  }
}

spec fn after_octal_digit(printed: [u8], digits: Int, value: Int, byte: u8) -> Mode {
  if byte is not '0'..='7' { return :unknown }
  total = value * 8 + (Int(byte) - '0')
  if digits < 2 { return :operand_octal(printed, digits + 1, total) }
  if 1 <= total <= 255 { :operand(printed + [u8(total)]) } else { :unknown }
}

// Whether an unquoted byte may end the word or begin something else, in POSIX or in bash.
spec fn is_special(byte: u8) -> Bool {
  byte is not '!'..='~'
    or byte is '|' | '&' | ';' | '<' | '>' | '(' | ')' | '$' | '`' | '#' | '~' | '[' | ']' | '{'
      | '}' | '!' | '^'
}

// Whether all of `name` is one parameter when it follows a $.
pub spec fn is_parameter(name: [u8]) -> Bool {
  if name.size == 0 { return false }
  if name[0] == '{' {
    return name.size > 2
      and name[name.size - 1] == '}'
      and every byte in name[1..name.size - 1] { byte is '0'..='9' }
  }

  if name[0] is '0'..='9' | '@' | '?' { return name.size == 1 }
  every byte in name { byte is 'a'..='z' | 'A'..='Z' | '0'..='9' | '_' }
}

// What POSIX calls a name, which is what a variable has.
pub spec fn is_name(text: [u8]) -> Bool {
  text.size > 0
    and text[0] is not '0'..='9'
    and every byte in text { byte is 'a'..='z' | 'A'..='Z' | '0'..='9' | '_' }
}

// The words that are syntax where a command begins, in POSIX and then in bash, ksh or zsh.
pub spec fn is_reserved(word: [u8]) -> Bool {
  word is "!" | `{` | "}" | "if" | "then" | "elif" | "else" | "fi" | "case" | "in" | "esac" | "for"
      | "while" | "until" | "do" | "done"
    or word is "[[" | "]]" | "function" | "select" | "time" | "coproc" | "namespace" | "foreach"
      | "end" | "repeat" | "nocorrect"
}

// Whether a word that's made of `items` is still one word after it's expanded.
pub spec fn is_one_word(items: [Item]) -> Bool {
  every item in items { item is not :wildcard(_) and item != :parameter(['@']) }
}

// Reading two texts in a row is reading the second from where the first left off.
pub proof fn reads_in_turn(start: Mode, first: [u8], second: [u8]) {
  claim mode_after(start, first + second) == mode_after(mode_after(start, first), second)
  claim items_read(start, first + second)
    == items_read(start, first) + items_read(mode_after(start, first), second)
}

// A run of bytes that each stand for themselves does too.
pub proof fn reads_plainly(mode: Mode, text: [u8]) {
  require every byte in text {
    next_mode(mode, byte) == mode and next_items(mode, byte) == [Item.byte(byte)]
  }

  claim mode_after(mode, text) == mode and items_read(mode, text) == literally(text)
}

pub proof fn reads_name(name: [u8]) {
  require every byte in name { byte is not 0 | '(' | '"' }

  claim mode_after(:parameter([]), name) == :parameter(name)
    and items_read(:parameter([]), name) == []
}
