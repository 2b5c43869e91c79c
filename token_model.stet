// How a POSIX shell splits its input into tokens, for the package's claims. It's written from
// sections 2.3, 2.4, 2.6.3, 2.7 and 2.10.2 of the standard, and leaves what's inside a word to
// shell_model.stet.
//
// It only knows some of the language. Anything else gives `:unknown`, which no claim accepts.

import ./shell_model { Item, Setting, is_name, is_reserved, items_read, mode_after }

// What can stand between two commands: | && || and ;
pub spec type Joint = pipe | and_then | or_else | semicolon

pub spec type Direction = read | write | append | duplicate

pub spec type Token =
  | word(List<Item>)
  | assignment(Setting)
  | redirection(Int, Direction)
  | joint(Joint)
  | bang
  | open_brace
  | close_brace
  | open_parenthesis
  | close_parenthesis
  // `name=$(`, which holds the variable. That's the only place where the model reads any command's
  // output.
  | open_capture(Item)
  | if_keyword
  | then_keyword
  | elif_keyword
  | else_keyword
  | fi_keyword
  | while_keyword
  | do_keyword
  | done_keyword
  | unknown

// A token that has begun and may go on.
pub spec type Partial = nothing | word(List<u8>) | operator(List<u8>) | after_parenthesis | comment

pub spec data Scan { tokens: List<Token>, partial: Partial }

// The tokens of `text`, including the one that it ends with.
pub spec fn tokens_in(text: [u8]) -> [Token] { next_scan(scan(text), ' ').tokens }

// Whether `text` ends outside any quote, escape or comment.
pub spec fn is_complete(text: [u8]) -> Bool { next_scan(scan(text), ' ').partial is :nothing }

pub spec fn scan(text: [u8]) -> Scan {
  last = text.last() else return Scan { tokens: [], partial: :nothing }
  next_scan(scan(text[..text.size - 1]), last)
}

pub spec fn next_scan(before: Scan, byte: u8) -> Scan {
  tokens = before.tokens
  match before.partial {
    :nothing => begin_token(tokens, byte)
    // In `a=$(b)#c`, the word goes on.
    :after_parenthesis => if byte == '#' {
      Scan { tokens, partial: :word([byte]) }
    } else {
      begin_token(tokens, byte)
    }
    :comment => if byte == '\n' { begin_token(tokens, byte) } else { before }
    :operator(source) => if is_operator_byte(byte) {
      Scan { tokens, partial: :operator(source + [byte]) }
    } else {
      begin_token(tokens + [operator_token(source)], byte)
    }
    :word(source) => if source == `\` and byte == '\n' {
      Scan { tokens, partial: :nothing }
    } else if source.size == 1 and source[0] is '0'..='9' and byte is '<' | '>' {
      Scan { tokens, partial: :operator(source + [byte]) }
    } else if byte == '(' and awaits_capture(source) and awaits_command(tokens) {
      Scan { tokens, partial: :operator(source + [byte]) }
    } else if byte is ' ' | '\n' | ';' | ')'
        and mode_after(:unquoted, source) is :unquoted | :unknown {
      begin_token(tokens + [word_token(tokens, source)], byte)
    } else {
      Scan { tokens, partial: :word(source + [byte]) }
    }
  }
}

pub spec fn begin_token(tokens: [Token], byte: u8) -> Scan {
  if is_operator_byte(byte) { return Scan { tokens, partial: :operator([byte]) } }

  match byte {
    ' ' => Scan { tokens, partial: :nothing }
    '\n' => Scan { tokens: after_line_break(tokens), partial: :nothing }
    ';' => Scan { tokens: tokens + [Token.joint(:semicolon)], partial: :nothing }
    ')' => Scan {
      tokens: terminated(tokens) + [Token.close_parenthesis],
      partial: :after_parenthesis,
    }
    '#' => Scan { tokens, partial: :comment }
    else => Scan { tokens, partial: :word([byte]) }
  }
}

// A line break ends a command as ; does, and is skipped before one, except after a !.
pub spec fn after_line_break(tokens: [Token]) -> [Token] {
  is_skipped = awaits_command(tokens) and tokens.last() is not some(:bang)
  if is_skipped { tokens } else { tokens + [Token.joint(:semicolon)] }
}

// The ; may be left out before a ) and at the end of the input.
pub spec fn terminated(tokens: [Token]) -> [Token] {
  if tokens.last() is some(:joint(:semicolon)) {
    tokens
  } else {
    tokens + [Token.joint(:semicolon)]
  }
}

pub spec fn awaits_command(tokens: [Token]) -> Bool {
  last = tokens.last() else return true
  last is :joint(_)
    | :bang
    | :open_brace
    | :open_parenthesis
    | :open_capture(_)
    | :if_keyword
    | :then_keyword
    | :elif_keyword
    | :else_keyword
    | :while_keyword
    | :do_keyword
}

// Whether the next word may be an assignment or a program's name.
pub spec fn awaits_program(tokens: [Token]) -> Bool {
  awaits_command(tokens) or tokens.last() is some(:assignment(_))
}

// A run of these is taken as one operator, so << or (( isn't mistaken for two.
pub spec fn is_operator_byte(byte: u8) -> Bool { byte is '|' | '&' | '<' | '>' | '(' }

// Whether `source` is `name=$`.
pub spec fn awaits_capture(source: [u8]) -> Bool {
  size = source.size
  size > 2 and source[size - 2] == '=' and source[size - 1] == '$' and is_name(source[..size - 2])
}

pub spec fn operator_token(source: [u8]) -> Token {
  if source.last() == '(' and awaits_capture(source[..source.size - 1]) {
    return :open_capture(:parameter(source[..source.size - 3]))
  }

  if source.first() is some(first) and first is '0'..='9' {
    return redirection_token(Int(first) - '0', source[1..])
  }

  match source {
    "|" => :joint(:pipe)
    "&&" => :joint(:and_then)
    "||" => :joint(:or_else)
    "(" => :open_parenthesis
    else => redirection_token(if source.first() == '<' { 0 } else { 1 }, source)
  }
}

spec fn redirection_token(descriptor: Int, source: [u8]) -> Token {
  match source {
    "<" => :redirection(descriptor, :read)
    ">" => :redirection(descriptor, :write)
    ">>" => :redirection(descriptor, :append)
    "<&" | ">&" => :redirection(descriptor, :duplicate)
    else => :unknown
  }
}

// What a word is taken for when it follows `tokens`.
pub spec fn word_token(tokens: [Token], source: [u8]) -> Token {
  if awaits_command(tokens) and is_reserved(source) { return keyword_token(source) }
  if mode_after(:unquoted, source) != :unquoted { return :unknown }
  if not awaits_program(tokens) or is_program_name(source) {
    return :word(items_read(:unquoted, source))
  }

  at = source.find_where(byte => byte == '=') else return :unknown
  if not is_name(source[..at]) { return :unknown }
  :assignment(Setting { name: source[..at], value: items_read(:unquoted, source[at + 1..]) })
}

// Whether `source` is sure to be one word or the start of one. `a&}`, for example, is three tokens.
pub spec fn is_known_word(source: [u8]) -> Bool {
  mode_after(:unquoted, source) != :unknown or source is "!" | `{` | "}" or awaits_capture(source)
}

pub spec fn keyword_token(source: [u8]) -> Token {
  match source {
    "!" => :bang
    `{` => :open_brace
    "}" => :close_brace
    "if" => :if_keyword
    "then" => :then_keyword
    "elif" => :elif_keyword
    "else" => :else_keyword
    "fi" => :fi_keyword
    "while" => :while_keyword
    "do" => :do_keyword
    "done" => :done_keyword
    else => :unknown
  }
}

// Whether a command's first word can only be a program's name. It can't be a keyword, an option of
// the `sh -c` or `eval` that's given the line, or an assignment, whose = comes before any quote.
pub spec fn is_program_name(source: [u8]) -> Bool {
  not is_reserved(source)
    and source.first() is not some('-' | '+')
    and source.first_where(byte => byte is '=' | '\'' | '"' | '\\') != '='
}

pub spec fn cannot_be_keyword(source: [u8]) -> Bool { source.any(byte => byte is '"' | '*' | '?') }

pub proof fn joins_program_name(first: [u8], second: [u8]) {
  claim if is_program_name(first)
      and is_program_name(second)
      and (cannot_be_keyword(first) or cannot_be_keyword(second)) {
    is_program_name(first + second)
  }
}
