// Finishes a line, once the Writer has written its commands.

part of sh

// A Linux terminal drops the rest of a pasted line, until a line editor starts to read it.
const max_pasted_size = 4095

// Returns a single line, which has no line breaks or other control characters. If it's too long for
// a terminal, it runs nothing if it loses a stretch from its 4,096th byte on. Any comments are at
// its end.
pub fn Runnable.line(self) -> Text {
  claim runs(result, with_names(@to_script().tree(), @to_script().helper_stem()))
  claim passed_on(result) == result or runs_nothing(passed_on(result))
  claim every end in 4096..=result.size { runs_nothing(passed_on_resuming(result, end)) }
  claim is_printable(result) and not result.has('\n')
  claim result.size > 4095 or result == @nested_line()
  claim if @to_script().harmless_command() is some(simple) and simple.unquoted().size <= 4095 {
    result == simple.unquoted()
  }

  script = @to_script()
  var draft = script.draft()
  if draft.commands.size + draft.ending.size <= max_pasted_size {
    proof parses_with_ending(draft.commands, draft.ending)
    return draft.commands + draft.ending
  }

  // What's in an eval is all written with printf already.
  if not draft.is_in_eval and could_close_seam(draft.commands) { draft = script.draft(:long_line) }
  if with_seam(in_braces(draft.commands, draft.ending)) is some(line) { return line }

  // Nothing before the cut can hold the seam, so a step that does nothing is put first.
  padded = in_turn(text_of(plain_command([":", "padding"])), draft.commands)
  with_seam(in_braces(padded, draft.ending)) else panic("an argument can hold the seam")
}

// The line that's passed to another shell. It isn't pasted by itself, so it has no seam.
internal fn Runnable.nested_line(self) -> Text {
  spec tree = with_names(@to_script().tree(), @to_script().helper_stem())
  claim runs(result, tree) and runs_just(result, tree)
  claim is_printable(result) and not result.has('\n')
  claim passed_on(result) == result or runs_nothing(passed_on(result))
  claim if @to_script().harmless_command() is some(simple) {
    words = simple.unquoted()
    result == if passed_on(words) == words { words } else { `{ ` + words + "; }" }
  }

  draft = @to_script().draft()
  closed_after_cut(draft.commands, draft.ending)
}

// A line, before its size is dealt with. `ending` has its comments.
data Draft { commands: Text, ending: Text, layers: Size, is_in_eval: Bool }

fn Script.draft(self, layout: Layout = :line) -> Draft {
  claim runs_just(result.commands, with_names(@tree(), @helper_stem()))
    and is_open_list(result.commands)
  claim is_printable(result.commands) and not result.commands.has('\n')
  claim is_printable(result.ending) and is_line_ending(result.ending)
  claim if @harmless_command() is some(simple) {
    result.commands == simple.unquoted() and result.ending.is_empty()
  } by {
    if @harmless_command() is some(simple) { harmless_has_no_line_break(simple) }
  }

  var writer = Writer { layout }
  writer.write_script(self)
  proof if @helper_stem() is some(stem) { names_keep_set_e(@tree(), stem) }
  Draft {
    is_in_eval: writer.text.has('\n'),
    commands: without_line_breaks(take writer.text, @node.can_fail_unheeded()),
    ending: line_ending(writer.comments),
    layers: writer.layers,
  }
}

// A shell runs nothing in braces until it has read the closing one.
fn closed_after_cut(take line: Text, ending: Str) -> Text {
  proved require is_open_list(line), not line.has('\n'), is_line_ending(ending)

  claim parse(result) == parse(old line) and not result.has('\n')
  claim passed_on(result) == result or runs_nothing(passed_on(result))
  claim if is_printable(old line) and is_printable(ending) { is_printable(result) }

  if line.size + ending.size <= max_pasted_size {
    proof parses_with_ending(line, ending)
    return line + ending
  }

  // Comments can only follow the closing brace, so blanks push that past the cut if need be.
  before_cut = max_pasted_size - `{ `.size
  padding = " ".repeat(max(before_cut - line.size, 0))
  proof parses_with_padding(line, padding)
  proof cut_in_braces_runs_nothing(line.bytes + padding, before_cut)
  in_braces(line + padding, ending)
}

fn in_braces(commands: Str, ending: Str) -> Text {
  proved require is_open_list(commands), is_line_ending(ending)

  claim parse(result) == parse(commands)
  claim if is_printable(commands) and is_printable(ending) { is_printable(result) }
  claim result.has('\n') == commands.has('\n')

  proof parses_in_braces(commands)
  proof parses_with_ending(`{ ` + commands.bytes + "; }", ending)
  "\{ {commands}; }{ending}"
}

fn in_turn(first: Str, second: Str) -> Text {
  proved require is_open_list(first), is_open_list(second)

  claim parse(first) is some(a)
    and parse(second) is some(b)
    and parse(result) == join(:semicolon, a, b)
  claim is_open_list(result) and result.has('\n') == (first.has('\n') or second.has('\n'))
  claim if is_printable(first) and is_printable(second) { is_printable(result) }

  proof parses_in_turn(first, second)
  "{first}; {second}"
}

// The text of a step that a line adds to what was built.
fn text_of(step: Node) -> Text {
  claim parse(result) == step.tree() and is_open_list(result)
  claim is_printable(result) and not result.has('\n')

  var writer = Writer { layout: :line }
  writer.write_whole(step)
  if writer.text.has('\n') { panic("only the user's literals have line breaks") }
  writer.text
}
