// Finishes a line. It begins as a Draft, and then takes one of three forms:
//
//     rm a b # why              short: it fits in 4,095 bytes, whether it's pasted or nested
//     { rm a"`  `" b; } # why   long: it's to be pasted, and a terminal may drop a stretch of it
//     { rm a b; } # why         long and nested: it's an argument of another command
//
// line_breaks.stet has the eval that a draft may need, and seam.stet has a long line's backquotes.

part of sh

// A Linux terminal drops the rest of a pasted line, until a line editor starts to read it.
const max_pasted_size = 4095

// Returns a single line, which has no line breaks or other control characters. If it's too long for
// a terminal, it runs nothing if it loses a stretch from its 4,096th byte on. Any comments are at
// its end.
pub fn Runnable.line(self) -> Text {
  claim runs(result, with_names(@to_script().tree(), @to_script().helper_stem()))
  claim every end in 4096..=result.size { runs_nothing(passed_on_resuming(result, end)) }
  claim is_printable(result) and not result.has('\n')
  claim result.size > 4095 or result == @nested_line().text
  claim if @to_script().harmless_command() is some(simple) and simple.unquoted().size <= 4095 {
    result == simple.unquoted()
  }

  script = @to_script()
  var draft = script.draft()
  if draft.is_short() { return draft.short_line() }

  // A literal that could close the seam has to be written with printf, so that it can be escaped.
  // What's in an eval is all written that way already.
  if not draft.is_in_eval and could_close_seam(draft.commands) { draft = script.draft(:long_line) }
  draft.long_line()
}

// `layers` counts the levels of commands that are nested in `text`.
internal data NestedLine { text: Text, layers: Size }

// The line that `as_word` passes to another shell.
internal fn Runnable.nested_line(take self) -> NestedLine {
  spec script = (old self).to_script()
  claim runs_without_padding(result.text, with_names(script.tree(), script.helper_stem()))
  claim is_printable(result.text) and not result.text.has('\n')
  claim passed_on(result.text) == result.text or runs_nothing(passed_on(result.text))
  claim if script.harmless_command() is some(simple) {
    words = simple.unquoted()
    result.text == if passed_on(words) == words { words } else { `{ ` + words + "; }" }
  }

  draft = @to_script().draft()
  NestedLine {
    layers: draft.layers,
    text: if draft.is_short() { draft.short_line() } else { draft.long_nested_line() },
  }
}

// A line, before its size is dealt with. `ending` has its comments.
type Draft { commands: Text, ending: Text, layers: Size, is_in_eval: Bool }
  claim is_open_list(@commands) and is_printable(@commands) and not @commands.has('\n')
  claim is_line_ending(@ending) and is_printable(@ending)

fn Script.draft(self, layout: Layout = :line) -> Draft {
  claim runs_without_padding(result.commands, with_names(@tree(), @helper_stem()))
  claim if @harmless_command() is some(simple) {
    result.commands == simple.unquoted() and result.ending.is_empty()
  } by {
    if @harmless_command() is some(simple) { harmless_has_no_line_break(simple) }
  }

  var writer = Writer { layout }
  writer.write_script(self)
  proof if @helper_stem() is some(stem) { names_keep_set_e(@tree(), stem) }
  Draft {
    is_in_eval: writer.text.has('\n'),
    commands: without_line_breaks(take writer.text, @node.can_fail_unheeded()),
    ending: line_ending(writer.comments),
    layers: writer.layers,
  }
}

fn Draft.is_short(self) -> Bool { @commands.size + @ending.size <= max_pasted_size }

// A terminal passes all of this on, so it needs no defense.
fn Draft.short_line(take self) -> Text {
  claim parse(result) == parse(old @commands) and is_printable(result) and not result.has('\n')

  proof parses_with_ending(@commands, @ending)
  @commands + @ending
}

// The seam is what keeps this from running if it loses a stretch. Braces alone wouldn't, since the
// closing one may still arrive. They're a second defense if its end is lost.
fn Draft.long_line(self) -> Text {
  claim every tree: Tree {
    if runs_without_padding(@commands, tree) { runs(result, tree) }
  }

  claim is_all_or_nothing(result) and is_printable(result) and not result.has('\n')

  if with_seam(in_braces(@commands, @ending)) is some(line) { return line }

  // Nothing before the cut can hold the seam, so a step that does nothing is put first.
  padded = in_turn(text_of(own_command(":", [:literal("padding")])), @commands)
  with_seam(in_braces(padded, @ending)) else panic("an argument can hold the seam")
}

// This isn't pasted by itself, so it has no seam: that of the outermost line covers it. It only has
// the braces, which were every long line's defense before there were seams. They stay because
// callers already get this text, and because `as_word` may be given to a program that types it
// into a terminal. If it loses its end there, it runs nothing.
fn Draft.long_nested_line(take self) -> Text {
  claim parse(result) == parse(old @commands) and is_printable(result) and not result.has('\n')
  claim runs_nothing(passed_on(result))

  // Comments can only follow the closing brace, so blanks push that past the cut if need be.
  before_cut = max_pasted_size - `{ `.size
  blanks = " ".repeat(max(before_cut - @commands.size, 0))
  proof parses_with_blanks(@commands, blanks)
  proof cut_in_braces_runs_nothing(@commands.bytes + blanks, before_cut)
  in_braces(@commands + blanks, @ending)
}

// A shell runs nothing in braces until it has read the closing one.
fn in_braces(commands: Str, ending: Str) -> Text {
  proved require is_open_list(commands), is_line_ending(ending)

  claim parse(result) == parse(commands)
  claim if is_printable(commands) and is_printable(ending) { is_printable(result) }
  claim result.has('\n') == commands.has('\n')

  proof parses_in_braces(commands)
  proof parses_with_ending(`{ ` + commands.bytes + "; }", ending)
  "\{ {commands}; }{ending}"
}

fn in_turn(first: Str, second: Str) -> Text {
  proved require is_open_list(first), is_open_list(second)

  claim parse(first) is some(a)
    and parse(second) is some(b)
    and parse(result) == join(:semicolon, a, b)
  claim is_open_list(result) and result.has('\n') == (first.has('\n') or second.has('\n'))
  claim if is_printable(first) and is_printable(second) { is_printable(result) }

  proof parses_in_turn(first, second)
  "{first}; {second}"
}

// The text of a step that a line adds to what was built.
fn text_of(step: Node) -> Text {
  claim parse(result) == step.tree() and is_open_list(result)
  claim is_printable(result) and not result.has('\n')

  var writer = Writer { layout: :line }
  writer.write_whole(step)
  if writer.text.has('\n') { panic("only the user's literals have line breaks") }
  writer.text
}
