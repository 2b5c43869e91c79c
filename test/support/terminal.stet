// Pastes a long line into a shell as a Linux terminal does. That passes on only the first 4,095
// bytes of a line, unless a line editor is reading them as they come. If one starts to read during
// the paste, the line goes on from there, with its middle missing.

import io
import ./shells { Outcome, Shell }

pub const max_line_size = 4095

// Gives `setup` and then the cut line to the shell, which mustn't print or make anything. If
// there's an `end`, the line goes on from there.
pub fn expect_nothing_runs(
  shell: Shell,
  line: Str,
  folder: Path,
  setup: Str = "",
  end: Int? = none,
) {
  arrived = concat([line.bytes[..max_line_size], line.bytes[(end else line.size)..]])

  // Both dash and bash end with 2 after a syntax error, or if they're still waiting for more.
  expect_pasted(shell, arrived, folder, setup, status: 2, output: "")
}

// Gives `setup` and then `arrived` to the shell. Ends the test unless that has `status`, prints
// exactly `output` and makes or removes nothing in `folder`.
pub fn expect_pasted(
  shell: Shell,
  arrived: [u8],
  folder: Path,
  setup: Str,
  status: Int,
  output: Str,
) {
  before = io.list_names(folder)
  actual = shell.run([], folder, input: concat([setup, arrived, "\n"]))
  near_cut = arrived[max_line_size - 100..].utf8_lossy()

  // Prompts and syntax errors go to standard error, and each shell words them in its own way.
  shell.expect_outcome(near_cut, actual, Outcome { status, output, errors: actual.errors })
  if io.list_names(folder) != before { panic("the files were changed by {near_cut}") }
}
