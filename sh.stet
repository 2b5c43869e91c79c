// Renders commands, pipelines and redirections as safely quoted POSIX shell text, without running
// anything.
//
//     import scope/sh { Runnable }
//
//     sh.command("rm", ["--", "my file"]).over_ssh("web1").line()  // ssh -- web1 "rm -- 'my file'"

pub module

part words
part commands
part redirections
part nesting
part outputs
part loops
part own_steps
part helpers
part comments
part layout
part lines
part line_breaks
part seam
part meaning
part proofs/tokens
part proofs/grammar
part proofs/merging
part proofs/cutting
part proofs/helpers
part proofs/comments
part proofs/semicolons
part proofs/set_e
part proofs/seam

import ./escapes
import ./grammar_model {
  Arm, Inside, Level, Redirect, Tree, ending_unheeded, evaluated, follow, is_in_backquotes, join,
  nest, operands, parse, read_all, read_token, reads_in_turn, runs, runs_nothing,
  runs_without_padding, saving_status, with_redirects,
}
import ./quoting { Position, is_harmless }
import ./set_e_model { can_fail_unheeded, heeds }
import ./shell_model {
  Item, Mode, Setting, is_name, is_one_word, items_read, literally, mode_after, next_items,
  next_mode, stands_for,
}
import ./terminal_model { is_printable, passed_on, passed_on_resuming }
import ./token_model {
  Direction, Joint, Scan, Token, awaits_command, awaits_program, is_complete, is_known_word,
  is_program_name, keyword_token, next_scan, operator_token, scan, terminated, tokens_in,
  word_token,
}

// Why a value couldn't be built. Rendering one never fails.
pub type Problem = null_byte | invalid_variable_name | needs_one_word

Problem is Shown {
  fn text(self) -> LogLine {
    match self {
      :null_byte => "a word or a comment can't contain a null byte"
      :invalid_variable_name => "a variable's name is letters, digits and _, with no digit first"
      :needs_one_word =>
        "a path, a value or a destination is one word, so it can't have a wildcard or $@"
    }
  }
}
