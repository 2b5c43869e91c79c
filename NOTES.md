# Notes

## Rules that must always hold
These hold within the limits that README.md lists.

1. Each literal that I pass arrives as exactly one unchanged word, through any number of layers.
2. Nothing expands or runs unless I marked it as a variable or a wildcard, or built it as a command. So
   output is only data: it's never split into words, matched against file names or read as shell text,
   unless I give it to a program that does that.
3. Pipes, conditions and redirections apply to just the commands that I applied them to.
4. Harmless words are left unquoted.
5. A null byte is refused, and is never dropped or passed on.
6. A line is one line, even if an argument has a line break, and pasting it sends no control character
   to my terminal.
7. A line that arrives whole, short or long, does just what I built, and so does its script.
8. A line that loses its end or any other one stretch, from its 4,096th byte on, runs nothing and doesn't
   report success.
9. Nothing runs on the output of a command that failed.
10. A helper variable never disturbs one that I've named in the same line or script, or in a command
    that's nested in it.
11. Under `set -e`, a line and its script stop the shell just where the ordinary commands that I built
    would. A command whose output fails counts as a failed command, and no output or loop turns `set -e`
    off, apart from inside a source.
12. A comment stays with the step that I put it on, however I combine that step afterwards.
13. `pipefail`, SIGPIPE and a closed input affect a loop only through my own source and body.

## Other rules that a user would notice
### Words
- A harmless word has only ASCII letters, digits and `_-./:,+=@%`. One that begins with `=` and goes
  on is quoted, for zsh's sake.
- A program's name is also quoted if it's a keyword, has `=`, begins with `-` or `+`, or ends with `:`
  and is more than that. Other names aren't, so an interactive shell's aliases apply to them.
- Text with an apostrophe goes in double quotes if nothing in it is special there.
- A literal with a control character, a Unicode line separator or a direction mark is written as
  `"$(printf %b '…')"`. A script keeps line breaks as they are.
- If a literal ends with a line break, its whole line is written as `eval "$(printf %b '…')"`. If it can
  end with a failure that `set -e` ignores, as `a && b` can, the `eval` saves its status in a helper
  variable, and `test "$?" = 0 && ( exit "$_output_1" ) && true` follows it.
- A wildcard that matches nothing is passed as it is, and an unset variable gives an empty word. There is
  no way to ask for `~`.

### Groups and redirections
- A step is still the same step after `redirect`. Any other way of combining makes a group, even a
  `sequence` of one step. An empty `sequence` is `true`.
- Redirections in one `redirect` call apply from left to right. Those in a later call surround them.
- A redirected `assign` is put in braces, so the variable isn't set unless its files can be opened.
- A subshell that's redirected by two calls is `( ( a ) >x ) >y`, since dash would lose `x` in braces.
- A group, a subshell or an `if` that's redirected and then negated is put in braces, since bash would
  otherwise ignore the `!` when a file can't be opened.
- A script doesn't set `-e`, and its lines are broken at about 80 bytes, but never inside a word
  or a comment.

### Outputs and loops
- Each use of an output runs in a subshell, when its command is reached. The order is that of the command's
  `env` values, its program, its arguments and then its paths, from the first `redirect` call to the last.
  None is taken after one that fails.
- They're all taken before any `redirect` call on that command applies, however many there are. The same
  goes for the paths of a group that's redirected more than once. They don't see the command's `env`, but
  they share a pipe or a group that it's in, with that group's redirections.
- Helpers are named `_output_1`, `_output_2` and so on. If such a name is anywhere in what I built, even
  in a literal or a nested command, they're `_output1_1` and so on instead, or else `_output2_1`, and so
  forth. The line's own comments don't count.
- In a loop's body, `exit` ends just the loop, with the status that it's given. `break` and `continue`
  work too, though bash takes a negated `continue` for a failure of the body.
- A body that ends with a failure ends its loop, even if `set -e` overlooks that failure, as in `a && b`.
  Under `set -e`, so does any step of it that fails, and the loop is then a failed command like any other.
- A line that has only blanks isn't empty, and a carriage return is part of its line.
- A loop reads its lines as bytes, with `LC_ALL=C`, and its body keeps my locale and `IFS`. If my own
  `LC_ALL` names a locale that isn't installed, bash repeats its warning for each line.

### Nesting
- Using a command's output isn't nesting, and adds no quotes.
- The three innermost layers are quoted. Any further ones are written with `printf`, so that a line
  grows with the square of its depth, and not exponentially.
- A nested command is on one line even in a script, so both pass on the same argument. If its own line fits
  in 4,095 bytes, it's exactly that line.
- A longer one gets the braces, even in a script, but no seam. If the cut would fall in its comments, it's
  padded with blanks so that the closing brace comes after the cut.

### Long lines
- A line's 4,095 bytes include its quotes, its escapes, its comments and any `eval`. The braces around a
  longer one go outside the `eval`, and its comments go after both. A script gets no braces.
- The seam is in an argument, a value or a quoted word, so aliases still apply to every program. It goes
  at that word's end, unless more than 80 of its bytes are before the cut.
- If no such word is before the cut, the line begins with the step `: padding`, which holds the seam. So
  the first of my steps then sees `$?` as 0, as it does in a script.
- In a long line, a literal is written with `printf` if it has a backquote, or a `!` that no blank or `=`
  follows. After the seam, those two are shown as `\0140` and `\0041`, even in a comment.

### Comments
- A comment's text isn't quoted, and an empty one is the same as none. A control character, a Unicode line
  separator or a direction mark is shown as `\n`, `\t` or octal bytes such as `\0033`, in a script as well
  as in a line.
- Comments come in the order that their steps are written, with a group's before those in it. A line puts
  `; ` between them. A nested command takes its own with it.
- A step's comments go above its first output, and above any braces that `redirect` adds. A later comment
  follows the earlier ones. A `Command` that has one is still a `Command`.
- In a script, a step with a comment starts a new line, unless it follows a `!`, where the comment goes
  above that line. A group's comment goes above its braces, and that of an `if` that's written as `elif`
  goes above the `elif`.
- A comment on an output's source comes after that of the step that uses it, and is repeated for each use.
