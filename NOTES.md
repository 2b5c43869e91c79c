# Notes

## Open questions
- Do "commands nested inside other commands" include command substitution, `$(…)`? SPEC.md lets only
  variables and wildcards expand, so nesting here means passing a command as an argument to another,
  as with `ssh` and `sh -c`. There is no way to ask for `$(…)` or `~`.
- Must "a single line" hold when an argument contains a line break? Taken as yes. POSIX quotes have
  no escape for one, so the line has the shell's `printf` produce it.

## Rules that must always hold
1. Each literal that I pass arrives as exactly one unchanged word, through any number of layers.
2. Nothing expands or runs unless I marked it as a variable or a wildcard, or built it as a command.
3. Pipes, conditions and redirections apply to just the commands that I applied them to.
4. Harmless words are left unquoted.
5. A null byte is refused, and is never dropped or passed on.
6. A line is one line, and pasting it sends no control character to my terminal.
7. The script does the same as the line.
