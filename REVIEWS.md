# Reviews

Bugs 1, 2, 3, 6 and 7 have since been fixed. The other findings stand.

## 2027-01-07, at 940e164
Tried through a caller that isn't committed, in dash 0.5.12 and bash 5.2.15. There was no zsh or real server.
- 24,000 generated scripts, with external programs, outputs, loops, comments, layers and failing
  redirections, a third of them under `-e`. Each line and script was compared with a separate
  interpreter of what was built. One differed, which is bug 4.
- 2,500 awkward literals joined to wildcards, and 6,000 lines with awkward comments fed to interactive
  shells. A few lines were pasted into a real terminal, with non-ASCII text or past the cut. All were right.
- Shell options around outputs and loops, odd bytes in a loop's lines, and the times of 19 large shapes.

### Bugs, worst first
1. **A redirected `sequence` of one step doesn't redirect that step's outputs.**
   - Input: with `step = command("echo").arg(output_of(command("cat")))`, run
     `sequence([step]).redirect([input_from("f")])`, where f holds `file` and the shell's input is `terminal`.
   - Right: it prints `file`, as it does once the list has a second step. NOTES.md says that a `sequence`
     of one step is a group, and README.md that outputs share a group that their command is in (rule 3).
   - Seen: `if _output_1=$( cat ); then echo "$_output_1" <f; else ( exit "$?" ); fi`, which prints
     `terminal` with status 0 in both shells. With `errors_to("log")`, a failing source's errors miss the
     log, which is never made. So a program that redirects a list of steps goes wrong when it has just one.
   - A comment slips too (rule 15). Take a `sequence` of just `sync` with the comment `step`, sent to the
     output of `mktemp` with the comment `source`. The script has `# step` above the group's `if` and not
     above `sync`, and the line ends `# step; source`. With a second step, it's `# source; step`.
2. **Under `pipefail`, a long loop that ends early fails with 141.**
   - Input: `set -eo pipefail`, then `for_each_line("x", command("seq", ["20000"]), command("break"))`,
     then `echo after`, in bash. A body of `exit 0` does the same.
   - Right: it prints `after`, as it does with `seq 1000`. Neither the source nor the body failed, so
     README.md gives the loop status 0, and NOTES.md says that `break` and `exit` work. I built no pipe.
   - Seen: the script stops with status 141, and prints nothing. Without `pipefail`, if SIGPIPE is ignored,
     the status is right, but both shells print an error from a `printf` that I didn't build.
3. **Under `set -e`, a literal that ends with a line break makes its line stop the shell.**
   - Input: the line of `command("test", ["-f", "lock"]).and_then(command("printf", ["locked\n"]))`,
     between the lines `set -e` and `echo after`, with no file named lock. A negated command that has such
     a literal and succeeds does the same.
   - Right: it prints `after`, as the script does, and as the line does with `"locked"` (rules 7 and 9).
   - Seen: the line is ``eval "$(printf %b 'test -f lock && printf \0047locked\n\0047')"``, and both shells
     exit there with status 1 and no message.
4. **Under `set -e` in bash, a negated group in a subshell is cut short, and gives the opposite status.**
   - Input: `set -e`, then `command("false").then(command("echo", ["second"])).negated().in_subshell()`,
     then `echo after`.
   - Right: it prints `second` and stops with status 1, as dash does. README.md says that shells ignore
     `set -e` inside a negated group or loop.
   - Seen: with `set -e; ( ! { false; echo second; } ); echo after`, bash skips `second`, prints `after`
     and ends with 0. A negated loop in a subshell does the same. The text is right by POSIX, so this is a
     form that bash gets wrong, like those that NOTES.md says are avoided.
5. **In bash, using an output empties `variable("_")`.**
   - Input: `mkdir d`, then `echo` with `variable("_")` and the output of `echo f`.
   - Right: `d f`, as with a literal `f`. A helper never disturbs a variable that I've named (rule 12).
   - Seen: ` f`. So a path built as `variable("_").plus("/")` would be `/`.

### For the owner to decide
Each of these was seen. README.md or NOTES.md already names the first six.
- A source that fails part way still counts as a success. With `false | cat` as the source, the output
  plus `/cache` is `/cache`. With `false; echo partial` under `set -e`, bash goes on and dash stops.
- A comment runs if the shell has `interactive_comments` off. In such a bash, `echo a` with the comment
  `one; echo two` printed `two`. README.md says that this is how zsh starts, and macOS's terminal uses zsh.
- A nested command that's given to `eval` overwrites an outer variable named `_output_1`.
- Output that's assigned to `OPTIND` runs as code in bash, if it's `a[$(…)]`.
- dash drops a null byte from output with no warning, and its `.*` matches `..`.
- A short command with a 4,400-byte comment is padded to 8,501 bytes. Pasted into dash, it runs nothing.
- Under `set -a`, helpers are exported. A secret that was given to one command by `env` then reaches every
  later one as `_output_1`, and after a 590 KB output, the next program can't start ("Argument list too long").
- If `IFS` or `LC_ALL` is read-only, a loop fails in dash, and warns for each line in bash.
- Growing a script by `script = sequence([script, step])` takes 6 s for 10,000 steps and 38 s for 20,000,
  although that's from left to right. With `then`, 20,000 take 0.07 s.

## 2027-01-07, a second look, at 0bf46d4
The code hasn't changed, so the five bugs above still stand. Tried through a caller that isn't committed, in
dash, bash and `bash --posix`. There was still no zsh or real server.
- Pastes into a real terminal while bash is busy, at several speeds, with Enter pressed at once or later
  (bug 6). Non-ASCII text pasted in the C locale, or in one that isn't installed, arrived unchanged.
- 8,000 awkward literals with a known answer, each passed through up to six of: outputs, loops, paths, values,
  new shells, `eval` and `trap`. All were right, as lines and as scripts.
- 10,000 generated scripts with `break`, `continue` and `exit`, in functions and conditions, and under `-e`,
  `-u` and `lastpipe`. The shells differed only in their messages and in their own rules for built-ins. None
  has a comment, and each has the same line and script as before comments were added (rule 16).
- Closed descriptors (bug 7), running very large lines and scripts (bug 8), aliases, the shell's own variables
  as a loop's name, and README.md's examples in a program that adds the package.

### Bugs, worst first
6. **A long line runs with its middle missing, if bash stops being busy while it's being pasted.**
   - Input: the line of `rm -rf --` with the 200 folders `srv/releases/2026-0000` to `2026-0199`, which has
     4,614 bytes. `srv/releases/current` exists too. In an interactive bash on a terminal, run `sleep 1` and
     paste the line with its Enter, so that 4,220 bytes arrive during the sleep and the rest after it.
   - Right: the whole line runs, or none of it (rules 1 and 8). README.md promises that for "a bash that's
     still busy", and only warns against pasting something else. This is one paste, with nothing else typed.
   - Seen: the terminal dropped bytes 4,096 to 4,220, and passed on the rest with the closing brace. One
     argument became `srv/releases`, and **that whole folder was removed, with `current`.** The status was 0,
     with no message, in three tries of three.
   - I chose that split to do the most harm, but others go wrong too. With 1,000 folders sent at a steady
     11,520 bytes a second, as on a serial console, `rm` ran and left about 260 of them, with status 0, in four
     tries of four. Nothing ran if bash stayed busy for the whole paste, or in dash.
7. **In dash, a loop stops after its first line if the shell's input is closed, and reports success.**
   - Input: the line of `for_each_line("x", command("seq", ["3"]), command("echo").arg(variable("x")))`, after
     `exec <&-`, or in a function that's called with `<&-`. It also happens in a script that's started by
     `dash script <&-`, if an earlier step has an `input_from`.
   - Right: it prints 1, 2 and 3, as bash does, and as dash does for `seq 3 | while read x; do echo $x; done`.
     README.md says that the body runs once for each line. Neither the source nor the body needs any input.
   - Seen: it prints `1`, with status 0 and no message. So a job that closes its input skips the rest of its work.
8. **A line of 22,000 steps crashes bash, and so does their script if it's redirected.**
   - Input: a `sequence` of `echo f0` to `echo f21999`. Save its line in a file and run that with bash, with the
     usual 8 MB stack. Or give the sequence an `output_to`, and run its script.
   - Right: it prints 22,000 lines, as its plain script does, and as dash does. A line does what I built "however
     long it is", and the script does the same (rules 9 and 7). README.md only gives a limit for nested groups.
   - Seen: bash dies of a segmentation fault, and runs no step. 20,000 steps work. bash also dies on 30,000
     steps joined by `and_then`, and dash on a line of 200,000 steps. bash reports a syntax error for a chain of
     2,500 `if_else`s, and runs one of 2,400.

### For the owner to decide
Each of these was seen.
- A loop calls `test` by that name, so an alias takes its place. After `alias test=…` for a command that fails,
  a pasted loop ran that command, never ran its body, and had status 0. README.md says that the model leaves out
  aliases, but not that a loop depends on one that I never named.
- bash ignores or overwrites what's assigned to some of its own variables. A loop named `GROUPS` got `0` for
  every line, and one named `_` got an empty word, both with status 0. dash gave them the lines.
- A 30 KB literal of Chinese text that ends with a line break makes a line of 142 KB. So `in_shell` fails with
  "Argument list too long" at one layer, where NOTES.md only mentions that limit for about 100.
- Under bash's `failglob`, `echo *.no; echo next` stops at the wildcard as a line, and goes on as a script. That's
  a third difference between the two (rule 7).
- In dash, `any_char()` matches one byte, so `caf?` misses `café`, which bash matches in a UTF-8 locale.
- Growing a word by `word = word.plus(text)`, 40 bytes at a time, takes 7 s for 50,000 pieces and 40 to 70 s for
  100,000.
