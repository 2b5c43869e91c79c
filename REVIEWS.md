# Reviews

## 2027-01-07, at 940e164
Tried through a caller that isn't committed, in dash 0.5.12 and bash 5.2.15. There was no zsh or real server.
- 24,000 generated scripts, with external programs, outputs, loops, comments, layers and failing
  redirections, a third of them under `-e`. Each line and script was compared with a separate
  interpreter of what was built. One differed, which is bug 4.
- 2,500 awkward literals joined to wildcards, and 6,000 lines with awkward comments fed to interactive
  shells. A few lines were pasted into a real terminal, with non-ASCII text or past the cut. All were right.
- Shell options around outputs and loops, odd bytes in a loop's lines, and the times of 19 large shapes.

### Bugs, worst first
1. **A redirected `sequence` of one step doesn't redirect that step's outputs.**
   - Input: with `step = command("echo").arg(output_of(command("cat")))`, run
     `sequence([step]).redirect([input_from("f")])`, where f holds `file` and the shell's input is `terminal`.
   - Right: it prints `file`, as it does once the list has a second step. NOTES.md says that a `sequence`
     of one step is a group, and README.md that outputs share a group that their command is in (rule 3).
   - Seen: `if _output_1=$( cat ); then echo "$_output_1" <f; else ( exit "$?" ); fi`, which prints
     `terminal` with status 0 in both shells. With `errors_to("log")`, a failing source's errors miss the
     log, which is never made. So a program that redirects a list of steps goes wrong when it has just one.
   - A comment slips too (rule 15). Take a `sequence` of just `sync` with the comment `step`, sent to the
     output of `mktemp` with the comment `source`. The script has `# step` above the group's `if` and not
     above `sync`, and the line ends `# step; source`. With a second step, it's `# source; step`.
2. **Under `pipefail`, a long loop that ends early fails with 141.**
   - Input: `set -eo pipefail`, then `for_each_line("x", command("seq", ["20000"]), command("break"))`,
     then `echo after`, in bash. A body of `exit 0` does the same.
   - Right: it prints `after`, as it does with `seq 1000`. Neither the source nor the body failed, so
     README.md gives the loop status 0, and NOTES.md says that `break` and `exit` work. I built no pipe.
   - Seen: the script stops with status 141, and prints nothing. Without `pipefail`, if SIGPIPE is ignored,
     the status is right, but both shells print an error from a `printf` that I didn't build.
3. **Under `set -e`, a literal that ends with a line break makes its line stop the shell.**
   - Input: the line of `command("test", ["-f", "lock"]).and_then(command("printf", ["locked\n"]))`,
     between the lines `set -e` and `echo after`, with no file named lock. A negated command that has such
     a literal and succeeds does the same.
   - Right: it prints `after`, as the script does, and as the line does with `"locked"` (rules 7 and 9).
   - Seen: the line is ``eval "$(printf %b 'test -f lock && printf \0047locked\n\0047')"``, and both shells
     exit there with status 1 and no message.
4. **Under `set -e` in bash, a negated group in a subshell is cut short, and gives the opposite status.**
   - Input: `set -e`, then `command("false").then(command("echo", ["second"])).negated().in_subshell()`,
     then `echo after`.
   - Right: it prints `second` and stops with status 1, as dash does. README.md says that shells ignore
     `set -e` inside a negated group or loop.
   - Seen: with `set -e; ( ! { false; echo second; } ); echo after`, bash skips `second`, prints `after`
     and ends with 0. A negated loop in a subshell does the same. The text is right by POSIX, so this is a
     form that bash gets wrong, like those that NOTES.md says are avoided.
5. **In bash, using an output empties `variable("_")`.**
   - Input: `mkdir d`, then `echo` with `variable("_")` and the output of `echo f`.
   - Right: `d f`, as with a literal `f`. A helper never disturbs a variable that I've named (rule 12).
   - Seen: ` f`. So a path built as `variable("_").plus("/")` would be `/`.

### For the owner to decide
Each of these was seen. README.md or NOTES.md already names the first six.
- A source that fails part way still counts as a success. With `false | cat` as the source, the output
  plus `/cache` is `/cache`. With `false; echo partial` under `set -e`, bash goes on and dash stops.
- A comment runs if the shell has `interactive_comments` off. In such a bash, `echo a` with the comment
  `one; echo two` printed `two`. README.md says that this is how zsh starts, and macOS's terminal uses zsh.
- A nested command that's given to `eval` overwrites an outer variable named `_output_1`.
- Output that's assigned to `OPTIND` runs as code in bash, if it's `a[$(…)]`.
- dash drops a null byte from output with no warning, and its `.*` matches `..`.
- A short command with a 4,400-byte comment is padded to 8,501 bytes. Pasted into dash, it runs nothing.
- Under `set -a`, helpers are exported. A secret that was given to one command by `env` then reaches every
  later one as `_output_1`, and after a 590 KB output, the next program can't start ("Argument list too long").
- If `IFS` or `LC_ALL` is read-only, a loop fails in dash, and warns for each line in bash.
- Growing a script by `script = sequence([script, step])` takes 6 s for 10,000 steps and 38 s for 20,000,
  although that's from left to right. With `then`, 20,000 take 0.07 s.
