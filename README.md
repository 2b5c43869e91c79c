# sh

This Stet package writes shell commands that are quoted correctly. It's for programs that print a command
for a person to paste, or that send one through `ssh`, `sudo` and further shells. You build the command
from values, and the package returns it as one line or as a script. It never runs anything.

The text is for POSIX shells, and is tested in dash and bash. Nothing is promised for zsh or ksh.

## Building a command
Run `stet add DIR scope/sh` in your project, where DIR is this folder. This program then counts some lines
in a folder's logs, first on your own machine and then as the user `app` on the server `web1`.

```stet
import scope/sh { Runnable }  // Runnable has the methods that combine and render commands.

fn main() {
  logs = sh.literal("/srv/my app/").plus(sh.any_text()).plus(".log")
  count = sh.command("grep", ["-e", "5 off"]).arg(logs).pipe(sh.command("wc", ["-l"]))
  Console.print(count.line())

  as_app = count.in_shell(["sudo", "-u", "app"])
  Console.print(as_app.line())
  Console.print(as_app.over_ssh("web1").line())
}
```

It prints these three lines:

    grep -e '5 off' '/srv/my app/'*.log | wc -l
    sudo -u app sh -c "grep -e '5 off' '/srv/my app/'*.log | wc -l"
    ssh -- web1 'sudo -u app sh -c "grep -e '\''5 off'\'' '\''/srv/my app/'\''*.log | wc -l"'

Text that you pass is always literal. Only what you mark can expand, as `any_text()` marks the `*` here.
`in_shell` and `over_ssh` each nest a command in another, and quote it once more. A variable or a wildcard
expands in the shell that runs its own command, so in the last line, the `*` matches the files that `app`
sees on the server. demo/main.stet is a longer example, which also prints a script.

## What's proved
The proofs are about how a shell reads the text, and not about what happens when it runs it.

- **Each literal arrives as one unchanged word, through any number of layers.** Only the parts that you
  marked can expand, and a program's name is never taken for a keyword or an assignment.
- **A line and its script hold just the commands that you built,** and pipes, conditions and redirections
  apply to just what you applied them to. The package adds steps of its own only for an output, for a loop,
  for the `eval` that a literal's final line break needs, and to pad a long line.
- **The outputs that a command uses come first, once each and in order,** as the condition of an `if`
  whose body is that command. They only go into helper variables, and every variable is written between
  double quotes. A loop is always the same text around the two commands that you give it.
- **Outputs and loops don't hide a failure from `set -e`,** apart from one inside the command whose
  output they take. A line's `eval` adds no place for `set -e` to stop.
- **A comment never runs, and never hides a step,** whatever its text, in a shell that takes `#` for one.
- **A line has no control character,** line break, Unicode line separator or direction mark. A script
  has none but line breaks.
- **A line that loses one stretch, from its 4,096th byte to any later one, runs nothing.**
- **One command of harmless words is left unquoted,** if its line is nested or fits in 4,095 bytes.
  NOTES.md says which words are harmless.
- **A call fails with a `Problem` exactly when** it's given a null byte, an invalid variable name, or a
  wildcard or `"$@"` where only one word can go.

Each call's claims are at the top of its body, and proved.stet joins them from end to end. They stop here:

- The shell in them is a model, written by hand from POSIX in the files named `*_model.stet`. It leaves out
  aliases, locales, what a word expands to, and every option but `set -e`.
- They assume the standard `printf` and `eval`, and that `ssh` and `sudo` hand the line on unchanged to a
  POSIX shell. They also assume that braces only group, that a run of one operator means the same however
  it's grouped, that a second subshell around a redirected one changes nothing, and that a shell runs none
  of a line until its compound commands and backquotes are closed.
- They're about calls that return. Rendering isn't proved never to panic: its depth and counters, that each
  helper has a name, and that a long line has a place for its seam and its escapes are checked on every call.
- They say nothing about the `to_word` or `to_script` of your own `Argument` or `Runnable`.

## What's only tested
The scripts in test/ run the text in `sh`, and in dash and bash if they're installed. They use no real
`ssh`, `sudo` or terminal. They test these things:

- Real shells agree with the model, through as many as 100 layers, and expand variables and wildcards as
  expected. Generated scripts do the same as plainer twins.
- Output arrives unchanged, as a word or as lines, and helpers leave your variables alone.
- Under `set -e`, outputs and loops stop no shell that should go on, and a line stops where its script does.
- A loop does the same as a plain `for` under `pipefail`, with SIGPIPE ignored or trapped, and with the
  shell's input closed.
- A line can be pasted into an interactive bash. A long one keeps its effect on your shell if it arrives
  whole, and bash's history can't make it run if it doesn't.
- Each comment is in its place and order, and changes nothing else in the line.

The .tests files have examples of how the text looks, including harmless words in combined commands and
scripts. They also test which `Problem` a refusal gives, and that the model tells right text from wrong.

## The calls
Wherever a word is expected, you can pass text or a `Word`.

| Words | Shell text |
|-|-|
| `literal("a b")` | `'a b'` |
| `variable("HOME")`, `positional(1)`, `all_arguments()` | `"$HOME"`, `"$1"`, `"$@"` |
| `any_text()`, `any_char()` | `*`, `?` |
| `output_of(a)` | What `a` prints, less its final line breaks |
| `word.plus(more)` | The two, joined into one word |

| Commands | Shell text |
|-|-|
| `command("ls", ["-l"]).arg(word).args(words)` | `ls -l …` |
| `command("make").env("CC", "gcc")`, `assign("n", "1")` | `CC=gcc make`, `n=1` |
| `a.pipe(b)`, `a.and_then(b)`, `a.or_else(b)`, `a.negated()` | `a \| b`, `a && b`, `a \|\| b`, `! a` |
| `a.then(b)`, `sequence([a, b])` | `a; b` |
| `if_then(a, b)`, `if_else(a, b, c)` | `if a; then b; fi`, `if a; then b; else c; fi` |
| `for_each_line("x", a, b)` | `b`, once for each line that `a` prints |
| `a.in_subshell()` | `( a )` |
| `a.redirect([output_to("log"), errors_to_output()])` | `a >log 2>&1` |
| `a.comment("why")` | `a # why` |
| `a.over_ssh("web1", ["-p", "22"])` | `ssh -p 22 -- web1 '…'` |
| `a.in_shell(["sudo"])` | `sudo sh -c '…'` |
| `a.in_shell(arguments: [variable("x")])` | `sh -c '…' sh "$x"` |
| `command("su", ["app", "-c"]).arg(a.as_word())` | `su app -c '…'` |

Each call applies to all that it's given, so `a.and_then(b).pipe(c)` is `{ a && b; } | c`. The other
redirections are `input_from`, `append_to`, `errors_to`, `output_to_errors` and `duplicate(3, 1)`, and
`.on(2)` moves one to another descriptor.

`a.line()` returns one line, with any comments at its end. `a.script()` returns an indented script that
begins with `#!/bin/sh`, and has each comment above its step. Neither can fail.

### Outputs
```stet
link = sh.output_of(sh.command("readlink", ["current"]))
Console.print(sh.command("rm", ["-r", "--"]).arg(link.plus("/cache")).line())
```

    if _output_1=$( readlink current ); then rm -r -- "$_output_1"/cache; else ( exit "$?" ); fi

An output is exactly one word, even if it's empty, and can go wherever a variable can. The command that
prints it is its *source*, and `_output_1` is a *helper* variable. If the source fails, the command that
uses it fails with the same status.

### Loops
```stet
stop = sh.command("docker", ["stop", "--"]).arg(sh.variable("id"))
Console.print(sh.for_each_line("id", sh.command("docker", ["ps", "-q"]), stop).script())
```

A loop runs its source to the end, and then its body once for each line that isn't empty, with the variable
set to that line. It stops at the first failure of either, with that status, and otherwise has status 0.
The source gets the loop's input, and the body gets none. It all runs in a subshell, so its variable, and
any `cd` or assignment in its body, last only until it ends.

### Long lines
A Linux terminal passes on only the first 4,095 bytes of a line that's pasted into dash, or into a bash
that's still busy. If bash becomes free during the paste, the line goes on with its middle missing. So a
longer line is written in braces and with a *seam*, a pair of backquotes that expands to nothing:

    { rm -rf -- … srv/releases/2026-0176"`           `" srv/releases/2026-0177 …; }

The second backquote is the line's 4,096th byte. If it's lost, the shell waits for more or reports a syntax
error. Press Ctrl-C before you type anything else, which could close the seam, and use a script instead.

## Limits
### For everyone
- Quoting doesn't stop a program from taking `-rf` for an option, so put `--` before such data. Nor does it
  stop bash from taking a program named `%1` for a job, or a path `/dev/tcp/HOST/PORT` for a connection.
- In dash, `?` matches one byte, so `caf?` misses `café`, and `.*` matches `..` too.
- Built-ins keep their own rules. A variable given by `env` may stay set after `eval`, `.` or `:`, or after
  a program of `"$@"` that turns out empty. A failed redirection of those three may end the shell.
  `in_subshell` contains both effects.
- A descriptor outside 0 to 9, or a negative `positional`, is a mistake in your program, and panics.

### If you paste lines or run scripts
- Paste a long line by itself, with nothing before it. The seam doesn't cover changed bytes, or a loss that
  begins anywhere else.
- Don't paste a comment into a shell that has `interactive_comments` off, as an interactive zsh does at
  first. It reads the comment as arguments and commands.
- An alias named `test` affects loops, and some lines that have a literal with a final line break.
- Run a script as a file. If you paste it or feed it to a shell's input, its commands can read the rest of it.
- A script is read a command at a time, so it can differ from its line. An `alias` that it defines takes
  effect only in the script. bash gives up the rest of a line, but goes on with a script, after an
  assignment to a read-only variable, or a wildcard that fails under `failglob`.

### If you nest commands
- The runner of `in_shell` has to pass its arguments on unchanged, as `sudo`, `env` and `docker exec` do.
  `ssh` and `sudo -i` don't. For a program that gives its argument to a shell, use `as_word`.
- `as_word` gives a whole line, which may be in braces or end with a comment. So don't join `exec`, more
  arguments or more commands to it.
- A nested command's helpers don't avoid names that only the commands around it use. So don't give a
  helper's name to a variable that you export to it, or that you keep across an `eval` of it.
- Linux limits an argument to 128 KiB. A short command reaches that at about 100 layers, but a 30 KB
  non-ASCII literal that ends with a line break can be too long for one.

### If you use outputs or loops
- A source fails only if its status says so, and a pipeline's or a sequence's is that of its last command.
  dash and bash disagree about `set -e` between a source's steps, so join those with `and_then`.
- A shell can't hold a null byte, so nothing is promised for output that has one.
- bash treats some variables as its own. An output empties `$_`, a loop's variable is overwritten if it has
  a name such as `GROUPS`, and output that's assigned to a numeric one such as `OPTIND` can run as code.
- A read-only `IFS` or `LC_ALL` makes a loop fail in dash, and warn for each line in bash.
- Helpers may be left in the shell. `set -a` exports them, with any secret that's in them.

### If you use `set -e`
- Shells ignore it inside a group or a loop that's a condition, is negated, or is on the left of `&&` or
  `||`. But bash wrongly cuts short a negated one that's in a subshell, such as `( ! { false; b; } )`.

### If you build very large commands
- bash crashes on a line, or a redirected script, of about 22,000 steps. It also refuses 10,000 nested
  groups or a chain of 2,500 `if_else`s. Rendering itself panics at between 100,000 and 300,000 nested groups.
- Repeating `sequence([script, step])` or `word.plus(text)` takes quadratic time, and so does adding steps
  to the front. Grow a script with `script.then(step)`, and join text before you make a word of it.
