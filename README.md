# sh

A Stet package that renders commands, pipelines and redirections as safely quoted POSIX shell text,
for a person to paste or to pass through `ssh` and further shells. It runs nothing.

The text is for POSIX shells, and is tested in dash and bash. Nothing is promised for zsh or ksh,
though some words are quoted for their sake.

Add it to a program with `stet add DIR scope/sh`, where DIR is this folder.

```stet
import scope/sh { Runnable }  // Runnable has the methods that combine and render commands.

fn main() {
  logs = sh.literal("/srv/my app/").plus(sh.any_text()).plus(".log")
  count = sh.command("grep", ["-e", "$5 off"]).arg(logs).pipe(sh.command("wc", ["-l"]))
  Console.print(count.line())
  Console.print(count.over_ssh("web1").line())
}
```

    grep -e '$5 off' '/srv/my app/'*.log | wc -l
    ssh -- web1 'grep -e '\''$5 off'\'' '\''/srv/my app/'\''*.log | wc -l'

demo/main.stet is a longer example, which also prints a script.

## The calls
Wherever a word is expected, you can pass a `Word` or text. Text is always literal.

| Words | Shell text |
|-|-|
| `literal("a b")` | `'a b'` |
| `variable("HOME")`, `positional(1)`, `all_arguments()` | `"$HOME"`, `"$1"`, `"$@"` |
| `any_text()`, `any_char()` | `*`, `?` |
| `output_of(a)` | What `a` prints, less its final line breaks. See below. |
| `word.plus(more)` | The two, joined into one word |

| Commands | Shell text |
|-|-|
| `command("ls", ["-l"]).arg(word).args(words)` | `ls -l …` |
| `command("make").env("CC", "gcc")`, `assign("n", "1")` | `CC=gcc make`, `n=1` |
| `a.pipe(b)`, `a.and_then(b)`, `a.or_else(b)`, `a.negated()` | `a \| b`, `a && b`, `a \|\| b`, `! a` |
| `a.then(b)`, `sequence([a, b])` | `a; b` |
| `if_then(a, b)`, `if_else(a, b, c)` | `if a; then b; fi`, `if a; then b; else c; fi` |
| `for_each_line("x", a, b)` | `b`, once for each line that `a` prints. See below. |
| `a.in_subshell()` | `( a )` |
| `a.redirect([output_to("log"), errors_to_output()])` | `a >log 2>&1` |
| `a.comment("why")` | `a # why`. See below. |

Each call applies to all that it's given, so `a.and_then(b).pipe(c)` is `{ a && b; } | c`. The other
redirections are `input_from`, `append_to`, `errors_to`, `output_to_errors` and `duplicate(3, 1)`.
`.on(2)` moves one to another descriptor.

| Nesting | Shell text |
|-|-|
| `a.over_ssh("web1", ["-p", "22"])` | `ssh -p 22 -- web1 '…'` |
| `a.in_shell(["sudo"])` | `sudo sh -c '…'` |
| `a.in_shell(arguments: [variable("x")])` | `sh -c '…' sh "$x"` |
| `command("su", ["app", "-c"]).arg(a.as_word())` | `su app -c '…'` |

`a.line()` returns one line, and `a.script()` returns an indented script that begins with
`#!/bin/sh`. Neither can fail. Building a value fails with a `Problem` if it has a null byte, an
invalid variable name, or a wildcard or `"$@"` where only one word can go.

## Using a command's output
```stet
link = sh.output_of(sh.command("readlink", ["current"]))
sh.command("rm", ["-r", "--"]).arg(link.plus("/cache")).line()
```

    if _output_1=$( readlink current ); then rm -r -- "$_output_1"/cache; else ( exit "$?" ); fi

An output is exactly one word, even if it's empty, and can go wherever a variable can. Each use runs
once, in a subshell, when its command is reached. If it fails, that command and its later outputs
don't happen, and the command fails with that status. So under `set -e`, it stops the shell wherever
any other failed command would. Outputs run before their own command's redirections, but share a pipe
or a group that it's in.

```stet
stop = sh.command("docker", ["stop", "--"]).arg(sh.variable("id"))
sh.for_each_line("id", sh.command("docker", ["ps", "-q"]), stop)
```

A loop runs its source to the end, and then its body once for each line that isn't empty, with the
variable set to exactly that line. It stops at the first failure of either, with that status, and
otherwise has status 0. The source gets the loop's input, and the body gets none. It all runs in a
subshell, so its variable, and any `cd` or assignment in its body, last only until it ends.

Under `set -e`, a step that fails in the body ends the loop with its status, and the loop is then a
failed command like any other. Shells ignore `set -e` inside a loop that's a condition, is negated, or
is on the left of `&&` or `||`, as they do inside any group.

Both use helper variables, named `_output_1`, `_output_2` and so on, and so may a line with a literal
that ends with a line break. They may be left in the shell, holding the output or a status.
If such a name is anywhere in what you built, even in a literal or a nested command, they're
`_output1_1`, `_output1_2` and so on instead, or else `_output2_1`, and so forth. The line's own
comments don't count.

## Comments
```stet
remove = sh.command("rm", ["-r", "cache"]).comment("rebuilt at start")
clear = sh.if_then(sh.command("test", ["-d", "cache"]), remove).comment("CHG-1042")
Console.print(clear.line())
Console.print(clear.script())
```

    if test -d cache; then rm -r cache; fi # CHG-1042; rebuilt at start
    #!/bin/sh
    # CHG-1042
    if test -d cache; then
      # rebuilt at start
      rm -r cache
    fi

A comment can go on a command or on anything combined from commands, and stays with that step. A
`Command` that has one is still a `Command`. A script has each comment on a line above its step, which
begins where its first output is taken. A line has them all at its end, in the order that their steps
are written, with a group's before those in it. A nested command takes its own with it.

The text isn't quoted or wrapped, and an empty one is the same as none. Line breaks and other control
characters are shown as escapes, such as `\n`, so for several lines, add several comments. In a long
line, a backquote or a `!` may be too.

## Long lines
A Linux terminal passes on only the first 4,095 bytes of a line that's pasted into dash, or into a bash
that's still busy. If bash becomes free during the paste, the line goes on from there, with its middle
missing. So a longer line, comments included, is written in braces and with a seam:

    { rm -rf -- … srv/releases/2026-0176"`           `" srv/releases/2026-0177 …; }

The seam expands to nothing, and its second backquote is the line's 4,096th byte. Any later ones are
written as escapes. So if the line loses one stretch, from that byte to any later one, the shell runs
nothing: it waits for more or reports a syntax error. Press Ctrl-C before you type or paste anything
else, which could close the seam, and use a script file instead. A line that arrives whole runs in your
shell as a short one does, and keeps its status, its `cd`, its assignments and the shell's arguments.

Other kinds of damage aren't covered, such as changed bytes or a loss that begins anywhere else. So paste
the line by itself, with nothing before it. A nested command isn't pasted by itself, and has no seam.

## What to watch for
- A variable, a wildcard or an output expands in the shell that runs its own command, so one inside
  `over_ssh` is the server's.
- A shell can't hold a null byte, so nothing is promised for output that has one.
- A source fails only if its status says so, and a pipeline's or a sequence's is that of its last
  command. dash and bash disagree about `set -e` between the steps of a source, whether it's an output's
  or a loop's. Nothing is promised there, so join those steps with `and_then`.
- A nested command's line is fixed when you nest it, so its helpers don't avoid names that only the
  commands around it use. Don't give a helper's name to a variable that you export to it, or that you
  keep across an `eval` of it.
- bash evaluates what's assigned to a numeric variable such as `OPTIND`, so don't put output in one.
- Quoting doesn't stop a program from taking `-rf` for an option. Put `--` before such data.
- The runner of `in_shell` has to pass its arguments on unchanged, as `sudo`, `env` and `docker exec`
  do. `ssh` and `sudo -i` don't. For a program that gives its argument to a shell, use `as_word`.
  That gives a whole line, which may be in braces or end with a comment, so don't join `exec`, more
  arguments or more commands to it.
- Don't paste a line with a comment into an interactive zsh, unless its `interactive_comments` option is
  on, or into a bash that has that option off. Those read the comment as arguments and commands.
- Nor does quoting stop bash from taking a program named `%1` for a job, or from connecting to the
  network for a redirection to `/dev/tcp/HOST/PORT`. In dash, the wildcard `.*` matches `..` too.
  All three are accepted.
- Built-ins keep their own rules. A variable given by `env` may stay set after `eval`, `.` or `:`, or
  after a program of `"$@"` that turns out empty, and a failed redirection of those three may end the
  shell. They get no subshell unless you call `in_subshell`, which contains both.
- A long line may not survive being pasted. See Long lines, above, for what happens then.
- Save a script and run it as a file. Don't paste it or feed it to a shell's input, where one of its
  commands can read the rest: fed to bash, `cat` and then `echo second` prints `echo second`, and never
  runs it.
- A script isn't wrapped in braces, so it's read a command at a time, and differs from its line in two
  ways. An `alias` takes effect only in the script, and after an assignment to a read-only variable,
  bash gives up the line but goes on with the script.
- Build a long script from left to right. Adding to the front takes quadratic time: 1 to 3 seconds
  for 20,000 commands.

## What's proved
These rules are about how a POSIX shell reads the text. What it does when it runs that text is only
tested, and REVIEWS.md lists the cases that are known to go wrong.

- **The text holds just what you built.** `line()` and `script()` have the same commands, with exactly
  the words, assignments and redirections that you gave. Only outputs and loops add commands of their
  own, though a long line may begin with `: padding`. If a line is wrapped in `eval`, this is proved of
  the text that `eval` gets.
- **A line's `eval` adds no place for `set -e` to stop.** If what you built can end with a failure that
  `set -e` ignores, the `eval` ends by saving that status, and a step that's ignored too passes it on.
- **Output only goes into a helper variable, and every variable is written between double quotes.** That
  a helper's name differs from all of yours is only tested.
- **A command's outputs come first, once each and in order.** They're the condition of an `if`, and the
  command and its redirections are its body. A loop is always the same text around your source and your
  body, which meaning.stet shows.
- **Outputs and loops don't hide a failure from `set -e`,** apart from one inside a source. That they
  never stop a shell that should go on isn't proved.
- **Each literal arrives as one unchanged word,** however it's quoted or escaped. Only the parts that
  you marked can expand, and a program's name is never taken for a keyword or an assignment.
- **That holds through any number of layers.** `as_word`, `in_shell` and `over_ssh` each pass on
  a line that holds just the inner command, as one literal word. If its own line fits in 4,095 bytes,
  it's exactly that line.
- **Pipes, conditions and redirections apply to just the commands that you applied them to.** A group's
  redirections cover the outputs in it too.
- **A comment never runs, and never hides a step,** whatever its text, in a shell that takes `#` for a
  comment. Its place, its text and its order are only tested. So is that it changes nothing else in the
  line, such as a helper's name.
- **A call is refused exactly when** it's given a null byte, an invalid variable name, or a wildcard or
  `"$@"` where only one word can go. A descriptor outside 0 to 9, or a negative `positional`, is a
  mistake in your program, and panics.
- **A line has no control character,** line break, Unicode line separator or direction mark. A script
  has none but line breaks.
- **A line that loses one stretch, from its 4,096th byte to any later one, runs nothing.** What's left
  has something that isn't closed. That bash's history can't close it is only tested.
- **Harmless words are left unquoted.** That's proved for the line of one call of `command` whose words
  are all harmless, as NOTES.md defines that, if it fits in 4,095 bytes or is nested. Anywhere else,
  it's only tested.

Each call's claims are at the top of its body, and proved.stet joins them from end to end.

## Where the proofs stop
- "A shell" is a model, written by hand from POSIX, of how one reads a word (shell_model.stet), splits
  text into tokens (token_model.stet) and groups them (grammar_model.stet). terminal_model.stet lists
  the control characters and says what's left of a cut line, set_e_model.stet says where `set -e` is
  ignored, and meaning.stet says what each value stands for.
- The model leaves out aliases, locales, what a variable or a wildcard expands to, and options such as
  `pipefail` and `set -a`.
- It assumes that `printf` and `eval` are the standard ones, that braces only group, and that a run of
  one operator means the same however it's grouped. It also assumes that a second subshell around a
  redirected one changes nothing, and that a shell runs none of a line until its compound commands and
  backquotes are closed.
- Real shells have bugs of their own. The model rejects some forms that dash or bash gets wrong, so those
  are never written. It doesn't reject `( ! { a; b; } )`, which bash gets wrong under `set -e`, and there
  may be others.
- Layers are proved as far as the arguments of `ssh` or the runner. That those hand the line unchanged
  to a POSIX shell is assumed.
- The claims are about calls that return. Rendering is recursive, and isn't proved never to panic. Its
  depth, its counters, that every helper has a name and a few other limits are checked at run time. So
  are that a long line has a place for its seam, and that each later backquote is where it can be escaped.
  100,000 nested groups were rendered and 300,000 panicked, but bash already refuses 10,000.
- For an `Argument` or a `Runnable` of your own, nothing is proved about its `to_word` or `to_script`.

## What's only tested
The scripts in test/ run the output in `sh`, and in dash and bash if they're installed. They use a
stand-in for `ssh`. They test:
- That real shells agree with the model on what this package writes, through as many as 100 layers.
  Generated scripts, some with redirections that fail, are compared with a rendering that makes a
  function of each part.
- What variables and wildcards expand to, and that a line can be pasted into an interactive bash.
- That output arrives unchanged, as a word or as lines, and that nothing runs after its source fails.
  They also test the order and the input of outputs, a loop's status and scope, and that helpers leave
  your variables alone. The generated scripts have outputs and loops too.
- That a loop does the same as a plain `for` under `pipefail`, with SIGPIPE ignored or trapped, and with
  the shell's input closed, even if it ends early.
- Where real shells stop under `set -e`. Generated scripts with outputs and loops have to do the same
  as twins that have ordinary commands in their place, with `-e` and without it. Lines that are long or
  in `eval` have to do the same as their scripts.
- That real shells run nothing when a line is cut inside any kind of token, or goes on from a later
  byte, and that a whole one keeps its status, its `cd`, its assignments and the shell's arguments. The
  tests cut the line themselves, and use no terminal.
- That each comment of a generated script is above its step and in order, that its line is otherwise
  that of a twin with no comments, and that real shells do the same with both. A comment that's pasted
  into bash reaches its history unchanged.

The .tests files have examples of:
- The model telling right text from wrong.
- Which `Problem` a refusal gives, and which names the helpers get.
- How the text looks: which quotes are used, that no needless braces are added, a script's layout, and
  that harmless words stay unquoted in paths, values, combined commands and scripts.
- A line of exactly 4,095 bytes staying as it is, with or without an `eval` or a comment, and where a
  longer one has its seam.
- How a comment's text is shown, and its control characters escaped.
- Which layers are quoted and which are escaped, and how fast a line grows with its depth.
