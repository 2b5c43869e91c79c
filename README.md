# sh

A Stet package that renders commands, pipelines and redirections as safely quoted POSIX shell text,
for a person to paste or to pass through `ssh` and further shells. It runs nothing.

Add it to a program with `stet add DIR scope/sh`, where DIR is this folder.

```stet
import scope/sh { Runnable }  // Runnable has the methods that combine and render commands.

fn main() {
  logs = sh.literal("/srv/my app/").plus(sh.any_text()).plus(".log")
  count = sh.command("grep", ["-e", "$5 off"]).arg(logs).pipe(sh.command("wc", ["-l"]))
  Console.print(count.line())
  Console.print(count.over_ssh("web1").line())
}
```

    grep -e '$5 off' '/srv/my app/'*.log | wc -l
    ssh -- web1 'grep -e '\''$5 off'\'' '\''/srv/my app/'\''*.log | wc -l'

demo/main.stet is a longer example, which also prints a script.

## The calls
Wherever a word is expected, you can pass a `Word` or text. Text is always literal.

| Words | Shell text |
|-|-|
| `literal("a b")` | `'a b'` |
| `variable("HOME")`, `positional(1)`, `all_arguments()` | `"$HOME"`, `"$1"`, `"$@"` |
| `any_text()`, `any_char()` | `*`, `?` |
| `word.plus(more)` | The two, joined into one word |

| Commands | Shell text |
|-|-|
| `command("ls", ["-l"]).arg(word).args(words)` | `ls -l …` |
| `command("make").env("CC", "gcc")`, `assign("n", "1")` | `CC=gcc make`, `n=1` |
| `a.pipe(b)`, `a.and_then(b)`, `a.or_else(b)`, `a.negated()` | `a \| b`, `a && b`, `a \|\| b`, `! a` |
| `a.then(b)`, `sequence([a, b])` | `a; b` |
| `if_then(a, b)`, `if_else(a, b, c)` | `if a; then b; fi`, `if a; then b; else c; fi` |
| `a.in_subshell()` | `( a )` |
| `a.redirect([output_to("log"), errors_to_output()])` | `a >log 2>&1` |

Each call applies to all that it's given, so `a.and_then(b).pipe(c)` is `{ a && b; } | c`. The other
redirections are `input_from`, `append_to`, `errors_to`, `output_to_errors` and `duplicate(3, 1)`.
`.on(2)` moves one to another descriptor.

| Nesting | Shell text |
|-|-|
| `a.over_ssh("web1", ["-p", "22"])` | `ssh -p 22 -- web1 '…'` |
| `a.in_shell(["sudo"])` | `sudo sh -c '…'` |
| `a.in_shell(arguments: [variable("x")])` | `sh -c '…' sh "$x"` |
| `command("su", ["app", "-c"]).arg(a.as_word())` | `su app -c '…'` |

`a.line()` returns one line, and `a.script()` returns an indented script that begins with
`#!/bin/sh`. Neither can fail. Building a value fails with a `Problem` if it has a null byte, an
invalid variable name, or a wildcard or `"$@"` where only one word can go.

## What to watch for
- A variable or a wildcard expands in the shell that runs its own command, so one inside `over_ssh`
  is the server's.
- Quoting doesn't stop a program from taking `-rf` for an option. Put `--` before such data.
- The runner of `in_shell` has to pass its arguments on unchanged, as `sudo`, `env` and `docker exec`
  do. `ssh` and `sudo -i` don't. For a program that gives its argument to a shell, use `as_word`.

## What's proved
The proofs are against shell_model.stet, a model of how a POSIX shell reads one word.
- The text that's written for a word is read as one word, with exactly its literal bytes, variables
  and wildcards. No literal byte is changed or can expand, however it's quoted or escaped.
- `literal` refuses exactly the texts that have a null byte, and `plus` loses and adds nothing.
- A command that's nested with `as_word` is read by the outer shell as exactly its line. That holds
  for any command, so it holds again at each layer.
- The function that picks quotes adds none to an argument of ASCII letters, digits and `_-./`.

## What's only tested
The scripts in test/ run the output in `sh`, and in dash and bash if they're installed. They use a
stand-in for `ssh`. These are only tested:
- That real shells agree with the model, through as many as 100 layers.
- Putting words together into commands, assignments and redirections, and that a program's name isn't
  taken for a keyword or an assignment.
- Grouping, and that a script does the same as its line. Random scripts are compared with a rendering
  that has braces around everything.
- That a line has no control characters, and can be pasted into an interactive bash.
