test "only the parts that are marked can expand" {
  word = variable("HOME").plus("/my $logs*/").plus(any_text()).plus(".").plus(any_char())
  expect word.spell(:argument) == `"$HOME"'/my $logs*/'*.?`
}

test "text after a variable doesn't become part of its name" {
  expect variable("a").plus("b").spell(:argument) == `"$a"b`
  expect positional(1).plus("0").spell(:argument) == `"$1"0`
  expect positional(10).spell(:argument) == `"${10}"`
  expect all_arguments().spell(:argument) == `"$@"`
}

test "a keyword or an assignment can't be put together from parts" {
  expect literal("i").plus("").plus("f").spell(:program) == "'if'"
  expect literal("A=").plus(variable("b")).spell(:program) == `'A='"$b"`
}

test "a null byte is refused" {
  expect literal("a\0b") fails :null_byte
  expect any_text().plus("\0") fails :null_byte
}

test "a variable's name can't carry code" {
  name = each("", "1a", "a b", "a\"", "a}", "a:-b", "(id)", "*", "é", "a\0", "a\n")
  expect variable(name) fails :invalid_variable_name
}

test "a problem's message names its cause" {
  expect "{Problem.null_byte}".contains("null byte")
  expect "{Problem.invalid_variable_name}".contains("variable's name")
  expect "{Problem.needs_one_word}".contains("one word")
}

test "a command's words are quoted one by one" {
  expect command("ls").line() == "ls"
  expect command("grep", ["-e", "a b", "", "if"]).line() == "grep -e 'a b' '' if"
  expect command("my tool").arg("it's").arg(variable("f")).line() == `'my tool' "it's" "$f"`
  expect command(variable("EDITOR")).args([positional(1), any_text()]).line() == `"$EDITOR" "$1" *`
  expect command("A=1", ["B=2"]).line() == "'A=1' B=2"
}

test "a null byte is refused in a command" {
  expect command("l\0s") fails :null_byte
  expect command("ls", ["a", "\0"]) fails :null_byte
  expect command("ls").arg("\0") fails :null_byte
  expect command("ls").args("a \0".split(' ').list()) fails :null_byte
}

test "control characters are escaped" {
  expect command("cut", ["-d", "\t"]).line() == `cut -d "$(printf %b '\t')"`
  expect command("log", ["one\ntwo"]).line() == `log "$(printf %b 'one\ntwo')"`
  expect command("log", ["one\n"]).line() == `eval "$(printf %b 'log \0047one\n\0047')"`
}

test "a line's eval hands on its status only if set -e might ignore it" {
  (a, log) = (command("a"), command("log", ["one\n"]))
  expect a.or_else(log).line() == `eval "$(printf %b 'a || log \0047one\n\0047')"`
  expect a.and_then(log).line()
    == `eval "$(printf %b 'a && log \0047one\n\0047; _output_1=\0042$?\0042')"; `
      + `test "$?" = 0 && ( exit "$_output_1" ) && true`
  expect assign("_output_1", "\n").negated().line().ends_with(`( exit "$_output1_1" ) && true`)
}

test "a line is safe to paste" (before: LiteralText, after: LiteralText) {
  hidden = each("", "\n", "\r", "\u{15}", "\u{1b}", "\u{7f}", "\u{9b}", "\u{2028}", "\u{202e}")
  line = command(before + hidden, [hidden + after, before + hidden + after]).line()
  expect not line.chars.any(char => char.is_unsafe_to_print())
  expect hidden.is_empty() or not line.contains(hidden)
}

test "characters next to the control characters are left as they are" {
  visible = each("~", "\u{a0}", "\u{61b}", "\u{200d}", "\u{2027}", "\u{202f}", "\u{206a}", "😀")
  expect command("log", [visible]).line() == "log '{visible}'"
}

// What follows a word that ends `at` bytes into a long line, if it's the last to end before the
// cut.
fn seam_at(at: Size) -> Text { "\"`{" ".repeat(4093 - at)}`\"" }

test "a line gets braces and a seam once it passes 4,095 bytes" {
  out = [output_to("out")]
  (text, quote) = each(("a".repeat(4085), ""), ("é".repeat(2041) + "a", "'"))
  fitting = command("echo", [text]).redirect(out).line()
  expect fitting.size == 4095 and fitting == "echo {quote}{text}{quote} >out"
  expect command("echo", ["{text}a"]).redirect(out).line()
    == if quote.is_empty() {
      "\{ echo {text}\"` `\"a >out; }"
    } else {
      "\{ echo '{text}a'\"``\"'' >out; }"
    }
}

test "a line's size includes its eval" {
  fits = "a".repeat(4057)
  line = `eval "$(printf %b 'log \0047` + fits + `\n\0047')"`
  expect line.size == 4095 and command("log", ["{fits}\n"]).line() == line
  longer = line.replace(fits + `\n`, fits + `a\n` + "'`   `'")
  expect command("log", ["{fits}a\n"]).line() == "\{ {longer}; }"
}

test "a long command's words stay unquoted, and its script has no braces" {
  paths = List.filled_by(200, number => "srv/releases/2026-{number.zero_pad(4)}")
  remove = command("rm", ["-rfv", "--"]).args(paths)
  before = "\{ rm -rfv -- {paths[..177].join(" ")}"
  expect remove.line() == "{before}{seam_at(before.size)} {paths[177..].join(" ")}; }"

  rows = paths.chunks(3).map(row => row.join(" "))
  expect remove.script() == "#!/bin/sh\nrm -rfv -- {rows.join(" \\\n  ")}\n"
}

test "the seam goes inside a long word, but never inside a character or an escape" {
  (text, around) = each(("it's", "it's`  `it's"), ("😀", "😀'\"``\"'😀"), ("\r", "5'`  `'\\"))
  expect command("echo", [text.repeat(2000)]).line().contains(around)
}

test "the seam is never in a program's name, so aliases still apply" {
  steps = sequence(List.filled(1000, command("sync")))
  expect steps.line() == "\{ : padding{seam_at(11)}; {"sync; ".repeat(1000)}}"
}

test "after the seam, a backquote is escaped, and so is a ! that bash could expand" {
  step = command("a", ["`", "x".repeat(4095), "`a` !x", "!= ! ", "!"]).comment("`!x ! y")
  (before, after) = step.line().cut_text("`\"x")
  expect before.starts_with("\{ a \"$(printf %b '`')\" x")
  expect after?.trim_start_chars("x")
    == ` "$(printf %b '\0140a\0140 \0041x')" '!= ! ' "$(printf %b '\0041')"; } # \0140\0041x ! y`
}

test "a long line's eval doesn't escape its literals twice" {
  line = command("a", ["x".repeat(4095), "`!\n"]).arg("`!").line()
  expect line.ends_with(`x \0047\0140\0041\n\0047 \0047\0140\0041\0047')"; }`)
}

test "a long nested command has braces, but no seam of its own" {
  word = "a".repeat(4095)
  long = command("echo", [word])
  expect long.in_shell().line() == "\{ sh -c '\{ echo {word[..4076]}'\"``\"'{word[4076..]}; }'; }"
  expect long.in_shell().script() == "#!/bin/sh\nsh -c \\\n  '\{ echo {word}; }'\n"
}

fn abc() -> (Command, Command, Command) { (command("a"), command("b"), command("c")) }

test "there are no braces where precedence already gives the meaning" {
  (a, b, c) = abc()
  expect a.pipe(b).pipe(c).line() == "a | b | c"
  expect a.pipe(b.pipe(c)).line() == "a | b | c"
  expect a.pipe(b).negated().and_then(c.negated()).line() == "! a | b && ! c"
  expect a.or_else(b).and_then(c).line() == "a || b && c"
  expect a.and_then(b.and_then(c)).line() == "a && b && c"
  expect a.then(b.or_else(c).then(a)).line() == "a; b || c; a"
  expect if_then(a, b).pipe(c).line() == "if a; then b; fi | c"
  expect a.then(b).in_subshell().in_subshell().pipe(c).line() == "( ( a; b ) ) | c"
}

test "braces are added where precedence demands them" {
  (a, b, c) = abc()
  expect a.and_then(b).pipe(c).line() == `{ a && b; } | c`
  expect a.pipe(b.negated()).line() == `a | { ! b; }`
  expect a.negated().pipe(b).line() == `{ ! a; } | b`
  expect a.or_else(b.and_then(c)).line() == `a || { b && c; }`
  expect a.and_then(b.or_else(c).and_then(a)).line() == `a && { b || c && a; }`
  expect a.then(b).and_then(c).line() == `{ a; b; } && c`
  expect a.or_else(b).negated().line() == `! { a || b; }`
  expect a.negated().negated().line() == `! { ! a; }`
}

test "a condition in the last branch becomes an elif" {
  (a, b, c) = abc()
  expect if_else(a.then(b), b, c).line() == "if a; b; then b; else c; fi"
  expect if_else(a, b, if_else(b, c, a)).line() == "if a; then b; elif b; then c; else a; fi"
  expect if_else(a, if_then(b, c), a).line() == "if a; then if b; then c; fi; else a; fi"
}

test "redirections are written in the order given" {
  (a, _, _) = abc()
  expect a.redirect([]).line() == "a"
  expect a.redirect([output_to("my log"), errors_to_output()]).line() == "a >'my log' 2>&1"
  expect a.redirect([input_from(variable("f")), errors_to("&1")]).line() == `a <"$f" 2>'&1'`
  expect a.redirect([append_to("x"), append_to("y").on(2)]).line() == "a >>x 2>>y"
  expect a.redirect([input_from("x").on(3), duplicate(0, 3)]).line() == "a 3<x <&3"
  expect a.arg("2").redirect([output_to_errors()]).line() == "a 2 >&2"
}

test "a descriptor is written unless it's the operator's own" {
  (a, _, _) = abc()
  moved = [input_from("f").on(1), output_to("g").on(0), duplicate(3, 1)]
  expect a.arg(positional(0)).redirect(moved).line() == `a "$0" 1<f 0>g 3>&1`
}

test "a redirection covers all that it's applied to" {
  (a, b, _) = abc()
  log = [output_to("log")]
  expect a.and_then(b).redirect(log).line() == `{ a && b; } >log`
  expect a.pipe(b).redirect(log).line() == `{ a | b; } >log`
  expect a.redirect([errors_to_output()]).pipe(b.redirect(log)).line() == "a 2>&1 | b >log"
  expect if_then(a, b).redirect(log).line() == "if a; then b; fi >log"
  expect a.redirect([output_to("dump")]).redirect(log).line() == `{ a >dump; } >log`
  expect assign("n", "1").redirect(log).line() == `{ n=1; } >log`
  expect a.in_subshell().redirect([output_to("dump")]).redirect(log).line()
    == "( ( a ) >dump ) >log"
}

test "a redirected compound command is grouped before it's negated" {
  (a, b, _) = abc()
  log = [output_to("log")]
  expect a.pipe(b).redirect(log).negated().line() == `! { { a | b; } >log; }`
  expect a.in_subshell().redirect(log).negated().line() == `! { ( a ) >log; }`
  expect if_then(a, b).redirect(log).negated().line() == `! { if a; then b; fi >log; }`
  expect a.redirect(log).negated().line() == "! a >log"
  expect a.in_subshell().redirect(log).pipe(b).negated().line() == "! ( a ) >log | b"
}

test "variables are set for a command, or for the shell" {
  expect command("make").env("CC", "gcc -O2").env("A", "").line() == "CC='gcc -O2' A='' make"
  expect assign("p", variable("PATH").plus(":~/bin")).line() == `p="$PATH"':~/bin'`
  expect assign("a b", "c") fails :invalid_variable_name
  expect command("make").env("1", "c") fails :invalid_variable_name
}

test "a path or a value has to be one word, with no null byte" {
  several = literal("a").plus(each(any_text(), any_char(), all_arguments()))
  expect input_from(several) fails :needs_one_word
  expect output_to(several) fails :needs_one_word
  expect append_to(several) fails :needs_one_word
  expect errors_to(several) fails :needs_one_word
  expect assign("a", several) fails :needs_one_word
  expect command("make").env("a", several) fails :needs_one_word
  expect input_from("\0") fails :null_byte
  expect output_to("\0") fails :null_byte
  expect append_to("\0") fails :null_byte
  expect errors_to("\0") fails :null_byte
  expect assign("a", "\0") fails :null_byte
  expect command("make").env("a", "\0") fails :null_byte
}

test "a nested command is requoted at every layer" {
  remove = command("rm", ["my file"])
  expect command("uptime").over_ssh("web1").line() == "ssh -- web1 uptime"
  expect remove.in_shell().line() == `sh -c "rm 'my file'"`
  expect command("su", ["app", "-c"]).arg(remove.as_word()).line() == `su app -c "rm 'my file'"`
  expect remove.in_shell(["sudo"]).over_ssh("web1", ["-p", "22"]).line()
    == `ssh -p 22 -- web1 'sudo sh -c "rm '\''my file'\''"'`
}

test "README.md's first example prints what it shows" {
  logs = literal("/srv/my app/").plus(any_text()).plus(".log")
  count = command("grep", ["-e", "5 off"]).arg(logs).pipe(command("wc", ["-l"]))
  as_app = count.in_shell(["sudo", "-u", "app"])
  expect count.line() == `grep -e '5 off' '/srv/my app/'*.log | wc -l`
  expect as_app.line() == `sudo -u app sh -c "grep -e '5 off' '/srv/my app/'*.log | wc -l"`
  expect as_app.over_ssh("web1").line()
    == `ssh -- web1 'sudo -u app sh -c "grep -e '\''5 off'\'' '\''/srv/my app/'\''*.log | wc -l"'`
}

test "only the innermost shell expands a nested command" {
  list = command("ls").arg(positional(1).plus(any_text()))
  expect list.in_shell(arguments: [variable("dir")]).line() == `sh -c 'ls "$1"*' sh "$dir"`
}

test "a destination can't be an option, or spill into the remote line" {
  (a, _, _) = abc()
  expect a.over_ssh("-oProxyCommand=id").line() == "ssh -- -oProxyCommand=id a"
  expect a.over_ssh(all_arguments()) fails :needs_one_word
  expect a.over_ssh("web\0") fails :null_byte
  expect a.over_ssh("web1", ["\0"]) fails :null_byte
  expect a.in_shell(["\0"]) fails :null_byte
}

fn nested(layers: Size) -> Script {
  var script = command("rm", ["my file"]).to_script()
  for _ in 0..layers { script = script.in_shell() }
  script
}

test "the three innermost layers are quoted, and any further ones are escaped" {
  layers = each(0..=6)
  expect nested(layers).line().count("printf") == max(layers - 3, 0)
}

test "layers that are side by side count as the deepest of them" {
  (left, right) = (each(0..=3), each(0..=3))
  needs_escapes = max(left, right) == 3
  expect nested(left).then(nested(right)).in_shell().line().contains("printf") == needs_escapes

  joined = nested(left).as_word().plus("; ").plus(nested(right).as_word())
  expect command("eval").arg(joined).line().contains("printf") == needs_escapes
}

test "a nested command is on one line even in a script" {
  (a, b, _) = abc()
  expect if_then(a, b).in_shell().script() == "#!/bin/sh\nsh -c 'if a; then b; fi'\n"
}

test "twice the layers make a line at most four times as long" {
  (a, _, _) = abc()
  way = each(0..4)
  var script = command("echo", [`it's "$5" \`]).to_script()
  var sizes = List<Int>()
  for _ in 0..=100 {
    sizes.push(script.line().size)
    word = literal("x").plus(script.as_word())
    script = match way {
      0 => script.over_ssh("host")
      1 => a.arg(word).then(a)
      2 => a.env("v", word).to_script()
      else => a.redirect([output_to(word)])
    }
  }

  expect sizes[20] <= 4 * sizes[10]
  expect sizes[100] <= 4 * sizes[50]
}

test "a sequence can be made from a list of any length" {
  (a, b, c) = abc()
  expect sequence([a, b, c]).line() == "a; b; c"
  expect sequence([a]).pipe(b).line() == "a | b"
  expect if_then(a, sequence(List<Script>())).line() == "if a; then true; fi"
}

test "a script has a line for each step, and indents its blocks" {
  (a, b, c) = abc()
  script = sequence([a.pipe(b), a.or_else(b.then(c)), if_else(a, b.then(c), if_else(b, c, a))])
  expect script.script()
    == `
      #!/bin/sh
      a | b
      a || { b; c; }
      if a; then
        b
        c
      elif b; then
        c
      else
        a
      fi
      `
      + "\n"
}

test "a script breaks what's too long for one line" {
  (a, b, _) = abc()
  name = "a_name_that_takes_up_about_half_of_a_line"
  long = command(name)
  script = sequence([
    long.pipe(long).and_then(a.pipe(b)).or_else(long.then(long)),
    if_then(long.and_then(long), a.args([name, name, "x"])),
    long.then(long).in_subshell().redirect([output_to("log")]),
  ])

  expect script.script()
    == `
      #!/bin/sh
      a_name_that_takes_up_about_half_of_a_line |
        a_name_that_takes_up_about_half_of_a_line &&
        a | b || {
          a_name_that_takes_up_about_half_of_a_line
          a_name_that_takes_up_about_half_of_a_line
        }
      if
        a_name_that_takes_up_about_half_of_a_line &&
          a_name_that_takes_up_about_half_of_a_line
      then
        a a_name_that_takes_up_about_half_of_a_line \
          a_name_that_takes_up_about_half_of_a_line x
      fi
      (
        a_name_that_takes_up_about_half_of_a_line
        a_name_that_takes_up_about_half_of_a_line
      ) >log
      `
      + "\n"
}

test "a script's line is broken once it passes 80 bytes, but never inside a word" {
  (a, b, _) = abc()
  word = "x".repeat(76)
  expect a.args([word, "y"]).script() == "#!/bin/sh\na {word} y\n"
  expect a.args([word, "yz"]).script() == "#!/bin/sh\na {word} \\\n  yz\n"
  expect command(word).pipe(b).script() == "#!/bin/sh\n{word} | b\n"
  expect command(word).or_else(b).script() == "#!/bin/sh\n{word} ||\n  b\n"
  expect command("{word} {word}").script() == "#!/bin/sh\n'{word} {word}'\n"
}

test "a script's line is also broken among assignments and redirections" {
  (a, b, _) = abc()
  word = "x".repeat(77)
  expect a.env("A", word).env("B", "1").script() == "#!/bin/sh\nA={word} \\\n  B=1 a\n"
  expect a.env("A", word).script() == "#!/bin/sh\nA={word} \\\n  a\n"
  expect b.redirect([output_to(word), errors_to_output()]).script()
    == "#!/bin/sh\nb >{word} \\\n  2>&1\n"
}

type WordSize = Int where 1 <= it <= 40

test "a script of short words has no long line" (
  values: List<WordSize>,
  program: WordSize,
  arguments: List<WordSize>,
  paths: List<WordSize>,
) {
  var simple = command("p".repeat(program), arguments.map(size => "a".repeat(size)))
  for size in values { simple = simple.env("V", "v".repeat(size)) }
  redirections = paths.map(size => output_to("f".repeat(size)))
  step = simple.redirect(redirections)
  groups = [
    step.pipe(step),
    step.or_else(step.then(step)),
    step.in_subshell(),
    step.negated(),
    if_else(step, step, if_then(step, step)),
  ]
  script = sequence(groups.map(group => group.redirect(redirections))).script()

  // The keywords and operators around what fits aren't measured.
  for line in script.lines() { expect line.size <= 80 + "elif ; then".size }
}

test "a script keeps a literal's line breaks, and doesn't indent after them" {
  script = if_then(command("true"), command("log", ["one\ntwo", "\r"])).script()
  expect script == "#!/bin/sh\nif true; then\n  log 'one\ntwo' \"$(printf %b '\\0015')\"\nfi\n"
}

// The line of a command that uses outputs.
fn guarded(captures: Str, user: Str) -> Text {
  "if {captures}; then {user}; else ( exit \"$?\" ); fi"
}

test "an output is taken into a helper variable before its command" {
  (a, b, _) = abc()
  link = output_of(command("readlink", ["my link"]))
  expect a.arg(link.plus("/cache")).line()
    == `if _output_1=$( readlink 'my link' ); then a "$_output_1"/cache; else ( exit "$?" ); fi`
  expect assign("n", output_of(b)).line() == guarded("_output_1=$( b )", `n="$_output_1"`)
  expect a.over_ssh(output_of(b)).line() == guarded("_output_1=$( b )", `ssh -- "$_output_1" a`)
  expect a.arg(output_of(b.in_subshell())).line()
    == guarded("_output_1=$( ( b ) )", `a "$_output_1"`)
}

test "outputs are taken in the order that they're written, before any of the redirections" {
  (a, b, c) = abc()
  (d, e) = (output_of(command("d")), output_of(command("e")))
  simple = command(output_of(b)).arg(output_of(c).plus(output_of(c))).env("V", output_of(a))
  expect simple.redirect([output_to(d)]).redirect([input_from(e)]).line() == guarded(
    `_output_1=$( a ) && _output_2=$( b ) && _output_3=$( c ) && _output_4=$( c ) && `
      + `_output_5=$( d ) && _output_6=$( e )`,
    `{ V="$_output_1" "$_output_2" "$_output_3""$_output_4" >"$_output_5"; } <"$_output_6"`,
  )
  expect a.in_subshell().redirect([output_to(d)]).redirect([input_from(e)]).line()
    == guarded("_output_1=$( d ) && _output_2=$( e )", `( ( a ) >"$_output_1" ) <"$_output_2"`)
}

test "a command stays together with its outputs" {
  (a, b, c) = abc()
  user = a.arg(output_of(b))
  text = guarded("_output_1=$( b )", `a "$_output_1"`)
  expect c.and_then(user).or_else(c).line() == "c && {text} || c"
  expect c.or_else(user).line() == "c || {text}"
  expect c.pipe(user).line() == "c | {text}"
  expect user.negated().line() == "! {text}"
  expect user.and_then(c).redirect([output_to("log")]).line() == "\{ {text} && c; } >log"
}

test "using output isn't a layer of nesting" {
  (a, _, _) = abc()
  var script = command("rm", ["my file"]).to_script()
  for _ in 0..10 { script = a.arg(output_of(script).plus("/x")).to_script() }
  expect script.line()
    == `if _output_1=$( `.repeat(10)
      + "rm 'my file'"
      + ` ); then a "$_output_1"/x; else ( exit "$?" ); fi`.repeat(10)

  layers = each(0..=5)
  expect a.arg(output_of(nested(layers))).in_shell().line().count("printf") == max(layers - 2, 0)
}

test "a script breaks an output that's too long for one line" {
  (a, _, _) = abc()
  long = command("a_name_that_takes_up_about_half_of_a_line")
  expect a.args([output_of(a), output_of(long.then(long))]).script()
    == `
      #!/bin/sh
      if
        _output_1=$( a ) &&
          _output_2=$(
            a_name_that_takes_up_about_half_of_a_line
            a_name_that_takes_up_about_half_of_a_line
          )
      then
        a "$_output_1" "$_output_2"
      else
        ( exit "$?" )
      fi
      `
      + "\n"
}

test unused_stem {
  "a _1 build_output_dir _output1" => "_output_"
  `"$_output_12"`                  => "_output1_"
  "_output1_1"                     => "_output_"
  "_output_output_1 _output1_1"    => "_output2_"
  "_output_1_output2_1_output1_3"  => "_output3_"
}

test "no helper's name is in the text that its stem was chosen for" (picks: List<u8>) {
  pieces = ["_output", "_output_1", "_output1_", "_", "1", "2", "_out", "put", " "]
  text = picks.map(pick => pieces[pick % pieces.size]).join("")
  digit = each(1..=9)
  expect not text.contains("{unused_stem(text)}{digit}")
}

test "helpers avoid a variable's name, wherever it's given" {
  (a, b, _) = abc()
  name = "_output_1"
  deep = a.arg(variable(name)).in_shell().in_shell().in_shell().in_shell().in_shell()
  other = each(
    assign(name, "1"),
    a.env(name, "1").to_script(),
    a.arg(variable(name)).to_script(),
    a.redirect([output_to(variable(name))]),
    command("read", ["-r", name]).to_script(),
    a.arg("\t{name}").to_script(),
    deep,
  )
  expect other.then(a.arg(output_of(b))).line()
    == other.line() + "; " + guarded("_output1_1=$( b )", `a "$_output1_1"`)
  expect a.arg(output_of(other)).line()
    == guarded("_output1_1=$( {other.line()} )", `a "$_output1_1"`)
}

test "helpers are named wherever their command is" {
  (a, b, _) = abc()
  user = a.arg(output_of(b))
  script = each(
    user.pipe(a),
    a.or_else(user),
    user.in_subshell().and_then(a),
    a.then(user).negated().redirect([output_to("log")]),
    if_then(user, a),
    if_then(a, user),
    if_else(a, a, user),
  )
  expect script.line().contains(user.line())
}

test "a loop is one command" {
  (a, b, c) = abc()
  each_line = for_each_line("x", a, b.arg(variable("x")))
  text = `( _output_1=$( a ) && exec </dev/null && `
    + `{ trap '' PIPE; printf '%s\n' "$_output_1" 2>/dev/null || true; } | `
    + `while test "$?" = 0 && IFS='' LC_ALL=C read -r _output_1; do `
    + `if test -n "$_output_1"; then x="$_output_1"; b "$x"; fi </dev/null; done )`
  expect each_line.line() == text
  expect each_line.redirect([input_from("f")]).pipe(c).line() == "{text} <f | c"
  expect for_each_line("_output_1", a, b).line().contains(` _output_1="$_output1_1"; `)
}

test "a loop's variable is checked as other names are" {
  (a, b, _) = abc()
  name = each("", "1a", "a b", "a;b", "é", "a\0")
  expect for_each_line(name, a, b) fails :invalid_variable_name
}

test "a script indents a loop's body, however short it is" {
  (a, b, _) = abc()
  expect for_each_line("x", a, b).script()
    == `
      #!/bin/sh
      (
        _output_1=$( a ) &&
          exec </dev/null &&
          { trap '' PIPE; printf '%s\n' "$_output_1" 2>/dev/null || true; } |
            while test "$?" = 0 && IFS='' LC_ALL=C read -r _output_1; do
              if test -n "$_output_1"; then
                x="$_output_1"
                b
              fi </dev/null
            done
      )
      `
      + "\n"
}

test "a line ends with its comments, in the order of their steps" {
  restart = command("systemctl", ["restart", "app"])
  expect restart.comment("CHG-1042").line() == "systemctl restart app # CHG-1042"

  stop = command("systemctl", ["stop", "app"]).comment("stop first")
  start = command("systemctl", ["start", "app"]).comment("don't skip this")
  expect sequence([stop, command("sync"), start]).line()
    == "systemctl stop app; sync; systemctl start app # stop first; don't skip this"

  remove = command("rm", ["-r", "cache"]).comment("rebuilt at start")
  expect if_then(command("test", ["-d", "cache"]), remove).comment("clear the cache").line()
    == "if test -d cache; then rm -r cache; fi # clear the cache; rebuilt at start"

  expect command("echo", ["a", "b"]).pipe(command("wc", ["-w"]).comment("count")).line()
    == "echo a b | wc -w # count"
}

test "an empty comment is the same as none" {
  restart = command("systemctl", ["restart", "app"])
  expect restart.comment("").line() == "systemctl restart app"
  expect restart.comment("").script() == "#!/bin/sh\nsystemctl restart app\n"
  expect restart.to_script().comment("").comment("a").comment("").line()
    == "systemctl restart app # a"
}

test "a step is the same step after it's given more" {
  (a, b, _) = abc()
  log = [output_to("log")]
  expect command("echo", ["hi"]).comment("one").comment("two").redirect(log).line()
    == "echo hi >log # one; two"
  expect a.comment("one").arg("x").env("V", "1").comment("two").line() == "V=1 a x # one; two"
  expect a.then(b).comment("one").redirect(log).comment("two").line() == `{ a; b; } >log # one; two`
}

test "a group's comments come first, even if it has one step" {
  (a, b, _) = abc()
  step = a.comment("step")
  expect step.then(b).comment("one").comment("two").line() == "a; b # one; two; step"
  expect step.negated().comment("group").line() == "! a # group; step"
  expect sequence([step]).comment("one").redirect([output_to("log")]).comment("two").line()
    == "a >log # one; two; step"
}

test "a comment adds no braces, and doesn't keep an if from becoming an elif" {
  (a, b, c) = abc()
  expect a.pipe(b).comment("1").pipe(b.pipe(c).comment("2")).line() == "a | b | b | c # 1; 2"
  expect a.or_else(b).comment("1").and_then(b.and_then(c).comment("2")).line()
    == "a || b && b && c # 1; 2"
  expect a.pipe(b).comment("1").negated().line() == "! a | b # 1"
  expect if_else(a, b, if_then(b.comment("2"), c).comment("1")).line()
    == "if a; then b; elif b; then c; fi # 1; 2"
}

test "a nested command takes its comments with it" {
  check = command("uptime").comment("load").over_ssh("web1").comment("check web1")
  expect check.line() == "ssh -- web1 'uptime # load' # check web1"
  expect check.in_shell().line() == `sh -c "ssh -- web1 'uptime # load' # check web1"`
}

test "the comments of outputs and loops come in the order that they're written" {
  (a, b, _) = abc()
  link = output_of(command("readlink", ["current"]))
  expect command("cd").arg(link).comment("the live release").line()
    == `if _output_1=$( readlink current ); then cd "$_output_1"; else ( exit "$?" ); fi`
      + " # the live release"

  path = output_of(a.comment("path"))
  group = a.comment("first").then(b).comment("group").redirect([output_to(path)])
  expect group.line().ends_with("fi # group; path; first")
  expect for_each_line("x", a.comment("source"), b.comment("body")).comment("loop").line()
    == for_each_line("x", a, b).line() + " # loop; source; body"
}

test "a comment doesn't change the helpers' names, or go inside an eval" {
  (a, b, _) = abc()
  step = each(a.arg(output_of(b)), a.arg("one\n"))
  expect step.comment("_output_1").line() == "{step.line()} # _output_1"
}

test "a comment is shown as it's given, apart from control characters" {
  (a, _, _) = abc()
  text = each(" ", `it's "$5" \`, "$(id) `id` !! # ; é 😀", "x".repeat(200))
  expect a.comment(text).line() == "a # {text}"
  expect a.comment("one\nid\t\r\u{202e}").line() == `a # one\nid\t\0015\0342\0200\0256`
}

test "a null byte is refused in a comment" {
  (a, b, _) = abc()
  expect a.comment("x\0") fails :null_byte
  expect a.then(b).comment("\0") fails :null_byte
}

test "a line that its comments make too long is closed after the cut" {
  (a, _, _) = abc()
  fits = "é".repeat(2045) + "x"
  expect a.comment(fits).line() == "a # {fits}" and a.comment(fits).line().size == 4095
  expect a.comment("{fits}x").line() == "\{ : padding{seam_at(11)}; a; } # {fits}x"
  expect a.arg("b").comment(fits).line() == "\{ a b{seam_at(5)}; } # {fits}"
  expect a.comment("{fits}x").as_word().spell(:argument) == "'\{ a{" ".repeat(4092)}; } # {fits}x'"

  long = a.arg("x".repeat(4094))
  expect long.comment("why").line() == "{long.line()} # why"
}

// The script of `step`, after its first line and without its last line break.
fn body_of(step: any Runnable) -> Text {
  script = step.script()
  body = script.strip_prefix("#!/bin/sh\n")?.strip_suffix("\n") else panic("not a script: {script}")
  body
}

test "a script has each comment on a line above its step" {
  restart = command("systemctl", ["restart", "app"])
  expect body_of(restart.comment("CHG-1042")) == "# CHG-1042\nsystemctl restart app"

  stop = command("systemctl", ["stop", "app"]).comment("stop first")
  start = command("systemctl", ["start", "app"]).comment("don't skip this")
  expect body_of(sequence([stop, command("sync"), start]))
    == "# stop first\nsystemctl stop app\nsync\n# don't skip this\nsystemctl start app"

  remove = command("rm", ["-r", "cache"]).comment("rebuilt at start")
  expect body_of(if_then(command("test", ["-d", "cache"]), remove).comment("clear the cache"))
    == "# clear the cache\nif test -d cache; then\n  # rebuilt at start\n  rm -r cache\nfi"

  expect body_of(command("uptime").comment("load").over_ssh("web1").comment("check web1"))
    == "# check web1\nssh -- web1 'uptime # load'"
  expect body_of(command("echo", ["hi"]).comment("one").comment("two").redirect([output_to("log")]))
    == "# one\n# two\necho hi >log"
}

test "a script's comment is one line, whatever its text" {
  (a, _, _) = abc()
  long = "word ".repeat(50)
  expect body_of(a.comment(long)) == "# {long}\na"
  expect body_of(a.comment("one\nid")) == `# one\nid` + "\na"
}

test "a step with a comment starts a new line, unless it follows a !" {
  (a, b, c) = abc()
  expect body_of(command("echo", ["a", "b"]).pipe(command("wc", ["-w"]).comment("count")))
    == "echo a b |\n  # count\n  wc -w"
  expect body_of(if_then(a.comment("1"), b)) == "if\n  # 1\n  a\nthen\n  b\nfi"
  expect body_of(a.comment("1").in_subshell()) == "(\n  # 1\n  a\n)"
  expect body_of(a.comment("3").pipe(b).comment("2").negated().or_else(c).comment("1"))
    == "# 1\n# 2\n# 3\n! a | b || c"
  expect body_of(a.and_then(b.comment("1").negated())) == "a &&\n  # 1\n  ! b"
}

test "a group's comment goes above its braces, and its steps' go inside them" {
  (a, b, c) = abc()
  group = b.then(c).comment("group")
  expect body_of(a.or_else(group)) == "a ||\n  # group\n  \{ b; c; }"
  expect body_of(group.redirect([output_to("log")])) == "# group\n\{ b; c; } >log"
  expect body_of(group.negated()) == "# group\n! \{ b; c; }"
  expect body_of(a.or_else(b.comment("step").then(c))) == "a || \{\n  # step\n  b\n  c\n}"
}

test "a group that's merged into a longer one keeps its comment where it begins" {
  (a, b, c) = abc()
  expect body_of(a.then(b.then(c).comment("1"))) == "a\n# 1\nb\nc"
  expect body_of(a.pipe(b.pipe(c).comment("1"))) == "a |\n  # 1\n  b |\n  c"
  expect body_of(a.or_else(b.or_else(c).comment("1"))) == "a ||\n  # 1\n  b ||\n  c"
  expect body_of(if_else(a, b, if_then(b, c).comment("1")))
    == "if a; then\n  b\n# 1\nelif b; then\n  c\nfi"
}

test "a comment goes above a step's first output, and above a whole loop" {
  (a, b, _) = abc()
  link = output_of(command("readlink", ["current"]))
  expect body_of(command("cd").arg(link).comment("the live release")) == `
    # the live release
    if _output_1=$( readlink current ); then
      cd "$_output_1"
    else
      ( exit "$?" )
    fi
    `
  expect body_of(a.comment("1").redirect([output_to(link)]))
    == "# 1\n{body_of(a.redirect([output_to(link)]))}"
  expect body_of(for_each_line("x", a.comment("source"), b.comment("body")).comment("loop")) == `
    # loop
    (
      _output_1=$(
        # source
        a
      ) &&
        exec </dev/null &&
        { trap '' PIPE; printf '%s\n' "$_output_1" 2>/dev/null || true; } |
          while test "$?" = 0 && IFS='' LC_ALL=C read -r _output_1; do
            if test -n "$_output_1"; then
              x="$_output_1"
              # body
              b
            fi </dev/null
          done
    )
    `
}

test "a sequence of one step takes its path's output before that step begins" {
  path = output_of(command("mktemp").comment("source"))
  group = sequence([command("sync").comment("step")]).redirect([output_to(path)])
  expect group.line().ends_with("fi # source; step")
  expect body_of(group.comment("group")) == `
    # group
    if
      _output_1=$(
        # source
        mktemp
      )
    then
      # step
      sync >"$_output_1"
    else
      ( exit "$?" )
    fi
    `
}

test "sequences of one step keep their comments apart from that step's" {
  path = output_of(command("mktemp").comment("source"))
  inner = sequence([command("sync").comment("step")]).comment("inner")
  outer = sequence([inner]).comment("outer").redirect([output_to(path)])
  expect outer.line().ends_with("fi # outer; source; inner; step")
  expect body_of(outer) == `
    # outer
    if
      _output_1=$(
        # source
        mktemp
      )
    then
      # inner
      # step
      sync >"$_output_1"
    else
      ( exit "$?" )
    fi
    `
}

test "an if that's alone in a sequence becomes an elif, below the comments of both" {
  (a, b, c) = abc()
  last = sequence([if_then(c, command("d")).comment("inner")]).comment("outer")
  script = if_else(a, b, last)
  expect script.line() == "if a; then b; elif c; then d; fi # outer; inner"
  expect script.script() == "#!/bin/sh\nif a; then\n  b\n# outer\n# inner\nelif c; then\n  d\nfi\n"
}

test "a source's comment is repeated for each use of its output" {
  today = output_of(command("date").comment("today"))
  expect command("echo")
    .args([today, today])
    .comment("twice")
    .line()
    .ends_with("fi # twice; today; today")
}
