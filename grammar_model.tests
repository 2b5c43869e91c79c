// The proofs are only as good as the models, so these check that they notice wrong text.

spec fn named(name: [u8]) -> Tree { :simple([], [literally(name)]) }
spec fn a() -> Tree { named("a") }
spec fn b() -> Tree { named("b") }
spec fn c() -> Tree { named("c") }

spec fn into_x(tree: Tree) -> Tree { :capture(:parameter("x"), tree) }

spec fn log(descriptor: Int) -> Redirect {
  Redirect { descriptor, direction: :write, target: literally("log") }
}

spec fn errors() -> Redirect {
  Redirect { descriptor: 2, direction: :duplicate, target: literally("1") }
}

test "the model gives each joint its precedence" {
  claim parse("a && b | c") == Tree.joined(:and_then, [a(), :joined(:pipe, [b(), c()])])
  claim parse(`{ a && b; } | c`) == Tree.joined(:pipe, [:joined(:and_then, [a(), b()]), c()])
  claim parse("a || b && c") == Tree.joined(:and_then, [:joined(:or_else, [a(), b()]), c()])
  claim parse("a; b || c") == Tree.joined(:semicolon, [a(), :joined(:or_else, [b(), c()])])
  claim parse("! a | b && c") == Tree.joined(:and_then, [:negated(:joined(:pipe, [a(), b()])), c()])
  claim parse("( a ) | b") == Tree.joined(:pipe, [:subshell(a()), b()])
  claim parse("if a; then b; elif b; then c; fi")
    == Tree.conditional(a(), b(), Tree.conditional(b(), c(), none))
  claim parse("if a; then b; else c; fi") == Tree.conditional(a(), b(), c())
}

test "the model gives a redirection to the nearest command" {
  claim parse("a | a >log") == Tree.joined(:pipe, [a(), :redirected(a(), [log(1)])])
  claim parse("a >log 2>&1") == Tree.redirected(a(), [log(1), errors()])
  claim parse(`{ a >log; } 2>&1`) == Tree.redirected(:redirected(a(), [log(1)]), [errors()])
  claim parse("a 2 >log")
    == Tree.redirected(:simple([], [literally("a"), literally("2")]), [log(1)])
  claim parse("a 2>log") == Tree.redirected(a(), [log(2)])
}

test "the model knows where a line break ends a command" {
  claim parse("#!/bin/sh\na\n\nb\n") == parse("a; b")
  claim parse("a &&\n  b") == parse("a && b")
  claim parse("a \\\n  b") == parse("a b")
  claim parse("a #b; c\n") == a()
  claim parse("'a\n; b'") == named("a\n; b")
}

test "the model skips a comment, as far as the end of its line" {
  claim parse("( a ) # b") == parse("( a )") and parse("( a )") is not none
  claim parse("x=$( a ) # b") == into_x(a())
  claim parse("a # it's; b") == a()
  claim parse("a # c \\\nb") == parse("a; b")
  claim parse("a |\n  # c\n  b") == parse("a | b")
  claim parse("a \\\n  # c\n  b") == parse("a; b")
  claim parse("!\n# c\na") is none
  claim parse(`{ a # b; }`) is none
}

test "the model tells keywords and assignments from other words" {
  claim parse("A=1 'B=2' C=3") == Tree.simple(
    [Setting { name: "A", value: literally("1") }],
    [literally("B=2"), literally("C=3")],
  )
  claim parse("'if' fi") == Tree.simple([], [literally("if"), literally("fi")])
}

test "the model reads a while loop" {
  claim parse("a | while b; do c; done") == Tree.joined(:pipe, [a(), :while_loop(b(), c())])
  claim parse("while a\ndo\n  b\ndone >log") == Tree.redirected(:while_loop(a(), b()), [log(1)])
  claim parse(`a "$?"`) == Tree.simple([], [literally("a"), [Item.parameter("?")]])
}

test "the model reads a command's output into a variable" {
  claim parse("x=$( a; b ) && c")
    == Tree.joined(:and_then, [into_x(:joined(:semicolon, [a(), b()])), c()])
  claim parse("x=$(\n  a\n)") == into_x(a())
  claim parse("x=$( ( ')' ) )") == into_x(:subshell(named(")")))
  claim parse("x=$( x=$(a) )") == into_x(into_x(a()))
  claim parse("'x=$(a)'") == named("x=$(a)")
}

test "the model rejects output anywhere else, where it could be split or its status lost" {
  text = each(
    "$(a)",
    "a $(b)",
    "a x=$(b)",
    "x=$(a) b",
    "x=$(a)b",
    "x=$(a)#b",
    "x=a$(b)",
    "x=$(a) y=$(b)",
    "y=1 x=$(a)",
    "x=$(a) >log",
    "1=$(a)",
    "x=$((a))",
    "x=$( )",
    "x=$( a",
  )
  claim parse(text) is none
}

test "the model reads blanks between backquotes as nothing, if they're quoted" {
  text = each("a\"``\"b", "\"a`  `b\"", "'a'\"` `\"'b'", "\"$(printf %b 'a'` `'b')\"")
  claim parse(text) == named("ab")
  claim parse("a \"``\"") == parse("a ''")
  claim parse("'``'") == named("``")
  claim parse("a ``") is none and parse("a \"`b`\"") is none
}

test "the model knows that a shell runs nothing while a backquote is open" {
  line = each("a; b\"`", "\{ a\"` '; b; }", "a \"$(printf %b 'b'`')\"")
  claim runs_nothing(line)
}

test "the model doesn't take a backquote that's closed or quoted for an open one" {
  line = each("a\"``\"", "a\"`b`\"", "a '`'", "a # \"`")
  claim not runs_nothing(line)
}

test "the model rejects bad syntax, and what it doesn't know" {
  text = each(
    "",
    "a |",
    "a | | b",
    "a;; b",
    "a\n&& b",
    "!\na",
    "! ! a",
    "a | ! b",
    `{ a }`,
    `{ a;`,
    `{ }`,
    `{a; }`,
    `{ a; } b`,
    "( )",
    "((a))",
    "( a; }",
    "if a; fi",
    "if a; then b",
    "a; else b; fi",
    "a >",
    "a 'b",
    "a \\",
    "a &",
    "a <<b",
    "a &>b",
    "a 10>b",
    "a $b",
    "a `b`",
    `a "$(b)"`,
    "a ~",
    `a {b,c}`,
    "a [b]",
    "a \0",
    "while a",
    "while a; do b",
    "while a; do b done",
    "while a; do done",
    "while a; then b; fi",
    "a; done",
    "time a",
    "A=1 if",
    "A+=1",
    "A=1 >log",
    "-a",
  )
  claim parse(text) is none
}

test "the model rejects the forms that a common shell gets wrong" {
  claim parse(`{ ( a ) >log; } 2>&1`) is none
  claim parse(`{ { ( a ); } >log; } 2>&1`) is none
  claim parse("( ( a ) >log ) 2>&1") is not none
  claim parse(`! { a; } >log`) is none
  claim parse("! ( a ) >log") is none
  claim parse("! if a; then b; fi >log") is none
  claim parse("! a >log") is not none
  claim parse("! a | ( b ) >log") is not none
}

test "the model only looks inside an eval of one literal" {
  claim runs("eval 'a'", a())
  claim not runs("eval 'a; b'", a())
  claim not runs("eval a; b", a())
  claim not runs("echo a", a())
  claim not runs(`eval a"$b"`, a())
}

test "the model knows that an eval stops a shell where its text might not" {
  claim runs("eval 'a || b'", :joined(:or_else, [a(), b()]))
  claim not runs("eval 'a && b'", :joined(:and_then, [a(), b()]))
  claim not runs("eval '! a'", :negated(a()))

  eval = `eval '! a; s="$?"'; test "$?" = 0 && `
  claim runs(eval + `( exit "$s" ) && true`, :negated(a()))
  claim not runs(eval + `( exit "$s" )`, :negated(a()))
  claim not runs(eval + `( exit "$t" ) && true`, :negated(a()))
}

test "the model knows that a shell runs nothing inside an open compound command" {
  line = each(
    `{ a`,
    `{ a; b; `,
    `{ a; { b; }`,
    `{ a; fi`,
    `{ a &`,
    `{ a >`,
    `{ a 'b; }`,
    `{ a \`,
    "a; ( b",
    `{ x=$`,
    `{ x=$( a )`,
    "x=$( a",
    "if a; then b",
    "while a; do b",
    `{ while a; do b; done`,
  )
  claim runs_nothing(line)
}

test "the model doesn't take a line that may run something for one that runs nothing" {
  line = each(
    "a",
    "a; b",
    "a &",
    `a \`,
    `{a`,
    `{ a; }`,
    `{ a; } `,
    `{ a; }; b`,
    `{ a&}`,
    `{ a& } `,
    "( a )",
    "x=$",
    "x=$( a )",
    "if a; then b; fi",
    "while a; do b; done",
    "a\n\{ b",
  )
  claim not runs_nothing(line)
}
