// The package's rules from end to end, in terms of just the calls that a user makes and the models
// of a shell.

import ./grammar_model { Tree, parse, runs }
import ./quoting { is_harmless }
import ./sh { Runnable }
import ./shell_model { literally }

// A command whose words are exactly `texts`, with nothing in them that can expand.
spec fn literal_command(texts: [Text]) -> Tree { :simple([], texts.map(text => literally(text))) }

// Each literal arrives as exactly one unchanged word, and only a null byte is refused.
pub proof fn literals_arrive_unchanged(program: Text, arguments: [Text]) {
  spec texts = [program] + arguments
  claim (sh.command(program, arguments) fails) == texts.any(text => text.has(0))
  claim if sh.command(program, arguments) returns built and built.line() returns line {
    runs(line, literal_command(texts))
  }

  claim if sh.command(program, arguments) returns built and built.script() returns script {
    parse(script) == literal_command(texts)
  }

  if sh.command(program, arguments) returns built {
    prove built.to_script().is_just(literal_command(texts))
  }
}

// Whatever a comment says, a shell finds just the command that it's on.
pub proof fn comments_run_nothing(program: Text, arguments: [Text], text: Text) {
  spec tree = literal_command([program] + arguments)
  claim if sh.command(program, arguments) returns plain
      and plain.comment(text) returns built
      and built.line() returns line
      and built.script() returns script {
    runs(line, tree) and parse(script) == tree
  }
}

pub type Layer = shell(List<Text>) | ssh(Text, List<Text>)

spec fn Layer.texts(self) -> [Text] {
  match self {
    :shell(runner) => runner
    :ssh(host, options) => [host] + options
  }
}

// The command that passes `line` through this layer.
spec fn Layer.passing(self, line: Text) -> Tree {
  match self {
    :shell(runner) => literal_command(runner + ["sh", "-c", line])
    :ssh(host, options) => literal_command(["ssh"] + options + ["--", host, line])
  }
}

// Whether each of `layers`, from the last to the first, passes on a line for the next to read, and
// the innermost shell finds `tree`.
spec fn reaches(line: [u8], layers: [Layer], tree: Tree) -> Bool {
  outer = layers.last() else return runs(line, tree)
  any inner: Text {
    runs(line, outer.passing(inner)) and reaches(inner, layers[..layers.size - 1], tree)
  }
}

// Whatever a shell finds in a script's line, the innermost one finds through any number of layers.
pub fn line_through(script: sh.Script, layers: [Layer]) -> Text fails sh.Problem {
  claim fails == layers.any(layer => layer.texts().any(text => text.has(0)))
  claim if succeeds and parse(script.script()) is some(tree) { reaches(result, layers, tree) }

  var nested = script, line = script.line(), inner = script.nested_line().text
  for at, layer in layers {
    invariant inner == nested.nested_line().text

    // This is the induction on the number of layers.
    invariant if parse(script.script()) is some(tree) {
      reaches(inner, layers[..at], tree) and reaches(line, layers[..at], tree)
    }

    nested = through(nested, layer)
    line = nested.line()
    inner = (copy nested).nested_line().text
  }

  line
}

fn through(take script: sh.Script, layer: Layer) -> sh.Script fails sh.Problem {
  claim fails == layer.texts().any(text => text.has(0))
  claim if succeeds {
    result.is_just(layer.passing((old script).nested_line().text))
  }

  match layer {
    :shell(runner) => script.in_shell(runner)
    :ssh(host, options) => script.over_ssh(host, options)
  }
}

// A command of harmless words is written as just those words, unless a terminal would cut them.
// Then it's in braces, and if it isn't nested it has a seam too.
pub proof fn harmless_words_stay_unquoted(program: Text, arguments: [Text]) {
  require is_harmless(program, :program), every text in arguments { is_harmless(text, :argument) }

  spec words = program.bytes + arguments.flat_map(text => " " + text.bytes)
  claim if sh.command(program, arguments) returns built and built.line() returns line {
    words.size > 4095 or line == words
  }

  claim if sh.command(program, arguments) returns built and built.nested_line() returns nested {
    nested.text == if words.size <= 4095 { words } else { `{ ` + words + "; }" }
  }
}
