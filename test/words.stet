// Checks that real shells receive each word as it was built.

import io
import sh { Runnable }
import ./support/samples { awkward_texts, show, shown }
import ./support/shells { Outcome, Shell }

fn main() {
  io.with_temp_folder(folder => {
    shells.add_files(folder)
    for shell in shells.installed() {
      literals_arrive_unchanged(shell, folder)
      values_arrive_unchanged(shell, folder)
      paths_arrive_unchanged(shell)
      large_scripts_work(shell, folder)
      only_marked_parts_expand(shell, folder)
      any_name_can_be_a_program(shell, folder)
    }

    if shells.is_installed("bash") { lines_can_be_pasted(folder) }
  })
}

// One word that ends with a line break changes how its whole line is written, so the rest are also
// tried without those.
fn batches() -> List<List<Text>> {
  texts = awkward_texts()
  (texts.filter(text => not text.ends_with("\n")) + texts).chunks(100).map(batch => copy batch)
}

fn literals_arrive_unchanged(shell: Shell, folder: Path) {
  for texts in batches() {
    shell.expect_output(show(texts).line(), folder, shown(texts))
    shell.expect_output(sh.if_then(sh.command("true"), show(texts)).script(), folder, shown(texts))
  }
}

fn values_arrive_unchanged(shell: Shell, folder: Path) {
  for texts in batches() {
    var script = sh.command("true").to_script()
    for text in texts {
      script = script.then(sh.assign("v", text)).then(show([]).arg(sh.variable("v")))
    }

    shell.expect_output(script.line(), folder, shown(texts))
  }

  value = "~:~ $HOME *"
  shell.expect_output(sh.command("printenv", ["v"]).env("v", value).line(), folder, "{value}\n")
}

fn paths_arrive_unchanged(shell: Shell) {
  names = ["1", "-", "&1", "|x", ">x", "(x)", "~", "*", "a b", "it's $x", "a\nb", "a\n"]
  for name in names {
    io.with_temp_folder(folder => {
      script = show(["one"])
        .redirect([sh.output_to(name)])
        .then(show(["two"]).redirect([sh.append_to(name)]))
        .then(sh.command("cat").redirect([sh.input_from(name)]))
        .then(show([]).arg(sh.any_text()))
      shell.expect_output(script.line(), folder, shown(["one", "two", name]))
    })
  }
}

// These are too long to be an argument, so they go to the shell's input.
fn large_scripts_work(shell: Shell, folder: Path) {
  long_text = "it's \"$5\" é\n".repeat(100_000)
  script = sh.sequence(List.filled(10_000, show(["a b"]))).then(show([long_text]))
  expected = Outcome {
    status: 0,
    output: shown(["a b"]).repeat(10_000) + shown([long_text]),
    errors: "",
  }

  for text in [script.line(), script.script()] {
    shell.expect_outcome(text, shell.run([], folder, input: text), expected)
  }
}

fn only_marked_parts_expand(shell: Shell, folder: Path) {
  line = show([])
    .args([
      sh.any_text().plus(".log"),
      sh.any_char(),
      sh.literal("[x]*").plus(sh.any_text()),
      sh.literal("missing ").plus(sh.any_text()),
      sh.literal("<").plus(sh.positional(1)).plus("0>"),
      sh.positional(10),
      sh.variable("never_set"),
      sh.all_arguments(),
    ])
    .line()

  given: List<Text> = ["* $(echo run)", "2", "", "4", "5", "6", "7", "8", "9", "t e n"]
  expanded: List<Text> = [
    "b.log", "c d.log", "a", "[x]*.txt", "missing *", "<* $(echo run)0>", "t e n", "",
  ]
  actual = shell.run(["-c", line, "sh"] + given, folder)
  shell.expect_outcome(line, actual, Outcome {
    status: 0,
    output: shown(expanded + given),
    errors: "",
  })
}

// None of these is installed, so each has to be looked for and not found.
fn any_name_can_be_a_program(shell: Shell, folder: Path) {
  for name in ["if", "done", "function", "coproc", "!", `{`, "[[", "A=1", "A+=1", "#", "-e", "+e"] {
    line = sh.command(name, ["true"]).line()
    status = shell.run(["-c", line], folder).status
    if status != 127 { panic("{shell.program} ended with {status} for {line}") }
  }
}

// An interactive bash also edits its input and expands its history.
fn lines_can_be_pasted(folder: Path) {
  bash = Shell { program: "bash", options: ["--norc", "-i"] }
  lines = batches().map(texts => "{show(texts).line()}\n{inside_output(texts).line()}").join("\n")
  pasted = bash.run([], folder, input: "unset HISTFILE\n{lines}\n")
  expected = batches().map(texts => shown(texts) + shown([texts.join("") + "."])).join("")

  // Its prompts go to standard error.
  bash.expect_outcome(lines, pasted, Outcome { status: 0, output: expected, errors: pasted.errors })
}

// Shows the texts as one word, after passing each as an argument inside a $(…).
fn inside_output(texts: [Text]) -> sh.Command {
  show([]).arg(sh.output_of(sh.command("printf", ["%s"]).args(texts).arg(".")))
}
