// Runs shell text in the real shells that this machine has.

import exec
import io
import sh { Runnable }
import system

pub data Shell { program: Text, options: List<Text> = [] }
pub data Outcome { status: Int, output: Text, errors: Text }

// The system's own sh is always tried, so the tests can't pass for want of a shell.
pub fn installed() -> List<Shell> {
  others = [
    Shell { program: "dash" },
    Shell { program: "bash" },
    Shell { program: "bash", options: ["--posix"] },
  ]
  [Shell { program: "sh" }] + others.filter(shell => is_installed(shell.program))
}

pub fn is_installed(program: Str) -> Bool {
  Shell { program: "sh" }.run(["-c", `command -v "$1"`, "sh", program], ".").status == 0
}

// The same shell, started with -e.
pub fn Shell.with_e(self) -> Shell { Shell { ..self, options: @options + ["-e"] } }

pub fn Shell.run(self, arguments: [Text], folder: Path, input: [u8] = "") -> Outcome {
  command = exec.any_program(@program, @options + arguments)
  options = exec.Start { folder, overrides: exec.any_start(), group: :new_session }
  result = exec.run(command, options, timeout: 60s, input: input)
  Outcome {
    status: result.code(),
    output: result.unchecked_output.utf8_lossy(),
    errors: result.error.utf8_lossy(),
  }
}

// Ends the test unless `line` succeeds, prints exactly `expected` and reports no errors.
pub fn Shell.expect_output(self, line: Str, folder: Path, expected: Str) {
  @expect_outcome(line, @run(["-c", line], folder), Outcome {
    status: 0,
    output: expected,
    errors: "",
  })
}

// Runs `script` as a line and then as a script, each in a new folder, between `setup` and `report`.
// Ends the test unless it has `status`, and the three print exactly `expected` and no errors.
pub fn Shell.expect_run(
  self,
  script: any Runnable,
  expected: Str,
  setup: Str = "",
  report: Str = "",
  status: Int = 0,
) {
  for text in [script.line(), script.script()] {
    whole = "{setup}\n{text}\nstatus=$?\n{report}\nexit $status"
    actual = io.with_temp_folder(folder => @run(["-c", whole], folder))
    @expect_outcome(whole, actual, Outcome { status, output: expected, errors: "" })
  }
}

// Ends the test unless each of `texts` does what `twin` does after `setup`: it prints the same, and
// either stops the shell or lets it go on with the same status. The twin mustn't report an error.
pub fn Shell.expect_same(self, texts: [Text], twin: Str, setup: Str = "") {
  expected = @run_and_go_on(setup, twin)
  if not expected.errors.is_empty() { panic("the twin failed: {twin}\n{expected.errors}") }
  for text in texts { @expect_outcome(text, @run_and_go_on(setup, text), expected) }
}

fn Shell.run_and_go_on(self, setup: Str, text: Str) -> Outcome {
  @run(["-c", "{setup}\n{text}\necho went on after $?"], ".")
}

pub fn Shell.expect_outcome(self, text: Str, actual: Outcome, expected: Outcome) {
  if actual == expected { return }
  Console.print("{self} ran:\n{text.first_bytes(2000)}")
  Console.print(
    "expected: {"{expected}".first_bytes(2000)}\nactual: {"{actual}".first_bytes(2000)}"
  )
  panic("a shell didn't do what was built")
}

// Makes a folder with files in it, so that a wildcard that wasn't quoted has something to match.
pub fn add_files(folder: Path) {
  for name in ["a", "b.log", "c d.log", "[x]*.txt", "xy.txt"] {
    io.save("{folder}/{name}", "", durable: false)
  }
}
