// Checks that outputs and loops make no difference to where real shells stop, with `set -e` or
// without it. Each script has to do the same as its twin, which has ordinary commands in their
// place.

import random
import sh { Runnable, command, output_of }
import ./support/shells { Shell }

data Twins { built: sh.Script, plain: sh.Script }

// The places where a script can be in a larger one.
type Place =
  | before_and
  | after_and
  | before_or
  | after_or
  | negated
  | condition
  | then_branch
  | else_branch
  | first_step
  | last_step
  | first_stage
  | last_stage
  | subshell
  | redirected
  | new_shell
  | in_eval
  | after_set_e
  | redirected_to_output
  | redirected_to_failed_output
  | loop_body

fn main() {
  var rng = random.new(1)
  samples = in_every_place(commands())
    + in_every_place(in_every_place(commands()[..1]))
    + List.filled_by(100, round => random_twins(edit rng, 3 + round % 3))
  for shell in shells.installed() {
    for twins in samples {
      compare(shell.with_e(), twins)
      compare(shell, twins)
    }
  }
}

fn compare(shell: Shell, twins: Twins) {
  report = `echo "went on after $?"`
  expected = shell.run(["-c", "{twins.plain.line()}\n{report}"], ".")
  if not expected.errors.is_empty() { panic("the plain twin failed: {twins.plain.line()}") }
  for text in [twins.built.line(), twins.built.script()] {
    shell.expect_outcome(text, shell.run(["-c", "{text}\n{report}"], "."), expected)
  }
}

fn echo(word: any sh.Argument) -> sh.Command { command("echo").arg(word) }
fn failed_output() -> sh.Word { output_of(command("exit", ["3"])) }
fn failed_command() -> sh.Script { command("sh", ["-c", "exit 3"]).to_script() }

fn commands() -> List<Twins> {
  (good, bad) = (output_of(echo("a")), failed_output())
  steps = command("false").then(echo("rest"))
  [
    Twins { built: echo(bad).to_script(), plain: failed_command() },
    Twins { built: echo(bad).arg(good).to_script(), plain: failed_command() },
    Twins { built: sh.assign("v", good.plus(bad)), plain: failed_command() },
    Twins { built: echo(good).to_script(), plain: echo("a").to_script() },
    Twins { built: command("false").arg(good).to_script(), plain: command("false").to_script() },
    Twins { built: sh.for_each_line("v", command("exit", ["3"]), steps), plain: failed_command() },
    Twins { built: steps, plain: steps }.put_in(:loop_body),
  ]
}

fn in_every_place(samples: [Twins]) -> List<Twins> {
  samples.flat_map(twins => Place.all.map(place => twins.put_in(place)))
}

fn random_twins(edit rng: random.Rng, depth: Int) -> Twins {
  var twins = commands()[rng.below(commands().size)]
  for _ in 0..depth { twins = twins.put_in(Place.all[rng.below(Place.all.size)]) }
  twins
}

fn Twins.put_in(take self, place: Place) -> Twins {
  Twins { built: put(@built, place), plain: put_plainly(@plain, place) }
}

fn put(take a: sh.Script, place: Place) -> sh.Script {
  (yes, no) = (echo(place.name), command("false"))
  match place {
    :before_and => a.and_then(yes)
    :after_and => yes.and_then(a)
    :before_or => a.or_else(yes)
    :after_or => no.or_else(a)
    :negated => a.negated()
    :condition => sh.if_else(a, yes, echo("else"))
    :then_branch => sh.if_then(yes, a)
    :else_branch => sh.if_else(no, yes, a)
    :first_step => a.then(yes)
    :last_step => yes.then(a)
    :first_stage => a.pipe(command("cat"))
    :last_stage => no.pipe(a)
    :subshell => a.in_subshell()
    :redirected => a.redirect([sh.input_from("/dev/null")])
    :new_shell => a.in_shell()
    :in_eval => command("eval").arg(a.as_word()).to_script()
    :after_set_e => command("set", ["-e"]).then(a)
    :redirected_to_output => a.redirect([sh.input_from(output_of(echo("/dev/null")))])
    :redirected_to_failed_output => a.redirect([sh.input_from(failed_output())])
    :loop_body => sh.for_each_line("v", command("seq", ["2"]), a)
  }
}

fn put_plainly(take a: sh.Script, place: Place) -> sh.Script {
  match place {
    :redirected_to_output => put(a, :redirected)
    :redirected_to_failed_output => failed_command()
    :loop_body =>
      a.then(command("eval", [`case $? in 0) ;; *) exit $? ;; esac`])).then(a).in_subshell()
    else => put(a, place)
  }
}
