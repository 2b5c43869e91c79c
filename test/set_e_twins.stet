// Checks that outputs and loops make no difference to where real shells stop, with `set -e` or
// without it. Each script has to do the same as its twin, which has ordinary commands in their
// place.

import random
import sh { Runnable, command, output_of }
import ./support/places { Place, put }
import ./support/shells { Shell }
import ./support/steps { echo, failed_output }

data Twins { built: sh.Script, plain: sh.Script }

fn main() {
  var rng = random.new(1)
  samples = in_every_place(commands())
    + in_every_place(in_every_place(commands()[..1]))
    + List.filled_by(100, round => random_twins(edit rng, 3 + round % 3))
  for shell in shells.installed() {
    for twins in samples {
      does_as_ordinary_commands(shell.with_e(), twins)
      does_as_ordinary_commands(shell, twins)
    }
  }
}

fn does_as_ordinary_commands(shell: Shell, twins: Twins) {
  shell.expect_same([twins.built.line(), twins.built.script()], twin: twins.plain.line())
}

fn failed_command() -> sh.Script { command("sh", ["-c", "exit 3"]).to_script() }

fn commands() -> List<Twins> {
  (good, bad) = (output_of(echo("a")), failed_output())
  steps = command("false").then(echo("rest"))
  [
    Twins { built: echo(bad).to_script(), plain: failed_command() },
    Twins { built: echo(bad).arg(good).to_script(), plain: failed_command() },
    Twins { built: sh.assign("v", good.plus(bad)), plain: failed_command() },
    Twins { built: echo(good).to_script(), plain: echo("a").to_script() },
    Twins { built: command("false").arg(good).to_script(), plain: command("false").to_script() },
    Twins { built: sh.for_each_line("v", command("exit", ["3"]), steps), plain: failed_command() },
    Twins { built: steps, plain: steps }.put_in(:loop_body),
  ]
}

fn in_every_place(samples: [Twins]) -> List<Twins> {
  samples.flat_map(twins => Place.all.map(place => twins.put_in(place)))
}

fn random_twins(edit rng: random.Rng, depth: Int) -> Twins {
  var twins = commands()[rng.below(commands().size)]
  for _ in 0..depth { twins = twins.put_in(Place.all[rng.below(Place.all.size)]) }
  twins
}

fn Twins.put_in(take self, place: Place) -> Twins {
  Twins { built: put(@built, place), plain: put_plainly(@plain, place) }
}

fn put_plainly(take a: sh.Script, place: Place) -> sh.Script {
  match place {
    :redirected_to_output => put(a, :redirected)
    :redirected_to_failed_output => failed_command()
    :loop_body =>
      a.then(command("eval", [`case $? in 0) ;; *) exit $? ;; esac`])).then(a).in_subshell()
    else => put(a, place)
  }
}
