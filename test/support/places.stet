// The places where a script can be in a larger one, which decide whether `set -e` applies to it.

import sh { Runnable, command, output_of }
import ./steps { echo, failed_output }

pub type Place =
  | before_and
  | after_and
  | before_or
  | after_or
  | negated
  | condition
  | then_branch
  | else_branch
  | first_step
  | last_step
  | first_stage
  | last_stage
  | subshell
  | redirected
  | new_shell
  | in_eval
  | after_set_e
  | redirected_to_output
  | redirected_to_failed_output
  | loop_body

pub fn put(take a: sh.Script, place: Place) -> sh.Script {
  (yes, no) = (echo(place.name), command("false"))
  match place {
    :before_and => a.and_then(yes)
    :after_and => yes.and_then(a)
    :before_or => a.or_else(yes)
    :after_or => no.or_else(a)
    :negated => a.negated()
    :condition => sh.if_else(a, yes, echo("else"))
    :then_branch => sh.if_then(yes, a)
    :else_branch => sh.if_else(no, yes, a)
    :first_step => a.then(yes)
    :last_step => yes.then(a)
    :first_stage => a.pipe(command("cat"))
    :last_stage => no.pipe(a)
    :subshell => a.in_subshell()
    :redirected => a.redirect([sh.input_from("/dev/null")])
    :new_shell => a.in_shell()
    :in_eval => command("eval").arg(a.as_word()).to_script()
    :after_set_e => command("set", ["-e"]).then(a)
    :redirected_to_output => a.redirect([sh.input_from(output_of(echo("/dev/null")))])
    :redirected_to_failed_output => a.redirect([sh.input_from(failed_output())])
    :loop_body => sh.for_each_line("v", command("seq", ["2"]), a)
  }
}
