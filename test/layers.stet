// Checks that words pass unchanged through layers of real shells.

import io
import random
import sh { Runnable }
import ./support/fake_ssh
import ./support/samples { mixture, show, shown }
import ./support/shells { Shell }

fn main() {
  io.with_temp_folder(folder => {
    shells.add_files(folder)
    fake_ssh.install(folder)
    installed = shells.installed()
    for shell in installed {
      literals_pass_through_layers(shell, installed, folder)
      variables_expand_in_their_own_layer(shell, folder)
    }

    literals_pass_through_a_hundred_layers(installed[0], folder)
  })
}

fn literals_pass_through_layers(shell: Shell, installed: [Shell], folder: Path) {
  var rng = random.new(1)
  for round in 0..60 {
    var texts = List<Text>()
    for _ in 0..3 { texts.push(mixture(edit rng)) }
    var script = show(texts).to_script()
    for _ in 0..=round % 10 { script = add_layer(script, edit rng, installed) }
    shell.expect_output(with_fake_ssh(script), folder, shown(texts))
  }
}

fn add_layer(take script: sh.Script, edit rng: random.Rng, installed: [Shell]) -> sh.Script {
  shell = installed[rng.below(installed.size)]
  match rng.below(4) {
    0 => script.over_ssh("ann@web1", ["-p", "22"])
    1 => script.in_shell(["env", "A=b c"])
    2 => sh.command("eval").arg(script.as_word()).to_script()
    else => sh.command(shell.program, shell.options).arg("-c").arg(script.as_word()).to_script()
  }
}

fn variables_expand_in_their_own_layer(shell: Shell, folder: Path) {
  place = sh.variable("place")
  logs = sh.any_text().plus(".log")
  inner = sh.assign("place", "inner *").then(show([]).args([place, sh.positional(1), logs]))
  remote = sh.assign("place", "remote '$x'").then(inner.in_shell(arguments: [place]))
  script = sh.assign("place", "local").then(remote.over_ssh("web1")).then(show([]).arg(place))
  expected = shown(["inner *", "remote '$x'", "b.log", "c d.log", "local"])
  shell.expect_output(with_fake_ssh(script), folder, expected)

  // This is deep enough for the outer layers to be escaped instead of quoted.
  deep = script.in_shell().over_ssh("web2").in_shell().over_ssh("gateway")
  shell.expect_output(with_fake_ssh(deep), folder, expected)
}

fn literals_pass_through_a_hundred_layers(shell: Shell, folder: Path) {
  texts: List<Text> = [`it's "$5" \`, "", "é\n"]
  var script = show(texts).to_script()
  for _ in 0..50 { script = script.in_shell().over_ssh("web1") }
  shell.expect_output(with_fake_ssh(script), folder, shown(texts))
}

fn with_fake_ssh(take script: sh.Script) -> Text {
  sh.assign("PATH", sh.variable("PWD").plus(":").plus(sh.variable("PATH"))).then(script).line()
}
