// Commands that are passed to other commands.

part of sh

// Returns this one's line as a literal word, for a program that hands it to a shell, as `su -c`
// does. Its variables and wildcards expand in that shell, and not in any that it passes through.
pub fn Runnable.as_word(take self) -> Word {
  claim result.items() == literally((old self).nested_line().text)

  NestedLine { text, layers } = @nested_line()
  Word { parts: [:literal(text)], layers: layers + 1 }
}

// Runs this in a new `sh`, which is started by `runner` if there is one, as in
// `in_shell(["sudo", "-u", "app"])`. The outer shell expands `arguments`, and the inner one reads
// them with `positional`.
//
// Careful: the runner has to pass its arguments on unchanged, which `ssh` and `sudo -i` don't.
pub fn Runnable.in_shell(take self, runner: [Text] = [], arguments: [Word] = []) -> Script
    fails Problem {
  spec shell_words = runner.map(text => literally(text))
    + [literally("sh"), literally("-c"), literally((old self).nested_line().text)]
  spec parameters = if arguments.is_empty() {
    []
  } else {
    [literally("sh")] + arguments.map(word => word.items())
  }

  claim fails == runner.any(text => text.has(0))
  claim if succeeds { result.tree() == simple_tree([], shell_words + parameters) }
  claim if succeeds { result.outputs() == outputs_in_all(shell_words + parameters) }

  words = runner + ["sh", "-c"]
  var shell = command(words[0], words[1..]).arg(@as_word())

  // The first word after the line is the new shell's own name, $0.
  if not arguments.is_empty() { shell = shell.arg("sh").args(arguments) }

  // Without this step, the search is ten times as long.
  prove shell.words() == shell_words + parameters and shell.settings() == []
  shell.to_script()
}

// Runs this at `destination`, whose login shell has to be a POSIX one. `options` are for ssh.
pub fn Runnable.over_ssh(take self, destination: any Argument, options: [Text] = []) -> Script
    fails Problem {
  claim succeeds == (single_word(destination) succeeds and not options.any(text => text.has(0)))
  claim if succeeds {
    words = [literally("ssh")]
      + options.map(text => literally(text))
      + [literally("--"), destination.to_word().items(), literally((old self).nested_line().text)]
    result.tree() == simple_tree([], words) and result.outputs() == outputs_in_all(words)
  }

  // ssh joins all later words into the remote line without quoting them. So the destination can't
  // be several words, and the result is a Script, which can't be given more.
  host = single_word(destination)

  // Without the --, a destination such as -oProxyCommand=… would be an option that runs code.
  command("ssh", options).arg("--").arg(host).arg(@as_word()).to_script()
}
