// Prints the commands that back up a server's logs, first as a line to paste and then as a script.
import sh { Runnable }

fn back_up_logs(host: Str, folder: Str) -> sh.Script {
  // The wildcard is marked, so it expands on the server. Nothing in `folder` can.
  pack = sh.command("tar", ["-czf", "-"]).arg(sh.literal("./").plus(sh.any_text()).plus(".log"))
  remote = sh.command("cd", ["--", folder]).and_then(pack)

  archive = sh.variable("HOME").plus("/{host} logs.tar.gz")
  download = remote.in_shell(["sudo", "-u", "app"]).over_ssh(host).redirect([sh.output_to(archive)])

  warn = sh.command("echo", ["couldn't back up", host]).redirect([sh.output_to_errors()])
  count_files = sh.command("tar", ["-tzf"]).arg(archive).pipe(sh.command("wc", ["-l"]))
  sh.if_else(download, count_files, warn.then(sh.command("false")))
}

fn main() {
  backup = back_up_logs("web1", "/srv/my app")
  Console.print(backup.line())
  Console.print("")
  Console.print(backup.script().trim_end())
}
