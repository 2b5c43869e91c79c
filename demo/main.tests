import system { FakeLog, FakeStdout }

test "the demo prints a line and a script" {
  var stdout = FakeStdout.new()
  code = with Console = edit stdout, Log = FakeLog.new() { main() }
  expect code == 0
  expect stdout.out.utf8_lossy()
    == `
      if ssh -- web1 'sudo -u app sh -c "cd -- '\''/srv/my app'\'' && tar -czf - ./*.log"' >"$HOME"'/web1 logs.tar.gz'; then tar -tzf "$HOME"'/web1 logs.tar.gz' | wc -l; else echo "couldn't back up" web1 >&2; false; fi

      #!/bin/sh
      if
        ssh -- web1 \
          'sudo -u app sh -c "cd -- '\''/srv/my app'\'' && tar -czf - ./*.log"' \
          >"$HOME"'/web1 logs.tar.gz'
      then
        tar -tzf "$HOME"'/web1 logs.tar.gz' | wc -l
      else
        echo "couldn't back up" web1 >&2
        false
      fi
      `
      + "\n"
}
