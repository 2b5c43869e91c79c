import shlex

test "harmless words are left unquoted" {
  word = each("ls", "-la", "--color=auto", "/var/log/a_1.log", "ann@web1:/srv", "+5", "1,2", "50%")
  expect spell(word, :argument) == word
}

test spell {
  "", :argument           => "''"
  "two words", :argument  => "'two words'"
  "$HOME", :argument      => "'$HOME'"
  "*.log", :argument      => "'*.log'"
  "~", :argument          => "'~'"
  "#1", :argument         => "'#1'"
  `{a,b}`, :argument      => `'{a,b}'`
  "café", :argument       => "'café'"
  "=", :argument          => "="
  "=ls", :argument        => "'=ls'"
  "it's", :argument       => `"it's"`
  "it's $5", :argument    => `'it'\''s $5'`
  "it's late!", :argument => `'it'\''s late!'`
  "'$a''", :argument      => `\''$a'\'\'`
}

test "a program isn't mistaken for a keyword, an assignment or an option" {
  word = each("if", "done", "time", "function", "A=1", "a+=1", "label:", "-x", "+x")
  expect spell(word, :program) == "'{word}'"
  expect spell(word, :argument) == word
}

test "ordinary programs are left unquoted" {
  word = each("ls", "./run.sh", "/usr/bin/g++", "iffy", ":", ".")
  expect spell(word, :program) == word
}

test "another library reads each word back" (text: Text, position: Position) {
  expect shlex.split(spell(text, position), skip_comments: true) == [text]
}
