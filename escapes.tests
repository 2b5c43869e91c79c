test encode {
  "100% $plain" => "100% $plain"
  "a\tb\nc"     => `a\tb\nc`
  "\r1"         => `\00151`
  `'"!\c`       => `\0047\0042\0041\0134c`
  "é"           => `\0303\0251`
}

test "line breaks at the end stay outside the substitution" {
  expect spell("a\nb") == `"$(printf %b 'a\nb')"`
  expect spell("a\r\n\n") == `"$(printf %b 'a\0015')"` + "'\n\n'"
}
