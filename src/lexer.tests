fn describe_all(source: Str) -> Text {
  tokenize(source).map(token => "{token.line}:{token.kind.describe()}").join(" ")
}

test describe_all {
  ""                   => "1:the end of the file"
  "iffy<=1_000..if"    => "1:'iffy' 1:'<=' 1:'1000' 1:'..' 1:'if' 1:the end of the file"
  "\u{feff}a # b\r\nc" => "1:'a' 1:the end of the line 2:'c' 2:the end of the file"
  "[1,\n2]"            => "1:'[' 1:'1' 1:',' 2:'2' 2:']' 2:the end of the file"
}

test "a text may hold escapes, a # and any language" {
  expect tokenize(`"a\n\"\\ # ꦲꦤ"`)[0].kind == :text("a\n\"\\ # ꦲꦤ")
}

test "a mistake names its line" {
  (source, message) = each(
    ("\"abc\n\"", "this text has no closing quote"),
    (`"\q"`, `after \ in a text, write n, " or \`),
    ("9223372036854775808", "this number is too large"),
    ("2x", "a name can't begin with a digit"),
    ("“a”", "'“' has no meaning here"),
  )

  expect (tokenize("\n{source}").size catch e { e.line }) == 2
  expect ("{tokenize(source).size}" catch e { e.message }) == message
}
