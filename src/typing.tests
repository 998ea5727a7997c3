fn typed(keys: Str) -> List<(Text, Bool)> {
  var typing = Typing.new()
  keys.bytes.flat_map(key => typing.push([key])).map(line => (line.text, line.is_exact))
}

expect typed("ls\rpwd\nhalf") == [("ls", true), ("pwd", true)]
expect typed("lé\u{7f}s\r") == [("ls", true)]
expect typed("rm\u{3}oops\u{15}ls\r") == [("ls", true)]
expect typed("\u{1b}[A\rls\t\r") == [("", false), ("ls", false)]
expect typed("\u{1b}[200~a\rb\u{1b}[201~\r") == [("a\nb", true)]
expect typed("l\u{1b}[I\u{1b}[5;7Rs\r") == [("ls", true)]
expect typed("\u{1b}[200~a\r\u{1b}[201~\u{7f}\r") == [("a", false)]
expect typed("\u{1b}[200~a\rb\u{1b}[201~\u{15}\r") == [("", false)]
