fn typed(keys: Str) -> List<(Text, Bool)> {
  var typing = Typing.new()
  keys.bytes
    .flat_map(key => typing.push([key], Clock.monotonic()))
    .map(line => (line.text, line.is_exact))
}

expect typed("ls\rpwd\nhalf") == [("ls", true), ("pwd", true)]
expect typed("lé\u{7f}s\r") == [("ls", true)]
expect typed("rm\u{3}oops\u{15}ls\r") == [("ls", true)]
expect typed("\u{1b}[A\rls\t\r") == [("", false), ("ls", false)]
expect typed("\u{1b}[200~a\rb\u{1b}[201~\r") == [("a\nb", true)]
expect typed("l\u{1b}[I\u{1b}[5;7Rs\r") == [("ls", true)]
expect typed("\u{1b}[200~a\r\u{1b}[201~\u{7f}\r") == [("a", false)]
expect typed("\u{1b}[200~a\rb\u{1b}[201~\u{15}\r") == [("", false)]

fn may_show(keys: Str, text: Str) -> Bool {
  var typing = Typing.new()
  typing.push("{keys}\r", Clock.monotonic())[0].may_show_as(text)
}

expect may_show("a b", "a b ") and not may_show("a b", each(" a b", "ab", "a bc"))
expect may_show("a日", each("a日", "a 日")) and not may_show("a日", each("a", "a日b"))
expect may_show("\tpri\t1)", "    print(1)") and not may_show("\tpri\t1)", each("sprint(1)", "pri"))
expect may_show(each("", "\t"), "  ") and not may_show(each("", "\t"), "a")
