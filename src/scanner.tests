import extra/tui

fn Scanner.lines_in(edit self, output: [u8]) -> List<Line> {
  var lines = List<Line>(), at = 0
  while at < output.size {
    at += @push(output[at..])
    if @ending is none { break }
    if @ending is some(:line_break) and @below() is :text {
      @stay_in_line()
    } else {
      lines.push(@current_line())
      @end_line()
    }
  }

  lines
}

fn texts(output: [u8]) -> List<Text> {
  var scanner = Scanner.new(20, 4)
  scanner.lines_in(output).map(line => line.text)
}

expect texts("one\r\n\r\ntwo \r\nunfinished") == ["one", "", "two "]
expect texts("\u{1b}[1;31mred\u{1b}(B\u{1b}[m\r\n") == ["red"]
expect texts("\u{1b}]0;title\u{7}a\u{1b}]8;;http://x\u{1b}\\b\r\n") == ["ab"]
expect texts("10%\r50%\r\u{1b}[Kdone\r\n") == ["done"]
expect texts("$ lx\u{8}\u{1b}[Ks\r\n") == ["$ ls"]
expect texts("top\u{1b}[H\u{1b}[2Jnew\r\n") == ["top", "new"]
expect texts("a\r\n\u{1b}[?1049hvim\r\n~\u{1b}[?1049lb\r\n") == ["a", "b"]
expect texts(['a', 0xff, 0xe2, 0x82, 'b', '\n']) == ["a\u{fffd}\u{fffd}b"]

test "the line editor's start and the cursor are offsets in the text" {
  var scanner = Scanner.new(20, 4)
  _ = scanner.lines_in("é\u{1b}[?2004h$ ls\u{8}")
  expect scanner.current_line()
    == Line { text: "é$ ls", cursor: 5, ending: :unfinished, is_editing: true, editor_start: 2 }
}

test "a huge line comes in pieces that add up to it" {
  var scanner = Scanner.new(each(1, 80, 0xffff), 4)
  huge = "0123456789".repeat(20_000)
  lines = scanner.lines_in("{huge}\r\n")
  expect lines.size > 1 and lines.count(line => line.ending is not :overflow) == 1
  expect lines.map(line => line.text).join("") == huge
}

table Piece   | bytes: Str {
  letters     | "abc"
  wide        | "日"
  mark        | "\u{301}"
  tab         | "\t"
  back        | "\u{8}"
  row_start   | "\r"
  line_break  | "\r\n"
  up          | "\u{1b}[A"
  left        | "\u{1b}[2D"
  right       | "\u{1b}[3C"
  erase       | "\u{1b}[K"
  erase_left  | "\u{1b}[1K"
  erase_row   | "\u{1b}[2K"
  delete      | "\u{1b}[2P"
  insert      | "\u{1b}[2@"
  erase_some  | "\u{1b}[2X"
  repeated    | "x\u{1b}[2b"
  editor      | "\u{1b}[?2004h"
  full_screen | "\u{1b}[?1049h"
  title       | "\u{1b}]0;"
  escape      | "\u{1b}"
  sequence    | "\u{1b}["
}

test "where the output is split makes no difference" (pieces: List<Piece>, junk: List<u8>) {
  output = concat([pieces.map(piece => piece.bytes).join(""), junk])
  var whole = Scanner.new(7, 4), split = Scanner.new(7, 4)
  lines = whole.lines_in(output)
  expect output.flat_map(byte => split.lines_in([byte])) == lines
  expect split.current_line() == whole.current_line()
  expect lines.all(line => line.text.bytes.all(byte => byte >= ' ' or byte == '\t'))
}

type Edit = Piece
  where it is :letters | :back | :row_start | :left | :right | :erase | :erase_left | :erase_row
    | :delete | :insert | :erase_some | :repeated | :tab | :wide

test "edits to a row agree with a full terminal emulator" (edits: List<Edit>) {
  output = edits.first_items(60).map(each_edit => each_edit.bytes).join("")
  var scanner = Scanner.new(600, 4), pane = tui.Pane.new(600, 1, 0)
  _ = scanner.lines_in(output)
  _ = pane.push(output)
  text = scanner.current_line().text
  if not text.has('\t') { expect text == pane.frame(0).text().trim_end() }

  // A tab that's kept has to lead to the same column.
  var copied = tui.Pane.new(600, 1, 0)
  _ = copied.push(text)
  expect copied.frame(0).text() == pane.frame(0).text()
}

expect texts("a\tb\r12\r\n") == ["12      b"]
expect texts("日本\rx\r\n") == ["x 本"]
expect texts("ab\u{1b}[3bc\r\n") == ["abbbbc"]
expect texts("\u{1b}[?7l{"1".repeat(25)}\r{"2".repeat(25)}\r\n") == ["2".repeat(20)]
