// A page of 5 columns and 3 rows. In the text, ^ and v move the cursor, and ~ erases to the right.
// | is an editor's move to its next line.
fn drawn(text: Str) -> Page {
  var page = Page.new(5, 3)
  page.draw(text)
  page
}

fn Page.draw(edit self, text: Str) {
  for char in text.chars {
    match char {
      '\n' => @feed()
      '|' => @break_row()
      '^' => @move_rows(-1)
      'v' => @move_rows(1)
      '~' => @erase_right()
      else => @put(char)
    }
  }
}

fn Page.texts(self) -> List<Text> {
  (@gone + @above_cursor() + @from_cursor()).map(line => line.text)
}

expect drawn("a\nb\n^^A").texts() == ["A", "b"]
expect drawn("a\n\nb\n^~").texts() == ["a", ""]
expect drawn("a\nb\nc\nd\n^^^^X").texts() == ["a", "b", "X", "d"]
expect drawn("avvvvb").texts() == ["a", "", " b"]

// Erasing a row ends its line, and wrapping joins the next to it.
expect drawn("1234567\n^^~a\n").texts() == ["a", "67"]
expect drawn("a\nbcd\ne\n^^1234567").texts() == ["a", "1234567"]
expect drawn("a\nbcd\n^^123456").texts() == ["123456cd"]
expect drawn("1234567\n^^vv8").texts() == ["1234567", "8"]

test "only the lines that are on the screen are held" {
  var page = drawn("1\n2\n3\n123456\n5\n")
  expect page.take_gone().map(line => line.text) == ["1", "2", "3"]
}

test "a line that was taken is out of reach, and its row only counts if it's drawn on" {
  var page = drawn("keep\nkeep\n")
  expect page.take_above().size == 2
  page.draw("^^X\n\n")
  expect page.texts() == ["X"]
}

test "a saved cursor keeps its place on the screen while the lines scroll" {
  var page = drawn("a\n")
  page.save_cursor()
  page.draw("b\n")
  page.restore_cursor()
  page.draw("B\nc\nd\n")
  page.restore_cursor()
  page.draw("D")
  expect page.texts() == ["a", "B", "c", "D"]
}

test "rows are inserted and deleted" {
  var page = drawn("a\nb\n^^")
  page.insert_rows(1)
  expect page.texts() == ["", "a", "b"]
  page.insert_rows(1)
  expect page.texts() == ["", "", "a"]
  page.delete_rows(2)
  expect page.texts() == ["a"]
}

test "lines wrap anew when the width changes" {
  var page = drawn("1234567\n")
  page.resize(10, 3)
  page.draw("^A")
  expect page.texts() == ["A234567"]
}

// An editor's lines stay together, and only a full row goes on in the next.
expect drawn("a|123456||b").texts() == ["a\n123456\n\nb"]
expect drawn("ab|c^~").texts() == ["a\nc"]
expect drawn("a|b|c|d^^^X").texts() == ["aX\nb\nc\nd"]
expect drawn("a\nb\n^^|").texts() == ["a\nb"]
expect drawn("a||^^\nb").texts() == ["a", "b"]
expect drawn("|12   6").texts() == ["\n12   6"]
expect drawn("|123456^^|12   7").texts() == ["\n12   \n7"]

test "an editor's lines keep their rows when the width changes" {
  var page = drawn("ab|cd")
  page.resize(each(4, 10), 3)
  page.draw("^X")
  expect page.texts() == ["abX\ncd"]
}
