fn written(text: Str, columns: Columns = 10) -> Cells {
  var cells = Cells.new(columns)
  for char in text.chars {
    if char == '\t' { cells.tab() } else { cells.put(char) }
  }

  cells
}

test "text that is only written comes back unchanged at any width" (text: Text, columns: Columns) {
  expect written(text, columns).text() == text
}

test "tabs, wide characters and marks come back unchanged" {
  text = "a\tb 日本語 e\u{301}\u{302}\t🙂 "
  expect written(text, each(1..20)).text() == text
}

test "a carriage return goes to the start of the row, even after a full one" {
  var cells = written("0123456789abcdefghij")
  cells.move_to_column(0)
  cells.put('X')
  expect cells.text() == "0123456789Xbcdefghij"
}

test "the cursor moves between the line's own rows only" {
  var cells = written("0123456789ab")
  expect not cells.move_rows(1) and not cells.move_rows(-2)
  expect cells.move_rows(-1)
  cells.put('X')
  expect cells.text() == "01X3456789ab"
}

test "inserting, deleting and erasing stay inside the row" {
  var cells = written("0123456789ab")
  expect cells.move_rows(-1)
  cells.insert(2)
  expect cells.text() == "01  234567ab"
  cells.delete(3)
  expect cells.text() == "0134567   ab"
  cells.erase_right(99)
  expect cells.text() == "01        ab"
  cells.erase_below()
  expect cells.text() == "01"
}

test "a wide character takes two columns" {
  var cells = written("日本x")
  cells.move_to_column(2)
  cells.put('語')
  expect cells.text() == "日語x"
}

test "the cursor keeps its place in the text when the width changes" {
  var cells = written("0123456789ab")
  cells.resize(8)
  cells.move_to_column(0)
  cells.put('X')
  expect cells.text() == "01234567X9ab"
}
