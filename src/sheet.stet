// The rows that Python 3.13's editor draws its command on. It redraws them freely, so they're kept
// apart from the page, which only gets the prompt. None of them can then be taken for output.
//
// The editor hides the cursor while it draws, unless it's inserting or replacing one character.
// That tells its text from a background job's.
import extra/tui
import ./cells { Cells, Columns, width_of }
import ./page { Rows }
import ./prompts

// The editor wraps its lines by itself, so the window's width doesn't matter to a row.
const row_cells = 0xffff

// Whose the next character is.
type Pen =
  | idle
  | drawing
  | replacing(Char)  // Unless more text follows this one, which makes both a job's.
  | interrupted      // A job is printing.
  | returned         // It has just printed a CR.

pub type Sheet {
  pub height: Rows,
  pub readonly prompt: Text? = none,  // It's none until that has been drawn.
  rows: List<Cells> = [],
  first_row: Size = 0,  // The prompt's upper lines are above it.
  top: Size = 0,        // The first row that's in the window.
  row: Size = 0,
  column: Size = 0,
  pen: Pen = :drawing,
  has_jumped: Bool = false,  // It then only prints a line feed to scroll.
  is_inserting: Bool = false,
  has_deleted: Bool = false,
  may_be_garbled: Bool = false,
}

// `is_cut` says that the text lacks rows that were never drawn. A command that's taller than the
// window may also have rows that were changed while they were out of it.
pub data Drawn { text: Text, is_cut: Bool, is_tall: Bool, may_be_garbled: Bool }

pub fn Sheet.new(height: Rows) -> Sheet { Sheet { height } }

fn Sheet.move_to(edit self, row: Int, column: Int) {
  @row = row.clamp(@top, @top + @height - 1)
  @column = column.clamp(0, row_cells - 3)
}

// The cursor's row.
fn Sheet.cells(edit self) -> edit Cells {
  @rows.grow_to(@row + 1, Cells.new(row_cells))
  @rows[@row].move_to_column(@column)
  @rows[@row]
}

fn Sheet.write(edit self, char: Char) {
  @cells().put(char)
  @move_to(@row, @rows[@row].cursor())
}

// Call this at a pause, and before anything that only the editor prints.
pub fn Sheet.resume(edit self) {
  if @pen is :replacing(char) { @write(char) }
  if @pen is not :drawing { @pen = :idle }
}

// Returns the prompt, if it has just been drawn for the first time.
pub fn Sheet.show_cursor(edit self, is_shown: Bool) -> Text? {
  @resume()
  @pen = if is_shown { :idle } else { :drawing }
  if not is_shown or @prompt is not none { return none }
  @first_row = @row
  @prompt = @cells().text()
  @prompt
}

// Returns the text that's a job's.
pub fn Sheet.put(edit self, char: Char) -> Text {
  if replace(edit @is_inserting, false) {
    @cells().insert(width_of(char))
    @write(char)

    // After a deletion to make room, the editor is wrong about its column, and goes by that.
    if replace(edit @has_deleted, false) { @column = width_of(char) + 1 }
  } else if @pen is :drawing {
    @write(char)
  } else if @pen is :idle and @column < tui.display_width(@cells().text()) {
    @pen = :replacing(char)
  } else {
    return "{@interrupt(false)}{char}"
  }

  ""
}

// Call this for a CR, or a line feed that isn't the editor's move. Returns a job's text before it.
pub fn Sheet.interrupt(edit self, is_return: Bool) -> Text {
  if @pen is :drawing { @may_be_garbled = true }
  before = replace(edit @pen, if is_return { :returned } else { :interrupted })
  if before is :replacing(char) { "{char}" } else { "" }
}

// The editor has the terminal add no CR to a line feed, so after both it must be gone.
pub fn Sheet.has_returned(self) -> Bool { @pen is :returned }

pub fn Sheet.is_cleared(self) -> Bool { @rows.is_empty() and @prompt is not none }

// Moves down or up by a row, or scrolls. Returns false if that isn't the editor's doing.
pub fn Sheet.feed(edit self, is_down: Bool) -> Bool {
  if @pen is not :drawing { return false }
  if is_down and @has_jumped {
    @top += 1
  } else if not is_down and @top > 0 {
    @top -= 1
    @rows.truncate(@top + @height)
    if @top < @rows.size { @rows[@top] = Cells.new(row_cells) }
  }

  @move_to(@row + if is_down { 1 } else { -1 }, @column)
  true
}

// Returns false if the control sequence isn't the editor's.
pub fn Sheet.run(edit self, command: u8, count: Size, second: Size) -> Bool {
  is_editors = command is 'A'..='D' | 'H' | '@'
    or (command == 'J' and @has_jumped)
    or (command is 'K' | 'P' and @pen is :drawing)
  if not is_editors { return false }
  @resume()
  match command {
    'A' => @move_to(@row - count, @column)
    'B' => @move_to(@row + count, @column)
    'C' => @move_to(@row, @column + count)
    'D' => @move_to(@row, @column - count)
    'H' => {
      @move_to(@top + count - 1, second - 1)
      @has_jumped = true
    }
    'J' => @rows.truncate(@top)
    'K' => @cells().erase_below()
    '@' => @is_inserting = true
    else => {
      @cells().delete(count)
      @has_deleted = true
      @may_be_garbled = true
    }
  }

  true
}

// The command, without its prompts, and with its wrapped rows joined. It has any blank last line.
pub fn Sheet.command(self, columns: Columns) -> Drawn {
  rows = @rows[min(@first_row, @rows.size)..].map(cells => cells.text())
  size = (rows.find_last_where(row => not row.is_empty()) else -1) + 1
  (is_tall, may_be_garbled) = (@top > 0, @may_be_garbled)
  first = rows.first()?.strip_prefix(@prompt else "")
    else return Drawn { text: "", is_cut: true, is_tall, may_be_garbled }
  var text: Text = first, more: Text? = none
  for at in 1..size {
    (above, row) = (rows[at - 1], rows[at])
    if wraps(above, row, columns) {
      _ = text.pop()
      text.add(row)
      continue
    }

    more = more else prompts.leading_prompt(row)
    line = if more is some(prompt) { row.strip_prefix(prompt) } else { none }
    if line is none and is_tall { return Drawn { text, is_cut: true, is_tall, may_be_garbled } }
    text.add("\n{line else row}")
  }

  Drawn { text, is_cut: size > 0 and wraps(rows[size - 1], "", columns), is_tall, may_be_garbled }
}

// A row that goes on ends in a backslash, in the last column unless a wide character didn't fit.
fn wraps(row: Str, next: Str, columns: Columns) -> Bool {
  is_wide_next = next.decode_char(0) is some((char, _)) and width_of(char) == 2
  row.ends_with("\\") and tui.display_width(row) >= columns - if is_wide_next { 1 } else { 0 }
}
