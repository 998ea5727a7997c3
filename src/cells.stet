// The line that a terminal's cursor is on, with all the rows that it has wrapped onto. Programs
// edit that line in place, so this is what gives the text that was finally left there. A command of
// several lines is edited as a whole, so it's kept as one line too, with breaks in it.
import unicode

// More marks than this on one character get cells of their own, which bounds a cell's size.
const max_cluster_bytes = 64
pub const tab_width = 8

pub type Columns = Int where 1 <= it <= 0xffff

// A covered cell is the rest of the tab or the wide character before it. A skipped one ends a row
// that had no room for a wide character. A wiped one is a space that was written over text.
type Cell = blank | covered | skipped | wiped | char(Char) | cluster(Text)

fn Cell.is_space(self) -> Bool { self is :blank | :wiped | :char(' ') }

// What a line has below the cursor's row. Readline pads a full row with a space, to make it wrap.
pub type Below = nothing | padding | text

pub type Cells {
  pub readonly columns: Columns,
  pub readonly height: Size = 1,  // Erasing a row doesn't take it out of the line.
  pub readonly has_breaks: Bool = false,  // A row that isn't full then ends in a line break.
  lead: Text = "",  // The text before the cells, which nothing can change any more.
  cells: List<Cell> = [],
  at: Size = 0,
  pub readonly column: Size = 0,  // This is `at % columns`, which is too slow for every character.
  // The cursor stays on a row's last cell after writing it, and moves on at the next character.
  is_wrap_pending: Bool = false,
}

pub fn Cells.new(columns: Columns) -> Cells { Cells { columns } }

pub fn Cells.resize(edit self, columns: Columns) {
  if @has_breaks { return @resize_rows(columns) }
  if columns == @columns { return }
  @columns = columns
  @column = @at % columns
  @height = max(@cells.size.ceil_div(columns), @row() + 1)
}

// Each row keeps its place, since that's where the editor will erase it before it draws it again.
pub fn Cells.resize_rows(edit self, columns: Columns) {
  if columns == @columns { return }
  var cells = List<Cell>()
  for row in 0..@cells.size.ceil_div(@columns) {
    cells.grow_to(row * columns, :blank)
    cells.extend(@cells[row * @columns..].first_items(min(columns, @columns)))
  }

  row = @row()
  @cells = cells
  @columns = columns
  @move_to(row, min(@column, columns - 1))
}

// The cell that the next character will go in.
pub fn Cells.cursor(self) -> Size {
  if @is_wrap_pending { @at + 1 } else { @at }
}

pub fn Cells.row(self) -> Size { @at / @columns }

fn Cells.row_start(self) -> Size { @at - @column }

fn Cells.row_end(self) -> Size { @row_start() + @columns }

pub fn Cells.below(self) -> Below {
  if @rows_below() == 0 { return :nothing }
  lower = @cells[min(@row_end(), @cells.size)..]
  if @has_breaks {
    return if lower.all(cell => cell.is_space()) { :nothing } else { :text }
  }

  if lower is [] | [:wiped | :char(' ')] { :padding } else { :text }
}

pub fn Cells.rows_below(self) -> Size { @height - @row() - 1 }

// Whether nothing shows from the start of the cursor's row on.
pub fn Cells.is_past_text(self) -> Bool {
  @cells[min(@row_start(), @cells.size)..].all(cell => cell.is_space())
}

// Goes to the start of the next row, which is added if there's none.
pub fn Cells.break_row(edit self) {
  @has_breaks = true
  @height = max(@height, @row() + 2)
  @move_to(@row() + 1, 0)
}

// An editor can also break a line with no line feed, by wiping the rest of a full row.
pub fn Cells.look_for_breaks(edit self) {
  upper = @cells.first_items((@height - 1) * @columns)
  @has_breaks = @has_breaks or upper.chunks(@columns).any(row => is_wiped(row))
}

// Whether a row's text goes on in the next.
fn wraps(row: [Cell], columns: Columns) -> Bool {
  row.size == columns and row.last() is not some(:blank) and not is_wiped(row)
}

// Readline shortens a row by writing spaces over its end. Just one may be the space between words.
fn is_wiped(row: [Cell]) -> Bool {
  spaces = row[(row.find_last_where(cell => not cell.is_space()) else -1) + 1..]
  spaces.size > 1 and spaces.any(cell => cell is :wiped)
}

pub fn Cells.text(self) -> Text {
  last = @cells.find_last_where(cell => cell is not :blank) else return @lead
  @text_before(last + 1)
}

// How many rows at the line's end have been left blank, not counting its first.
pub fn Cells.erased_rows(self) -> Size {
  if @has_breaks { return 0 }
  @height - 1 - (@cells.find_last_where(cell => cell is not :blank) else 0) / @columns
}

pub fn Cells.text_before(self, end: Size) -> Text {
  if not @has_breaks { return text_of(@cells.first_items(end), @lead) }
  var text = @lead
  for start in 0..min(end, @cells.size) by @columns {
    row = @cells[start..].first_items(@columns)
    size = (row.find_last_where(cell => cell is not :blank) else -1) + 1
    text.add(text_of(row.first_items(min(size, end - start))))
    if start + @columns <= end and not wraps(row, @columns) { text.push('\n') }
  }

  text
}

fn text_of(cells: [Cell], lead: Str = "") -> Text {
  var text: Text = lead
  text.reserve(cells.size)
  for cell in cells {
    match cell {
      :blank | :wiped => text.push(' ')
      :covered | :skipped => {}
      :char(char) => text.push_char(char)
      :cluster(cluster) => text.add(cluster)
    }
  }

  text
}

pub fn Cells.put(edit self, char: Char) {
  width = width_of(char)
  if width == 0 and @attach_mark(char) { return }
  if width == 2 and @cursor() % @columns == @columns - 1 { @write(:skipped) }
  @write(:char(char))
  if width == 2 { @write(:covered) }
}

pub fn width_of(char: Char) -> Int {
  if char is ' '..='~' { 1 } else { unicode.char_width(char) }
}

// With wrapping off, the cursor stops at the row's last cell, and what follows is written there.
pub fn Cells.put_in_row(edit self, char: Char) {
  @is_wrap_pending = false
  room = @columns - @column
  if char == '\t' {
    if @tab_distance() < room { @tab() } else { @move_to_column(@columns - 1) }
  } else if width_of(char) <= room {
    @put(char)
  }

  @is_wrap_pending = false
}

pub fn Cells.previous_char(self) -> Char? {
  :char(char) =
    try @cells.first_items(@cursor()).last_where(cell => cell is not :covered) else return none
  char
}

// Adds the plain characters that the bytes begin with, if they only lengthen the line's last row.
// Returns how many it took.
pub fn Cells.extend(edit self, bytes: [u8]) -> Size {
  if @at != @cells.size or @is_wrap_pending { return 0 }
  room = bytes.first_items(@columns - 1 - @column)
  count = room.find_where(byte => byte is not ' '..='~') else room.size
  for byte in room[..count] { @cells.push(:char(Char(byte))) }
  @at += count
  @column += count
  count
}

fn Cells.write(edit self, take cell: Cell) {
  if @is_wrap_pending {
    @at += 1
    @column = @at % @columns
    @height = max(@height, @row() + 1)
  }

  if @at < @cells.size {
    wipes = cell is :char(' ') and @cells[@at] is not :blank | :char(' ')
    @cut_before(@at)
    @cut_before(@at + 1)
    @cells[@at] = if wipes { :wiped } else { cell }
  } else {
    @cells.grow_to(@at, :blank)
    @cells.push(cell)
  }

  @is_wrap_pending = @column == @columns - 1
  if not @is_wrap_pending {
    @at += 1
    @column += 1
  }
}

// A tab or a wide character can't be changed in part, so one that's cut here leaves blanks.
fn Cells.cut_before(edit self, at: Size) {
  if @cells.get(at) is not some(:covered) { return }
  start = @cells[..at].find_last_where(cell => cell is not :covered) else 0
  end = at + (@cells[at..].find_where(cell => cell is not :covered) else (@cells.size - at))
  for cut in start..end { @cells[cut] = :blank }
}

// A tab would have another width in another column, so it leaves blanks too before it's moved.
fn Cells.prepare_to_shift(edit self) {
  @cut_before(@at)
  for at in @at..min(@row_end(), @cells.size) {
    if @cells[at] is not :char('\t') { continue }
    @cut_before(at + 1)
    @cells[at] = :blank
  }
}

fn Cells.attach_mark(edit self, mark: Char) -> Bool {
  before = @cells.first_items(@cursor())
  base = before.find_last_where(cell => cell is not :covered) else return false
  match @cells[base] {
    :wiped => @cells[base] = :cluster(" {mark}")
    :char(char) => @cells[base] = :cluster("{char}{mark}")
    :cluster(text) if text.size < max_cluster_bytes => @cells[base] = :cluster("{text}{mark}")
    else => return false
  }

  true
}

fn Cells.tab_distance(self) -> Int { tab_width - @cursor() % @columns % tab_width }

// A tab stays a tab at the end of the line. Anywhere else it only moves the cursor.
pub fn Cells.tab(edit self) {
  distance = @tab_distance()
  if @cursor() < @cells.size { return @move_to_column(@column + distance) }
  @write(:char('\t'))
  for _ in 1..distance { @write(:covered) }
}

// The cursor stops at the row's edges, as it does in a terminal.
pub fn Cells.move_to_column(edit self, column: Int) {
  start = @row_start()
  @column = column.clamp(0, @columns - 1)
  @at = start + @column
  @is_wrap_pending = false
}

pub fn Cells.move_to(edit self, row: Size, column: Size) {
  require row < @height and column < @columns

  @at = row * @columns + column
  @column = column
  @is_wrap_pending = false
}

// Returns false, and doesn't move, if the row isn't one of this line's.
pub fn Cells.move_rows(edit self, rows: Int) -> Bool {
  start = @row_start() + rows * @columns
  if start < 0 or start >= @cells.size { return false }
  @at = start + @column
  @is_wrap_pending = false
  true
}

fn Cells.erase(edit self, from: Size, to: Size) {
  @cut_before(from)
  @cut_before(to)
  if to >= @cells.size { return @cells.truncate(from) }
  for at in from..to { @cells[at] = :blank }
}

// After a full row, this keeps the last character, as most terminals do.
pub fn Cells.erase_right(edit self, count: Size) {
  @erase(@cursor(), min(@cursor() + count, @row_end()))
}

pub fn Cells.erase_left(edit self) { @erase(@row_start(), @at + 1) }

pub fn Cells.erase_below(edit self) { @erase(@cursor(), @cells.size) }

// Pulls the rest of the row to the left, over the cells at the cursor.
pub fn Cells.delete(edit self, count: Size) {
  end = min(@row_end(), @cells.size)
  @prepare_to_shift()
  @cut_before(min(@at + count, end))
  for at in @at..end {
    @cells[at] = if at + count < end { @cells[at + count] } else { :blank }
  }
}

// Pushes the rest of the row to the right, and off its edge.
pub fn Cells.insert(edit self, count: Size) {
  if @at >= @cells.size { return }
  end = min(@row_end(), @cells.size + count)
  @prepare_to_shift()
  @cut_before(max(end - count, @at))
  @cells.grow_to(end, :blank)
  for at in reverse @at..end {
    @cells[at] = if at - count >= @at { @cells[at - count] } else { :blank }
  }
}

// An empty line that has this one's memory.
pub fn Cells.cleared(take self) -> Cells {
  @cells.clear()
  Cells { columns: @columns, cells: take @cells }
}

// Removes the rows below the cursor's, if there are any, and returns them as a line.
pub fn Cells.split_off_below(edit self) -> Cells? {
  height = @rows_below()
  if height == 0 { return none }
  @height -= height
  Cells { columns: @columns, height, cells: @cells.split_off(min(@row_end(), @cells.size)) }
}

// Takes in a line that began at this row, and that this one has just gone on to.
pub fn Cells.lay_over(edit self, under: Cells, row: Size) {
  @cells.grow_to(row * @columns, :blank)
  covered = @cells.size - row * @columns
  if covered < under.cells.size { @cells.extend(under.cells[covered..]) }
  @height = max(@height, row + under.height)
}

// The text of the rows above the cursor's.
pub fn Cells.earlier_rows(self) -> Text { @text_before(@row_start()) }

// The text from the start of this row on.
pub fn Cells.text_from(self, row: Size) -> Text {
  text_of(@cells[min(row * @columns, @cells.size)..])
}

pub fn Cells.drop_first_rows(edit self, count: Size) {
  require count <= @row()

  end = count * @columns
  @height -= count
  @lead.clear()
  @cells.remove_range(0, min(end, @cells.size))
  @at -= end
}

// Takes the cells of the text's first bytes out of the rows, and returns how many there were. The
// text stays the same.
pub fn Cells.set_aside(edit self, size: Size) -> Size {
  if @has_breaks or @rows_below() > 0 or size <= @lead.size { return 0 }
  var count = 0
  while count < @cells.size and (@lead.size < size or @cells[count] is :covered) {
    @lead.add(text_of(@cells[count..=count]))
    count += 1
  }

  // A CR has taken the cursor to the start of the last row, whichever that now is.
  has_returned = @column == 0 and not @is_wrap_pending
  after_cursor = max(@cells.size - @cursor(), 0)
  @cells.remove_range(0, count)
  @cells.retain(cell => cell is not :skipped)
  @height = max(@cells.size.ceil_div(@columns), 1)
  next = if has_returned { (@height - 1) * @columns } else { max(@cells.size - after_cursor, 0) }
  @is_wrap_pending = next == @height * @columns
  @at = if @is_wrap_pending { next - 1 } else { next }
  @column = @at % @columns
  count
}
