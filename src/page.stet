// The lines that are still on the screen, where a program can go back and change them. We don't
// know where on the screen they are, so the cursor only moves relative to them.
import ./cells { Cells, Columns }

pub type Rows = Int where 1 <= it <= 0xffff

// It stays with a line for as long as that's on the page.
pub type LineId = Size

// A line as it was left. `is_piece` says that the next one continues it.
pub data Left { id: LineId, text: Text, is_piece: Bool = false }

pub data Placed {
  id: LineId,
  cells: Cells,
  editor_cell: Size? = none,  // Where a line editor started.
  is_finished: Bool = false,  // A line feed has left it before.
  // It stands for a row whose line has been taken, so it's no line unless it's drawn on.
  is_borrowed: Bool = false,
  erased_from: Size? = none,  // The screen was last erased from the start of this row of it.
}

// Rows are numbered from where the cursor was when the page began.
pub type Page {
  pub line: Placed,  // The one that the cursor is on.
  pub readonly rows: Rows,
  above: Deque<Placed> = Deque(),
  below: List<Placed> = [],  // The nearest is last.
  rows_above: Size = 0,
  line_row: Int = 0,
  lowest_row: Int = 0,                // The lowest that the cursor had reached when it last moved.
  saved_cursor: (Int, Size)? = none,  // Its row counts from the top of the screen.
  last_id: LineId = 0,
  gone: List<Left> = [],
}

pub fn Page.new(columns: Columns, rows: Rows) -> Page {
  Page { line: Placed { id: 0, cells: Cells.new(columns) }, rows }
}

pub fn Page.resize(edit self, columns: Columns, rows: Rows) {
  @rows = rows
  @line.cells.resize(columns)
  for at in 0..@above.size { @above[at].cells.resize(columns) }
  for edit line in @below { line.cells.resize(columns) }
  @rows_above = @above.map(line => line.cells.height).sum()
  @lowest_row = @line_row + @line.cells.height - 1 + @below.sum(line => line.cells.height)
}

fn Page.new_line(edit self, take cells: Cells) -> Placed {
  @last_id += 1
  Placed { id: @last_id, cells }
}

fn Page.blank_line(edit self) -> Placed { @new_line(Cells.new(@line.cells.columns)) }

fn Page.cursor_row(self) -> Int { @line_row + @line.cells.row() }

// Until the page has filled the screen, there may be rows above this one.
fn Page.top_row(self) -> Int { max(max(@lowest_row, @cursor_row()) - @rows + 1, 0) }

// Text that wraps onto the line below makes it part of this one.
pub fn Page.put(edit self, char: Char) {
  var end = @line.cells.height
  if char == '\t' { @line.cells.tab() } else { @line.cells.put(char) }
  while end < @line.cells.height and @below.pop() is some(next) {
    @line.cells.lay_over(next.cells, end)
    end += next.cells.height
  }
}

// The rows below the cursor's become a line of their own.
fn Page.split(edit self) {
  if @line.cells.split_off_below() is some(rest) { @below.push(@new_line(rest)) }
}

// As in a terminal, the row then no longer wraps.
pub fn Page.erase_right(edit self) {
  // Readline can't get any lower than this row, so it leaves whatever has wrapped below it.
  if @line.cells.has_breaks and @line.cells.row() == @rows { return @line.cells.erase_below() }
  if @line.cells.has_breaks { return @line.cells.erase_right(@line.cells.columns) }
  @split()
  @line.cells.erase_below()
}

pub fn Page.erase_below(edit self) {
  if @line.cells.column == 0 { @line.erased_from = @line.cells.row() }
  @erase_right()
  @erase_lower_rows()
}

pub fn Page.erase_lower_rows(edit self) {
  @split()
  @below.clear()
}

// Ends the line at the cursor's row, and goes to the start of the next.
pub fn Page.feed(edit self) {
  if @line.cells.has_breaks { _ = @line.cells.split_off_below() }  // They were only the editor's.
  is_padded = @line.cells.below() is :padding
  @split()
  if is_padded { @below[@below.size - 1].cells.erase_below() }
  @line.is_finished = true
  @lowest_row = max(@lowest_row, @cursor_row() + 1)
  var spare: Cells? = none
  while @above.first() is some(first)
      and @line_row - @rows_above + first.cells.height <= @lowest_row - @rows + 1 {
    line = @pop_first()
    line.add_to(edit @gone)
    spare = line.cells
  }

  // Reusing a line's memory saves much of the time that plain output takes.
  if @below.is_empty() and take spare is some(cells) { @below.push(@new_line(cells.cleared())) }
  @step_down()
  @line.cells.move_to(0, 0)
}

// Goes to the start of the next row, which becomes part of the cursor's line.
pub fn Page.break_row(edit self) {
  is_new = @line.cells.rows_below() == 0
  @line.cells.break_row()
  if is_new and @below.pop() is some(next) { @line.cells.lay_over(next.cells, @line.cells.row()) }
}

fn Page.pop_first(edit self) -> Placed {
  first = @above.pop_front() else panic("there's a line above")
  @rows_above -= first.cells.height
  first
}

fn Page.step_down(edit self) {
  next = @below.pop() else @blank_line()
  @line_row += @line.cells.height
  @rows_above += @line.cells.height
  @above.push_back(replace(edit @line, next))
}

fn Page.step_up(edit self) {
  next = @above.pop_back() else Placed { ..@blank_line(), is_borrowed: true }
  @line_row -= next.cells.height
  if @rows_above > 0 { @rows_above -= next.cells.height }
  @below.push(replace(edit @line, next))
}

// The cursor stops at the screen's edges. But an editor can reach all of the last line, even if
// it's taller than the screen, so that the command comes out whole.
pub fn Page.move_rows(edit self, distance: Int) {
  from = @cursor_row()
  column = @line.cells.column
  @lowest_row = max(@lowest_row, from)
  highest = min(@lowest_row - @rows + 1, if @below.is_empty() { @line_row } else { from })
  target = (from + distance).clamp(highest, max(@lowest_row, @rows - 1))
  while target < @line_row { @step_up() }
  while target >= @line_row + @line.cells.height { @step_down() }
  @line.cells.move_to(target - @line_row, column)
}

pub fn Page.save_cursor(edit self) {
  @saved_cursor = (@cursor_row() - @top_row(), @line.cells.column)
}

pub fn Page.restore_cursor(edit self) {
  (row, column) = @saved_cursor else return
  @move_rows(@top_row() + row - @cursor_row())
  @line.cells.move_to_column(column)
}

// Rows that are pushed off the bottom of the screen are lost. The cursor has to be on a line's
// first.
pub fn Page.insert_rows(edit self, count: Size) {
  room = max(@lowest_row, @rows - 1) - @line_row
  for _ in 0..min(count, @rows) { @below.push(replace(edit @line, @blank_line())) }
  var rows = @below.sum(line => line.cells.height)
  while rows > room and not @below.is_empty() { rows -= @below.remove(0).cells.height }
}

// The cursor has to be on a line's first row.
pub fn Page.delete_rows(edit self, count: Size) {
  for _ in 0..min(count, @rows) {
    @split()
    @line = @below.pop() else @blank_line()
    @line.cells.move_to(0, 0)
  }
}

// Lets go of all of a huge line but its last row.
pub fn Page.cut_line(edit self) {
  @gone.append(@take_above())
  @gone.push(Left { id: @line.id, text: @line.cells.earlier_rows(), is_piece: true })
  @drop_first_rows(@line.cells.row())
}

pub fn Page.drop_first_rows(edit self, count: Size) {
  @line_row += count
  @line.cells.drop_first_rows(count)
  @line.editor_cell = none
  @line.erased_from = none
}

// Moves the cursor's line to the left, so that its first row begins after this much of its text.
pub fn Page.set_aside(edit self, size: Size) {
  count = @line.cells.set_aside(size)
  @line.editor_cell = @line.editor_cell.map(cell => max(cell - count, 0))
}

// The lower row of the cursor's line where its prompt has been drawn again, if any.
pub fn Page.redrawn_row(self, prompt: Str) -> Size? {
  row = try @line.erased_from
  is_redrawn = 0 < row <= @line.cells.row()
    and [row, 0].all(start => @line.cells.text_from(start).starts_with(prompt))
  if is_redrawn { row } else { none }
}

// Lets go of all the lines, and begins a new page.
pub fn Page.turn(edit self) {
  @gone.append(@above_cursor() + @from_cursor())
  @clear()
}

// Begins a new page, and loses this one's lines.
pub fn Page.clear(edit self) {
  self = Page { line: @blank_line(), rows: @rows, last_id: @last_id, gone: replace(edit @gone, []) }
}

// Loses the cursor's line and those below it.
pub fn Page.forget_line(edit self) {
  @line_row = @cursor_row()
  @below.clear()
  @line = Placed { ..@blank_line(), is_borrowed: true }
}

fn Placed.add_to(self, edit lines: List<Left>) {
  text = @cells.text()
  if @is_borrowed and text.is_blank() { return }
  lines.push(Left { id: @id, text })
  for _ in 0..@cells.erased_rows() { lines.push(Left { id: @id, text: "" }) }
}

pub fn Page.above_cursor(self) -> List<Left> {
  var lines = List<Left>()
  for line in @above { line.add_to(edit lines) }
  lines
}

// The cursor's line and those below it, as far as the last that has any text.
pub fn Page.from_cursor(self) -> List<Left> {
  var lines = List<Left>()
  @line.add_to(edit lines)
  for _, line in reverse @below { line.add_to(edit lines) }
  while lines.last() is some(last) and last.text.is_blank() { _ = lines.pop() }
  lines
}

// Returns the lines that have left the screen since the last call.
pub fn Page.take_gone(edit self) -> List<Left> { replace(edit @gone, []) }

pub fn Page.previous_line(self) -> LineId? { @above.last()?.id }

// The line before one that's above the cursor.
pub fn Page.line_above(self, id: LineId) -> LineId? {
  at = try @above.map(line => line.id).find(id)
  @above.get(at - 1)?.id
}

pub fn Page.has_lower_rows(self) -> Bool { @line.cells.rows_below() > 0 or not @below.is_empty() }

pub fn Page.is_above(self, id: LineId) -> Bool { @above.any(line => line.id == id) }

pub fn Page.has(self, id: LineId) -> Bool {
  @line.id == id or @is_above(id) or @below.any(line => line.id == id)
}

pub fn Page.is_gone(self, id: LineId) -> Bool { @gone.any(line => line.id == id) }

// Takes the lines as far as this one, but not the cursor's.
pub fn Page.take_through(edit self, id: LineId) -> List<Left> {
  if @gone.find_last_where(line => line.id == id) is some(at) {
    later = @gone.split_off(at + 1)
    return replace(edit @gone, later)
  }

  var lines = @take_gone()
  count = if id == @line.id {
    @above.size
  } else {
    (@above.map(line => line.id).find(id) else -1) + 1
  }

  for _ in 0..count { @pop_first().add_to(edit lines) }

  lines
}

// Nothing can change these lines afterward. What's drawn on their rows makes new ones.
pub fn Page.take_above(edit self) -> List<Left> {
  lines = @above_cursor()
  @above.clear()
  @rows_above = 0
  lines
}

pub fn Page.take_below(edit self) -> List<Left> {
  lines = @from_cursor().filter(line => line.id != @line.id)
  @below.clear()
  lines
}
