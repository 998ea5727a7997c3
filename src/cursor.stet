// Follows the terminal's cursor, and the position that a program has saved. A terminal has one
// place for that, which the browser needs for the cursor itself, so it has to be saved again
// afterward.
//
// The terminal is never asked, so the session is taken to have begun at the top of the screen. If
// it began lower, distances are still right until the screen scrolls or the cursor jumps.
import ./cells { Columns, tab_width, width_of }
import ./page { Rows }

// A style that's built of more than this has lost its start.
const max_pen_bytes = 4096

// `pen` has the sequences that have set the style since it was reset.
data Look { pen: List<u8> = [], charsets: Charsets = Charsets {} }

fn Look.sequences(self) -> List<u8> { concat(["\u{1b}[m", @pen, @charsets.sequences()]) }

// A program shifts to the second, often to draw lines.
data Charsets { first: u8 = 'B', second: u8 = 'B', is_shifted: Bool = false }

fn Charsets.sequences(self) -> List<u8> {
  [0x1b, '(', @first, 0x1b, ')', @second, if @is_shifted { 0x0e } else { 0x0f }]
}

// What a terminal saves. After a full row, the column is one past the last.
data Place { row: Size = 0, column: Size = 0, look: Look = Look {}, is_from_margin: Bool = false }

// The character that has just filled a row.
data Edge { text: Text, column: Size, look: Look }

pub type Cursor {
  columns: Columns,
  rows: Rows,
  at: Place = Place {},
  edge: Edge? = none,
  top: Size = 0,  // These are the first and the last of the rows that scroll.
  bottom: Size,
  // Xterm saves a position for each screen, and others just the last that a program asked for.
  on_main_screen: Place = Place {},
  is_main_wanted: Bool = false,  // That one was asked for, and not left by a change of screen.
  last_saved: Place? = none,
}

pub fn Cursor.new(columns: Columns, rows: Rows) -> Cursor {
  Cursor { columns, rows, bottom: rows - 1 }
}

pub fn Cursor.reset(edit self) { self = Cursor.new(@columns, @rows) }

pub fn Cursor.resize(edit self, columns: Columns, rows: Rows) {
  if (columns, rows) == (@columns, @rows) { return }
  self = Cursor { ..self, columns, rows, top: 0, bottom: rows - 1 }
  @move_to(@at.row, @at.column)
}

fn Cursor.column(self) -> Size { min(@at.column, @columns - 1) }

fn Cursor.move_to(edit self, row: Int, column: Int) {
  @at.row = row.clamp(0, @rows - 1)
  @at.column = column.clamp(0, @columns - 1)
  @edge = none
}

// In origin mode, rows count from the top margin, and the cursor stays between the two.
fn Cursor.jump_to(edit self, row: Size, column: Int) {
  @move_to(if @at.is_from_margin { min(@top + row, @bottom) } else { row }, column)
}

pub fn Cursor.set_origin(edit self, is_from_margin: Bool) {
  @at.is_from_margin = is_from_margin
  @jump_to(0, 0)
}

pub fn Cursor.move_to_column(edit self, column: Int) { @move_to(@at.row, column) }

pub fn Cursor.move_columns(edit self, distance: Int) { @move_to_column(@column() + distance) }

// It stops at a margin, or else the screen scrolls there.
pub fn Cursor.move_rows(edit self, distance: Int) {
  highest = if @at.row >= @top { @top } else { 0 }
  lowest = if @at.row <= @bottom { @bottom } else { @rows - 1 }
  @move_to((@at.row + distance).clamp(highest, lowest), @at.column)
}

pub fn Cursor.feed_and_return(edit self) {
  @move_rows(1)
  @at.column = 0
}

fn Cursor.tab(edit self, count: Int) {
  if @at.column < @columns {
    @move_to_column((@at.column / tab_width + count) * tab_width)
  }
}

pub fn Cursor.put(edit self, char: Char, wraps: Bool) {
  if char == '\t' { return @tab(1) }
  width = width_of(char)
  if width == 0 {
    if edit @edge is some(edge) and edge.text.size < max_pen_bytes { edge.text.push_char(char) }
    return
  }

  if not wraps { return @move_columns(width) }
  if @at.column + width > @columns { @feed_and_return() }
  if @at.column + width >= @columns {
    @edge = Edge { text: "{char}", column: @at.column, look: @at.look }
  }

  @at.column = min(@at.column + width, @columns)
}

// The same for printable ASCII, but quicker.
pub fn Cursor.put_plain(edit self, text: [u8], wraps: Bool) {
  if @at.column + text.size < @columns {
    @at.column += text.size
  } else {
    for byte in text { @put(Char(byte), wraps) }
  }
}

// Follows a control sequence. A number that's left out is 0.
pub fn Cursor.run(edit self, command: u8, first: Size, second: Size) {
  count = max(first, 1)
  match command {
    'A' | 'F' => @move_rows(-count)
    'B' | 'E' => @move_rows(count)
    'C' | 'a' => @move_columns(count)
    'D' => @move_columns(-count)
    'G' | '`' => @move_to_column(count - 1)
    'H' | 'f' => @jump_to(count - 1, second - 1)
    'I' => @tab(count)
    'Z' => @move_to_column((@column().ceil_div(tab_width) - count) * tab_width)
    'd' => @jump_to(count - 1, @at.column)
    'e' => @move_to(@at.row + count, @at.column)
    'r' => @set_margins(count - 1, (if second == 0 { @rows } else { min(second, @rows) }) - 1)
    'J' | 'K' | 'P' | 'S' | 'T' | 'X' | '@' => @edge = none  // That cell may have changed.
    else => {}
  }

  is_row_change = command is 'L' | 'M' and @top <= @at.row <= @bottom
  if command is 'E' | 'F' or is_row_change { @move_to_column(0) }
}

fn Cursor.set_margins(edit self, top: Size, bottom: Size) {
  if top >= bottom { return }
  @top = top
  @bottom = bottom
  @jump_to(0, 0)
}

pub fn Cursor.set_style(edit self, codes: [u8]) {
  if codes.size > max_pen_bytes { return }
  (first, _) = codes.cut(';')
  edit pen = @at.look.pen
  if first.all(digit => digit == '0') or pen.size > max_pen_bytes { pen.clear() }
  if codes is [] | ['0'] { return }
  pen.extend("\u{1b}[")
  pen.extend(codes)
  pen.push('m')
}

pub fn Cursor.set_charset(edit self, is_first: Bool, charset: u8) {
  if is_first { @at.look.charsets.first = charset } else { @at.look.charsets.second = charset }
}

pub fn Cursor.shift(edit self, is_shifted: Bool) { @at.look.charsets.is_shifted = is_shifted }

pub fn Cursor.save(edit self, is_on_alternate_screen: Bool) {
  @last_saved = @at
  if is_on_alternate_screen { return }
  @on_main_screen = @at
  @is_main_wanted = true
}

// `saves` says that it's by mode 1049, which keeps the main screen's cursor meanwhile.
pub fn Cursor.change_screen(edit self, is_to_alternate: Bool, saves: Bool) {
  @edge = none
  if not saves { return }
  if not is_to_alternate { return @restore(false) }
  @on_main_screen = @at
  @is_main_wanted = false
}

pub fn Cursor.restore(edit self, is_on_alternate_screen: Bool) {
  @at = if is_on_alternate_screen { @last_saved else Place {} } else { @on_main_screen }
  @at.row = min(@at.row, @rows - 1)
  @at.column = min(@at.column, @columns)
  @edge = none
}

// What gives a blank screen this cursor.
pub fn Cursor.setup(self) -> List<u8> {
  margins = "\u{1b}[{@top + 1};{@bottom + 1}r"
  (origin, first_row) = if @at.is_from_margin { ("\u{1b}[?6h", @top) } else { ("", 0) }
  jump = "\u{1b}[{max(@at.row - first_row, 0) + 1};{@column() + 1}H"
  concat([margins, origin, jump, @at.look.sequences()])
}

// What brings back the rest, once the terminal has restored the cursor after the browser. Tmux
// restores neither the character sets nor a place past a row's end.
pub fn Cursor.after_browser(self, is_on_alternate_screen: Bool) -> List<u8> {
  charsets = if @at.look.charsets == Charsets {} {
    List<u8>()
  } else {
    @at.look.charsets.sequences()
  }

  saved = if is_on_alternate_screen {
    @last_saved
  } else if @is_main_wanted {
    @on_main_screen
  } else {
    none
  }

  if saved is some(place) and place != @at { return charsets + @save_again(is_on_alternate_screen) }
  if @edge is none { charsets } else { @path_to(self) }
}

// What goes to the saved position, saves it again, and comes back.
fn Cursor.save_again(self, is_on_alternate_screen: Bool) -> List<u8> {
  // A terminal that saves the cursor elsewhere for a change of screen hasn't lost anything, and
  // this leaves it so.
  save = if is_on_alternate_screen { "\u{1b}7" } else { "\u{1b}[?1049h\u{1b}[?1049l" }
  var there = self
  there.restore(is_on_alternate_screen)
  concat([@path_to(there), save, there.path_to(self)])
}

// Moves by distance where it can, so that the way back is right even if our rows aren't.
fn Cursor.path_to(self, other: Cursor) -> List<u8> {
  var path = List<u8>()
  if [@at.row, other.at.row].all(row => @top <= row <= @bottom) {
    path.extend(move_by(other.at.row - @at.row, "A", "B"))
  } else {
    path.extend("\u{1b}[{other.at.row + 1}d")
  }

  if other.edge is some(edge) {
    // Only writing a row's last cell leaves the cursor past it.
    path.extend(concat(["\u{1b}[{edge.column + 1}G", edge.look.sequences(), edge.text]))
  } else if @at.column == @columns and other.at.column < @columns {
    path.extend("\u{1b}[{other.column() + 1}G")
  } else {
    path.extend(move_by(other.column() - @column(), "D", "C"))
  }

  if other.edge is none and other.at.look == @at.look {
    path
  } else {
    path + other.at.look.sequences()
  }
}

fn move_by(distance: Int, back: Str, forward: Str) -> Text {
  if distance == 0 {
    ""
  } else {
    "\u{1b}[{distance.abs()}{if distance < 0 { back } else { forward }}"
  }
}
