// Turns a program's output into plain lines, and follows the terminal modes that it sets.
import ./cells { Below, Columns }
import ./cursor { Cursor }
import ./key_reports { KeyReports, number_in }
import ./page { LineId, Page, Rows }
import ./sheet { Sheet }

// A line that outgrows this is passed on in pieces, so that it needn't fit in memory.
const max_line_cells = 64 << 10

// Only this much of an escape sequence is kept, to send again if the browser interrupts it.
const max_sequence_bytes = 8 << 20

// Tmux passes on what's in a string that starts so, where each ESC is doubled.
const tmux_wrapper = "\u{1b}Ptmux;"

// CAN cancels a string in xterm. Tmux acts on it unless it's spoiled, as the "!" does for base64,
// and in a picture it only stops at ST. The second ESC keeps that from being a plain end to the
// string.
const cancel_string = "!\u{18}\u{1b}\u{18}\u{1b}\\"

pub type LineEnding =
  | line_break
  | cursor_moved  // The screen was cleared, or the cursor jumped to a place that we can't tell.
  | overflow      // The next Line continues this one.
  | unfinished    // The cursor is still on it.

// A line editor turns bracketed paste on just before it prints its prompt, and off once it has a
// command. `is_editing` says that it's on, and `editor_start` where in this line that happened.
pub data Line {
  id: LineId = 0,
  text: Text,
  cursor: Size,  // This and `editor_start` are offsets in the text. It ends a finished line.
  ending: LineEnding,
  is_editing: Bool = false,
  editor_start: Size? = none,
}

pub data Modes {
  is_on_alternate_screen: Bool = false,
  is_full_screen: Bool = false,  // It is, and the program that switched to it hasn't died there.
  has_bracketed_paste: Bool = false,
  shows_cursor: Bool = true,
  wraps: Bool = true,
  key_reports: KeyReports = KeyReports.new(),
}

type State =
  | text
  | character
  | escape
  | control_sequence
  | string
  | escape_in_string
  | editor_above  // An editor has begun by moving up. Python 3.13's then prints a line feed.

// What takes a terminal out of an unfinished sequence, and what later puts it back in.
pub data Interruption { stop: Text, restart: List<u8> }

pub type Scanner {
  pub readonly modes: Modes = Modes {},
  // The start of an escape sequence or a character whose end hasn't arrived.
  pub readonly unfinished: List<u8> = [],
  pub readonly ending: LineEnding? = none,  // What the scanner has stopped at.
  state: State = :text,
  pub readonly cursor: Cursor,
  pub page: Page,
  pub sheet: Sheet? = none,  // It's there while Python 3.13's editor is running.
  // Unless it's none, this collects the characters, and CR. BS stands for any other move back, or
  // to another row.
  pub printed: Text? = none,
  pub readonly is_in_readline: Bool = false,  // It's readline that has moved down in this line.
}

pub fn Scanner.new(columns: Columns, rows: Rows) -> Scanner {
  Scanner { cursor: Cursor.new(columns, rows), page: Page.new(columns, rows) }
}

pub fn Scanner.resize(edit self, columns: Columns, rows: Rows) {
  @cursor.resize(columns, rows)
  @page.resize(columns, rows)
  if edit @sheet is some(sheet) { sheet.height = rows }
}

// Returns how many of the bytes it read. It stops where a line may end, and then needs `end_line`,
// `stay_in_line` or `break_row`. It doesn't stop for what's drawn on the alternate screen.
pub fn Scanner.push(edit self, bytes: [u8]) -> Size {
  require @ending is none

  var at = 0
  while at < bytes.size and @ending is none {
    // Most output is plain text, which is much quicker to take a run at a time.
    is_plain = @state is :text and @printed is none and @sheet is none and bytes[at] is ' '..='~'
    count = if is_plain { @page.line.cells.extend(bytes[at..]) } else { 0 }
    if count == 0 {
      @read(bytes[at])
    } else {
      @cursor.put_plain(bytes[at..at + count], @modes.wraps)
    }

    at += max(count, 1)
  }

  at
}

pub fn Scanner.end_line(edit self) {
  @is_in_readline = false
  match @ending.take() else :unfinished {
    :line_break => @page.feed()
    :cursor_moved => @page.turn()
    :overflow => @page.cut_line()
    :unfinished => {}
  }
}

// Has a line feed move to the line's next row, as it does in an editor.
pub fn Scanner.stay_in_line(edit self) {
  @ending = none
  _ = @page.line.cells.move_rows(1)
}

// Has a line feed move to the next line of a command of several.
pub fn Scanner.break_row(edit self, is_readline: Bool) {
  @ending = none
  @is_in_readline = is_readline
  @page.break_row()
  if @page.line.cells.cursor() > max_line_cells { @finish_line(:overflow) }
}

pub fn Scanner.below(self) -> Below { @page.line.cells.below() }

pub fn Scanner.current_line(self) -> Line {
  ending = @ending else :unfinished
  text: Text = match ending {
    :overflow => @page.line.cells.earlier_rows()
    :line_break if @below() is :padding => @page.line.cells.text().trim_suffix(" ")
    else => @page.line.cells.text()
  }

  Line {
    id: @page.line.id,
    cursor: if ending is :unfinished {
      @offset(@page.line.cells.cursor(), text)
    } else {
      text.size
    },
    editor_start: @page.line.editor_cell.map(cell => @offset(cell, text)),
    text,
    ending,
    is_editing: @modes.has_bracketed_paste,
  }
}

pub fn Scanner.interruption(self) -> Interruption {
  // Some terminals have acted on the string by now, so it's finished for all of them.
  if @state is :escape_in_string and not @is_for_tmux() {
    return Interruption { stop: "\\", restart: [0x1b] }
  }

  // So is a wrapper that has nothing unfinished in it, and another takes whatever follows.
  escape = if @state is :escape_in_string { "\u{1b}" } else { "" }
  if @unfinished.strip_prefix(tmux_wrapper) is some(inside)
      and inside[..inside.size - escape.size] is [] | [.., 0x07] | [.., 0x1b, '\\'] {
    stop = "\u{1b}\\".trim_prefix(escape)
    return Interruption { stop, restart: concat([tmux_wrapper, escape]) }
  }

  is_string = @unfinished is [0x1b, ']' | 'P' | '_', ..]
  stop = if is_string { cancel_string } else { "\u{18}" }
  if @unfinished.size < max_sequence_bytes { return Interruption { stop, restart: @unfinished } }

  // The rest of one that's too long goes in a sequence of the same kind that means nothing.
  Interruption { stop, restart: concat([@unfinished[..2], "!!!"]) }
}

// For when a program has died on the alternate screen, and left the shell there.
pub fn Scanner.forget_full_screen(edit self) { @modes.is_full_screen = false }

// The text leaves out the blank cells at the line's end, so a cell can be past it.
fn Scanner.offset(self, cell: Size, text: Str) -> Size {
  min(@page.line.cells.text_before(cell).size, text.size)
}

fn Scanner.finish_line(edit self, ending: LineEnding) {
  if @modes.is_full_screen { return @page.clear() }
  @ending = ending
  if ending is :cursor_moved and @page.line.cells.text().is_blank() { @end_line() }
}

fn Scanner.read(edit self, byte: u8) {
  // Unless it's doubled for tmux, that ESC has ended the string, and begins the next sequence.
  if @state is :escape_in_string and not (byte == 0x1b and @is_for_tmux()) { @read_text(0x1b) }
  match @state {
    :text => @read_text(byte)
    :editor_above if byte == '\n' => @open_sheet()
    :editor_above => {
      @enter(:text)
      @read_text(byte)
    }
    :character => @read_character(byte)
    :string if byte == 0x07 and not @is_for_tmux() => @enter(:text)
    :string if byte == 0x1b => {
      @keep(byte)
      @state = :escape_in_string
    }
    :escape_in_string => {
      @keep(byte)
      @state = :string
    }
    _ if byte is 0x1b | 0x18 | 0x1a => @read_text(byte)  // ESC, CAN and SUB end any sequence.
    :string => @keep(byte)
    _ if byte < ' ' => @read_control(byte)
    :escape => @read_escape(byte)
    :control_sequence => {
      @keep(byte)
      if byte >= '@' {
        is_above = @unfinished == "\u{1b}[1A".bytes and @is_editor_starting()
        @run_control_sequence(copy @unfinished[2..@unfinished.size - 1], byte)
        @enter(if is_above { :editor_above } else { :text })
      }
    }
  }
}

fn Scanner.is_editor_starting(self) -> Bool {
  @modes.has_bracketed_paste
    and not @modes.shows_cursor
    and not @modes.is_full_screen
    and @sheet is none
    and @page.line.editor_cell == @page.line.cells.cursor()
}

// The line feed only takes the cursor back down, and leaves it in its column.
fn Scanner.open_sheet(edit self) {
  @enter(:text)
  @cursor.move_rows(1)
  @move_rows(1)
  @sheet = Sheet.new(@page.rows)
}

fn Scanner.is_for_tmux(self) -> Bool { @unfinished.starts_with(tmux_wrapper) }

fn Scanner.enter(edit self, state: State) {
  @state = state
  @unfinished.clear()
}

fn Scanner.keep(edit self, byte: u8) {
  if @unfinished.size < max_sequence_bytes { @unfinished.push(byte) }
}

fn Scanner.read_text(edit self, byte: u8) {
  match byte {
    ' '..='~' => @put(Char(byte))
    0x1b | 0xc2..=0xf4 => {
      @enter(if byte == 0x1b { :escape } else { :character })
      @keep(byte)
    }
    0x18 | 0x1a => @enter(:text)
    0x80..=0xff => @put('\u{fffd}')
    else => @read_control(byte)
  }
}

fn Scanner.read_character(edit self, byte: u8) {
  if byte is not 0x80..=0xbf {
    @enter(:text)
    @put('\u{fffd}')
    return @read_text(byte)
  }

  @keep(byte)
  size = match @unfinished[0] {
    0..=0xdf => 2
    0xe0..=0xef => 3
    else => 4
  }

  if @unfinished.size < size { return }
  char = if @unfinished.decode_char(0) is some((decoded, _)) { decoded } else { '\u{fffd}' }
  @enter(:text)
  if char is not '\u{80}'..='\u{9f}' { @put(char) }
}

fn Scanner.put(edit self, char: Char) {
  @cursor.put(char, @modes.wraps)
  edit sheet = @sheet else return @put_on_page(char)
  @put_all_on_page(sheet.put(char))
}

fn Scanner.put_all_on_page(edit self, text: Str) {
  for char in text.chars { @put_on_page(char) }
}

fn Scanner.put_on_page(edit self, char: Char) {
  if @modes.wraps { @page.put(char) } else { @page.line.cells.put_in_row(char) }
  @record(char)
  if @page.line.cells.cursor() > max_line_cells { @finish_line(:overflow) }
}

fn Scanner.record(edit self, char: Char) {
  if edit @printed is some(printed) and not @modes.is_full_screen { printed.push_char(char) }
}

fn Scanner.move_to_column(edit self, column: Int) {
  if column < @page.line.cells.column { @record('\u{8}') }
  @page.line.cells.move_to_column(column)
}

fn Scanner.read_control(edit self, byte: u8) {
  match byte {
    '\n' | 0x0b | 0x0c => {
      @cursor.move_rows(1)
      if edit @sheet is some(sheet) {
        if sheet.feed(true) { return }
        if sheet.has_returned() { @sheet = none } else { @put_all_on_page(sheet.interrupt(false)) }
      }

      @finish_line(:line_break)
    }
    '\r' => {
      if edit @sheet is some(sheet) { @put_all_on_page(sheet.interrupt(true)) }
      @record('\r')
      @cursor.move_to_column(0)
      @page.line.cells.move_to_column(0)
    }
    0x08 => {
      @cursor.move_columns(-1)
      @move_to_column(@page.line.cells.column - 1)
    }
    '\t' => @put('\t')
    0x0e | 0x0f => @cursor.shift(byte == 0x0e)
    else => {}
  }
}

fn Scanner.read_escape(edit self, byte: u8) {
  @keep(byte)
  if byte < '0' { return }  // There's more, as in ESC ( B.
  if @unfinished is [_, '(' | ')', _] { @cursor.set_charset(@unfinished[1] == '(', byte) }
  if @unfinished.size > 2 { return @enter(:text) }
  match byte {
    '[' => @state = :control_sequence
    ']' | 'P' | 'X' | '^' | '_' | 'k' => @state = :string
    else => {
      if byte is 'D' | 'M' {
        @cursor.move_rows(if byte == 'D' { 1 } else { -1 })
      }

      if byte == 'E' { @cursor.feed_and_return() }
      if byte == 'M' and not (edit @sheet is some(sheet) and sheet.feed(false)) { @move_rows(-1) }
      if byte == '7' { @save_cursor() }
      if byte == '8' { @restore_cursor() }
      if byte is 'D' | 'E' { @finish_line(:line_break) }
      if byte == 'c' {
        @finish_line(:cursor_moved)
        @modes = Modes {}
        @sheet = none
        @cursor.reset()
      }

      @enter(:text)
    }
  }
}

fn Scanner.run_control_sequence(edit self, parameters: [u8], command: u8) {
  if parameters.strip_prefix("?") is some(numbers) and command is 'h' | 'l' {
    for number in numbers.split(';') { @set_mode(number.to_int(), command == 'h') }
    return
  }

  @modes.key_reports.read(parameters, command, @modes.is_on_alternate_screen)
  if command == 'm' and parameters.all(byte => byte is '0'..=';') {
    return @cursor.set_style(parameters)
  }

  (first, rest) = parameters.cut(';')
  number = number_in(first) else return
  second = if rest is some(later) { number_in(later) else 0 } else { 0 }
  @cursor.run(command, number, second)
  count = max(Int(number), 1)
  if edit @sheet is some(sheet) and sheet.run(command, count, second) { return }
  match command {
    'A' => @move_rows(-count)
    'B' => @move_rows(count)
    'C' => @move_to_column(@page.line.cells.column + count)
    'D' => @move_to_column(@page.line.cells.column - count)
    'E' | 'F' => {
      @move_rows(if command == 'E' { count } else { -count })
      @move_to_column(0)
    }
    'G' => @move_to_column(count - 1)
    'H' | 'f' | 'd' => @finish_line(:cursor_moved)
    'J' if number == 0 => @page.erase_below()
    'J' if number <= 2 => @finish_line(:cursor_moved)
    'L' | 'M' if @modes.is_full_screen or @page.line.cells.row() > 0 => @finish_line(:cursor_moved)
    'L' => @page.insert_rows(count)
    'M' => @page.delete_rows(count)
    's' if parameters.is_empty() => @save_cursor()
    'u' if parameters.is_empty() => @restore_cursor()
    'K' => {
      if number != 1 { @page.erase_right() }
      if number != 0 { @page.line.cells.erase_left() }
    }
    'P' => @page.line.cells.delete(count)
    'X' => @page.line.cells.erase_right(count)
    '@' => @page.line.cells.insert(count)
    'b' => @repeat(count)
    else => {}
  }
}

// Programs only repeat a character within a row, and a few bytes shouldn't make a huge line.
fn Scanner.repeat(edit self, count: Int) {
  char = @page.line.cells.previous_char() else return
  for _ in 0..min(count, @page.line.cells.columns) { @put(char) }
}

fn Scanner.save_cursor(edit self) {
  @page.save_cursor()
  @cursor.save(@modes.is_on_alternate_screen)
}

fn Scanner.restore_cursor(edit self) {
  if not @modes.is_full_screen { @page.restore_cursor() }
  @cursor.restore(@modes.is_on_alternate_screen)
}

fn Scanner.move_rows(edit self, rows: Int) {
  @record('\u{8}')
  if @modes.is_full_screen { @page.clear() } else { @page.move_rows(rows) }
}

fn Scanner.set_mode(edit self, number: Int?, is_on: Bool) {
  match number {
    some(6) => @cursor.set_origin(is_on)
    some(7) => @modes.wraps = is_on
    some(25) => {
      @modes.shows_cursor = is_on
      if edit @sheet is some(sheet) and sheet.show_cursor(is_on) is some(prompt) {
        @put_all_on_page(prompt)
      }
    }
    some(47 | 1047 | 1049) => {
      @sheet = none
      @finish_line(:cursor_moved)
      if is_on != @modes.is_on_alternate_screen { @cursor.change_screen(is_on, number == 1049) }
      @modes.is_on_alternate_screen = is_on
      @modes.is_full_screen = is_on
      if not is_on { @modes.key_reports.leave_full_screen() }
    }
    some(1048) if is_on => @cursor.save(@modes.is_on_alternate_screen)
    some(1048) => @cursor.restore(@modes.is_on_alternate_screen)
    some(2004) => {
      @modes.has_bracketed_paste = is_on

      // After Ctrl-C, the editor still tidies its sheet once it has turned this off.
      if is_on and @sheet.take() is some(sheet) and sheet.is_cleared() { @page.forget_line() }
      if is_on { @page.line.editor_cell = @page.line.cells.cursor() }

      // If Enter takes readline to an empty last row, it prints no further line feed.
      if not is_on and @is_in_readline and @page.line.cells.is_past_text() {
        @finish_line(:line_break)
      }
    }
    else => {}
  }
}
