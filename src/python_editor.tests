// A line editor for the tracker's tests, which draws as Python 3.13's does. Its line feeds are
// bare.

pub const columns = 24
pub const rows = 6

const hide = "\u{1b}[?25l"
const show = "\u{1b}[?25h"

pub table Code | text: Str {
  word         | "x"
  secret       | "TOKEN=1"
  line_break   | "TOKEN=2\n"
  function     | "def f(x):\n    return x\n\nf(2)"
  backslash    | "a = \\\n1"
  like_prompts | "'''\n... b\n>>> c'''"
  wide         | "{"y".repeat(17)}TOKEN{"z".repeat(30)}"
  tall         | "TOKEN\n{"1\n".repeat(rows)}2"
}

pub type Stroke = paste(Code) | recall(Code) | letter | backspace | left | new_line | clear

data Row { prompt: Text = "", text: Text = "" }

fn Row.shown(self) -> Text { @prompt + @text }

pub type PythonEditor {
  has_colors: Bool,
  pub readonly text: Text = "",
  cursor: Size = 0,
  screen: List<Row> = [],
  x: Int = 0,
  y: Int = 0,
  offset: Int = 0,      // The first row that's in the window.
  jumps: Bool = false,  // It knows where on the screen it is.
  is_hidden: Bool = false,
  output: Text = "",
}

pub fn PythonEditor.new(has_colors: Bool) -> PythonEditor { PythonEditor { has_colors } }

fn rows_of(text: Str) -> List<Row> {
  var laid_out = List<Row>()
  for number, line in text.split('\n').list() {
    var prompt = if number == 0 { ">>> " } else { "... " }, rest = line
    while prompt.size + rest.size >= columns {
      size = columns - 1 - prompt.size
      laid_out.push(Row { prompt, text: "{rest[..size]}\\" })
      rest = rest[size..]
      prompt = ""
    }

    laid_out.push(Row { prompt, text: rest })
  }

  laid_out
}

pub fn PythonEditor.is_tall(self) -> Bool { rows_of(@text).size > rows }

pub fn PythonEditor.start(edit self) -> Text {
  @draw()
  "\u{1b}[?2004h\u{1b}[?1h\u{1b}={replace(edit @output, "")}"
}

// Returns the keys, and what it prints for them.
pub fn PythonEditor.act(edit self, stroke: Stroke) -> (Text, Text) {
  keys: Text = match stroke {
    :paste(code) => {
      for at, line in code.text.split('\n').list() {
        if at > 0 { @insert("\n") }
        if at > 0 { @draw() }
        @insert(line)
      }

      "\u{1b}[200~{code.text.replace("\n", "\r")}\u{1b}[201~"
    }
    :recall(code) => {
      @text = code.text
      @cursor = @text.size
      "\u{1b}OA"
    }
    :letter => {
      @insert("Q")
      "Q"
    }
    :backspace => {
      start = max(@cursor - 1, 0)
      @text = @text[..start] + @text[@cursor..]
      @cursor = start
      "\u{7f}"
    }
    :left => {
      @cursor = max(@cursor - 1, 0)
      "\u{1b}OD"
    }
    :new_line => {
      @insert("\n")
      "\r"
    }
    :clear => {
      self = PythonEditor { ..self, screen: [], x: 0, y: 0, jumps: true }
      @output.add("\u{1b}[H\u{1b}[2J")
      "\u{c}"
    }
  }

  @draw()
  (keys, replace(edit @output, ""))
}

// Enter only runs a command from its last line.
pub fn PythonEditor.enter(edit self) -> (Text, Text) {
  keys = "\u{1b}OC".repeat(@text.size - @cursor) + "\r"
  @cursor = @text.size
  @draw()
  @move(0, rows_of(@text).size - 1)
  (keys, "{replace(edit @output, "")}\n\r\u{1b}[?2004l\u{1b}[?1l\u{1b}>")
}

fn PythonEditor.insert(edit self, text: Str) {
  @text.insert(@cursor, text)
  @cursor += text.size
}

fn PythonEditor.hide(edit self) {
  if not replace(edit @is_hidden, true) { @output.add(hide) }
}

fn step(distance: Int, back: Str, forward: Str) -> Text {
  if distance == 0 {
    ""
  } else {
    "\u{1b}[{distance.abs()}{if distance < 0 { back } else { forward }}"
  }
}

fn PythonEditor.move(edit self, x: Int, y: Int) {
  @output.add(
    if @jumps {
      "\u{1b}[{y - @offset + 1};{x + 1}H"
    } else {
      step(x - @x, "D", "C") + step(y - @y, "A", "B")
    }
  )
  @x = x
  @y = y
}

fn PythonEditor.draw(edit self) {
  var wanted = rows_of(@text)
  while not @jumps and @screen.size < min(wanted.size, rows) {
    @hide()
    @move(0, @screen.size - 1)
    @output.push('\n')
    @y += 1
    @screen.push(Row {})
  }

  @screen.grow_to(wanted.size, Row {})
  @jumps = @jumps or wanted.size > rows
  before = rows_of(@text[..@cursor])
  (x, y) = (before[before.size - 1].shown().size, before.size - 1)
  var offset = @offset.clamp(y - rows + 1, y)
  if offset == @offset and offset > 0 and wanted.size < offset + rows {
    offset = max(wanted.size - rows, 0)
  }

  var had = copy @screen[min(@offset, @screen.size)..].first_items(rows)
  if offset != @offset {
    @hide()
    @output.add(if offset < @offset { "\u{1b}[1;1H" } else { "\u{1b}[{rows};1H" })
  }

  while @offset != offset {
    is_up = offset < @offset
    @output.add(if is_up { "\u{1b}M" } else { "\n" })
    @offset += if is_up { -1 } else { 1 }
    had.grow_to(rows, Row {})
    had = if is_up { [Row {}] + had[..rows - 1] } else { had[1..] + [Row {}] }
  }

  visible = wanted[offset..].first_items(rows)
  for at, row in had {
    if visible.get(at) is some(new) {
      if new != row { @draw_row(offset + at, row, new) }
    } else {
      @hide()
      @move(0, offset + at)
      @output.add("\u{1b}[K")
    }
  }

  if replace(edit @is_hidden, false) { @output.add(show) }
  @move(x, y)
  @screen = wanted
}

// It leaves the cursor showing if just one character is inserted or replaced.
fn PythonEditor.draw_row(edit self, y: Int, was: Row, now: Row) {
  (before, after) = (was.shown(), now.shown())
  is_plain = not @has_colors or (was.prompt.is_empty() and now.prompt.is_empty())
  var x = 0
  while is_plain and x < after.size and before.get(x) == after[x] { x += 1 }
  is_insertion = is_plain and x < after.size and before[x..] == after[x + 1..]
  is_replacement =
    is_plain and x < min(before.size, after.size) and before[x + 1..] == after[x + 1..]
  if not is_insertion and not is_replacement { @hide() }
  @move(x, y)
  if is_insertion { @output.add("\u{1b}[1@") }
  if before.size > after.size { @output.add("\u{1b}[K") }
  drawn = if is_insertion or is_replacement { after[x..=x] } else { after[x..] }
  @output.add(if is_plain { "{drawn}" } else { "\u{1b}[1;35m{now.prompt}\u{1b}[0m{now.text}" })
  @x += drawn.size
}
