// A line editor for the tracker's tests, which draws after "$ " as readline 8.2 does.

pub const columns = 24
const prompt = "$ "

pub table Snippet | text: Str {
  word            | "ls"
  two_lines       | "echo a\nls"
  line_break      | "ls\n"
  blank_lines     | "\nif a:\n\nb\n\n"
  tab             | "do\n\tls\nls"
  wrapped         | "abc def ghi jkl mno pqr stu"
  wrapped_lines   | "ls\n{"y".repeat(columns)}\n{"z".repeat(30)}"
}

pub type Action = paste(Snippet) | recall(Snippet) | letter | backspace | left | home | end | kill

pub type Readline {
  highlights: Bool,  // It shows a paste in reverse, and draws it again at the next key.
  text: Text = "",
  cursor: Size = 0,
  is_highlighted: Bool = false,
  shown: List<Text> = [prompt],
  row: Size = 0,
  column: Size = prompt.size,
}

pub fn Readline.new(highlights: Bool) -> Readline { Readline { highlights } }

fn lines_of(text: Str) -> List<Text> {
  "{prompt}{text}".split('\n').map(line => line.replace("\t", " ".repeat(8)))
}

// A row that's exactly full has an empty one below it.
fn rows_of(text: Str) -> List<Text> {
  lines_of(text).flat_map(line => {
    List.filled_by(line.size / columns + 1, row => "{line[row * columns..].first_bytes(columns)}")
  })
}

// The lines that are on the screen, without the blanks around them.
pub fn Readline.command(self) -> Text {
  lines_of(@text).map(line => "{line.trim_end()}").join("\n").trim_prefix("$").trim()
}

// Whether it ends in blank rows that Enter has to move down over, besides an empty last one.
pub fn Readline.is_above_blank_rows(self) -> Bool {
  rows = rows_of(@text.trim_suffix("\n"))
  @cursor < @text.size and rows[rows.size - 1].is_blank()
}

// Returns the keys, and what it prints for them.
pub fn Readline.act(edit self, action: Action) -> (Text, Text) {
  // Tabs stay at the start of their lines, where they're always as wide.
  if @text[@cursor..].starts_with("\t") or (action is :backspace and @text.has('\t')) {
    @cursor = @text.size
    return ("\u{5}", @draw())
  }

  (before, after) = (copy @text[..@cursor], copy @text[@cursor..])
  shorter = before.first_bytes(max(before.size - 1, 0))
  (keys, start, rest): (Text, Text, Text) = match action {
    :paste(snippet) => {
      ("\u{1b}[200~{snippet.text.replace("\n", "\r")}\u{1b}[201~", before + snippet.text, after)
    }
    :recall(snippet) => ("\u{1b}[A", snippet.text, "")
    :letter => ("Q", "{before}Q", after)
    :backspace => ("\u{7f}", shorter, after)
    :left => ("\u{1b}[D", shorter, @text[shorter.size..])
    :home => ("\u{1}", "", @text)
    :end => ("\u{5}", @text, "")
    :kill => ("\u{15}", "", after)
  }

  @text = start + rest
  @cursor = start.size
  answer = @draw()
  @is_highlighted = @highlights and action is :paste(_)
  (keys, answer)
}

pub fn Readline.clear(edit self) -> (Text, Text) {
  self = Readline { highlights: @highlights, text: @text, cursor: @cursor }
  ("\u{c}", "\u{1b}[H\u{1b}[2J{prompt}{@draw()}")
}

pub fn Readline.enter(edit self) -> (Text, Text) {
  redrawn = @draw()
  last = @shown.size - 1
  skips_last = @shown[last].is_empty() and @column == 0
  moved = @move_to_row(if skips_last { last - 1 } else { last })
  ("\r", redrawn + moved + if skips_last or not @shown[last].is_empty() { "\n" } else { "" })
}

fn Readline.move_to_row(edit self, row: Size) -> Text {
  from = replace(edit @row, row)
  if row <= from { return "\u{1b}[A".repeat(from - row) }
  @column = 0
  "\n".repeat(row - from) + "\r"
}

fn Readline.move_to(edit self, row: Size, column: Size) -> Text {
  moved = @move_to_row(row)
  from = replace(edit @column, column)
  if column < from - column { return moved + "\r" + "\u{1b}[C".repeat(column) }
  moved + "\u{1b}[C".repeat(max(column - from, 0)) + "\u{8}".repeat(max(from - column, 0))
}

// Draws each row from where it differs.
fn Readline.draw(edit self) -> Text {
  rows = rows_of(@text)
  var output = "", is_wrapping = false
  for row in 0..max(rows.size, @shown.size) {
    (was, now): (Text, Text) = (@shown.get(row) else "", rows.get(row) else "")
    first = if row == 0 { prompt.size } else { 0 }
    var from = first
    while not @is_highlighted
        and not is_wrapping
        and from < now.size
        and was.get(from) == now[from] {
      from += 1
    }

    if from == now.size and was.size <= now.size and not is_wrapping { continue }
    output.add(@move_to(row, from) + now[from..])
    @column = now.size
    if is_wrapping and now.is_empty() { output.add(" \r") }

    // One space in the last column would be the very same bytes as a line that wraps at a space.
    if was.size > now.size and row + 1 < rows.size and now.size < columns - 1 {
      output.add(" ".repeat(was.size - now.size))
      @column = was.size
    } else if was.size > now.size {
      output.add("\u{1b}[K")
    }

    is_wrapping = @column == columns
    if is_wrapping {
      @row += 1
      @column = 0
    }
  }

  @shown = rows
  @is_highlighted = false
  before = rows_of(@text[..@cursor])
  output + @move_to(before.size - 1, before[before.size - 1].size)
}
