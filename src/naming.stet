// What a command's block is called, given the text that the console showed.
import extra/tui
import ./cells { Columns }
import ./page { Rows }

pub data Window { columns: Columns, rows: Rows }

// Blanks at the end of a line or of the command can't be seen, so they don't count. Nor can an
// editor show more rows than the window has, so "…" stands for the lines that don't fit.
pub fn name_of(prompt: Str, command: Str, window: Window) -> Text {
  var lines = List<Text>(), rows = 0
  for line in command.trim_end().split('\n') {
    start = if lines.is_empty() { prompt } else { "" }
    rows += max(tui.display_width(start + line.trim_end()).ceil_div(window.columns), 1)
    if rows > window.rows and not lines.is_empty() { return (lines + ["…"]).join("\n") }
    lines.push(line.trim_end())
  }

  lines.join("\n")
}

// Whether "…" stands for some of the command, or for all of it.
pub fn is_cut(name: Str) -> Bool { name == "…" or name.ends_with("\n…") }

// The same, or its first line is too tall itself. An editor then draws the others over its end.
pub fn may_lack_text(prompt: Str, name: Str, window: Window) -> Bool {
  is_cut(name) or tui.display_width(prompt + name.cut('\n').0) > window.columns * window.rows
}

// An editor that keeps to one row shows "<" or ">" at its ends, for what's beyond them.
pub fn is_scrolled(prompt: Str, row: Str, window: Window) -> Bool {
  is_full = window.columns - 2 <= tui.display_width(row.trim_end()) <= window.columns
  (row.starts_with("<") and not row.starts_with(prompt))
    or (is_full and row.trim_end().ends_with(">"))
}

const small = Window { columns: 4, rows: 3 }

expect name_of("$ ", "a \n\n b\n \n\n", small) == "a\n\n b"
expect name_of("$ ", "a\nb\nc\nd\ne", small) == "a\nb\nc\n…"
expect name_of("$ ", "ab\ncdef\ng", small) == "ab\ncdef\ng"
expect name_of("$ ", "abc\nd\ne", small) == "abc\nd\n…"
expect name_of("$ ", "a very long line", small) == "a very long line"
expect name_of("$ ", "a very long line\nb", small) == "a very long line\n…"
expect may_lack_text("$ ", "a very long line", small)
expect not may_lack_text("$ ", "a\nb\nc…", small)
