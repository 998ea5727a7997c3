// How the browser's rows look.
import unicode
import extra/tui { Frame, Style }
import ./outline { Block }
import ./search
import ./sessions { BlockId, Sessions }

const dim = Style { dim: true }

pub fn duration_text(duration: Duration) -> Text {
  seconds = duration.seconds()
  if seconds < 1 { return "{duration.ms()}ms" }
  if seconds < 60 { return "{seconds}.{duration.ms() % 1000 / 100}s" }
  if seconds < 3600 { return "{seconds / 60}m{(seconds % 60).zero_pad(2)}s" }
  "{seconds / 3600}h{(seconds / 60 % 60).zero_pad(2)}m"
}

pub fn title(sessions: Sessions, id: BlockId) -> Text {
  block = sessions.block(id) else return sessions.earlier(id.session)?.title else ""
  command = block.command else return "(between commands)"
  command.text.replace("\n", " ⏎ ").replace("\t", " ")
}

// The word for a kept block, or session, that may lack some of its lines.
fn warning(sessions: Sessions, id: BlockId) -> Text? {
  state = try sessions.state(id)
  if state is :whole { none } else { state.name }
}

// How one side of a comparison is named.
pub fn run_text(sessions: Sessions, id: BlockId, now: MonotonicTime) -> Text {
  label = sessions.label(id)
  var words = List<Text>()
  if warning(sessions, id) is some(word) { words.push(word) }
  if sessions.block(id)?.is_partly_kept is some(true) { words.push("partly kept") }
  if not words.is_empty() { return "{label} ({words.join(", ")})" }
  block = sessions.block(id) else return label
  "{label} ({duration_text(block.duration(now))})"
}

// What's said of a block at the right of its heading.
fn facts(sessions: Sessions, id: BlockId, now: MonotonicTime) -> List<tui.Run> {
  block = sessions.block(id)
  var runs = if block is some(found) { findings(sessions, id, found) } else { [] }
  line_count = block?.line_count else sessions.outline(id.session).line_count
  noun = if line_count == 1 { "line " } else { "lines" }
  runs.push(tui.Run { text: "{line_count.with_commas()} {noun} ", style: dim })
  runs.push(
    if warning(sessions, id) is some(word) {
      tui.Run { text: " {word}", style: Style { color: :red } }
    } else if block is some(found) and found.command is not none {
      duration = duration_text(found.duration(now))
      if found.ended is none {
        tui.Run { text: " running {duration}", style: Style { color: :green } }
      } else {
        tui.Run { text: duration.pad_start(7) }
      }
    } else {
      tui.Run { text: " ".repeat(7) }
    }
  )

  runs
}

fn findings(sessions: Sessions, id: BlockId, block: Block) -> List<tui.Run> {
  var runs = List<tui.Run>()
  if sessions.compared_run(id) is some(previous) {
    label = sessions.label(previous)
    runs.push(
      if sessions.block(previous)?.digest == block.digest {
        tui.Run { text: "same as {label}  ", style: dim }
      } else {
        tui.Run { text: "differs from {label}  ", style: Style { color: :yellow } }
      }
    )
  }

  if block.lost_lines > 0 {
    runs.push(tui.Run {
      text: "{block.lost_lines.with_commas()} not saved  ",
      style: Style { color: :red },
    })
  }

  if block.is_partly_kept {
    runs.push(tui.Run { text: "partly kept  ", style: Style { color: :yellow } })
  }

  if block.used_full_screen { runs.push(tui.Run { text: "full screen  ", style: dim }) }
  runs
}

pub data Heading { id: BlockId, is_open: Bool, is_selected: Bool, is_marked: Bool }

pub fn put_heading(
  edit frame: Frame,
  y: Int,
  sessions: Sessions,
  heading: Heading,
  now: MonotonicTime,
) {
  id = heading.id
  var right = facts(sessions, id, now)

  // On a narrow screen, the command keeps a third of the row, and the last facts matter most.
  while tui.row_width(right) > frame.columns - frame.columns / 3 { _ = right.remove(0) }
  facts_start = frame.columns - tui.row_width(right)
  fold = if heading.is_open { "▾" } else { "▸" }
  label = if id.block is none { "" } else { "{sessions.label(id)} " }
  mark = if heading.is_marked { "★ " } else { "" }
  left = "{"  ".repeat(sessions.depth(id))}{fold} {label}{mark}{title(sessions, id)}"
  is_bold = id.block is none or sessions.block(id)?.command is not none
  style = Style { bold: is_bold, reverse: heading.is_selected }
  frame.put(0, y, tui.truncate(left, max(facts_start - 1, 0)), style)
  frame.put_row(facts_start, y, right)
}

pub fn put_margin(edit frame: Frame, y: Int, depth: Size, is_selected: Bool) {
  frame.put(2 * depth, y, if is_selected { "▶ " } else { "│ " }, Style { dim: not is_selected })
}

// Draws a line from the write position on, without its first `shift` columns, and marks the query.
pub fn append_line(edit frame: Frame, text: Str, shift: Size, style: Style, query: Str = "") {
  shown = visible_part(text, shift, frame.columns)
  var at = 0
  while not query.is_empty() and search.offset_in(shown[at..], query) is some(offset) {
    frame.append(shown[at..at + offset], style)
    at += offset + query.size
    frame.append(shown[at - query.size..at], Style { color: :yellow, reverse: true })
  }

  frame.append(shown[at..], style)
}

pub fn put_diff_line(edit frame: Frame, y: Int, line: Str, shift: Size) {
  if line.starts_with("⋯") { return frame.put(0, y, line, dim) }
  style = Style {
    color: match line[0] {
      '+' => :green
      '-' => :red
      else => :usual
    },
  }

  mark = line.first_bytes(1)
  frame.put(0, y, "{mark} ", style)
  append_line(edit frame, line[mark.size..], shift, style)
}

// How far to shift a line so that the query is in the first `columns` of it.
pub fn shift_to_show(text: Str, query: Str, columns: Size) -> Size {
  offset = search.offset_in(text, query) else return 0
  var column = 0
  for char in text[..offset].chars { column += width_at(column, char) }
  if column + tui.display_width(query) <= columns { 0 } else { max(column - columns / 3, 0) }
}

fn visible_part(text: Str, shift: Size, columns: Size) -> Text {
  var part = "", column = 0
  for char in text.chars {
    if column >= shift + columns { break }
    end = column + width_at(column, char)
    if char != '\t' and column >= shift {
      part.push_char(char)
    } else if end > shift {
      part.add(" ".repeat(end - max(column, shift)))
    }

    column = end
  }

  part
}

fn width_at(column: Int, char: Char) -> Int {
  if char == '\t' { 8 - column % 8 } else { unicode.char_width(char) }
}

pub fn put_bar(edit frame: Frame, y: Int, text: Str) {
  frame.put(0, y, text + " ".repeat(frame.columns), Style { reverse: true })
}
