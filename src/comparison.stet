// The differences between two blocks' results, as the lines of a diff.
import diff
import error
import ./results { Reader }
import ./sessions { BlockId, Scrollback, Sessions }
import ./transcript { Transcript }

const context_lines = 3

// Larger results are compared a window at a time. The diff is still right, but may be longer than
// it has to be.
pub const window_bytes = 2 << 20

// Each line starts with +, - or a space, or with ⋯ if it stands for several that are unchanged.
pub type Comparison {
  pub readonly before: BlockId,
  pub readonly after: BlockId,
  pub readonly lines: Transcript,
  pub readonly added: Size = 0,
  pub readonly removed: Size = 0,
  skipped: Size = 0,
}

// The part of a result that has been read but not yet compared.
type Window { scrollback: Scrollback, reader: Reader, text: List<u8> = [], is_last: Bool = false }

fn Window.new(sessions: Sessions, id: BlockId) -> Window {
  scrollback = sessions.trusted(id)
  Window { scrollback, reader: Reader.new(scrollback.outline, id.block) }
}

fn Window.fill(edit self, size: Size) {
  while @text.size < size and not @is_last {
    match @reader.next(@scrollback.outline, @scrollback.transcript) {
      some(lines) => @text.extend(lines.replace("\r", "\n"))
      none => @is_last = true
    }
  }
}

pub fn compare(
  sessions: Sessions,
  before: BlockId,
  after: BlockId,
  window_size: Size = window_bytes,
) -> Comparison {
  var left = Window.new(sessions, before), right = Window.new(sessions, after)
  var comparison = Comparison { before, after, lines: right.scrollback.transcript.empty_copy() }
  loop {
    left.fill(window_size)
    right.fill(window_size)
    is_last = left.is_last and right.is_last
    rows = diff.lines(left.text, right.text, context_lines)
    settled = if is_last { rows[..] } else { settled_rows(rows, window_size) }
    comparison.add_rows(settled)
    if is_last { break }

    left_used = settled.sum(row => if row.kind is :added { 0 } else { row.text.size })
    right_used = settled.sum(row => if row.kind is :removed { 0 } else { row.text.size })
    left.text.remove_range(0, left_used)
    right.text.remove_range(0, right_used)
  }

  comparison.add_skipped()
  comparison
}

// The changes at a window's end may only be there because of where it was cut, so they wait for the
// next window, unless that would leave too little done.
fn settled_rows(rows: [diff.Row], window_size: Size) -> [diff.Row] {
  last = rows.find_last_where(row => row.kind is :same | :collapsed) else return rows
  if rows[..=last].sum(row => row.text.size) * 4 < window_size { rows } else { rows[..=last] }
}

fn Comparison.add_rows(edit self, rows: [diff.Row]) {
  for row in rows {
    if row.kind is :collapsed {
      @skipped += row.text.count(byte => byte == '\n')
      continue
    }

    @add_skipped()
    @lines.add(concat([row.kind.mark(), row.text]))
    if row.kind is :added { @added += 1 }
    if row.kind is :removed { @removed += 1 }
    if @lines.spool.is_full() { fail error.other("there's no room on the disk for the diff") }
  }
}

fn Comparison.add_skipped(edit self) {
  if @skipped == 0 { return }
  @lines.add("⋯ {@skipped.with_noun("unchanged line", "unchanged lines")}\n")
  @skipped = 0
}
