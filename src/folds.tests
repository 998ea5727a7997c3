import system { FakeDisk }
import ./samples { ScriptLine, generated }

with Fs, Disk, FileInfo, FileControl = FakeDisk.new()

// Lists the visible rows the slow way. The samples nest only one deep.
fn visible_rows(outline: Outline, folds: Folds) -> List<Row> {
  var rows = List<Row>()
  for index, span in outline.spans {
    block = outline.blocks[span.block]
    if block.parent is some(parent) and not folds.is_open(outline, parent) { continue }
    if block.first_span == index { rows.push(Row { span: index, line: none }) }
    if not folds.is_open(outline, span.block) { continue }
    for line in span.start..span.end { rows.push(Row { span: index, line }) }
  }

  rows
}

test "stepping either way visits the visible rows" (script: List<ScriptLine>, toggled: List<u8>) {
  sample = generated([ScriptLine.command] + script)
  outline = sample.outline
  var folds = Folds.new()
  for number in toggled { folds.toggle(outline, number % outline.blocks.size) }
  rows = visible_rows(outline, folds)
  expect folds.first_from(outline, 0) == rows.first()
  expect folds.last_before(outline, outline.spans.size) == rows.last()
  for at, row in rows {
    expect folds.step(outline, row, :forward) == rows.get(at + 1)
    expect folds.step(outline, row, :backward) == rows.get(at - 1)
    expect folds.next_heading(outline, row, :forward) == rows[at + 1..].first_where(is_heading)
    expect folds.next_heading(outline, row, :backward) == rows[..at].last_where(is_heading)
  }
}

fn is_heading(row: Row) -> Bool { row.line is none }
