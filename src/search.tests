import system { FakeDisk }
import ./folds { Folds }
import ./samples { ScriptLine, generated, sample }

with Fs, Disk, FileInfo, FileControl = FakeDisk.new()

expect [offset_in("An Error", "error"), offset_in("an error", "Error")] == [3, none]

test "it finds the next matching row, as a scan of them all does" (script: List<ScriptLine>) {
  session = generated([ScriptLine.command] + script)
  var all_open = Folds.new()
  all_open.toggle_all()
  var rows: List<Row> = [folds.heading(session.outline, 0)]
  while all_open.step(session.outline, rows[rows.size - 1], :forward) is some(row) {
    rows.push(row)
  }

  direction = each(Direction.all)
  if direction is :backward { rows.reverse() }
  texts = rows.map(row => match row.line {
    some(line) => session.transcript.line(line)
    none => "{session.outline.blocks[row.block(session.outline)].command_text()}"
  })

  for at, row in rows {
    order = List.filled_by(rows.size, distance => (at + 1 + distance) % rows.size)
    expected = order.first_where(index => texts[index] == "green").map(index => rows[index])
    expect find(session.outline, session.transcript, "ree", row, direction) == expected
  }
}

test "it looks through a result of many pages, either way" {
  session = sample(["$ seq"] + List.filled_by(600, n => "<{n % 300}>{"-".repeat(200)}"))
  from = Row { span: 0, line: 290 }
  expect find(session.outline, session.transcript, "<5>", from, :forward)?.line == 305
  expect find(session.outline, session.transcript, "<5>", from, :backward)?.line == 5
}
