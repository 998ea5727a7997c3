import system { FakeDisk }
import ./samples { sample }

with Fs, Disk, FileInfo, FileControl = FakeDisk.new()

fn diff_lines(before: [Text], after: [Text], window_size: Size = window_bytes) -> List<Text> {
  session = sample(["$ run"] + before + ["$ run"] + after)
  (first, second) = (BlockId { session: 0, block: 0 }, BlockId { session: 0, block: 1 })
  comparison = compare(session.sessions(), first, second, window_size)
  List.filled_by(comparison.lines.line_count, number => comparison.lines.line(number))
}

test "changes are shown with a few lines around them" {
  before = List.filled_by(10, n => "{n}")
  expect diff_lines(before, before[..8] + ["eight", "9"])
    == ["⋯ 5 unchanged lines", " 5", " 6", " 7", "-8", "+eight", " 9"]
  expect diff_lines([], []).is_empty()
}

// These lines are long, so that a few fill a page and a result takes many windows.
fn long_lines(numbers: [u8]) -> List<Text> { numbers.map(n => "{n % 5}".repeat(3000)) }

test "results that take many windows stay lined up" {
  before = List.filled_by(60, n => "{n} ".repeat(1000))
  lines = diff_lines(before, ["new"] + before, 20_000)
  expect lines.count(line => line.starts_with("+") or line.starts_with("-")) == 1
}

test "the diff turns one result into the other, at any window size" (a: List<u8>, b: List<u8>) {
  before = long_lines(a.first_items(20))
  after = long_lines(b.first_items(20))
  var rebuilt = List<Text>(), at = 0
  for line in diff_lines(before, after, each(1, 20_000, window_bytes)) {
    if line.strip_prefix("⋯ ") is some(note) {
      count = note.cut(' ').0.to_int() else panic("it starts with a count")
      rebuilt.extend(before[at..at + count])
      at += count
      continue
    }

    if line[0] != '-' { rebuilt.push(line[1..]) }
    if line[0] != '+' {
      expect line[1..] == before[at]
      at += 1
    }
  }

  expect rebuilt == after and at == before.size
}
