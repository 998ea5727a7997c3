import io
import system { FakeDisk }
import ./kept_lines { Damaged, pages_of }

with Fs, Disk, FileInfo, FileControl = FakeDisk.new()

// Lines of very different sizes, so that they fill many pages unevenly.
fn sample_line(number: Int) -> Text { "<{number}>" + "x".repeat(number * number % 37 * 100) }

fn sample() -> Transcript {
  var transcript = Transcript.new("/tmp", Limits { spill_bytes: 5000 })
  for number in 0..100 {
    transcript.add(sample_line(number) + if number == 7 { "\r" } else { "\n" })
  }

  transcript
}

test "every line reads back, from memory or from the disk" {
  transcript = sample()
  expect transcript.line_count == 100 and transcript.pages.size > 5
  for number in 0..100 { expect transcript.line(number) == sample_line(number) }
}

test "excerpts add up to the range" {
  transcript = sample()
  var next: Size = 10, bytes = List<u8>()
  while next < 90 {
    excerpt = transcript.excerpt(next, 90)
    bytes.extend(excerpt.bytes)
    next = excerpt.next
  }

  expect bytes == List.filled_by(80, at => "{sample_line(at + 10)}\n").join("").bytes
}

fn kept_sample() -> Transcript {
  text = List.filled_by(100, number => "{sample_line(number)}\n").join("")
  io.save("lines", "head{text}")
  var kept = KeptLines.new(7, "lines", 4)
  for page in pages_of(text) { kept.add(page) }
  Transcript.of_kept(kept, "/tmp", Limits {})
}

test "every kept line reads back" {
  transcript = kept_sample()
  expect transcript.page_start(50) > 0
  for number in 0..100 { expect transcript.line(number) == sample_line(number) }
}

test "a changed byte costs its page of kept lines, and no others" (at: Size, flip: u8) {
  transcript = kept_sample()
  edit bytes = Fs.files["lines"]
  bytes[4 + at % (bytes.size - 4)] ^= max(flip, 1)
  var damaged_pages = Set<Size>()
  for number in 0..100 {
    line = transcript.line(number) catch Damaged { session: 7, .. } {
      damaged_pages.add(transcript.page_start(number))
      continue
    }

    expect line == sample_line(number)
  }

  expect damaged_pages.size == 1
}

test "kept lines that are cut off or missing are damaged" {
  transcript = kept_sample()
  Fs.files["lines"].truncate(50_000)
  expect transcript.line(1) == sample_line(1)
  expect transcript.line(99) fails Damaged { session: 7, next_line: 100 }
  io.remove("lines")
  expect transcript.line(1) fails Damaged { .. }
}
