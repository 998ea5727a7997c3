import system { FakeDisk }

with Fs, Disk, FileInfo, FileControl = FakeDisk.new()

// Lines of very different sizes, so that they fill many pages unevenly.
fn sample_line(number: Int) -> Text { "<{number}>" + "x".repeat(number * number % 37 * 100) }

fn sample() -> Transcript {
  var transcript = Transcript.new("/tmp", Limits { spill_bytes: 5000 })
  for number in 0..100 {
    transcript.add(sample_line(number) + if number == 7 { "\r" } else { "\n" })
  }

  transcript
}

test "every line reads back, from memory or from the disk" {
  transcript = sample()
  expect transcript.line_count == 100 and transcript.pages.size > 5
  for number in 0..100 { expect transcript.line(number) == sample_line(number) }
}

test "excerpts add up to the range" {
  transcript = sample()
  var next: Size = 10, bytes = List<u8>()
  while next < 90 {
    excerpt = transcript.excerpt(next, 90)
    bytes.extend(excerpt.bytes)
    next = excerpt.next
  }

  expect bytes == List.filled_by(80, at => "{sample_line(at + 10)}\n").join("").bytes
}
