// The text of every saved line, by number. A line ends in LF, or in CR if it's a piece of a huge
// one that the next continues. Only the start of each page is indexed, so the index stays small.
import ./spool { Limits, Spool }

const page_bytes = 16 << 10
const line_ends = ascii_set("\r\n")

data Page { first_line: Size, offset: Size }

// Whole lines, each with its ending. `next` is the number of the line after them.
pub data Excerpt { bytes: List<u8>, next: Size }

// The lines, without their endings.
pub fn Excerpt.lines(self) -> List<[u8]> {
  var lines = List<[u8]>(), start = 0
  while @bytes[start..].find_in(line_ends) is some(size) {
    lines.push(@bytes[start..start + size])
    start += size + 1
  }

  lines
}

pub type Transcript {
  pub readonly spool: Spool,
  pub readonly line_count: Size = 0,  // This leaves out the lines in `tail`.
  tail: List<u8> = [],
  tail_lines: Size = 0,
  pages: List<Page> = [Page { first_line: 0, offset: 0 }],
}

pub fn Transcript.new(folder: Path, limits: Limits) -> Transcript {
  Transcript { spool: Spool.new(folder, limits) }
}

// A new transcript that spills to the same place.
pub fn Transcript.empty_copy(self) -> Transcript { Transcript.new(@spool.folder, @spool.limits) }

// Has these whole lines, which may yet change, follow the saved ones until the next call or `add`.
pub fn Transcript.set_tail(edit self, take text: List<u8>) {
  @tail_lines = text.count(byte => line_ends.has(byte))
  @tail = text
}

// Adds whole lines.
pub fn Transcript.add(edit self, text: [u8]) {
  @set_tail([])
  for at, byte in text {
    if not line_ends.has(byte) { continue }
    @line_count += 1
    offset = @spool.size() + at + 1
    if offset - @pages[@pages.size - 1].offset >= page_bytes {
      @pages.push(Page { first_line: @line_count, offset })
    }
  }

  @spool.add(text)
}

fn Transcript.page_of(self, line: Size) -> Size {
  @pages.partition_point(page => page.first_line <= line) - 1
}

// The first line of the page that this one is on.
pub fn Transcript.page_start(self, line: Size) -> Size { @pages[@page_of(line)].first_line }

// Returns the lines in this range that are on the same page as the first.
pub fn Transcript.excerpt(self, from: Size, to: Size) -> Excerpt {
  require from < to <= @line_count + @tail_lines

  index = @page_of(from)
  page = @pages[index]
  following = @pages.get(index + 1)
  var bytes = @spool.read(page.offset, following?.offset else @spool.size())
  if following is none { bytes.extend(@tail) }
  next = min(to, following?.first_line else to)
  start = skip_lines(bytes, 0, from - page.first_line)
  Excerpt { bytes: copy bytes[start..skip_lines(bytes, start, next - from)], next }
}

fn skip_lines(bytes: [u8], from: Size, count: Size) -> Size {
  var at = from
  for _ in 0..count {
    at += (bytes[at..].find_in(line_ends) else panic("a page has its lines")) + 1
  }

  at
}

pub fn Transcript.line(self, number: Size) -> Text {
  bytes = @excerpt(number, number + 1).bytes
  bytes[..bytes.size - 1].utf8_lossy()
}
