// The text of every saved line, by number. Only the start of each page is indexed, so the index
// stays small.
import ./kept_lines { KeptLines }
import ./lines {
  count_lines, is_whole, line_ends, lines_of, page_bytes, start_is_unique, starts_at,
  starts_further,
}
import ./spool { Limits, Spool }

data PageStart { first_line: Size, offset: Size }

// Whole lines, each with its ending. `next` is the number of the line after them.
pub data Excerpt { bytes: List<u8>, next: Size }

// The lines, without their endings.
pub fn Excerpt.lines(self) -> List<[u8]> {
  var lines = List<[u8]>(), start = 0
  while @bytes[start..].find_in(line_ends) is some(size) {
    lines.push(@bytes[start..start + size])
    start += size + 1
  }

  lines
}

pub type Transcript {
  pub readonly spool: Spool,
  pub readonly line_count: Size = 0,  // This leaves out the lines in `tail`.
  tail: List<u8> = [],
  tail_lines: Size = 0,
  pages: List<PageStart> = [PageStart { first_line: 0, offset: 0 }],
  pub readonly kept: KeptLines? = none,  // An earlier session's lines are all here instead.
}
  claim @line_count == count_lines(@spool.contents) and @tail_lines == count_lines(@tail)
  claim @pages.first() == PageStart { first_line: 0, offset: 0 }
  claim every page in @pages { starts_at(@spool.contents, page.first_line, page.offset) }
  claim every method { (@kept is none) == (old @kept is none) }

// The saved lines, and then those that may yet change.
pub spec fn Transcript.text(self) -> [u8] { @spool.contents + @tail }

// The proofs about text are about this session's, and assume that the disk gives it back.
pub spec fn Transcript.is_intact(self) -> Bool { @kept is none and @spool.is_intact() }

pub fn Transcript.new(folder: Path, limits: Limits) -> Transcript {
  claim result.text().is_empty() and result.kept is none

  Transcript { spool: Spool.new(folder, limits) }
}

// The folder and the limits are for its empty copies.
pub fn Transcript.of_kept(take kept: KeptLines, folder: Path, limits: Limits) -> Transcript {
  claim result.kept is not none

  Transcript { spool: Spool.new(folder, limits), kept }
}

// A new transcript that spills to the same place.
pub fn Transcript.empty_copy(self) -> Transcript { Transcript.new(@spool.folder, @spool.limits) }

// Has these whole lines, which may yet change, follow the saved ones until the next call or `add`.
pub fn Transcript.set_tail(edit self, take text: List<u8>) {
  claim @spool.contents == old @spool.contents and @text() == @spool.contents + old text

  @tail_lines = text.count(byte => line_ends.has(byte))
  @tail = text
}

// Adds whole lines.
pub fn Transcript.add(edit self, text: [u8]) {
  claim @spool.contents == old @spool.contents + text and @text() == @spool.contents

  @set_tail([])
  for at, byte in text {
    invariant @line_count == count_lines(@spool.contents) + count_lines(text[..at])

    if not line_ends.has(byte) { continue }
    @line_count += 1
    offset = @spool.size() + at + 1
    if offset - @pages[@pages.size - 1].offset >= page_bytes {
      @pages.push(PageStart { first_line: @line_count, offset })
    }
  }

  @spool.add(text)
}

fn Transcript.page_of(self, line: Size) -> Size {
  @pages.partition_point(page => page.first_line <= line) - 1
}

// The first line of the page that this one is on.
pub fn Transcript.page_start(self, line: Size) -> Size {
  if @kept is some(kept) {
    kept.page_of(line).first_line
  } else {
    @pages[@page_of(line)].first_line
  }
}

// Returns the lines in this range that are on the same page as the first.
pub fn Transcript.excerpt(self, from: Size, to: Size) -> Excerpt {
  require from < to <= (@kept?.line_count else (@line_count + @tail_lines))
  claim if succeeds { from < result.next <= to }
  claim if succeeds and @is_intact() { result.bytes == lines_of(@text(), from, result.next) }

  if @kept is some(kept) { return kept_excerpt(kept, from, to) }
  index = @page_of(from)
  page = @pages[index]
  following = @pages.get(index + 1)
  var bytes = @spool.read(page.offset, following?.offset else @spool.size())
  if following is none { bytes.extend(@tail) }
  next = min(to, following?.first_line else to)
  start = skip_lines(bytes, 0, from - page.first_line)
  end = skip_lines(bytes, start, next - from)

  // Skipping whole lines from the page's start leads to the starts of `from` and of `next`.
  prove if @spool.is_intact() { bytes[start..end] == lines_of(@text(), from, next) } by {
    starts_further(@text(), page.first_line, page.offset, bytes[..start])
    starts_further(@text(), from, page.offset + start, bytes[start..end])
    start_is_unique(@text(), from, page.offset + start)
    start_is_unique(@text(), next, page.offset + end)
  }

  Excerpt { bytes: copy bytes[start..end], next }
}

fn kept_excerpt(kept: KeptLines, from: Size, to: Size) -> Excerpt {
  placed = kept.page_of(from)
  bytes = kept.read(placed)
  next = min(to, placed.end_line())
  start = skip_lines(bytes, 0, from - placed.first_line)
  Excerpt { bytes: copy bytes[start..skip_lines(bytes, start, next - from)], next }
}

fn skip_lines(bytes: [u8], from: Size, count: Size) -> Size {
  proved require from <= bytes.size
  claim from <= result <= bytes.size and is_whole(bytes[from..result], count)

  var at = from
  for done in 0..count {
    invariant from <= at <= bytes.size and is_whole(bytes[from..at], done)

    at += (bytes[at..].find_in(line_ends) else panic("a page has its lines")) + 1
  }

  at
}

pub fn Transcript.line(self, number: Size) -> Text {
  claim if succeeds and @is_intact() {
    line = lines_of(@text(), number, number + 1)
    line.size > 0 and result.bytes == line[..line.size - 1].utf8_lossy().bytes
  }

  bytes = @excerpt(number, number + 1).bytes
  bytes[..bytes.size - 1].utf8_lossy()
}
