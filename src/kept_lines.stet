// The lines of an earlier session. They stay in its file, which anything may have happened to, so
// each page is checked whenever it's read.
import file_details
import xxh
import ./lines { line_ends, page_bytes }

// Whole lines, as the session that wrote them described them.
pub data KeptPage { size: Size, line_count: Size, checksum: u64 }

pub fn KeptPage.of(text: [u8]) -> KeptPage {
  KeptPage {
    size: text.size,
    line_count: text.count(byte => line_ends.has(byte)),
    checksum: xxh.xxh64(text),
  }
}

// Divides whole lines into pages.
pub fn pages_of(text: [u8]) -> List<KeptPage> {
  var pages = List<KeptPage>(), start = 0
  while start < text.size {
    last = min(start + page_bytes, text.size) - 1
    end = last + (text[last..].find_in(line_ends) else panic("the lines are whole")) + 1
    pages.push(KeptPage.of(text[start..end]))
    start = end
  }

  pages
}

pub data PlacedPage { page: KeptPage, first_line: Size, offset: Size }

pub fn PlacedPage.end_line(self) -> Size { @first_line + @page.line_count }

// A kept session can't be trusted. Its lines from `next_line` on may still be right.
pub data Damaged { session: Size, next_line: Size }

pub Damaged is Shown {
  fn text(self) -> LogLine { "session {@session} is damaged or missing" }
}

// The file isn't held open, since there can be more sessions than descriptors.
pub type KeptLines {
  pub readonly session: Size,
  path: Path,
  pub readonly end: Size,  // The offset of the next page.
  pub readonly line_count: Size = 0,
  pages: List<PlacedPage> = [],
}

pub fn KeptLines.new(session: Size, path: Path, start: Size) -> KeptLines {
  KeptLines { session, path, end: start }
}

pub fn KeptLines.add(edit self, page: KeptPage) {
  @pages.push(PlacedPage { page, first_line: @line_count, offset: @end })
  @line_count += page.line_count
  @end += page.size
}

pub fn KeptLines.page_of(self, line: Size) -> PlacedPage {
  require line < @line_count

  @pages[@pages.partition_point(placed => placed.end_line() <= line)]
}

pub fn KeptLines.read(self, placed: PlacedPage) -> List<u8> {
  // Whatever the file holds, nothing comes back that doesn't match what its session wrote down.
  claim if succeeds { KeptPage.of(result) == placed.page }

  damaged = Damaged { session: @session, next_line: placed.end_line() }
  found = file_details.open_regular_file(@path)
      .read_exact(placed.offset, placed.page.size) catch _ {
    fail damaged
  }

  text = found else fail damaged
  if KeptPage.of(text) != placed.page { fail damaged }
  text
}
