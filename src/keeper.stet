// Writes this session's blocks to its files, as they end. Lines go first, and then the record that
// speaks of them, so the files make sense wherever the writing stops.
import file_details
import io
import ./journal { Journal }
import ./kept_files { Chain, FileId, Record }
import ./kept_lines { KeptPage, pages_of }
import ./outline { Outline }
import ./transcript { Transcript }

const write_bytes = 64 << 10

// It locks its files for as long as it lasts, which tells other sessions that this one is running.
pub type Keeper {
  pub readonly session: Size,
  index: io.File,
  lines: io.File,
  chain: Chain,
  journal: Journal = Journal.new(),
  pub readonly next_line: Size = 0,  // The first that has yet to be written or passed over.
  seen_bytes: Size = 0,              // The transcript's size at the last write.
  pages: List<KeptPage> = [],        // Lines that have yet to be put in the index.
  is_closed: Bool = false,
  pub readonly problem: Text? = none,  // Why it has stopped.
}

// If it fails, it leaves no file behind.
pub fn Keeper.create(folder: io.Folder, session: Size, began: Moment) -> Keeper {
  // It removes no file that it hasn't just created.
  claim before io.Folder.remove(_, name) { io.Folder.create_new(_, name) returned _ }

  var chain = Chain.new(session)
  lines_id = FileId { session, part: :lines }
  lines = create_file(folder, lines_id, [])
  index_id = FileId { session, part: :index }
  index = create_file(folder, index_id, chain.add(Record { began })) catch e {
    folder.remove(lines_id.name(), durable: false)
    fail e
  }

  Keeper { session, index, lines, chain }
}

fn create_file(folder: io.Folder, id: FileId, start: [u8]) -> io.File {
  file = folder.create_new(id.name(), none, mode: 0o600)
  {
    file.lock(wait: 0s)
    file.add(concat([id.header(), start]))
  } catch e {
    folder.remove(id.name(), durable: false)
    fail e
  }

  file
}

// The transcript has all of the outline's lines. `is_last` ends the session. `undecided` is a
// running block that may yet turn out to be unwanted, so nothing is written from there on.
pub fn Keeper.keep(
  edit self,
  outline: Outline,
  transcript: Transcript,
  is_last: Bool,
  undecided: Size? = none,
) {
  // Nothing follows a failed write, so no record ever speaks of lines that weren't written.
  claim if old @problem is not none { io.File.add never called and @problem is not none }
  claim before io.File.add { io.File.add never failed }
  claim io.File.add never failed or @problem is not none

  // These are its only ways to a line, and the second only hashes them.
  claim never uses Transcript.excerpt except [Keeper.write_lines, Journal.catch_up]

  if @is_closed or @problem is not none { return }
  @is_closed = is_last
  @write(outline, transcript, is_last, undecided) catch e { @problem = "{e}" }
}

fn Keeper.write(
  edit self,
  outline: Outline,
  transcript: Transcript,
  is_last: Bool,
  undecided: Size?,
) {
  entries = @journal.catch_up(outline, transcript, is_last, undecided)
  has_record = is_last or not entries.is_empty()
  if not has_record and transcript.spool.size() - @seen_bytes < write_bytes { return }

  @seen_bytes = transcript.spool.size()
  check_is_there(@index)
  check_is_there(@lines)
  end = undecided.map(id => outline.spans[outline.blocks[id].first_span].start)
  @write_lines(outline, transcript, end else outline.line_count)
  if has_record {
    @index.add(@chain.add(Record { pages: replace(edit @pages, []), entries, is_last }))
  }
}

fn Keeper.write_lines(edit self, outline: Outline, transcript: Transcript, end: Size) {
  // No line is taken from a block that mustn't be kept.
  claim before Transcript.excerpt(_, from, to) {
    every span in outline.spans {
      if outline.is_secret(span.block) { span.end <= from or to <= span.start }
    }
  }

  var text = List<u8>()
  while @next_line < end {
    span = outline.spans[outline.span_of(@next_line)]
    if outline.is_kept(span.block) {
      excerpt = transcript.excerpt(@next_line, span.end)
      text.extend(excerpt.bytes)
      @next_line = excerpt.next
    } else {
      @next_line = span.end
    }

    if text.size < write_bytes and @next_line < end { continue }
    @lines.add(text)
    @pages.append(pages_of(text))
    text.clear()
  }
}

// Writing to a file that has been removed would succeed, and keep nothing.
fn check_is_there(file: io.File) {
  if file_details.metadata_of(file).links == 0 { fail file.error(:missing) }
}
