// An earlier session, as far as its files can be trusted. Only its index is read here.
import io
import ./journal { replay }
import ./kept_files { Chain, FileId, Record }
import ./kept_lines { KeptLines }
import ./outline { Outline }

pub type State =
  | whole
  | unfinished  // It was killed, is still running or stopped keeping.
  | damaged     // Its later blocks are left out.

pub data KeptSession {
  began: Moment,
  state: State = :unfinished,
  outline: Outline = Outline.new(),
  lines: KeptLines,
}

// Returns none if nothing of it can be trusted.
pub fn KeptSession.load(folder: io.Folder, path: Path, number: Size) -> KeptSession? {
  index = folder.open(FileId { session: number, part: :index }.name()).read_all() catch _ {
    return none
  }

  var chain = Chain.new(number)
  :record(first) = chain.next(index) else return none
  id = FileId { session: number, part: :lines }
  var session = KeptSession {
    began: try first.began,
    lines: KeptLines.new(number, try path.inside(id.name()), id.header().size),
  }

  // A running session adds its lines first, so by now the file has all that the index speaks of.
  lines_size = (folder.stat(id.name())?.size else 0) catch _ { 0 }
  now = Clock.monotonic()
  while session.state is :unfinished {
    match chain.next(index) {
      :record(record) => session.add(record, lines_size, now)
      :damaged => session.state = :damaged
      :end => break
    }
  }

  session
}

fn KeptSession.add(edit self, take record: Record, lines_size: Int, now: MonotonicTime) {
  for page in record.pages { @lines.add(page) }
  if @lines.end > lines_size {
    @state = :damaged
    return
  }

  if record.is_last { @state = :whole }
  for entry in take record.entries { replay(edit @outline, entry, now) }
}
