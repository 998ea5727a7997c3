// The folder that sessions are kept in. Several may share it, along with anyone's other files.
import error
import io
import ./keeper { Keeper }
import ./kept_files { FileId, Part }
import ./kept_session { KeptSession }
import ./room { Stored }

const turn_time = 10s

// A new session's own files, and the sessions before it, in order of number.
pub data Begun { folder: io.Folder, keeper: Keeper, earlier: List<KeptSession> }

pub fn begin(path: Path, max_bytes: Int) -> Begun {
  claim never uses files except [
    files.read,
    io.make_private_folders,
    io.Folder.open_to_edit,
    io.Folder.lock,
    io.File.lock,
    remove,
    Keeper.create,
  ]

  folder = io.Folder.open_to_edit(path) catch io.Error { reason: :missing, .. } {
    io.make_private_folders(path, durable: false)
    io.Folder.open_to_edit(path)
  }

  (keeper, numbers) = take_turn(folder, max_bytes)
  earlier = numbers.filter_map(number => KeptSession.load(folder, path, number))
  Begun { folder, keeper, earlier }
}

// For a session whose console didn't start. It would otherwise count as the latest.
pub fn Begun.discard(self) { remove(@folder, @keeper.session) }

// Sessions begin one at a time. Returns the new one, and the numbers of those that it can list.
fn take_turn(folder: io.Folder, max_bytes: Int) -> (Keeper, List<Size>) {
  claim before remove(_, number) {
    last room.to_remove returned chosen and chosen.any(gone => gone.number == number)
  }

  _turn = folder.lock(turn_time)
  ids = folder.list_names().filter_map(name => FileId.from_name(name)).sorted_by(id => id.session)
  number = Size.of((ids.last()?.session else 0) + 1) else fail error.other("it has no numbers left")
  stored = measure(folder, ids)
  for gone in room.to_remove(stored, max_bytes) { remove(folder, gone.number) }
  (Keeper.create(folder, number, Clock.now()), stored.map(session => session.number))
}

// The sessions that have a file of the program's own among these, which are in order.
fn measure(folder: io.Folder, ids: [FileId]) -> List<Stored> {
  var stored = List<Stored>()
  for id in ids {
    file = open_own(folder, id) else continue
    if stored.last()?.number != id.session {
      stored.push(Stored { number: id.session, bytes: 0, is_running: false })
    }

    edit session = stored[stored.size - 1]
    session.bytes += file.size() catch _ { 0 }
    file.lock(wait: 0s, shared: true) catch _ { session.is_running = true }
  }

  stored
}

// A file that can't be removed only takes up room, which is no reason not to begin.
fn remove(folder: io.Folder, session: Size) {
  claim before io.Folder.remove(_, name) {
    any open_own(_, id) returned some(_) { name == id.name() }
  }

  for part in Part.all {
    id = FileId { session, part }
    if open_own(folder, id) is not none {
      folder.remove(id.name(), durable: false) catch _ {}
    }
  }
}

// Returns none unless the program created this file.
fn open_own(folder: io.Folder, id: FileId) -> io.File? {
  header = id.header()
  {
    file = folder.open(id.name())
    if file.read_exact(0, header.size) == header.bytes { some(file) } else { none }
  } catch _ {
    none
  }
}
