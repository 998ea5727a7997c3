// The folder that sessions are kept in. Several may share it, along with anyone's other files.
import error
import io
import ./keeper { Keeper }
import ./kept_files { FileId }
import ./kept_session { KeptSession }

const turn_time = 10s

// A new session's own files, and the sessions before it, in order of number.
pub data Begun { keeper: Keeper, earlier: List<KeptSession> }

pub fn begin(path: Path) -> Begun {
  folder = io.Folder.open_to_edit(path) catch io.Error { reason: :missing, .. } {
    io.make_private_folders(path, durable: false)
    io.Folder.open_to_edit(path)
  }

  (keeper, earlier) = take_turn(folder)
  Begun { keeper, earlier: earlier.filter_map(number => KeptSession.load(folder, path, number)) }
}

// Sessions begin one at a time. Returns the new one, and the numbers of those that it can list.
fn take_turn(folder: io.Folder) -> (Keeper, List<Size>) {
  _turn = folder.lock(turn_time)
  ids = folder.list_names().filter_map(name => FileId.from_name(name)).sorted_by(id => id.session)
  number = Size.of((ids.last()?.session else 0) + 1) else fail error.other("it has no numbers left")
  indexes = ids.filter(id => id.part is :index and open_own(folder, id) is not none)
  (Keeper.create(folder, number, Clock.now()), indexes.map(id => id.session))
}

// Returns none unless the program created this file.
fn open_own(folder: io.Folder, id: FileId) -> io.File? {
  header = id.header()
  {
    file = folder.open(id.name())
    if file.read_exact(0, header.size) == header.bytes { some(file) } else { none }
  } catch _ {
    none
  }
}
