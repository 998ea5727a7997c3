import system { FakeDisk }
import ./listing { Listing }
import ./samples { ScriptLine, after_kept, keep, sample, texts }
import ./sessions { BlockId }

with Fs, Disk, FileInfo, FileControl = FakeDisk.new()

expect [offset_in("An Error", "error"), offset_in("an error", "Error")] == [3, none]

test "it finds the next matching row, as a scan of them all does" (
  kept: List<List<ScriptLine>>,
  script: List<ScriptLine>,
) {
  for earlier in kept.first_items(2) { keep(texts(earlier.first_items(12))) }
  session = after_kept(texts([ScriptLine.command] + script))
  sessions = session.sessions()
  var all_open = Listing.new(sessions.last())
  _ = all_open.toggle_all(BlockId { session: 0, block: none })
  first = all_open.first_of(sessions, 0) else panic("there's a command")
  var places = [first] + all_open.walk(sessions, first, :forward, 10_000)
  direction = each(Direction.all)
  if direction is :backward { places.reverse() }
  shown = places.map(place => match place.row?.line {
    some(line) => sessions.at(place.session).transcript.line(line)
    none => "{sessions.block(sessions.owner(place))?.command_text() else ""}"
  })

  for at, place in places {
    order = List.filled_by(places.size, distance => (at + 1 + distance) % places.size)
    expected = order.first_where(index => shown[index] == "green").map(index => places[index])
    expect find(sessions, "ree", place, direction).place == expected
  }
}

fn many_pages() -> List<Text> {
  ["$ seq"] + List.filled_by(600, n => "<{n % 300}>{"-".repeat(200)}")
}

const middle = Place { session: 0, row: Row { span: 0, line: 290 } }

test "it looks through a result of many pages, either way" {
  session = sample(many_pages())
  expect find(session.sessions(), "<5>", middle, :forward).place?.row?.line == 305
  expect find(session.sessions(), "<5>", middle, :backward).place?.row?.line == 5
}

test "it skips a damaged page, and says so" {
  keep(many_pages())
  session = after_kept([])
  direction = each(Direction.all)
  (damaged, intact) = if direction is :forward { (450, 150) } else { (150, 450) }
  Fs.files["k/session-1.lines"][damaged * 206] ^= 1
  found = find(session.sessions(), "<150>", middle, direction)
  expect found.has_skipped_damage and found.place?.row?.line == intact
}
