import system { FakeDisk }
import ./samples { ScriptLine, after_kept, keep, texts }

with Fs, Disk, FileInfo, FileControl = FakeDisk.new()

// Lists the visible rows the slow way, from each session's own.
fn visible_places(sessions: Sessions, listing: Listing) -> List<Place> {
  var places = List<Place>()
  for session in 0..=sessions.last() {
    if session < sessions.last() { places.push(Place { session, row: none }) }
    outline = sessions.outline(session)
    var next = if listing.open[session] {
      listing.folds[session].first_from(outline, 0)
    } else {
      none
    }

    while next is some(row) {
      places.push(Place { session, row })
      next = listing.folds[session].step(outline, row, :forward)
    }
  }

  places
}

fn is_heading(place: Place) -> Bool { place.row?.line is none }

test "stepping either way visits every session's visible rows" (
  kept: List<List<ScriptLine>>,
  own: List<ScriptLine>,
  toggled: List<u8>,
) {
  for script in kept.first_items(3) { keep(texts(script.first_items(12))) }
  sample = after_kept(texts(own.first_items(12)))
  sessions = sample.sessions()
  var listing = Listing.new(sessions.last())
  for number in toggled {
    shown = visible_places(sessions, listing)
    if not shown.is_empty() {
      listing.toggle(sessions, sessions.owner(shown[number % shown.size]))
    }
  }

  places = visible_places(sessions, listing)
  expect listing.first_of(sessions, 0) == places.first() and listing.last(sessions) == places.last()
  for at, place in places {
    (above, below) = (places[..at], places[at + 1..])
    expect listing.walk(sessions, place, :forward, 3) == below.first_items(3)
    expect listing.walk(sessions, place, :backward, 3) == above.last_items(3).reversed()
    expect listing.next_heading(sessions, place, :forward) == below.first_where(is_heading)
    expect listing.next_heading(sessions, place, :backward) == above.last_where(is_heading)
  }
}
