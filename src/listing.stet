// Which rows of all the sessions are visible, and how to step through them.
import ./folds { Direction, Folds }
import ./sessions { BlockId, Place, Sessions }

// It has an item for each session. This one has no heading, so it's always open.
pub type Listing { folds: List<Folds>, open: List<Bool>, is_all_open: Bool = false }

pub fn Listing.new(earlier_count: Size) -> Listing {
  Listing {
    folds: List.filled(earlier_count + 1, Folds.new()),
    open: List.filled(earlier_count, false) + [true],
  }
}

pub fn Listing.is_open(self, sessions: Sessions, id: BlockId) -> Bool {
  block = id.block else return @open[id.session]
  @folds[id.session].is_open(sessions.outline(id.session), block)
}

pub fn Listing.toggle(edit self, sessions: Sessions, id: BlockId) {
  match id.block {
    some(block) => @folds[id.session].toggle(sessions.outline(id.session), block)
    none => @open[id.session] = not @open[id.session]
  }
}

// Returns the heading that's left to stand for this block.
pub fn Listing.toggle_all(edit self, id: BlockId) -> BlockId {
  @is_all_open = not @is_all_open
  for edit folds in @folds { folds.toggle_all() }
  for session in 0..@open.size - 1 { @open[session] = @is_all_open }
  if @open[id.session] { id } else { BlockId { ..id, block: none } }
}

pub fn Listing.reveal_place(edit self, sessions: Sessions, place: Place) {
  row = place.row else return
  @open[place.session] = true
  @folds[place.session].reveal_row(sessions.outline(place.session), row)
}

// The first visible row of this session, which is a heading, if there's such a session.
pub fn Listing.first_of(self, sessions: Sessions, session: Size) -> Place? {
  claim if result is some(place) { place.fits(sessions) }

  if session < sessions.last() { return Place { session, row: none } }
  Place { session, row: try (try @folds.get(session)).first_from(sessions.outline(session), 0) }
}

// The last visible row before this session.
pub fn Listing.last_before(self, sessions: Sessions, next: Size) -> Place? {
  claim if result is some(place) { place.fits(sessions) }

  for session in reverse 0..next {
    outline = sessions.outline(session)
    if @open[session] and @folds[session].last_before(outline, outline.spans.size) is some(row) {
      return Place { session, row }
    }

    if session < sessions.last() { return Place { session, row: none } }
  }

  none
}

pub fn Listing.last(self, sessions: Sessions) -> Place? {
  claim if result is some(place) { place.fits(sessions) }

  @last_before(sessions, sessions.last() + 1)
}

pub fn Listing.step(self, sessions: Sessions, from: Place, direction: Direction) -> Place? {
  claim if from.fits(sessions) and result is some(place) { place.fits(sessions) }

  session = from.session
  outline = sessions.outline(session)
  inside = match from.row {
    some(row) => @folds[session].step(outline, row, direction)
    none if direction is :forward and @open[session] => @folds[session].first_from(outline, 0)
    none => none
  }

  if inside is some(row) { return Place { session, row } }
  if direction is :forward { return @first_of(sessions, session + 1) }
  if from.row is not none and session < sessions.last() { return Place { session, row: none } }
  @last_before(sessions, session)
}

// Up to this many visible rows beyond a row, nearest first.
pub fn Listing.walk(
  self,
  sessions: Sessions,
  from: Place,
  direction: Direction,
  count: Int,
) -> List<Place> {
  claim if from.fits(sessions) { result.all(place => place.fits(sessions)) }

  var places = List<Place>()
  while places.size < count and @step(sessions, places.last() else from, direction) is some(place) {
    places.push(place)
  }

  places
}

// The nearest visible heading beyond a row.
pub fn Listing.next_heading(self, sessions: Sessions, from: Place, direction: Direction) -> Place? {
  if from.row is some(row) {
    found = @folds[from.session].next_heading(sessions.outline(from.session), row, direction)
    if found is not none { return Place { ..from, row: found } }
    if direction is :forward { return @first_of(sessions, from.session + 1) }
  }

  next = try @step(sessions, from, direction)
  if next.row?.line is none { next } else { @next_heading(sessions, next, direction) }
}
