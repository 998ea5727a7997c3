// All that the browser lists: the earlier sessions, and then this one. Here a session is known by
// its position in that list, and not by its number.
import ./folds { Row }
import ./history { Earlier, History }
import ./kept_lines { Damaged }
import ./kept_session { State }
import ./outline { Block, Outline }
import ./transcript { Transcript }

// One session's blocks and lines. This session's go on growing while the browser is open.
pub type Scrollback { pub readonly outline: read Outline, pub readonly transcript: read Transcript }
  // So a line's number means the same to both.
  claim @transcript.kept is not none or @transcript.text() == @outline.text()

pub type Sessions { history: read History, own: Scrollback }

// The block is none for an earlier session as a whole.
pub data BlockId { session: Size, block: Size? }

// The row is none for an earlier session's heading.
pub data Place { session: Size, row: Row? }

pub fn Sessions.new(history: History, outline: Outline, transcript: Transcript) -> Sessions {
  proved require transcript.text() == outline.text()

  Sessions { history, own: Scrollback { outline, transcript } }
}

// The position of this session.
pub fn Sessions.last(self) -> Size { @history.sessions.size }

pub fn Sessions.earlier(self, session: Size) -> read Earlier? { @history.sessions.get(session) }

pub fn Sessions.at(self, session: Size) -> Scrollback {
  earlier = @earlier(session) else return @own
  Scrollback { outline: earlier.outline, transcript: earlier.transcript }
}

pub fn Sessions.outline(self, session: Size) -> read Outline {
  if @earlier(session) is some(earlier) { earlier.outline } else { @own.outline }
}

pub fn Sessions.block(self, id: BlockId) -> read Block? {
  @outline(id.session).blocks.get(try id.block)
}

// A job can erase lines that are still on its screen, and with them a block that has no command.
pub fn Sessions.has(self, id: BlockId) -> Bool { id.block is none or @block(id) is not none }

// This session's last block, or else the last session.
pub fn Sessions.latest(self) -> BlockId? {
  match Size.of(@own.outline.blocks.size - 1) {
    some(block) => BlockId { session: @last(), block }
    none => BlockId { session: try Size.of(@last() - 1), block: none }
  }
}

// This session's numbers have no gaps, so even a block that has been erased has its label.
pub fn Sessions.label(self, id: BlockId) -> Text {
  prefix = if @earlier(id.session) is some(earlier) { "{earlier.number}" } else { "" }
  block = id.block else return "session {prefix}"
  if prefix.is_empty() {
    "#{block + 1}"
  } else {
    "#{prefix}.{@outline(id.session).blocks[block].number}"
  }
}

pub fn Sessions.previous_run(self, id: BlockId) -> BlockId? {
  claim if @history.is_keeping and result is some(run) { @has_all_of(run) }

  outline = @outline(id.session)
  block = try id.block
  if not @history.is_keeping {
    return BlockId { ..id, block: try outline.last_ended_run(block) }
  }

  if outline.nearest_run_above(block) is some(run) { return BlockId { ..id, block: run } }
  @history.run_before(id.session, try outline.shared_key(block))
}

// The run that a block's heading says it's the same as, or differs from.
pub fn Sessions.compared_run(self, id: BlockId) -> BlockId? {
  // That never rests on a result that's unfinished or only partly kept, on either side. Without a
  // folder, nothing is partly kept.
  claim if result is some(run) {
    @has_all_of(id) and if @history.is_keeping { @has_all_of(run) }
  }

  if (try @block(id)).is_whole() { @previous_run(id) } else { none }
}

spec fn Sessions.has_all_of(self, id: BlockId) -> Bool {
  @block(id) is some(block) and block.ended is not none and not block.is_partly_kept
}

pub fn Sessions.owner(self, place: Place) -> BlockId {
  BlockId { session: place.session, block: place.row?.block(@outline(place.session)) }
}

pub fn Sessions.heading(self, id: BlockId) -> Place {
  Place { session: id.session, row: id.block.map(at => folds.heading(@outline(id.session), at)) }
}

// How far it's nested. An earlier session's blocks are inside its heading.
pub fn Sessions.depth(self, id: BlockId) -> Size {
  block = @block(id) else return 0
  block.depth + if id.session < @last() { 1 } else { 0 }
}

// Returns none for one of this session's blocks.
pub fn Sessions.state(self, id: BlockId) -> State? {
  earlier = try @earlier(id.session)
  block = @block(id) else return earlier.state
  if block.ended is not none { return State.whole }
  if earlier.state is :damaged { State.damaged } else { State.unfinished }
}

// Where to read the block's result, unless damage has cut that short.
pub fn Sessions.trusted(self, id: BlockId) -> Scrollback {
  claim if succeeds { @state(id) != State.damaged }

  if @state(id) is some(:damaged) and @earlier(id.session) is some(earlier) {
    fail Damaged { session: earlier.number, next_line: earlier.outline.line_count }
  }

  @at(id.session)
}

// Whether the place's line, if it has one, belongs to the block that it's shown under.
pub spec fn Place.fits(self, sessions: Sessions) -> Bool {
  if @row is some(row) { row.fits(sessions.outline(@session)) }
}
