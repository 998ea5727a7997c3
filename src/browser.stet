// The browser of blocks. It only reads the session, and has no way to reach the child.
import extra/tui { Event, Frame, Style }
import ./comparison { Comparison }
import ./drawing
import ./folds { Direction, Row }
import ./lines { lines_of }
import ./listing { Listing }
import ./results
import ./search
import ./sessions { BlockId, Place, Scrollback, Sessions }
import ./transcript { Transcript }

const sideways_step = 20
const key_help = "enter fold  z all  [ ] block  / ? search  s save  d diff  m mark  q quit"
const diff_key_help = "↑ ↓ ← → scroll  d earlier run  q back"

fn text_at(scrollback: Scrollback, row: Row) -> Text {
  proved require row.fits(scrollback.outline)

  // It's the text that the outline was given under the row's number.
  claim if scrollback.transcript.is_intact() and Transcript.line never failed {
    row.line is some(number) and {
      line = lines_of(scrollback.outline.text(), number, number + 1)
      line.size > 0 and result.bytes == line[..line.size - 1].utf8_lossy().bytes
    }
  }

  line_text(scrollback.transcript, row.line else panic("a heading has no line"))
}

pub type Outcome = stay | leave

type Question = query(Direction) | file_name(BlockId)

// A question that the user is answering in the bottom row.
data Entry { question: Question, text: Text = "" }

// A comparison that's on the screen in place of the blocks.
type DiffView { comparison: Comparison, top: Size = 0, shift: Size = 0 }

type Action =
  | move(Direction)
  | page(Direction)
  | jump_to_end(Direction)
  | next_block(Direction)
  | scroll_sideways(Direction)
  | fold
  | fold_all
  | search(Direction)
  | save
  | search_again(is_reversed: Bool)
  | compare
  | mark
  | quit

// Esc doesn't quit. It may be the start of a slow arrow key, whose rest would go to the child.
fn action_for(event: Event) -> Action? {
  match event {
    :key(:down | :char('j'), :plain) => :move(:forward)
    :key(:up | :char('k'), :plain) => :move(:backward)
    :key(:page_down | :char('f'), :plain) => :page(:forward)
    :key(:page_up | :char('b'), :plain) => :page(:backward)
    :key(:end | :char('G'), _) => :jump_to_end(:forward)
    :key(:home | :char('g'), :plain) => :jump_to_end(:backward)
    :key(:char(']'), :plain) => :next_block(:forward)
    :key(:char('['), :plain) => :next_block(:backward)
    :key(:right | :char('l'), :plain) => :scroll_sideways(:forward)
    :key(:left | :char('h'), :plain) => :scroll_sideways(:backward)
    :key(:enter | :char(' '), :plain) => :fold
    :key(:char('z'), :plain) => :fold_all
    :key(:char('/'), :plain) => :search(:forward)
    :key(:char('?'), :plain) => :search(:backward)
    :key(:char('s'), :plain) => :save
    :key(:char('n'), :plain) => :search_again(false)
    :key(:char('N'), :plain) => :search_again(true)
    :key(:char('d'), :plain) => :compare
    :key(:char('m'), :plain) => :mark
    :key(:char('q'), :plain) => :quit
    else => none
  }
}

pub type Browser {
  save_folder: Path,
  listing: Listing,
  cursor: Place? = none,  // It's none only until there's a block.
  cursor_y: Size = 0,
  height: Size = 1,  // How many rows the last frame had room for.
  width: Size = 1,
  shift: Size = 0,
  entry: Entry? = none,
  diff: DiffView? = none,
  marked: BlockId? = none,      // The block to compare with, in place of a command's previous run.
  failed_run: BlockId? = none,  // The last `d` couldn't read it, so the next goes on from there.
  message: Text = "",           // It shows until the next key.
  query: Text = "",
  search_direction: Direction = :forward,
}

pub fn Browser.new(save_folder: Path, earlier_count: Size) -> Browser {
  Browser { save_folder, listing: Listing.new(earlier_count) }
}

// Starts at the latest block. The folds stay as the user left them.
pub fn Browser.open(edit self, sessions: Sessions) {
  @cursor = none
  @shift = 0
  @entry = none
  @diff = none
  @failed_run = none
  @message = ""
  @place_cursor(sessions)
}

fn Browser.forget_erased(edit self, sessions: Sessions) {
  if @marked is some(id) and not sessions.has(id) { @marked = none }
  if @failed_run is some(id) and not sessions.has(id) { @failed_run = none }
  if @diff is some(view)
      and not (sessions.has(view.comparison.before) and sessions.has(view.comparison.after)) {
    @diff = none
  }

  cursor = @cursor else return
  row = cursor.row else return
  spans = sessions.outline(cursor.session).spans[..]
  is_erased = row.span >= spans.size
    or (row.line is some(line) and not (spans[row.span].start <= line < spans[row.span].end))
  if is_erased { @cursor = @listing.last(sessions) }
}

fn Browser.place_cursor(edit self, sessions: Sessions) {
  claim if @cursor is some(cursor) { cursor.fits(sessions) }

  @forget_erased(sessions)
  if @cursor is not none { return }
  latest = sessions.heading(sessions.latest() else return)
  @listing.reveal_place(sessions, latest)
  @cursor = latest
  @cursor_y = 0xffff  // As low as the screen allows.
}

pub fn Browser.handle(edit self, event: Event, sessions: Sessions) -> Outcome {
  @message = ""
  if @entry is none and @diff is none and action_for(event) is some(:quit) { return :leave }
  if action_for(event) is not some(:compare) { @failed_run = none }
  @place_cursor(sessions)

  // A failing disk mustn't end the user's session.
  {
    if @entry is not none {
      @edit_entry(event, sessions)
    } else if action_for(event) is some(action) {
      if @diff is none { @act(action, sessions) } else { @act_on_diff(action, sessions) }
    }
  } catch e {
    @message = "Failed: {e}"
  }

  :stay
}

fn Browser.edit_entry(edit self, event: Event, sessions: Sessions) {
  var entry = @entry.take() else return
  match event {
    :key(:enter, _) => return @answer(entry, sessions)
    :key(:escape, _) | :key(:char('c'), :ctrl) => return
    :key(:char('u'), :ctrl) => entry.text.clear()
    :key(:backspace, _) => _ = entry.text.pop()
    :key(:char(char), :plain) => entry.text.push_char(char)
    :paste(text) => entry.text.add(text.replace("\r", "\n").cut('\n').0)
    else => {}
  }

  @entry = entry
}

fn Browser.answer(edit self, entry: Entry, sessions: Sessions) {
  match entry.question {
    :query(direction) => {
      if not entry.text.is_empty() { @query = entry.text }
      @search_direction = direction
      @search(direction, sessions)
    }
    :file_name(id) if not sessions.has(id) => @message = "There's no {sessions.label(id)} to save"
    :file_name(id) => {
      name = if entry.text.is_empty() { default_file_name(sessions, id) } else { entry.text }
      scrollback = sessions.trusted(id)
      results.save(scrollback.outline, scrollback.transcript, id.block, @save_folder, name)
      @message = "Saved {sessions.label(id)} as {name}"
    }
  }
}

fn default_file_name(sessions: Sessions, id: BlockId) -> Text {
  "{sessions.label(id).replace("#", "block-").replace(" ", "-")}.txt"
}

fn Browser.search(edit self, direction: Direction, sessions: Sessions) {
  if @query.is_empty() { return }
  from = @cursor else Place { session: sessions.last(), row: none }
  found = search.find(sessions, @query, from, direction)
  if found.has_skipped_damage { @message = "Damaged lines were skipped" }
  place = found.place else {
    @message = "Not found: {@query}{if @message.is_empty() { "" } else { " · {@message}" }}"
    return
  }

  @listing.reveal_place(sessions, place)
  @jump_to(place)
  if place.row?.line is some(line) {
    room = max(@width - 2 * (sessions.depth(sessions.owner(place)) + 1), 0)
    @shift = drawing.shift_to_show(sessions.at(place.session).transcript.line(line), @query, room)
  }
}

// A question is asked even if there's no block, or a q in its answer would close the browser.
fn Browser.act(edit self, action: Action, sessions: Sessions) {
  match action {
    :search(direction) => @entry = Entry { question: :query(direction) }
    :save => {
      first = BlockId { session: sessions.last(), block: 0 }
      @entry = Entry {
        question: :file_name(@cursor.map(place => sessions.owner(place)) else first),
      }
    }
    else => if @cursor is some(cursor) { @act_at(cursor, action, sessions) }
  }
}

fn Browser.act_at(edit self, cursor: Place, action: Action, sessions: Sessions) {
  id = sessions.owner(cursor)
  match action {
    :move(direction) => if @listing.step(sessions, cursor, direction) is some(place) {
      @cursor = place
      @cursor_y = if direction is :forward { @cursor_y + 1 } else { max(@cursor_y - 1, 0) }
    }
    :page(direction) =>
      @cursor = @listing.walk(sessions, cursor, direction, @height).last() else cursor
    :jump_to_end(:forward) => @cursor = @listing.last(sessions)
    :jump_to_end(:backward) => @cursor = @listing.first_of(sessions, 0)
    :next_block(direction) => if @listing.next_heading(sessions, cursor, direction) is some(place) {
      @jump_to(place)
    }
    :scroll_sideways(direction) => @shift = shifted(@shift, direction)
    :fold => {
      @listing.toggle(sessions, id)
      @cursor = sessions.heading(id)
      if @listing.is_open(sessions, id) { @cursor_y = min(@cursor_y, @height / 3) }
    }
    :fold_all => @cursor = sessions.heading(@listing.toggle_all(id))
    :search_again(is_reversed) => {
      is_forward = (@search_direction is :forward) != is_reversed
      @search(if is_forward { :forward } else { :backward }, sessions)
    }
    :compare => {
      before = if @marked != id { @marked } else { none }
      @compare(before else sessions.previous_run(id), id, sessions)
    }
    :mark => {
      @marked = if @marked == id { none } else { id }
      @message = if @marked is none {
        "Unmarked"
      } else {
        "Marked. Press d on another block to compare them"
      }
    }
    :search(_) | :save | :quit => {}
  }
}

fn Browser.compare(edit self, before: BlockId?, after: BlockId, sessions: Sessions) {
  next = if @failed_run is some(run) { sessions.previous_run(run) } else { before }
  earlier = next else {
    @message = "No earlier run. To compare with any block, mark it with m"
    return
  }

  @failed_run = earlier
  @diff = DiffView { comparison: comparison.compare(sessions, earlier, after) }
  @failed_run = none
}

fn Browser.act_on_diff(edit self, action: Action, sessions: Sessions) {
  edit view = @diff else return
  last_top = max(view.comparison.lines.line_count - @height, 0)
  match action {
    :move(direction) => view.top = scrolled(view.top, direction, 1, last_top)
    :page(direction) => view.top = scrolled(view.top, direction, @height, last_top)
    :jump_to_end(direction) => view.top = if direction is :forward { last_top } else { 0 }
    :scroll_sideways(direction) => view.shift = shifted(view.shift, direction)
    :compare => {
      after = view.comparison.after
      @compare(sessions.previous_run(view.comparison.before), after, sessions)
    }
    :quit => @diff = none
    else => {}
  }
}

fn scrolled(top: Size, direction: Direction, distance: Size, last_top: Size) -> Size {
  (if direction is :forward { top + distance } else { top - distance }).clamp(0, last_top)
}

fn Browser.jump_to(edit self, place: Place) {
  @cursor = place
  @cursor_y = @height / 3
}

fn shifted(shift: Size, direction: Direction) -> Size {
  if direction is :forward { shift + sideways_step } else { max(shift - sideways_step, 0) }
}

// `notice` is something that the user should know about the session, or empty.
pub fn Browser.draw(
  edit self,
  sessions: Sessions,
  size: (Int, Int),
  notice: Str,
  now: MonotonicTime,
) -> Frame {
  var frame = Frame.new(size)
  @height = max(frame.rows - 2, 1)
  @width = frame.columns
  @place_cursor(sessions)
  heading = if @diff is some(view) {
    view.put(edit frame, @height, sessions, now)
  } else {
    @put_blocks(edit frame, sessions, now)
  }

  drawing.put_bar(edit frame, 0, if notice.is_empty() { heading } else { "{notice} · {heading}" })
  @put_footer(edit frame, @height + 1, sessions)
  frame
}

fn Browser.put_footer(self, edit frame: Frame, y: Int, sessions: Sessions) {
  if @entry is some(entry) {
    label = match entry.question {
      :query(:forward) => "Search down for: "
      :query(:backward) => "Search up for: "
      :file_name(id) => "Save as ({default_file_name(sessions, id)}): "
    }

    frame.put(0, y, label + entry.text.last_bytes(max(frame.columns - label.size - 1, 0)), Style {})
    frame.cursor = frame.write_position()
  } else if @message.is_empty() {
    frame.put(0, y, if @diff is none { key_help } else { diff_key_help }, Style { dim: true })
  } else {
    frame.put(0, y, @message, Style { bold: true })
  }
}

// Returns the text for the top bar, since the cursor's own heading may be off the screen.
fn Browser.put_blocks(
  edit self,
  edit frame: Frame,
  sessions: Sessions,
  now: MonotonicTime,
) -> Text {
  proved require if @cursor is some(cursor) { cursor.fits(sessions) }

  cursor = @cursor else return "No blocks yet"
  for y, place in @places_around(cursor, sessions) {
    id = sessions.owner(place)
    if place.row is some(row) and row.line is not none {
      drawing.put_margin(edit frame, y + 1, sessions.depth(id), place == cursor)
      text = text_at(sessions.at(place.session), row)
      drawing.append_line(edit frame, text, @shift, Style {}, @query)
    } else {
      heading = drawing.Heading {
        id,
        is_open: @listing.is_open(sessions, id),
        is_selected: place == cursor,
        is_marked: @marked == id,
      }

      drawing.put_heading(edit frame, y + 1, sessions, heading, now)
    }
  }

  id = sessions.owner(cursor)
  title = drawing.title(sessions, id)
  if id.block is none { return title }
  blocks = sessions.outline(id.session).blocks[..]
  "{sessions.label(id)} of {blocks[blocks.size - 1].number}: {title}"
}

// Returns the text for the top bar.
fn DiffView.put(
  self,
  edit frame: Frame,
  height: Size,
  sessions: Sessions,
  now: MonotonicTime,
) -> Text {
  for number in @top..min(@top + height, @comparison.lines.line_count) {
    drawing.put_diff_line(
      edit frame,
      number - @top + 1,
      line_text(@comparison.lines, number),
      @shift,
    )
  }

  runs = [@comparison.before, @comparison.after].map(id => drawing.run_text(sessions, id, now))
  counts = "+{@comparison.added} -{@comparison.removed}"
  summary = if @comparison.added + @comparison.removed == 0 { "no differences" } else { counts }
  "{runs.join(" → ")}, {summary}: {drawing.title(sessions, @comparison.after)}"
}

// Keeps the cursor where it is on the screen, unless that would leave the bottom empty.
fn Browser.places_around(edit self, cursor: Place, sessions: Sessions) -> List<Place> {
  others = @height - 1
  below = @listing.walk(sessions, cursor, :forward, others)
  above =
    @listing.walk(sessions, cursor, :backward, max(min(@cursor_y, others), others - below.size))
  @cursor_y = above.size
  above.reversed() + [cursor] + below.first_items(others - above.size)
}

fn line_text(transcript: Transcript, number: Size) -> Text {
  transcript.line(number) catch e { "(this line can't be read: {e})" }
}
