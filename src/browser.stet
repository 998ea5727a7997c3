// The browser of blocks. It only reads the session, and has no way to reach the child.
import extra/tui { Event, Frame, Style }
import ./comparison { Comparison }
import ./drawing
import ./folds { Direction, Folds, Row }
import ./lines { lines_of }
import ./outline { Outline }
import ./results
import ./search
import ./transcript { Transcript }

const sideways_step = 20
const key_help = "enter fold  z all  [ ] block  / ? search  s save  d diff  m mark  q quit"
const diff_key_help = "↑ ↓ ← → scroll  d earlier run  q back"

// What the browser shows, which goes on growing while it's open.
pub type Scrollback { outline: read Outline, transcript: read Transcript }
  // So a line's number means the same to both.
  claim @transcript.text() == @outline.text()

pub fn Scrollback.new(outline: Outline, transcript: Transcript) -> Scrollback {
  proved require transcript.text() == outline.text()

  Scrollback { outline, transcript }
}

fn Scrollback.text_at(self, row: Row) -> Text {
  proved require row.fits(@outline)

  // It's the text that the outline was given under the row's number.
  claim if @transcript.is_intact() and Transcript.line never failed {
    row.line is some(number) and {
      line = lines_of(@outline.text(), number, number + 1)
      line.size > 0 and result.bytes == line[..line.size - 1].utf8_lossy().bytes
    }
  }

  line_text(@transcript, row.line else panic("a heading has no line"))
}

pub type Outcome = stay | leave

type Question = query(Direction) | file_name(block: Size)

// A question that the user is answering in the bottom row.
data Entry { question: Question, text: Text = "" }

// A comparison that's on the screen in place of the blocks.
type DiffView { comparison: Comparison, top: Size = 0, shift: Size = 0 }

type Action =
  | move(Direction)
  | page(Direction)
  | jump_to_end(Direction)
  | next_block(Direction)
  | scroll_sideways(Direction)
  | fold
  | fold_all
  | search(Direction)
  | save
  | search_again(is_reversed: Bool)
  | compare
  | mark
  | quit

// Esc doesn't quit. It may be the start of a slow arrow key, whose rest would go to the child.
fn action_for(event: Event) -> Action? {
  match event {
    :key(:down | :char('j'), :plain) => :move(:forward)
    :key(:up | :char('k'), :plain) => :move(:backward)
    :key(:page_down | :char('f'), :plain) => :page(:forward)
    :key(:page_up | :char('b'), :plain) => :page(:backward)
    :key(:end | :char('G'), _) => :jump_to_end(:forward)
    :key(:home | :char('g'), :plain) => :jump_to_end(:backward)
    :key(:char(']'), :plain) => :next_block(:forward)
    :key(:char('['), :plain) => :next_block(:backward)
    :key(:right | :char('l'), :plain) => :scroll_sideways(:forward)
    :key(:left | :char('h'), :plain) => :scroll_sideways(:backward)
    :key(:enter | :char(' '), :plain) => :fold
    :key(:char('z'), :plain) => :fold_all
    :key(:char('/'), :plain) => :search(:forward)
    :key(:char('?'), :plain) => :search(:backward)
    :key(:char('s'), :plain) => :save
    :key(:char('n'), :plain) => :search_again(false)
    :key(:char('N'), :plain) => :search_again(true)
    :key(:char('d'), :plain) => :compare
    :key(:char('m'), :plain) => :mark
    :key(:char('q'), :plain) => :quit
    else => none
  }
}

pub type Browser {
  save_folder: Path,
  folds: Folds = Folds.new(),
  cursor: Row? = none,  // It's none only until there's a block.
  cursor_y: Size = 0,
  height: Size = 1,  // How many rows the last frame had room for.
  width: Size = 1,
  shift: Size = 0,
  entry: Entry? = none,
  diff: DiffView? = none,
  marked: Size? = none,  // The block to compare with, in place of a command's previous run.
  message: Text = "",    // It shows until the next key.
  query: Text = "",
  search_direction: Direction = :forward,
}

pub fn Browser.new(save_folder: Path) -> Browser { Browser { save_folder } }

// Starts at the latest block. The folds stay as the user left them.
pub fn Browser.open(edit self, outline: Outline) {
  @cursor = none
  @shift = 0
  @entry = none
  @diff = none
  @message = ""
  @place_cursor(outline)
}

// A job can erase lines that are still on its screen, and with them a block that has no command.
fn Browser.forget_erased(edit self, outline: Outline) {
  count = outline.blocks.size
  if @marked is some(block) and block >= count { @marked = none }
  if @diff is some(view) and max(view.comparison.before, view.comparison.after) >= count {
    @diff = none
  }

  cursor = @cursor else return
  is_erased = cursor.span >= outline.spans.size
    or (cursor.line is some(line)
      and not (outline.spans[cursor.span].start <= line < outline.spans[cursor.span].end))
  if is_erased { @cursor = @folds.last_before(outline, outline.spans.size) }
}

fn Browser.place_cursor(edit self, outline: Outline) {
  claim if @cursor is some(cursor) { cursor.fits(outline) }

  @forget_erased(outline)
  if @cursor is not none or outline.blocks.is_empty() { return }
  latest = folds.heading(outline, outline.blocks.size - 1)
  @folds.reveal_row(outline, latest)
  @cursor = latest
  @cursor_y = outline.spans.size + outline.line_count  // As low as the screen allows.
}

pub fn Browser.handle(edit self, event: Event, scrollback: Scrollback) -> Outcome {
  @message = ""
  if @entry is none and @diff is none and action_for(event) is some(:quit) { return :leave }
  @place_cursor(scrollback.outline)

  // A failing disk mustn't end the user's session.
  {
    if @entry is not none {
      @edit_entry(event, scrollback)
    } else if action_for(event) is some(action) {
      if @diff is none { @act(action, scrollback) } else { @act_on_diff(action, scrollback) }
    }
  } catch e {
    @message = "Failed: {e}"
  }

  :stay
}

fn Browser.edit_entry(edit self, event: Event, scrollback: Scrollback) {
  var entry = @entry.take() else return
  match event {
    :key(:enter, _) => return @answer(entry, scrollback)
    :key(:escape, _) | :key(:char('c'), :ctrl) => return
    :key(:char('u'), :ctrl) => entry.text.clear()
    :key(:backspace, _) => _ = entry.text.pop()
    :key(:char(char), :plain) => entry.text.push_char(char)
    :paste(text) => entry.text.add(text.replace("\r", "\n").cut('\n').0)
    else => {}
  }

  @entry = entry
}

fn Browser.answer(edit self, entry: Entry, scrollback: Scrollback) {
  match entry.question {
    :query(direction) => {
      if not entry.text.is_empty() { @query = entry.text }
      @search_direction = direction
      @search(direction, scrollback)
    }
    :file_name(block) if block >= scrollback.outline.blocks.size =>
      @message = "There's no {drawing.label(block)} to save"
    :file_name(block) => {
      name = if entry.text.is_empty() { default_file_name(block) } else { entry.text }
      results.save(scrollback.outline, scrollback.transcript, block, @save_folder, name)
      @message = "Saved {drawing.label(block)} as {name}"
    }
  }
}

fn default_file_name(block: Size) -> Text { "block-{block + 1}.txt" }

fn Browser.search(edit self, direction: Direction, scrollback: Scrollback) {
  if @query.is_empty() { return }
  outline = scrollback.outline
  found = if @cursor is some(cursor) {
    search.find(outline, scrollback.transcript, @query, cursor, direction)
  } else {
    none
  }

  row = found else {
    @message = "Not found: {@query}"
    return
  }

  @folds.reveal_row(outline, row)
  @jump_to(row)
  if row.line is some(line) {
    room = max(@width - 2 * (outline.blocks[row.block(outline)].depth + 1), 0)
    @shift = drawing.shift_to_show(scrollback.transcript.line(line), @query, room)
  }
}

// A question is asked even if there's no block, or a q in its answer would close the browser.
fn Browser.act(edit self, action: Action, scrollback: Scrollback) {
  match action {
    :search(direction) => @entry = Entry { question: :query(direction) }
    :save => @entry = Entry { question: :file_name(@cursor?.block(scrollback.outline) else 0) }
    else => if @cursor is some(cursor) { @act_at(cursor, action, scrollback) }
  }
}

fn Browser.act_at(edit self, cursor: Row, action: Action, scrollback: Scrollback) {
  outline = scrollback.outline
  match action {
    :move(direction) => if @folds.step(outline, cursor, direction) is some(row) {
      @cursor = row
      @cursor_y = if direction is :forward { @cursor_y + 1 } else { max(@cursor_y - 1, 0) }
    }
    :page(direction) =>
      @cursor = @folds.walk(outline, cursor, direction, @height).last() else cursor
    :jump_to_end(:forward) => @cursor = @folds.last_before(outline, outline.spans.size)
    :jump_to_end(:backward) => @cursor = @folds.first_from(outline, 0)
    :next_block(direction) => if @folds.next_heading(outline, cursor, direction) is some(row) {
      @jump_to(row)
    }
    :scroll_sideways(direction) => @shift = shifted(@shift, direction)
    :fold => {
      block = cursor.block(outline)
      @folds.toggle(outline, block)
      @cursor = folds.heading(outline, block)
      if @folds.is_open(outline, block) { @cursor_y = min(@cursor_y, @height / 3) }
    }
    :fold_all => {
      @folds.toggle_all()
      @cursor = folds.heading(outline, cursor.block(outline))
    }
    :search_again(is_reversed) => {
      is_forward = (@search_direction is :forward) != is_reversed
      @search(if is_forward { :forward } else { :backward }, scrollback)
    }
    :compare => {
      block = cursor.block(outline)
      before = if @marked != block { @marked } else { none }
      @compare(before else outline.previous_run(block), block, scrollback)
    }
    :mark => {
      block = cursor.block(outline)
      @marked = if @marked == block { none } else { block }
      @message = if @marked is none {
        "Unmarked"
      } else {
        "Marked. Press d on another block to compare them"
      }
    }
    :search(_) | :save | :quit => {}
  }
}

fn Browser.compare(edit self, before: Size?, after: Size, scrollback: Scrollback) {
  earlier = before else {
    @message = "No earlier run. To compare with any block, mark it with m"
    return
  }

  @diff = DiffView {
    comparison: comparison.compare(scrollback.outline, scrollback.transcript, earlier, after),
  }
}

fn Browser.act_on_diff(edit self, action: Action, scrollback: Scrollback) {
  edit view = @diff else return
  last_top = max(view.comparison.lines.line_count - @height, 0)
  match action {
    :move(direction) => view.top = scrolled(view.top, direction, 1, last_top)
    :page(direction) => view.top = scrolled(view.top, direction, @height, last_top)
    :jump_to_end(direction) => view.top = if direction is :forward { last_top } else { 0 }
    :scroll_sideways(direction) => view.shift = shifted(view.shift, direction)
    :compare => {
      after = view.comparison.after
      @compare(scrollback.outline.previous_run(view.comparison.before), after, scrollback)
    }
    :quit => @diff = none
    else => {}
  }
}

fn scrolled(top: Size, direction: Direction, distance: Size, last_top: Size) -> Size {
  (if direction is :forward { top + distance } else { top - distance }).clamp(0, last_top)
}

fn Browser.jump_to(edit self, row: Row) {
  @cursor = row
  @cursor_y = @height / 3
}

fn shifted(shift: Size, direction: Direction) -> Size {
  if direction is :forward { shift + sideways_step } else { max(shift - sideways_step, 0) }
}

// `notice` is something that the user should know about the session, or empty.
pub fn Browser.draw(
  edit self,
  scrollback: Scrollback,
  size: (Int, Int),
  notice: Str,
  now: MonotonicTime,
) -> Frame {
  var frame = Frame.new(size)
  @height = max(frame.rows - 2, 1)
  @width = frame.columns
  @place_cursor(scrollback.outline)
  heading = if @diff is some(view) {
    view.put(edit frame, @height, scrollback.outline, now)
  } else {
    @put_blocks(edit frame, scrollback, now)
  }

  drawing.put_bar(edit frame, 0, if notice.is_empty() { heading } else { "{notice} · {heading}" })
  @put_footer(edit frame, @height + 1)
  frame
}

fn Browser.put_footer(self, edit frame: Frame, y: Int) {
  if @entry is some(entry) {
    label = match entry.question {
      :query(:forward) => "Search down for: "
      :query(:backward) => "Search up for: "
      :file_name(block) => "Save as ({default_file_name(block)}): "
    }

    frame.put(0, y, label + entry.text.last_bytes(max(frame.columns - label.size - 1, 0)), Style {})
    frame.cursor = frame.write_position()
  } else if @message.is_empty() {
    frame.put(0, y, if @diff is none { key_help } else { diff_key_help }, Style { dim: true })
  } else {
    frame.put(0, y, @message, Style { bold: true })
  }
}

// Returns the text for the top bar, since the cursor's own heading may be off the screen.
fn Browser.put_blocks(
  edit self,
  edit frame: Frame,
  scrollback: Scrollback,
  now: MonotonicTime,
) -> Text {
  proved require if @cursor is some(cursor) { cursor.fits(scrollback.outline) }

  outline = scrollback.outline
  cursor = @cursor else return "No blocks yet"
  for y, row in @rows_around(cursor, outline) {
    block = row.block(outline)
    if row.line is not none {
      drawing.put_margin(edit frame, y + 1, outline.blocks[block].depth, row == cursor)
      drawing.append_line(edit frame, scrollback.text_at(row), @shift, Style {}, @query)
    } else {
      is_open = @folds.is_open(outline, block)
      heading = drawing.Heading {
        block,
        is_open,
        is_selected: row == cursor,
        is_marked: @marked == block,
      }

      drawing.put_heading(edit frame, y + 1, outline, heading, now)
    }
  }

  block = cursor.block(outline)
  "{drawing.label(block)} of {outline.blocks.size}: {drawing.title(outline.blocks[block])}"
}

// Returns the text for the top bar.
fn DiffView.put(
  self,
  edit frame: Frame,
  height: Size,
  outline: Outline,
  now: MonotonicTime,
) -> Text {
  for number in @top..min(@top + height, @comparison.lines.line_count) {
    drawing.put_diff_line(
      edit frame,
      number - @top + 1,
      line_text(@comparison.lines, number),
      @shift,
    )
  }

  runs = [@comparison.before, @comparison.after].map(block => {
    "{drawing.label(block)} ({drawing.duration_text(outline.blocks[block].duration(now))})"
  })

  counts = "+{@comparison.added} -{@comparison.removed}"
  summary = if @comparison.added + @comparison.removed == 0 { "no differences" } else { counts }
  "{runs.join(" → ")}, {summary}: {drawing.title(outline.blocks[@comparison.after])}"
}

// Keeps the cursor where it is on the screen, unless that would leave the bottom empty.
fn Browser.rows_around(edit self, cursor: Row, outline: Outline) -> List<Row> {
  others = @height - 1
  below = @folds.walk(outline, cursor, :forward, others)
  above = @folds.walk(outline, cursor, :backward, max(min(@cursor_y, others), others - below.size))
  @cursor_y = above.size
  above.reversed() + [cursor] + below.first_items(others - above.size)
}

fn line_text(transcript: Transcript, number: Size) -> Text {
  transcript.line(number) catch e { "(this line can't be read: {e})" }
}
