// The user's screen, which shows either the child's output or the browser. While the browser covers
// it, the child's output is held, and afterward it's shown as if it had only been slow to come.
import colors
import io
import extra/tui { Display, Frame, Pane }
import ./pty { WindowSize }
import ./scanner { Interruption, Scanner }
import ./spool { Limits, Spool }

const replay_bytes = 64 << 10

// A pane only acts on sequences that are far shorter than this.
const max_lead_in_bytes = 4096

// Half a character can't be taken back from a terminal, so it waits this long for its other half.
const character_time = 100ms

// A cover has its own copy of the child's screen and modes, from the moment that it went up.
type Cover { display: Display, restore: List<u8>, held: Spool }

pub type Screen {
  pub readonly size: WindowSize,
  palette: colors.ColorSupport,
  // A terminal has only one alternate screen. If the child is using it, we have to redraw it.
  full_screen: Pane? = none,
  lead_in: List<u8> = [],  // What a new pane needs of the output before the piece that starts it.
  cover: Cover? = none,
  pub readonly half_character: List<u8> = [],
  pub readonly flush_at: MonotonicTime? = none,
}
  claim @half_character.is_empty() == (@flush_at is none)
  claim if @is_covered() { @half_character.is_empty() }
  // Held output stays as it is, but for what's added to it, until it's replayed.
  claim every method except [show, cover, uncover] {
    @is_covered() == (old self).is_covered() and @held() == (old self).held()
  }

pub spec fn Screen.is_covered(self) -> Bool { @cover is not none }

// The child's output since the cover went up.
pub spec fn Screen.held(self) -> [u8] {
  if @cover is some(cover) { cover.held.contents } else { [] }
}

// Whether the disk has given back the held output that was spilled to it, when asked.
pub spec fn Screen.reads_back(self) -> Bool {
  Spool.read never failed and if @cover is some(cover) { cover.held.is_intact() }
}

pub fn Screen.new(size: WindowSize, palette: colors.ColorSupport) -> Screen {
  claim not result.is_covered()

  Screen { size, palette }
}

pub fn Screen.resize(edit self, size: WindowSize) {
  @size = size
  if edit @full_screen is some(pane) { pane.resize(size.columns, size.rows) }
  if edit @cover is some(cover) { cover.display.invalidate() }
}

// If the held output has no room left, the child has to wait.
pub fn Screen.has_room(self) -> Bool { not (@cover is some(cover) and cover.held.is_full()) }

// `scanner` has already read these bytes.
pub fn Screen.show(edit self, output: [u8], scanner: Scanner, now: MonotonicTime) {
  claim @is_covered() == (old self).is_covered()

  // Under the browser, every byte is held, however the disk behaves.
  claim if @is_covered() {
    succeeds and @held() == (old self).held() + output and io.write_stdout never called
  }

  // Otherwise it's all printed, unchanged, and only the start of a character has to wait.
  claim if succeeds and not @is_covered() {
    io.printed() is some(printed) and printed + @half_character == old @half_character + output
  }

  @follow_full_screen(output, scanner)
  if edit @cover is some(cover) { return cover.held.add(output) }
  bytes = @half_character + output
  whole = bytes.trim_partial_char()
  @half_character = bytes[whole.size..]
  @flush_at = if @half_character.is_empty() { none } else { now + character_time }
  io.write_stdout(whole)
}

pub fn Screen.flush(edit self) {
  claim if succeeds {
    io.printed() == old @half_character and @half_character.is_empty()
  }

  if @flush_at.take() is not none { io.write_stdout(replace(edit @half_character, [])) }
}

fn Screen.follow_full_screen(edit self, output: [u8], scanner: Scanner) {
  if not scanner.modes.is_on_alternate_screen {
    @full_screen = none
  } else if edit @full_screen is some(pane) {
    _ = pane.push(output)
  } else {
    var pane = Pane.new(@size.columns, @size.rows, 0)
    _ = pane.push(concat([@lead_in, output]))
    @full_screen = pane
  }

  @lead_in = scanner.cursor.setup() + scanner.unfinished.first_items(max_lead_in_bytes)
}

pub fn Screen.cover(edit self, scanner: Scanner, spill_folder: Path, limits: Limits) {
  require @cover is none
  claim @is_covered() == succeeds and @held().is_empty()

  // Both ways of saving the cursor also save its colors, its character set and its origin.
  var start = "\u{1b}[?1049h", finish = "\u{1b}[?1049l"
  if @full_screen is some(pane) {
    var painter = Display.new(tui.Modes { paste: false })
    start = "\u{1b}7\u{1b}[?6l"
    finish = painter.draw(pane.frame(0)) + "\u{1b}8"
  }

  modes = scanner.modes
  finish.add(set_mode(2004, modes.has_bracketed_paste))
  finish.add(set_mode(25, modes.shows_cursor) + set_mode(7, modes.wraps))
  cursor = scanner.cursor.after_browser(modes.is_on_alternate_screen)

  // If the terminal is halfway through a sequence, that's stopped, and started again afterward.
  is_in_sequence = not scanner.unfinished.is_empty() and scanner.unfinished != @half_character
  Interruption { stop, restart } = if is_in_sequence {
    scanner.interruption()
  } else {
    Interruption { stop: "", restart: @half_character }
  }

  restore = concat([finish, cursor, restart])
  @half_character = []
  @flush_at = none
  io.write_stdout("{stop}{start}\u{1b}(B\u{f}")
  @cover = Cover {
    // With pastes marked, a q in one can't close the browser and send the rest to the child.
    display: Display.new(tui.Modes { paste: true, palette: @palette }),
    restore,
    held: Spool.new(spill_folder, limits),
  }
}

fn set_mode(number: Int, is_on: Bool) -> Text { "\u{1b}[?{number}{if is_on { "h" } else { "l" }}" }

pub fn Screen.draw(edit self, take frame: Frame) {
  edit cover = @cover else panic("the browser is only drawn on a cover")
  cover.held.add([])  // The disk may have room again.
  io.write_stdout(cover.display.draw(frame))
}

pub fn Screen.uncover(edit self) {
  claim not @is_covered()

  // After what restores the screen, it prints the held output, whole and in order.
  claim if succeeds and (old self).reads_back() {
    io.printed() is some(printed) and printed.ends_with((old self).held())
  }

  var cover = @cover.take() else return
  io.write_stdout(concat([cover.display.restore(), cover.restore]))
  replay(cover.held)
}

fn replay(held: Spool) {
  claim if succeeds and held.is_intact() and Spool.read never failed {
    io.printed() == held.contents
  }

  var start: Size = 0
  while start < held.size() {
    invariant start <= held.contents.size
    invariant if held.is_intact() and Spool.read never failed {
      io.printed() == held.contents[..start]
    }

    end = min(start + replay_bytes, held.size())
    output = held.read(start, end) catch e {
      copy "\r\nblocks: some output couldn't be read back: {e}\r\n".bytes
    }

    io.write_stdout(output)
    start = end
  }
}
