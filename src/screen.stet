// The user's screen, which shows either the child's output or the browser. While the browser covers
// it, the child's output is held, and afterward it's shown as if it had only been slow to come.
import colors
import io
import extra/tui { Display, Frame, Pane }
import ./pty { WindowSize }
import ./scanner { Scanner }
import ./spool { Limits, Spool }

const replay_bytes = 64 << 10

// Half a character can't be taken back from a terminal, so it waits this long for its other half.
const character_time = 100ms

// A cover has its own copy of the child's screen and modes, from the moment that it went up.
type Cover { display: Display, restore: List<u8>, held: Spool }

pub type Screen {
  pub readonly size: WindowSize,
  palette: colors.ColorSupport,
  // A terminal has only one alternate screen. If the child is using it, we have to redraw it.
  full_screen: Pane? = none,
  lead_in: List<u8> = [],  // What a new pane needs of the output before the piece that starts it.
  cover: Cover? = none,
  half_character: List<u8> = [],
  pub readonly flush_at: MonotonicTime? = none,
}

pub fn Screen.new(size: WindowSize, palette: colors.ColorSupport) -> Screen {
  Screen { size, palette }
}

pub fn Screen.resize(edit self, size: WindowSize) {
  @size = size
  if edit @full_screen is some(pane) { pane.resize(size.columns, size.rows) }
  if edit @cover is some(cover) { cover.display.invalidate() }
}

// If the held output has no room left, the child has to wait.
pub fn Screen.has_room(self) -> Bool { not (@cover is some(cover) and cover.held.is_full()) }

// `scanner` has already read these bytes.
pub fn Screen.show(edit self, output: [u8], scanner: Scanner, now: MonotonicTime) {
  // Under the browser, every byte is held, however the disk behaves.
  claim if old @cover is some(before) {
    succeeds and @cover is some(after) and after.held.contents == before.held.contents + output
  }

  @follow_full_screen(output, scanner)
  if edit @cover is some(cover) { return cover.held.add(output) }
  bytes = @half_character + output
  whole = bytes.trim_partial_char()
  @half_character = bytes[whole.size..]
  @flush_at = if @half_character.is_empty() { none } else { now + character_time }
  io.write_stdout(whole)
}

pub fn Screen.flush(edit self) {
  if @flush_at.take() is not none { io.write_stdout(replace(edit @half_character, [])) }
}

fn Screen.follow_full_screen(edit self, output: [u8], scanner: Scanner) {
  if not scanner.modes.is_full_screen {
    @full_screen = none
  } else if edit @full_screen is some(pane) {
    _ = pane.push(output)
  } else {
    var pane = Pane.new(@size.columns, @size.rows, 0)
    _ = pane.push(concat([@lead_in, output]))
    @full_screen = pane
  }

  @lead_in = scanner.pen + scanner.unfinished
}

pub fn Screen.cover(edit self, scanner: Scanner, spill_folder: Path, limits: Limits) {
  require @cover is none

  // Both ways of saving the cursor also save its colors and its character set.
  var start = "\u{1b}[?1049h", finish = "\u{1b}[?1049l"
  if @full_screen is some(pane) {
    var painter = Display.new(tui.Modes { paste: false })
    start = "\u{1b}7"
    finish = painter.draw(pane.frame(0)) + "\u{1b}8"
  }

  modes = scanner.modes
  finish.add(set_mode(2004, modes.has_bracketed_paste))
  finish.add(set_mode(25, modes.shows_cursor) + set_mode(7, modes.wraps))

  // If the child is halfway through a sequence, CAN cancels it, and it's started again afterward.
  unfinished = if scanner.unfinished.is_empty() { @half_character } else { scanner.unfinished }
  cancel = if unfinished == @half_character { "" } else { "\u{18}" }
  restore = concat([finish, unfinished])
  @half_character = []
  @flush_at = none
  io.write_stdout("{cancel}{start}\u{1b}(B")
  @cover = Cover {
    // With pastes marked, a q in one can't close the browser and send the rest to the child.
    display: Display.new(tui.Modes { paste: true, palette: @palette }),
    restore,
    held: Spool.new(spill_folder, limits),
  }
}

fn set_mode(number: Int, is_on: Bool) -> Text { "\u{1b}[?{number}{if is_on { "h" } else { "l" }}" }

pub fn Screen.draw(edit self, take frame: Frame) {
  edit cover = @cover else panic("the browser is only drawn on a cover")
  cover.held.add([])  // The disk may have room again.
  io.write_stdout(cover.display.draw(frame))
}

pub fn Screen.uncover(edit self) {
  var cover = @cover.take() else return
  io.write_stdout(concat([cover.display.restore(), cover.restore]))
  for start in 0..cover.held.size() by replay_bytes {
    output = cover.held.read(start, min(start + replay_bytes, cover.held.size())) catch e {
      copy "\r\nblocks: some output couldn't be read back: {e}\r\n".bytes
    }

    io.write_stdout(output)
  }
}
