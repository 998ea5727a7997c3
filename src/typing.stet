// Follows the keys that go to the child, to guess the lines that they make. A guess is only used to
// recognize a line when the console shows it, since what's typed may be a password.
//
// That's why nothing here gives the keys out. Other modules can only compare them with output, so
// all the text that they can put in a block is the console's. Keep it that way.
import extra/tui

// A longer paste still reaches the child whole, but isn't recognized.
const max_paste_bytes = 1 << 20

// A console that's still on the same line this long after Ctrl-X Ctrl-E has ignored those keys.
const external_edit_time = 500ms

// Ctrl-X Ctrl-E, and the line as it was then. Bash leaves its prompt for an external editor, but
// in most consoles the line just goes on.
data ExternalEdit { text: Text, is_exact: Bool, at: MonotonicTime, has_later_keys: Bool = false }

// It isn't exact if it was edited by keys that only the console understands, such as Tab or Up.
// Nor is it once a line break has been erased, which the console may still have to draw.
pub type TypedLine {
  text: Text = "",
  pub is_exact: Bool = true,
  pub readonly ends_in_tab: Bool = false,
  external_edit: ExternalEdit? = none,
}

pub fn TypedLine.new(take text: Text = "") -> TypedLine { TypedLine { text } }

pub fn TypedLine.size(self) -> Size { @text.size }

pub fn TypedLine.trimmed_size(self) -> Size { @text.trim_end().size }

pub fn TypedLine.is_empty(self) -> Bool { @text.is_empty() }

// None of it can be foreseen, as when it's from the history.
pub fn TypedLine.is_unknown(self) -> Bool { not @is_exact and @is_empty() }

pub fn TypedLine.has_line_break(self) -> Bool { @text.has('\n') }

pub fn TypedLine.line_count(self) -> Size { @text.count("\n") + 1 }

pub fn TypedLine.may_have_lines(self) -> Bool { not @is_exact or @has_line_break() }

pub fn TypedLine.contains(self, text: Str) -> Bool { @text.contains(text) }

pub fn TypedLine.starts_with(self, text: Str) -> Bool { @text.starts_with(text) }

pub fn TypedLine.is_end_of(self, text: Str) -> Bool { text.ends_with(@text) }

// Spaces at the end can't be seen, so they don't count.
pub fn TypedLine.looks_like(self, text: Str) -> Bool { @text.trim_end() == text.trim_end() }

// Nor do any others, here, since editors show them for tabs.
pub fn TypedLine.is_command(self, text: Str) -> Bool { has_same_words(@text, text) }

// Whether an editor may show the keys as this text. It can pad a row before a wide character, and
// add to an inexact line, as it does for Tab.
pub fn TypedLine.may_show_as(self, text: Str) -> Bool {
  if @is_empty() or (@is_exact and @text.is_ascii()) { return @looks_like(text) }
  var rest = text.trim_start()
  if rest.get(0) != @text.trim_start().get(0) { return false }
  for key in @text.chars {
    if key.is_space() { continue }
    added = rest.find_bytes("{key}") else return false
    if added > 0 and @is_exact { return false }
    rest = rest[added + key.utf8_size()..].trim_start()
  }

  rest.is_empty() or not @is_exact
}

pub fn TypedLine.asks_for_external_edit(self) -> Bool { @external_edit is not none }

pub fn TypedLine.external_edit_asked_at(self) -> MonotonicTime? { @external_edit?.at }

// Whether the text is the line as it was at Ctrl-X Ctrl-E. Returns none if that can't be foreseen.
pub fn TypedLine.was_at_external_edit(self, text: Str) -> Bool? {
  request = try @external_edit
  if has_same_words(request.text, text) { true } else if request.is_exact { false } else { none }
}

// Whether a console that shows this text can't have read any key that followed Ctrl-X Ctrl-E.
pub fn TypedLine.stops_at_external_edit(self, text: Str) -> Bool {
  request = @external_edit else return false
  not request.has_later_keys or (has_same_words(request.text, text) and not @is_command(text))
}

// What's left for the next reader, once the console has acted on Ctrl-X Ctrl-E.
pub fn TypedLine.after_external_edit(self) -> TypedLine {
  TypedLine.new(@text.strip_prefix(@external_edit?.text else "") else "")
}

// If the text shows the first lines of the keys, returns how many bytes follow their line break.
pub fn TypedLine.size_after(self, text: Str) -> Size? {
  var start: Size = 0
  for shown in text.split('\n') {
    (line, some(_)) = @text[start..].cut('\n') else return none
    if not has_same_words(line, shown) { return none }
    start += line.size + 1
  }

  @text.size - start
}

fn has_same_words(one: [u8], other: [u8]) -> Bool { one.words().list() == other.words().list() }

// How many of the text's first bytes are the keys from `start` on.
pub fn TypedLine.match_size(self, start: Size, text: Str) -> Size {
  common_size(@text.bytes[start..], text)
}

// How many bytes the two lines both begin with.
pub fn TypedLine.shared_size(self, other: TypedLine) -> Size { common_size(@text, other.text) }

fn common_size(one: [u8], other: [u8]) -> Size {
  claim result <= min(one.size, other.size) and one[..result] == other[..result]
  claim result == min(one.size, other.size) or one[result] != other[result]

  size = min(one.size, other.size)
  for at in 0..size {
    if one[at] != other[at] { return at }
  }

  size
}

// If the first line from `start` that isn't blank has the text's words, returns how many lines were
// skipped, and where the next one starts. Spaces don't count, since editors show them for tabs.
pub fn TypedLine.match_line(self, start: Size, text: Str) -> (Size, Size)? {
  var skipped: Size = 0, next = start
  for line in (try @text.bytes.slice(start, @text.size)).split('\n') {
    next += line.size + 1
    if not line.trim().is_empty() {
      return if has_same_words(line, text) { (skipped, next) } else { none }
    }

    skipped += 1
  }

  none
}

// Whether the keys may have an editor leave its line and draw it again, as Tab, Alt-? and Ctrl-L
// do.
pub fn may_redraw(keys: [u8]) -> Bool {
  ["\t", "\u{c}", "\u{1b}?", "\u{1b}="].any(key => keys.contains(key))
}

pub type Typing {
  pub draft: TypedLine = TypedLine {},
  parser: tui.InputParser,
  cut_off_at: MonotonicTime? = none,  // Bytes that still wait by then are keys by themselves.
  was_exact: Bool? = none,  // If the last key is Ctrl-X, whether the draft was exact before it.
}

pub fn Typing.new() -> Typing { Typing { parser: tui.InputParser.new(max_paste_bytes) } }

pub fn Typing.is_pasting(self) -> Bool { @parser.bytes_to_end_paste() is not none }

// Whether the last keys may begin a longer sequence, as Alt-_ does. The draft doesn't have them
// yet.
pub fn Typing.is_undecided(self) -> Bool { @cut_off_at is not none }

// Returns the lines that the keys finish.
pub fn Typing.push(edit self, keys: [u8], now: MonotonicTime) -> List<TypedLine> {
  if @cut_off_at is some(time) and time <= now { @parser.flush() }
  var lines = @read_events(now)
  @parser.push(keys)
  lines.append(@read_events(now))
  @cut_off_at = @parser.next_timeout().map(timeout => now + timeout)
  lines
}

fn Typing.read_events(edit self, now: MonotonicTime) -> List<TypedLine> {
  var lines = List<TypedLine>()
  while @parser.next() is some(event) {
    if event is :key(..) | :paste(_) {
      @follow_external_edit(event, now)
      @draft.ends_in_tab = event is :key(:tab, _)
    }

    match event {
      :key(:enter, _) | :key(:char('j'), :ctrl) => lines.push(replace(edit @draft, TypedLine {}))
      // This one also recalls the next line.
      :key(:char('o'), :ctrl) => lines.push(replace(edit @draft, TypedLine { is_exact: false }))
      :key(:char('c'), :ctrl) => @draft = TypedLine {}
      :key(:char('u'), :ctrl) => {
        if @draft.has_line_break() { @draft.is_exact = false }
        @draft.text.clear()
      }
      :key(:backspace, :plain) => if @draft.text.pop() == '\n' { @draft.is_exact = false }
      :key(:char(char), :plain) => @draft.text.push_char(char)
      :key(..) => @draft.is_exact = false
      :paste(text) => @draft.text.add(text.replace("\r\n", "\n").replace("\r", "\n"))
      :mouse(_) | :focus_gained | :focus_lost | :answer(..) | :unknown(_) => {}
    }
  }

  lines
}

fn Typing.follow_external_edit(edit self, event: tui.Event, now: MonotonicTime) {
  if edit @draft.external_edit is some(request) { request.has_later_keys = true }
  if @draft.external_edit_asked_at() is some(time) and now - time >= external_edit_time {
    @draft.external_edit = none
  }

  match (@was_exact.take(), event) {
    (none, :key(:char('x'), :ctrl)) => @was_exact = @draft.is_exact
    (some(is_exact), :key(:char('e'), :ctrl)) => @draft.external_edit = ExternalEdit {
      text: @draft.text,
      is_exact,
      at: now,
    }
    else => {}
  }
}
