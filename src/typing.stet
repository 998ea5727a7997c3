// Follows the keys that go to the child, to guess the lines that they make. A guess is only used to
// recognize a line when the console shows it, since what's typed may be a password.
import extra/tui

// A longer paste still reaches the child whole, but isn't recognized.
const max_paste_bytes = 1 << 20

// It isn't exact if it was edited by keys that only the console understands, such as Tab or Up.
pub data TypedLine { text: Text = "", is_exact: Bool = true }

// If the first line from `start` that isn't blank has the text's words, returns how many lines were
// skipped, and where the next one starts. Spaces don't count, since editors show them for tabs.
pub fn TypedLine.match_line(self, start: Size, text: Str) -> (Size, Size)? {
  var skipped: Size = 0, next = start
  for line in (try @text.bytes.slice(start, @text.size)).split('\n') {
    next += line.size + 1
    if not line.trim().is_empty() {
      return if line.words().list() == text.bytes.words().list() { (skipped, next) } else { none }
    }

    skipped += 1
  }

  none
}

pub type Typing { pub draft: TypedLine = TypedLine {}, parser: tui.InputParser }

pub fn Typing.new() -> Typing { Typing { parser: tui.InputParser.new(max_paste_bytes) } }

pub fn Typing.is_pasting(self) -> Bool { @parser.bytes_to_end_paste() is not none }

// Returns the lines that the keys finish.
pub fn Typing.push(edit self, keys: [u8]) -> List<TypedLine> {
  var lines = List<TypedLine>()
  @parser.push(keys)
  while @parser.next() is some(event) {
    match event {
      :key(:enter, _) | :key(:char('j'), :ctrl) => lines.push(replace(edit @draft, TypedLine {}))
      :key(:char('c'), :ctrl) => @draft = TypedLine {}
      :key(:char('u'), :ctrl) => @draft.text.clear()
      :key(:backspace, :plain) => _ = @draft.text.pop()
      :key(:char(char), :plain) => @draft.text.push_char(char)
      :key(..) => @draft.is_exact = false
      :paste(text) => @draft.text.add(text.replace("\r\n", "\n").replace("\r", "\n"))
      :mouse(_) | :focus_gained | :focus_lost | :answer(..) | :unknown(_) => {}
    }
  }

  lines
}
