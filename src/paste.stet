// Follows an editor as it shows a command of several lines. A program may read some of a paste's
// lines without showing them, as a password, so the command only has those that it does show.
import ./typing { TypedLine }

// `next` is where the first line that hasn't been shown starts in the keys.
pub type Paste { next: Size = 0, pub readonly shown: Text = "" }

pub fn Paste.new() -> Paste { Paste {} }

// Whether the keys still have all the lines that were shown.
pub fn Paste.fits(self, typed: TypedLine) -> Bool { @next <= typed.size() }

pub fn Paste.goes_on_with(self, typed: TypedLine, text: Str) -> Bool {
  @next > 0 and typed.match_line(@next, text) is not none
}

// If the text is the next line of the keys, returns it below the blank lines that came before it.
// Editors draw a paste several times, so other lines are ignored.
pub fn Paste.read(edit self, typed: TypedLine, text: Str) -> Text? {
  (blank_lines, next) = try typed.match_line(@next, text)
  lines = "\n".repeat(blank_lines) + text.trim_end()
  @shown.add(if @next == 0 { lines } else { "\n{lines}" })
  @next = next
  lines
}
