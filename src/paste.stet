// Follows an editor that's still showing a paste after Enter. A program may read some of a paste's
// lines without showing them, as a password, so the command only has those that it does show.
import ./typing { TypedLine }

// `next` is where the first line that hasn't been shown starts in the keys.
pub type Paste { typed: TypedLine, next: Size = 0, shown: Text = "" }

// `shown` is what the editor has shown of it so far.
pub fn Paste.new(take typed: TypedLine, shown: Str) -> Paste {
  var paste = Paste { typed }
  for line in shown.split('\n') { _ = paste.read(line) }
  paste
}

pub fn Paste.contains(self, text: Str) -> Bool { @typed.contains(text) or @shown.contains(text) }

// If the text is the next line of the keys, returns it below the blank lines that came before it.
// Editors draw a paste several times, so other lines are ignored.
pub fn Paste.read(edit self, text: Str) -> Text? {
  (blank_lines, next) = try @typed.match_line(@next, text)
  lines = "\n".repeat(blank_lines) + text.trim_end()
  @shown.add(if @next == 0 { lines } else { "\n{lines}" })
  @next = next
  lines
}
