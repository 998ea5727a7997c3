// Follows an editor that's still showing a paste after Enter. A program may read some of a paste's
// lines without showing them, as a password, so the command only has those that it does show.
import ./naming { Window, name_of }
import ./typing { TypedLine }

// `next` is where the first line that hasn't been shown starts in the keys.
pub type Paste {
  pub readonly typed: TypedLine,
  prompt: Text,
  window: Window,
  next: Size = 0,
  shown: Text = "",
}

// `shown` is what the editor has shown of it so far.
pub fn Paste.new(take typed: TypedLine, prompt: Str, shown: Str, window: Window) -> Paste {
  var paste = Paste { typed, prompt, window }
  for line in shown.split('\n') { _ = paste.read(line) }
  paste
}

pub fn Paste.contains(self, text: Str) -> Bool { @typed.contains(text) or @shown.contains(text) }

// If the text is the next line of the keys, returns the lines that it adds to the command's name.
// Editors draw a paste several times, so other lines are ignored.
pub fn Paste.read(edit self, text: Str) -> Text? {
  (blank_lines, next) = try @typed.match_line(@next, text)
  before = name_of(@prompt, @shown, @window)
  lines = "\n".repeat(blank_lines) + text.trim_end()
  @shown.add(if @next == 0 { lines } else { "\n{lines}" })
  @next = next
  name_of(@prompt, @shown, @window)[before.size..].trim_prefix("\n")
}
