// The key that opens and closes the browser, which is Ctrl with one character.

// Ctrl with h, i, j, m or [ is the same byte as Backspace, Tab, Enter or Esc.
pub type Hotkey = Text
  where it.size == 1 and `abcdefgklnopqrstuvwxyz\]^_`.contains(it),
    `has to be one of \ ] ^ _, or a small letter other than h, i, j and m`

// A program may ask the terminal for kitty's or xterm's way to report keys, in place of the byte.
fn spellings(key: Hotkey) -> List<Text> {
  code = key[0]
  ["{Char(code & 0x1f)}", "\u{1b}[{code};5u", "\u{1b}[27;5;{code}~"]
}

// Returns where the first press of the key starts and ends.
pub fn find(key: Hotkey, keys: [u8]) -> (Size, Size)? {
  claim if result is some((start, end)) { start < end <= keys.size }

  var first: (Size, Size)? = none
  for spelling in spellings(key) {
    start = keys.find_bytes(spelling) else continue
    if first is some((earlier, _)) and earlier < start { continue }
    first = (start, start + spelling.size)
  }

  first
}

expect find("]", "ls\u{1d}") == (2, 3)
expect find("g", "a\u{1b}[103;5u\u{7}") == (1, 9)
expect find("]", "\u{1b}[27;5;93~") == (0, 10)
expect find("]", "]\u{1b}[93u") is none
