// The key that opens and closes the browser, which is Ctrl with one character.

// Ctrl with h, i, j, m or [ is the same byte as Backspace, Tab, Enter or Esc.
pub type Hotkey = Text
  where it.size == 1 and `abcdefgklnopqrstuvwxyz\]^_`.contains(it),
    `has to be one of \ ] ^ _, or a small letter other than h, i, j and m`

// A program may ask the terminal for kitty's or xterm's way to report keys, in place of the byte.
// Kitty's adds 64 for Caps Lock and 128 for Num Lock, and may say that the event is a press.
fn spellings(key: Hotkey) -> List<Text> {
  claim every keys: List<u8> {
    is_press(key, keys) == result.any(text => text.bytes == keys)
  }

  claim every keys: List<u8> {
    is_cut_off(key, keys) == result.any(text => is_start_of(keys, text.bytes))
  }

  code = key[0]
  endings = ["5u", "69u", "133u", "197u", "5:1u", "69:1u", "133:1u", "197:1u"]
  by_kitty: List<Text> = endings.map(ending => "\u{1b}[{code};{ending}")
  prove every locks in 0..4 {
    by_kitty[locks].bytes == kitty_report(key, locks, false)
      and by_kitty[locks + 4].bytes == kitty_report(key, locks, true)
  }

  ["{Char(code & 0x1f)}", "\u{1b}[27;5;{code}~"] + by_kitty
}

spec fn xterm_report(key: Hotkey) -> [u8] {
  [0x1b] + "[27;5;".bytes + signed_decimal(key[0]) + "~".bytes
}

// `locks` has a bit for Caps Lock, and one for Num Lock.
spec fn kitty_report(key: Hotkey, locks: Int, has_event: Bool) -> [u8] {
  start = [0x1b] + "[".bytes + signed_decimal(key[0]) + ";".bytes + signed_decimal(5 + 64 * locks)
  start + if has_event { ":1u".bytes } else { "u".bytes }
}

pub spec fn is_press(key: Hotkey, keys: [u8]) -> Bool {
  keys == [key[0] & 0x1f] or keys == xterm_report(key) or any locks in 0..4 {
    keys == kitty_report(key, locks, false) or keys == kitty_report(key, locks, true)
  }
}

// Whether the keys are the start of a press, but not all of it.
pub spec fn is_cut_off(key: Hotkey, keys: [u8]) -> Bool {
  is_start_of(keys, xterm_report(key)) or any locks in 0..4 {
    is_start_of(keys, kitty_report(key, locks, false))
      or is_start_of(keys, kitty_report(key, locks, true))
  }
}

spec fn is_start_of(part: [u8], whole: [u8]) -> Bool {
  0 < part.size < whole.size and part.is_prefix_of(whole)
}

// Whether no press of the key starts in the first `count` bytes.
pub spec fn is_absent(key: Hotkey, keys: [u8], count: Int) -> Bool {
  every start in 0..count {
    every end in start..=keys.size { not is_press(key, keys[start..end]) }
  }
}

// Returns where the first press of the key starts and ends.
pub fn find(key: Hotkey, keys: [u8]) -> (Size, Size)? {
  claim if result is some((start, end)) {
    start < end <= keys.size and is_press(key, keys[start..end]) and is_absent(key, keys, start)
  } else {
    is_absent(key, keys, keys.size)
  }

  var first: (Size, Size)? = none
  known = spellings(key)
  for at, spelling in known {
    invariant if first is some((start, end)) {
      start < end <= keys.size and is_press(key, keys[start..end])
    }

    invariant every done in known[..at] {
      every before in 0..(first?.0 else keys.size) { not appears_at(keys, done.bytes, before) }
    }

    start = keys.find_bytes(spelling) else continue
    if first is some((earlier, _)) and earlier < start { continue }
    first = (start, start + spelling.size)
  }

  first
}

// Returns where a press starts that the end of the keys may have cut off, or else their size.
pub fn find_cut_off(key: Hotkey, keys: [u8]) -> Size {
  claim result == keys.size or (result < keys.size and is_cut_off(key, keys[result..]))
  claim every start in 0..result { not is_cut_off(key, keys[start..]) }

  known = spellings(key)
  for start in 0..keys.size {
    part = keys[start..]
    if known.any(text => part.size < text.size and text.bytes.starts_with(part)) { return start }
  }

  keys.size
}

expect find_cut_off("]", "\u{1b}[9\u{1b}[27;5;93") == 3
expect find_cut_off("]", "\u{1b}[A") == 3

expect find("]", "ls\u{1d}") == (2, 3)
expect find("g", "a\u{1b}[103;5u\u{7}") == (1, 9)
expect find("]", "\u{1b}[27;5;93~") == (0, 10)
expect find("]", "]\u{1b}[93u") is none
