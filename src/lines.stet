// How lines are laid out in a session's text. A line ends in LF, or in CR if it's a piece of a huge
// one that the next continues. The outline and the transcript are both proved against these terms.

pub const line_ends = ascii_set("\r\n")

// Lines are read a page at a time. A page ends with the first line that makes it this long.
pub const page_bytes = 16 << 10

pub spec fn is_end(byte: u8) -> Bool { byte == '\n' or byte == '\r' }

pub spec fn count_lines(text: [u8]) -> Int { text.count(byte => is_end(byte)) }

// Whether the text is this many lines, and no part of another.
pub spec fn is_whole(text: [u8], count: Int) -> Bool {
  count_lines(text) == count and (text.is_empty() or is_end(text[text.size - 1]))
}

// Whether the line with this number starts at this offset. Lines are numbered from 0.
pub spec fn starts_at(text: [u8], number: Int, offset: Int) -> Bool {
  0 <= offset <= text.size and is_whole(text[..offset], number)
}

// Where that line starts, or the text's size if it has no such line.
pub spec fn start_of(text: [u8], number: Int) -> Int {
  claim 0 <= result <= text.size

  if number <= 0 or text.is_empty() { return 0 }
  earlier = text[..text.size - 1]
  if count_lines(earlier) >= number { start_of(earlier, number) } else { text.size }
}

// These lines of the text, each with its ending.
pub spec fn lines_of(text: [u8], from: Int, to: Int) -> [u8] {
  start = start_of(text, from)
  text[start..max(start, start_of(text, to))]
}

// The text as one line, with a space for any ending that it has itself.
pub spec fn as_line(text: [u8], is_piece: Bool) -> [u8] {
  text.map(byte => if is_end(byte) { ' ' } else { byte }) + [if is_piece { '\r' } else { '\n' }]
}

pub spec fn blank_lines(count: Int) -> [u8] {
  claim is_whole(result, max(count, 0))

  if count <= 0 { [] } else { blank_lines(count - 1) + ['\n'] }
}

pub proof fn start_is_unique(text: [u8], number: Int, offset: Int) {
  require starts_at(text, number, offset)
  claim start_of(text, number) == offset

  if 0 < offset < text.size { start_is_unique(text[..text.size - 1], number, offset) }
}

// So `start_of` gives just what `starts_at` describes.
pub proof fn start_exists(text: [u8], number: Int) {
  require 0 <= number <= count_lines(text)
  claim starts_at(text, number, start_of(text, number))
}

pub proof fn starts_further(text: [u8], number: Int, offset: Int, lines: [u8]) {
  require starts_at(text, number, offset) and appears_at(text, lines, offset)
  require is_whole(lines, count_lines(lines))
  claim starts_at(text, number + count_lines(lines), offset + lines.size)
}

pub proof fn adds_one_line(before: [u8], count: Int, text: [u8], is_piece: Bool) {
  require is_whole(before, count)
  claim is_whole(before + as_line(text, is_piece), count + 1)
  claim lines_of(before + as_line(text, is_piece), count, count + 1) == as_line(text, is_piece)

  // The new line starts where the text ended, and the next would start at the new end.
  after = before + as_line(text, is_piece)
  start_is_unique(after, count, before.size)
  start_is_unique(after, count + 1, after.size)
}

// Adding to a text changes none of the lines that it had.
pub proof fn lines_stay(text: [u8], longer: [u8], from: Int, to: Int) {
  require text.is_prefix_of(longer) and 0 <= from <= to <= count_lines(text)
  claim lines_of(longer, from, to) == lines_of(text, from, to)
}

pub proof fn lines_join(text: [u8], from: Int, middle: Int, to: Int) {
  require from <= middle <= to
  claim lines_of(text, from, middle) + lines_of(text, middle, to) == lines_of(text, from, to)

  // Neither part ends before it starts.
  starts_rise(text, from, middle)
  starts_rise(text, middle, to)
}

proof fn starts_rise(text: [u8], number: Int, later: Int) {
  require number <= later
  claim start_of(text, number) <= start_of(text, later)
}
