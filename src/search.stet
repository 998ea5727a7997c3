// Finds text in the commands and the lines of all blocks, whether or not they're folded.
import ./folds { Direction, Row }
import ./outline { Outline }
import ./transcript { Transcript }

// A query without capitals matches either case of an ASCII letter.
pub fn offset_in(text: [u8], query: Str) -> Size? {
  if query == query.lower_ascii() {
    text.lower_ascii().find_bytes(query)
  } else {
    text.find_bytes(query)
  }
}

// Returns the nearest match beyond the row, going on from the other end if it has to.
pub fn find(
  outline: Outline,
  transcript: Transcript,
  query: Str,
  from: Row,
  direction: Direction,
) -> Row? {
  count = outline.spans.size
  for distance in 0..=count {
    index = (from.span + if direction is :forward { distance } else { -distance }).floor_mod(count)
    span = outline.spans[index]
    block = outline.blocks[span.block]
    var start = span.start, end = span.end, has_heading = block.first_span == index
    if distance == 0 and direction is :forward {
      if from.line is some(line) { start = line + 1 }
      has_heading = false
    } else if distance == 0 {
      end = from.line else start
      has_heading = has_heading and from.line is not none
    }

    heading = Row { span: index, line: none }
    heading_matches = has_heading and offset_in(block.command_text(), query) is not none
    if heading_matches and direction is :forward { return heading }
    if find_line(transcript, query, start, end, direction) is some(line) {
      return Row { span: index, line }
    }

    if heading_matches { return heading }
  }

  none
}

fn find_line(
  transcript: Transcript,
  query: Str,
  from: Size,
  to: Size,
  direction: Direction,
) -> Size? {
  var start = from, end = to
  while start < end {
    first = if direction is :forward { start } else { max(start, transcript.page_start(end - 1)) }
    excerpt = transcript.excerpt(first, end)
    if offset_in(excerpt.bytes, query) is not none {
      lines = excerpt.lines()
      position = match direction {
        :forward => lines.find_where(line => offset_in(line, query) is not none)
        :backward => lines.find_last_where(line => offset_in(line, query) is not none)
      }

      if position is some(at) { return first + at }
    }

    if direction is :forward { start = excerpt.next } else { end = first }
  }

  none
}
