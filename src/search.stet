// Finds text in the commands and the lines of all blocks, whether or not they're folded.
import ./folds { Direction, Row }
import ./kept_lines { Damaged }
import ./sessions { Place, Scrollback, Sessions }
import ./transcript { Excerpt, Transcript }

// A query without capitals matches either case of an ASCII letter.
pub fn offset_in(text: [u8], query: Str) -> Size? {
  if query == query.lower_ascii() {
    text.lower_ascii().find_bytes(query)
  } else {
    text.find_bytes(query)
  }
}

pub data Found { place: Place?, has_skipped_damage: Bool }

type Search { query: Str, direction: Direction, has_skipped_damage: Bool = false }

// Finds the nearest match beyond the place, going on from the other end if it has to.
pub fn find(sessions: Sessions, query: Str, from: Place, direction: Direction) -> Found {
  var search = Search { query, direction }
  count = sessions.last() + 1
  for distance in 0..=count {
    session =
      (from.session + if direction is :forward { distance } else { -distance }).floor_mod(count)
    scrollback = sessions.at(session)

    // The place divides its own session in two, of which one is searched first and one last.
    var first = 0, end = scrollback.outline.spans.size
    if session == from.session {
      if (distance == 0) == (direction is :forward) {
        first = from.row?.span else 0
      } else {
        end = if from.row is some(row) { row.span + 1 } else { 0 }
      }
    }

    beyond = if distance == 0 { from.row } else { none }
    if search.find_row(scrollback, first, end, beyond) is some(row) {
      return Found { place: Place { session, row }, has_skipped_damage: search.has_skipped_damage }
    }
  }

  Found { place: none, has_skipped_damage: search.has_skipped_damage }
}

// Looks in this range of spans.
fn Search.find_row(edit self, scrollback: Scrollback, from: Size, to: Size, beyond: Row?) -> Row? {
  outline = scrollback.outline
  is_forward = @direction is :forward
  for distance in 0..to - from {
    index = if is_forward { from + distance } else { to - 1 - distance }
    span = outline.spans[index]
    block = outline.blocks[span.block]
    var start = span.start, end = span.end, has_heading = block.first_span == index
    if beyond is some(row) and row.span == index {
      if is_forward {
        if row.line is some(line) { start = line + 1 }
        has_heading = false
      } else {
        end = row.line else start
        has_heading = has_heading and row.line is not none
      }
    }

    heading = Row { span: index, line: none }
    heading_matches = has_heading and offset_in(block.command_text(), @query) is not none
    if heading_matches and is_forward { return heading }
    if @find_line(scrollback.transcript, start, end) is some(line) {
      return Row { span: index, line }
    }

    if heading_matches { return heading }
  }

  none
}

fn Search.find_line(edit self, transcript: Transcript, from: Size, to: Size) -> Size? {
  (query, direction) = (@query, @direction)
  var start = from, end = to
  while start < end {
    first = if direction is :forward { start } else { max(start, transcript.page_start(end - 1)) }
    excerpt = transcript.excerpt(first, end) catch Damaged { next_line, .. } {
      @has_skipped_damage = true
      Excerpt { bytes: [], next: next_line }
    }

    if offset_in(excerpt.bytes, query) is not none {
      lines = excerpt.lines()
      position = match direction {
        :forward => lines.find_where(line => offset_in(line, query) is not none)
        :backward => lines.find_last_where(line => offset_in(line, query) is not none)
      }

      if position is some(at) { return first + at }
    }

    if direction is :forward { start = excerpt.next } else { end = first }
  }

  none
}
