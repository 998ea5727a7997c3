// What the proofs about reading a result need.
part of results

spec fn Reader.fits(self, outline: Outline) -> Bool {
  @span <= @end <= outline.spans.size
    and outline.blocks.get(@block) is some(block)
    and block.first_span <= @span
    and (@span == @end or outline.spans[@span].start <= @line <= outline.spans[@span].end)
}

// What it has yet to return.
spec fn Reader.remaining(self, outline: Outline) -> [u8] {
  if @span >= @end { return [] }
  lines_of(outline.text(), @line, outline.spans.get(@span)?.end else 0)
    + range_list(@span + 1, @end).flat_map(at => part_of(outline, @block, at))
}

spec fn has_text(transcript: Transcript, outline: Outline) -> Bool {
  transcript.text() == outline.text() and transcript.is_intact()
}

proof fn spans_are_a_range(outline: Outline, block: Size, from: Int, to: Int, count: Int) {
  require 0 <= from <= to and 0 <= count
  require every at in 0..count { outline.has_span(block, at) == (from <= at < to) }
  claim spans_of(outline, block, count) == range_list(from, min(to, count))

  if count > 0 { spans_are_a_range(outline, block, from, to, count - 1) }
}
