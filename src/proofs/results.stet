// What the proofs about reading a result need.
part of results

spec fn Reader.fits(self, outline: Outline) -> Bool {
  @span <= @end <= outline.spans.size
    and (if @line is some(line) {
      @span < @end and outline.spans[@span].start <= line <= outline.spans[@span].end
    })
    and if @block is some(id) {
      outline.blocks.get(id) is some(block)
        and (block.first_span < @span or (block.first_span == @span and @line is not none))
    }
}

// What it has yet to return.
spec fn Reader.remaining(self, outline: Outline) -> [u8] {
  line = @line else return range_list(@span, @end).flat_map(at => part_of(outline, @block, at))
  lines_of(outline.text(), line, outline.spans.get(@span)?.end else 0)
    + range_list(@span + 1, @end).flat_map(at => part_of(outline, @block, at))
}

spec fn has_text(transcript: Transcript, outline: Outline) -> Bool {
  transcript.text() == outline.text() and transcript.is_intact()
}

proof fn spans_are_a_range(outline: Outline, block: Size?, from: Int, to: Int, count: Int) {
  require 0 <= from <= to and 0 <= count
  require every at in 0..count { is_within(outline, block, at) == (from <= at < to) }
  claim spans_of(outline, block, count) == range_list(from, min(to, count))

  if count > 0 { spans_are_a_range(outline, block, from, to, count - 1) }
}
