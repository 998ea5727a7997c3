// A block's result as text: its lines, with the commands and the lines of the blocks inside it.
// Where the block is none, it's the whole session's.
part proofs/results

import error
import file_details
import io
import ./lines { lines_join, lines_of }
import ./outline { Outline }
import ./transcript { Transcript }

pub spec fn result_of(outline: Outline, block: Size?) -> [u8] {
  spans_of(outline, block, outline.spans.size).flat_map(at => part_of(outline, block, at))
}

// Those of the first `count` spans that are the block's own, or belong to a block inside it.
spec fn spans_of(outline: Outline, block: Size?, count: Int) -> [Int] {
  range_list(0, count).filter(at => is_within(outline, block, at))
}

spec fn is_within(outline: Outline, block: Size?, at: Int) -> Bool {
  if block is some(id) { outline.has_span(id, at) } else { true }
}

// A span's lines, below its command if a nested block begins there.
spec fn part_of(outline: Outline, block: Size?, at: Int) -> [u8] {
  span = outline.spans.get(at) else return []
  lines = lines_of(outline.text(), span.start, span.end)
  owner = outline.blocks.get(span.block) else return lines
  if span.block != block and owner.first_span == at and owner.command is some(command) {
    command.prompt.bytes + command.text.bytes + ['\n'] + lines
  } else {
    lines
  }
}

// Reads a result a page at a time, since it may not fit in memory.
pub type Reader {
  span: Size,
  end: Size,
  line: Size?,  // It's none before the span's command.
  block: ProofOnly<Size?>,
}

pub fn Reader.new(outline: Outline, block: Size?) -> Reader {
  claim result.fits(outline) and result.remaining(outline) == result_of(outline, block)

  id = block
    else return Reader { span: 0, end: outline.spans.size, line: none, block: proof_only(block) }
  span = outline.blocks[id].first_span
  end = outline.end_of_spans(id)
  proof spans_are_a_range(outline, block, span, end, outline.spans.size)
  prove range_list(span, end) == [span] + range_list(span + 1, end)
  Reader { span, end, line: outline.spans[span].start, block: proof_only(block) }
}

// Returns some whole lines, which end as the transcript's do, or none after the last.
pub fn Reader.next(edit self, outline: Outline, transcript: Transcript) -> List<u8>? {
  claim if succeeds and (old self).fits(outline) { @fits(outline) }
  claim if succeeds and (old self).fits(outline) and has_text(transcript, outline) {
    (old self).remaining(outline)
      == if result is some(lines) { lines + @remaining(outline) } else { [] }
  }

  while @span < @end {
    invariant if (old self).fits(outline) {
      @fits(outline) and @remaining(outline) == (old self).remaining(outline)
    }

    span = outline.spans[@span]
    line = @line else {
      prove range_list(@span, @end) == [@span] + range_list(@span + 1, @end)
      @line = span.start
      block = outline.blocks[span.block]
      if block.first_span == @span and block.command is some(command) {
        return "{command.prompt}{command.text}\n".into_bytes()
      }

      continue
    }

    if line < span.end {
      excerpt = transcript.excerpt(line, span.end)
      proof lines_join(outline.text(), line, excerpt.next, span.end)
      @line = excerpt.next
      return excerpt.bytes
    }

    @span += 1
    @line = none
  }

  none
}

// Writes the result to a new file in the folder. If that fails, it leaves no file behind.
pub fn save(outline: Outline, transcript: Transcript, block: Size?, folder: Path, name: Str) {
  proved require transcript.kept is not none or transcript.text() == outline.text()

  // The file gets the block's result, with the pieces of a huge line joined again.
  claim if succeeds and transcript.is_intact() {
    last write_result returned written and written == without_pieces(result_of(outline, block))
  }

  claim write_result.calls.size <= 1
  claim never uses io.File.add except [write_result]

  // It only writes to a file that it has just created, and removes no other.
  claim never uses files except [
    io.create_new,
    io.File.add,
    io.File.sync,
    io.sync_parent,
    io.remove,
    io.File.read_exact,
    file_details.open_regular_file,
  ]
  claim before io.File.add(written, _) {
    any io.create_new(_, _) returned created { written.name == created.name }
  }

  claim before io.remove(removed, _) { io.create_new(removed, _) returned _ }

  path = folder.inside(name) else fail error.other("the name has to be inside the save folder")
  file = io.create_new(path, none)
  {
    _ = write_result(file, outline, transcript, block)
    file.sync()
  } catch e {
    io.remove(path, durable: false)
    fail e
  }

  io.sync_parent(path)
}

spec fn without_pieces(text: [u8]) -> [u8] { text.filter(byte => byte != '\r') }

// Returns all that it added to the file.
fn write_result(
  file: io.File,
  outline: Outline,
  transcript: Transcript,
  block: Size?,
) -> ProofOnly<List<u8>> {
  claim if succeeds and has_text(transcript, outline) {
    result == without_pieces(result_of(outline, block))
  }

  claim never uses io.File.add except [write_lines]

  var reader = Reader.new(outline, block), written: ProofOnly<List<u8>> = proof_only([])
  while reader.next(outline, transcript) is some(lines) {
    invariant if has_text(transcript, outline) {
      written + without_pieces(reader.remaining(outline))
        == without_pieces(result_of(outline, block))
    }

    write_lines(file, lines, edit written)
  }

  written
}

fn write_lines(file: io.File, take lines: List<u8>, edit written: ProofOnly<List<u8>>) {
  claim io.File.add.calls.size <= 1
  claim if succeeds {
    written == old written + without_pieces(old lines)
      and any io.File.add(_, added) returned _ { added == without_pieces(old lines) }
  }

  if lines.has('\r') { lines.retain(byte => byte != '\r') }
  file.add(lines)
  written = proof_only(written + lines)
}
