// A block's result as text: its lines, with the commands and the lines of the blocks inside it.
import error
import io
import ./outline { Outline }
import ./transcript { Transcript }

// Reads a result a page at a time, since it may not fit in memory.
pub type Reader { span: Size, end: Size, line: Size }

pub fn Reader.new(outline: Outline, block: Size) -> Reader {
  span = outline.blocks[block].first_span
  Reader { span, end: outline.end_of_spans(block), line: outline.spans[span].start }
}

// Returns some whole lines, which end as the transcript's do, or none after the last.
pub fn Reader.next(edit self, outline: Outline, transcript: Transcript) -> List<u8>? {
  while @span < @end {
    if @line < outline.spans[@span].end {
      excerpt = transcript.excerpt(@line, outline.spans[@span].end)
      @line = excerpt.next
      return excerpt.bytes
    }

    @span += 1
    if @span == @end { break }
    block = outline.blocks[outline.spans[@span].block]
    if block.first_span == @span and block.command is some(command) {
      return "{command.prompt}{command.text}\n".into_bytes()
    }
  }

  none
}

// Writes the result to a new file in the folder. If that fails, it leaves no file behind.
pub fn save(outline: Outline, transcript: Transcript, block: Size, folder: Path, name: Str) {
  // It only writes to a file that it has just created, and removes no other.
  claim never uses files except [
    io.create_new,
    io.File.add,
    io.File.sync,
    io.sync_parent,
    io.remove,
    io.File.read_exact,
  ]
  claim before io.File.add(written, _) {
    any io.create_new(_, _) returned created { written.name == created.name }
  }

  claim before io.remove(removed, _) { io.create_new(removed, _) returned _ }

  path = folder.inside(name) else fail error.other("the name has to be inside the save folder")
  file = io.create_new(path, none)
  {
    var reader = Reader.new(outline, block)
    while reader.next(outline, transcript) is some(lines) { file.add(lines.replace("\r", "")) }
    file.sync()
  } catch e {
    io.remove(path, durable: false)
    fail e
  }

  io.sync_parent(path)
}
