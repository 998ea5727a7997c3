// The session's blocks: how they nest, which are still running, and which lines each one owns. The
// text of those lines is in the transcript.
import fnv

// A process group's ID. The one that's in a terminal's foreground is said to hold the terminal.
pub type Group = Int

pub data Command { prompt: Text, text: Text }

pub data Block {
  command: Command?,  // It's none for output that no command accounts for, such as a greeting.
  parent: Size?,
  depth: Size,
  first_span: Size,
  started: MonotonicTime,
  ended: MonotonicTime? = none,
  previous_run: Size? = none,
  used_full_screen: Bool = false,
  // These three cover the nested blocks too.
  line_count: Size = 0,
  lost_lines: Size = 0,
  digest: u64 = 0,
}

// Consecutive lines of one block. A block gets another span when it goes on after a nested one.
pub data Span { block: Size, start: Size, end: Size }

// A block that hasn't ended, and the console that its command was typed at.
pub data Running { block: Size, console: Group }

pub type Outline {
  pub readonly blocks: List<Block> = [],
  pub readonly spans: List<Span> = [],
  pub readonly line_count: Size = 0,
  pub readonly running: List<Running> = [],  // Each is nested in the one before it.
  pub is_out_of_room: Bool = false,          // New lines are then only counted as lost.
  // The key is the enclosing command and the command, since `help` differs from console to console.
  last_runs: Map<(Text, Text), Size> = Map(),
  new_text: List<u8> = [],
}
  // The spans cover the lines from first to last, with no gap and no overlap.
  claim @line_count == if @spans.last() is some(last) { last.end } else { 0 }
  claim every at, span in @spans {
    span.start <= span.end and span.start == if at == 0 { 0 } else { @spans[at - 1].end }
  }
  claim every i in 0..@spans.size {
    every j in i + 1..@spans.size { @spans[i].end <= @spans[j].start }
  }
  claim every span in @spans { span.block < @blocks.size }
  // A running block has no end.
  claim every running in @running {
    running.block < @blocks.size and @blocks[running.block].ended is none
  }
  claim every i in 0..@running.size {
    every j in i + 1..@running.size { @running[i].block < @running[j].block }
  }
  // No line moves to another block.
  claim every method { keeps_lines(old @spans, @spans) }

spec fn keeps_lines(before: [Span], after: [Span]) -> Bool {
  before.size <= after.size and every at, span in before {
    after[at].block == span.block and after[at].start == span.start and after[at].end >= span.end
  }
}

// Each block is still running, unless its own console or one around it holds the terminal.
pub spec fn spares_others(before: [Running], after: [Running], holder: Group) -> Bool {
  every depth, running in before {
    if every outer in 0..=depth { before[outer].console != holder } {
      depth < after.size and after[depth] == running
    }
  }
}

pub fn Outline.new() -> Outline { Outline {} }

// Starts a block inside the innermost running one.
pub fn Outline.begin(edit self, take command: Command, console: Group, now: MonotonicTime) {
  @add_to_digests(command.text, @running.size)
  @running.push(Running { block: @add_block(command, now), console })
}

fn Outline.add_block(edit self, take command: Command?, now: MonotonicTime) -> Size {
  id = @blocks.size
  parent = @running.last()?.block
  @blocks.push(Block {
    ended: if command is none { now } else { none },
    command,
    parent,
    depth: @running.size,
    first_span: @spans.size,
    started: now,
  })

  @spans.push(Span { block: id, start: @line_count, end: @line_count })
  id
}

// Adds a line to the innermost running command, which is being typed over several lines. Its clock
// starts again, even at the blank line that ends a Python block.
pub fn Outline.continue_command(edit self, text: Str, now: MonotonicTime) {
  innermost = @running.last() else panic("only a running command can be continued")
  if not text.is_blank() { @add_to_digests(text, @running.size - 1) }
  edit block = @blocks[innermost.block]
  if edit block.command is some(command) and not text.is_blank() { command.text.add("\n{text}") }
  block.started = now
}

// Ends the block at this depth and those inside it, but only if the console that it was typed at
// holds the terminal. Returns whether no block is left running there.
pub fn Outline.end_at_prompt(edit self, depth: Size, holder: Group, now: MonotonicTime) -> Bool {
  claim spares_others(old @running, @running, holder)
  claim if (old @running).get(depth)?.console == holder { result and @running.size == depth }

  if @running.get(depth) is some(running) and running.console != holder { return false }
  @end_from(depth, now)
  true
}

// Ends the block at this depth and those inside it, because their console has exited.
pub fn Outline.end_from(edit self, depth: Size, now: MonotonicTime) {
  claim @running == (old @running).first_items(depth)

  while @running.size > depth {
    innermost = @running.pop() else panic("one is running")
    key = @run_key(innermost.block)
    @blocks[innermost.block].ended = now
    @blocks[innermost.block].previous_run = @last_runs.get(key)
    @last_runs[key] = innermost.block
  }
}

fn Outline.run_key(self, id: Size) -> (Text, Text) {
  enclosing = if @blocks[id].parent is some(parent) { @blocks[parent].command_text() } else { "" }
  (enclosing, @blocks[id].command_text())
}

pub fn Block.command_text(self) -> Str {
  if @command is some(command) { command.text } else { "" }
}

pub fn Block.duration(self, now: MonotonicTime) -> Duration { (@ended else now) - @started }

// The latest finished run of the same command before this one.
pub fn Outline.previous_run(self, id: Size) -> Size? {
  if @blocks[id].ended is none { @last_runs.get(@run_key(id)) } else { @blocks[id].previous_run }
}

pub fn Outline.note_full_screen(edit self) {
  if @running.last() is some(innermost) { @blocks[innermost.block].used_full_screen = true }
}

// Gives a line to the innermost running block. `is_piece` says that the next line continues it.
pub fn Outline.add_line(edit self, text: Str, is_piece: Bool, now: MonotonicTime) {
  claim @line_count == old @line_count + if @is_out_of_room { 0 } else { 1 }
  claim if not @is_out_of_room and @running.last() is some(innermost) {
    @spans.last() is some(span) and span.block == innermost.block and span.start <= old @line_count
  }

  owner = @running.last()?.block else @unprompted_block(now)
  @add_to_digests(text, @running.size)
  @count_line(owner)
  if @is_out_of_room { return }

  if @spans.last()?.block != owner {
    @spans.push(Span { block: owner, start: @line_count, end: @line_count })
  }

  @line_count += 1
  @spans[@spans.size - 1].end = @line_count
  @new_text.extend(text)
  @new_text.push(if is_piece { '\r' } else { '\n' })
}

fn Outline.unprompted_block(edit self, now: MonotonicTime) -> Size {
  if @blocks.last() is some(last) and last.command is none { return @blocks.size - 1 }
  @add_block(none, now)
}

fn Outline.count_line(edit self, owner: Size) {
  var next: Size? = owner
  while next is some(id) {
    edit block = @blocks[id]
    if @is_out_of_room { block.lost_lines += 1 } else { block.line_count += 1 }
    next = block.parent
  }
}

// Adds a line to the results of this many running blocks, from the outermost in.
fn Outline.add_to_digests(edit self, text: Str, count: Size) {
  for running in @running[..count] {
    edit block = @blocks[running.block]
    block.digest = fnv.hash_64("\n", fnv.hash_64(text, block.digest))
  }
}

// Returns the lines that were added since the last call. Each ends in LF, or in CR if it's a piece.
pub fn Outline.take_text(edit self) -> List<u8> { replace(edit @new_text, []) }

// Returns the index of the span that has this line.
pub fn Outline.span_of(self, line: Size) -> Size {
  require line < @line_count

  // Exactly one span has the line.
  claim result < @spans.size
  claim every at, span in @spans { (span.start <= line < span.end) == (at == result) }

  @spans.partition_point(span => span.end <= line)
}

// Returns the index just past the spans of this block and of those inside it.
pub fn Outline.end_of_spans(self, id: Size) -> Size {
  for at in @blocks[id].first_span + 1..@spans.size {
    owner = @spans[at].block
    if owner != id and @blocks[owner].depth <= @blocks[id].depth { return at }
  }

  @spans.size
}
