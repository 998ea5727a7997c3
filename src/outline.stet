// The session's blocks: how they nest, which are still running, and which lines each one owns. The
// text of those lines is in the transcript.
import bytes { Bytes }
import fnv
import ./dont_keep { DontKeep }
import ./lines { adds_one_line, as_line, blank_lines, is_end, is_whole, line_ends, lines_of }

// A process group's ID. The one that's in a terminal's foreground is said to hold the terminal.
pub type Group = Int

pub data Command { prompt: Text, text: Text, is_from_external_editor: Bool = false }

pub Command is Bytes { is_from_external_editor as "is_from_editor" }

// What makes two runs the same command. One from an external editor could be anything, so it's only
// itself.
type Identity = text(Text) | block(Size)

pub data Block {
  number: Size,       // People count blocks from 1, and count those that weren't kept too.
  command: Command?,  // It's none for output that no command accounts for, such as a greeting.
  parent: Size?,
  depth: Size,
  first_span: Size,
  started: MonotonicTime,
  ended: MonotonicTime? = none,
  last_ended_run: Size? = none,  // It's set when this one ends.
  used_full_screen: Bool = false,
  is_unwanted: Bool = false,     // It stays out of the folder, and so do the blocks inside it.
  is_partly_kept: Bool = false,  // An earlier session left out a block inside it.
  // These three cover the nested blocks too.
  line_count: Size = 0,
  lost_lines: Size = 0,
  digest: u64 = 0,
}

// What's kept of a block once it's over. It has no duration if its session was hung up first.
pub data BlockSummary { duration: Duration?, used_full_screen: Bool, lost_lines: Size, digest: u64 }

// Consecutive lines of one block. A block gets another span when it goes on after a nested one.
pub data Span { block: Size, start: Size, end: Size }

// A block that hasn't ended, and the console that its command was typed at.
pub data Running { block: Size, console: Group }

pub type Outline {
  pub readonly dont_keep: DontKeep,
  pub readonly blocks: List<Block> = [],
  pub readonly spans: List<Span> = [],
  pub readonly line_count: Size = 0,
  pub readonly running: List<Running> = [],   // Each is nested in the one before it.
  pub readonly is_out_of_room: Bool = false,  // New lines are then only counted as lost.
  // The key is the enclosing command and the command, since `help` differs from console to console.
  last_runs: Map<(Identity?, Identity), Size> = Map(),
  last_number: Size = 0,
  new_text: List<u8> = [],
  pub readonly taken: ProofOnly<List<u8>> = proof_only([]),  // All that `take_text` has returned.
  // For each block, those that it's nested in from the outermost on, and then itself.
  paths: ProofOnly<List<List<Size>>> = proof_only([]),
}
  // The text has one line for each number.
  claim is_whole(@text(), @line_count)
  // The spans cover the lines from first to last, with no gap and no overlap.
  claim @line_count == if @spans.last() is some(last) { last.end } else { 0 }
  claim every at, span in @spans {
    span.start <= span.end and span.start == if at == 0 { 0 } else { @spans[at - 1].end }
  }
  claim every i in 0..@spans.size {
    every j in i + 1..@spans.size { @spans[i].end <= @spans[j].start }
  }
  claim every span in @spans { span.block < @blocks.size }
  // A running block has no end.
  claim every running in @running {
    running.block < @blocks.size and @blocks[running.block].ended is none
  }
  claim every i in 0..@running.size {
    every j in i + 1..@running.size { @running[i].block < @running[j].block }
  }
  // Only commands run or nest, and the running ones form a chain.
  claim every depth, running in @running {
    block = @blocks[running.block]
    block.command is not none and block.parent == @running.get(depth - 1)?.block
  }
  claim every id, block in @blocks {
    if block.parent is some(parent) { parent < id and block.command is not none }
  }
  // The paths agree with the blocks' parents and depths.
  claim @paths.size == @blocks.size and every id, block in @blocks {
    outer = if block.parent is some(parent) { @paths.get(parent) else [] } else { [] }
    @paths[id] == outer + [id]
      and block.depth == outer.size
      and @spans.get(block.first_span)?.block == id
  }
  claim every path in @paths {
    every depth, id in path { @blocks.get(id)?.depth == depth }
  }
  // A block's spans, with those of the blocks inside it, are all next to each other.
  claim every at, span in @spans {
    every id in @paths[span.block] {
      @blocks[id].first_span <= at
        and if @blocks[id].first_span < at { @has_span(id, at - 1) } else { id == span.block }
    }
  }
  // The last span is within each block that can still take lines.
  claim every depth, running in @running {
    @paths[running.block].size == depth + 1
      and @has_span(running.block, @spans.size - 1)
      and every outer in 0..=depth { @paths[running.block][outer] == @running[outer].block }
  }
  claim if @blocks.last() is some(last) and last.command is none {
    @spans.last()?.block == @blocks.size - 1
  }
  // However a command got its text, its block is unwanted if that has one of the user's.
  claim every block in @blocks {
    if block.command is some(command) and @dont_keep.is_in(command.text) { block.is_unwanted }
  }
  claim every method { @dont_keep == old @dont_keep }
  // What has been recorded stays as it is.
  claim every method { extends(old self, self) }
  claim every method except [take_text, add_kept_lines] { @taken == old @taken }

// The text of all the lines, in the order of their numbers.
pub spec fn Outline.text(self) -> [u8] { @taken + @new_text }

// Whether the span is this block's own, or belongs to a block inside it.
pub spec fn Outline.has_span(self, id: Int, at: Int) -> Bool {
  @spans.get(at) is some(span)
    and @paths.get(span.block) is some(path)
    and path.any(each => each == id)
}

// "(between commands)" has no command to end, so it takes lines until another block follows it.
pub spec fn Outline.has_ended(self, id: Int) -> Bool {
  @blocks.get(id) is some(block)
    and block.ended is not none
    and (block.command is not none or id + 1 < @blocks.size)
}

// Whether the block's command, or that of a block around it, has a text that mustn't be kept.
pub spec fn Outline.is_secret(self, id: Int) -> Bool {
  @paths.get(id) is some(path) and any outer in path {
    @blocks.get(outer) is some(block)
      and block.command is some(command)
      and @dont_keep.is_in(command.text)
  }
}

// No line changes or moves to another block, and a block that has ended stays exactly as it is.
pub spec fn extends(before: Outline, after: Outline) -> Bool {
  before.text().is_prefix_of(after.text())
    and keeps_lines(before.spans, after.spans)
    and keeps_ended(before, after)
}

spec fn keeps_ended(before: Outline, after: Outline) -> Bool {
  before.blocks.size <= after.blocks.size
    and (every id, block in before.blocks {
      if before.has_ended(id) { after.blocks[id] == block }
    })
    and before.paths.is_prefix_of(after.paths)
    and every at, span in after.spans {
      before.spans.get(at) == span
        or every id in (after.paths.get(span.block) else []) { not before.has_ended(id) }
    }
}

spec fn keeps_lines(before: [Span], after: [Span]) -> Bool {
  before.size <= after.size and every at, span in before {
    after[at].block == span.block and after[at].start == span.start and after[at].end >= span.end
  }
}

// Each block is still running, unless its own console or one around it holds the terminal.
pub spec fn spares_others(before: [Running], after: [Running], holder: Group) -> Bool {
  every depth, running in before {
    if every outer in 0..=depth { before[outer].console != holder } {
      depth < after.size and after[depth] == running
    }
  }
}

pub fn Outline.new(take dont_keep: DontKeep = DontKeep {}) -> Outline {
  claim result.text().is_empty() and result.running.is_empty()

  Outline { dont_keep }
}

pub fn Outline.set_out_of_room(edit self, is_out: Bool) { @is_out_of_room = is_out }

// Starts a block inside the innermost running one.
pub fn Outline.begin(edit self, take command: Command, console: Group, now: MonotonicTime) {
  @add_to_digests(command.text, @running.size)
  @running.push(Running { block: @add_block(command, now), console })
}

fn Outline.add_block(edit self, take command: Command?, now: MonotonicTime) -> Size {
  proved require command is not none or @running.is_empty()

  id = @blocks.size
  parent = @running.last()?.block
  @last_number += 1
  @blocks.push(Block {
    number: @last_number,
    ended: if command is none { now } else { none },
    is_unwanted: command is some(known) and @dont_keep.is_in(known.text),
    command,
    parent,
    depth: @running.size,
    first_span: @spans.size,
    started: now,
  })

  @paths = proof_only(@paths + [(if parent is some(outer) { @paths[outer] } else { [] }) + [id]])
  @spans.push(Span { block: id, start: @line_count, end: @line_count })
  id
}

// Adds a line to the innermost running command, which is being typed over several lines. Its clock
// starts again, even at the blank line that ends a Python block.
pub fn Outline.continue_command(edit self, text: Str, now: MonotonicTime) {
  innermost = @running.last() else panic("only a running command can be continued")
  if not text.is_blank() { @add_to_digests(text, @running.size - 1) }
  edit block = @blocks[innermost.block]
  if edit block.command is some(command) and not text.is_blank() {
    command.text.add("\n{text}")
    if @dont_keep.is_in(command.text) { block.is_unwanted = true }
  }

  block.started = now
}

// Puts another command in place of the innermost running one, which was still being typed.
pub fn Outline.replace_command(edit self, take command: Command, now: MonotonicTime) {
  innermost = @running.last() else panic("only a running command can be replaced")
  if @dont_keep.is_in(command.text) { @blocks[innermost.block].is_unwanted = true }
  @blocks[innermost.block].command = command
  @blocks[innermost.block].started = now
}

// Ends the block at this depth and those inside it, but only if the console that it was typed at
// holds the terminal. Returns whether no block is left running there.
pub fn Outline.end_at_prompt(edit self, depth: Size, holder: Group, now: MonotonicTime) -> Bool {
  claim spares_others(old @running, @running, holder)
  claim if (old @running).get(depth)?.console == holder { result and @running.size == depth }

  if @running.get(depth) is some(running) and running.console != holder { return false }
  @end_from(depth, now)
  true
}

// Ends the block at this depth and those inside it, because their console has exited.
pub fn Outline.end_from(edit self, depth: Size, now: MonotonicTime) {
  claim @running == (old @running).first_items(depth)

  while @running.size > depth {
    innermost = @running.pop() else panic("one is running")
    key = @run_key(innermost.block)
    @blocks[innermost.block].ended = now
    @blocks[innermost.block].last_ended_run = @last_runs.get(key)
    @last_runs[key] = innermost.block
  }
}

fn Outline.run_key(self, id: Size) -> (Identity?, Identity) {
  (@blocks[id].parent.map(parent => @identity(parent)), @identity(id))
}

fn Outline.identity(self, id: Size) -> Identity {
  if @blocks[id].is_from_external_editor() { :block(id) } else { :text(@blocks[id].command_text()) }
}

// For when the innermost running command may have a text that its name lacks.
pub fn Outline.mark_unwanted(edit self) {
  innermost = @running.last() else panic("only a running command can be marked")
  @blocks[innermost.block].is_unwanted = true
}

// Whether the block may go to the folder.
pub fn Outline.is_kept(self, id: Size) -> Bool {
  require id < @blocks.size
  claim result == every outer in @paths[id] { not @blocks[outer].is_unwanted }
  claim if result { not @is_secret(id) }

  var next: Size? = id
  while next is some(at) {
    invariant (every outer in @paths[id] { not @blocks[outer].is_unwanted })
      == if next is some(rest) {
        every outer in @paths[rest] { not @blocks[outer].is_unwanted }
      }

    if @blocks[at].is_unwanted { return false }
    next = @blocks[at].parent
  }

  true
}

pub fn Block.is_from_external_editor(self) -> Bool { @command?.is_from_external_editor else false }

// Whether it has all of its result, so that another run can be said to be the same or to differ.
pub fn Block.is_whole(self) -> Bool { @ended is not none and not @is_partly_kept }

pub fn Block.command_text(self) -> Str {
  if @command is some(command) { command.text } else { "" }
}

pub fn Block.duration(self, now: MonotonicTime) -> Duration { (@ended else now) - @started }

// There are two ways to find a command's previous run, and they differ if it's run inside itself.
// Say that #1, #2 and #3 are each `bash`, and each is inside the one before. Then #2 and #3 are
// runs of one command, and #3 ends first. So this gives #3 for #2, and nothing for #3, while
// `nearest_run_above` gives nothing for #2, and #2 for #3.
//
// This one goes by when they ended: it's the last run to end before this one did, or so far. It's
// for a session that has no folder.
pub fn Outline.last_ended_run(self, id: Size) -> Size? {
  if @blocks[id].ended is none { @last_runs.get(@run_key(id)) } else { @blocks[id].last_ended_run }
}

// This one goes by the order in which they're listed: it's the nearest whole run above. It's for
// sessions that are kept, since the folder doesn't say when a block ended.
pub fn Outline.nearest_run_above(self, id: Size) -> Size? {
  claim if result is some(run) { run < id and @blocks[run].is_whole() }

  block = @blocks[id]
  if block.command is none { return none }
  for run in reverse 0..id {
    other = @blocks[run]
    if other.command is none or not other.is_whole() { continue }
    if other.command_text() == block.command_text() and @run_key(run) == @run_key(id) { return run }
  }

  none
}

// What a run has in common with those in other sessions, if it can have any.
pub fn Outline.shared_key(self, id: Size) -> (Text?, Text)? {
  if @blocks[id].command is none { return none }
  match @run_key(id) {
    (none, :text(text)) => (none, text)
    (some(:text(outer)), :text(text)) => (outer, text)
    else => none
  }
}

pub fn Outline.note_full_screen(edit self) {
  if @running.last() is some(innermost) { @blocks[innermost.block].used_full_screen = true }
}

// Gives a line to the innermost running block. `is_piece` says that the next line continues it.
pub fn Outline.add_line(edit self, text: Str, is_piece: Bool, now: MonotonicTime) {
  claim @line_count == old @line_count + if @is_out_of_room { 0 } else { 1 }
  claim @is_out_of_room
    or lines_of(@text(), old @line_count, @line_count) == as_line(text.bytes, is_piece)

  claim if not @is_out_of_room and @running.last() is some(innermost) {
    @spans.last() is some(span) and span.block == innermost.block and span.start <= old @line_count
  }

  owner = @running.last()?.block else @unprompted_block(now)

  // A command from an external editor is only ever seen among its block's lines, where it may be in
  // pieces.
  if @blocks[owner].is_from_external_editor()
      and (@dont_keep.is_in(text) or (is_piece and @dont_keep.is_used())) {
    @blocks[owner].is_unwanted = true
  }

  @add_to_digests(text, @running.size)
  @count_lines(owner, 1)
  if @is_out_of_room { return }

  if @spans.last()?.block != owner {
    @spans.push(Span { block: owner, start: @line_count, end: @line_count })
  }

  @line_count += 1
  @spans[@spans.size - 1].end = @line_count
  spec before = @text()
  add_unbroken(edit @new_text, text)
  @new_text.push(if is_piece { '\r' } else { '\n' })
  prove @text() == before + as_line(text.bytes, is_piece)
  proof adds_one_line(before, @line_count - 1, text.bytes, is_piece)
}

// The same for text that may have line breaks, as what was taken for a command may.
pub fn Outline.add_lines(edit self, text: Str, is_piece: Bool, now: MonotonicTime) {
  claim @running == old @running

  var rest = text
  while rest.cut('\n') is (line, some(later)) {
    invariant extends(old self, self) and @taken == old @taken and @running == old @running

    @add_line(line, false, now)
    rest = later
  }

  @add_line(rest, is_piece, now)
}

// Gives the innermost running block lines that an earlier session kept. Their text stays on the
// disk, so for the proofs they're blank.
pub fn Outline.add_kept_lines(edit self, count: Size, now: MonotonicTime) {
  require @new_text.is_empty() and not @is_out_of_room

  owner = @running.last()?.block else @unprompted_block(now)
  @count_lines(owner, count)
  if @spans.last()?.block != owner {
    @spans.push(Span { block: owner, start: @line_count, end: @line_count })
  }

  @line_count += count
  @spans[@spans.size - 1].end = @line_count
  @taken = proof_only(@taken + blank_lines(count))
}

// Passes over the number of a block that an earlier session didn't keep.
pub fn Outline.skip_block(edit self) {
  @last_number += 1
  for running in @running { @blocks[running.block].is_partly_kept = true }
}

// Closes the innermost running block, or else "(between commands)", as an earlier session did.
pub fn Outline.end_kept(edit self, ending: BlockSummary, now: MonotonicTime) {
  id = @running.pop()?.block else @unprompted_block(now)
  edit block = @blocks[id]
  block.used_full_screen = ending.used_full_screen
  block.lost_lines = ending.lost_lines
  block.digest = ending.digest
  if ending.duration is some(duration) { block.ended = block.started + duration }
}

// No caller should pass a line's ending. If one did, every later line would get the wrong number.
fn add_unbroken(edit bytes: List<u8>, text: [u8]) {
  claim bytes == old bytes + text.map(byte => if is_end(byte) { ' ' } else { byte })

  if text.find_in(line_ends) is none { return bytes.extend(text) }
  bytes.append(text.map(byte => if line_ends.has(byte) { ' ' } else { byte }))
}

// Whether the block can take lines.
spec fn Outline.is_open(self, id: Int) -> Bool {
  @running.any(running => running.block == id)
    or (id + 1 == @blocks.size and @blocks.get(id) is some(block) and block.command is none)
}

fn Outline.unprompted_block(edit self, now: MonotonicTime) -> Size {
  proved require @running.is_empty()

  if @blocks.last() is some(last) and last.command is none and last.number == @last_number {
    return @blocks.size - 1
  }

  @add_block(none, now)
}

fn Outline.count_lines(edit self, owner: Size, count: Size) {
  proved require @is_open(owner)

  var next: Size? = owner
  while next is some(id) {
    invariant if next is some(open) { @is_open(open) }

    edit block = @blocks[id]
    if @is_out_of_room { block.lost_lines += count } else { block.line_count += count }
    next = block.parent
  }
}

// Adds a line to the results of this many running blocks, from the outermost in.
fn Outline.add_to_digests(edit self, text: Str, count: Size) {
  for running in @running[..count] {
    edit block = @blocks[running.block]
    block.digest = digest_after(block.digest, text)
  }
}

// A result's digest once it has this line too.
pub fn digest_after(digest: u64, line: [u8]) -> u64 { fnv.hash_64("\n", fnv.hash_64(line, digest)) }

// Returns the lines that were added since the last call. Each ends in LF, or in CR if it's a piece.
pub fn Outline.take_text(edit self) -> List<u8> {
  claim @taken == old @taken + result and @taken == @text() and @text() == (old self).text()

  @taken = proof_only(@taken + @new_text)
  replace(edit @new_text, [])
}

// Returns the index of the span that has this line.
pub fn Outline.span_of(self, line: Size) -> Size {
  require line < @line_count

  // Exactly one span has the line.
  claim result < @spans.size
  claim every at, span in @spans { (span.start <= line < span.end) == (at == result) }

  @spans.partition_point(span => span.end <= line)
}

// Returns the index just past the spans of this block and of those inside it.
pub fn Outline.end_of_spans(self, id: Size) -> Size {
  claim @blocks[id].first_span < result <= @spans.size
  claim every at in 0..@spans.size { @has_span(id, at) == (@blocks[id].first_span <= at < result) }

  for at in @blocks[id].first_span + 1..@spans.size {
    invariant every done in @blocks[id].first_span..at { @has_span(id, done) }

    owner = @spans[at].block
    if owner != id and @blocks[owner].depth <= @blocks[id].depth {
      prove every later in at..@spans.size { not @has_span(id, later) } by {
        never_resumes(self, id, at, later)
      }

      return at
    }
  }

  @spans.size
}

proof fn never_resumes(outline: Outline, id: Size, gap: Size, later: Size) {
  require id < outline.blocks.size and outline.blocks[id].first_span < gap <= later
  require not outline.has_span(id, gap)
  claim not outline.has_span(id, later)

  if gap < later { never_resumes(outline, id, gap, later - 1) }
}
