// An outline as a list of entries that's only ever added to. Replaying any first part of them gives
// the blocks so far, so it's safe for them to stop anywhere.
import ./outline { Command, BlockSummary, Outline, digest_after }
import ./transcript { Transcript }

// Each is about the innermost block that has begun and not ended, or else "(between commands)".
pub type Entry =
  | begin(Command)
  | rename(Command)  // Its command went on after a block had begun inside it.
  | lines(Size)
  | end(BlockSummary)
  | skip  // The next block isn't kept, and has no other entry.

// A block whose end has yet to be listed, and the command that was listed for it.
data Open { block: Size, command: Command? }

// How much of an outline has been listed.
pub type Journal { span_count: Size = 0, open: List<Open> = [] }

pub fn Journal.new() -> Journal { Journal {} }

// Returns the entries that are new since the last call. A span waits for as long as it can grow,
// unless `is_last` says that the session is over. So does the undecided block, with all that
// follows.
pub fn Journal.catch_up(
  edit self,
  outline: Outline,
  transcript: Transcript,
  is_last: Bool,
  undecided: Size? = none,
) -> List<Entry> {
  claim if succeeds {
    every entry in result { may_be_kept(entry, outline) }
  }

  var entries = List<Entry>()
  while outline.spans.get(@span_count) is some(span) and span.block != undecided {
    is_growing = @span_count + 1 == outline.spans.size and takes_lines(outline, span.block)
    if is_growing and not is_last { break }

    block = outline.blocks[span.block]
    is_first = block.first_span == @span_count
    while @open.size > block.depth + (if is_first { 0 } else { 1 }) {
      @end(outline, transcript, edit entries)
    }

    if outline.is_kept(span.block) {
      if is_first {
        @open.push(Open { block: span.block, command: block.command })
        if block.command is some(command) { entries.push(:begin(command)) }
      }

      if span.start < span.end { entries.push(:lines(span.end - span.start)) }
    } else if is_first {
      entries.push(:skip)
    }

    @span_count += 1
  }

  while @open.last() is some(open) and (is_last or not takes_lines(outline, open.block)) {
    @end(outline, transcript, edit entries)
  }

  entries
}

// An entry only has the command of a block that the user hasn't asked to leave out.
spec fn may_be_kept(entry: Entry, outline: Outline) -> Bool {
  (:begin(command) | :rename(command)) = entry else return true
  any id, block in outline.blocks { block.command == command and not outline.is_secret(id) }
}

fn takes_lines(outline: Outline, id: Size) -> Bool {
  claim result == not outline.has_ended(id)

  block = outline.blocks[id]
  block.ended is none or (block.command is none and id + 1 == outline.blocks.size)
}

fn Journal.end(edit self, outline: Outline, transcript: Transcript, edit entries: List<Entry>) {
  open = @open.pop() else panic("a block is open")
  block = outline.blocks[open.block]
  if block.command != open.command
      and block.command is some(command)
      and outline.is_kept(open.block) {
    entries.push(:rename(command))
  }

  entries.push(:end(BlockSummary {
    duration: block.ended.map(ended => ended - block.started),
    used_full_screen: block.used_full_screen,
    lost_lines: block.lost_lines,
    digest: kept_digest(outline, transcript, open.block),
  }))
}

// A block's own digest covers any unwanted blocks inside it, and would let a guess at their text be
// checked. This one only covers what's kept.
fn kept_digest(outline: Outline, transcript: Transcript, id: Size) -> u64 {
  (first, end) = (outline.blocks[id].first_span, outline.end_of_spans(id))
  if outline.spans[first..end].all(span => outline.is_kept(span.block)) {
    return outline.blocks[id].digest
  }

  var digest: u64 = 0
  for at in first..end {
    span = outline.spans[at]
    if not outline.is_kept(span.block) { continue }
    block = outline.blocks[span.block]
    if at > first and block.first_span == at { digest = digest_after(digest, block.command_text()) }
    var next = span.start
    while next < span.end {
      excerpt = transcript.excerpt(next, span.end)
      for line in excerpt.lines() { digest = digest_after(digest, line) }
      next = excerpt.next
    }
  }

  digest
}

// Every block starts at `now`, since only durations are kept. One that has no end is unfinished.
pub fn replay(edit outline: Outline, take entry: Entry, now: MonotonicTime) {
  match take entry {
    :begin(command) => outline.begin(command, 0, now)
    :rename(command) => if not outline.running.is_empty() { outline.replace_command(command, now) }
    :lines(count) => outline.add_kept_lines(count, now)
    :end(ending) => outline.end_kept(ending, now)
    :skip => outline.skip_block()
  }
}
