import system { FakeDisk }
import ./spool { Limits }

with Fs, Disk, FileInfo, FileControl = FakeDisk.new()

// No lines are read unless a block is left out.
fn unread() -> Transcript { Transcript.new("/tmp", Limits {}) }

type Depth = Size where it <= 2
type Step = run | go_on | print | lose | full_screen | prompt(Depth) | catch_up

fn take_step(edit outline: Outline, step: Step, number: Int, now: MonotonicTime) {
  match step {
    :run => outline.begin(Command { prompt: "$ ", text: "command {number}" }, 1, now)
    :go_on => if not outline.running.is_empty() { outline.continue_command("more", now) }
    :print | :lose => {
      outline.set_out_of_room(step is :lose)
      outline.add_line("line {number}", false, now)
    }
    :full_screen => outline.note_full_screen()
    :prompt(depth) => outline.end_from(depth, now)
    :catch_up => {}
  }
}

// All that's shown of a block, and the numbers of its lines.
fn is_same_block(kept: Outline, real: Outline, id: Size) -> Bool {
  (copied, block) = (kept.blocks[id], real.blocks[id])
  times = [copied, block].map(each => each.ended.map(ended => ended - each.started))
  spans = [kept, real].map(each => copy each.spans[block.first_span..each.end_of_spans(id)])
  times[0] == times[1]
    and spans[0] == spans[1]
    and (copied.command, copied.parent, copied.line_count, copied.lost_lines)
      == (block.command, block.parent, block.line_count, block.lost_lines)
    and (copied.digest, copied.used_full_screen) == (block.digest, block.used_full_screen)
}

test "each block is listed once it ends, and none is whole before that" (steps: List<Step>) {
  start = Clock.monotonic()
  var real = Outline.new(), kept = Outline.new(), journal = Journal.new()
  for number, step in steps {
    take_step(edit real, step, number, start + 1s * number)
    if step is not :catch_up { continue }
    for entry in journal.catch_up(real, unread(), false) { replay(edit kept, entry, start) }
    for id, block in real.blocks {
      if block.ended is none or (block.command is none and id + 1 == real.blocks.size) {
        expect kept.blocks.get(id)?.ended is none
      } else {
        expect is_same_block(kept, real, id)
      }
    }
  }

  // After a hangup, the running ones have all that they had too.
  for entry in journal.catch_up(real, unread(), true) { replay(edit kept, entry, start) }
  expect kept.blocks.size == real.blocks.size
  for id in 0..real.blocks.size { expect is_same_block(kept, real, id) }
}

test "a command that goes on after a block inside it is kept whole" {
  now = Clock.monotonic()
  var real = Outline.new(), kept = Outline.new(), journal = Journal.new()
  for number, step in [Step.run, :run, :prompt(1), :go_on, :prompt(0)] {
    take_step(edit real, step, number, now)
    for entry in journal.catch_up(real, unread(), false) { replay(edit kept, entry, now) }
  }

  expect kept.blocks[0].command_text() == "command 0\nmore"
}

test "a job's output adds no entries until the job ends" {
  now = Clock.monotonic()
  var real = Outline.new(), journal = Journal.new()
  for step in [Step.run, :print, :print] {
    take_step(edit real, step, 0, now)
    expect journal.catch_up(real, unread(), false).is_empty()
  }
}

test "a block that's skipped uses up its number, and parts the output around it" {
  end = Entry.end(BlockSummary { duration: 0s, used_full_screen: false, lost_lines: 0, digest: 0 })
  var kept = Outline.new()
  for entry in [Entry.lines(1), end, :skip, :skip, :lines(2), end] {
    replay(edit kept, entry, Clock.monotonic())
  }

  expect kept.blocks.map(block => (block.number, block.line_count)) == [(1, 1), (4, 2)]
}
