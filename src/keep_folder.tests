import system { FakeDisk }
import tasks
import ./samples { sample }

with Fs, Disk, FileInfo, FileControl = FakeDisk.new()

const plenty = 1 << 30

fn numbers(begun: Begun) -> List<Size> { begun.earlier.map(kept => kept.lines.session) }

// Runs a session of one command, and returns its number.
fn run(command: Str) -> Size {
  var begun = begin("k", plenty)
  _ = tasks.sleep(1ms)
  session = sample(["$ {command}", "."])
  begun.keeper.keep(session.outline, session.transcript, true)
  begun.keeper.session
}

test "a session's number is one more than the highest, and it lists the others in order" {
  expect List.filled_by(11, _ => run("ls")) == List.filled_by(11, at => at + 1)
  for name in ["session-3.index", "session-11.index", "session-11.lines"] {
    io.Folder.open_to_edit("k").remove(name)
  }

  begun = begin("k", plenty)
  expect begun.keeper.session == 11 and numbers(begun) == [1, 2, 4, 5, 6, 7, 8, 9, 10]
}

test "sessions that begin at once each get a number, and their own blocks" {
  words: List<Text> = ["a", "b", "c", "d", "e", "f", "g", "h"]
  given = tasks.map(words, word => run(word))
  begun = begin("k", plenty)
  earlier = begun.earlier
  expect given.sorted() == [1, 2, 3, 4, 5, 6, 7, 8]
  for at, word in words {
    expect earlier[given[at] - 1].outline.blocks[0].command_text() == word
  }
}

test "a file that only has a session's name isn't listed or changed, but uses up its number" {
  for name in ["session-4.index", "session-07.index", "session-9.txt", "session--9.lines"] {
    Fs.files["k/{name}"] = "mine".bytes
  }

  expect run("ls") == 5 and numbers(begin("k", plenty)) == [5]
  expect Fs.files["k/session-4.index"] == "mine".bytes
}

test "a session can't begin in a plain file, or while another keeps its turn" {
  io.save("n", "3")
  expect begin("n", plenty) fails io.Error { .. }
  _turn = io.Folder.open_or_create("k").lock()
  expect begin("k", plenty) fails io.Error { reason: :busy, .. }
}

test "making room spares the latest session, running ones and other people's files" {
  _running = begin("k", plenty)
  for _ in 2..=4 { _ = run("ls") }
  others = ["k/notes.txt", "k/session-2.lines", "k/session-3.index.copy"]
  for name in others { Fs.files[name] = "mine".repeat(1000).bytes }
  expect numbers(begin("k", 0)) == [1, 4]
  for name in others { expect Fs.files[name] == "mine".repeat(1000).bytes }
  expect Fs.files.size == 3 * 2 + others.size
}

test "only the program's own files are counted" {
  for _ in 1..=3 { _ = run("ls") }
  Fs.files["k/session-2.lines"] = "mine".repeat(1000).bytes
  expect numbers(begin("k", 1000)) == [1, 2, 3]
}
