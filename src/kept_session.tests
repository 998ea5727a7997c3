import system { FakeDisk }
import ./keeper { Keeper }
import ./kept_lines { Damaged }
import ./results { Reader }
import ./samples { Sample, ScriptLine, sample }
import ./spool { Limits }
import ./transcript { Transcript }

with Fs, Disk, FileInfo, FileControl = FakeDisk.new()

fn folder() -> io.Folder { io.Folder.open_or_create("k") }

// Keeps the script a line at a time, as a session would.
fn keep(script: [Text], is_last: Bool) -> Keeper {
  var keeper = Keeper.create(folder(), 1, Clock.now())
  for count in 0..=script.size {
    session = sample(script[..count])
    keeper.keep(session.outline, session.transcript, is_last and count == script.size)
  }

  keeper
}

fn load() -> KeptSession? { KeptSession.load(folder(), "k", 1) }

fn result(outline: Outline, transcript: Transcript, block: Size) -> List<u8> {
  var reader = Reader.new(outline, block), text = List<u8>()
  while reader.next(outline, transcript) is some(lines) { text.extend(lines) }
  text
}

// Returns how many blocks are shown as whole, and have lines that can be read.
fn expect_no_wrong_block(real: Sample) -> Size {
  kept = load() else return 0
  transcript = Transcript.of_kept(kept.lines, "/tmp", Limits {})
  var count = 0
  for id, block in kept.outline.blocks {
    if block.ended is none { continue }
    expect block.command == real.outline.blocks[id].command
    text = result(kept.outline, transcript, id) catch Damaged { .. } { continue }
    expect text == result(real.outline, real.transcript, id)
    count += 1
  }

  if kept.state is :whole { expect kept.outline.blocks.size == real.outline.blocks.size }
  count
}

fn texts(script: [ScriptLine]) -> List<Text> { script.map(line => "{line.text}") + [".", "."] }

test "a session that has ended is read back whole" (script: List<ScriptLine>) {
  _ = keep(texts(script), true)
  real = sample(texts(script))
  expect load()?.state == :whole
  expect expect_no_wrong_block(real) == real.outline.blocks.size
}

test "a session that's still running has its ended blocks, and the commands around them" {
  keeper = keep(["$ ls", "a", "$ sh", "$$ pwd", "/", "$$ top", "1"], false)
  kept = load() else panic("it was kept")
  expect kept.state is :unfinished and keeper.problem is none
  expect kept.outline.blocks.map(block => ("{block.command_text()}", block.ended is none))
    == [("ls", false), ("sh", true), ("pwd", false)]
}

type Harm = change(at: Size, flip: u8) | cut(at: Size) | drop(at: Size, size: u8) | remove

test "whatever happens to its files, a block that's whole is right" (
  script: List<ScriptLine>,
  harms: List<(Bool, Harm)>,
) {
  _ = keep(texts(script), true)
  for (is_index, harm) in harms.first_items(3) {
    name = if is_index { "k/session-1.index" } else { "k/session-1.lines" }
    edit file = Fs.files.get(name) else continue
    if file.is_empty() { continue }
    match harm {
      :change(at, flip) => file[at % file.size] ^= flip
      :cut(at) => file.truncate(at % file.size)
      :drop(at, size) => file.remove_range(at % file.size, min(at % file.size + size, file.size))
      :remove => folder().remove(name[2..])
    }
  }

  _ = expect_no_wrong_block(sample(texts(script)))
}

test "damage leaves the earlier blocks, and is reported" {
  script: List<Text> = ["$ ls", "a", "$ pwd", "/", "."]
  _ = keep(script, true)
  if each(false, true) {
    _ = Fs.files["k/session-1.lines"].pop()
  } else {
    edit index = Fs.files["k/session-1.index"]
    index[index.find_bytes("pwd") else 0] = 'P'
  }

  expect load()?.state == :damaged and expect_no_wrong_block(sample(script)) == 1
}

test "wherever the disk fills up, keeping stops and what was kept is right" (
  script: List<ScriptLine>,
  free_bytes: u16,
) {
  Fs.free_bytes = free_bytes % 1000
  keeper = keep(texts(script), true) catch io.Error { reason: :full, .. } {
    expect folder().list_names().is_empty()
    return
  }

  expect (keeper.problem is none) == (load()?.state == :whole)
  _ = expect_no_wrong_block(sample(texts(script)))
}

test "keeping stops if the session's files are removed" {
  var keeper = keep([], false)
  folder().remove(each("session-1.index", "session-1.lines"))
  session = sample(["$ true", "."])
  keeper.keep(session.outline, session.transcript, false)
  expect keeper.problem is not none
}
