import codec
import system { FakeDisk }
import ./keeper { Keeper }
import ./kept_lines { Damaged }
import ./results { Reader }
import ./samples { Sample, ScriptLine, sample }
import ./spool { Limits }
import ./transcript { Transcript }

with Fs, Disk, FileInfo, FileControl = FakeDisk.new()

fn folder() -> io.Folder { io.Folder.open_or_create("k") }

// Keeps the script a line at a time, as a session would.
fn keep(script: [Text], is_last: Bool) -> Keeper {
  var keeper = Keeper.create(folder(), 1, Clock.now())
  for count in 0..=script.size {
    session = sample(script[..count])
    keeper.keep(session.outline, session.transcript, is_last and count == script.size)
  }

  keeper
}

fn load() -> KeptSession? { KeptSession.load(folder(), "k", 1) }

fn result(outline: Outline, transcript: Transcript, block: Size) -> List<u8> {
  var reader = Reader.new(outline, block), text = List<u8>()
  while reader.next(outline, transcript) is some(lines) { text.extend(lines) }
  text
}

// Returns how many blocks are shown as whole, and have lines that can be read.
fn expect_no_wrong_block(real: Sample) -> Size {
  kept = load() else return 0
  transcript = Transcript.of_kept(kept.lines, "/tmp", Limits {})
  var count = 0
  for id, block in kept.outline.blocks {
    if block.ended is none { continue }
    expect block.command == real.outline.blocks[id].command
    text = result(kept.outline, transcript, id) catch Damaged { .. } { continue }
    expect text == result(real.outline, real.transcript, id)
    count += 1
  }

  if kept.state is :whole { expect kept.outline.blocks.size == real.outline.blocks.size }
  count
}

fn texts(script: [ScriptLine]) -> List<Text> { script.map(line => "{line.text}") + [".", "."] }

test "a session that has ended is read back whole" (script: List<ScriptLine>) {
  _ = keep(texts(script), true)
  real = sample(texts(script))
  expect load()?.state == :whole
  expect expect_no_wrong_block(real) == real.outline.blocks.size
}

test "a session that's still running has its ended blocks, and the commands around them" {
  keeper = keep(["$ ls", "a", "$ sh", "$$ pwd", "/", "$$ top", "1"], false)
  kept = load() else panic("it was kept")
  expect kept.state is :unfinished and keeper.problem is none
  expect kept.outline.blocks.map(block => ("{block.command_text()}", block.ended is none))
    == [("ls", false), ("sh", true), ("pwd", false)]
}

type Harm = change(at: Size, flip: u8) | cut(at: Size) | drop(at: Size, size: u8) | remove

test "whatever happens to its files, a block that's whole is right" (
  script: List<ScriptLine>,
  harms: List<(Bool, Harm)>,
) {
  _ = keep(texts(script), true)
  for (is_index, harm) in harms.first_items(3) {
    name = if is_index { "k/session-1.index" } else { "k/session-1.lines" }
    edit file = Fs.files.get(name) else continue
    if file.is_empty() { continue }
    match harm {
      :change(at, flip) => file[at % file.size] ^= flip
      :cut(at) => file.truncate(at % file.size)
      :drop(at, size) => file.remove_range(at % file.size, min(at % file.size + size, file.size))
      :remove => folder().remove(name[2..])
    }
  }

  _ = expect_no_wrong_block(sample(texts(script)))
}

test "damage leaves the earlier blocks, and is reported" {
  script: List<Text> = ["$ ls", "a", "$ pwd", "/", "."]
  _ = keep(script, true)
  if each(false, true) {
    _ = Fs.files["k/session-1.lines"].pop()
  } else {
    edit index = Fs.files["k/session-1.index"]
    index[index.find_bytes("pwd") else 0] = 'P'
  }

  expect load()?.state == :damaged and expect_no_wrong_block(sample(script)) == 1
}

test "wherever the disk fills up, keeping stops and what was kept is right" (
  script: List<ScriptLine>,
  free_bytes: u16,
) {
  Fs.free_bytes = free_bytes % 1000
  keeper = keep(texts(script), true) catch io.Error { reason: :full, .. } {
    expect folder().list_names().is_empty()
    return
  }

  expect (keeper.problem is none) == (load()?.state == :whole)
  _ = expect_no_wrong_block(sample(texts(script)))
}

test "keeping stops if the session's files are removed" {
  var keeper = keep([], false)
  folder().remove(each("session-1.index", "session-1.lines"))
  session = sample(["$ true", "."])
  keeper.keep(session.outline, session.transcript, false)
  expect keeper.problem is not none
}

// The program wrote these before it could skip a block.
const old_records = "1400000000000000c3dc6e3857c26470842f3ee76ad57dabed601e14c97a3e81640600605800"
  + "000000000000cc40d2fed362baa0842f3ee76ad57dabeda10306a887abfcfa011fdf166809fe"
  + "b2c82204e00063c14ae2836387dd96d8f300476f757465722420486563686f206f6e65c1d8c7"
  + "01c1241f840897c2aaf9acadd200001f6adb2f069fe5634518f058000000000000000cb4108b"
  + "3754dca8842f3ee76ad57dabeda10306a887abfcfa011f0f2d04f91e96156e04e00063c14ae2"
  + "836387dd96d8f300476f757465722420486563686f2074776fc1d8c701c1241f840897c2aaf9"
  + "acadd200001f701bba93c84ca22918470d0000000000000039c2212807ba0850842f3ee76ad5"
  + "7dabed60e00160"

test "a session in the first format still opens" {
  records = codec.from_hex(old_records) else panic("it's hex")
  Fs.files["k/session-1.index"] = concat(["This is session-1.index, kept by blocks.\n", records])
  Fs.files["k/session-1.lines"] = "This is session-1.lines, kept by blocks.\none\ntwo\n".bytes
  kept = load() else panic("it opens")
  expect kept.state is :whole and kept.lines.read(kept.lines.page_of(1)) == "two\n".bytes
  expect kept.outline.blocks.map(block => "{block.number} {block.command_text()}")
    == ["1 echo one", "2 echo two"]
}
