import system { FakeDisk }
import ./dont_keep { DontKeep }
import ./kept_session { KeptSession }
import ./samples { sample }
import ./spool { Limits }

with Fs, Disk, FileInfo, FileControl = FakeDisk.new()

const unwanted = DontKeep { texts: ["TOKEN", "pass"] }

table Step      | text: Str {
  command       | "$ token"
  secret        | "$ export TOKEN"
  nested        | "$$ ls"
  nested_secret | "$$ passwd"
  end           | "."
  line          | "TOKEN"
}

// Each command and line gets its own tag, by which it can be found in the files.
fn script_of(steps: [Step]) -> List<Text> {
  List.filled_by(steps.size, at => if steps[at] is :end { "." } else { "{steps[at].text} <{at}>" })
}

// A block as it's listed, with its own lines.
data Listed { number: Size, depth: Size, command: Text, lines: List<Text> }

fn listed(outline: Outline, transcript: Transcript) -> List<Listed> {
  var blocks = List<Listed>()
  for block in outline.blocks {
    blocks.push(Listed {
      number: block.number,
      depth: block.depth,
      command: block.command_text(),
      lines: [],
    })
  }

  for span in outline.spans {
    for line in span.start..span.end { blocks[span.block].lines.push(transcript.line(line)) }
  }

  blocks
}

// The ticket's rule. It returns the blocks that are kept, and then the others.
fn divide(blocks: [Listed]) -> (List<Listed>, List<Listed>) {
  var kept = List<Listed>(), others = List<Listed>(), secret_depth: Size? = none
  for block in blocks {
    if secret_depth is some(depth) and block.depth <= depth { secret_depth = none }
    if block.command.contains("TOKEN") or block.command.contains("pass") {
      secret_depth = secret_depth else block.depth
    }

    if secret_depth is none { kept.push(block) } else { others.push(block) }
  }

  (kept, others)
}

fn is_in_folder(text: Str) -> Bool {
  Fs.files.any((name, file) => name.starts_with("k/") and file.contains(text))
}

fn load() -> KeptSession {
  KeptSession.load(io.Folder.open_to_edit("k"), "k", 1) else panic("it was kept")
}

test "an unwanted block is never in the files, and the others have their numbers and lines" (
  steps: List<Step>,
) {
  script = script_of(steps.first_items(30))
  real = sample(script, unwanted)
  (wanted, others) = divide(listed(real.outline, real.transcript))
  secrets = others.flat_map(block => block.lines + [block.command])
  var keeper = Keeper.create(io.Folder.open_or_create("k"), 1, Clock.now())
  for count in 0..=script.size {
    session = sample(script[..count], unwanted)
    keeper.keep(session.outline, session.transcript, count == script.size)
    expect not secrets.any(secret => is_in_folder(secret))
  }

  kept = load()
  expect kept.state is :whole
  expect listed(kept.outline, Transcript.of_kept(kept.lines, "/tmp", Limits {})) == wanted
}

test "lines that are written before their block ends are never an unwanted block's" {
  var keeper = Keeper.create(io.Folder.open_or_create("k"), 1, Clock.now())
  var script = List<Text>()
  for (command, line) in [("$ sh", "open"), ("$$ passwd", "sesame"), (".", "again")] {
    script += [command] + List.filled(3, line.repeat(10_000))
    session = sample(script, unwanted)
    keeper.keep(session.outline, session.transcript, false)
    expect is_in_folder(line) == (line != "sesame")
  }

  expect not is_in_folder("sesame")
}

test "the digest of a block around an unwanted one is as if that had never run" (
  before: List<Step>,
  after: List<Step>,
) {
  around = [before, after].map(steps => script_of(steps.filter(step => step is :nested | :line)))
  start = ["$ sh"] + around[0] + ["$$ true", "."]
  real = sample(start + ["$$ passwd", "sesame", "."] + around[1], unwanted)
  var keeper = Keeper.create(io.Folder.open_or_create("k"), 1, Clock.now())
  keeper.keep(real.outline, real.transcript, true)
  without = sample(start + around[1])
  (kept, plain) = (load().outline.blocks[0], without.outline.blocks[0])
  expect (kept.digest, kept.line_count) == (plain.digest, plain.line_count)
}
