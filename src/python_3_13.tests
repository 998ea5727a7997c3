// Python 3.13's editor, against the model in python_editor.tests.
import ./python_editor { PythonEditor }

// Output from a terminal that adds no CR to a line feed.
fn Watched.print_bare(edit self, reads: Reads, text: Str) {
  for piece in text.bytes.chunks(if reads is :by_byte { 1 } else { max(text.size, 1) }) {
    @tracker.read_output(piece, @status)
    @saved.extend(@tracker.take_text())
  }
}

fn starting_python_3_13() -> Watched {
  var watched = leaving_out("TOKEN", columns: python_editor.columns)
  watched.enter("python3")
  watched.show(job, editor_done)
  watched
}

// `late_at` is the stroke after which a thread prints a line.
data PythonEntry {
  strokes: List<python_editor.Stroke>,
  has_colors: Bool,
  is_one_burst: Bool,
  is_typed_ahead: Bool,
  reads: Reads,
  late_at: Digit?,
  result: Length,
  ends_line: Bool,
}

fn Watched.prompt_in_python(edit self) -> PythonEditor {
  var line = PythonEditor.new(true)
  @print_bare(:whole, line.start())
  @pause(1s)
  line
}

test "however a command gets into Python 3.13's editor, it's one block, and none of it is output" (
  entries: List<PythonEntry>,
) {
  var watched = starting_python_3_13(), late = List<Text>(), count = 1
  for entry in entries.first_items(3) {
    var line = PythonEditor.new(entry.has_colors)
    prompt = line.start()
    strokes = entry.strokes.first_items(8)
    exchanges = strokes.map(stroke => line.act(stroke)) + [line.enter()]
    is_one_burst = entry.is_one_burst or entry.is_typed_ahead
    all_keys = exchanges.map(exchange => exchange.0).join("")
    if entry.is_typed_ahead { watched.tracker.read_keys(all_keys, watched.status) }
    watched.print_bare(entry.reads, prompt)
    if is_one_burst and not entry.is_typed_ahead { watched.press(all_keys) }
    for at, (keys, answer) in exchanges {
      if not is_one_burst { watched.pause(1s) }
      if entry.late_at == at and not is_one_burst {
        watched.print_bare(entry.reads, "late\n")
        watched.pause(1s)
        late.push("late")
      }

      if not is_one_burst { watched.press(keys) }
      watched.print_bare(entry.reads, answer)
    }

    name = line.text.split('\n').map(part => part.trim_end()).join("\n").trim()
    if name.is_empty() and line.is_tall() { return }  // It may or may not be known to be blank.
    if name.is_empty() { continue }
    result = "r".repeat(entry.result + 1)
    watched.show(job, result + if entry.ends_line { "\n" } else { "" })
    count += 1
    blocks = watched.tracker.outline.blocks[..]
    expect blocks.size == count
    if name.contains("TOKEN") { expect not watched.keeps_last() }
    if line.is_tall() {
      expect is_cut(blocks[count - 1].command_text()) or blocks[count - 1].command_text() == name
    } else {
      expect blocks[count - 1].command_text() == name
      if not strokes.any(stroke => stroke is :paste(_)) {
        expect watched.keeps_last() != name.contains("TOKEN")
      }
    }

    var ended = copy watched
    _ = ended.prompt_in_python()
    expect ended.blocks()[0] == "python3*: {late.join("|")}"
      and ended.blocks()[count - 1].ends_with(": {result}")
  }
}

fn Watched.exchange(edit self, exchange: (Text, Text)) {
  @press(exchange.0)
  @print_bare(:whole, exchange.1)
  @pause(1s)
}

test "a command that's abandoned in Python 3.13 is no output, and its shell goes on if it's killed" {
  var watched = starting_python_3_13()
  var line = watched.prompt_in_python()
  watched.exchange(line.act(:recall(each(python_editor.Code.all))))
  if each(false, true) {
    // It draws the line once more, to take away any list of completions.
    redrawn = "\u{1b}[?25l\u{1b}[9D>>> TOKEN\u{1b}[?25h"
    watched.exchange(("\u{3}", "\u{1b}[?2004l{redrawn}\r\nKeyboardInterrupt\r\n"))
  }

  watched.status.holder = shell
  watched.print_bare(:whole, "Killed\n$ ")
  watched.pause(1s)
  watched.enter("ls")
  watched.pause(1s)
  expect watched.blocks()[1..] == ["ls*: "] and not watched.saved.contains("TOKEN")
}

test "a recording of Python 3.13 is only output" {
  var watched = starting_python_3_13(), line = PythonEditor.new(true)
  watched.status = Status { ..watched.status, holder: each(job, shell), is_raw: false }
  watched.print_bare(:whole, line.start() + line.act(:letter).1 + line.enter().1 + "1\r\n")
  watched.show(shell, "{editor}$ ")
  expect watched.blocks() == ["python3: >>> Q|1"]
}
