fn Outline.run(edit self, text: Str, console: Group) {
  @begin(Command { prompt: "$ ", text }, console, Clock.monotonic())
}

fn Outline.print(edit self, text: Str) { @add_line(text, false, Clock.monotonic()) }

fn Outline.prompt(edit self, depth: Size, holder: Group) -> Bool {
  @end_at_prompt(depth, holder, Clock.monotonic())
}

test "a block goes on after the ones inside it" {
  var outline = Outline.new()
  outline.print("welcome")
  outline.run("python", 1)
  outline.print("Python 3")
  outline.run("6 * 7", 2)
  outline.print("42")
  expect outline.prompt(1, 2)
  outline.print("bye")
  expect [0, 1, 2, 3].map(line => outline.spans[outline.span_of(line)].block) == [0, 1, 2, 1]
  expect outline.blocks.map(block => block.line_count) == [1, 3, 1]
  expect [0, 1, 2].map(id => outline.end_of_spans(id)) == [1, 4, 3]
  expect outline.take_text() == "welcome\nPython 3\n42\nbye\n".bytes
}

test "only a block's own console can end it" {
  var outline = Outline.new()
  outline.run("bash", 1)
  outline.run("sleep 9", 2)
  expect not outline.prompt(0, each(2, 3)) and not outline.prompt(1, 3)
  expect outline.running.size == 2
  expect outline.prompt(0, 1)
  expect outline.blocks.all(block => block.ended is not none)
}

test "a repeated command finds its last run in the same kind of console" {
  var outline = Outline.new()
  for output in ["a", "a", "b"] {
    outline.run("help", 1)
    outline.print(output)
    _ = outline.prompt(0, 1)
  }

  outline.run("sqlite3", 1)
  outline.run("help", 2)
  expect [0, 1, 2, 4].map(id => outline.last_ended_run(id)) == [none, 0, 1, none]
  expect outline.blocks[0].digest == outline.blocks[1].digest
  expect outline.blocks[1].digest != outline.blocks[2].digest
}

test "lines that there's no room for are counted as lost" {
  var outline = Outline.new()
  outline.run("yes", 1)
  outline.set_out_of_room(true)
  outline.print("y")
  expect outline.blocks[0].lost_lines == 1 and outline.line_count == 0
  expect outline.take_text().is_empty()
}

type Depth = Size where it <= 2
type Step = run | print | prompt(Depth)

test "each line stays with the command that was innermost when it came" (steps: List<Step>) {
  var outline = Outline.new(), open = List<Text>(), owners = List<Text>()
  for number, step in steps {
    match step {
      :run => {
        outline.run("command {number}", 1)
        open.push("command {number}")
      }
      :print => {
        outline.print("text")
        owners.push(open.last() else "")
      }
      :prompt(depth) => {
        expect outline.prompt(depth, 1)
        open.truncate(depth)
      }
    }
  }

  expect outline.line_count == owners.size
  for line, owner in owners {
    expect outline.spans.count(span => span.start <= line < span.end) == 1
    expect outline.blocks[outline.spans[outline.span_of(line)].block].command_text() == owner
  }
}

test "a command counts the same in the results around it, whole or a line at a time" {
  var outline = Outline.new()
  for lines in [["a\nb"][..], ["a", "b"][..], ["a", "c"][..]] {
    outline.run("sh", 1)
    outline.run(lines[0], 2)
    for line in lines[1..] { outline.continue_command(line, Clock.monotonic()) }
    _ = outline.prompt(0, 1)
  }

  digests = outline.blocks.map(block => block.digest)
  expect digests[0] == digests[2] and digests[1] == digests[3] and digests[2] != digests[4]
}

test "a line is one line, whatever its text" {
  var outline = Outline.new()
  outline.print("a\rb\nc")
  expect outline.take_text() == "a b c\n".bytes
}

test "commands from an editor are never the same, and nor are the consoles that they open" {
  var outline = Outline.new()
  for is_from_external_editor in [true, true, false] {
    outline.begin(
      Command { prompt: "$ ", text: "x", is_from_external_editor },
      1,
      Clock.monotonic(),
    )
    for _ in 0..2 {
      outline.run("help", 2)
      _ = outline.prompt(1, 2)
    }

    _ = outline.prompt(0, 1)
  }

  earlier = List.filled_by(9, id => outline.last_ended_run(id))
  expect earlier == [none, none, 1, none, none, 4, none, none, 7]
}
