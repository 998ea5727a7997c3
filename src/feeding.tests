// Commands that take several rows.
import ./readline { Readline }

// --- Lines that wrap ---

test "a command that fills its row doesn't swallow the next line" {
  var watched = at_first_prompt("{editor}me$ ")
  command = "seq 3 #" + "y".repeat(69)
  watched.press(command)
  watched.show(shell, "{command} \r")
  watched.press("\r")
  watched.show(shell, "{up}{right.repeat(79)}{erase}y\n{editor_done}1\n2\n3\n{editor}me$ ")
  expect watched.blocks() == ["{command}: 1|2|3"]
}

data Run {
  length: Length,
  route: Route,
  is_hurried: Bool,
  is_one_burst: Bool,
  output: List<Length>,
}

test "each block has its command and its lines, whatever their lengths" (
  columns: Width,
  reader: Editor,
  runs: List<Run>,
) {
  prompt = "{reader.start}$ "
  var watched = at_first_prompt(prompt, columns), expected = List<Text>()
  watched.status.is_raw = true
  for run in runs.first_items(8) {
    command = "c" + "y".repeat(run.length)
    exchanges = readline_exchanges(command, run.route, columns)
    if run.is_one_burst {
      watched.press(exchanges.map(exchange => exchange.0).join(""))
    }

    for (keys, answer) in exchanges {
      if not run.is_one_burst { watched.press(keys) }
      if run.is_hurried or run.is_one_burst {
        watched.print(shell, answer)
      } else {
        watched.show(shell, answer)
      }
    }

    lines = run.output.first_items(8).map(length => "o".repeat(length))
    if reader is :marked { watched.print(shell, reader.done) }
    for line in lines { watched.print(job, "{line}\n") }
    watched.show(shell, prompt)
    expected.push("{command}: {lines.join("|")}")
  }

  expect watched.blocks() == expected
}

test "a command is whole even if readline draws over it, after output with no line break" {
  var watched = running_with_editor("printf abc")
  watched.show(shell, "abc{editor}$ ")
  command = "y".repeat(each(78, 90))
  for (keys, echo) in readline_exchanges(command, :stays, 80) { watched.type_shown(keys, echo) }
  watched.show(shell, "{editor_done}1\n")
  expect watched.blocks() == ["printf abc: abc", "{command}*: 1"]
}

test "a command can be longer than the longest line that's held" {
  var watched = at_first_prompt()
  command = "y".repeat(70_000)
  watched.enter(command)
  watched.show(shell, "1\n$ ")
  expect watched.blocks() == ["{command}: 1"]
}

test "a line that wrapped can be erased and replaced in a hurry" {
  var watched = beside_a_job()
  watched.press("{"y".repeat(80)}\u{15}ls\r")
  watched.print(shell, "{"y".repeat(80)}{up}{erase}\n")
  watched.show(shell, "\r{erase}{up}{right}{right}ls\n{editor_done}a\n")
  expect watched.blocks() == ["serve &: ", "ls*: a"]
}

// --- Commands of several lines ---
// The answers that are written out are those of bash 5.2 and Python 3.11, without their colors.

test "a paste of several lines is one command" {
  var watched = at_first_prompt("{editor}$ ")
  watched.press("\u{1b}[200~echo a\recho b\recho c\u{1b}[201~")
  watched.show(shell, "echo a\necho b\necho c")
  watched.press("\r")
  watched.show(shell, "\r\u{1b}[2A$ echo a\necho b\necho c\n{editor_done}a\nb\nc\n{editor}$ ")
  expect watched.blocks() == ["echo a\necho b\necho c: a|b|c"]
}

test "a paste is one command when bash redraws it from the middle of the line above" {
  var watched = at_first_prompt("{editor}outer$ ")
  watched.press("\u{1b}[200~echo a\recho b\u{1b}[201~")
  watched.show(shell, "echo a\n\recho b")
  watched.press("\r")
  watched.show(shell, "\u{1b}[A\u{1b}[Cecho a\n\recho b\n{editor_done}a\nb\n{editor}outer$ ")
  expect watched.blocks() == ["echo a\necho b: a|b"]
}

table PastedLine | keys: Str | shown: Str {
  plain          | "echo a"  | "echo a"
  other          | "fi"      | "fi"
  blank          | ""        | ""
  tabs           | "\tb\tc"  | "        b       c"
}

type PastedLines = List<PastedLine> where it.size <= 3

test "a paste is named by all of its lines, however often they're drawn" (
  middle: PastedLines,
  is_one_burst: Bool,
  is_redrawn: Bool,
) {
  lines = [PastedLine.plain] + middle + [PastedLine.other]
  (keys, shown) =
    (lines.map(line => line.keys).join("\n"), lines.map(line => line.shown).join("\n"))
  var watched = beside_a_job()
  watched.press(pasted(keys) + if is_one_burst { "\r" } else { "" })
  watched.show(shell, shown)
  if not is_one_burst { watched.press("\r") }
  if is_redrawn {
    watched.print(shell, "\r{up.repeat(lines.size - 1)}{right}{right}{shown}")
  }

  watched.show(shell, "\n{editor_done}a\n{editor}$ ")
  expect watched.blocks() == ["serve &: ", "{shown}: a"]
}

test "lines of a paste that were erased again aren't in its name" {
  var watched = beside_a_job()
  watched.type_shown(pasted("rm a\nrm b"), "rm a\nrm b")
  watched.type_shown("\u{15}", "\r{up}{right}{right}\u{1b}[J")
  watched.type_shown(pasted("ls a\nls b"), "ls a\nls b")
  watched.type_shown("\r", "\n")
  expect watched.blocks() == ["serve &: ", "ls a\nls b*: "]
}

test "a paste that's edited is named by its lines as they stood at Enter" {
  var watched = beside_a_job()
  watched.type_shown(pasted("echo a\necho b\nc"), "echo a\n\recho b\n\rc")
  watched.type_shown(left, "{up}{up}{right}echo a\n\recho b\n\rc\r")
  watched.type_shown(left, up + right.repeat(6))
  watched.type_shown("Q", "Q")
  watched.type_shown("\r", "\n\r\n{editor_done}a\nbQ\n{editor}$ ")
  expect watched.blocks() == ["serve &: ", "echo a\necho bQ\nc: a|bQ"]
}

const heredoc = "cat <<E\n\rone\n\rE\n\r"

test "a command of several lines can be recalled, or passed on the way to another" {
  var watched = beside_a_job()
  watched.type_shown(up, heredoc)
  watched.type_shown("\r", "{up}\n{editor_done}one\n{editor}$ ")
  watched.type_shown(up, heredoc)
  erased = "\n\r{erase}".repeat(3) + up.repeat(3) + right.repeat(6)
  watched.type_shown(up, "{up.repeat(3)}{right.repeat(2)}\u{1b}[3Pecho{erased}")
  watched.type_shown("\r", "\n{editor_done}\n{editor}$ ")
  expect watched.blocks() == ["serve &: ", "cat <<E\none\nE: one", "echo: "]
  expect watched.tracker.outline.blocks[2].line_count == 1
}

test "a paste that ends in a line break can be a console's first command" {
  var watched = running_with_editor("python3")
  watched.show(job, ">>> ")
  for _ in 0..2 {
    watched.type_shown(pasted("6 * 7\n"), "6 * 7\n\r")
    watched.type_shown("\r", "{up}\n42\n>>> ")
  }

  expect watched.blocks() == ["python3*: ", "  6 * 7: 42", "  6 * 7: 42"]
}

test "however a command is pasted, recalled and edited, its block has its lines and its output" (
  reader: Editor,
  is_nested: Bool,
  editings: List<Editing>,
) {
  var watched = at_first_prompt("{reader.start}$ ", readline.columns, 99)
  var expected = watched.open_readline(reader, is_nested)
  for editing in editings.first_items(3) {
    var line = Readline.new(reader is :marked)
    actions = editing.actions.first_items(8)
    exchanges = actions.map(action => line.act(action)) + [line.enter()]

    // Without marks, only the keys can tell the lines of a hurried command from its output.
    is_foreseen = reader is :marked or actions.all(action => action is :paste(_) | :letter)
    watched.play(exchanges, editing.is_one_burst and is_foreseen, editing.reads)

    // Nor can blank rows at a command's end then be told from a result that begins the same way.
    output = editing.output.first_items(if line.command().is_empty() { 0 } else { 3 })
    lines = text_of(output)
    is_like_move = lines.starts_with("\n") and lines.trim_chars("\n").starts_with("\r")
    if reader is :unmarked and (is_like_move or line.is_above_blank_rows()) { return }
    block = watched.answer(reader, editing.reads, line.command(), output)
    if line.command().is_empty() { continue }
    expected.push(block)
    expect watched.tracker.outline.blocks.last()?.line_count == output.size
  }

  expect watched.blocks() == expected
}

test "a command of several lines that's abandoned leaves nothing, even at the first prompt" {
  (start, keys): (Text, Text) = each((editor, up), ("", pasted("a\nb")))
  var watched = at_first_prompt("{start}$ ")
  watched.type_shown(keys, "a\n\rb")
  watched.type_shown("\u{1}", "{up}{right}")
  watched.press("\u{3}")
  watched.status.is_raw = each(false, true)
  watched.show(shell, "^C\n\r{editor_done}\n{start}$ ")
  watched.type_shown("ls\r", "ls\n{editor_done}")
  expect watched.blocks() == ["ls*: "]
}

test "a key can come between readline's line feed and its CR" {
  var watched = beside_a_job()
  watched.press(up)
  watched.print(shell, "echo a\n")
  watched.type_shown("\r", "\recho b\n{editor_done}a\n")
  expect watched.blocks() == ["serve &: ", "echo a\necho b*: a"]
}

test "a recalled command keeps its lines when it's drawn over one that wrapped" {
  var watched = beside_a_job()
  watched.type_shown(up, "y".repeat(80))
  watched.type_shown(up, "{up}echo a{" ".repeat(72)}ls")
  watched.type_shown("\r", "\n{editor_done}")
  expect watched.blocks() == ["serve &: ", "echo a\nls*: "]
}

test "a console without marks can move down over a command's blank last lines" {
  var watched = at_first_prompt(">>> ")
  watched.status.is_raw = true
  watched.type_shown(pasted("if 1:\n  f()\n\n"), "if 1:\n\r  f()\n\r\n\r")
  watched.type_shown("\u{1}", up.repeat(3) + right.repeat(4))
  watched.type_shown("\r", "\n\n\n\r1\n>>> ")
  expect watched.blocks() == ["if 1:\n  f(): 1"]
}

test "a result that begins with CR isn't taken for a paste's empty last line" {
  var watched = at_first_prompt(">>> ")
  watched.type_shown(pasted("f()\n"), "f()\n\r")
  watched.type_shown("\u{1}", up + right.repeat(4))
  watched.type_shown(pasted("f()\n"), "\n\rf()\r")
  watched.type_shown("\r", "\n\r99%\n>>> ")
  expect watched.blocks() == ["f()\nf(): 99%"]
}

test "a paste gets its block even if its console exits right after Enter's line feed" {
  var watched = running_with_editor("python3; sleep 9")
  watched.show(job, ">>> ")
  watched.type_shown("1\r", "1\n>>> ")
  watched.type_shown(pasted("exit()\n"), "exit()\n\r")
  watched.press("\r")
  watched.print(job, "{up}\n")
  if each(false, true) {
    watched.tracker.finish(watched.status)
  } else {
    watched.tracker.console_exited(job, watched.status.now)
  }

  watched.pause(1s)
  expect watched.blocks()[0].ends_with(": ") and watched.blocks()[1..] == ["  1: ", "  exit(): "]
}

// --- Commands that are taller than the window ---

test "a command that's taller than the window is named by the lines that fit" {
  var watched = beside_a_job()
  lines = List.filled_by(screen_rows + each(0, 1, 9), number => "l{number}")
  paste = pasted(lines.join("\n"))

  // Readline stops moving down just below the window's height. Other editors may not.
  drawn = lines.first_items(screen_rows + 1).join("\n\r")
  by_readline = drawn + lines[min(screen_rows + 1, lines.size)..].map(line => "\r{line}").join("")
  (keys, shown): (Text, Text) =
    each((paste, by_readline), (up, by_readline), (paste, lines.join("\n")))
  if each(false, true) {
    watched.type_shown(keys, shown)
    watched.type_shown("\r", "\n{editor_done}a\n")
  } else {
    watched.type_shown("{keys}\r", "{shown}\n{editor_done}a\n")
  }

  name = lines[..screen_rows].join("\n") + if lines.size > screen_rows { "\n…" } else { "" }
  expect watched.blocks() == ["serve &: ", "{name}*: a"]
}

test "nothing is left of a tall command that's erased or abandoned" {
  var watched = beside_a_job()
  watched.type_shown(up, "a\n\r".repeat(screen_rows) + "y".repeat(81))
  watched.type_shown("\u{1}", up.repeat(screen_rows + 1) + right)
  erased = erase + "\n\r{erase}".repeat(screen_rows) + up.repeat(screen_rows) + right.repeat(2)
  (keys, answer): (Text, Text) = each(("\u{b}", erased), ("\u{3}", "^C{editor_done}\n{editor}$ "))
  watched.type_shown(keys, answer)
  watched.type_shown("ls\r", "ls\n{editor_done}")
  expect watched.blocks() == ["serve &: ", "ls*: "]
}

test "a command of several lines can be larger than the longest line that's held" {
  var watched = beside_a_job()
  lines = List.filled_by(2000, number => "{number}")
  paste = pasted(lines.join("\n\t"))
  (keys, feed): (Text, Str) = each((paste, "\n\r"), (paste, "\n"), (up, "\n\r"))
  watched.type_shown(keys, lines.join("{feed}  "))
  watched.type_shown("\r", "\n{editor_done}a\n")
  expect watched.blocks() == ["serve &: ", "{lines[..screen_rows].join("\n  ")}\n…*: a"]
}

// --- Changes of width ---

test "a command of several lines outlasts a change of width" {
  var watched = beside_a_job()
  watched.type_shown(up, "echo a\n\recho b")
  watched.tracker.resize(each(20, 100), screen_rows)
  watched.show(shell, "\r{erase}\r{up}{erase}$ echo a\n\recho b")
  watched.type_shown("\r", "\n{editor_done}a\n")
  expect watched.blocks() == ["serve &: ", "echo a\necho b*: a"]
}

// What bash 5.2 prints when the width changes: it erases the rows that it had, and draws new ones.
fn redrawn_after(old_columns: Int, command: Str) -> Text {
  "\r{erase}{"\r{up}{erase}".repeat((2 + command.size) / old_columns)}$ {command}"
}

test "a command that has wrapped keeps its name when the window is narrowed" {
  var watched = beside_a_job()
  command = "y".repeat(100)
  watched.type_shown(command, readline_echo(command, 2, 80))
  watched.tracker.resize(50, screen_rows)
  watched.show(shell, redrawn_after(80, command))
  watched.type_shown("\r", "\n{editor_done}a\n")
  expect watched.blocks() == ["serve &: ", "{command}*: a"]
}

test "however the width changes while a command is typed or recalled, it keeps its name" (
  first: Width,
  later: List<Width>,
  length: Length,
  is_recalled: Bool,
) {
  var watched = at_first_prompt("{editor}$ ", first, 20), columns = first
  watched.status.is_raw = true
  command = "c" + "y".repeat(length)
  watched.type_shown(if is_recalled { up } else { command }, readline_echo(command, 2, columns))
  for width in later.first_items(4) {
    watched.tracker.resize(width, 20)
    padding = if (2 + command.size) % width == 0 { " \r" } else { "" }
    watched.show(shell, redrawn_after(columns, command) + padding)
    columns = width
  }

  (keys, echo) = readline_exchanges(command, :stays, columns)[1]
  watched.type_shown(keys, "{echo}{editor_done}a\n{editor}$ ")
  expect watched.blocks() == ["{command}: a"]
}

// What node 22 prints to draw its line again. It only goes up by the rows that it had when it last
// did so, which leaves out those that a paste has added since.
fn redrawn_by_node(rows_up: Int, command: Str, columns: Int) -> Text {
  size = 2 + command.size
  padding = if size % columns == 0 { " " } else { "" }
  "{up.repeat(rows_up)}\u{1b}[1G\u{1b}[0J> {command}{padding}\u{1b}[{size % columns + 1}G"
}

test "a line that was pasted into node keeps its name when the window is narrowed" {
  var watched = in_node()
  command = "'{"x".repeat(100)}'.length"
  preview = "\n100\u{1b}[32G{up}"
  watched.type_shown(command, command + preview)
  watched.tracker.resize(40, screen_rows)
  watched.show(job, redrawn_by_node(0, command, 40) + preview)
  watched.type_shown("\r", "{erase_preview}\r\n100\n{node_prompt}")
  expect watched.blocks() == ["node*: Welcome", "  {command}: 100"]
}

type NodeRedraw = resize(Width) | backspace

test "whatever makes node draw a pasted line again, and over whichever row, it's named once" (
  first: Width,
  length: Length,
  redraws: List<(NodeRedraw, Reads)>,
  is_first_command: Bool,
  has_preview: Bool,
) {
  var watched = at_first_prompt("$ ", first, 40), columns = first, rows_up = 0
  watched.enter("n")
  watched.status.is_raw = true
  watched.show(job, node_prompt)
  if not is_first_command { watched.type_shown("\r", "\r\n{node_prompt}") }

  // It has what looks like the prompt at the start of some rows.
  var command = "c" + "y> ".repeat(7).first_bytes(length) + "abcde"
  watched.type_shown(command, command)
  for (redraw, reads) in redraws.first_items(4) {
    if redraw is :resize(width) {
      columns = width
      watched.tracker.resize(width, 40)
    } else {
      watched.press("\u{7f}")
      _ = command.pop()
    }

    back = "\u{1b}[{(2 + command.size) % columns + 1}G"
    preview = if has_preview { "\n1{back}{up}" } else { "" }
    watched.print_in(reads, job, redrawn_by_node(rows_up, command, columns) + preview)
    watched.pause(1s)
    rows_up = (2 + command.size) / columns
  }

  is_previewed = has_preview and not redraws.is_empty()
  watched.type_shown("\r", "{if is_previewed { erase_preview } else { "" }}\r\n1\n{node_prompt}")
  expect watched.blocks() == ["n*: ", "  {command}: 1"]
}

test "keys that look like node's prompt aren't one, where it has erased a suggestion" {
  var watched = in_node()
  start = "y".repeat(78)
  watched.type_shown(start, "{start} \u{1b}[1G")
  watched.type_shown("> 1", "\u{1b}[0J> 1")
  watched.type_shown("\r", "\r\n")
  expect watched.blocks() == ["node*: Welcome", "  {start}> 1*: "]
}
