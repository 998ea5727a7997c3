// Commands that Ctrl-X Ctrl-E takes to an external editor.
import ./consoles { Kind }
import ./readline { Readline }

test "a command from an external editor gets a block, which is timed from those keys" {
  var watched = beside_a_job()
  watched.type_shown("seq 2", "seq 2")
  watched.press(external_edit_keys)
  watched.pause(1s)
  watched.print(shell, "\n{editor_done}")
  watched.show(job, "\u{1b}[?1049h{editor}seq 2\n~{editor_done}\u{1b}[?1049l")
  watched.show(shell, "seq 2 3\n2\n3\n{editor}$ ")
  expect watched.blocks() == ["serve &: ", "(from the editor): seq 2 3|2|3"]
  expect watched.tracker.outline.blocks[1].duration(watched.status.now) == 2s
}

test "however a draft is made and sent to an external editor, its block has just what follows" (
  reader: Editor,
  is_nested: Bool,
  editings: List<Editing>,
) {
  var watched = at_first_prompt("{reader.start}$ ", readline.columns, 99, is_raw: true)
  var expected = watched.open_readline(reader, is_nested)
  for editing in editings.first_items(3) {
    var line = Readline.new(reader is :marked)
    drafting = editing.actions.first_items(8).map(action => line.act(action))
    exchanges = drafting + [(external_edit_keys, line.enter().1)]

    // Without marks, nothing tells the lines of a hurried draft from the console's leaving it, or
    // blank rows at its end from a result.
    watched.play(exchanges, editing.is_one_burst and reader is :marked, editing.reads)
    if reader is :unmarked and line.is_above_blank_rows() { return }

    // Bash begins with its copy of the command.
    output = [Printed.word] + editing.output.first_items(3)
    expected.push(watched.answer(reader, editing.reads, "(from the editor)", output))
  }

  expect watched.blocks() == expected
}

test "whatever happens next, a job from an external editor has the blocks that Enter would give it" (
  is_first: Bool,
  steps: List<Step>,
) {
  var outcomes = List<List<Text>>()
  for keys in ["\r", external_edit_keys] {
    var watched = if is_first { at_first_prompt("{editor}$ ") } else { beside_a_job() }
    watched.status.is_raw = true
    watched.type_shown("start", "start")
    watched.type_shown(keys, "\n{editor_done}copy\n")
    for step in steps { watched.take_step(step) }
    outcomes.push(watched.blocks().map(block => block.replace("(from the editor)", "start")))
  }

  expect outcomes[1] == outcomes[0]
}

test "Ctrl-X Ctrl-E can be typed ahead, and the wait for the prompt isn't then counted" {
  var watched = running_with_editor("sleep 1")
  watched.press("{each("", "read by sleep\r")}cd\rseq 1{external_edit_keys}")
  watched.pause(1s)
  watched.print_in(each(Reads.all), shell, "{editor}$ cd\n{editor_done}{editor}$ seq 1\n")
  watched.print(shell, "{editor_done}seq 1\n1\n")
  expect watched.blocks() == ["sleep 1: ", "cd: ", "(from the editor)*: seq 1|1"]
  expect watched.tracker.outline.blocks[2].duration(watched.status.now) == 0s
}

test "keys can follow Ctrl-X Ctrl-E before the console has answered" {
  var watched = running_with_editor("serve &")
  (enter, is_ahead) = each(("", false), ("\r", false), ("\r", true))
  if not is_ahead { watched.show(shell, "{editor}$ ") }
  watched.press("seq 1{external_edit_keys}ls{enter}")
  prompt = if is_ahead { "{editor}$ " } else { "" }
  watched.print_in(each(Reads.all), shell, "{prompt}seq 1\n{editor_done}seq 1\n1\n{editor}$ ls")
  if enter.is_empty() { watched.press("\r") }
  watched.show(shell, "\n{editor_done}a\n")
  expect watched.blocks() == ["serve &: ", "(from the editor): seq 1|1", "ls*: a"]
}

test "a command that's half entered when it goes to an external editor has just one block" {
  var watched = beside_a_job()
  watched.type_shown("ls |\r", "ls |\n{editor_done}{editor}> ")
  watched.type_shown("wc{external_edit_keys}", "wc\n{editor_done}")
  (output, lines) = each(("", ""), ("ls | wc\n0\n", "ls | wc|0"))
  watched.show(shell, "{output}{editor}> ")
  expect watched.blocks() == ["serve &: ", "(from the editor): {lines}"]
}

test "wherever Ctrl-X Ctrl-E falls in a line, a console that ignores it has the same blocks" {
  kind = each(Kind.all)
  var watched = running_with_editor("start")
  watched.show(job, kind.first_prompt())
  if each(false, true) { watched.type_shown("\r", kind.enter + kind.first_prompt()) }
  (before, after) = each(("", "6 * 7"), ("6 * ", "7"), ("6 * 7", ""))
  exchanges: List<(Text, Text)> = [
    (before, before),
    (external_edit_keys, each("", "\u{7}")),
    ("{after}\r", after + kind.enter),
  ]
  if each(false, true) {
    watched.press(exchanges.map(exchange => exchange.0).join(""))
    watched.show(job, exchanges.map(exchange => exchange.1).join(""))
  } else {
    for (keys, answer) in exchanges { watched.type_shown(keys, answer) }
  }

  watched.show(job, "42\n{kind.first_prompt()}")
  expect watched.blocks() == ["start*: ", "  6 * 7: 42"]
}

test "neither a preview nor a job's line is taken for an answer to Ctrl-X Ctrl-E" {
  var watched = in_node()
  watched.type_shown("6 * 7{external_edit_keys}", "6 * 7\n42\u{1b}[8G{up}")
  watched.type_shown("\r", "{erase_preview}\r\n42\n{node_prompt}")
  expect watched.blocks() == ["node*: Welcome", "  6 * 7: 42"]

  watched = beside_a_job()
  watched.type_shown("ls{external_edit_keys}", "ls")
  watched.show(shell, "late\n")
  watched.type_shown("\r", "\n{editor_done}")
  expect watched.blocks() == ["serve &: ", ": late", "ls*: "]
}

test "a console that has ignored Ctrl-X Ctrl-E can come back to the same text" {
  var watched = beside_a_job()
  watched.type_shown("ls {external_edit_keys}", "ls \u{7}")
  watched.type_shown("a\u{17}\r", "a\u{8}{erase}\n{editor_done}")
  expect watched.blocks() == ["serve &: ", "ls*: "]
}
