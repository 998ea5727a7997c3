// Commands that are recalled before their prompt is found.
import ./readline { Action, Readline }

test "whatever is before its prompt, and however early it's recalled, a command has the same block" (
  reader: Editor,
  before: Length,
  recalls: List<readline.Snippet>,
  clears: Bool,
  is_ahead: Bool,
  actions: List<Action>,
  reads: Reads,
) {
  var watched = at_first_prompt("", readline.columns, 99), line = Readline.new(false)
  watched.prompt_as(reader, "$ ")
  watched.run_in(reader, "job")
  output = "o".repeat(2 * before)
  watched.show(job, output)
  var exchanges = recalls.first_items(3).map(snippet => line.act(:recall(snippet)))
  if clears and not recalls.is_empty() { exchanges.push(line.clear()) }
  if is_ahead {
    watched.press(exchanges.map(exchange => exchange.0).join(""))
  }

  watched.status.is_raw = true
  watched.print_in(reads, shell, "{reader.start}$ ")
  if is_ahead {
    watched.print_in(reads, shell, replace(edit exchanges, []).map(exchange => exchange.1).join(""))
  }

  exchanges.append(actions.first_items(4).map(action => line.act(action)) + [line.enter()])
  watched.play(exchanges, false, reads)
  if line.command().is_empty() or (reader is :unmarked and line.is_above_blank_rows()) { return }
  watched.show(shell, "{reader.done}a\n{reader.start}$ ")
  expect watched.blocks() == ["job: {output}", "{line.command()}: a"]
}

test "a command of several lines can be recalled or pasted before its prompt" {
  var watched = running_with_editor("sleep 1")
  keys: Text = each(up, pasted("do\n\tls"))
  (shown, result) = ("{editor}$ do\n\r        ls", "\n{editor_done}a\n")
  reads = each(Reads.all)
  if each(false, true) {
    watched.press(keys)
    watched.print_in(reads, shell, shown)
    watched.pause(1s)
    watched.type_shown("\r", result)
  } else {
    watched.press("{keys}\r")
    watched.print_in(reads, shell, shown + result)
  }

  expect watched.blocks() == ["sleep 1: ", "do\n        ls*: a"]
}

test "a line from the history can be typed ahead in a console without marks" {
  var watched = in_python()
  watched.press("f()\r{up}\r")
  watched.show(job, "f()\n1\n>>> f()\n2\n>>> ")
  expect watched.blocks() == ["python3*: ", "  f(): 1", "  f(): 2"]
}

test "arrow keys that a job has read change nothing about the next prompt" {
  var watched = running_with_editor("menu")
  watched.press("{up}q")
  watched.print(shell, "{editor}$ {each("", "\u{1b}[60C12:00\r\u{1b}[2C")}")
  if each(false, true) { watched.pause(1s) }
  watched.type_slowly("ls\r")
  expect watched.blocks() == ["menu: ", "ls*: "]
}

test "a recalled command can be entered ahead, and be drawn before the mode is looked at" {
  var watched = after_true(:marked)
  watched.run_in(:marked, "printf abc")
  watched.press("{up}{up}\r")
  watched.show(shell, "abc{editor}me$ printf abc\r{right.repeat(4)}true{erase}\n{editor_done}")
  expect watched.blocks() == ["true: ", "printf abc: abc", "true*: "]
}

test "the preview of a command that's recalled ahead in node has no prompt in it" {
  var watched = in_node()
  watched.type_shown("m\r{up}", "m\r\na => b\n{node_prompt}m\r\na => b\u{1b}[4G{up}")
  watched.type_shown("\r", "{erase_preview}\r\nc\n{node_prompt}")
  expect not watched.blocks().any(block => block.ends_with("=") or block.count("=>") > 1)
}

test "Ctrl-O enters a line, and then the next one from the history" {
  var watched = beside_a_job()
  watched.type_shown(up, "make")
  watched.type_shown("\u{f}", "\n{editor_done}built\n{editor}$ ls")
  watched.type_shown("\u{f}", "\n{editor_done}a\n{editor}$ ")
  expect watched.blocks() == ["serve &: ", "make: built", "ls: a"]
}
