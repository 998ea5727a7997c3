// Keys that come before their prompt.
import ./consoles { Exchange, Kind, Statement }

// --- Commands that are typed while a job runs ---

test "commands that were typed ahead get their own blocks" {
  var watched = running_with_editor("ask")
  watched.press("yes\rcd a\r\u{1b}[A\rpwd\r")
  watched.print(shell, "{editor}$ cd a\n{editor_done}{editor}a$ c")
  watched.print(shell, "d a\n{editor_done}")
  expect watched.blocks() == ["ask: ", "cd a: ", "cd a*: "]
  watched.print(shell, "no a\n{editor}a$ ")
  watched.print(job, "pwd\n{editor_done}/a\n")
  expect watched.blocks() == ["ask: ", "cd a: ", "cd a: no a", "pwd*: /a"]
}

test "half a command that was typed ahead isn't part of the prompt" {
  var watched = running_with_editor("sleep 1")
  watched.press("ec")
  watched.show(shell, "{editor}a$ ec")
  watched.enter("ho")
  expect watched.blocks() == ["sleep 1: ", "echo*: "]
}

test "lines that a job read don't become commands" {
  var watched = running_with_editor("menu")
  watched.press("secret\r\u{1b}[B\r")
  watched.show(shell, "{editor}$ ")
  watched.show(shell, "news\n")
  watched.enter("ls")
  expect watched.blocks() == ["menu: ", ": news", "ls*: "]
  expect watched.tracker.typed.is_empty()
}

test "a job that repeats a typed line after the prompt doesn't end its block" {
  var watched = running_with_editor("sed")
  watched.press("ls\r")
  watched.show(each(job, 300), "{each("", editor)}$ ls\n{editor_done}")
  expect watched.blocks() == ["sed*: $ ls"]
}

test "a prompt that a job left unfinished isn't the shell's, when the shell breaks the line" {
  var watched = running_with_editor("imitate")
  watched.press("ls\r")
  watched.print(job, each("{editor}$ ls", "{editor}top\n> ls"))
  watched.show(shell, "\n{editor}$ ")
  expect watched.tracker.outline.blocks.size == 1 and watched.tracker.outline.running.is_empty()
}

test "a command that fills its row can be typed ahead, and end in a wide character" {
  var watched = running_with_editor("sleep 1")
  command = "y".repeat(76) + "日"
  watched.press("{command}\r")
  watched.print(shell, "{editor}$ {command} \r{up}\n{editor_done}1\n")
  expect watched.blocks() == ["sleep 1: ", "{command}*: 1"]
}

test "a result that begins with CR isn't part of a command that was typed ahead" {
  var watched = at_first_prompt(">>> ")
  watched.status.is_raw = true
  watched.enter("f()")
  watched.press("g()\r")
  watched.print(shell, ">>> g")
  watched.show(shell, "()\n\r99%\n>>> ")
  expect watched.blocks() == ["f(): ", "g(): 99%"]
}

// --- Lines that are pasted as plain keys ---

test "lines that are pasted as plain keys are one command, when node writes each prompt by itself" {
  var watched = in_node()
  watched.press("o = \{\r  a: 1,\r  b: 2\r}\r")
  watched.print(job, "o = \{\r\n")
  for line in ["  a: 1,", "  b: 2", "}"] {
    watched.print(job, "\u{1b}[1G\u{1b}[0J... \u{1b}[5G")
    watched.print(job, "{line}\r\n")
  }

  watched.show(job, "\{ a: 1, b: 2 }\n{node_prompt}")
  expect watched.blocks() == ["node*: Welcome", "  o = \{\n  a: 1,\n  b: 2\n}: \{ a: 1, b: 2 }"]
}

test "the start of a prompt isn't taken for one that wants the rest of a pasted command" {
  var watched = in_python()
  watched.press("import os\rd\r")
  watched.print(job, "import os\n>")
  watched.show(job, ">> d\n1\n>>> ")
  expect watched.blocks() == ["python3*: ", "  import os: ", "  d: 1"]
}

test "a result is only taken for a prompt if a pasted line that could come next follows it" {
  var watched = in_python()
  watched.press("f()\r{each("\r", "\tb\r", "b\rwait\r")}")
  result = each("...", "... wait", ">>> other", "x$ wait", "> wait")
  watched.print(job, "f()\n{result}\n>>> ")
  watched.show(job, "")
  expect watched.blocks() == ["python3*: ", "  f(): {result}"]
}

test "a pasted line can change the prompt of the next" {
  var watched = in_python()
  watched.press("a\rb\rc\r")
  prompt = each("py$ ", "py> ", "(py) ")
  watched.show(job, "a\n{prompt}b\n1\n{prompt}c\n2\n{prompt}")
  expect watched.blocks() == ["python3*: ", "  a: ", "  b: 1", "  c: 2"]
}

test "a paste goes on after a result that paused like a prompt" {
  var watched = in_python()
  watched.press("f()\rg()\r")
  watched.show(each(job, 300), "f()\n{each("... ", "9$ ")}")
  watched.print(watched.status.holder, "done\n")
  watched.show(job, ">>> g()\n1\n>>> ")
  expect watched.blocks().last() == "  g(): 1"
}

test "a shell without marks can start a pasted line's job before that line is read" {
  var watched = at_first_prompt()
  watched.status.is_raw = true
  watched.press("a\rb |\rc\rd\r")
  watched.print(shell, "a\n$ b |\n> ")
  watched.print(job, "c\n1\n")
  watched.print(shell, "$ ")
  watched.print(job, "d\n2\n")
  expect watched.blocks() == ["a: ", "b |\nc: 1", "d*: 2"]
}

test "a paste that a job has read can be pasted again, with a change" {
  var watched = in_python()
  watched.enter("f()")
  watched.press("if a:\r  b\r")
  watched.show(job, ">>> ")
  watched.type_shown("if a:\r  c\r\r", "if a:\n...   c\n... \n1\n>>> ")
  expect watched.blocks() == ["python3*: ", "  f(): ", "  if a:\n  c: 1"]
}

test "a paste's last line can be indented by a tab, and wait for Enter" {
  var watched = in_python()
  watched.type_shown("if a:\r\tb", "if a:\n...     b")
  watched.type_shown("\r\r", "\n... \n1\n>>> ")
  expect watched.blocks() == ["python3*: ", "  if a:\n    b: 1"]
}

test "the blanks that a console shows for a pasted tab aren't part of its prompt" {
  var watched = in_python()
  watched.type_shown("a\r\tb\r", "a\n>>>   ")
  watched.show(job, "  b\n>>> ")
  expect watched.blocks() == ["python3*: ", "  a: ", "  b: "]
  expect watched.tracker.outline.blocks[2].command?.prompt == ">>> "
}

test "a line with a tab isn't forgotten if the paste comes in parts, and the console pauses" {
  var watched = in_python()
  watched.press("a\r\tb\r")
  watched.print(job, "a\n>>> ")
  watched.type_shown("c", "    ")
  watched.show(job, "b\n1\n>>> c")
  expect watched.blocks() == ["python3*: ", "  a: ", "  b: 1"]
}

test "the preview of a paste's unfinished last line isn't output" {
  var watched = in_node()
  watched.type_shown("a=1\r{each("", "\t")}a+1", "a=1\r\n1\n{node_prompt}a+1\r\n2\u{1b}[6G{up}")
  watched.type_shown("\r", "{erase_preview}\r\n2\n{node_prompt}")
  expect watched.blocks() == ["node*: Welcome", "  a=1: 1", "  a+1: 2"]
}

test "a preview leaves no blank line, if a tab has completed a paste's last line" {
  var watched = in_node()
  watched.type_shown("1\rMa\t", "1\r\n1\n{node_prompt}Math\r\nObject\u{1b}[7G{up}")
  watched.type_shown("\r", "{erase_preview}\r\nObject\n{node_prompt}")
  expect watched.blocks() == ["node*: Welcome", "  1: 1", "  Math: Object"]
}

test "the rest of a paste's unfinished last line isn't output, if the console pauses in it" {
  var watched = in_python()
  watched.type_shown("(1,\r2)", "(1,\n... ")
  for key in ["2", ")"] { watched.show(job, key) }
  watched.type_shown("\r", "\n(1, 2)\n>>> ")
  expect watched.blocks() == ["python3*: ", "  (1,\n2): (1, 2)"]
}

// --- Any paste of plain keys, against a model of five consoles ---

// What happens between two reads of a line's prompt and echo.
type Gap = nothing | stall | more_keys(Length)

// Unless the console pauses, it may have changed the terminal's mode again before that's looked at.
data Read { size: Length, is_raw: Bool, gap: Gap }

// Divides a console's output into reads, and a paste into writes.
type Divider { reads: List<Read>, is_one_write: Bool, count: Size = 0, unsent: Text = "" }

fn Divider.send(edit self, edit watched: Watched, size: Size) {
  keys = copy @unsent.first_bytes(size)
  @unsent = @unsent[keys.size..]
  if not keys.is_empty() { watched.press(keys) }
}

fn Divider.send_all_but(edit self, edit watched: Watched, later: [Exchange]) {
  @send(edit watched, max(@unsent.size - later.sum(exchange => exchange.keys.size), 0))
}

fn Divider.print(edit self, edit watched: Watched, text: Str, may_pause: Bool, is_raw: Bool?) {
  var rest = text
  while not rest.is_empty() {
    next = @reads.get(@count % max(@reads.size, 1))
      else Read { size: 20, is_raw: true, gap: :nothing }
    @count += 1
    part = rest.first_bytes(next.size + 1)
    rest = rest[part.size..]
    gap = if may_pause { next.gap } else { :nothing }
    watched.status.is_raw = is_raw else (next.is_raw or gap is not :nothing)
    watched.print(watched.status.holder, part)
    if watched.tracker.scanner.current_line().text.is_empty() { continue }
    match gap {
      :nothing => {}
      :stall => if @unsent.is_empty() { watched.pause(1s) }
      :more_keys(size) => @send(edit watched, size)
    }
  }
}

fn Divider.paste(edit self, edit watched: Watched, kind: Kind, exchanges: [Exchange]) {
  @unsent = exchanges.map(exchange => exchange.keys).join("")
  if @is_one_write { @send(edit watched, @unsent.size) }
  for at, exchange in exchanges {
    // Even if nothing is pasted, a pause can make a prompt of a result, or of a new prompt's start.
    @send_all_but(edit watched, exchanges[at + 1..])
    has_keys = not exchange.keys.is_empty()
    @print(edit watched, exchange.echo, has_keys and not exchange.is_new_prompt, none)

    // Without marks, only the mode tells a shell's prompt in time from a result that starts like
    // it.
    @send_all_but(edit watched, exchanges[min(at + 2, exchanges.size)..])
    is_editing = not exchange.keys.has('\r')
    is_raw: Bool? = if is_editing or kind is :plain_bash { is_editing } else { none }
    @print(edit watched, exchange.output, false, is_raw)
  }

  watched.status.is_raw = true
}

test "however a paste and its echo are divided, each line gets the block that typing it would" (
  kind: Kind,
  is_first: Bool,
  is_one_write: Bool,
  holds_last_enter: Bool,
  script: List<Statement>,
  reads: List<Read>,
) {
  var watched = running_with_editor("start"), expected: List<Text> = ["start*: "]
  watched.show(job, kind.first_prompt())
  if not is_first { watched.type_shown("\r", kind.enter + kind.first_prompt()) }

  dialog = kind.run(script.first_items(5))
  var divider = Divider { reads, is_one_write }
  for at, paste in if holds_last_enter {
    kind.hold_last_enter(dialog)
  } else {
    [dialog.exchanges]
  } {
    if at > 0 { watched.show(job, "") }
    divider.paste(edit watched, kind, paste)
  }

  if not script.is_empty() { watched.show(job, dialog.last_prompt) }
  watched.type_shown("quit\r", "quit{kind.enter}")
  expected.append(dialog.blocks.map(block => "  {block}") + ["  quit*: "])
  expect watched.blocks() == expected
}
