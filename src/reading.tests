// Lines that end at a prompt, but are no command.

// --- A background job's lines ---

test "an abandoned line is no command, and a background job's output has a block of its own" {
  var watched = at_first_prompt()
  watched.press("rm\u{3}")
  watched.show(shell, "rm^C\n$ ")
  watched.enter("work &")
  watched.show(shell, "[1] 7\n$ ")
  watched.show(shell, "done\n")
  watched.enter("ls")
  expect watched.blocks() == ["work &: [1] 7", ": done", "ls*: "]
}

test "a background job's line doesn't break the command that's being typed" {
  var watched = beside_a_job()
  (before, after) = each(("echo par", "tial"), ("echo partial", ""))
  watched.press(before)
  watched.show(shell, before)
  watched.show(shell, "late\n")
  watched.enter(after)
  watched.show(shell, "{editor_done}partial\n{editor}$ ")
  expect watched.blocks() == ["serve &: ", ": late", "echo partial: partial"]
}

table Typed | key: Str | echo: Str {
  letter    | "a"      | "a"
  word      | "bc d"   | "bc d"
  backspace | "\u{7f}" | "\u{8}\u{1b}[K"
}

// Presses keys, and shows their echo with the job's lines around it. Returns those lines.
fn Watched.type_amid(edit self, keys: Str, echo: Str, interruption: Interruption?) -> List<Text> {
  @press(keys)
  timing = interruption?.timing else :later
  lines = interruption?.lines else []
  shown = lines.first_items(9)
  output = shown.map(line => "{line.text}\n").join("")
  match timing {
    :later => {
      @show(shell, echo)
      @show(shell, output)
    }
    :after_echo => @print(shell, echo + output)
    :before_echo => @print(shell, output + echo)
    :in_two_writes => {
      @print(shell, echo)
      for line in shown {
        for part in [line.text, "\n"] { @print(shell, part) }
      }
    }
  }

  shown.map(line => if line is :rewritten { "99%" } else { line.text.cut('\r').0 })
}

test "wherever a job's lines fall among the keys, they're kept apart from the command" (
  strokes: List<(Typed, Interruption?)>,
  before_enter: List<Logged>,
) {
  var watched = beside_a_job(), command = "x", logged = List<Text>()
  _ = watched.type_amid("x", "x", none)
  for (stroke, interruption) in strokes.first_items(12) {
    if stroke is :backspace and command.size == 1 { continue }
    if stroke is :backspace { _ = command.pop() } else { command.add(stroke.key) }
    logged.append(watched.type_amid(stroke.key, stroke.echo, interruption))
  }

  racing = Interruption { timing: :before_echo, lines: copy before_enter.first_items(3) }
  logged.append(watched.type_amid("\r", "\n{editor_done}", racing))
  watched.show(shell, "result\n{editor}$ ")
  between: List<Text> = if logged.is_empty() { [] } else { [": {logged.join("|")}"] }
  expect watched.blocks() == ["serve &: "] + between + ["{command.trim()}: result"]
}

test "a job's text without a line break is kept apart from the command that's being typed" {
  var watched = beside_a_job()
  watched.type_shown("echo par", "echo par")
  watched.show(shell, "late")
  watched.enter("tial")
  expect watched.blocks() == ["serve &: ", ": late", "echo partial*: "]
}

test "an interrupted line can be erased, or abandoned" {
  var watched = beside_a_job()
  watched.type_shown("rm", "rm")
  watched.show(shell, "late\n")
  (keys, echo) = each(("\u{15}", "\r{right}{right}{erase}"), ("\u{3}", "^C\n{editor}$ "))
  watched.type_shown(keys, echo)
  watched.show(shell, "later\n")
  watched.enter("ls")
  expect watched.blocks() == ["serve &: ", ": late|later", "ls*: "]
}

test "an interrupted line that was edited is named by the pieces that were shown" {
  var watched = beside_a_job()
  watched.type_shown(up, "make test")
  watched.type_shown("\u{1b}b", "\u{8}".repeat(4))
  watched.show(shell, "ok\n")
  watched.type_shown("\u{5}", "")
  watched.type_shown("s\r", "s\n")
  expect watched.blocks() == ["serve &: ", ": ok", "make tests*: "]
}

test "an interrupted line gets a block even if none of it could be made out" {
  var watched = beside_a_job()
  watched.type_shown(up, "makelate\n")
  watched.type_shown("\r", "\n")
  expect watched.blocks() == ["serve &: ", ": makelate", "…*: "]
}

test "an interrupted command can fill its row" {
  var watched = beside_a_job()
  watched.type_shown("c", "c")
  watched.show(shell, "late\n")
  rest = "y".repeat(each(77, 78, 157))
  for (keys, echo) in readline_exchanges("c" + rest, :stays, 80) {
    watched.type_shown(keys.trim_prefix("c"), echo.trim_prefix("c"))
  }

  watched.show(shell, "{editor_done}1\n{editor}$ ")
  expect watched.blocks() == ["serve &: ", ": late", "c{rest}: 1"]
}

test "a command keeps its name beside a job that never pauses" {
  var watched = beside_a_job()
  watched.print(shell, "late\n")
  for key in "ls -l".chars {
    watched.press("{key}")
    watched.print(shell, "{key}")
    watched.print(shell, "late\n")
  }

  watched.enter("")
  expect watched.blocks() == ["serve &: ", ": {List.filled(6, "late").join("|")}", "ls -l*: "]
}

test "a job can interrupt a command of several lines, wherever the cursor is" {
  var watched = beside_a_job()
  watched.type_shown(up, "echo a\n\recho b")
  (keys, move, enter) = each(("\u{5}", "\u{7}", "\n"), ("\u{1}", "{up}\r{right}{right}", "\n\r\n"))
  watched.type_shown(keys, move)
  watched.show(shell, "late\n")
  watched.type_shown("\r", "{enter}{editor_done}a\n")
  expect watched.blocks() == ["serve &: ", ": late", "echo a\necho b*: a"]
}

test "a paste keeps its name when a job has made readline draw it in the wrong place" {
  var watched = beside_a_job()
  is_first = each(false, true)
  if is_first { watched.show(shell, "late\n") }
  watched.type_shown(pasted("echo a\n  b"), "echo a\n\r  b")
  if not is_first { watched.show(shell, "late\n") }
  watched.type_shown(" c", "{up}\r{right}{right}echo a\n\r  b c")
  watched.type_shown("\r", "\n{editor_done}a\n")
  expect watched.blocks() == ["serve &: ", ": late", "echo a\n  b c*: a"]
}

test "a busy job whose lines begin with CR isn't taken for readline" {
  var watched = beside_a_job()
  watched.show(shell, "late\n")
  watched.print(shell, "\rlate\n")
  watched.press(up)
  for _ in 0..3 { watched.print(shell, "\rlate\n") }
  watched.pause(1s)
  expect watched.blocks() == ["serve &: ", ": late|late|late|late|late"]
}

// --- Previews, suggestions and completions ---

test "a preview and a suggestion that node erases are neither command nor output" {
  var watched = in_node()
  watched.press("Math.ma")
  watched.show(job, "Math.max\u{1b}[10G\n[Function: max]\u{1b}[10G{up}")
  expect watched.blocks() == ["node*: Welcome"]
  watched.press("x(1, 2)")
  watched.show(job, "{erase_preview}{erase}x(1, 2)\n2\u{1b}[17G{up}")
  watched.press("\r")
  watched.show(job, "{erase_preview}\r\n2\n{node_prompt}")
  expect watched.blocks() == ["node*: Welcome", "  Math.max(1, 2): 2"]
}

type PreviewRows = Int where 0 <= it <= 3

// A key, what the console draws besides its echo, and how much of that is yet to be read when the
// next key is typed.
data Keystroke { suggests: Bool, preview: PreviewRows, unread: Length, pauses: Bool }

test "a line is a block with its own result, whatever was shown and erased as it was typed" (
  lines: List<List<Keystroke>>,
) {
  var watched = in_node(), expected: List<Text> = ["node*: Welcome"]
  for keystrokes in lines.first_items(4) {
    var command = "", unread = "", cleanup = ""
    for at, keystroke in keystrokes.first_items(6) {
      command.add("{at}")
      back = "\u{1b}[{command.size + 3}G"
      suggestion = if keystroke.suggests { "xy{back}" } else { "" }
      preview = "\nview".repeat(keystroke.preview) + back + up.repeat(keystroke.preview)
      answer = "{unread}{cleanup}{at}{suggestion}{preview}"
      cleanup = "\u{1b}[B\u{1b}[2K".repeat(keystroke.preview) + up.repeat(keystroke.preview) + erase
      unread = if keystroke.pauses { "" } else { answer.last_bytes(2 * keystroke.unread) }
      watched.press("{at}")
      watched.print(job, answer[..answer.size - unread.size])
      if keystroke.pauses { watched.pause(1s) }
    }

    watched.press("\r")
    watched.show(job, "{unread}{cleanup}\r\n")
    if not command.is_empty() {
      watched.print(job, "={command}\n")
      expected.push("  {command}: ={command}")
    }

    watched.show(job, node_prompt)
  }

  expect watched.blocks() == expected
}

test "a suggestion that Enter accepts is part of the command" {
  var watched = in_node()
  count = each(0, 1, 9)
  watched.press("Math.ma\r")
  watched.show(job, "Math.max\n{"f\n".repeat(count)}{node_prompt}")
  expect watched.blocks() == ["node*: Welcome", "  Math.max: {List.filled(count, "f").join("|")}"]
}

test "a job can interrupt a new console's first command, even between previews" {
  var watched = in_node()
  watched.show(job, each("", "soon\n"))
  watched.type_shown("6 * 7", "6 * 7\n42\u{1b}[8G{up}")
  watched.show(job, "late\n")
  watched.type_shown("0", "{erase_preview}0\n420\u{1b}[9G{up}")
  watched.type_shown("\r", "{erase_preview}\r\n420\n{node_prompt}")
  blocks = watched.blocks()
  expect blocks[0].replace("|soon", "") == "node*: Welcome|late"
    and blocks[1..] == ["  6 * 70: 420"]
}

test "a job's line is safe from an editor that moves up onto it" {
  var watched = in_node()
  watched.type_shown("1\r", "1\r\n1\n{node_prompt}")
  watched.type_shown("6", "6\n6\u{1b}[4G{up}")
  watched.print(job, "late\n")

  // At the bottom of the screen, node can't move down to erase its preview.
  watched.type_shown("0\r", "\u{1b}[2K{up}0\r\n60\n{node_prompt}")
  expect watched.blocks() == ["node*: Welcome|late", "  1: 1", "  60: 60"]
}

test "a list of completions is output, but the half-typed line isn't" {
  var watched = beside_a_job()
  watched.type_shown("ls l", "ls l")
  watched.type_shown("\t\t", "\nlib  local\n$ ls l")
  watched.type_shown("ib\r", "ib\n")
  expect watched.blocks() == ["serve &: ", ": lib  local", "ls lib*: "]
}
