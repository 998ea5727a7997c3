// Text that looks like a prompt, before it's known to be one.

// --- A new console's prompt ---

test "nothing is lost of output that only looked like a new console's prompt" {
  var watched = running_with_editor("imitate")
  watched.show(job, "{editor}top\n$ ")
  watched.press(each("", "x"))
  watched.show(job, "ls\n")
  watched.show(shell, "{editor}$ ")
  expect watched.blocks() == ["imitate: top|$ ls"]
}

test "a key that answers something like a prompt stays in its job's output" {
  var watched = running_with_editor("menu")
  watched.show(job, "pick> ")
  watched.type_shown("y", "y\nchosen\n")
  watched.show(shell, "{editor}$ ")
  expect watched.blocks() == ["menu: pick> y|chosen"]
}

test "after a key has answered something like a prompt, the next answer isn't a command" {
  var watched = running_with_editor("menu")
  watched.show(job, "pick> ")
  (echo, stays_raw) = each(("y", true), ("yes", false))
  watched.press("y")
  watched.status.is_raw = stays_raw
  watched.show(job, "{echo}\nName?\n")
  watched.enter("Ann")
  expect watched.blocks() == ["menu*: pick> {echo}|Name?|Ann"]
}

test "lines that only seemed to be a command's are output, each by itself" {
  var watched = running_with_editor("menu")
  watched.show(job, "pick> ")
  watched.type_shown(up, "one\n\rtwo")
  watched.show(shell, "\n{editor}$ ")
  expect watched.blocks() == ["menu: pick> one|two"]
}

test "however a line is shown again, a first prompt has the blocks that a later one would" (
  reader: Editor,
  is_nested: Bool,
  is_recalled: Bool,
  redisplays: List<Redisplay>,
) {
  var outcomes = List<List<Text>>()
  for is_first in [true, false] {
    var watched = leaving_out("TOKEN", if is_nested { "{editor}$ " } else { "" })
    if is_nested { watched.type_shown("sh\r", "sh\n{editor_done}") }
    watched.show(if is_nested { job } else { shell }, "{reader.start}me$ ")
    if not is_first {
      watched.type_shown("\r", "\n{reader.done}{reader.start}me$ ")
    }

    watched.type_shown(if is_recalled { up } else { "TOKEN" }, "TOKEN")
    line = watched.redisplay("me$ ", "TOKEN", redisplays)
    watched.type_shown("\r", "\n{reader.done}a\n")
    expect watched.blocks().last() is some(last) and last.trim() == "{line}*: a"
    expect not watched.saved.contains("TOKEN")

    // Only at a known prompt does a key end a job's unfinished line, which is then erased.
    outcomes.push(watched.blocks().map(block => block.replace("|--More--", "")))
  }

  expect outcomes[0] == outcomes[1]
}

// --- A buried prompt ---

test "a prompt counts even if a job prints before it has rested" {
  prompt = each("{editor}$ ", "{editor}[12:00]\n$ ", ">>> ")
  var watched = at_first_prompt(prompt)
  watched.status.is_raw = true
  watched.enter("serve &")
  typed_ahead = each("", "l")
  watched.press(typed_ahead)
  watched.print(shell, "{editor_done}[1] 7\n{prompt}{typed_ahead}ready\nlistening\n")
  if each(false, true) { watched.pause(1s) }
  watched.enter("ls".trim_prefix(typed_ahead))
  expect watched.blocks() == ["serve &: [1] 7", ": ready|listening", "ls*: "]
}

test "a line that only starts like the prompt ends no block" {
  (holder, start) = each((job, editor), (job, ""), (shell, ""))
  var watched = running_with_editor("imitate")
  watched.print(holder, "{start}$ ls\n")
  watched.status.holder = each(job, shell)
  watched.pause(1s)
  watched.press("x")
  expect watched.blocks() == ["imitate*: $ ls"]
}

test "a new console's first prompt counts even if a job prints right after it" {
  var watched = running_with_editor("python3")
  watched.show(job, "Python\n>>> late\n")
  expect watched.blocks() == ["python3*: Python|>>> late"]
  watched.enter("1")
  expect watched.blocks() == ["python3*: Python|late", "  1*: "]
}

test "a console can exit between its prompt and a pause" {
  var watched = in_node()
  watched.enter("1")
  watched.print(job, "> late\n")
  watched.tracker.console_exited(job, watched.status.now)
  watched.pause(1s)
  expect watched.blocks() == ["node*: Welcome", "  1: > late"]
}

// --- Output that pauses ---

table Written | text: Str {
  word        | "up"
  arrow       | "db -> "
  step        | "(1/2) "
  price       | "5$ "
  own_prompt  | "me$ "
  more        | "> "
  line        | "ok\n"
  many_lines  | "{"line\n".repeat(screen_rows + 1)}"
}

fn sorted_letters(text: [u8]) -> List<u8> { text.filter(byte => not byte.is_space()).sorted() }

test "whatever a command prints, and wherever it pauses, none of it is lost" (
  reader: Reader,
  writes: List<(Written, Bool)>,
) {
  var watched = after_true(reader), printed = ""
  watched.run_in(reader, "work")
  for (written, pauses) in writes.first_items(8) {
    printed.add(written.text)
    watched.print(shell, written.text)
    if pauses { watched.pause(1s) }
  }

  watched.prompt_as(reader)
  watched.run_in(reader, "ls")
  watched.pause(1s)
  expect sorted_letters(watched.saved) == sorted_letters(printed)
  expect watched.blocks().last() == "ls*: "

  // With no line editor, nothing tells such text from a prompt in time.
  if reader is :cooked { return }
  expect watched.blocks() == ["true: ", "work: {printed.lines().join("|")}", "ls*: "]
}

test "text like a prompt isn't lost if its command is interrupted there, or its console exits" {
  (reader, is_question) =
    each((Reader.marked, false), (Reader.marked, true), (Reader.cooked, false))
  var watched = after_true(reader)
  watched.run_in(reader, "work")
  if is_question { watched.prompt_as(reader, "db -> ") } else { watched.show(shell, "db -> ") }
  if is_question or each(false, true) {
    watched.type_shown("\u{3}", "^C\n")
    watched.prompt_as(reader)
  }

  watched.tracker.finish(watched.status)
  watched.pause(1s)
  expect watched.saved.replace("^C", "") == "db -> \n".bytes
}

test "text like a prompt isn't lost if a background job prints it" {
  reader = each(Reader.marked, Reader.unmarked)
  var watched = after_true(reader)
  watched.show(shell, "late\nme$ ls\ndb -> ")
  watched.show(shell, "up\n")
  watched.run_in(reader, "ls")
  expect watched.blocks() == ["true: ", ": late|me$ ls|db -> up", "ls*: "]
}

test "text like a prompt isn't lost if the next prompt is on its line, and has changed" {
  var watched = after_true(:marked)
  watched.run_in(:marked, "work")
  watched.print(shell, each("db -> ", "db $ "))
  watched.prompt_as(:marked, "tmp$ ")
  expect watched.saved.starts_with("db ")
}

test "a line that's entered at paused text makes it a prompt, from when it was shown" {
  var watched = after_true(each(Reader.marked, Reader.unmarked))
  watched.run_in(:marked, "exec dash")
  watched.prompt_as(:cooked, each("me$ ", "go> "))
  watched.type_slowly("echo a > b\r")
  watched.prompt_as(:cooked)
  expect watched.blocks() == ["true: ", "exec dash: ", "echo a > b: "]
  expect watched.tracker.outline.blocks[1].duration(watched.status.now) == 0s
}
