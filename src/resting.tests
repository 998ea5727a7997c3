// Text that looks like a prompt where the output rests, but isn't one.

// --- A job's copies of the prompt ---

test "a job's copy of the prompt doesn't end its block" {
  var watched = at_first_prompt()
  watched.enter("imitate")
  watched.show(job, "$ ")
  watched.show(job, "ls\n$ ")
  expect watched.blocks() == ["imitate*: $ ls"]
  watched.show(shell, "$ ")
  expect watched.blocks() == ["imitate: $ ls|$ "]
}

test "a job's copy of the prompt ends no block when the shell has the terminal between two jobs" {
  var watched = at_first_prompt()
  watched.enter("imitate; sleep 9")
  watched.print(job, "$ ")
  watched.status.holder = shell
  watched.pause(1s)
  expect watched.blocks() == ["imitate; sleep 9*: "]
}

test "a copy of the prompt ends no block if more output follows, even once its job has gone" {
  var watched = at_first_prompt()
  watched.enter("cat log")
  watched.print(shell, "$ ")
  watched.pause(5ms)
  watched.show(shell, "ls\nlast\n$ ")
  expect watched.blocks() == ["cat log: $ ls|last"]
}

// --- What's typed for a command to read ---

test "answers to questions aren't commands, and a password isn't kept" {
  var watched = at_first_prompt("hello: ")
  watched.enter("read x; sudo y")
  watched.show(shell, "Name? ")
  watched.enter("Ann")
  watched.status.hides_lines = true
  watched.show(job, "secret> ")
  watched.press("hunter2\r")
  watched.status.hides_lines = false
  watched.show(shell, "\nhello: ")
  expect watched.blocks() == ["read x; sudo y: Name? Ann|secret> "]
  expect not watched.tracker.typed.any(line => line.contains("hunter2"))
}

test "a comment that's typed into cat isn't a prompt and a command" {
  var watched = running_with_editor("cat >notes")
  watched.status.is_raw = false
  watched.type_slowly("# to do\r")
  watched.show(shell, "{editor}$ ")
  expect watched.blocks() == ["cat >notes: # to do"]
}

test "an answer that has a prompt's mark doesn't end its block" {
  var watched = in_python()
  watched.enter("input('Price: ')")
  watched.show(job, "Price: ")
  watched.type_slowly("5$ each\r")
  watched.show(job, "'5$ each'\n>>> ")
  expect watched.blocks() == ["python3*: ", "  input('Price: '): Price: 5$ each|'5$ each'"]
}

table Word | text: Str {
  plain    | "a"
  comment  | "#"
  price    | "5$"
  redirect | ">"
  dots     | "..."
  aside    | "(b)"
}

test "whatever is typed for a command to read, it's part of that command's result" (
  is_builtin: Bool,
  is_raw: Bool,
  is_asked: Bool,
  lines: List<List<Word>>,
) {
  var watched = at_first_prompt("me$ "), expected = List<Text>()
  watched.enter("read")
  watched.status = Status { ..watched.status, holder: if is_builtin { shell } else { job }, is_raw }
  question = if is_asked { "Line: " } else { "" }
  for words in lines.first_items(3) {
    text = words.first_items(4).map(word => word.text).join(" ")
    watched.show(watched.status.holder, question)
    watched.type_slowly("{text}\r")
    expected.push(question + text)
  }

  watched.show(shell, "me$ ")
  watched.enter("ls")
  expect watched.blocks() == ["read: {expected.join("|")}", "ls*: "]
}
