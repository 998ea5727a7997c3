// Whose prompt it is, and which lines are part of it.

// --- Nested consoles ---

test "a console inside another has nested blocks" {
  var watched = at_first_prompt()
  watched.enter("bash")
  watched.show(job, "$ ")
  watched.enter("python3")
  watched.show(300, "Python 3\n>>> ")
  watched.enter("6 * 7")
  watched.show(300, "42\n>>> ")
  watched.press("\u{4}")
  watched.show(job, "\n$ ")
  watched.enter("imitate")
  watched.show(400, "$ ")
  expect watched.blocks() == ["bash*: ", "  python3: Python 3", "    6 * 7: 42", "  imitate*: "]

  watched.show(shell, "\nKilled\n$ ")
  expect watched.tracker.outline.running.is_empty() and watched.tracker.console_groups() == [shell]
}

test "consoles behind ssh nest by their marks" {
  var watched = at_first_prompt()
  watched.enter("ssh far")
  watched.status.is_relayed = true
  watched.show(job, "far:~$ ")
  watched.enter("cd /")
  watched.show(job, "far:/$ ")
  watched.enter("python3")
  watched.show(job, ">>> ")
  watched.enter("exit()")
  watched.show(job, "far:/$ ")
  watched.enter("ls")
  expect watched.blocks() == ["ssh far*: ", "  cd /: ", "  python3: ", "    exit(): ", "  ls*: "]
}

test "a local shell that changes its mark is still the same console" {
  var watched = at_first_prompt()
  watched.enter("PS1='go> '")
  watched.show(shell, "go> ")
  watched.enter("ls")
  expect watched.blocks() == ["PS1='go> ': ", "ls*: "]
}

test "a picker that a key opens at the prompt is no console" {
  var watched = at_first_prompt()
  watched.enter("")
  watched.show(shell, "$ ")
  watched.press("\u{12}")
  watched.show(job, "\n> ")
  watched.press("ma\r")
  watched.show(shell, "\r\u{1b}[K$ make")
  watched.enter("")
  expect watched.blocks() == ["make*: "]
}

// --- Prompts for the rest of a command ---

test "a command can go on over several lines" {
  var watched = at_first_prompt()
  watched.enter("for i in 1")
  watched.show(shell, "> ")
  watched.enter("do echo $i; done")
  watched.show(shell, "1\n$ ")
  watched.enter("node")
  watched.show(job, "> ")
  watched.enter("a = 1")
  watched.show(job, "> ")
  expect watched.blocks() == ["for i in 1\ndo echo $i; done: 1", "node*: ", "  a = 1: "]
}

test "a prompt that ends in an arrow doesn't ask for the rest of cd" {
  var watched = at_first_prompt("~-> ")
  watched.enter("cd /usr")
  watched.show(shell, "/usr-> ")
  watched.enter("ls")
  expect watched.blocks() == ["cd /usr: ", "ls*: "]
}

test "psql asks for the rest of a command inside parentheses" {
  var watched = at_first_prompt("shop=# ")
  watched.enter("create table t (")
  watched.show(shell, "shop(# ")
  watched.enter("a int);")
  expect watched.blocks() == ["create table t (\na int);*: "]
}

test "whatever the folder and the prompt's end, a command that changes folder has its own block" {
  ending = each("$ ", "# ", "> ", "-> ", " -> ", "-# ", "=> ")
  var watched = at_first_prompt("~{ending}")
  watched.enter("cd")
  watched.show(shell, "~/{each("src", "a-", "quote", "a=", "a...")}{ending}")
  watched.enter("ls")
  expect watched.blocks() == ["cd: ", "ls*: "]
}

test "each console's own ways to ask for the rest of a command keep it in one block" {
  state = each("-", "(", "'", "\"", "$", "*")
  (prompt, more): (Text, Text) = each(
    ("shop=# ", "shop{state}# "),
    ("shop=*> ", "shop{state}*> "),
    ("mysql> ", "    -> "),
    ("host% ", "for dquote> "),
    ("In [1]: ", "   ...: "),
  )

  var watched = at_first_prompt(prompt)
  watched.enter("a")
  watched.show(shell, more)
  watched.enter("b")
  watched.show(shell, prompt)
  watched.enter("c")
  expect watched.blocks() == ["a\nb: ", "c*: "]
}

test "whatever is printed while the rest of a command is asked for, it's one block" (
  reader: Editor,
  lines: List<(List<Redisplay>, Bool)>,
) {
  var watched = after_true(reader), name = "a"
  watched.type_shown("a\r", "a\n{reader.done}{reader.start}> ")
  for (redisplays, has_job) in lines.first_items(3) {
    watched.type_shown("b", "b")
    name.add("\n{watched.redisplay("> ", "b", redisplays)}")
    if has_job { watched.show(shell, "late\n") }
    watched.type_shown("\r", "\n{reader.done}")
    expect watched.tracker.undecided_block() == 1
    watched.show(shell, "{reader.start}> ")
  }

  watched.type_shown("TOKEN\r", "TOKEN\n{reader.done}")
  expect watched.tracker.outline.blocks.map(block => "{block.command_text()}")
    == ["true", "{name}\nTOKEN"]
}

// --- Prompts of several lines ---

test "the upper lines of a prompt aren't output" {
  var watched = at_first_prompt("{editor}\n[12:00]\n$ ")
  watched.enter("printf a")
  watched.show(shell, "{editor_done}a{editor}\n[12:01]\n$ ")
  expect watched.blocks() == ["printf a: a"]
}

test "lines after a line editor's start are output if no prompt follows them" {
  var watched = running_with_editor("chat")
  count = each(1..8)
  watched.print(job, editor + "hi\n".repeat(count))
  if each(false, true) { watched.pause(1s) } else { watched.show(shell, "{editor}$ ") }
  expect watched.tracker.outline_so_far(watched.status.now).blocks[0].line_count == count
}
