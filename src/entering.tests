// A command's name and its duration.

// --- Names ---

test "the command is what the console shows, and not the keys" {
  var watched = at_first_prompt("% \u{1b}[60C12:00\r\u{1b}[2C")
  watched.press("\u{1b}[A")
  watched.show(shell, "echo a > ")
  watched.press("b\r")
  watched.print(shell, "b\n")
  expect watched.blocks() == ["echo a > b*: "]
}

test "the word that Alt-_ inserts isn't a job's output" {
  var watched = beside_a_job()
  watched.type_shown("ls ", "ls ")
  watched.type_shown("\u{1b}_", "src")
  watched.type_shown("\r", "\n{editor_done}a\n")
  expect watched.blocks() == ["serve &: ", "ls src*: a"]
}

test "whatever an editor draws for Alt and a key, or Esc and that key, is part of the command" {
  key = Char(u8(each(0x20..0x7f)))
  var watched = beside_a_job()
  watched.type_shown("ls ", "ls ")
  if each(false, true) {
    watched.type_shown("\u{1b}", "")
    watched.type_shown("{key}", "src")
  } else {
    watched.type_shown("\u{1b}{key}", "src")
  }

  watched.type_slowly(" b\r")
  expect watched.blocks() == ["serve &: ", "ls src b*: "]
}

// --- Durations ---

test "the time spent typing a command isn't part of its duration" {
  var watched = at_first_prompt(">>> ")
  watched.enter("if x: f()")
  watched.show(shell, "... ")
  watched.enter("")
  watched.show(shell, ">>> ")
  expect watched.blocks() == ["if x: f(): "]
  expect watched.tracker.outline.blocks[0].duration(watched.status.now) == 0s
}

test "a duration starts at Enter, even if the echo is read late" {
  var watched = at_first_prompt()
  watched.press("sleep 1\r")
  watched.pause(1s)
  watched.show(shell, "sleep 1\n$ ")
  expect watched.tracker.outline.blocks[0].duration(watched.status.now) == 1s
}

// --- Passwords ---

test "a secret that was pasted into a job isn't taken for the next command" {
  var watched = running_with_editor("login")
  watched.press("\u{1b}[200~top\rsecret\u{1b}[201~\t\r")
  watched.show(shell, "{editor}$ ls\n")
  expect watched.blocks() == ["login: ", "ls*: "]
}

test "a line of a paste that's read as a password is no part of the command" {
  var watched = running_with_editor("db")
  watched.show(job, "{editor}db> ")
  watched.press(pasted("login ann\nhunter2" + each("", "\n", "\nquit")) + "\r")
  watched.show(job, "login ann\nPassword: \nwelcome\ndb> ")
  expect watched.blocks() == ["db*: ", "  login ann: Password: |welcome"]
}

test "a secret that a job was given is no part of the next command, even if that's a part of it" {
  var watched = running_with_editor("login")
  watched.press(pasted("top\nsecret") + "\t\r")
  command = each("top", "to", "e")
  watched.print(shell, "{editor}$ {command}\n{editor_done}")
  expect watched.blocks() == ["login: ", "{command}*: "]
}

test "whatever a job prints meanwhile, keys that weren't shown stay out of every block" (
  strokes: List<(Bool, Interruption?)>,
  is_own_prompt: Bool,
) {
  var watched = running_with_editor("login")
  watched.show(if is_own_prompt { shell } else { job }, "$ ")
  holder = watched.status.holder
  for (is_masked, interruption) in strokes.first_items(12) {
    watched.press("Z")
    lines = interruption?.lines else []
    output = lines.first_items(3).map(line => "{line.text}\n").join("")
    watched.print(holder, if is_masked { "*{output}" } else { output })
    if interruption?.timing is some(:later) { watched.pause(1s) }
  }

  watched.press("\r")
  watched.show(holder, "\nwelcome\n")
  watched.show(shell, "{editor}$ ")
  expect not watched.blocks().any(block => block.contains("Z"))
}

test "a job that counts doesn't vouch for a hidden PIN" {
  var watched = running_with_editor("unlock")
  watched.show(job, "pin> ")
  watched.type_shown("1234", "")
  for number in 1..=4 {
    for part in ["{number}", "\n"] { watched.print(job, part) }
  }

  watched.type_shown("\r", "\n")
  watched.show(shell, "{editor}$ ")
  expect watched.blocks() == ["unlock: 1|2|3|4"]
}

test "a job whose lines begin like the keys of a hidden PIN doesn't give it away" (
  pin: [Digit; 4],
  is_own_prompt: Bool,
  is_masked: Bool,
  is_slow: Bool,
) {
  var watched = running_with_editor("unlock"), counted = List<Text>()
  suffix = each("", "0 done")
  watched.show(if is_own_prompt { shell } else { job }, "{editor}$ ")
  watched.show(watched.status.holder, "counting\n")
  for digit in pin {
    watched.press("{digit}")
    if is_masked { watched.show(watched.status.holder, "*") }
    for number in 0..10 {
      counted.push("{number}{suffix}")
      watched.print(watched.status.holder, "{number}{suffix}\n")
      if is_slow { watched.pause(1s) }
    }
  }

  watched.type_shown("\r", "\n")
  watched.show(shell, "{editor}$ ")
  commands = watched.tracker.outline.blocks.map(block => "{block.command_text()}")
  expect not commands.any(command => command.bytes.any(byte => byte.is_digit()))

  // Lines that lacked their first digit would spell it out too.
  expect watched.saved.utf8_lossy().replace("*", "").ends_with("{counted.join("\n")}\n")
}
