// What `--dont-keep` leaves out. session.tests follows such blocks as far as the folder.

// --- Commands that are seen whole ---

test "a text can have blanks that aren't in the command's name" {
  (text, keys, shown): (Text, Text, Str) =
    each(("env ", "env ", "env "), (" ls", " ls", " ls"), ("a\tb", pasted("a\tb"), "a     b"))
  var watched = leaving_out(text)
  watched.type_shown(keys, shown)
  watched.type_shown("\r", "\n{editor_done}")
  expect not watched.keeps_last()
}

test "a text that was erased, or passed in the history, isn't in the command" {
  (keys, erasing): (Text, Text) = each(("TOKEN", "\u{17}"), ("TOKEN", "\u{15}"), (up, up))
  var watched = leaving_out("TOKEN")
  watched.type_shown(keys, "TOKEN")
  watched.type_shown(erasing, "\u{8}".repeat(5) + erase)
  watched.type_shown("ls\r", "ls\n{editor_done}")
  expect watched.blocks() == ["ls*: "] and watched.keeps_last()
}

test "a recalled command is still kept if just the start of its prompt has changed" {
  var watched = leaving_out("TOKEN", "{editor}(ins)$ ")
  watched.type_shown("\u{1b}k", "\r(cmd)$ ls")
  watched.type_shown("\r", "\n{editor_done}")
  expect watched.blocks().size == 1 and watched.keeps_last()
}

// --- Commands that aren't ---

test "a text counts on any line of a tall paste, and a tall command from the history may have any" {
  secret_line = each(0..=screen_rows + 4)  // The last choice is past the end.
  lines =
    List.filled_by(screen_rows + 4, at => if at == secret_line { "TOKEN" } else { "line {at}" })
  drawn = lines[..screen_rows + 1].join("\n\r") + "\r" + lines[screen_rows + 1..].join("\r")
  is_pasted = each(true, false)
  keys: Text = if is_pasted { pasted(lines.join("\n")) } else { up }
  var watched = leaving_out("TOKEN"), prompt = ""
  (is_ahead, is_entered_at_once) = each((false, false), (false, true), (true, false))
  if is_ahead {
    watched.enter("sleep 1")
    watched.show(job, editor_done)
    prompt = "{editor}$ "
  }

  watched.press(keys + if is_entered_at_once { "\r" } else { "" })
  watched.print(shell, prompt + drawn)
  if not is_entered_at_once {
    watched.pause(1s)
    watched.press("\r")
  }

  watched.show(shell, "\n{editor_done}a\n")
  expect watched.blocks().last() is some(last) and last.ends_with("\n…*: a")
  expect watched.keeps_last() == (is_pasted and secret_line == lines.size)
}

test "a text counts on any line of a paste that an editor only shows after Enter" {
  secret_line = each(0..=screen_rows + 2)
  lines =
    List.filled_by(screen_rows + 2, at => if at == secret_line { "TOKEN" } else { "line {at}" })
  var watched = leaving_out("TOKEN")
  watched.press(pasted(lines.join("\n")) + each("", left) + "\r")
  is_exact = watched.tracker.typed[0].is_exact
  watched.show(shell, "{lines.join("\n")}\n{editor_done}")
  expect watched.keeps_last() == (is_exact and secret_line == lines.size)
}

test "a command that a job broke into is matched by its keys, or else may have any text" {
  (keys, rest): (Text, Text) = each(("TO", "KEN"), ("TO", "P"), (up, "P"))
  var watched = leaving_out("TOKEN")
  watched.type_shown(keys, "TO")
  watched.show(shell, "late\n")
  watched.type_shown("{rest}\r", "{rest}\n{editor_done}")
  expect watched.keeps_last() == (keys + rest == "TOP")
}

test "a line that's taller than the window can be entered from its first row" {
  var watched = leaving_out("TOKEN")
  command = "TOKEN={"y".repeat(80 * (screen_rows + 2))}"
  watched.type_shown(pasted(command), command)
  watched.type_shown("\u{1}", "{up.repeat(screen_rows + 2)}\r{right}{right}")
  watched.press("\r")
  watched.print_in(each(Reads.all), shell, "\n{editor_done}a\n")
  watched.show(shell, "{editor}$ ")
  expect watched.blocks() == ["{command}: a"] and not watched.keeps_last()
}

test "no part of a recalled line is output, even if it's longer than the longest that's held" {
  var watched = leaving_out("TOKEN")
  watched.type_shown(up, "{"y".repeat(each(70_000, 140_000))}TOKEN{"y".repeat(70_000)}")
  watched.type_shown("\r", "\n{editor_done}a\n")
  [block] = watched.blocks() else panic("there's just the command's")
  expect block.starts_with("yyy") and block.ends_with("y\n…*: a") and not watched.keeps_last()
}

// How an editor shows a line that's wider than the window.
type View = wrapped | from_start | from_end | after_job

test "however a recalled command is shown, it isn't kept if it has the text" (
  view: View,
  before: Length,
  after: Length,
  is_wide: Bool,
  is_next_line: Bool,
) {
  text = if is_wide { "秘密" } else { "TOKEN" }
  command = "c{"y".repeat(before)}{text}{"y".repeat(after + 12)}"
  var watched = leaving_out(text, columns: 16), wrapped = "", column = 2
  for char in command.chars {
    padding = if column % 16 == 15 and cells.width_of(char) == 2 { " " } else { "" }
    wrapped.add("{padding}{char}")
    column += padding.size + cells.width_of(char)
  }

  if is_next_line {
    watched.type_shown(up, "ls")
    watched.press("\u{f}")
    watched.print(shell, "\n{editor_done}{editor}$ ")
  } else {
    if view is :after_job { watched.show(shell, "late") }
    watched.press(up)
  }

  letters = command.char_list().map(char => if char is 'c' | 'y' { "{char}" } else { "y" })
  watched.show(shell, match view {
    :wrapped => wrapped
    :from_start => "{letters[..13].join("")}>"
    :from_end => "\r<{letters.last_items(10).join("")}"
    :after_job => "c\r{right.repeat(3)}{"y".repeat(12)}"
  })

  if view is :after_job and is_next_line { return }
  watched.type_shown("\r", "\n{editor_done}a\n")
  expect watched.blocks().last() is some(last)
    and last.ends_with("*: a")
    and not watched.keeps_last()
}

// --- Pauses and drafts ---

test "what an unwanted command prints after a pause is still its own" {
  reader = each(Reader.all)
  var watched = after_true(reader)
  watched.run_in(reader, "TOKEN")
  watched.show(shell, "db -> ")
  watched.show(shell, "up\n")
  watched.prompt_as(reader)
  expect watched.blocks() == ["true: ", "TOKEN: db -> up"]
}

test "a paused command keeps its output despite Enter by itself, or a line after more output" {
  (more, keys) = each(("", ""), ("wait", "ls"))
  var watched = after_true(:marked)
  watched.run_in(:marked, "TOKEN")
  for text in ["db -> ", more] { watched.show(shell, text) }
  watched.type_shown("{keys}\r", "{keys}\nup\n")
  expect watched.blocks() == ["true: ", "TOKEN*: db -> {more}{keys}|up"]
}

test "if no line is entered at a first prompt, it's all output but a draft that mustn't be kept" (
  is_unwanted: Bool,
  redisplays: List<Redisplay>,
) {
  var watched = leaving_out("TOKEN")
  watched.type_shown("menu\r", "menu\n{editor_done}")
  watched.show(job, "pick> ")
  draft = if is_unwanted { "TOKEN" } else { "other" }
  watched.type_shown(draft, draft)
  _ = watched.redisplay("pick> ", draft, redisplays)
  if each(false, true) { watched.show(shell, "\n{editor}$ ") }
  watched.tracker.finish(watched.status)
  watched.pause(1s)
  saved = watched.saved.utf8_lossy()
  copies = 1 + redisplays.first_items(4).count(redisplay => redisplay is not :typing)
  expect saved.count("pick> ") == copies
    and saved.count(draft) == if is_unwanted { 0 } else { copies }
}
