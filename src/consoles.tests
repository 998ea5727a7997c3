// Consoles with a line editor, and scripts to paste into them, for the tracker's tests.

const on = "\u{1b}[?2004h"
const off = "\u{1b}[?2004l\r"
const clear = "\u{1b}[1G\u{1b}[0J"

// What each prints before and after a prompt, and for Enter. A "~" stands for the folder.
pub table Kind | prompt: Str | more: Str  | start: Str | enter: Str {
  python       | ">>> "      | "... "     | ""         | "\n"
  node         | "> "        | "... "     | clear      | "\r\n"
  plain_bash   | "me ~$ "    | "> "       | ""         | "\n"
  bash         | "me ~$ "    | "> "       | on         | "\n{off}"
  sqlite       | "sqlite> "  | "   ...> " | on         | "\n{off}"
}

pub table Source | keys: Str          | shown: Str {
  word           | "d"                | "d"
  call           | "f(1)"             | "f(1)"
  indented       | "  a: 1,"          | "  a: 1,"
  padded         | "b  "              | "b  "
  like_prompts   | "> a > b ... "     | "> a > b ... "
  tabbed         | "\tpass"           | "    pass"
  completed      | "pri\t1)"          | "print(1)"
  long           | "{"y".repeat(90)}" | "{"y".repeat(90)}"
}

// None of these is a prompt and then a line of a script. A "@" stands for the console's prompt.
pub table Answer | text: Str   | saved: Str {
  number         | "42"        | "42"
  blank          | ""          | ""
  like_keys      | "d"         | "d"
  dots           | "..."       | "..."
  like_more      | "... wait"  | "... wait"
  like_prompt    | "@wait"     | "@wait"
  progress       | "\r1%\r99%" | "99%"
}

pub data Statement {
  lines: List<Source>,   // With none, it's a blank line.
  ends_in_blank: Bool,   // As a Python block does.
  reads_password: Bool,  // It takes the next line of the paste, and doesn't show it.
  changes_folder: Bool,
  answers: List<Answer>,
}

// A line of the script, the prompt and the echo that show it, and the output that follows.
pub data Exchange { keys: Text, echo: Text, is_new_prompt: Bool = false, output: Text = "" }

// `blocks` has each command as "command: line|line".
pub data Dialog {
  exchanges: List<Exchange>,
  last_column: Size?,  // Where the last statement ends, if it has one line.
  last_prompt: Text,
  blocks: List<Text>,
}

pub fn Kind.first_prompt(self) -> Text { @start + @prompt }

// The first echo has no prompt, since the script is pasted at that.
pub fn Kind.run(self, script: [Statement]) -> Dialog {
  var exchanges = List<Exchange>(), blocks = List<Text>(), prompt: Text = @prompt, has_moved = false
  var last_column: Size? = none
  for statement in script {
    sources = statement.lines.first_items(4)
    var lines: List<(Text, Text)> = sources.map(line => (line.keys, line.shown))
    if sources.is_empty() or statement.ends_in_blank { lines.push(("", "")) }
    for at, (keys, shown) in lines {
      asking: Text = if at == 0 { prompt } else { @more }
      before = if exchanges.is_empty() { "" } else { @start + asking }
      last_column = if at == 0 and not keys.is_empty() {
        (asking.size + shown.size) % 80
      } else {
        none
      }

      echo = "{before}{shown}{@enter}"
      exchanges.push(Exchange { keys: "{keys}\r", echo, is_new_prompt: at == 0 and has_moved })
    }

    has_moved = not sources.is_empty() and statement.changes_folder and prompt.has('~')
    if sources.is_empty() { continue }
    answers = statement.answers.first_items(3)
    edit last = exchanges[exchanges.size - 1]
    last.output = answers.map(answer => "{answer.text}\n").join("").replace("@", prompt)
    if statement.reads_password { last.keys.add("hunter2\r") }
    name = sources.map(line => "{line.shown.trim_end()}").join("\n")
    result = answers.map(answer => answer.saved).join("|").replace("@", prompt)
    blocks.push("{name.trim()}: {result}")
    if has_moved { prompt = prompt.replace("~", "~/a") }
  }

  Dialog { exchanges, last_column, last_prompt: @start + prompt, blocks }
}

// Returns a paste that stops short of the last Enter, and then the rest. Node shows a preview
// meanwhile.
pub fn Kind.hold_last_enter(self, dialog: Dialog) -> List<List<Exchange>> {
  var paste = dialog.exchanges
  last = paste.pop() else return []
  (keys, password) = last.keys.cut('\r')
  (preview, erase): (Text, Str) = if self is :node and dialog.last_column is some(column) {
    ("\r\n42\u{1b}[{column + 1}G\u{1b}[1A", "\u{1b}[1B\u{1b}[2K\u{1b}[1A")
  } else {
    ("", "")
  }

  paste.push(Exchange { ..last, keys, echo: last.echo.trim_suffix(@enter), output: preview })
  [paste, [Exchange { keys: "\r{password else ""}", echo: erase + @enter, output: last.output }]]
}
