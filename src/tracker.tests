// The helpers that the tracker's tests share, and then the tests of it as a whole. Each part has
// its own tests beside it.
import tasks
import extra/tui
import ./readline { Action }

const shell = 100
const job = 200
const screen_rows = 6

// What a line editor prints when it starts, and once it has its command.
const editor = "\u{1b}[?2004h"
const editor_done = "\u{1b}[?2004l\r"

// The first three are both keys and moves.
const up = "\u{1b}[A"
const left = "\u{1b}[D"
const right = "\u{1b}[C"
const erase = "\u{1b}[K"
const external_edit_keys = "\u{18}\u{5}"

const node_prompt = "\u{1b}[1G\u{1b}[0J> \u{1b}[3G"
const erase_preview = "\u{1b}[1B\u{1b}[2K\u{1b}[1A"

type Width = Int where 3 <= it <= 8
type Length = Int where 0 <= it <= 20
type Digit = Int where 0 <= it <= 9

// --- Driving a tracker ---

// A tracker, and the terminal that it watches.
type Watched { tracker: Tracker, status: Status, saved: List<u8> = [] }

// Output that more follows at once.
fn Watched.print(edit self, holder: Group, text: Str) {
  @status.holder = holder
  @tracker.read_output(text.replace("\n", "\r\n"), @status)
  @saved.extend(@tracker.take_text())
}

// Output that a pause follows.
fn Watched.show(edit self, holder: Group, text: Str) {
  @print(holder, text)
  @pause(1s)
}

// How the console's answers are divided into reads.
type Reads = whole | by_line | by_byte

fn Watched.print_in(edit self, reads: Reads, holder: Group, text: Str) {
  pieces = text.bytes.chunks_by(byte => reads is :by_line and byte == '\n')
  for piece in if reads is :by_byte { text.bytes.chunks(1).list() } else { pieces.list() } {
    @print(holder, piece.utf8_lossy())
  }
}

fn Watched.pause(edit self, duration: Duration) {
  _ = tasks.sleep(duration)
  @status.now = Clock.monotonic()
  @tracker.rest(@status, false)
  @saved.extend(@tracker.take_text())
}

fn Watched.press(edit self, keys: Str) {
  @tracker.rest(@status, true)
  @tracker.read_keys(keys, @status)
}

fn Watched.enter(edit self, line: Str) {
  @press("{line}\r")
  @print(@status.holder, "{line}\n")
}

fn Watched.type_shown(edit self, keys: Str, echo: Str) {
  @press(keys)
  @show(@status.holder, echo)
}

// Types the text as a person does, and shows each key.
fn Watched.type_slowly(edit self, text: Str) {
  for key in text.chars { @type_shown("{key}", "{key}".replace("\r", "\n")) }
}

fn pasted(text: Str) -> Text { "\u{1b}[200~{text.replace("\n", "\r")}\u{1b}[201~" }

// Each block as "command: line|line", indented by its depth, and with a * while it's running.
fn Watched.blocks(self) -> List<Text> {
  var outline = @tracker.outline_so_far(@status.now)
  lines = (@saved + outline.take_text()).utf8_lossy().lines().map(line => "{line}")
  var described = List<Text>()
  for id, block in outline.blocks {
    own = outline.spans.filter(span => span.block == id)
    output = own.flat_map(span => copy lines[span.start..span.end]).join("|")
    running = if block.ended is none { "*" } else { "" }
    described.push("{"  ".repeat(block.depth)}{block.command_text()}{running}: {output}")
  }

  described
}

fn Watched.keeps_last(self) -> Bool { @tracker.outline.is_kept(@tracker.outline.blocks.size - 1) }

// --- Places to start from ---

fn at_first_prompt(
  prompt: Str = "$ ",
  columns: Columns = 80,
  rows: Rows = screen_rows,
  is_raw: Bool = false,
  take dont_keep: DontKeep = DontKeep {},
) -> Watched {
  status = Status { holder: shell, now: Clock.monotonic(), is_raw }
  var watched = Watched { tracker: Tracker.new(columns, rows, dont_keep), status }
  watched.show(shell, prompt)
  watched
}

// As with `--dont-keep` and this text.
fn leaving_out(take text: Text, prompt: Str = "\u{1b}[?2004h$ ", columns: Columns = 80) -> Watched {
  at_first_prompt(prompt, columns, is_raw: true, dont_keep: DontKeep { texts: [text] })
}

fn running_with_editor(command: Str) -> Watched {
  var watched = at_first_prompt("{editor}$ ")
  watched.status.is_raw = true
  watched.enter(command)
  watched.show(job, editor_done)
  watched
}

fn beside_a_job() -> Watched {
  var watched = running_with_editor("serve &")
  watched.show(shell, "{editor}$ ")
  watched
}

fn in_node() -> Watched {
  var watched = running_with_editor("node")
  watched.show(job, "Welcome\n{node_prompt}")
  watched
}

fn in_python() -> Watched {
  var watched = running_with_editor("python3")
  watched.show(job, ">>> ")
  watched
}

// How a console reads its commands.
table Reader | start: Str | done: Str   | is_raw: Bool {
  marked     | editor     | editor_done | true
  unmarked   | ""         | ""          | true
  cooked     | ""         | ""          | false
}

// One that has a line editor, which may or may not mark where it starts and ends.
type Editor = Reader where it is not :cooked

fn Watched.prompt_as(edit self, reader: Reader, prompt: Str = "me$ ") {
  @status.is_raw = reader.is_raw
  @show(shell, "{reader.start}{prompt}")
}

fn Watched.run_in(edit self, reader: Reader, command: Str) {
  @press("{command}\r")
  @status.is_raw = false
  @print(shell, "{command}\n{reader.done}")
}

fn after_true(reader: Reader) -> Watched {
  var watched = leaving_out("TOKEN", "")
  watched.prompt_as(reader)
  watched.run_in(reader, "true")
  watched.prompt_as(reader)
  watched
}

// --- What readline draws ---

// How the cursor gets to where it is at Enter, and whether the user waits to see that.
type Route = stays | home | home_and_end

// Readline shows a row that's exactly full by wrapping onto the next with a space.
fn readline_echo(text: Str, first_column: Int, columns: Int) -> Text {
  var echo = ""
  for at, char in text.char_list() {
    echo.push_char(char)
    if (first_column + at + 1) % columns == 0 { echo.add(" \r") }
  }

  echo
}

// The keys that enter a command after "$ ", each with what readline prints for it.
fn readline_exchanges(command: Str, route: Route, columns: Int) -> List<(Text, Text)> {
  size = 2 + command.size
  home: (Text, Text) = ("\u{1}", "\r{up.repeat(size / columns)}{right.repeat(2)}")
  end: (Text, Text) = ("\u{5}", "\r{"\n".repeat(size / columns)}{right.repeat(size % columns)}")
  last_again = "{up}{right.repeat(columns - 1)}{erase}{command.last_bytes(1)}"
  enter: (Text, Text) = ("\r", if size % columns == 0 { "{last_again}\n" } else { "\n" })
  typing: (Text, Text) = (command, readline_echo(command, 2, columns))
  match route {
    :stays => [typing, enter]
    :home => [typing, home, ("\r", "\n".repeat(size.ceil_div(columns)))]
    :home_and_end => [typing, home, end, enter]
  }
}

// What makes an editor show its line again. A long list waits for a key halfway.
type Redisplay = clear | list(Length) | long_list | typing

// Returns the line as it's left.
fn Watched.redisplay(edit self, prompt: Str, start: Str, redisplays: [Redisplay]) -> Text {
  var line: Text = start
  for redisplay in redisplays.first_items(4) {
    match redisplay {
      :clear => @type_shown("\u{c}", "\u{1b}[H\u{1b}[2J{prompt}{line}")
      :list(count) => @type_shown("\t", "\n{"file\n".repeat(count)}{prompt}{line}")
      :long_list => {
        @type_shown("\t", "\n{"file\n".repeat(screen_rows - 1)}--More--")
        @type_shown("q", "\r{erase}{prompt}{line}")
      }
      :typing => {
        @type_shown("x", "x")
        line.push('x')
      }
    }
  }

  line
}

table Printed | text: Str   | saved: Str {
  word        | "out"       | "out"
  blank       | ""          | ""
  like_keys   | "ls"        | "ls"
  progress    | "\r1%\r99%" | "99%"
}

fn text_of(output: [Printed]) -> Text { output.map(printed => "{printed.text}\n").join("") }

data Editing { actions: List<Action>, is_one_burst: Bool, reads: Reads, output: List<Printed> }

// The console is the shell itself, or one inside it. Returns the blocks that it took to get there.
fn Watched.open_readline(edit self, reader: Reader, is_nested: Bool) -> List<Text> {
  @status.is_raw = true
  if not is_nested { return [] }
  @enter("sh")
  @show(job, "{reader.done}{reader.start}$ ")
  ["sh*: "]
}

// Presses keys and prints the console's answers, in turn or else with all the keys first.
fn Watched.play(edit self, exchanges: [(Text, Text)], is_one_burst: Bool, reads: Reads) {
  if is_one_burst { @press(exchanges.map(exchange => exchange.0).join("")) }
  for (keys, answer) in exchanges {
    if not is_one_burst {
      @pause(1s)
      @press(keys)
    }

    @print_in(reads, @status.holder, answer)
  }
}

// Prints a command's result and the next prompt. Returns how `blocks` should describe that block.
fn Watched.answer(edit self, reader: Reader, reads: Reads, name: Str, output: [Printed]) -> Text {
  @print_in(reads, @status.holder, "{reader.done}{text_of(output)}{reader.start}$ ")
  @pause(1s)
  indent = if @status.holder == shell { "" } else { "  " }
  "{indent}{name}: {output.map(printed => printed.saved).join("|")}"
}

// --- What a background job prints ---

table Logged  | text: Str {
  plain       | "late"
  indented    | "  GET /"
  like_prompt | "$ make"
  rewritten   | "1%\r\u{1b}[K99%"
  padded      | "  99%\r  "
}

// When a job prints: after a key's echo has rested, just after it, just before it, or in two
// writes.
type Timing = later | after_echo | before_echo | in_two_writes

data Interruption { timing: Timing, lines: List<Logged> }

// --- A session's life ---

test "a command runs from its line to the next prompt" {
  var watched = at_first_prompt("welcome\n~$ ")
  watched.enter("make")
  watched.show(job, "one\n")
  watched.show(job, "two\n")
  watched.show(shell, "/tmp$ ")
  watched.enter("")
  watched.show(shell, "/tmp$ ")
  watched.enter("sleep 9")
  expect watched.blocks() == [": welcome", "make: one|two", "sleep 9*: "]
  block = watched.tracker.outline.blocks[1]
  expect block.ended == block.started + 2s
}

test "a user who types at once needn't wait for the prompt to settle" {
  var watched = at_first_prompt()
  watched.enter("a")
  watched.print(shell, "$ ")
  watched.enter("b")
  expect watched.blocks() == ["a: ", "b*: "]
}

test "a full-screen program leaves no lines" {
  var watched = at_first_prompt()
  watched.enter("vim")
  watched.show(job, "\u{1b}[?1049htext\n$ ")
  watched.enter(":q")
  watched.show(shell, "\u{1b}[?1049l$ ")
  expect watched.blocks() == ["vim: "] and watched.tracker.outline.blocks[0].used_full_screen
}

test "blocks go on after a full-screen program is killed" {
  var watched = at_first_prompt()
  watched.enter("vim")
  watched.show(job, "\u{1b}[?1049htext")
  watched.show(shell, "Killed\n$ ")
  watched.enter("ls")
  watched.show(shell, "a\n")
  expect watched.blocks() == ["vim: ", "ls*: a"]
}

test "the child's exit ends its blocks, and keeps its unfinished line" {
  var watched = at_first_prompt()
  watched.enter("exec printf bye")
  watched.print(shell, "bye")
  watched.tracker.finish(watched.status)
  watched.pause(1s)
  expect watched.blocks() == ["exec printf bye: bye"]
}

// --- A console's exit ---

test "what follows a console's exit belongs to the command that started it" {
  var watched = at_first_prompt()
  watched.enter("python3; make")
  watched.show(job, ">>> ")
  watched.enter("exit()")
  watched.tracker.console_exited(job, watched.status.now)
  watched.show(300, "built\n")
  expect watched.blocks() == ["python3; make*: built", "  exit(): "]
}

test "the top of a tall prompt isn't the result of the console that has just exited" {
  var watched = in_python()
  watched.enter("exit()")
  watched.print(shell, "{editor}[12:00]\n$ ")
  watched.tracker.console_exited(job, watched.status.now)
  watched.pause(1s)
  expect watched.blocks() == ["python3: ", "  exit(): "]
}

test "whenever a console's exit is noticed, the blocks have its last words and none of the prompt" {
  var watched = in_python()
  watched.enter("exit()")
  (last_words, result) = each(("", ""), ("bye\n", "bye"))
  watched.print(job, last_words)
  prompt = editor + each("", "\n", "[12:00]\n", "\n~\nmain\n") + "$ "
  cut = each(0..=20)
  watched.print(shell, prompt.first_bytes(cut))
  watched.tracker.console_exited(job, watched.status.now)
  watched.show(shell, prompt[min(cut, prompt.size)..])
  watched.enter("ls")
  expect watched.blocks() == ["python3: ", "  exit(): {result}", "ls*: "]
  expect watched.tracker.outline.line_count == last_words.count("\n")
}

// --- Rows that a job draws again ---

test "progress on several lines is saved as it was left" {
  var watched = running_with_editor("pull")
  watched.show(job, "a 0%\nb 0%\n")
  for percent in [50, 100] {
    watched.show(job, "{up}{up}{erase}a {percent}%\n{erase}b {percent}%\n")
  }

  expect watched.blocks() == ["pull*: a 100%|b 100%"]
  watched.show(shell, "done\n{editor}$ ")
  expect watched.blocks() == ["pull: a 100%|b 100%|done"]
}

table Stroke   | text: Str {
  word         | "abc"
  other_word   | "XYZW"
  line_break   | "\n"
  row_start    | "\r"
  forward      | right
  row_up       | "\u{1b}[F"
  two_up       | "\u{1b}[2A"
  reverse_feed | "\u{1b}M"
  down         | "\u{1b}[B"
  erase_right  | "\r{right}{erase}"
  erase_row    | "\u{1b}[2K\r"
  erase_below  | "\r\u{1b}[J"
  unwrapped    | "\u{1b}[?7lQRSTU\r\u{1b}[?7h"
}

fn cursor_row(pane: tui.Pane) -> Int { (pane.frame(0).cursor else panic("it's shown")).1 }

// All that a terminal has shown or still shows, without the blank rows at the end.
fn rows_of(pane: tui.Pane) -> List<Text> {
  rows = List.filled_by(pane.lines_scrolled + pane.rows, number => {
    "{pane.row(number).map(run => run.text).join("").trim_end()}"
  })

  copy rows[..(rows.find_last_where(row => not row.is_empty()) else -1) + 1]
}

test "a block has what a terminal emulator shows of its job's rows" (
  columns: Width,
  strokes: List<(Stroke, Bool)>,
) {
  var watched = at_first_prompt("$ ", columns)
  watched.enter("x")
  var drawn = tui.Pane.new(columns, screen_rows, 1000)
  _ = drawn.push("$ x\r\n")
  for (stroke, pauses) in strokes.first_items(80) {
    // The job keeps to its own rows.
    if cursor_row(drawn) < (if drawn.lines_scrolled == 0 { 3 } else { 2 })
        and stroke is :row_up | :two_up | :reverse_feed {
      continue
    }

    _ = drawn.push(stroke.text.replace("\n", "\r\n"))
    if pauses { watched.show(job, stroke.text) } else { watched.print(job, stroke.text) }
  }

  watched.tracker.finish(watched.status)
  watched.pause(1s)
  var saved = tui.Pane.new(columns, screen_rows, 1000)
  _ = saved.push(concat(["$ x\n", watched.saved]).replace("\n", "\r\n"))
  expect rows_of(saved) == rows_of(drawn)
}

type Redraw = erase_each_row | erase_upward | erase_below

test "only a job's last frame is kept, even if its lines wrap" (
  redraw: Redraw,
  frames: List<List<Length>>,
) {
  var watched = at_first_prompt("$ ", 20), height = 0, last = List<Text>()
  watched.enter("x")
  for number, frame in frames.first_items(10) {
    last = frame.first_items(2).map(length => "{number}".repeat(2 * length))
    lines = last.map(line => "{line}\n").join("")
    watched.show(job, match redraw {
      :erase_each_row => "{up.repeat(height)}{"{erase}\n".repeat(height)}{up.repeat(height)}{lines}"
      :erase_upward => "{"{up}\u{1b}[2K".repeat(height)}{lines}"
      :erase_below => "{up.repeat(height)}\u{1b}[J{lines}"
    })

    height = last.sum(line => max(line.size.ceil_div(20), 1))
    expect watched.blocks() == ["x*: {last.join("|")}"]
  }

  watched.show(shell, "$ ")
  expect watched.blocks() == ["x: {last.join("|")}"]
}

test "whatever a job draws, an ended block keeps its lines" (
  strokes: List<Stroke>,
  is_background: Bool,
) {
  var watched = at_first_prompt()
  watched.enter("first")
  watched.show(shell, "one\ntwo\n$ ")
  if not is_background { watched.enter("second") }
  for stroke in strokes {
    watched.show(if is_background { shell } else { job }, stroke.text)
  }

  watched.show(shell, "\n$ ")
  expect watched.blocks()[0] == "first: one|two"
}

test "a job that ends above its last lines leaves them in its block, and out of the next command" {
  var watched = running_with_editor("bars")
  watched.show(job, "first bar\nsecond bar\nthird bar\n{up}{up}")
  watched.show(shell, "{editor}$ ")
  watched.enter("ls")
  watched.show(job, "{editor_done}a\n")
  expect watched.blocks() == ["bars: first bar|third bar", "ls*: a"]
}

test "a frame that looks like a prompt can still be redrawn" {
  var watched = running_with_editor("pull")
  watched.show(job, "a 0%\n==> ")
  watched.show(job, "\r{up}a 100%\n====\n")
  expect watched.blocks() == ["pull*: a 100%|===="]
}

test "clearing the screen keeps the lines so far" {
  var watched = running_with_editor("top")
  clear = each("\u{1b}[H\u{1b}[2J", "\u{1b}[H\u{1b}[J", "\u{1b}[2J", "\u{1b}c")
  watched.show(job, "one\n{clear}two\n{clear}{up}three\n")
  expect watched.blocks() == ["top*: one|two|three"]
}

test "a background job can redraw its rows" {
  var watched = at_first_prompt()
  watched.enter("pull &")
  watched.show(shell, "$ ")
  watched.show(shell, "a 0%\nb 0%\n")
  watched.show(shell, "{up}{up}{erase}a 100%\n{erase}b 100%\n")
  watched.enter("ls")
  expect watched.blocks() == ["pull &: ", ": a 100%|b 100%", "ls*: "]
}

test "a running block shows its lines while the cursor is above them" {
  var watched = running_with_editor("bars")
  watched.show(job, "one\ntwo\n{up.repeat(each(1..5))}")
  expect watched.blocks() == ["bars*: one|two"]
}

test "a background job that keeps redrawing leaves no pile of notes" {
  var watched = beside_a_job()
  for _ in 0..50 { watched.show(shell, "a\n\n{up}{up}\u{1b}[J") }
  expect watched.tracker.notes.size <= screen_rows
}

// --- Any mix of output, keys and pauses ---

table Party | group: Group {
  outer     | shell
  inner     | job
  innermost | 300
}

table Fragment | text: Str {
  prompt       | "$ "
  other_prompt | ">>> "
  more         | "> "
  command      | "ls"
  line_break   | "\n"
  editor_on    | editor
  editor_off   | editor_done
  full_screen  | "\u{1b}[?1049h"
  main_screen  | "\u{1b}[?1049l"
  home         | "\u{1b}[H"
  accent       | "é"
  full_row     | "{"y".repeat(78)} \r"
  row_up       | up
  row_down     | "\u{1b}[B"
  erase_right  | erase
  erase_below  | "\u{1b}[J"
  blanked      | "50%\r   "
}

table Keys           | text: Str {
  enter              | "\r"
  command            | "ls"
  up                 | "\u{1b}[A"
  interrupt          | "\u{3}"
  accent             | "éè\u{7f}"
  paste              | "\u{1b}[200~ls\rls\u{1b}[201~"
  to_external_editor | external_edit_keys
  secret             | "Z"
  login              | "\u{1b}[200~ls\rZ\u{1b}[201~\r"
}

type Step =
  | print(Party, List<Fragment>)
  | prompt_and_command(Party, Fragment)
  | press(Keys)
  | pause
  | exit(Party)
  | resize(Width)
  | set_modes(is_raw: Bool, is_relayed: Bool)

fn Watched.take_step(edit self, step: Step) {
  match step {
    :print(party, fragments) => @print(party.group, fragments.map(part => part.text).join(""))
    :prompt_and_command(party, shown) => {
      @show(party.group, "\n{shown.text}")
      @enter("ls")
    }
    :press(keys) => @press(keys.text)
    :pause => @pause(1s)
    :resize(size) => @tracker.resize(size, size - 2)
    :exit(party) => @tracker.console_exited(party.group, @status.now)
    :set_modes(is_raw, is_relayed) => @status = Status { ..@status, is_raw, is_relayed }
  }
}

test "whatever happens, the saved lines are those that the blocks own" (steps: List<Step>) {
  var watched = at_first_prompt()
  for step in steps { watched.take_step(step) }
  watched.pause(1s)
  owned = watched.tracker.outline.spans.sum(span => span.end - span.start)
  expect watched.saved.count(byte => byte == '\n') == owned and not watched.saved.has('\r')
}

test "whatever happens, no block has a key that wasn't shown" (steps: List<Step>) {
  var watched = beside_a_job()
  for step in steps { watched.take_step(step) }
  watched.tracker.finish(watched.status)
  watched.pause(1s)
  expect not watched.saved.has('Z')
  for block in watched.tracker.outline.blocks {
    expect not "{block.command?.prompt else ""}{block.command_text()}".has('Z')
  }
}

test "whatever other jobs do, the outer block runs until the shell is back" (steps: List<Step>) {
  var watched = running_with_editor("anything")
  for step in steps {
    if step is :print(:outer, _) | :prompt_and_command(:outer, _) | :exit(:outer) { continue }
    watched.take_step(step)
    expect watched.tracker.outline.blocks[0].ended is none
  }

  watched.show(shell, "\n{editor}$ ")
  expect watched.tracker.outline.running.is_empty()
}
