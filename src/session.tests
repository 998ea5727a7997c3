import io
import system { FakeDisk, FakeStdout }
import tasks
import ./keep_folder

with Fs, Disk, FileInfo, FileControl = FakeDisk.new(), Stdout = FakeStdout.new()

const open = "\u{1d}"

fn status(holder: Int = 1) -> Status { Status { holder, now: Clock.monotonic() } }

fn started() -> Session {
  limits = Limits { spill_bytes: 16, full_bytes: 64 }
  settings = Settings { hotkey: "]", spill_folder: "/tmp", save_folder: ".", limits }
  Session.new(settings, WindowSize { columns: 80, rows: 8 }, :plain)
}

fn Session.press(edit self, keys: [u8]) {
  var at = 0
  while at < keys.size { at += @read_keys(keys[at..], status()) }
  @release_keys(Clock.monotonic(), status())
  @refresh(false, Clock.monotonic())
}

fn written() -> List<u8> {
  Stdout.write_unbuffered.calls.flat_map(call => copy call.args.data)
}

fn terminal_after(output: [u8]) -> tui.Pane {
  var pane = tui.Pane.new(80, 8, 100)
  _ = pane.push(output)
  pane
}

fn shown() -> Text { terminal_after(written()).frame(0).text() }

test "only the keys outside the browser reach the child, however they're split" {
  var session = started()
  keys = "a{open}jk\r\u{3}\u{1b}[A\u{1b}[200~q{open}rm\r\u{1b}[201~qb{open}z{open}c"
  for piece in keys.bytes.chunks(each(1, 2, 7, 100)) { session.press(piece) }
  expect session.to_child == "abc".bytes and not session.is_browsing()
}

test "a hotkey inside a paste is only data" {
  var session = started()
  paste = "\u{1b}[200~a{open}b\u{1b}[201~"
  session.press(paste)
  expect session.to_child == paste.bytes and not session.is_browsing()
}

test "a slow arrow key doesn't close the browser" {
  var session = started()
  session.press("{open}\u{1b}")
  _ = tasks.sleep(1s)
  session.press("")
  session.press("[A")
  expect session.to_child.is_empty() and session.is_browsing()
}

test "output that comes while browsing follows the browser, whole and in order" (
  pieces: List<List<u8>>,
  free_bytes: u8,
) {
  var session = started()
  Fs.free_bytes = free_bytes
  session.press(open)
  for piece in pieces {
    session.read_output(piece, status())
    session.press("z")
  }

  expect shown().contains("q quit")
  session.press("q")
  expect written().ends_with(concat(["\u{1b}[?7h", concat(pieces.map(piece => piece[..]))]))
}

test "the screen ends up as it would have, wherever browsing interrupts the output" {
  output =
    "$ \u{1b}[?2004h\u{1b}[31mré日\u{1b}]0;title\u{7}d\r\n\u{1b}[?1049h\u{1b}[?25l\u{1b}[3;4H"
      + "\u{1b}[1mvim\u{1b}[?7l\u{1b}[5;1Hmore"
      + each("", "\u{1b}[?1049lback")
  cut = each(0..100)
  if cut > output.size { return }
  var session = started()
  for piece in output.bytes[..cut].chunks(5) { session.read_output(piece, status()) }
  session.press(open)
  session.read_output(output.bytes[cut..], status())
  session.press("q")
  actual = terminal_after(written())
  expected = terminal_after(output)
  expect actual.frame(0).runs() == expected.frame(0).runs()
  expect actual.frame(0).cursor == expected.frame(0).cursor
  expect actual.encode_event(:paste("a"), 0, 0) == expected.encode_event(:paste("a"), 0, 0)
}

test "with a full disk, the child waits for the browser, and unsaved lines are counted" {
  var session = started()
  Fs.free_bytes = 0
  session.press(open)
  for _ in 0..3 { session.read_output("0123456789\r\n".repeat(10), status()) }
  session.press("j")
  expect not session.wants_output()
  expect shown().contains("the console waits") and shown().contains("10 not saved")

  Fs.free_bytes = 1_000_000
  session.press("j")
  expect session.wants_output()
}

test "output that only looks like half a character isn't kept waiting" {
  var session = started()
  session.read_output(['a', 0xe2], status())
  for _ in 0..2 {
    _ = tasks.sleep(session.patience(Clock.monotonic()))
    session.rest(status(), false)
    session.refresh(false, Clock.monotonic())
  }

  expect written() == ['a', 0xe2]
}

table Phrase  | text: Str {
  prompt      | "\u{1b}[?2004h$ "
  other       | ">>> "
  wide        | "日\t\u{301}e"
  line_break  | "\r\n"
  enter       | "\r"
  edits       | "\u{8}\u{1b}[A\u{1b}[2@\u{1b}[1K\u{1b}[P"
  erase_rows  | "\u{1b}[2A\u{1b}[J"
  move_rows   | "\u{1b}7\u{1b}[3B\u{1b}[L\u{1b}8\u{1b}[M"
  full_screen | "\u{1b}[?1049h"
  main_screen | "\u{1b}[?1049l"
  hotkey      | open
  search      | "/e\r"
  compare     | "mkd"
  unfold      | "zG"
  save        | "s\r"
}

type Small = Int where 1 <= it <= 12

type Step =
  | print(List<Phrase>, holder: Bool)
  | print_junk(List<u8>)
  | press(List<Phrase>)
  | press_junk(List<u8>)
  | resize(columns: Small, rows: Small)
  | pause

test "no mix of output, keys and sizes ends the session or leaks a key" (steps: List<Step>) {
  var session = started()
  for step in steps {
    keys_before = session.to_child.size
    was_browsing = session.is_browsing()
    match step {
      :print(phrases, is_job) => {
        output = phrases.map(phrase => phrase.text).join("")
        session.read_output(output, status(if is_job { 2 } else { 1 }))
      }
      :print_junk(bytes) => session.read_output(bytes, status())
      :press(phrases) => session.press(phrases.map(phrase => phrase.text).join(""))
      :press_junk(bytes) => _ = session.read_keys(bytes, status())
      :resize(columns, rows) => session.resize(WindowSize { columns, rows })
      :pause => {
        _ = tasks.sleep(1s)
        session.rest(status(), false)
        session.press("")
      }
    }

    if was_browsing and step is not :press(_) { expect session.to_child.size == keys_before }
  }

  session.save_lines()
  expect session.transcript.line_count == session.tracker.outline.line_count
}

test "the browser copes when the lines that it's on are erased" {
  var session = started()
  session.read_output("a\r\nb\r\n", status())
  session.press(open + "zG" + each("", "m", "s"))
  expect shown().contains("▶ b")
  session.read_output("\u{1b}[2A\u{1b}[J", status())
  session.press("\rd")
  expect shown().starts_with("No blocks yet")
}

// Shows the output, and lets it come to rest.
fn Session.print(edit self, output: Str) {
  @read_output(output.replace("\n", "\r\n"), status())
  _ = tasks.sleep(1s)
  @rest(status(), false)
}

test "a job's carriage return among the keys doesn't shift the later blocks' lines" {
  var session = started()
  session.print("$ ")
  for (keys, output) in [("\r", "\n$ "), ("ls", "ls"), ("", "50%\r   \n"), ("\r", "\na\nb\n$ ")] {
    session.press(keys)
    session.print(output)
  }

  session.press("{open}s\r")
  expect io.read_text("block-2.txt") == "a\nb\n"
}

test "held output that can't be read back is reported, and the rest is still shown" {
  var session = started()
  session.press(open)
  session.read_output("\u{1b}[?1049h" + "a".repeat(64 << 10) + "the rest", status())
  Disk.read_at.answer_next(:failed(:denied))
  session.press("q")
  expect written().contains("blocks: some output couldn't be read back")
  expect written().ends_with("aaaaaaaathe rest") and not session.is_browsing()
}

test "a hotkey that's reported in two reads opens the browser" {
  var session = started()
  session.print("\u{1b}[>1u")
  session.press("\u{1b}[93;")
  _ = tasks.sleep(10ms)
  session.press("5u")
  expect session.to_child.is_empty() and session.is_browsing()
}

table Request   | text: Str                              | asks: Bool {
  nothing       | ""                                     | false
  kitty         | "\u{1b}[>1u"                           | true
  kitty_set     | "\u{1b}[=9;1u"                         | true
  kitty_popped  | "\u{1b}[>1u\u{1b}[<u"                  | false
  kitty_nested  | "\u{1b}[>1u\u{1b}[>0u\u{1b}[<1u"       | true
  kitty_cleared | "\u{1b}[>1u\u{1b}[=1;3u"               | false
  kitty_query   | "\u{1b}[?u"                            | false
  full_screen   | "\u{1b}[?1049h\u{1b}[>1u"              | true
  left_behind   | "\u{1b}[?1049h\u{1b}[>1u\u{1b}[?1049l" | false
  xterm         | "\u{1b}[>4;2m"                         | true
  xterm_ended   | "\u{1b}[>4;2m\u{1b}[>4m"               | false
  reset         | "\u{1b}[>1u\u{1b}[>4;2m\u{1b}c"        | false
}

table OtherKey | text: Str {
  letter       | "u"
  escape       | "\u{1b}"
  arrow        | "\u{1b}[A"
  alt_bracket  | "\u{1b}[93;3u"
  control_a    | "\u{1b}[27;5;97~"
  cut_off      | "\u{1b}[93;"
}

type Gap = Int where 0 <= it <= 60

// Lets time pass, and wakes the session when it asks, as the relay does.
fn Session.wait(edit self, duration: Duration) {
  end = Clock.monotonic() + duration
  while Clock.monotonic() + @patience(Clock.monotonic()) <= end {
    _ = tasks.sleep(@patience(Clock.monotonic()))
    @rest(status(), false)
    @press("")
  }

  _ = tasks.sleep(end - Clock.monotonic())
}

// Divides the keys into reads, each with the milliseconds that follow it.
fn in_reads(keys: Str, cuts: [(Small, Gap)]) -> List<(Text, Gap)> {
  var reads = List<(Text, Gap)>(), rest = keys
  for (size, gap) in cuts {
    if size >= rest.size { break }
    reads.push((rest[..size], gap))
    rest = rest[size..]
  }

  reads + [(rest, 0)]
}

test "however a reported hotkey is split, it opens the browser and the console gets none of it" (
  request: Request,
  others: List<OtherKey>,
  cuts: List<(Small, Gap)>,
  is_xterms: Bool,
) {
  if not request.asks { return }
  var session = started()
  session.print(request.text)
  before = others.map(key => key.text).join("")
  keys = before + if is_xterms { "\u{1b}[27;5;93~" } else { "\u{1b}[93;5u" }
  var given = 0, left = 49
  for (part, gap) in in_reads(keys, cuts) {
    session.press(part)
    given += part.size
    pause = if given > before.size { min(gap, left) } else { gap }
    if given > before.size { left -= pause }
    session.wait(Duration.from_ms(pause))
  }

  expect session.is_browsing() and session.to_child == before.bytes
}

test "other keys all arrive in order, and only wait if they're reported, for 50 ms at most" (
  request: Request,
  others: List<OtherKey>,
  cuts: List<(Small, Gap)>,
) {
  var session = started(), arrivals = List<MonotonicTime>()
  session.print(request.text)
  keys = others.map(key => key.text).join("")
  for (part, gap) in in_reads(keys, cuts) {
    arrivals.grow_by(part.size, Clock.monotonic())
    session.press(part)
    session.wait(Duration.from_ms(gap))
    limit = if request.asks { 50ms } else { 0ms }
    expect session.to_child.size >= arrivals.count(time => time + limit <= Clock.monotonic())
  }

  session.wait(50ms)
  expect session.to_child == keys.bytes and not session.is_browsing()
}

test "a key stops waiting when the program stops asking for reports" {
  var session = started()
  session.print("\u{1b}[>1u")
  session.press("\u{1b}")
  expect session.to_child.is_empty()
  session.read_output("\u{1b}[<u", status())
  session.press("")
  expect session.to_child == [0x1b]
}

test "a hotkey in parts closes the browser too, and is still only data in a paste" {
  var session = started()
  session.print("\u{1b}[>1u")
  paste = "\u{1b}[200~\u{1b}[93;5u\u{1b}[201~"
  for byte in "{open}\u{1b}[93;5u{paste}".bytes {
    session.press([byte])
    session.wait(5ms)
  }

  expect session.to_child == paste.bytes and not session.is_browsing()
}

test "a search that's typed before there's any block stays in the browser" {
  var session = started()
  session.print("$ ")
  session.press("{open}/sqlite\r")
  expect session.to_child.is_empty() and session.is_browsing()
}

table Asking | key: Str {
  down       | "/"
  up         | "?"
  save       | "s"
}

table Meanwhile | output: Str {
  nothing       | ""
  line          | "a\r\n"
  erasure       | "\u{1b}[9A\u{1b}[J"
}

test "whatever is printed meanwhile, the answer to a question is never taken for other keys" (
  before: List<Meanwhile>,
  asking: Asking,
  answer: List<(Meanwhile, Bool)>,
) {
  var session = started()
  for event in before { session.read_output(event.output, status()) }
  session.press(open + asking.key)
  for (event, is_closing_key) in answer {
    session.read_output(event.output, status())
    session.press(if is_closing_key { "q" } else { "x" })
  }

  session.press("\r")
  expect session.to_child.is_empty() and session.is_browsing()
}

test "browsing leaves the screen as it was after a full-screen program is killed" {
  var session = started()
  session.print("$ ")
  session.press("vim\r")
  session.print("vim\n")
  session.read_output("\u{1b}[?1049h", status(2))
  for output in ["Killed\n$ ", "ls"] { session.print(output) }
  session.press(open)
  session.press("q")
  expect shown().trim() == "Killed\n$ ls"
}

table Drawn   | text: Str {
  line        | "a line\r\n"
  prompt      | "\r\n$ "
  color       | "\u{1b}[31m"
  jump        | "\u{1b}[3;4H"
  full_screen | "\u{1b}[?1049h\u{1b}[H"
  main_screen | "\u{1b}[?1049l"
}

type Turn = shell(Drawn) | job(Drawn) | toggle_browser

test "whichever job draws, and on either screen, browsing leaves no trace" (turns: List<Turn>) {
  var session = started(), output = "$ x\r\n"
  session.print("$ ")
  session.press("x\r")
  session.print("x\n")
  for turn in turns.first_items(20) {
    (:shell(drawn) | :job(drawn)) = turn else {
      session.press(open)
      continue
    }

    holder = if turn is :shell(_) { 1 } else { 2 }
    output.add(drawn.text)
    session.read_output(drawn.text, status(holder))
    _ = tasks.sleep(1s)
    session.rest(status(holder), false)
  }

  session.close_browser()
  (actual, expected) = (terminal_after(written()).frame(0), terminal_after(output).frame(0))
  expect actual.runs() == expected.runs() and actual.cursor == expected.cursor
}

test "a reported hotkey opens and closes the browser with Num Lock on" {
  var session = started()
  session.print("\u{1b}[>1u")
  session.press("\u{1b}[93;133u")
  expect session.is_browsing()
  session.press("\u{1b}[93;133u")
  expect session.to_child.is_empty() and not session.is_browsing()
}

test "whatever the library's parser reads as a press of the hotkey is one, and nothing else is" {
  keys = "\u{1b}[93;{each(1..=256)}{each("", ":1", ":3")}u"
  var parser = InputParser.new(100), session = started()
  parser.push(keys)
  is_press = parser.next() is some(:key(:char(']'), :ctrl))
  session.print("\u{1b}[>1u")
  for piece in keys.bytes.chunks(each(1, 20)) { session.press(piece) }
  expect session.is_browsing() == is_press
  expect session.to_child == (if is_press { "" } else { keys }).bytes
}

test "a job that redraws from a saved position isn't disturbed by browsing" {
  (save, restore) = each(("\u{1b}7", "\u{1b}8"), ("\u{1b}[s", "\u{1b}[u"))
  var session = started()
  session.print("{each("", "\u{1b}[?1049h\u{1b}[H")}step: {save}{restore}20%")
  session.press(open)
  session.press("q")
  session.print("{restore}40%")
  expect shown().trim() == "step: 40%"
}

// Terminals differ on where a feed or a change of screen leaves a cursor that's past a row's end.
// So those come after a move to the right, which ends that.
table Stroke   | text: Str {
  word         | "abc"
  wide         | "日e\u{301}"
  to_the_edge  | "\u{1b}[78Gyyz"
  wide_at_edge | "\u{1b}[79G日"
  repeated     | "\rx\u{1b}[3b"
  unwrapped    | "\u{1b}[?7l\u{1b}[79Gyyz\r\u{1b}[?7h"
  line_break   | "\r\n"
  line_feed    | "\u{1b}[C\n"
  next_line    | "\u{1b}E"
  reverse_feed | "\u{1b}[C\u{1b}M"
  back         | "\u{8}"
  tab          | "\t"
  up           | "\u{1b}[2A"
  down         | "\u{1b}[B"
  right        | "\u{1b}[30C"
  left         | "\u{1b}[2D"
  row_above    | "\u{1b}[F"
  jump         | "\u{1b}[3;4H"
  last_row     | "\u{1b}[99d"
  margins      | "\u{1b}[2;6r"
  no_margins   | "\u{1b}[r"
  insert_row   | "\r\u{1b}[L"
  erase        | "\r\u{1b}[K"
  red          | "\u{1b}[31m"
  bold         | "\u{1b}[1m"
  plain        | "\u{1b}[m"
  key_reports  | "\u{1b}[>4;2m"
  line_drawing | "\u{1b}(0"
  letters      | "\u{1b}(B"
  shift_out    | "\u{1b})0\u{e}"
  shift_in     | "\u{f}"
}

type Act = draw(Stroke) | save(is_ansi: Bool) | restore(is_ansi: Bool) | switch_screen | toggle

// Returns what the job printed. It only goes back to a position that it has saved on that screen.
fn Session.play(edit self, acts: [Act]) -> Text {
  var output = "", is_on_alternate_screen = false, has_saved = false
  for act in acts {
    text: Text = match act {
      :draw(stroke) => stroke.text
      // README.md has the limit for a position past a row's end.
      :save(is_ansi) => "\u{1b}[C{if is_ansi { "\u{1b}[s" } else { "\u{1b}7" }}"
      :restore(_) if not has_saved => ""
      :restore(is_ansi) => if is_ansi { "\u{1b}[u" } else { "\u{1b}8" }
      :switch_screen => "\u{1b}[C\u{1b}[?1049{if is_on_alternate_screen { "l" } else { "h" }}"
      :toggle => ""
    }

    if act is :switch_screen { is_on_alternate_screen = not is_on_alternate_screen }
    if act is :switch_screen | :save(_) { has_saved = act is :save(_) }
    if act is :toggle { @press(open) } else { @read_output(text, status()) }
    output.add(text)
  }

  @close_browser()
  output
}

fn expect_same_screen(actual: [u8], expected: [u8]) {
  (one, other) = (terminal_after(actual).frame(0), terminal_after(expected).frame(0))
  expect one.runs() == other.runs() and one.cursor == other.cursor
}

test "wherever a job saves the cursor and moves on, browsing leaves both as they were" (
  before: List<Act>,
  between: List<Stroke>,
  after: List<Act>,
) {
  var session = started()
  acts = before.first_items(12)
    + [Act.save(false)]
    + between.first_items(8).map(stroke => Act.draw(stroke))
    + [Act.toggle, Act.toggle, Act.draw(:word), Act.restore(false), Act.draw(:word)]
    + after.first_items(12)
  output = session.play(acts)
  expect_same_screen(written(), output)
}

type StartRow = Int where 0 <= it < 8

test "wherever on the screen the session began, keeping a saved position doesn't move the cursor" (
  row: StartRow,
  acts: List<Act>,
) {
  var session = started()
  kept = acts.first_items(30)
    .filter(act => { act is not :restore(_) | :switch_screen | :draw(:margins) })

  output = session.play([Act.save(false)] + kept + [Act.toggle]) + "end"
  session.read_output("end", status())
  expect_same_screen(concat(["\n".repeat(row), written()]), "\n".repeat(row) + output)
}

test "a long clipboard write is sent again whole, if browsing interrupts it" {
  var session = started()
  start = "\u{1b}]52;c;" + "A".repeat(6000)
  session.print(start)
  session.press(open)
  session.print("BBBB\u{7}")
  session.press("q")
  expect written().ends_with("{start}BBBB\u{7}")
}

table Carried | start: Str                       | end: Str {
  clipboard   | "\u{1b}]52;c;"                   | "\u{7}"
  title       | "\u{1b}]2;é"                     | "\u{1b}\\"
  sixel       | "\u{1b}Pq"                       | "\u{1b}\\"
  kitty       | "\u{1b}_Gf=100;"                 | "\u{1b}\\"
  for_tmux    | "\u{1b}Ptmux;\u{1b}\u{1b}]52;c;" | "\u{7}\u{1b}\\"
}

// What a terminal does with a string at CAN, or at an ESC that isn't its end.
type Habit = drops_it | acts_on_it | reads_on

// The strings that a terminal acts on. It refuses one that has a "!", as no base64 does, and an
// empty wrapper does nothing.
fn strings_in(output: [u8], habit: Habit) -> List<List<u8>> {
  var strings = List<List<u8>>(), start: Size? = none
  for at, byte in output {
    follows_escape = output.get(at - 1) == 0x1b
    if start is some(from) {
      is_wrapped = output[from..].starts_with("Ptmux;")
      is_broken = (byte == 0x18 or follows_escape) and habit is not :reads_on and not is_wrapped
      is_end = (follows_escape and byte == '\\') or (byte == 0x07 and output[from] == ']')
      if not is_end and not is_broken { continue }
      text = output[from..if follows_escape { at - 1 } else { at }]
      is_void = text.has('!') or text == "Ptmux;".bytes
      if (is_end or habit is :acts_on_it) and not is_void { strings.push(text) }
    }

    start = if follows_escape and byte is ']' | 'P' | '_' { at } else { none }
  }

  strings
}

test "wherever browsing interrupts a string, and however often, a terminal acts on it just once" {
  carried = each(Carried.all)
  output = "a{carried.start}{"A".repeat(each(4, 5000))}{carried.end}b"
  distance = each(0..16)
  cut = each(min(distance, output.size), max(output.size - distance, 0))
  var session = started()
  session.read_output(each("", "\u{1b}[?1049h"), status())
  session.read_output(output.bytes[..cut], status())
  session.press(open.repeat(each(1, 2, 3)))
  expect not session.is_browsing() or shown().contains("q quit")
  session.read_output(output.bytes[cut..], status())
  session.close_browser()
  for habit in Habit.all {
    expect strings_in(written(), habit) == strings_in(output, habit)
  }

  expect shown() == terminal_after(output).frame(0).text()
}

test "a job that counts rows from its margin finds its screen as it left it" (acts: List<Act>) {
  var session = started()
  start = "{each("", "\u{1b}[?1049h")}top\u{1b}[2;6r\u{1b}[?6h"
  session.read_output(start, status())
  kept = acts.first_items(20).filter(act => act is not :switch_screen | :draw(:no_margins))
  output = session.play(kept + [Act.toggle, Act.draw(:word), Act.restore(false), Act.draw(:word)])
  expect_same_screen(written(), start + output)
}

fn keeping(take texts: List<Text> = []) -> Session {
  dont_keep = DontKeep { texts }
  settings = Settings { hotkey: "]", spill_folder: "/tmp", save_folder: ".", dont_keep }
  Session.new(
    settings,
    WindowSize { columns: 80, rows: 8 },
    :plain,
    keep_folder.begin("k", 1 << 30),
  )
}

fn Session.run(edit self, command: Str, output: Str) {
  @press(command)
  @print(command)
  @press("\r")
  @print("\n{output}")
}

// Each command of the first session in the folder, and whether it has ended.
fn kept_commands() -> List<(Text, Bool)> {
  begun = keep_folder.begin("k", 1 << 30)
  begun.earlier[0].outline.blocks.map(block => ("{block.command_text()}", block.ended is not none))
}

test "a block is kept as soon as it has ended" {
  var session = keeping()
  session.print("$ ")
  session.run("ls", "a\n$ ")
  expect kept_commands() == [("ls", true)]
  session.run("exit", "")
  session.finish(status())
  expect kept_commands() == [("ls", true), ("exit", true)]
}

test "after a hangup, a running block is kept as unfinished, with all its lines" {
  var session = keeping()
  session.print("$ ")
  session.run("make", "")
  session.read_output("a\r\nb", status(2))
  session.hang_up(status(2))
  begun = keep_folder.begin("k", 1 << 30)
  lines = begun.earlier[0].lines
  expect kept_commands() == [("make", false)] and lines.read(lines.page_of(0)) == "a\nb\n".bytes
}

test "if the disk refuses a write, the session goes on and the top bar says so" {
  var session = keeping()
  session.print("$ ")
  session.run("ls", "a\n$ ")
  Fs.free_bytes = 0
  session.run("pwd", "/\n$ ")
  Fs.free_bytes = 1_000_000
  session.run("id", "me\n$ ")
  session.press(open)
  expect shown().starts_with("Keeping has stopped") and shown().contains("#3 id")
  expect kept_commands() == [("ls", true)]
}

fn is_in_folder(text: Str) -> Bool {
  Fs.files.any((name, file) => name.starts_with("k/") and file.contains(text))
}

test "a block that isn't kept can still be saved in its own session" {
  var session = keeping(["cat s"])
  session.print("$ ")
  session.run("cat s", "sesame\n$ ")
  session.press("{open}s\r")
  session.finish(status())
  expect io.read_text("block-1.txt") == "sesame\n"
  expect not is_in_folder("sesame") and not is_in_folder("cat s")
}

test "a block's lines wait while its console asks for the rest of its command" {
  is_secret = each(false, true)
  var session = keeping(["TOKEN"])
  session.print("$ ")
  session.run("for i in 1 2; do", "> ")
  session.print("\n" + "from a job\n".repeat(10_000))
  expect not is_in_folder("from a job")
  session.run(if is_secret { "echo TOKEN; done" } else { "echo; done" }, "")
  session.hang_up(status())
  expect is_in_folder("from a job") != is_secret and is_in_folder("for i in") != is_secret
}

// Opens another console, and runs one command there.
fn Session.run_nested(edit self, command: Str, output: Str) {
  @run("sh", "")
  steps: List<(Text, Text)> = [("", "% "), ("{command}\r", "{command}\r\n{output}% ")]
  for (keys, shown) in steps {
    _ = @read_keys(keys, status(2))
    @read_output(shown, status(2))
    _ = tasks.sleep(1s)
    @rest(status(2), false)
  }
}

test "a command can go on after blocks inside it have ended, so they wait too" {
  is_secret = each(false, true)
  var session = keeping(["TOKEN"])
  session.print("$ ")
  session.run_nested("umask 077", "")
  session.read_output("\r\u{1b}[K", status(2))
  session.console_exited(2, Clock.monotonic())
  session.print("> ")
  expect not is_in_folder("umask")
  session.run(if is_secret { "TOKEN" } else { "other" }, "$ ")
  expect kept_commands() == if is_secret { [] } else { [("sh\nother", true), ("umask 077", true)] }
}

test "they're kept as they end once there's a line, or if no text is unwanted" {
  (texts, output): (List<Text>, Str) = each((["TOKEN"], "077\r\n"), ([], ""))
  var session = keeping(texts)
  session.print("$ ")
  session.run_nested("umask", output)
  expect kept_commands() == [("sh", false), ("umask", true)]
}

test "a command from an editor is matched by its block's lines, which wait until it ends" {
  is_secret = each(false, true)
  var session = keeping(["TOKEN"])
  session.print("\u{1b}[?2004h$ ")
  session.press("\u{18}\u{5}")
  session.print("\n\u{1b}[?2004l\rcat log\n" + "a line of it\n".repeat(10_000))
  expect not is_in_folder("cat log")
  session.print("{if is_secret { "export TOKEN" } else { "true" }}\n\u{1b}[?2004h$ ")
  expect is_in_folder("cat log") != is_secret
  expect kept_commands() == if is_secret { [] } else { [("(from the editor)", true)] }
}

test "a recalled command that joins the block before it takes that out of the folder" {
  (shown, is_secret) = each(
    ("\u{1b}[?2004h$ cat TOKEN", true),
    ("abc\u{1b}[?2004h$ cat TOKEN 1\r\u{1b}[10C2", true),
    ("\u{1b}[?2004h$ cat other", false),
  )
  count = each(1, 20_000)
  var session = keeping(["TOKEN"])
  session.print("\u{1b}[?2004h$ ")
  session.run("make", "\u{1b}[?2004l\r")
  session.read_output("built\r\n".repeat(count), status(2))
  _ = session.read_keys("\u{1b}[A\r", status(2))

  // The shell has started the next job by the time that its prompt is read.
  session.read_output("{shown}\r\n\u{1b}[?2004l\rsesame\r\n", status(3))
  session.print("\u{1b}[?2004h$ ")
  session.run("ls", "\u{1b}[?2004l\ra\n\u{1b}[?2004h$ ")

  // It's too late for a block that has begun to be written, and the folder has to stay whole.
  is_kept = count > 1 or not is_secret
  expect is_in_folder("sesame") == is_kept and kept_commands().size == if is_kept { 2 } else { 1 }
  begun = keep_folder.begin("k", 1 << 30)
  earlier = begun.earlier[0]
  expect earlier.lines.line_count == earlier.outline.line_count
}
