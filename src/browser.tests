import io
import system { FakeDisk }
import zone { Zone }
import ./dont_keep { DontKeep }
import ./samples { Sample, ScriptLine, after_kept, keep, sample, texts }

with Fs, Disk, FileInfo, FileControl = FakeDisk.new()

type Browsing { session: Sample, browser: Browser, size: (Int, Int) = (60, 9) }

fn browsing(take session: Sample) -> Browsing {
  var browser = Browser.new(".", session.history.sessions.size)
  browser.open(session.sessions())
  Browsing { session, browser }
}

// Returns the screen after the keys.
fn Browsing.press(edit self, keys: Str) -> Text {
  sessions = @session.sessions()
  var parser = tui.InputParser.new(1000)
  parser.push(keys)
  parser.flush()
  loop {
    frame = @browser.draw(sessions, @size, "", Clock.monotonic() + 1m)
    event = parser.next() else return frame.text()
    _ = @browser.handle(event, sessions)
  }
}

fn work() -> Browsing {
  browsing(sample([
    "hello", "$ make", "ok", "$ python3", "Python", "$$ 6 * 7", "42", "$ make", "Error", "$ top",
  ]))
}

test "blocks start folded, with their durations and what has changed" {
  var user = work()
  expect user.press("").lines().first_items(7) == [
    "#6 of 6: top",
    "▸ #1 (between commands)                      1 line",
    "▸ #2 make                                    1 line     1.0s",
    "▾ #3 python3                                 2 lines    2.0s",
    "│ Python",
    "  ▸ #4 6 * 7                                 1 line     1.0s",
    "▸ #5 make                   differs from #2  1 line     1.0s",
  ]
}

test "a block folds from any of its lines" {
  var user = work()
  expect user.press("kk\rj").contains("  ▶ 42")
  expect not user.press("\r").contains("42")
  expect not user.press("[\r").contains("6 * 7")
  expect user.press("zg").contains("│ hello\n")
}

test "paging and scrolling reach every part of a long result" {
  var user = browsing(sample(["$ seq"] + List.filled_by(100, n => "{n}{"-".repeat(60)}far")))
  expect user.press("\rff").contains("▶ 13-")
  expect user.press("G").contains("▶ 99-")
  expect user.press("bk").contains("▶ 91-")
  expect user.press("lll").contains("▶ --far")
}

test "a search unfolds what it finds, and goes on either way" {
  var user = work()
  expect user.press("?errq\u{7f}").ends_with("Search up for: err")
  expect user.press("\r").contains("▶ Error")
  expect user.press("/make\r").starts_with("#2 of 6")
  expect user.press("n").starts_with("#5 of 6")
  expect user.press("N").starts_with("#2 of 6")
  expect user.press("/\u{1b}[200~nothing\rq\u{1b}[201~\r").ends_with("Not found: nothing")
  expect user.press("/42\u{1b}").starts_with("#2 of 6")
}

test "a search scrolls sideways to its match" {
  var user = browsing(sample(["$ cat", "{"日\t".repeat(99)}needle"]))
  expect user.press("/needle\r").lines()[2].contains("needle")
}

test "saving asks for a name, and says how it went" {
  var user = work()
  expect user.press("ks\r").ends_with("Saved #5 as block-5.txt")
  expect user.press("s\r").lines().last() is some(footer) and footer.starts_with("Failed")
  _ = user.press("gsquiet\r")
  expect Fs.files["block-5.txt"] == "Error\n".bytes and Fs.files["quiet"] == "hello\n".bytes
}

test "a run is compared with each earlier one, or with a marked block" {
  var user = browsing(sample(["$ ls", "a", "$ pwd", "/", "$ ls", "b", "$ ls", "b", "."]))
  expect user.press("d").starts_with("#3 (1.0s) → #4 (1.0s), no differences: ls")
  expect user.press("d").starts_with("#1 (1.0s) → #4 (1.0s), +1 -1: ls\n- a\n+ b\n")
  expect user.press("d").contains("No earlier run")
  expect user.press("qkkm").contains("#2 ★ pwd")
  expect user.press("jd").contains("\n- /\n+ b\n")
}

test "a long diff scrolls" {
  var user = browsing(sample(["$ seq", "$ seq"] + List.filled_by(50, n => "{n}")))
  expect user.press("dfj").lines()[1] == "+ 8"
  expect user.press("Gj").lines()[7] == "+ 49"
}

test "an empty session can be browsed" {
  var user = browsing(sample([]))
  expect user.press("j\rzG").starts_with("No blocks yet")
  expect user.press("/a\r").ends_with("Not found: a")
  expect user.press("s\r").ends_with("There's no #1 to save")
}

fn after_two_sessions() -> Browsing {
  keep(["$ make", "ok", "$ python3", "$$ 6 * 7", "42", "$ exit", "."])
  keep(["$ ls", "a", "$ sleep", "zz"])
  browsing(after_kept(["$ pwd", "/", "."]))
}

test "earlier sessions are folded headings above this one's blocks" {
  var user = after_two_sessions()
  date = Zone.new_utc().format("%Y-%m-%d %H:%M", Clock.now())
  expect user.press("").lines().first_items(4) == [
    "#1 of 1: pwd",
    "▸ session 1, {date}                2 lines",
    "▸ session 2, {date}                2 lines",
    "▸ #1 pwd                                     1 line     1.0s",
  ]
  expect user.press("g\r").lines()[2..6] == [
    "  ▸ #1.1 make                                1 line     1.0s",
    "  ▾ #1.2 python3                             1 line     1.0s",
    "    ▸ #1.3 6 * 7                             1 line     1.0s",
    "  ▸ #1.4 exit                                0 lines     0ms",
  ]
  expect user.press("jjj\rj").contains("\n    ▶ 42\n")
  expect user.press("zz").starts_with("session 1, ")
}

test "a kept block, or a whole session, can be saved or marked" {
  var user = after_two_sessions()
  expect user.press("gs\r").ends_with("Saved session 1 as session-1.txt")
  expect user.press("\rjs\r").ends_with("Saved #1.1 as block-1.1.txt")
  expect Fs.files["session-1.txt"] == "$ make\nok\n$ python3\n$$ 6 * 7\n42\n$ exit\n".bytes
  expect Fs.files["block-1.1.txt"] == "ok\n".bytes
  expect user.press("Gk\rjjm").contains("#2.2 ★ sleep                         1 line   unfinished")
  expect user.press("Gd").starts_with("#2.2 (unfinished) → #1 (1.0s), +1 -1: pwd\n- zz\n+ /\n")
}

test "a search unfolds an earlier session" {
  var user = after_two_sessions()
  expect user.press("?42\r").contains("\n    ▶ 42\n")
  expect user.press("/pwd\r").starts_with("#1 of 1")
  io.remove("k/session-2.lines")
  expect user.press("/zz\r").ends_with("Not found: zz · Damaged lines were skipped")
}

test "comparing goes back through the sessions, and past a damaged one" {
  for count in 1..=3 { keep(["$ seq"] + List.filled_by(count, n => "{n}") + ["."]) }
  var user = browsing(after_kept(["$ seq", "0", "1", "2", "."]))
  io.remove("k/session-2.lines")
  expect user.press("").contains("same as #3.1")
  expect user.press("d").starts_with("#3.1 (3.0s) → #1 (3.0s), no differences")
  expect user.press("d").ends_with("Failed: session 2 is damaged or missing")
  expect user.press("d").starts_with("#1.1 (1.0s) → #1 (3.0s), +2 -0")
  expect user.press("d").contains("No earlier run")
  expect user.press("qk\r").contains("differs from #2.1")
}

test "damaged lines say so, and can't be saved or compared" {
  var user = after_two_sessions()
  edit lines = Fs.files["k/session-1.lines"]
  lines[lines.size - 2] = '3'
  screen = user.press("zg")
  expect screen.contains("session 1 is damaged") and not screen.contains("│ 43")
  expect user.press(each("s\r", "js\r", "jmGd")).ends_with("session 1 is damaged or missing")
  expect not Fs.files.any((name, _) => name.ends_with(".txt"))
}

test "a session that was cut short says that it's damaged, and can't be saved" {
  keep(["$ ls", "a", "."])
  _ = Fs.files["k/session-1.lines"].pop()
  var user = browsing(after_kept([]))
  expect user.press("").lines()[1].ends_with("damaged")
  expect user.press("s\r").ends_with("Failed: session 1 is damaged or missing")
}

test "a block that wasn't kept isn't listed, found or compared, and leaves a gap in the numbers" {
  keep(["$ ls", "a", "$ env", "sesame", "$ pwd", "/", "."], DontKeep { texts: ["env"] })
  var user = browsing(after_kept(["$ env", "sesame", "."]))
  expect user.press("d").contains("No earlier run")
  expect user.press("g\rj").starts_with("#1.1 of 3: ls")
  expect user.press("j").starts_with("#1.3 of 3: pwd")
  expect user.press("g/sesame\r").starts_with("#1 of 1: env")
}

test "a block that had another left out of it says so, and is only compared on request" {
  keep(["$ sh", "$$ env", "sesame", "$$ pwd", "/", ".", "."], DontKeep { texts: ["env"] })
  var user = browsing(after_kept(["$ sh", "$$ pwd", "/", ".", "."]))
  expect user.press("").contains("same as #1.3") and not user.press("k").contains("#1.1")
  expect user.press("d").contains("No earlier run")
  expect user.press("g\rjmGkd").starts_with("#1.1 (partly kept) → #1 (1.0s), no differences")
  expect user.press("qmgjd").starts_with("#1 (1.0s) → #1.1 (partly kept)")
  rows = user.press("qs\r").lines()
  expect rows[2].contains("#1.1 sh") and rows[2].contains("partly kept  1 line ")
  expect rows[3].contains("#1.3 pwd") and not rows[3].contains("partly")
  expect Fs.files["block-1.1.txt"] == "$$ pwd\n/\n".bytes
}

const all_keys = "jkfbgG[]lh\r\rz/?nNedmq"

test "any keys work at any size, and leave the cursor on a visible row" (
  kept: List<List<ScriptLine>>,
  script: List<ScriptLine>,
  keys: List<u8>,
  size: (u8, u8),
) {
  for earlier in kept.first_items(2) { keep(texts(earlier)) }
  var user = browsing(after_kept(texts(script)))
  user.size = (size.0 % 70 + 1, size.1 % 12 + 1)
  _ = user.press(keys.first_items(30).map(key => "{Char(all_keys[key % all_keys.size])}").join(""))
  sessions = user.session.sessions()
  first = user.browser.listing.first_of(sessions, 0) else return
  rows = [first] + user.browser.listing.walk(sessions, first, :forward, 10_000)
  expect user.browser.cursor is some(cursor) and rows.has(cursor)
}
