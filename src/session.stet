// One session: where its keys and its output go, with and without the browser.
import colors
import io
import system
import zone { Zone }
import extra/tui { InputParser }
import ./browser { Browser }
import ./dont_keep { DontKeep }
import ./history { History }
import ./hotkey { Hotkey }
import ./keep_folder { Begun }
import ./keeper { Keeper }
import ./outline { Group, Outline, extends, spares_others }
import ./pty { WindowSize }
import ./screen { Screen }
import ./sessions { Sessions }
import ./spool { Limits }
import ./tracker { Status, Tracker }
import ./transcript { Transcript }

const redraw_time = 100ms
const hotkey_time = 50ms  // The start of the hotkey's sequence waits this long for the rest.
const max_paste_bytes = 1 << 20

pub data Settings {
  hotkey: Hotkey,
  spill_folder: Path,
  save_folder: Path,
  dont_keep: DontKeep = DontKeep {},
  limits: Limits = Limits {},
}

type Browsing { keys: InputParser, last_key: MonotonicTime, next_draw: MonotonicTime }

pub type Session {
  pub readonly tracker: Tracker,
  pub readonly to_child: List<u8> = [],  // Keys that the child hasn't had room for yet.
  held_keys: List<u8> = [],              // They may be the start of the hotkey, and follow those.
  release_at: MonotonicTime? = none,
  settings: Settings,
  transcript: Transcript,
  keeper: Keeper?,
  history: History,
  pub readonly screen: Screen,
  browser: Browser,
  browsing: Browsing? = none,
}
  // The transcript has all the text that the outline has handed over, and nothing else.
  claim @transcript.spool.contents == @tracker.outline.taken and @transcript.kept is none
  claim every method { extends(old @tracker.outline, @tracker.outline) }
  // Nothing ends a block but these, each of which claims when it may.
  claim every method except [
    read_output,
    rest,
    console_exited,
    hang_up,
    finish,
    read_keys,
    pass_keys,
    hold_cut_off,
    release_keys,
    send,
  ] { @tracker.outline.running == old @tracker.outline.running }
  claim @screen.is_covered() == (@browsing is not none)
  // Held output is kept for as long as the browser is open, and replayed however it closes.
  claim every method except [read_output] {
    if @browsing is not none { @screen.held() == (old @screen).held() }
  }
  claim every method {
    if old @browsing is not none and @browsing is none { Screen.uncover called }
  }
  // Only keys change the queue, and only sending takes them off it.
  claim every method except [read_keys, pass_keys, hold_cut_off, release_keys, send, mark_sent] {
    @to_child == old @to_child
  }
  claim every method except [read_keys, pass_keys, hold_cut_off, release_keys] {
    @held_keys == old @held_keys and @release_at == old @release_at
  }
  // Only part of the hotkey is ever held, with a time to let it go, and never under the browser.
  claim @held_keys.is_empty() == (@release_at is none)
  claim @held_keys.is_empty()
    or (@browsing is none and hotkey.is_cut_off(@settings.hotkey, @held_keys))
  claim hotkey.is_absent(@settings.hotkey, @held_keys, @held_keys.size)
  // Nothing that happens while the browser is open adds a key for the child.
  claim every method {
    if old @browsing is not none { (old @to_child).ends_with(@to_child) }
  }

pub fn Session.new(
  take settings: Settings,
  size: WindowSize,
  palette: colors.ColorSupport,
  take begun: Begun? = none,
) -> Session {
  var keeper: Keeper? = none, history = History.new()
  if take begun is some(Begun { keeper: own, earlier, .. }) {
    local = zone.local(system.time_zone()) catch _ { Zone.new_utc() }
    keeper = own
    history = History.of(earlier, local, settings.spill_folder, settings.limits)
  }

  Session {
    tracker: Tracker.new(size.columns, size.rows, settings.dont_keep),
    transcript: Transcript.new(settings.spill_folder, settings.limits),
    screen: Screen.new(size, palette),
    browser: Browser.new(settings.save_folder, history.sessions.size),
    keeper,
    history,
    settings,
  }
}

pub fn Session.is_browsing(self) -> Bool { @browsing is not none }

pub fn Session.is_keeping(self) -> Bool { @keeper is not none }

pub fn Session.wants_output(self) -> Bool { @screen.has_room() }

pub fn Session.resize(edit self, size: WindowSize) {
  @tracker.resize(size.columns, size.rows)
  @screen.resize(size)
}

pub fn Session.read_output(edit self, output: [u8], status: Status) {
  claim spares_others(old @tracker.outline.running, @tracker.outline.running, status.holder)
  claim @is_browsing() == (old self).is_browsing()
  claim if @is_browsing() { succeeds and @screen.held() == (old @screen).held() + output }
  claim if succeeds and not @is_browsing() {
    io.printed() is some(printed)
      and printed + @screen.half_character == old @screen.half_character + output
  }

  @tracker.read_output(output, status)
  @save_lines()
  @screen.show(output, @tracker.scanner, status.now)
}

// The relay calls these four as the tracker's own comments say.
pub fn Session.rest(edit self, status: Status, has_keys: Bool) {
  claim spares_others(old @tracker.outline.running, @tracker.outline.running, status.holder)

  @tracker.rest(status, has_keys and not @is_browsing())
  @keep_ended()
}

pub fn Session.console_exited(edit self, group: Group, now: MonotonicTime) {
  claim spares_others(old @tracker.outline.running, @tracker.outline.running, group)

  @tracker.console_exited(group, now)
  @keep_ended()
}

// The blocks that are still running are kept as unfinished, with all their lines so far.
pub fn Session.hang_up(edit self, status: Status) {
  claim spares_others(old @tracker.outline.running, @tracker.outline.running, status.holder)

  @tracker.save_last_lines(status)
  @keep_ended(is_last: true)
}

pub fn Session.finish(edit self, status: Status) {
  @tracker.finish(status)
  @keep_ended(is_last: true)
}

// A block that has ended goes to the folder at once, since no more output may follow it.
fn Session.keep_ended(edit self, is_last: Bool = false) {
  if @is_keeping() { @save_lines(is_last) }
}

fn Session.save_lines(edit self, is_last: Bool = false) {
  // The folder gets the blocks and their lines, and nothing else of what was typed or printed.
  claim before Keeper.keep(_, outline, transcript, _, _) {
    outline.spans == old @tracker.outline.spans
      and outline.blocks == old @tracker.outline.blocks
      and transcript.text() == (old @tracker.outline).text()
  }

  @transcript.add(@tracker.take_text())
  if edit @keeper is some(keeper) {
    undecided = if is_last { none } else { @tracker.undecided_block() }
    keeper.keep(@tracker.outline, @transcript, is_last, undecided)
    @tracker.set_written_lines(keeper.next_line)
  }

  @tracker.set_out_of_room(@transcript.spool.is_full())
}

// What the browser shows. The transcript has its lines until more are saved.
fn Session.outline_so_far(edit self, now: MonotonicTime) -> Outline {
  claim @transcript.text() == result.text() and extends(@tracker.outline, result)

  @save_lines()
  var outline = @tracker.outline_so_far(now)
  @transcript.set_tail(outline.take_text())
  outline
}

// Takes the keys up to the one that opens or closes the browser, and returns how many it took.
pub fn Session.read_keys(edit self, keys: [u8], status: Status) -> Size {
  claim spares_others(old @tracker.outline.running, @tracker.outline.running, status.holder)
  claim before Tracker.read_keys(_, _, given) { given == status }
  claim if succeeds { result <= keys.size and (result > 0 or keys.is_empty()) }

  // The browser has all the keys until it closes.
  claim if old @browsing is not none {
    @to_child == old @to_child and if succeeds and @browsing is not none { result == keys.size }
  }

  claim if old @browsing is none and succeeds { passes(old self, self, keys[..result]) }

  // The first press of the hotkey does open it, unless it's inside a paste.
  claim if old @browsing is none and succeeds {
    if hotkey.find(old @settings.hotkey, (old self).after_held(keys)) is some((_, end)) {
      old @held_keys.size + result == end
        and (@browsing is not none or Tracker.is_pasting returned true)
    } else {
      result == keys.size and @browsing is none and holds_cut_off(old self, self, keys, status.now)
    }
  }

  if @is_browsing() { @browse(keys, status.now) } else { @pass_keys(keys, status) }
}

// Outside the browser, the keys that were held and those that were taken are queued for the child,
// unchanged. Any that are left are held, or are a press of the hotkey that has opened the browser.
pub spec fn passes(before: Session, after: Session, taken: [u8]) -> Bool {
  keys = before.held_keys + taken
  count = after.to_child.size - before.to_child.size
  0 <= count <= keys.size
    and after.to_child == before.to_child + keys[..count]
    and if after.browsing is none {
      after.held_keys == keys[count..]
    } else {
      hotkey.is_press(before.settings.hotkey, keys[count..])
    }
}

// While keys are reported as sequences, the child gets no start of the hotkey's that may go on. At
// other times nothing is held. No key's wait is ever made longer than 50 ms.
spec fn holds_cut_off(before: Session, after: Session, taken: [u8], now: MonotonicTime) -> Bool {
  keys = before.held_keys + taken
  if not before.tracker.scanner.modes.key_reports.are_on() { return after.held_keys.is_empty() }
  (every start in 0..keys.size - after.held_keys.size {
    not hotkey.is_cut_off(before.settings.hotkey, keys[start..])
  })
    and if after.held_keys.size > taken.size {
      after.release_at == before.release_at
    } else {
      after.held_keys.is_empty() or after.release_at == now + 50ms
    }
}

fn Session.after_held(self, keys: [u8]) -> List<u8> { @held_keys + keys }

// Queues the held keys if their time is up. All keys that came before `read_until` have been read.
pub fn Session.release_keys(edit self, read_until: MonotonicTime, status: Status) {
  claim spares_others(old @tracker.outline.running, @tracker.outline.running, status.holder)
  claim before Tracker.read_keys(_, _, given) { given == status }
  claim @to_child + @held_keys == old @to_child + old @held_keys
  claim if old @release_at is some(time) {
    must_wait = read_until < time and old @tracker.scanner.modes.key_reports.are_on()
    if must_wait { @held_keys == old @held_keys and @release_at == time } else { @held_keys == [] }
  }

  if not @has_due_keys(read_until) { return }
  @release_at = none
  @send(replace(edit @held_keys, []), status)
}

pub fn Session.has_due_keys(self, now: MonotonicTime) -> Bool {
  @release_at is some(time) and (time <= now or not @tracker.scanner.modes.key_reports.are_on())
}

pub fn Session.mark_sent(edit self, count: Size) {
  claim @to_child == (old @to_child)[count..]

  @to_child.remove_range(0, count)
}

fn Session.pass_keys(edit self, keys: [u8], status: Status) -> Size {
  proved require @browsing is none
  claim spares_others(old @tracker.outline.running, @tracker.outline.running, status.holder)

  all = @after_held(keys)
  (start, end) = hotkey.find(@settings.hotkey, all) else {
    @hold_cut_off(all, status)
    return keys.size
  }

  held = replace(edit @held_keys, [])
  @release_at = none
  @send(all[..start], status)
  if @tracker.is_pasting() {
    @send(all[start..end], status)
  } else {
    outline = @outline_so_far(status.now)
    @browser.open(Sessions.new(@history, outline, @transcript))
    @screen.cover(@tracker.scanner, @settings.spill_folder, @settings.limits)
    @browsing = Browsing {
      keys: InputParser.new(max_paste_bytes),
      last_key: status.now,
      next_draw: status.now,
    }
  }

  end - held.size
}

// Sends the keys, which begin with the held ones, but for an end that may be the hotkey's start.
fn Session.hold_cut_off(edit self, keys: [u8], status: Status) {
  proved require @browsing is none and @held_keys.is_prefix_of(keys)
  proved require hotkey.is_absent(@settings.hotkey, keys, keys.size)
  claim spares_others(old @tracker.outline.running, @tracker.outline.running, status.holder)

  is_reported = @tracker.scanner.modes.key_reports.are_on()
  start = if is_reported { hotkey.find_cut_off(@settings.hotkey, keys) } else { keys.size }
  if start >= @held_keys.size {
    @release_at = if start < keys.size { status.now + hotkey_time } else { none }
  }

  @held_keys = keys[start..]
  @send(keys[..start], status)
}

fn Session.send(edit self, keys: [u8], status: Status) {
  proved require @browsing is none
  claim spares_others(old @tracker.outline.running, @tracker.outline.running, status.holder)

  @tracker.read_keys(keys, status)
  @to_child.extend(keys)
}

// It goes a byte at a time, so that what's typed after the closing key is left for the child.
fn Session.browse(edit self, keys: [u8], now: MonotonicTime) -> Size {
  outline = @outline_so_far(now)
  for at, byte in keys {
    edit browsing = @browsing else panic("it returns when the browser closes")
    browsing.keys.push([byte])
    browsing.last_key = now
    browsing.next_draw = now
    @handle_events(outline)
    if not @is_browsing() { return at + 1 }
  }

  keys.size
}

fn Session.handle_events(edit self, outline: Outline) {
  proved require @transcript.text() == outline.text()
  claim @transcript.text() == outline.text()

  while edit @browsing is some(browsing) and browsing.keys.next() is some(event) {
    is_hotkey =
      event is :key(..) and hotkey.find(@settings.hotkey, browsing.keys.last_bytes()) is not none
    sessions = Sessions.new(@history, outline, @transcript)
    if is_hotkey or @browser.handle(event, sessions) is :leave { @close_browser() }
  }
}

pub fn Session.close_browser(edit self) {
  claim @browsing is none
  claim if succeeds and (old @screen).reads_back() {
    io.printed() is some(printed) and printed.ends_with((old @screen).held())
  }

  @browsing = none
  @screen.uncover()
  @screen.flush()
}

// How long the relay may wait, if nothing happens, before it calls `release_keys` and `refresh`.
pub fn Session.patience(self, now: MonotonicTime) -> Duration {
  due = [@browsing?.next_draw, @screen.flush_at, @release_at].filter_map(time => time).min()
  until_due = if due is some(time) { max(time - now, 0s) } else { forever }
  if @wants_output() { min(until_due, @tracker.patience(now)) } else { until_due }
}

// Writes to the screen whatever is due.
pub fn Session.refresh(edit self, has_child_exited: Bool, now: MonotonicTime) {
  if @screen.flush_at is some(time) and time <= now { @screen.flush() }
  edit browsing = @browsing else return
  if now < browsing.next_draw { return }
  browsing.next_draw = now + redraw_time
  if browsing.keys.next_timeout() is some(timeout) and now - browsing.last_key >= timeout {
    browsing.keys.flush()  // Nothing followed Esc, so it was that key itself.
  }

  outline = @outline_so_far(now)
  @handle_events(outline)
  if not @is_browsing() { return }
  sessions = Sessions.new(@history, outline, @transcript)
  size = (@screen.size.columns, @screen.size.rows)
  @screen.draw(@browser.draw(sessions, size, @notices(has_child_exited), now))
}

fn Session.notices(self, has_child_exited: Bool) -> Text {
  other = @notice(has_child_exited)
  problem = @keeper?.problem else return other
  "Keeping has stopped ({problem}){if other.is_empty() { "" } else { " · {other}" }}"
}

fn Session.notice(self, has_child_exited: Bool) -> Text {
  if has_child_exited { return "The console has exited" }
  if not @wants_output() {
    return "No room for more output: the console waits until you quit"
  }

  if @transcript.spool.problem is some(problem) { "Can't spill to disk: {problem}" } else { "" }
}
