// Works out where commands begin and end. A command begins when the user enters a line at a
// console's prompt. It ends when that console holds the terminal again and rests at a prompt. Where
// it takes an entered line to tell a prompt from output, it's that key which ends the block.
//
// "Editor" by itself always means a console's line editor, such as readline. The one that Ctrl-X
// Ctrl-E opens is the "external editor".
//
// The first row of parts finds prompts, and prompting.stet says how. The second follows a line from
// its line feed to its block, and the last decides which blocks stay out of the folder.
part waiting, prompting, resting, typing_ahead, recalling, unconfirmed
part feeding, reading, entering, external_editor, python_3_13
part leaving_out

import ./cells { Columns }
import ./dont_keep { DontKeep }
import ./echo { Echo, Row }
import ./naming { Window, is_cut, is_scrolled, may_lack_text, name_of }
import ./outline { Block, Command, Group, Outline, extends, spares_others }
import ./page { Left, LineId, Rows }
import ./paste { Paste }
import ./prompts { Found }
import ./scanner { Line, Scanner }
import ./sheet { Drawn, Sheet }
import ./typing { TypedLine, Typing, may_redraw }

// Output that stops for this long has come to rest.
pub const settle_time = 30ms

// Jobs may have read some of the lines that were typed ahead. Looking past all of a huge paste, for
// every line of output, would be too slow.
const max_skipped_lines = 100

// Nothing tells us when a nested console exits, so we look this often while it runs a command.
const exit_poll_time = 100ms

// What the kernel says about the child's terminal at one moment.
pub data Status {
  holder: Group,
  now: MonotonicTime,
  hides_lines: Bool = false,  // It's reading a password.
  is_raw: Bool = false,       // Keys arrive one by one, as a line editor wants them.
  is_relayed: Bool = false,   // It's passed on raw, as ssh does, to consoles that we can't see.
}

// Behind ssh the terminal is always raw, so that says nothing.
fn Status.has_local_line_editor(self) -> Bool { @is_raw and not @is_relayed }

// A console: any program that takes commands, as it was at its last one. Its blocks' depth is its
// place in the list.
data KnownConsole {
  group: Group,
  prompt: Text,
  has_line_editor: Bool,
  is_raw: Bool,
  early_lines: Size = 0,  // Those that its block got while the command was still being typed.
}

// Says which part of a line is output, if any, for as long as the line keeps this text.
data Note { id: LineId, text: Text, output: Text? }

pub type Tracker {
  pub readonly outline: Outline,
  pub readonly scanner: Scanner,
  typing: Typing = Typing.new(),
  typed: List<TypedLine> = [],  // Lines that no console has shown as a command yet.
  consoles: List<KnownConsole> = [],
  waiting: Waiting? = none,
  buried: Buried? = none,
  paused: Paused? = none,
  // A prompt's last symbol may have come since the line was looked at. Looking before every move
  // would be too slow.
  may_show_prompt: Bool = true,
  echo: Echo = Echo.new("", "", :complete),  // It's for the prompt that's waiting.
  // Lines that came after a line editor started. They're the top of its prompt, if one follows.
  upper_prompt: List<Note> = [],
  notes: Map<LineId, Note> = Map(),  // Any other line on the page is all output.
  pasted: Pasted? = none,
  held: List<u8> = [],  // What follows the line feed that the scanner has stopped at, if any.
  screen_owner: Group? = none,  // The job that switched to the alternate screen.
  handover: Handover? = none,
  last_output: Status? = none,  // This is none once the output has settled.
  written_lines: Size = 0,      // This many have gone to the folder, or have been passed over.
}
  // No output, key, pause or exit changes a saved line, or a block that has ended.
  claim every method { extends(old @outline, @outline) }
  claim every method except [take_text] { @outline.taken == old @outline.taken }
  // Each running block has the group of the console at its depth.
  claim @outline.running.size <= @consoles.size <= @outline.running.size + 1
  claim every depth, running in @outline.running { running.console == @consoles[depth].group }
  claim if @waiting is some(waiting) { @is_ready_for(waiting.prompt) }
  claim if @buried is some(buried) { @waiting is none and @has_place_for(buried.prompt) }
  // Nothing ends a block but these, each of which claims when it may.
  claim every method except [
    read_output,
    scan,
    look_at_last_line,
    follow,
    read_line,
    begin_from_sheet,
    wait_at_sheets_prompt,
    rest,
    look_at_rest,
    look_for_prompt,
    wait_if_found,
    rest_on_line,
    print_to_move,
    uncover_prompt,
    read_keys,
    confirm_paused,
    wait_at,
    console_exited,
    save_last_lines,
    finish,
  ] {
    (old @outline.running).is_prefix_of(@outline.running) and records_groups(old self, self, none)
  }

// A prompt is the console's at its depth, or else it's a new one's inside the innermost block.
spec fn Tracker.has_place_for(self, prompt: Prompt) -> Bool {
  is_its_console = @consoles.get(prompt.depth)?.group == prompt.group
  match prompt.kind {
    :known => is_its_console
    :continuation => is_its_console and @outline.running.size == prompt.depth + 1
    :new_console => @consoles.size == prompt.depth and @outline.running.size == prompt.depth
  }
}

// Once a console is back at its prompt, nothing is left running there.
spec fn Tracker.is_ready_for(self, prompt: Prompt) -> Bool {
  @has_place_for(prompt)
    and if prompt.kind is :known {
      @outline.running.size == prompt.depth and @consoles.size == prompt.depth + 1
    }
}

// A new prompt gets the group that holds the terminal, and a new block gets its prompt's.
pub spec fn records_groups(before: Tracker, after: Tracker, holder: Group?) -> Bool {
  prompted = before.waiting?.prompt.group
  (if after.waiting is some(waiting) {
    waiting.prompt.group == prompted or waiting.prompt.group == holder
  })
    and every depth, running in after.outline.running {
      before.outline.running.get(depth) == running
        or running.console == prompted
        or running.console == holder
    }
}

// What output, a pause or a key may do to the running blocks while this group holds the terminal.
// It may only end those of that group's console, and those inside them.
pub spec fn respects(before: Tracker, after: Tracker, holder: Group) -> Bool {
  spares_others(before.outline.running, after.outline.running, holder)
    and records_groups(before, after, holder)
}

pub fn Tracker.new(
  columns: Columns,
  rows: Rows,
  take dont_keep: DontKeep = DontKeep {},
) -> Tracker {
  claim result.outline.text().is_empty()

  Tracker { outline: Outline.new(dont_keep), scanner: Scanner.new(columns, rows) }
}

pub fn Tracker.resize(edit self, columns: Columns, rows: Rows) {
  if @waiting is some(waiting)
      and waiting.prompt.redraws
      and waiting.is_used
      and waiting.entered is none {
    @scanner.page.line.cells.resize_rows(columns)
  }

  @scanner.resize(columns, rows)
  if @scanner.page.line.cells.has_breaks { @echo.expect_answer() }  // The editor draws it again.
}

// A line is only saved once its job can no longer change it. This has the others too, as they are
// now.
pub fn Tracker.outline_so_far(self, now: MonotonicTime) -> Outline {
  claim extends(@outline, result) and result.taken == @outline.taken

  var outline = copy @outline, lines = @scanner.page.above_cursor()
  outline.set_out_of_room(false)
  is_at_prompt =
    @waiting is some(waiting) and (waiting.prompt.kind is not :new_console or waiting.is_used)
  lower = @scanner.page.from_cursor()
  is_redrawing =
    @scanner.page.line.is_finished or lower.any(line => line.id != @scanner.page.line.id)
  if is_redrawing and not is_at_prompt { lines.append(lower) }

  for line in lines {
    text = output_of(line, @notes.get(line.id)) else continue
    outline.add_lines(text, false, now)
  }

  outline
}

pub fn Tracker.take_text(edit self) -> List<u8> { @outline.take_text() }

pub fn Tracker.set_out_of_room(edit self, is_out: Bool) { @outline.set_out_of_room(is_out) }

pub fn Tracker.set_written_lines(edit self, count: Size) { @written_lines = count }

pub fn Tracker.is_pasting(self) -> Bool { @typing.is_pasting() }

// `status` has to be taken after the bytes were read.
pub fn Tracker.read_output(edit self, bytes: [u8], status: Status) {
  claim respects(old self, self, status.holder)

  if @handover?.holder != status.holder {
    line = @scanner.current_line()
    @handover = Handover { holder: status.holder, line: line.id, offset: line.cursor }
  }

  if @held.is_empty() {
    @scan(bytes, status, false)
  } else {
    @scan(replace(edit @held, []) + bytes, status, false)
  }

  @last_output = status
}

// `is_all` says that no more output is on its way.
fn Tracker.scan(edit self, bytes: [u8], status: Status, is_all: Bool) {
  claim respects(old self, self, status.holder)

  var at = 0
  while at < bytes.size or @scanner.ending is not none {
    // The prover finds these by itself, but slowly.
    invariant respects(old self, self, status.holder)
    invariant extends(old @outline, @outline) and @outline.taken == old @outline.taken

    if @scanner.ending is none { at += @print_to_move(bytes[at..], status) }
    if @scanner.ending is none { continue }
    if @is_external_edit_ahead() {
      @look_for_prompt(:line_feed(@scanner.current_line()), status)
    }

    // Each half of the loop is much quicker to prove by itself.
    prove extends(old @outline, @outline) and respects(old self, self, status.holder)
    feed = @feed(bytes[at..], status, is_all) else {
      @held = bytes[at..]
      return
    }

    @follow(feed, status)
  }

  @look_at_last_line(status)
}

fn Tracker.look_at_last_line(edit self, status: Status) {
  claim respects(old self, self, status.holder)

  @save_gone(status.now)
  current = @scanner.current_line()
  if @waiting is some(waiting) { @echo.look(waiting.row(current)) }
  if current.editor_start is not none or not current.is_editing { @upper_prompt.clear() }
  if not @scanner.modes.is_full_screen { @screen_owner = none }
  if @scanner.modes.is_full_screen {
    @outline.note_full_screen()
    @screen_owner = @screen_owner else status.holder
  } else if status.is_raw {
    // A command that was typed ahead will start at once, and take the terminal with it.
    @look_for_prompt(:read_end(current), status)
  }
}

// Returns how many of the bytes come before the place where a line may end.
fn Tracker.print(edit self, bytes: [u8], now: MonotonicTime) -> Size {
  @scanner.printed = if @waiting is none { none } else { "" }
  count = @scanner.push(bytes)
  @drop_old_copy()
  if @scanner.printed.take() is some(printed) {
    @echo.read(printed, now)
    if @echo.may_be_drawing() { @scanner.page.line.cells.look_for_breaks() }
  }

  @save_gone(now)
  count
}

// Node can lose count of its line's rows, and then draw it again from a lower one. The rows above
// are only an old copy, unless it's the keys that look like a prompt.
fn Tracker.drop_old_copy(edit self) {
  waiting = @waiting else return
  row = @scanner.page.redrawn_row(waiting.prompt.text) else return
  is_console = waiting.prompt.kind is not :new_console or waiting.is_used
  if is_console and not @typing.draft.starts_with(@command_at(waiting)) {
    @scanner.page.drop_first_rows(row)
  }
}

fn Tracker.window(self) -> Window {
  Window { columns: @scanner.page.line.cells.columns, rows: @scanner.page.rows }
}

// Most lines are, and then their text isn't needed until they're saved.
fn Tracker.is_plain_output(self, status: Status) -> Bool {
  @waiting is none
    and @typed.is_empty()
    and @upper_prompt.is_empty()
    and @pasted is none
    and not @scanner.modes.has_bracketed_paste
    and not status.has_local_line_editor()
}

// How long the relay may wait, if nothing happens, before it calls `rest`.
pub fn Tracker.patience(self, now: MonotonicTime) -> Duration {
  output = @last_output else return if @outline.running.size > 1 { exit_poll_time } else { forever }
  max(output.now + settle_time - now, 0s)
}

pub fn Tracker.console_groups(self) -> List<Group> { @consoles.map(console => console.group) }

// The consoles behind one ssh share its group, and then this is the innermost of them.
fn Tracker.console_of(self, group: Group) -> read KnownConsole? {
  @consoles.last_where(console => console.group == group)
}

fn Tracker.is_console(self, group: Group) -> Bool {
  @consoles.any(console => console.group == group)
}

// Call this once all that the console printed has been read. What follows belongs to the command
// that started it, as in `python3; make`.
pub fn Tracker.console_exited(edit self, group: Group, now: MonotonicTime) {
  // It ends the blocks of that console and of those inside it, and no others.
  claim spares_others(old @outline.running, @outline.running, group)
  claim every running in @outline.running { running.console != group }
  claim records_groups(old self, self, none)

  depth = @consoles.find_where(console => console.group == group) else return
  @read_last_command(now)
  @accept_candidate(now)
  if @waiting is some(waiting) and waiting.prompt.depth >= depth {
    @drop_prompt(now)
    @close_sheet()
  }

  @save(@take_above_prompt(), now)
  @outline.end_from(depth, now)
  @consoles.truncate(depth)
  @buried = none
  if @waiting is some(waiting) and waiting.prompt.depth >= depth { @waiting = none }
}

// The console around one that has exited may already have begun a tall prompt.
fn Tracker.take_above_prompt(edit self) -> List<Left> {
  top = @upper_prompt.first() else return @scanner.page.take_above()
  last = @scanner.page.line_above(top.id) else return []
  @scanner.page.take_through(last)
}

// Call this once no more output will be read. The blocks get the lines that are still on the
// screen.
pub fn Tracker.save_last_lines(edit self, status: Status) {
  claim spares_others(old @outline.running, @outline.running, status.holder)

  if @scanner.ending is not none { @scan(replace(edit @held, []), status, true) }
  @accept_candidate(status.now)
  @dismiss_new_console(status.now)
  @drop_prompt(status.now)
  prove extends(old @outline, @outline)
  @save(@scanner.page.take_above(), status.now)
  prove extends(old @outline, @outline)
  if @waiting is none { @save(@scanner.page.from_cursor(), status.now) }
}

// Call this once the child has exited, and all its output has been read.
pub fn Tracker.finish(edit self, status: Status) {
  claim @outline.running.is_empty()

  @save_last_lines(status)
  @outline.end_from(0, status.now)
  @consoles.clear()
  @buried = none
  @waiting = none
  @last_output = none
}

// Call this when there's no output left to read. `status` has to be taken before that was found, or
// a job's last words could be taken for the prompt of the console that follows it. Keys that are
// about to be sent mean that the user has seen enough, so there's no need to wait.
pub fn Tracker.rest(edit self, status: Status, has_keys: Bool) {
  claim respects(old self, self, status.holder)

  output = @last_output else return
  is_settled = status.now - output.now >= settle_time
  if not has_keys and not is_settled { return }
  if @scanner.ending is not none {
    // Keys can come between two of an editor's writes. But a job's line has to be read before them.
    if not is_settled and not @echo.has_met_job { return }
    @scan(replace(edit @held, []), status, true)
  }

  @last_output = none
  @look_at_rest(output, status, is_settled)
}

// `output` is the status that came with the last output.
fn Tracker.look_at_rest(edit self, output: Status, status: Status, is_settled: Bool) {
  claim respects(old self, self, status.holder)

  line = @scanner.current_line()
  if not @is_back_at_prompt(line) { @accept_candidate(status.now) }
  @rest_line_editor(line, status, is_settled)
  if not status.hides_lines and not @scanner.modes.is_full_screen {
    @look_for_prompt(:rest(output), status)
  }

  @forget_stale(is_settled)
}

fn Tracker.rest_line_editor(edit self, line: Line, status: Status, is_settled: Bool) {
  @catch_up_with_draft(line)
  if @waiting is some(waiting) { @echo.rest(waiting.row(line), is_settled) }
  if @screen_owner is some(owner) and owner != status.holder and @is_console(status.holder) {
    @scanner.forget_full_screen()  // Its program died without leaving it.
  }

  @rest_sheet(status, is_settled)
}

fn Tracker.forget_stale(edit self, is_settled: Bool) {
  @buried = none
  @upper_prompt.clear()
  @notes.retain((id, _) => @scanner.page.has(id))

  // A line that's left by now was a job's, unless the console is slow to show it. So it's only kept
  // if it wouldn't match any text.
  if is_settled and edit @waiting is some(waiting) and waiting.entered is none {
    waiting.has_rested = true
    if @does_enter_end_command() { @typed.retain(typed => not typed.is_unknown()) }
  }
}

pub fn Tracker.read_keys(edit self, keys: [u8], status: Status) {
  claim respects(old self, self, status.holder)

  // A password isn't kept, and changes nothing in the blocks or in what they're made from.
  claim if status.hides_lines and not keys.is_empty() {
    @typing.draft.is_empty() and identical(self, Tracker { ..old self, typing: @typing })
  }

  if keys.is_empty() { return }
  if not status.hides_lines { @drop_unshown_keys() }
  lines = @typing.push(keys, status.now)
  if status.hides_lines or @scanner.modes.is_full_screen {
    @typing.draft = TypedLine.new()
    return
  }

  if lines.first() is some(typed) { @look_for_prompt(:enter(typed), status) }
  if @waiting?.prompt.group is some(group) {
    if group != status.holder {
      @typing.draft.is_exact = false  // A key has started a job, such as a file picker.
      return
    }

    @read_keys_at_prompt(keys, lines, status.now)
  }

  @typed.extend(lines)
}

fn Tracker.note(edit self, line: Line, take output: Text?) {
  @notes[line.id] = Note { id: line.id, text: line.text, output }
}

fn Tracker.add_notes(edit self, notes: [Note]) {
  for note in notes { @notes[note.id] = note }
}

fn output_of(line: Left, note: read Note?) -> Text? {
  if note is some(noted) and noted.text.trim_end() == line.text.trim_end() {
    noted.output
  } else {
    line.text
  }
}

fn Tracker.save(edit self, lines: [Left], now: MonotonicTime) {
  for line in lines {
    text = output_of(line, @notes.swap_remove(line.id)) else continue
    @outline.add_lines(text, line.is_piece, now)
  }
}

fn Tracker.save_gone(edit self, now: MonotonicTime) {
  if @waiting?.candidate?.line is some(line) and @scanner.page.is_gone(line.id) {
    @accept_candidate(now)
  }

  @withhold_old_copies()
  @save(@scanner.page.take_gone(), now)
}

fn Tracker.save_text(edit self, text: Str, now: MonotonicTime) {
  if not text.is_blank() { @outline.add_line(text, false, now) }
}
