// Works out where commands begin and end. A command begins when the user enters a line at a
// console's prompt. It ends when that console holds the terminal again and rests at a prompt.
import ./cells { Columns }
import ./echo { Echo, Row }
import ./outline { Command, Group, Outline, spares_others }
import ./page { Left, LineId, Rows }
import ./prompts { Found }
import ./scanner { Line, Scanner }
import ./typing { TypedLine, Typing }

// Output that stops for this long has come to rest.
const settle_time = 30ms

// The most lines that a prompt can have above the one that's typed on.
const max_upper_prompt_lines = 4

// Jobs may have read some of the lines that were typed ahead. Looking past all of a huge paste, for
// every line of output, would be too slow.
const max_skipped_lines = 100

// Nothing tells us when a nested console exits, so we look this often while it runs a command.
const exit_poll_time = 100ms

// What the kernel says about the child's terminal at one moment.
pub data Status {
  holder: Group,
  now: MonotonicTime,
  hides_lines: Bool = false,  // It's reading a password.
  is_raw: Bool = false,       // Keys arrive one by one, as a line editor wants them.
  is_relayed: Bool = false,   // It's passed on raw, as ssh does, to consoles that we can't see.
}

// Behind ssh the terminal is always raw, so that says nothing.
fn Status.has_local_editor(self) -> Bool { @is_raw and not @is_relayed }

// A console: any program that takes commands. Its blocks' depth is its place in the list.
data Shell { group: Group, prompt: Text, has_editor: Bool }

type PromptKind =
  | known         // A known console wants its next command.
  | continuation  // It wants the rest of the running command.
  | possible      // It may be a new console's, which only an entered line can confirm.

// Says which part of a line is output, if any, for as long as the line keeps this text.
data Note { id: LineId, text: Text, output: Text? }

// A prompt that's waiting for its command.
data Waiting {
  kind: PromptKind,
  depth: Size,
  group: Group,
  found: Found,
  right_prompt: Text,
  has_editor: Bool,
  is_raw: Bool,
  notes: List<Note> = [],  // They only count once a command is entered.
  is_used: Bool = false,   // The user has typed at it.
  entered: Size? = none,   // The first of the typed lines that was entered at this prompt.
  entered_at: MonotonicTime? = none,
  // A line that ended after Enter, but isn't what was typed. It's the command unless the console,
  // which may be behind the keys, comes back to it from a preview, or ends the command further on.
  candidate: Candidate? = none,
}

data Candidate { line: Line, command: Text, has_job_text: Bool }

// A prompt that a job printed after at once. It counts if its console is still reading keys when
// the output rests, and has shown no other.
data Buried { waiting: Waiting, line: Line, line_before: LineId? }

// Where the cursor was when a group took the terminal. The text before it is another's.
data Handover { holder: Group, line: LineId, offset: Size }

pub type Tracker {
  pub readonly outline: Outline = Outline.new(),
  pub readonly scanner: Scanner,
  typing: Typing = Typing.new(),
  typed: List<TypedLine> = [],  // Lines that no console has shown as a command yet.
  consoles: List<Shell> = [],
  waiting: Waiting? = none,
  buried: Buried? = none,
  echo: Echo = Echo.new("", "", :complete),  // It's for the prompt that's waiting.
  // Lines that came after a line editor started. They're the top of its prompt, if one follows.
  upper_prompt: List<Note> = [],
  notes: Map<LineId, Note> = Map(),  // Any other line on the page is all output.
  pasted_command: Text = "",  // A command of several lines, which the editor may still be showing.
  screen_owner: Group? = none,  // The job that switched to the alternate screen.
  handover: Handover? = none,
  last_output: Status? = none,  // This is none once the output has settled.
}

pub fn Tracker.new(columns: Columns, rows: Rows) -> Tracker {
  Tracker { scanner: Scanner.new(columns, rows) }
}

pub fn Tracker.resize(edit self, columns: Columns, rows: Rows) {
  @scanner.page.resize(columns, rows)
}

// A line is only saved once its job can no longer change it. This has the others too, as they are
// now.
pub fn Tracker.outline_so_far(self, now: MonotonicTime) -> Outline {
  var outline = copy @outline, lines = @scanner.page.above_cursor()
  outline.is_out_of_room = false
  is_at_prompt = @waiting is some(waiting) and (waiting.kind is not :possible or waiting.is_used)
  if @scanner.page.line.is_finished and not is_at_prompt {
    lines.append(@scanner.page.from_cursor())
  }

  for line in lines {
    if output_of(line, @notes.get(line.id)) is some(text) { outline.add_line(text, false, now) }
  }

  outline
}

pub fn Tracker.take_text(edit self) -> List<u8> { @outline.take_text() }

pub fn Tracker.set_out_of_room(edit self, is_out: Bool) { @outline.is_out_of_room = is_out }

pub fn Tracker.is_pasting(self) -> Bool { @typing.is_pasting() }

// `status` has to be taken after the bytes were read.
pub fn Tracker.read_output(edit self, bytes: [u8], status: Status) {
  claim spares_others(old @outline.running, @outline.running, status.holder)

  if @handover?.holder != status.holder {
    line = @scanner.current_line()
    @handover = Handover { holder: status.holder, line: line.id, offset: line.cursor }
  }

  var at = 0
  while at < bytes.size {
    @scanner.printed = if @waiting is none { none } else { "" }
    at += @scanner.push(bytes[at..])
    if @scanner.printed.take() is some(printed) { @echo.read(printed, status.now) }
    @save_gone(status.now)
    if @scanner.ending is none { break }
    if @stays_in_line() {
      @scanner.stay_in_line()
    } else {
      if not @is_plain_output(status) { @read_line(@scanner.current_line(), status) }
      @scanner.end_line()
    }
  }

  @save_gone(status.now)
  current = @scanner.current_line()
  if @waiting is some(waiting) { @echo.look(waiting.row(current)) }
  if current.editor_start is not none or not current.is_editing { @upper_prompt.clear() }
  if not @scanner.modes.is_full_screen { @screen_owner = none }
  if @scanner.modes.is_full_screen {
    @outline.note_full_screen()
    @screen_owner = @screen_owner else status.holder
  } else if status.is_raw {
    // A command that was typed ahead will start at once, and take the terminal with it.
    @look_for_hurried_prompt(current, status)
  }

  @last_output = status
}

// Most lines are, and then their text isn't needed until they're saved.
fn Tracker.is_plain_output(self, status: Status) -> Bool {
  @waiting is none
    and @typed.is_empty()
    and @upper_prompt.is_empty()
    and @pasted_command.is_empty()
    and not @scanner.modes.has_bracketed_paste
    and not status.has_local_editor()
}

// Whether a line feed only moves to a lower row of the same line. After a full row, an editor
// prints the same one for End as for Enter.
fn Tracker.stays_in_line(self) -> Bool {
  below = @scanner.below()
  if @scanner.ending is not some(:line_break) or below is :nothing { return false }
  waiting = @waiting else return below is :text
  if waiting.entered is none and @echo.is_interrupted() { return false }
  below is :text or @typed_index(waiting, waiting.command_in(@scanner.current_line())) is none
}

// How long the relay may wait, if nothing happens, before it calls `rest`.
pub fn Tracker.patience(self, now: MonotonicTime) -> Duration {
  output = @last_output else return if @outline.running.size > 1 { exit_poll_time } else { forever }
  max(output.now + settle_time - now, 0s)
}

pub fn Tracker.console_groups(self) -> List<Group> { @consoles.map(console => console.group) }

fn Tracker.is_console(self, group: Group) -> Bool {
  @consoles.any(console => console.group == group)
}

// Call this once all that the console printed has been read. What follows belongs to the command
// that started it, as in `python3; make`.
pub fn Tracker.console_exited(edit self, group: Group, now: MonotonicTime) {
  depth = @consoles.find_where(console => console.group == group) else return
  @accept_candidate(now)
  @save(@scanner.page.take_above(), now)
  @outline.end_from(depth, now)
  @consoles.truncate(depth)
  @buried = none
  if @waiting is some(waiting) and waiting.depth >= depth { @waiting = none }
}

// Call this once the child has exited, and all its output has been read.
pub fn Tracker.finish(edit self, status: Status) {
  @accept_candidate(status.now)
  @dismiss_possible_prompt()
  @save(@scanner.page.take_above(), status.now)
  if @waiting is none { @save(@scanner.page.from_cursor(), status.now) }
  @outline.end_from(0, status.now)
  @consoles.clear()
  @waiting = none
  @last_output = none
}

// Call this when there's no output left to read. `status` has to be taken before that was found, or
// a job's last words could be taken for the prompt of the console that follows it. Keys that are
// about to be sent mean that the user has seen enough, so there's no need to wait.
pub fn Tracker.rest(edit self, status: Status, has_keys: Bool) {
  claim spares_others(old @outline.running, @outline.running, status.holder)

  output = @last_output else return
  is_settled = status.now - output.now >= settle_time
  if not has_keys and not is_settled { return }
  @last_output = none
  line = @scanner.current_line()
  if not @is_back_at_prompt(line) { @accept_candidate(status.now) }
  if @waiting is some(waiting) { @echo.rest(waiting.row(line), is_settled) }
  if @screen_owner is some(owner) and owner != status.holder and @is_console(status.holder) {
    @scanner.forget_full_screen()  // Its program died without leaving it.
  }

  if output.holder == status.holder
      and not status.hides_lines
      and not @scanner.modes.is_full_screen {
    if not @uncover_prompt(status) { @look_for_prompt(output) }
  }

  @buried = none
  @upper_prompt.clear()

  // A console that rests has read all that was typed ahead. A line that's left was a job's, and an
  // inexact one would match any text.
  if not has_keys and @waiting is some(waiting) and waiting.entered is none {
    @typed.retain(typed => typed.is_exact)
  }
}

pub fn Tracker.read_keys(edit self, keys: [u8], status: Status) {
  claim @outline.running == old @outline.running

  // A password isn't kept.
  claim if status.hides_lines and not keys.is_empty() {
    @typed == old @typed and @typing.draft.text == ""
  }

  if keys.is_empty() { return }
  lines = @typing.push(keys)
  if status.hides_lines or @scanner.modes.is_full_screen {
    @typing.draft = TypedLine {}
    return
  }

  if edit @waiting is some(waiting) {
    if waiting.group != status.holder {
      @typing.draft.is_exact = false  // A key has started a job, such as a file picker.
      return
    }

    waiting.is_used = true
    if waiting.entered is none {
      if not lines.is_empty() {
        waiting.entered = @typed.size
        waiting.entered_at = status.now
      }

      @type_at_prompt(lines.first() else @typing.draft, status.now)
    }
  }

  @typed.extend(lines)
}

// What jobs have printed so far is saved, since the editor believes that those rows are its own.
fn Tracker.type_at_prompt(edit self, take typed: TypedLine, now: MonotonicTime) {
  waiting = @waiting else panic("a prompt is waiting")
  unfinished = @echo.press(typed, waiting.row(@scanner.current_line()), now)
  if waiting.kind is :possible or @echo.may_be_previewing { return }
  @save(@scanner.page.take_above(), now)
  if unfinished is some(text) { @save_text(text, now) }
}

fn Tracker.look_for_prompt(edit self, status: Status) {
  claim spares_others(old @outline.running, @outline.running, status.holder)

  line = @with_upper_prompt(@scanner.current_line())
  if @waiting is some(waiting) {
    is_unchanged = waiting.entered is not none or @echo.is_on(waiting.row(line))
    if waiting.group == status.holder and is_unchanged {
      return @add_notes(replace(edit @upper_prompt, []))
    }

    if not @may_return_to(waiting, line, status) { @dismiss_possible_prompt() }
  }

  typed = @typing.draft.text
  waiting = @prompt_in(line, typed, status) else return
  if @wait_at(waiting, line.id, status) { @keep_shown_draft(waiting.found.typed) }
}

// Whether a prompt's console may still be reading, though the cursor has left the prompt's line.
fn Tracker.may_return_to(self, waiting: Waiting, line: Line, status: Status) -> Bool {
  if not @may_be_reading(waiting, status) or prompts.looks_like_prompt(line.text) { return false }
  (status.is_raw and @echo.may_be_previewing) or (@echo.has_met_job and line.text.is_blank())
}

// A possible prompt needs more to go on than its looks, to outlast a line break.
fn Tracker.may_be_reading(self, waiting: Waiting, status: Status) -> Bool {
  has_keys = waiting.is_used or not @typing.draft.text.is_empty()
  waiting.group == status.holder
    and waiting.is_raw == status.is_raw
    and (has_keys or status.has_local_editor())
}

// The other keys that were typed before the prompt went to a job.
fn Tracker.keep_shown_draft(edit self, shown: Str) {
  @typing.draft = TypedLine { text: shown, is_exact: @typing.draft.is_exact or shown.is_empty() }
}

fn Tracker.look_for_buried_prompt(edit self, line: Line, status: Status) {
  if line.editor_start is not none { @buried = none }
  depth = @consoles.find_last_where(console => console.group == status.holder) else @consoles.size
  console = @consoles.get(depth)
  has_editor = console?.has_editor else line.is_editing
  is_reading = if has_editor { line.is_editing } else { status.has_local_editor() }
  if not is_reading or (has_editor and @buried is not none) or @outline.running.size < depth {
    return
  }

  known = console?.prompt else ""
  found =
    prompts.find_before_output(@with_upper_prompt(line), known, @typing.draft.text) else return
  if @is_left_by_another(line, found) { return }
  kind: PromptKind = if console is none { :possible } else { :known }
  waiting = Waiting { ..Waiting.new(kind, depth, found, line, status), notes: @upper_prompt }
  @buried = Buried { waiting, line, line_before: @scanner.page.previous_line() }
}

// Returns whether a buried prompt is now the one that's waiting.
fn Tracker.uncover_prompt(edit self, status: Status) -> Bool {
  claim spares_others(old @outline.running, @outline.running, status.holder)

  Buried { waiting, line, line_before } = @buried.take() else return false
  current = @scanner.current_line()
  is_reading = if waiting.has_editor {
    current.is_editing
      and current.editor_start is none
      and not prompts.looks_like_prompt(current.text)
  } else {
    status.has_local_editor() and current.text.is_blank()
  }

  if not is_reading or waiting.group != status.holder or @waiting is not none { return false }
  @upper_prompt = waiting.notes
  if not @wait_at(waiting, line_before, status) { return false }
  @keep_shown_draft(waiting.found.typed)
  note = Note { id: line.id, text: line.text, output: @echo.end_line(waiting.row(line)) }
  if edit @waiting is some(now_waiting) and waiting.kind is :possible {
    now_waiting.notes.push(note)
  } else {
    @add_notes([note])
  }

  true
}

fn Tracker.is_left_by_another(self, line: Line, found: Found) -> Bool {
  @handover is some(start) and start.line == line.id and found.output.size < start.offset
}

// The last line of a tall prompt is the editor's from its start.
fn Tracker.with_upper_prompt(self, line: Line) -> Line {
  is_below = line.is_editing and not @upper_prompt.is_empty()
  Line { ..line, editor_start: line.editor_start else if is_below { 0 } else { none } }
}

// A console doesn't rest at its prompt if a command was typed ahead. What vouches for that prompt
// instead is the command after it, so it takes a line editor, which shows the command there.
fn Tracker.look_for_hurried_prompt(edit self, line: Line, status: Status) {
  claim spares_others(old @outline.running, @outline.running, status.holder)

  if @typed.is_empty() or @waiting is not none or not @is_console(status.holder) { return }
  whole = Line { ..@with_upper_prompt(line), cursor: line.text.size }
  for typed in @typed.first_items(max_skipped_lines) {
    if @hurried_prompt_in(whole, typed, status) is some(waiting) {
      _ = @wait_at(waiting, line.id, status)
      return
    }
  }
}

fn Tracker.hurried_prompt_in(self, line: Line, typed: TypedLine, status: Status) -> Waiting? {
  has_editor = line.is_editing and line.editor_start is not none
  is_partial = line.ending is :unfinished
  may_differ = is_partial or (has_editor and not typed.is_exact)
  if not may_differ and not line.text.ends_with(typed.text) { return none }

  waiting = try @prompt_in(line, typed.text, status)
  if @is_left_by_another(line, waiting.found) { return none }
  console = try @consoles.get(waiting.depth)
  prompt = waiting.found.prompt
  is_familiar = prompt == console.prompt
    or waiting.kind is :continuation
    or (has_editor and prompts.looks_like_prompt(prompt))
  if is_familiar and (may_differ or waiting.found.typed == typed.text) { waiting } else { none }
}

fn Tracker.prompt_in(self, line: Line, typed: Str, status: Status) -> Waiting? {
  innermost = @consoles.find_last_where(console => console.group == status.holder)
    else return @new_prompt_in(line, typed, status)

  if @continuation_in(line, typed, innermost) is some(found) {
    return Waiting.new(:continuation, innermost, found, line, status)
  }

  // The consoles behind one ssh share its group, so only their marks tell them apart.
  for depth, console in reverse @consoles {
    if console.group != status.holder { continue }
    found = prompts.find(line, console.prompt, typed) else continue
    if prompts.mark(found.prompt) == prompts.mark(console.prompt) {
      return Waiting.new(:known, depth, found, line, status)
    }
  }

  if status.is_relayed and @new_prompt_in(line, typed, status) is some(nested) { return nested }
  changed = try prompts.find(line, @consoles[innermost].prompt, typed)
  Waiting.new(:known, innermost, changed, line, status)
}

fn Tracker.continuation_in(self, line: Line, typed: Str, depth: Size) -> Found? {
  running = try @outline.running.get(depth)
  if @outline.running.size > depth + 1 or @outline.blocks[running.block].line_count > 0 {
    return none
  }

  found = try prompts.find(line, "", typed)
  if found.prompt == @consoles[depth].prompt or not prompts.is_continuation(found.prompt) {
    return none
  }

  has_output = @scanner.page.above_cursor().any(above => {
    not @upper_prompt.any(note => note.id == above.id)
      and output_of(above, @notes.get(above.id)) is not none
  })

  if has_output { none } else { found }
}

fn Tracker.new_prompt_in(self, line: Line, typed: Str, status: Status) -> Waiting? {
  // A console can only be inside a running command.
  if @waiting is not none or @outline.running.size < @consoles.size { return none }
  found = prompts.find(line, "", typed)
    else try if @consoles.is_empty() { first_prompt(line) } else { none }
  Waiting.new(:possible, @consoles.size, found, line, status)
}

// The program is meant to be a console, so any text that it waits after will do, but a question.
fn first_prompt(line: Line) -> Found? {
  prompt = line.text[..line.cursor]
  if prompt.is_blank() or not prompt.ends_with(" ") or prompt.ends_with("? ") { return none }
  Found { output: "", prompt, typed: "" }
}

fn Waiting.new(
  kind: PromptKind,
  depth: Size,
  take found: Found,
  line: Line,
  status: Status,
) -> Waiting {
  after_cursor = line.text[line.cursor..]
  right_prompt = if after_cursor.starts_with("  ") { after_cursor.trim() } else { "" }
  Waiting {
    kind,
    depth,
    group: status.holder,
    found,
    right_prompt,
    has_editor: line.is_editing,
    is_raw: status.is_raw,
  }
}

// A line editor that redraws the line leaves out the output that was before its prompt.
fn Waiting.after_prompt(self, text: Str) -> Str? {
  text.strip_prefix("{@found.output}{@found.prompt}") else text.strip_prefix(@found.prompt)
}

fn Waiting.command_in(self, line: Line) -> Text {
  (@after_prompt(line.text) else line.text).trim_end().trim_suffix(@right_prompt).trim_end()
}

fn Waiting.row(self, line: Line) -> Row {
  Row {
    id: line.id,
    text: (@after_prompt(line.text) else line.text),
    before_cursor: @after_prompt(line.text[..line.cursor]) else "",
    has_prompt: @after_prompt(line.text) is not none,
  }
}

// This is the only place where text ends a block. Its lines go as far as `last`. Returns false if
// the outline refuses.
fn Tracker.wait_at(edit self, take waiting: Waiting, last: LineId?, status: Status) -> Bool {
  claim spares_others(old @outline.running, @outline.running, status.holder)

  waiting.notes = replace(edit @upper_prompt, [])
  if waiting.kind is not :possible {
    @add_notes(replace(edit waiting.notes, []))
    if last is some(id) { @save(@scanner.page.take_through(id), status.now) }
    @save_text(waiting.found.output, status.now)
    if @waiting is none { @save_under_prompt(waiting, status) }
  }

  if waiting.kind is :known {
    if not @outline.end_at_prompt(waiting.depth, status.holder, status.now) { return false }
    @consoles.truncate(waiting.depth + 1)
    @consoles[waiting.depth].prompt = waiting.found.prompt
  }

  // The console may have more to show of what was typed ahead.
  is_behind = not @typed.is_empty() or @typing.draft != TypedLine { text: waiting.found.typed }
  @echo =
    Echo.new(waiting.found.prompt, waiting.found.typed, if is_behind { :begun } else { :complete })
  @buried = none
  @waiting = waiting
  true
}

fn Tracker.dismiss_possible_prompt(edit self) {
  if @waiting?.kind is some(:possible) { @waiting = none }
}

fn Tracker.read_line(edit self, line: Line, status: Status) {
  claim spares_others(old @outline.running, @outline.running, status.holder)

  if line.is_editing and line.editor_start is none and @repeats_paste(line) {
    return @note(line, none)
  }

  if line.editor_start is not none or not line.is_editing { @upper_prompt.clear() }
  @pasted_command.clear()
  if @waiting is some(waiting) and waiting.candidate is some(candidate) {
    is_still_editing =
      line.is_editing == candidate.line.is_editing and waiting.group == status.holder
    if is_still_editing
        and (@is_back_at_prompt(line) or @ends_command_after(candidate, waiting.row(line), line)) {
      @waiting = Waiting { ..waiting, candidate: none }
    } else if is_still_editing and waiting.entered == @typed.size - 1 {
      @read_interruption(waiting, line)
      return @read_output_line(line)
    } else {
      @accept_candidate(status.now)
    }
  }

  if line.ending is :line_break { @look_for_hurried_prompt(line, status) }
  waiting = @waiting else {
    if line.ending is :line_break { @look_for_buried_prompt(line, status) }
    return @read_output_line(line)
  }

  text = waiting.command_in(line)
  if line.ending is :line_break and @typed_index(waiting, text) is some(index) {
    @read_command(waiting, line, index, status.now)
  } else if @typing.draft.text.has('\n') and @typing.draft.text.contains(text) {
    _ = @echo.end_line(waiting.row(line))
    @note(line, none)
  } else {
    @read_stray_line(waiting, line, status)
  }
}

// Whether the candidate was a job's line that came just before the console showed Enter. Only an
// editor that says it's still editing, or shows more keys, can vouch for a later line than the
// next.
fn Tracker.ends_command_after(self, candidate: Candidate, row: Row, line: Line) -> Bool {
  is_next = candidate.has_job_text and @scanner.page.previous_line() == candidate.line.id
  @echo.ends_command()
    and (is_next or @echo.is_on(row) or (candidate.has_job_text and line.is_editing))
}

fn Tracker.read_command(edit self, waiting: Waiting, line: Line, index: Size, now: MonotonicTime) {
  typed = @typed[index]
  text = waiting.command_in(line)

  // Typed text is only kept if the console is seen to be showing it.
  if line.is_editing
      and typed.text.has('\n')
      and typed.text.contains(text.trim())
      and not text.is_blank() {
    @pasted_command = typed.text
    return @begin(waiting, line, typed.text, index, now)
  }

  if waiting.entered != index { return @begin(waiting, line, text, index, now) }
  row = Row { ..waiting.row(line), text }
  command = @echo.command(row)
  has_job_text = @echo.job_part(row) is not none

  // After a full row, the line feed for End looks like the one for Enter.
  is_in_doubt = if typed.is_exact {
    typed.text.trim() != command.trim() or (has_job_text and not row.has_prompt)
  } else {
    @scanner.below() is :padding
  }

  if not is_in_doubt { return @begin(waiting, line, command, index, now) }
  @scanner.page.erase_lower_rows()  // They're the editor's, whichever way it turns out.
  @read_interruption(
    Waiting { ..waiting, candidate: Candidate { line, command, has_job_text } },
    line,
  )
}

// A line that ends at a prompt, but is no command. It's a draft that was abandoned or is being
// redrawn, a background job's output, or the end of something that only looked like a prompt.
fn Tracker.read_stray_line(edit self, waiting: Waiting, line: Line, status: Status) {
  if waiting.kind is :possible and not @may_be_reading(waiting, status) {
    @waiting = none
    return @read_output_line(line)
  }

  if line.ending is :line_break and not @echo.is_on(waiting.row(line)) { @read_output_line(line) }
  @read_interruption(waiting, line)
}

// Notes which part of a line that ends at a prompt is a job's.
fn Tracker.read_interruption(edit self, take waiting: Waiting, line: Line) {
  row = waiting.row(line)
  is_shared = @echo.is_on(row)
  if is_shared and waiting.candidate is none and @echo.is_interrupted() {
    @scanner.page.erase_lower_rows()
  }

  job = @echo.end_line(row)
  left = @scanner.current_line()
  has_candidate = waiting.candidate is not none
  is_abandoned = not has_candidate and (job else line.text).ends_with("^C")
  is_certain = waiting.kind is not :possible and not has_candidate
  is_empty = line.ending is :cursor_moved or line.text.is_blank()
  if is_abandoned or (is_certain and is_empty) {
    @note(left, none)
  } else if is_shared and line.ending is :overflow {
    if job is none or is_certain { @note(left, job.map(_ => row.text)) }  // It's saved at once.
  } else if is_shared and is_certain {
    @note(left, job)
  } else if is_shared {
    waiting.notes.retain(note => @scanner.page.is_above(note.id))
    waiting.notes.push(Note { id: line.id, text: left.text, output: job })
  }

  @waiting = waiting
}

fn Tracker.repeats_paste(self, line: Line) -> Bool {
  @pasted_command.has('\n') and @pasted_command.contains(line.text.trim())
}

// Which typed line the console has just shown at its prompt, if any. One that was entered at this
// prompt needn't match, since it may come from the history.
fn Tracker.typed_index(self, waiting: Waiting, text: Str) -> Size? {
  if waiting.kind is :possible { return waiting.entered }
  earlier = @typed.first_items(min(waiting.entered else @typed.size, max_skipped_lines))
  earlier.find_where(typed => typed.text.trim_end() == text)
    else waiting.entered
    else earlier.find_where(typed => not typed.is_exact)
}

// Whether the cursor has come back from the candidate, or from below it, to the prompt's line.
fn Tracker.is_back_at_prompt(self, line: Line) -> Bool {
  waiting = @waiting else return false
  candidate = waiting.candidate else return false
  not @scanner.page.is_above(candidate.line.id) and waiting.after_prompt(line.text) is not none
}

fn Tracker.accept_candidate(edit self, now: MonotonicTime) {
  waiting = @waiting else return
  candidate = waiting.candidate else return
  index = waiting.entered else panic("a candidate follows Enter")
  @begin(waiting, candidate.line, candidate.command, index, now)
}

// The console has shown the typed line at `index` as this line.
fn Tracker.begin(
  edit self,
  waiting: Waiting,
  line: Line,
  text: Str,
  index: Size,
  now: MonotonicTime,
) {
  @typed.remove_range(0, index + 1)
  @waiting = none
  @add_notes(waiting.notes)
  @note(line, none)
  @save(@scanner.page.take_through(line.id), now)
  if @scanner.current_line() == line { @scanner.page.forget_line() }
  @notes.retain((id, _) => id == @scanner.page.line.id)
  if waiting.kind is :possible {
    @save_text(waiting.found.output, now)
    @consoles.push(Shell {
      group: waiting.group,
      prompt: waiting.found.prompt,
      has_editor: waiting.has_editor,
    })
  }

  // The echo can be read well after the command has started.
  started = (if waiting.entered == index { waiting.entered_at } else { none }) else now
  if waiting.kind is :continuation {
    @outline.continue_command(text, started)
  } else if not text.is_blank() {
    command = Command { prompt: waiting.found.prompt, text: text.trim() }
    @outline.begin(command, waiting.group, started)
  }
}

fn Tracker.read_output_line(edit self, line: Line) {
  may_be_prompt = line.is_editing and line.ending is :line_break
  if may_be_prompt and line.editor_start is some(start) {
    @upper_prompt.push(Note {
      id: line.id,
      text: line.text,
      output: unless_blank(line.text[..start]),
    })
  } else if may_be_prompt and 0 < @upper_prompt.size < max_upper_prompt_lines {
    @upper_prompt.push(Note { id: line.id, text: line.text, output: none })
  } else {
    @upper_prompt.clear()
  }
}

fn Tracker.note(edit self, line: Line, take output: Text?) {
  @notes[line.id] = Note { id: line.id, text: line.text, output }
}

fn Tracker.add_notes(edit self, notes: [Note]) {
  for note in notes { @notes[note.id] = note }
}

fn output_of(line: Left, note: read Note?) -> Text? {
  if note is some(noted) and noted.text.trim_end() == line.text.trim_end() {
    noted.output
  } else {
    line.text
  }
}

fn unless_blank(text: Str) -> Text? {
  if text.is_blank() { none } else { text }
}

fn Tracker.save(edit self, lines: [Left], now: MonotonicTime) {
  for line in lines {
    text = output_of(line, @notes.swap_remove(line.id)) else continue
    @outline.add_line(text, line.is_piece, now)
  }
}

fn Tracker.save_gone(edit self, now: MonotonicTime) {
  if @waiting?.candidate?.line is some(line) and @scanner.page.is_gone(line.id) {
    @accept_candidate(now)
  }

  @save(@scanner.page.take_gone(), now)
}

fn Tracker.save_text(edit self, text: Str, now: MonotonicTime) {
  if not text.is_blank() { @outline.add_line(text, false, now) }
}

// A job may leave the cursor among its own lines. The one that the prompt is drawn over is lost.
fn Tracker.save_under_prompt(edit self, waiting: Waiting, status: Status) {
  if not @scanner.page.line.is_finished { return }
  if waiting.found.typed.is_empty() { @scanner.page.erase_right() }
  @save(@scanner.page.take_below(), status.now)
}
