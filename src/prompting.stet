// The part of the tracker that finds prompts, and ends blocks at them.
part of tracker

// The most lines that a prompt can have above the one that's typed on.
const max_upper_prompt_lines = 4

// A prompt that a job printed after at once. It counts if its console is still reading keys when
// the output rests, and has shown no other.
data Buried { prompt: Prompt, upper_lines: List<Note>, line: Line, line_before: LineId? }

// Where the cursor was when a group took the terminal. The text before it is another's.
data Handover { holder: Group, line: LineId, offset: Size }

fn Tracker.look_for_prompt(edit self, status: Status) {
  claim respects(old self, self, status.holder)

  var line = @with_upper_prompt(@scanner.current_line())
  if @later_prompt_start(line, status.holder) is some(start) {
    line.editor_start = line.editor_start else start
  } else if @waiting is some(waiting) {
    is_unchanged =
      waiting.entered is not none or @echo.is_on(waiting.row(line)) or waiting.is_drawn_over(line)
    if waiting.prompt.group == status.holder and is_unchanged {
      if waiting.row(line).has_prompt { @move_prompt_to(line.id) }
      return @add_notes(replace(edit @upper_prompt, []))
    }

    if not @may_return_to(waiting, line, status) { @dismiss_possible_prompt(status.now) }
  }

  prompt = @resting_prompt_in(line, status) else return
  if @is_echo_of(@typing.draft, line, prompt) or @is_jobs_text(prompt, line, status) { return }
  if @is_doubtful(prompt, status) { return @doubt_prompt(prompt, status.now) }
  @wait_at(prompt, line.id, status)
  if @typed.is_empty() { @keep_shown_draft(prompt.shown_keys) }
}

// What the user types for a command to read can look like a prompt. But keys that a job didn't show
// can match a real one's end by chance, so a console's own prompt counts if it's the line's start.
fn Tracker.is_echo_of(self, typed: TypedLine, line: Line, prompt: Prompt) -> Bool {
  shown = line.text[..line.cursor]
  prompt_end = prompt.output_before.size + prompt.text.trim_end().size
  typed.is_end_of(shown)
    and shown.size - typed.size() < prompt_end
    and not (prompt.output_before.is_empty()
      and @consoles.any(console => console.prompt == prompt.text))
}

// While typed lines have yet to be shown, the console may have paused anywhere in the next one or
// in its prompt. What's in doubt is left until the line has ended.
fn Tracker.resting_prompt_in(self, line: Line, status: Status) -> Prompt? {
  claim if result is some(prompt) { @may_wait_at(prompt, status) }

  var best = @prompt_in(line, @typing.draft, status)
  is_behind = not @typed.is_empty() or not @typing.draft.is_empty()
  if not is_behind or not @is_console(status.holder) { return best }
  for typed in @typed.first_items(max_skipped_lines) {
    invariant if best is some(prompt) { @may_wait_at(prompt, status) }

    other = @prompt_in(line, typed, status) else continue
    if other.shown_keys.size > (best?.shown_keys.size else -1) { best = other }
  }

  prompt = try best
  known = @consoles.get(prompt.depth)?.prompt else ""
  is_in_doubt = (prompt.kind is :continuation and not @typed.is_empty())
    or prompts.may_be_cut_off(prompt.text, known)
  if is_in_doubt { none } else { prompt }
}

// Whether a prompt's console may still be reading, though the cursor has left the prompt's line.
fn Tracker.may_return_to(self, waiting: Waiting, line: Line, status: Status) -> Bool {
  if not @may_be_reading(waiting, status) or prompts.looks_like_prompt(line.text) { return false }
  waiting.is_redrawn
    or (status.is_raw and @echo.may_be_previewing)
    or (@echo.has_met_job and line.text.is_blank())
}

// A possible prompt needs more to go on than its looks, to outlast a line break.
fn Tracker.may_be_reading(self, waiting: Waiting, status: Status) -> Bool {
  has_keys = waiting.is_used or not @typing.draft.is_empty()
  waiting.prompt.group == status.holder
    and waiting.prompt.is_raw == status.is_raw
    and (has_keys or status.has_local_line_editor())
}

// The other keys that were typed before the prompt went to a job.
fn Tracker.keep_shown_draft(edit self, shown: Str) {
  if @scanner.sheet is not none { return }  // They aren't shown on the page.
  is_exact = @typing.draft.is_exact or shown.is_empty()
  @typing.draft = TypedLine.new(shown)
  @typing.draft.is_exact = is_exact
}

// Or else the console had only paused, and has now shown more of them.
fn Tracker.catch_up_with_draft(edit self, line: Line) {
  edit waiting = @waiting else return
  shown = waiting.row(line).before_cursor
  if waiting.is_used { return }

  // What the editor has drawn for keys such as Up can be any text.
  if not waiting.early_draft.is_exact and not waiting.has_rested and @typed.is_empty() {
    recalled = if waiting.is_drawn_over(line) { line.text } else { shown }
    waiting.prompt.shown_keys = recalled
    waiting.prompt.right_prompt = right_prompt_in(line)
    return @keep_shown_draft(recalled)
  }

  if shown.size <= waiting.prompt.shown_keys.size { return }
  if not waiting.early_draft.starts_with(shown) and not waiting.early_draft.may_show_as(shown) {
    return
  }

  waiting.prompt.shown_keys = shown
  @echo = Echo.new(waiting.prompt.text, shown, :begun)
  if @typed.is_empty() { @keep_shown_draft(shown) }
}

// A user who types at a prompt that has rested sees all that its console has read.
fn Tracker.drop_unshown_keys(edit self) {
  waiting = @waiting else return
  if not waiting.has_rested or waiting.entered is not none { return }
  if @scanner.sheet is some(sheet) {
    if waiting.is_used or sheet.command(@window().columns).text != "" { return }
    @typed.clear()
    @typing.draft = TypedLine.new()
    return
  }

  @typed.retain(typed => typed.is_exact)
  if not waiting.is_used { @keep_shown_draft(waiting.prompt.shown_keys) }
}

// The last line of a tall prompt is the editor's from its start.
fn Tracker.with_upper_prompt(self, line: Line) -> Line {
  is_below = line.is_editing and not @upper_prompt.is_empty()
  Line { ..line, editor_start: line.editor_start else if is_below { 0 } else { none } }
}

fn Tracker.read_output_line(edit self, line: Line) {
  may_be_prompt = line.is_editing and line.ending is :line_break
  if may_be_prompt and line.editor_start is some(start) {
    output: Text? = if line.text[..start].is_blank() { none } else { line.text[..start] }
    @upper_prompt.push(Note { id: line.id, text: line.text, output })
  } else if may_be_prompt and 0 < @upper_prompt.size < max_upper_prompt_lines {
    @upper_prompt.push(Note { id: line.id, text: line.text, output: none })
  } else {
    @upper_prompt.clear()
  }
}

// A console doesn't rest at its prompt if a command was typed ahead. What vouches for that prompt
// instead is the command after it, so it takes a line editor, which shows the command there.
fn Tracker.look_for_hurried_prompt(edit self, line: Line, status: Status) {
  claim respects(old self, self, status.holder)

  is_ahead = not @typed.is_empty() or @is_external_edit_ahead()
  if not is_ahead or not @is_console(status.holder) or @scanner.sheet is not none { return }
  if @waiting is some(waiting)
      and @typed_index(waiting, waiting.prompt.command_in(line)) is not none {
    return
  }

  if line.ending is :line_break and @echoed_prompt_in(line, status) is some(prompt) {
    @wait_at(prompt, line.id, status)
  } else if @waiting is none and (line.is_editing or @must_hurry(line, status)) {
    @look_for_prompt_before(line, status)
  }
}

// Unless an editor marks its prompts, it takes the whole line to tell one from a result. But by
// then a shell may have given the terminal to a job.
fn Tracker.must_hurry(self, line: Line, status: Status) -> Bool {
  console = @console_of(status.holder) else return false
  line.ending is :unfinished
    and not status.is_relayed
    and not console.has_line_editor
    and prompts.is_shells(console.prompt)
}

// Looks for a prompt and then a typed line, in a line that has ended.
fn Tracker.echoed_prompt_in(self, line: Line, status: Status) -> Prompt? {
  claim if result is some(prompt) { @may_wait_at(prompt, status) }

  own = @consoles.filter(console => console.group == status.holder)
  for end in own.flat_map(console => prompts.possible_ends(line.text, console.prompt)).sorted() {
    index = @echoed_index(line.text[end..]) else continue
    start = Line { ..@with_upper_prompt(line), text: line.text[..end], cursor: end }
    prompt = @prompt_in(start, TypedLine.new(), status) else continue
    if @can_precede(prompt, index) and not @is_left_by_another(line, prompt) { return prompt }
  }

  none
}

fn Tracker.echoed_index(self, text: Str) -> Size? {
  @typed.first_items(max_skipped_lines).find_where(typed => typed.may_show_as(text))
    else @typed.first_items(1).find_where(typed => typed.is_unknown())
}

// Whether the typed line at `index` vouches for the prompt. A job may have read those before it,
// but none runs within a command, and a prompt that's quite new needs more to go on.
fn Tracker.can_precede(self, prompt: Prompt, index: Size) -> Bool {
  console = @consoles.get(prompt.depth) else return false
  if prompt.kind is :continuation {
    return index == 0 or @ends_running_command(@typed[index - 1])
  }

  if prompt.text == console.prompt { return true }
  if not console.is_raw
      or not prompts.looks_like_prompt(prompt.text)
      or prompts.continues(prompt.text, console.prompt) {
    return false
  }

  prompts.mark(prompt.text) == prompts.mark(console.prompt)
    or (index == 0 and not @typed[0].looks_like("") and prompt.depth == @consoles.size - 1)
}

// A line stays among the typed ones if an older copy of it, which a job had read, was taken for it.
fn Tracker.ends_running_command(self, typed: TypedLine) -> Bool {
  running = @outline.running.last() else return false
  name = @outline.blocks[running.block].command_text()
  typed.is_command(name.split('\n').last() else "")
}

// Looks for a prompt before a command that was typed ahead, or else before the half-typed one.
fn Tracker.look_for_prompt_before(edit self, line: Line, status: Status) {
  claim respects(old self, self, status.holder)

  whole = Line { ..@with_upper_prompt(line), cursor: line.text.size }
  count = if @typing.draft.asks_for_external_edit() { @typed.size + 1 } else { @typed.size }
  for at in 0..count.clamp(1, max_skipped_lines) {
    if @hurried_prompt_in(whole, @typed.get(at) else @typing.draft, status) is some(prompt) {
      @wait_at(prompt, line.id, status)
      return
    }
  }
}

fn Tracker.hurried_prompt_in(self, line: Line, typed: TypedLine, status: Status) -> Prompt? {
  has_line_editor = line.is_editing and line.editor_start is not none
  is_partial = line.ending is :unfinished
  may_differ = is_partial or (has_line_editor and typed.may_have_lines())
  if not may_differ and not typed.is_end_of(line.text) { return none }

  prompt = try @prompt_in(line, typed, status)
  if @is_left_by_another(line, prompt) { return none }
  console = try @consoles.get(prompt.depth)
  is_in_doubt = prompts.may_be_cut_off(prompt.text, console.prompt)
    or prompts.may_run_on(prompt.text, console.prompt)
  if is_partial and is_in_doubt { return none }
  is_familiar = prompt.text == console.prompt
    or prompt.kind is :continuation
    or (has_line_editor and prompts.looks_like_prompt(prompt.text))
  is_whole = prompt.shown_keys.size == typed.size() and typed.starts_with(prompt.shown_keys)
  if is_familiar and (may_differ or is_whole) { prompt } else { none }
}

fn Tracker.look_for_buried_prompt(edit self, line: Line, status: Status) {
  proved require @waiting is none

  if line.editor_start is not none { @buried = none }
  depth = @consoles.find_last_where(console => console.group == status.holder) else @consoles.size
  console = @consoles.get(depth)
  has_line_editor = console?.has_line_editor else line.is_editing
  is_reading = if has_line_editor { line.is_editing } else { status.has_local_line_editor() }
  if not is_reading or (has_line_editor and @buried is not none) or @outline.running.size < depth {
    return
  }

  known = console?.prompt else ""
  found = prompts.find_before_output(@with_upper_prompt(line), known, @typing.draft) else return
  prompt = Prompt.new(if console is none { :possible } else { :known }, depth, found, line, status)
  if @is_left_by_another(line, prompt) { return }
  if @typed.last() is some(typed) and @is_echo_of(typed, line, prompt) { return }
  line_before = @scanner.page.previous_line()
  @buried = Buried { prompt, upper_lines: @upper_prompt, line, line_before }
}

// Returns whether a buried prompt is now the one that's waiting.
fn Tracker.uncover_prompt(edit self, status: Status) -> Bool {
  claim respects(old self, self, status.holder)

  Buried { prompt, upper_lines, line, line_before } = @buried.take() else return false
  untouched = Waiting { prompt }
  current = @scanner.current_line()

  // If the cursor has come back to keys that were typed ahead, what's below is a preview.
  shown = untouched.row(current).before_cursor
  if current.id == line.id and not shown.is_blank() and @typing.draft.may_show_as(shown) {
    @scanner.page.erase_lower_rows()
  }

  is_reading = if prompt.has_line_editor {
    current.is_editing
      and current.editor_start is none
      and not prompts.looks_like_prompt(current.text)
  } else {
    status.has_local_line_editor() and current.text.is_blank()
  }

  if not is_reading or prompt.group != status.holder or @waiting is not none { return false }
  @upper_prompt = upper_lines
  @wait_at(prompt, line_before, status)
  @keep_shown_draft(prompt.shown_keys)
  note = Note { id: line.id, text: line.text, output: @echo.end_line(untouched.row(line)) }
  if edit @waiting is some(waiting) and prompt.kind is :possible {
    waiting.notes.push(note)
  } else {
    @add_notes([note])
  }

  true
}

fn Tracker.is_left_by_another(self, line: Line, prompt: Prompt) -> Bool {
  @handover is some(start) and start.line == line.id and prompt.output_before.size < start.offset
}

fn Tracker.prompt_in(self, line: Line, typed: TypedLine, status: Status) -> Prompt? {
  claim if result is some(prompt) { @may_wait_at(prompt, status) }

  innermost = @consoles.find_last_where(console => console.group == status.holder)
    else return @new_prompt_in(line, typed, status)

  if @continuation_in(line, typed, innermost) is some(found) {
    return Prompt.new(:continuation, innermost, found, line, status)
  }

  // The consoles behind one ssh share its group, so only their marks tell them apart.
  for depth, console in reverse @consoles {
    if console.group != status.holder { continue }
    found = prompts.find(line, console.prompt, typed) else continue
    if prompts.mark(found.prompt) == prompts.mark(console.prompt) {
      return Prompt.new(:known, depth, found, line, status)
    }
  }

  if status.is_relayed and @new_prompt_in(line, typed, status) is some(nested) { return nested }
  changed = try prompts.find(line, @consoles[innermost].prompt, typed)
  Prompt.new(:known, innermost, changed, line, status)
}

// Whether the console at this depth may yet ask for the rest of a running block's command.
fn Tracker.may_go_on(self, depth: Size) -> Bool {
  block = @outline.blocks[(@outline.running.get(depth) else return false).block]
  block.line_count == @consoles[depth].early_lines and not block.is_from_external_editor()
}

fn Tracker.continuation_in(self, line: Line, typed: TypedLine, depth: Size) -> Found? {
  if @outline.running.size != depth + 1 or not @may_go_on(depth) { return none }

  found = try prompts.find(line, "", typed)
  if not prompts.continues(found.prompt, @consoles[depth].prompt) { return none }

  has_output = @scanner.page.above_cursor().any(above => {
    not @upper_prompt.any(note => note.id == above.id)
      and output_of(above, @notes.get(above.id)) is not none
  })

  if has_output { none } else { found }
}

fn Tracker.new_prompt_in(self, line: Line, typed: TypedLine, status: Status) -> Prompt? {
  // A console can only be inside a running command.
  if @waiting is not none or @outline.running.size < @consoles.size { return none }
  found = prompts.find(line, "", typed)
    else try if @consoles.is_empty() { first_prompt(line) } else { none }
  Prompt.new(:possible, @consoles.size, found, line, status)
}

// The program is meant to be a console, so any text that it waits after will do, but a question.
fn first_prompt(line: Line) -> Found? {
  prompt = line.text[..line.cursor]
  if prompt.is_blank() or not prompt.ends_with(" ") or prompt.ends_with("? ") { return none }
  Found { output: "", prompt, typed: "" }
}

// A possible prompt's lines can't wait to be saved once they're off the screen.
fn Tracker.withhold_old_copies(edit self) {
  edit waiting = @waiting else return
  if not waiting.is_redrawn { return }
  for note in waiting.notes {
    if not @scanner.page.is_gone(note.id) { continue }
    waiting.old_copies.push(note.text.trim_suffix(note.output else ""))
    @notes[note.id] = note
  }

  waiting.notes.retain(note => not @scanner.page.is_gone(note.id))
}

// Its lines are output after all. But a draft at an editor's prompt is never output at a known
// console, so one that mustn't be kept isn't here either.
fn Tracker.dismiss_possible_prompt(edit self, now: MonotonicTime) {
  if @waiting?.prompt.kind is not some(:possible) { return }
  waiting = @waiting.take() else return
  bare = waiting.prompt.output_before + waiting.prompt.text
  for text in waiting.old_copies {
    @save_text(if @is_unwanted_draft(waiting, text) { bare } else { text }, now)
  }

  line = @scanner.current_line()
  for note in waiting.notes + [Note { id: line.id, text: line.text, output: none }] {
    if not @is_unwanted_draft(waiting, note.text.trim_suffix(note.output else "")) { continue }
    @notes[note.id] = Note { ..note, output: bare + (note.output else "") }
  }
}

fn Tracker.is_unwanted_draft(self, waiting: Waiting, text: Str) -> Bool {
  draft = waiting.prompt.text_after(text) else return false
  waiting.prompt.redraws and waiting.is_used and @outline.dont_keep.is_in(draft)
}
