// The part of the tracker that holds text which looks like a prompt, until it's known to be one. No
// block ends meanwhile. There are three kinds, by what's in doubt:
//
// - A `:new_console` prompt: whether the job that shows it is a console at all. It's the only kind
//   that's waited at, so that the keys there are followed. A command that's entered confirms it.
//   Otherwise it's dismissed, and its lines are output.
// - `Buried`: whether the console is still there, since a job has printed after it and ended its
//   line. The next rest decides, by whether the console is reading keys.
// - `Paused`: whether a known console's command is over, or its output has only paused after text
//   such as "db -> ". A line that's entered there confirms it, so it's a key that ends the block.
part of tracker

// `upper_lines` are those of a tall prompt, and `line_before` is the last of the block that it
// ends.
data Buried { prompt: Prompt, upper_lines: List<Note>, line: Line, line_before: LineId? }

// `text` is its line as far as its end.
data Paused { line: LineId, text: Text, since: MonotonicTime }

// A new console's prompt needs more to go on than its looks, to outlast a line break.
fn Tracker.may_be_reading(self, waiting: Waiting, status: Status) -> Bool {
  has_keys = waiting.is_used or not @typing.draft.is_empty()
  waiting.prompt.group == status.holder
    and waiting.prompt.is_raw == status.is_raw
    and (has_keys or status.has_local_line_editor())
}

// The lines at a new console's prompt can't wait to be saved once they're off the screen.
fn Tracker.withhold_old_copies(edit self) {
  edit waiting = @waiting else return
  if not waiting.is_redrawn { return }
  for note in waiting.notes {
    if not @scanner.page.is_gone(note.id) { continue }
    waiting.old_copies.push(note.text.trim_suffix(note.output else ""))
    @notes[note.id] = note
  }

  waiting.notes.retain(note => not @scanner.page.is_gone(note.id))
}

// A new console's prompt wasn't one, so its lines are output after all, but for an unwanted draft.
fn Tracker.dismiss_new_console(edit self, now: MonotonicTime) {
  if @waiting?.prompt.kind is not some(:new_console) { return }
  waiting = @waiting.take() else return
  bare = waiting.prompt.output_before + waiting.prompt.text
  for text in waiting.old_copies {
    @save_text(if @is_unwanted_draft(waiting, text) { bare } else { text }, now)
  }

  line = @scanner.current_line()
  for note in waiting.notes + [Note { id: line.id, text: line.text, output: none }] {
    if not @is_unwanted_draft(waiting, note.text.trim_suffix(note.output else "")) { continue }
    @notes[note.id] = Note { ..note, output: bare + (note.output else "") }
  }
}

// Looks for a prompt at the start of a line that has ended, before a job's text.
fn Tracker.bury_prompt(edit self, line: Line, status: Status) {
  proved require @waiting is none

  if line.editor_start is not none { @buried = none }
  depth = @consoles.find_last_where(console => console.group == status.holder) else @consoles.size
  console = @consoles.get(depth)
  has_line_editor = console?.has_line_editor else line.is_editing
  is_reading = if has_line_editor { line.is_editing } else { status.has_local_line_editor() }
  if not is_reading or (has_line_editor and @buried is not none) or @outline.running.size < depth {
    return
  }

  known = console?.prompt else ""
  found = prompts.find_before_output(@with_upper_prompt(line), known, @typing.draft) else return
  prompt =
    Prompt.new(if console is none { :new_console } else { :known }, depth, found, line, status)
  if @is_left_by_another(line, prompt) { return }
  if @typed.last() is some(typed) and @is_echo_of(typed, line, prompt) { return }
  line_before = @scanner.page.previous_line()
  @buried = Buried { prompt, upper_lines: @upper_prompt, line, line_before }
}

// Returns whether a buried prompt is now the one that's waiting.
fn Tracker.uncover_prompt(edit self, status: Status) -> Bool {
  claim respects(old self, self, status.holder)

  Buried { prompt, upper_lines, line, line_before } = @buried.take() else return false
  untouched = Waiting { prompt }
  current = @scanner.current_line()

  // If the cursor has come back to keys that were typed ahead, what's below is a preview.
  shown = untouched.row(current).before_cursor
  if current.id == line.id and not shown.is_blank() and @typing.draft.may_show_as(shown) {
    @scanner.page.erase_lower_rows()
  }

  is_reading = if prompt.has_line_editor {
    current.is_editing
      and current.editor_start is none
      and not prompts.looks_like_prompt(current.text)
  } else {
    status.has_local_line_editor() and current.text.is_blank()
  }

  if not is_reading or prompt.group != status.holder or @waiting is not none { return false }
  @upper_prompt = upper_lines
  @wait_at(prompt, line_before, status)
  @keep_shown_draft(prompt.shown_keys)
  note = Note { id: line.id, text: line.text, output: @echo.end_line(untouched.row(line)) }
  if edit @waiting is some(waiting) and prompt.kind is :new_console {
    waiting.notes.push(note)
  } else {
    @add_notes([note])
  }

  true
}

// A builtin or a Python statement runs while its console holds the terminal, so the holder doesn't
// rule out a pause. But a console with a line editor has that running at its prompt, unless it has
// just given it up, as at `exec dash`. In any other, it's only worth waiting for `--dont-keep`.
fn Tracker.may_be_paused(self, prompt: Prompt, status: Status) -> Bool {
  console = @consoles.get(prompt.depth) else return false
  if prompt.redraws or prompt.depth >= @outline.running.size { return false }
  console.has_line_editor or (console.is_raw and not status.is_raw) or @must_outlast_pause(prompt)
}

fn Tracker.hold_paused(edit self, prompt: Prompt, now: MonotonicTime) {
  (line, text) = (prompt.line, prompt.output_before + prompt.text)
  if @paused?.line != line or @paused?.text != text { @paused = Paused { line, text, since: now } }
}

// Call this when a line is entered. It isn't entered there if other output has followed, and Enter
// by itself may only be impatience.
fn Tracker.confirm_paused(edit self, typed: TypedLine, status: Status) {
  claim respects(old self, self, status.holder)

  Paused { line: id, text, since } = @paused.take() else return
  line = @scanner.current_line()
  if @waiting is not none or line.id != id or not @is_console(status.holder) { return }
  shown = line.text[..line.cursor].strip_prefix(text) else return
  is_familiar = @consoles.any(console => prompts.mark(console.prompt) == prompts.mark(text))
  if typed.is_exact and (not typed.contains(shown) or (typed.is_empty() and not is_familiar)) {
    return
  }

  start = Line { ..line, text, cursor: text.size }
  prompt = @prompt_in(start, TypedLine.new(), status) else return
  @wait_at(Prompt { ..prompt, shown_keys: shown }, id, Status { ..status, now: since })
  if edit @waiting is some(waiting) { waiting.has_rested = true }
}
