// The part of the tracker that begins a block once a console has shown a line that was entered.
part of tracker

// `has_job_text` says that the line has more than the keys, which may be a job's.
data Candidate { line: Line, command: Text, has_job_text: Bool }

// What a later line says about the candidate.
type Verdict = accepted | rejected | undecided

// A command, or a further line of one.
data Entered { name: Text, is_blank: Bool, is_unwanted: Bool, started: MonotonicTime }

// A command of several lines that has been entered, and that the editor may still be showing.
data Pasted { paste: Paste, block: Size? }

spec fn Tracker.is_waiting_at(self, prompt: Prompt) -> Bool {
  @waiting?.prompt is some(own)
    and (own.kind, own.depth, own.group) == (prompt.kind, prompt.depth, prompt.group)
}

// `lines` are those that the keys finish, which have yet to join the typed ones.
fn Tracker.read_keys_at_prompt(edit self, keys: [u8], lines: [TypedLine], now: MonotonicTime) {
  does_enter_end_command = @does_enter_end_command()
  edit waiting = @waiting else panic("a prompt is waiting")
  waiting.is_used = true
  if waiting.prompt.redraws and may_redraw(keys) { waiting.is_redrawn = true }
  if @typing.draft.has_line_break() { waiting.has_paste = true }
  if not does_enter_end_command {
    if not lines.is_empty() { waiting.entered_at = now }  // The last one will count.
  } else if waiting.entered is none {
    if not lines.is_empty() {
      waiting.entered = @typed.size
      waiting.entered_at = now
    }

    @type_at_prompt(lines.first() else @typing.draft, now)
  }
}

// What jobs have printed so far is saved, since the editor believes that those rows are its own.
fn Tracker.type_at_prompt(edit self, typed: TypedLine, now: MonotonicTime) {
  waiting = @waiting else panic("a prompt is waiting")
  unfinished = @echo.press(typed, waiting.row(@scanner.current_line()), now)
  if @scanner.page.line.cells.has_breaks or @typing.is_undecided() { @echo.expect_answer() }
  if waiting.prompt.kind is :new_console or @echo.may_be_previewing { return }
  @save(@scanner.page.take_above(), now)
  if unfinished is some(text) { @save_text(text, now) }
}

// Returns whether the line is part of the command that was pasted.
fn Tracker.read_pasted_line(edit self, line: Line) -> Bool {
  if not line.is_editing or line.editor_start is not none { return false }
  edit pasted = @pasted else return false
  added = pasted.paste.read(line.text) else return pasted.paste.contains(line.text.trim())
  if @outline.running.last() is some(innermost) and innermost.block == pasted.block {
    @outline.continue_command(added, @outline.blocks[innermost.block].started)
    if @is_unwanted(:after_enter(added, pasted.paste.typed)) { @outline.mark_unwanted() }
  }

  true
}

// Which typed line the console has just shown at its prompt, if any. One that was entered at this
// prompt needn't match, since it may come from the history.
fn Tracker.typed_index(self, waiting: Waiting, text: Str) -> Size? {
  if not @is_command_on_page() { return none }  // Then the text can only be a job's.
  if waiting.prompt.kind is :new_console { return waiting.entered }
  earlier = @typed.first_items(min(waiting.entered else @typed.size, max_skipped_lines))
  earlier.find_where(typed => typed.may_show_as(text))
    else earlier.find_where(typed => typed.has_line_break() and typed.is_command(text))
    else waiting.entered
    else earlier.find_where(typed => not typed.is_exact and not waiting.has_rested)
}

fn Tracker.typed_or_draft(self, index: Size?) -> read TypedLine {
  if index is some(at) { @typed[at] } else { @typing.draft }
}

fn Tracker.read_command(edit self, waiting: Waiting, line: Line, index: Size, now: MonotonicTime) {
  proved require @is_waiting_at(waiting.prompt)

  typed = @typed[index]
  text = waiting.prompt.command_in(line)
  row = Row { ..waiting.row(line), text }
  command = if waiting.entered == index { @echo.command(row) } else { text }
  if line.is_editing
      and typed.has_line_break()
      and typed.contains(text.trim())
      and not text.is_blank() {
    paste = Paste.new(typed, waiting.prompt.text, command, @window())
    @begin(waiting, line, command, index, now)
    @pasted = Pasted { paste, block: @outline.running.last()?.block }
    return
  }

  if waiting.entered != index { return @begin(waiting, line, command, index, now) }
  has_job_text = @echo.job_part(row) is not none

  // After a full row, the line feed for End looks like the one for Enter.
  is_in_doubt = if typed.is_exact {
    not typed.is_command(command) or (has_job_text and command != row.text)
  } else {
    @scanner.below() is :padding
  }

  if not is_in_doubt { return @begin(waiting, line, command, index, now) }
  @scanner.page.erase_lower_rows()  // They're the editor's, whichever way it turns out.
  @set_candidate(Candidate { line, command, has_job_text })
  @read_interruption(line)
}

fn Tracker.set_candidate(edit self, take candidate: Candidate?) {
  if edit @waiting is some(waiting) { waiting.candidate = candidate }
}

// Returns none if there's no candidate.
fn Tracker.verdict_on_candidate(self, line: Line, status: Status) -> Verdict? {
  waiting = try @waiting
  candidate = try waiting.candidate
  is_still_editing =
    line.is_editing == candidate.line.is_editing and waiting.prompt.group == status.holder
  if not is_still_editing { return :accepted }
  if @is_back_at_prompt(line) or @ends_command_after(candidate, waiting.row(line), line) {
    return :rejected
  }

  if waiting.entered == @typed.size - 1 { :undecided } else { :accepted }
}

// Whether the cursor has come back from the candidate, or from below it, to the prompt's line.
fn Tracker.is_back_at_prompt(self, line: Line) -> Bool {
  waiting = @waiting else return false
  candidate = waiting.candidate else return false
  not @scanner.page.is_above(candidate.line.id) and waiting.prompt.text_after(line.text) is not none
}

// Whether the candidate was a job's line that came just before the console showed Enter. Only an
// editor that says it's still editing, or shows more keys, can vouch for a later line than the
// next.
fn Tracker.ends_command_after(self, candidate: Candidate, row: Row, line: Line) -> Bool {
  is_next = candidate.has_job_text and @scanner.page.previous_line() == candidate.line.id
  @echo.ends_command()
    and (is_next or @echo.is_on(row) or (candidate.has_job_text and line.is_editing))
}

fn Tracker.accept_candidate(edit self, now: MonotonicTime) {
  waiting = @waiting else return
  candidate = waiting.candidate else return
  index = waiting.entered else panic("a candidate follows Enter")
  @begin(waiting, candidate.line, candidate.command, index, now)
}

// The console has shown the typed line at `index` as this line.
fn Tracker.begin(
  edit self,
  waiting: Waiting,
  line: Line,
  text: Str,
  index: Size,
  now: MonotonicTime,
) {
  proved require @is_waiting_at(waiting.prompt)
  claim if waiting.prompt.kind is not :continuation and not text.is_blank() {
    @outline.running.size == waiting.prompt.depth + 1
      and @outline.running[waiting.prompt.depth].console == waiting.prompt.group
  }

  name = name_of(waiting.prompt.text, text, @window())
  is_unwanted = @is_unwanted(:at_prompt(waiting, line, name, @typed[index]))
  @typed.remove_range(0, index + 1)

  // The echo can be read well after the command has started.
  started = (if waiting.entered == index { waiting.entered_at } else { none }) else now
  @add_command(
    waiting,
    line,
    Entered { name, is_blank: text.is_blank(), is_unwanted, started },
    now,
  )
}

fn Tracker.add_command(
  edit self,
  waiting: Waiting,
  line: Line,
  entered: Entered,
  now: MonotonicTime,
) {
  proved require @is_waiting_at(waiting.prompt)
  claim if waiting.prompt.kind is not :continuation and not entered.is_blank {
    @outline.running.size == waiting.prompt.depth + 1
      and @outline.running[waiting.prompt.depth].console == waiting.prompt.group
  }

  Entered { name, is_blank, is_unwanted, started } = entered
  @leave_prompt(waiting, line, now)
  if waiting.prompt.kind is :continuation {
    @outline.continue_command(name, started)
  } else if is_blank {
    return
  } else {
    command = Command { prompt: waiting.prompt.text, text: name.trim() }
    @outline.begin(command, waiting.prompt.group, started)
  }

  if is_unwanted { @outline.mark_unwanted() }
  @count_early_lines(waiting.prompt.depth)
}

fn Tracker.count_early_lines(edit self, depth: Size) {
  @consoles[depth].early_lines = @outline.blocks[@outline.running[depth].block].line_count
}

// The prompt and what was typed at it are no output, and what's above them is the earlier block's.
fn Tracker.leave_prompt(edit self, waiting: Waiting, line: Line, now: MonotonicTime) {
  proved require @is_waiting_at(waiting.prompt)
  claim @waiting is none and @buried is none and @outline.running == old @outline.running
  claim @consoles.get(waiting.prompt.depth)?.group == waiting.prompt.group
  claim waiting.prompt.kind is :continuation or @consoles.size == waiting.prompt.depth + 1

  prompt = waiting.prompt
  @waiting = none
  @add_notes(waiting.notes)
  @note(line, none)
  @save(@scanner.page.take_through(line.id), now)
  if @scanner.current_line() == line { @scanner.page.forget_line() }
  @notes.retain((id, _) => @scanner.page.has(id))
  if prompt.kind is :new_console {
    @save_text(prompt.output_before, now)
    @consoles.push(KnownConsole {
      group: prompt.group,
      prompt: prompt.text,
      has_line_editor: prompt.has_line_editor,
      is_raw: prompt.is_raw,
    })
  } else if prompt.kind is :known {
    edit console = @consoles[prompt.depth]
    console.prompt = prompt.text
    console.has_line_editor = prompt.has_line_editor

    // A console that didn't rest there may have changed the mode again before it was looked at.
    console.is_raw = prompt.is_raw or (console.is_raw and not waiting.has_rested)
  }
}
