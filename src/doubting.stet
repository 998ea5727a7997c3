// The part of the tracker that keeps a command's text, when the output pauses there and it looks
// like a prompt. A builtin or a Python statement runs while its console holds the terminal, so the
// holder doesn't rule that out.
part of tracker

// Text that's only a prompt if a line is entered at it. `text` is its line as far as its end.
data Doubt { line: LineId, text: Text, since: MonotonicTime }

// A console with a line editor has that running at its prompt, unless it has just given it up, as
// at `exec dash`. In any other, it's only worth prompt if the rest of a result mustn't be kept.
fn Tracker.is_doubtful(self, prompt: Prompt, status: Status) -> Bool {
  console = @consoles.get(prompt.depth) else return false
  running = @outline.running.get(prompt.depth) else return false
  if prompt.redraws { return false }
  if console.has_line_editor or (console.is_raw and not status.is_raw) { return true }
  prompt.kind is :known and prompt.text != console.prompt and not @outline.is_kept(running.block)
}

fn Tracker.doubt_prompt(edit self, prompt: Prompt, now: MonotonicTime) {
  (line, text) = (prompt.line, prompt.output_before + prompt.text)
  if @doubt?.line != line or @doubt?.text != text { @doubt = Doubt { line, text, since: now } }
}

// Call this when a line is entered. It isn't entered there if other output has followed, and Enter
// by itself may only be impatience.
fn Tracker.confirm_prompt(edit self, typed: TypedLine, status: Status) {
  claim respects(old self, self, status.holder)

  Doubt { line: id, text, since } = @doubt.take() else return
  line = @scanner.current_line()
  if @waiting is not none or line.id != id or not @is_console(status.holder) { return }
  shown = line.text[..line.cursor].strip_prefix(text) else return
  is_familiar = @consoles.any(console => prompts.mark(console.prompt) == prompts.mark(text))
  if typed.is_exact and (not typed.contains(shown) or (typed.is_empty() and not is_familiar)) {
    return
  }

  start = Line { ..line, text, cursor: text.size }
  prompt = @prompt_in(start, TypedLine.new(), status) else return
  @wait_at(Prompt { ..prompt, shown_keys: shown }, id, Status { ..status, now: since })
  if edit @waiting is some(waiting) { waiting.has_rested = true }
}

// Whether a prompt at which no line was entered was only output. `next` is the one that takes its
// place, or none if its console is gone.
fn Tracker.was_output(self, waiting: Waiting, next: read Prompt?) -> Bool {
  console = @consoles.get(waiting.prompt.depth) else return false
  mark = prompts.mark(waiting.prompt.text)
  is_strange = waiting.prompt.kind is :known and mark != prompts.mark(console.prompt)
  if waiting.entered is not none { return false }
  if next is some(later) and later.depth == waiting.prompt.depth {
    waiting.is_unattended() or (is_strange and mark != prompts.mark(later.text))
  } else {
    is_strange and waiting.is_unattended()
  }
}

// Makes the waiting prompt output again: on its own line if that's still to be saved, or else by
// itself.
fn Tracker.give_back_prompt(edit self, now: MonotonicTime) {
  waiting = @waiting else return
  if edit @notes.get(waiting.prompt.line) is some(note) {
    note.output = waiting.prompt.text + (note.output else "")
  } else {
    @save_text(waiting.prompt.text, now)
  }
}

// Saves what's left of a false prompt that `next` replaces. Returns the output before `next` that
// has yet to be saved.
fn Tracker.replace_prompt(edit self, next: Prompt, now: MonotonicTime) -> Text {
  waiting = @waiting else return next.output_before
  if waiting.prompt.kind is not :possible and next.line == waiting.prompt.line {
    if waiting.prompt.text_after(next.output_before) is some(rest) {
      return waiting.prompt.text + rest
    }

    if next.output_before == waiting.prompt.output_before and next.text == waiting.prompt.text {
      return ""
    }
  }

  if @was_output(waiting, next) { @give_back_prompt(now) }
  next.output_before
}

// Call this when the waiting prompt's console is gone.
fn Tracker.drop_prompt(edit self, now: MonotonicTime) {
  waiting = @waiting else return
  if not @was_output(waiting, none) { return }
  line = @scanner.current_line()
  if line.id == waiting.prompt.line {
    @note(line, line.text.trim_prefix(waiting.prompt.output_before))
  } else {
    @give_back_prompt(now)
  }

  @waiting = none
}

// Nor does it draw a command there, if nothing has been typed.
fn Tracker.is_jobs_copy(self, waiting: Waiting, line: Line) -> Bool {
  is_idle = not waiting.is_used and @typed.is_empty() and waiting.early_draft == TypedLine.new()
  is_idle
    and line.id != waiting.prompt.line
    and line.ending is :line_break
    and waiting.row(line).has_prompt
}
