// The part of the tracker that finds a prompt where the output has come to rest, as it does at most
// of them.
part of tracker

// `status` is the one that came with the last output.
fn Tracker.rest_on_line(edit self, status: Status) {
  claim respects(old self, self, status.holder)

  var line = @with_upper_prompt(@scanner.current_line())
  if @later_prompt_start(line, status.holder) is some(start) {
    line.editor_start = line.editor_start else start
  } else if @waiting is some(waiting) {
    if @is_still_at(waiting, line, status) {
      if waiting.row(line).has_prompt { @move_prompt_to(line.id) }
      return @add_notes(replace(edit @upper_prompt, []))
    }

    if not @may_return_to(waiting, line, status) { @dismiss_new_console(status.now) }
  }

  prompt = @resting_prompt_in(line, status) else return
  if @is_echo_of(@typing.draft, line, prompt) or @is_jobs_text(prompt, line, status) { return }
  if @may_be_paused(prompt, status) { return @hold_paused(prompt, status.now) }
  @wait_at(prompt, line.id, status)
  if @typed.is_empty() { @keep_shown_draft(prompt.shown_keys) }
}

// Whether the console is at the prompt that we're already waiting at.
fn Tracker.is_still_at(self, waiting: Waiting, line: Line, status: Status) -> Bool {
  waiting.prompt.group == status.holder
    and (waiting.entered is not none
      or @echo.is_on(waiting.row(line))
      or waiting.is_drawn_over(line))
}

// Where the console's own prompt begins, if it has come after a false one on the same line.
fn Tracker.later_prompt_start(self, line: Line, holder: Group) -> Size? {
  console = try @console_of(holder)
  before = try line.text[..line.cursor].strip_suffix(console.prompt)
  is_later = match @waiting {
    some(waiting) => waiting.is_unattended() and waiting.prompt.text_after(before) is not none
    none => @paused is some(paused) and paused.line == line.id and before.starts_with(paused.text)
  }

  if is_later { before.size } else { none }
}

// Whether a prompt's console may still be reading, though the cursor has left the prompt's line.
fn Tracker.may_return_to(self, waiting: Waiting, line: Line, status: Status) -> Bool {
  if not @may_be_reading(waiting, status) or prompts.looks_like_prompt(line.text) { return false }
  waiting.is_redrawn
    or (status.is_raw and @echo.may_be_previewing)
    or (@echo.has_met_job and line.text.is_blank())
}

// While typed lines have yet to be shown, the console may have paused anywhere in the next one or
// in its prompt. What's in doubt is left until the line has ended.
fn Tracker.resting_prompt_in(self, line: Line, status: Status) -> Prompt? {
  claim if result is some(prompt) { @may_wait_at(prompt, status) }

  var best = @prompt_in(line, @typing.draft, status)
  is_behind = not @typed.is_empty() or not @typing.draft.is_empty()
  if not is_behind or not @is_console(status.holder) { return best }
  for typed in @typed.first_items(max_skipped_lines) {
    invariant if best is some(prompt) { @may_wait_at(prompt, status) }

    other = @prompt_in(line, typed, status) else continue
    if other.shown_keys.size > (best?.shown_keys.size else -1) { best = other }
  }

  prompt = try best
  known = @consoles.get(prompt.depth)?.prompt else ""
  is_in_doubt = (prompt.kind is :continuation and not @typed.is_empty())
    or prompts.may_be_cut_off(prompt.text, known)
  if is_in_doubt { none } else { prompt }
}

// What the user types for a command to read can look like a prompt. But keys that a job didn't show
// can match a real one's end by chance, so a console's own prompt counts if it's the line's start.
fn Tracker.is_echo_of(self, typed: TypedLine, line: Line, prompt: Prompt) -> Bool {
  shown = line.text[..line.cursor]
  prompt_end = prompt.output_before.size + prompt.text.trim_end().size
  typed.is_end_of(shown)
    and shown.size - typed.size() < prompt_end
    and not (prompt.output_before.is_empty()
      and @consoles.any(console => console.prompt == prompt.text))
}

// An editor doesn't change its prompt for a job's line, so what follows that is the job's too.
fn Tracker.is_jobs_text(self, prompt: Prompt, line: Line, status: Status) -> Bool {
  waiting = @waiting else return false
  waiting.prompt.redraws
    and waiting.prompt.group == status.holder
    and @echo.has_met_job
    and line.editor_start is none
    and line.is_editing == waiting.prompt.has_line_editor
    and prompt.text != waiting.prompt.text
    and prompt.text != (@consoles.get(waiting.prompt.depth)?.prompt else "")
}
