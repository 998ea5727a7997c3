// The part of the tracker that deals with keys that came before their prompt. A console doesn't
// rest at that prompt, so what vouches for it instead is the command after it. That takes a line
// editor, which shows the command there.
part of tracker

fn Tracker.typed_ahead_prompt(self, line: Line, status: Status) -> Prompt? {
  claim if result is some(prompt) { @may_wait_at(prompt, status) }

  is_ahead = not @typed.is_empty() or @is_external_edit_ahead()
  if not is_ahead or not @is_console(status.holder) or not @is_command_on_page() { return none }
  if @waiting is some(waiting)
      and @typed_index(waiting, waiting.prompt.command_in(line)) is not none {
    return none
  }

  if line.ending is :line_break and @echoed_prompt_in(line, status) is some(prompt) {
    return prompt
  }

  if line.is_editing or @must_hurry(line, status) {
    @prompt_before_any_keys(line, status)
  } else {
    none
  }
}

// Unless an editor marks its prompts, it takes the whole line to tell one from a result. But by
// then a shell may have given the terminal to a job.
fn Tracker.must_hurry(self, line: Line, status: Status) -> Bool {
  console = @console_of(status.holder) else return false
  line.ending is :unfinished
    and not status.is_relayed
    and not console.has_line_editor
    and prompts.is_shells(console.prompt)
}

// Looks for a prompt and then a typed line, in a line that has ended.
fn Tracker.echoed_prompt_in(self, line: Line, status: Status) -> Prompt? {
  claim if result is some(prompt) { @may_wait_at(prompt, status) }

  own = @consoles.filter(console => console.group == status.holder)
  for end in own.flat_map(console => prompts.possible_ends(line.text, console.prompt)).sorted() {
    index = @echoed_index(line.text[end..]) else continue
    start = Line { ..@with_upper_prompt(line), text: line.text[..end], cursor: end }
    prompt = @prompt_in(start, TypedLine.new(), status) else continue
    if @can_precede(prompt, index) and not @is_left_by_another(line, prompt) { return prompt }
  }

  none
}

fn Tracker.echoed_index(self, text: Str) -> Size? {
  @typed.first_items(max_skipped_lines).find_where(typed => typed.may_show_as(text))
    else @typed.first_items(1).find_where(typed => typed.is_unknown())
}

// Whether the typed line at `index` vouches for the prompt. A job may have read those before it,
// but none runs within a command, and a prompt that's quite new needs more to go on.
fn Tracker.can_precede(self, prompt: Prompt, index: Size) -> Bool {
  console = @consoles.get(prompt.depth) else return false
  if prompt.kind is :continuation {
    return index == 0 or @ends_running_command(@typed[index - 1])
  }

  if prompt.text == console.prompt { return true }
  if not console.is_raw
      or not prompts.looks_like_prompt(prompt.text)
      or prompts.continues(prompt.text, console.prompt) {
    return false
  }

  prompts.mark(prompt.text) == prompts.mark(console.prompt)
    or (index == 0 and not @typed[0].looks_like("") and prompt.depth == @consoles.size - 1)
}

// A line stays among the typed ones if an older copy of it, which a job had read, was taken for it.
fn Tracker.ends_running_command(self, typed: TypedLine) -> Bool {
  running = @outline.running.last() else return false
  name = @outline.blocks[running.block].command_text()
  typed.is_command(name.split('\n').last() else "")
}

// Looks for a prompt before a command that was typed ahead, or else before the half-typed one.
fn Tracker.prompt_before_any_keys(self, line: Line, status: Status) -> Prompt? {
  claim if result is some(prompt) { @may_wait_at(prompt, status) }

  if @waiting is not none { return none }
  whole = Line { ..@with_upper_prompt(line), cursor: line.text.size }
  count = if @typing.draft.asks_for_external_edit() { @typed.size + 1 } else { @typed.size }
  for at in 0..count.clamp(1, max_skipped_lines) {
    typed = @typed.get(at) else @typing.draft
    if @prompt_before(typed, whole, status) is some(prompt) { return prompt }
  }

  none
}

// Looks for a familiar prompt, and then as much of these keys as the console has shown.
fn Tracker.prompt_before(self, typed: TypedLine, line: Line, status: Status) -> Prompt? {
  claim if result is some(prompt) { @may_wait_at(prompt, status) }

  has_line_editor = line.is_editing and line.editor_start is not none
  is_partial = line.ending is :unfinished
  may_differ = is_partial or (has_line_editor and typed.may_have_lines())
  if not may_differ and not typed.is_end_of(line.text) { return none }

  prompt = try @prompt_in(line, typed, status)
  if @is_left_by_another(line, prompt) { return none }
  console = try @consoles.get(prompt.depth)
  is_in_doubt = prompts.may_be_cut_off(prompt.text, console.prompt)
    or prompts.may_run_on(prompt.text, console.prompt)
  if is_partial and is_in_doubt { return none }
  is_familiar = prompt.text == console.prompt
    or prompt.kind is :continuation
    or (has_line_editor and prompts.looks_like_prompt(prompt.text))
  is_whole = prompt.shown_keys.size == typed.size() and typed.starts_with(prompt.shown_keys)
  if is_familiar and (may_differ or is_whole) { prompt } else { none }
}

// The other keys that were typed before the prompt went to a job.
fn Tracker.keep_shown_draft(edit self, shown: Str) {
  if not @is_command_on_page() { return }  // Then `shown` says nothing of them.
  is_exact = @typing.draft.is_exact or shown.is_empty()
  @typing.draft = TypedLine.new(shown)
  @typing.draft.is_exact = is_exact
}

// Or else the console had only paused, and has now shown more of them.
fn Tracker.catch_up_with_draft(edit self, line: Line) {
  edit waiting = @waiting else return
  shown = waiting.row(line).before_cursor
  if waiting.is_used { return }

  // What the editor has drawn for keys such as Up can be any text.
  if not waiting.early_draft.is_exact and not waiting.has_rested and @typed.is_empty() {
    recalled = if waiting.is_drawn_over(line) { line.text } else { shown }
    waiting.prompt.shown_keys = recalled
    waiting.prompt.right_prompt = right_prompt_in(line)
    return @keep_shown_draft(recalled)
  }

  if shown.size <= waiting.prompt.shown_keys.size { return }
  if not waiting.early_draft.starts_with(shown) and not waiting.early_draft.may_show_as(shown) {
    return
  }

  waiting.prompt.shown_keys = shown
  @echo = Echo.new(waiting.prompt.text, shown, :begun)
  if @typed.is_empty() { @keep_shown_draft(shown) }
}

// A user who types at a prompt that has rested sees all that its console has read. So earlier keys
// only count if they're shown wherever that console draws its command.
fn Tracker.drop_unshown_keys(edit self) {
  waiting = @waiting else return
  if not waiting.has_rested or waiting.entered is not none { return }
  if @is_command_on_page() {
    @typed.retain(typed => typed.is_exact)
    if not waiting.is_used { @keep_shown_draft(waiting.prompt.shown_keys) }
  } else if not waiting.is_used {
    @drop_keys_before_sheet()
  }
}
