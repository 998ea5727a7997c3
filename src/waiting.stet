// The part of the tracker that says what a prompt is, and waits at one for its command.
part of tracker

type PromptKind =
  | known         // A known console wants its next command.
  | continuation  // It wants the rest of the running command.
  | new_console   // A job may be a console too, which is unconfirmed until a line is entered.

// A prompt, as it was found.
data Prompt {
  kind: PromptKind,
  depth: Size,
  group: Group,
  text: Text,
  output_before: Text,  // It had no line break, so the prompt is on its line.
  has_line_editor: Bool,
  is_raw: Bool,
  redraws: Bool,  // Its console draws the line again when the width changes.
  // A later look at the same prompt can correct these three.
  line: LineId,
  shown_keys: Text,  // What the console had shown of the keys that were typed ahead.
  right_prompt: Text,
}

// What has happened since a prompt was found, while it has been waiting for its command.
data Waiting {
  prompt: Prompt,
  early_draft: TypedLine = TypedLine.new(),  // What had been half typed when the wait began.
  has_rested: Bool = false,  // The output has settled at it.
  // What the user has done there.
  is_used: Bool = false,  // They've typed at it.
  has_paste: Bool = false,  // Some of that was a paste of several lines.
  is_redrawn: Bool = false,  // They've had its editor draw the line again.
  entered: Size? = none,  // The first of the typed lines that they entered at it.
  entered_at: MonotonicTime? = none,
  // What the console has shown, that's output unless a command is entered.
  notes: List<Note> = [],
  old_copies: List<Text> = [],  // The copies of a redrawn line that have left the screen.
  // A line that ended after Enter, but isn't what was typed. It's the command unless the console,
  // which may be behind the keys, comes back to it from a preview, or ends the command further on.
  candidate: Candidate? = none,
}

fn Prompt.new(
  kind: PromptKind,
  depth: Size,
  take found: Found,
  line: Line,
  status: Status,
) -> Prompt {
  Found { output, prompt, typed } = take found
  Prompt {
    kind,
    depth,
    group: status.holder,
    text: prompt,
    output_before: output,
    has_line_editor: line.is_editing,
    is_raw: status.is_raw,
    redraws: line.is_editing or status.has_local_line_editor(),
    line: line.id,
    shown_keys: typed,
    right_prompt: right_prompt_in(line),
  }
}

fn right_prompt_in(line: Line) -> Text {
  after_cursor = line.text[line.cursor..]
  if after_cursor.starts_with("  ") { after_cursor.trim() } else { "" }
}

// A line editor that redraws the line leaves out the output that was before its prompt.
fn Prompt.text_after(self, text: Str) -> Str? {
  text.strip_prefix("{@output_before}{@text}") else text.strip_prefix(@text)
}

fn Prompt.command_in(self, line: Line) -> Text {
  (first, rest) = (@text_after(line.text) else line.text).trim_end().cut('\n')
  top = first.trim_end().trim_suffix(@right_prompt).trim_end()
  if rest is some(lower) { "{top}\n{lower}" } else { top }
}

// A console with no line editor only shows another prompt once a key has been pressed.
fn Waiting.is_unattended(self) -> Bool { not @prompt.redraws and not @is_used }

fn Waiting.row(self, line: Line) -> Row {
  if @is_unattended() and line.id != @prompt.line {
    return Row { id: line.id, text: line.text, before_cursor: "", has_prompt: false }
  }

  after = @prompt.text_after(line.text)
  Row {
    id: line.id,
    text: after else line.text,
    before_cursor: @prompt.text_after(line.text[..line.cursor]) else "",
    has_prompt: after is not none,
  }
}

// Whether it's the prompt of the group that holds the terminal, and fits among the running blocks.
spec fn Tracker.may_wait_at(self, prompt: Prompt, status: Status) -> Bool {
  prompt.group == status.holder and @has_place_for(prompt)
}

// This is the only place where text ends a block. That block's lines go as far as `last`.
fn Tracker.wait_at(edit self, take prompt: Prompt, last: LineId?, status: Status) {
  proved require @may_wait_at(prompt, status)
  claim @waiting is some(waiting) and waiting.prompt.depth == old prompt.depth
  claim respects(old self, self, status.holder)

  var upper_lines = replace(edit @upper_prompt, [])
  if prompt.kind is not :new_console {
    @save_before_prompt(prompt, replace(edit upper_lines, []), last, status.now)
  }

  if prompt.kind is :known {
    has_ended = @outline.end_at_prompt(prompt.depth, status.holder, status.now)
    prove has_ended  // The outline only refuses a group that isn't the block's console.
    @consoles.truncate(prompt.depth + 1)
  }

  // An editor takes its prompt to begin the row, and counts columns from there.
  if prompt.redraws and prompt.line == @scanner.page.line.id {
    @scanner.page.set_aside(prompt.output_before.size)
  }

  // The console may have more to show of what was typed ahead.
  is_behind = not @typed.is_empty() or @typing.draft != TypedLine.new(prompt.shown_keys)
  @echo = Echo.new(prompt.text, prompt.shown_keys, if is_behind { :begun } else { :complete })
  @buried = none
  @waiting = Waiting { prompt, early_draft: @typing.draft, notes: upper_lines }
}

fn Tracker.save_before_prompt(
  edit self,
  prompt: Prompt,
  upper_lines: [Note],
  last: LineId?,
  now: MonotonicTime,
) {
  output = @replace_prompt(prompt, now)
  @add_notes(upper_lines)
  if last is some(id) { @save(@scanner.page.take_through(id), now) }
  @save_text(output, now)
  if @waiting is none { @save_under_prompt(prompt, now) }
}

// A job may leave the cursor among its own lines. The one that the prompt is drawn over is lost.
fn Tracker.save_under_prompt(edit self, prompt: Prompt, now: MonotonicTime) {
  if not @scanner.page.line.is_finished { return }
  if prompt.shown_keys.is_empty() and @scanner.ending is none { @scanner.page.erase_right() }
  @save(@scanner.page.take_below(), now)
}

// Call this when the editor has drawn the same prompt on another line.
fn Tracker.move_prompt_to(edit self, line: LineId) {
  if edit @waiting is some(waiting) { waiting.prompt.line = line }
}

// Saves what's left of a false prompt that `next` replaces. Returns the output before `next` that
// has yet to be saved.
fn Tracker.replace_prompt(edit self, next: Prompt, now: MonotonicTime) -> Text {
  waiting = @waiting else return next.output_before
  if waiting.prompt.kind is not :new_console and next.line == waiting.prompt.line {
    if waiting.prompt.text_after(next.output_before) is some(rest) {
      return waiting.prompt.text + rest
    }

    if next.output_before == waiting.prompt.output_before and next.text == waiting.prompt.text {
      return ""
    }
  }

  if @was_output(waiting, next) { @give_back_prompt(now) }
  next.output_before
}

// Call this when the waiting prompt's console is gone.
fn Tracker.drop_prompt(edit self, now: MonotonicTime) {
  waiting = @waiting else return
  if not @was_output(waiting, none) { return }
  line = @scanner.current_line()
  if line.id == waiting.prompt.line {
    @note(line, line.text.trim_prefix(waiting.prompt.output_before))
  } else {
    @give_back_prompt(now)
  }

  @waiting = none
}

// Whether a prompt at which no line was entered was only output. `next` is the one that takes its
// place, or none if its console is gone.
fn Tracker.was_output(self, waiting: Waiting, next: read Prompt?) -> Bool {
  console = @consoles.get(waiting.prompt.depth) else return false
  mark = prompts.mark(waiting.prompt.text)
  is_strange = waiting.prompt.kind is :known and mark != prompts.mark(console.prompt)
  if waiting.entered is not none { return false }
  if next is some(later) and later.depth == waiting.prompt.depth {
    waiting.is_unattended() or (is_strange and mark != prompts.mark(later.text))
  } else {
    is_strange and waiting.is_unattended()
  }
}

// Makes the waiting prompt output again: on its own line if that's still to be saved, or else by
// itself.
fn Tracker.give_back_prompt(edit self, now: MonotonicTime) {
  waiting = @waiting else return
  if edit @notes.get(waiting.prompt.line) is some(note) {
    note.output = waiting.prompt.text + (note.output else "")
  } else {
    @save_text(waiting.prompt.text, now)
  }
}
