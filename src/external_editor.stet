// The part of the tracker that begins a block when Ctrl-X Ctrl-E takes a draft to an external
// editor, such as vim. Most consoles ignore those keys, so they only count if the console answers
// by leaving its prompt.
part of tracker

// The draft may not be what runs.
const external_edit_name = "(from the editor)"

fn Tracker.is_external_edit_asked(self) -> Bool {
  @typing.draft.asks_for_external_edit()
    or @typed.first_items(max_skipped_lines).any(typed => typed.asks_for_external_edit())
}

// The prompt then has to be found before its line feed is judged.
fn Tracker.is_external_edit_ahead(self) -> Bool { @waiting is none and @is_external_edit_asked() }

// The typed line whose keys may have asked for that at this prompt, or none for the draft.
fn Tracker.external_edit_index(self, waiting: Waiting) -> Size? {
  shown = @typed_index(waiting, @command_at(waiting)) else return waiting.entered
  if @typed[shown].asks_for_external_edit() { shown } else { waiting.entered }
}

// Whether the line feed that the scanner has stopped at is the answer to those keys. Returns none
// if it's too soon to say.
fn Tracker.leaves_for_external_editor(
  self,
  waiting: Waiting,
  after: [u8],
  status: Status,
  is_all: Bool,
) -> Bool? {
  if not @is_external_edit_asked() { return false }
  index = @external_edit_index(waiting)
  typed = @typed_or_draft(index)
  text = @command_at(waiting)
  if not typed.stops_at_external_edit(text) { return false }

  // A line that was typed earlier comes first, unless it must have gone to a job.
  is_draft = typed.was_at_external_edit(text)
  is_earlier = @typed_index(waiting, text) != index
  if is_earlier and not (waiting.has_rested and is_draft != false) { return false }

  if waiting.prompt.has_line_editor {
    if not @scanner.modes.has_bracketed_paste { return true }
    if not after.is_empty() {
      return line_editor_done_mark.starts_with(after.first_items(line_editor_done_mark.size))
    }

    if not is_all { return none }
  }

  // Without that mark, it's to be told from a job's line, a move to a lower row and node's preview.
  prompt = @consoles.get(waiting.prompt.depth)?.prompt else waiting.prompt.text
  has_left = not status.is_raw or status.holder != waiting.prompt.group
  waiting.prompt.is_raw
    and (is_draft else (@echo.job_part(waiting.row(@scanner.current_line())) is none))
    and @scanner.below() is not :text
    and (has_left or prompts.is_shells(prompt))
}

fn Tracker.begin_from_external_editor(edit self, now: MonotonicTime) {
  waiting = @waiting else panic("a prompt is waiting")
  index = @external_edit_index(waiting)
  typed = @typed_or_draft(index)

  // If the keys were typed ahead, the time until the prompt was another command's.
  asked_at = typed.external_edit_asked_at() else panic("those keys were pressed")
  is_ahead = index != waiting.entered or waiting.early_draft.external_edit_asked_at() == asked_at
  rest = typed.after_external_edit()
  if index is some(at) {
    @typed = [rest] + @typed[at + 1..]
  } else {
    @typed.clear()
    @typing.draft = rest
  }

  @leave_prompt(waiting, @scanner.current_line(), now)
  started = if is_ahead { now } else { asked_at }
  command = Command {
    prompt: waiting.prompt.text,
    text: external_edit_name,
    is_from_external_editor: true,
  }

  if waiting.prompt.kind is :continuation {
    @outline.replace_command(command, started)
  } else {
    @outline.begin(command, waiting.prompt.group, started)
  }
}
