// The part of the tracker that begins a block for the command on the scanner's sheet. Enter may
// only add a line there, so it's the editor that says when a command is complete.
part of tracker

const sheet_done_mark = "\r{line_editor_done_mark}"

// Whether the line feed that the scanner has stopped at is the editor's last, and not a job's.
// Returns none if it's too soon to say.
fn Tracker.leaves_sheet(self, after: [u8], is_all: Bool) -> Bool? {
  if not sheet_done_mark.starts_with(after.first_items(sheet_done_mark.size)) { return false }
  if after.size >= sheet_done_mark.size { return true }
  if is_all { not after.is_empty() and not @typed.is_empty() } else { none }
}

fn Tracker.begin_from_sheet(edit self, status: Status) {
  claim respects(old self, self, status.holder)

  @look_for_prompt(:sheet_end, status)
  sheet = @scanner.sheet.take() else panic("the line feed was on a sheet")
  drawn = sheet.command(@window().columns)
  typed = @take_typed_for(drawn)
  line = @scanner.current_line()
  waiting = @waiting else {
    if typed.is_empty() { @note(line, line.text + drawn.text) }  // It's only a recording.
    return
  }

  is_exact = not typed.is_empty() and typed.all(keys => keys.is_exact)
  text: Text = if drawn.is_tall and not is_exact {
    "…"
  } else if drawn.is_cut {
    "{drawn.text}\n…"
  } else {
    drawn.text
  }

  is_seen_whole = not drawn.is_tall and not drawn.is_cut and not sheet.may_be_garbled
  dont_keep = @outline.dont_keep
  is_unwanted = dont_keep.is_in(drawn.text)
    or (not is_seen_whole and not is_exact and dont_keep.is_used())
    or (not is_seen_whole and typed.any(keys => dont_keep.may_be_typed(keys, false)))
  name = name_of(waiting.prompt.text, text, @window())
  @save_jobs_text(waiting, line, status.now)
  @add_command(
    waiting,
    line,
    Entered {
      name,
      is_blank: text.is_blank(),
      is_unwanted,
      started: waiting.entered_at else status.now,
    },
    status.now,
  )
}

// A console doesn't rest at its prompt if the command was typed ahead.
fn Tracker.wait_at_sheets_prompt(edit self, status: Status) {
  claim respects(old self, self, status.holder)

  text: Text = @scanner.sheet?.prompt else ""
  if @waiting?.prompt.text == text { return }
  @dismiss_new_console(status.now)
  line = @scanner.current_line()
  before = line.text.trim_suffix(text)
  whole = Line {
    ..line,
    text: before + text,
    cursor: before.size + text.size,
    editor_start: before.size,
  }

  prompt = @prompt_in(whole, TypedLine.new(), status) else return
  is_its_console = match @consoles.get(prompt.depth) {
    some(console) => prompts.mark(console.prompt) == prompts.mark(text)
    none => not @typed.is_empty()
  }

  if is_its_console { @wait_at(prompt, line.id, status) }
}

// As many of the typed lines as it takes to make the command's. Any others were typed ahead.
fn Tracker.take_typed_for(edit self, drawn: Drawn) -> List<TypedLine> {
  var count = 0, lines = 0
  while count < @typed.size and (lines <= drawn.text.count("\n") or drawn.is_cut) {
    lines += @typed[count].line_count()
    count += 1
  }

  later = @typed.split_off(count)
  replace(edit @typed, later)
}

// All that follows the prompt on the page is a job's.
fn Tracker.save_jobs_text(edit self, waiting: Waiting, line: Line, now: MonotonicTime) {
  text = waiting.row(line).text
  if text.is_blank() or text == waiting.prompt.output_before { return }
  @add_notes(waiting.notes)
  @save(@scanner.page.take_through(line.id), now)
  @save_text(text, now)
}
