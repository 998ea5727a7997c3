// The part of the tracker that deals with Python 3.13's editor. While that's running, the scanner
// has a sheet for what it draws (sheet.stet), which no other part looks at. It differs from other
// editors in two ways, and the other parts ask about those by the next two functions.
part of tracker

// The page only gets this editor's prompt. So no line there can show a typed one, or vouch for a
// prompt, and any text after the prompt is a job's.
fn Tracker.is_command_on_page(self) -> Bool { @scanner.sheet is none }

// Enter may only add a line in this editor. So it's the editor that says when a command is
// complete, and all the lines that were typed until then are that command's.
fn Tracker.does_enter_end_command(self) -> Bool { @scanner.sheet is none }

const sheet_done_mark = "\r{line_editor_done_mark}"

// The line feed that the scanner has stopped at is either the editor's last, or a job's. Returns
// none if it's too soon to say.
fn Tracker.feed_on_sheet(self, after: [u8], is_all: Bool) -> Feed? {
  if not sheet_done_mark.starts_with(after.first_items(sheet_done_mark.size)) { return :end }
  if after.size >= sheet_done_mark.size { return :from_sheet }
  if not is_all { return none }
  if after.is_empty() or @typed.is_empty() { :end } else { :from_sheet }
}

fn Tracker.begin_from_sheet(edit self, status: Status) {
  claim respects(old self, self, status.holder)

  @look_for_prompt(:sheet_end, status)
  sheet = @scanner.sheet.take() else panic("the line feed was on a sheet")
  drawn = sheet.command(@window().columns)
  typed = @take_typed_for(drawn)
  line = @scanner.current_line()
  waiting = @waiting else {
    if typed.is_empty() { @note(line, line.text + drawn.text) }  // It's only a recording.
    return
  }

  is_exact = not typed.is_empty() and typed.all(keys => keys.is_exact)
  text: Text = if drawn.is_tall and not is_exact {
    "…"
  } else if drawn.is_cut {
    "{drawn.text}\n…"
  } else {
    drawn.text
  }

  is_unwanted = @is_unwanted(:on_sheet(drawn, typed))
  name = name_of(waiting.prompt.text, text, @window())
  @save_jobs_text(waiting, line, status.now)
  @add_command(
    waiting,
    line,
    Entered {
      name,
      is_blank: text.is_blank(),
      is_unwanted,
      started: waiting.entered_at else status.now,
    },
    status.now,
  )
}

// A console doesn't rest at its prompt if the command was typed ahead.
fn Tracker.wait_at_sheets_prompt(edit self, status: Status) {
  claim respects(old self, self, status.holder)

  text: Text = @scanner.sheet?.prompt else ""
  if @waiting?.prompt.text == text { return }
  @dismiss_new_console(status.now)
  line = @scanner.current_line()
  before = line.text.trim_suffix(text)
  whole = Line {
    ..line,
    text: before + text,
    cursor: before.size + text.size,
    editor_start: before.size,
  }

  prompt = @prompt_in(whole, TypedLine.new(), status) else return
  is_its_console = match @consoles.get(prompt.depth) {
    some(console) => prompts.mark(console.prompt) == prompts.mark(text)
    none => not @typed.is_empty()
  }

  if is_its_console { @wait_at(prompt, line.id, status) }
}

// As many of the typed lines as it takes to make the command's. Any others were typed ahead.
fn Tracker.take_typed_for(edit self, drawn: Drawn) -> List<TypedLine> {
  var count = 0, lines = 0
  while count < @typed.size and (lines <= drawn.text.count("\n") or drawn.is_cut) {
    lines += @typed[count].line_count()
    count += 1
  }

  later = @typed.split_off(count)
  replace(edit @typed, later)
}

// All that follows the prompt on the page is a job's.
fn Tracker.save_jobs_text(edit self, waiting: Waiting, line: Line, now: MonotonicTime) {
  text = waiting.row(line).text
  if text.is_blank() or text == waiting.prompt.output_before { return }
  @add_notes(waiting.notes)
  @save(@scanner.page.take_through(line.id), now)
  @save_text(text, now)
}

// If the editor has drawn nothing by the first key at its prompt, the earlier keys went to a job.
fn Tracker.drop_keys_before_sheet(edit self) {
  sheet = @scanner.sheet else panic("there's a sheet")
  if sheet.command(@window().columns).text != "" { return }
  @typed.clear()
  @typing.draft = TypedLine.new()
}

fn Tracker.rest_sheet(edit self, status: Status, is_settled: Bool) {
  edit sheet = @scanner.sheet else return
  if is_settled { sheet.resume() }
  if @waiting?.prompt is some(prompt)
      and prompt.group != status.holder
      and prompt.text == sheet.prompt {
    @close_sheet()  // Its program has died, or has been stopped.
  }
}

// An editor that doesn't finish leaves its sheet open, which would swallow the next console's text.
fn Tracker.close_sheet(edit self) { @scanner.sheet = none }
