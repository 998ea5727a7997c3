// The part of the tracker that reads a line once it has ended, and says whether it's a command, a
// draft or output.
part of tracker

// What a line is, if it ends while a prompt is waiting.
type Role =
  | command(index: Size)  // It shows the typed line at that index.
  | huge_command          // It's the upper rows of one that's too large to hold.
  | draft                 // The editor has left it, and will go on with it below.
  | stray                 // It's none of those, and some or all of it may be output.

// How much of a stray line is output.
type Share =
  | all
  | only(Text?)
  | only_if_entered(Text?)  // It's all output, unless a command is then entered at this prompt.

fn Tracker.read_line(edit self, line: Line, status: Status) {
  claim respects(old self, self, status.holder)

  if @read_pasted_line(line) { return @note(line, none) }
  if line.editor_start is not none or not line.is_editing { @upper_prompt.clear() }
  @pasted = none
  match @verdict_on_candidate(line, status) {
    none => {}
    some(:accepted) => @accept_candidate(status.now)
    some(:rejected) => @set_candidate(none)
    some(:undecided) => {
      @read_interruption(line)
      return @read_output_line(line)
    }
  }

  if line.ending is :line_break { @look_for_prompt(:line_end(line), status) }
  if @waiting is not none { return @read_line_at_prompt(line, status) }
  @leave_out_joined(line)
  @read_output_line(line)
}

fn Tracker.read_line_at_prompt(edit self, line: Line, status: Status) {
  waiting = @waiting else panic("a prompt is waiting")
  match @role_of(waiting, line) {
    :command(index) => @read_command(waiting, line, index, status.now)
    :huge_command => {
      @echo.overflow(waiting.row(line))
      @note(line, none)
    }
    :draft => {
      _ = @echo.end_line(waiting.row(line))
      @note(line, none)
    }
    :stray => @read_stray_line(waiting, line, status)
  }
}

fn Tracker.role_of(self, waiting: Waiting, line: Line) -> Role {
  text = waiting.prompt.command_in(line)
  if line.ending is :line_break and @typed_index(waiting, text) is some(index) {
    return :command(index)
  }

  if line.ending is :overflow and @is_drawing_huge_command(waiting, line) { return :huge_command }
  is_pasted = @typing.draft.has_line_break() and @typing.draft.contains(text)
  if is_pasted or @is_left_for_list(waiting, line) { :draft } else { :stray }
}

// Whether the rows that a line has to let go of are a command's, which the keys don't give us.
fn Tracker.is_drawing_huge_command(self, waiting: Waiting, line: Line) -> Bool {
  is_recalled = not @typed_or_draft(waiting.entered).is_exact
    and (waiting.row(line).has_prompt or @echo.top is not none)
  @echo.may_be_drawing() and (@scanner.page.line.cells.has_breaks or is_recalled)
}

// Whether the line is one that the editor has left for a list, whatever it had just drawn on it.
fn Tracker.is_left_for_list(self, waiting: Waiting, line: Line) -> Bool {
  has_tab = @typing.draft.ends_in_tab or (waiting.early_draft.ends_in_tab and not waiting.is_used)
  has_tab
    and waiting.prompt.kind is not :new_console
    and @echo.may_be_drawing()
    and waiting.row(line).has_prompt
}

// It's a draft that was abandoned or is being redrawn, a background job's output, or the end of
// something that only looked like a prompt.
fn Tracker.read_stray_line(edit self, waiting: Waiting, line: Line, status: Status) {
  proved require @is_waiting_at(waiting.prompt)

  if waiting.prompt.kind is :new_console and not @may_be_reading(waiting, status) {
    @dismiss_new_console(status.now)
    if @is_editors_draft(waiting) { @note(line, @echo.job_part(waiting.row(line))) }
    return @read_output_line(line)
  }

  if @is_jobs_copy(waiting, line) { return @read_output_line(line) }
  if line.ending is :line_break and not @echo.is_on(waiting.row(line)) { @read_output_line(line) }
  @read_interruption(line)
}

// An editor doesn't draw a command at its prompt, if nothing has been typed.
fn Tracker.is_jobs_copy(self, waiting: Waiting, line: Line) -> Bool {
  is_idle = not waiting.is_used and @typed.is_empty() and waiting.early_draft == TypedLine.new()
  is_idle
    and line.id != waiting.prompt.line
    and line.ending is :line_break
    and waiting.row(line).has_prompt
}

// Notes which part of a line that ends at a prompt is a job's.
fn Tracker.read_interruption(edit self, line: Line) {
  proved require @waiting is not none

  waiting = @waiting else panic("a prompt is waiting")
  row = waiting.row(line)
  is_shared = @echo.is_on(row)
  if is_shared and @is_broken_off(waiting) { @scanner.page.erase_lower_rows() }
  job = @echo.end_line(row)
  left = @scanner.current_line()
  match @share_of(waiting, line, is_shared, job) {
    :all => {}
    :only(output) => @note(left, output)
    :only_if_entered(output) => @withhold(Note { id: line.id, text: left.text, output })
  }
}

// Whether the editor's line has ended partway, so that the rows below are only what it drew there.
fn Tracker.is_broken_off(self, waiting: Waiting) -> Bool {
  waiting.candidate is none and (@echo.is_interrupted() or @scanner.page.line.cells.has_breaks)
}

// `is_shared` says that the console has drawn on the line too, and `job` is the rest of it.
fn Tracker.share_of(self, waiting: Waiting, line: Line, is_shared: Bool, job: Text?) -> Share {
  is_abandoned = waiting.candidate is none and (job else line.text).ends_with("^C")
  is_certain = @is_surely_at_prompt(waiting)
  is_empty = line.ending is :cursor_moved or line.text.is_blank()
  if is_abandoned or (is_certain and is_empty) { return :only(none) }
  if not is_shared { return :all }

  // A huge line is saved at once, so it can't wait for a command.
  if line.ending is :overflow {
    if job is none { return :only(none) }
    return if is_certain { :only(waiting.row(line).text) } else { :all }
  }

  if is_certain { return :only(job) }
  :only_if_entered(if is_empty and waiting.is_redrawn { none } else { job })
}

// Otherwise this may be no console, or the candidate's result may have begun.
fn Tracker.is_surely_at_prompt(self, waiting: Waiting) -> Bool {
  waiting.candidate is none
    and (waiting.prompt.kind is not :new_console or @is_editors_draft(waiting))
}

// Whether the line is a command of several, and can't be a job's that only looks like one.
fn Tracker.is_editors_draft(self, waiting: Waiting) -> Bool {
  (waiting.prompt.has_line_editor or waiting.has_paste) and @scanner.page.line.cells.has_breaks
}

fn Tracker.withhold(edit self, take note: Note) {
  edit waiting = @waiting else panic("a prompt is waiting")
  waiting.notes.retain(earlier => @scanner.page.is_above(earlier.id))
  waiting.notes.push(note)
}
