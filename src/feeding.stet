// The part of the tracker that tells a line feed that ends a line from an editor's move within its
// command. All of a command's lines stay together as the cursor's line, until Enter ends that.
part of tracker

// A line editor turns bracketed paste off once it has its command.
const line_editor_done_mark = "\u{1b}[?2004l"

type Feed =
  | end
  | next_row                      // The line has wrapped onto that row.
  | next_line(is_readline: Bool)  // It's the next one of a command of several.
  | after_prompt                  // So is this, if the line has a prompt that hasn't been seen yet.
  | to_external_editor            // It ends a draft that the console takes to an external editor.
  | from_sheet                    // It ends the command on the scanner's sheet.

// `after` is the output that follows the place where the scanner has stopped. Returns none if
// it depends on output that hasn't come yet.
fn Tracker.feed(self, after: [u8], status: Status, is_all: Bool) -> Feed? {
  if @scanner.ending is not some(:line_break) { return :end }
  if not @is_command_on_page() { return @feed_on_sheet(after, is_all) }

  if @waiting is some(waiting) and waiting.candidate is none {
    if try @leaves_for_external_editor(waiting, after, status, is_all) {
      return :to_external_editor
    }

    if waiting.prompt.has_line_editor and not @scanner.modes.has_bracketed_paste {
      if @scanner.is_in_readline { return :end }
    } else if @may_be_drawing(waiting, status) {
      is_move = @is_readlines_move(after, is_all) else return none
      if is_move and not @may_be_result(waiting, after) { return :next_line(true) }
      if not is_move and @scanner.is_in_readline { return :end }
    }

    if waiting.entered is none and @is_showing_paste(waiting) { return :next_line(false) }
  } else if @may_be_drawing_ahead(status) or @recalling_console(status) is not none {
    is_move = @is_readlines_move(after, is_all) else return none
    if is_move { return :after_prompt }
  }

  if not @stays_in_line() or try @enters_tall_line(after, is_all) { return :end }
  if @scanner.page.line.cells.has_breaks { :next_line(@scanner.is_in_readline) } else { :next_row }
}

// Readline moves down by a line feed for each row, and then a CR. It prints no CR after the one for
// Enter, and jobs seldom do. Returns none if it's too soon to say.
fn Tracker.is_readlines_move(self, after: [u8], is_all: Bool) -> Bool? {
  var rest = after
  for _ in 0..@scanner.page.rows { rest = rest.strip_prefix("\r\n") else break }
  if not is_all and rest is [] | ['\r'] { return none }
  rest.starts_with("\r") and not rest.starts_with("\r\n")
}

// Whether a console's editor has just started, with keys typed ahead that may give several lines.
fn Tracker.may_be_drawing_ahead(self, status: Status) -> Bool {
  @scanner.modes.has_bracketed_paste
    and @waiting is none
    and @is_console(status.holder)
    and (@scanner.page.line.editor_cell is not none or not @upper_prompt.is_empty())
    and (@typing.draft.may_have_lines() or @typed.any(typed => typed.may_have_lines()))
}

// Whether the console may be drawing a command of several lines.
fn Tracker.may_be_drawing(self, waiting: Waiting, status: Status) -> Bool {
  is_editing = @scanner.modes.has_bracketed_paste
  index = waiting.entered
    else return @echo.may_be_drawing()
      and (waiting.prompt.group == status.holder or not @typed.is_empty())

  if is_editing {
    return @echo.may_be_drawing() or @scanner.page.has_lower_rows()
  }

  @echo.may_be_drawing() and (@scanner.page.line.cells.has_breaks or @typed[index].has_line_break())
}

// A result can begin with CR too, as a progress bar does. So after Enter, if the console doesn't
// say when it's done, a new row has to be the keys', and a move to an old one can't be the last.
fn Tracker.may_be_result(self, waiting: Waiting, after: [u8]) -> Bool {
  if @scanner.modes.has_bracketed_paste { return false }
  index = waiting.entered else return @typed_index(waiting, @command_at(waiting)) is not none
  rows = @scanner.page.line.cells.rows_below()
  if rows == 0 {
    return @typed[index].size_after(@command_at(waiting)) is none | some(0)
  }

  rows == 1 or not after.starts_with("\r\n")
}

// Whether the console has shown the keys as far as one of their line breaks.
fn Tracker.is_showing_paste(self, waiting: Waiting) -> Bool {
  draft = @typing.draft
  if not draft.has_line_break() { return false }
  if @echo.top is not none and @echo.may_be_drawing() { return true }  // We've lost our place.
  @echo.is_at_line_break() or draft.size_after(@command_at(waiting)) is not none
}

fn Tracker.command_at(self, waiting: Waiting) -> Text {
  waiting.prompt.command_in(@scanner.current_line())
}

// Whether a line feed only moves to a lower row of the same line. After a full row, an editor
// prints the same one for End as for Enter.
fn Tracker.stays_in_line(self) -> Bool {
  below = @scanner.below()
  if below is :nothing { return false }
  waiting = @waiting else return below is :text
  if waiting.entered is none and @echo.is_interrupted() { return false }
  below is :text or @typed_index(waiting, @command_at(waiting)) is none
}

// Readline doesn't go down to the end of a line that's taller than the window, so only its mark
// says that a line feed there was for Enter. Returns none if it's too soon to say.
fn Tracker.enters_tall_line(self, after: [u8], is_all: Bool) -> Bool? {
  is_tall = @scanner.page.line.cells.height > @scanner.page.rows
  if not is_tall or @waiting?.entered is none or not @scanner.modes.has_bracketed_paste {
    return false
  }

  if after.is_empty() {
    return if is_all { false } else { none }
  }

  line_editor_done_mark.starts_with(after.first_items(line_editor_done_mark.size))
}

fn Tracker.follow(edit self, feed: Feed, status: Status) {
  claim respects(old self, self, status.holder)

  if feed is :after_prompt {
    @look_for_prompt(:row_break, status)
  } else if @typing.draft.ends_in_tab {
    @look_for_prompt(:move, status)
  }

  match feed {
    :next_row => @scanner.stay_in_line()
    :next_line(is_readline) => @break_row(is_readline)
    :after_prompt if @waiting is not none => @break_row(true)
    :to_external_editor => {
      @begin_from_external_editor(status.now)
      @scanner.end_line()
    }
    :from_sheet => {
      @begin_from_sheet(status)
      @scanner.end_line()
    }
    :after_prompt | :end => {
      if not @is_plain_output(status) { @read_line(@scanner.current_line(), status) }
      @scanner.end_line()
    }
  }
}

// If a console has exited, a line feed that was in doubt was the one for Enter.
fn Tracker.read_last_command(edit self, now: MonotonicTime) {
  if @scanner.ending is none { return }
  waiting = @waiting else return
  index = @typed_index(waiting, @command_at(waiting)) else return
  @read_command(waiting, @scanner.current_line(), index, now)
  @scanner.end_line()
}

fn Tracker.break_row(edit self, is_readline: Bool) {
  @scanner.break_row(is_readline)
  waiting = @waiting else return

  // Rows far below the window's height are no part of a name, and would be slow to read each time.
  is_named = @scanner.page.line.cells.height <= @scanner.page.rows + 2
  @echo.break_row(if is_named { waiting.row(@scanner.current_line()).text } else { none })
}
