// The part of the tracker that finds a prompt for which keys such as Up were pressed ahead. The
// editor draws over its line at once, so the prompt has to be found before the first of those
// moves.
part of tracker

// The console that holds the terminal, if its editor may be about to act on such keys.
fn Tracker.recalling_console(self, status: Status) -> read KnownConsole? {
  if @waiting is not none or @scanner.modes.is_full_screen { return none }
  console = try @console_of(status.holder)

  // Node draws its prompt again each time, and that text is too common in its results.
  if console.prompt == "> " and not console.has_line_editor { return none }
  is_entered = @typed.first_items(max_skipped_lines).any(typed => typed.is_unknown())

  // If Enter was pressed too, the editor may be done by now, and only its marks tell of it.
  is_due = if console.has_line_editor {
    is_entered or (status.is_raw and not @typing.draft.is_exact)
  } else {
    console.is_raw
      and status.has_local_line_editor()
      and (is_entered or (@typed.is_empty() and not @typing.draft.is_exact))
  }

  if is_due { console } else { none }
}

// Whether the bytes begin with one of readline's moves or erasures in a line, or it's too soon to
// say.
fn may_begin_with_move(bytes: [u8]) -> Bool {
  match bytes {
    ['\r', '\n', ..] => false
    ['\r' | 0x08, ..] | [0x1b] => true
    [0x1b, '[', ..] => bytes[2..].first_where(byte => not byte.is_digit()) is none
      | some('A' | 'C' | 'H' | 'K' | 'P' | '@')
    else => false
  }
}

// How many of the bytes come before the next such move.
fn size_before_move(bytes: [u8]) -> Size {
  for at in 1..bytes.size {
    if bytes[at] == '\n' { return at + 1 }
    if may_begin_with_move(bytes[at..]) { return at }
  }

  bytes.size
}

// The same as `print`, but it also stops before each move while such a prompt is due.
fn Tracker.print_to_move(edit self, bytes: [u8], status: Status) -> Size {
  claim respects(old self, self, status.holder)

  console = @recalling_console(status) else {
    @may_show_prompt = true
    return @print(bytes, status.now)
  }

  piece = bytes[..size_before_move(bytes)]
  has_mark = piece.contains(console.prompt.trim_end().bytes.last_items(1))
  if may_begin_with_move(bytes) and replace(edit @may_show_prompt, false) {
    @look_for_prompt(:move, status)
  }

  if has_mark { @may_show_prompt = true }
  @print(piece, status.now)
}

// Looks for the console's prompt, which any text may follow.
fn Tracker.recalled_prompt(self, status: Status) -> Prompt? {
  claim if result is some(prompt) { @may_wait_at(prompt, status) }

  console = try @recalling_console(status)
  if not @is_command_on_page() { return none }
  if console.has_line_editor
      and @scanner.page.line.editor_cell is none
      and @upper_prompt.is_empty() {
    return none
  }

  var line = @with_upper_prompt(@scanner.current_line())
  if not console.has_line_editor { line.editor_start = line.text.find_bytes(console.prompt) }
  typed = @typed.first_where(keys => keys.is_unknown()) else @typing.draft
  @prompt_before(typed, Line { ..line, ending: :unfinished }, status)
}

// Whether such a command has taken the prompt's place, as one that scrolls sideways does.
fn Waiting.is_drawn_over(self, line: Line) -> Bool {
  @prompt.redraws
    and not @early_draft.is_exact
    and line.id == @prompt.line
    and not @row(line).has_prompt
}
