// Tells what a console shows of a command that's being typed from what background jobs print into
// it. Both come down the same terminal, so all there is to go by is the keys and their timing.
import ./page { LineId }
import ./typing { TypedLine }

// A job's line may begin like the keys by chance, and they may be a password. So part of them only
// counts as shown if it comes this soon, is this long, or follows earlier echoes.
const echo_time = 30ms
const telling_bytes = 8

// The name of an edited line of which nothing could be made out.
const unknown_command = "…"

// The line that the cursor is on, without the prompt.
pub data Row { id: LineId, text: Text, before_cursor: Text, has_prompt: Bool }

// We can't foresee what a console prints for a key such as Tab, so whatever comes next is taken
// for its answer. That may take several writes, so it lasts until the output has settled.
pub type Answer = due | begun | complete

data Piece { line: LineId, text: Text }

pub type Echo {
  prompt: Text,
  typed: TypedLine,
  echoed: Text,  // As much of the typed text as the console has shown, taken from its output.
  answer: Answer,
  typed_at: MonotonicTime? = none,
  is_echoing: Bool = false,
  // A busy job's lines can begin with each key of a password in turn. So the console only counts as
  // one that shows keys once the output has stopped at an echo, or an echo is too long for chance.
  shows_keys: Bool,
  doubtful: Text = "",  // Until then, this has what was taken for an echo on this line.
  is_settled: Bool = false,
  pub readonly has_met_job: Bool = false,  // A job has broken off the console's line.
  // The console has moved the cursor by itself, and neither a pause nor a job's line has followed.
  pub readonly may_be_previewing: Bool = false,
  // The last text on this line that isn't known to be the console's, and any CR after it.
  unclaimed: Text = "",
  is_on_line: Bool = false,             // Keys have been typed or shown since the last line ended.
  pub readonly is_mixed: Bool = false,  // A job's text is in the middle of the line.
  begins_with_return: Bool? = none,     // It's none until something is printed on this line.
  has_job_like_readline: Bool = false,  // A job's line has begun with CR since the output settled.
  shown: Text = "",                     // The line as the console last left it.
  pieces: List<Piece> = [],             // The same for the earlier lines that jobs broke off.
  pub readonly top: Text? = none,       // The first rows of a command that has overflowed.
}

// `shown` is what the console already shows after its prompt.
pub fn Echo.new(take prompt: Text, shown: Str, answer: Answer) -> Echo {
  typed = TypedLine.new(shown)
  begins_with_return: Bool? = if answer is :begun { false } else { none }
  Echo {
    prompt,
    typed,
    echoed: shown,
    answer,
    shows_keys: not shown.is_empty(),
    begins_with_return,
    shown,
  }
}

fn Echo.is_complete(self) -> Bool { @echoed.size == @typed.size() }

// How many of the text's first bytes are the keys that have yet to be shown.
fn Echo.match_size(self, text: Str) -> Size { @typed.match_size(@echoed.size, text) }

// Whether the console has drawn on this line, or is about to.
pub fn Echo.is_on(self, row: Row) -> Bool { @is_on_line or @has_shown_on(row) }

fn Echo.has_shown_on(self, row: Row) -> Bool {
  row.has_prompt or @pieces.any(piece => piece.line == row.id)
}

// `typed` is the line after the keys. Returns a job's text that they follow with no line break.
pub fn Echo.press(edit self, take typed: TypedLine, row: Row, now: MonotonicTime) -> Text? {
  @rest(row, false)
  job = if @unclaimed.ends_with("\r") { none } else { @job_text() }
  @is_mixed = @is_mixed or job is not none

  // Text that hasn't settled may yet get its line break, or turn out to be a preview.
  if @is_settled { @unclaimed.clear() } else { @unclaimed.push('\r') }
  @echoed.truncate(@echoed.first_bytes(@typed.shared_size(typed)).size)
  if typed.may_have_lines() { @expect_answer() }
  @typed = typed
  @typed_at = now
  @is_on_line = true
  if @is_settled { job } else { none }
}

// Call this when a command of several lines is too large to hold, and its upper rows are let go.
pub fn Echo.overflow(edit self, row: Row) { @top = @top else row.text }

pub fn Echo.expect_answer(edit self) { @answer = :due }

// Whether a line feed that a CR follows can be taken for readline's.
pub fn Echo.may_be_drawing(self) -> Bool { @answer is not :complete and not @has_job_like_readline }

// Whether all that's been printed is the keys, as far as a line break.
pub fn Echo.is_at_line_break(self) -> Bool { @match_size("\n") > 0 and @job_text() is none }

// Call this when the console goes on to the next line of its command. `shown` is the command so
// far.
pub fn Echo.break_row(edit self, take shown: Text?) {
  if @is_at_line_break() { @echoed.push('\n') }
  if take shown is some(text) { @shown = text }
  @unclaimed.clear()
  @is_on_line = true
}

// `printed` is as the scanner collects it.
pub fn Echo.read(edit self, printed: Str, now: MonotonicTime) {
  @begins_with_return = @begins_with_return else printed.bytes.first().map(byte => byte == '\r')
  is_soon = @typed_at is some(time) and now - time < echo_time
  @is_settled = false
  if printed.has('\u{8}') { @may_be_previewing = true }

  // Text that the cursor backs away from is a suggestion or a preview.
  for part in (@unclaimed + printed).split('\u{8}') {
    var rest = ""
    for at, run in part.split('\r').list() {
      if at > 0 and not rest.is_empty() and not rest.ends_with("\r") { rest.push('\r') }
      after_echo = @claim_echo(run, is_soon)
      if after_echo.size < run.size or not run.is_blank() { rest.clear() }  // It's overwritten.
      rest.add(after_echo)
    }

    @unclaimed = rest
  }
}

// Returns what follows the keys that the run shows.
fn Echo.claim_echo(edit self, run: Str, is_soon: Bool) -> Text {
  // Readline pads a full row with a space, which may have been taken for one that was typed.
  text = if @match_size(" ") > 0 or @echoed.is_empty() { run } else { run.trim_prefix(" ") }
  size = text.first_bytes(@match_size(text)).size
  is_whole = @echoed.size + size == @typed.size()
  is_echo = is_whole or size >= telling_bytes or is_soon or @is_echoing
  if size == 0 or not is_echo { return run }
  @echoed.add(text[..size])
  @is_on_line = true
  if size >= telling_bytes { @shows_keys = true }
  if not @shows_keys { @doubtful.add(text[..size]) }
  text[size..]
}

fn Echo.confirm(edit self, row: Row) {
  if @unclaimed.is_blank() and not @doubtful.is_blank() and row.text.ends_with(@doubtful) {
    @shows_keys = true
  }
}

// Call this after each read of output.
pub fn Echo.look(edit self, row: Row) {
  if not @is_on(row) { return }
  if row.has_prompt and @typed.is_exact and @typed.looks_like(row.before_cursor) {
    @echoed = row.before_cursor.trim_end() + " ".repeat(@typed.size() - @typed.trimmed_size())
    @is_mixed = false
    @unclaimed.clear()
    if not @echoed.is_empty() { @shows_keys = true }
  }

  @confirm(row)
  if @answer is :due and @is_on_line {
    @answer = :begun
    @unclaimed.clear()
  }

  if @unclaimed.is_blank() { @shown = row.text }
}

// Call this when the output pauses.
pub fn Echo.rest(edit self, row: Row, is_settled: Bool) {
  if @is_on(row) and not @unclaimed.ends_with("\r") {
    @unclaimed = @claim_echo(copy @unclaimed, true)
    @confirm(row)
  }

  is_consoles = @answer is not :complete or not @is_complete() or @unclaimed.contains(@prompt)
  if is_consoles and @is_on(row) {
    @unclaimed.clear()
    @shown = row.text
  }

  @is_settled = @is_settled or is_settled
  if is_settled {
    @may_be_previewing = false
    @has_job_like_readline = false
  }

  if is_settled and @answer is :begun { @answer = :complete }
  if @is_complete() and not @shown.is_blank() {
    @is_echoing = true
  } else if is_settled {
    @is_echoing = false
  }
}

fn Echo.job_text(self) -> Text? {
  (text, _) = @unclaimed.trim_chars("\r").cut('\r')  // Only blanks can follow a CR.
  is_redraw = text.strip_prefix(@prompt) is some(rest)
    and (not @typed.is_exact or @typed.starts_with(rest.trim_end()))
  if text.is_blank() or is_redraw { none } else { text }
}

// Whether a line feed now is a job's, and not the console's own move to a lower row of its line.
pub fn Echo.is_interrupted(self) -> Bool {
  @answer is :complete and @is_complete() and @job_text() is not none
}

// Call this when a line ends that isn't the command. Returns the part of it that's a job's.
pub fn Echo.end_line(edit self, row: Row) -> Text? {
  job = @job_part(row)
  if @is_at_line_break() { @echoed.push('\n') }
  if @begins_with_return.take() is some(true) and job is not none { @has_job_like_readline = true }
  if @is_on(row) {
    if job is none {
      @may_be_previewing = true
    } else if @has_shown_on(row) {
      @may_be_previewing = false
      @has_met_job = true
    }

    @pieces.retain(piece => not row.has_prompt and piece.line != row.id)
    @pieces.push(Piece { line: row.id, text: replace(edit @shown, "") })
  }

  @unclaimed.clear()
  @is_on_line = false
  @is_mixed = false
  doubtful = replace(edit @doubtful, "")
  is_consoles = @shows_keys or doubtful.is_empty() or (row.has_prompt and job is none)
  if is_consoles { job } else { doubtful + (job else "") }
}

pub fn Echo.job_part(self, row: Row) -> Text? {
  if @typed_at is not none { return @job_text() }
  text = row.text.trim_prefix(@echoed)
  if text.is_blank() { none } else { text }
}

// Whether the console has shown all of the keys, and the line has nothing else.
pub fn Echo.ends_command(self) -> Bool { @is_complete() and @job_text() is none }

// The command, if it's entered on this row.
pub fn Echo.command(self, row: Row) -> Text {
  // An editor that's wrong about where the cursor is draws over what it has shown.
  is_intact = row.has_prompt and not @is_mixed and row.text.size >= @typed.trimmed_size()
  seems_shown = @typed.is_exact and @is_complete()
  if not is_intact and seems_shown and (@shows_keys or @echoed.is_empty()) { return @echoed }
  if row.has_prompt { return row.text }
  if @top is some(top) { return "{top.trim_end()}\n{unknown_command}" }
  tail = row.text.last_bytes(@typed.trimmed_size())
  if @typed.is_exact and tail.has('\n') and @typed.looks_like(tail) { return tail }
  earlier = @pieces.filter(piece => piece.line != row.id).map(piece => piece.text)
  shown = join_pieces(earlier + [row.text])
  if shown.is_blank() and (seems_shown or not @typed.is_exact) { unknown_command } else { shown }
}

// An editor draws a command of several lines again from its top, so that's not a further piece.
fn join_pieces(pieces: [Text]) -> Text {
  var joined = ""
  for piece in pieces {
    breaks = joined.trim().count("\n")
    if breaks > 0 and piece.trim().count("\n") >= breaks {
      joined = piece
    } else if breaks == 0 or not joined.starts_with(piece.trim()) {
      joined.add(piece)
    }
  }

  joined
}
