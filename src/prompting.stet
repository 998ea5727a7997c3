// The part of the tracker that says when to look for a prompt, and in which ways. Text alone never
// makes one, so each way has something else that vouches for it:
//
// - The output has come to rest there (resting.stet). That's the usual way, and the surest.
// - A line that was typed ahead follows it (typing_ahead.stet).
// - Keys such as Up were pressed ahead, and an editor is about to answer them (recalling.stet).
// - Python 3.13's editor has just finished a command there (python_3_13.stet).
//
// The last three can't wait for a rest, since the command may have taken the terminal by then.
// So they're stricter about how the prompt looks. Every way asks `prompt_in` whose prompt it is,
// and ends in `wait_at`. If it's too soon to tell, the text is held as unconfirmed.stet says.
part of tracker

// The moments at which a prompt may be on the cursor's line.
type Occasion =
  | move                   // An editor is about to draw over its line, or leave it for a list.
  | row_break              // It's about to go on to the second line of a command.
  | read_end(read Line)    // A read has ended on this line.
  | line_feed(read Line)   // The line feed after this line may be the answer to Ctrl-X Ctrl-E.
  | line_end(read Line)    // A line feed has ended this line.
  | sheet_end              // Python 3.13's editor has a complete command.
  | rest(Status)           // The output has come to rest, and came with this status.
  | enter(read TypedLine)  // The user has entered this line.

// Each occasion tries its ways in order, and the first prompt that's found is the one.
fn Tracker.look_for_prompt(edit self, occasion: Occasion, status: Status) {
  claim respects(old self, self, status.holder)

  match occasion {
    :move => @wait_if_found(@recalled_prompt(status), status)

    // That command was recalled, and then no typed text can match it, or else it was pasted.
    :row_break => {
      line = @scanner.current_line()
      @wait_if_found(@recalled_prompt(status) else @prompt_before_any_keys(line, status), status)
    }
    :read_end(line) | :line_feed(line) => @wait_if_found(@typed_ahead_prompt(line, status), status)

    // If what follows a prompt isn't a typed line, it may be a job's.
    :line_end(line) => {
      @wait_if_found(@typed_ahead_prompt(line, status), status)
      if @waiting is none { @bury_prompt(line, status) }
    }
    :sheet_end => @wait_at_sheets_prompt(status)

    // A buried prompt came before the cursor's line. A recalled command can be any text, so that's
    // the last resort. If the terminal has changed hands, the last output was another group's.
    :rest(output) => if output.holder == status.holder {
      if not @uncover_prompt(status) { @rest_on_line(output) }
      @wait_if_found(@recalled_prompt(output), output)
    }
    :enter(typed) => @confirm_paused(typed, status)
  }
}

fn Tracker.wait_if_found(edit self, take found: Prompt?, status: Status) {
  proved require if found is some(prompt) { @may_wait_at(prompt, status) }
  claim respects(old self, self, status.holder)

  prompt = take found else return
  line = prompt.line
  @wait_at(prompt, line, status)
}

// Finds text that looks like a prompt, before any of the typed keys, and says whose it would be.
fn Tracker.prompt_in(self, line: Line, typed: TypedLine, status: Status) -> Prompt? {
  claim if result is some(prompt) { @may_wait_at(prompt, status) }

  innermost = @consoles.find_last_where(console => console.group == status.holder)
    else return @new_prompt_in(line, typed, status)

  if @continuation_in(line, typed, innermost) is some(found) {
    return Prompt.new(:continuation, innermost, found, line, status)
  }

  // The consoles behind one ssh share its group, so only their marks tell them apart.
  for depth, console in reverse @consoles {
    if console.group != status.holder { continue }
    found = prompts.find(line, console.prompt, typed) else continue
    if prompts.mark(found.prompt) == prompts.mark(console.prompt) {
      return Prompt.new(:known, depth, found, line, status)
    }
  }

  if status.is_relayed and @new_prompt_in(line, typed, status) is some(nested) { return nested }
  changed = try prompts.find(line, @consoles[innermost].prompt, typed)
  Prompt.new(:known, innermost, changed, line, status)
}

fn Tracker.continuation_in(self, line: Line, typed: TypedLine, depth: Size) -> Found? {
  if @outline.running.size != depth + 1 or not @may_go_on(depth) { return none }

  found = try prompts.find(line, "", typed)
  if not prompts.continues(found.prompt, @consoles[depth].prompt) { return none }

  has_output = @scanner.page.above_cursor().any(above => {
    not @upper_prompt.any(note => note.id == above.id)
      and output_of(above, @notes.get(above.id)) is not none
  })

  if has_output { none } else { found }
}

// Whether the console at this depth may yet ask for the rest of a running block's command.
fn Tracker.may_go_on(self, depth: Size) -> Bool {
  block = @outline.blocks[(@outline.running.get(depth) else return false).block]
  block.line_count == @consoles[depth].early_lines and not block.is_from_external_editor()
}

fn Tracker.new_prompt_in(self, line: Line, typed: TypedLine, status: Status) -> Prompt? {
  // A console can only be inside a running command.
  if @waiting is not none or @outline.running.size < @consoles.size { return none }
  found = prompts.find(line, "", typed)
    else try if @consoles.is_empty() { first_prompt(line) } else { none }
  Prompt.new(:new_console, @consoles.size, found, line, status)
}

// The program is meant to be a console, so any text that it waits after will do, but a question.
fn first_prompt(line: Line) -> Found? {
  prompt = line.text[..line.cursor]
  if prompt.is_blank() or not prompt.ends_with(" ") or prompt.ends_with("? ") { return none }
  Found { output: "", prompt, typed: "" }
}

// Where the cursor was when a group took the terminal. The text before it is another's.
data Handover { holder: Group, line: LineId, offset: Size }

fn Tracker.is_left_by_another(self, line: Line, prompt: Prompt) -> Bool {
  @handover is some(start) and start.line == line.id and prompt.output_before.size < start.offset
}

// The most lines that a prompt can have above the one that's typed on.
const max_upper_prompt_lines = 4

fn Tracker.read_output_line(edit self, line: Line) {
  may_be_prompt = line.is_editing and line.ending is :line_break
  if may_be_prompt and line.editor_start is some(start) {
    output: Text? = if line.text[..start].is_blank() { none } else { line.text[..start] }
    @upper_prompt.push(Note { id: line.id, text: line.text, output })
  } else if may_be_prompt and 0 < @upper_prompt.size < max_upper_prompt_lines {
    @upper_prompt.push(Note { id: line.id, text: line.text, output: none })
  } else {
    @upper_prompt.clear()
  }
}

// The last line of a tall prompt is the editor's from its start.
fn Tracker.with_upper_prompt(self, line: Line) -> Line {
  is_below = line.is_editing and not @upper_prompt.is_empty()
  Line { ..line, editor_start: line.editor_start else if is_below { 0 } else { none } }
}
