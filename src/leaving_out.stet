// The part of the tracker that decides what `--dont-keep` leaves out of the folder. This is the
// whole rule. A block is left out, with the blocks inside it, if:
//
// 1. Its name has one of the texts, or it's from an external editor and one of its lines may. The
//    outline checks that by itself, whenever it's given a name or a line.
// 2. Its command may have a text that its name lacks (`is_unwanted`).
// 3. Such a command got no block, and joined this one (`leave_out_joined`).
//
// And so that nothing gets to the folder ahead of that decision, or around it:
//
// 4. Nothing of a block is written while its command could go on (`undecided_block`).
// 5. A pause doesn't end a block that's left out (`must_outlast_pause`).
// 6. A draft that has a text is never output (`is_unwanted_draft`).
part of tracker

// How the console showed a command that has been entered, and the keys that made it.
type Showing =
  | at_prompt(waiting: read Waiting, line: read Line, name: Str, typed: read TypedLine)
  | after_enter(added: Str, typed: read TypedLine)  // It's a further line of a paste.
  | on_sheet(drawn: read Drawn, typed: [TypedLine])

// A command that was seen whole is judged by what it is. Any other is judged by its keys too, and
// keys that the console has edited may have made anything.
fn Tracker.is_unwanted(self, showing: Showing) -> Bool {
  @outline.dont_keep.is_used()
    and (@has_text(showing) or (not @is_seen_whole(showing) and @may_be_in_keys(showing)))
}

// Whether the command has a text before it's made into a name, which loses some blanks and lines.
fn Tracker.has_text(self, showing: Showing) -> Bool {
  dont_keep = @outline.dont_keep
  match showing {
    :at_prompt(_, _, _, typed) if typed.is_exact => dont_keep.may_be_typed(typed)
    :at_prompt(waiting, line, _, _) => dont_keep.may_be_shown(waiting.row(line).text)
    :after_enter(_, _) => false  // Its keys were judged with its first line.
    :on_sheet(drawn, _) => dont_keep.is_in(drawn.text)
  }
}

// Whether the screen had all of the command, and nothing else among it.
fn Tracker.is_seen_whole(self, showing: Showing) -> Bool {
  match showing {
    :at_prompt(waiting, line, name, _) =>
      not @is_cut_short(waiting, name) and @is_undisturbed(waiting, line)
    :after_enter(added, _) => not is_cut(added)
    :on_sheet(drawn, _) => not drawn.is_tall and not drawn.is_cut and not drawn.may_be_garbled
  }
}

fn Tracker.may_be_in_keys(self, showing: Showing) -> Bool {
  dont_keep = @outline.dont_keep
  match showing {
    // Keys that came before the prompt may have been cut down to what the screen showed of them.
    :at_prompt(waiting, _, name, typed) => dont_keep.may_be_typed(typed)
      or (@is_cut_short(waiting, name) and dont_keep.may_be_typed(waiting.early_draft))
    :after_enter(_, typed) => dont_keep.may_be_typed(typed)

    // If none of the keys are known, they may have been any.
    :on_sheet(_, typed) => typed.is_empty() or typed.any(keys => dont_keep.may_be_typed(keys))
  }
}

fn Tracker.is_cut_short(self, waiting: Waiting, name: Str) -> Bool {
  may_lack_text(waiting.prompt.text, name, @window())
}

// Whether the line still has its prompt, has no job's text, and hasn't scrolled sideways. The
// prompt may have changed a little, as it does to show vi's mode.
fn Tracker.is_undisturbed(self, waiting: Waiting, line: Line) -> Bool {
  drawn = line.text.trim_prefix(waiting.prompt.output_before)
  ending = prompts.mark(waiting.prompt.text)
  has_prompt = waiting.row(line).has_prompt
    or (not @echo.has_met_job and not ending.is_empty() and drawn.contains("{ending} "))
  has_prompt and not @echo.is_mixed and not is_scrolled(waiting.prompt.text, drawn, @window())
}

// A recalled command gets no block if its job had the terminal before its prompt was read. So the
// block that it joins is left out in its place, unless some of that is in the folder already.
fn Tracker.leave_out_joined(edit self, line: Line) {
  running = @outline.running.last() else return
  if not line.is_editing or not @outline.dont_keep.is_used() { return }
  if @typed.first_items(max_skipped_lines).all(typed => typed.is_exact) { return }
  first = @outline.blocks[running.block].first_span
  is_unwritten = first + 1 == @outline.spans.size and @outline.spans[first].start >= @written_lines
  may_be_drawn_over = line.editor_start is some(start) and start > 0
  if is_unwritten and (may_be_drawn_over or @outline.dont_keep.may_be_shown(line.text)) {
    @outline.mark_unwanted()
  }
}

// The outermost running block whose command may yet get a text that the user doesn't want kept.
pub fn Tracker.undecided_block(self) -> Size? {
  if not @outline.dont_keep.is_used() { return none }
  for depth, running in @outline.running {
    block = @outline.blocks[running.block]
    is_asked_for = @waiting is some(waiting)
      and waiting.prompt.kind is :continuation
      and waiting.prompt.depth == depth
    is_being_shown = block.is_from_external_editor() or @pasted?.block == running.block
    if @may_go_on(depth) or is_asked_for or is_being_shown { return running.block }
  }

  none
}

// Whether the rest of a running block's result would go to another block, and be kept, if this text
// ended it. The console's very prompt has to end it all the same.
fn Tracker.must_outlast_pause(self, prompt: Prompt) -> Bool {
  prompt.kind is :known
    and prompt.text != @consoles[prompt.depth].prompt
    and not @outline.is_kept(@outline.running[prompt.depth].block)
}

// What's typed at a new console's prompt is output if no line is entered. But at a known console's
// editor it never is, so one that has a text isn't here either.
fn Tracker.is_unwanted_draft(self, waiting: Waiting, text: Str) -> Bool {
  draft = waiting.prompt.text_after(text) else return false
  waiting.prompt.redraws and waiting.is_used and @outline.dont_keep.is_in(draft)
}
