// What a prompt looks like. Looks alone never end a block: see tracker.stet for the rest.
import ./scanner { Line }
import ./typing { TypedLine }

const marks: List<Text> = ["$", "#", "%", ">", "❯", "➜", "»", "λ"]

// A line, split into the output that had no line break, the prompt, and the start of a command.
pub data Found { output: Text, prompt: Text, typed: Text }

// The symbols that a prompt ends with, which stay the same when its folder or its clock changes.
pub fn mark(prompt: Str) -> Text {
  word = prompt.trim_end()
  var start: Size = word.size
  while marks.first_where(symbol => word[..start].ends_with(symbol)) is some(last) {
    start -= last.size
  }

  word[start..]
}

pub fn looks_like_prompt(text: Str) -> Bool {
  word = text.strip_suffix(" ") else return false
  if word.strip_suffix("%") is some(number) and number.bytes.last() is some('0'..='9') {
    return false  // It's a percentage.
  }

  is_debugger = word.starts_with("(") and word.ends_with(")") and not word.contains(" ")
  is_notebook = word.starts_with("In [") and word.ends_with("]:")
  is_debugger or is_notebook or not mark(word).is_empty()
}

// Whether it asks for the rest of a command, as in sh, zsh, Python, IPython, sqlite3 and mysql.
fn is_continuation(prompt: Str) -> Bool {
  prompt.trim() is ">" | "->" | "..." | "...:" | "...>"
    or prompt.trim() is "for>" | "if>" | "then>" | "while>" | "heredoc>" | "pipe>"
    or prompt.words().last() is some("quote>" | "dquote>" | "bquote>")
}

// The same at a console whose last prompt is known. Psql changes the = in that, to say what's open.
pub fn continues(prompt: Str, known: Str) -> Bool {
  if prompt == known { return false }
  (database, some(rest)) = known.cut_last('=') else return is_continuation(prompt)
  is_continuation(prompt) or `-('"$*`.chars.any(state => prompt == "{database}{state}{rest}")
}

// Other consoles, such as Python and node, keep the terminal while they run a command.
pub fn is_shells(prompt: Str) -> Bool { not prompt.trim_end().ends_with(">") }

// Whether it may be the start of a prompt whose end is still to be read.
pub fn may_be_cut_off(prompt: Str, known: Str) -> Bool {
  prompt != known
    and (known.starts_with(prompt) or not (prompt.ends_with(" ") or ends_alike(prompt, known)))
}

// Whether it may be a shorter prompt, and the start of a command.
pub fn may_run_on(prompt: Str, known: Str) -> Bool {
  starts = possible_ends(prompt, known).map(end => "{prompt[..end]}")
  prompt != known
    and starts.any(
      start => start != prompt and (looks_like_prompt(start) or is_continuation(start))
    )
}

// Where a prompt may end, if a command follows it: after a word that looks like one, or where the
// known one's end is.
pub fn possible_ends(text: Str, known: Str) -> List<Size> {
  var ends = List<Size>(), at: Size = 0
  if leading_prompt(text) is some(word) { ends.push(word.size) }

  symbols = mark(known)
  ending = if symbols.is_empty() { known } else { known[known.trim_end().size - symbols.size..] }
  while not ending.is_empty() and text[at..].find_bytes(ending) is some(distance) {
    at += distance + ending.size
    ends.push_unique(at)
  }

  ends
}

// The text's first word, if that looks like a prompt.
pub fn leading_prompt(text: Str) -> Str? {
  word = try first_word(text)
  if looks_like_prompt(word) or is_continuation(word) { word } else { none }
}

// It has the blanks before it, and the space after it.
fn first_word(text: Str) -> Str? {
  rest = text.trim_start()
  text[..text.size - rest.size + (try rest.find(' ')) + 1]
}

// Looks for a prompt before the cursor. `known` is the console's last prompt, or empty, and `typed`
// is what the user has typed ahead, of which the console may have shown any start.
pub fn find(line: Line, known: Str, typed: TypedLine) -> Found? {
  editor_start = editor_prompt_start(line, known, typed)
  output = line.text[..editor_start else 0]
  shown = line.text[output.size..line.cursor]
  if editor_start is not none and not known.is_empty() and shown.strip_prefix(known) is some(rest) {
    return Found { output, prompt: known, typed: rest }
  }

  // The space after "..." is the prompt's, even if the keys begin with one.
  var unspaced: Found? = none
  for size in reverse 0..=min(typed.size(), shown.size) {
    keys = shown.last_bytes(size)
    if not typed.starts_with(keys) { continue }
    before_keys = shown[..shown.size - keys.size]
    prompt = if typed.is_exact { before_keys } else { without_indent(before_keys, known) }
    echo = shown[prompt.size..]
    if editor_start is none and output_before(prompt, known) is some(before) {
      return Found { output: before, prompt: known, typed: echo }
    }

    found = Found { output, prompt, typed: echo }
    if looks_like_prompt(prompt) or ends_alike(prompt, known) { return found }
    if is_continuation(prompt) and prompt.ends_with(" ") { return found }
    if is_continuation(prompt) { unspaced = found }
  }

  if unspaced is not none { return unspaced }

  // If a line editor has just started, this is its prompt however it looks. It may have shown a
  // command from its history too.
  if not line.is_editing or line.editor_start is none or shown.is_blank() { return none }
  word = first_word(shown) else shown
  is_continued = not typed.is_exact and is_continuation(word)
  prompt = if is_continued { word } else { cut_at_mark(shown, known) else shown }
  Found { output, prompt, typed: shown[prompt.size..] }
}

// An editor shows blanks for a Tab at the start of a line.
fn without_indent(text: Str, known: Str) -> Str {
  is_indented = text.ends_with("  ") and output_before(text, known) is none
  if is_indented { text.first_bytes(text.trim_end().size + 1) } else { text }
}

// Looks for the console's prompt at the start of a finished line, in which a job's text follows it.
// A new console's has to be a single word.
pub fn find_before_output(line: Line, known: Str, typed: TypedLine) -> Found? {
  if line.is_editing and line.editor_start is none { return none }
  output = line.text[..editor_prompt_start(line, known, typed) else 0]
  shown = line.text[output.size..]
  prompt = if known.is_empty() {
    word = shown[..(try shown.find(' ')) + 1]
    if looks_like_prompt(word) { word } else { return none }
  } else if shown.starts_with(known) {
    known
  } else if line.is_editing {
    try cut_at_mark(shown, known)
  } else {
    return none
  }

  echo = shown[prompt.size..].first_bytes(typed.size())
  is_whole = echo.size == typed.size() and typed.starts_with(echo)
  Found { output, prompt, typed: if is_whole { echo } else { "" } }
}

// The text up to the first mark like the known prompt's, and the space after that.
fn cut_at_mark(text: Str, known: Str) -> Str? {
  ending = "{mark(known)} "
  if ending == " " { none } else { text[..(try text.find_bytes(ending)) + ending.size] }
}

// Readline starts before its prompt, but zsh after it, which says nothing of where it begins.
// Output can look like a prompt too, but then the console's own comes after it.
fn editor_prompt_start(line: Line, known: Str, typed: TypedLine) -> Size? {
  start = try line.editor_start
  if start >= line.cursor { return none }
  (before, after) = (line.text[..start], line.text[start..line.cursor])
  is_own = not known.is_empty()
    and (after.starts_with(known)
      or (ends_alike(after.trim_end(), known.trim_end()) and not typed.starts_with(after)))
  if is_own or not looks_like_prompt(before) { start } else { none }
}

fn output_before(text: Str, known: Str) -> Str? {
  if known.is_empty() { return none }
  before = try text.strip_suffix(known)
  if names_environments(before) { none } else { before }
}

// As "(venv) " does, or "(base) (venv) ".
fn names_environments(text: Str) -> Bool {
  names = text.strip_suffix(") ") else return false
  names.split_text(") ")
    .all(name => name.starts_with("(") and name.bytes.any(byte => byte.is_letter()))
}

fn ends_alike(text: Str, known: Str) -> Bool {
  ending = mark(known)
  not ending.is_empty() and known.ends_with(ending) and text.ends_with(ending)
}
