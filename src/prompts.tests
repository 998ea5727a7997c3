expect looks_like_prompt(each("$ ", "me@host:~# ", "host% ", ">>> ", "❯ ", "(gdb) ", "In [3]: "))
expect not looks_like_prompt(each("", " ", "Password: ", "Go on? [y/n] ", "50% ", "####", "<a>"))
expect continues(each("> ", "... ", "   ...> ", "dquote> ", "shop-# "), "shop=# ")
expect not continues(each("$ ", ">>> ", "sqlite> ", "shop=# "), each("% ", "shop=# "))
expect [mark("~/a$ "), mark(">>> "), mark("ok: "), mark("")] == ["$", ">>>", "", ""]
expect possible_ends("   ...> a> b", "sqlite> ") == [8, 11]
expect possible_ends("me ~$ echo $ a", "me /$ ") == [6, 13]
expect possible_ends("no break(Pdb) n", "(Pdb) ") == [14]
expect may_be_cut_off(each(">", ">>>", "..."), ">>> ") and not may_be_cut_off("... ", ">>> ")
expect may_run_on(each("a$ echo > ", "> b$ "), "$ ") and not may_run_on("me a$ ", "$ ")

// A | in the text shows where a line editor started.
fn split(text: Str, known: Str, typed: Str = "") -> List<Text>? {
  plain = text.replace("|", "")
  editor_start = text.find('|')
  is_editing = editor_start is not none
  line = Line { text: plain, cursor: plain.size, ending: :unfinished, is_editing, editor_start }
  find(line, known, TypedLine.new(typed)).map(found => [found.output, found.prompt, found.typed])
}

expect split("/tmp$ ", "~$ ") == ["", "/tmp$ ", ""]
expect split("/tmp$", "~$") == ["", "/tmp$", ""]
expect split("no break~$ ", "~$ ") == ["no break", "~$ ", ""]
expect split("no break|/tmp$ ", "~$ ") == ["no break", "/tmp$ ", ""]
expect split("(venv) $ ", "$ ") == ["", "(venv) $ ", ""]
expect split("|your wish: ", "$ ") == ["", "your wish: ", ""]
expect split("host% |", "") == ["", "host% ", ""]
expect split("host% |ls", "host% ", "ls") == ["", "host% ", "ls"]
expect split("$ echo a > ", "$ ", "echo a > b") == ["", "$ ", "echo a > "]
expect split("^[[A|$ make", "$ ") == ["^[[A", "$ ", "make"]
expect split("|a$ make", "b$ ") == ["", "a$ ", "make"]
expect split("... ", "", "  a") == ["", "... ", ""]
expect split("...  ", "", "  a") == ["", "... ", " "]
expect split(each("", "$ 5 each", "working..."), "$ ") is none

test "the parts make up the line" (text: Text, known: Text, typed: Text) {
  if split(text, known, typed) is some(parts) { expect parts.join("") == text.replace("|", "") }
}
