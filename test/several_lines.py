#!/usr/bin/env python3
"""A command of several lines is one block, whether it's pasted, edited or recalled."""
from helpers.keys import LEFT, UP, bracketed_paste, ctrl
from helpers.testing import is_missing, run_tests, same
from helpers.window import PROMPT, Window

ECHO = "echo a \\\n  b \\\n  c"


def test_editing_a_paste():
    for edits, name, line in (
        ([" | rev"], ECHO + " | rev", "c b a"),
        ([LEFT] * 6 + ["Q"], "echo a \\\n  bQ \\\n  c", "a bQ c"),
        ([ctrl("A"), "env "], "env " + ECHO, "a b c"),
    ):
        with Window(rows=24) as window:
            window.send("true", "\r", at=PROMPT)
            window.send(bracketed_paste(ECHO), *edits, "\r", at=PROMPT)
            same(window.outline(), ["true", name, f"│ {line}"])


def test_recalling_a_command():
    heredoc = ["cat <<E\none\nE", "│ one"]
    for ups, last in (1, heredoc), (2, ["true"]):
        with Window(rows=24) as window:
            window.send("true", "\r", at=PROMPT)
            window.send("cat <<E", "\r", at=PROMPT)
            window.send("one", "\r", at=">")
            window.send("E", "\r", at=">")
            window.send(*[UP] * ups, "\r", at=PROMPT)
            same(window.outline(), ["true", *heredoc, *last])
            if ups == 1:
                window.wait_for("#3 cat.* same as #2")


def test_a_paste_as_the_first_command():
    for text, expected in (
        ("echo a\n", ["echo a", "│ a"]),
        ("for i in 1 2; do\n\techo $i\ndone", ["for i in 1 2; do\n        echo $i\ndone", "│ 1", "│ 2"]),
    ):
        with Window(rows=24) as window:
            window.send(bracketed_paste(text), "\r", at=PROMPT)
            same(window.outline(), expected)


def test_a_paste_as_a_nested_consoles_first_command():
    for command, prompt, text, leave in (
        ("python3 -q", ">>>", "6 * 7", "exit()"),
        ("sqlite3 db", "sqlite>", "select 6 * 7;", ".exit"),
    ):
        if is_missing(command.split()[0]):
            continue
        with Window(rows=24) as window:
            window.send(command, "\r", at=PROMPT)
            for keys in bracketed_paste(text + "\n"), bracketed_paste(text + "\n"), leave:
                window.send(keys, "\r", at=prompt)
            rows = [row for row in window.outline() if not row.startswith(("│ SQLite", "│ Enter"))]
            same(rows, [command, *[f"  {text}", "  │ 42"] * 2, f"  {leave}"])


def test_a_command_that_is_taller_than_the_window():
    lines = ["echo \\"] + ["\\"] * 5000 + ["end"]
    with Window(rows=24) as window:
        window.wait_for(rf"{PROMPT}\Z")
        window.type(bracketed_paste("\n".join(lines)))
        window.wait_for(r"end\Z")
        window.type(ctrl("A") + "\r")
        window.wait_for(rf"(?m)^end\n{PROMPT}")
        window.tmux("resize-window", "-x", "160")
        window.browse("z", at=r"(?s).*")
        window.wait_for(r"#1 echo \\( ⏎ \\){23} ⏎ … +1 line .*\n│ end\n\n")


run_tests(globals())
