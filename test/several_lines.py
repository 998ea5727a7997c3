#!/usr/bin/env python3
"""A command of several lines is one block, whether it's pasted, edited or recalled."""
import re
import time

from helpers.testing import is_missing, run_tests, same
from helpers.window import PROMPT, Window

UP, LEFT, HOME = "\x1b[A", "\x1b[D", "\x01"
ECHO = "echo a \\\n  b \\\n  c"


def paste(text):
    return "\x1b[200~" + text.replace("\n", "\r") + "\x1b[201~"


def run(window, *steps, at=PROMPT):
    """Waits for the prompt, pauses after each step, and presses Enter."""
    screen = window.wait_for(rf"(?m)^{at}\Z")
    for keys in *steps, "\r":
        window.type(keys)
        window.wait_for(rf"\A(?!{re.escape(screen)}\Z)")  # Or this prompt could pass for the next.
        time.sleep(0.15)


def test_editing_a_paste():
    for edits, name, line in (
        ([" | rev"], ECHO + " | rev", "c b a"),
        ([LEFT] * 6 + ["Q"], "echo a \\\n  bQ \\\n  c", "a bQ c"),
        ([HOME, "env "], "env " + ECHO, "a b c"),
    ):
        with Window(rows=24) as window:
            run(window, "true")
            run(window, paste(ECHO), *edits)
            same(window.outline(), ["true", name, f"│ {line}"])


def test_recalling_a_command():
    heredoc = ["cat <<E\none\nE", "│ one"]
    for ups, last in (1, heredoc), (2, ["true"]):
        with Window(rows=24) as window:
            run(window, "true")
            run(window, "cat <<E")
            run(window, "one", at=">")
            run(window, "E", at=">")
            run(window, *[UP] * ups)
            same(window.outline(), ["true", *heredoc, *last])
            if ups == 1:
                window.wait_for("#3 cat.* same as #2")


def test_a_paste_as_the_first_command():
    for text, expected in (
        ("echo a\n", ["echo a", "│ a"]),
        ("for i in 1 2; do\n\techo $i\ndone", ["for i in 1 2; do\n        echo $i\ndone", "│ 1", "│ 2"]),
    ):
        with Window(rows=24) as window:
            run(window, paste(text))
            same(window.outline(), expected)


def test_a_paste_as_a_nested_consoles_first_command():
    for command, prompt, text, leave in (
        ("python3 -q", ">>>", "6 * 7", "exit()"),
        ("sqlite3 db", "sqlite>", "select 6 * 7;", ".exit"),
    ):
        if is_missing(command.split()[0]):
            continue
        with Window(rows=24) as window:
            run(window, command)
            for keys in paste(text + "\n"), paste(text + "\n"), leave:
                run(window, keys, at=prompt)
            rows = [row for row in window.outline() if not row.startswith(("│ SQLite", "│ Enter"))]
            same(rows, [command, *[f"  {text}", "  │ 42"] * 2, f"  {leave}"])


def test_a_command_that_is_taller_than_the_window():
    lines = ["echo \\"] + ["\\"] * 5000 + ["end"]
    with Window(rows=24) as window:
        window.wait_for(rf"{PROMPT}\Z")
        window.tmux("set-buffer", "\n".join(lines), ";", "paste-buffer", "-p")
        window.wait_for(r"end\Z")
        window.type(HOME + "\r")
        window.wait_for(rf"(?m)^end\n{PROMPT}")
        window.tmux("resize-window", "-x", "160")
        window.browse("z", at=r"(?s).*")
        window.wait_for(r"#1 echo \\( ⏎ \\){23} ⏎ … +1 line .*\n│ end\n\n")


run_tests(globals())
