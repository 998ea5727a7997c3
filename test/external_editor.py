#!/usr/bin/env python3
"""A command that's run from an external editor, by Ctrl-X Ctrl-E, gets a block like any other."""
import os
import re
import time

from helpers.keys import ctrl
from helpers.testing import is_missing, run_tests, same, wait_until
from helpers.window import BASH, PROMPT, Window

NAME = "(from the editor)"


def bash_with_editor(editor="true"):
    return Window(f"env -u VISUAL EDITOR='{editor}' {BASH}", rows=24)


def edit(window, draft, at=PROMPT):
    window.send(draft, at=at)
    window.type(ctrl("X") + ctrl("E"))


def test_a_command_that_is_changed_in_vim():
    if is_missing("vim"):
        return
    with bash_with_editor("vim -u NONE") as window:
        window.enter("true")
        edit(window, "seq 2")
        window.wait_for("bash-fc")
        window.type("A 4\x1b:wq\r")
        window.enter("echo after", at=r"4\nme\$")
        same(window.outline(), [
            "true", NAME, "│ seq 2 4", "│ 2", "│ 3", "│ 4", "echo after", "│ after",
        ])


def test_a_console_is_nested_and_ignores_those_keys():
    with bash_with_editor() as window:
        edit(window, "python3 -q")
        edit(window, "6 * ", at=">>>")
        window.type("7\r")
        window.enter("exit()", at="42\n>>>")
        window.enter("echo after")
        same(window.outline(), [
            NAME, "│ python3 -q", "  6 * 7", "  │ 42", "  exit()", "echo after", "│ after",
        ])


def test_two_runs_are_only_compared_by_a_mark():
    with bash_with_editor() as window:
        edit(window, "sleep 1; echo a")
        edit(window, "sleep 1; echo a", at=r"a\nme\$")
        same(window.outline(), [NAME, "│ sleep 1; echo a", "│ a"] * 2)
        screen = window.screen()
        assert len(re.findall(r"editor\) +2 lines +[1-9]\.\ds", screen)) == 2, screen
        window.type("Gd")
        window.wait_for("No earlier run")
        window.type("gmGd")
        window.wait_for("(?i)no difference")


def test_a_job_that_imitates_the_prompt_and_hides_a_password():
    with open("ask.sh", "w") as script:
        script.write("printf 'me$ '; sleep 1; echo b; stty raw -echo; touch hidden; "
                     "head -c 8 >/dev/null; stty sane; echo ok")
    with bash_with_editor() as window:
        edit(window, "sh ask.sh")
        wait_until(lambda: os.path.exists("hidden"))
        time.sleep(0.2)
        window.type("hunter2\r")
        same(window.outline(at=r"ok\nme\$"), [NAME, "│ sh ask.sh", "│ me$ b", "│ ok"])


run_tests(globals())
