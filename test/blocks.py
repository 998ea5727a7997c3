#!/usr/bin/env python3
"""Real consoles are divided into the right blocks."""
import os
import time

from helpers.keys import RIGHT, UP, bracketed_paste, ctrl
from helpers.testing import run_tests, same, wait_until, write
from helpers.window import BASH, Window


def test_commands_in_each_shell():
    for shell in BASH, "dash":
        with Window(shell) as window:
            window.enter("echo one", "printf two", "sleep 1", "seq 2", "seq 2", "for i in a b")
            window.enter("do echo $i; done", at=">")
            same(window.outline(), [
                "echo one", "│ one", "printf two", "│ two", "sleep 1",
                "seq 2", "│ 1", "│ 2", "seq 2", "│ 1", "│ 2",
                "for i in a b\ndo echo $i; done", "│ a", "│ b",
            ])
            window.wait_for(r"sleep 1 +0 lines +\d+\.\ds\n(.*\n)*.*same as #4")


def test_line_editing_and_history():
    with Window() as window:
        window.enter("echo " + "x" * 90 + " >/dev/null; echo long")
        window.wait_for(r"long\nme\$\Z")
        window.type("abandoned")
        window.wait_for("abandoned")
        window.type(ctrl("C"))
        window.wait_for(r"\^C\nme\$\Z")
        window.type(f"{UP}{ctrl('A')}{RIGHT * 4} ok;: \x1bf{ctrl('K')}\r")
        window.wait_for(r"ok\nme\$\Z")
        window.type(bracketed_paste("echo a\necho b"))
        window.wait_for(r"echo b\Z")
        window.type("\r")
        window.wait_for(r"b\nme\$\Z")
        rows = window.outline()
        same([row[:14] for row in rows], [
            "echo xxxxxxxxx", "│ long", "echo ok;:  xxx", "│ ok", "echo a\necho b", "│ a", "│ b",
        ])


def test_a_paste_that_is_sent_with_its_enter():
    with Window() as window:
        window.wait_for(r"me\$\Z")
        window.type(bracketed_paste("echo a\n\necho b\necho c") + "\r")
        window.wait_for(r"\nc\nme\$\Z")
        same(window.outline(), ["echo a\n\necho b\necho c", "│ a", "│ b", "│ c"])


def test_a_tall_prompt_that_changes():
    with Window(prompt=r"[\t]\n\#$ ") as window:
        window.enter("echo a", at=r"1\$")
        window.enter("echo b", at=r"2\$")
        same(window.outline(at=r"3\$"), ["echo a", "│ a", "echo b", "│ b"])


def test_a_job_that_imitates_the_prompt():
    with open("imitate", "w") as script:
        script.write(r"""printf '\033[?2004hme$ '; sleep .3; printf 'ls\nme$ '; touch shown
            until [ -e go ]; do sleep .05; done; echo done""")
    with Window() as window:
        window.enter("sh imitate")
        wait_until(lambda: os.path.exists("shown"))
        time.sleep(0.3)
        assert "running" in window.browse()
        write("go")
        window.wait_for("2 lines")
        window.type("q")
        same(window.outline(), ["sh imitate", "│ me$ ls", "│ me$ done"])


def test_typing_ahead():
    with Window() as window:
        window.enter("read -r x </dev/null; sleep 1")
        window.wait_for(r"sleep 1\Z")
        window.type("echo a\recho b\r")
        window.wait_for(r"\nb\nme\$\Z")
        same(window.outline()[-4:], ["echo a", "│ a", "echo b", "│ b"])


def test_nested_consoles():
    with Window() as window:
        window.enter("PS1='inner$ ' dash")
        window.enter("python3 -q; sleep 1; echo after", at=r"inner\$")
        window.enter("6 * 7", at=">>>")
        window.enter("exit()", at=">>>")
        window.enter("exit", at=r"inner\$")
        window.enter("echo out")
        same(window.outline(), [
            "PS1='inner$ ' dash",
            "  python3 -q; sleep 1; echo after",
            "    6 * 7",
            "    │ 42",
            "    exit()",
            "  │ after",
            "  exit",
            "echo out",
            "│ out",
        ])


def test_consoles_behind_another_terminal():
    with open("far.py", "w") as script:
        script.write("import os, pty; os.environ['PS1'] = 'far$ '; pty.spawn('dash')")
    with Window() as window:
        window.enter("python3 far.py")
        window.enter("python3 -q", at=r"far\$")
        window.enter("exit()", at=">>>")
        window.enter("echo back", at=r"far\$")
        same(window.outline(at=r"far\$"), [
            "python3 far.py", "  python3 -q", "    exit()", "  echo back", "  │ back",
        ])


def test_a_password_is_not_kept():
    with Window() as window:
        window.enter("read -sp 'secret> ' x")
        window.wait_for(r"\nsecret>\Z")
        window.type("hunter2\r")
        same(window.outline(), ["read -sp 'secret> ' x", "│ secret>"])


def test_a_console_that_is_stopped_and_brought_back():
    with Window(columns=100) as window:
        window.enter_by_keys("python3 -q")
        window.enter_by_keys("1+1", at=">>>")
        window.send(ctrl("Z"), at=">>>")
        window.enter_by_keys("echo a", "fg")
        window.send("\r", at="python3 -q")
        window.enter_by_keys("1+1", "exit()", at=">>>")
        window.enter_by_keys("echo b")
        same(window.unfold_all(), [
            "▾ #1 python3 -q", "  ▾ #2 1+1", "  │ 2", "│ [1]+  Stopped                 python3 -q",
            "▾ #3 echo a", "│ a",
            "▾ #4 fg", "│ python3 -q", "│", "│", "  ▾ #5 1+1", "  │ 2", "  ▾ #6 exit()",
            "▾ #7 echo b", "│ b",
        ])


run_tests(globals())
