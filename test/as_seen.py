#!/usr/bin/env python3
"""A block holds what was seen on the screen, however the console or the job drew it."""
import os

from console import run_tests
from window import Window, same

PROMPT = r"me\$"
UP = "\x1b[A"


def session(*command):
    return Window(*command, prompt="me$ ")


def blocks(window, at=PROMPT):
    """Widens the window first, so that the headings show whole commands."""
    window.wait_for(at + r"\Z")
    window.tmux("resize-window", "-x", "240", "-y", "60")
    window.wait_for(at + r"\Z")
    window.type("\x1d")
    window.wait_for(r"(?m)^.{240}$")
    window.type("q")
    return window.outline(at=at)


def save(window, number):
    window.type("G" + "[" * 99 + "]" * (number - 1) + "s\r")
    window.wait_for(f"Saved #{number}")
    with open(f"block-{number}.txt") as file:
        text = file.read()
    os.remove(f"block-{number}.txt")
    return text


def test_a_command_that_fills_its_row():
    for count in 68, 69, 70, 149:
        command = "seq 3 #" + "y" * count
        with session() as window:
            window.enter(command, at=PROMPT)
            window.wait_for(r"3\nme\$\Z")
            window.type(UP + "\r")
            window.wait_for(r"(?s)\n3\n.*\n3\nme\$\Z")
            same(blocks(window), [command, "│ 1", "│ 2", "│ 3"] * 2)
            window.wait_for(r"#2 seq.* same as #1")
            assert save(window, 2) == "1\n2\n3\n"


def test_a_silent_command_that_fills_its_row():
    command = "true #" + "y" * 70
    with session() as window:
        window.enter(command, at=PROMPT)
        window.enter("echo next", at=PROMPT)
        same(blocks(window), [command, "echo next", "│ next"])


def test_a_python_command_that_fills_its_row():
    command = "1+1 #" + "y" * 71
    with session() as window:
        window.enter("python3 -q", at=PROMPT)
        window.enter(command, at=">>>")
        window.enter("exit()", at=">>>")
        same(blocks(window), ["python3 -q", "  " + command, "  │ 2", "  exit()"])


def test_progress_on_several_lines():
    with open("pull.sh", "w") as script:
        script.write(r"""printf 'a 0%%\nb 0%%\n'
            for i in 50 100; do sleep 0.1; printf '\033[2A\033[Ka %s%%\n\033[Kb %s%%\n' $i $i; done
            echo done""")
    with session() as window:
        window.enter("sh pull.sh", at=PROMPT)
        same(blocks(window), ["sh pull.sh", "│ a 100%", "│ b 100%", "│ done"])
        assert save(window, 1) == "a 100%\nb 100%\ndone\n"
        window.type("/a 50%\r")
        window.wait_for("Not found: a 50%")


def test_a_running_block_shows_its_latest_frame():
    with open("build.sh", "w") as script:
        script.write(r"""printf 'one\ntwo\nthree\n'; until [ -e go ]; do sleep .05; done
            printf '\033[3A\033[Jbuilt\n'; sleep 99""")
    with session() as window:
        window.enter("sh build.sh", at=PROMPT)
        window.browse("zG", at="three")
        window.wait_for(r"3 lines +running.*\n│ one\n│ two\n▶ three\n")
        open("go", "w").close()
        window.wait_for(r"1 line +running.*\n▶ built\n\n")
        assert save(window, 1) == "built\n"


def test_a_job_that_draws_over_an_ended_block():
    command = r"printf '\033[2A\033[Kgone\n\n'"
    with session() as window:
        window.enter("echo keep", at=PROMPT)
        window.enter(command, at=PROMPT)
        same(blocks(window), ["echo keep", "│ keep", command, "│ gone"])


run_tests(globals())
