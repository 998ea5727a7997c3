#!/usr/bin/env python3
"""A block holds what was seen on the screen, however the console or the job drew it."""
import os

from console import run_tests
from window import Window, same

PROMPT = r"me\$"
UP = "\x1b[A"


def session(*command):
    return Window(*command, prompt="me$ ")


def blocks(window, at=PROMPT):
    """Widens the window first, so that the headings show whole commands."""
    window.wait_for(at + r"\Z")
    window.tmux("resize-window", "-x", "240", "-y", "60")
    window.wait_for(at + r"\Z")
    window.type("\x1d")
    window.wait_for(r"(?m)^.{240}$")
    window.type("q")
    return window.outline(at=at)


def save(window, number):
    window.type("G" + "[" * 99 + "]" * (number - 1) + "s\r")
    window.wait_for(f"Saved #{number}")
    with open(f"block-{number}.txt") as file:
        text = file.read()
    os.remove(f"block-{number}.txt")
    return text


def test_a_command_that_fills_its_row():
    for count in 68, 69, 70, 149:
        command = "seq 3 #" + "y" * count
        with session() as window:
            window.enter(command, at=PROMPT)
            window.wait_for(r"3\nme\$\Z")
            window.type(UP + "\r")
            window.wait_for(r"(?s)\n3\n.*\n3\nme\$\Z")
            same(blocks(window), [command, "│ 1", "│ 2", "│ 3"] * 2)
            window.wait_for(r"#2 seq.* same as #1")
            assert save(window, 2) == "1\n2\n3\n"


def test_a_silent_command_that_fills_its_row():
    command = "true #" + "y" * 70
    with session() as window:
        window.enter(command, at=PROMPT)
        window.enter("echo next", at=PROMPT)
        same(blocks(window), [command, "echo next", "│ next"])


def test_a_python_command_that_fills_its_row():
    command = "1+1 #" + "y" * 71
    with session() as window:
        window.enter("python3 -q", at=PROMPT)
        window.enter(command, at=">>>")
        window.enter("exit()", at=">>>")
        same(blocks(window), ["python3 -q", "  " + command, "  │ 2", "  exit()"])


run_tests(globals())
