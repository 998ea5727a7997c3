#!/usr/bin/env python3
"""Python 3.13's console has an editor of its own, and nothing that it draws is output."""
import os
import subprocess
import time

from helpers.kept_folder import assert_nothing_holds
from helpers.testing import run_tests, same, skip_script
from helpers.window import Window

LONG = "TOKEN='" + "a" * 100 + "'"
UP = "\x1bOA"


def find_python():
    ask = "-c 'import sys; print(sys.executable)'"
    for command in f"python3.13 {ask}", "pyenv whence --path python3.13":
        found = subprocess.run(command, shell=True, capture_output=True, text=True)
        if found.returncode == 0:
            return found.stdout.splitlines()[-1]
    skip_script("Python 3.13 isn't installed")


os.environ["PATH"] = os.path.dirname(find_python()) + os.pathsep + os.environ["PATH"]


def pasted(text):
    return "\x1b[200~" + text.replace("\n", "\r") + "\x1b[201~"


class Python(Window):
    def __init__(self):
        super().__init__(options="--keep k --dont-keep TOKEN", columns=100)

    def start(self):
        self.enter("python3 -q")
        self.wait_for(r">>>\Z")
        self.send("1", "\r")

    def send(self, *strokes):
        """Waits for each stroke to change the screen, or the cursor's place."""
        def state():
            return self.screen(), self.tmux("display", "-p", "#{cursor_x},#{cursor_y}")

        for keys in strokes:
            before, deadline = state(), time.time() + 5
            self.type(keys)
            while state() == before and time.time() < deadline:
                time.sleep(0.02)
            time.sleep(0.05)

    def result(self):
        """Leaves Python and the session, and returns Python's saved result."""
        self.enter("exit()", at=">>>")
        self.list()
        self.press("g", r"\A#1 of")
        result = self.save("out").splitlines()
        self.type("q")
        self.exit()
        return result


def test_pasted_long_and_recalled_commands():
    with Python() as window:
        window.start()
        window.send(pasted("TOKEN='abc123'\n"), "\r", pasted(LONG), "\r")
        window.send(LONG[:94], *LONG[94:], "\r", UP, "\r")
        same(window.result(), [">>> 1", "1", ">>> TOKEN='abc123'", *[f">>> {LONG}"] * 3, ">>> exit()"])
    assert_nothing_holds("TOKEN", "abc123", "a" * 8)


def test_a_function_and_a_cleared_screen():
    with Python() as window:
        window.start()
        window.send(pasted("def f(x):\n    return x+1\n\nprint(f(2))"), "\r", "\r", "\x0c", *"6*7\r")
        same(window.unfold_all(at=">>>"), [
            "▾ #1 python3 -q running", "  ▾ #2 1", "  │ 1",
            "  ▾ #3 def f(x): ⏎     return x+1 ⏎  ⏎ print(f(2))", "  │ 3", "  ▾ #4 6*7", "  │ 42",
        ])


def test_typed_blocks_completions_and_searches():
    with Python() as window:
        window.start()
        window.send("if 'TOKEN':", "\r", "pr", "\t", "\t", "i", "\t", "'ses' + 'ame')", "\r", "\r")
        window.send(UP, "\x0c", "\r", "\r", "\x12", "ses", "\r", "\x1bOB", "\x1bOB", "\x03")
        window.wait_for("KeyboardInterrupt")
        lines = window.result()
        same(lines[2:], [">>> if 'TOKEN':", "    print('ses' + 'ame')", "sesame"] * 2 + ["KeyboardInterrupt", ">>> exit()"])
    assert_nothing_holds("TOKEN", "ses'", "sesame")


def test_a_command_that_is_taller_than_the_window():
    lines = ["TOKEN = 1", *[f"filler = {number}" for number in range(40)], "print('ses' + 'ame')"]
    with Python() as window:
        window.start()
        window.send(pasted("\n".join(lines) + "\n"), "\r")
        window.wait_for(r"sesame\n>>>\Z")
        window.send(UP, "\r", "\r")
        same(window.result()[2:], [">>> TOKEN = 1", *lines[1:30], "…", "sesame", ">>> …", "sesame", ">>> exit()"])
    assert_nothing_holds("TOKEN", "filler", "sesame")


run_tests(globals())
