#!/usr/bin/env python3
"""Python 3.13's console has an editor of its own, and nothing that it draws is output."""
import os
import subprocess

from helpers.kept_folder import assert_nothing_holds, keeping, leaving_out, listed_later
from helpers.keys import APPLICATION_DOWN, APPLICATION_UP, bracketed_paste, ctrl
from helpers.testing import run_tests, same, skip_script

LONG = "TOKEN='" + "a" * 100 + "'"


def find_python():
    ask = "-c 'import sys; print(sys.executable)'"
    for command in f"python3.13 {ask}", "pyenv whence --path python3.13":
        found = subprocess.run(command, shell=True, capture_output=True, text=True)
        if found.returncode == 0:
            return found.stdout.splitlines()[-1]
    skip_script("Python 3.13 isn't installed")


os.environ["PATH"] = os.path.dirname(find_python()) + os.pathsep + os.environ["PATH"]


def start_python(window):
    window.enter("python3 -q")
    window.send("1", "\r", at=">>>")


def pythons_result(window):
    """Leaves Python and the session, and returns Python's saved result."""
    window.enter("exit()", at=">>>")
    window.browse()
    window.press("g", r"\A#1 of")
    result = window.save("out").splitlines()
    window.type("q")
    window.exit()
    return result


def test_pasted_long_and_recalled_commands():
    with leaving_out() as window:
        start_python(window)
        window.send(bracketed_paste("TOKEN='abc123'\n"), "\r", bracketed_paste(LONG), "\r")
        window.send(LONG[:94], *LONG[94:], "\r", APPLICATION_UP, "\r")
        same(pythons_result(window), [">>> 1", "1", ">>> TOKEN='abc123'", *[f">>> {LONG}"] * 3, ">>> exit()"])
    assert_nothing_holds("TOKEN", "abc123", "a" * 8)


def test_a_function_and_a_cleared_screen():
    with leaving_out() as window:
        start_python(window)
        window.send(bracketed_paste("def f(x):\n    return x+1\n\nprint(f(2))"), "\r", "\r", ctrl("L"), *"6*7\r")
        same(window.unfold_all(at=">>>"), [
            "▾ #1 python3 -q running", "  ▾ #2 1", "  │ 1",
            "  ▾ #3 def f(x): ⏎     return x+1 ⏎  ⏎ print(f(2))", "  │ 3", "  ▾ #4 6*7", "  │ 42",
        ])


def test_typed_blocks_completions_and_searches():
    with leaving_out() as window:
        start_python(window)
        window.send("if 'TOKEN':", "\r", "pr", "\t", "\t", "i", "\t", "'ses' + 'ame')", "\r", "\r")
        window.send(APPLICATION_UP, ctrl("L"), "\r", "\r")
        window.send(ctrl("R"), "ses", "\r", *[APPLICATION_DOWN] * 2, ctrl("C"))
        window.wait_for("KeyboardInterrupt")
        lines = pythons_result(window)
        same(lines[2:], [">>> if 'TOKEN':", "    print('ses' + 'ame')", "sesame"] * 2 + ["KeyboardInterrupt", ">>> exit()"])
    assert_nothing_holds("TOKEN", "ses'", "sesame")


def test_a_command_that_is_taller_than_the_window():
    lines = ["TOKEN = 1", *[f"filler = {number}" for number in range(40)], "print('ses' + 'ame')"]
    with leaving_out() as window:
        start_python(window)
        window.send(bracketed_paste("\n".join(lines) + "\n"), "\r")
        window.wait_for(r"sesame\n>>>\Z")
        window.send(APPLICATION_UP, "\r", "\r")
        same(pythons_result(window)[2:], [">>> TOKEN = 1", *lines[1:30], "…", "sesame", ">>> …", "sesame", ">>> exit()"])
    assert_nothing_holds("TOKEN", "filler", "sesame")


def test_a_password_and_an_abandoned_line():
    with keeping() as window:
        window.enter_by_keys("python3 -q")
        window.enter_by_keys("import getpass", "x = getpass.getpass()", at=">>>")
        window.wait_for_rest("Password:")
        for key in "abc123\r":
            window.type(key)
        window.enter_by_keys("len(x)", at=">>>")
        window.send(*"6*7", ctrl("C"), at=">>>")
        window.send(ctrl("D"), at=">>>")
        window.enter_by_keys("true")
        same(window.unfold_all(), [
            "▾ #1 python3 -q", "  ▾ #2 import getpass", "  ▾ #3 x = getpass.getpass()", "  │ Password:",
            "  ▾ #4 len(x)", "  │ 6", "│ KeyboardInterrupt", "▾ #5 true",
        ])
        window.type("q")
        window.exit()
    assert_nothing_holds("abc123", "6*7")


def test_a_recalled_function_that_is_left_out():
    name = "def f(): ⏎     return 'TOKEN'"
    with leaving_out() as window:
        window.enter_by_keys("python3 -q")
        window.enter_by_keys("def f():", at=">>>")
        window.enter_by_keys("return 'TOKEN'", "", at=r"\.\.\.")
        window.enter_by_keys("2", at=">>>")
        window.send(APPLICATION_UP, APPLICATION_UP, "\r", "\r", at=">>>")
        window.enter_by_keys("exit()", at=">>>")
        same(window.list(), [
            "▾ #1 python3 -q", f"  ▸ #2 {name}", "  ▸ #3 2", f"  ▸ #4 {name} same as #2", "  ▸ #5 exit()",
        ])
        window.type("q")
        window.exit()
    assert_nothing_holds("TOKEN", "def f")
    same(listed_later(), [
        "▾ #1.1 python3 -q partly kept", "  ▾ #1.3 2", "  │ 2", "  ▾ #1.5 exit()", "▾ #1.6 exit", "│ exit",
    ])


run_tests(globals())
