#!/usr/bin/env python3
"""A block holds what was seen on the screen, however the console or the job drew it."""
import os
import time

from helpers.keys import UP
from helpers.testing import is_missing, run_tests, same, write
from helpers.window import PROMPT, Window


def wide_outline(window, at=PROMPT):
    """Widens the window first, so that the headings show whole commands."""
    window.wait_for(at + r"\Z")
    window.tmux("resize-window", "-x", "240", "-y", "60")
    window.browse(at=at)
    window.wait_for(r"(?m)^.{240}$")
    window.type("q")
    return window.outline(at=at)


def save_by_number(window, number):
    window.type("G" + "[" * 99 + "]" * (number - 1) + "s\r")
    window.wait_for(f"Saved #{number}")
    with open(f"block-{number}.txt") as file:
        text = file.read()
    os.remove(f"block-{number}.txt")
    return text


def test_a_command_that_fills_its_row():
    for count in 68, 69, 70, 149:
        command = "seq 3 #" + "y" * count
        with Window() as window:
            window.enter(command)
            window.wait_for(r"3\nme\$\Z")
            window.type(UP + "\r")
            window.wait_for(r"(?s)\n3\n.*\n3\nme\$\Z")
            same(wide_outline(window), [command, "│ 1", "│ 2", "│ 3"] * 2)
            window.wait_for(r"#2 seq.* same as #1")
            assert save_by_number(window, 2) == "1\n2\n3\n"


def test_a_silent_command_that_fills_its_row():
    command = "true #" + "y" * 70
    with Window() as window:
        window.enter(command)
        window.enter("echo next")
        same(wide_outline(window), [command, "echo next", "│ next"])


def test_a_python_command_that_fills_its_row():
    command = "1+1 #" + "y" * 71
    with Window() as window:
        window.enter("python3 -q")
        window.enter(command, at=">>>")
        window.enter("exit()", at=">>>")
        same(wide_outline(window), ["python3 -q", "  " + command, "  │ 2", "  exit()"])


def enter_in_node(window, *parts):
    """Pauses after each part, which gives node time to show a preview."""
    window.send(*parts, "\r", at=">", pause=0.5)


def test_previews_in_node():
    if is_missing("node"):
        return
    commands = ["6 * 7", "│ 42", "Math.max(1, 2)", "│ 2", "6 * 7", "│ 42"]
    with Window() as window:
        window.enter("node")
        for parts in ["6 * 7"], ["Math.ma", "x(1, 2)"], ["6 * 7"], [".exit"]:
            enter_in_node(window, *parts)
        rows = wide_outline(window)
        same([row[:9] for row in rows[:3]], ["node", "│ Welcome", '│ Type ".'])
        same(rows[3:], ["  " + row for row in commands + [".exit"]])
        window.wait_for(r"#4 6 \* 7 +same as #2")

    with Window("node") as window:
        for parts in ["6 * 7"], ["Math.ma", "x(1, 2)"], ["6 * 7"]:
            enter_in_node(window, *parts)
        same(wide_outline(window, at=r"\n>")[3:], commands)


def test_narrowing_the_window_under_a_paste_in_node():
    if is_missing("node"):
        return
    command = "'" + "x" * 100 + "'.length"
    with Window() as window:
        window.enter("node")
        enter_in_node(window, "1")
        window.wait_for(r"\n1\n>\Z")
        window.type(command)
        window.wait_for(r"length\n100\Z")
        window.tmux("resize-window", "-x", "40")
        window.wait_for(r"(?s)\n> 'x.*\n> 'x.*length\n100\Z")
        window.type("\r")
        same(wide_outline(window, at=r"\n>")[-2:], ["  " + command, "  │ 100"])


def interrupt(window, before, after):
    """Types a line, in the middle of which a background job prints."""
    window.enter("(until [ -e now ]; do sleep .05; done; rm now; echo late) & disown")
    window.wait_for(r"\d\nme\$\Z")
    window.type(before)
    window.wait_for(r"me\$ \S[^\n]*\Z")
    time.sleep(0.2)
    write("now")
    window.wait_for(r"late\Z")
    window.type(after + "\r")


def test_a_background_job_that_interrupts_typing():
    for before, after, word in ("echo par", "tial", "partial"), ("echo whole", "", "whole"):
        with Window() as window:
            interrupt(window, before, after)
            same(wide_outline(window)[2:], ["(between commands)", "│ late", f"echo {word}", f"│ {word}"])


def test_an_interrupted_line_that_was_completed():
    write("uniquely-named")
    with Window() as window:
        interrupt(window, "echo uniq\t", "too")
        same(wide_outline(window)[2:], [
            "(between commands)", "│ late", "echo uniquely-named too", "│ uniquely-named too",
        ])


def test_a_job_that_interrupts_a_password():
    with Window() as window:
        window.enter("(until [ -e now ]; do sleep .05; done; rm now; echo late) & disown")
        window.enter("read -sn 20 -p 'pin> ' x")
        window.wait_for(r"\npin>\Z")
        window.type("hunt")
        time.sleep(0.2)
        write("now")
        window.wait_for(r"late\Z")
        window.type("er2\r")
        rows = wide_outline(window)
        assert not any("hunt" in row or "er2" in row for row in rows) and "late" in rows[-1], rows


def test_progress_on_several_lines():
    with open("pull.sh", "w") as script:
        script.write(r"""printf 'a 0%%\nb 0%%\n'
            for i in 50 100; do sleep 0.1; printf '\033[2A\033[Ka %s%%\n\033[Kb %s%%\n' $i $i; done
            echo done""")
    with Window() as window:
        window.enter("sh pull.sh")
        same(wide_outline(window), ["sh pull.sh", "│ a 100%", "│ b 100%", "│ done"])
        assert save_by_number(window, 1) == "a 100%\nb 100%\ndone\n"
        window.type("/a 50%\r")
        window.wait_for("Not found: a 50%")


def test_a_running_block_shows_its_latest_frame():
    with open("build.sh", "w") as script:
        script.write(r"""printf 'one\ntwo\nthree\n'; until [ -e go ]; do sleep .05; done
            printf '\033[3A\033[Jbuilt\n'; sleep 99""")
    with Window() as window:
        window.enter("sh build.sh")
        window.browse("zG", at="three")
        window.wait_for(r"3 lines +running.*\n│ one\n│ two\n▶ three\n")
        write("go")
        window.wait_for(r"1 line +running.*\n▶ built\n\n")
        assert save_by_number(window, 1) == "built\n"


def test_a_job_that_draws_over_an_ended_block():
    command = r"printf '\033[2A\033[Kgone\n\n'"
    with Window() as window:
        window.enter("echo keep")
        window.enter(command)
        same(wide_outline(window), ["echo keep", "│ keep", command, "│ gone"])


run_tests(globals())
