#!/usr/bin/env python3
"""A command that's recalled or drawn again gets its own block, and never gets past --dont-keep."""
import time

from helpers.kept_folder import assert_nothing_holds, leaving_out
from helpers.keys import UP, ctrl
from helpers.testing import run_tests, same, write
from helpers.window import PROMPT


def test_clearing_the_screen_at_a_first_prompt():
    with leaving_out() as window:
        window.send(*"export TOKEN=abc123", ctrl("L"), "\r", at=PROMPT)
        window.enter("python3 -q")
        window.send(*"TOKEN='abc123'", ctrl("L"), "\r", at=">>>")
        window.enter("exit()", at=">>>")
        same(window.unfold_all(), [
            "▾ #1 export TOKEN=abc123", "▾ #2 python3 -q", "  ▾ #3 TOKEN='abc123'", "  ▾ #4 exit()",
        ])
        window.type("q")
        window.exit()
    assert_nothing_holds("TOKEN", "abc123")


def test_completions_that_scroll_a_first_prompt_away():
    for more in "q", " ":
        with leaving_out() as window:
            for name in ["f1"] + [f"f{number:02}" + "x" * 60 for number in range(40)]:
                write(name)
            window.send("TOKEN=abc123 cat s f", "\t", "\t", at=PROMPT)
            window.wait_for("--More--")
            window.send(more, "1", "\r")
            same(window.list(), ["▸ #1 (between commands)", "▸ #2 TOKEN=abc123 cat s f1"])
            assert window.save("out") == "sesame\n"
            window.type("k")
            assert window.save("list").startswith("f00x")
            window.type("q")
            window.exit()
        assert_nothing_holds("TOKEN", "abc123", "sesame")


def test_pressing_up_while_a_job_runs():
    for command, line in ("echo one", "one"), ("TOKEN=abc123 cat s", "sesame"):
        with leaving_out() as window:
            window.enter(command, "sleep 2")
            window.wait_for(r"sleep 2\Z")
            time.sleep(0.1)
            window.send(UP, UP)
            window.send("\r", at=rf".*\[A{command[:4]}.*")
            same(window.unfold_all(), [
                f"▾ #1 {command}", f"│ {line}", "▾ #2 sleep 2", "│ ^[[A^[[A",
                f"▾ #3 {command} same as #1", f"│ {line}",
            ])
            window.type("q")
            window.exit()
        assert_nothing_holds("TOKE", "abc123", "sesame")


def test_recalling_after_output_with_no_line_break():
    settings = "settings-of-the-production-database.json"
    with leaving_out("secrets") as window:
        write("secrets.env", "abc123\n")
        write(settings, '{"a":1}')
        window.enter("cat secrets.env", f"cat {settings}")
        window.send(UP, UP, "\r", at=f".*}}{PROMPT}")
        same(window.unfold_all(), [
            "▾ #1 cat secrets.env", "│ abc123", f"▾ #2 cat {settings}", '│ {"a":1}',
            "▾ #3 cat secrets.env same as #1", "│ abc123",
        ])
        window.type("q")
        window.exit()
    assert_nothing_holds("abc123", "crets")


def test_a_recalled_command_that_scrolls_sideways():
    long = "y" * 100
    for command, edits in (f"TOKEN=x cat s # {long}", []), (f"cat s # {long} TOKEN", [ctrl("A")]):
        with leaving_out() as window:
            window.enter("bind 'set horizontal-scroll-mode on'")
            window.send(command, "\r", UP, *edits, "\r", at=PROMPT)
            window.exit()
        assert_nothing_holds("TOKEN", "yyy", "sesame")


def test_a_recalled_command_that_wraps_inside_a_wide_text():
    with leaving_out("秘密") as window:
        window.enter("true")
        window.send(f": {'y' * 91}秘密; cat s", "\r", UP, "\r", at=PROMPT)
        window.exit()
    assert_nothing_holds("yyy", "sesame")


def test_completions_in_a_command_of_several_lines():
    with leaving_out() as window:
        write("f1")
        write("f2")
        window.enter("TOKEN=x cat \\")
        window.send("f", "\t", "\t", "1 \\", "\r", "s", "\r", at=">")
        window.enter("python3 -q")
        window.enter("if 'TOKEN':", at=">>>")
        window.send("  pr", "\t", "\t", "int('ses' + 'ame')", "\r", "\r", at=r"\.\.\.")
        window.enter("exit()", at=">>>")
        same(window.list(), [
            "▸ #1 TOKEN=x cat \\ ⏎ f1 \\ ⏎ s", "▾ #2 python3 -q",
            "  ▸ #3 if 'TOKEN': ⏎   print('ses' + 'ame')", "  ▸ #4 exit()",
        ])
        window.type("q")
        window.exit()
    assert_nothing_holds("TOKEN", "sesame")


run_tests(globals())
