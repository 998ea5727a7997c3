#!/usr/bin/env python3
"""A block whose command has a text that --dont-keep gives never reaches the folder."""
import os
import signal
import time

from helpers.console import Console, PROMPT_TEXT
from helpers.kept_folder import KEEP, assert_nothing_holds, keep_session, keeping, listed_later
from helpers.keys import UP, bracketed_paste, ctrl
from helpers.testing import enter_empty_folder, has_ended, run_tests, same, wait_until, write
from helpers.window import PROMPT, Window


def exit_rows(number):
    return [f"▾ #1.{number} exit", "│ exit"]


def test_a_block_that_is_left_out_works_only_in_its_own_session():
    write("s", "sesame\n")
    with keeping("--dont-keep 'cat s'") as window:
        window.enter("echo one", "cat s", "echo two")
        same(window.list(), ["▸ #1 echo one", "▸ #2 cat s", "▸ #3 echo two"])
        window.type("k")
        assert window.save("out") == "sesame\n"
        window.type("q")
        window.exit()
    assert_nothing_holds("sesame", "cat s")
    with keeping() as window:
        same(window.unfold_all(), [
            "▾ session 1", "  ▾ #1.1 echo one", "  │ one", "  ▾ #1.3 echo two", "  │ two",
            "  ▾ #1.4 exit", "  │ exit",
        ])
        window.press("/sesame\r", "Not found")
        window.type("q")
        window.enter("cat s")
        window.browse(at=rf"sesame\n{PROMPT}")
        window.press("d", "No earlier run")


def test_the_match_is_exact_and_only_of_commands():
    write("v", "vault\n")
    with keeping("--dont-keep TOKEN --dont-keep vault --dont-keep 'e.*o'") as window:
        window.enter("export MY_TOKEN=abc123", "echo token", "echo vaulted", "cat v")
        window.exit()
    assert_nothing_holds("abc123", "vaulted")
    same(listed_later(), ["▾ #1.2 echo token", "│ token", "▾ #1.4 cat v", "│ vault", *exit_rows(5)])


def test_a_block_that_is_left_out_is_no_previous_run_in_a_later_session():
    command = "seq $(cat n)"
    write("n", "3")
    keep_session(command)
    write("n", "4")
    with keeping("--dont-keep seq") as window:
        window.enter(command, command)
        same(window.list(), ["▸ session 1", f"▸ #1 {command} differs from #1.1", f"▸ #2 {command} same as #1"])
        window.type("q")
        window.exit()
    write("n", "3")
    with keeping() as window:
        window.enter(command)
        rows = window.unfold_all()
        same(rows[rows.index("▾ session 2"):-3], [
            "▾ session 2", "  ▾ #2.3 exit same as #1.2", "  │ exit", f"▾ #1 {command} same as #1.1",
        ])


def test_the_blocks_inside_one_that_is_left_out():
    with keeping("--dont-keep python3") as window:
        window.enter("python3 -q")
        window.enter("'ab' * 3", at=">>>")
        window.enter("exit()", at="ababab'\n>>>")
        window.enter("echo after")
        window.exit()
    assert_nothing_holds("'ab'", "ababab")
    same(listed_later(), ["▾ #1.4 echo after", "│ after", *exit_rows(5)])


def test_a_later_line_of_the_command():
    with keeping("--dont-keep TOKEN") as window:
        window.enter("for i in 1 2; do")
        window.enter("echo TOKEN$i", at=">")
        window.enter("done", at=">")
        window.enter("echo after")
        window.exit()
    assert_nothing_holds("for i in", "TOKEN")
    same(listed_later(), ["▾ #1.2 echo after", "│ after", *exit_rows(3)])


def test_a_long_result_and_a_sudden_end():
    for is_killed in False, True:
        enter_empty_folder()
        with keeping("--dont-keep seq") as window:
            window.enter("echo one", "seq 7000000 7500000; sleep 100")
            window.wait_for(r"\n7500000\Z")
            time.sleep(2)
            assert_nothing_holds("7000001", "7500000")
            pid = window.pid()
            if is_killed:
                os.kill(pid, signal.SIGKILL)
                window.wait_for("exited 137")
        wait_until(lambda: has_ended(pid))
        assert_nothing_holds("7000001", "7500000")
        same(listed_later(), ["▾ #1.1 echo one", "│ one"])


def test_an_empty_text_and_no_folder():
    console = Console(*KEEP, "--dont-keep", "", "touch", "started")
    console.expect("TEXT can't be empty")
    assert console.exit_code() == 2 and os.listdir() == []
    with Window(options="--dont-keep echo", columns=100) as window:
        window.enter("echo hi")
        same(window.unfold_all(), ["▾ #1 echo hi", "│ hi"])
    assert not os.path.exists("k")


def test_a_command_at_a_nested_console_and_a_text_that_looks_like_an_option():
    with keeping("--dont-keep --password") as window:
        window.enter("python3 -q")
        window.enter("'--password ' + 'ab' * 3", at=">>>")
        window.enter("6 * 7", at="ababab'\n>>>")
        window.enter("exit()", at="42\n>>>")
        window.exit()
    assert_nothing_holds("password", "ababab")
    same(listed_later(), [
        "▾ #1.1 python3 -q partly kept", "  ▾ #1.3 6 * 7", "  │ 42", "  ▾ #1.4 exit()", *exit_rows(5),
    ])


def test_a_block_that_is_partly_kept_is_only_compared_on_request():
    def run_python(window, *extra):
        window.enter("python3 -q")
        window.enter("1+1", *extra, "exit()", at=">>>")

    for extra in [], ["print('TOKEN a')"], ["print('TOKEN b')"]:
        with keeping("--dont-keep TOKEN") as window:
            run_python(window, *extra)
            assert ("▾ #1 python3 -q differs from #1.1" in window.list()) == bool(extra)
            window.type("q")
            window.exit()
    with keeping("--dont-keep TOKEN") as window:
        run_python(window)
        same([row for row in window.unfold_all() if "python3" in row or "#3.2 " in row], [
            "  ▾ #1.1 python3 -q", "  ▾ #2.1 python3 -q partly kept", "  ▾ #3.1 python3 -q partly kept",
            "    ▾ #3.2 1+1 same as #2.2", "▾ #1 python3 -q same as #1.1",
        ])
        window.press("G?python3\rd", r"\A#1\.1 \(.*\) → #1 ")
        window.press("qnmNd", r"\A#3\.1 \(partly kept\) → #1 ")


def test_long_commands_that_are_pasted_recalled_and_edited():
    """One paste is over a megabyte, and one line is longer than the longest that's held."""
    def tall(count):
        return ": 'first\n" + "filler\n" * count + "TOKEN'; echo res''ult"

    def wide(count):
        return ": first " + "filler " * count + "TOKEN; echo res''ult"

    def edit_and_run(keys, edit=""):
        console.type(keys)
        console.expect("res''ult")
        console.type(edit + "\r")
        console.expect("result\r\n")
        console.expect(PROMPT_TEXT)

    for command in tall(50), tall(160_000), wide(1000), wide(20_000):
        enter_empty_folder()
        console = Console(*KEEP, "--dont-keep", "TOKEN", "--", "bash", "--norc", HISTFILE="")
        console.resize(100, 30)
        console.expect(PROMPT_TEXT)
        edit_and_run(bracketed_paste(command))
        edit_and_run(UP)
        edit_and_run(UP, edit=ctrl("A"))
        console.type("exit\r")
        assert console.exit_code() == 0
        assert_nothing_holds("first", "filler", "TOKEN", "result")
        same(listed_later(), exit_rows(4))


run_tests(globals())
