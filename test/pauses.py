#!/usr/bin/env python3
"""Output that pauses after text that looks like a prompt is still its command's."""
import re

from helpers.kept_folder import assert_nothing_holds, keeping, leaving_out
from helpers.testing import run_tests, same, write

DB = "printf 'db -> '; x=$(sleep .2; cat n); echo $x"


def test_a_pause_in_bash():
    with leaving_out() as window:
        write("n", "up\n")
        window.enter("true", DB)
        window.wait_for("db -> up")
        write("n", "down\n")
        window.enter(DB)
        same(window.unfold_all(), [
            "▾ #1 true", f"▾ #2 {DB}", "│ db -> up", f"▾ #3 {DB} differs from #2", "│ db -> down",
        ])
        durations = re.findall(r"echo \$x .* ([\d.]+)(m?)s\n", window.screen())
        assert [float(number) >= 200 or not milli for number, milli in durations] == [True, True]
        window.press("d", r"\+1 -1")
        window.type("qq")
        window.enter("printf 'TOKEN -> '; x=$(sleep .2; cat s); echo $x")
        window.list()
        window.wait_for(r"#4 printf.* 1 line .*\n│ TOKEN -> sesame\n")
        window.type("q")
        window.exit()
    assert_nothing_holds("sesame")


def test_a_pause_in_python_and_dash():
    slow = "print('(1/2)', end=' ', flush=True); time.sleep(.2); print('ok')"
    with leaving_out() as window:
        write("n", "up\n")
        window.enter("python3 -q")
        window.enter("import time", at=">>>")
        window.enter(slow, at=">>>")
        window.enter("exit()", at=">>>")
        window.enter("dash", "true", DB, "printf 'TOKEN -> '; x=$(sleep .2; cat s); echo $x", "exit")
        same(window.unfold_all()[:5], [
            "▾ #1 python3 -q", "  ▾ #2 import time", f"  ▾ #3 {slow}", "  │ (1/2) ok", "  ▾ #4 exit()",
        ])
        window.press("/dash\r", r"\A#5 of")
        assert "db -> up" in window.save("out").splitlines()
        window.type("q")
        window.exit()
    assert_nothing_holds("sesame")


def test_a_console_that_gives_up_its_line_editor_still_has_blocks():
    for line in "exec dash", "set +o emacs":
        with leaving_out() as window:
            window.enter(line, "echo a", "echo b")
            same(window.unfold_all(), [f"▾ #1 {line}", "▾ #2 echo a", "│ a", "▾ #3 echo b", "│ b"])


def test_answers_to_a_shells_own_questions():
    with keeping() as window:
        window.enter_by_keys("true")
        for question in "name>", "name:":
            window.enter_by_keys(f"read -p '{question} ' x; echo hi $x")
            window.enter_by_keys("bob", at=question)
        window.enter_by_keys("read -s -p 'pin> ' x; echo; echo ${#x}")
        window.wait_for_rest("pin>")
        for key in "abc123\r":
            window.type(key)
        same(window.unfold_all(), [
            "▾ #1 true", "▾ #2 read -p 'name> ' x; echo hi $x", "▾ #3 bob", "│ hi bob",
            "▾ #4 read -p 'name: ' x; echo hi $x", "│ name: bob", "│ hi bob",
            "▾ #5 read -s -p 'pin> ' x; echo; echo ${#x}", "│ pin>", "│ 6",
        ])
        window.type("q")
        window.exit()
    assert_nothing_holds("abc123")


run_tests(globals())
