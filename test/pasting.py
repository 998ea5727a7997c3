#!/usr/bin/env python3
"""Lines that are pasted as plain keys get the blocks that they'd get if each were typed."""
import os

from helpers.keys import plain_paste
from helpers.testing import is_missing, run_tests, same
from helpers.window import PROMPT, Window

RUNS = int(os.environ.get("RUNS", 3))  # What goes wrong depends on how the output is read.
NODE, PYTHON = ">", ">>>"
OBJECT = "o = {\n  a: 1,\n  b: 2\n}"
FUNCTION = "function f(x) {\n  return x + 1\n}"
LOOP = "for i in range(2):\n    print(i)"


def check(steps, expected, heading=""):
    """Each step is a prompt, and what's sent to it."""
    for _ in range(RUNS):
        with Window(rows=24) as window:
            for at, text in steps:
                window.send(plain_paste(text), at=at)
            window.wait_for_rest(PROMPT)
            rows = window.outline()
            same([row for row in rows if not row.startswith(("│ Welcome", "│ Type"))], expected)
            window.wait_for(heading)


def check_inside(command, prompt, leave, steps, expected, heading=""):
    if is_missing(command.split()[0]):
        return
    steps = [step if isinstance(step, tuple) else (prompt, step) for step in steps]
    steps = [(PROMPT, command + "\n"), *steps, (prompt, leave + "\n")]
    check(steps, [command] + ["  " + row for row in expected + [leave]], heading)


def in_node(*arguments):
    check_inside("node", NODE, ".exit", *arguments)


def in_python(*arguments):
    check_inside("python3 -q", PYTHON, "exit()", *arguments)


def test_an_object_in_node():
    in_node(["1\n", OBJECT + "\n"], ["1", "│ 1", OBJECT, "│ { a: 1, b: 2 }"])


def test_enter_after_a_pause():
    in_node(["1\n", FUNCTION, (r"\.\.\. }", "\n")], ["1", "│ 1", FUNCTION, "│ undefined"])


def test_a_paste_as_nodes_first_command():
    in_node([FUNCTION + "\nf(41)\n"], [FUNCTION, "│ undefined", "f(41)", "│ 42"])


def test_a_loop_that_is_pasted_twice():
    in_python([LOOP + "\n\n"] * 2, [LOOP, "│ 0", "│ 1"] * 2, "#3 for.* same as #2")


def test_a_script():
    function, table = "def f(x):\n    return x+1", "d = {\n  'a': f(1),\n}"
    script = f"import os\n{function}\n\n{table}\nd\n"
    in_python([script], ["import os", function, table, "d", "│ {'a': 2}"])


def test_a_result_that_begins_like_a_prompt():
    in_python(["print('... wait')\n6 * 7\n"], ["print('... wait')", "│ ... wait", "6 * 7", "│ 42"])


def test_a_password_in_a_paste():
    steps = ["import os\n", "p = os.read(0, 8)\nhunter2\nlen(p)\n"]
    in_python(steps, ["import os", "p = os.read(0, 8)", "len(p)", "│ 8"])


def test_bash_without_bracketed_paste():
    bind, loop = "bind 'set enable-bracketed-paste off'", "for i in 1 2; do\n  echo $i\ndone"
    steps = [(PROMPT, bind + "\n"), (PROMPT, loop + "\necho z\n")]
    check(steps, [bind, loop, "│ 1", "│ 2", "echo z", "│ z"])


def test_tabs():
    in_python([LOOP.replace("    ", "\t") + "\n\n3\n"], [LOOP, "│ 0", "│ 1", "3", "│ 3"])


def test_a_preview_of_the_last_line():
    in_node(["a = 1\na + 1", (r"> a \+ 1\n2", "\n")], ["a = 1", "│ 1", "a + 1", "│ 2"])


def test_a_long_script():
    if is_missing("node"):
        return
    script = "".join(f"[\n  {number},\n]\n" for number in range(5000))
    with Window(rows=24) as window:
        window.send("node\r", at=PROMPT)
        window.send("1\r", at=NODE)
        window.send(plain_paste(script), at=NODE)
        screen = window.browse(at=r"\[ 4999 \]\n>")
        assert "#5002 of 5002: [ ⏎   4999, ⏎ ]" in screen, screen


run_tests(globals())
