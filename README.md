# blocks

Runs a Linux console as usual, and divides its scrollback into commands and their results. Press
**Ctrl-]** to fold, search, save or compare them. It needs no changes to your shell.

    #6 of 6: make test
    ▸ #1 git pull                                                   3 lines    1.2s
    ▸ #2 make test                                              1,204 lines   41.0s
    ▾ #3 python3 -q                                                 1 line     9.3s
      ▾ #4 6 * 7                                                    1 line      0ms
      │ 42
      ▸ #5 exit()                                                   0 lines    12ms
    ▸ #6 make test                             differs from #2  1,198 lines   39.6s

## Running it

    stet release -o out/blocks

    out/blocks                           # runs $SHELL
    out/blocks -- bash --norc            # or any other console
    out/blocks --key g --save-to /tmp    # browse with Ctrl-G, and save blocks in /tmp

It exits with the console's exit code.

| In the browser | |
|-|-|
| ↑ ↓ or `k` `j`, PgUp PgDn or `b` `f`, Home End or `g` `G` | Move |
| ← → or `h` `l` | Scroll sideways |
| `[` `]` | Go to the previous or the next block |
| Enter or Space, `z` | Fold or unfold this block, or all of them |
| `/` `?`, then `n` `N` | Search down or up, in folded blocks too |
| `s` | Save this block's result to a new file |
| `d` | Compare it with the command's previous run. Press again for the run before that |
| `m` | Mark a block for `d` to compare with instead, or unmark it |
| `q`, or the hotkey | Go back |

The console keeps running while you browse, and what it prints is shown when you go back. Only the
last megabyte of output stays in memory. The rest spills to a private, unnamed file in `$TMPDIR` or
/var/tmp, which is gone when the program ends.

## How blocks are found

A block begins when you enter a line at a prompt. It ends when the process group that showed that
prompt holds the terminal again, and rests at a prompt. A job with a prompt of its own, such as
another shell, Python or sqlite3, gets nested blocks.

That's an inference, and where the evidence is missing, output stays with the earlier block. So a
command that's typed ahead joins the block before it if the console has no line editor (dash), hasn't
had a command yet, or starts the job before the prompt is seen. Nothing is recorded inside tmux or
another full-screen program. NOTES.md has the details.

A background job that prints while you type gets its line in "(between commands)", and your command
stays whole. But if that command was edited by history, completion or the arrow keys, its text can't
be known. **It's named by the pieces that the console showed of it, joined in order**, or "…" if none
could be made out. In dash, a job that prints within 30 ms of a prompt hides that prompt.

A job that moves up and rewrites or erases its own rows, while they're still on the screen, changes
its block's lines too. But **when it clears the screen or jumps to a fixed place, the lines so far
are kept, and what it draws next is added after them**. So a pager that scrolls back, or a program
that repaints from the top, repeats its lines.

## What's proved, and what's tested

Proved:

- Every saved line's number belongs to exactly one block, and never moves to another. A line gets
  its number for good once its job can't redraw it. Following it until then, and storing the right
  text under that number, are only tested.
- No output, pause or key ends a block unless its own console, or one around it, is the reported
  holder of the terminal. Asking the kernel who that is, and ending blocks when their console
  exits, are only tested.
- Nothing that happens while the browser is open adds to the keys that are queued for the console.
  That the relay sends nothing but that queue is only tested.
- Output that comes while browsing is held, to the byte count, even if the disk fails. That it's
  replayed unchanged, and that the screen is restored, is only tested.
- Keys that are typed while the terminal hides its lines, as for a password, aren't kept as a typed
  line. That other hidden typing stays out of blocks is only tested.
- Saving writes only to a file that it has just created, and removes no other.

Everything else is only tested: recognizing prompts and commands, telling them from previews and
background output, redrawn rows (against a terminal emulator), nesting, durations, folding,
searching, comparing and spilling. The scripts in test/ run the built program with bash, dash,
Python and node on real pseudo-terminals and in tmux, with results of 90 MB. Indexes and arithmetic
are checked at run time.
