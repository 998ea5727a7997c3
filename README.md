# blocks

After an hour at a console, finding one earlier result means scrolling through thousands of lines.
This Linux program runs your console as usual, and divides its scrollback into blocks, each of which
is a command and its result. You press **Ctrl-]** to fold, search, save or compare them. A console
is any program that takes commands at a prompt, such as bash, Python or sqlite3, and it needs no
changes.

## Try it

Build the program, and start bash in it:

    stet release -o out/blocks
    out/blocks -- bash --norc

It looks like any other bash. Type these lines, each at its prompt. The last two go to Python.

    n=3
    seq $n
    n=4
    seq $n
    python3 -q
    6 * 7
    exit()

Now press **Ctrl-]**. The browser lists the blocks, with Python's inside the one that started it.
Your durations will differ.

    #7 of 7: exit()
    ▸ #1 n=3                                                         0 lines     0ms
    ▸ #2 seq $n                                                      3 lines     1ms
    ▸ #3 n=4                                                         0 lines     0ms
    ▸ #4 seq $n                                     differs from #2  4 lines     1ms
    ▾ #5 python3 -q                                                  1 line     1.4s
      ▸ #6 6 * 7                                                     1 line      0ms
      ▸ #7 exit()                                                    0 lines    38ms

Press `z` to unfold every result. Type `?seq` and Enter to search upward for block #4, and press `d`
to compare it with the earlier run of that command:

    #2 (1ms) → #4 (1ms), +1 -0: seq $n
      1
      2
      3
    + 4

Press `q` to leave the comparison, and then `s` and Enter to save that result as block-4.txt. Press
`q` again to go back to bash, where `exit` ends the program.

## Running it

    out/blocks                           # runs $SHELL
    out/blocks -- bash --norc            # or any other console
    out/blocks --key g --save-to /tmp    # browse with Ctrl-G, and save blocks in /tmp
    out/blocks --keep ~/.blocks          # keep this session, and list the earlier ones
    out/blocks --keep ~/.blocks --dont-keep TOKEN --dont-keep env    # but not these commands

It exits with the console's exit code. These keys work in the browser:

| Key | What it does |
|-|-|
| ↑ ↓ or `k` `j`, PgUp PgDn or `b` `f`, Home End or `g` `G` | Move |
| ← → or `h` `l` | Scroll sideways |
| `[` `]` | Go to the previous or the next block |
| Enter or Space, `z` | Fold or unfold this block, or all of them |
| `/` `?`, then `n` `N` | Search down or up, in folded blocks too |
| `s` | Save this block's result to a new file |
| `d` | Compare it with the command's previous run. Press again for the run before that |
| `m` | Mark a block for `d` to compare with instead, or unmark it |
| `q`, or the hotkey | Go back |

The console keeps running while you browse. When you go back, the screen is as you left it, and then
shows what the console printed meanwhile. Only the last megabyte of output stays in memory. The rest
spills to a private, unnamed file in `$TMPDIR` or /var/tmp, which is gone when the program ends.

### What becomes a block

A block begins when you enter a line at a prompt. It ends when the process group that showed that
prompt holds the terminal again, and rests at a prompt. A job with a prompt of its own, such as
another shell, Python or sqlite3, gets nested blocks.

Output that no command accounts for, such as a greeting or a background job's, goes in a block named
"(between commands)". If a job prints while you type, your command stays whole. A job that moves up
and rewrites or erases its own rows, while they're still on the screen, changes its block's lines
too. A password that wasn't shown stays out of every block, with [one limit](#passwords).

A command of several lines is named by all of them, as they stood on the screen at Enter, whether it
was pasted, recalled or edited. Python 3.11 and node don't ask for bracketed paste, so a paste
reaches them as plain keys. In a console with a line editor, such as readline, those lines get the
blocks that they'd get if you typed each at its prompt.

A block also begins when Ctrl-X Ctrl-E takes your draft to an external editor. It's named "(from the
editor)", since your draft may not be what runs, and its lines begin with bash's copy of the edited
command. Two such blocks never count as the same command, and nor do the commands of the consoles
that they open, but `m` can mark one.

### Keeping sessions

With `--keep FOLDER`, each block is written to that folder as soon as it ends, and the browser lists
the sessions that were there when this one began. Their blocks work like any other, and `d` goes
back through them. Several sessions can share a folder at once. Here a second session has run
`seq 3` again:

    ▾ session 1, 2027-01-08 09:14                                    4 lines
      ▸ #1.1 seq 3                                                   3 lines     1ms
      ▸ #1.2 exit                                                    1 line      0ms
    ▸ #1 seq 3                                         same as #1.1  3 lines     1ms

A block is "unfinished" if it was still running when its session was hung up or killed, or when this
one began. After a hangup it has all its lines so far. It's never a previous run, but `m` can mark
it. What's damaged or missing is left out or says so, and can't be saved or compared.

Each session is two files, which only you can read. You can delete session 2 by hand at any time:

    rm FOLDER/session-2.index FOLDER/session-2.lines

A new session also removes old ones, until the rest fit in `--keep-mib N` MiB, 1024 by default.
First goes any that's too large by itself, and then the oldest. The latest one and those that are
running are neither counted nor removed, and nor are files that the program didn't create.

If the folder can't be used at the start, the program says why and exits with 1. If a write fails
later, the session goes on, and the browser's top bar says that keeping has stopped. Without
`--keep`, only what you save outlives the session, and `--keep-mib` and `--dont-keep` do nothing.

### Leaving commands out

With `--dont-keep TEXT`, which may be given several times, a block isn't kept if its command
contains any of those texts, on any line and at any console. Nor are the blocks inside it. Case
counts, and no character is special. Such a block works as usual in its own session, but neither its
command nor its lines are ever written to the folder, so later sessions only see a gap in the
numbers. Earlier sessions aren't affected. **A secret can still reach the folder in other ways, so
read the first of the [limits](#limits) before you rely on this.**

A block around one that was left out says "partly kept". Like an unfinished one, it's never a
previous run, and its heading says neither "same as" nor "differs from". You can still mark it or
press `d` on it, and the comparison's top bar then says "partly kept". The whole blocks inside it
are compared as usual.

## What's proved, and what's tested

The compiler proves these rules for every input. Each one also says where its proof stops.

- **Lines.** Every line belongs to exactly one block. Once its job can't redraw it, it gets its
  number for good, and never changes or moves to another block. Following it until then, and so
  working out its text and which command it came from, is only tested.
- **Ended blocks.** No output, key, pause or exit changes a block that has ended, or adds a line to
  it or to a block inside it. Nor do the lines that are still on the screen. "(between commands)"
  counts as ended once another block follows it.
- **What you see and save.** A row of this session's gets the line that has its number, from the
  block that it's listed under, whether that line is spilled, in memory or still on the screen. A
  save of such a block that succeeds has written exactly its lines, with the commands and lines of
  the blocks inside it. Drawing the rows, reaching all of them, and choosing the block to save are
  only tested.
- **Kept blocks.** An earlier session's lines are checked on every read, against the size, the line
  count and the 64-bit checksum that its index gives. Nothing is written to a session's files after
  a write has failed. That a block which is shown as whole has the command and the lines that it had
  is only tested: with files that are changed, cut or removed, a disk that fills up at any point,
  and sessions that are killed, hung up or run at once.
- **Commands that aren't kept.** Once a block's name has a text from `--dont-keep`, neither its name
  nor its lines are chosen for the folder, and nor are those of a block inside it. **That doesn't
  prove that your command stays out of the folder.** The name is read off the screen, and can lack
  the text, or the command or its output can end up in another block. Those things are only tested,
  and the first limits below are cases in which they go wrong. It's also only tested that nothing of
  a block is written before its command is complete, that an outer block's hash leaves it out, and
  that all other blocks are kept, with their numbers.
- **"Same as" and "differs from".** With `--keep`, the run that's chosen for a heading, or as a
  previous run, has ended and isn't marked "partly kept". A heading only gets one if its own block
  is such a run too. That the right blocks are marked, that the nearest run is chosen, and drawing
  the heading are only tested.
- **Room.** No session is chosen for removal if it was found to be the latest, or to be running.
  Making room only removes files that were found to be the program's own. It's only tested that
  those findings are right, that the removed files are the chosen sessions', and that the rest fit.
- **False prompts.** No output, pause or key ends a block unless its own console, or one around it,
  is the reported holder of the terminal. A block's console is the group that was reported to hold
  the terminal at its prompt. A console's exit ends just its own blocks and those inside them, and
  only counts if the kernel has no such process. Once that's been seen, it does count. That a report
  isn't out of date, and that a real prompt or exit is noticed, are only tested.
- **Keys.** Nothing that happens while the browser is open adds a key for the console. Outside it,
  every key is queued unchanged and in order, up to the hotkey that opens the browser. Only the
  start of the hotkey's sequence is held back, and only while key reports are on. It's joined to the
  next read, or else queued once 50 ms have passed. The console is offered only that queue, which
  loses just the keys that it takes. Reading the keyboard, noticing that reports are on, waking up
  in time, recognizing a paste or the closing key, and the write itself are only tested. So is that
  a `q` in a query or a file name doesn't close the browser.
- **Output.** What's read from the console while you browse is held, even if the disk fails. However
  the browser closes, that's printed whole and in order. At other times, output is printed
  unchanged. Restoring the screen and a saved cursor, sending an interrupted sequence again, and
  reading all that the console prints, are only tested.
- **Passwords.** Keys that are passed on while the terminal is reported to hide its lines aren't
  kept as a typed line, and change no block. Once other keys are kept as a typed line, the compiler
  checks that no code outside src/typing.stet can read them, except by comparing them with a text.
  The folder is given the session's blocks and their lines, and no other keys or output. That the
  code which passes keys on copies none into a block is only tested. So is that a job's output isn't
  mistaken for their echo, and the limit on passwords below is a case in which it can be.
- **Files.** Saving writes only to a file that it has just created, and removes no other. Only
  spilling and keeping write any other files.

The proofs about spilled text assume that the disk gives back what was written to it, and those
about printing assume that the terminal takes it. They don't rule out a panic: indexes and
arithmetic are checked at run time.

Everything else is only tested: recognizing prompts and commands, telling them from previews and
background output, that no output is dropped for looking like a prompt, commands from an external
editor, recalled and of several lines (against models of readline and of Python 3.13's editor),
pastes of plain keys (against a model of five consoles, however their output is divided), redrawn
rows (against a terminal emulator), when consoles nest, durations, the headings' counts, folding,
searching, comparing, previous runs, sessions' numbers, the folder's permissions and the use of
memory. The scripts in test/ run the built program with bash, dash, Python 3.11 and 3.13, sqlite3,
node and vim on real pseudo-terminals and in tmux, with results of 90 MB and with 1,000 kept
sessions. It hasn't been tried with zsh, fish or a real ssh.

To check all of this, run `stet prove --thorough`, and then `stet test --thorough --scripts`.

## Limits

The program puts no hooks in your shell. It infers the blocks from what it sees, and where the
evidence is missing, output stays with the earlier block. NOTES.md has the finer rules.

### How a secret can get past `--dont-keep`

**Only a block's command is matched, and never its output.** So whatever ends up in another block is
kept. These examples use `--dont-keep TOKEN`.

- **Bash repeats a job's command.** After `TOKEN=abc123 sleep 0.5 &`, the next block keeps
  `[1]+ Done TOKEN=abc123 sleep 0.5`. The blocks of `jobs` and of `fg` keep the whole command too.
- **Other output is kept as well.** That covers what `history` prints, bash's copy of what `!!`
  stands for, what a job prints in the background or after `fg`, and whatever an earlier block got
  of a command that you typed ahead.
- **An answer to the shell's own question is kept.** `read -e -p "Token: " TOKEN` is left out, but
  an answer that's shown is kept as a command. So it is with `read -p "TOKEN> " x`.
- **A command that's split is matched a part at a time.** After `PS2='>> '` or `PS2='more> '`, or
  with `PS1='> '`, the lines `cat <<E`, `abc123`, `TOKEN` and `E` each get a block. All but the
  third are kept, and so is the output. The later lines also get a block of their own if anything is
  printed between one line and the prompt for the next, as bash's "Done" for a background job is.
- **A command that gets no block of its own is kept, with its output.** That happens with vi mode's
  `v`, a key macro and Alt-#, and in the other cases under "Commands that get no block".
- **A recalled command that joins the block before it can be kept.** If you recall and enter a
  command while a job runs, and it gets no block, the one that it joins is left out if the command
  may have a text. That's too late if the block has nested ones, or has begun to be written, as a
  large one has. Then both are kept.
- **A hangup keeps what has come so far.** If `echo abc123 \` has been entered and `TOKEN` only
  typed, the first line is kept. If Ctrl-X Ctrl-E runs `cat secret`, `sleep 20` and `echo TOKEN`, a
  hangup during the sleep keeps the first two, and their output.
- **In dash, output that pauses after the console's very prompt ends its block,** and the rest is
  kept. At any other text, a block that's left out waits for a line to be entered.
- **A recalled command can be misnamed, and so matched wrongly,** at the first prompt of a console
  such as Python 3.11. Output with no last line break is taken for part of the prompt there.

### What else is missing from the folder

Where a command can't be seen whole, `--dont-keep` errs toward leaving it out.

- One that's taller than the window, that scrolls sideways in its row, or that a background job
  prints into, is matched by the keys that you typed or pasted. If you recalled or edited it, it's
  left out whatever it has. So is one that Python 3.13 has garbled on the screen, as it can when you
  insert into a line of three rows or more.
- One from Ctrl-X Ctrl-E is only seen among its block's lines. So that block is left out if any of
  them has a text, or has more than 65,536 columns.
- A block waits to be written for as long as its command could go on. So if the program is killed, a
  nested console in which nothing has been printed yet is lost, with its blocks.

With or without that option, blocks outlast a killed program, but aren't synced to the disk. So a
power cut can lose the latest ones.

### Passwords

A password that wasn't shown can get into a block in one way. Say that a program hides it in raw
mode, after text that looks like a prompt, and a job prints each of its characters in turn, at the
start of a line and just after that key. If one of those ends a write, it looks just like an echo.
The password can then become a command's name, since an interrupted command keeps its name.

### Commands that get no block

- **A command that's typed ahead can join the block before it.** It does if the console has no line
  editor (dash), had yet to show its first prompt, or starts the job or exits before the prompt is
  seen. That's common on a busy machine: 19 of 48 did with every core busy, and none when idle.
  Trusting that prompt once a job holds the terminal would let a job's copy of it end a block.
- **Some keys begin no block,** so the command and its result go in "(between commands)". Those are
  Alt-#, a macro such as `bind '"\C-g":"seq 2\n"'`, and any key for an external editor but Ctrl-X
  Ctrl-E, such as vi mode's `v`.
- **A program that shows no prompt,** such as bc, gets no nested blocks. Nothing is recorded inside
  tmux or another full-screen program.
- **In dash, a job that prints within 30 ms of a prompt** hides that prompt.

### Blocks that end in the wrong place

- **A question that you answer can end its block.** Output can pause after text that looks like a
  prompt, such as `db -> `, while the console itself holds the terminal. If its line editor isn't
  running, that only counts once you enter a line there. `read -p 'name> '` is such a question, and
  an answer that's shown becomes a command. For the same reason, `exec dash` says "running" until
  your next command.
- **In a console with no line editor, such as dash, such a pause ends the block early.** No text is
  lost, but it and the rest go in "(between commands)", or to the command that opened the console.
- **Pressing Enter while a job waits after such text loses that text.** If you do so during
  `sh -c 'printf "db -> "; sleep 1; echo ok'`, the block has `ok` and bash's prompt, but no
  `db -> `.
- **A copy of the prompt behind ssh can end a block,** since only the ssh block itself is protected
  there.
- **An exit is only noticed once the console's output has been read.** So in `python3; make`, what
  make prints in its first tenth of a second can go in the block of `exit()`, up to 192 KiB of it.
- **A result can look like a line that was pasted as plain keys.** While the console itself holds
  the terminal, a line that has its prompt, and then one of the next 100 pasted lines, counts as
  that command. NOTES.md says which prompts count.
- **A paste of more than about 4 KB as plain keys can split a command.** Readline lets the terminal
  echo some of the keys between two lines, and that echo is output.

### Names, lines and durations

- **Recalling and editing a command of several lines is only followed in some consoles.** Those are
  the ones that use readline, such as bash, Python 3.11 and sqlite3, and Python 3.13. Its own editor
  is known by how 3.13.0 draws, in a terminal that can hide its cursor.
- **A command that's taller than the window is cut short,** if it's a bracketed paste or is
  recalled. It's named by as many of its first lines as fit, and then "…", so two that only differ
  further down count as runs of the same command. Python 3.13 never draws the top of a tall command
  that's recalled, so that's just named "…".
- **A recalled or edited command's text can't always be known.** That's so if it scrolls sideways,
  or if a background job prints into it. It's then named by what the console showed of it, joined in
  order, or "…" if none could be made out.
- **After output that ends in a carriage return, the next name has the rest of that row.** If
  `Copying file 3 of 3` is left there, `ls n` is named `ls nfile 3 of 3`, and isn't compared with
  other runs of `ls n`.
- **Vi mode's indicator can become part of a name.** With `show-mode-in-prompt` on, a recalled
  `echo one` is named `(cmd)me$ echo one`, if the prompt is `me$ `, and has no previous run.
- **A name can lack or gain blanks.** A typed here-document's blank lines aren't in it, and it can
  have a blank where a wide character didn't fit in a row.
- **A pager that scrolls back, or a program that repaints from the top, repeats its lines.** When a
  job clears the screen or jumps to a fixed place, the lines so far are kept, and what it draws next
  is added after them.
- **With a prompt of two lines, Ctrl-L while typing** saves the upper line as output.
- **Equal results can "differ" if the window's width has changed,** when they have a line of more
  than 65,536 columns, as `seq -s, 20000` does. They still save to identical files.
- **After a search in vi mode, the duration is too long.** It runs from the Enter that ended the
  search, and not from the one that ran the command.

### What browsing leaves on the screen

- **A saved cursor position can come back in the wrong place.** Most terminals have just one place
  for it, which the browser needs too. So the relay follows the cursor through the output, and saves
  the position again, on either screen. Where the output doesn't say where the cursor is, the
  session is taken to have begun on the top row, and a resize or a picture to have moved nothing.
  That can be wrong after a resize or a picture, or if the screen has scrolled or the cursor has
  jumped since it was saved, before the session has filled or cleared the screen. A position that's
  saved just past the end of a full row comes back on that row's last cell.
- **An escape sequence that the browser interrupts is canceled,** and sent again from its start when
  you go back. That could be a clipboard write or a picture. If more than 8 MiB of it had come, it's
  dropped whole: it takes no effect, and none of it shows as text. Some terminals, such as tmux, act
  on a canceled sequence anyway. So it's spoiled first, which keeps it out of the clipboard, but
  part of a window's title can show there while you browse.
- **A full-screen program's screen can change a little.** In tmux 3.3a, `less` gets an extra space
  after `❤️` (U+2764 U+FE0F), vim can lose that character, and blinking text stops blinking.
- **The browser's rows are garbled if a job has turned on insert mode,** as
  `printf '\033[4h'; read` does.

### Outside the browser

The console behaves as it would without the relay, except in four ways.

- It isn't told the window's size in pixels.
- It gets no variables that start with STET_.
- If the terminal takes no output, keys and signals wait for as long as that lasts.
- A terminal's answer that arrives while the browser is open is lost, since it can look like a key.
