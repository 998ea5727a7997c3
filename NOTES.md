# Notes

## Rules that must always hold

README.md gives the limits of rules 4, 5, 6 and 11.

1. Every saved output line belongs to exactly one block, and never moves to another. A saved line is
   any that the session keeps, in a file or not.
2. Text that merely looks like my prompt never ends a block while another job holds the terminal.
   Behind ssh, only the ssh block itself is protected. This outranks a block for a command that's
   typed ahead, and rule 11: a job's copy of my prompt never ends a block, even where a recalled
   command is then kept.
3. Nothing that I type in the browser reaches the program underneath.
4. Whatever the console prints reaches my terminal whole and in order, whenever I browse, and the
   screen ends up as if I hadn't.
5. Outside the browser, the console behaves as it would without the relay. Every key but the hotkey
   reaches it, unchanged and in order.
6. A password that wasn't shown on the screen never turns up in a block or in the folder, even if it
   was part of a paste.
7. Saving a block never overwrites a file.
8. A block that has ended never changes.
9. A kept block that's shown as whole has exactly the command and the lines that it had, however its
   session ended and however many share the folder. What can't be trusted is left out or says that
   it's damaged, and is never shown, compared or saved as if it were right.
10. Sessions never share a number. Making room never counts or removes the latest session or a
    running one, and never counts, changes or removes a file that the program didn't create.
11. If a block's command contains a text that `--dont-keep` gives, neither the command nor any line
    of that block, or of one inside it, is ever written to the folder. That holds however long it
    is, however its session ends, and even if the command is recalled or redrawn. It outranks
    keeping a block as soon as it ends.
12. What a command prints is never dropped for looking like a prompt, unless I enter a line at it.
13. No "same as" or "differs from" rests on a result that's only partly kept.

## Other rules that a user would notice

### Prompts

- A prompt ends in one of `$ # % > ❯ ➜ » λ` and a space, or is gdb's, pdb's or IPython's. Any other
  text counts if a line editor has just started, if it was the console's last prompt, or if it's the
  session's first and ends in a space but not in `? `.
- Just before a prompt that no line editor marks, a word in parentheses, as in `(venv) `, is part of
  the prompt, unless it has no letter or the output paused after it.
- What the user types for a command to read is no prompt, unless it's the console's own at the start
  of a line, or was edited by other keys than Backspace and Ctrl-U.
- A job's prompt only makes it a nested console once a line is entered there. Until then, the prompt
  and what's typed at it are output, but for a line editor's draft that has a text from
  `--dont-keep`. Copies that Ctrl-L or a list took off the screen then come after the lines that
  followed them.
- While a console's line editor isn't running, Enter by itself only makes a prompt of text that ends
  in a console's own symbol.
- Text that ended a block, but wasn't a prompt, is saved once the real one comes. If its line has
  left the screen by then, it's a later line by itself.
- Behind ssh, a prompt with another symbol at its end is a nested console, and one with the same
  symbol is the same console.
- A prompt that a job prints right after still counts if its console has a line editor. A new
  console's first prompt then has to be a single word.

### Commands

- A command's text is what the console showed after its prompt, so history and completion count. If
  a job or the line editor drew over that, it's the keys, provided that all of them were shown. But
  if a job's text came right after every short echo, the echoes stay in the job's lines, and the
  command is named by what's left, or "…".
- A pasted command has the lines that the console showed, up to the first one that it didn't. Its
  tabs appear as spaces. Blanks at the end of a line, or of the command, aren't part of a name.
- A line that's pasted as plain keys, or typed ahead, is a command once the console shows it after
  a prompt, and the lines before it are then taken to have gone to a job. It matches whatever the
  line editor adds for its tabs, if it begins the same way. If it's only keys such as Up, it matches
  any text.
- The console's last prompt, or one that ends in the same symbol, can show any of the next 100 such
  lines. A prompt for the rest of a command, or one word with another symbol, can only show the
  next. In a shell that doesn't turn bracketed paste on, the prompt counts as soon as it's seen in
  raw mode, unless the shell's last prompt ended in `>`.
- A recalled or edited line of more than 65,536 columns is named by that many of them, and "…".
- Readline shortens a row by writing spaces over it. So after an edit, a line that's one column
  short of filling its last row can be joined to the next in the name, and one that wraps right
  after two spaces can be broken there.
- Some consoles, such as Python 3.11, don't turn bracketed paste on and off, and so don't say when
  they've finished with a command. There, a command of several lines that's recalled or cut short
  within 30 ms of Enter can be named by its first line, with the rest as output. Blank rows at a
  command's end can be confused with a result that begins with a blank line. A bracketed paste of
  several lines gets no block of its own if it's shown along with its prompt, before Enter.
- Ctrl-O enters a line, as Enter does, and the next one counts as recalled.
- Ctrl-X Ctrl-E begins a block even if the external editor then fails, or nothing is run. At a
  prompt for the rest of a command, it takes the place of that command's block. In a shell that
  doesn't turn bracketed paste on, it can get no block if it's typed ahead, or comes before a
  recalled command has been drawn.
- In Python 3.13, an Enter that only adds a line doesn't begin the block.
- A duration runs from Enter on the command's last line, or from Ctrl-X Ctrl-E, to the next prompt.
  If those keys were typed ahead, it runs from the command's own prompt.

### Output

- What a line editor draws and then takes back is neither command nor output. That covers a preview,
  a suggestion, Python 3.13's list of completions, and a draft of any number of lines that's
  abandoned, passed in the history, or redrawn after Ctrl-L or below a list of completions.
- Any other list of completions is output that no command accounts for. In a nested console, such
  output goes to the command that opened the console, and while a console asks for the rest of a
  command, it goes to that command.
- A job's blank lines at a prompt aren't kept, and its unfinished line ends at the next key.
- The terminal's echo of keys that are typed while a job runs is part of that job's output.
- Lines are saved as they were left on the screen: without colors, with only the last state of a
  progress bar, and with U+FFFD for bytes that aren't UTF-8. An unfinished line is saved when its
  block ends, with a line break. While a job has turned wrapping off, what doesn't fit in a row
  isn't saved.
- What a job draws over a command, or over another block's rows, is a new line of its own block. If
  it leaves the cursor among its rows, the one that the prompt is drawn over isn't kept.
- If the disk refuses a spill, up to 64 MiB waits in memory. After that, new lines are still shown
  but are counted as "not saved", and under the browser the console is paused. If the disk doesn't
  give back output that was held under the browser, a message takes its place.

### Browsing and comparing

- Two runs are of the same command if their text is the same, and so is that of the command that
  opened their console.
- With `--keep`, a previous run is the nearest whole one above. Without it, that's the last one to
  end, which differs only if a command is run inside itself, as `bash` in `bash` in `bash` is.
- "Same as" compares 64-bit hashes of what the blocks had, even if their lines have since been
  damaged, while `d` compares the text. Results of more than 2 MiB are compared a window at a time,
  so their diff may be longer than needed.
- A search wraps around, and ignores the case of ASCII letters unless it has a capital. It looks at
  kept commands and lines, but not at a session's heading.
- A line of more than 65,536 columns takes several rows in the browser, and a search doesn't match
  across them. It's saved as one line.
- `z` also folds or unfolds the sessions. A kept block is saved as block-2.5.txt by default, and a
  session as session-2.txt.
- In the top bar's "#1.3 of 4", 4 is the number of that session's last kept block.
- Esc doesn't close the browser, since it may be the start of an arrow key. Keys that follow the
  closing key go to the console. The hotkey never does, except inside a paste.
- While a program has asked for kitty's or xterm's key reports, the hotkey is an escape sequence,
  whose parts have to arrive within 50 ms. Keys that could be its start, such as Esc, wait for up to
  that long. No key waits at any other time.
- If the console exits while the browser is open, the program waits for the browser to close.
- SIGHUP, SIGTERM, SIGINT and SIGQUIT hang up the console, and exit with 128 plus their number.

### Keeping

- A running block is only kept once another has begun inside it, or its session is hung up. The last
  "(between commands)" is only kept once its session ends or is hung up.
- With `--dont-keep`, a block's command could still go on until the block gets a line after the last
  Enter, its own or a nested block's, and at a prompt for the rest of it. One from Ctrl-X Ctrl-E
  could until its block ends. A hangup keeps what was waiting for that.
- With `--dont-keep`, a recalled or edited command also matches if it only differs from a text in
  how many blanks are in a row, or by a blank before a wide character.
- A "partly kept" block's count of lines and its result are those of what was kept. `d` on it
  compares that with the nearest whole run above.
- A session's heading says "unfinished" if it was killed, was still running or had stopped keeping.
  An index that was cut short looks the same. Its time is shown in the zone of the session that
  lists it.
- If a session's index is damaged, or its lines are cut short, the blocks from there on are left
  out. Its heading then says "damaged", as does any block that lost its end. Other damage is found
  when the lines are read. Those rows say so, a save or a comparison that needs them fails, and a
  search skips them and says so. `d` again goes on to the run before.
- A file is the program's own if it has a session's name, and its first line names that session. One
  that has only the name still uses up that number.
- Keeping also stops if the session's own files are removed, and never starts again.
- A session's size is that of its two files. One that can't be removed stays, and the new session
  begins anyway. A folder that's already there keeps its permissions.
- A console that can't be started leaves no session.
- Sessions take turns to begin. One that has waited 10 s for its turn exits with 1.
