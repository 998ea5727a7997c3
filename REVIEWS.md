# Reviews

## 2027-01-07, at 9564d38

I ran the built program in tmux in about 90 short sessions, mostly on `--dont-keep`. After each, I
searched the folder's bytes and listed it from a new session. They covered bash, dash, Python, pdb,
node, sqlite3 and gdb, with history, Ctrl-R, Ctrl-C, Ctrl-L, Ctrl-O, completion, pastes, the editor,
resizes, background jobs, other prompts, hangups and kills. I found nothing wrong with two sessions
at once, the program inside itself, a folder behind a link, a file of lines that's cut or
overwritten, or saving and comparing kept results of 3,000,000 lines around one that was left out.

Below, the console is bash 5.2 with the prompt `me$ `, in a window of 100 by 30, with `--keep k
--dont-keep TOKEN` unless another text is given. Keys are typed one at a time. The file s holds
`sesame`, and f1 and f2 are empty.

### Bugs, worst first

In each, the command has the text, so **k should hold neither it nor its output**, by the ticket's
"Must hold" and rule 12 of NOTES.md. README.md gives none of them as a limit, and nothing warns the
user.

1. **Ctrl-L while typing a console's first command puts that command in the folder.** Start a
   session, type `export TOKEN=abc123`, and press Ctrl-L and Enter. The next session lists #1.1
   "(between commands)", with the line `me$ export TOKEN=abc123`. At later prompts nothing is kept.
   - The same happens if the command came from Up, and at a nested console's first prompt: the
     block of `python3 -q` kept `>>> TOKEN='abc123'`.
   - It also happens after a list of completions that scrolls the prompt off the screen. With 40
     files whose names begin with f and take a row each, type `TOKEN=abc123 cat s f`, Tab, Tab, `q`,
     the rest of a name and Enter. The folder has `me$ TOKEN=abc123 cat s f`, though NOTES.md says
     that a line which is redrawn below completions isn't output.
2. **Listing completions splits a command of several lines, and a part of it is kept.** It should
   be one block, as it is without the list. Run `true` first, to stay clear of bug 1.
   - Enter `echo abc123 \`. Type `f`, Tab, Tab, `1 \` and Enter. Enter `TOKEN`. That gives two
     blocks, `echo abc123 \ ⏎ f1 \` and `TOKEN`, and the first is kept.
   - With `TOKEN=x cat \` as the first line and `s` as the last, a block `s` is kept, with `sesame`.
   - In `python3 -q`, enter `1` and `if "TOKEN":`. Type two spaces, `pr`, Tab, Tab,
     `int('ses' + 'ame')`, and Enter twice. `sesame` goes in the block of `python3 -q`, and is kept.
3. **A command that's recalled after output with no last line break can be kept.** Use `--dont-keep
   secrets`. secrets.env holds `abc123`, and settings-of-the-production-database.json holds
   `{"a":1}` with no line break. `cat` the first, `cat` the second, and press Up, Up and Enter. The
   folder gets #1.3, named `{"a":1}me$crets.env`, with the line `abc123`. README.md says that the
   option errs toward leaving out a command that can't be seen whole. With the line break, it works.
4. **Pressing Up twice while a job runs can lose the next command's block, and keep its output.**
   Run `TOKEN=abc123 cat s` and `sleep 2`. Press Up twice during the sleep, and Enter a second after
   it has ended. The command gets no block, and #1.3 "(between commands)" is kept with `sesame`.
   This isn't one of README.md's cases of typing ahead, since bash had been resting at its prompt.
   The block is lost without `--dont-keep` too. With the prompt `user@host:~/src$ `, it works.
5. **A recalled command that scrolls sideways is kept.** Put `set horizontal-scroll-mode on` in
   .inputrc, or give bash `TERM=dumb`. Run `true`, then `TOKEN=x cat s # ` followed by 100 `y`, and
   press Up and Enter. The typed run is left out, but the recalled one is kept as `<yyy…`, with
   `sesame` and with whatever ends the command.
6. **A text of wide characters isn't matched where a recalled command wraps inside it.** Use
   `--dont-keep 秘密`. Run `true`, then `: ` followed by 91 `y` and `秘密; cat s`, and press Up and
   Enter. The recalled run is kept, with `sesame`, and its name has `秘 密`, with a space that was
   never typed. With 92 `y`, it works.

### Gaps for the owner to decide

These follow from limits that README.md gives, or from how prompts are recognized, but each put in
the folder what a user had asked to leave out.

- **Another prompt for the rest of a command.** After `PS2='>> '`, the lines `cat <<E`, `abc123`,
  `TOKEN` and `E` each get a block. All but the third are kept, and so is the output, with `TOKEN`
  in it. `PS2='more> '` and `PS1='> '` split a command too. README.md doesn't mention this.
- **Bash repeats a job's command.** After `TOKEN=abc123 sleep 0.5 &`, the next block keeps
  `[1]+ Done TOKEN=abc123 sleep 0.5`. After Ctrl-Z, the block of `fg` keeps the whole command.
- **An answer to the shell's own question is kept.** `read -e -p "Token: " TOKEN` is left out, but
  the answer `abc123` is kept as a command. So it is with `read -p "TOKEN> " x`.
- **Vi mode's `v`** keeps the whole command and its output, in "(between commands)".
- **A command from Ctrl-X Ctrl-E that's cut short.** Of the lines `cat s`, `sleep 20` and
  `echo TOKEN`, a hangup during the sleep keeps the first two, and `sesame`.
- **A hangup before Enter.** At a session's first prompt, a half-typed `export TOKEN=abc123` is
  kept as output. If `echo abc123 \` has been entered and `TOKEN` only typed, the first line is kept.

## 2027-01-08, at bbf3202

I looked where the review above didn't, in about 100 sessions of the built program in tmux: at other
consoles and prompts, unfinished lines, vi mode, and what browsing leaves of vim, less, curses and
tmux. I found nothing wrong with clicks and a 1.5 MB paste under the browser, 2,000,000 held lines,
odd names to save as, a missing spill folder, `--keep-mib`, the console's inherited settings, or the
speed of floods and of diffs of 2,000,000 lines. 1,200 more sessions of random output, keys and
sizes, down to 1 by 1, gave no panic. I couldn't try zsh, fish or a real ssh.

Below, the console is bash 5.2 with the prompt `me$ `, in a window of 100 by 30, and each case
follows a first command. Python is 3.11, unless it says 3.13.

### Bugs, worst first

1. **Output that pauses after text such as `db -> ` is lost, and different results are called the
   same.** With `up` in the file n, run `printf 'db -> '; x=$(sleep .2; cat n); echo $x`. Change n
   to `down`, and run it again. The screen shows `db -> up` and `db -> down`, so each block should
   have its line, and the second should differ. Instead both have 0 lines and take 0ms, the second
   is the **"same as"** the first, `d` says "no differences", and `s` saves an empty file. `up` and
   `down` go in "(between commands)", and `db -> ` is in no block. README.md lets a console's own
   question end a block, but nothing is asked or answered here, and it doesn't say that text is lost.
   - In `python3 -q`, after `import time`, the same happens to
     `print('(1/2)', end=' ', flush=True); time.sleep(.2); print('ok')`.
   - With `--keep k --dont-keep TOKEN`, and `sesame` in s, the folder gets the `sesame` of
     `printf 'TOKEN -> '; x=$(sleep .2; cat s); echo $x`.
2. **Python 3.13's console puts commands in the output, and `--dont-keep` then keeps them.** Start
   its `python3 -q` under `--keep k --dont-keep TOKEN`, and enter `1`. By rule 12, k should hold
   nothing of these, but each is kept as lines of the block of `python3 -q`:
   - Paste `TOKEN='abc123'` with its line break, as a bracketed paste, and press Enter. The folder
     has `>>> TOKEN='abc123'`.
   - Paste `TOKEN='`, 100 `a` and `'`, and press Enter. The folder has all of it. If it's typed a key
     at a time, the folder has its first row.
   - The blocks are wrong without the option too. Paste the four lines `def f(x):`,
     `    return x+1`, an empty one and `print(f(2))`, and press Enter twice. That should be one
     command, but the first three are output, and the block is named `... print(f(2))`.
   - After Ctrl-L, a typed `6*7` is named "…". README.md limits only recalling and editing to
     consoles that use readline, and none of these cases does either.
3. **After output that ends in a carriage return, the next block is named for a command that was
   never run.** Run `python3 -c "print('Copying file 3 of 3', end='\r')"`, as a progress loop ends,
   and then type `ls n`. The block should be `ls n`, since the rest of the row is the job's and not
   the console's. It's `ls nfile 3 of 3`, so it isn't compared with an earlier `ls n`, and a later
   one passes over it. Dash does the same.
4. **Equal results with a very long line "differ" if the window's width has changed.** Run
   `seq -s, 20000`, widen the window to 120, and run it again. It should be the "same as" the first
   run, but it "differs from" it, and `d` shows +2 -2. So it is between kept sessions of those
   widths, though the two blocks save to identical files. NOTES.md only says that such a line takes
   several rows, and that a search doesn't match across them.
5. **Pressing Enter while a job waits after such text as `db -> ` loses that line.** Run
   `sh -c 'printf "db -> "; sleep 1; echo ok'`, and press Enter during the sleep. The block should
   have `db -> ` and `ok`, as it has `db: ` and `ok` with that text. It has `ok` and `me$ `, which is
   bash's prompt and was never the job's.
6. **Vi mode's indicator becomes part of a command's name.** Run `set -o vi`,
   `bind "set show-mode-in-prompt on"` and `echo one`. Press Esc, `k` and Enter. That should be
   `echo one`, and the same as the run before. It's `(cmd)me$ echo one`, with no previous run.

### Smaller things, for the owner to decide

- **Browsing changes a full-screen program's screen a little**, which rule 4's limits don't cover.
  In tmux 3.3a, `less` gets an extra space after `❤️` (U+2764 U+FE0F), vim can lose that character,
  and a curses program's blinking text stops blinking.
- If a job has turned on insert mode (`printf '\033[4h'; read`), the browser's rows are garbled.
- A typed here-document's blank lines aren't in its name, though README.md says that all lines are.
- A line that's entered by a key macro (`bind '"\C-g":"seq 2\n"'`) or by Alt-# gets no block. The
  macro's command and output go in "(between commands)", where `--dont-keep` doesn't look.
- With a prompt of two lines, Ctrl-L while typing saves the upper line as output.
- After a search in vi mode (Esc, `/one`, Enter), the duration runs from that Enter, and not from the
  one that ran the command.

## 2027-01-08, after the ticket on lost output

All six bugs of the first review have been fixed, and bugs 1 and 2 of the second. So has a
half-typed line that's kept after a hangup at a first prompt. The second review's bugs 3 to 6, and
the other gaps and smaller things, weren't in the ticket.
