# Notes

## Open questions

- **Does "earlier runs" reach into earlier sessions?** We take it to mean this session. A console
  shows secrets, so nothing outlives the session unless the user saves it.
- **What does "saved" mean in "every saved output line"?** We take it to mean every line that the
  session keeps, whether or not the user has written it to a file.

## Rules that must always hold

1. Every saved output line belongs to exactly one block, and never moves to another.
2. Text that merely looks like my prompt never ends a block while another job holds the terminal.
3. Nothing that I type in the browser reaches the program underneath.
4. Whatever that program prints while I browse is shown afterward, whole and in order.
5. Outside the browser, the console behaves as it would without the relay.
6. A password that wasn't shown on the screen never turns up in a block.
7. Saving a block never overwrites a file.
