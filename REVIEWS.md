# Reviews

## 2027-01-07, at 91de2f4
**No bug found.**

What I tried, all on the built program:
- 8,000 random tries at an edit, by key, with undo, redo and a restart after each. table.json and export.csv always matched an independent model that tries every test. The edits included filling, marking, retests, and replacing, renaming and deleting values.
- 36,000 random keys, clicks and pastes, keys behind an open dialog, and windows down to 5 by 3. Nothing panicked.
- Telugu, joiners, invisible and very long names, and names that look like formulas or numbers. I read the CSV as text, and not in a spreadsheet.
- A table.json that's empty, cut short, doubled, or has a misspelled or repeated key. Each is refused with a reason.
- A second copy, a linked folder, and a folder that's moved while open. A table.json or export.csv that's itself a link isn't written, and the program says so.
- 100 settings of 10 values, 300 of 2, 2 of 500, and 100 devices with 1,532 forbidden pairs and 1,300 rows. `f` averaged a third of a second at most.

### For the owner to decide
README.md or NOTES.md names each of these gaps, so they aren't bugs, but they could hurt a tester. The examples start from Device (Pixel 7, Pixel 8, iPhone), Language (Telugu, Hindi) and Payment (UPI, Card).

1. **Replacing a value erases it from the tests that were run.** Mark "Pixel 7, Telugu, UPI" as passed and "Pixel 7, Hindi, UPI" as failed, and replace Pixel 7 with Pixel 8. Both rows get a blank, though the ticket gives them Pixel 8. That's the open question in NOTES.md. Hindi with UPI is then the only suspect, though Pixel 7 with Hindi was one too, and once you quit nothing says which device failed. Deleting Pixel 7 does the same, and its notice doesn't mention results. Should a record keep a retired value's name?
2. **Renaming carries results to the new name.** Mark "Pixel 7, Telugu, UPI" as passed, and rename Pixel 7 to Pixel 9. With no warning, the export says that Pixel 9 passed. That suits a typo, but a tester may also use `r` for a successor that isn't listed yet. Should renaming warn when a row with a result has the value?
3. **A table.json that changes while the program is open is saved over without a word.** Give row 1 a result in the file, and then edit row 2 on the screen: the result is gone. So is a second copy's work, if the folder was swapped for a copy of itself, since both can then open it. And if table.json is deleted, `q` with no further edit exits with 0 and leaves no table. A sync tool or a restored backup could cause these. Should saving and quitting check that the file is still the one that was read?
4. **Filling can give up on a table that's no puzzle.** Take 20 couples of settings with 2 values, where the two of a couple must match. Add Dev (6 values), OS (4), Br (4) and Pay (3). The first half of Dev goes only with the first half of OS, and the second with the second, and the same for OS and Br. Forbid Pay's first value with the second half of Dev and the first half of Br, and its second value with the other halves. That's 70 forbidden pairs. `f` adds 4 rows, and then says "the search took too long" with 1,572 pairs uncovered, although the couples have nothing to do with the other four settings. Typing a Dev first lets it fill row 5. With 18 couples it gets to 18 rows unaided. Are real tables this large?
5. **The top of the screen doesn't always say that the search stopped early.** In that table it reads just "2944 of 4516 pairs covered", since no impossible pair was found in time. The Uncovered screen does warn. Should the top too?

## 2027-01-07, at e8ed3b7
**Two bugs found, both in how the program meets the terminal.** I found no wrong answer about coverage, filling or results.

The examples start from Device (Pixel 7, Pixel 8, iPhone), Language (Telugu, Hindi) and Payment (UPI, Card).

### Bugs
1. **Alt-Backspace in a text box changes the table behind it, with no notice.** It's the usual key for rubbing out a word, and terminals send it as the bytes `1b 7f`. Start with row 1 typed as "Pixel 7, Telugu, UPI".
   - **Input:** on row 1's device, press Enter, type `iph`, and press Alt-Backspace. **What it did:** the list closed, and the typed Pixel 7 became a blank, which was saved.
   - **Input:** press `1` and `a` on Device, type `Remdi`, press Alt-Backspace, type `Redmi` and press Enter. **What it did:** the box closed, and the letters ran as commands. `e` wrote export.csv, and `d` deleted Device with its whole column. The next letter wiped the notice that said so. Alt-D in the rename box deletes the selected setting by itself.
   - **Right answer:** the key rubs out the word, as Ctrl-W does there, or does nothing. Correcting a typo in a box shouldn't lose saved cells. `u` brings them back, but only until you quit. A comment in the code says that Esc and a quick second key are meant to be two keys, but neither README.md nor NOTES.md warns of this.
2. **The last change can be lost when the terminal stops taking output.** This is rare, since the stall and the signal both have to come before the autosave.
   - **Input:** run it on a pty, press `f`, and wait for "Filled row 1". Stop the terminal's output with `tcflow(fd, TCOOFF)`, and 50 ms later send SIGTERM or SIGHUP.
   - **What it did:** it ended by that signal 10 s later, and table.json had no row. With `q` in place of the signal, it was still running and hadn't saved 12 s later.
   - **Right answer:** the row is saved. NOTES.md says that a change is saved within about a quarter of a second, and at exit, or else I'm told (rule 7). It was saved when the signal came a second later, when the terminal was closed, and when there was no stall.

### What I tried
The last review compared the files with a model, so I looked at the screens and the terminal, all on the built program:
- 150 random tables with forbidden pairs and results, read off the screen in tmux. The total, each row's label and own pairs, the uncovered and impossible pairs, the suspects and their order, and the other failures all matched a model that tries every test. In 71 of them I clicked a suspect, and Enter retested that one.
- 150 runs of 120 random keys, each sent slowly, all at once, in three other window sizes and during resizes. Every way saved the same table.
- Other terminals' keys, pasted lists, the mouse behind a dialog, Tab on Results, a save that fails and then recovers, and pipes in place of a terminal.
- Tables whose settings depend on each other: phones (362 forbidden pairs) and states with cities (5,728) were filled to the end, and countries with currencies (40,369) for 1,113 rows. The `f`s that I timed took about half a second at most.

### For the owner to decide
1. **`d` deletes a test's result without mentioning it.** Mark a row as failed, add an equal row, and delete the failed one. The notice is "Deleted row 2, and lost 0 pairs.", and Results then has no failure and no suspect. README.md allows the deletion, but the notice makes it sound harmless. Should it say that a result went too?
2. **Long names can look the same.** The Tests screen cuts a name at 20 columns, so "Samsung Galaxy Tab S9 FE" and "Samsung Galaxy Tab S9 Ultra 5G" are both "Samsung Galaxy Tab …". `r` shows the row in full. Should the columns grow in a wide window?
3. **A short window hides the rows, but the keys still edit them.** At 80 by 12 no row is drawn. At 80 by 8 the "Not saved" line is lost too, though quitting still reports it. Should it say that the window is too small?
4. **The export can put its `'` inside a name.** `Hindi,+English` is exported as `Hindi,'+English`, while README.md and NOTES.md speak only of a `'` in front. And `₹500` gets none, though `$5` does. I had no spreadsheet to see whether one would change it.
5. **Memory grows with every edit until you quit.** Filling 5,000 rows for 100 devices and 50 languages took 1 GB, and the 1,113 rows of countries took 2.4 GB. 30 settings of 10 values took only 29 MB. Should undo have a limit?
