# Notes

## Open questions
- **Should a row that can't be completed earn coverage?** Today it does, since it has no forbidden pair, and that can hide pairs that nobody will try. Say that iPhone can't use UPI and Hindi can't use Card, and a row has iPhone, Hindi and 4G with no payment. That row can never be run, yet Hindi with 4G counts as covered. So `f` may put it in no other test and say "Every pair is covered.", and the export then lists nothing as uncovered. Such a row can also make a whole row redundant. It's flagged "can't be completed", on the screen and in the export, and mending or deleting it brings its pairs back. The alternative is that it earns nothing, like a row with a forbidden pair. That's safer for the client, but the counts would then depend on a search that can stop early.
- **Does a row with blank cells earn coverage?** The spec only says that a row with a forbidden pair earns none. So a partial row earns the pairs among the cells that it has, and the tester may run it with any allowed values in the rest. The alternative is that only whole tests count.
- **Should a pair count if it isn't forbidden, but no whole test can hold it?** For example, iPhone may be forbidden with every payment method that Telugu allows. Such a pair stays in the total and in the list of uncovered pairs, so that nothing is hidden from the client. But if a row that can't be completed holds it, it counts as covered, and isn't listed or called impossible.
- **Should the export protect names that look like dates?** A spreadsheet may turn `Jan 2024`, `SEPT2` or `5 PM` into a date or a time, and these get no `'`. The alternative is to mark every name that has a digit, and Excel would then show `'iPhone 15`.
- **Should names that can't be seen be refused?** A name may be just a zero-width space, or differ from another only by one. Telugu needs such characters inside words, and a stricter rule would refuse a saved table that already has such a name.

## Rules that must always hold
1. A row with a forbidden pair earns no coverage, not even for its other pairs.
2. Filling never changes a cell that I typed.
3. Filling never gives me a test with a forbidden pair.
4. If a row is called redundant, I can delete it and exactly the same pairs are covered.
5. The pairs shown for a row are the ones that I'd lose by deleting it.
6. The export has all my tests, and leaves out no pair that's still uncovered. If it may lack a label, it says so.
7. My table is never lost: a change is saved or I'm told that it wasn't, and a file that can't be read is left alone.
8. Every row has one cell for each setting, and every cell and forbidden pair names a value that exists. Deleting a setting or a value never changes what another one means.
9. If a pair is called impossible, or a row can't be completed, no test that I could run has those values.
10. In "N of M pairs covered", N is how many pairs are covered, and M is how many aren't forbidden.
11. `c` keeps every cell that I typed.
12. Undo and redo bring back the very table that was there.

## Other rules
- Names are trimmed, can't be blank or have control characters, and can't differ only in case from another setting, or from another value of the same setting.
- When a value is being chosen, typing its whole name puts it first, even if that's part of another name. If two settings have a value of that name, the earlier setting's is first, and typing `Setting=Value` finds the other.
- A tester may type a forbidden pair, and is warned. Filling refuses that row until it's mended.
- Filling changes only blanks. It keeps cells that it filled earlier, and choosing a value in one makes it typed.
- Filling completes the row or changes nothing. A setting that has no values stays blank.
- Filling the `new` line adds no row unless that covers a new pair.
- A row that has a forbidden pair, can't be completed or has fewer than two values is labeled with that, and not as redundant.
- Two equal rows are both redundant, and deleting one makes the other needed. So delete one at a time.
- Deleting a value blanks its cells and drops its forbidden pairs. Deleting a setting drops its column and its forbidden pairs.
- Forbidding a pair changes no row. Rows that have it just stop earning coverage.
- Undo goes back to the start of this run, and no further.
- Forbidden pairs can pose a puzzle that would take years to solve. So filling gives up after about a second, and says so. The search for impossible pairs and rows that can't be completed stops sooner. Some of those labels may then be missing, and the Uncovered screen and the export's Note headings say so. The Tests screen doesn't.
- The export has every row, with a note on those that are forbidden, partial or redundant. A blank under a setting that has no values doesn't make a row partial. It replaces the last export. A name that a spreadsheet would run, or change as a number, such as `=1` or `1.10`, gets a `'` in front.
- A change is saved within about a quarter of a second, or as soon after that as the key in hand is done. It's also saved before Ctrl-Z and at exit. A signal, or closing the terminal, drops the keys that are still waiting.
- A failed save is shown and tried again. If it still fails at exit, the table is printed, and the exit code is 1, unless a signal stopped the program, which then ends by that signal.
- One copy of the program can have a folder open at a time. It reads table.json only at the start, so edit that by hand only while it's closed.
