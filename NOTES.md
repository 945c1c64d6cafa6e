# Notes

## Open questions
None.

## Rules that must always hold
1. A row with a forbidden pair earns no coverage, not even for its other pairs.
2. Filling never changes a cell that I typed.
3. Filling never gives me a test with a forbidden pair.
4. If a row is called redundant, I can delete it and exactly the same pairs are covered, also when the search gives up on some rows.
5. The pairs shown for a row are the ones that I'd lose by deleting it.
6. The export has all my tests, and leaves out no pair that's still uncovered. If it may lack a label, it says so.
7. My table is never lost: a change that the screen has shown is saved or I'm told that it wasn't, and a file that can't be read is left alone.
8. Every row has one cell for each setting, and every cell and forbidden pair names a value that exists. Deleting a setting or a value never changes what another one means.
9. If a pair is called impossible, or a row can't be completed, no test that I could run has those values.
10. In "N of M pairs covered", N is how many pairs are covered, and M is how many aren't forbidden.
11. `c` keeps every cell that I typed.
12. Undo and redo bring back the very table that was there.
13. If a pair counts as covered, some row holds it that I can run, or can complete to a test that I can run.
14. Whether a row earns coverage depends only on its own cells, the values and the forbidden pairs, and never on the other rows or their order.
15. A whole test always earns coverage, and is never "not checked".
16. A pair counts as passed only if some test held both of its values when I marked it passed, whatever I've edited since. A renamed value is still the same value.
17. Once any row has a result, each pair that's neither forbidden nor passed is in the export's lists exactly once.
18. A row with a result is a record. Only a change to the settings or their values changes its cells, it never gains a value that it wasn't run with, and it keeps its result until I change that or delete the row.
19. Results don't change what's covered, a row's own pairs, what `f` chooses or the total at the top.
20. No failure drops out of sight: the Results screen names every failed row, beside a suspect pair or by itself.
21. A retest that's filled is a whole test, and holds no other suspect pair.
22. Replacing a value changes no cell that didn't have it, and adds, removes or moves no row.
23. One undo takes back the whole replacement.
24. A key pressed with Alt never changes the table or closes a box.
25. A table.json that something else changed is never saved over.

## Other rules
- Names are trimmed, can't be blank or have control characters, and can't differ only in case from another setting, or from another value of the same setting. They may have characters that can't be seen, such as a zero-width space.
- When a value is being chosen, typing its whole name puts it first, even if that's part of another name. If two settings have a value of that name, the earlier setting's is first, and typing `Setting=Value` finds the other.
- A tester may type a forbidden pair, and is warned. Filling refuses that row until it's mended.
- Filling searches for longer than a label does, so it may refuse a row as one that can't be completed while the label still says "not checked".
- Filling changes only blanks. It keeps cells that it filled earlier, and choosing a value in one makes it typed.
- Filling completes the row or changes nothing. A setting that has no values stays blank.
- Filling the `new` line adds no row unless that covers a new pair.
- A row that has a forbidden pair, can't be completed, is not checked or has fewer than two values is labeled with the first of those that applies, and not as redundant.
- A row isn't called redundant if it has a result or holds a suspect pair.
- Otherwise two equal rows are both redundant, and deleting one makes the other needed. So delete one at a time.
- Deleting a value blanks its cells and drops its forbidden pairs. Deleting a setting drops its column and its forbidden pairs.
- Replacing a value deletes it, but first gives the chosen value to its cells in the rows that have no result. They stay typed or filled, even if that makes a forbidden pair. The chosen value gains no forbidden pair.
- A replacement's notice counts the rows that got the chosen value, and how many of those have any forbidden pair, even one that they had before. Rows with a result that were left with a blank are counted apart.
- A rename that leaves the name as it was is no step for undo, and gives no notice about results.
- `m` is refused if the setting has no other value. On a setting's name it does nothing, though it's still in the help line.
- Forbidding a pair changes no row. Rows that have it, or can no longer be completed, just stop earning coverage.
- Only a whole test can be marked, even if the row already has that result. A refusal closes the view too. Giving a row the result that it has is no step for undo.
- The table has a Result column only while some row has a result. If every setting is deleted, the rows keep their results, and are shown again once there's a setting.
- A saved row's `"result"` is `"passed"` or `"failed"`, or is left out. Anything else, even `null`, makes the file unreadable. A saved row needn't be whole to have one.
- A failed row that earns no coverage is named for that, whatever pairs it holds, and isn't listed beside any of them.
- A retest avoids only forbidden and suspect pairs, so it may hold pairs that haven't been run. It aims at no new coverage. Each Enter adds a row, even if that pair already has a retest.
- Undo goes back to the start of this run, and no further.
- Forbidden pairs can pose a puzzle that would take years to solve. So filling gives up within about a second, and says so. The search for impossible pairs stops sooner. Some of those labels may then be missing, and the Uncovered screen and the Note heading of the export's pairs say so.
- The total takes a line of its own, above the screens' names, when it doesn't fit beside them.
- The export has every row, with a note on those that are forbidden, can't be completed, are not checked, or are partial or redundant. A blank under a setting that has no values doesn't make a row partial. It replaces the last export. A name that a spreadsheet would run, or change as a number, such as `=1` or `1.10`, gets a `'` in front.
- The export's tests always end with a Result column. Its third table, of the covered pairs that haven't passed, is there only if some row has a result, and its last heading is always just "Note".
- A change is saved within about a quarter of a second, whether or not the terminal takes output. It's also saved before Ctrl-Z and at exit. A signal, or closing the terminal, drops the keys that are still waiting.
- A failed save is shown and tried again. If it still fails at exit, the table is printed, and the exit code is 1, unless a signal stopped the program, which then ends by that signal.
- One copy of the program can have a folder open at a time.
- An edit that was undone still counts as an edit, when table.json is found changed at exit. So does one that was saved before the file changed.
- If there was no table.json at the start and nothing is edited, none is made. If the folder itself has gone, it isn't made again, and that's a failed save.
