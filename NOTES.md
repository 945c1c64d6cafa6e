# Notes

## Rules that must always hold
1. A row earns coverage only if I can run it, or can complete it to a test that I can run. So a row with a forbidden pair earns none, not even for its other pairs, and a whole test always earns it and is never "not checked". That depends only on the row's own cells, the values and the forbidden pairs, and never on the other rows, their order or any result.
2. Neither filling nor `c` changes a cell that I typed. Filling never gives me a test with a forbidden pair, and what `f` chooses doesn't depend on any result.
3. The pairs shown for a row are the ones that I'd lose by deleting it. If it's called redundant, I can delete it and exactly the same pairs are covered, also when the search gives up on some rows.
4. In "N of M pairs covered", N is how many pairs are covered, and M is how many aren't forbidden.
5. If a pair is called impossible, or a row can't be completed, no test that I could run has those values.
6. The export has all my tests, and leaves out no pair that's still uncovered. Once any row has a result, each pair that's neither forbidden nor passed is in its lists exactly once. If it may lack a label, it says so.
7. No table is lost. A change that the screen has shown is saved or I'm told that it wasn't, and a table.json that can't be read, or that something else changed, is never saved over.
8. Every row has one cell for each setting, and every cell and forbidden pair names a value that exists. Deleting a setting or a value never changes what another one means. Replacing a value changes no cell that didn't have it, and adds, removes or moves no row.
9. Undo and redo bring back the very table that was there. One undo takes back a whole replacement.
10. A row with a result is a record. Only a change to the settings or their values changes its cells, it never gains a value that it wasn't run with, and it keeps its result until I change that or delete the row. So a pair counts as passed only if some test held both of its values when I marked it passed, whatever I've edited since. A renamed value is still the same value.
11. No failure drops out of sight: the Results screen names every failed row, beside a suspect pair or by itself.
12. A retest that's filled is a whole test, and holds no other suspect pair.
13. A key pressed with Alt never changes the table or closes a box.

## Other rules
**Names and values**
- Names are trimmed, can't be blank or have control characters, and can't differ only in case from another setting, or from another value of the same setting. They may have characters that can't be seen, such as a zero-width space.
- When a value is being chosen, typing its whole name puts it first, even if that's part of another name. If two settings have a value of that name, the earlier setting's is first, and typing `Setting=Value` finds the other.
- A replacement is made even if it gives a row a forbidden pair. Its notice counts the rows that got the chosen value, and how many of those have any forbidden pair, even one that they had before. Rows with a result that were left with a blank are counted apart.
- `m` is refused if the setting has no other value. On a setting's name it does nothing, though it's still in the help line.
- Renaming to the same name, or giving a row the result that it has, is no step for undo. Such a rename gives no notice about results.

**Rows and filling**
- A row may have a forbidden pair. Choosing a value that makes one gives a warning, and forbidding a pair changes no row. Filling refuses such a row until it's mended.
- Filling keeps the cells that it filled earlier, and choosing a value in one makes it typed. Filling the `new` line adds no row unless that covers a new pair.
- Filling may refuse a row as one that can't be completed while its label still says "not checked".
- A row that has a forbidden pair, can't be completed, is not checked or has fewer than two values is labeled with the first of those that applies, and not as redundant.
- The total takes a line of its own, above the screens' names, when it doesn't fit beside them.

**Results**
- Marking a row that isn't a whole test is refused even if it already has that result. A refusal closes the box too.
- The table has a Result column only while some row has a result. If every setting is deleted, the rows keep their results, and are shown again once there's a setting.
- A failed row that earns no coverage is named for that, whatever pairs it holds, and isn't listed beside any of them.
- A retest avoids only forbidden and suspect pairs, so it may hold pairs that haven't been run. It aims at no new coverage. Each Enter adds a row, even if that pair already has a retest.

**The files**
- The export has a note on each row that's forbidden, can't be completed, is not checked, or is partial or redundant. A blank under a setting that has no values doesn't make a row partial. Its tests always end with a Result column, and its third table's last heading is always just "Note". It replaces the last export.
- A saved row's `"result"` is `"passed"` or `"failed"`, or is left out. Anything else, even `null`, makes the file unreadable. A saved row needn't be whole to have one.
- The table is also saved before Ctrl-Z and at exit. A signal, or closing the terminal, drops the keys that are still waiting.
- A failed save is shown and tried again. If it still fails at exit, the table is printed, and the exit code is 1, unless a signal stopped the program, which then ends by that signal.
- An edit that was undone still counts as an edit, when table.json is found changed at exit. So does one that was saved before the file changed.
- If there was no table.json at the start and nothing is edited, none is made. If the folder itself has gone, it isn't made again, and that's a failed save.
- One copy of the program can have a folder open at a time.
