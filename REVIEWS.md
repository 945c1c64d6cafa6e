# Reviews

## 2027-01-07, at 91de2f4
**No bug found.**

What I tried, all on the built program:
- 8,000 random tries at an edit, by key, with undo, redo and a restart after each. table.json and export.csv always matched an independent model that tries every test. The edits included filling, marking, retests, and replacing, renaming and deleting values.
- 36,000 random keys, clicks and pastes, keys behind an open dialog, and windows down to 5 by 3. Nothing panicked.
- Telugu, joiners, invisible and very long names, and names that look like formulas or numbers. I read the CSV as text, and not in a spreadsheet.
- A table.json that's empty, cut short, doubled, or has a misspelled or repeated key. Each is refused with a reason.
- A second copy, a linked folder, and a folder that's moved while open. A table.json or export.csv that's itself a link isn't written, and the program says so.
- 100 settings of 10 values, 300 of 2, 2 of 500, and 100 devices with 1,532 forbidden pairs and 1,300 rows. `f` averaged a third of a second at most.

### For the owner to decide
README.md or NOTES.md names each of these gaps, so they aren't bugs, but they could hurt a tester. The examples start from Device (Pixel 7, Pixel 8, iPhone), Language (Telugu, Hindi) and Payment (UPI, Card).

1. **Replacing a value erases it from the tests that were run.** Mark "Pixel 7, Telugu, UPI" as passed and "Pixel 7, Hindi, UPI" as failed, and replace Pixel 7 with Pixel 8. Both rows get a blank, though the ticket gives them Pixel 8. That's the open question in NOTES.md. Hindi with UPI is then the only suspect, though Pixel 7 with Hindi was one too, and once you quit nothing says which device failed. Deleting Pixel 7 does the same, and its notice doesn't mention results. Should a record keep a retired value's name?
2. **Renaming carries results to the new name.** Mark "Pixel 7, Telugu, UPI" as passed, and rename Pixel 7 to Pixel 9. With no warning, the export says that Pixel 9 passed. That suits a typo, but a tester may also use `r` for a successor that isn't listed yet. Should renaming warn when a row with a result has the value?
3. **A table.json that changes while the program is open is saved over without a word.** Give row 1 a result in the file, and then edit row 2 on the screen: the result is gone. So is a second copy's work, if the folder was swapped for a copy of itself, since both can then open it. And if table.json is deleted, `q` with no further edit exits with 0 and leaves no table. A sync tool or a restored backup could cause these. Should saving and quitting check that the file is still the one that was read?
4. **Filling can give up on a table that's no puzzle.** Take 20 couples of settings with 2 values, where the two of a couple must match. Add Dev (6 values), OS (4), Br (4) and Pay (3). The first half of Dev goes only with the first half of OS, and the second with the second, and the same for OS and Br. Forbid Pay's first value with the second half of Dev and the first half of Br, and its second value with the other halves. That's 70 forbidden pairs. `f` adds 4 rows, and then says "the search took too long" with 1,572 pairs uncovered, although the couples have nothing to do with the other four settings. Typing a Dev first lets it fill row 5. With 18 couples it gets to 18 rows unaided. Are real tables this large?
5. **The top of the screen doesn't always say that the search stopped early.** In that table it reads just "2944 of 4516 pairs covered", since no impossible pair was found in time. The Uncovered screen does warn. Should the top too?
