# Notes

## Open questions
- **Does a row with blank cells earn coverage?** The spec only says that a row with a forbidden pair earns none. So a partial row earns the pairs among the cells that it has, and the tester may run it with any allowed values in the rest.
- **Should a pair count if it isn't forbidden, but no whole test can hold it?** For example, iPhone may be forbidden with every payment method that Telugu allows. Such a pair stays in the total and in the list of uncovered pairs, so that nothing is hidden from the client.

## Rules that must always hold
1. A row with a forbidden pair earns no coverage, not even for its other pairs.
2. Filling never changes a cell that I typed.
3. Filling never gives me a test with a forbidden pair.
4. If a row is called redundant, I can delete it and exactly the same pairs are covered.
5. The pairs shown for a row are the ones that I'd lose by deleting it.
6. The export has all my tests, and leaves out no pair that's still uncovered.
7. My table is never lost: a change is saved or I'm told that it wasn't, and a file that can't be read is left alone.
