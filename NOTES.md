# Notes

## Rules that must always hold
1. I never lose the newest readable save of a piece.
2. I never lose the save from just before a large deletion, by lines or by size, however often the cleaner runs.
3. When I go back to an earlier state, the last save of what I gave up stays.
4. I never lose the start of a gradual deletion. Thinning many times with the same options, even in the middle of a decline, finds the same ones as thinning once, apart from saves that were thinned before declines were followed.
5. With `--keep-last`, I can always step back through the last saves of each piece, however small the allowance.
6. While a piece's numbers are out of order, none of its real saves is deleted.
7. A save that my ledger protects still stays, even if its name is now read differently.
8. An empty save never costs me a real one.
9. The cleaner deletes the least valuable saves first, and stops as soon as the rest fit.
10. Nothing is deleted but a save that the cleaner has read and judged, and one that's treated as open is never judged. A file that isn't a save is never touched, and doesn't count against the allowance. A dry run changes nothing.
11. Every save that stays says why.

## Other rules
Comparing saves:
- A line ends with LF, CR or both, and white space may be of any script. An empty save isn't itself a large deletion or a return.
- Going back to an earlier state's very lines is a return, however few were undone. Otherwise a return is near enough if it leaves the work at most half as far from an earlier state as from the save before, and at least 3 lines nearer.
- Of several saves in a row with the same contents, the last one gets their reason. A pause runs from the first of them to the next different save.
- For `--keep-last`, saves with the same contents are still in a row if only empty or unreadable ones come between them. Going back to an earlier state's contents counts as another save.
- Declines are followed through the saves in the folder and those that the cleaner deleted, as if it had never run. One that someone else removed is left out, and so is a deleted one once another takes its name, but a depth that was once measured is never forgotten.
- A save that the cleaner deleted can't start a new or a deeper decline afterward, as it might once the real start is removed by hand. The next save that's left may start one instead.

Names and times:
- Saves are ordered by their stamps, and then by their names. A stamp without milliseconds counts as .000, and three digits that run into a lowercase letter aren't milliseconds. If a name has "autosave" and a number twice, the last is the counter.
- Any punctuation or space may come between a time and its AM or PM, and the hour may have one digit. Lowercase letters and words go by Unicode, so `-18ème` belongs to a piece's name, and `_amélie` isn't AM.
- A numbered save's time is when it was last modified. One that can't be read doesn't put its piece's numbers out of order.
- If some saves' times are in the future, the last of those stays, and so does the last of the others. Between saves written at the same time, the stamps decide.

When the folder changes between runs:
- The ledger knows a save by its contents as well as its name, so one that's edited is judged afresh.
- A save that's renumbered with its time kept isn't a return to itself. It may pass for one if it repeats a save that was thinned out, and then one more save stays.
- A save that's missing from the folder can't be allowed for. The saves on either side of one that someone else removed, or that can't be read, are compared afresh, and the earlier one may become protected. When a save turns up, those that are left are compared afresh too, except across the gaps that thinning has made.
- A save that the ledger protects stays, even if it was compared with the wrong neighbor. Removing the ledger frees it.

Older ledgers:
- Where one has no text sizes, the drop is measured between the saves that are left, even across a gap that thinning made.
- Where one split a piece, or took several for one, the losses, returns, depths and earlier states that it has still count. An earlier state that can't be traced to one of those pieces counts in each.

The labels and the report:
- A save that's both abandoned and before a large deletion is labeled as abandoned. A deletion that's large both by lines and by size is labeled by lines.
- The lines changed in a work-in-progress save are those that it added and lost, plus those that the next save lost from it.
- Every count has commas between its thousands. Sizes are the files' lengths, not their blocks.

When something goes wrong:
- A damaged ledger, a read error from the disk, labels or a ledger that can't be saved, or a survivor that changes before deleting starts stops the run with nothing deleted. So does another run on the same folder.
- A disk error after the deleting has begun is reported along with what was deleted. The run then exits with 2, and leaves the labels that it saved first, which have the doomed saves marked.
- A doomed save that someone else removes during a run is reported as removed, and isn't a failure.
