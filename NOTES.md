# Notes

## Rules that must always hold
1. I never lose the newest readable save of a piece.
2. I never lose the save from just before a large deletion, by lines or by size, however often the cleaner runs.
3. When I go back to an earlier state, the last save of what I gave up stays.
4. I never lose the start of a gradual deletion. Thinning many times with the same options, even in the middle of a decline, finds the same ones as thinning once, apart from saves that were thinned before declines were followed.
5. With `--keep-last`, I can always step back through the last saves of each piece, however small the allowance.
6. While a piece's numbers are out of order, none of its real saves is deleted.
7. A save that my ledger protects still stays, even if its name is now read differently.
8. An empty save never costs me a real one.
9. The cleaner deletes the least valuable saves first, and stops as soon as the rest fit.
10. Nothing is deleted but a save that the cleaner has read and judged, and one that's treated as open is never judged. A file that isn't a save is never touched, and doesn't count against the allowance. A dry run changes nothing.
11. Every save that stays says why.

## Other rules
- An edited line counts as one lost and one added, so rewriting 20 lines is a large deletion. Moving a line, or changing blank lines or the space around a line, counts as nothing. A line ends with LF, CR or both.
- A save with only white space, of any script, is empty. Real saves are compared across empty ones, so an empty save isn't itself a large deletion or a return.
- Of several saves in a row with the same contents, the last one gets their reason, though the one written last stays too, as does one that the ledger protected while its piece was misread. A pause runs from the first of them to the next different save.
- Going back to an earlier state's very lines is a return, however few were undone. Otherwise a return is near enough if it leaves the work at most half as far from an earlier state as from the save before, and at least 3 lines nearer.
- A direction that's undone over several saves keeps the last save before the return, and not its fullest one.
- The lines changed in a work-in-progress save are those that it added and lost, plus those that the next save lost from it.
- A save that's both abandoned and before a large deletion is labeled as abandoned. A deletion that's large both by lines and by size is labeled by lines.
- Declines are followed through the saves in the folder and those that the cleaner deleted, as if it had never run. One that someone else removed is left out, but a depth that was once measured is never forgotten.
- A save that the cleaner deleted can't start a new or a deeper decline afterward, as it might once the real start is removed by hand. The next save that's left may start one instead.
- A deleted save no longer counts in declines once another takes its name.
- For `--keep-last`, saves with the same contents are still in a row if only empty or unreadable ones come between them. Going back to an earlier state's contents counts as another save.
- Saves are ordered by their stamps, and then by their names. A numbered save's time is when it was last modified.
- While a piece's numbers are out of order, the ledger keeps what it knew of the piece, and learns nothing. A save that can't be read doesn't put them out of order.
- Any punctuation or space may come between a time and its AM or PM, and the hour may have one digit. Lowercase letters and words go by Unicode, so `-18ème` belongs to a piece's name, and `_amélie` isn't AM.
- Three digits that run into a lowercase letter aren't milliseconds.
- Every count in the report and the labels has commas between its thousands.
- A stamp without milliseconds counts as .000. If a name has "autosave" and a number twice, the last is the counter.
- Between saves of equal rank, the older goes first. All the pieces share one allowance.
- The allowance needs a unit, so that a forgotten M can't delete nearly everything. K is 1,000 bytes and KiB is 1,024. Sizes are the files' lengths, not their blocks.
- If some saves' times are in the future, the last of those stays, and so does the last of the others. Between saves written at the same time, the stamps decide.
- The ledger knows a save by its name and contents. One that's renamed or edited is judged afresh, so it may no longer count as abandoned, or as the start of a gradual deletion.
- A save that a ledger protects stays, even if it was compared with the wrong neighbor. Removing the ledger frees it, but also forgets what the deleted saves showed.
- A save that's renumbered with its time kept isn't a return to itself. It may pass for one if it repeats a save that was thinned out, and then one more save stays.
- Where an older ledger has no text sizes, the drop is measured between the saves that are left, even across a gap that thinning made.
- Where an older ledger split a piece, or took several for one, the losses, returns, depths and earlier states that it has still count. An earlier state that can't be traced to one of those pieces counts in each.
- A save that's missing from the folder can't be allowed for. When it turns up, the saves that are left are compared afresh, except across the gaps that thinning has made.
- A doomed save that someone else removes during a run is reported as removed, and isn't a failure.
- If someone else removes a survivor, the saves on either side are compared afresh, and the earlier one may become protected. The same goes for a save that can't be read, and that protection lasts.
- The labels are saved before anything is deleted, with the doomed saves marked, and again afterward. A disk error after the deleting has begun is reported along with what was deleted. The run then exits with 2, and leaves the first labels.
- A damaged ledger, a read error from the disk, labels or a ledger that can't be saved, or a survivor that changes before deleting starts stops the run with nothing deleted. So does another run on the same folder.
