# Notes

## Open questions
- **How does the drafting program name its copies?** The spec doesn't say. A file counts as a save if its name has a date and a time, or "autosave" and a number. A bare number counts only with `--numbered`, since `panel-1` and `panel-2` may be two pieces.
- **What if the saves that always stay don't fit in the allowance?** They stay, all the others go, and the run says so.
- **Is an empty save "the newest readable save"?** Both readings are met: it stays, and so does the newest save that has work in it.

## Rules that must always hold
1. I never lose the newest readable save of a piece.
2. I never lose the save from just before a large deletion, however often the cleaner runs.
3. When I go back to an earlier state, the last save of what I gave up stays.
4. An empty save never costs me a real one.
5. The cleaner deletes the least valuable saves first, and stops as soon as the rest fit.
6. Nothing is deleted but a save that the cleaner has read and judged, and a dry run changes nothing.
7. Every save that stays says why.
