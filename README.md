# thinsaves

Thins a folder of automatic saves by what changed in them. It sorts the copies into a history for each pattern piece, deletes the least valuable until the rest fit a size allowance, and labels each survivor with its reason.

Build it for Linux with `stet release -o out/thinsaves`. Deleting is for good, so look first:

    out/thinsaves saves --allowance 4K --dry-run
    out/thinsaves saves --allowance 4K

The first command prints something like this:

    cape_*.txt
      delete  cape_2027-01-05_14-00.txt  1.0 kB  work in progress: 100 lines changed
      delete  cape_2027-01-05_14-05.txt  1.0 kB  same as the next save
      keep    cape_2027-01-05_14-10.txt  1.0 kB  end of a work session: a pause of 2 hours
      delete  cape_2027-01-05_17-00.txt  1.0 kB  work in progress: 2 lines changed
      keep    cape_2027-01-05_17-05.txt  1.1 kB  abandoned direction: 6 lines then given up
      keep    cape_2027-01-05_17-10.txt  1.0 kB  before a large deletion: 50 of 104 lines then lost
      delete  cape_2027-01-05_17-15.txt     0 B  empty
      keep    cape_2027-01-05_17-20.txt   540 B  newest readable save

    Would delete 4 saves (3.1 kB) and keep 4 (3.7 kB). The allowance is 4.0 kB.

It exits with 0 if the saves now fit, with 1 if those that always stay are too large or one couldn't be deleted, and with 2 if it had to stop or couldn't write its own files. It's safe to run while you draft, and to interrupt.

## What counts as a save
A file directly in the folder, with one of these stamps in its name. The rest of the name says which piece it is. Other files, links and subfolders are never touched.

| Stamp | Examples |
|-|-|
| A date and a time | `cape_2027-01-05_14-10.txt`, `cape-20270105T141000.txt` |
| "autosave" and a number | `cape.autosave-17.txt`, `cape.txt.autosave17` |
| Any number, with `--numbered` | `cape.0017.txt`. Don't use this if `panel-1.txt` and `panel-2.txt` are different pieces |

## What stays
These always stay, whatever the allowance:
- each piece's newest readable save, and the one written last if that's another
- the save before a large deletion: 20 lines (`--large-deletion`), or a quarter of its lines if that's at least 3
- the last save before the work went back to an earlier state, exactly or nearly
- a save that isn't UTF-8 text, may not be read, or is still open for writing. It doesn't count against the allowance

The others go in this order, until the rest fit:
1. empty saves
2. saves that are the same as the next one
3. work in progress, from the fewest lines changed
4. ends of work sessions, from the shortest pause. A session ends after 30 minutes without a change (`--pause`)

## The two files that it writes
Both are in the folder, and neither counts against the allowance.
- `thinsaves-labels.txt` gives each survivor's reason, even if the run is cut short.
- `thinsaves.ledger` remembers what the deleted saves showed. **Keep it with the saves.** Without it, a later run may no longer see that a direction was abandoned. It takes about 15 bytes for each different line that you ever wrote, and 100 for each save in the folder.

Both are written before anything is deleted, so the disk needs room for them.

## How sure this is
Proved, for any measured history:
- The plan keeps each piece's newest real save, and each save that was found to be abandoned or to precede a large deletion.
- What stays fits the allowance unless only protected saves are left, and wouldn't have fitted without the last deletion. No save is doomed while one of lower rank stays.
- A real save is doomed only if the real saves are too large by themselves, so never to make room for an empty one.
- A file is deleted only if the plan dooms it, after the ledger has been saved, the real survivors have been synced and checked, and the file itself has been checked again.
- Only those two files are ever written, and a dry run writes and deletes nothing.

Only tested:
- Reading names, counting lines, finding pauses and returns, the order of the ranks, that no other saves are protected, which bytes count against the allowance, what the checks before a deletion compare, and the labels.
- That thinning many times keeps the same protected saves as thinning once, which is compared with a plain model.
- Kills, power cuts, disk errors, two runs at once, and saves that change during a run.

Saves and lines are compared by 64-bit hashes. Linux can't delete a file on condition that it's unchanged, so a save that's rewritten in the instant between its last check and its deletion is lost.
