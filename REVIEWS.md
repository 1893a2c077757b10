# Reviews

## 2027-01-09, at c0e8413

Tried, on the built program:
- 750 random histories, each thinned many times with `--keep-last` and compared with a separate model, and again with saves held open during some runs. No save that must stay was lost.
- Odd names, dates and options; files cut short, replaced during a run or reached through a link; a folder inside the folder; the report written into the folder; and 60 pairs of runs, started together and killed.
- 100,000 saves of one piece, 10,000 pieces, and a 71 MB ledger: each run took under 10 seconds.

Not tried: a full disk, a power cut, or saves that belong to another user.

### Bugs, worst first

**1. A date in a piece's name can cost that piece every save, even its newest.**

Two versions of a gown are named for the days on which they'll be worn, and are saved at the same times:

    mkdir saves
    for m in 0 5; do
      (seq -f 'point %g' 10$m; echo hem long)  > saves/gown_2027-02-14_2027-01-05_14-0$m.txt
      (seq -f 'point %g' 10$m; echo hem short) > saves/gown_2027-03-20_2027-01-05_14-0$m.txt
    done
    thinsaves saves --allowance 2K

- Right: each name has one date with a time, `2027-01-05_14-0…`, and README.md says that the rest of the name is the piece. So there are two pieces, and each keeps its 14-05 save (SPEC.md, and rule 1).
- Seen: it reports the pieces `gown_*-01-05_14-00.txt` and `gown_*-01-05_14-05.txt`, deletes **both** saves of `gown_2027-02-14`, and exits with 0.
- Files that aren't saves go the same way. `fitting_2026-12-01_2026-12-31.txt` and `fitting_2026-12-15_2026-12-31.txt` have two lines each, and no time in their names, so they should never be touched. With too small an allowance, the first was deleted.
- One such piece by itself is never thinned. Four identical saves, `gown_2027-02-14_2027-01-05_14-00.txt` to `…14-03.txt`, all stayed as "newest readable save" at `--allowance 1K`, where three should go.

**2. Some saves aren't found if the piece's name follows the time and begins with a number.**

The folder has `2027-01-05-14-00-cape.txt` (80 B), and three identical 890 B saves, `2027-01-05-14-00-1920s-dress.txt` to `2027-01-05-14-02-1920s-dress.txt`. Run it with `--allowance 1K`.

- Right: each has a date and a time, so each is a save. Two of the dress's go, and the third is labeled.
- Seen: it lists only the cape, deletes nothing, and exits with 0, with 2.8 kB of saves left. `…-14-00-70s-dress.txt` isn't found either. Nothing is lost.

### For the owner to decide
Each of these was seen. They follow the written rules, but can cost a save that you'd want.

1. **`--keep-last` goes by the names' times, even after the clock goes back.** With saves made at 01-45, 01-50, 01-55, and then 01-00, 01-05 and 01-10, `--keep-last 3` deleted 01-00 and 01-05: those from five and ten minutes ago. Three saves misdated 2037 take up all three places for good. Names with `12-05 PM` and `01-05 PM` sort wrongly too.
2. **A direction that's undone over several saves is mostly lost.** With 100, 118, 112, 106, 102, 100 and 110 lines, the save with 102 stays as abandoned, and the one with 118 goes. SPEC.md's "last save of the abandoned direction" could well mean the 118.
3. **An undo followed by new work, between two saves, isn't a return.** Add 15 lines to 100, save, take them out and add 16 others: the only save with the 15 goes.
4. **Work that's replaced by as much other work isn't protected.** Replacing all 100 lines, 10 at a time, left no save with any of them. Nor does a save stay for a replaced 20 kB line, or for lines that were all put in another order.
5. **Renaming a piece's saves, or losing the ledger, frees abandoned saves without warning.** After `cape_…` became `cloak_…`, the next run deleted one that had been labeled as abandoned.
6. **A number that begins a piece's name can be read as part of the stamp.** `autosave_1920s-dress_2027-01-05_14-00.txt` and `autosave_1950s-dress_2027-01-05_14-05.txt` became one piece. So did `2027-01-05-14-00-18th-century-stays.txt` and `…-19th-century-stays.txt`, and with `--numbered`, `panel-1.txt` and `panel-2.txt`. Their contents were alike, so the first of each pair lost its only save.
7. **If the drafting program writes the time into each save, idle saves use up `--keep-last`.** Three of them pushed out every real step.
8. **A save that turns up late can't protect the one before it.** A 100-line save had been deleted by the time that its 10-line successor arrived.
9. **Lines that keep coming and going are costly.** With 20,000 saves, and a 500-line layer switched on or off at every second one, a run took 30 to 55 seconds. The ledger was 13 MB, where README.md's figures give 2.3 MB.

## 2027-01-09, second review, at e800f91

The code is as it was, so the two bugs above are still open. Tried, on the built program:
- 736 runs with an error injected into a system call: a full disk, a quota, failed reads, syncs and deletions, and denied access. No save that must stay was lost, each run reported what it had deleted, and the next one finished the job.
- 3,000 random histories, thinned many times and compared with one run on all their saves. They had five forms of name, counters that started again and were mended with `mv`, or deleted saves that were put back. None lost a protected save, and where nothing was put back, every label matched.
- 4,000 histories that five older versions began to thin. This version kept the contents of every save that they had labeled as abandoned or before a deletion. It can't make up for what they had deleted already.
- 60 histories that were written slowly, in place or by renaming, while the cleaner ran in a loop. The survivors and labels were those of one run.
- Saves that belong to another user; links in place of the ledger and the labels; file times from 1901 to 2446; and saves of 200 MB, or of 3 million lines (6 seconds, and up to 950 MB of memory). A second run on 100,000 different saves took 20 to 25 seconds.

Not tried: a real full disk, a power cut, or a network folder.

### Bugs

**1. A save that's open for writing is deleted if it belongs to another user.**

The folder is shared, say, and a parent runs the cleaner. Make these as the saves' owner, and keep the second one open:

    mkdir saves
    for m in 0 1 2; do seq -f 'point %g' 10$m > saves/cape_2027-01-05_14-0$m.txt; done
    exec 3>> saves/cape_2027-01-05_14-01.txt

Then run `thinsaves saves --allowance 1K` as an ordinary user who may change the folder. I stood in for one by running it as root without `CAP_LEASE`, after `chown 1234 saves/*`.

- Right: all three stay, as they do when the owner runs it. README.md says that a save that's open for writing always stays, and so does the real save before it. It makes no exception.
- Seen: it deletes 14-00 and the open 14-01, gives no warning, and exits with 0. What's written to 14-01 afterward is lost.
- A half-written save is judged as finished too. With those three closed, and 14-03 open after 50 of its 103 lines, `--allowance 0B --keep-last 3` deleted 14-00, which is one of the last three finished saves. And 14-02 kept the label `before a large deletion: 52 of 102 lines then lost` even once 14-03 was whole.
- `stet doc io.is_open_for_writing` suggests that a network folder would do the same, for the owner too.

**The first review's bug 1 needs no date in the piece's name.** A pattern's number and its sizes will do. In that input, name the pieces `bodice-8941-06-08` and `bodice-8941-10-12`. Both saves of the first are deleted, and the run exits with 0.

### For the owner to decide
Each of these was seen, and follows the written rules. They go on from the nine above.

10. **Marking a save doesn't keep it.** Two saves renamed `cape_2027-01-05_14-00 KEEP.txt` and `…14-01 KEEP.txt` became a piece of their own, and the first was deleted. So was a read-only save that a link, `best.txt`, pointed to.
11. **A piece can lose half its lines with no save kept.** Start with 200 lines of 60 bytes, and ten times take 15 out, save, add 5 new ones and save. Each 5 end the decline. At `--allowance 7K` only the last save stayed, with 50 of the first 200 lines, and the run exited with 0.
12. **One save that's left open can cost other pieces their session ends.** With the first of six identical hood saves open, the other five took the whole 4K allowance, and the cape's two session ends were deleted. With it closed, only the hood's repeats would have gone.
13. **Stamps in nearly the right form split a piece, and can lose an abandoned save.** In `cape_2027-01-05T14-05-00-139Z.txt`, the `-139` is part of the piece's name, and in `cape.autosave-05-01-2027_14-00.txt`, all but the day is. Most saves then stay as "newest". But two that happen to share that part are compared with each other, and in both forms a dry run marked an abandoned save for deletion.
14. **Work that goes on from an opened autosave is never thinned,** if its saves have both stamps, as `cape_2027-01-05_14-00_2027-01-06_10-00.txt` does. Each is a piece of its own.
15. **A plain `cp` hides that the numbers are out of order.** Numbers 2, 1, 3 and 4 were written in that order, with 100, 106, 100 and 111 lines, and all stayed. In a copy of the folder, the abandoned number 1 was deleted. README.md only warns of a slow copy.
16. **Moving the newest save away during a run can leave a piece with none.** I moved it out once the deleting had begun. The other three were deleted, the report listed it as kept, and the run exited with 0.
17. **One `°` in Latin-1 stops the thinning, and the run still exits with 0.** Four identical saves stayed, at 3.6 kB for a 1K allowance. The report does say that they couldn't be read.
