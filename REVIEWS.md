# Reviews

## 2027-01-09, at c0e8413

Tried, on the built program:
- 750 random histories, each thinned many times with `--keep-last` and compared with a separate model, and again with saves held open during some runs. No save that must stay was lost.
- Odd names, dates and options; files cut short, replaced during a run or reached through a link; a folder inside the folder; the report written into the folder; and 60 pairs of runs, started together and killed.
- 100,000 saves of one piece, 10,000 pieces, and a 71 MB ledger: each run took under 10 seconds.

Not tried: a full disk, a power cut, or saves that belong to another user.

### Bugs, worst first

**1. A date in a piece's name can cost that piece every save, even its newest.**

Two versions of a gown are named for the days on which they'll be worn, and are saved at the same times:

    mkdir saves
    for m in 0 5; do
      (seq -f 'point %g' 10$m; echo hem long)  > saves/gown_2027-02-14_2027-01-05_14-0$m.txt
      (seq -f 'point %g' 10$m; echo hem short) > saves/gown_2027-03-20_2027-01-05_14-0$m.txt
    done
    thinsaves saves --allowance 2K

- Right: each name has one date with a time, `2027-01-05_14-0…`, and README.md says that the rest of the name is the piece. So there are two pieces, and each keeps its 14-05 save (SPEC.md, and rule 1).
- Seen: it reports the pieces `gown_*-01-05_14-00.txt` and `gown_*-01-05_14-05.txt`, deletes **both** saves of `gown_2027-02-14`, and exits with 0.
- Files that aren't saves go the same way. `fitting_2026-12-01_2026-12-31.txt` and `fitting_2026-12-15_2026-12-31.txt` have two lines each, and no time in their names, so they should never be touched. With too small an allowance, the first was deleted.
- One such piece by itself is never thinned. Four identical saves, `gown_2027-02-14_2027-01-05_14-00.txt` to `…14-03.txt`, all stayed as "newest readable save" at `--allowance 1K`, where three should go.

**2. Some saves aren't found if the piece's name follows the time and begins with a number.**

The folder has `2027-01-05-14-00-cape.txt` (80 B), and three identical 890 B saves, `2027-01-05-14-00-1920s-dress.txt` to `2027-01-05-14-02-1920s-dress.txt`. Run it with `--allowance 1K`.

- Right: each has a date and a time, so each is a save. Two of the dress's go, and the third is labeled.
- Seen: it lists only the cape, deletes nothing, and exits with 0, with 2.8 kB of saves left. `…-14-00-70s-dress.txt` isn't found either. Nothing is lost.

### For the owner to decide
Each of these was seen. They follow the written rules, but can cost a save that you'd want.

1. **`--keep-last` goes by the names' times, even after the clock goes back.** With saves made at 01-45, 01-50, 01-55, and then 01-00, 01-05 and 01-10, `--keep-last 3` deleted 01-00 and 01-05: those from five and ten minutes ago. Three saves misdated 2037 take up all three places for good. Names with `12-05 PM` and `01-05 PM` sort wrongly too.
2. **A direction that's undone over several saves is mostly lost.** With 100, 118, 112, 106, 102, 100 and 110 lines, the save with 102 stays as abandoned, and the one with 118 goes. SPEC.md's "last save of the abandoned direction" could well mean the 118.
3. **An undo followed by new work, between two saves, isn't a return.** Add 15 lines to 100, save, take them out and add 16 others: the only save with the 15 goes.
4. **Work that's replaced by as much other work isn't protected.** Replacing all 100 lines, 10 at a time, left no save with any of them. Nor does a save stay for a replaced 20 kB line, or for lines that were all put in another order.
5. **Renaming a piece's saves, or losing the ledger, frees abandoned saves without warning.** After `cape_…` became `cloak_…`, the next run deleted one that had been labeled as abandoned.
6. **A number that begins a piece's name can be read as part of the stamp.** `autosave_1920s-dress_2027-01-05_14-00.txt` and `autosave_1950s-dress_2027-01-05_14-05.txt` became one piece. So did `2027-01-05-14-00-18th-century-stays.txt` and `…-19th-century-stays.txt`, and with `--numbered`, `panel-1.txt` and `panel-2.txt`. Their contents were alike, so the first of each pair lost its only save.
7. **If the drafting program writes the time into each save, idle saves use up `--keep-last`.** Three of them pushed out every real step.
8. **A save that turns up late can't protect the one before it.** A 100-line save had been deleted by the time that its 10-line successor arrived.
9. **Lines that keep coming and going are costly.** With 20,000 saves, and a 500-line layer switched on or off at every second one, a run took 30 to 55 seconds. The ledger was 13 MB, where README.md's figures give 2.3 MB.
