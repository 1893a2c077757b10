# thinsaves

A program for drafting costume patterns leaves a full copy of the work every few minutes, and those copies pile up. thinsaves thins a folder of them by what changed in them. It sorts the copies into a history for each pattern piece, and deletes the least valuable until the rest fit a size allowance. It keeps the saves that you might want back, such as the one before a large deletion, and labels each survivor with its reason. It runs on Linux.

## Try it
From the top of this project, build the program, which takes a few minutes, and make a folder with a day's saves of a cape:

    stet release -o out/thinsaves

    mkdir -p tmp/saves
    save() { seq -f 'point %g' $2 $3 > tmp/saves/cape_2027-01-05_$1.txt; }
    save 14-00 100 199
    save 14-05 100 201
    save 14-10 100 201
    save 17-00 100 203
    save 17-05 100 209
    save 17-10 100 203
    touch tmp/saves/cape_2027-01-05_17-15.txt
    save 17-20 150 203

Deleting is for good, so look first:

    out/thinsaves tmp/saves --allowance 4K --dry-run

That changes nothing, and prints this:

    cape_*.txt
      delete  cape_2027-01-05_14-00.txt  1.0 kB  work in progress: 100 lines changed
      delete  cape_2027-01-05_14-05.txt  1.0 kB  same as the next save
      keep    cape_2027-01-05_14-10.txt  1.0 kB  end of a work session: a pause of 2 hours
      delete  cape_2027-01-05_17-00.txt  1.0 kB  work in progress: 2 lines changed
      keep    cape_2027-01-05_17-05.txt  1.1 kB  abandoned direction: 6 lines then given up
      keep    cape_2027-01-05_17-10.txt  1.0 kB  before a large deletion: 50 of 104 lines then lost
      delete  cape_2027-01-05_17-15.txt     0 B  empty
      keep    cape_2027-01-05_17-20.txt   540 B  newest readable save

    Would delete 4 saves (3.1 kB) and keep 4 (3.7 kB). The allowance is 4.0 kB.

If that looks right, leave out `--dry-run` to delete those four saves:

    out/thinsaves tmp/saves --allowance 4K

## Everyday use
Run it on your own folder as often as you like. It's safe to run while you draft, and to interrupt. It takes a file for a save if its name has a date and a time, or the word "autosave" and a number, and the rest of the name says which piece it is. Check in a dry run that it has told your pieces apart. [What counts as a save](#what-counts-as-a-save) has the details.

All the pieces share one allowance. It needs a unit, as in `500K` or `20M`, so that a forgotten M can't delete nearly everything. K is 1,000 bytes, and KiB is 1,024. `--help` lists the other options.

It exits with 0 if the saves now fit, with 1 if those that always stay are too large or one couldn't be deleted, and with 2 if it had to stop or couldn't write its own files.

It writes two files in the folder, and neither counts against the allowance:
- `thinsaves-labels.txt` gives each survivor's reason, even if the run is cut short.
- `thinsaves.ledger` remembers what the deleted saves showed. **Keep it with the saves.** Without it, a later run may no longer see that a direction was abandoned, or how deep a gradual deletion was. It usually takes about 15 bytes for each different line that you ever wrote, and 100 for each save, even one that's been deleted.

Both are written before anything is deleted, so the disk needs room for them.

## What stays
A save is *empty* if it has nothing but white space, and otherwise it's *real*. Each real save is compared with the next real save of its piece:
- A line is *lost* if the next save doesn't have it. An edited line counts as one lost and one added, so rewriting 20 lines is a large deletion. Moving a line, or changing blank lines or the space around a line, counts as nothing.
- A *return* is a save that goes back to an earlier state of the piece, as after an undo, either exactly or with a little new work on top. The work that it gave up is an *abandoned direction*.

These always stay, whatever the allowance:
- each piece's newest readable save, and the one written last if that's another. If either is empty, it doesn't count against the allowance, and the last with work in it stays too
- the save before a large deletion, which is the loss of 20 lines (`--large-deletion`), or of a quarter of its lines if that's at least 3
- the save before a drop in text size of at least 1,000 bytes and a quarter of its own, whatever `--large-deletion` is. The text size is the bytes in its lines, without line ends, a byte order mark or the space around each line. A long line that's replaced by one of about its length is still a small change
- the last save before a return
- the start of a [gradual deletion](#gradual-deletions), or of a decline that's still going on and may become one
- a save that isn't UTF-8 text, may not be read, or is still [open for writing](#saves-that-may-be-open). It doesn't count against the allowance
- while a save may not be read or is open for writing, the real save before it and all those after it, since it may show that one of them was abandoned or came before a large deletion
- all of a piece's real saves, while its [numbers are out of order](#numbers-that-are-out-of-order)
- with `--keep-last COUNT`, each piece's last COUNT saves

The others go in this order, until the rest fit. Between saves of equal rank, the older goes first.
1. empty saves
2. saves that are the same as the next one
3. work in progress, from the fewest lines changed
4. ends of work sessions, from the shortest pause. A session ends after 30 minutes without a change (`--pause`)

## Keeping the last few saves
Your latest saves are often small changes, so they're among the first to go. To be able to step back through them, give `--keep-last` a whole number of at least 1:

    out/thinsaves tmp/saves --allowance 4K --keep-last 3

Each piece's last 3 saves then stay, or all that it has if that's fewer, labeled `one of the last 3 saves`. They're counted back through the saves in the folder, in their usual order.
- Saves in a row with the same contents count as one, and the last of them is kept.
- A save that's empty or can't be read isn't counted, so it never pushes out a real one.
- A save that always stays for another reason keeps that label, and is still one of the 3. That includes the newest, so `--keep-last 1` changes nothing.

They count against the allowance, so other saves go to make room. If that isn't enough, the run says so and exits with 1.

**The option isn't remembered, so give it on every run.** Without it, with a lower count, or once newer saves have taken its place, a save is ranked as any other.

## Limits
- `--keep-last` goes by the times in the names, even after the clock goes back, so it may not keep the saves that were really made last. If the drafting program writes the time into every save, no two are the same, and saves made while you're idle use up the count too.
- A direction that's undone over several saves keeps the last save before the return, and may lose its fullest one. Cuts with small additions between them may lose their fullest save too, since adding 5 lines ends a decline.
- Renaming a save doesn't pin it. It may even cost the save its protection, since the ledger knows it by name. To be sure of keeping a save, copy it out of the folder.
- A plain `cp` gives the saves new times, which can hide that their numbers are out of order. Copy the folder with `cp -a`.
- Saves that aren't UTF-8 are never thinned. They don't count against the allowance, so the run may still exit with 0.
- Lines that keep coming and going, as when a layer is switched on and off, make runs slow, and the ledger larger than the figures above.

## How sure this is
Stet's prover has checked some of the rules for every possible input, and those are called proved here. The rest are only tested, on chosen and generated examples. `stet prove` checks the proofs, and `stet test --scripts` runs the tests.

**The proofs start once the names have been read.** It's only tested which files are saves, which piece each belongs to, and where it comes in that piece. If two pieces are taken for one, either may lose its newest save. Below, "newest", "last" and "before" go by the stamps in the names, even where the clock was wrong.

### What is proved
All of this holds for the options that a run was given, and for the saves that it could read.

**The saves that must stay are never deleted.**
- A piece keeps its newest real save and the save that was written last. If its newest save is empty, it keeps that too.
- The last save before a large deletion stays, whether that's large in lines or in size. So does the last save before a return, exact or near, even a return to a state whose saves are gone. Where saves are missing between two others, and the ledger has already measured the first, the run may go by that measurement alone.
- The start of a gradual deletion stays, whether that's in lines or in size, and so does the start of a decline that's going on. So does a save whose depth in the ledger makes it such a start. Once saves have been deleted, this depends on putting them back in their places in the history, which is only tested.
- A piece keeps as many of its last real saves as `--keep-last` says. Saves in a row with the same contents count as one, and the last of them stays.
- While a save can't be read yet, the real save before it stays, and so does every real save after it.
- A numbered piece keeps all its real saves if one of them was written more than 60 seconds after another with a later stamp.
- No real save is deleted unless the real saves are too large by themselves. Only a blank save counts as empty.

**A run deletes carefully, and no more than it has to.**
- It picks saves from the lowest rank up, in the order that's given above. It stops as soon as the rest fit, or only those that always stay are left. Each save that it picks is deleted, or else has a reason for being left.
- It deletes only saves that it has read and picked. Before it does, it saves the ledger and makes sure that the real survivors are on the disk. It reads them, and the save itself, again to see that they're unchanged.
- It only judges or deletes a save that was closed when it read it. That means that Linux said so, or else that Linux couldn't tell, and the save was last modified over 10 minutes from then.
- It writes only its own two files, and a dry run writes and deletes nothing.
- Before it deletes anything, it has saved a label for each save that it found. A save only loses its label once its deletion is on the disk, and a run that ends with no error leaves a label for each save that's left.
- Once it has deleted a save, no disk error keeps it from going on to its report.

**The ledger remembers what a later run needs,** for each piece that this run found.
- It has the piece's earlier states, and the measurements of each real save that's left. It reads back as it was written, and the next run forgets none of an unchanged save's losses and returns.
- It has the depth of each decline that the run followed, and forgets no earlier depth. It also has the lines and text size of each real save that's deleted, unless that was the same as the next save.
- If the piece's numbers are out of order, what the ledger has about it stays as it was instead.

### What is only tested
Besides the reading of names, these rest on tests alone:
- The program tells which saves can't be read, and which of those a later run may be able to read. It doesn't take a save for open when that's known to be closed, or is old enough.
- It turns a save's text into lines, without the space around them. The proofs start from those lines, and assume that this step finishes.
- It finds the pauses, and gives each real save that may be deleted the right rank, with or without `--keep-last`.
- It protects no save without cause, as it would by wrongly taking one for abandoned, for the start of a decline, or for out of order.
- It tells which saves have been renumbered.
- It reads an older version's ledger, and keeps the saves that this protects even where their names are now read differently.
- Thinning many times loses no protected save that thinning once would keep, and finds the same gradual deletions. The tests compare that with a plain model of the rules, also with saves that can't be read for a while.
- Each label gives the right reason and the right numbers, and the printed report and the exit code are right too.
- It copes with kills, power cuts, disk errors, two runs at once, and saves that change during a run.

### What is checked during a run, and what is assumed
Each run checks the ledger's checksum, and the proofs believe a ledger whose checksum is right. Saves and lines are compared by 64-bit hashes, and the proofs take equal hashes for equal contents.

A run also checks that each save is unchanged before it deletes it. But Linux can't delete a file on that condition, so a save that's rewritten in the instant between its last check and its deletion is lost. The survivors are checked only once, so if someone else removes one after that, the deleting goes on.

## What counts as a save
A save is a file directly in the folder, with one of these stamps in its name. The rest of the name says which piece it is. Other files, links and subfolders are never touched, and don't count against the allowance.

| Stamp | Examples |
|-|-|
| A date and a time | `cape_2027-01-05_14-10.txt`, `cape-20270105T141000.txt`, or with milliseconds, `cape_2027-01-05T14-10-00.137Z.txt` and `cape_2027-01-05T14-10-00-137Z.txt`. After a hyphen they need the `Z`, or they're part of the piece's name |
| "autosave" and a number | `cape.autosave-17.txt`, `cape.txt.autosave17` |
| Both, in either order | `cape_2027-01-05_14-00.autosave2`. These are numbered saves, ordered by the date and time, and then by the number |
| Any number, with `--numbered` | `cape.0017.txt`. Don't use this if `panel-1.txt` and `panel-2.txt` are different pieces. A bare number beside a date is still part of the piece's name |

A piece's name may have numbers of its own:

| Rule | Its limit |
|-|-|
| Digits that begin a date are never a time. So `gown_2027-02-14_2027-01-05_14-00.txt` is a save of `gown_2027-02-14`, and `fitting_2026-12-01_2026-12-31.txt` isn't a save | The date needs its year first, and any year counts, so `20270105-1405-06-08` has no time. With `--numbered`, a name with no time is still a save, by its last number, so the fitting is then a numbered save |
| A number that follows a separator and runs into a lowercase letter belongs to the piece's name, and is never seconds or a counter: `autosave_1920s-dress_…`, `2027-01-05-14-00-18th-century-stays.txt` | `…-14-00-10-gore-skirt.txt` and `…-14-00-10TH.txt` have 10 seconds, and `autosave1920s` has a counter. `14-00hem` and `140030hem` are still times, though `_1920s` isn't, so `20270105-1400hem` has no time |
| So do three or more digits after the minutes and a separator: `2027-01-05-14-00-8941-bodice.txt` | With no separator, as in `20270105-14008`, there's no time |

The separators are `-`, `_`, `.`, `:` and the space. Some names can't be read safely, so they aren't saves, even with `--numbered`:

| Rule | Its limit |
|-|-|
| Two dates that each have a time: `cape_2027-01-04_14-00_2027-01-05_10-00.txt` | Work that goes on from an opened autosave may get such names, and is then never thinned |
| AM or PM, in either case, as the next word after the time: `cape_2027-01-05_01-05_PM.txt`, `…_01-05pm.txt` | The time has to follow a date, and the word has to be whole, so `…_14-00_amber.txt` is a save |
| "autosave" and then a date with its year last: `cape.autosave-05-01-2027_14-00.txt` | It has to be a real date, day or month first, with one kind of separator and a four-digit year. In `cape.autosave-05-01-27.txt`, 05 is a counter |

## Gradual deletions
Work that's taken out a little at a time makes a *decline*. One starts at a real save whose next has fewer lines, unless one is going on already. It ends at the first save that has as many lines as its start, or 5 more than its lowest save. Pauses, returns and large deletions don't end it. Its *depth* is its start's lines less its lowest save's. Declines in text size are followed separately, with 250 bytes in place of 5 lines, and only start above 1,000 bytes.

A decline is a gradual deletion once its depth is any of these:
- the lines given by `--gradual-deletion`, which is the same as `--large-deletion` unless you set it
- at least 3 lines and a quarter of its start's
- at least 1,000 bytes and a quarter of its start's text size

Its start always stays, with a label such as `before a gradual deletion: 105 of 200 lines then lost`. The start of a shallower decline stays until that ends, labeled `undecided: the piece has shrunk since this save`. Both count against the allowance, and a save that always stays for another reason is labeled with that. Declines aren't followed past a save that can't be read yet, or learned from while a piece's numbers are out of order.

The ledger remembers the deleted saves' sizes and each decline's depth, so you can run the cleaner in the middle of one. Each run applies its own `--gradual-deletion` to those depths, so a higher value can free a start. Where an older version thinned the saves, declines are measured on those that are left.

**Work that's replaced by as much other work, a little at a time, makes no decline,** so the save that had it may be deleted.

## Numbers that are out of order
Numbers have to count up. If a numbered real save was last modified more than 60 seconds after a real save of its piece that comes later by name, as when a counter starts again, the cleaner doesn't guess the true order. All of that piece's real saves stay, labeled `undecided: the numbers are out of order`, and they count against the allowance.

To have the piece thinned again, move the late saves away, or give them higher numbers with `mv`, which keeps their times. Leave the earlier saves' names alone if you can, since the ledger knows them by name. A copy that takes over a minute can put the times out of order too, so copy the folder with `cp -a`.

## Saves that may be open
Linux won't say whether a save is open for writing if it belongs to another user, or is in a network folder. There, one that was last modified within 10 minutes of now, before or after, is treated as open, and labeled `may still be open for writing`. Any other is treated as closed, so **a save that's held open for over 10 minutes without a change can be deleted.** To be sure, run the cleaner as the saves' owner, on the machine that has them.

## Ledgers from older versions
An older version's ledger still opens, but that version can't read one that this has written.

A save that an older ledger protects, as abandoned or before a large or gradual deletion, still stays if its name is now read differently. That's so even if it was compared with another piece's save, or the next of its own piece is the same. Where pieces have been told apart or joined, the saves that are left are compared afresh, which can't make up for those that are gone. The start of a decline that was only going on stays if it's still going on in its true piece.
