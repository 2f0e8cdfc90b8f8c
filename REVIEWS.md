# Reviews

## 2027-01-07, of commit 17f061d
I found four small bugs. None loses data or gives wrong bytes. The first two questions for the owner matter more than any of them.

### What I tried
- The disks against a separate model of README.md's format, for every prime up to 101 and sizes around a block's edges. Then 1,092 double losses (deleted, flipped, cut short, lengthened, misnamed or linked) through `check`, `fetch`, `fetch -f` and `repair`, and a third loss for each store.
- A kill and an I/O error at each file call of the four commands, about 2,000 runs, and a bad sector in the middle of a disk. FILE was always all old or all new, and no sound disk changed.
- As FILE: chains of links, links through linked folders, disks under other spellings, odd and long names, ten modes, other owners and an access list. Also a FILE that's removed, created or turned into a link during the fetch.
- Stores, repairs and forced fetches at once, one store inside another, `fetch` piped into `store`, broken streams, and 1,000 MB on 3 and 101 disks.
- `watch` and `play` for every one or two disks of each league, checking each narrated step against the drawn fixtures and records. Also `bulk` at its limits, and bad command lines.

### Bugs
Each begins with `echo cups > cups; tmp/main store cups club -p 5`. The first two need permissions to be enforced. As root, I put `setpriv --bounding-set=-all --inh-caps=-all` before the command.

1. **`fetch --force` won't replace a file in a folder that can be written but not listed.**
   - Input: `mkdir box; chmod 300 box; echo spoiled > box/f; tmp/main fetch club box/f -f`
   - Right: box/f holds `cups`, and the exit code is 0. NOTES.md asks only that it can write in FILE's folder. A `fetch` to a new name there works, and so does `mv` over box/f.
   - Seen: `rescue: "box/f": access is denied`, exit 2, and box/f is still spoiled.
2. **The everyday refusals of `--force` take two lines.**
   - Input: `mkdir ro; echo old > ro/f; chmod 555 ro; tmp/main fetch club ro/f -f`. The same goes for a FILE with mode 664 that's another user's, or with mode 640 whose group you aren't in.
   - Right: one line on standard error, as the ticket says. NOTES.md excepts only a busy FILE.
   - Seen: exit 2 and FILE untouched, but a line comes before the refusal: `A save was denied, because the file's folder isn't writable. … (said once an hour)`, or `A file can't be replaced in one step, … (said once an hour)`. It's said on every run.
3. **`fetch` exits with 0 when its report of lost disks can't be printed.**
   - Input: `rm club/disk-2; tmp/main fetch club copy 2> /dev/full`
   - Right: 101. README.md says that "a run that would give 0 gives 101 if its report can't be printed", and `repair club > /dev/full` does.
   - Seen: the right bytes and exit 0, so nothing says that a disk is lost.
4. **`--force` drops the sticky bit.**
   - Input: `echo old > f; chmod 1644 f; tmp/main fetch club f -f`
   - Right: mode 1644. README.md and NOTES.md except only the set-user-ID and set-group-ID bits.
   - Seen: mode 644. Linux ignores that bit on a file, so this hardly matters.

### For the owner to decide
I saw each of these. They look deliberate, or no rule covers them, but they could hurt a user.

1. **Should one stray disk be able to stand for the whole folder?** README.md names this gap, though rule 9 says "never given wrong bytes". Store `cups` on 7 disks and another file on 3, and copy the other's disk-1 over the first's.
   - With disks 2 to 7 sound but unreadable, `fetch club cups -f` replaces the working copy with the other file, and exits with 0. It reports only that disks 2 and 3 can't be read. Had it been able to read them, it would have refused the folder as mixed.
   - With disks 2 to 7 damaged, `repair` writes the other file's disks over 2 and 3, and `check` then says `All 3 disks are sound.`
2. **Should a private file's disks be private?** With the usual umask, a file with mode 600 is stored on disks with mode 644, and fetched to a new file with mode 644. The disks hold its text as it is, and with 3 disks each has all of it. If you `chmod 600` the disks, `repair` still makes a missing one with mode 644. Neither README.md nor NOTES.md warns of this.
3. **Should disks that are intact, but misplaced, cost you the file?** Swap the names of disks 1 and 2 and delete disk 5: `fetch` says "Unrecoverable", though renaming them back would be enough, and nothing hints at that. Also, one disk from another store makes `fetch` refuse the folder, even if all the rest agree.
4. **Should `repair` rebuild the disks that it can?** With a folder named disk-1 and no disk-2, it stops at disk 1 with exit 2, and leaves disk 2 missing.
5. **What should `--force` do with a file whose owner or group it can't keep?** A shared file with mode 664 is refused. Another user's file with mode 666 is replaced, and becomes yours without a word. NOTES.md mentions neither.
6. **Should a stopped `store` block the next one?** Killed while writing its first disk, it leaves only a hidden temporary file. The folder looks empty, but `store` refuses it as not empty, and `repair` finds no sound disk.
