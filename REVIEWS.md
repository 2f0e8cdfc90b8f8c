# Reviews

## 2027-01-07, of commit 17f061d
I found four small bugs. None loses data or gives wrong bytes. The first two questions for the owner matter more than any of them.

### What I tried
- The disks against a separate model of README.md's format, for every prime up to 101 and sizes around a block's edges. Then 1,092 double losses (deleted, flipped, cut short, lengthened, misnamed or linked) through `check`, `fetch`, `fetch -f` and `repair`, and a third loss for each store.
- A kill and an I/O error at each file call of the four commands, about 2,000 runs, and a bad sector in the middle of a disk. FILE was always all old or all new, and no sound disk changed.
- As FILE: chains of links, links through linked folders, disks under other spellings, odd and long names, ten modes, other owners and an access list. Also a FILE that's removed, created or turned into a link during the fetch.
- Stores, repairs and forced fetches at once, one store inside another, `fetch` piped into `store`, broken streams, and 1,000 MB on 3 and 101 disks.
- `watch` and `play` for every one or two disks of each league, checking each narrated step against the drawn fixtures and records. Also `bulk` at its limits, and bad command lines.

### Bugs
Each begins with `echo cups > cups; tmp/main store cups club -p 5`. The first two need permissions to be enforced. As root, I put `setpriv --bounding-set=-all --inh-caps=-all` before the command.

1. **`fetch --force` won't replace a file in a folder that can be written but not listed.**
   - Input: `mkdir box; chmod 300 box; echo spoiled > box/f; tmp/main fetch club box/f -f`
   - Right: box/f holds `cups`, and the exit code is 0. NOTES.md asks only that it can write in FILE's folder. A `fetch` to a new name there works, and so does `mv` over box/f.
   - Seen: `rescue: "box/f": access is denied`, exit 2, and box/f is still spoiled.
2. **The everyday refusals of `--force` take two lines.**
   - Input: `mkdir ro; echo old > ro/f; chmod 555 ro; tmp/main fetch club ro/f -f`. The same goes for a FILE with mode 664 that's another user's, or with mode 640 whose group you aren't in.
   - Right: one line on standard error, as the ticket says. NOTES.md excepts only a busy FILE.
   - Seen: exit 2 and FILE untouched, but a line comes before the refusal: `A save was denied, because the file's folder isn't writable. … (said once an hour)`, or `A file can't be replaced in one step, … (said once an hour)`. It's said on every run.
3. **`fetch` exits with 0 when its report of lost disks can't be printed.**
   - Input: `rm club/disk-2; tmp/main fetch club copy 2> /dev/full`
   - Right: 101. README.md says that "a run that would give 0 gives 101 if its report can't be printed", and `repair club > /dev/full` does.
   - Seen: the right bytes and exit 0, so nothing says that a disk is lost.
4. **`--force` drops the sticky bit.**
   - Input: `echo old > f; chmod 1644 f; tmp/main fetch club f -f`
   - Right: mode 1644. README.md and NOTES.md except only the set-user-ID and set-group-ID bits.
   - Seen: mode 644. Linux ignores that bit on a file, so this hardly matters.

### For the owner to decide
I saw each of these. They look deliberate, or no rule covers them, but they could hurt a user.

1. **Should one stray disk be able to stand for the whole folder?** README.md names this gap, though rule 9 says "never given wrong bytes". Store `cups` on 7 disks and another file on 3, and copy the other's disk-1 over the first's.
   - With disks 2 to 7 sound but unreadable, `fetch club cups -f` replaces the working copy with the other file, and exits with 0. It reports only that disks 2 and 3 can't be read. Had it been able to read them, it would have refused the folder as mixed.
   - With disks 2 to 7 damaged, `repair` writes the other file's disks over 2 and 3, and `check` then says `All 3 disks are sound.`
2. **Should a private file's disks be private?** With the usual umask, a file with mode 600 is stored on disks with mode 644, and fetched to a new file with mode 644. The disks hold its text as it is, and with 3 disks each has all of it. If you `chmod 600` the disks, `repair` still makes a missing one with mode 644. Neither README.md nor NOTES.md warns of this.
3. **Should disks that are intact, but misplaced, cost you the file?** Swap the names of disks 1 and 2 and delete disk 5: `fetch` says "Unrecoverable", though renaming them back would be enough, and nothing hints at that. Also, one disk from another store makes `fetch` refuse the folder, even if all the rest agree.
4. **Should `repair` rebuild the disks that it can?** With a folder named disk-1 and no disk-2, it stops at disk 1 with exit 2, and leaves disk 2 missing.
5. **What should `--force` do with a file whose owner or group it can't keep?** A shared file with mode 664 is refused. Another user's file with mode 666 is replaced, and becomes yours without a word. NOTES.md mentions neither.
6. **Should a stopped `store` block the next one?** Killed while writing its first disk, it leaves only a hidden temporary file. The folder looks empty, but `store` refuses it as not empty, and `repair` finds no sound disk.

## 2027-01-07, a second review, of commit 38d35ee
I found four more small bugs, none of which loses data or gives wrong bytes. The first question for the owner matters more, since it can spoil a backup without warning. The code hasn't changed since the review above, so its findings still stand.

### What I tried
I looked where that review didn't.
- Another program changing FILE during `store`: rewriting, growing, emptying or replacing it. Also a disk that's changed, cut or deleted during `fetch` and `repair`, and a folder that's renamed then.
- Storing from slow, empty and named pipes, from devices and from files that report no size, and 1,000 MB through a pipe each way. Also streams that are closed or non-blocking.
- The owners and modes of disks and of FOLDER, sticky folders, odd umasks, extended attributes, file leases, names that aren't UTF-8, and a deleted working folder.
- Drives that lack locks, modes, attributes or the newer system calls, and 14 kinds of error on opening a disk. These were injected errors, and not real drives.
- Limits on file size, open files and memory. Then 150 forced fetches that were sent an interrupt, a termination or a hangup, after each of which FILE was all old or all new.
- `watch` and `play` on a terminal, with Ctrl-C, Ctrl-D, odd answers and pauses. Also `bulk`'s time for ten primes from 3 to 65,521, which stayed under a second for 64 MB.

### Bugs
Each begins with `echo cups > cups; tmp/main store cups club -p 5`. The first two need permissions to be enforced. As root, I put `setpriv --bounding-set=-all --inh-caps=-all` before the last command.

1. **`repair` won't rebuild a damaged disk whose group it can't keep.**
   - Input: `echo x >> club/disk-1; chgrp 1234 club/disk-1; chmod 664 club/disk-1; tmp/main repair club`, where you aren't in group 1234. Mode 640 does the same, and so does a colleague's disk with mode 664, in a folder that you can write.
   - Right: `Rebuilt disk 1.` and exit 0, by rule 8. NOTES.md excepts only a folder or a pipe. If you delete the damaged disk first, the same `repair` works.
   - Seen: `A file can't be replaced in one step, … (said once an hour)`, then `rescue: "club/disk-1": access is denied`, and exit 2. Disk 1 stays damaged, and a missing disk 2 stays missing.
2. **`fetch` can't use a folder that can be entered but not listed.**
   - Input: `chmod 100 club; tmp/main fetch club`. Another user's folder with mode 711 does the same.
   - Right: `cups` and exit 0, by rule 8. Every disk is sound, and `cat club/disk-1` reads it. NOTES.md says that only `disk-1` to `disk-101` are looked at.
   - Seen: `rescue: "club": access is denied` and exit 2. `check` does the same, and so does `repair` with mode 300.
3. **In a shared temporary folder, `--force` refuses your own file if it has a second hard link.**
   - Input: `mkdir -m 1777 t; echo old > t/f; ln t/f t/g; tmp/main fetch club t/f -f`
   - Right: t/f holds `cups`, and t/g keeps the old bytes, as NOTES.md says and as happens in a folder with mode 755. If the refusal is wanted, it should be one line, and in NOTES.md.
   - Seen: `A write was denied, because every user can write its folder, … (said once an hour)`, then `rescue: "t/f": access is denied`, and exit 2. In such a folder, `repair` also refuses a damaged disk that has a second hard link.
4. **The "Unrecoverable" line is wider than 80 columns after four or more losses.**
   - Input: `tmp/main watch 1 2 3 4`
   - Right: NOTES.md says that `watch` and `play` fit 80 columns.
   - Seen: 81 columns, and 104 with all of 11 disks. It only wraps, so this hardly matters.

### For the owner to decide
README.md names both of these gaps. I saw each of them.

1. **Should `store` refuse a file that changes while it's being read?** If the file is edited and also grows, `store` keeps a mix of old and new bytes that the file never held. It exits with 0, `check` says that all is sound, and `fetch` gives back the mix. An edit that keeps the size is noticed, and the file is read again. `cp` has this risk too, but README.md only mentions it as a limit of the proofs.
   - Input: `head -c 500000000 /dev/zero > f; tmp/main store f big & sleep 0.05; printf A | dd of=f conv=notrunc; printf Z >> f; wait`. In five runs of five, the stored file ended with the Z, but lacked the A that was written before it.
   - With a sound 205 MB SQLite database, and one transaction that added a row during `store`, the fetched copy was "malformed" in five runs of six.
   - A file that's emptied to be saved again just then is stored as empty, with `Stored 0 bytes on 7 disks.` and exit 0.
2. **Should `check` compare the parity too?** Store 26 bytes on 5 disks, flip a bit at offset 46 of disk-1, and give it a new checksum. `check` and `repair` both say `All 5 disks are sound.` Then delete just disk 2, 4 or 5, and `fetch` stops with exit 2, though three disks are as they were written. It takes a deliberate forgery, and gives no wrong bytes.
