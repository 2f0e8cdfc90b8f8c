# Notes

## Rules that must always hold
1. Whichever two disks I smash, every byte comes back as it was written.
2. The rescue doesn't cheat: it uses only what the surviving disks hold, and the blocks that it has already restored.
3. Each team's parity agrees with working it out from scratch, both after writing and after a rescue.
4. If I smash a third disk, I'm told that the records are unrecoverable, and I'm never given wrong bytes.
5. The fixtures are a true round robin, and any two rounds form one cycle through every team.
6. Guests' matches hold no data, and each other team's parity is on the disk where it meets the first guest.
7. Tens of megabytes come back in about a second.
8. Whichever two of my file's disks are deleted, damaged or unreadable, `fetch` gives back every byte, using only the sound ones. Whichever two are deleted or damaged, `repair` makes every disk as it was first written. That's so long as FOLDER can be listed and the files can be written, and rule 13 outranks this one.
9. However many of its disks are lost or mixed up, I'm never given wrong bytes. README.md gives the limit, where every sound disk is another store's or was forged.
10. No command changes or removes a sound disk, even if it fails or is stopped halfway. `check` and `fetch` change no disk at all.
11. However `fetch --force` ends, even if it's stopped halfway, an existing FILE holds either all that it held before, or exactly the stored bytes. If the rescue is refused or unrecoverable, FILE is untouched.
12. If my file's size or modification time changes while it's being read, that reading is never stored.
13. If more names past the end of the sound disks' set have something damaged or unreadable under them than there are sound disks, `check`, `fetch` and `repair` never go ahead, and write nothing.
14. If everyone but me is denied my file, going by its mode, they're denied its disks and newly fetched copies too, even while those are being written.

## Other rules that a user would notice
- In `watch`, the player only picks the disks. `play` also lets them find each step.
- The first guest is the team that stays put in the circle method, and the second is the last team on the circle.
- One disk may be smashed by itself. Naming none in `bulk`, or naming one twice, is refused.
- After a third loss, the story still shows the records that survived, but restores nothing. If its "Unrecoverable" line won't fit 80 columns, a new line starts after "lost,". The other commands keep it on one.
- `watch` and `play` take the primes 3, 5, 7 and 11, so that they fit 80 columns. Each block there is one record of 32 bytes.
- `bulk` takes any odd prime below 65,536, where an array already has two billion blocks. It deals the records, a stripe at a time, into one equal block for each data match, and pads the end with zeros.
- A megabyte is a million bytes. `bulk` needs about as much memory as its disks hold, which with p disks is p / (p − 2) times the padded records. It uses every core, unless STET_CORES sets fewer.
- `bulk` writes everything before it smashes anything. It tries any size, and if the machine can't hold that, the runtime stops it with a trace.
- If the output is lost but the records were unrecoverable, the exit code is still 1.
- The records are the same on every run.
- Pauses (`--pause`, 1.5 s by default) and colors are only for a terminal.
- A bad answer at a prompt is asked again. Disks there are separated by spaces or commas, but the command line refuses `2,5`.
- In `play`, a team is named by its initial or its name, in either case. A team that can't restore a block counts as a miss, and a typo doesn't. An empty line takes a hint, and if the input ends, as with Ctrl-D, the remaining steps are all hints, with pauses in place of the questions.
- Only `disk-1` to `disk-101`, spelled just so, are looked at. One that's past the end of the set only counts toward rule 13, unless it's a sound disk of another store or can't be read. `fetch` passes over an unreadable one without a report, so long as the set's own disks are enough and rule 13 allows.
- Rule 13's refusal comes after "Unrecoverable" and every other refusal, but before any attempt to write. So it's what you get even if the write would have failed.
- If any disk can't be read and the sound ones aren't enough, `fetch` names the first that it couldn't read and exits with 2, however many others are lost.
- A folder or a pipe with a disk's name is a damaged disk. `repair` won't replace it, and exits with 2. It stops at the first disk that it can't write, so a later one stays lost.
- `check`, `fetch` and `repair` refuse a FOLDER that can be entered but not listed, with exit code 2.
- A disk under another disk's name is damaged, and nothing hints that renaming it would help. One sound disk of another store gets the folder refused, even if all the rest agree.
- `store` refuses at once if FILE's size or modification time has changed. If only something else has, as after a `chmod` or an edit that puts the time back, it reads it again, and refuses after three readings. A FILE that's renamed, replaced or removed meanwhile is still the one that's stored.
- Whoever may read a new disk or copy gets what the umask allows, which may include writing. Its owner's access doesn't depend on FILE's, and FOLDER gets the usual mode.
- A new copy that only the group or only others may read is made private instead, if its folder can't be listed or another program is saving that name.
- A damaged disk's mode, owner and group aren't kept. But one that can't be read isn't known to be damaged, so it still stops `repair`.
- `store` also makes any missing folders above FOLDER. A hidden file is enough to make a folder not empty.
- A `store` that fails or is stopped keeps the disks that it has finished. If no more than two are missing, `repair` adds them.
- A command that's killed may leave a hidden temporary file beside the one that it was writing. The next write of that file removes it. But one that a killed `store` left makes the folder not empty, so remove it before you store there again.
- `fetch` refuses a FILE that would take a missing disk's place. Even with `--force`, it refuses one of FOLDER's disks, in any state.
- `--force` replaces a read-only file too, which stays read-only. It needs to be able to list FILE's folder and write in it, and room there for both copies. A new FILE's folder needn't be one that can be listed.
- `--force` refuses a FILE whose group it can't keep, if that would change anyone's access, as with mode 664 or an access list. It also refuses one that it can neither read nor write, unless it can keep the group and only the owner has any access. Otherwise another user's FILE becomes yours without a word, unless you're root.
- In a folder that everyone can write and that's sticky, such as /tmp, `--force` refuses a FILE that has a second hard link, or that's neither yours nor the folder's owner's.
- If FILE is a symbolic link, `--force` replaces the file that it leads to, and the link stays. It refuses a link that leads nowhere, a pipe and a device. FILE's other hard links keep the old bytes.
- A FILE that only appears after `fetch` has begun is refused, even with `--force`.
- If the drive fails just after FILE is replaced, `fetch` exits with 2, since the new bytes may not survive a power cut.
- When `fetch` replaces a file, it reports the lost disks afterward, so that a failure to replace it is the only line. Stet's runtime still adds a line of advice if FILE is busy (as when it's mounted by itself), is another user's symbolic link in a folder such as /tmp, or has an access list that can't be read and a group that can't be kept.
- A refusal comes before any report of lost disks, so it's the only line. The report does come first if the rescued file doesn't match its digest, or if a disk, a new file or the output then can't be written.
- Commands on one folder wait for a `store` or a `repair` that's under way there.
