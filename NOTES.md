# Notes

## Rules that must always hold
1. Whichever two disks I smash, every byte comes back as it was written, using only what the surviving disks hold and the blocks that are already restored.
2. Each team's parity agrees with working it out from scratch, both after writing and after a rescue.
3. If I smash a third disk, I'm told that the records are unrecoverable, and I'm never given wrong bytes.
4. The fixtures are a true round robin, and any two rounds form one cycle through every team.
5. Guests' matches hold no data, and each other team's parity is on the disk where it meets the first guest.
6. Tens of megabytes come back in about a second.
7. Whichever two of my file's disks are deleted, damaged or unreadable, `fetch` gives back every byte, using only the sound ones. Whichever two are deleted or damaged, `repair` makes every disk as it was first written. That's so long as FOLDER can be listed and the files can be written, and rule 12 outranks this one.
8. However many of its disks are lost or mixed up, I'm never given wrong bytes. README.md gives the limit, where every sound disk is another store's or was forged.
9. No command changes or removes a sound disk, even if it fails or is stopped halfway. `check` and `fetch` change no disk at all.
10. However `fetch --force` ends, even if it's stopped halfway, an existing FILE holds either all that it held before, or exactly the stored bytes. If the rescue is refused or unrecoverable, FILE is untouched.
11. If my file's size or modification time changes while it's being read, that reading is never stored.
12. If more names past the end of the sound disks' set have something damaged or unreadable under them than there are sound disks, `check`, `fetch` and `repair` never go ahead, and write nothing.
13. If everyone but me is denied my file, going by its mode, they're denied its disks and newly fetched copies too, even while those are being written.

## Other rules that a user would notice

### The puzzle and `bulk`
- The first guest is the team that stays put in the circle method, and the second is the last team on the circle.
- The records are the same on every run. In a story, each block is one record of 32 bytes. `bulk` deals them, a stripe at a time, into one equal block for each data match, and pads the end with zeros.
- One disk may be smashed by itself. Naming none in `bulk`, or naming one twice, is refused.
- A bad answer at a prompt is asked again. Disks there are separated by spaces or commas, but the command line refuses `2,5`.
- In `play`, a team is named by its initial or its name, in either case. A team that can't restore a block counts as a miss, and a typo doesn't. An empty line takes a hint, and if the input ends, as with Ctrl-D, the remaining steps are all hints, with pauses in place of the questions.
- A story fits 80 columns, so a long "Unrecoverable" line breaks there after "lost,". Pauses (`--pause`, 1.5 s by default) and colors are only for a terminal.
- After a third loss, a story shows the records that survived, but restores nothing. Such a run exits with 1 even if its output is lost.
- `bulk` tries any size, where a megabyte is a million bytes, and writes everything before it smashes anything. It uses every core, unless STET_CORES sets fewer.

### Your own file
- `store` makes any missing folders above FOLDER. A hidden file is enough to make a folder not empty.
- If FILE changes in some way other than its size or modification time, as after a `chmod` or an edit that puts the time back, `store` reads it again, and refuses after three readings. A FILE that's renamed, replaced or removed meanwhile is the one that's stored.
- A `store` that fails or is stopped keeps the disks that it has finished. If no more than two are missing, `repair` adds them.
- A command that's killed may leave a hidden temporary file, which the next write of the same file removes. Remove one that `store` left before you store there again.
- Commands on one folder wait for a `store` or a `repair` that's under way there.
- `check`, `fetch` and `repair` refuse a FOLDER that can be entered but not listed.
- Only `disk-1` to `disk-101`, spelled just so, are looked at. One that's past the end of the set is never reported as lost.
- A symbolic link, a folder, a pipe or a misnamed disk under a disk's name counts as damaged, and nothing hints that renaming would help. A link is never followed, and `repair` replaces the link itself, but it refuses a folder or a pipe. It stops at the first disk that it can't write, so a later one stays lost.
- `fetch` reports an unreadable disk among the lost ones. If the sound ones aren't enough, it only names the first that it couldn't read, and exits with 2, however many others are lost.
- A refusal is the only line, with no report of lost disks, and so is a failure to replace FILE. The report does come first if the rescued file doesn't match its digest, or if a disk, a new file or the output can't be written. Rule 12's refusal comes after "Unrecoverable" and every other refusal, but before any attempt to write.
- **Permissions.** Whoever may read a new disk or copy gets what the umask allows, which may include writing, and its owner's access doesn't depend on FILE's. FOLDER gets the usual mode. A rebuilt disk keeps nothing of a damaged one's mode, owner or group. A new copy that only the group or only others may read is made private instead, if its folder can't be listed or another program is saving that name.
- **`--force`** replaces a regular file, even a read-only one, or the file that a symbolic link leads to. The link stays, other hard links keep the old bytes, and another user's FILE becomes yours unless you're root. It needs room for both copies, and exits with 2 if the drive fails just afterward, since the new bytes may not survive a power cut. It refuses a FILE that:
  - is a folder, a pipe, a device or a link that leads nowhere, or only appeared after `fetch` began
  - is in a folder that you can't both list and write, though a new FILE's needn't be listed
  - has a group that can't be kept, if that would change anyone's access, as with mode 664 or an access list
  - you can neither read nor write, unless its group can be kept and only its owner has any access
  - is in a sticky folder that everyone can write, such as /tmp, and has a second hard link or is neither yours nor the folder's owner's.
- Stet's runtime adds a line of advice to three refusals: a busy FILE (as when it's mounted by itself), another user's symbolic link in a folder such as /tmp, and a FILE with an access list that can't be read and a group that can't be kept.
