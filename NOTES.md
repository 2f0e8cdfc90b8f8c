# Notes

## Open questions about the spec
- The spec calls this a puzzle, but only asks the player to pick disks and watch. `watch` does just that, and `play` also lets the player find each step.
- It doesn't say which teams are the guests. The first is the one that stays put in the circle method, and the second is the last team on the circle.
- Must the disks hold all of the records at once? `bulk` assumes so: it writes everything before it smashes anything. Taking each stripe from writing to checking and then dropping it would be quicker and far smaller, but it would time many small rescues and not one large one.
- Should `bulk` refuse a size that the machine can't hold? Now it tries, and the runtime stops it with a trace and exit code 102. It could instead say how much memory it needs, and exit with 2.
- Should lost output have one exit code? On a full disk it's 2 at a prompt, and otherwise 101, unless the records were unrecoverable, which is still 1.
- Should the command line take `2,5`, as the prompt does? Now it's refused with "the disks are numbered from 1 to 7".

## Rules that must always hold
1. Whichever two disks I smash, every byte comes back as it was written.
2. The rescue doesn't cheat: it uses only what the surviving disks hold, and the blocks that it has already restored.
3. Each team's parity agrees with working it out from scratch, both after writing and after a rescue.
4. If I smash a third disk, I'm told that the records are unrecoverable, and I'm never given wrong bytes.
5. The fixtures are a true round robin, and any two rounds form one cycle through every team.
6. Guests' matches hold no data, and each other team's parity is on the disk where it meets the first guest.
7. Tens of megabytes come back in about a second.

## Other rules that a user would notice
- One disk may be smashed by itself. Naming none in `bulk`, or naming one twice, is refused.
- After a third loss, the story still shows the records that survived, but restores nothing.
- `watch` and `play` take the primes 3, 5, 7 and 11, so that they fit 80 columns. Each block there is one record of 32 bytes.
- `bulk` takes any odd prime below 65,536, where an array already has two billion blocks. It deals the records, a stripe at a time, into one equal block for each data match, and pads the end with zeros.
- A megabyte is a million bytes. `bulk` needs about as much memory as its disks hold, which with p disks is p / (p − 2) times the padded records. It uses every core, unless STET_CORES sets fewer.
- The records are the same on every run.
- Pauses (`--pause`, 1.5 s by default) and colors are only for a terminal.
- A bad answer at a prompt is asked again. Disks there are separated by spaces or commas.
- In `play`, a team is named by its initial or its name, in either case. A team that can't restore a block counts as a miss, and a typo doesn't. An empty line takes a hint, and if the input ends, as with Ctrl-D, the remaining steps are all hints, with pauses in place of the questions.
