# Notes

## Open questions about the spec
- The spec calls this a puzzle, but only asks the player to pick disks and watch. `watch` does just that, and `play` also lets the player find each step.
- It doesn't say which teams are the guests. The first is the one that stays put in the circle method, and the second is the last team on the circle.

## Rules that must always hold
1. Whichever two disks I smash, every byte comes back as it was written.
2. The rescue doesn't cheat: it uses only what the surviving disks hold, and the blocks that it has already restored.
3. Each team's parity agrees with working it out from scratch, both after writing and after a rescue.
4. If I smash a third disk, I'm told that the records are unrecoverable, and I'm never given wrong bytes.
5. The fixtures are a true round robin, and any two rounds form one cycle through every team.
6. Guests' matches hold no data, and each other team's parity is on the disk where it meets the first guest.
7. Tens of megabytes come back in about a second.
