#!/bin/sh
# Keeps real files with the built program: links and pipes, the time for 64 MB, and the largest file.
# The time limit is for an optimized build, which `stet test --scripts` only makes with --thorough.
set -e
. "$(dirname "$0")/helpers.sh"

# Usage: rescue FILE PRIME. It loses two disks, and sets ms to the time that fetching took.
rescue() {
  exits 0 store "$1" disks -p "$2"
  mv disks/disk-1 first
  third=$(cksum < disks/disk-3)
  printf scribble | dd of=disks/disk-3 bs=1 seek=500000 conv=notrunc status=none
  exits 3 check disks

  began=$(date +%s%N)
  exits 0 fetch disks > /dev/null
  ms=$((($(date +%s%N) - began) / 1000000))
  echo "Fetched $1 from $2 disks in $ms ms."

  exits 0 fetch disks fetched
  cmp fetched "$1"
  echo spoiled >> fetched
  exits 0 fetch disks fetched --force
  cmp fetched "$1"
  exits 0 repair disks
  cmp first disks/disk-1
  test "$(cksum < disks/disk-3)" = "$third"
  rm -r disks first fetched
}

# Repairing a link to a sound disk mustn't write through it.
echo cups > cups
exits 0 store cups club
exits 0 store cups twin
ln -sf disk-3 club/disk-2
ln -f club/disk-5 club/disk-4
exits 0 repair club
diff club twin

# Force keeps a link and a mode, and leaves a disk's other name, a pipe and a stream alone.
echo spoiled > copy
chmod 440 copy
ln -s copy link
exits 0 fetch club link -f
cmp copy cups
test -L link
test "$(stat -c %a copy)" = 440
ln club/disk-1 second-name
exits 0 fetch club second-name -f
cmp second-name cups
ln -s club/disk-1 link-to-disk
mkfifo pipe
for file in club/disk-1 twin/disk-1 link-to-disk pipe /dev/null /dev/stdout; do
  exits 2 fetch club "$file" -f > printed 2> errors
  test ! -s printed
  test "$(wc -l < errors)" -eq 1
done
diff club twin

# A disk that's a link, wherever it leads, doesn't stand in the way.
rm twin/disk-1
ln -s disk-1 twin/disk-1
ln -sf ../link twin/disk-2
chmod 640 copy
echo spoiled > copy
exits 0 fetch twin copy -f
cmp copy cups
exits 2 fetch twin twin/disk-2 -f 2> errors
test "$(cat errors)" = "rescue: that file would take the place of disk 2"

# A pipe isn't waited for, and a huge disk isn't read.
rm club/disk-1
mkfifo club/disk-1
truncate -s 100G club/disk-2
exits 0 fetch club > printed
cmp printed cups
exits 2 repair club
exits 2 fetch twin > /dev/full

head -c 64000000 /dev/urandom > medium
for prime in 3 7 101; do
  rescue medium "$prime"
  test "$ms" -lt 1000
done

head -c 1000000000 /dev/urandom > largest
rescue largest 7
printf x >> largest
exits 2 store largest disks
test ! -e disks
