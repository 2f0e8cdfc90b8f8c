#!/bin/sh
# Rescues tens of megabytes with the built program, and holds each rescue to a second.
set -e
. "$(dirname "$0")/helpers.sh"

# Usage: rescue PRIME FIRST SECOND. Each disk has (PRIME - 1) / 2 blocks.
rescue() {
  exits 0 bulk --megabytes 64 --prime "$@" > report
  cat report
  grep -q "^Smashed disks $2 and $3\.\$" report
  tr -d , < report | grep -q "^Rebuilt $(($1 - 1)) blocks of "
  grep -q '^All 64,000,000 bytes are as written, and parity agrees' report
  ms=$(sed -n 's/^Rebuilt .* in \([0-9]*\)\.[0-9] ms\.$/\1/p' report)
  test "$ms" -lt 1000
}

for first in 1 2 3 4 5 6; do
  for second in $(seq $((first + 1)) 7); do rescue 7 "$first" "$second"; done
done

rescue 3 1 2
rescue 23 1 12
rescue 101 40 101
rescue 1009 500 1008
rescue 10007 1 10007

# The largest league, and a large array. Each takes about 2 GB, and neither is held to a second.
exits 0 bulk --prime 65521 2 40000 > report
grep -q '^All 64,000,000 bytes are as written, and parity agrees' report
exits 0 bulk --prime 1009 --megabytes 2000 2 5 > report
grep -q '^All 2,000,000,000 bytes are as written, and parity agrees' report

exits 1 bulk 1 4 6 > report
grep -q '^Unrecoverable: disks 1, 4 and 6 are lost' report

# The largest loss: every disk of the largest league.
exits 1 bulk --prime 65521 $(seq 65521) > report
grep -q '^Unrecoverable: disks 1, 2, 3, .* and 65521 are lost' report
