#!/bin/sh
# Times whole bulk runs in four leagues: 64 MB for twenty pairs of disks, and 2,000 MB for one.
# Usage: bench/load.sh tmp/main
set -e
export PROGRAM="${1:-$PROGRAM}"

for prime in 7 23 101 1009; do
  # Twenty of the pairs among seven disks, which are spread over the league.
  pairs=$(for first in 1 2 3 4 5; do
    for second in $(seq $((first + 1)) 7); do echo $((first * prime / 7)) $((second * prime / 7)); done
  done)

  echo "$pairs" | env time -f "$prime disks, 20 x 64 MB: %e s, %M KB" sh -ec \
    'while read -r pair; do "$PROGRAM" bulk $pair -p "$0" -m 64; done' "$prime" > /dev/null
done

for prime in 7 23 101 1009; do
  env time -f "$prime disks, 2,000 MB: %e s, %M KB" "$PROGRAM" bulk 2 5 -p "$prime" -m 2000 > /dev/null
done
