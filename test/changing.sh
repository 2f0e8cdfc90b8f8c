#!/bin/sh
# Edits and lengthens a real file while the built program is storing it.
set -e
. "$(dirname "$0")/helpers.sh"

for delay in 0.02 0.05 0.1; do
  head -c 500000000 /dev/zero > f
  (
    sleep "$delay"
    printf A | dd of=f conv=notrunc status=none
    printf Z >> f
  ) &
  run store f big -p 101 2> errors
  wait $!

  if [ "$code" -eq 0 ]; then
    # The edits missed the reading. The file never had the Z without the A.
    exits 0 fetch big copy
    test "$(tail -c 1 copy | tr -d '\0')" != Z || cmp copy f
    rm -r big copy
  else
    test "$code" -eq 2
    test "$(wc -l < errors)" -eq 1
    grep changed errors
    test ! -e big
  fi
done
