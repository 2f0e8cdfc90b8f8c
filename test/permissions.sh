#!/bin/sh
# Runs the built program among files of other owners and groups, with permissions enforced. Setting
# those up takes root, whose powers are then dropped for each run.
set -e
umask 022

plain() { setpriv --bounding-set=-all --inh-caps=-all "$@"; }

touch probe
if ! chown 1234:1234 probe || ! plain true || plain chmod 600 probe 2> /dev/null; then
  echo "it needs root and setpriv" > "$SKIP_FILE"
  exit 0
fi

echo cups > cups
chmod 600 cups
plain "$PROGRAM" store cups club -p 5

# A damaged disk is rebuilt as a missing one is, whoever it belongs to.
for owner in 0:1234 1234:0 1234:1234; do
  echo scribble >> club/disk-1
  chown "$owner" club/disk-1
  chmod 664 club/disk-1
  rm club/disk-2
  plain "$PROGRAM" repair club
  test "$(stat -c '%u:%g %a' club/* | sort -u)" = "0:$(id -g) 600"
done

# A private copy can go in a folder that can't be listed.
mkdir -m 300 box
plain "$PROGRAM" fetch club box/copy
cmp box/copy cups
test "$(stat -c %a box/copy)" = 600

# Usage: refused FILE
refused() {
  before=$(stat -c '%i %u:%g %a' "$1"; cat "$1"; ls -A "$(dirname "$1")")
  code=0
  plain "$PROGRAM" fetch club "$1" -f > printed 2> errors || code=$?
  test "$code" -eq 2
  test ! -s printed
  echo "rescue: \"$1\": access is denied" | diff - errors
  test "$(stat -c '%i %u:%g %a' "$1"; cat "$1"; ls -A "$(dirname "$1")")" = "$before"
}

# The runtime adds advice of its own to some refusals, which the simulated disk doesn't show.
mkdir ro theirs
echo old | tee ro/f > theirs/f
chmod 555 ro
chmod 664 theirs/f
chown 1234:1234 theirs/f
refused ro/f
refused theirs/f
