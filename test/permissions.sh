#!/bin/sh
# Runs the built program among files of other owners and groups, with permissions enforced. Setting
# those up takes root, whose powers are then dropped for each run.
# This keeps old_file's probe_for_denial in step with the runtime, so run it after upgrading Stet.
set -e
. "$(dirname "$0")/helpers.sh"
umask 022

launcher="setpriv --bounding-set=-all --inh-caps=-all"

touch probe
if ! chown 1234:1234 probe || ! $launcher true || $launcher chmod 600 probe 2> /dev/null; then
  echo "it needs root and setpriv" > "$SKIP_FILE"
  exit 0
fi

echo cups > cups
chmod 600 cups
exits 0 store cups club -p 5

# A damaged disk is rebuilt as a missing one is, whoever it belongs to.
for owner in 0:1234 1234:0 1234:1234; do
  echo scribble >> club/disk-1
  chown "$owner" club/disk-1
  chmod 664 club/disk-1
  rm club/disk-2
  exits 0 repair club
  test "$(stat -c '%u:%g %a' club/* | sort -u)" = "0:$(id -g) 600"
done

# A private copy can go in a folder that can't be listed.
mkdir -m 300 box
exits 0 fetch club box/copy
cmp box/copy cups
test "$(stat -c %a box/copy)" = 600

# Usage: refused FILE
refused() {
  before=$(stat -c '%i %u:%g %a' "$1"; cat "$1"; ls -A "$(dirname "$1")")
  exits 2 fetch club "$1" -f > printed 2> errors
  test ! -s printed
  echo "rescue: \"$1\": access is denied" | diff - errors
  test "$(stat -c '%i %u:%g %a' "$1"; cat "$1"; ls -A "$(dirname "$1")")" = "$before"
}

# The runtime adds advice of its own to some refusals, which the simulated disk doesn't show.
mkdir ro theirs
echo old | tee ro/f > theirs/f
chmod 555 ro
chmod 664 theirs/f
chown 1234:1234 theirs/f
refused ro/f
refused theirs/f

# Usage: replaced FILE
replaced() {
  before=$(stat -c %a "$1"; ls -A "$(dirname "$1")")
  exits 0 fetch club "$1" -f > printed 2>&1
  test ! -s printed
  cmp "$1" cups
  test "$(stat -c %a "$1"; ls -A "$(dirname "$1")")" = "$before"
}

# Usage: each_is OUTCOME FOLDER_OWNER FOLDER_MODE OWNER MODE...
each_is() {
  outcome=$1 folder_owner=$2 folder_mode=$3 owner=$4
  shift 4
  for mode in "$@"; do
    echo "A $owner $mode file in a $folder_owner $folder_mode folder is $outcome."
    mkdir d
    echo old > d/f
    chown "$owner" d/f
    chmod "$mode" d/f
    chown "$folder_owner" d
    chmod "$folder_mode" d
    "$outcome" d/f
    rm -r d
  done
}

# Whoever a file and its folder belong to, it's replaced without a word or refused in one line.
us=$(id -g)
each_is replaced 0 755 "0:$us" 664 640 600 444 200 000
each_is refused 0 755 "0:$us" 044
each_is replaced 0 755 0:1234 666 644 600 200
each_is refused 0 755 0:1234 664 640 604 220 000
each_is replaced 0 755 "1234:$us" 664 640 620 600
each_is refused 0 755 "1234:$us" 604 610
each_is replaced 0 755 1234:1234 666 644 622
each_is refused 0 755 1234:1234 664 660 640 600 711
each_is replaced 0:1234 2755 1234:1234 664 600
each_is refused 0 555 "0:$us" 644 444
each_is refused 1234 755 "0:$us" 644
each_is replaced 55 1777 "0:$us" 664 600
each_is refused 55 1777 1234:1234 666 664
each_is refused 0 1777 "1234:$us" 666 664

mkdir -m 1777 common
echo old > common/f
ln common/f common/g
refused common/f
