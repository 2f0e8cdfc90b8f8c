#!/bin/sh
# A run whose input or output breaks says so, and doesn't exit as if all were well.
set -e
. "$(dirname "$0")/helpers.sh"

exits 2 watch < . 2> errors
grep '"standard input"' errors

exits 2 play 1 2 < . 2> errors
grep '"standard input"' errors

exits 2 play 1 2 < /dev/null > /dev/full 2> errors
grep '"standard output"' errors

for command in watch bulk; do
  exits 101 "$command" 1 2 > /dev/full 2> errors
  grep 'write its standard output' errors
done
