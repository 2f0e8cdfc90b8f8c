#!/bin/sh
# A run whose input or output breaks says so, and doesn't exit as if all were well.
set -e

# Usage: fails CODE MESSAGE ARGS...
fails() {
  expected=$1 message=$2
  shift 2
  code=0
  "$PROGRAM" "$@" 2> errors || code=$?
  cat errors >&2
  test "$code" -eq "$expected"
  grep -q "$message" errors
}

fails 2 '"standard input"' watch < .
fails 2 '"standard input"' play 1 2 < .
fails 2 '"standard output"' play 1 2 < /dev/null > /dev/full
fails 101 'write its standard output' watch 1 2 > /dev/full
fails 101 'write its standard output' bulk 1 2 > /dev/full
