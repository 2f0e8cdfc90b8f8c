# How the scripts run the built program. This has no #! line, so it isn't run as a test itself.

# A command to put before the program, if a script needs one.
launcher=

# Callers often redirect standard error, so a wrong exit code is reported on a copy of it.
exec 3>&2

# Usage: run ARGS... It sets code to the program's exit code.
run() {
  code=0
  $launcher "$PROGRAM" "$@" 3>&- || code=$?
}

# Usage: exits CODE ARGS... It fails unless the program exits with that code.
exits() {
  expected=$1
  shift
  run "$@"
  if [ "$code" -ne "$expected" ]; then
    echo "The program exited with $code, not $expected: $*" | cut -c 1-200 >&3
    return 1
  fi
}
