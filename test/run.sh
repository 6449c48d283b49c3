#!/bin/sh
# Tests the output and exit codes of the built program, $PROGRAM. It runs in an empty folder.
set -eu

# Runs a command, saves what it prints in the files out and err, and checks its exit code.
expect_exit() {
  expected_code=$1
  shift
  code=0
  "$@" > out 2> err || code=$?
  if [ "$code" != "$expected_code" ]; then
    echo "$*: expected exit code $expected_code, but got $code: $(cat err)"
    exit 1
  fi
}

expect_text() {
  grep -qF -- "$2" "$1" || { echo "expected '$2' in $1, but got: $(cat "$1")"; exit 1; }
}

expect_exit 0 "$PROGRAM" releases
expect_text out 'v2 supports format 1-2'

printf 'cluster v2 v2 v1\nactivate format 2\ninstall n3 v2\nactivate format 2\n' > scenario
expect_exit 0 "$PROGRAM" run scenario
expect_text out 'REFUSES activate format 2'
expect_text out 'ACTIVATED format 1 -> 2'

# The same seed tells the same story, and another seed a different one.
"$PROGRAM" chaos --print > scenario
"$PROGRAM" run scenario --seed 5 > first
"$PROGRAM" run - --seed 5 < scenario | cmp - first
"$PROGRAM" run scenario --seed 6 > second
if cmp -s first second; then echo 'the seed made no difference'; exit 1; fi

printf 'cluster v1\n\377\n' > scenario
expect_exit 2 "$PROGRAM" run scenario
expect_text err "isn't UTF-8"

expect_exit 0 "$PROGRAM" --help
expect_text out usage
