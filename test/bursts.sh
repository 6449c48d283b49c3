#!/bin/sh
# Runs the built program, $PROGRAM, on long bursts of requests with no time between them. A burst
# takes seconds, or else minutes if each request costs as much as all those before it.
set -eu

{
  echo 'cluster v2 v2 v2'
  seq 200000 | sed 's/.*/put a 1 \&/'
  echo 'wait 100s'
} | timeout 40 "$PROGRAM" run - > out
test "$(grep -c 'stored 1' out)" = 200000
