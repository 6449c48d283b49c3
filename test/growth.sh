#!/bin/sh
# Checks that time grows in step with the length of a run, whatever keeps a long log from being
# committed or applied. Each scenario takes a second or two, or else minutes if anything that's done
# for each tick, step or election has to go through that log.
set -eu

failures=0

# Prints these steps, which are separated by ;, this many times.
steps() { yes "$1" | head -n "${2:-1}" | tr ';' '\n'; }

# Plays what's in the file `scenario`, in 15 seconds of the processor's time at most.
play() {
  (ulimit -t 15 && exec "$PROGRAM" run scenario > out) || {
    echo "failed or too slow: $1"
    failures=$((failures + 1))
  }
}

# Plays a step, a burst of 400,000 requests, and then some steps, of which the last may be repeated.
# It does so for a burst of writes, and for one that keeps changing the level.
around_burst() {
  for burst in 'put a 1 &;put a 1 &;put a 1 &;put a 1 &' \
    'downgrade format 1 &;delete a &;activate format 2 &;delete a &'; do
    {
      steps "cluster v3 v3 v3;elect n1;$1;activate format 2 &"
      steps "$burst" 100000
      steps "$2"
      steps "${3:-}" "${4:-1}"
      steps 'wait 300s'
    } > scenario
    play "$* (${burst%% *})"
  done
}

around_burst '' 'join n4 v2 &;force n4 v1'
around_burst '' 'join n4 v2;force n4 v1'
around_burst '' 'partition n1;wait 600s'
around_burst '' 'crash n2 &;crash n3;wait 600s'
around_burst '' 'network stormy;elect n1'
around_burst 'force n3 v1 &' 'wait 200s;install n3 v1'
around_burst 'install n1 v2 &' 'remove n1'
around_burst '' '' 'elect n1 &;put a 1 &' 20000
around_burst '' '' 'force n1 v2 &;status' 20000
around_burst '' 'activate format 3 &' 'join n4 v2 &' 100000

# A stall, in which leaders come and go over a large store and a long uncommitted log.
for weather in calm stormy; do
  {
    steps 'cluster v3 v3 v3 v3 v3 v3 v3;elect n1'
    seq 50000 | sed 's/.*/put key& 1 \&/'
    steps 'wait 20s;crash n4 &;force n5 v1 &;force n6 v1 &;force n7 v1 &'
    steps 'activate format 2 &;downgrade format 1 &'
    steps 'put a 1 &' 100000
    steps "wait 60s;network $weather;wait 7200s"
  } > scenario
  play "a stall on a $weather network"
done

test "$failures" = 0
