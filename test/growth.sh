#!/bin/sh
# Checks that time grows in step with the length of a run, whatever keeps a long log from being
# committed or applied. A scenario is too slow if anything that's done for each tick, step or
# election has to go through that log.
. "$(dirname "$0")/helpers.sh"

# Each of these takes its turn in a burst of 400,000 requests.
writes='put a 1 &;put a 1 &;put a 1 &;put a 1 &'
changes_of_level='downgrade format 1 &;delete a &;activate format 2 &;delete a &'

begin_cluster() {
  begin "$1, with a burst that begins '${requests%%;*}'"
  steps 'cluster v3 v3 v3;elect n1'
}

burst() {
  steps 'activate format 2 &'
  repeat 100000 "$requests"
}

wait_and_play() {
  steps 'wait 300s'
  play
}

for requests in "$writes" "$changes_of_level"; do
  begin_cluster 'a joiner is forced back at once'
  burst
  steps 'join n4 v2 &;force n4 v1'
  wait_and_play

  begin_cluster 'a joiner is forced back a second later'
  burst
  steps 'join n4 v2;force n4 v1'
  wait_and_play

  begin_cluster 'the leader is cut off'
  burst
  steps 'partition n1;wait 600s'
  wait_and_play

  begin_cluster 'the followers crash'
  burst
  steps 'crash n2 &;crash n3;wait 600s'
  wait_and_play

  begin_cluster 'an election in a storm'
  burst
  steps 'network stormy;elect n1'
  wait_and_play

  begin_cluster 'a node has stopped'
  steps 'force n3 v1 &'
  burst
  steps 'wait 200s;install n3 v1'
  wait_and_play

  begin_cluster 'the leader plans a rollback, and is removed'
  steps 'install n1 v2 &'
  burst
  steps 'remove n1'
  wait_and_play

  begin_cluster 'one election after another'
  burst
  repeat 20000 'elect n1 &;put a 1 &'
  wait_and_play

  begin_cluster 'one force and status after another'
  burst
  repeat 20000 'force n1 v2 &;status'
  wait_and_play

  begin_cluster 'one refused join after another'
  burst
  steps 'activate format 3 &'
  repeat 100000 'join n4 v2 &'
  wait_and_play
done

begin 'a stall of four hours, in which each leader adds an entry'
steps 'cluster v3 v3 v3 v3;force n3 v1 &;activate format 2 &;crash n2 &;downgrade format 1 &'
steps 'wait 14400s'
play
expect_count 2 'UNDECIDED'

for weather in calm stormy; do
  begin "a stall on a $weather network, over a large store and a long uncommitted log"
  steps 'cluster v3 v3 v3 v3 v3 v3 v3;elect n1'
  for_each 1 50000 'put keyN 1 &'
  steps 'wait 20s;crash n4 &;force n5 v1 &;force n6 v1 &;force n7 v1 &'
  steps 'activate format 2 &;downgrade format 1 &'
  repeat 100000 'put a 1 &'
  steps "wait 60s;network $weather;wait 7200s"
  play
done
