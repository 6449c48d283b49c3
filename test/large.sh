#!/bin/sh
# Checks large stores, large clusters, many changes of members, and long runs of `chaos`.
. "$(dirname "$0")/helpers.sh"

begin "a node misses 50,000 writes in a format that it can't read, and resumes from a copy"
steps 'cluster v2 v2 v2;activate format 2;force n3 v1'
for_each 1 50000 'put keyN N'
steps 'downgrade format 1;convert 1;downgrade format 1;status'
play
expect_line '50,000 records need a level above format 1'
expect_line 'n3 RESUMES, from a copy'
expect_count 50000 'record key.*in format 1$'

# Just under half of the nodes stop and miss the writes. Then the leader crashes, so that the next
# one needs all of their votes.
resume_without_leader() {
  nodes=$1 writes=$2
  first_stopped=$((nodes / 2 + 2))
  begin "of $nodes nodes, the stopped ones miss $writes writes and resume with no leader"
  steps "cluster$(printf ' v2%.0s' $(seq "$nodes"));elect n1;activate format 2"
  for_each "$first_stopped" "$nodes" 'force nN v1 &;crash nN &'
  for_each 1 "$writes" 'put keyN 1 &'
  steps 'convert 1 &;downgrade format 1;wait 20s;crash n1'
  for_each "$first_stopped" "$nodes" 'start nN &'
  steps 'put a 1'
  play
  expect_count "$((nodes / 2))" 'RESUMES, from a copy of n'
  expect_line 'put a 1: stored 1 in format 1'
}

resume_without_leader 3 50000
resume_without_leader 101 1000

begin "each member is replaced ten times, by a release that can't interpret the first entries"
steps 'cluster v3 v3 v3;activate format 2;activate overflow 2'
for_each 1 50000 'put keyN 1 &'
steps 'wait 20s'
for node in $(seq 30); do steps "join n$((node + 3)) v4;remove n$node"; done
steps 'put a 1;status'
play
expect_line 'members: n31, n32, n33$'
expect_count 50001 'record .* = 1, in format 2$'
expect_count 0 'STOPS\|RESUMES\|REFUSES'

begin 'each member in turn, the leader too, is wiped and comes back, 999 times in all'
steps 'cluster v3 v3 v3;activate format 2;activate overflow 2'
for_each 1 1000 'put keyN 1 &'
repeat 333 'remove n1;join n1 v4;remove n2;join n2 v4;remove n3;join n3 v4'
steps 'put a 1;status'
play
expect_count 999 'JOINED'
expect_count 1001 'record .* = 1, in format 2$'
expect_count 0 'STOPS\|RESUMES\|REFUSES\|not members'

chaos() {
  title="chaos $*"
  "$PROGRAM" chaos "$@" > out || fail "exit code $?: $(cat out)"
}

for nodes in 1 2 3 4 5; do chaos --nodes "$nodes" --runs 1000; done
chaos --nodes 101 --runs 1
chaos --steps 100000 --runs 1
chaos --no-force --runs 1000
expect_line ' 0  nodes stopped'
