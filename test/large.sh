#!/bin/sh
# Runs the built program, $PROGRAM, on large inputs. It runs in an empty folder.
set -eu

# A node misses 50,000 writes in a format that it can't read, and resumes from a copy of the store.
{
  printf 'cluster v2 v2 v2\nactivate format 2\nforce n3 v1\n'
  seq 50000 | sed 's/.*/put key& &/'
  printf 'downgrade format 1\nconvert 1\ndowngrade format 1\nstatus\n'
} | "$PROGRAM" run - > out
grep -q '50,000 records need a level above format 1' out
grep -q 'n3 RESUMES, from a copy' out
test "$(grep -c 'record key.*in format 1$' out)" = 50000

# Of this many nodes, just under half stop and miss this many writes. Then the leader crashes, so
# that the next one needs all of their votes.
resume_without_leader() {
  stopped=$(seq "$(($1 / 2 + 2))" "$1")
  {
    echo "cluster $(yes v2 | head -n "$1" | tr '\n' ' ')"
    printf 'elect n1\nactivate format 2\n'
    for node in $stopped; do printf 'force n%s v1 &\ncrash n%s &\n' "$node" "$node"; done
    seq "$2" | sed 's/.*/put key& 1 \&/'
    printf 'convert 1 &\ndowngrade format 1\nwait 20s\ncrash n1\n'
    for node in $stopped; do echo "start n$node &"; done
    echo 'put a 1'
  } | "$PROGRAM" run - > out
  test "$(grep -c 'RESUMES, from a copy of n' out)" = "$(($1 / 2))"
  grep -q 'put a 1: stored 1 in format 1' out
}

resume_without_leader 3 50000
resume_without_leader 101 1000

# Each member is replaced again and again, by a release that can't interpret the first entries.
{
  printf 'cluster v3 v3 v3\nactivate format 2\nactivate overflow 2\n'
  seq 50000 | sed 's/.*/put key& 1 \&/'
  echo 'wait 20s'
  for node in $(seq 30); do printf 'join n%s v4\nremove n%s\n' "$((node + 3))" "$node"; done
  printf 'put a 1\nstatus\n'
} | "$PROGRAM" run - > out
grep -q 'members: n31, n32, n33$' out
test "$(grep -c 'record .* = 1, in format 2$' out)" = 50001
test "$(grep -c 'STOPS\|RESUMES\|REFUSES' out)" = 0

# Each member in turn, the leader too, is wiped and comes back, 999 times in all.
{
  printf 'cluster v3 v3 v3\nactivate format 2\nactivate overflow 2\n'
  seq 1000 | sed 's/.*/put key& 1 \&/'
  for _ in $(seq 333); do printf 'remove n%s\njoin n%s v4\n' 1 1 2 2 3 3; done
  printf 'put a 1\nstatus\n'
} | "$PROGRAM" run - > out
test "$(grep -c 'JOINED' out)" = 999
test "$(grep -c 'record .* = 1, in format 2$' out)" = 1001
test "$(grep -c 'STOPS\|RESUMES\|REFUSES\|not members' out)" = 0

for nodes in 1 2 3 4 5; do
  "$PROGRAM" chaos --nodes "$nodes" --runs 1000
done
"$PROGRAM" chaos --no-force --runs 1000 | grep -q ' 0  nodes stopped'
"$PROGRAM" chaos --nodes 101 --runs 1
"$PROGRAM" chaos --steps 100000 --runs 1
