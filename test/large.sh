#!/bin/sh
# Runs the built program, $PROGRAM, on large inputs. It runs in an empty folder.
set -eu

# A node misses 50,000 writes in a format that it can't read, and then skips them.
{
  printf 'cluster v2 v2 v2\nactivate format 2\nforce n3 v1\n'
  seq 50000 | sed 's/.*/put key& &/'
  printf 'downgrade format 1\nconvert 1\ndowngrade format 1\nstatus\n'
} | "$PROGRAM" run - > out
grep -q '50,000 records need a level above format 1' out
grep -q 'n3 RESUMES, from a copy' out
test "$(grep -c 'record key.*in format 1$' out)" = 50000

for nodes in 1 2 3 4 5; do
  "$PROGRAM" chaos --nodes "$nodes" --runs 1000
done
"$PROGRAM" chaos --no-force --runs 1000 | grep -q ' 0  nodes stopped'
"$PROGRAM" chaos --nodes 101 --runs 1
"$PROGRAM" chaos --steps 100000 --runs 1
