#!/bin/sh
# Runs the built program, $PROGRAM, on long bursts of requests with no time between them. A burst
# takes seconds, or else minutes if each request costs as much as all those before it.
set -eu

{
  echo 'cluster v2 v2 v2'
  seq 200000 | sed 's/.*/put a 1 \&/'
  echo 'wait 100s'
} | timeout 40 "$PROGRAM" run - > out
test "$(grep -c 'stored 1' out)" = 200000

# Every kind of request, of which the first downgrade is refused.
mixed_burst() {
  yes 'activate format 2 &
put a 1 &
add b 1 &
downgrade format 1 &
delete b &
convert 1 a &
convert 1 &
downgrade format 1 &' | head -n "$((8 * $1))"
}

# These all commit.
{
  echo 'cluster v2 v2 v2'
  mixed_burst 70000
  echo 'wait 200s'
} | timeout 40 "$PROGRAM" run - > out
test "$(grep -c 'DOWNGRADED' out)" = 70000
test "$(grep -c 'REFUSES' out)" = 70000

# These are all lost.
{
  printf 'cluster v2 v2 v2\nelect n1\npartition n1 &\n'
  mixed_burst 30000
  printf 'wait 1s\nheal\n'
} | timeout 40 "$PROGRAM" run - > out
test "$(grep -c 'LOST' out)" = 210000

# A refused change of members doesn't search the log.
{
  echo 'cluster v2 v2 v2'
  seq 100000 | sed 's/.*/put a 1 \&/'
  echo 'remove n3 &'
  seq 100000 | sed 's/.*/put a 1 \&\nremove n2 \&/'
  echo 'wait 100s'
} | timeout 40 "$PROGRAM" run - > out
test "$(grep -c "at #100005 hasn't committed" out)" = 100000
test "$(grep -c 'stored 1' out)" = 200000

# The whole burst is still uncommitted when this step comes.
for step in 'elect n1' 'join n4 v2'; do
  {
    echo 'cluster v2 v2 v2'
    seq 500000 | sed 's/.*/put a 1 \&/'
    printf '%s\nwait 200s\n' "$step"
  } | timeout 40 "$PROGRAM" run - > out
  test "$(grep -c 'stored 1' out)" = 500000
done

# Nothing commits for four hours, and each leader adds an entry.
printf '%s\n' 'cluster v3 v3 v3 v3' 'force n3 v1 &' 'activate format 2 &' 'crash n2 &' \
  'downgrade format 1 &' 'wait 14400s' | timeout 40 "$PROGRAM" run - > out
test "$(grep -c 'UNDECIDED' out)" = 2
