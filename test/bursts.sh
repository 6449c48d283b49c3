#!/bin/sh
# Checks that each request gets the right answer in a long burst, with no time between requests.
. "$(dirname "$0")/helpers.sh"

begin 'a burst of writes'
steps 'cluster v2 v2 v2'
repeat 200000 'put a 1 &'
steps 'wait 100s'
play
expect_count 200000 'stored 1'

# The first downgrade is refused, and the second isn't.
every_kind='activate format 2 &;put a 1 &;add b 1 &;downgrade format 1 &'
every_kind="$every_kind;delete b &;convert 1 a &;convert 1 &;downgrade format 1 &"

begin 'a burst of every kind of request, which commits'
steps 'cluster v2 v2 v2'
repeat 70000 "$every_kind"
steps 'wait 200s'
play
expect_count 70000 'DOWNGRADED'
expect_count 70000 'REFUSES'

begin 'a burst of every kind of request, which is lost'
steps 'cluster v2 v2 v2;elect n1;partition n1 &'
repeat 30000 "$every_kind"
steps 'wait 1s;heal'
play
expect_count 210000 'LOST'

begin 'a burst of removals, which are refused without a search of the log'
steps 'cluster v2 v2 v2'
repeat 100000 'put a 1 &'
steps 'remove n3 &'
repeat 100000 'put a 1 &;remove n2 &'
steps 'wait 100s'
play
expect_count 100000 "at #100005 hasn't committed"
expect_count 200000 'stored 1'

for step in 'elect n1' 'join n4 v2'; do
  begin "a burst of writes that's still uncommitted at '$step'"
  steps 'cluster v2 v2 v2'
  repeat 500000 'put a 1 &'
  steps "$step;wait 200s"
  play
  expect_count 500000 'stored 1'
done
