# How bursts.sh, growth.sh and large.sh build a scenario, play it with the built program, $PROGRAM,
# and check what it printed. Each script runs in an empty folder of its own.
set -eu

# Begins a scenario. Any failure gives this title.
begin() {
  title=$1
  : > scenario
}

# Adds these steps, which are separated by ;.
steps() { repeat 1 "$1"; }

# Adds the steps this many times.
repeat() { yes "$2" | head -n "$1" | tr ';' '\n' >> scenario; }

# Adds the steps once for each number from the first to the last, which takes the place of each N.
for_each() {
  # In sed's replacement, & is the number and \& is an ampersand.
  replacement=$(echo "$3" | sed 's/&/\\&/g; s/N/\&/g')
  seq "$1" "$2" | sed "s/.*/$replacement/" | tr ';' '\n' >> scenario
}

fail() {
  echo "$title: $1"
  exit 1
}

# Each scenario takes a second or two of the processor's time, or else minutes if its time grows by
# the square of its length.
play() {
  (ulimit -t 15 && exec "$PROGRAM" run scenario > out) || fail "failed or too slow (exit code $?)"
}

# Expects a line of the transcript to match this pattern.
expect_line() { grep -q -- "$1" out || fail "no line matches '$1'"; }

# Expects this many lines to.
expect_count() {
  count=$(grep -c -- "$2" out || true)
  [ "$count" = "$1" ] || fail "expected $1 lines to match '$2', but $count do"
}
