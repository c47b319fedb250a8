#!/bin/sh
# Stops a real capture while millions of changes go by, and looks at its memory once it has resumed.
set -eu
. "$(dirname "$0")/helpers.sh"
patience=150

new_source() {
  rm -rf live copy
  "$PROGRAM" init live
  pumps 0 99999 | "$PROGRAM" load live -
}

has_head_moved() { ! cmp -s live/head head; }
has_reached() { grep -q "ready at position $1," printed; }

# The run follows the source, so that it's still there to be measured. It stops by itself.
start() {
  cp live/head head
  timeout 300 "$PROGRAM" "$@" --follow 100ms > printed &
  runner=$!
  trap 'kill -9 $(pgrep -P $runner)' EXIT
}

# Stops it for that many commits of 10,000 changes. It then adds that many markers.
expect_little_memory() {
  capture=$(pgrep -P $runner)
  flock live flock live/log kill -STOP "$capture"
  told=$("$PROGRAM" churn live --commits "$1" --keys 100000 --batch 10000)
  kill -CONT "$capture"
  eventually has_reached $((${told##* } + $2))

  kilobytes=$(awk '/^VmHWM/ { print $2 }' "/proc/$capture/status")
  echo "$kilobytes KB"
  [ "$kilobytes" -lt 120000 ]
  kill "$capture"
  wait $runner 2> /dev/null || true
  trap - EXIT
  "$PROGRAM" verify live copy > /dev/null
}

# The backlog comes while a new copy's first chunk is open. That chunk has every key.
new_source
start capture live copy --min-chunk 100000 --max-chunk 100000 --row-time 30us
eventually has_head_moved
expect_little_memory 500 1

# It comes while a later chunk is open.
new_source
"$PROGRAM" capture live copy --chunks 1
start capture live copy --min-chunk 100000 --max-chunk 100000 --row-time 40us
eventually has_head_moved
expect_little_memory 200 1

# It comes during a follower's pause.
new_source
start capture live copy
eventually grep -q ^ready printed
expect_little_memory 200 0
