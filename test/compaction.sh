#!/bin/sh
# Runs real reports beside a follower that compacts after every round, and then kills such followers.
set -eu
. "$(dirname "$0")/helpers.sh"

"$PROGRAM" init live
"$PROGRAM" churn live --commits 1 --batch 100000 --keys 50000
"$PROGRAM" capture live copy --max-chunk 200 > /dev/null

# With so many other files, a listing takes several calls, and a compaction can come between them.
(cd copy/segments && touch $(seq -f 'note-%g' 3000))

# These stop by themselves, even if this script is killed.
timeout 120 "$PROGRAM" churn live --commits 100000 --batch 5 --keys 50000 --pause 2ms &
writer=$!
timeout 120 "$PROGRAM" capture live copy --follow 1ms --compact-at 2 > followed &
follower=$!
trap 'kill $writer $follower' EXIT

# The file has to say that the copy is ready, with no loss, and no earlier than it last was.
latest=0
expect_ready() {
  [ "$(wc -l < "$1")" = 1 ]
  grep -q '^ready at position' "$1"
  position=$(position_in "$1")
  [ "$position" -ge "$latest" ]
  latest=$position
}

expect_reports() {
  "$PROGRAM" status copy > state
  expect_ready state
  expect_exact_copy
  expect_ready stated
  "$PROGRAM" verify live copy > verified
  sed '$d' verified > state
  expect_ready state
}

expect_reports
until [ "$(grep -c '^compacted' followed)" -ge 100 ]; do
  kill -0 $follower
  expect_reports
done

kill $follower
wait $follower 2> /dev/null || true
trap 'kill $writer' EXIT

for delay in $(seq 0.02 0.007 0.2); do
  "$PROGRAM" capture live copy --follow 1ms --compact-at 2 >> followed &
  sleep "$delay"
  kill -9 $!
  wait $! 2> /dev/null || [ $? = 137 ]
  expect_reports
done

# No range was copied again, and nothing is left but one segment and the other files.
[ "$(grep -c '^chunk' followed)" = 0 ]
"$PROGRAM" capture live copy --compact-at 2
[ "$(ls -A copy/segments | grep -vc '^note-')" = 1 ]
[ "$(ls -A copy/segments | wc -l)" = 3001 ]
