#!/bin/sh
# Kills real captures while two real writers keep the source busy. Then it compares the copy with
# the log as awk replays it, which shares no code with the program.
set -eu
. "$(dirname "$0")/helpers.sh"

"$PROGRAM" init live
"$PROGRAM" churn live --commits 1 --batch 8000 --keys 4000

# The writers stop by themselves, even if this script is killed.
timeout 120 "$PROGRAM" churn live --commits 100000 --batch 20 --keys 4000 --pause 2ms --seed 2 &
first_writer=$!
timeout 120 "$PROGRAM" churn live --commits 100000 --batch 20 --keys 4000 --pause 2ms --seed 3 &
second_writer=$!
trap 'kill $first_writer $second_writer' EXIT

capture_and_kill() {
  "$PROGRAM" "$@" --min-chunk 16 --max-chunk 64 --row-time 1ms --follow 10ms >> chunks &
  sleep "$delay"
  kill -9 $!
  code=0
  wait $! 2> /dev/null || code=$?
  [ "$code" = 137 ]
}

expect_copy_as_replayed() {
  export_ready_copy
  "$PROGRAM" log live | awk -F, -v position="$position" '
    NR > 1 && $1 <= position + 0 && $2 == "put" { rows[$3] = $3 "," $4 "," $5 "," $6 }
    NR > 1 && $1 <= position + 0 && $2 == "delete" { delete rows[$3] }
    END { for (key in rows) print rows[key] }
  ' | sort -n > expected
  [ -s expected ]
  tail -n +2 exported | cmp - expected
}

"$PROGRAM" capture live copy --chunks 1
for delay in 0.01 0.03 0.07 0.1 0.13 0.17 0.2 0.25 0.3; do
  capture_and_kill capture live copy
  "$PROGRAM" verify live copy > /dev/null
done
"$PROGRAM" capture live copy --row-time 500us >> chunks
expect_copy_as_replayed
cksum copy/segments/*.seg > sealed

for delay in 0.02 0.1 0.2; do capture_and_kill recopy live copy 1000..2500; done
"$PROGRAM" capture live copy >> chunks
expect_copy_as_replayed

# Some rows really did collide, and no sealed segment has changed since.
grep -q ' read, [1-9][0-9]* collided' chunks
cksum copy/segments/*.seg | head -n "$(wc -l < sealed)" | cmp - sealed
