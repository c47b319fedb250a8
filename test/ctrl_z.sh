#!/usr/bin/env bash
# Presses Ctrl-Z on a real capture, again and again, and writes to the source while it's suspended.
set -eu

{
  echo key,name,location,status
  seq -f '%.0f,Pump,ICU,ready' 2000
} > rows.csv

"$PROGRAM" init live
"$PROGRAM" load live rows.csv

# A job has its own process group, as at a terminal. Without one, the system may drop the signal.
start_job() {
  set -m
  "$PROGRAM" "$@" > printed &
  job=$!
  set +m
}

expect_suspended() {
  for _ in $(seq 2000); do
    if [[ $(ps -o stat= -p "$1") == T* ]]; then return; fi
    sleep 0.01
  done
  return 1
}

start_job capture live copy --min-chunk 1 --max-chunk 1
trap 'kill -9 $job 2> /dev/null || true' EXIT

for _ in $(seq 20); do
  sleep 0.005
  kill -TSTP $job
  expect_suspended $job
  timeout 20 "$PROGRAM" put live 7 Bed ICU ready
  kill -CONT $job
done

wait $job
"$PROGRAM" dump live > expected
grep -qx 7,Bed,ICU,ready expected
"$PROGRAM" export copy | cmp - expected
