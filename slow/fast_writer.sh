#!/bin/sh
# A capture has a minute to get ready beside a writer that never rests. That depends on the machine,
# so it's not for the gate. Run it in an empty folder on a real disk, with the program in PROGRAM.
set -eu
. "$(dirname "$0")/../test/helpers.sh"

for _ in 1 2 3; do
  rm -rf live copy
  "$PROGRAM" init live
  pumps 0 99999 | "$PROGRAM" load live -

  # The writer stops by itself, even if this script is killed.
  timeout 70 "$PROGRAM" churn live --commits 1000000 --keys 100000 --batch 1000 &
  writer=$!
  trap 'kill $writer' EXIT
  sleep 0.2
  timeout 60 "$PROGRAM" capture live copy > printed
  kill $writer
  wait $writer 2> /dev/null || true
  trap - EXIT

  expect_exact_copy
done
