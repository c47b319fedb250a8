#!/usr/bin/env bash
# Has a real terminal suspend captures in the background, and writes to the source meanwhile.
set -eEu
if [ "${1-}" != inside ]; then
  exec script -qec "bash '$0' inside" /dev/null < /dev/null
fi

. "$(dirname "$0")/helpers.sh"
trap 'echo "failed at line $LINENO"' ERR
trap 'kill -9 $(jobs -p) 2> /dev/null || true' EXIT
set -m

is_suspended() { [[ $(ps -o stat= -p $!) == T* ]]; }
is_out_of_line() { ! is_next_in_line; }

"$PROGRAM" init live
pumps 1 1000 | "$PROGRAM" load live -

for _ in $(seq 10); do
  rm -rf copy out
  stty tostop
  "$PROGRAM" capture live copy | tee out &
  eventually is_suspended
  timeout 20 "$PROGRAM" put live 7 Bed ICU ready > /dev/null
  fg
  grep -q ^ready out
  expect_exact_copy
done

# A suspended job's output piles up, as it does after Ctrl-S. A writer that has waited for long enough
# to say so mustn't hold its place in line while it can't print that.
stty -tostop
mkfifo full
exec 7<> full
dd if=/dev/zero of=full bs=1 oflag=nonblock 2> /dev/null || true
exec 8< live/log
flock 8
"$PROGRAM" delete live 7 2>&7 &
eventually is_next_in_line
eventually is_out_of_line
flock -u 8
timeout 20 "$PROGRAM" put live 7 Bed ICU ready > /dev/null

timeout 20 grep -qa -m 1 'waiting for the lock on live/log' full
wait $!
"$PROGRAM" log live | tail -n 1 | grep -q ',delete,7,'
