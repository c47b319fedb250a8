#!/usr/bin/env bash
# Suspends real commands, by Ctrl-Z and in every other way but `kill -STOP`, and writes to the source
# meanwhile. The simulated machine can't do this, since it doesn't suspend a process at those signals.
set -eEu
. "$(dirname "$0")/helpers.sh"
trap 'echo "failed at line $LINENO of $scene" >&2' ERR
trap 'kill -9 $(jobs -p) 2> /dev/null || true' EXIT

# A job has its own process group, as at a terminal. Without one, the system may drop the signal.
start_job() {
  scene="${FUNCNAME[-2]} $* at $signal"
  set -m
  "$PROGRAM" "$@" > printed 2> errors &
  job=$!
  set +m
}

is_suspended() { [[ $(ps -o stat= -p $job) == T* ]]; }
has_ended() { ! kill -0 $job 2> /dev/null; }

write_at_once() { timeout 20 "$PROGRAM" put live 7 Bed ICU ready > receipt; }

expect_exit() {
  eventually has_ended
  code=0
  wait $job || code=$?
  [ $code = "$1" ]
}

at_any_moment() {
  pumps 1 2000 > rows.csv
  "$PROGRAM" init live
  "$PROGRAM" load live rows.csv
  start_job capture live copy --min-chunk 1 --max-chunk 1 --follow 1s
  for _ in $(seq 20); do
    for signal in $signals; do
      sleep 0.005
      eventually press_until_suspended
      write_at_once
      kill -CONT $job
    done
  done

  # It follows the source, so that it outlasts the presses however fast the disk is.
  while ! grep -q ^ready printed; do
    kill -0 $job
    sleep 0.1
  done
  kill $job
  expect_exit 143
  expect_exact_copy
}

# A press may be ignored if it comes in the very instant that a commit ends.
press_until_suspended() { is_suspended || { kill -$signal $job && false; }; }

# Starts a command on a source with one entry, while this script holds the log as a writer would.
start_behind_a_writer() {
  rm -rf live copy
  pumps 1 2 > rows.csv
  "$PROGRAM" init live
  write_at_once
  "$PROGRAM" capture live copy --chunks 0 > /dev/null
  exec 8< live/log
  flock 8
  start_job "$@"
  eventually is_next_in_line
}

# Holds the command inside its commit, by having it read the head from a pipe, until `finish_commit`.
start_commit() {
  start_behind_a_writer "$@"
  mv live/head head
  mkfifo live/head
  flock -u 8
  exec 9> live/head
  rm live/head
  cp head live/head
}

finish_commit() {
  cat "$1" >&9
  exec 9>&-
}

# Expects the job to end as usual, and to have added its entries once, beside this many others.
expect_to_carry_on() {
  expect_exit $exit_code
  [ "$("$PROGRAM" log live | wc -l)" -eq $((1 + $1 + entries)) ]
  if [[ $scene == *" copy"* ]]; then expect_exact_copy; fi
}

while_waiting() {
  start_behind_a_writer "$@"
  kill -$signal $job
  eventually is_suspended
  flock -u 8
  write_at_once
  grep -qx "committed at position 2" receipt
  kill -CONT $job
  expect_to_carry_on 2
}

during_a_commit() {
  start_commit "$@"
  kill -$signal $job
  finish_commit head
  eventually is_suspended
  write_at_once
  grep -qx "committed at position $((2 + first_commit))" receipt
  kill -CONT $job
  expect_to_carry_on 2
}

during_a_commit_that_fails() {
  start_commit "$@"
  kill -$signal $job
  finish_commit rows.csv
  eventually is_suspended
  write_at_once
  kill -CONT $job
  expect_exit 1
  grep -q '"live/head" is damaged' errors
}

resumed_before_the_commit_ends() {
  start_commit "$@"
  kill -$signal $job
  sleep 0.05
  kill -CONT $job
  finish_commit head
  expect_to_carry_on 1
}

# POSIX has just these and STOP.
signals="TSTP TTIN TTOU" signal=any
at_any_moment

# Each writer, with how many entries its first commit has, and how many it adds in all.
exit_code=0
while read -r first_commit entries command; do
  for signal in $signals; do
    while_waiting $command
    during_a_commit $command
    during_a_commit_that_fails $command
    resumed_before_the_commit_ends $command
  done
done << END
1 1 put live 1 Pump ICU ready
1 1 delete live 1
2 2 load live rows.csv
3 6 churn live --commits 2 --batch 3
1 2 capture live copy
1 2 recopy live copy 0..end
END

exit_code=1 entries=0
for signal in $signals; do while_waiting init live; done
