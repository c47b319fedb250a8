#!/bin/sh
# Kills real captures beside two real writers, each of which notes what it was told was committed.
# Every export is compared with those notes alone, so the program's log has no say in the answer.
set -eu

# Prints a line for each acknowledged change: its position, its key, and its row unless it's a delete.
put() {
  told=$("$PROGRAM" put live "$1" pump ICU "$2")
  echo "${told##* } $1 $1,pump,ICU,$2"
}

delete() {
  told=$("$PROGRAM" delete live "$1")
  echo "${told##* } $1"
}

# No two puts have the same row. It stops by itself, even if this script is killed.
keep_writing() {
  count=0
  while [ $count -lt 20000 ] && [ ! -e stop ]; do
    count=$((count + 1))
    key=$((count * $2 % 211))
    if [ $((count % 3)) = 0 ]; then delete $key; else put $key "$1$count"; fi
  done
}

"$PROGRAM" init live
for key in $(seq 0 210); do put "$key" first; done > receipts.first
keep_writing ann 7 > receipts.ann &
ann=$!
keep_writing bo 50 > receipts.bo &
bo=$!
trap 'touch stop; wait' EXIT

slowly="--max-chunk 32 --row-time 500us"
"$PROGRAM" capture live copy $slowly > chunks
for delay in 0.01 0.03 0.06 0.1 0.2; do
  "$PROGRAM" recopy live copy 20..180 $slowly --follow 10ms >> chunks &
  sleep $delay
  "$PROGRAM" export copy --keys 181..end > exported.high.$delay 2> stated.high.$delay
  kill -9 $!
  code=0
  wait $! 2> /dev/null || code=$?
  [ $code = 137 ]
  "$PROGRAM" export copy --keys 0..19 > exported.low.$delay 2> stated.low.$delay

  "$PROGRAM" capture live copy $slowly >> chunks
  "$PROGRAM" export copy > exported.$delay 2> stated.$delay
done

touch stop
wait $ann
wait $bo
"$PROGRAM" capture live copy >> chunks
"$PROGRAM" export copy > exported.last 2> stated.last

sort -n receipts.* > told
for exported in exported.*[0-9] exported.last; do
  case $exported in
    *.low.*) first=0 last=19 ;;
    *.high.*) first=181 last=210 ;;
    *) first=0 last=210 ;;
  esac

  # A range may have been exported before its recopy began, during it, or after it.
  verdict=ready
  if [ $first..$last != 0..210 ]; then verdict="(ready|keys $first\.\.(19|end) copied)"; fi
  grep -Eq "^$verdict at position" "stated.${exported#exported.}"
  position=$(sed 's/.* at position \([0-9]*\),.*/\1/' "stated.${exported#exported.}")

  awk -v position="$position" -v first=$first -v last=$last '
    $1 <= position + 0 && first + 0 <= $2 && $2 <= last + 0 { rows[$2] = $3 }
    END { for (key in rows) if (rows[key] != "") print rows[key] }
  ' told | sort -n > expected
  [ -s expected ]
  tail -n +2 "$exported" | cmp - expected
done

# The last export came after every write, no position was given twice, and some rows did collide.
[ "$position" -ge "$(tail -n 1 told | cut -d ' ' -f 1)" ]
[ -z "$(cut -d ' ' -f 1 told | uniq -d)" ]
grep -q ' read, [1-9][0-9]* collided' chunks
