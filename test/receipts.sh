#!/bin/sh
# Kills real captures beside two real writers, each of which notes what it was told was committed.
# Every export is compared with those notes alone, so the program's log has no say in the answer.
set -eu
. "$(dirname "$0")/helpers.sh"

# Prints a line for each acknowledged change: its position, its key, and its row unless it's a delete.
put() {
  told=$("$PROGRAM" put live "$1" pump ICU "$2")
  echo "${told##* } $1 $1,pump,ICU,$2"
}

delete() {
  told=$("$PROGRAM" delete live "$1")
  echo "${told##* } $1"
}

# No two puts have the same row. It stops by itself, even if this script is killed.
keep_writing() {
  count=0
  while [ $count -lt 20000 ] && [ ! -e stop ]; do
    count=$((count + 1))
    key=$((count * $2 % 211))
    if [ $((count % 3)) = 0 ]; then delete $key; else put $key "$1$count"; fi
  done
}

# Exports the keys from the first argument to the second, or the whole copy if there are none. The
# file `exports` gets a line with its number and those keys, for when all of the receipts are in.
number=0
keep_export() {
  number=$((number + 1))
  "$PROGRAM" export copy ${1:+--keys "$1..$2"} > exported.$number 2> stated.$number
  echo $number "$@" >> exports
}

# Takes a line of that file. It sets `position` to the one that the export stated.
expect_as_told() {
  # A range may have been exported before its recopy began, during it, or after it.
  verdict=ready
  if [ $# = 3 ]; then verdict="(ready|keys $2\.\.$3 copied)"; fi
  grep -Eq "^$verdict at position" "stated.$1"
  position=$(position_in "stated.$1")

  awk -v position="$position" -v first="${2-0}" -v last="${3-end}" '
    $1 <= position + 0 && first + 0 <= $2 && (last == "end" || $2 <= last + 0) { rows[$2] = $3 }
    END { for (key in rows) if (rows[key] != "") print rows[key] }
  ' told | sort -n > expected
  [ -s expected ]
  tail -n +2 "exported.$1" | cmp - expected
}

"$PROGRAM" init live
for key in $(seq 0 210); do put "$key" first; done > receipts.first
keep_writing ann 7 > receipts.ann &
ann=$!
keep_writing bo 50 > receipts.bo &
bo=$!
trap 'touch stop; wait' EXIT

slowly="--max-chunk 32 --row-time 500us"
"$PROGRAM" capture live copy $slowly > chunks
for delay in 0.01 0.03 0.06 0.1 0.2; do
  "$PROGRAM" recopy live copy 20..180 $slowly --follow 10ms >> chunks &
  sleep $delay
  keep_export 181 end
  kill -9 $!
  code=0
  wait $! 2> /dev/null || code=$?
  [ $code = 137 ]
  keep_export 0 19

  "$PROGRAM" capture live copy $slowly >> chunks
  keep_export
done

touch stop
wait $ann
wait $bo
"$PROGRAM" capture live copy >> chunks
keep_export

sort -n receipts.* > told
while read -r line; do expect_as_told $line; done < exports

# The last export came after every write, no position was given twice, and some rows did collide.
[ "$position" -ge "$(tail -n 1 told | cut -d ' ' -f 1)" ]
[ -z "$(cut -d ' ' -f 1 told | uniq -d)" ]
grep -q ' read, [1-9][0-9]* collided' chunks
