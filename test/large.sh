#!/bin/sh
# Copies a million rows, follows a backlog that's too long for one segment, and compacts the copy.
set -eu

awk 'BEGIN {
  print "key,name,location,status"
  for (key = 0; key < 1000000; key++) print key ",Infusion pump,Room " key % 900 ",ready"
}' > rows.csv

"$PROGRAM" init live
"$PROGRAM" load live rows.csv
"$PROGRAM" capture live copy > /dev/null
"$PROGRAM" export copy | cmp - rows.csv

# All of the other rows are exported while the first is suspect.
"$PROGRAM" recopy live copy 0 --chunks 0
sed 2d rows.csv > expected
"$PROGRAM" export copy --keys 1..end 2> stated | cmp - expected
grep -qx 'keys 1\.\.end copied at position [0-9]*, with 999,999 rows' stated
"$PROGRAM" capture live copy

before=$(ls copy/segments | wc -l)
"$PROGRAM" churn live --commits 50 --batch 10000 --keys 1000000
"$PROGRAM" capture live copy
[ "$(ls copy/segments | wc -l)" -gt $((before + 1)) ]

"$PROGRAM" dump live > expected
"$PROGRAM" export copy | cmp - expected
"$PROGRAM" verify live copy

"$PROGRAM" compact copy
[ "$(ls -A copy/segments | wc -l)" = 1 ]
"$PROGRAM" export copy | cmp - expected
"$PROGRAM" capture live fresh > /dev/null
[ "$(cat copy/segments/* | wc -c)" -le "$(cat fresh/segments/* | wc -c)" ]

# The largest batch is committed, and leaves an earlier copy as it was.
"$PROGRAM" init small
[ "$("$PROGRAM" put small 1 Pump ICU ready)" = "committed at position 1" ]
"$PROGRAM" capture small early > printed
printf 'chunk 0..end: 1 read, 0 collided\nready at position 3, with 1 row\n' | cmp - printed
[ "$("$PROGRAM" churn small --commits 1 --batch 1000000)" = "committed at position 1000003" ]
[ "$("$PROGRAM" status early)" = "ready at position 3, with 1 row" ]
