#!/bin/sh
# Copies a million rows, follows a backlog that's too long for one segment, and compacts the copy.
set -eu

awk 'BEGIN {
  print "key,name,location,status"
  for (key = 0; key < 1000000; key++) print key ",Infusion pump,Room " key % 900 ",ready"
}' > rows.csv

"$PROGRAM" init live
"$PROGRAM" load live rows.csv
"$PROGRAM" capture live copy > /dev/null
"$PROGRAM" export copy | cmp - rows.csv

# All of the other rows are exported while the first is suspect.
"$PROGRAM" recopy live copy 0 --chunks 0
sed 2d rows.csv > expected
"$PROGRAM" export copy --keys 1..end 2> stated | cmp - expected
grep -qx 'keys 1\.\.end copied at position [0-9]*, with 999,999 rows' stated
"$PROGRAM" capture live copy

before=$(ls copy/segments | wc -l)
"$PROGRAM" churn live --commits 50 --batch 10000 --keys 1000000
"$PROGRAM" capture live copy
[ "$(ls copy/segments | wc -l)" -gt $((before + 1)) ]

"$PROGRAM" dump live > expected
"$PROGRAM" export copy | cmp - expected
"$PROGRAM" verify live copy

"$PROGRAM" compact copy
[ "$(ls -A copy/segments | wc -l)" = 1 ]
"$PROGRAM" export copy | cmp - expected
"$PROGRAM" capture live fresh > /dev/null
[ "$(cat copy/segments/* | wc -c)" -le "$(cat fresh/segments/* | wc -c)" ]
