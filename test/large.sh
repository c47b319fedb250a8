#!/bin/sh
# Copies a million rows, and then follows a backlog that's too long for one segment.
set -eu

awk 'BEGIN {
  print "key,name,location,status"
  for (key = 0; key < 1000000; key++) print key ",Infusion pump,Room " key % 900 ",ready"
}' > rows.csv

"$PROGRAM" init live
"$PROGRAM" load live rows.csv
"$PROGRAM" capture live copy > /dev/null
"$PROGRAM" export copy | cmp - rows.csv

before=$(ls copy/segments | wc -l)
"$PROGRAM" churn live --commits 50 --batch 10000 --keys 1000000
"$PROGRAM" capture live copy
[ "$(ls copy/segments | wc -l)" -gt $((before + 1)) ]

"$PROGRAM" dump live > expected
"$PROGRAM" export copy | cmp - expected
"$PROGRAM" verify live copy
