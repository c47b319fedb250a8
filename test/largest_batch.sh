#!/bin/sh
# Commits the largest batch that `churn` allows, which has to leave an earlier copy as it was.
set -eu

"$PROGRAM" init live
[ "$("$PROGRAM" put live 1 Pump ICU ready)" = "committed at position 1" ]
"$PROGRAM" capture live copy > printed
printf 'chunk 0..end: 1 read, 0 collided\nready at position 3, with 1 row\n' | cmp - printed
[ "$("$PROGRAM" churn live --commits 1 --batch 1000000)" = "committed at position 1000003" ]
[ "$("$PROGRAM" status copy)" = "ready at position 3, with 1 row" ]
