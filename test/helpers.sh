# What the scripts share. They read it with `.`, and it has no #! line, so it isn't run as a test.

# Repeats a command until it succeeds, for at least `patience` seconds.
patience=20
eventually() {
  for _ in $(seq $((patience * 100))); do
    if "$@"; then return; fi
    sleep 0.01
  done
  return 1
}

# Prints CSV with a row for each key from the first argument to the second.
pumps() {
  echo key,name,location,status
  seq -f '%.0f,Pump,ICU,ready' "$1" "$2"
}

# Whether some command is waiting for its turn at the source `live`.
is_next_in_line() { ! flock -n live true; }

# Prints the position that's stated in a file.
position_in() { sed 's/.* at position \([0-9]*\),.*/\1/' "$1"; }

# Exports `copy`, which has to be ready. It leaves the files `exported` and `stated`, and sets
# `position`.
export_ready_copy() {
  "$PROGRAM" export copy > exported 2> stated
  grep -q '^ready at position' stated
  position=$(position_in stated)
}

# The same, and the rows have to be the source's at that position.
expect_exact_copy() {
  export_ready_copy
  "$PROGRAM" dump live --at "$position" | cmp - exported
}
