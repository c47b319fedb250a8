# Notes

## Rules that must always hold
1. A row from a chunk never overrides a newer change.
2. A row from a chunk never revives a deleted row.
3. No command's output calls a copy ready unless every key range is covered.
4. A ready copy equals the source exactly, at the log position that it states, after any mix of
   captures, recopies, recovered commits, damage and compactions.
5. A kill or a power cut loses no acknowledged change and no sealed work, and the next run carries on.
6. A sealed segment is never changed. Only a compaction removes one, and only once a sound one that
   replaces it is safely on disk. A segment is never believed if it's damaged, if it's from another
   copy, or if it neither follows on from those before it nor replaces them.
7. The source takes writes all the while it's being copied, however far behind the capture is, and
   however the terminal suspends any command that writes to it. Only `kill -STOP` is excepted.
8. No command cuts off a whole, sound commit that follows on from the head. One that a recovery is
   writing afresh is still the source's, and is safely on disk in `log.tail` until it's back in `log`.
9. Compaction never changes a copy's rows, position or readiness, as any reader sees them, even if
   it's interrupted. It never makes a reader wait, fail or report a loss, and never writes to the source.
10. `export --keys` prints exactly the source's rows in that range, at the position that it states. It
    prints nothing while any key in the range is still to be copied, and no other key holds it up.
11. A capture's memory doesn't grow with its backlog.

## Other rules that a user would notice
### Writing to the source
- A key is a whole number from 0 to 2^63 - 1. The other cells may be any UTF-8 text, and nothing else.
- A put replaces the whole row. Deleting a key that has no row succeeds, and is logged.
- A load is one commit, so one bad row loads nothing. If a key is repeated, its last row wins. A load
  ignores columns that it doesn't know.
- A `--batch` over 1,000,000 is a wrong command line for `churn`.
- `init` can be repeated until the source's first commit.
- A writer may wait for a marker's commit, as for any other. It never waits while a chunk is read or sealed.
  One that comes later goes behind whoever is next in line, and the rest are in no order.
- A writer that has waited ten seconds gives up its place to say so, once, and then lines up again.
- Repeating a write that reported an error gives the same rows, though the log may then have it twice.
- Damage to the source's own files is reported, and a damaged source takes no writes. But a capture with
  no range to copy only reads the log from its own position, and `churn` only checks the whole log as it
  starts.

### Suspending a writer
- A Ctrl-Z during a commit takes effect once that's over, so a suspended `put` may have committed without
  having said so. At any other time it takes effect at once, and a waiting writer gives up its place.
- A Ctrl-Z may be ignored in the very instant that a commit ends, or if the job has already had a Ctrl-Z
  and a resume during that commit.
- The same goes for a background job that the terminal stops, for reading from it, or writing to it under
  `stty tostop`. If that stop is ignored, the command runs on.

### Recoveries and restores
- A write that was killed, or that reported an error, turns up whole, once, and before the next commit,
  or not at all. Until then, readers go by the head. A recovery cuts off from the first unsound commit.
- A commit that recovers others copies the whole log to `log.new`, and renames that to `log`, while other
  writers wait. With no room for that, it saves just the recovered commits in `log.tail`, and writes them
  afresh. With no room even for those, it's refused, and adds nothing to the log.
- A write fails, and can be repeated, if the system forgets an unsynced commit while it's recovering it.
- The line `weave: recovered 2 commits from beyond the source's head` counts markers and empty loads too.
  It goes to standard error, once the commit that goes after them has succeeded.
- Between the return of an old `head` and the next write or marker, a capture or a follower that has
  gone past that head fails, and may call the log damaged. After that write, a new run carries on, and
  needs no recopy.
- A source that's been restored to before a copy's position is refused, and needs a new copy, or one
  that's been restored too.
- A capture fails if a restore takes back what its open chunk read. The next one reads that again.

### Capturing
- A copy is "ready" as of its own position, however far the source has moved on since.
- `status` exits with 0 whether or not the copy is ready. So does a capture that `--chunks` stops.
- With `--follow`, `--chunks` is the limit for each round.
- One run at a time writes a copy, and the others wait, even if it's suspended. A follower lets them in
  during its pauses.
- A capture or a compaction fails if its copy is removed or replaced during its turn.
- A copy may share the source's folder, but its segments/ can't be that folder.
- Chunks start at 64 rows. The size halves if over 10% of a chunk collided, and doubles, up to 16,384, if
  no more than 2% of a full one did.
- A capture is behind if 10,000 entries or more are still to be sealed as it begins a chunk, so never at
  a new copy's first. It then reads `--max-chunk` rows, and afterward goes on from the size it has reached.
- A backlog is sealed in segments of about 4 MB, and a chunk that it came during is in the last of them.
  The copy's folder grows with the backlog, though memory doesn't.
- A follower prints the copy's state when that changes, and its losses too when they do.
- A recopy that can't read its source leaves the copy as it was, and doesn't mark the range as suspect.

### Exporting
- An export states its position, and counts the rows that it printed, on standard error. While other keys
  are still to be copied, that line is like `keys 200..299 copied at position 5, with 1 row`.
- A range includes both ends, and one with no rows gives the header alone.
- A key that's still to be copied holds up `export --keys` even if it has no row. The refusal is like
  `weave: the copy isn't ready, with keys 299..350 to copy`. It lists all of `status`'s ranges that reach
  into the one asked for, cut down to it. Those that touch aren't joined.
- `export --keys` says nothing of lost segments, once later chunks cover its range.
- CSV cells are written exactly, so a spreadsheet may take one that starts with = for a formula.

### Lost segments
- A damaged or stray segment stays where it is, and is still reported after the copy has been made good,
  until the copy is compacted.
- If a copy's newest segments are removed, it goes back to its earlier position, with no warning. A
  range that they marked as suspect is trusted again.
- A segment that can't be read at all fails every command on its copy, until it's removed, unless a
  compacted one has replaced it. The message names its file.
- A follower doesn't read its old segments again, unless their sizes or times change, or it's about to
  compact them. So it can say "ready" of a copy that has decayed, though `status` and `export` don't.
- A segment from undone history, or from a clone, is believed if it follows on from the one before it, or
  skips ahead after a loss. A compacted one is believed unless it's disputed (see below).
- If copy.id is missing or damaged, no run writes a new one, and the id comes from the first sound segment
  that has one. `capture` and `verify` refuse a copy that has taken another's id, unless it fits their source.
- If a copy with no copy.id loses every segment that had its id, its repair picks a new one. Putting back
  a segment from before that, even a replaced one, then leaves the copy not ready until the next capture.
- A build from before segments had ids takes the newer ones for damaged, so don't run both on one copy.
  A build from before compaction does the same with a compacted segment.

### Compacting
- `compact` needs no source, but does need room for the new segment. It prints what `status` would, and
  removes every other segment, so that their losses are no longer reported. With just one segment and no
  loss, it says `nothing to compact`.
- With `--compact-at N`, where N is at least 2, a capture or a recopy compacts after its report of each
  round that leaves the copy ready with N segments or more. If that fails, so does the run.
- Replaced segments that are left behind, or put back, are ignored while the compacted one is sound, and
  the next compaction removes them.
- `compact` and `--compact-at` count segments' files, including damaged, stray and replaced ones, and
  not missing ones. A folder is never counted or removed, whatever it's called. The count is printed
  with commas, as rows are: `compacted 4,893 segments`.
- Nothing is compacted if the copy's state can't be printed first, or if a stray file has pushed the
  copy's segment numbers up to 10^15.
- A compacted segment replaces every segment with a lower number, whatever that holds. But it's out of
  order under any number but its own, or if it's *disputed*: the segment just before it is sound, has
  the same id, and ends elsewhere in the source's history. That one needn't be believed itself, and an
  equal position isn't enough.
- The segments that followed a disputed one are out of order too, up to the next compacted one. A capture
  or a recopy makes the copy good if the source has either history. If it has only the compacted one's,
  the copy starts again from position 0, and `verify` refuses it until then.
- If a compacted segment is lost, the numbers that it replaced are reported as missing too. If it was
  the only one and is removed, the copy starts again at segment 1, with no warning. Putting it back then
  replaces those new segments that have lower numbers, and can take the copy back to its position,
  unless the one just before it is there to dispute it.
