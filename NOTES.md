# Notes

## Open questions about the spec
- **What does a row look like?** The spec doesn't say. A key is an asset number, a whole number from
  0 to 2^63 - 1, and a row has a name, a location and a status, which may be any text.
- **Is a copy ready while a suspect range is being recopied?** Here it isn't, so reports wait until
  the range has been read again. The alternative is to serve rows that someone has doubted.
- **May the engine hold up a writer at all?** A marker is a write to the source's log, so a writer
  can wait for one, as it would for any other write. It never waits while a chunk is read or sealed.

## Rules that must always hold
1. A row from a chunk never overrides a newer change.
2. A row from a chunk never revives a deleted row.
3. The copy is called ready only when every key range is covered.
4. A ready copy equals the source exactly, at the log position that it states.
5. A kill or a power cut loses no acknowledged change and no sealed work, and the next run carries on.
6. A sealed segment is never changed or removed, and a damaged one is never believed.
7. The source takes writes all the while it's being copied.

## Other rules that a user would notice
- A put replaces the whole row. Deleting a key that has no row succeeds, and is logged.
- A load is one commit, so one bad row loads nothing. If a key is repeated, its last row wins.
- A write that reports a disk error may still have been committed. It's safe to repeat.
- A copy is "ready" as of its own position, however far the source has moved on since.
- If a copy's newest segments are removed, it goes back to its earlier position, with no warning.
- `status` exits with 0 whether or not the copy is ready. So does a capture that `--chunks` stops.
- With `--follow`, `--chunks` is the limit for each round.
- One run at a time writes a copy, and the others wait. A follower lets them in during its pauses.
- A follower doesn't reread old segments, so it takes a new run to notice and make up for damage.
- A damaged segment stays where it is, and is still reported after the copy has been made good.
- A source that's been restored to before a copy's position is refused, and needs a new copy.
- Damage to the source's own files is reported, and never repaired.
- CSV cells are written exactly, so a spreadsheet may take one that starts with = for a formula.
