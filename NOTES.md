# Notes

## Open questions about the spec
- **What does a row look like?** The spec doesn't say. A key is an asset number, a whole number from
  0 to 2^63 - 1, and a row has a name, a location and a status, which may be any text.
- **Is a copy ready while a suspect range is being recopied?** Here it isn't, so reports wait until
  the range has been read again. The alternative is to serve rows that someone has doubted.
- **May the engine hold up a writer at all?** A marker is a write to the source's log, so a writer
  can wait for one, as it would for any other write. It never waits while a chunk is read or sealed.

## Rules that must always hold
1. A row from a chunk never overrides a newer change.
2. A row from a chunk never revives a deleted row.
3. The copy is called ready only when every key range is covered.
4. A ready copy equals the source exactly, at the log position that it states.
5. A kill or a power cut loses no acknowledged change and no sealed work, and the next run carries on.
6. A sealed segment is never changed or removed, and a damaged one is never believed.
7. The source takes writes all the while it's being copied.
