# Reviews

## 2027-01-08, of 0252b97
Two bugs, neither of them from `export --keys`.

These found nothing:
- 73,000 random steps of writes, captures, recopies, compactions and old heads, with segments cut short,
  removed, renumbered or taken from another copy. After each, a range export or its refusal was checked.
  Its rows were compared with a separate model.
- 23,000 range exports beside two writers, while recopies, followers and compactions were suspended and
  killed. All matched the writers' receipts, and a range outside the recopy was never held up.
- Odd ranges, keys, text, CSV and options, a 300 MB cell, and a million rows in three orders of keys.
- The source's files cut at every byte, a limit on file size, and output that can't be written.
- Folders that are nested, linked, or replaced while in use, and `dump` piped into `load`.

### Bug 1: after a restore, a compacted segment that's put back makes a wrong copy "ready"
```sh
weave init live; weave put live 1 Pump ICU ready; weave capture live copy
mkdir backup; cp -a live copy backup
weave put live 1 Mistake ICU ready; weave capture live copy --compact-at 2
cp copy/segments/00000003.seg .                     # as a later backup would keep it
rm -r live copy; cp -a backup/live backup/copy .    # restore both, as NOTES.md says to
weave delete live 1; weave capture live copy        # ready at position 4, with 0 rows
cp 00000003.seg copy/segments
weave export copy
```
**The right answer** is no row for key 1, or a refusal. The source has no rows at position 4
(`weave dump live --at 4`), and rule 4 says that a ready copy equals the source at its stated position.
If the segment that's put back isn't a compacted one, it's reported as out of order, the export is
refused, and the next capture makes the copy good.

**The program** prints `1,Mistake,ICU,ready`, says `ready at position 4, with 1 row`, and exits with 0,
with or without `--keys 1`. `status` gives no warning, though copy.id and segments 1 and 2 are sound.
`capture` then says to start a new copy, and `compact` removes the two true segments.

It takes a file put back by hand, and NOTES.md does say that a compacted segment replaces all those with
lower numbers. But neither page said that a copy with its own sound id could then be wrong.

### Bug 2: beside a fast writer, a capture falls ever further behind, and takes gigabytes
```sh
weave init live
(echo key,name,location,status; seq -f '%g,Pump,ICU,ready' 0 99999) | weave load live -
timeout 155 weave churn live --commits 1000000 --keys 100000 --batch 1000 &   # writes 5 GB
sleep 0.2; timeout 150 weave capture live copy
```
**The right answer** is a ready copy in seconds, since the spec is to copy a table without pausing it.
Beside the same writer, `--min-chunk 100000 --max-chunk 100000` is ready in 2 s, with 140 MB.

**The program** had sealed 3 chunks after 150 s, covering keys 0..255 of 100,000, and its memory had
reached 11.7 GB when I killed it. Three runs of 30 s sealed 2 to 4 chunks each. With `--min-chunk 16384`
it had sealed 2 after 40 s. A burst that ends also shows it: `--commits 3000 --batch 10000` ran for 8 s,
and the capture beside it took 57 s and 3.4 GB.

It takes about a million changes a second, which `churn` allows, but no hospital would reach. With
`--batch 300`, or `--pause 1ms`, the capture took a second or less. The memory needs only a backlog,
though: a capture that was suspended during five million changes took 723 MB once resumed, where a new
run took 36 MB for the same ones.

### For the owner to decide
I saw each of these. README.md or NOTES.md already gives the first six.
- With an old `head` put back and the next commit damaged, a `put` silently cuts off that commit and the
  sound, acknowledged ones after it.
- If the log is damaged early on, a running `churn` still says "committed" of changes that `dump` can't
  read. A capture of a ready copy says nothing either, so it's no check on the source.
- A follower says "ready" of a decayed copy, at the very position where `status` says "not ready".
- With copy.id missing, another copy's first segment is exported as this copy's, with no warning.
- Removing the segment that marks a range as suspect lets `export --keys` print that range again.
- Putting back a copy's only compacted segment, after it has started again, takes it back to an earlier
  position with no warning, so a row that has since been deleted shows again until the next capture.
- As in bug 1, an id doesn't tell all copies apart. One that's cloned with `cp -a`, or started again by
  removing just segments/, keeps its id even if it then follows another source. A compacted segment
  that's moved from one to the other is exported with no warning.
- A source that's cloned with hard links (`cp -al`) shares its log. A `delete` in the clone was
  "recovered" into the live source at its next write.
- `weave log live | weave load live -` succeeds if the log has no markers, and brings back each deleted
  key as a blank row, since `load` ignores the `entry` column.
- `verify` prints `every covered key matches the source`, and exits with 0, for a damaged copy with no
  key covered. It does print "not ready" first.
- `--keys 1 --keys 7` silently exports just key 7.
- A segments/, a segment or a source's `head` that's a link out of its folder is refused as "access is
  denied", with advice about package.stet. A link to the whole folder works.
- A source that has lost just its `head` "isn't a source", and `init` refuses it. Neither page says how
  to get at the rows in its sound log.

I didn't try the gap that README.md gives for a power cut after a recovery on a full disk.

## 2027-01-08, a second review, of 385c7a7
This looked where the first one didn't, and found one more bug. The code is the same, so bugs 1 and 2
are still open.

These found nothing:
- 10,440 runs of the built program in which one system call on a file failed, once or from then on, across
  writes, recoveries, captures, recopies, compactions and reports. None lost a row or gave a wrong one,
  and the next run always carried on and left no stray file.
- 19,798 puts by five real writers, while old heads were put back and 4,300 other runs were ended by
  SIGHUP, SIGINT, SIGTERM or SIGKILL. Each put was at its receipt's position, after 900 recoveries.
- A commit and a compacted segment of 2.2 GB each, and a million keys that are all multiples of 2^20,
  2^32 or 2^43.
- A writer beside 12 captures, which waited 0.2 s at most, and a follower's memory and open files over
  80,000 commits.
- Closed standard streams, odd names for folders, extreme times and chunk sizes, and keys as a
  spreadsheet might write them.
- Ctrl-Z and Ctrl-S at a terminal, and Ctrl-Z with the capture piped into `less`, `more` or `tee`.

### Bug 3: when the terminal suspends a capture in the background, the source takes no writes
Type this in an interactive bash, with the terminal's usual settings.
```sh
weave init live
(echo key,name,location,status; seq -f '%.0f,Pump,ICU,ready' 100000) | weave load live -
cat > job.sh << 'END'
weave capture live copy --max-chunk 64 > out &
sleep 1; read -p "Print the report? "; wait
END
bash job.sh               # press Ctrl-Z at once, and have `bg` follow within that second
bg                        # at its question, the job is "Stopped (tty input)"
weave put live 1 a b c
```
Or, from the same source, with no hurry and no options:
```sh
stty tostop
weave capture live copy2 | tee out &    # "Stopped (tty output)"
weave put live 1 a b c
```
**The right answer** is `committed at position …` at once. Rule 7 says that the source takes writes all
the while it's being copied, even if the capture is suspended. README.md excepts only `kill -STOP`, as
no program can put that off, and nobody sent that here.

**The program** left the `put` waiting in 10 of 20 tries of the first, and 19 of 20 of the second, or
9 of 10 with just 1,000 rows. I let one of each wait for 60 s. It said `waiting for the lock on live/log`,
and never committed. Writes went through again once the job was resumed.

It takes another process in the capture's job that uses the terminal. A capture that's suspended for
its own output held up nothing, in 10 tries.

### More for the owner to decide
I saw each of these. README.md already gives the first two.
- The gap that the first review left is real, on the simulated machine. A `load`'s sync fails, and so
  does the cut after it. A `put` recovers it with no room to copy the log, room is made, and another
  `put` follows. Both say "committed", with no word of a risk. After a power cut the log is damaged, so
  the source gives no rows and takes no writes. With room for the copy, nothing is lost.
- Killing a capture during a marker can pause the source, as the next write then copies the whole log
  while other writers wait. With a 2.2 GB log, that `put` took 2.8 s in place of 0.3 s.
- Damage to the last commit hides all of the earlier ones. With one byte cut from the log's end, even
  `dump --at 1` is refused.
- Neither page says how to back up a source that's in use. Beside 100 commits a second, 12 of 100
  backups by `tar` on a real disk had a log that `dump` called damaged. `tar` exited with 1 for those,
  but also for 19 good ones. Beside a compacting follower, 18 of 150 copies by `cp -a` weren't ready.
- A capture chases new keys for as long as they're added faster than it reads. With `--row-time 2ms`,
  1,000 rows weren't ready after 60 s, beside a writer that added about 900 rising keys a second. No
  chunk had a collision. Without `--row-time` it finished at once.
- A copy doesn't keep permissions. A source with mode 600 gives segments with mode 644 under the usual
  umask, and `compact` replaces segments that were set to 600 with one that's 644.
- A `load` whose input is cut short in a row's last cell succeeds, so `in use` is committed as `in u`.
- `weave put live 1 Freezer -h ok` prints the help, commits nothing and exits with 0. A script has to
  put `--` before the text.
