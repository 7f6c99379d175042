# Reviews

## 2027-01-07, of a75c03d
No bug found.

### What was tried, on the built program
- The 22 given cases, and 1,000 random files written by `rstat`, half of them with faults. Their
  timelines and about 1.2 million report rows, as tables and CSV, with and without `--peak`, were
  compared with what was recorded. Files with wiped slots or flipped bits were only checked for
  crashes and for consistent output. The files had rings of 1 to 5,000 slots, outages of a whole lap,
  ties, counts of 0 and 4,294,967,295, and dates in 1970, 2028, 2100 and 2106.
- 37 odd ways to write a time, and misspelled or repeated options.
- Files that were empty, cut short, doubled, too large, never updated, linked, piped in, or replaced
  while locked. The command's own output as its input. Full and closed output streams.
- Two updaters and a reader at once, a held lock, and a stalled pipe, which doesn't block the updater.
- The largest file, with the largest counts. Its timeline and five reports took under 0.3 s each.

### Gaps for the owner to decide
README.md or NOTES.md allows each of these, but they could hurt a user. The file has rings of 60, 24
and 365 slots, and 5 requests in every minute from 2027-01-03T00:00Z through 2027-01-05T22:29Z.

1. **On a healthy file, a peak can be far too low, or missing.** Record 9,000 for 2027-01-05T10:00Z.
   `report FILE 2027-01-05 2027-01-06 --peak --csv` ends in
   `partial,outside history,5,2027-01-05T21:30Z`. Nothing there says that the 5 is the peak of just
   60 of the 1,350 counted minutes, so a rate limit could be set by it. The 4th is complete, and has
   "-" for its peak. This departs from the ticket, which asks for more than the file keeps: see the
   open question in NOTES.md. Should a row say how many minutes its peak is from?
2. **A wrong minute can pass as an exact peak.** This is in the hour that the minute ring has partly
   overwritten. Change byte 664, the count of 2027-01-05T21:40Z, from 5 to 133.
   `report FILE 2027-01-05T21:30Z 2027-01-05T22:30Z --peak` gives 428 requests, a bare peak of 133
   and "complete", and exits with 0. The truth is 300 and 5.
3. **So can a wrong older day pass as complete.** Change the 3rd's total from 7,200 to 99, and it's
   reported as 99 and "complete". With one more day recorded, zero the 4th's slot, and it's a plain
   "no data". Both exit with 0.
4. **A peak from a disputed minute can be in a row with no mark.** With 1,440 minute slots, change the
   count of 2027-01-04T23:10Z to 1,029. `report FILE 2027-01-04 2027-01-05 --peak` gives `>=1029` and
   "complete", though no minute had more than 5. Standard error does report the hour, and that hour's
   own row is "disputed". The ticket forbids `--peak` to change a row's marks.
5. **A failed write can turn into an outage.** With 1,440 minute slots, run
   `rstat update FILE 1799188200 7` under `trap '' XFSZ; ulimit -f 1`. Only the file's start is
   written, and a second try is refused. `check` reports the missing update until the next one is
   recorded. From then on, that minute is a plain "no data", with exit code 0.
6. **A time that's mistyped by a year still hides the history.** After `rstat update FILE 1830724200 5`,
   the timeline is one minute in 2028, and every right time is refused.
7. **One wiped hour slot costs a day.** Zero the slot of 2027-01-04T23:00Z, and the 4th is
   "no data, disputed", with exit code 1, though its day slot is right.

### Also seen
Under `ulimit -f 64`, the call to the old reader can't be made, and `check` panics, with exit code 101
and "too many open files". With `ulimit -f 1024`, even the largest file is read. It isn't counted as
a bug, since so low a limit is unlikely and no wrong answer is given.

## 2027-01-07, a second review, of 9044d53
No bug found.

### What was tried, on the built program
- The answers for damaged files, which the first review only checked for crashes and consistency.
  1,500 files got wiped slots, flipped bits, lost sectors, torn writes or a wrong header time, or no
  fault, and the updater often went on writing to them. 1,006 ended with problems. All four commands
  matched a separate minute-by-minute model of README.md and NOTES.md, in about 6.7 million lines,
  with their marks, peaks, exit codes and numbers of problems.
- README.md's release and examples, in a fresh clone. The program moved, linked and found by PATH.
- File names with spaces, a newline, a leading dash or Latin-1, and `..` after a link. Another time
  zone, no environment, closed input, a removed working folder, one core, and 16 open files at most.
- A lock held for 130 s, input and output stalled for 70 s, non-blocking pipes, signals, suspending
  and resuming, `nohup`, updaters queued on the lock, and a reader among busy updaters.

### More gaps for the owner to decide
No document rules these out, but they could hurt a user. As before, the file has 5 requests in every
minute from 2027-01-03T00:00Z through 2027-01-05T22:29Z, and later minutes get 5 too.

8. **After a power cut, a minute can be counted twice, and hide an outage.** Use rings of 1,440, 720
   and 730 slots, and leave 22:20 on the 5th unrecorded. Run `rstat update FILE 1799188200 9000`, and
   put back the file's first 4,096 bytes, as if that page never reached the disk. `check` reports
   problems, and gives 22:29 as the last update. Repeat the update, which is accepted, and record
   25 more hours. `report FILE 2027-01-05T22:00Z 2027-01-05T23:00Z` then gives 18290 and "complete",
   and exits with 0. The truth is 9,290 in 59 minutes. Should the updater refuse a torn file?
9. **A plain `kill` of the updater can tear an update.** README.md names only a power cut and a failed
   write. With 65,535 slots in each ring, SIGTERM at a random moment ended 252 runs of
   `rstat update FILE 1799188200 7`, and 36 of them left part of the update. That's reported, but a
   second try is refused and nothing repairs it. Where the hour was left behind, the file went on
   giving exit code 1 for 45 days, which could hide a new problem from whoever watches that code.
10. **An update can succeed and be lost, if the file is replaced while it waits.** Hold the lock, start
    `rstat update FILE 1799188200 7`, copy the file, rename the copy over it, and release the lock.
    The updater exits with 0, but after the next update that minute is a plain "no data".
11. **A report up to now can lose most of today, if the hour ring is short.** With rings of 60, 6 and
    365 slots, `report FILE 2027-01-05 2027-01-05T22:30Z` gives `>=1650` and "too coarse". Up to
    2027-01-06 it gives `>=6750`, though all of those requests were before 22:30.

### Also seen
After a long wait for the lock, the toolchain writes "waiting for the lock on FILE: end the run that
has it", and more, to standard error. The answer and the exit code are right, but that run may be the
updater, and ending it risks gap 9.
