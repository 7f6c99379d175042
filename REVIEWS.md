# Reviews

## 2027-01-07, of a75c03d
No bug found.

### What was tried, on the built program
- The 22 given cases, and 1,000 random files written by `rstat`, half of them with faults. Their
  timelines and about 1.2 million report rows, as tables and CSV, with and without `--peak`, were
  compared with what was recorded. Files with wiped slots or flipped bits were only checked for
  crashes and for consistent output. The files had rings of 1 to 5,000 slots, outages of a whole lap,
  ties, counts of 0 and 4,294,967,295, and dates in 1970, 2028, 2100 and 2106.
- 37 odd ways to write a time, and misspelled or repeated options.
- Files that were empty, cut short, doubled, too large, never updated, linked, piped in, or replaced
  while locked. The command's own output as its input. Full and closed output streams.
- Two updaters and a reader at once, a held lock, and a stalled pipe, which doesn't block the updater.
- The largest file, with the largest counts. Its timeline and five reports took under 0.3 s each.

### Gaps for the owner to decide
README.md or NOTES.md allows each of these, but they could hurt a user. The file has rings of 60, 24
and 365 slots, and 5 requests in every minute from 2027-01-03T00:00Z through 2027-01-05T22:29Z.

1. **On a healthy file, a peak can be far too low, or missing.** Record 9,000 for 2027-01-05T10:00Z.
   `report FILE 2027-01-05 2027-01-06 --peak --csv` ends in
   `partial,outside history,5,2027-01-05T21:30Z`. Nothing there says that the 5 is the peak of just
   60 of the 1,350 counted minutes, so a rate limit could be set by it. The 4th is complete, and has
   "-" for its peak. This departs from the ticket, which asks for more than the file keeps: see the
   open question in NOTES.md. Should a row say how many minutes its peak is from?
2. **A wrong minute can pass as an exact peak.** This is in the hour that the minute ring has partly
   overwritten. Change byte 664, the count of 2027-01-05T21:40Z, from 5 to 133.
   `report FILE 2027-01-05T21:30Z 2027-01-05T22:30Z --peak` gives 428 requests, a bare peak of 133
   and "complete", and exits with 0. The truth is 300 and 5.
3. **So can a wrong older day pass as complete.** Change the 3rd's total from 7,200 to 99, and it's
   reported as 99 and "complete". With one more day recorded, zero the 4th's slot, and it's a plain
   "no data". Both exit with 0.
4. **A peak from a disputed minute can be in a row with no mark.** With 1,440 minute slots, change the
   count of 2027-01-04T23:10Z to 1,029. `report FILE 2027-01-04 2027-01-05 --peak` gives `>=1029` and
   "complete", though no minute had more than 5. Standard error does report the hour, and that hour's
   own row is "disputed". The ticket forbids `--peak` to change a row's marks.
5. **A failed write can turn into an outage.** With 1,440 minute slots, run
   `rstat update FILE 1799188200 7` under `trap '' XFSZ; ulimit -f 1`. Only the file's start is
   written, and a second try is refused. `check` reports the missing update until the next one is
   recorded. From then on, that minute is a plain "no data", with exit code 0.
6. **A time that's mistyped by a year still hides the history.** After `rstat update FILE 1830724200 5`,
   the timeline is one minute in 2028, and every right time is refused.
7. **One wiped hour slot costs a day.** Zero the slot of 2027-01-04T23:00Z, and the 4th is
   "no data, disputed", with exit code 1, though its day slot is right.

### Also seen
Under `ulimit -f 64`, the call to the old reader can't be made, and `check` panics, with exit code 101
and "too many open files". With `ulimit -f 1024`, even the largest file is read. It isn't counted as
a bug, since so low a limit is unlikely and no wrong answer is given.
