# Notes

## Open questions
- **Is this the real file's layout?** SPEC.md gives none, so legacy/rstat.h defines one. Each slot
  has its period's start and the number of minutes that were recorded in it. Without the first, no
  reader could find a stale slot, and without the second, an outage inside an old hour or day.
- **Which ring is right when two disagree?** The file can't say. The finer one is shown, since the
  updater writes it first, and its rows are marked as disputed.
- **Should an outage that's still going on be shown?** The command doesn't read the clock, so that
  a copy of a file always reads the same. The history ends at the file's last update.

## Rules that always hold
1. No moment is covered twice in the timeline, and none is skipped between its first row and its last.
2. An outage is never shown as zero traffic, or as the traffic that a stale slot still holds.
3. Every number in the timeline is one live slot's total, over that slot's whole period. A coarse
   total is never divided.
4. The timeline has the finest data that can be trusted, and no live minute is shown as a gap.
5. Totals that disagree between rings are reported, and a healthy file raises no alarm.
6. Every live slot matches the old reader exactly.

## Other rules
- Hours and days are in UTC.
