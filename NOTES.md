# Notes

## Rules that always hold
1. No moment is counted twice, in the timeline or in a report's row. The timeline skips none between
   its first row and its last.
2. An outage is never shown as zero traffic, or as the traffic that a stale slot still holds. A row
   with no counted minute has no number.
3. A total is never divided. A number in the timeline is one live slot's total, over its whole period.
   A report row's is a sum of whole live totals inside that row, and a peak is one live minute's count.
4. The timeline has the finest data that can be trusted, and no live minute is shown as a gap.
5. Totals that disagree between rings are reported, and a healthy file raises no alarm. Healthy means
   that the header and the slots are as the updater wrote them, which passing `check` doesn't always show.
6. Every live slot matches the old reader exactly.
7. A plain "no data" row of the timeline never overlaps a period that's reported as damaged or as
   disagreeing, and a report row without "disputed" never overlaps one that's reported as disagreeing.
   A file with no problems has no marked gap in its timeline.
8. On a healthy file, a report row never has more requests than were recorded in its span, and a row
   with no marks has exactly those requests and minutes.
9. A peak is inside its row, and is never more than the row's requests. It's only shown as exact if
   every minute of its row survives in the minute ring. In CSV, it's the busiest of all the minutes
   that its row counts.
10. Short of the limits in README.md, an update records all of its pairs once, or leaves the file as
    it was. A refused update or a failed create never changes or removes a file that was there before.

## Other rules
### Problems
- A total disagrees if the finer rings count other requests or minutes in its period, and their
  overwritten or damaged slots can't make up the difference. A stale or unused slot counts as
  nothing recorded. Where an hour disagrees, its day is compared with that hour's minutes instead.
- A slot is damaged if the updater can't have written it: its time is later than its place in the
  ring or belongs in another slot, or its total is impossible.
- The last update is missing if the minute ring's slot for it is stale or unused. Every slot is
  judged by the header's time even then, so the timeline may be empty.

### The timeline
- An hour or a day is shown whole only if it counted minutes that the finer rings have lost, by
  overwriting or damage. Its surviving finer slots are then left out, and never subtracted from it.
- An outage in a ring's first lap leaves unused slots and not stale ones. The timeline treats both alike.
- The timeline starts at its oldest total, so an outage or lost data before that isn't in it.
- The hour and day of the last update are partial until they're over. If one is shown whole,
  its row runs to the end of its period, past the last update.

### Reports
- Any live minute of a row can be its peak, even one that's disputed, or inside an hour or a day that
  the row adds.
- A report's span is checked before its file is opened. The latest UNTIL is 2106-12-31T23:59Z.
- An empty timeline has no last gap, so a missing last update then disputes only the row that has
  its minute.

### The lock and the updater
- `rollstat` waits for the updater's lock for as long as it's held.
- The updater takes one count for each minute, and refuses a minute that isn't after the last one.
- It names the first pair that it refuses. "already recorded" is only given if no other refusal fits
  that pair, and goes by the file as the command found it, whatever its earlier pairs overwrite.
- An update is a file's first, and so may be any time ahead, if the header's time is 0.
- A signal ends an update at once until it begins to write. After that it's dropped, so the update
  finishes, and its exit code says whether the pairs were recorded.
