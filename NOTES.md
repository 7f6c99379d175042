# Notes

## Rules that always hold
1. No moment is covered twice in the timeline, and none is skipped between its first row and its last.
2. An outage is never shown as zero traffic, or as the traffic that a stale slot still holds.
3. Every number in the timeline is one live slot's total, over that slot's whole period. A coarse
   total is never divided.
4. The timeline has the finest data that can be trusted, and no live minute is shown as a gap.
5. Totals that disagree between rings are reported, and a healthy file raises no alarm.
6. Every live slot matches the old reader exactly.
7. A plain "no data" row never overlaps a period that's reported as damaged or as disagreeing, and a
   file with no problems has no marked gap in its timeline.
8. A refused update or a failed create never changes or removes a file that was there before.
9. A report row's number is a sum of whole live totals inside that row, with no moment counted twice.
   A row with no counted minute has no number.
10. On a healthy file, a report row never has more requests than were recorded in its span, and a row
    with no marks has exactly those requests and minutes. Healthy means that the header and the slots
    are as the updater wrote them, which passing `check` doesn't always show.
11. A row's peak is never more than its requests, and its busiest minute is inside that row.
12. A peak is one live minute's count, and is never worked out from an hour or a day. It's only shown
    as exact if every minute of its row survives in the minute ring.
13. `--peak` only adds columns: a row's times, requests, status and marks are the same without it.
14. A peak in CSV is the busiest of all the minutes that its row counts.
15. A report row without "disputed" never overlaps a total that's reported as disagreeing.
16. Short of the limits in README.md, an update records all of its pairs once, or leaves the file as
    it was.

## Other rules
- Hours and days are in UTC.
- An hour or a day is shown whole only if it counted minutes that the finer rings have lost, by
  overwriting or damage. Its surviving finer slots are then left out, and never subtracted from it.
- A total disagrees if the finer rings count other requests or minutes in its period, and their
  overwritten or damaged slots can't make up the difference. A stale or unused slot counts as
  nothing recorded. Where an hour disagrees, its day is compared with that hour's minutes instead.
- A total that disagrees is left out of the timeline, and every total shown inside its period is
  marked as disputed. `ring` still prints it as it's stored.
- A slot is damaged if the updater can't have written it: its time is later than its place in the
  ring or belongs in another slot, or its total is impossible. Damage is a problem, and exits with 1.
- The minute of the header's last update can't be an outage. If its slot is stale or unused, that's
  a problem, and exits with 1. Slots are still judged by the header's time, so the timeline may be empty.
- An outage in a ring's first lap leaves unused slots and not stale ones. The timeline treats both alike.
- The timeline starts at its oldest total, so an outage or lost data before that isn't in it.
- The hour and day of the last update are partial until they're over. If one is shown whole,
  its row runs to the end of its period, past the last update.
- A report chooses its totals as the timeline does, from those that lie wholly inside a row. So the
  finer slots of an hour or a day that crosses the row's edge count, even if the timeline hides them.
- A row's peak is the most requests in one of its live minutes, and the earliest wins a tie. Those
  inside an hour or a day that the row adds count too, and so do disputed ones.
- A report's span is checked before its file is opened. Its times are in 1970 to 2106, so the latest
  UNTIL is 2106-12-31T23:59Z.
- If the last update is missing and the timeline is empty, there's no last gap, so that disputes only
  the report row that has the last update's minute.
- The command waits for the updater's lock for as long as it's held, and never changes the file.
- The updater takes one count for each minute, and refuses a minute that isn't after the last one.
- It names the first pair that it refuses. "already recorded" is only given if no other refusal fits
  that pair, and goes by the file as the command found it, whatever its earlier pairs overwrite.
- An update is a file's first, and so may be any time ahead, if the header's time is 0.
- A signal ends an update at once until it begins to write. After that it's dropped, so the update
  finishes, and its exit code says whether the pairs were recorded.
