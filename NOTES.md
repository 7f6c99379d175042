# Notes

## Rules that always hold
1. No moment is covered twice in the timeline, and none is skipped between its first row and its last.
2. An outage is never shown as zero traffic, or as the traffic that a stale slot still holds.
3. Every number in the timeline is one live slot's total, over that slot's whole period. A coarse
   total is never divided.
4. The timeline has the finest data that can be trusted, and no live minute is shown as a gap.
5. Totals that disagree between rings are reported, and a healthy file raises no alarm.
6. Every live slot matches the old reader exactly.
7. A plain "no data" row never overlaps a period that's reported as damaged or as disagreeing, and a
   file with no problems has no marked gap.
8. A refused update or a failed create never changes or removes a file that was there before.

## Other rules
- Hours and days are in UTC.
- An hour or a day is shown whole only if it counted minutes that the finer rings have lost, by
  overwriting or damage. Its surviving finer slots are then left out, and never subtracted from it.
- A total disagrees if the finer rings count other requests or minutes in its period, and their
  overwritten or damaged slots can't make up the difference. A stale or unused slot counts as
  nothing recorded. Where an hour disagrees, its day is compared with that hour's minutes instead.
- A total that disagrees is left out of the timeline, and every total shown inside its period is
  marked as disputed. `ring` still prints it as it's stored.
- A slot is damaged if the updater can't have written it: its time is later than its place in the
  ring or belongs in another slot, or its total is impossible. Damage is a problem, and exits with 1.
- The minute of the header's last update can't be an outage. If its slot is stale or unused, that's
  a problem, and exits with 1. Slots are still judged by the header's time, so the timeline may be empty.
- An outage in a ring's first lap leaves unused slots and not stale ones. The timeline treats both alike.
- The timeline starts at its oldest total, so an outage or lost data before that isn't in it.
- The hour and day of the last update are partial until they're over. If one is shown whole,
  its row runs to the end of its period, past the last update.
- The command waits for the updater's lock for as long as it's held, and never changes the file.
- The updater takes one count for each minute, and refuses a minute that isn't after the last one.
- An update is a file's first, and so may be any time ahead, if the header's time is 0.
