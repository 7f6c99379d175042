# rollstat

Reads a service's request counts from a fixed-size file with rings of minute, hour and day totals,
and stitches them into one history. It replaces the single-ring reader of `rstat`, the older C
program in legacy/, which still writes the file. legacy/rstat.h describes the format. `rollstat` never
changes the file, and its hours and days are in UTC.

| Command | Prints |
|-|-|
| `rollstat timeline FILE` | one history, from the finest data that can be trusted |
| `rollstat ring FILE minute\|hour\|day` | one ring, with its stale slots named |
| `rollstat check FILE` | how many slots are stale, and how many problems there are |
| `rollstat report FILE FROM UNTIL [--by minute\|hour\|day\|month] [--csv] [--peak]` | the requests in a span of time, and its busiest minute |

Every command also compares the rings with each other and with the header's last update, and every
live slot with the old C reader, which it calls in a sandbox. Problems go to standard error. The exit
code is 0 if there are none, 1 if there are some, and 2 if the command couldn't run. An outage
doesn't count as a problem. If the output's pipe is closed early, the command ends with 141 and
reports nothing, and if the old reader's process is killed, with 101.

## Try it

    stet release -o out/rollstat    # needs cc; ship the whole of out/
    cc -O2 -o out/rstat legacy/main.c legacy/rstat.c

    out/rstat create out/stats 60 24 365    # slots in the minute, hour and day rings
    out/rstat update out/stats 1799020800 40 1799107200 25 1799114400 12 1799114580 0
    out/rollstat timeline out/stats

Each update is a Unix time and that minute's requests. The last command prints:

    FROM               UNTIL              RING      REQUESTS  STATUS
    2027-01-04T00:00Z  2027-01-05T00:00Z  day           >=40  partial, 1 of 1440 minutes
    2027-01-05T00:00Z  2027-01-05T01:00Z  hour          >=25  partial, 1 of 60 minutes
    2027-01-05T01:00Z  2027-01-05T02:00Z  -                -  no data
    2027-01-05T02:00Z  2027-01-05T02:01Z  minute          12  complete
    2027-01-05T02:01Z  2027-01-05T02:03Z  -                -  no data
    2027-01-05T02:03Z  2027-01-05T02:04Z  minute           0  complete

`0` is a period that was recorded and had no requests, `no data` is an outage, and `>=` marks a
total that misses some minutes.

A gap that may be lost data, and not an outage, has one or both of these marks, in this order. It's
split into rows wherever they change.

| `no data` is followed by | Where |
|-|-|
| `, damaged` | inside the period of a damaged slot, in any ring, whatever the other rings say |
| `, disputed` | inside the period of a total that disagrees, and, if the last update is missing from the minute ring, in the whole gap after the last total |

## Reports
FROM and UNTIL are in UTC, in the years 1970 to 2106, written as `2027-01-04T09:30Z`, or `2027-01-04`
for that day's start. FROM is included and UNTIL isn't. There's one row, unless `--by` cuts the span
at the start of each calendar minute, hour, day or month. A wrong time or step, an UNTIL that isn't
after FROM, and a report of over 100,000 rows are refused, with exit code 2. For the file above,

    out/rollstat report out/stats 2027-01-04T01:00Z 2027-01-05T02:04Z --by day

prints:

    FROM               UNTIL                REQUESTS  STATUS
    2027-01-04T01:00Z  2027-01-05T00:00Z           -  no data, too coarse
    2027-01-05T00:00Z  2027-01-05T02:04Z        >=37  partial, 3 of 124 minutes

A row adds up the live totals that lie wholly inside it, chosen as the timeline chooses. An hour or
a day that crosses its edge, like the 4th here, isn't added or divided, but its surviving finer slots
do count. So a span's single row can count more than its hourly rows together.

A minute is *uncovered* if it's outside all the totals that its row adds. The status is followed by
each of these marks that applies, in this order.

| Mark | When |
|-|-|
| `too coarse` | an uncovered minute, no later than the last update's, is inside a total that the timeline shows, and in no stale or unused slot's period |
| `outside history` | the row has a minute before the timeline's first row or after the last update's, or the timeline is empty |
| `damaged` | an uncovered minute is inside a damaged slot's period |
| `disputed` | any of the row's minutes is inside a total that disagrees, or the last update is missing and the row has its minute or any of the gap after the timeline's last total |

With `--csv`, the same rows are printed like this. `requests` is empty if no minute was counted, and
marks are joined by `;`.

    from,until,requests,counted_minutes,minutes,status,marks
    2027-01-04T01:00Z,2027-01-05T00:00Z,,0,1380,no data,too coarse
    2027-01-05T00:00Z,2027-01-05T02:04Z,37,3,124,partial,

### The busiest minute
`--peak` adds the most requests in any one of a row's minutes, and that minute's start. The earliest
wins a tie, and a minute that was recorded with no requests counts.

    out/rollstat report out/stats 2027-01-05 2027-01-05T02:04Z --by hour --peak

prints:

    FROM               UNTIL                REQUESTS        PEAK  AT                 STATUS
    2027-01-05T00:00Z  2027-01-05T01:00Z        >=25           -  -                  partial, 1 of 60 minutes
    2027-01-05T01:00Z  2027-01-05T02:00Z           -           -  -                  no data
    2027-01-05T02:00Z  2027-01-05T02:04Z        >=12        >=12  2027-01-05T02:00Z  partial, 2 of 4 minutes

With `--csv`, each line ends with two more fields, `peak` and `peak_at`.

Only the minute ring can give a peak, since an hour or a day is never divided. The first row here has
none, because the ring has overwritten its minute. After `>=`, AT is the busiest of the minutes that
survive, and the true peak may be far higher, at another time.

| The row | PEAK | `peak` and `peak_at` in CSV |
|-|-|-|
| is complete, and all of its minutes survive | the bare number | given, and exact |
| is partial, and all of its counted minutes survive | `>=` and the number | given, as the busiest of those |
| adds an hour or a day, and some of its minutes survive | `>=` and the number | empty, since a counted minute may have been busier |
| has no data, or none of its minutes survive | `-` | empty |

## Limits
- `rstat update` refuses a minute that's more than 366 days (527,040 minutes) after the last one
  recorded, counting the command's earlier pairs. It says "too far ahead", exits with 1 and records
  none of that command's pairs. A file's first update has no limit. A smaller slip isn't caught: it
  reads as an outage, can push history out of the rings, and blocks every earlier time. A longer
  outage calls for a new file.
- An `rstat create` that reports a failure removes the file that it began, and exits with 1. One
  that's killed can still leave a short file, which has to be removed by hand.
- Slots have no checksums, so a total can only be checked while the finer rings hold its period.
  With 24 hour slots, that's just today. A wrong total for an older day can be shown as complete,
  and a wiped one as an outage, with exit code 0. A report doesn't mark either.
- Peaks reach back only as far as the minute ring does, which is at most 65,535 minutes, or 45 days.
- When two rings disagree, the finer one wins, even if it's the one that's wrong. The coarser total
  is left out of the timeline, so one wiped hour slot can cost a whole day. `ring` still prints it.
- Neither program reads the clock. The history ends at the file's last update, so an outage that's
  still going on isn't shown, and a file whose updater has died passes `check`.
- The updater writes in place and doesn't sync. A power cut can lose updates that had succeeded,
  which then read as an outage. A power cut can also leave part of an update, and so can a disk that
  only fails after the updater has exited.
- An `rstat update` whose write fails puts back every byte and exits with 1, so it can be tried again.
  If the disk refuses that too, it says "may be torn", and part of the update may be left.
- A signal that ends `rstat update` leaves the file as it was, unless it's one that can't be caught.
  Those can leave part of an update: SIGKILL, and the C library's own signals 32 and 33.
- The lock is on the file, and not its name. If the file is replaced or removed while an update waits
  or runs, that update goes to the old file, and still exits with 0.
- `rstat update` refuses a minute whose slot in the minute ring is already dated that minute, as when
  a power cut has lost the header's last update. It says "already recorded", exits with 1 and records
  none of that command's pairs. The repeat isn't caught if that slot was lost too, or has since been
  overwritten, and then an hour or a day that kept the minute counts it twice.

### After a power cut
1. Don't repeat any update from before the cut. A minute that was lost reads as an outage, which is
   safer than counting it twice.
2. Go on with the next minute. That also mends a header that was left behind.
3. Then run `rollstat check`. Nothing repairs a total that it still reports, so note which periods
   those are: once the finer rings have overwritten them, they're no longer marked.

Do the same after an update that was ended by SIGKILL, or that said "may be torn".

## What's proved
These hold whenever the command runs to its end. All but the last group hold for any file, even a
damaged one.

**Reading**
- A file is accepted exactly when its header and size are right, and each number comes from its place
  in the layout.
- A slot is *live* exactly when it has a possible total for its own period, *stale* when it has one
  from an earlier lap of the ring, and *unused* when it's all zeros. Any other is *damaged*.
- A problem is reported if the header's last update isn't the latest minute in the minute ring.
- Every total that disagrees with the finer rings is found, and no other. NOTES.md says what it means
  to disagree.

**The timeline**
- No moment is covered twice, and each row starts where the one before it ends. Unless the timeline
  is empty, it starts with a total and reaches the last update.
- Every total is one live slot's, over that slot's whole period. None is a share of a coarser one.
- A total that disagrees is never shown. An hour or a day is shown whole only if it counted minutes
  that the finer rings have lost.
- Every live total that doesn't disagree is shown, by itself or inside a coarser total, unless the
  finer rings count exactly the same minutes and requests.
- If a finer ring shows an outage inside a total's period, that total is partial. (An hour that has a
  live minute isn't an outage, whatever its own slot says.)
- Each minute of a gap has exactly the marks in the table under Try it, and a gap is only split where
  they change. So a plain "no data" row never overlaps a period that's reported as damaged or as
  disagreeing, and a file with no problems has no marked gap.

**Reports**
- A row's requests and minutes are the sums of whole live totals inside it, with no moment counted
  twice. They're exactly the ones that the timeline's rule chooses from those inside the row.
- A row is given exactly the marks in the table under Reports. So a row without "disputed" never
  overlaps a total that's reported as disagreeing. That the marks are printed is only tested.
- A row's peak is its busiest live minute, and the earliest of any that tie. It's inside the row, and
  never more than the row's requests. A row has no peak only if it has no live minute.
- A peak is shown as *exact* only if every minute of its row is live. An exact peak is one with no
  `>=` in the table, or one in a complete row of CSV. Any other may be far below the true peak.
- CSV gives a peak only if every minute inside the row's totals is live, and none of them is busier.

**What's printed**
- `timeline` prints a line for each row, and `ring` for each slot. A gap, or a slot that isn't
  live, has no count. A total that misses even one minute has `>=` and "partial". A timeline total is
  marked as disputed exactly when it's inside a total that disagrees. A gap's status is "no data"
  and its marks.
- `report` prints a line for each row, as a table or as CSV. A row with no counted minute has no
  number, and one that misses even one minute is "partial", with `>=` in the table.
- `--peak` adds its two columns to each row, with the number bare, after `>=` or left out as the table
  under The busiest minute says. The rest of the row's line is the same without it.
- `check` ends with the numbers of disagreements and of differences from the old reader.
- Standard error gets a line for each damaged slot, each disagreement and a missing last update,
  and at least one if the old reader differs. The exit code is 0 if there's no such line, and
  otherwise 1.
- The exit code is 2 if the file can't be read, the old reader refuses it or the output can't be
  written. A crash, even in the old reader, isn't covered, and nor is a closed pipe.

**If the file is right**

These compare the answers with what was really recorded. They need the header, and the slots that
aren't reported as damaged, to be as the updater wrote them. Passing `check` doesn't show that: a
wrong minute, hour or day can go unnoticed, and be printed as complete or as an exact peak.
- A right total is never said to disagree, whatever has been overwritten or damaged.
- If just one hour or day is wrong, even by one request, it's reported, as long as the finer rings
  still hold its whole period.
- A report's row never has more requests than were recorded in its span. A row with no marks has
  exactly the requests and minutes that were recorded.
- Every peak was really recorded in its minute, and no minute of a row was busier than an exact peak.

## What's checked on every run
Every live slot has the same time, minutes and requests as in the old reader. It's proved that the
old reader is asked for all three rings of the same bytes, and that a difference in any of them is
reported. That there never is one is only tested.

## What's only tested
- The dates and ring names in the output, the columns' widths, the wording of problems, the rest of
  `check`'s lines, and that each of several differences from the old reader gets its own line.
  The rows and problems that `timeline` prints are compared with a model, on files with faults too.
- Reading a report's times, refusing a wrong span, cutting it into rows, and printing its headings
  and marks. Its CSV rows and its peaks are compared with the model too, and with what was really
  recorded.
- That no file makes the command crash. Its arithmetic is guarded at run time.
- Reading the command line and the file's bytes, and waiting for the updater's lock. It's only proved
  that the lock is taken before the file is read.
- All of the C, including that the updater writes the right totals, its limit of 366 days, and that
  an update that's refused, fails or is ended by a signal leaves every file as it was, as does a
  failed create.
