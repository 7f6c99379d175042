# rollstat

rollstat tells you how many requests a service handled, and when. The counts live in one fixed-size
file, with rings of minute, hour and day totals that each overwrite their oldest slots. rollstat
stitches the three rings into one history, which counts no period twice and never shows an outage as
zero traffic.

There are two programs:
- `rstat` is the older one, in C, in legacy/. It creates the file and records the counts. Its own
  reader prints just one ring, and takes an outage for old traffic or for zero.
- `rollstat` takes over the reading, and never changes the file. It prints the history, adds up
  reports, and checks the file for problems.

## Try it
From the project's top, build both programs, record four minutes, and print the history. You need `cc`.

    stet release -o out/rollstat
    cc -O2 -o out/rstat legacy/main.c legacy/rstat.c

    out/rstat create out/stats 60 24 365
    out/rstat update out/stats 1799020800 40 1799107200 25 1799114400 12 1799114580 0
    out/rollstat timeline out/stats

This file has 60 minute slots, 24 hour slots and 365 day slots. Each pair in the update is a Unix time
and that minute's requests. The last command prints:

    FROM               UNTIL              RING      REQUESTS  STATUS
    2027-01-04T00:00Z  2027-01-05T00:00Z  day           >=40  partial, 1 of 1440 minutes
    2027-01-05T00:00Z  2027-01-05T01:00Z  hour          >=25  partial, 1 of 60 minutes
    2027-01-05T01:00Z  2027-01-05T02:00Z  -                -  no data
    2027-01-05T02:00Z  2027-01-05T02:01Z  minute          12  complete
    2027-01-05T02:01Z  2027-01-05T02:03Z  -                -  no data
    2027-01-05T02:03Z  2027-01-05T02:04Z  minute           0  complete

A `0` is a period that was recorded and had no requests, `no data` is an outage, and `>=` marks a
total that misses some minutes. To install rollstat elsewhere, copy the whole of out/.

## Reference
| Command | What it prints |
|-|-|
| `rollstat timeline FILE` | one history, from the finest data that can be trusted |
| `rollstat ring FILE minute\|hour\|day` | each slot of one ring |
| `rollstat check FILE` | how many slots are stale, and how many problems there are |
| `rollstat report FILE FROM UNTIL [--by minute\|hour\|day\|month] [--csv] [--peak]` | the requests in a span of time, and its busiest minute |

All times are in UTC, and legacy/rstat.h describes the file's format. A slot is *live* if it has a
possible total for its own period, *stale* if it has one from an earlier lap of the ring, and *unused*
if it's all zeros. Any other is *damaged*. Only a live slot's count is shown.

### Problems and exit codes
Every command looks for four kinds of problem, and writes a line to standard error for each one: a
damaged slot, a total that disagrees with the finer rings, a last update that's missing from the minute
ring, and a live slot that the old reader reads differently. That reader runs in a sandbox. An outage
isn't a problem. NOTES.md defines the first three, under Problems.

The exit code is 0 if there are no problems, 1 if there are some, and 2 if the command couldn't run.
If the output's pipe is closed early, the command ends with 141 and reports nothing. If the old
reader's process is killed, it ends with 101.

### The timeline's marks
A total that disagrees is left out, and every total that's shown inside its period is marked
`disputed`. A gap that may be lost data, and not an outage, has one or both of these marks, in this
order. It's split into rows wherever they change.

| Mark | Where a gap has it |
|-|-|
| `damaged` | inside the period of a damaged slot, in any ring, whatever the other rings say |
| `disputed` | inside the period of a total that disagrees, and, if the last update is missing, in the whole gap after the last total |

### Reports
FROM and UNTIL are in the years 1970 to 2106, written as `2027-01-04T09:30Z`, or `2027-01-04` for that
day's start. FROM is included and UNTIL isn't. There's one row, unless `--by` cuts the span at the
start of each calendar minute, hour, day or month. A wrong time or step, an UNTIL that isn't after
FROM, and a report of over 100,000 rows are refused, with exit code 2. For the file above,

    out/rollstat report out/stats 2027-01-04T01:00Z 2027-01-05T02:04Z --by day

prints:

    FROM               UNTIL                REQUESTS  STATUS
    2027-01-04T01:00Z  2027-01-05T00:00Z           -  no data, too coarse
    2027-01-05T00:00Z  2027-01-05T02:04Z        >=37  partial, 3 of 124 minutes

A row adds up the live totals that lie wholly inside it, chosen as the timeline chooses. An hour or
a day that crosses its edge, like the 4th here, isn't added or divided. Its surviving finer slots do
count, even if the timeline hides them. So a span's single row can count more than its hourly rows
together.

A minute is *uncovered* if it's outside all the totals that its row adds. The status is followed by
each of these marks that applies, in this order.

| Mark | When a row has it |
|-|-|
| `too coarse` | an uncovered minute, no later than the last update's, is inside a total that the timeline shows, and in no stale or unused slot's period |
| `outside history` | the row has a minute before the timeline's first row or after the last update's, or the timeline is empty |
| `damaged` | an uncovered minute is inside a damaged slot's period |
| `disputed` | any of the row's minutes is inside a total that disagrees, or the last update is missing and the row has its minute or any of the gap after the timeline's last total |

With `--csv`, the same rows are printed like this. `requests` is empty if no minute was counted, and
marks are joined by `;`.

    from,until,requests,counted_minutes,minutes,status,marks
    2027-01-04T01:00Z,2027-01-05T00:00Z,,0,1380,no data,too coarse
    2027-01-05T00:00Z,2027-01-05T02:04Z,37,3,124,partial,

### The busiest minute
`--peak` adds the most requests in any one of a row's live minutes, and that minute's start. It changes
nothing else in the row. The earliest wins a tie, and a minute that was recorded with no requests counts.

    out/rollstat report out/stats 2027-01-05 2027-01-05T02:04Z --by hour --peak

prints:

    FROM               UNTIL                REQUESTS        PEAK  AT                 STATUS
    2027-01-05T00:00Z  2027-01-05T01:00Z        >=25           -  -                  partial, 1 of 60 minutes
    2027-01-05T01:00Z  2027-01-05T02:00Z           -           -  -                  no data
    2027-01-05T02:00Z  2027-01-05T02:04Z        >=12        >=12  2027-01-05T02:00Z  partial, 2 of 4 minutes

The first row has no peak, because the minute ring has overwritten its minute. After `>=`, AT is the
busiest of the minutes that survive, and the true peak may be far higher, at another time. With
`--csv`, each line ends with two more fields, `peak` and `peak_at`.

| The row | PEAK | `peak` and `peak_at` in CSV |
|-|-|-|
| is complete, and all of its minutes survive | the bare number, which is exact | given, and exact |
| is partial, and all of its counted minutes survive | `>=` and the number | given, as the busiest of those |
| adds an hour or a day, and some of its minutes survive | `>=` and the number | empty, since a counted minute may have been busier |
| has no data, or none of its minutes survive | `-` | empty |

## Limits of the reader
- Slots have no checksums, so a total can only be checked while the finer rings hold its period.
  With 24 hour slots, that's just today. A wrong total for an older day can be shown as complete,
  and a wiped one as an outage, with exit code 0. A report doesn't mark either. A wrong minute or hour
  can pass `check` too, and be printed as complete or as an exact peak.
- When two rings disagree, the finer one wins, even if it's the one that's wrong. The coarser total
  is left out of the timeline, so one wiped hour slot can cost a whole day. `ring` still prints it as
  it's stored.
- A report from midnight up to the last update can be "too coarse" unless the file has at least 60
  minute slots and 24 hour slots. With 60 and 6, and 5 requests a minute until 22:30, it gives `>=1650`
  of the 6750.
- Peaks reach back only as far as the minute ring does, which is at most 65,535 minutes, or 45 days.
- Neither program reads the clock. The history ends at the file's last update, so an outage that's
  still going on isn't shown, and a file whose updater has died passes `check`.
- After a long wait for the file's lock, standard error says to end the run that has it. That run may
  be the updater, and SIGKILL can then leave part of an update.

## Limits of the updater
- `rstat update` refuses a minute that's more than 366 days (527,040 minutes) after the last one
  recorded, counting the command's earlier pairs. It says "too far ahead", exits with 1 and records
  none of that command's pairs. A file's first update has no limit. A smaller slip isn't caught: it
  reads as an outage, can push history out of the rings, and blocks every earlier time. A longer
  outage calls for a new file.
- It also refuses a minute whose slot in the minute ring is already dated that minute, as when a power
  cut has lost the header's last update. It says "already recorded", exits with 1 and records none of
  that command's pairs. The repeat isn't caught if that slot was lost too, or has since been
  overwritten, and then an hour or a day that kept the minute counts it twice.
- The updater writes in place and doesn't sync. A power cut can lose updates that had succeeded,
  which then read as an outage. A power cut can also leave part of an update, and so can a disk that
  only fails after the updater has exited.
- An update whose write fails puts back every byte and exits with 1, so it can be tried again. If the
  disk refuses that too, it says "may be torn", and part of the update may be left.
- A signal that ends an update leaves the file as it was, unless it's one that can't be caught. Those
  can leave part of an update: SIGKILL, and the C library's own signals 32 and 33.
- The lock is on the file, and not its name. If the file is replaced or removed while an update waits
  or runs, that update goes to the old file, and still exits with 0.
- An `rstat create` that reports a failure removes the file that it began, and exits with 1. One
  that's killed can still leave a short file, which has to be removed by hand.

### After a power cut
1. Don't repeat any update from before the cut. A minute that was lost reads as an outage, which is
   safer than counting it twice.
2. Go on with the next minute. That also mends a header that was left behind.
3. Then run `rollstat check`. Nothing repairs a total that it still reports, so note which periods
   those are: once the finer rings have overwritten them, they're no longer marked.

Do the same after an update that was ended by SIGKILL, or that said "may be torn".

## What's proved
These hold for any file, even a damaged one, whenever `rollstat` runs to its end:
- Slots are read from their places in the file, and judged as described above. Every damaged slot,
  disagreement and missing last update is reported, and gives exit code 1.
- The timeline covers no moment twice, skips none between its rows, and shows no live minute as a gap.
  It only shows an hour or a day if that counted minutes which the finer rings have lost.
- No total is divided. A timeline row has one live slot's total, and a report's row adds whole ones
  that are inside it and don't overlap.
- A row with no counted minute has no number, and one that misses any minute is "partial".
- Rows have exactly the marks that the reference gives them.
- A peak is its row's busiest live minute, and is only shown as exact if all of the row's minutes are
  live. CSV only gives it if no counted minute can have been busier.

These also need the header, and every slot that isn't damaged, to be as the updater wrote them.
Passing `check` doesn't show that.
- No total is said to disagree. But if just one hour or day has a wrong total, that's reported, as long
  as the finer rings still hold its whole period.
- A report's row never has more requests than were recorded, and one with no marks has exactly those.
- Every peak was really recorded, and no minute of its row was busier than an exact one.

Every run compares each live slot with the old reader, and it's proved that a difference is reported.

## What's only tested
- All of the C is only tested, including that `rstat` writes the right totals, that a refused or failed
  update leaves the file as it was, and that the old reader never differs from `rollstat`.
- In the output, the dates, ring names, headings and column widths are only tested. So are the marks
  in CSV, the wording of problems, and most of what `check` prints.
- Reading the command line and the file's bytes, cutting a span into rows and waiting for the lock are
  only tested. So is that no file makes `rollstat` crash.
