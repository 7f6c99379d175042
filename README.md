# rollstat

Reads a service's request counts from a fixed-size file with rings of minute, hour and day totals,
and stitches them into one history. It replaces the single-ring reader of `rstat`, the older C
program in legacy/, which still writes the file. legacy/rstat.h describes the format.

| Command | Prints |
|-|-|
| `rollstat timeline FILE` | one history, from the finest data that can be trusted |
| `rollstat ring FILE minute\|hour\|day` | one ring, with its stale slots named |
| `rollstat check FILE` | how many slots are stale, and how many problems there are |

Every command also compares the rings with each other, and every live slot with the old C reader,
which it calls in a sandbox. Problems go to standard error. The exit code is 0 if there are none, 1
if there are some, and 2 if the command couldn't run. An outage doesn't count as a problem.

## Try it

    stet release -o out/rollstat    # needs cc; ship the whole of out/
    cc -O2 -o out/rstat legacy/main.c legacy/rstat.c

    out/rstat create out/stats 60 24 365    # slots in the minute, hour and day rings
    out/rstat update out/stats 1799020800 40 1799107200 25 1799114400 12 1799114580 0
    out/rollstat timeline out/stats

Each update is a Unix time and that minute's requests. The last command prints:

    FROM               UNTIL              RING      REQUESTS  STATUS
    2027-01-04T00:00Z  2027-01-05T00:00Z  day           >=40  partial, 1 of 1440 minutes
    2027-01-05T00:00Z  2027-01-05T01:00Z  hour          >=25  partial, 1 of 60 minutes
    2027-01-05T01:00Z  2027-01-05T02:00Z  -                -  no data
    2027-01-05T02:00Z  2027-01-05T02:01Z  minute          12  complete
    2027-01-05T02:01Z  2027-01-05T02:03Z  -                -  no data
    2027-01-05T02:03Z  2027-01-05T02:04Z  minute           0  complete

`0` is a period that was recorded and had no requests, `no data` is an outage, and `>=` marks a
total that misses some minutes.

## What's proved
For any file, even a damaged one, these hold of the timeline's rows:
- No moment is covered twice, and each row starts where the one before it ends.
- Every total is stored in the file with that very period's time. So none comes from a stale or
  unused slot, and none is a share of a coarser one.
- If a finer ring shows an outage inside a total's period, that total is partial. (An hour that has a
  live minute isn't an outage, whatever its own slot says.)
- Every live minute is inside the timeline, and none is in a gap.

## What's checked on every run
Every live slot has the same time, minutes and requests as in the old reader. The comparison of a
ring is proved to miss no difference. Passing it each ring and reporting what it finds is only tested.

## What's only tested
Decoding the file's bytes, choosing the finest data (against a model of what really happened),
finding all the disagreements and no false ones, telling stale slots from damaged ones, waiting for
the updater's lock, all printing, and all of the C.
