# Reviews

## 2027-01-07, at a73fe3c
One bug was found, at the edge of the quotas. No wrong figure, lost event or hole in access was found.

### Bug: one meter's water is never saved as divided, and all writes keep stalling
**Input.** One meter has 100 valves, each to its own block. From 1 to 31 December 2026, each valve
opens at every even minute and closes at every odd one, which is 1,440 reports a day. On 1 December
the meter reports each minute from 00:00 to 20:00 UTC, as 1,200 volumes of 100 liters. Then it sends one
volume for the next 31 days, as it might after an outage. All of that gets 201. The manager changes
the meter's allowance, and meanwhile a station posts an event every 2 seconds.

**Right answer.** NOTES.md says that a monthly volume over such valves "takes a few seconds to divide",
and that writes wait and reports are slow only until it's saved. Rule 8 has reports come within seconds.

**What it did.** The division wasn't saved in the five and a half minutes that the station kept posting.
About every 22 seconds the station's post waited 10 seconds, 15 times in all, and the log kept saying
`jobs: due is stuck at row …: it took too long, so it wasn't saved`. `/targets` took 21 seconds each
time, in place of 0.01. It recovered only once the posts stopped, which on a working vineyard they don't.
The log had that line when the 1,200 volumes first came, too. Without them, the month divides in under
2 seconds. Few vineyards will have valves that turn so often.

### For the owner to decide
README.md or NOTES.md allows each of these, and each was seen. They start from README.md's layout.
1. **A lost closing takes other blocks' water and hides leaks, with no warning.** `v1` opens on the 4th,
   and its closing is lost. On the 5th only `south`'s valve, of the same rating, runs for two hours. Of
   the day's 12,000 liters, `north` gets 11,077 and `south` 923. On the 6th 50,000 liters leak, and all go
   to `north`. No leak is listed, and every day is `in_range` and not doubtful. Should a valve that's
   been open for days be flagged?
2. **A burst pipe isn't listed if a valve was open throughout its volume.** With `v1` open for just the
   two hours of a 120,000-liter volume, `north` gets it all, which is ten times the rating.
3. **A silent meter isn't reported while its valves are closed,** so an empty `/leaks` may only mean that
   nothing was metered. Likewise a day with no rain report is taken as dry, and is complete.
4. **A block that begins too late gives its water to its neighbors.** Its valve's events get 409, and
   `north` gets both blocks' 24,000 liters. No report shows that.
5. **One second of an open valve brings in the whole allowance.** With 1,000 allowed, a day's 1,000
   liters all go to `north`. Yet on a day with no opening, 1 liter is a leak (NOTES.md's first question).
6. **A withdrawn event comes back** if it's sent again, as by a device that retries.
7. **Reports can be slow for longer than NOTES.md says.** With a meter for each of 2,000 blocks, and three
   years of daily volumes sent at once, `/targets` failed after 30 seconds, and still took 21 two minutes
   after the last event. Later it took 2. With 100 valves that report every five minutes, a new allowance
   adds 2 to 3 seconds for just one year of history.

### What was tried
- The built server against a separate model in Python, on 80 random vineyards: late, repeated, clashing
  and withdrawn events, corrections, allowances, measurements, ties, clock changes and the largest
  volumes. Accounts, flows, leaks and disagreements matched while pending, once saved and after kills.
  They also matched on data that the build at 4ed4167 wrote.
- README.md's commands, odd numbers, times, periods and names, strangers and wrong roles, a repeated
  request for a key, and 16 callers at once with the same or overlapping events.
- A kill during writes, a second server on the same data, data behind a link, and the files at the top
  of the data folder cut in half. Each kept every acknowledged event, or refused to start.
- 2,000 blocks with 3.2 million events, a year's 726,000 disagreements in one report (11 seconds), and
  one meter with 10.5 million valve reports.

## 2027-01-07, a second review, at 226d2d6
The code hasn't changed, so the bug and the questions above still stand. This review looked elsewhere,
and found one more bug, on a very large vineyard. No wrong account, lost event or hole in access was found.

### Bug: a long `/disagreements` report fails when blocks have several probes
**Input.** There are 2,000 blocks like README.md's `north`, but from 2026-01-01 and with no valves. On each
day of 2026 their station reports 4 mm of evaporation and 2 mm of rain, so they stay at 45%. Each probe
reads 45 once a day. The agronomist asks for `/disagreements?from=2026-01-01&to=2026-12-31`.
- **A.** Each block has 8 probes, which makes 16,001 of the 20,000 devices allowed.
- **B.** Each block has 4 probes, and 1,000 of the blocks have an `opening_percent` of 100.

**Right answer.** A has no disagreements, and B has 1,460,000. All of it is within the quotas, a report
may cover 366 days, and rule 8 has reports on 2,000 blocks come within seconds. No division is pending,
so none of NOTES.md's exceptions applies.

**What it did,** with nothing else calling the server:
- **A** got 504 after 30 seconds, each time. With 4 probes a block, the same empty list took 13 seconds.
- **B** got 500 `over_cpu` after 14 seconds. With all 2,000 blocks at 100 it got 507 `over_memory`, and then
  the last seven months got 500. The last five or six months got 200 on some tries and 500 on others.

A 30-day report came in under 4 seconds in both, so the agronomist can ask a month at a time. Few
vineyards will have so many probes.

### For the owner to decide
Each of these was seen, and could be what's wanted. They start from README.md's layout, with 6.4 mm of
evaporation a day, and are numbered on from the list above.

8. **A valve that closes and reopens with the same `at` loses one of the two.** `v1` runs from 06:00 to
   08:00 and from 08:00 to 10:00, and the day's volume is 24,000 liters. The second opening gets 409, so
   `north` gets 12,000, and 12,000 is a false leak. If that opening comes before the closing, `north` gets
   it all. So rule 5's "whatever order events arrive in" holds only while none is refused.
9. **A device whose clock has gone back to 2000 still gets 201.** 30 mm of rain and 50,000 leaked liters
   dated 2000-01-01 are in no account, nor in this month's `/leaks`, and nothing warns of it.
10. **A station's error code is taken as weather.** An evaporation of 999.9 mm empties `north` from 41.8%,
    and that day and the next are `too_dry` and not doubtful. Likewise a figure for today is taken before
    the day is over, and then the station's full figure gets 409.
11. **One second of overlap refuses a whole volume.** After a volume that ends at 00:00:01, the next day's
    50,000 liters from midnight get 409. With the valves closed, no report shows that leak or the gap.
12. **A soil that's made larger counts the new part as dry.** At 1,500,000 liters from the 5th, `north` closes
    that day at 25.7% and `too_dry`, in place of 38.6%. NOTES.md speaks only of a soil made smaller.
13. **A measurement can hide a bad probe for its day.** The 4th opens at 45% and is measured at 10%. A probe
    that reads 55 at 23:59 is 45 points from the measurement, and isn't listed.
14. **Two small departures from NOTES.md's words.** A day with no evaporation and no target is `no_target`,
    and isn't counted as `incomplete`. And probes are compared with percents that are rounded down, so a
    reading of 33 agrees with a closing of 43.096%, at a tolerance of 10.

### What was tried
- Kills partway through the upgrade of 43,790 midnight rains that the build at 4ed4167 wrote. Every day's
  rain came out right, and that build then refused the data.
- The events' files in data/store removed, cut short, swapped and corrupted, and the journal removed and
  corrupted. The server refused to start, or gave 500 for the damaged rows, and never a wrong answer.
  Copies of the data folder that were made during writes all opened.
- 2,000 blocks on 100 meters with three years of watering: 50 callers of `/targets` at once (12 seconds
  at worst) beside events, reviews and new allowances; 128 MB of memory; and every meter's clock at 2000.
- 2,000 valves and 20 meters that each report every minute, at their real pace, late in the day. No event
  waited over 0.04 seconds, and `/targets` took half a second.
- The server running through both of 2027's clock changes, in a simulation, after weeks of being down.
- Full quotas of blocks and devices, times finer than a microsecond, leap seconds, the ends of the
  calendar, repeated JSON fields, and a device's key with another's id in the path, query or body.
