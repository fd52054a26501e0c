# Reviews

## 2027-01-07, at a73fe3c
One bug was found, at the edge of the quotas. No wrong figure, lost event or hole in access was found.

### Bug: one meter's water is never saved as divided, and all writes keep stalling
**Input.** One meter has 100 valves, each to its own block. From 1 to 31 December 2026, each valve
opens at every even minute and closes at every odd one, which is 1,440 reports a day. On 1 December
the meter reports each minute from 00:00 to 20:00 UTC, as 1,200 volumes of 100 liters. Then it sends one
volume for the next 31 days, as it might after an outage. All of that gets 201. The manager changes
the meter's allowance, and meanwhile a station posts an event every 2 seconds.

**Right answer.** NOTES.md says that a monthly volume over such valves "takes a few seconds to divide",
and that writes wait and reports are slow only until it's saved. Rule 8 has reports come within seconds.

**What it did.** The division wasn't saved in the five and a half minutes that the station kept posting.
About every 22 seconds the station's post waited 10 seconds, 15 times in all, and the log kept saying
`jobs: due is stuck at row …: it took too long, so it wasn't saved`. `/targets` took 21 seconds each
time, in place of 0.01. It recovered only once the posts stopped, which on a working vineyard they don't.
The log had that line when the 1,200 volumes first came, too. Without them, the month divides in under
2 seconds. Few vineyards will have valves that turn so often.

### For the owner to decide
README.md or NOTES.md allows each of these, and each was seen. They start from README.md's layout.
1. **A lost closing takes other blocks' water and hides leaks, with no warning.** `v1` opens on the 4th,
   and its closing is lost. On the 5th only `south`'s valve, of the same rating, runs for two hours. Of
   the day's 12,000 liters, `north` gets 11,077 and `south` 923. On the 6th 50,000 liters leak, and all go
   to `north`. No leak is listed, and every day is `in_range` and not doubtful. Should a valve that's
   been open for days be flagged?
2. **A burst pipe isn't listed if a valve was open throughout its volume.** With `v1` open for just the
   two hours of a 120,000-liter volume, `north` gets it all, which is ten times the rating.
3. **A silent meter isn't reported while its valves are closed,** so an empty `/leaks` may only mean that
   nothing was metered. Likewise a day with no rain report is taken as dry, and is complete.
4. **A block that begins too late gives its water to its neighbors.** Its valve's events get 409, and
   `north` gets both blocks' 24,000 liters. No report shows that.
5. **One second of an open valve brings in the whole allowance.** With 1,000 allowed, a day's 1,000
   liters all go to `north`. Yet on a day with no opening, 1 liter is a leak (NOTES.md's first question).
6. **A withdrawn event comes back** if it's sent again, as by a device that retries.
7. **Reports can be slow for longer than NOTES.md says.** With a meter for each of 2,000 blocks, and three
   years of daily volumes sent at once, `/targets` failed after 30 seconds, and still took 21 two minutes
   after the last event. Later it took 2. With 100 valves that report every five minutes, a new allowance
   adds 2 to 3 seconds for just one year of history.

### What was tried
- The built server against a separate model in Python, on 80 random vineyards: late, repeated, clashing
  and withdrawn events, corrections, allowances, measurements, ties, clock changes and the largest
  volumes. Accounts, flows, leaks and disagreements matched while pending, once saved and after kills.
  They also matched on data that the build at 4ed4167 wrote.
- README.md's commands, odd numbers, times, periods and names, strangers and wrong roles, a repeated
  request for a key, and 16 callers at once with the same or overlapping events.
- A kill during writes, a second server on the same data, data behind a link, and the files at the top
  of the data folder cut in half. Each kept every acknowledged event, or refused to start.
- 2,000 blocks with 3.2 million events, a year's 726,000 disagreements in one report (11 seconds), and
  one meter with 10.5 million valve reports.
