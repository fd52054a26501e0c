# Notes

## Open questions about the spec
- May reports stay slow for over a minute after a new allowance on one meter with years of very busy
  history? Its water takes 20 to 25 seconds a year to divide, if it reports each minute over 100 open
  valves, or if they all turn each minute. Events don't wait for that, but a report may get 504 meanwhile.

## Rules that must always hold
1. A block's opening water plus rain, irrigation and correction, minus use and drainage, is its
   closing water, in whole liters, and the next day opens with that.
2. A block never holds less than nothing, or more than its soil can.
3. Every metered liter is counted exactly once, for one block or as a possible leak, however often
   its meter sends it.
4. A block gets no metered water while its valves are closed. Flow while every valve is closed is a
   possible leak.
5. An event that was acknowledged is kept unless the manager withdraws it, and the account is the
   same whatever order events arrive in. So are the warnings, even if two of a valve's reports share
   a moment.
6. Only the agronomist sets soil sizes and measurements and reviews disagreements, field staff change
   nothing, and a device speaks only for itself.
7. No unmetered day is counted as in range, too dry or too wet, and every one before today is listed,
   whatever order the events came in.
8. Reports on the whole vineyard come within seconds, with 2,000 blocks and three years of water.
9. Each report of rain counts once, on one day.
10. A measured day closes at its measurement, whatever is reported or withdrawn later.
11. A measurement changes no earlier day, and no figure for rain, irrigation or leaks.
12. A possible leak that's larger than its meter's allowance is reported in full, so an allowance of 0
    changes nothing.
13. The figures are the same whether an allowance was set before the events came or long after.
14. Every valve that was open for a whole day of a report's period, before today, is listed.
15. One meter's load, within the quotas, can't keep stalling other devices' events, and rule 8 holds
    beside it.

## Other rules
**Days and reports**
- A day runs from midnight to midnight in mainland Chile (America/Santiago), with its clock changes.
- A report stops at today, and covers at most 366 days. Every probe counts toward the limit on
  `/disagreements`, even one that has never reported or whose block has no soil size.
- Just after years of events are sent at once, a report on every block may time out with 504, until
  their divisions are saved. For 2,000 blocks and three years, that takes about half a minute.
- Reports may be slow for about a minute after every meter gets a new allowance at once, or a valve
  on each is corrected. One meter with 100 valves and three years adds about a second.
- For about half a minute after the first start on an earlier build's data, such a report takes around
  5 seconds in place of 1.
- A month's water over 100 valves that all turn 1,500 times a day takes about 2 seconds to divide, and
  a report on it takes that much longer until it's saved. Each write waits a fraction of a second.
- No day is ever final. A late event, a withdrawal or a change to a block or its soil restates the
  days from then on, including a measured day's correction. The measured percent stays.

**The bucket**
- Each day, rain and irrigation go in, then the vines use water, and then the excess drains. After
  that, a measured day closes at its share of that day's capacity, rounded up to a liter.
- Demand is evaporation × crop factor × area, and all rain counts. Each is rounded to the nearest liter.
- A soil's mark is exactly `stress_below_percent` of its capacity. If the block holds less than that
  once the day's water is in, the vines use demand × water held ÷ mark, rounded down. Otherwise they
  use their full demand. They never use more than is there. A stage can lower the crop factor.
- A rain report counts on the day of its `at`. But one at the very moment that a day begins belongs
  to the day that has just ended, as do its place in the list of events and its part of the quotas.
  If that day is before 2000, it's refused.
- Such rain that an earlier build stored is moved at the first start, even if that takes a day past
  its quotas. A stored report from the first moment of 2000 is kept, and stays on 1 January.
- A day with no evaporation report counts no use, which leaves later days too wet until it's sent
  or the soil is measured. Reports show such days back to the block's first, and the manager can post
  an estimate.
- A day's first evaporation stays until the manager withdraws it, and a different one is refused.
- A station's limits are checked first, so even a repeat of a false figure that's stored gets 400.
- A soil size or a stage lasts from its day until the next one. The first soil size also covers
  earlier days. If a soil is made smaller, the excess drains that day.
- A block with no soil size has no account or disagreements yet, and its water is kept for when it has.
- Before its first stage a block has no target. It uses its own crop factor unless a stage gives one.
- A day is judged once it's over, has its evaporation and isn't unmetered. Until then it's
  `incomplete`. Both ends of a target are in range. Days after an incomplete one are still judged.
- A measured day is judged by its measured percent, and any other by its closing water.

**Measurements and doubt**
- A measurement is taken only for a day that's over, and isn't before the block's first.
- It's kept, with no effect, while its block has no soil size or begins after it. One from before the
  block's first day can be deleted, but not replaced.
- A replacement keeps nothing of the earlier measurement, not even its note.
- A complete day is doubtful if an earlier day of the block isn't complete, and there's no measurement
  on either of the two or between them. Nothing else ends the doubt, even a soil that fills.
- A doubtful day is still judged. A measurement makes no day complete, and takes none off the lists
  of days without evaporation or metering.

**Metered water**
- A valve is closed until its first report, and then stays as it last said. A lost closing leaves
  it open until the manager posts one.
- Of a valve's closing and opening at one moment, the day's events list the closing first.
- A meter gives only an interval's total. If every valve was closed for part of it, the possible leak
  is the smaller of two amounts: the closed time's share of an even flow, and what the open valves'
  rated flows can't explain.
- If that's no more than the meter's allowance, and a valve was open for some of the interval, there's
  no leak. Each volume is judged by itself and as a whole, even if it covers several days. One during
  which no valve was open is a possible leak, however small.
- The rest is shared by each valve's rated flow times the time that it was open.
- Water is credited on the day that the valve was open. A possible leak is spread evenly over the
  part of its volume's time when every valve was closed, and is listed on those days.
- Each volume is rounded by itself. Shares are rounded down, and the odd liters go to the largest
  remainders. A tie goes to the valve whose id sorts first, and between a leak's days, to the earlier.
- Time that a meter never reports counts as no water. Each valve has its own 10 minutes a day of being
  open then, and the minutes of a block's valves aren't added together.
- A valve can't have an event before its block's first day.

**Probes**
- A probe disagrees if its last reading of a complete day is further than the soil's tolerance
  outside the span from the model's opening to its closing, in percentage points. On a measured day,
  that's the corrected closing.
- A probe never corrects the model.
- A review is of the figures when it's sent, and replaces any earlier one of that day. If they change
  and still disagree, it's needed again.

**Devices and layout**
- A `PUT` of a block or a device is a correction, and applies to all of its history. For a valve or
  a probe that has really been moved, register a new one, and close the old valve.
- Blocks and devices can't be deleted, and a device keeps its kind. To retire one, revoke its key.
- A device has one key at a time, and can read nothing. People's tokens change at a restart.
- An event may be 10 minutes in the future at most, and can't be from before 2000.
- A withdrawn event leaves no record, and is taken as new if it's sent again.

**Quotas**
- There may be 2,000 blocks and 20,000 devices, and 100 valves on a meter.
- A device may report 1,500 events a day.
- A volume may cover 31 days, and a station's day may have 2,000 mm of rain.
