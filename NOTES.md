# Notes

## Rules that must always hold
1. A block's opening water plus rain, irrigation and correction, minus use and drainage, is its
   closing water, in whole liters, and the next day opens with that.
2. A block never holds less than nothing, or more than its soil can.
3. Every metered liter is counted exactly once, for one block or as a possible leak, however often
   its meter sends it. Each report of rain counts once too, on one day.
4. A block gets no metered water while its valves are closed. Flow while every valve is closed is a
   possible leak, and one that's larger than its meter's allowance is reported in full.
5. An event that was acknowledged is kept, unless the manager withdraws it.
6. The figures and the warnings are the same whatever order events arrive in, even if two of a valve's
   reports share a moment, and whether an allowance was set before the events came or long after.
7. Only the agronomist sets soil sizes and measurements and reviews disagreements, field staff change
   nothing, and a device speaks only for itself.
8. No unmetered day is counted as in range, too dry or too wet, and every one before today is listed.
9. A measured day closes at its measurement, whatever is reported or withdrawn later. A measurement
   changes no earlier day, and no figure for rain, irrigation or leaks.
10. Every valve that was open for a whole day of a report's period, before today, is listed.
11. One meter's load, within the quotas, can't keep stalling other devices' events. Reports on the
    whole vineyard come within seconds, with 2,000 blocks and three years of water, except while
    years of water are being divided. Then they may be slow or get 504, but events don't wait.

## Other rules
These are the ones that neither SPEC.md nor README.md gives.

**Days and reports**
- A report stops at today, and covers at most 366 days.
- Every probe counts toward the limit on `/disagreements`, even one that has never reported or whose
  block has no soil size.
- No day is ever final. A late event, a withdrawal or a change to a block or its soil restates the
  days from then on.
- After years of events are sent at once, reports can be slow for a minute or two, and may get 504.
- They can be slow for about a minute after every meter gets a new allowance at once, or a valve on
  each is corrected, and for half a minute after the first start on an earlier build's data.

**The bucket**
- Each day, rain and irrigation go in, then the vines use water, and then the excess drains. A
  measurement sets the level after all of that.
- Demand is evaporation × crop factor × area, and all rain counts. Each is rounded to the nearest liter.
- A soil's mark isn't rounded. Below it the vines use demand × water held ÷ mark, rounded down.
- A soil size or a stage lasts from its day until the next one. The first soil size also covers
  earlier days.
- If a soil is made smaller, the excess drains that day. If it's made larger, the new part is dry.
- A block with no soil size has no account or disagreements yet, and its water is kept for when it has.
- Before its first stage a block has no target. It uses its own crop factor unless a stage gives one.
- Both ends of a target are in range. A day with no target is `no_target`, even if it's incomplete.

**Weather**
- Rain at the very moment that a day begins is listed with the day that has just ended, and counts
  toward that day's quotas. If that day is before 2000, it's refused.
- Such rain that an earlier build stored is moved at the first start, even if that takes a day past
  its quotas. A stored report from the first moment of 2000 stays on 1 January.
- A day with no evaporation counts no use, which leaves later days too wet. The manager can post an
  estimate.
- A station's limits are checked first, so even a repeat of a false figure that's stored gets 400.

**Measurements and doubt**
- A measurement is kept, with no effect, while its block has no soil size or begins after it. One from
  before the block's first day can be deleted, but not replaced.
- A replacement keeps nothing of the earlier measurement, not even its note.
- A complete day is doubtful if an earlier day of the block isn't complete, and there's no measurement
  on either of the two or between them. Nothing else ends the doubt, even a soil that fills.
- A measurement makes no day complete, and takes none off the lists of days without evaporation or
  metering.

**Metered water**
- A valve is closed until its first report.
- Of a valve's closing and opening at one moment, the day's events list the closing first.
- A meter gives only an interval's total. If every valve was closed for part of it, the possible leak
  is the smaller of two amounts: the closed time's share of an even flow, and what the open valves'
  rated flows can't explain.
- An allowance is held against a volume's whole possible leak, even if it covers several days.
- The rest of a volume is shared by each valve's rated flow times the time that it was open.
- Water is credited on the day that the valve was open. A possible leak is spread evenly over the
  part of its volume's time when every valve was closed, and is listed on those days.
- Each volume is rounded by itself. Shares are rounded down, and the odd liters go to the largest
  remainders. A tie goes to the valve whose id sorts first, and between a leak's days, to the earlier.

**Probes**
- A probe disagrees if its last reading of a complete day is further than the soil's tolerance
  outside the span from the model's opening to its closing, in percentage points. Those two percents
  are rounded down to a tenth, and a measured day's closing is the corrected one.
- A review is of the figures when it's sent, and replaces any earlier one of that day. If they change
  and still disagree, it's needed again.

**Devices and layout**
- A `PUT` of a block or a device is a correction, and applies to all of its history. A field that's
  left out goes back to its default. For a valve or a probe that has really been moved, register a new
  one, and close the old valve.
- Blocks and devices can't be deleted, and a device keeps its kind. To retire one, revoke its key.
- A device has one key at a time, and can read nothing. People's tokens change at a restart.
- An event may be 10 minutes in the future at most, and can't be from before 2000.
- A withdrawn event leaves no record, and is taken as new if it's sent again.

**Quotas**
- There may be 2,000 blocks and 20,000 devices, and 100 valves on a meter.
- A volume may cover 31 days, and a station's day may have 2,000 mm of rain.
