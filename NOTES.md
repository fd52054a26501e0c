# Notes

## Open questions about the spec
1. **When did the water flow, if every valve was closed for just part of a metered interval?** A
   meter only gives the interval's total. For now, the possible leak is the smaller of two amounts:
   the closed time's share of an even flow, and what the open valves' rated flows can't explain. So
   a valve that was open for a second doesn't hide a burst pipe. But this trusts the ratings: if a
   valve passes 2,100 liters where it's rated for 2,000, a daily meter shows a leak of 100, and if
   it passes less than its rating, a leak that makes up the difference is credited to its block.
   The alternatives are a margin on the ratings, or meters that report whenever a valve turns.
2. **How is water divided among blocks that are open together?** For now, by each valve's rated flow
   times the time that it was open.
3. **Do thirsty vines use less?** For now they use the full demand until the bucket is empty. The
   manager can give a deficit stage a lower crop factor.
4. **Should a probe correct the model?** For now it never does, since the spec's equation has no
   term for that. The agronomist records a verdict, and may change the soil's size.
7. **Are there blocks on a shared meter that are watered before their first day?** For now their
   valves' events are refused, so their water goes to the other open blocks, or shows as a leak.
   It could be listed as outside any account instead.
9. **Should a station's evaporation replace an earlier figure?** For now the first one stays, and
   the next is refused until the manager withdraws it. So the manager's estimate keeps out the real
   reading, as does a figure sent before the day was over. Any value up to 2,000 mm is taken.
10. **Should odd liters carry over from one volume to the next?** For now each volume is rounded by
    itself, so the same block can win every time. Of 600 volumes of 1 liter, one of two equal blocks
    gets all. A day's shares could be rounded together instead.
11. **Should a review name the figures that the agronomist saw?** For now it takes those at the
    moment that it's sent, so a reading that arrived in between counts as reviewed. And a second
    review of a day replaces the first. The request could carry the figures, and both could be kept.

## Rules that must always hold
1. A block's opening water plus rain and irrigation, minus use and drainage, is its closing water,
   in whole liters, and the next day opens with that.
2. A block never holds less than nothing, or more than its soil can.
3. Every metered liter is counted exactly once, for one block or as a possible leak, however often
   its meter sends it.
4. A block gets no metered water while its valves are closed. Flow while every valve is closed is a
   possible leak.
5. An event that was acknowledged is kept unless the manager withdraws it, and the account is the
   same whatever order events arrive in.
6. Only the agronomist sets soil sizes and reviews disagreements, field staff change nothing, and a
   device speaks only for itself.
7. No unmetered day is counted as in range, too dry or too wet, and every one before today is listed,
   whatever order the events came in.
8. Reports on the whole vineyard come within seconds, with 2,000 blocks and three years of water.
9. Each report of rain counts once, on one day.

## Other rules
**Days and reports**
- A day runs from midnight to midnight in mainland Chile (America/Santiago), with its clock changes.
- A report stops at today, and covers at most 366 days.
- Just after years of events are sent at once, a report on every block may time out with 504, until
  their divisions are saved. For 2,000 blocks and three years, that takes about half a minute.
- A monthly volume over 100 valves that all turn 1,500 times a day takes a few seconds to divide.
  Writes wait while it's saved, and until then a report on it is slow, or may get 503.
- No day is ever closed. A late event, a withdrawal or a correction restates every day from then on.

**The bucket**
- Each day, rain and irrigation go in, then the vines use water, and then the excess drains.
- Demand is evaporation × crop factor × area, and all rain counts. Each is rounded to the nearest liter.
- A rain report counts on the day of its `at`. But one at the very moment that a day begins belongs
  to the day that has just ended, as do its place in the list of events and its part of the quotas.
  If that day is before 2000, it's refused.
- Such rain that an earlier build stored is moved at the first start, even if that takes a day past
  its quotas. A stored report from the first moment of 2000 is kept, and stays on 1 January.
- A day with no evaporation report counts no use, which leaves later days too wet until it's sent.
  Reports show such days back to the block's first, and the manager can post an estimate.
- A soil size or a stage lasts from its day until the next one. The first soil size also covers
  earlier days. If a soil is made smaller, the excess drains that day.
- A block with no soil size has no account or disagreements yet, and its water is kept for when it has.
- Before its first stage a block has no target. It uses its own crop factor unless a stage gives one.
- A day is judged by its closing water, once it's over, has its evaporation and isn't unmetered.
  Until then it's `incomplete`. Both ends of a target are in range. Days after an incomplete one are
  still judged.

**Metered water**
- A valve is closed until its first report, and then stays as it last said. A lost closing leaves
  it open until the manager posts one.
- Water is credited on the day that the valve was open. A possible leak is spread evenly over the
  part of its volume's time when every valve was closed, and is listed on those days.
- Shares are rounded down, and the odd liters go to the largest remainders. A tie goes to the valve
  whose id sorts first, and between a leak's days, to the earlier.
- Time that a meter never reports counts as no water, even if a valve was open.
- A valve can't have an event before its block's first day.

**Probes**
- A probe disagrees if its last reading of a complete day is further than the soil's tolerance
  outside the span from the model's opening to its closing, in percentage points.
- A review is of the figures at the time. If they change and still disagree, it's needed again.

**Devices and layout**
- A `PUT` of a block or a device is a correction, and applies to all of its history. For a valve or
  a probe that has really been moved, register a new one, and close the old valve.
- Blocks and devices can't be deleted, and a device keeps its kind. To retire one, revoke its key.
- A device has one key at a time, and can read nothing. People's tokens change at a restart.
- An event may be 10 minutes in the future at most, and can't be from before 2000.
- A withdrawn event leaves no record, and is taken as new if it's sent again.

**Quotas**
- There may be 2,000 blocks and 20,000 devices, and 100 valves on a meter.
- A device may report 1,500 events a day.
- A volume may cover 31 days, and a station's day may have 2,000 mm of rain.
