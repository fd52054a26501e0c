# Notes

## Open questions about the spec
1. **When did the water flow, if every valve was closed for just part of a metered interval?** A
   meter only gives the interval's total. For now, the possible leak is the smaller of two amounts:
   the closed time's share of an even flow, and what the open valves' rated flows can't explain. So
   a meter that is read once a day raises no false alarm, and a valve that was open for a second
   doesn't hide a burst pipe.
2. **How is water divided among blocks that are open together?** For now, by each valve's rated flow
   times the time that it was open.
3. **Do thirsty vines use less?** For now they use the full demand until the bucket is empty. The
   manager can give a deficit stage a lower crop factor.
4. **Should a probe correct the model?** For now it never does, since the spec's equation has no
   term for that. The agronomist records a verdict, and may change the soil's size.

## Rules that must always hold
1. A block's opening water plus rain and irrigation, minus use and drainage, is its closing water,
   in whole liters, and the next day opens with that.
2. A block never holds less than nothing, or more than its soil can.
3. Every metered liter is counted exactly once, for one block or as a possible leak, however often
   its meter sends it.
4. A block gets no metered water while its valves are closed. Flow while every valve is closed is a
   possible leak.
5. An event that was acknowledged is kept, and the account is the same whatever order events
   arrive in.
6. Only the agronomist sets soil sizes and reviews disagreements, field staff change nothing, and a
   device speaks only for itself.
