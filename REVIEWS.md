# Reviews

## Jan 8, 2027, at a28d9ab

One small bug. I found no wrong date, no lost data and no panic.

In each case below, today is Mar 1, 2027. The small garden is the tests' (Shed, Vine, Fern and Pond), saved today with full batteries unless the case says otherwise.

### What I tried

All of it was on the built page, in Chromium.

- 188 generated gardens, some at the forms' limits, with switches, passing days, late battery changes, trips, moves, marking, edits, removals and Undo. In all 2,632 states, the outline, the headline, the moves, the rounds and the warnings' dates and capacities agreed with a separate day-by-day model. So did the downloads that I sampled.
- Two tabs, a frozen tab, full storage, 130 Undos, and copies that were cut short, had a loop, or were dated in the years 1 and 9000.
- Odd names and numbers, five languages, three time zones, the print view and a phone's width.
- 200 sensors with 793 links, and a chain of 200. They open in about a second or less, and a switch takes 0.6 s at most.

### Bug

**1. A trip's warning lists sensors as cut off that are behind a relay that's off.**

- Input: in the small garden, switch Shed off. In Calendar, add a trip from Jul 1 to Aug 31.
- Right answer: "Vine won't last your trip: flat by Aug 11, 2027. It needs at least 304 mAh." README.md says of a sensor that's off that "A trip's warning doesn't list it, or those behind it, as cut off", and Fern is behind Shed. The outline already has Fern as silent, and a larger battery in Vine would bring none of its readings back.
- The page says: "Vine won't last your trip: flat by Aug 11, 2027, cutting off Fern. It needs at least 304 mAh."
- The example does it too. With Potting shed off and a trip from Apr 1 to Sep 30, Tomato house is said to cut off Chili bench, Polytunnel and Melon frame.

### For the owner to decide

These look deliberate, or README.md allows them, but each could hurt her.

1. **Switching off and on again stops her from dating a battery change.** The garden was saved on Jan 8. She switches Fern off and on, and dates Vine's change Feb 6. That's refused with "You can only give Mar 1, 2027", though the ticket says that the garden is left as it was. If she marks it today instead, the page plans Apr 3 for a battery that's flat by Mar 20. Adding a trip does the same, and after a reload Undo can't help.
2. **A sensor behind a relay that's off takes over the headline and the moves.** With Pond at 1%, the headline is "Pond dies first, on Mar 4, 2027". Switch Vine off, and it's "Fern is silent" for as long as that lasts, with no countdown for Pond. If two sensors report to the relay that's off, no move is offered, even when each has a working link to the house.
3. **The printed calendar doesn't say that a relay is off.** With Shed off, it sends her out ten times for Vine, whose readings can't reach the house. It does warn of a link that isn't working.
4. **A move that "buys time" can kill a battery sooner.** In the example, switch Orchid house off. "Rain barrel under Melon frame" is offered as "+68 days". It reconnects one sensor, but brings the next loss, of Potting shed's whole branch, forward from May 15 to May 8. The page doesn't say so.
5. **A trip's warning can be a false alarm.** With a trip from Mar 2 to Jun 30, she's told that Shed will be flat by Jun 11 and needs 480 mAh. If she leaves it alone it has 48% on Jul 1, since Vine dies on Apr 12. The warning is right if she also gives Vine the larger battery that it asks for.
6. **The download has no trip warnings.** With a trip from Apr 1 to Jun 30, the page says that Vine needs 444 mAh. The event on the eve says just "Vine: 200 mAh".

Also, a deep outline squeezes out the names. At 390 pixels wide, they're cut to a letter at 10 hops and gone at 12. On a desktop they're gone at 14.
