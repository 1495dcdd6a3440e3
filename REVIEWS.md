# Reviews

## Jan 8, 2027, at a28d9ab

One small bug. I found no wrong date, no lost data and no panic.

In each case below, today is Mar 1, 2027. The small garden is the tests' (Shed, Vine, Fern and Pond), saved today with full batteries unless the case says otherwise.

### What I tried

All of it was on the built page, in Chromium.

- 188 generated gardens, some at the forms' limits, with switches, passing days, late battery changes, trips, moves, marking, edits, removals and Undo. In all 2,632 states, the outline, the headline, the moves, the rounds and the warnings' dates and capacities agreed with a separate day-by-day model. So did the downloads that I sampled.
- Two tabs, a frozen tab, full storage, 130 Undos, and copies that were cut short, had a loop, or were dated in the years 1 and 9000.
- Odd names and numbers, five languages, three time zones, the print view and a phone's width.
- 200 sensors with 793 links, and a chain of 200. They open in about a second or less, and a switch takes 0.6 s at most.

### Bug

**1. A trip's warning lists sensors as cut off that are behind a relay that's off.**

- Input: in the small garden, switch Shed off. In Calendar, add a trip from Jul 1 to Aug 31.
- Right answer: "Vine won't last your trip: flat by Aug 11, 2027. It needs at least 304 mAh." README.md says of a sensor that's off that "A trip's warning doesn't list it, or those behind it, as cut off", and Fern is behind Shed. The outline already has Fern as silent, and a larger battery in Vine would bring none of its readings back.
- The page says: "Vine won't last your trip: flat by Aug 11, 2027, cutting off Fern. It needs at least 304 mAh."
- The example does it too. With Potting shed off and a trip from Apr 1 to Sep 30, Tomato house is said to cut off Chili bench, Polytunnel and Melon frame.

### For the owner to decide

These look deliberate, or README.md allows them, but each could hurt her.

1. **Switching off and on again stops her from dating a battery change.** The garden was saved on Jan 8. She switches Fern off and on, and dates Vine's change Feb 6. That's refused with "You can only give Mar 1, 2027", though the ticket says that the garden is left as it was. If she marks it today instead, the page plans Apr 3 for a battery that's flat by Mar 20. Adding a trip does the same, and after a reload Undo can't help.
2. **A sensor behind a relay that's off takes over the headline and the moves.** With Pond at 1%, the headline is "Pond dies first, on Mar 4, 2027". Switch Vine off, and it's "Fern is silent" for as long as that lasts, with no countdown for Pond. If two sensors report to the relay that's off, no move is offered, even when each has a working link to the house.
3. **The printed calendar doesn't say that a relay is off.** With Shed off, it sends her out ten times for Vine, whose readings can't reach the house. It does warn of a link that isn't working.
4. **A move that "buys time" can kill a battery sooner.** In the example, switch Orchid house off. "Rain barrel under Melon frame" is offered as "+68 days". It reconnects one sensor, but brings the next loss, of Potting shed's whole branch, forward from May 15 to May 8. The page doesn't say so.
5. **A trip's warning can be a false alarm.** With a trip from Mar 2 to Jun 30, she's told that Shed will be flat by Jun 11 and needs 480 mAh. If she leaves it alone it has 48% on Jul 1, since Vine dies on Apr 12. The warning is right if she also gives Vine the larger battery that it asks for.
6. **The download has no trip warnings.** With a trip from Apr 1 to Jun 30, the page says that Vine needs 444 mAh. The event on the eve says just "Vine: 200 mAh".

Also, a deep outline squeezes out the names. At 390 pixels wide, they're cut to a letter at 10 hops and gone at 12. On a desktop they're gone at 14.

## Jan 8, 2027, second review, at 56ac846

Two more bugs. I found no wrong date and no panic. The code is as it was for the review above, so its bug is still open. Today and the small garden are as above.

### What I tried

All of it was on the built page, in Chromium 156, where the first review didn't look.

- Printing to PDF on A4 and Letter, and looking at the sheets. Also from dark mode, which prints light.
- Forms left open in a tab that's frozen, or left and reached again by Back, while another tab removes and adds sensors.
- Living through the calendar in 38 generated gardens with short trips and sharing, marking each of 543 rounds on its day. The later rounds never changed, and no sensor was silent on a day that I looked.
- Dragging, moving by keys, folded branches, Ctrl+Z inside a form, editing during Play, and sorting the tables with 60 sensors.
- Dates typed key by key (Feb 30, the year 20277), a click straight from a half-edited field, blocked or cleared storage, a saved garden that can't be read, and opening the same copy twice.

### Bugs

**1. The printed calendar has its footnote printed across the rounds.**

- Input: open the page on the example, choose Calendar, and print it on A4 or Letter with the default margins. I printed to PDF.
- Right answer: every round can be read, with the footnote under the last month. README.md offers the calendar "to print". It says that the sheets aren't tested, but no owner would want one line on top of another.
- The page prints "Keeping every sensor alive keeps the relays busy…" through December and January on the second sheet. On A4 it covers the Dec 4 round (Polytunnel and Orchid house) and Jan 22 (Melon frame). On Letter it covers Dec 18 (Tomato house), Dec 25 (Potting shed) and Jan 29's Rain barrel.
- The footnote fell on the months in all ten printouts that I looked at, which include the small garden, and the example with a trip. The screen's print view doesn't show it, since it has no sheets.
- With a long calendar, months overprint each other too. Take the small garden's radio and 30 sensors under the house, where "Tomato bed n" has a CR2032 at (30 + n)%, a link of (60 + n)% and a reading every 2 + (n mod 5) minutes. On Letter, the Oct 30 round is printed inside January's box and over its heading, so it reads as January's "Sat 30".

**2. A form for a removed sensor saves into a different sensor, if its tab was asleep.**

- Input: in the small garden, open Pond's form, and enter 5 minutes and a charge of 10%. Leave that tab for another address, or let the browser freeze it. In a second tab, remove Pond, and add Well under the house (15 minutes, a 90% link, a full AA pair). Return to the first tab, by Back if you left it, and press Save.
- Right answer: the form closes unsaved, as it does if the tab stays awake, and Well is untouched. README.md says that "An edit changes only what you asked for", and that a tab that has missed another's save turns down your next change.
- The form stays open with no warning. Its heading changes to "Well", while its fields still say "Pond" and 600 mAh. Save gives Well a reading every 5 minutes and 10% charge. Remove, in the same form, deletes Well.
- A link's form does it too, and then a move is suggested over a link that she never tried. Start with a 60% link from Fern to Pond that isn't working, open its form, and switch on "This link works". After the same steps, Save makes a working 60% link from Fern to Well, and the page offers "Fern under Well", "+124 days".

### For the owner to decide

1. **Planning a larger battery for a trip drops the changes that the present one needs.** With a trip from Jul 1 to Aug 31, Vine "needs at least 304 mAh", but the shopping list and the eve's round still have only its 200 mAh size. If she chooses a CR2450 in Vine's form to put that right, the page takes it as fitted today. The Apr 3 and May 8 rounds go, and Vine's next is Jun 26, though the battery that's really in it is flat by Apr 12. Nothing tells her to wait until she has fitted it.
2. **Correcting a capacity downward can postpone a failure.** A new capacity keeps the percentage, but that's rounded up. With 0.6 mAh left in Pond, which reads 1%, the headline is "Pond dies first, on Mar 3, 2027". Change its capacity from 600 to 550, and it's Mar 16.
3. **A trip's warning lists sensors as cut off that a broken link has silenced already.** Mark the link from the house to Shed as not working, and add a trip from Jul 1 to Aug 31. Vine's warning says "cutting off Fern". It's like the first review's bug, though README.md doesn't rule this one out, and the calendar does warn of the link.

Also, a folded branch hides more than she folded. Fold Shed and add a sensor under it, and the outline doesn't show the new one. Load the example then, and it opens with Porch folded, hiding the Potting shed that the headline names.
