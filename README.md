# Greenhouse Relay Tree

Far greenhouse sensors reach the house by passing messages through nearer ones. This page shows whose battery dies first, and which readings vanish with it. It runs in the browser with no server, and keeps your garden there. It's written in Stet, whose pages are experimental, and has only been tried in Chromium.

    stet run --watch     # serves the page, and needs Node 22.15 or later
    stet prove           # proves its rules
    stet test --scripts  # runs its tests, and needs Chromium
    stet release         # writes the site to site/dist

## Using it

It opens on an example. Play with that, or choose **Start your own**.

- **Add a sensor** with its battery, its reporting interval and the quality of its link. To nest it, drag it onto its relay, press Alt, Shift and an arrow, or change **Reports to**. While its bed is empty, switch it off on its card.
- **Forecast** plays the months forward, as batteries die and traffic drops. On a phone, its picture starts large enough to read the names, so you may have to pan.
- **Traffic** has each sensor's forwarded messages, retries and drain. Set **Radio settings** there from your sensors' data sheet, since the starting figures are only guesses.
- **Links** has every pair that you've tried. Spare links that work give you **Moves that buy time**.
- **Calendar** plans a year of battery changes on the weekday that suits you, and around your trips, to print or download. When you change one, tell the page, here or on the sensor's card, and give the day if it wasn't today. Otherwise it runs the batteries down as the days pass.

Changes can be undone until you reload or edit in another tab, and the menu saves a copy to a file.

## Switching a sensor off

A relay that's off passes nothing on. The sensors behind it are silent from today, until you move them or switch it on. They go on sending, as they do behind a flat relay, and stay in the calendar. The silence is put down to the sensor just behind it, whose "relay is switched off", and the relay isn't named. The calendar has one warning, on screen and on paper, that lists every sensor that's on and has a relay that's off anywhere above it. While there's such a sensor and no move to offer, the only advice is to switch the relay on or use another.

**Switch off** and **Switch on** are on a sensor's card. Each is an edit that takes effect today, so enter any late battery changes first. While a sensor is off:

- It takes no readings, and its battery loses only its leak. It keeps its place, its links and its settings, and you can still edit it and mark a fresh battery.
- It's never a failure, even with a flat battery or no working link. The headline, the timeline and "Sensors heard" leave it out. The outline, the picture and Traffic's "Flat by" read "Off", and its card still says when its battery will have leaked away.
- It's in no round, shopping list, warning or download, and the others are planned without its readings.
- The forecast, the moves and the calendar take it to stay off. Switched on, it carries on with the charge that it has by then.

Being off is saved, copied and undone with the garden. New sensors, and those of old gardens, are on.

## Trips, sharing and marking

- **Trips** are added and removed in Calendar. One may last up to 365 days, and can't end before it begins or before today. Those that overlap or touch are listed apart, and planned as one. One that's over is neither listed nor marked in the months.
- **No round falls on a day away.** A change that would moves to the eve, which is the day before the trip. It waits for your first day back instead if the trip has begun, if the battery is full on the eve, or if it will last the trip and has over half of a fresh one's life left on the eve. To last, it needs charge on the morning that you're back.
- **A battery that won't last even so** is changed on your first day back too. The calendar warns of it, on screen and on paper, for each trip whose eve is in its twelve months. It lists as cut off only the sensors that the house would hear if every battery had charge. Until the trip begins, it gives the least capacity that would last if fitted on the eve.
- **Days early to share a round** is from 0 to 90. Rounds are planned earliest first, and a battery joins one if its own change, after any move for a trip, is at most that many days later, unless it has over half of a fresh one's life left. Its next change counts from that round. The cost is beside the shopping list.
- **Marking** the next round changes only the batteries that are ticked.

Trips and sharing are saved, copied, undone and replaced with the garden. The forecast and the moves ignore them, and you can still date a change on a day away.

The calendar's rules are for the sensors that are on, and the older ones give way like this. With no trips and no sharing, the rounds are as they always were.

| Rule | Gives way |
|-|-|
| No battery begins a day flat. | Only as a warning says, from its date until you're back. |
| A battery has your days to spare. | While you're away, up to the change on your first day back. And as before, when a change is overdue, or the margin is over half of the battery's life. |
| Changes fall on your weekday. | On a trip's eve and your first day back, and for a battery that joins a round that's off your weekday. And as before, when a change is overdue, or your weekday would waste over half of the battery. |
| A change waits for the last of your days that will do. | When it moves for a trip, or joins an earlier round. |
| No battery is taken out with over half of its life left. | Only on the eve of a trip that it wouldn't last. Never for sharing. |

## Its rules, and what's proved

The proofs cover the calculations in site/src/rules/, whenever those give an answer. It's only tested that the page hands them the right garden, day and sensors, and shows what they answer. The same goes for saving, undo, other tabs, the calendar file and the printout. test/print.mjs prints the calendar to PDF, and checks that no text overlaps, that each round is under its month's name on the same sheet, and that the footnote comes last.

### The forecast and the moves

| Rule | Proved | Only tested |
|-|-|-|
| A suggested move uses only a link that's marked as working, and always improves the earliest failure date. | Both of those. After the move, no sensor goes silent before the promised date. Every move over a working link that would improve the date is suggested, best first. Only the first silence counts, so a move may bring a later one forward. | That a move is judged again when you take it, and that none moves a sensor that's off, or goes under one. |
| A sensor goes silent as soon as any relay above it dies. | A sensor is heard on just the days when it and every relay above it are on, with some charge and a working link. The sensor that's blamed for a silence is on its route, and fails on the day and for the reason given. | Grouping the silences for the headline and the timeline. |
| Every forwarded reading is counted at each hop. | Each day, a sensor sends exactly its own readings and those that reach it. The house gets exactly the readings of the sensors that are heard. | The day's total of retries, and the timeline's bands. |
| Batteries run down as "What it assumes" says. | The retries, each day's drain and each morning's charge. A battery is at 0% from the day that it's said to be flat, and never before. | The other percentages. |
| The passing days only run the batteries down. | They change nothing but the date and the charges, which follow the forecast and never rise. A clock that's set back before the garden's last change alters nothing. | Reading today's date in your time zone, and that **Count from today** changes only the date. |

### The calendar

These proofs are about the sensors that are on, the days that are planned, and the trips whose eve is before the calendar's end. They take your links and switches to stay as they are, and every battery to drain as it does while none is flat. So a relay that you're warned of may last after all, if a sensor behind it dies first. And a sensor that's kept charged may still be silent, behind a broken link or a relay that's off.

| Rule | Proved | Only tested |
|-|-|-|
| If you follow the calendar, no battery begins a day flat, except as a warning says. | All of it. A battery that you aren't warned of has charge on the morning that you're back. The rounds are in order, and each lists a sensor at most once. | That the plan covers the twelve months, that the shopping list has every battery, and the counts of rounds and batteries. |
| A battery is changed in good time, but not wastefully. | On each day at home, after any round, it has your days to spare, or half of its life if that's less. None is taken out with over half of a fresh one's life left, except on the eve of a trip that it wouldn't last. | That a change waits for the last of your days that will do, and which batteries share a round. |
| Changes fall on your weekday. | Apart from today, a trip's eve and your first day back, you're sent out on another weekday only for a short-lived battery. Others join that round only if you allow sharing. A battery is short-lived if a fresh one lasts less than 12 days plus twice your days to spare, which is 26 days if you keep 7. | The weekday for short-lived batteries. |
| No round falls on a day away. | All of it, with trips that overlap or touch planned as one. A trip is refused just when it ends before it begins or before today, or lasts over 365 days. | Whether a change that could do either moves to the eve or waits, the reason for a refusal, the list of trips and the marks in the months. |
| You're warned only when no change at home could make a battery last a trip. | Neither the battery that's in, nor a fresh one of its size fitted on any day at home, would last. The warning's date is when one fitted on the eve goes flat, or the one that's in if the trip has begun. The capacity that it gives would last, and 1 mAh less wouldn't. | The wording, the sensors that it says are cut off, and that each warning shows once. |
| Marking a whole round on its day leaves the later rounds as they were, unless a battery has gone flat. | Nothing. | All of it, and that only the ticked batteries are marked. |
| With no trips and no sharing, the rounds are as they were before the page had those. | Nothing. | All of it. |

### Sensors that are off

| Rule | Proved | Only tested |
|-|-|-|
| A sensor that's off is never named as a failure, and is in no round. | It never goes silent or is blamed for a silence, is in no round, and gets no trip's warning. The first silence is the earliest among the sensors that are on, and there always is one if any is on. A sensor that's off sends and forwards nothing, and its battery only leaks. | That the headline, the timeline, "Sensors heard", the download, the warning about links and the lists of who is cut off leave it out. Its card still says if its battery is flat. |
| The calendar warns of the sensors behind a relay that's off. | Its list has just the sensors that are on and have a relay that's off anywhere above them, once each. | The wording, that it shows on screen and on paper, and the moves' advice. |
| Switching a sensor off and on again on the same day leaves the garden as it was. | Today's charges, links and settings are as they were, but the rule stops there: afterward you can't date a battery change before today, unless you undo both. Switching changes no other sensor. A form leaves the switch alone, and a new sensor is on. | That the button switches the right sensor, today, and that old gardens open with every sensor on. |
| With every sensor on, every answer is as it was before sensors had switches. | Nothing, beyond the other rules here. | That the earlier tests' answers are unchanged. |

### Your edits

| Rule | Proved | Only tested |
|-|-|-|
| An edit changes only what you asked for. | Adding, editing or moving a sensor alters no other, and the same goes for setting or removing a link. Removing a sensor always works, takes just it and its links, and hands its sensors to the relay above. Fitting batteries fills just those named. | Which names are free, that a refused form saves nothing, and the radio's form. |
| Lowering only a battery's capacity never makes it last longer. | Unless you change the charge, saving a form leaves the battery with the same share of its capacity, rounded down to a millionth of a mAh. | That the day it goes flat is then no later, and the form's notice about fitting. |
| A form saves just the fields that you changed. | That, for a sensor or a link, except that a new capacity also scales the charge. A sensor's form is never refused if it's filled in, its name is free, and its sensor and its relay exist, unless it moves the sensor. | What a sensor's form opens with, apart from its kind of battery, and that it can move a sensor. |
| Telling the page late about a battery change gives the same charges, forecast and calendar as telling it on the day. | You can give just the days from the garden's saved date up to today. On that day, the batteries that you name are full, and all the rest is as the passing days left it. | That the saved date is that of the last change, after an Undo or in a copy too, and that the page then shows the same as if you'd told it on the day. |
| A battery is never named as a kind that you didn't choose, except in a garden saved before kinds were kept. | A sensor's form opens on its kind and saves the one that you choose, whatever the capacity. Each line of the shopping list is the kind and capacity of a sensor in some round. | The wording of the names, the list's counts and order, and the kinds that old gardens get. |
| Every sensor's route leads to the house, with no loops. | This is checked on every change and on every file that's read. It's proved that no code gets round the check. | That a damaged file is refused. |
| A form never changes, removes or links to a sensor other than the one that you opened or chose. | A sensor's form changes no sensor with another id, and changes nothing if its sensor or its new relay has gone. A link's form changes no other pair's link. | That a new sensor doesn't get the id of one that has gone, that the form closes or asks you to choose again, and **Remove**. |
| An edit is never saved into a garden that replaced the one that you were editing. | Nothing. | All of it, for every form, and for each way of replacing the garden. |

The tests also compare the forecast, the moves and the calendar with slow, plain models. They do that on generated gardens with any radio figures and starting weekday, whose sensors have been moved and removed, with and without trips, sharing and sensors that are off.

## What it assumes

The brief leaves these open, and each has its limits.

- **The earliest failure is the first silence,** whether from a flat battery, a link that isn't working or a relay that's off. So a move that reconnects a silent sensor is suggested even if its new relay then dies much sooner. If two sensors fail on the same day, a move that saves only one isn't suggested.
- **A date is the first whole day of silence,** which is the day after a battery runs out. So with one day to spare, a battery may run out some hours before its change. Nor can the calendar keep up with one that lasts under a day. A failure that has begun by today reads "Already".
- **The browser's ordinary storage is enough.** A browser that's killed can lose the last minute's changes.
- A link's quality is the share of tries that get through, and is the same both ways. A message is tried until it does. Over a link that isn't working, it's tried once and lost. That goes for the calendar too, which warns of it.
- A battery pays for each try, for each message received and for sleeping, and leaks 2% of its capacity a year. Cold weather isn't modeled.
- **A new kind or capacity counts as the battery that's in the sensor today,** since the page can't tell a plan from a correction. So if you enter a larger battery for a trip before you've fitted it, the calendar drops rounds that the present one needs. The form tells you to wait, for as long as its kind or capacity differs from what it opened with.
- A battery is named by the kind that you chose, with its capacity if that isn't the usual one. In a garden or a copy from before kinds were kept, the kind is guessed from the capacity, and stays until you choose another.
- A sensor that's cut off goes on sending, and never finds another relay by itself.
- Time goes by whole days, and a sensor that's on works on any day that it begins with some charge. A sensor's readings a day are rounded down to a thousandth, which is 0.6% short for one that reports weekly.
- **A battery change can be dated from the garden's last change up to today,** since the page keeps no earlier past. A dated change counts as made on its own day, and any other edit on the day that you make it. Opening the page or saving a copy is no change. So enter late walks first, oldest first. Undo brings the earlier days back, until you reload or edit in another tab.
- **Full on the eve** means that the battery has lost nothing since it was fitted. So one that reads 99%, or that rounds up to 100%, is still changed on the eve of a trip that it won't last.
- A warning's capacity may be more than the form takes. It's left out if trips run on for about fifty years, in which any battery would leak away.
- A trip that's over stays in the saved garden, unlisted, so its ending is no change to the garden. Adding the same trip twice lists it once.
- The ticks start over after each marking, and whenever the next round's day or sensors change.
- On paper, a row of months that doesn't fit starts a new sheet, and a month that's longer than a sheet runs on under its name.
- The picture starts enlarged on a screen up to 640 pixels wide or 480 high. On a larger one it starts whole, however small the names.
- The page can't see your calendar app, so a new file cancels none of the last one's events. Each event says when it was planned. Import the file into a calendar of its own, and empty that first.
- A form saves only the fields that you changed, so one that's left open takes back neither the passing days nor another tab's edits. If both tabs change the same field, the later save wins. Unless you also change the charge, a new capacity keeps the battery's exact share, never rounded up.
- A form closes unsaved once its sensor has gone, by a removal or an Undo in any tab. If you only chose that sensor in the form, you choose again. A tab that sleeps through both a removal and its undoing keeps its form. Sensors are told apart by ids that are partly random, so the chance that a new one is taken for one that has gone is at most 1 in 4 million.
- Replacing the garden, or undoing or redoing that, closes any open form unsaved, in every tab. A tab that sleeps through both a replacement and its undoing keeps its form, since it wakes to the same garden.
- A tab that has missed another's save turns down your next change, shows the newer garden, and asks you to try again.
- If the garden is dated after today, the page warns you, there's no day for a battery change, and the calendar plans from the garden's date. **Count from today** keeps its charges and changes its date.
- Switching a sensor off and on again still counts as a change, so afterward you can't date a battery change before that day. Undo brings the earlier days back.
- A card's "Relays for" lists the sensor's whole branch, on or off, since each keeps its place.
- Removing a relay hands its sensors to the one above, where they're silent unless they have a working link.

## Known limits

- A sensor that's already silent, even behind a relay that's off, takes the headline from the next battery to die.
- The download has no trip warnings.
- A deep outline squeezes the names, most of all on a phone.
- A folded branch hides a sensor that's added under it, and may stay folded in the next garden.

## The code

site/src/rules/ has the rules and their claims, with no vars or views, and its proofs/ has the longer lemmas. Beside it, garden.stet, playback.stet and selection.stet hold the state, and views/ draws it. test/ has the script that prints, with its helpers for Chromium and for reading a PDF.

The page uses Stet's look, tree_view, data_table, zoomable, undo, uploads, icons, dialog, toasts, tabs, menus, tooltips and shortcuts. It leaves out sortable, since tree_view does the dragging; panes, since the page scrolls as a whole and becomes one column on a phone; and combobox, since a plain select suits a garden's short list of sensors. Stet has no part for charts, so the timeline is drawn here.
