# Greenhouse Relay Tree

Far greenhouse sensors reach the house by passing messages through nearer ones. This page shows whose battery dies first, and which readings vanish with it. It runs in the browser with no server, and keeps your garden there. It's written in Stet, whose pages are experimental, and has only been tried in Chromium.

    stet run --watch    # serves the page, and needs Node 22.15 or later
    stet prove          # proves its rules
    stet test           # runs its tests, and needs Chromium
    stet release        # writes the site to site/dist

## Using it

It opens on an example. Play with that, or choose **Start your own**.

- **Add a sensor** with its battery, its reporting interval and the quality of its link. To nest it, drag it onto its relay, press Alt, Shift and an arrow, or change **Reports to**. While its bed is empty, switch it off on its card.
- **Forecast** plays the months forward, as batteries die and traffic drops. On a phone, its picture starts large enough to read the names, so you may have to pan.
- **Traffic** has each sensor's forwarded messages, retries and drain. Set **Radio settings** there from your sensors' data sheet, since the starting figures are only guesses.
- **Links** has every pair that you've tried. Spare links that work give you **Moves that buy time**.
- **Calendar** plans a year of battery changes on the weekday that suits you, and around your trips, to print or download. When you change one, tell the page, here or on the sensor's card, and give the day if it wasn't today. Otherwise it runs the batteries down as the days pass.

Changes can be undone until you reload or edit in another tab, and the menu saves a copy to a file.

## Switching a sensor off

**Open question: should a relay that's off still pass messages on?** The ticket doesn't say. Its battery loses only its leak, so the page takes it that it doesn't. The sensors behind it are silent from today, until you move them or switch it on. They go on sending, as they do behind a flat relay, and stay in the calendar. The silence is put down to the sensor just behind it, whose "relay is switched off", and the relay isn't named.

**Switch off** and **Switch on** are on a sensor's card. Each is an edit that takes effect today, so enter any late battery changes first. While a sensor is off:

- It takes no readings, and its battery loses only its leak. It keeps its place, its links and its settings, and you can still edit it and mark a fresh battery.
- It's never a failure, even with a flat battery or no working link. The headline, the timeline and "Sensors heard" leave it out. The outline, the picture and Traffic's "Flat by" read "Off", and its card still says when its battery will have leaked away.
- It's in no round, shopping list, warning or download, and the others are planned without its readings. A trip's warning doesn't list it, or those behind it, as cut off.
- The forecast, the moves and the calendar take it to stay off. Switched on, it carries on with the charge that it has by then.

Being off is saved, copied and undone with the garden. New sensors, and those of old gardens, are on.

## Trips, sharing and marking

- **Trips** are added and removed in Calendar. One may last up to 365 days, and can't end before it begins or before today. Those that overlap or touch are listed apart, and planned as one. One that's over is neither listed nor marked in the months.
- **No round falls on a day away.** A change that would moves to the eve, which is the day before the trip. It waits for your first day back instead if the trip has begun, if the battery is full on the eve, or if it will last the trip and has over half of a fresh one's life left on the eve. To last, it needs charge on the morning that you're back.
- **A battery that won't last even so** is changed on your first day back too. The calendar warns of it, on screen and on paper, for each trip whose eve is in its twelve months. Until the trip begins, it gives the least capacity that would last if fitted on the eve.
- **Days early to share a round** is from 0 to 90. Rounds are planned earliest first, and a battery joins one if its own change, after any move for a trip, is at most that many days later, unless it has over half of a fresh one's life left. Its next change counts from that round. The cost is beside the shopping list.
- **Marking** the next round changes only the batteries that are ticked.

Trips and sharing are saved, copied, undone and replaced with the garden. The forecast and the moves ignore them, and you can still date a change on a day away.

The calendar's rules are for the sensors that are on, and the older ones give way like this. With no trips and no sharing, the rounds are as they always were.

| Rule | Gives way |
|-|-|
| No battery begins a day flat. | Only as a warning says, from its date until you're back. |
| A battery has your days to spare. | While you're away, up to the change on your first day back. And as before, when a change is overdue, or the margin is over half of the battery's life. |
| Changes fall on your weekday. | On a trip's eve and your first day back, and for a battery that joins a round that's off your weekday. And as before, when a change is overdue, or your weekday would waste over half of the battery. |
| A change waits for the last of your days that will do. | When it moves for a trip, or joins an earlier round. |
| No battery is taken out with over half of its life left. | Only on the eve of a trip that it wouldn't last. Never for sharing. |

## Its rules, and what's proved

| Rule | Proved | Only tested |
|-|-|-|
| A suggested move uses only a link that's marked as working, and always improves the earliest failure date. | Both of those, and that the best is listed first. After the move, the full forecast silences no sensor before the promised date. Every move over a working link that makes no loop is tried, and is suggested if it helps. | That a move is judged again when you take it, and that none moves a sensor that's off, or goes under one. |
| A sensor goes silent as soon as any relay above it dies. | On any day, a sensor is reporting just when it and every relay above it are on, and have some charge and a working link. The sensor that's blamed for a silence is on its route, and fails on that day in the way that's given. | Grouping the silences for the headline and the timeline. |
| Every forwarded reading is counted at each hop. | On any day, a sensor's messages are exactly the readings that start at it or get as far as it. The readings that reach the house are exactly those of the sensors that are on and aren't silent. | The day's total of retries, and the timeline's bands. |
| Batteries run down as "What it assumes" says. | The retries and each day's drain. Each morning's charge is the last one's less that drain, and a battery is empty, and at 0%, just from its flat day. | The other percentages. |
| If you follow the calendar, no battery begins a day flat, except as a warning says. | That, for every sensor that's on and every day that's planned, at the drain that it has with no battery flat, and the links and switches as they are. A battery that you aren't warned of has charge on the morning that you're back. On every day at home, once its round is done, a battery has your days to spare, or half of its life if that's less. None is taken out with over half of a fresh one's life left, except on the eve of a trip that it wouldn't last. The rounds are in order, and list a sensor at most once. | That the plan covers the twelve months, that the list has every battery to buy, and the cost. |
| No round falls on a day away. | That, and that the trips are planned as just their days, with those that overlap or touch as one. A trip is refused just when it ends before it begins or before today, or lasts over 365 days. | Whether a change that could do either moves to the eve or waits, the reason for a refusal, and the list and the marks in the months. |
| You're warned only when no change at home could make a battery last. | That neither the battery that's in, nor one that's fitted on any day at home, would last. The date is that of a battery fitted on the eve, or of the one that's in if the trip has begun. The capacity would last, with its own leak, and 1 mAh less wouldn't. | The wording, the sensors that are cut off, and that each warning shows once. |
| Changes fall on your weekday. | With no sharing, for every change after today that isn't on a trip's eve or your first day back, if a fresh battery lasts at least twice your days to spare, plus 12 days. With sharing, any other round that's off your weekday has a battery with a shorter life than that. | The weekday for shorter lives, that a change waits for the last of your days that will do, and which batteries share a round. |
| Marking a whole round on its day leaves the later rounds as they were, unless a battery has gone flat. With no trips and no sharing, the rounds are as before. | Nothing. | Both, by living through generated gardens a day at a time. That only the ticked batteries are marked. |
| A sensor that's off is never named as a failure, and is in no round. | It's given no silence, is blamed for none, never shows as flat or cut off, and is in no round and no trip's warning. The first silence is the earliest of those that are on, and there's none just when none is on. It sends and forwards nothing, and its battery loses just its leak. | That the headline, the timeline, "Sensors heard", the download, the warning about links and the lists of who is cut off leave it out. |
| Switching a sensor off and on again on the same day leaves the garden as it was. | That, for the garden as it is today. Switching changes nothing but that sensor's switch. A form leaves the switch as it is, and a new sensor is on. | That the button switches the right sensor, today, and that old gardens open with every sensor on. |
| With every sensor on, every answer is as before. | Nothing, beyond the other rules here. | By the earlier examples and models, whose answers are unchanged. |
| Every sensor's route leads to the house, with no loops. | This is checked at run time, on every change and on every file that's read, and it's proved that no code gets round the check. | That a damaged file is refused. |
| Telling the page late about a battery change gives the same charges, forecast and calendar as telling it on the day. | A change is taken just for a day from the garden's date up to today. On that day, the batteries that you name are full, and all the rest is as the passing days left it. No other battery gains any charge. | That the garden's date is that of its last change, after an Undo or in a copy too, and that the page then shows the same as if you'd told it on the day. |
| A battery is never named as a kind that you didn't choose, except in a garden saved before kinds were kept. | A sensor's form opens on its kind. It saves the kind that you choose, and a new capacity alone leaves the kind as it is. Each line of the shopping list is the kind and capacity of a sensor in some round. | The wording of the names, the list's counts and order, and the kinds that old gardens get. |
| An edit is never saved into a garden that replaced the one that you were editing. | Nothing. | All of it, for every form, and for each way of replacing the garden. |
| An edit changes only what you asked for. | Adding, editing or moving a sensor alters no other. Removing one always works, takes just it and its links, and hands its sensors up. Setting or removing a link alters no other. Fitting batteries fills all those named, and changes nothing else. A form for a sensor or a link saves the fields that you changed, and leaves the others as they are by then. A full form with a free name and a relay that exists is never refused, unless it moves a sensor. | What a sensor's form opens with, apart from its kind of battery, that it can move a sensor, which names are free, that a refused form saves nothing, and the radio's form. |
| The passing days only run the batteries down. | They change nothing but the date and the charges, which become those of the forecast and never rise. A clock that's set back before the garden's saved date changes nothing. | Reading today's date in your time zone, and that **Count from today** changes only the date. |

The proofs are about calls that return, and stop at site/src/rules/. So it's only tested that the page passes the rules the right garden, forecast, day and sensors, and draws their answers. The same goes for saving, undo, other tabs, the calendar file and what's on the printout. How that falls on sheets of paper isn't tested.

The tests also compare the forecast, the moves and the calendar with slow, plain models. They do that on generated gardens with any radio figures and starting weekday, whose sensors have been moved and removed, with and without trips, sharing and sensors that are off.

## What it assumes

The brief leaves these open, and each has its limits.

- **The earliest failure is the first silence,** whether from a flat battery, a link that isn't working or a relay that's off. So a move that reconnects a silent sensor is suggested even if its new relay then dies much sooner. If two sensors fail on the same day, a move that saves only one isn't suggested.
- **A date is the first whole day of silence,** which is the day after a battery runs out. So with one day to spare, a battery may run out some hours before its change. Nor can the calendar keep up with one that lasts under a day. A failure that has begun by today reads "Already".
- **The browser's ordinary storage is enough.** A browser that's killed can lose the last minute's changes.
- A link's quality is the share of tries that get through, and is the same both ways. A message is tried until it does. Over a link that isn't working, it's tried once and lost. That goes for the calendar too, which warns of it.
- A battery pays for each try, for each message received and for sleeping, and leaks 2% of its capacity a year. Cold weather isn't modeled.
- A battery is named by the kind that you chose, with its capacity if that isn't the usual one. In a garden or a copy from before kinds were kept, the kind is guessed from the capacity, and stays until you choose another.
- A sensor that's cut off goes on sending, and never finds another relay by itself.
- Time goes by whole days, and a sensor that's on works on any day that it begins with some charge. A sensor's readings a day are rounded down to a thousandth, which is 0.6% short for one that reports weekly.
- **A battery change can be dated from the garden's last change up to today,** since the page keeps no earlier past. A dated change counts as made on its own day, and any other edit on the day that you make it. Opening the page or saving a copy is no change. So enter late walks first, oldest first. Undo brings the earlier days back, until you reload or edit in another tab.
- **Full on the eve** means that the battery has lost nothing since it was fitted. So one that reads 99%, or that rounds up to 100%, is still changed on the eve of a trip that it won't last.
- A warning's capacity may be more than the form takes. It's left out if trips run on for about fifty years, in which any battery would leak away.
- A trip that's over stays in the saved garden, unlisted, so its ending is no change to the garden. Adding the same trip twice lists it once.
- The ticks start over after each marking, and whenever the next round's day or sensors change.
- The picture starts enlarged on a screen up to 640 pixels wide or 480 high. On a larger one it starts whole, however small the names.
- The page can't see your calendar app, so a new file cancels none of the last one's events. Each event says when it was planned. Import the file into a calendar of its own, and empty that first.
- A form saves only the fields that you changed, so one that's left open takes back neither the passing days nor another tab's edits. If both tabs change the same field, the later save wins. A new capacity keeps the battery's percentage.
- Replacing the garden, or undoing or redoing that, closes any open form unsaved, in every tab. A tab that sleeps through both a replacement and its undoing keeps its form, since it wakes to the same garden.
- A tab that has missed another's save turns down your next change, shows the newer garden, and asks you to try again.
- If the garden is dated after today, the page warns you, there's no day for a battery change, and the calendar plans from the garden's date. **Count from today** keeps its charges and changes its date.
- Switching a sensor off and on again still counts as a change, so afterward you can't date a battery change before that day. Undo brings the earlier days back.
- A card's "Relays for" lists the sensor's whole branch, on or off, since each keeps its place.
- Removing a relay hands its sensors to the one above, where they're silent unless they have a working link.

## The code

site/src/rules/ has the rules and their claims, with no vars or views, and its proofs/ has the longer lemmas. Beside it, garden.stet, playback.stet and selection.stet hold the state, and views/ draws it.

The page uses Stet's look, tree_view, data_table, zoomable, undo, uploads, icons, dialog, toasts, tabs, menus, tooltips and shortcuts. It leaves out sortable, since tree_view does the dragging; panes, since the page scrolls as a whole and becomes one column on a phone; and combobox, since a plain select suits a garden's short list of sensors. Stet has no part for charts, so the timeline is drawn here.
