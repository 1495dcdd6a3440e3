# Greenhouse Relay Tree

Far greenhouse sensors reach the house by passing messages through nearer ones. This page shows whose battery dies first and which readings vanish with it, suggests moves that postpone that day, and plans a year of battery changes. It runs in your browser with no server, and keeps your garden there. It's written in Stet, whose pages are experimental, and has only been tried in Chromium.

## Your first forecast

Run this, which needs Node 22.15 or later, and open the address that it prints.

    stet run --watch

The page opens on an example garden, which gives these figures on whatever day you first open it.

1. The top of the page says "75 days to go", and that Potting shed dies first.
2. Under **Moves that buy time**, the first move is "Tomato house under Porch", for "+43 days". Press its **Move** button.
3. There are now "118 days to go", and Tomato house dies first.
4. Open **Calendar** to see when to change each battery, and what to buy.

## Your own garden

1. Choose **Start your own**, or **Start an empty garden** in the menu.
2. Add each sensor with its battery, its reporting interval and the quality of its link. To nest it, drag it onto its relay, press Alt, Shift and an arrow, or change **Reports to**.
3. In **Traffic**, which has each sensor's messages, retries and drain, copy **Radio settings** from your sensors' data sheet. The starting figures are only guesses.
4. In **Links**, add the spare links that you've tried, so that the page has moves to suggest.
5. In **Forecast**, press **Play** to watch batteries die and traffic drop.
6. In **Calendar**, choose your weekday and add your trips, and then print or download the plan. Each round is one walk to change batteries.
7. When you change a battery, tell the page, in Calendar or on the sensor's card, and give the day if it wasn't today. Otherwise it runs the batteries down as the days pass.

Click a sensor to see its card, where you can also switch it off while its bed is empty. You can undo changes until you reload or edit in another tab, and the menu saves a copy to a file.

## Rules that always hold, and what's proved

The proofs cover the calculations, whenever those give an answer. It's only tested that the page hands them the right garden, day and sensors, and shows and words what they answer. The same goes for saving, undo, other tabs, the download and the printout. Tests also compare the forecast, the moves and the calendar with slow, plain models, on generated gardens.

### The forecast and the moves

- **A suggested move uses only a link that's marked as working, and always improves the earliest failure date.** That's proved. So is that no sensor then goes silent before the promised date, and that every such move is suggested, best first. It's only tested that a move is judged again when you take it, and that none moves a sensor that's off or goes under one.
- **A sensor goes silent as soon as any relay above it dies.** It's proved to be heard on just the days when it and every relay above it are on, with some charge and a working link. The sensor that's blamed is proved to be on its route, and to fail on the day and for the reason given. Grouping the silences for the headline, the timeline and the moves' advice is only tested.
- **Every forwarded reading is counted at each hop.** It's proved that a sensor sends exactly its own readings and those that reach it, and that the house gets exactly those of the sensors that are heard. The day's total of retries and the timeline's bands are only tested.
- **Batteries run down as [Batteries and links](#batteries-and-links) says.** The retries, each day's drain and each morning's charge are proved. So is that a battery reads 0% from the day that it's said to be flat, and never before. The other percentages are only tested.
- **The passing days only run the batteries down.** It's proved that they change nothing but the date and the charges, which follow the forecast and never rise, and that a clock set back before the garden's last change alters nothing. Reading today's date in your time zone is only tested, and so is **Count from today**.
- **A sensor that's off is never a failure, even with a flat battery or no working link.** It's proved that it sends and forwards nothing, only leaks, never goes silent or takes the blame, is in no round, and gets no trip's warning. The first silence is proved to be the earliest among the sensors that are on, and to exist if any is on. It's only tested that the headline, the timeline, "Sensors heard", the download and the lists of who is cut off leave it out.

### The calendar

These proofs are about the sensors that are on, the days that are planned, and the trips whose eve, the day before you leave, is before the calendar's end. They take your links and switches to stay as they are, and every battery to drain as it does while none is flat. So a relay that you're warned of may last after all, if a sensor behind it dies first.

- **If you follow the calendar, no battery begins a day flat,** except as a warning says, from its date until you're back. That's proved, and so is that any other battery has charge on the morning that you're back, and that the rounds are in order and list a sensor at most once each. It's only tested that the plan covers the twelve months, and that the shopping list and the cost count every battery.
- **A battery is changed in good time, but not wastefully.** It's proved that on each day at home, after any round, it has your days to spare, or half of its life if that's less. It's also proved that none is taken out with over half of a fresh one's life left, except on the eve of a trip that it wouldn't last. Its exact day, and which batteries share a round, are only tested.
- **Changes fall on your weekday.** It's proved that apart from today, a trip's eve and your first day back, you're sent out on another weekday only for a short-lived battery, and that others join that round only if you allow sharing. A battery is short-lived if a fresh one lasts less than 12 days plus twice your days to spare. The weekday for those is only tested.
- **No round falls on a day away.** That's proved, and so is that a trip is refused just when it ends before it begins or before today, or lasts over 365 days. The list of trips, their marks in the months, and whether a change that could do either moves to the eve or waits are only tested.
- **You're warned of a trip only when no change at home could make a battery last it.** That's proved. So is the warning's date, which is when a battery fitted on the eve goes flat, or the one that's in if the trip has begun. Until then it gives a capacity, and it's proved that this would last and 1 mAh less wouldn't. Whom it lists as cut off, and that it shows once, are only tested.
- **You're warned if a link or a switch silences a sensor,** since no battery would help. One warning lists those that are on and have no working link. The next lists those that are on and have a relay that's off anywhere above them. Each list is proved to have just those sensors, once each.
- **Marking a whole round on its day leaves the later rounds as they were,** unless a battery has gone flat. This is only tested.

### Your edits

- **An edit changes only what you asked for.** It's proved that adding, editing, moving or switching a sensor alters no other, that the same goes for setting or removing a link, and that fitting batteries fills just those named. Removing a sensor is proved always to work, to take just it and its links, and to hand its sensors to the relay above. Which names are free, and that a refused form saves nothing, are only tested.
- **A form saves just the fields that you changed,** so one that's left open takes back neither the passing days nor another tab's edits. That's proved for a sensor or a link, except that a new capacity also scales the charge. It's also proved that a form leaves the switch alone, and that a new sensor is on. A sensor's form is proved never to be refused if it's filled in, its name is free, and its sensor and its relay exist, unless it moves the sensor. Such a move, the radio's form, and what a form opens with, apart from its kind of battery, are only tested.
- **Lowering only a battery's capacity never makes it last longer.** It's proved that unless you change the charge, the battery keeps its share of its capacity, rounded down to a millionth of a mAh. That it then goes flat no later is only tested.
- **Telling the page late about a battery change gives the same answers as telling it on the day.** It's proved that you can give just the days from the garden's saved date up to today, and that on that day the batteries that you name are full and the rest is as the passing days left it. It's only tested that the saved date is that of the last change, and that the page then shows the same.
- **Switching a sensor off and on again on the same day leaves today's charges, links and settings as they were.** That's proved.
- **A battery is never named as a kind that you didn't choose,** except in an old garden. It's proved that a sensor's form opens on its kind and saves the one that you choose, and that each line of the shopping list is the kind and capacity of a sensor in some round. The list's order is only tested.
- **Every sensor's route leads to the house, with no loops.** This is checked on every change and on every file that's read, and it's proved that no code gets round the check. That a damaged file is refused is only tested.
- **A form never changes, removes or links to a sensor other than the one that you opened or chose.** It's proved that a sensor's form changes no sensor with another id, and nothing if its sensor or its new relay has gone, and that a link's form changes no other link. The rest, including **Remove**, is only tested. Ids are partly random, so a new sensor is taken for one that has gone at most 1 time in 4 million.
- **An edit is never saved into a garden that replaced the one that you were editing.** This is only tested.
- **Old gardens and copies still open.** One that was saved without switches, trips or sharing has every sensor on, no trips and no sharing. One without kinds of battery has each kind guessed from its capacity, until you choose another. This is only tested.

## The other rules

### Batteries and links

- Time goes by whole days, and a sensor that's on works on any day that it begins with some charge. Its readings a day are rounded down to a thousandth.
- A battery pays for each try, for each message received and for sleeping, and leaks 2% of its capacity a year.
- A link's quality is the share of tries that get through, both ways. A message is tried until it does, but over a link that isn't working it's tried once and lost.
- A sensor that's cut off goes on sending, stays in the calendar, and never finds another relay by itself. If you remove a relay, its sensors are silent unless they have a working link to the one above.
- A battery is named by its kind, with its capacity if that isn't the usual one. A new kind or capacity counts as the battery that's in the sensor today, so entering one too soon drops rounds that the present one needs. While either differs from what the form opened with, it tells you to wait until you've fitted it.

### Failures and dates

- The earliest failure is the first silence, whether from a flat battery, a link that isn't working or a relay that's off. Only that counts for a move, so one may bring a later silence forward, and one that saves only one of two sensors that fail on the same day isn't suggested.
- A date is the first whole day of silence, which is the day after a battery runs out. A failure that has begun by today reads "Already".
- You can date a battery change from the garden's last change up to today, even on a day away. A dated change counts as made on its own day, and any other edit on the day that you make it, even switching a sensor off and on again. Opening the page or saving a copy is no change. So enter late changes first, oldest first, or use Undo to bring the earlier days back.
- If the garden is dated after today, the page warns you, takes no battery change, and plans from the garden's date. **Count from today** changes only its date.

### Sensors that are off

- Switching takes effect today. The forecast, the moves and the calendar take a sensor to stay off, and once it's on again it carries on with the charge that it has by then.
- It keeps its place, its links and its settings, and you can still edit it and mark a fresh battery. A card's "Relays for" lists the whole branch, on or off.
- The outline, the picture and Traffic's "Flat by" read "Off", and its card still says when its battery will have leaked away.
- The sensors behind it are silent from today. That's put down to the sensor just behind it, whose "relay is switched off", and the relay isn't named. While there's such a sensor and no move to offer, the only advice is to switch the relay on or use another.

### Rounds and trips

- A change waits for the last of your weekdays that leaves your days to spare, or is due today if that has passed. If this would waste over half of the battery, your weekday gives way, and the days to spare are cut to half of its life at most.
- A change that would fall on a day away moves to the eve. It waits for your first day back instead if the trip has begun, if the battery has lost nothing at all by the eve, or if it will last the trip and has over half of a fresh one's life left on the eve. To last, it needs charge on the morning that you're back.
- A battery that won't last even so is changed on your first day back too. Its warning lists as cut off only the sensors that the house would hear if every battery had charge. Its capacity may be more than the form takes, and is left out if trips run on for about fifty years, in which any battery leaks away.
- Trips that overlap or touch are listed apart, and planned as one. The same trip added twice is listed once. One that's over stays in the saved garden, neither listed nor marked, so its ending is no change. The forecast and the moves ignore trips and sharing.
- **Days early to share a round** is from 0 to 90. Rounds are planned earliest first, and a battery joins one if its own change, after any move for a trip, is at most that many days later, unless it has over half of a fresh one's life left. Its next change counts from that round. The cost is beside the shopping list.
- Marking the next round changes only the batteries that are ticked. The ticks start over after each marking, and whenever that round's day or sensors change.
- The calendar's warnings show on screen and on paper. On paper, no text overlaps and the footnote comes last. A row of months that doesn't fit starts a new sheet, and a month that's longer than a sheet runs on under its name.
- A new download cancels none of the last one's events, though each says when it was planned. So import it into a calendar of its own, and empty that first.

### Saving, forms and other tabs

- Switches, trips and sharing are saved, copied, undone and replaced with the garden.
- If two tabs change the same field, the later save wins. A tab that has missed another's save turns down your next change, shows the newer garden, and asks you to try again.
- A form closes unsaved, in every tab, once its sensor has gone or the garden has been replaced, even by Undo or Redo. If you only chose that sensor in the form, you choose again. A tab that sleeps through both such a change and its undoing keeps its form.

## Known limits

- A sensor that's already silent, even behind a relay that's off, takes the headline from the next battery to die.
- The download has no trip warnings.
- With one day to spare, a battery may run out some hours before its change, and the calendar can't keep up with one that lasts under a day. Cold weather isn't modeled.
- A deep outline squeezes the names, most of all on a phone.
- A folded branch hides a sensor that's added under it, and may stay folded in the next garden.
- The picture starts enlarged on a screen up to 640 pixels wide or 480 high, so you may have to pan. On a larger one it starts whole, however small the names.
- A browser that's killed can lose the last minute's changes.

## The code

    stet prove           # proves the rules
    stet test --scripts  # runs the tests, and needs Chromium
    stet release         # writes the site to site/dist

site/src/rules/ has the calculations and their claims, with no vars or views. Its stated.stet has the figures that the claims go by, and its proofs/ has the longer lemmas. Beside it, garden.stet, playback.stet and selection.stet hold the state, and views/ draws it. The tests share their page helpers in pages.tests, and their gardens in rules/gardens.tests. test/print.mjs prints the calendar to PDF, and reads where the text lands.

The page uses Stet's look, tree_view, data_table, zoomable, undo, uploads, icons, dialog, toasts, tabs, menus, tooltips and shortcuts. It leaves out sortable, since tree_view does the dragging; panes, since the page scrolls as a whole and becomes one column on a phone; and combobox, since a plain select suits a garden's short list of sensors. Stet has no part for charts, so the timeline is drawn here.
