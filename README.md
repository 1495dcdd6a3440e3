# Greenhouse Relay Tree

Far greenhouse sensors reach the house by passing messages through nearer ones. This page shows whose battery dies first, and which readings vanish with it. It runs in the browser with no server, and keeps your garden there. It's written in Stet, whose pages are experimental, and has only been tried in Chromium.

    stet run --watch    # serves the page, and needs Node 22.15 or later
    stet prove          # proves its rules
    stet test           # runs its tests, and needs Chromium
    stet release        # writes the site to site/dist

## Using it

It opens on an example. Play with that, or choose **Start your own**.

- **Add a sensor** with its battery, its reporting interval and the quality of its link. To nest it, drag it onto its relay, press Alt, Shift and an arrow, or change **Reports to**.
- **Forecast** plays the months forward, as batteries die and traffic drops.
- **Traffic** has each sensor's forwarded messages, retries and drain. Set **Radio settings** there from your sensors' data sheet, since the starting figures are only guesses.
- **Links** has every pair that you've tried. Spare links that work give you **Moves that buy time**.
- **Calendar** plans a year of battery changes on the weekday that suits you, to print or download. When you change one, tell the page, which otherwise runs the batteries down as the days pass.

Changes can be undone until you reload or edit in another tab, and the menu saves a copy to a file.

## Its rules, and what's proved

| Rule | Proved | Only tested |
|-|-|-|
| A suggested move uses only a link that's marked as working, and always improves the earliest failure date. | Both of those, and that the best is listed first. After the move, the full forecast silences no sensor before the promised date. Every working link is tried in both directions, and each move that's found to help is suggested. | That trying a move refuses it only if it makes a loop. |
| A sensor goes silent as soon as any relay above it dies. | On any day, a sensor is reporting just when it and every relay above it have some charge and a working link. The sensor that's blamed for a silence is on its route, and fails on that day. | Grouping the silences for the headline and the timeline. |
| Every forwarded reading is counted at each hop. | On any day, a sensor's messages are exactly the readings that start at it or get as far as it. The readings that reach the house are exactly those of the sensors that aren't silent. | The day's total of retries, and the timeline's bands. |
| Batteries run down as "What it assumes" says. | The retries and each day's drain. Each morning's charge is the last one's less that drain, and a battery is empty, and at 0%, just from its flat day. | The other percentages. |
| If you follow the calendar, no battery begins a day flat. | That, for every sensor and every day that's planned, at the drain that it has with all of them alive. A battery always has your days to spare, or half of its life if that's less, and none is taken out with over half of a fresh one's life left. The rounds are in order, and list a sensor at most once. | That the plan covers the twelve months, and the list of batteries to buy. |
| Changes fall on your weekday. | For every change after today, if a fresh battery lasts at least twice your days to spare, plus 12 days. | The weekday for shorter lives, and that a change waits for the last of your days that will do. |
| Every sensor's route leads to the house, with no loops. | This is checked at run time, on every change and on every file that's read, and it's proved that no code gets round the check. | That a damaged file is refused. |
| An edit changes only what you asked for. | Adding, editing or moving a sensor alters no other. Removing one always works, takes just it and its links, and hands its sensors up. Setting or removing a link alters no other. Fitting batteries fills all those named, and changes nothing else. A sensor's form saves its relay, link, interval and capacity, and keeps the charge unless you change the charge or the capacity. | The name and a new charge in that form, what it opens with, and that a refused form saves nothing. |
| The passing days only run the batteries down. | They change nothing but the date and the charges, which become those of the forecast and never rise. A clock that's set back before the garden's saved date changes nothing. | Reading today's date in your time zone. |

The proofs are about calls that return, and stop at site/src/rules/. So it's only tested that the page passes the rules the right garden, forecast, day and sensors, and draws their answers. The same goes for saving, undo and the calendar file. The printout isn't tested.

The tests also compare the forecast, the moves and the calendar with slow, plain models. They do that on generated gardens with any radio figures and starting weekday, whose sensors have been moved and removed.

## What it assumes

The brief leaves these open.

- **The earliest failure is the first silence,** whether from a flat battery or a link that isn't working. So a move that reconnects a silent sensor is suggested, even though its new relay then dies sooner. If two sensors fail on the same day, a move that saves only one isn't suggested.
- A link's quality is the share of tries that get through, and is the same both ways. A message is tried until it does. Over a link that isn't working, it's tried once and lost, in the calendar too.
- A battery pays for each try, for each message received and for sleeping, and leaks 2% of its capacity a year. Cold weather isn't modeled.
- A sensor that's cut off goes on sending, and never finds another relay by itself.
- Time goes by whole days, and a sensor works on any day that it begins with some charge. So a battery runs out during the day before the date that's shown, and the calendar can't keep up with one that lasts under a day.
- The calendar's weekday and margin give way if they would waste over half of a battery, or if a change is overdue.
- The charge in a sensor's form counts only if you change it or the capacity. So a form that's left open overnight doesn't bring back yesterday's charge.
- Removing a relay hands its sensors to the one above, where they're silent unless they have a working link.

## The code

site/src/rules/ has the rules and their claims, with no vars or views, and its proofs/ has the longer lemmas. Beside it, garden.stet, playback.stet and selection.stet hold the state, and views/ draws it.

The page uses Stet's look, tree_view, data_table, zoomable, undo, uploads, icons, dialog, toasts, tabs, menus, tooltips and shortcuts. It leaves out sortable, since tree_view does the dragging; panes, since the page scrolls as a whole and becomes one column on a phone; and combobox, since a plain select suits a garden's short list of sensors. Stet has no part for charts, so the timeline is drawn here.
