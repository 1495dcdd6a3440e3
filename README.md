# Greenhouse Relay Tree

Far greenhouse sensors reach the house by passing messages through nearer ones. This page shows whose battery dies first, and which readings vanish with it. It runs in the browser with no server, and keeps your garden there. It's written in Stet, whose pages are experimental, and has only been tried in Chromium.

    stet run --watch    # serves the page, and needs Node 22.15 or later
    stet prove          # proves its rules
    stet test           # runs its tests, and needs Chromium
    stet release        # writes the site to site/dist

## Using it

It opens on an example. Play with that, or choose **Start your own**.

- **Add a sensor** with its battery, its reporting interval and the quality of its link. To nest it, drag it onto its relay, press Alt, Shift and an arrow, or change **Reports to**.
- **Forecast** plays the months forward, as batteries die and traffic drops.
- **Traffic** has each sensor's forwarded messages, retries and drain. Set **Radio settings** there from your sensors' data sheet, since the starting figures are only guesses.
- **Links** has every pair that you've tried. Spare links that work give you **Moves that buy time**.
- **Calendar** plans a year of battery changes on the weekday that suits you, to print or download. When you change one, tell the page, which otherwise runs the batteries down as the days pass.

Changes can be undone until you reload or edit in another tab, and the menu saves a copy to a file.

## Its rules, and what's proved

| Rule | Proved | Only tested |
|-|-|-|
| A suggested move uses only a link that's marked as working, and always improves the earliest failure date. | Both of those, and that the best is listed first. After the move, the full forecast silences no sensor before the promised date. | That no better move is left out. |
| A sensor goes silent as soon as any relay above it dies. | It's silent by the day that its own battery or any relay's is flat. It's never silent without a flat battery or a link that isn't working on its route. | The days that batteries go flat, against a model that lives through each day. |
| Every forwarded reading is counted at each hop. | A sensor's messages are exactly the readings that start at it or get as far as it. | The retries, and what it all costs the battery. |
| If you follow the calendar, no battery begins a day flat. | Given how long a sensor's batteries last, each change comes in time, and no fresh one is replaced before half its life. | Working out how long they last, the choice of weekday, and gathering changes into rounds. |
| Every sensor's route leads to the house, with no loops. | This is checked on every change and on every file that's read, and it's proved that no code gets round the check. A move loses no sensor, and alters only the moved one's relay. | That every possible move is allowed. |

The proofs are about calls that return. All that the page draws, its forms, saving, undo and the calendar file are only tested. The printout isn't tested.

## What it assumes

The brief leaves these open.

- **The earliest failure is the first silence,** whether from a flat battery or a link that isn't working. So a move that reconnects a silent sensor is suggested, even though its new relay then dies sooner. If two sensors fail on the same day, a move that saves only one isn't suggested.
- A link's quality is the share of tries that get through, and is the same both ways. A message is tried until it does. Over a link that isn't working, it's tried once and lost, in the calendar too.
- A battery pays for each try, for each message received and for sleeping, and leaks 2% of its capacity a year. Cold weather isn't modeled.
- A sensor that's cut off goes on sending, and never finds another relay by itself.
- Time goes by whole days, and a sensor works on any day that it begins with some charge. So a battery runs out during the day before the date that's shown, and the calendar can't keep up with one that lasts under a day.
- The calendar's weekday and margin give way if they would waste over half of a battery, or if a change is overdue.
- Removing a relay hands its sensors to the one above, where they're silent unless they have a working link.

## The code

site/src/rules/ has the rules and their claims, with no vars or views. Beside it, garden.stet, playback.stet and selection.stet hold the state, and views/ draws it.

The page uses Stet's look, tree_view, data_table, zoomable, undo, uploads, icons, dialog, toasts, tabs, menus, tooltips and shortcuts. It leaves out sortable, since tree_view does the dragging; panes, since the page scrolls as a whole and becomes one column on a phone; and combobox, since a plain select suits a garden's short list of sensors. Stet has no part for charts, so the timeline is drawn here.
