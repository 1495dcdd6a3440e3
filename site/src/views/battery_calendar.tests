import test_tabs { css, open_tab }
import ../pages {
  cost, edit_sensor, open_calendar, open_calendar_with, open_copy, open_old_garden,
  open_round_of_two, open_small_garden, open_view, rounds, save_copy, save_fields, saved_garden,
  select_row, share,
}
import ../rules/gardens { fern, plant, pond, saved_without_kinds, shed, vine }
import ../rules/network { Link }
import ../rules/sensor { house }
import ../rules/settings { Routine }

with test_tabs

test "the calendar has each change, and the batteries to buy" {
  tab = open_calendar()

  // Vine would be flat on Monday, April 12, and is then due every five weeks. Shed would be flat on
  // Friday, June 11, and is then due every thirteen.
  expect tab.texts(css(".next-round p")) == ["Saturday, April 3, 2027: Vine"]
  expect tab.texts(css(".month:nth-child(3) :is(h3, .due, time, li)"))
    == ["May 2027", "8", "29", "Sat 8", "Vine 200 mAh", "Sat 29", "Shed 400 mAh"]
  expect tab.texts(css(".month:nth-child(3) .days > :nth-child(7n + 6)"))[..3] == ["Sat", "1", "8"]
  expect tab.texts(css(".shopping")) == ["To buy: 10 × 200 mAh, 4 × 400 mAh"]

  tab.type("Change batteries on", "Any day")
  tab.type("Days to spare", "3")
  tab.press("enter")
  expect tab.texts(css(".next-round p")) == ["Friday, April 9, 2027: Vine"]
}

test "the next change moves to whichever weekday she chooses" {
  tab = open_calendar()

  // Vine would be flat on Monday, April 12, so April 5 is the last day that leaves a week.
  choices = [
    ("Mondays", "Monday, April 5"),
    ("Tuesdays", "Tuesday, March 30"),
    ("Wednesdays", "Wednesday, March 31"),
    ("Thursdays", "Thursday, April 1"),
    ("Fridays", "Friday, April 2"),
    ("Saturdays", "Saturday, April 3"),
    ("Sundays", "Sunday, April 4"),
  ]
  for (choice, date) in choices {
    tab.type("Change batteries on", choice)
    expect tab.texts(css(".next-round p")) == ["{date}, 2027: Vine"]
  }
}

test "the calendar runs to the last day of its twelfth month, and no further" {
  // Moss lasts 179 / 0.4898 days and Reed 180 / 0.491, so they're due on February 29 and March 1.
  tab = open_calendar_with(it => {
    it.routine = Routine { change_day: :whenever, spare_days: 1 }
    plant(edit it, "Moss", house, mah: 179)
    plant(edit it, "Reed", house, mah: 200, percent: 90)
  })

  expect tab.texts(css(".month:last-child .round:last-child :is(time, li)"))
    == ["Tue 29", "Moss 179 mAh"]

  // Vine is changed every 41 days, and Shed every 101.
  expect tab.texts(css(".shopping")) == ["To buy: 1 × 179 mAh, 8 × 200 mAh, 3 × 400 mAh"]
}

test "every battery of a round is in its month, the shopping list and the download" {
  tab = open_round_of_two()
  expect tab.texts(css(".month:first-child :is(time, li)"))
    == ["Mon 1", "Moss 100 mAh", "Sage CR2032", "Sat 13", "Reed 100 mAh"]

  // A fresh battery lasts Moss or Reed 206 days, Sage 448 and Pond 408.
  expect tab.texts(css(".shopping"))
    == ["To buy: 4 × 100 mAh, 10 × 200 mAh, 1 × CR2032, 4 × 400 mAh"]

  tab.click("Download .ics")
  lines = tab.downloads()[0].text().lines().map(it => Text(it))
  expect lines[7..9] == [
    "SUMMARY:Change batteries: Moss and Sage",
    `DESCRIPTION:Moss: 100 mAh\nSage: CR2032\nPlanned on Mar 1\, 2027`,
  ]

  // A calendar app would keep only one of two events that had the same id.
  expect Set.of(lines.filter(it => it.starts_with("UID:"))).size == tab.count(css(".round"))
}

test "the printout has the whole year and no controls, and no warning about a spare link" {
  tab = open_calendar_with(it => {
    expect it.set_link(vine, pond, Link { quality: 50, is_working: false })
  })

  on_screen = tab.texts(css(".month, .shopping"))
  tab.set_printing(true)
  expect on_screen.size == 13 and tab.texts(css(".month, .shopping")) == on_screen
  expect tab.texts(css("button, select, input, .verdict, .alert")) == []
}

fn battery_fields(kind: Text, mah: Text, percent: Text) -> List<(Text, Text)> {
  [("Battery", kind), ("Capacity (mAh)", mah), ("Charge today (%)", percent)]
}

test "lithium AAs are listed as an AA pair" {
  tab = open_small_garden()
  save_fields(tab, "Vine", battery_fields("AA pair", "3000", "5"))
  open_view(tab, "Calendar")
  expect tab.texts(css(".shopping")) == ["To buy: 4 × 400 mAh, 1 × AA pair (3,000 mAh)"]
}

test "an old garden keeps its batteries' names, and new kinds outlast a reload and a copy" {
  set_time_limit(120s)
  tab = open_old_garden(saved_without_kinds)
  for (name, battery) in [("Vine", "200 mAh"), ("Fern", "AAA pair"), ("Pond", "CR2450")] {
    select_row(tab, name)
    expect tab.texts(css(".sensor-card dd"))[0].starts_with("{battery}, flat by")
  }

  save_fields(tab, "Vine", battery_fields("AA pair", "3000", "5"))
  save_fields(tab, "Fern", battery_fields("18650 cell", "3000", "1"))
  save_fields(tab, "Pond", battery_fields("Other", "3000", "1"))
  phone = open_tab("/", browser: "phone")
  open_copy(phone, save_copy(tab))
  for (it, reloads) in [(tab, false), (tab, true), (phone, false)] {
    if reloads { it.reload() }
    open_view(it, "Calendar")
    expect it.texts(css(".shopping"))
      == ["To buy: 4 × 400 mAh, 1 × AA pair (3,000 mAh), 1 × 18650 cell, 1 × 3,000 mAh"]
    for (name, kind) in [("Vine", "aa"), ("Pond", "other")] {
      edit_sensor(it, name)
      expect it.value("Battery") == kind
      it.click("Cancel")
    }
  }

  expect tab.texts(css(".round li")).has("Vine AA pair (3,000 mAh)")
  tab.click("Download .ics")
  expect tab.downloads()[1].text().contains(`Vine: AA pair (3\,000 mAh)`)
}

test "sharing saves rounds, and the cost is beside the shopping list" {
  tab = open_calendar()
  expect tab.value("Days early to share a round") == "0"
  expect rounds(tab)[..4] == ["Apr 3 Vine", "May 8 Vine", "May 29 Shed", "Jun 12 Vine"]
  expect cost(tab) == "14 rounds and 14 batteries"

  for days in ["21", "90"] {
    share(tab, days)
    expect rounds(tab)[..4]
      == ["Apr 3 Vine", "May 8 Shed, Vine", "Jun 12 Vine", "Jul 17 Shed, Vine"]
    expect cost(tab) == "10 rounds and 15 batteries (14 and 14 without sharing)"
    expect tab.texts(css(".shopping")) == ["To buy: 10 × 200 mAh, 5 × 400 mAh"]
  }

  share(tab, "20")
  expect rounds(tab)[..4] == ["Apr 3 Vine", "May 8 Vine", "May 29 Shed, Vine", "Jul 3 Vine"]
  expect cost(tab) == "12 rounds and 16 batteries (14 and 14 without sharing)"
  tab.click("Download .ics")
  expect tab.downloads()[0].text().lines().count(it => it == "BEGIN:VEVENT") == 12

  for days in ["91", "-1", "1.5"] {
    share(tab, days)
    expect saved_garden(tab).routine.share_days == 20
  }

  tab.click("Undo")
  expect tab.value("Days early to share a round") == "90"
}

test "one round and one battery are in the singular" {
  tab = open_calendar_with(it => {
    expect it.remove(fern) and it.remove(vine) and it.remove(shed)
    plant(edit it, "Moss", house, mah: 1000, percent: 0)
  })

  expect cost(tab) == "1 round and 1 battery"
}

test "with nothing to change it says so, and has its months but nothing to buy or download" {
  tab = open_calendar_with(it => {
    for id in [fern, vine, shed] { expect it.remove(id) }
  })

  expect tab.texts(css(".next-round")) == ["No battery needs changing in these twelve months."]
  expect tab.count(css(".month")) == 12 and tab.count(css(".shopping, .cost")) == 0
  expect tab.is_disabled("Download .ics")
}
