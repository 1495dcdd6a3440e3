import test_tabs { BrowserTab, css, open_tab, wait }
import time { Date }
import ../pages {
  date_change, headline, open_calendar_with, open_copy, open_january_garden, open_view, open_with,
  rounds, save_copy, save_fields, saved_garden, select_row,
}
import ../rules/gardens { friday, plant, pond, small_garden }

with test_tabs

// Shed's charge and Vine's, and then the first three rounds.
fn outlook(tab: BrowserTab) -> List<Text> {
  open_view(tab, "Forecast")
  charges = tab.texts(css(".bud .percent"))
  open_view(tab, "Calendar")
  charges[..2] + rounds(tab, with_batteries: true)[..3]
}

const after_february_6: List<Text> = [
  "50%",
  "45%",
  "Mar 13 Vine 200 mAh",
  "Apr 10 Shed 400 mAh",
  "Apr 17 Vine 200 mAh",
]

fn refusal(tab: BrowserTab) -> Text { tab.texts(css(".battery-change .alert")).join("") }

test "a dated change runs down the relay above from its own day, and outlasts a reload" {
  tab = open_january_garden()
  if each(true, false) {
    date_change(tab, "Vine", "2027-02-06")
  } else {
    open_view(tab, "Calendar")
    tab.type("Day of the change", "2027-02-06")
    tab.click("Mark as changed on Feb 6, 2027")
  }

  for _ in 0..2 {
    expect outlook(tab) == after_february_6 and headline(tab) == "Vine dies first, on Mar 20, 2027"
    tab.reload()
  }
}

test "the day starts as today, for each sensor" {
  tab = open_january_garden()
  select_row(tab, "Shed")
  tab.type("Day of the change", "2027-02-06")
  select_row(tab, "Vine")
  expect tab.value("Day of the change") == "2027-03-01"
  tab.click("Fresh battery today")
  expect outlook(tab)[..4] == ["58%", "100%", "Apr 3 Vine 200 mAh", "Apr 17 Shed 400 mAh"]

  date_change(tab, "Vine", "2027-02-06")
  expect refusal(tab) == "You can only give Mar 1, 2027, since the garden was last changed today."
}

test "the day follows the clock only until she gives one" {
  tab = open_january_garden()
  select_row(tab, "Vine")
  wait(24h)
  expect tab.value("Day of the change") == "2027-03-02"
  tab.type("Day of the change", "2027-02-06")
  wait(24h)
  tab.click("Fresh battery on Feb 6, 2027")
  expect headline(tab) == "Vine dies first, on Mar 20, 2027"
}

test "she enters two walks, oldest first, and is told which days are left" {
  tab = open_january_garden()
  date_change(tab, "Vine", "2027-02-06")
  tab.reload()
  date_change(tab, "Shed", "2027-02-20")
  expect outlook(tab) == [
    "92%",
    "45%",
    "Mar 13 Vine 200 mAh",
    "Apr 17 Vine 200 mAh",
    "May 22 Shed 400 mAh, Vine 200 mAh",
  ]

  before = saved_garden(tab)
  for day in ["2027-02-19", "2027-03-02", "", "9999-01-01"] {
    date_change(tab, "Pond", day)
    expect refusal(tab)
      == "You can give any day from Feb 20, 2027, when the garden was last changed, to Mar 1, 2027."
    expect saved_garden(tab) == before
  }

  date_change(tab, "Pond", "2027-02-20")
  expect refusal(tab) == "" and saved_garden(tab).sensor(pond)?.charge_nah == 600_000_000
}

test "Undo takes a dated change back, so that she can give an earlier day" {
  tab = open_january_garden()
  date_change(tab, "Vine", "2027-01-07")
  expect refusal(tab)
    == "You can give any day from Jan 8, 2027, when the garden was last changed, to Mar 1, 2027."
  expect tab.is_disabled("Undo")

  date_change(tab, "Vine", "2027-02-25")
  expect outlook(tab)[..2] == ["55%", "91%"] and headline(tab) == "Vine dies first, on Apr 8, 2027"
  tab.click("Undo")
  date_change(tab, "Vine", "2027-02-06")
  expect outlook(tab) == after_february_6

  tab.click("Undo")
  tab.click("Redo")
  expect "{saved_garden(tab).date}" == "2027-02-06" and outlook(tab) == after_february_6
}

test "any other edit is the garden's last change, unless it changed nothing or is undone" {
  tab = open_january_garden()
  for name in ["Pond", "Pool"] { save_fields(tab, "Pond", [("Name", name)]) }

  date_change(tab, "Vine", "2027-02-06")
  expect refusal(tab) == "You can only give Mar 1, 2027, since the garden was last changed today."
  tab.click("Undo")
  date_change(tab, "Vine", "2027-02-06")
  expect outlook(tab) == after_february_6
}

test "a saved copy allows the same days as its garden" {
  tab = open_tab("/", browser: "phone")
  open_copy(tab, save_copy(open_january_garden()))
  date_change(tab, "Vine", "2027-02-06")
  expect outlook(tab) == after_february_6
}

test "a double click on a dated round changes no other battery" {
  // Shed can't feed a working Vine past February 20, so it's then due today.
  tab = open_calendar_with(it => {
    it = small_garden(friday)
    it.set_charges(friday, [200_000_000, 100_000_000, 1_000_000_000, 600_000_000])
  })

  expect tab.texts(css(".next-round p")) == ["Due today: Vine"]
  tab.type("Day of the change", "2027-01-30")
  tab.double_click("Mark as changed on Jan 30, 2027")
  expect tab.texts(css(".next-round p")) == ["Due today: Shed"]
  expect tab.value("Day of the change") == "2027-03-01"
}

test "a garden that's dated after today takes no change until it counts from today" {
  tab = open_with(it => {
    it = small_garden(Date { year: 2028, month: 3, day: 1 })
    plant(edit it, "Moss", pond, percent: 0)
  })

  select_row(tab, "Moss")
  tab.click("Fresh battery today")
  expect refusal(tab).starts_with("This garden is dated after today") and tab.is_disabled("Undo")
  tab.click("Count from today")
  tab.click("Fresh battery today")
  expect refusal(tab) == "" and headline(tab) == "Vine dies first, on Apr 12, 2027"
}
