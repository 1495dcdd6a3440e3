import test_tabs { css }
import ../pages { open_small_garden, open_view, open_with }
import ../rules/gardens { plant, pond }

with test_tabs

test "the calendar has each change, and the batteries to buy" {
  tab = open_small_garden()
  open_view(tab, "Calendar")

  // Vine would be flat on Monday, April 12, and is then due every five weeks. Shed would be flat on
  // Friday, June 11, and is then due every thirteen.
  expect tab.texts(css(".next-round p")) == ["Saturday, April 3, 2027: Vine"]
  expect tab.texts(css(".month:nth-child(3) :is(h3, .due, time, li)"))
    == ["May 2027", "8", "29", "Sat 8", "Vine 200 mAh", "Sat 29", "Shed 400 mAh"]
  expect tab.texts(css(".month:nth-child(3) .days > :nth-child(7n + 6)"))[..3] == ["Sat", "1", "8"]
  expect tab.texts(css(".shopping")) == ["To buy: 10 × 200 mAh, 4 × 400 mAh"]

  tab.type("Change batteries on", "Any day")
  tab.type("Days to spare", "3")
  tab.press("enter")
  expect tab.texts(css(".next-round p")) == ["Friday, April 9, 2027: Vine"]
}

test "a flat battery is due today, and a double click ticks off just that round" {
  tab = open_with(it => {
    plant(edit it, "Moss", pond, percent: 0)
    plant(edit it, "Reed", pond, percent: 10)
  })

  open_view(tab, "Calendar")
  expect tab.texts(css(".next-round p")) == ["Due today: Moss"]
  tab.double_click("Mark as changed today")
  expect tab.texts(css(".next-round p")) == ["Saturday, March 13, 2027: Reed"]
}

test "the download has an event for each round" {
  tab = open_small_garden()
  open_view(tab, "Calendar")
  tab.click("Download .ics")
  [file] = tab.downloads() else panic("one file is downloaded")
  lines = file.text().lines()
  expect file.name == "battery-changes.ics"
  expect lines.count(it => it == "BEGIN:VEVENT") == tab.count(css(".round"))
  expect lines[6..9] == [
    "DTSTART;VALUE=DATE:20270403",
    "SUMMARY:Change batteries: Vine",
    "DESCRIPTION:Vine: 200 mAh",
  ]
}
