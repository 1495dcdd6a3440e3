import test_tabs { css }
import time { Date }
import ../pages { headline, open_with }
import ../rules/gardens { small_garden }

with test_tabs

test "she can put right a garden that was saved while the clock was a year fast" {
  tab = open_with(it => it = small_garden(Date { year: 2028, month: 3, day: 1 }))
  expect tab.has_text(
    css("main"),
    "This garden was saved on Mar 1, 2028, but this device says that it's Mar 1, 2027.",
  )
  tab.click("Count from today")
  tab.reload()
  expect headline(tab) == "Vine dies first, on Apr 12, 2027"
}

test "the page warns her just when what it calls today isn't the clock's day" {
  set_time_limit(120s)
  days_ahead = each(-4000, -1, 0, 1, 4000)
  tab = open_with(it => it = small_garden(it.date_of(days_ahead)))
  for today in ["Mar 1, 2027", "Mar 2, 2027"] {
    expect (tab.texts(css(".when dd")) == [today]) != tab.is_visible("Count from today")
    test_tabs.wait(16h)
  }
}
