import test_tabs { css }
import time { Date }
import ../pages { headline, open_with }
import ../rules/gardens { small_garden }

with test_tabs

test "she can put right a garden that was saved while the clock was a year fast" {
  tab = open_with(it => it = small_garden(Date { year: 2028, month: 3, day: 1 }))
  expect tab.has_text(
    css("main"),
    "This garden was saved on Mar 1, 2028, but this device says that it's Mar 1, 2027.",
  )
  tab.click("Count from today")
  tab.reload()
  expect headline(tab) == "Vine dies first, on Apr 12, 2027"
}
