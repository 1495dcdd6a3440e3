import test_tabs { css }
import time { Date }
import ../pages { headline, open_garden, open_with, saved_garden }
import ../rules/gardens { grow, small_garden }

with test_tabs

const next_year = Date { year: 2028, month: 3, day: 1 }

test "she can put right a garden that was saved while the clock was a year fast" {
  tab = open_garden(small_garden(next_year))
  expect tab.has_text(
    css("main"),
    "This garden was saved on Mar 1, 2028, but this device says that it's Mar 1, 2027.",
  )
  tab.click("Count from today")
  tab.reload()
  expect headline(tab) == "Vine dies first, on Apr 12, 2027"
}

test "the page warns her just when what it calls today isn't the clock's day" {
  set_time_limit(120s)
  days_ahead = each(-4000, -1, 0, 1, 4000)
  tab = open_with(it => it = small_garden(it.date_of(days_ahead)))
  for today in ["Mar 1, 2027", "Mar 2, 2027"] {
    expect (tab.texts(css(".when dd")) == [today]) != tab.is_visible("Count from today")
    test_tabs.wait(16h)
  }
}

test "counting from today leaves half-used batteries half used" {
  tab = open_with(
    it => it.set_charges(next_year, it.sensors.map(sensor => sensor.full_charge() / 2))
  )
  tab.click("Count from today")
  expect tab.texts(css(".bud .percent")) == ["50%", "50%", "50%", "50%"]
  expect headline(tab) == "Vine dies first, on Mar 22, 2027"
}

test "counting from today changes nothing in a garden but its date" {
  set_time_limit(120s)
  var network = grow(:everyday(u32(each(0..3))))
  charges = network.sensors.map(it => it.charge_nah)
  network.set_charges(next_year, charges)
  tab = open_garden(network)
  tab.click("Count from today")
  network.set_charges(Date { year: 2027, month: 3, day: 1 }, charges)
  expect saved_garden(tab) == network
}
