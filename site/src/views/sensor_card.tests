import test_tabs { css, open_tab, wait }
import ../pages {
  date_change, headline, open_january_garden, open_small_garden, select_row, switch_off,
}

with test_tabs

test "the card has the sensor's sums, and its whole branch" {
  tab = open_small_garden()
  select_row(tab, "Shed")
  expect tab.texts(css(".sensor-card dd"))
    == ["400 mAh, flat by Jun 4, 2028", "24 of its own, 192 forwarded, 54 retried", "Vine and Fern"]

  // Fern's battery outlasts its silence.
  select_row(tab, "Fern")
  expect tab.texts(css(".sensor-card dd"))[0] == "AAA pair, flat by Sep 28, 2028"
}

test "a fresh battery counts from the day that it's fitted" {
  tab = open_small_garden()
  wait(16h)
  select_row(tab, "Vine")
  tab.click("Fresh battery today")
  expect headline(tab) == "Vine dies first, on Apr 13, 2027"
  expect tab.is_disabled("Fresh battery today")
}

test "a change that she reports late is planned from the day that she made it" {
  tab = open_january_garden()
  date_change(tab, "Vine", "2027-02-06")
  expect headline(tab) == "Vine dies first, on Mar 20, 2027"
}

test "on a phone, the card's buttons make room for the name" {
  tab = open_tab("/")
  tab.resize(320, 640)
  switch_off(tab, "Polytunnel")
  expect tab.bounding_box(css(".sensor-card h3")).height < 30.0
  expect not tab.overflows_horizontally(css(".sensor-card"))
}
