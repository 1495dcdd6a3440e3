import test_tabs { css, wait }
import ../pages { open_small_garden, open_with }
import ../rules/gardens { fern }

with test_tabs

test "on the day that Vine dies, Fern is cut off and Shed's traffic drops" {
  tab = open_small_garden()
  tab.type("Days from today", "41")
  expect tab.texts(css(".player dd")) == ["Apr 11, 2027", "4 of 4", "228", "246"]
  expect tab.attribute(css(".is-low .battery"), "aria-label") == "2% charged"

  tab.type("Days from today", "42")
  expect tab.texts(css(".player dd")) == ["Apr 12, 2027", "2 of 4", "36", "6"]
  expect tab.texts(css(".who small")) == ["24 a day", "Flat", "Cut off", "12 a day"]

  tab.click("Back to today")
  expect tab.texts(css(".when > *")) == ["Today", "Mar 1, 2027"]
}

test "it plays, pauses, stops at the end, and then starts over" {
  tab = open_small_garden()
  tab.click("Play")
  wait(500ms)
  tab.click("Pause")
  paused = tab.value("Days from today")
  wait(500ms)
  expect paused != "0" and tab.value("Days from today") == paused

  tab.type("Days from today", "1590")
  tab.click("Play")
  wait(500ms)
  expect tab.texts(css(".player dd"))[1..] == ["0 of 4", "0", "0"]
  tab.click("Play")
  expect tab.texts(css(".player dd"))[1] == "4 of 4"
}

test "a sensor that's off isn't counted, and its battery doesn't lengthen the timeline" {
  tab = open_with(it => it.switch(fern, is_off: true))
  expect tab.texts(css(".player dd")) == ["Mar 1, 2027", "3 of 3", "84", "66"]

  // Pond is the last to go, after 1,527 days.
  expect tab.attribute("Days from today", "max") == "1604"
  tab.type("Days from today", "166")
  expect tab.texts(css(".player dd")) == ["Aug 14, 2027", "2 of 3", "36", "6"]
  expect tab.texts(css(".who small")) == ["24 a day", "Flat", "No readings", "12 a day"]
}
