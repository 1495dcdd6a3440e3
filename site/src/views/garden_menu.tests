import json
import test_tabs { css, open_tab }
import ../pages { choose_from_menu, headline, open_small_garden, open_stored, sensor_names }
import ../rules/gardens { friday, small_garden }

with test_tabs

test "she leaves the example, and plants her first sensor" {
  tab = open_tab("/")
  tab.click("Start your own")
  tab.click("Add the first sensor")
  tab.type("Name", "Gate")
  tab.type("Link quality (%)", "100")
  tab.click("Save")

  // A pair of AAs has 2,400 mAh, and this uses 96 × 20 + 960 + 132 µAh a day.
  expect tab.texts(css(".countdown strong")) == ["797"]
  expect not tab.is_visible("Start your own")
}

test "her garden is replaced only if she agrees, and Undo brings it back" {
  tab = open_small_garden()
  for (answer, count) in [("Cancel", 4), ("Replace", 10)] {
    choose_from_menu(tab, "Load the example")
    tab.click(answer)
    expect sensor_names(tab).size == count
  }

  tab.click("Undo")
  expect headline(tab) == "Vine dies first, on Apr 12, 2027"
}

test "a saved copy opens in another browser, and a wrong file changes nothing" {
  file = pages.save_copy(open_small_garden())
  tab = open_tab("/", browser: "phone")
  pages.open_copy(tab, "[]".bytes)
  expect tab.is_visible("That file isn't a saved garden, so nothing was changed.")
  expect tab.is_disabled("Undo")
  pages.open_copy(tab, file)
  expect headline(tab) == "Vine dies first, on Apr 12, 2027"
}

test "an old copy's batteries have run down since it was saved" {
  // It's from January 8, so Vine was flat by February 19.
  tab = open_tab("/")
  pages.open_copy(tab, json.encode(small_garden(friday)).bytes)
  expect tab.texts(css(".who small")) == ["24 a day", "Flat", "Cut off", "12 a day"]
}

test "she's told if what was saved can't be read" {
  tab = open_stored("weeds")
  expect tab.has_text(css(".example-notice"), "Your saved garden couldn't be read.")
}
