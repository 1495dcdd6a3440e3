import test_tabs { css }
import ../pages {
  cells, edit_sensor, headline, open_small_garden, open_view, open_with, save_fields,
}
import ../rules/gardens { fern, pond }
import ../rules/network { Link }

with test_tabs

test "a link is added, edited, switched off and removed" {
  tab = open_small_garden()
  open_view(tab, "Links")
  tab.click("Add a link")
  tab.type("Between", "Fern")
  tab.type("And", "Pond")
  tab.type("Link quality (%)", "40")
  tab.click("Save")
  expect cells(tab, 1)[..4] == ["Fern – Pond", "40%", "2.50", "Spare"]
  expect cells(tab, 4)[..4] == ["Shed – Vine", "50%", "2.00", "In the tree"]

  // With no retries, Vine uses 2.891 mAh a day, and lasts 70 days.
  tab.click("Edit Shed – Vine")
  tab.type("Link quality (%)", "100")
  tab.click("Save")
  expect headline(tab) == "Vine dies first, on May 10, 2027"

  tab.click("House – Shed works")
  expect headline(tab) == "Shed is silent"
  tab.click("Edit House – Pond")
  tab.click("Remove")
  expect headline(tab) == "Shed and Pond are silent"
}

test "a new link can't join a place to itself, and warns before it replaces one" {
  tab = open_small_garden()
  open_view(tab, "Links")
  tab.click("Add a link")
  tab.type("Link quality (%)", "40")
  tab.type("And", "Pond")
  tab.click("Save")
  expect tab.texts(css("dialog .alert")) == ["Choose two different places."]
  tab.type("And", "House")
  expect tab.texts(css("dialog .alert")) == ["Saving will replace their 100% link."]
}

test "the buttons aren't cut off on a small laptop" {
  tab = test_tabs.open_tab("/")
  tab.resize(1100, 700)
  open_view(tab, "Links")
  button = tab.bounding_box("Edit House – Porch")
  expect button.x + button.width < 1070.0
}

test "a link that's switched off in a sensor's form stays off when its quality is edited" {
  tab = open_small_garden()
  edit_sensor(tab, "Vine")
  tab.click("This link works")
  tab.click("Save")
  expect headline(tab) == "Vine is silent"

  open_view(tab, "Links")
  tab.click("Edit Shed – Vine")
  tab.type("Link quality (%)", "20")
  tab.click("Save")
  expect cells(tab, 3)[1] == "20%" and headline(tab) == "Vine is silent"
}

test "a link that's switched off keeps its quality, and stays off when its sensor is renamed" {
  tab = open_small_garden()
  open_view(tab, "Links")
  tab.click("Shed – Vine works")
  save_fields(tab, "Vine", [("Name", "Grape")])
  expect headline(tab) == "Grape is silent"
  tab.click("Shed – Grape works")
  expect headline(tab) == "Grape dies first, on Apr 12, 2027"
}

test "a form that was left open doesn't get a move suggested over a link that's now switched off" {
  tab = open_with(it => {
    expect it.set_link(fern, pond, Link { quality: 90, is_working: true })
  })

  other = test_tabs.open_tab("/")
  for it in [tab, other] { open_view(it, "Links") }
  expect tab.count(css(".move")) == 1
  tab.click("Edit Fern – Pond")
  other.click("Fern – Pond works")
  tab.type("Link quality (%)", "80")
  tab.click("Save")
  expect cells(tab, 1)[..2] == ["Fern – Pond", "80%"] and tab.count(css(".move")) == 0
}
