import test_tabs { css }
import ../pages {
  headline, open_january_garden, open_small_garden, open_with, select_row, sensor_names,
}
import ../rules/gardens { fern, shed }
import ../rules/network { Link }

with test_tabs

test "each row has its messages, the day that it goes silent, and why" {
  tab = open_small_garden()
  expect tab.texts(css(".who b")) == ["Shed", "Vine", "Fern", "Pond"]
  expect tab.texts(css("[aria-level='4'] .who b")) == ["Fern"]
  expect tab.texts(css(".who small")) == ["216 a day", "192 a day", "144 a day", "12 a day"]
  expect tab.texts(css(".fate span"))
    == ["Jun 4, 2028", "Apr 12, 2027", "Apr 12, 2027", "May 6, 2031"]
  expect tab.texts(css(".sensor:has(.first) b")) == ["Vine", "Fern"]
  expect tab.texts(css(".fate small")) == ["own battery", "own battery", "with Vine", "own battery"]
}

test "a sensor dropped on a new relay moves only once their link is entered" {
  tab = open_small_garden()
  tab.drag(css(".sensor", showing: "Fern"), css(".sensor", showing: "Pond"))
  expect tab.texts(css("dialog h2")) == ["Move Fern under Pond"]
  tab.press("escape")
  expect sensor_names(tab) == ["Shed", "Vine", "Fern", "Pond"]

  tab.drag(css(".sensor", showing: "Fern"), css(".sensor", showing: "Pond"))
  tab.type("Link quality (%)", "100")
  tab.press("enter")
  expect sensor_names(tab) == ["Shed", "Vine", "Pond", "Fern"]
  expect tab.texts(css(".who small")) == ["72 a day", "48 a day", "156 a day", "144 a day"]
}

test "the keys move a sensor at once over a working link" {
  tab = open_with(it => {
    expect it.set_link(fern, shed, Link { quality: 100, is_working: true })
  })

  select_row(tab, "Fern")
  tab.press("alt+shift+left")
  expect tab.texts(css("[aria-level='3'] .who b")) == ["Vine", "Fern"]
  expect headline(tab) == "Shed dies first, on Jun 11, 2027"
}

test "a move over a link that's switched off asks first, and doesn't switch it on" {
  tab = open_with(it => {
    expect it.set_link(fern, shed, Link { quality: 60, is_working: false })
  })

  select_row(tab, "Fern")
  tab.press("alt+shift+left")
  expect tab.texts(css("dialog h2")) == ["Move Fern under Shed"]
  tab.click("Save")
  expect headline(tab) == "Fern is silent"
}

test "a sensor can be put ahead of another that has the same relay" {
  tab = open_small_garden()
  select_row(tab, "Pond")
  tab.press("alt+shift+up")
  expect sensor_names(tab) == ["Pond", "Shed", "Vine", "Fern"]
}

test "a silence that has begun reads Already, under a heading that isn't the house's" {
  tab = open_january_garden()
  expect tab.texts(css(".fate span")) == ["Apr 13, 2028", "Already", "Already", "Mar 15, 2031"]
  expect tab.texts(css("[role=treeitem]"))[0] == "House" and tab.is_visible("Silent from")
}
