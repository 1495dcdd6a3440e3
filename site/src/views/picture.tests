import test_tabs { BrowserTab, css }
import ../pages { open_small_garden, open_with }
import ../rules/gardens { fern, plant, pond }
import ../rules/network { Link }

with test_tabs

test "each stem joins a sensor to its relay, and is as thick as its traffic" {
  tab = open_small_garden()
  places = ["Shed", "Vine", "Fern", "Pond"].map(
    name => tab.attribute(css(".bud", showing: name), "transform") else ""
  )
  expect places
    == ["translate(307 72)", "translate(553 72)", "translate(798 72)", "translate(307 140)"]
  expect tab.texts(css(".stem text")) == ["80%", "50%", "100%", "100%"]
  expect tab.attribute(css(".stem:nth-of-type(2) .stalk"), "d") == "M 553 72 C 430 72 430 72 307 72"

  // Shed sends 216 of the 228 readings, and only its own 24 once Vine has died.
  sheds_stalk = css(".stem:nth-of-type(1) .stalk")
  expect tab.attribute(sheds_stalk, "stroke-width") == "12.4"
  tab.type("Days from today", "42")
  expect tab.attribute(sheds_stalk, "stroke-width") == "3.2"
  expect tab.texts(css(".bud .percent")) == ["59%", "flat", "93%", "98%"]
  expect tab.texts(css(".bud.is-cut_off .name")) == ["Fern"]
}

test "a click on a sensor selects it in the outline" {
  tab = open_small_garden()
  tab.click(css(".bud", showing: "Fern"))
  expect tab.texts(css("[aria-selected='true'] .who b")) == ["Fern"]
}

test "a suggestion is sketched while it's pointed at, and not once it's taken" {
  tab = open_with(it => {
    expect it.set_link(fern, pond, Link { quality: 90, is_working: true })
  })

  tab.hover("Move Fern under Pond")
  expect tab.attribute(css(".preview"), "d") == "M 798 72 Q 576 31 307 140"
  tab.click("Move Fern under Pond")
  expect tab.count(css(".preview[d$='307 140']")) == 0
}

test "a long name gets the same room in any alphabet" {
  tab = open_with(it => {
    for name in ["Greenhouse number 12", "Теплица с томатами 1", "北側の温室のトマト棚"] {
      plant(edit it, name, pond)
    }
  })

  expect tab.texts(css(".bud .name"))[4..]
    == ["Greenhouse numbe…", "Теплица с томата…", "北側の温室のトマ…"]
}
