import test_tabs { BrowserTab, css, open_blank_tab, wait }
import ../pages { open_small_garden, open_with }
import ../rules/gardens { fern, plant, pond }
import ../rules/network { Link }
import ../rules/sensor { house }

with test_tabs

test "each stem joins a sensor to its relay, and is as thick as its traffic" {
  tab = open_small_garden()
  places = ["Shed", "Vine", "Fern", "Pond"].map(
    name => tab.attribute(css(".bud", showing: name), "transform") else ""
  )
  expect places
    == ["translate(307 72)", "translate(553 72)", "translate(798 72)", "translate(307 140)"]
  expect tab.texts(css(".stem text")) == ["80%", "50%", "100%", "100%"]
  expect tab.attribute(css(".stem:nth-of-type(2) .stalk"), "d") == "M 553 72 C 430 72 430 72 307 72"

  // Shed sends 216 of the 228 readings, and only its own 24 once Vine has died.
  sheds_stalk = css(".stem:nth-of-type(1) .stalk")
  expect tab.attribute(sheds_stalk, "stroke-width") == "12.4"
  tab.type("Days from today", "42")
  expect tab.attribute(sheds_stalk, "stroke-width") == "3.2"
  expect tab.texts(css(".bud .percent")) == ["59%", "flat", "93%", "98%"]
  expect tab.texts(css(".bud.is-cut_off .name")) == ["Fern"]
}

test "a click on a sensor selects it in the outline" {
  tab = open_small_garden()
  tab.click(css(".bud", showing: "Fern"))
  expect tab.texts(css("[aria-selected='true'] .who b")) == ["Fern"]
}

test "a suggestion is sketched while it's pointed at, and not once it's taken" {
  tab = open_with(it => {
    expect it.set_link(fern, pond, Link { quality: 90, is_working: true })
  })

  tab.hover("Move Fern under Pond")
  expect tab.attribute(css(".preview"), "d") == "M 798 72 Q 576 31 307 140"
  tab.click("Move Fern under Pond")
  expect tab.count(css(".preview[d$='307 140']")) == 0
}

test "a long name gets the same room in any alphabet" {
  tab = open_with(it => {
    for name in ["Greenhouse number 12", "Теплица с томатами 1", "北側の温室のトマト棚"] {
      plant(edit it, name, pond)
    }
  })

  expect tab.texts(css(".bud .name"))[4..]
    == ["Greenhouse numbe…", "Теплица с томата…", "北側の温室のトマ…"]
}

// A name is 12.5 of the picture's units in size, and the house's walls are 51.5 wide, with their
// line.
fn name_pixels(tab: BrowserTab) -> F64 {
  wait(1s)
  12.5 * tab.bounding_box(css(".walls")).width / 51.5
}

fn is_in_frame(tab: BrowserTab, name: Str) -> Bool {
  (frame, it) = (tab.bounding_box(css(".picture")), tab.bounding_box(css(".name", text: name)))
  frame.x <= it.x
    and it.x + it.width <= frame.x + frame.width
    and frame.y <= it.y
    and it.y + it.height <= frame.y + frame.height
}

test "on a phone the names start readable, at the house, and she can pan or see it all" {
  set_time_limit(120s)
  (across, down) = each((390, 800), (320, 640), (667, 375))
  tab = open_blank_tab()
  tab.resize(across, down)
  tab.visit("/")
  expect 11.0 <= name_pixels(tab) <= 13.0 and not tab.overflows_horizontally(css("html"))
  expect tab.bounding_box(css(".name", text: "Porch")).height >= 13.0
  expect is_in_frame(tab, "House") and not is_in_frame(tab, "Melon frame")

  for _ in 0..30 { tab.press_in(css(".zoomable-frame"), "right") }
  expect name_pixels(tab) >= 11.0 and is_in_frame(tab, "Melon frame")
  tab.press("0")
  expect name_pixels(tab) < 11.0 and is_in_frame(tab, "House") and is_in_frame(tab, "Melon frame")
}

test "a large garden starts whole on a wide screen, and readable on a phone" {
  tab = open_with(it => {
    for id in 5..=60 { plant(edit it, "Bed {id}", house) }
  })

  expect name_pixels(tab) < 11.0 and is_in_frame(tab, "Shed") and is_in_frame(tab, "Bed 60")
  for (across, down) in [(390, 800), (667, 375)] {
    tab.resize(across, down)
    expect 11.0 <= name_pixels(tab) <= 13.0 and is_in_frame(tab, "House")
  }
}

test "a sensor that's off is dimmed and says so, even if it's flat and has no link" {
  tab = open_with(it => {
    plant(edit it, "Moss", pond, percent: 0)
    expect it.set_link(5, pond, Link { quality: 90, is_working: false })
    for id in [fern, 5] { it.switch(id, is_off: true) }
  })

  expect tab.texts(css(".bud .percent")) == ["100%", "100%", "Off", "100%", "Off"]
  expect tab.texts(css(".bud.is-off .name")) == ["Fern", "Moss"]
  expect tab.count(css(".is-flat, .is-low, .broken")) == 0

  // Shed sends 72 of the 84 readings.
  expect tab.attribute(css(".stem:nth-of-type(1) .stalk"), "stroke-width") == "11.4"
}
