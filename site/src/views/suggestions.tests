import test_tabs { BrowserTab, css }
import ../pages { headline, open_view, open_with, switch_off }
import ../rules/gardens { fern, plant, pond, shed, vine }
import ../rules/network { Link }

with test_tabs

fn open_with_spare_links() -> BrowserTab {
  open_with(it => {
    expect it.set_link(fern, shed, Link { quality: 100, is_working: true })
    expect it.set_link(fern, pond, Link { quality: 90, is_working: true })
  })
}

test "a move gives the date that it promised" {
  tab = open_with_spare_links()
  expect tab.texts(css(".move :is(strong, p)")) == [
    "+124 days", "Fern under Pond", "90% link · first silence Aug 14, 2027",
    "+60 days", "Fern under Shed", "100% link · first silence Jun 11, 2027",
  ]

  tab.click("Move Fern under Pond")
  expect headline(tab) == "Vine dies first, on Aug 14, 2027"

  // Now Vine can use its better link, to Fern. Pond then draws 3.273 mAh a day, and lasts 184 days.
  expect tab.texts(css(".move strong")) == ["+18 days"]
  tab.click("Move Vine under Fern")
  expect headline(tab) == "Pond dies first, on Sep 1, 2027"
  expect tab.has_text(css(".no-moves"), "No single move")
}

test "a link that's switched off is no longer suggested" {
  tab = open_with_spare_links()
  open_view(tab, "Links")
  tab.click("Fern – Pond works")
  expect tab.texts(css(".move p:first-child")) == ["Fern under Shed"]
}

test "a double click makes one move" {
  tab = test_tabs.open_tab("/")
  tab.double_click(css(".move:first-child button"))
  expect tab.count(css(".move")) > 0
  tab.click("Undo")
  expect tab.is_disabled("Undo")
}

test "the best three show until she asks for all" {
  tab = test_tabs.open_tab("/")
  expect tab.count(css(".move")) == 3
  tab.click("Show all 4")
  expect tab.texts(css(".move p:first-child"))[3..] == ["Melon frame under Rain barrel"]
}

test "it says when a tie is why no move helps" {
  tab = open_with(it => {
    for name in ["Moss", "Reed"] { plant(edit it, name, pond, mah: 5) }
  })

  expect tab.has_text(css(".no-moves"), "Several sensors fail on the same day")
}

const no_move = "No single move over a working link postpones the first silence."
const tie = "Several sensors fail on the same day, and no single move saves them all."
const relay_advice = "Switch on the relay that's off, or give the sensors behind it another relay."
const battery_advice = "Try another link, a fresh or larger battery, or fewer readings."

test "if a relay that's off is why no move helps, the advice is about that" {
  (off, advice) = each((vine, relay_advice), (fern, battery_advice))
  tab = open_with(it => it.switch(off, is_off: true))
  expect tab.texts(css(".no-moves")) == ["{no_move} {advice}"]
}

test "a tie behind a relay that's off gets that advice too" {
  tab = test_tabs.open_tab("/")
  switch_off(tab, "Tomato house")
  expect tab.texts(css(".no-moves")) == ["{tie} {relay_advice}"]
}
