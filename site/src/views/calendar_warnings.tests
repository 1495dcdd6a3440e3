import test_tabs { css, open_tab }
import ../pages { add_trip, alerts, open_calendar_with, open_view, rounds, switch_off, switch_on }
import ../rules/gardens { fern, shed, vine }
import ../rules/network { Link, pair_of }

with test_tabs

test "the printout says that a broken link has left a relay's changes out of it" {
  // While it forwards nothing, Shed needs none of its four batteries.
  tab = open_calendar_with(it => {
    expect it.set_link(vine, shed, Link { quality: 50, is_working: false })
  })

  tab.set_printing(true)
  expect tab.texts(css(".shopping")) == ["To buy: 5 × 200 mAh"]
  expect tab.has_text(css(".details"), "There's no working link for Vine.")
}

test "the calendar names just the sensors whose links are off or missing" {
  set_time_limit(120s)
  (switched_off, removed, names) =
    each((0, 2, "Shed and Fern"), (3, 1, "Vine and Pond"), (1, 1, "Vine"))
  tab = open_calendar_with(it => {
    (one, other) = (it.sensors[switched_off], it.sensors[removed])
    expect it.set_link(one.id, one.relay, Link { quality: 50, is_working: false })
    it.forget_link(pair_of(other.id, other.relay) else panic("no sensor is its own relay"))
  })

  expect tab.has_text(css(".details .alert"), "There's no working link for {names}.")
}

fn relay_warning(names: Str) -> Text {
  "A relay that's switched off cuts off {names}. "
    + "Once that changes, some batteries may be due sooner than this calendar says."
}

test "the calendar warns of a relay that's off, on paper too, until it's on again" {
  tab = open_tab("/")
  switch_off(tab, "Tomato house")
  open_view(tab, "Calendar")
  for is_printing in [true, false] {
    tab.set_printing(is_printing)
    expect alerts(tab) == [relay_warning("Chili bench, Polytunnel, and Melon frame")]
    listed = rounds(tab)
    expect listed.size == 5 and listed[0].starts_with("Aug 14") and listed[4].starts_with("Jan 29")
  }

  tab.click("Switch on")
  expect alerts(tab) == []
}

test "the warning about relays names no sensor that's off itself" {
  tab = open_calendar_with(it => it.switch(fern, is_off: true))
  expect alerts(tab) == []

  switch_on(tab, "Fern")
  for name in ["Shed", "Vine"] { switch_off(tab, name) }
  expect alerts(tab) == [relay_warning("Fern")]
}

test "the warnings of links, relays and trips come in that order, on screen and on paper" {
  tab = open_calendar_with(it => {
    it.switch(shed, is_off: true)
    expect it.set_link(shed, vine, Link { quality: 50, is_working: false })
  })

  add_trip(tab, "2027-07-01", "2027-09-30")
  expect tab.texts(css(".fate small"))[0] == "no working link"
  for is_printing in [false, true] {
    tab.set_printing(is_printing)
    expect alerts(tab) == [
      "There's no working link for Vine. "
        + "Once that's mended, some batteries may be due sooner than this calendar says.",
      relay_warning("Vine and Fern"),
      "Vine won't last your trip: flat by Sep 8, 2027. It needs at least 270 mAh.",
    ]
  }
}
