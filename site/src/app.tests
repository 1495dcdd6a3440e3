import test_tabs { BrowserTab, css, open_blank_tab, open_tab, wait }
import ./pages {
  alerts, cells, cost, headline, open_garden, open_small_garden, open_view, open_with, select_row,
}
import ./rules/gardens { fern, grow, plant, pond, route, shed, small_garden, switch_some_off }
import ./rules/network { Link }
import ./rules/sensor { house }

with test_tabs

test "a first visit shows the example garden" {
  // The shed has 2,040 mAh, and uses 744 / 0.7 × 20 + 648 × 8 + 960 + 132 µAh a day.
  expect headline(open_tab("/")) == "Potting shed dies first, on May 15, 2027"
}

test "README.md's first forecast gives its figures on whatever day she first opens the page" {
  set_time_limit(120s)

  // The blank tab is there because a wait before the first tab puts a page's clock ahead.
  _ = open_blank_tab()
  wait(24h * each(0, 5, 305, 365))
  tab = open_tab("/")
  expect headline(tab).starts_with("Potting shed dies first")
  expect tab.texts(css(".countdown, .move:first-child :is(strong, p:first-child)"))
    == ["75 days to go", "+43 days", "Tomato house under Porch"]
  tab.click("Move Tomato house under Porch")
  expect tab.texts(css(".countdown")) == ["118 days to go"]
  expect headline(tab).starts_with("Tomato house dies first")
}

test "taking the example's best move changes its headline and its calendar" {
  tab = open_tab("/")
  tab.click("Move Tomato house under Porch")
  expect headline(tab) == "Tomato house dies first, on Jun 27, 2027"
  open_view(tab, "Calendar")
  expect tab.texts(css(".next-round p")) == ["Saturday, June 19, 2027: Porch and Tomato house"]
  expect cost(tab) == "9 rounds and 12 batteries"
}

test "the countdown follows the days, and the date stays put" {
  tab = open_small_garden()
  wait(25h)
  expect tab.texts(css(".countdown strong")) == ["41"]
  expect headline(tab) == "Vine dies first, on Apr 12, 2027"
}

test "the day turns at her own midnight" {
  // It's 11 at night in Hawaii.
  tab = open_blank_tab()
  tab.set_time_zone("Pacific/Honolulu")
  tab.visit("/")
  expect tab.texts(css(".when dd")) == ["Feb 28, 2027"]
  wait(2h)
  expect tab.texts(css(".when dd")) == ["Mar 1, 2027"]
}

test "the date catches up as soon as she comes back to the window" {
  // The page opens at 9:07, so its timer goes off at 23:52, and she's back at 0:02.
  wait(7m)
  tab = open_small_garden()
  tab.hide()
  wait(14h + 55m)
  expect tab.texts(css(".countdown strong")) == ["42"]
  tab.show()
  expect tab.texts(css(".countdown strong")) == ["41"]
}

test "undoing yesterday's change doesn't give the batteries that day back" {
  tab = open_small_garden()
  open_view(tab, "Links")
  tab.click("House – Pond works")
  wait(25h)
  tab.click("Undo")
  expect headline(tab) == "Vine dies first, on Apr 12, 2027"
  expect tab.texts(css(".countdown strong")) == ["41"]
}

test "every view names the right sensors once their ids are out of order" {
  tab = open_with(it => {
    expect it.move(pond, house, before: shed)
    expect it.set_link(fern, pond, Link { quality: 90, is_working: true })
  })

  expect headline(tab) == "Vine dies first, on Apr 12, 2027"
  expect tab.texts(css(".fate small")) == ["own battery", "own battery", "own battery", "with Vine"]
  expect tab.texts(css(".losses li > span"))
    == ["Vine dies, cutting off Fern", "Shed dies", "Pond dies"]
  expect tab.texts(css(".move p:first-child")) == ["Fern under Pond"]
  open_view(tab, "Calendar")
  expect tab.texts(css(".next-round p")) == ["Saturday, April 3, 2027: Vine"]
}

test "every tab fits a phone, even with a very long name" {
  tab = open_with(it => plant(edit it, "Chrysanthemum".repeat(6), fern, mah: 10))
  tab.resize(360, 740)
  for label in ["Forecast", "Traffic", "Links", "Calendar"] {
    open_view(tab, label)
    expect not tab.overflows_horizontally(css("html"))
  }
}

test "clicking and typing at random breaks nothing" {
  set_time_limit(120s)
  open_small_garden().run_random_steps(60)
}

// A hundred sensors, where each has links to the three before it.
fn open_nursery() -> BrowserTab {
  open_with(it => {
    for id in 5..=100 {
      plant(edit it, "Bed {id}", id / 2, mah: 2000 + id * 10, quality: 90)
      for other in id - 3..id {
        expect it.set_link(id, other, Link { quality: 70, is_working: true })
      }
    }
  })
}

test "in a long outline, a drag lands on the row under the pointer" {
  set_time_limit(120s)
  tab = open_nursery()
  tab.press_in(css("[role=tree]"), "end")
  tab.drag(css(".sensor", showing: "Bed 79"), css(".sensor", showing: "Bed 74"))
  expect tab.texts(css("dialog h2")) == ["Move Bed 79 under Bed 74"]
}

test "every view gives a failure its true date until that day, and then says Already" {
  set_time_limit(120s)

  // Vine lasts 42 days. The day that she's looking at in the forecast makes no difference.
  (days_ago, date) =
    each((40, "Mar 3, 2027"), (41, "Mar 2, 2027"), (42, none), (43, none), (400, none))
  tab = open_with(it => it = small_garden(it.date_of(-days_ago)))
  select_row(tab, "Vine")
  for days_ahead in ["0", "10"] {
    open_view(tab, "Forecast")
    tab.type("Days from today", days_ahead)
    shown = tab.texts(css(".fate span"))[1..3] + tab.texts(css(".losses button"))[..1]
    open_view(tab, "Traffic")
    expect (shown + cells(tab, 1)[5..]).all(it => it == (date else "Already"))
    expect tab.texts(css(".sensor-card dd"))[0]
      == (date.map(it => "200 mAh, flat by {it}") else "200 mAh. Already flat")
  }
}

test "whatever silence no battery can end, the printout warns of it, and the advice fits it" {
  set_time_limit(240s)
  seed = u32(each(0..12))
  var network = grow(:everyday(seed))
  switch_some_off(edit network, seed)
  network.set_charges(gardens.march_1, network.sensors.map(it => it.full_charge()))
  on = network.sensors.filter(it => not it.is_off)
  unlinked = on.filter(it => network.working_quality(it.id, it.relay) is none)
  behind = on.filter(it => route(network, it.id).any(id => network.sensor(id)?.is_off == true))

  tab = open_garden(network)
  advice = tab.texts(css(".no-moves")).join("")
  if tab.count(css(".move")) == 0 {
    expect advice.contains("Switch on the relay") == not behind.is_empty()
    expect behind.is_empty() or not advice.contains("battery")
  }

  is_any_silent = tab.texts(css(".fate span")).has("Already")
  open_view(tab, "Calendar")
  tab.set_printing(true)
  warnings = alerts(tab).map(it => it.cut('.').0.replace(", and ", ", ").replace(" and ", ", "))
  expect warnings.is_empty() == not is_any_silent
  expect warnings
    == [("There's no working link for", unlinked), ("A relay that's switched off cuts off", behind)]
      .filter(((_, sensors)) => not sensors.is_empty())
      .map(((words, sensors)) => "{words} {sensors.map(it => Text(it.name)).join(", ")}")
}
