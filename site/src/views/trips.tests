import test_tabs { BrowserTab, css, open_tab, wait }
import ../pages {
  add_trip, alerts, cost, date_change, headline, open_calendar, open_calendar_with, open_copy,
  open_old_garden, open_view, open_with, replace_garden, rounds, save_copy, save_fields,
  save_unheard, saved_garden, select_row, share,
}
import ../rules/gardens { fern, plant, pond, saved_without_trips, shed, trip, vine }
import ../rules/network { Link, Pair }
import ../rules/sensor { house }

with test_tabs

fn trips(tab: BrowserTab) -> List<Text> { tab.texts(css(".trips span")) }

fn warnings(tab: BrowserTab) -> List<Text> { tab.texts(css(".shortfall")) }

test "a trip moves the rounds until she removes it" {
  set_time_limit(120s)
  tab = open_calendar()
  for (first, last, dates, expected) in [
    (
      "2027-03-23",
      "2027-04-10",
      "Mar 23, 2027 to Apr 10",
      ["Mar 22 Vine", "Apr 24 Vine", "May 29 Shed, Vine"],
    ),
    (
      "2027-03-22",
      "2027-04-10",
      "Mar 22, 2027 to Apr 10",
      ["Apr 11 Vine", "May 15 Vine", "May 29 Shed"],
    ),
    (
      "2027-03-15",
      "2027-04-11",
      "Mar 15, 2027 to Apr 11",
      ["Mar 14 Vine", "Apr 17 Vine", "May 22 Vine"],
    ),
  ] {
    add_trip(tab, first, last)
    expect trips(tab) == ["Away from {dates}, 2027"] and tab.value("First day away") == ""
    expect rounds(tab)[..3].join("; ") == expected.join("; ")
      and tab.count(css(".details .alert")) == 0
    tab.click("Remove the trip from {dates}, 2027")
    expect trips(tab) == [] and cost(tab) == "14 rounds and 14 batteries"
  }
}

test "trips are listed in order and once each, and a double click removes just one" {
  tab = open_calendar()
  for day in ["2027-06-09", "2027-06-01", "2027-06-05", "2027-06-01"] { add_trip(tab, day, day) }
  expect trips(tab) == ["Away on Jun 1, 2027", "Away on Jun 5, 2027", "Away on Jun 9, 2027"]
  tab.double_click("Remove the trip on Jun 1, 2027")
  expect trips(tab) == ["Away on Jun 5, 2027", "Away on Jun 9, 2027"]
}

test "a trip is refused with its reason" {
  tab = open_calendar()
  for (first, last, reason) in [
    ("2027-05-09", "", "Give the trip's first and last day away."),
    ("2027-05-09", "2027-05-08", "A trip can't end before it begins."),
    ("2027-02-20", "2027-02-28", "A trip can't end before today."),
    ("2027-04-01", "2028-03-31", "A trip can't last over 365 days."),
  ] {
    add_trip(tab, first, last)
    expect tab.texts(css(".trip-form .alert")) == [reason] and tab.is_disabled("Undo")
  }

  add_trip(tab, "2027-04-01", "2028-03-30")
  expect tab.count(css(".trip-form .alert")) == 0 and trips(tab).size == 1
}

test "the days away are marked in the months, on paper too" {
  tab = open_calendar()
  add_trip(tab, "2027-03-30", "2027-04-02")
  for is_printing in [false, true] {
    tab.set_printing(is_printing)
    expect tab.texts(css(".away")) == ["30", "31", "1", "2"]
    expect tab.texts(css(".month:nth-child(2) .away")) == ["1", "2"]
    expect trips(tab) == ["Away from Mar 30, 2027 to Apr 2, 2027"]
  }

  expect tab.texts(css("button, input")) == []
}

test "a trip that's over isn't listed, and she can still date a change within it" {
  set_time_limit(120s)
  tab = open_calendar()
  add_trip(tab, "2027-02-25", "2027-04-20")
  expect rounds(tab)[..3] == ["Apr 21 Vine", "May 22 Vine", "May 29 Shed"]
  expect warnings(tab) == ["Vine won't last your trip: flat by Apr 12, 2027, cutting off Fern."]
  tab.close()
  wait(50 * 24h)

  later = open_tab("/")
  open_view(later, "Calendar")
  expect trips(later).size == 1 and later.count(css(".away")) == 20
  expect warnings(later) == ["Vine won't last your trip: already flat, cutting off Fern."]
  wait(24h)
  expect trips(later) == [] and later.count(css(".away")) == 0 and warnings(later) == []
  date_change(later, "Vine", "2027-04-10")
  expect headline(later) == "Vine dies first, on May 22, 2027"
}

test "trips and sharing are undone, saved, copied and replaced with the garden" {
  set_time_limit(120s)
  tab = open_tab("/")
  open_view(tab, "Calendar")
  share(tab, "28")
  six = rounds(tab)
  expect cost(tab) == "6 rounds and 16 batteries (11 and 15 without sharing)"
  expect six.map(it => it.words().list()[..2].join(" "))
    == ["May 8", "Jun 19", "Jul 24", "Oct 9", "Nov 27", "Jan 22"]

  add_trip(tab, "2027-07-17", "2027-08-08")
  eight = rounds(tab)
  expect cost(tab) == "8 rounds and 15 batteries (12 and 15 without sharing)"
  expect eight[..4] == [
    "May 8 Potting shed",
    "Jun 19 Porch, Tomato house",
    "Jul 16 Potting shed",
    "Aug 14 Compost heap",
  ]

  tab.click("Undo")
  expect rounds(tab) == six
  tab.click("Redo")
  tab.reload()
  phone = open_tab("/", browser: "phone")
  open_copy(phone, save_copy(tab))
  for it in [tab, phone] {
    open_view(it, "Calendar")
    expect rounds(it) == eight
  }

  replace_garden(tab, "Load the example")
  expect trips(tab) == [] and cost(tab) == "11 rounds and 15 batteries"
}

test "a garden or a copy from before trips opens with none, no sharing and the same rounds" {
  tab = open_old_garden(saved_without_trips)
  open_view(tab, "Calendar")
  expect trips(tab) == [] and tab.value("Days early to share a round") == "0"
  expect rounds(tab)[..4] == ["Apr 3 Vine", "May 8 Vine", "May 29 Shed", "Jun 12 Vine"]
  expect cost(tab) == "14 rounds and 14 batteries"
}

test "two tabs that add trips at once lose neither" {
  (tab, other) = (open_calendar(), open_tab("/"))
  open_view(other, "Calendar")
  tab.type("First day away", "2027-06-01")
  tab.type("Last day away", "2027-06-01")
  add_trip(other, "2027-06-05", "2027-06-05")
  var unheard = saved_garden(other)
  unheard.trips.add(trip(unheard.date, 100, 100))
  save_unheard(tab, unheard)

  // The first try is turned down, since this tab has missed a save.
  for _ in 0..2 { tab.click("Add a trip") }
  expect trips(other) == ["Away on Jun 1, 2027", "Away on Jun 5, 2027", "Away on Jun 9, 2027"]
}

test "two trips that touch get one warning, on paper too, with the least capacity that would last" {
  set_time_limit(120s)
  tab = open_calendar()
  add_trip(tab, "2027-07-01", "2027-07-31")
  add_trip(tab, "2027-08-01", "2027-08-31")
  expect rounds(tab)[3..7] == ["Jun 12 Vine", "Jun 30 Vine", "Sep 1 Shed, Vine", "Oct 2 Vine"]
  expect cost(tab) == "12 rounds and 13 batteries"
  expect headline(tab) == "Vine dies first, on Apr 12, 2027"
  for is_printing in [true, false] {
    tab.set_printing(is_printing)
    expect warnings(tab) == [
      "Vine won't last your trip: flat by Aug 11, 2027, cutting off Fern. It needs at least 304 mAh.",
    ]
  }

  tab.click("Download .ics")
  days = tab.downloads()[0]
    .text()
    .lines()
    .filter_map(it => it.strip_prefix("DTSTART;VALUE=DATE:").map(day => Text(day)))
  expect days.size == 12 and days[4..6] == ["20270630", "20270901"]

  save_fields(tab, "Vine", [("Capacity (mAh)", "303")])
  expect warnings(tab) == [
    "Vine won't last your trip: flat by Sep 1, 2027, cutting off Fern. It needs at least 304 mAh.",
  ]
  save_fields(tab, "Vine", [("Capacity (mAh)", "304")])
  expect warnings(tab) == []
}

test "a battery that won't last is changed on the eve, and the warning stays once it's marked" {
  tab = open_calendar()
  save_fields(tab, "Vine", [("Charge today (%)", "90")])
  add_trip(tab, "2027-03-02", "2027-04-20")
  warning =
    "Vine won't last your trip: flat by Apr 12, 2027, cutting off Fern. It needs at least 246 mAh."
  expect tab.texts(css(".next-round p")) == ["Due today: Vine"] and warnings(tab) == [warning]
  expect rounds(tab)[..2] == ["Mar 1 Vine", "Apr 21 Vine"]
  tab.click("Mark as changed today")
  expect rounds(tab)[0] == "Apr 21 Vine" and warnings(tab) == [warning]
}

test "a warning names every sensor below, if any, even when she's away for the whole calendar" {
  tab = open_calendar_with(it => {
    plant(edit it, "Moss", pond, percent: 0)
    it.trips = Set.of([trip(it.date, -1, 200), trip(it.date, 100, 400)])
  })

  expect rounds(tab) == [] and tab.count(css(".next-round")) == 0
  expect warnings(tab)[0]
    == "Shed won't last your trip: flat by Jun 11, 2027, cutting off Vine and Fern."
  expect warnings(tab).last() == "Moss won't last your trip: already flat."
}

test "the forecast and the moves ignore trips and sharing" {
  tab = open_tab("/")
  outlook = css(".verdict h2, .fate, .move, .losses li")
  before = tab.texts(outlook)
  open_view(tab, "Calendar")
  share(tab, "90")
  add_trip(tab, "2027-03-02", "2027-12-31")
  open_view(tab, "Forecast")
  expect tab.count(css(".move")) == 3 and tab.texts(outlook) == before
}

test "a trip, its warning and the tick boxes fit a phone, even with a very long name" {
  tab = open_with(it => {
    plant(edit it, "Chrysanthemum".repeat(6), pond, mah: 10)
    it.trips.add(trip(it.date, 1, 300))
    it.trips.add(trip(it.date, 320, 330))
    it.set_charges(it.date, it.sensors.map(_ => 1))
  })

  tab.resize(360, 740)
  open_view(tab, "Calendar")
  expect warnings(tab).size == 3 and tab.count(css(".ticks input")) == 5
  expect not tab.overflows_horizontally(css("html"))
}

test "a sensor that's off is in no round and no warning" {
  tab = open_calendar_with(it => it.switch(fern, is_off: true))
  add_trip(tab, "2027-03-02", "2027-09-30")
  expect rounds(tab) == ["Oct 1 Vine", "Dec 4 Shed"]
  expect warnings(tab)
    == ["Vine won't last your trip: flat by Aug 14, 2027. It needs at least 260 mAh."]
}

test "a sensor behind a relay that's off still gets batteries, and the relay isn't warned of" {
  tab = open_calendar_with(it => {
    it.set_charges(it.date, [1_000_000, 0, 0, 600_000_000])
    it.forget_link(Pair { low: shed, high: vine })
    it.switch(vine, is_off: true)
    it.trips.add(trip(it.date, 0, 9))
  })

  expect rounds(tab) == ["Mar 11 Shed, Fern"]
  expect alerts(tab) == [
    "A relay that's switched off cuts off Fern. "
      + "Once that changes, some batteries may be due sooner than this calendar says.",
    "Shed won't last your trip: flat by Mar 3, 2027.",
    "Fern won't last your trip: already flat.",
  ]
}

test "a warning doesn't list a sensor that's silenced further up" {
  set_time_limit(120s)
  (is_off, is_working, losses) =
    each((true, true, ""), (false, false, ""), (false, true, ", cutting off Fern"))
  tab = open_calendar_with(it => {
    it.switch(shed, is_off: is_off)
    expect it.set_link(house, shed, Link { quality: 80, is_working })
  })

  add_trip(tab, "2027-07-01", "2027-08-31")
  expect warnings(tab)
    == ["Vine won't last your trip: flat by Aug 11, 2027{losses}. It needs at least 304 mAh."]
}

test "a warning doesn't list a sensor whose own link isn't working" {
  tab = open_calendar_with(it => {
    expect it.set_link(vine, fern, Link { quality: 100, is_working: false })
  })

  add_trip(tab, "2027-03-02", "2027-12-31")
  expect warnings(tab) == [
    "Shed won't last your trip: flat by Dec 12, 2027, cutting off Vine. It needs at least 430 mAh.",
    "Vine won't last your trip: flat by Aug 14, 2027. It needs at least 374 mAh.",
  ]
}

test "a card lists a sensor's whole branch, but its warning only those that it would cut off" {
  tab = open_calendar_with(it => it.switch(fern, is_off: true))
  add_trip(tab, "2027-03-02", "2027-12-31")
  for (name, relays_for) in [("Shed", "Vine and Fern"), ("Pond", "No other sensor")] {
    select_row(tab, name)
    expect tab.texts(css(".sensor-card dd"))[2] == relays_for
  }

  expect warnings(tab)[0]
    == "Shed won't last your trip: flat by Dec 12, 2027, cutting off Vine. It needs at least 430 mAh."
}
