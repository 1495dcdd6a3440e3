import test_tabs
import ../pages { cells, open_january_garden, open_small_garden, open_view, open_with }
import ../rules/gardens { fern }

with test_tabs

test "the table has the day's sums, which follow the radio's settings" {
  tab = open_small_garden()
  open_view(tab, "Traffic")
  expect cells(tab, 1) == ["Vine", "48", "144", "192", "4.81", "Apr 12, 2027"]
  expect cells(tab, 2) == ["Shed", "24", "192", "54", "3.92", "Jun 4, 2028"]

  // Vine then uses 384 × 2.5 + 144 × 0.25 + 2,400 + 11 µAh a day, and lasts 59 days.
  tab.click("Radio settings")
  tab.type("Each try at sending (µAh)", "2.5")
  tab.type("Each message received (µAh)", "0.25")
  tab.type("While asleep (µA)", "100")
  tab.click("Save")
  expect cells(tab, 1)[4..] == ["3.41", "Apr 29, 2027"]
}

test "the radio's form saves the figure that she changed, and keeps another tab's others" {
  set_time_limit(120s)
  labels = ["Each try at sending (µAh)", "Each message received (µAh)", "While asleep (µA)"]
  hers = labels[each(0..3)]
  (tab, other) = (open_small_garden(), test_tabs.open_tab("/"))
  for it in [tab, other] {
    open_view(it, "Traffic")
    it.click("Radio settings")
  }

  for label in labels { other.type(label, "3") }
  other.click("Save")
  tab.type(hers, "7")
  tab.click("Save")
  tab.click("Radio settings")
  for label in labels {
    expect tab.value(label).to_float() == if label == hers { 7.0 } else { 3.0 }
  }
}

test "a flat battery reads Already, and one that's only cut off keeps its date" {
  tab = open_january_garden()
  open_view(tab, "Traffic")
  expect [1, 2, 3].map(row => "{cells(tab, row)[0]}: {cells(tab, row)[5]}")
    == ["Vine: Already", "Shed: Apr 13, 2028", "Fern: Aug 7, 2028"]
}

test "a sensor that's off is listed last, with no readings and just its leak" {
  tab = open_with(it => it.switch(fern, is_off: true))
  open_view(tab, "Traffic")
  expect cells(tab, 1) == ["Vine", "48", "0", "48", "1.21", "Aug 14, 2027"]
  expect cells(tab, 2) == ["Shed", "24", "48", "18", "1.40", "Jun 7, 2028"]
  expect cells(tab, 4) == ["Fern", "0", "0", "0", "0.06", "Off"]
}
