import test_tabs { css, open_tab, wait }
import ../pages {
  begin_new_sensor, edit_sensor, headline, open_small_garden, open_with, remove_sensor, save_fields,
  saved_garden, select_row, sensor_names,
}
import ../rules/gardens { plant, pond }
import ../rules/sensor { Sensor }

with test_tabs

test "a new sensor goes under the selected one, counts at every hop, and is saved" {
  tab = open_small_garden()
  select_row(tab, "Fern")
  begin_new_sensor(tab, " Moss ", quality: "10")
  tab.type("Battery", "CR2032")
  tab.type("Charge today (%)", "50")
  tab.click("Save")
  tab.reload()
  expect tab.texts(css(".who small"))
    == ["312 a day", "288 a day", "240 a day", "96 a day", "12 a day"]

  // It has 110 mAh, and uses 9.852 a day.
  expect headline(tab) == "Moss dies first, on Mar 13, 2027"
}

test "a form with a mistake in it isn't saved" {
  set_time_limit(120s)
  tab = open_small_garden()
  mistakes = [
    ("Name", " "),
    ("Name", "house"),
    ("Link quality (%)", "0"),
    ("Capacity (mAh)", ""),
    ("Minutes between readings", "often"),
    ("Charge today (%)", "101"),
  ]
  for (field, text) in mistakes {
    save_fields(tab, "Vine", [(field, text)])
    tab.click("Cancel")
    expect tab.is_disabled("Undo")
  }

  edit_sensor(tab, "Vine")
  tab.type("Name", "pond")
  expect tab.texts(css("dialog .alert")) == ["That name is already in use."]
}

test "a name of only spaces is refused, with a message once she presses Save" {
  tab = open_small_garden()
  begin_new_sensor(tab, "  ")
  expect tab.texts(css("dialog .alert")) == []
  tab.click("Save")
  expect tab.texts(css("dialog .alert")) == ["Give the sensor a name."]
  expect saved_garden(tab).sensors.size == 4
}

test "the link's fields follow the relay, which can't be in the sensor's own branch" {
  tab = open_small_garden()
  edit_sensor(tab, "Vine")
  expect tab.texts(css("label + .fields option")) == ["House", "Shed", "Pond"]
  tab.type("Reports to", "Pond")
  expect tab.value("Link quality (%)") == ""
  tab.type("Reports to", "Shed")
  expect tab.value("Link quality (%)") == "50"
}

test "saving a form untouched doesn't round the charge up" {
  tab = open_small_garden()
  wait(16h)
  edit_sensor(tab, "Vine")
  expect tab.value("Charge today (%)") == "98"
  tab.click("Save")
  expect tab.is_disabled("Undo") and tab.count(css("dialog")) == 0
}

test "a form that's left open overnight doesn't bring back yesterday's charge" {
  tab = open_small_garden()
  edit_sensor(tab, "Vine")
  tab.type("Name", "Grape")
  wait(16h)
  tab.click("Save")
  expect headline(tab) == "Grape dies first, on Apr 12, 2027"
}

test "a form doesn't take back a battery that another tab has fitted" {
  tab = open_with(it => plant(edit it, "Moss", pond, percent: 0))
  other = open_tab("/")
  edit_sensor(tab, "Moss")
  select_row(other, "Moss")
  other.click("Fresh battery today")
  tab.click("Save")
  expect headline(tab) == "Vine dies first, on Apr 12, 2027" and tab.count(css("dialog")) == 0
}

test "an edit to the charge or to the capacity is saved" {
  // Vine uses 4.811 mAh a day, so half of its 200 lasts 21 days, and half of 100 lasts 11.
  tab = open_small_garden()
  edits = [("Charge today (%)", "50", "21"), ("Capacity (mAh)", "100", "11")]
  for (field, text, days) in edits {
    save_fields(tab, "Vine", [(field, text)])
    expect tab.texts(css(".countdown strong")) == [days]
  }
}

test "a new capacity keeps a battery's exact share, unless she changes the charge too" {
  set_time_limit(120s)
  (mah, percent, charge_nah, first) = each(
    ("550", "1", 550_000, "Pond dies first, on Mar 3, 2027"),
    ("1200", "1", 1_200_000, "Pond dies first, on Mar 4, 2027"),
    ("550", "50", 275_000_000, "Vine dies first, on Apr 12, 2027"),
  )

  tab = open_with(it => {
    expect it.put(Sensor { ..it.sensors[3], charge_nah: 600_000 })
  })

  expect headline(tab) == "Pond dies first, on Mar 3, 2027"
  edit_sensor(tab, "Pond")
  expect tab.value("Charge today (%)") == "1"
  tab.type("Capacity (mAh)", mah)
  tab.type("Charge today (%)", percent)
  tab.click("Save")
  expect headline(tab) == first and saved_garden(tab).sensor(pond)?.charge_nah == charge_nah
}

test "the largest battery's share is exact too" {
  tab = open_with(it => {
    expect it.put(Sensor { ..it.sensors[3], capacity_mah: 1_000_000, charge_nah: 999_999_000_001 })
  })

  save_fields(tab, "Pond", [("Capacity (mAh)", "999999")])
  expect saved_garden(tab).sensor(pond)?.charge_nah == 999_998_000_001
}

const fitting_notice = "This counts as the battery that's in it today. If you haven't fitted it yet, wait until you have."

test "a form says that another battery counts as fitted, while its kind or capacity differs" {
  tab = open_small_garden()
  edit_sensor(tab, "Pond")
  for (field, text, shows) in [
    ("Charge today (%)", "50", false),
    ("Capacity (mAh)", "550", true),
    ("Capacity (mAh)", "600", false),
    ("Battery", "AA pair", true),
    ("Capacity (mAh)", "600", true),
    ("Battery", "CR2450", false),
  ] {
    tab.type(field, text)
    expect tab.is_visible(fitting_notice) == shows
  }

  tab.click("Cancel")
  tab.click("Add a sensor")
  tab.type("Battery", "CR2032")
  tab.type("Capacity (mAh)", "550")
  expect not tab.is_visible(fitting_notice)
}

test "another tab's new battery doesn't bring up the notice about fitting" {
  (tab, other) = (open_small_garden(), open_tab("/"))
  for it in [tab, other] { edit_sensor(it, "Pond") }
  other.type("Battery", "AA pair")
  other.click("Save")
  expect tab.count(css("dialog")) == 1 and not tab.is_visible(fitting_notice)
}

test "removing a relay can be undone and redone" {
  tab = open_small_garden()
  remove_sensor(tab, "Vine")
  expect headline(tab) == "Fern is silent"
  expect tab.is_visible("The sensors under Vine now report to Shed.")
  tab.press("ctrl+z")
  expect headline(tab) == "Vine dies first, on Apr 12, 2027"
  tab.click("Redo")
  expect sensor_names(tab) == ["Shed", "Fern", "Pond"]
}

test "two tabs that add a sensor at once both keep theirs" {
  tabs = [open_small_garden(), open_tab("/")]
  for i, tab in tabs { begin_new_sensor(tab, "Bed {i}") }
  for tab in tabs { tab.click("Save") }
  expect sensor_names(tabs[0]) == ["Shed", "Vine", "Fern", "Pond", "Bed 0", "Bed 1"]
  expect tabs[0].is_disabled("Undo")
}

test "a form closes for good when another tab removes its sensor" {
  (tab, other) = (open_small_garden(), open_tab("/"))
  edit_sensor(tab, "Pond")
  remove_sensor(other, "Pond")
  other.click("Undo")
  expect sensor_names(tab).has("Pond") and tab.count(css("dialog")) == 0
}

test "two tabs that edit different things about a sensor both keep theirs" {
  (tab, other) = (open_small_garden(), open_tab("/"))
  edit_sensor(tab, "Vine")
  save_fields(other, "Vine", [("Capacity (mAh)", "100")])
  tab.type("Name", "Grape")
  tab.click("Save")
  expect headline(tab) == "Grape dies first, on Mar 22, 2027"
}

const usual_capacities: List<(Text, Text)> = [
  ("CR2032", "220"), ("CR2450", "600"), ("AAA pair", "1,000"), ("CR123A", "1,500"),
  ("AA pair", "2,400"), ("18650 cell", "3,000"), ("C pair", "7,000"), ("D pair", "15,000"),
  ("Other", ""),
]

test "a battery is named as the kind that she chose, at its own capacity or another's" {
  set_time_limit(240s)
  tab = open_small_garden()
  for i, (kind, usual) in usual_capacities {
    edit_sensor(tab, "Fern")
    tab.type("Battery", kind)
    expect tab.value("Capacity (mAh)") == usual.replace(",", "")

    // The form is opened again in between, so it has to remember the kind.
    for mah in [usual_capacities[(i + 3) % 8].1, usual].filter(it => it != "") {
      tab.type("Capacity (mAh)", mah.replace(",", ""))
      tab.click("Save")
      name = if kind == "Other" {
        "{mah} mAh"
      } else if mah == usual {
        kind
      } else {
        "{kind} ({mah} mAh)"
      }

      expect tab.texts(css(".sensor-card dd"))[0].cut_text(", flat by").0 == name
      tab.click("Edit")
    }

    tab.click("Cancel")
  }
}
