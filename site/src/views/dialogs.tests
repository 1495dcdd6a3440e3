import random
import test_tabs { BrowserTab, css, open_tab }
import ../pages {
  add_sensor, begin_new_sensor, edit_sensor, open_copy, open_garden, open_small_garden, open_view,
  open_with, remove_sensor, replace_garden, save_fields, save_unheard, saved_garden, select_row,
  sensor_names,
}
import ../rules/gardens { fern, pond, saved_without_kinds }
import ../rules/network { Link }
import ../rules/sensor { Id }

with test_tabs

test "a link's form doesn't pass to a sensor that's added after its own is removed" {
  (tab, other) = (open_small_garden(), open_tab("/"))
  open_view(tab, "Links")
  tab.click("Edit House – Pond")
  remove_sensor(other, "Pond")
  add_sensor(other, "Moss")
  expect tab.texts(css("dialog h2")) == []
}

fn open_form(tab: BrowserTab, title: Str) {
  open_view(tab, "Links")
  select_row(tab, "Fern")
  match title {
    "Move Fern under Shed" => tab.press("alt+shift+left")
    "New link" => tab.click("Add a link")
    "New sensor" => tab.click("Add a sensor")
    "Radio settings" => {
      open_view(tab, "Traffic")
      tab.click(title)
    }
    else => tab.click("Edit {title}")
  }

  expect tab.texts(css("dialog h2")) == [title]
}

test "a form closes just when a sensor in its title is removed" {
  set_time_limit(240s)
  title = each("Fern", "Vine – Fern", "Move Fern under Shed")
  removed = each("Shed", "Vine", "Fern")
  (tab, other) = (open_small_garden(), open_tab("/"))
  open_form(tab, title)
  remove_sensor(other, removed)
  expect tab.count(css("dialog")) == if title.contains(removed) { 0 } else { 1 }
}

test "a form says so if a sensor that she chose in it is removed" {
  (tab, other) = (open_small_garden(), open_tab("/"))
  open_form(tab, each("New link", "New sensor"))
  remove_sensor(other, "Fern")
  expect tab.has_text(css("dialog"), "in another tab. Choose again.")
}

test "a move's form says so if it would now make a loop" {
  (tab, other) = (open_small_garden(), open_tab("/"))
  select_row(tab, "Pond")
  tab.press("alt+shift+right")
  expect tab.texts(css("dialog :is(h2, .alert)")) == ["Move Pond under Shed"]
  save_fields(other, "Shed", [("Reports to", "Pond"), ("Link quality (%)", "90")])
  expect tab.texts(css("dialog .alert"))
    == ["After a change in another tab, this would make a loop."]
}

test "a form closes unsaved when another tab loads the example" {
  (tab, other) = (open_small_garden(), open_tab("/"))
  edit_sensor(tab, "Vine")
  tab.type("Minutes between readings", "5")
  replace_garden(other, "Load the example")
  expect tab.texts(css("dialog h2")) == []
  edit_sensor(tab, "Potting shed")
  expect tab.value("Minutes between readings") == "15"
}

test "a form stays open, and saves, when another tab only renames a sensor" {
  (tab, other) = (open_small_garden(), open_tab("/"))
  edit_sensor(tab, "Vine")
  tab.type("Minutes between readings", "5")
  save_fields(other, "Pond", [("Name", "Pool")])
  for command in ["Undo", "Redo"] { other.click(command) }
  tab.click("Save")
  expect saved_garden(tab).sensors.map(it => "{it.name} {it.interval_minutes}")
    == ["Shed 60", "Vine 5", "Fern 10", "Pool 120"]
}

const titles = [
  "Fern",
  "Vine – Fern",
  "Move Fern under Shed",
  "New link",
  "New sensor",
  "Radio settings",
]

// A copy of the same garden is the hardest to tell from it, since even its names match.
fn replace_with_copy(tab: BrowserTab) {
  open_copy(tab, saved_without_kinds.bytes)
  tab.click("Replace")
}

test "every form closes for good, however another tab replaces the garden" {
  set_time_limit(240s)
  title = titles[each(0..titles.size)]
  (tab, other) = (open_small_garden(), open_tab("/"))
  for way in ["Copy", "Copy", "Undo", "Redo", "Load the example", "Start an empty garden"] {
    open_form(tab, title)
    match way {
      "Copy" => replace_with_copy(other)
      "Undo" | "Redo" => other.click(way)
      else => {
        replace_garden(other, way)
        expect tab.count(css("dialog")) == 0
        other.click("Undo")
      }
    }

    expect tab.count(css("dialog")) == 0
  }
}

test "a tab that slept through a replacement closes its form, and saves nothing" {
  (tab, elsewhere) = (open_small_garden(), open_tab("/", browser: "phone"))
  edit_sensor(tab, "Vine")
  tab.type("Minutes between readings", "5")
  open_copy(elsewhere, saved_without_kinds.bytes)
  save_unheard(tab, saved_garden(elsewhere))
  tab.click("Save")
  expect tab.count(css("dialog")) == 0 and saved_garden(tab) == saved_garden(elsewhere)
}

test "what she was typing outside a dialog doesn't pass to a new garden either" {
  set_time_limit(120s)
  (field, typed, fresh) = each(
    (css(".sensor-card input"), "2027-02-06", "2027-03-01"),
    (css(".next-round input[type=date]"), "2027-02-06", "2027-03-01"),
    ("Days to spare", "3", "7"),
    ("Days early to share a round", "21", "0"),
    ("First day away", "2027-06-01", ""),
  )

  (tab, other) = (open_small_garden(), open_tab("/"))
  select_row(tab, "Vine")
  open_view(tab, "Calendar")
  tab.type(field, typed)
  replace_with_copy(other)
  tab.press("enter")
  expect tab.value(field) == fresh and tab.is_disabled("Undo")
}

// Opens the same garden where `tab` hears nothing of it, just as if `tab` were frozen.
fn open_unheard(tab: BrowserTab) -> BrowserTab {
  open_garden(saved_garden(tab), browser: "unheard")
}

fn wake(tab: BrowserTab, other: BrowserTab) {
  tab.hide()
  save_unheard(tab, saved_garden(other))
  tab.show()
}

fn swap_pond_for_well(tab: BrowserTab) {
  remove_sensor(tab, "Pond")
  add_sensor(tab, "Well")
}

fn begin_edits(tab: BrowserTab, name: Str) {
  edit_sensor(tab, name)
  tab.type("Minutes between readings", "5")
  tab.type("Charge today (%)", "10")
}

fn last_sensor(tab: BrowserTab) -> Text {
  sensor = saved_garden(tab).sensors.last() else panic("the garden isn't empty")
  "{sensor.name}, {sensor.interval_minutes} minutes, {sensor.percent()}%"
}

test "Pond's form closes, and leaves Well alone, if they were swapped while its tab slept" {
  set_time_limit(120s)
  tab = open_small_garden()
  other = open_unheard(tab)
  begin_edits(tab, "Pond")
  swap_pond_for_well(other)
  if each(none, "Save", "Remove") is some(button) {
    save_unheard(tab, saved_garden(other))
    tab.click(button)
  } else {
    wake(tab, other)
  }

  expect tab.count(css("dialog")) == 0 and sensor_names(tab) == ["Shed", "Vine", "Fern", "Well"]
  expect last_sensor(tab) == "Well, 15 minutes, 100%"
}

test "a form closes if adding its sensor was undone, and another added, while its tab slept" {
  tab = open_small_garden()
  other = open_unheard(tab)
  add_sensor(other, "Moss")
  wake(tab, other)
  begin_edits(tab, "Moss")
  other.click("Undo")
  add_sensor(other, "Well")
  wake(tab, other)
  expect tab.count(css("dialog")) == 0 and last_sensor(tab) == "Well, 15 minutes, 100%"
}

test "a form stays open, and saves, if its sensor was only renamed while its tab slept" {
  tab = open_small_garden()
  other = open_unheard(tab)
  begin_edits(tab, "Pond")
  save_fields(other, "Pond", [("Name", "Well")])
  wake(tab, other)
  tab.click("Save")
  expect last_sensor(tab) == "Well, 5 minutes, 10%"
}

test "a link's form makes no link to Well, if Pond was swapped for it while its tab slept" {
  tab = open_with(it => {
    expect it.set_link(fern, pond, Link { quality: 60, is_working: false })
  })

  other = open_unheard(tab)
  open_view(tab, "Links")
  tab.click("Edit Fern – Pond")
  tab.click("This link works")
  swap_pond_for_well(other)
  wake(tab, other)
  expect tab.count(css("dialog, .move")) == 0 and saved_garden(tab) == saved_garden(other)
}

test "a new sensor needs its relay chosen again, if that was swapped while its tab slept" {
  tab = open_small_garden()
  other = open_unheard(tab)
  select_row(tab, "Pond")
  begin_new_sensor(tab, "Sage", quality: "70")
  swap_pond_for_well(other)
  wake(tab, other)
  tab.click("Save")
  expect tab.texts(css("dialog .alert")) == ["That relay was changed in another tab. Choose again."]
  expect tab.value("Reports to") == "" and saved_garden(tab) == saved_garden(other)

  tab.type("Reports to", "Well")
  tab.type("Link quality (%)", "80")
  tab.click("Save")
  saved = saved_garden(tab)
  expect saved.sensors[3..].map(it => "{it.name}>{saved.name(it.relay)}")
    == ["Well>House", "Sage>Well"]
}

// Each way that a form can name Moss, and whether she only chose it there.
table Mention  | is_chosen: Bool {
  sensor       | false
  link         | false
  moved        | false
  moved_under  | false
  relay_of_new | true
  relay_of_old | true
  link_between | true
  link_and     | true
}

fn fill_in_form(tab: BrowserTab, mention: Mention) {
  open_view(tab, "Links")
  match mention {
    :sensor => edit_sensor(tab, "Moss")
    :link => tab.click("Edit House – Moss")
    :moved | :moved_under => {
      select_row(tab, if mention == :moved { "Moss" } else { "Pond" })
      if mention == :moved_under { tab.press("alt+shift+down") }
      tab.press("alt+shift+right")
    }
    :relay_of_new | :relay_of_old => {
      if mention == :relay_of_new { tab.click("Add a sensor") } else { edit_sensor(tab, "Fern") }
      tab.type("Name", "Sage")
      tab.type("Reports to", "Moss")
    }
    :link_between | :link_and => {
      tab.click("Add a link")
      tab.type("Between", if mention == :link_between { "Moss" } else { "Fern" })
      tab.type("And", if mention == :link_and { "Moss" } else { "Fern" })
    }
  }

  tab.type("Link quality (%)", "33")
}

test "no form saves anything once a sensor in it has gone, however it went and whatever came" {
  set_time_limit(360s)
  mention = Mention.all[each(0..Mention.all.size)]
  tab = open_small_garden()
  other = open_unheard(tab)
  add_sensor(other, "Moss")
  wake(tab, other)
  fill_in_form(tab, mention)
  if each(true, false) { remove_sensor(other, "Moss") } else { other.click("Undo") }

  // The one that comes is like it in every way.
  add_sensor(other, "Moss")
  wake(tab, other)
  if mention.is_chosen {
    tab.click("Save")
    expect tab.has_text(css("dialog"), "in another tab. Choose again.")
  } else {
    expect tab.count(css("dialog")) == 0
  }

  expect saved_garden(tab) == saved_garden(other)
}

test "an id never stands for two sensors, whatever she adds, removes and undoes in two tabs" {
  set_time_limit(240s)
  var dice = random.new(each(0..3)), names = Map<Id, Text>()
  tabs = [open_small_garden(), open_tab("/")]
  for step in 0..16 {
    tab = tabs[step / 4 % 2]
    shown = sensor_names(tab)
    match dice.below(4) {
      0 if shown.size > 1 => remove_sensor(tab, shown[dice.below(shown.size)])
      1 if tab.is_enabled("Undo") => tab.click("Undo")
      2 if tab.is_enabled("Redo") => tab.click("Redo")
      else => add_sensor(tab, "Bed {step}")
    }

    for sensor in saved_garden(tab).sensors {
      expect names.get_or_insert(sensor.id, sensor.name) == sensor.name
    }
  }
}
