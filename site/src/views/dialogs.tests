import test_tabs { BrowserTab, css, open_tab }
import ../pages { edit_sensor, open_small_garden, open_view, saved_garden, select_row }

with test_tabs

fn remove_sensor(tab: BrowserTab, name: Str) {
  edit_sensor(tab, name)
  tab.click("Remove")
}

test "a link's form doesn't pass to a new sensor that gets a removed one's id" {
  (tab, other) = (open_small_garden(), open_tab("/"))
  open_view(tab, "Links")
  tab.click("Edit House – Pond")
  remove_sensor(other, "Pond")
  other.click("Add a sensor")
  other.type("Name", "Moss")
  other.type("Link quality (%)", "90")
  other.click("Save")
  expect tab.texts(css("dialog h2")) == []
}

fn open_form(tab: BrowserTab, title: Str) {
  open_view(tab, "Links")
  select_row(tab, "Fern")
  match title {
    "Move Fern under Shed" => tab.press("alt+shift+left")
    "New link" => tab.click("Add a link")
    "New sensor" => tab.click("Add a sensor")
    else => tab.click("Edit {title}")
  }

  expect tab.texts(css("dialog h2")) == [title]
}

test "a form closes just when a sensor in its title is removed" {
  set_time_limit(240s)
  title = each("Fern", "Vine – Fern", "Move Fern under Shed")
  removed = each("Shed", "Vine", "Fern")
  (tab, other) = (open_small_garden(), open_tab("/"))
  open_form(tab, title)
  remove_sensor(other, removed)
  expect tab.count(css("dialog")) == if title.contains(removed) { 0 } else { 1 }
}

test "a form says so if a sensor that she chose in it is removed" {
  (tab, other) = (open_small_garden(), open_tab("/"))
  open_form(tab, each("New link", "New sensor"))
  remove_sensor(other, "Fern")
  expect tab.has_text(css("dialog"), "in another tab. Choose again.")
}

test "a move's form says so if it would now make a loop" {
  (tab, other) = (open_small_garden(), open_tab("/"))
  select_row(tab, "Pond")
  tab.press("alt+shift+right")
  expect tab.texts(css("dialog :is(h2, .alert)")) == ["Move Pond under Shed"]
  edit_sensor(other, "Shed")
  other.type("Reports to", "Pond")
  other.type("Link quality (%)", "90")
  other.click("Save")
  expect tab.texts(css("dialog .alert"))
    == ["After a change in another tab, this would make a loop."]
}

fn replace_garden(tab: BrowserTab, command: Str) {
  tab.click("Garden")
  tab.click(command)
  tab.click("Replace")
}

test "a form closes unsaved when another tab loads the example" {
  (tab, other) = (open_small_garden(), open_tab("/"))
  edit_sensor(tab, "Vine")
  tab.type("Minutes between readings", "5")
  replace_garden(other, "Load the example")
  expect tab.texts(css("dialog h2")) == []
  edit_sensor(tab, "Potting shed")
  expect tab.value("Minutes between readings") == "15"
}

test "a form stays open, and saves, when another tab only renames a sensor" {
  (tab, other) = (open_small_garden(), open_tab("/"))
  edit_sensor(tab, "Vine")
  tab.type("Minutes between readings", "5")
  edit_sensor(other, "Pond")
  other.type("Name", "Pool")
  other.click("Save")
  for command in ["Undo", "Redo"] { other.click(command) }
  tab.click("Save")
  expect saved_garden(tab).sensors.map(it => "{it.name} {it.interval_minutes}")
    == ["Shed 60", "Vine 5", "Fern 10", "Pool 120"]
}
