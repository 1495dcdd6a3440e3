import test_tabs { BrowserTab, css, open_tab }
import ../pages { edit_sensor, open_small_garden, open_view }

with test_tabs

fn remove_sensor(tab: BrowserTab, name: Str) {
  edit_sensor(tab, name)
  tab.click("Remove")
}

test "a link's form doesn't pass to a new sensor that gets a removed one's id" {
  (tab, other) = (open_small_garden(), open_tab("/"))
  open_view(tab, "Links")
  tab.click("Edit House – Pond")
  remove_sensor(other, "Pond")
  other.click("Add a sensor")
  other.type("Name", "Moss")
  other.type("Link quality (%)", "90")
  other.click("Save")
  expect tab.texts(css("dialog h2")) == []
}
