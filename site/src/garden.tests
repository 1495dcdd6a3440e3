import test_tabs
import ./pages { open_small_garden, open_view, save_unheard, saved_garden, sensor_names }
import ./rules/gardens { plant, pond }

with test_tabs

test "a tab that was frozen doesn't erase a sensor that another has added" {
  tab = open_small_garden()
  open_view(tab, "Links")
  var newer = saved_garden(tab)
  plant(edit newer, "Moss", pond)
  save_unheard(tab, newer)
  tab.click("House – Pond works")
  tab.reload()
  expect sensor_names(tab) == ["Shed", "Vine", "Fern", "Pond", "Moss"]
}
