// Switching sensors off and on, as the whole page shows it.
import test_tabs { BrowserTab, css, open_tab, wait }
import ./pages {
  cells, cost, edit_sensor, headline, loss, open_calendar_with, open_copy, open_january_garden,
  open_old_garden, open_small_garden, open_view, open_with, rounds, save_copy, save_fields,
  saved_garden, switch_off, switch_on,
}
import ./rules/gardens { fern, pond, saved_without_switches, shed, vine }

with test_tabs

fn names_off(tab: BrowserTab) -> List<Text> { tab.texts(css(".sensor.is-off b")) }

test "a sensor that she switches off is left out everywhere, until she switches it on" {
  tab = open_small_garden()
  before = saved_garden(tab)
  switch_off(tab, "Fern")
  expect tab.texts(css(".fate span")) == ["Jun 7, 2028", "Aug 14, 2027", "Off", "May 6, 2031"]
  expect headline(tab) == "Vine dies first, on Aug 14, 2027"
  expect loss(tab) == "The house loses 48 of its 84 readings a day."
  expect tab.texts(css(".player dd"))[1] == "3 of 3"
  expect tab.texts(css(".losses li > span")) == ["Vine dies", "Shed dies", "Pond dies"]
  expect tab.texts(css(".band")) == ["Pond", "Shed", "Vine"]
  open_view(tab, "Traffic")
  expect cells(tab, 1)[..3] == ["Vine", "48", "0"] and cells(tab, 2)[..3] == ["Shed", "24", "48"]
  open_view(tab, "Calendar")
  expect rounds(tab) == ["Aug 7 Vine", "Dec 4 Shed", "Jan 8 Vine"]

  tab.click("Switch on")
  expect headline(tab) == "Vine dies first, on Apr 12, 2027"
  expect cost(tab) == "14 rounds and 14 batteries" and saved_garden(tab) == before
}

test "once it's switched on, it carries on with the charge that it has by then" {
  tab = open_small_garden()
  switch_off(tab, "Fern")
  tab.close()
  wait(24h * 92)
  june = open_tab("/")
  switch_on(june, "Fern")
  expect saved_garden(june).sensors[1..3].map(it => it.charge_nah) == [88_588_000, 994_940_000]
  expect headline(june) == "Vine dies first, on Jun 20, 2027"
  expect loss(june).starts_with("Readings from Fern vanish too.")
  open_view(june, "Calendar")
  expect rounds(june)[0] == "Jun 12 Vine"
}

test "switching off takes effect today, whatever day is showing, and gives no days back" {
  tab = open_january_garden()
  tab.type("Days from today", "100")
  switch_off(tab, "Fern")

  // Fern has used 1.735 mAh on each of 52 days.
  saved = saved_garden(tab)
  expect "{saved.date}" == "2027-03-01" and saved.sensor(fern)?.charge_nah == 909_780_000
}

test "a flat battery is no failure while its sensor is off" {
  tab = open_calendar_with(it => {
    it.set_charges(it.date, it.sensors.map(sensor => if sensor.id == pond {
      0
    } else {
      sensor.charge_nah
    }))
  })

  expect tab.texts(css(".verdict h2, .next-round p")) == ["Pond is silent", "Due today: Pond"]
  switch_off(tab, "Pond")
  expect headline(tab) == "Vine dies first, on Apr 12, 2027"
  expect loss(tab).ends_with("The house loses 192 of its 216 readings a day.")
  expect rounds(tab).size == 14 and rounds(tab)[0] == "Apr 3 Vine"
  tab.click("Download .ics")
  file = tab.downloads().last()?.body else panic("a file is downloaded")
  expect file.contains("Vine") and not file.contains("Pond")

  tab.click("Switch on")
  expect tab.texts(css(".verdict h2, .next-round p")) == ["Pond is silent", "Due today: Pond"]
}

test "in the example, switching Compost heap off spares Cold frame and leaves the moves alone" {
  tab = open_tab("/")
  tab.click("Show all 4")
  (moves, cold_frame) = (tab.texts(css(".move")), css(".sensor", showing: "Cold frame"))
  expect moves.size == 4 and tab.has_text(cold_frame, "Dec 25, 2027")
  switch_off(tab, "Compost heap")
  expect headline(tab) == "Potting shed dies first, on May 15, 2027"
  expect loss(tab).ends_with("The house loses 744 of its 1,200 readings a day.")
  expect tab.has_text(cold_frame, "Mar 13, 2028") and tab.texts(css(".move")) == moves
  open_view(tab, "Calendar")
  expect cost(tab) == "10 rounds and 14 batteries" and not tab.has_text(css(".shopping"), "CR2450")
}

test "it stays off through a new name, a fresh battery, a reload and a copy" {
  tab = open_small_garden()
  switch_off(tab, "Fern")
  save_fields(tab, "Fern", [("Name", "Moss")])
  wait(25h)
  tab.click("Fresh battery today")
  expect names_off(tab) == ["Moss"] and tab.is_disabled("Fresh battery today")
  tab.reload()
  expect names_off(tab) == ["Moss"]

  other = open_tab("/", browser: "phone")
  open_copy(other, save_copy(tab))
  expect names_off(other) == ["Moss"]
}

test "Undo switches it on again, and Redo off" {
  tab = open_small_garden()
  switch_off(tab, "Fern")
  tab.click("Undo")
  expect names_off(tab) == [] and tab.is_visible("Switch off")
  tab.click("Redo")
  expect names_off(tab) == ["Fern"] and tab.is_visible("Switch on")
}

test "a garden or a copy from before sensors could be switched off opens with every one on" {
  tab = open_old_garden(saved_without_switches)
  expect headline(tab) == "Vine dies first, on Apr 12, 2027"
  expect tab.texts(css(".player dd"))[1] == "4 of 4"
}

test "a form that was open while another tab switched its sensor off doesn't switch it on" {
  (tab, other) = (open_small_garden(), open_tab("/"))
  edit_sensor(tab, "Fern")
  switch_off(other, "Fern")
  tab.type("Name", "Moss")
  tab.click("Save")
  expect names_off(tab) == ["Moss"] and names_off(other) == ["Moss"]
}

test "with every sensor off there's no countdown, no move and no round, and each view opens" {
  tab = open_with(it => {
    for id in [fern, vine, shed] { expect it.remove(id) }
  })

  switch_off(tab, "Pond")
  expect tab.texts(css(".verdict")) == ["Every sensor is switched off"]
  expect tab.count(css(".countdown, .urgent, .move, .band, .losses li")) == 0
  expect tab.is_visible("No sensor is on, so there's no silence to postpone.")
  expect tab.texts(css(".player dd"))[1..] == ["0 of 0", "0", "0"]
  expect tab.attribute(css(".stalk"), "stroke-width") == "2.0"
  open_view(tab, "Traffic")
  expect cells(tab, 1) == ["Pond", "0", "0", "0", "0.03", "Off"]
  open_view(tab, "Links")
  expect cells(tab, 1)[0] == "House – Pond"
  open_view(tab, "Calendar")
  expect rounds(tab) == [] and tab.is_disabled("Download .ics")
  expect tab.value("Day of the change") == "2027-03-01"
  tab.click("Switch on")
  expect headline(tab) == "Pond dies first, on May 6, 2031"
}
