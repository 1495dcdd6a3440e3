// Helpers for the page tests. Their clock starts on March 1, 2027, which is a Monday.
import json
import test_tabs { BrowserTab, css, open_blank_tab, open_tab, role }
import time
import ./rules/gardens { friday, plant, pond, small_garden }
import ./rules/network { Network }

// This is written out apart from the page's own, since changing that would lose her garden.
const storage_key = "greenhouse-network"

// Opens the page in a browser that has stored this text as its garden.
pub fn open_stored(saved: Str, browser: Str = "tab") -> BrowserTab {
  tab = open_blank_tab(browser: browser)
  tab.store(:local, storage_key, saved)
  tab.visit("/")
  tab
}

pub fn open_garden(network: Network, browser: Str = "tab") -> BrowserTab {
  open_stored(json.encode(network), browser: browser)
}

// Opens a garden that an earlier version of the page saved. The test runs twice, with the garden
// stored in the browser and with it in a copy.
pub fn open_old_garden(saved: Str) -> BrowserTab {
  if each(true, false) { return open_stored(saved) }
  tab = open_tab("/")
  open_copy(tab, saved.bytes)
  tab
}

// Opens the page on the small garden, once `prepare` has changed it.
pub fn open_with(prepare: fn(edit Network)) -> BrowserTab {
  var network = small_garden(time.date(Clock.now()))
  prepare(edit network)
  open_garden(network)
}

pub fn saved_garden(tab: BrowserTab) -> Network {
  json.decode<Network>(tab.stored(:local, storage_key) else "")
}

// Saves as another tab would while this one was frozen, so that it isn't told.
pub fn save_unheard(tab: BrowserTab, network: Network) {
  tab.store(:local, storage_key, json.encode(network), is_heard: false)
}

pub fn open_small_garden() -> BrowserTab {
  open_with(_ => {})
}

// The small garden, as it was saved with full batteries on January 8.
pub fn open_january_garden() -> BrowserTab { open_garden(small_garden(friday)) }

pub fn open_calendar_with(prepare: fn(edit Network)) -> BrowserTab {
  tab = open_with(prepare)
  open_view(tab, "Calendar")
  tab
}

pub fn open_calendar() -> BrowserTab {
  open_calendar_with(_ => {})
}

// In this calendar, Moss and Sage are due today, and Reed on March 13.
pub fn open_round_of_two() -> BrowserTab {
  open_calendar_with(it => {
    plant(edit it, "Moss", pond, percent: 0)
    plant(edit it, "Reed", pond, percent: 10)
    plant(edit it, "Sage", pond, mah: 220, percent: 1, battery: :cr2032)
  })
}

pub fn choose_from_menu(tab: BrowserTab, command: Str) {
  tab.click("Garden")
  tab.click(command)
}

pub fn replace_garden(tab: BrowserTab, command: Str) {
  choose_from_menu(tab, command)
  tab.click("Replace")
}

// Returns the file that's downloaded.
pub fn save_copy(tab: BrowserTab) -> List<u8> {
  choose_from_menu(tab, "Save a copy")
  tab.downloads().last()?.body else panic("a file is downloaded")
}

pub fn open_copy(tab: BrowserTab, file: [u8]) {
  tab.add_file("garden.json", "application/json", file)
  tab.type(css("input[type=file]"), "garden.json")
}

pub fn headline(tab: BrowserTab) -> Text { tab.texts(css(".verdict h2")).join("") }

// The sentences under the headline.
pub fn loss(tab: BrowserTab) -> Text { tab.texts(css(".loss")).join("") }

pub fn sensor_names(tab: BrowserTab) -> List<Text> { tab.texts(css(".who b")) }

pub fn select_row(tab: BrowserTab, name: Str) { tab.click(css(".who b", text: name)) }

pub fn edit_sensor(tab: BrowserTab, name: Str) {
  select_row(tab, name)
  tab.click("Edit {name}")
}

// Types into some fields of a sensor's form, each given by its label, and presses Save.
pub fn save_fields(tab: BrowserTab, name: Str, fields: [(Text, Text)]) {
  edit_sensor(tab, name)
  for (label, text) in fields { tab.type(label, text) }
  tab.click("Save")
}

// Fills in the form for a new sensor under the selected row, and leaves it open.
pub fn begin_new_sensor(tab: BrowserTab, name: Str, quality: Str = "90") {
  tab.click("Add a sensor")
  tab.type("Name", name)
  tab.type("Link quality (%)", quality)
}

pub fn add_sensor(tab: BrowserTab, name: Str, relay: Str = "House") {
  tab.click("Add a sensor")
  tab.type("Name", name)
  tab.type("Reports to", relay)
  tab.type("Link quality (%)", "90")
  tab.click("Save")
}

pub fn remove_sensor(tab: BrowserTab, name: Str) {
  edit_sensor(tab, name)
  tab.click("Remove")
}

pub fn switch_off(tab: BrowserTab, name: Str) {
  select_row(tab, name)
  tab.click("Switch off")
}

pub fn switch_on(tab: BrowserTab, name: Str) {
  select_row(tab, name)
  tab.click("Switch on")
}

// Marks a battery as changed on a day, such as "2027-02-06", from its sensor's card.
pub fn date_change(tab: BrowserTab, name: Str, day: Str) {
  select_row(tab, name)
  tab.type(css(".sensor-card input"), day)
  tab.click(css(".sensor-card form button"))
}

pub fn open_view(tab: BrowserTab, label: Str) { tab.click(role(:tab, label)) }

// The calendar's rounds, such as "May 8 Shed, Vine", or with their batteries, "Apr 3 Vine 200 mAh".
pub fn rounds(tab: BrowserTab, with_batteries: Bool = false) -> List<Text> {
  var listed = List<Text>(), month = "", separator = ""
  batteries = tab.texts(css(".round small"))
  var seen = 0
  for line in tab.texts(css(".month :is(h3, time, li)")) {
    (first, rest) = line.cut(' ')
    if time.month_names.has(first) {
      month = line.first_bytes(3)
    } else if rest?.to_int() is some(day) {
      listed.push("{month} {day}")
      separator = " "
    } else {
      name = line.strip_suffix(" {batteries[seen]}") else panic("a name comes before its battery")
      listed[listed.size - 1] += separator + if with_batteries { line } else { name }
      (separator, seen) = (", ", seen + 1)
    }
  }

  listed
}

pub fn cost(tab: BrowserTab) -> Text { tab.texts(css(".cost")).join("") }

// The calendar's warnings, of every kind.
pub fn alerts(tab: BrowserTab) -> List<Text> { tab.texts(css(".details .alert")) }

pub fn share(tab: BrowserTab, days: Str) {
  tab.type("Days early to share a round", days)
  tab.press("enter")
}

pub fn add_trip(tab: BrowserTab, first: Str, last: Str) {
  tab.type("First day away", first)
  tab.type("Last day away", last)
  tab.click("Add a trip")
}

// The cells of a table's row, where the first row is 1.
pub fn cells(tab: BrowserTab, row: Int) -> List<Text> {
  tab.texts(css("tbody tr:nth-of-type({row}) > *"))
}
