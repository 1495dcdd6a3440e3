import random
import test_tabs { BrowserTab, css, open_blank_tab, open_tab, wait }
import time
import ./pages {
  begin_new_sensor, choose_from_menu, date_change, edit_sensor, open_garden, open_small_garden,
  open_view, open_with, remove_sensor, save_fields, save_unheard, saved_garden, select_row,
  sensor_names,
}
import ./rules/gardens { fern, grow, plant, pond, small_garden, vine }
import ./rules/network { Link }

with test_tabs

test "a tab that was frozen doesn't erase a sensor that another has added" {
  tab = open_small_garden()
  open_view(tab, "Links")
  var newer = saved_garden(tab)
  plant(edit newer, "Moss", pond)
  save_unheard(tab, newer)
  tab.click("House – Pond works")
  tab.reload()
  expect sensor_names(tab) == ["Shed", "Vine", "Fern", "Pond", "Moss"]
}

// The ways to change the garden, and the click that ends each.
table Command   | last_click: Str {
  add_sensor    | "Save"
  remove_sensor | "Remove"
  nest          | "Save"
  take_advice   | "Move Fern under Pond"
  fit_battery   | "Fresh battery today"
  switch_off    | "Switch off"
  mark_round    | "Mark as changed today"
  switch_link   | "House – Pond works"
  edit_link     | "Save"
  remove_link   | "Remove"
  set_radio     | "Save"
  load_example  | "Replace"
  undo          | "Undo"
  redo          | "Redo"
}

// Opens a garden, and takes all of a command's steps but the last.
fn begin(command: Command) -> BrowserTab {
  tab = open_with(it => {
    expect it.set_link(fern, pond, Link { quality: 90, is_working: true })
    plant(edit it, "Reed", pond, percent: 22)
  })

  open_view(tab, "Links")
  match command {
    :take_advice | :switch_link => {}
    :add_sensor => begin_new_sensor(tab, "Sage")
    :remove_sensor => edit_sensor(tab, "Fern")
    :nest => {
      select_row(tab, "Fern")
      tab.press("alt+shift+left")
      tab.type("Link quality (%)", "90")
    }
    :fit_battery | :switch_off => select_row(tab, "Reed")
    :mark_round => open_view(tab, "Calendar")
    :edit_link | :remove_link => {
      tab.click("Edit Shed – Vine")
      tab.type("Link quality (%)", "90")
    }
    :set_radio => {
      open_view(tab, "Traffic")
      tab.click("Radio settings")
      tab.type("While asleep (µA)", "100")
    }
    :load_example => choose_from_menu(tab, "Load the example")
    :undo | :redo => {
      tab.click("House – Pond works")
      if command == :redo { tab.click("Undo") }
    }
  }

  tab
}

test "no command saves over work that the tab hasn't shown her, or loses what she typed" {
  set_time_limit(240s)
  command = Command.all[each(0..Command.all.size)]
  tab = begin(command)
  var newer = saved_garden(tab)
  plant(edit newer, "Moss", pond)
  save_unheard(tab, newer)
  tab.click(command.last_click)
  expect saved_garden(tab) == newer and sensor_names(tab).has("Moss")
  expect tab.has_text(css("body"), "Another tab has changed the garden.")
  expect tab.count(css("[data-kind=success]")) == 0

  if command.last_click == "Save" {
    tab.click("Save")
    expect saved_garden(tab) != newer and sensor_names(tab).has("Moss")
  }
}

test "a tab that still shows the example doesn't replace the garden that she has since made" {
  tab = open_tab("/")
  save_unheard(tab, small_garden())
  tab.click("Start your own")
  expect saved_garden(tab) == small_garden()
}

test "a tab catches up with the others when she comes back to it" {
  tab = open_tab("/")
  tab.hide()
  save_unheard(tab, small_garden())
  tab.show()
  expect sensor_names(tab) == ["Shed", "Vine", "Fern", "Pond"]
}

test "if the browser can't save, she's told, and her changes stay in the page" {
  tab = begin(:add_sensor)
  tab.set_storage_full(true)
  tab.click("Save")
  expect tab.has_text(css("body"), "Your changes couldn't be saved on this device.")
  tab.hide()
  tab.show()
  tab.set_storage_full(false)
  tab.click("House – Pond works")
  tab.reload()
  expect sensor_names(tab).has("Sage")
}

// A page that opens after this, at 23:52, next reads the date at 0:07. The blank tab is there
// because a wait before the first tab puts a page's clock ahead of the test's.
fn wait_until_late() {
  _ = open_blank_tab()
  wait(14h + 52m)
}

test "a battery that's fitted before the page has noticed the new day counts from that day" {
  wait_until_late()
  tab = begin(:fit_battery)
  wait(10m)
  expect tab.texts(css(".countdown strong")) == ["42"]
  tab.click("Fresh battery today")
  wait(10m)
  expect tab.is_disabled("Fresh battery today")
}

test "every change is dated by the clock, whenever the page last read it" {
  set_time_limit(240s)

  // The three that are left out bring in a whole garden, which has a date of its own.
  changes = Command.all.filter(it => it is not :undo | :redo | :load_example)
  command = changes[each(0..changes.size)]
  wait_until_late()
  tab = begin(command)
  wait(10m)
  tab.click(command.last_click)
  expect "{saved_garden(tab).date}" == "2027-03-02"
}

test "yesterday's advice is taken only if it still helps, and then gives the right date" {
  set_time_limit(120s)

  // Vine uses 4.811 mAh a day, or 1.211 without Fern. So 2% is gone by the morning.
  (percent, relay, message) = each(
    ("100", pond, "Moved. The first silence is now on Aug 11, 2027."),
    ("2", vine, "That move no longer helps."),
  )

  wait_until_late()
  tab = begin(:take_advice)
  remove_sensor(tab, "Reed")
  save_fields(tab, "Vine", [("Charge today (%)", percent)])
  wait(10m)
  tab.click("Move Fern under Pond")
  expect tab.has_text(css("body"), message) and saved_garden(tab).sensor(fern)?.relay == relay
}

test "another tab's save just after midnight isn't taken for a wrong clock" {
  wait_until_late()
  (tab, other) = (begin(:fit_battery), open_tab("/"))
  wait(10m)
  tab.click("Fresh battery today")
  expect other.texts(css(".when dd, main .alert")) == ["Mar 2, 2027"]
}

// The charges, the forecast and the calendar.
fn answers(tab: BrowserTab) -> List<Text> {
  shown = tab.texts(css(".verdict, .sensor, .bud, .losses li"))
  open_view(tab, "Calendar")
  shown + tab.texts(css(".next-round p, .shopping, .month"))
}

test "whatever she changes and when, telling the page late is the same as telling it on the day" {
  set_time_limit(240s)
  seed = each(0..5)
  var dice = random.new(seed), start = grow(:everyday(u32(seed)))
  start.set_charges(time.date(Clock.now()), start.sensors.map(it => it.charge_nah))
  for browser in ["prompt", "late"] { open_garden(start, browser: browser).close() }

  // In the late browser, she only looks at the page.
  var changes = List<(Text, Text)>()
  for _ in 0..3 {
    wait(24h * (1 + dice.below(30)))
    name = start.sensors[dice.below(start.sensors.size)].name
    changes.push((name, "{time.date(Clock.now())}"))
    open_tab("/", browser: "late").close()
    tab = open_tab("/", browser: "prompt")
    select_row(tab, name)
    tab.click("Fresh battery today")
    tab.close()
  }

  wait(24h * dice.below(20))
  late = open_tab("/", browser: "late")
  for (name, day) in changes { date_change(late, name, day) }
  expect answers(late) == answers(open_tab("/", browser: "prompt"))
}
