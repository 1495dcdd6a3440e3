import test_tabs { css, wait }
import ../pages { open_calendar, open_calendar_with }
import ../rules/gardens { small_garden }

with test_tabs

test "the download has an event for each round" {
  tab = open_calendar()
  tab.click("Download .ics")
  [file] = tab.downloads() else panic("one file is downloaded")
  lines = file.text().lines()
  expect file.name == "battery-changes.ics"
  expect lines.count(it => it == "BEGIN:VEVENT") == tab.count(css(".round"))
  expect lines[6..9] == [
    "DTSTART;VALUE=DATE:20270403",
    "SUMMARY:Change batteries: Vine",
    `DESCRIPTION:Vine: 200 mAh\nPlanned on Mar 1\, 2027`,
  ]
  expect tab.has_text(css(".details"), "into a calendar of its own, and empty that calendar first")
}

test "every event ends with the day of its own plan, whenever the garden was saved" {
  set_time_limit(120s)
  days_ahead = each(-52, 0, 366)
  tab = open_calendar_with(it => it = small_garden(it.date_of(days_ahead)))
  for i, today in [`Mar 1\, 2027`, `Mar 2\, 2027`] {
    tab.click("Download .ics")
    lines = tab.downloads()[i].text().replace("\r\n ", "").lines().map(it => Text(it))
    expect lines.count(
      it => it.starts_with("DESCRIPTION:") and it.ends_with("\\nPlanned on {today}")
    ) == tab.count(css(".round"))
    wait(24h)
  }
}
