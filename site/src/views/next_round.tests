import test_tabs { BrowserTab, css, open_tab, role, wait }
import ../pages {
  headline, open_calendar_with, open_copy, open_round_of_two, open_view, open_with, save_copy,
  saved_garden,
}
import ../rules/gardens { plant, pond }
import ../rules/sensor { Percent, charge_at }
import ../rules/settings { ShareDays }

with test_tabs

test "a flat battery is due today, and a double click ticks off just that round" {
  tab = open_calendar_with(it => {
    plant(edit it, "Moss", pond, percent: 0)
    plant(edit it, "Reed", pond, percent: 10)
  })

  expect tab.texts(css(".next-round p")) == ["Due today: Moss"]
  tab.double_click("Mark as changed today")
  expect tab.texts(css(".next-round p")) == ["Saturday, March 13, 2027: Reed"]
}

test "marking a round renews every battery in it, and no other" {
  tab = open_round_of_two()
  expect tab.texts(css(".next-round p")) == ["Due today: Moss and Sage"]
  tab.click("Mark as changed today")
  expect tab.texts(css(".next-round p")) == ["Saturday, March 13, 2027: Reed"]

  tab.reload()
  expect tab.texts(css(".sensor:has([aria-label='100% charged']) b"))
    == ["Shed", "Vine", "Fern", "Pond", "Moss", "Sage"]

  // Reed still has 10 mAh, and uses 0.4855 a day.
  expect headline(tab) == "Reed dies first, on Mar 22, 2027"
}

test "a round can be marked early, even if one of its batteries is still full" {
  // Moss would be flat on April 12, as Vine would.
  tab = open_calendar_with(it => plant(edit it, "Moss", pond, percent: 20))
  expect tab.texts(css(".next-round p")) == ["Saturday, April 3, 2027: Vine and Moss"]
  tab.click("Mark as changed today")
  expect tab.texts(css(".next-round p")) == ["Saturday, April 3, 2027: Vine"]
}

test "marking a round on its day leaves a shared round as it was" {
  tab = open_with(it => it.routine.share_days = 21)
  tab.close()
  wait(33 * 24h)
  later = open_tab("/")
  open_view(later, "Calendar")
  expect later.texts(css(".next-round p")) == ["Due today: Vine"]
  later.click("Mark as changed today")
  expect later.texts(css(".next-round p")) == ["Saturday, May 8, 2027: Shed and Vine"]
}

// The small garden with these charges in Shed and Vine, open at its calendar.
fn open_with_charges(in_shed: Percent, in_vine: Percent, share_days: ShareDays) -> BrowserTab {
  open_calendar_with(it => {
    it.routine.share_days = share_days
    it.set_charges(it.date, [
      charge_at(400, in_shed),
      charge_at(200, in_vine),
      charge_at(1000, 100),
      charge_at(600, 100),
    ])
  })
}

fn percents(tab: BrowserTab) -> List<Int> { saved_garden(tab).sensors[..2].map(it => it.percent()) }

test "marking changes only the ticked batteries, and is off if none is" {
  tab = open_with_charges(40, 0, 56)
  expect tab.texts(css(".next-round p")) == ["Due today: Shed and Vine"]
  for name in ["Shed", "Vine"] {
    expect tab.is_checked(role(:checkbox, name)) and not tab.is_disabled("Mark as changed today")
    tab.click(role(:checkbox, name))
  }

  expect tab.is_disabled("Mark as changed today")
  tab.type("Day of the change", "2027-02-28")
  expect tab.is_disabled("Mark as changed on Feb 28, 2027")
  tab.type("Day of the change", "2027-03-01")

  tab.click(role(:checkbox, "Vine"))
  tab.click("Mark as changed today")
  expect percents(tab) == [40, 100]
  expect tab.texts(css(".next-round p")) == ["Saturday, April 3, 2027: Shed and Vine"]
  expect tab.is_checked(role(:checkbox, "Shed")) and tab.is_checked(role(:checkbox, "Vine"))
}

test "the ticks start over if the next round reads the same, and a double click marks no more" {
  tab = open_with_charges(40, 99, 0)
  round: List<Text> = ["Saturday, April 3, 2027: Shed and Vine"]
  expect tab.texts(css(".next-round p")) == round
  tab.click(role(:checkbox, "Shed"))
  tab.double_click("Mark as changed today")
  expect percents(tab) == [40, 100]
  expect tab.texts(css(".next-round p")) == round and tab.is_checked(role(:checkbox, "Shed"))
}

test "a refused day keeps her ticks, and another garden doesn't" {
  tab = open_with_charges(40, 0, 56)
  tab.click(role(:checkbox, "Shed"))
  tab.type("Day of the change", "2027-02-28")
  tab.click("Mark as changed on Feb 28, 2027")
  expect percents(tab) == [40, 0] and not tab.is_checked(role(:checkbox, "Shed"))
  open_copy(tab, save_copy(tab))
  tab.click("Replace")
  expect tab.is_checked(role(:checkbox, "Shed"))
}
