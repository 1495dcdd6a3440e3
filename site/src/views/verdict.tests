import test_tabs { BrowserTab, css }
import ../pages { add_sensor, loss, open_small_garden, open_view, open_with }
import ../rules/gardens { plant, shed, vine }
import ../rules/network { Link }
import ../rules/sensor { Sensor, house }

with test_tabs

test "it names the first battery to die, and the readings that vanish with it" {
  expect open_small_garden().texts(css(".verdict :is(strong, h2, .loss)")) == [
    "42",
    "Vine dies first, on Apr 12, 2027",
    "Readings from Fern vanish too. The house loses 192 of its 228 readings a day.",
  ]
}

test "it says why each sensor is silent already" {
  tab = open_with(network => {
    expect network.set_link(vine, shed, Link { quality: 50, is_working: false })
    plant(edit network, "Moss", house, percent: 0)
  })

  expect tab.texts(css(".verdict :is(strong, h2, .loss)")) == [
    "Now",
    "Vine and Moss are silent",
    "Vine has no working link to Shed. Moss has a flat battery. Readings from Fern vanish too. "
      + "The house loses 216 of its 252 readings a day.",
  ]
}

test "a relay that's off isn't named, though the sensors behind it are silent" {
  tab = open_with(it => it.switch(shed, is_off: true))
  expect tab.texts(css(".verdict :is(strong, h2, .loss)")) == [
    "Now",
    "Vine is silent",
    "Vine's relay is switched off. Readings from Fern vanish too. "
      + "The house loses 192 of its 204 readings a day.",
  ]

  expect tab.texts(css(".fate > *"))
    == ["Off", "Already", "relay is off", "Already", "with Vine", "May 6, 2031", "own battery"]
  expect tab.texts(css(".losses li > span"))
    == ["Vine's relay is switched off, cutting off Fern", "Pond dies"]
}

fn open_with_pond_at(charge_nah: Size) -> BrowserTab {
  open_with(it => { expect it.put(Sensor { ..it.sensors[3], charge_nah }) })
}

test "two batteries that die on the same day share the headline, and no move is advised" {
  tab = open_with_pond_at(16_200_000)
  expect pages.headline(tab) == "Vine and Pond die first, on Apr 12, 2027"
  expect loss(tab)
    == "Readings from Fern vanish too. The house loses 204 of its 228 readings a day."
  expect tab.texts(css(".no-moves, .move"))
    == ["Several sensors fail on the same day, and no single move saves them all."]
}

test "the last day of the countdown is in the singular" {
  tab = open_with_pond_at(300_000)
  expect tab.texts(css(".countdown")) == ["1 day to go"]
  expect pages.headline(tab) == "Pond dies first, on Mar 2, 2027"
}

test "those cut off are in the garden's order under the headline, and by fault in the timeline" {
  tab = open_small_garden()
  add_sensor(tab, "Moss", relay: "Pond")
  add_sensor(tab, "Sage", relay: "Vine")
  open_view(tab, "Links")
  expect tab.is_visible("Pond – Moss") and tab.is_visible("Vine – Sage")
  for pair in ["Shed – Vine", "House – Pond"] { tab.click("{pair} works") }
  expect pages.headline(tab) == "Vine and Pond are silent"
  expect loss(tab)
    == "Vine has no working link to Shed. Pond has no working link to House. "
      + "Readings from Fern, Moss, and Sage vanish too. "
      + "The house loses 396 of its 420 readings a day."

  open_view(tab, "Forecast")
  expect tab.texts(css(".losses li > span")) == [
    "Vine has no working link, cutting off Fern and Sage",
    "Pond has no working link, cutting off Moss",
    "Shed dies",
  ]
}
