import test_tabs { css }
import ../pages { open_small_garden, open_with }
import ../rules/gardens { plant, shed, vine }
import ../rules/network { Link }
import ../rules/sensor { house }

with test_tabs

test "it names the first battery to die, and the readings that vanish with it" {
  expect open_small_garden().texts(css(".verdict :is(strong, h2, .loss)")) == [
    "42",
    "Vine dies first, on Apr 12, 2027",
    "Readings from Fern vanish too. The house loses 192 of its 228 readings a day.",
  ]
}

test "it says why each sensor is silent already" {
  tab = open_with(network => {
    expect network.set_link(vine, shed, Link { quality: 50, is_working: false })
    plant(edit network, "Moss", house, percent: 0)
  })

  expect tab.texts(css(".verdict :is(strong, h2, .loss)")) == [
    "Now",
    "Vine and Moss are silent",
    "Vine has no working link to Shed. Moss has a flat battery. Readings from Fern vanish too. "
      + "The house loses 216 of its 252 readings a day.",
  ]
}

test "a relay that's off isn't named, though the sensors behind it are silent" {
  tab = open_with(it => it.switch(shed, is_off: true))
  expect tab.texts(css(".verdict :is(strong, h2, .loss)")) == [
    "Now",
    "Vine is silent",
    "Vine's relay is switched off. Readings from Fern vanish too. "
      + "The house loses 192 of its 204 readings a day.",
  ]

  expect tab.texts(css(".fate > *"))
    == ["Off", "Already", "relay is off", "Already", "with Vine", "May 6, 2031", "own battery"]
  expect tab.texts(css(".losses li > span"))
    == ["Vine's relay is switched off, cutting off Fern", "Pond dies"]
}
