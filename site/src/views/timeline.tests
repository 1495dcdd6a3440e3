import test_tabs { css }
import ../pages { headline, open_small_garden, open_with }
import ../rules/gardens { shed }
import ../rules/network { Link }
import ../rules/sensor { Sensor, house }

with test_tabs

test "each band is as thick as its readings, and ends at its silence" {
  // There are 228 readings a day, and the timeline has 1,604 days.
  tab = open_small_garden()
  bands = ["Pond", "Shed", "Vine", "Fern"].map(
    name => tab.attribute(css(".band", showing: name), "style") else ""
  )
  expect bands == [
    "bottom: 0%; height: 5.26%; width: 95.2%;",
    "bottom: 5.26%; height: 10.53%; width: 28.74%;",
    "bottom: 15.79%; height: 21.05%; width: 2.62%;",
    "bottom: 36.84%; height: 63.16%; width: 2.62%;",
  ]
}

test "the losses are listed in order, and each date goes to its day" {
  tab = open_small_garden()
  expect tab.texts(css(".losses li > *")) == [
    "Apr 12, 2027", "Vine dies, cutting off Fern", "−192 a day",
    "Jun 4, 2028", "Shed dies", "−24 a day",
    "May 6, 2031", "Pond dies", "−12 a day",
  ]

  tab.click(css(".losses button", text: "Jun 4, 2028"))
  expect tab.attribute(css(".past"), "style") == "width: 28.74%;"
}

test "a link that isn't working is blamed for every sensor behind it" {
  tab = open_with(it => {
    expect it.set_link(shed, house, Link { quality: 80, is_working: false })
  })

  expect tab.texts(css(".losses li:first-child > *"))
    == ["Already", "Shed has no working link, cutting off Vine and Fern", "−216 a day"]
  expect tab.texts(css(".who small")) == ["Cut off", "Cut off", "Cut off", "12 a day"]
}

test "two faults on one route that both begin today are each a loss of their own" {
  tab = open_with(it => {
    expect it.put(Sensor { ..it.sensors[1], charge_nah: 0 })
    expect it.set_link(house, shed, Link { quality: 80, is_working: false })
  })

  expect headline(tab) == "Shed and Vine are silent"
  expect tab.texts(css(".losses li > *"))[..6] == [
    "Already", "Shed has no working link", "−24 a day",
    "Already", "Vine dies, cutting off Fern", "−192 a day",
  ]
}

test "looking less far ahead spreads out the first months, until she goes past them" {
  tab = open_small_garden()
  tab.type("Look ahead", "3 months")
  expect tab.texts(css(".months span")) == ["Apr", "May", "Jun"]
  expect tab.texts(css(".band[style*='width: 45.65%']")) == ["Vine", "Fern"]
  expect tab.texts(css(".band[style*='width: 100%']")) == ["Pond", "Shed"]

  tab.click(css(".losses button", text: "Jun 4, 2028"))
  expect tab.texts(css(".when dd")) == ["Jun 4, 2028"]
}
