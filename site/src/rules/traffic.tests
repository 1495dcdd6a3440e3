import ./gardens { fern, shed, small_garden, vine }
import ./network { Link, Network }

// Each sensor's own readings, forwarded readings and retries, in whole messages.
fn counts(network: Network, charges: [Size]) -> List<(Int, Int, Int)> {
  daily_traffic(Tree(network), charges)
    .map(it => (it.own / 1000, it.forwarded / 1000, it.retries / 1000))
}

test "Fern's readings count at Fern, Vine and Shed, and retries aren't passed on" {
  expect counts(small_garden(), [1, 1, 1, 1])
    == [(24, 192, 54), (48, 144, 192), (144, 0, 0), (12, 0, 0)]
}

test "a day's drain is sending, receiving, sleeping and leaking" {
  // Shed uses 270 × 10 + 192 × 5 + 240 + 22 µAh, and Vine 384 × 10 + 144 × 5 + 240 + 11.
  drains = daily_traffic(Tree(small_garden()), [1, 1, 1, 1]).map(it => it.drain_nah)
  expect drains == [3_922_000, 4_811_000, 1_735_000, 393_000]
}

test "a flat relay forwards nothing, though the sensors behind it go on sending" {
  expect counts(small_garden(), [1, 0, 1, 1]) == [(24, 0, 6), (0, 0, 0), (144, 0, 0), (12, 0, 0)]
}

test "nothing crosses a link that isn't working" {
  var network = small_garden()
  expect network.set_link(vine, shed, Link { quality: 50, is_working: false })
  expect counts(network, [1, 1, 1, 1]) == [(24, 0, 6), (48, 144, 0), (144, 0, 0), (12, 0, 0)]
}

test "a sensor that's off sends nothing, and its battery only leaks" {
  var network = small_garden()
  network.switch(fern, is_off: true)
  expect counts(network, [1, 1, 1, 1]) == [(24, 48, 18), (48, 0, 48), (0, 0, 0), (12, 0, 0)]

  // Shed uses 90 × 10 + 48 × 5 + 240 + 22 µAh, and Vine 96 × 10 + 240 + 11.
  drains = daily_traffic(Tree(network), [1, 1, 1, 1]).map(it => it.drain_nah)
  expect drains == [1_402_000, 1_211_000, 55_000, 393_000]
}

test "a relay that's off forwards nothing, just as if it were flat" {
  var network = small_garden()
  network.switch(vine, is_off: true)
  expect counts(network, [1, 1, 1, 1]) == [(24, 0, 6), (0, 0, 0), (144, 0, 0), (12, 0, 0)]

  // Vine goes on retrying over its poor link.
  network = small_garden()
  network.switch(shed, is_off: true)
  expect counts(network, [1, 1, 1, 1]) == [(0, 0, 0), (48, 144, 192), (144, 0, 0), (12, 0, 0)]
}
