import ./gardens {
  Seeds, fern, friday, grow, plant, pond, shed, small_garden, switch_some_off, vine,
}
import ./network { Link }

test "moves that relieve Vine are suggested best first, over working links alone" {
  var network = small_garden()
  expect suggest_moves(network).is_empty()

  // Without Fern, Vine lasts 166 days. Shed lasts 102 if it has to take Fern itself.
  expect network.set_link(fern, shed, Link { quality: 100, is_working: true })
  expect network.set_link(fern, pond, Link { quality: 100, is_working: true })
  expect network.set_link(fern, house, Link { quality: 100, is_working: false })
  expect suggest_moves(network) == [
    Suggestion { sensor: fern, relay: pond, day: 166 },
    Suggestion { sensor: fern, relay: shed, day: 102 },
  ]
}

test "a link so poor that the moved sensor would die sooner isn't suggested" {
  var network = small_garden()
  expect network.set_link(fern, house, Link { quality: 5, is_working: true })
  expect suggest_moves(network).is_empty()
}

test "a move that helps only one of two that die together isn't suggested" {
  var network = Network(friday)
  for relay in [house, house, 1, 2] { plant(edit network, "Twin", relay) }
  expect network.set_link(3, house, Link { quality: 100, is_working: true })
  expect suggest_moves(network).is_empty()
}

test "a sensor is moved out from behind a relay that's off, and never under one" {
  var network = small_garden()
  expect network.set_link(fern, shed, Link { quality: 100, is_working: true })
  expect network.set_link(fern, pond, Link { quality: 100, is_working: true })
  for id in [vine, pond] { network.switch(id, is_off: true) }

  // Shed then uses 210 × 10 + 144 × 5 + 240 + 22 µAh a day.
  expect suggest_moves(network) == [Suggestion { sensor: fern, relay: shed, day: 130 }]
}

fn earliest(network: Network) -> Int {
  Forecast(Tree(network)).silences.filter_map(it => it?.day).min() else 0
}

test "the suggestions are just the moves that a full forecast finds better" (
  seeds: Seeds,
  switches: u32,
) {
  var network = grow(seeds)
  if each(false, true) { switch_some_off(edit network, switches) }
  suggestions = suggest_moves(network)
  var better = 0
  for sensor in network.places() {
    for relay in network.places() {
      var moved = copy network
      if network.working_quality(sensor, relay) is none or not moved.move(sensor, relay) {
        continue
      }

      if earliest(moved) <= earliest(network) { continue }
      expect suggestions.has(Suggestion { sensor, relay, day: earliest(moved) })
      better += 1
    }
  }

  expect suggestions.size == better
  for move in suggestions {
    expect network.sensors.all(
      it => not it.is_off or (it.id != move.sensor and it.id != move.relay)
    )
  }
}
