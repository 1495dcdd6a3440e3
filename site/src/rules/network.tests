import ./batteries { Battery }
import ./forecast { Forecast }
import ./gardens {
  Pick, Seeds, fern, grow, pond, route, saved_without_kinds, shed, small_garden, vine,
}
import ./snapshot { snapshots_on }
import ./tree { Tree }

fn nesting(network: Network) -> List<Text> {
  network.sensors.map(it => "{it.name}>{network.name(it.relay)}")
}

test "a sensor moves with its whole branch" {
  var network = small_garden()
  expect network.move(vine, pond)
  expect nesting(network) == ["Shed>House", "Pond>House", "Vine>Pond", "Fern>Vine"]
  expect network.move(pond, house, before: shed)
  expect nesting(network) == ["Pond>House", "Vine>Pond", "Fern>Vine", "Shed>House"]
}

test "a move is refused just when it makes a loop or names nothing" (
  seeds: Seeds,
  id: Pick,
  relay: Pick,
) {
  var network = grow(seeds), above: Id = relay
  while above != id and network.sensor(above) is some(sensor) { above = sensor.relay }
  is_possible = network.sensor(id) is not none and above == house
  expect network.move(id, relay) == is_possible
}

test "a sensor can be moved or edited to any relay outside its branch" (seeds: Seeds) {
  network = grow(seeds)
  for sensor in network.sensors {
    for relay in network.places() {
      is_below = route(network, relay).has(sensor.id)
      expect network.branch(sensor.id).has(relay) == is_below

      var moved = copy network, edited = copy network
      first_child = network.sensors.first_where(it => it.relay == relay)?.id
      expect moved.move(sensor.id, relay, before: first_child) == not is_below
      expect edited.put(Sensor { ..sensor, name: "Moss", relay }) == not is_below
    }
  }
}

// The sensors that the forecast has the house hear today, if just the battery in `flat` is empty.
fn heard_without(take network: Network, flat: Id?) -> List<Id> {
  charges = network.sensors.map(it => if it.id == flat { 0 } else { it.full_charge() })
  network.set_charges(network.date, charges)
  tree = Tree(network)
  snapshots_on(tree, Forecast(tree), 0).filter(it => it.status == :heard).map(it => it.id)
}

test "a flat battery cuts off just the other sensors that the house then stops hearing" (
  seeds: Seeds,
  switches: u32,
) {
  var network = grow(seeds)
  if each(false, true) { gardens.switch_some_off(edit network, switches) }
  heard = heard_without(network, none)
  for relay in network.sensors {
    left = heard_without(network, relay.id)
    expect network.cut_off_if_flat(relay.id)
      == heard.filter(id => id != relay.id and not left.has(id))
  }
}

test "an edit that makes a loop changes nothing" {
  var network = small_garden()
  expect not network.put(Sensor { ..network.sensors[0], name: "Hut", relay: fern })
  expect network == small_garden()
}

test "removing a relay hands its sensors up, and forgets its links" {
  var network = small_garden()
  expect network.remove(vine)
  expect nesting(network) == ["Shed>House", "Fern>Shed", "Pond>House"]
  expect network.links.size == 2 and network.working_quality(fern, shed) is none
  expect not network.remove(vine)
}

test "a link joins two real places, in both directions" {
  var network = small_garden()
  expect network.working_quality(shed, vine) == 50 and network.working_quality(vine, shed) == 50
  broken = Link { quality: 70, is_working: false }
  expect network.set_link(shed, vine, broken) and network.working_quality(vine, shed) is none
  expect not network.set_link(shed, shed, broken) and not network.set_link(shed, 9, broken)
}

test "a saved network reads back, unless it has been damaged" {
  saved = json.encode(small_garden())
  expect json.try_decode<Network>(saved) == small_garden()
  (good, bad) = each(
    (`"relay":1`, `"relay":3`),
    (`"id":4`, `"id":1`),
    (`"quality":50`, `"quality":0`),
    (`"high":4`, `"high":9`),
    (`"capacity_mah":400`, `"capacity_mah":399`),
    ("2027-", "9999-"),
  )
  expect json.try_decode<Network>(saved.replace(good, bad)) is none
}

test "any garden reads back with its radio and her routine" (seeds: Seeds, routine: Routine) {
  var network = grow(seeds)
  network.routine = routine
  expect json.try_decode<Network>(json.encode(network)) == network
}

test "trips read back, unless one is backward or too long" {
  var network = small_garden(gardens.march_1)
  network.trips = Set.of([gardens.trip(network.date, 1, 2), gardens.trip(network.date, -9, -5)])
  saved = json.encode(network)
  expect json.try_decode<Network>(saved) == network
  expect json.try_decode<Network>(saved.replace("2027-03-03", each("2027-03-01", "2028-03-01")))
    is none
}

test "a garden from before trips reads back with none, and no sharing" {
  network = json.decode<Network>(gardens.saved_without_trips)
  expect network == small_garden(gardens.march_1)
  expect network.trips.is_empty() and network.routine.share_days == 0
}

test "a garden from before sensors could be switched off reads back with every one on" {
  network = json.decode<Network>(gardens.saved_without_switches)
  expect network == small_garden(gardens.march_1) and network.sensors.all(it => not it.is_off)
}

test "being off reads back" (seeds: Seeds, switches: u32) {
  var network = grow(seeds)
  gardens.switch_some_off(edit network, switches)
  expect json.try_decode<Network>(json.encode(network)) == network
}

test "a sensor stays off through a move, a fresh battery and the removal of its relay" {
  var network = small_garden()
  network.switch(fern, is_off: true)
  expect network.move(fern, pond) and network.remove(pond)
  network.fit_batteries([fern])
  expect network.sensors.filter(it => it.is_off).map(it => it.id) == [fern]
}

test "a sensor can be added to a file that has the largest id" {
  saved = json.encode(small_garden())
  largest = 1 << 56
  var network = json.decode<Network>(
    saved.replace(`"id":4`, "\"id\":{largest}").replace(`"high":4`, "\"high\":{largest}")
  )
  gardens.plant(edit network, "Moss", fern)
  expect network.sensors.size == 5
}

test "there's an unused id, whichever ones are in use" (ids: List<Id>, skipped: u32) {
  var network = small_garden()
  for id in ids.filter(it => it != house) {
    expect network.put(Sensor { ..network.sensors[0], id, relay: house })
  }

  expect not network.places().has(network.unused_id(skipped))
}

test "a garden from before kinds were kept reads back with the names that it showed" {
  expect json.try_decode<Network>(saved_without_kinds)
    == small_garden(Date { year: 2027, month: 3, day: 1 })

  (mah, name) = each(
    (220, "CR2032"),
    (600, "CR2450"),
    (1000, "AAA pair"),
    (1500, "CR123A"),
    (2400, "AA pair"),
    (2401, "2,401 mAh"),
    (3000, "18650 cell"),
    (7000, "C pair"),
    (15_000, "D pair"),
  )
  saved = saved_without_kinds.replace(`"capacity_mah":200`, "\"capacity_mah\":{mah}")
  expect json.decode<Network>(saved).sensors[1].battery.description(mah) == name
}

test "a kind that she chose reads back, whatever its capacity" (battery: Battery) {
  var network = small_garden()
  for it in Battery.all {
    gardens.plant(edit network, it.name, house, mah: it.mah else 1, battery: battery)
  }

  expect json.try_decode<Network>(json.encode(network)) == network
}
