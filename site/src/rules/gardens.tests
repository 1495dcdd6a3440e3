// Networks for the tests to share.
import time { Date }
import ./network { Link, Network, Quality }
import ./sensor { Capacity, Id, Minutes, Percent, Sensor, charge_at, house }
import ./settings { Radio }

pub const friday = Date { year: 2027, month: 1, day: 8 }

// Adds a sensor, and a working link to its relay.
pub fn plant(
  edit network: Network,
  name: Str,
  relay: Id,
  minutes: Minutes = 60,
  mah: Capacity = 100,
  quality: Quality = 100,
  percent: Percent = 100,
) {
  id = network.unused_id()
  charge_nah = charge_at(mah, percent)
  expect network.put(Sensor {
    id,
    name,
    relay,
    interval_minutes: minutes,
    capacity_mah: mah,
    charge_nah,
  })

  expect network.set_link(id, relay, Link { quality, is_working: true })
}

pub const shed: Id = 1
pub const vine: Id = 2
pub const fern: Id = 3
pub const pond: Id = 4

// The house hears Shed and Pond. Shed relays for Vine, and Vine for Fern.
pub fn small_garden(date: Date = friday) -> Network {
  var network = Network(date)
  network.radio = Radio { send_uah: 10.00, receive_uah: 5.00, sleep_ua: 10 }
  plant(edit network, "Shed", house, minutes: 60, mah: 400, quality: 80)
  plant(edit network, "Vine", shed, minutes: 30, mah: 200, quality: 50)
  plant(edit network, "Fern", vine, minutes: 10, mah: 1000)
  plant(edit network, "Pond", house, minutes: 120, mah: 600)
  network
}

pub type Pick = Int where 0 <= it <= 11
pub type SmallCapacity = Int where 1 <= it <= 300
pub data Seed { relay: Pick, minutes: Minutes, mah: SmallCapacity, quality: Quality, used: Percent }
pub data Seeds { sensors: List<Seed>, links: List<(Pick, Pick, Link)> }

// Builds a network of any shape from generated values.
pub fn grow(seeds: Seeds) -> Network {
  var network = Network(friday)
  for i, seed in seeds.sensors[..min(seeds.sensors.size, 11)] {
    relay = i - seed.relay % (i + 1)
    plant(edit network, "S{i + 1}", relay, seed.minutes, seed.mah, seed.quality, 100 - seed.used)
  }

  places = network.sensors.size + 1
  for (one, other, link) in seeds.links { _ = network.set_link(one % places, other % places, link) }

  network
}
