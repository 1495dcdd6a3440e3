// Networks for the tests to share.
import random
import time { Date }
import ./batteries { Battery }
import ./network { Link, Network, Quality }
import ./sensor { Capacity, Id, Minutes, Percent, Sensor, charge_at, house }
import ./settings { Hundredths, Radio }
import ./trips { Trip }

pub const friday = Date { year: 2027, month: 1, day: 8 }
pub const march_1 = Date { year: 2027, month: 3, day: 1 }

// Adds a sensor, and a working link to its relay.
pub fn plant(
  edit network: Network,
  name: Str,
  relay: Id,
  minutes: Minutes = 60,
  mah: Capacity = 100,
  quality: Quality = 100,
  percent: Percent = 100,
  battery: Battery = :other,
) {
  id = network.unused_id(0)
  charge_nah = charge_at(mah, percent)
  expect network.put(Sensor {
    id,
    name,
    relay,
    interval_minutes: minutes,
    battery,
    capacity_mah: mah,
    charge_nah,
  })

  expect network.set_link(id, relay, Link { quality, is_working: true })
}

pub const shed: Id = 1
pub const vine: Id = 2
pub const fern: Id = 3
pub const pond: Id = 4

// The house hears Shed and Pond. Shed relays for Vine, and Vine for Fern.
pub fn small_garden(date: Date = friday) -> Network {
  var network = Network(date)
  network.radio = Radio { send_uah: 10.00, receive_uah: 5.00, sleep_ua: 10 }
  plant(edit network, "Shed", house, minutes: 60, mah: 400, quality: 80)
  plant(edit network, "Vine", shed, minutes: 30, mah: 200, quality: 50)
  plant(edit network, "Fern", vine, minutes: 10, mah: 1000, battery: :aaa)
  plant(edit network, "Pond", house, minutes: 120, mah: 600, battery: :cr2450)
  network
}

// The small garden, just as the page saved it on March 1 before it kept kinds of battery.
pub const saved_without_kinds: Text =
  `{"sensors":[{"id":1,"name":"Shed","relay":0,"interval_minutes":60,`
    + `"capacity_mah":400,"charge_nah":400000000},`
    + `{"id":2,"name":"Vine","relay":1,"interval_minutes":30,`
    + `"capacity_mah":200,"charge_nah":200000000},`
    + `{"id":3,"name":"Fern","relay":2,"interval_minutes":10,`
    + `"capacity_mah":1000,"charge_nah":1000000000},`
    + `{"id":4,"name":"Pond","relay":0,"interval_minutes":120,`
    + `"capacity_mah":600,"charge_nah":600000000}],`
    + `"links":[[{"low":0,"high":1},{"quality":80,"is_working":true}],`
    + `[{"low":1,"high":2},{"quality":50,"is_working":true}],`
    + `[{"low":2,"high":3},{"quality":100,"is_working":true}],`
    + `[{"low":0,"high":4},{"quality":100,"is_working":true}]],`
    + `"date":"2027-03-01","radio":{"send_uah":10.00,"receive_uah":5.00,"sleep_ua":10},`
    + `"routine":{"change_day":"saturday","spare_days":7}}`

// The small garden, just as the page saved it on March 1 before it had trips or sharing.
pub const saved_without_trips: Text =
  `{"id":"","sensors":[{"stet_version":2,"id":1,"name":"Shed","relay":0,"interval_minutes":60,`
    + `"battery":"other","capacity_mah":400,"charge_nah":400000000},`
    + `{"stet_version":2,"id":2,"name":"Vine","relay":1,"interval_minutes":30,`
    + `"battery":"other","capacity_mah":200,"charge_nah":200000000},`
    + `{"stet_version":2,"id":3,"name":"Fern","relay":2,"interval_minutes":10,`
    + `"battery":"aaa","capacity_mah":1000,"charge_nah":1000000000},`
    + `{"stet_version":2,"id":4,"name":"Pond","relay":0,"interval_minutes":120,`
    + `"battery":"cr2450","capacity_mah":600,"charge_nah":600000000}],`
    + `"links":[[{"low":0,"high":1},{"quality":80,"is_working":true}],`
    + `[{"low":1,"high":2},{"quality":50,"is_working":true}],`
    + `[{"low":2,"high":3},{"quality":100,"is_working":true}],`
    + `[{"low":0,"high":4},{"quality":100,"is_working":true}]],`
    + `"date":"2027-03-01","radio":{"send_uah":10.00,"receive_uah":5.00,"sleep_ua":10},`
    + `"routine":{"change_day":"saturday","spare_days":7}}`

// The small garden, just as the page saved it on March 1 before a sensor could be switched off.
pub const saved_without_switches: Text =
  saved_without_trips.replace(`"spare_days":7}`, `"spare_days":7,"share_days":0},"trips":[]`)

// Switches off about a third of the sensors, which may be relays, or all that there are.
pub fn switch_some_off(edit network: Network, number: u32) {
  var dice = random.new(number)
  for id in network.sensors.map(it => it.id) {
    if dice.below(3) == 0 { network.switch(id, is_off: true) }
  }
}

// A trip whose first and last days are counted from `start`.
pub fn trip(start: Date, first: Int, last: Int) -> Trip {
  Trip {
    first: start.plus_days(first) else panic("it's in the calendar"),
    last: start.plus_days(last) else panic("it's in the calendar"),
  }
}

// The small garden on March 1, with a trip whose days are counted from then.
pub fn away(first: Int, last: Int) -> Network {
  var network = small_garden(march_1)
  network.trips.add(trip(march_1, first, last))
  network
}

// Whether a trip covers a day. The models use this, so it calls none of the trips' own code.
pub fn is_out(network: Network, day: Int) -> Bool {
  date = network.date_of(day)
  network.trips.any(it => it.first <= date <= it.last)
}

// Adds some trips in the coming months. They often touch, or have one day between them, and the
// first may have begun or be over.
pub fn add_trips(edit network: Network, number: u32) {
  var dice = random.new(number)
  var first = if dice.below(2) == 0 { dice.below(8) - 5 } else { dice.below(60) - 10 }
  for _ in 0..1 + dice.below(4) {
    last = first + dice.below(if dice.below(3) == 0 { 4 } else { 50 })

    // The calendar has no days before the year 0.
    if network.date.plus_days(first) is not none {
      network.trips.add(trip(network.date, first, last))
    }

    first = last + if dice.below(2) == 0 { dice.below(4) } else { dice.below(50) - 10 }
  }
}

pub type Pick = Int where 0 <= it <= 11
pub type SmallCapacity = Int where 1 <= it <= 300
pub data Seed { relay: Pick, minutes: Minutes, mah: SmallCapacity, quality: Quality, used: Percent }

// A change to the nesting, after which the ids have gaps, or are out of order.
pub type Rework = move(sensor: Pick, relay: Pick, before: Pick) | remove(Pick)

// This leaves a year for a test to come back in.
pub type SeedDate = Date where it.year < 9000

pub data Plan {
  sensors: List<Seed>,
  reworks: List<Rework>,
  links: List<(Pick, Pick, Link)>,
  // Many generated radios flatten every battery in a day, so some gardens keep the default one.
  radio: Radio?,
  date: SeedDate,
}

// Generated values lean to the ends of their ranges, where most gardens are silent from the start.
// So other gardens are drawn evenly from everyday figures.
pub type Seeds = extreme(Plan) | everyday(u32)

// Builds a network of any shape from generated values.
pub fn grow(seeds: Seeds) -> Network {
  plan = match seeds {
    :extreme(generated) => generated
    :everyday(number) => everyday_plan(number)
  }

  var network = Network(plan.date)
  network.radio = plan.radio else Radio {}
  for i, seed in plan.sensors[..min(plan.sensors.size, 11)] {
    relay = place(network, seed.relay)
    plant(edit network, "S{i + 1}", relay, seed.minutes, seed.mah, seed.quality, 100 - seed.used)
  }

  for rework in plan.reworks[..min(plan.reworks.size, network.sensors.size / 2)] {
    apply(edit network, rework)
  }

  for (one, other, link) in plan.links {
    _ = network.set_link(place(network, one), place(network, other), link)
  }

  network
}

fn everyday_plan(number: u32) -> Plan {
  var dice = random.new(number)
  var plan = Plan {
    sensors: [],
    reworks: [:move(dice.below(12), dice.below(12), dice.below(12)), :remove(dice.below(12))],
    links: [],
    radio: Radio {
      send_uah: Hundredths.units(dice.below(3000)),
      receive_uah: Hundredths.units(dice.below(1500)),
      sleep_ua: 20 + dice.below(40),
    },
    date: friday.plus_days(dice.below(1500)) else panic("it's within five years"),
  }

  for _ in 0..2 + dice.below(10) {
    plan.sensors.push(Seed {
      relay: dice.below(4),
      minutes: 5 + dice.below(120),
      mah: 50 + dice.below(250),
      quality: 40 + dice.below(61),
      used: dice.below(90),
    })

    link = Link { quality: 40 + dice.below(61), is_working: dice.below(5) > 0 }
    plan.links.push((dice.below(12), dice.below(12), link))
    plan.reworks.push(:move(dice.below(12), dice.below(12), dice.below(12)))
  }

  plan
}

test "the everyday gardens are varied" {
  gardens = List.filled_by(100, number => grow(:everyday(u32(number))))
  expect Set.of(gardens.map(it => it.date.weekday())).size == 7
  expect gardens.all(it => it.radio != Radio {})
  expect gardens.count(it => it.places() != it.places().sorted()) >= 30
  expect gardens.count(it => it.unused_id(0) > it.places().size) >= 30
  expect 30 <= gardens.count(is_connected) <= 70
}

fn is_connected(network: Network) -> Bool {
  network.sensors.all(it => network.working_quality(it.id, it.relay) is not none)
}

// A place, and then each relay on its way to the house.
pub fn route(network: Network, start: Id) -> List<Id> {
  var ids: List<Id> = [start]
  while network.sensor(ids[ids.size - 1]) is some(sensor) { ids.push(sensor.relay) }

  ids
}

// The house or a sensor. Small picks are the likeliest, and take the last, which makes trees deep.
pub fn place(network: Network, pick: Pick) -> Id {
  places = network.places().reversed()
  places[pick % places.size]
}

// A move gets a working link, as its form asks for one. A removal may leave sensors with none.
fn apply(edit network: Network, rework: Rework) {
  match rework {
    :move(sensor, under, before) => {
      (id, relay) = (place(network, sensor), place(network, under))
      if network.move(id, relay, place(network, before)) or network.move(id, relay) {
        expect network.set_link(id, relay, Link { quality: 90, is_working: true })
      }
    }
    :remove(sensor) => _ = network.remove(place(network, sensor))
  }
}
