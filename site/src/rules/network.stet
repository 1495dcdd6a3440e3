// What the gardener has entered: her sensors, how they nest, and the links between them.
import json { Json }
import time { Date }
import ./sensor { Id, Sensor, house }
import ./settings { Radio, Routine }
import ./stated
import ./trips { Trip }

part proofs/network

// The share of tries that get through, in percent.
pub type Quality = Int where 1 <= it <= 100, "Enter a whole number from 1 to 100."

// A link is the same in both directions, so its ends are kept in order.
pub data Pair { low: Id, high: Id } where low < high
pub data Link { quality: Quality, is_working: Bool }
pub Pair is Json
pub Link is Json

pub fn pair_of(one: Id, other: Id) -> Pair? {
  claim match result {
    none => one == other
    some(it) => (it.low, it.high) == (one, other) or (it.low, it.high) == (other, one)
  }

  if one == other { return none }
  Pair { low: min(one, other), high: max(one, other) }
}

// This leaves room in the calendar for any forecast.
pub type StartDate = Date where it.year <= 9000

pub type Network {
  // This tells a garden from one that replaced it, even if that's a copy. Edits leave it alone.
  pub id: Text = "",
  pub readonly sensors: List<Sensor>,
  pub readonly links: Map<Pair, Link>,
  // The sensors' charges are those on the morning of this day.
  pub readonly date: StartDate,
  pub radio: Radio,
  pub routine: Routine,
  // A trip stays once it's over, since the passing days change nothing that she entered.
  pub trips: Set<Trip> = Set(),
}
  claim is_tree(@sensors) and has_all_ends(@sensors, @links)

pub Network is Json { is_saved = true }

// No id is used twice, and each sensor comes after its relay. So every route ends at the house.
pub fn is_tree(sensors: [Sensor]) -> Bool {
  claim result == every i in 0..sensors.size { can_follow(sensors[..i], sensors[i]) }

  for i, sensor in sensors {
    if not can_follow(sensors[..i], sensor) { return false }
  }

  true
}

fn can_follow(earlier: [Sensor], sensor: Sensor) -> Bool {
  has_place(earlier, sensor.relay) and not has_place(earlier, sensor.id)
}

pub fn has_place(sensors: [Sensor], id: Id) -> Bool {
  id == house or sensors.any(it => it.id == id)
}

fn has_all_ends(sensors: [Sensor], links: Map<Pair, Link>) -> Bool {
  links.all((pair, _) => has_place(sensors, pair.low) and has_place(sensors, pair.high))
}

pub fn Network.new(date: StartDate) -> Network {
  Network { sensors: [], links: Map(), date, radio: Radio {}, routine: Routine {} }
}

pub fn Network.date_of(self, day: Int) -> Date {
  claim time.epoch_day(result) == time.epoch_day(@date) + day

  @date.plus_days(day) else panic("no battery lasts a thousand years")
}

pub fn Network.position(self, id: Id) -> Size? { @sensors.find_where(it => it.id == id) }

pub fn Network.sensor(self, id: Id) -> Sensor? { @sensors[try @position(id)] }

pub fn Network.name(self, id: Id) -> Text {
  if id == house { return "House" }
  @sensor(id)?.name else panic("only a place that's in the garden is named")
}

// The house, and then every sensor.
pub fn Network.places(self) -> List<Id> { [house] + @sensors.map(it => it.id) }

// Why a new sensor's id is random: a form in a sleeping tab may still hold the id of a sensor that
// has gone, and would save into any new one that was given that id. Counting the ids that have been
// used wouldn't do, since Undo would take the count back. So the page skips a random number of ids
// below this spread, and hits a given old id at most 1 time in 4 million.
//
// A wider spread would be safer, but slower. Each sensor raises the highest id by 2 million on
// average, so it takes about 500 to reach 2^30, or 1,074 million. Larger ids still work, but a
// browser compares them more slowly.
pub const id_spread = 4_000_000

// The id for a new sensor, which leaves `skipped` ids unused after the highest.
pub fn Network.unused_id(self, skipped: u32) -> Id {
  claim not has_place(@sensors, result)

  // Ids go up, so that a link is named with its older end first. But a file may have the largest
  // id, and then the search starts from the bottom.
  var id = Id.of((@sensors.map(it => it.id).max() else house) + 1 + skipped) else Id(skipped)
  while has_place(@sensors, id) { id += 1 }

  id
}

pub fn Network.link(self, one: Id, other: Id) -> Link? { @links.get(try pair_of(one, other)) }

// This is none unless the link has been entered, and is marked as working.
pub fn Network.working_quality(self, one: Id, other: Id) -> Quality? {
  claim every quality: Quality {
    (result == quality) == (@link(one, other) == Link { quality, is_working: true })
  }

  link = try @link(one, other)
  if link.is_working { link.quality } else { none }
}

// A sensor's id, followed by those of all the sensors that report through it.
pub fn Network.branch(self, id: Id) -> List<Id> {
  claim is_branch(@sensors, id, result)

  var ids: List<Id> = [id]
  for sensor in @sensors {
    if ids.has(sensor.relay) { ids.push(sensor.id) }
  }

  ids
}

// Those that a sensor's flat battery would cut off: the sensors behind it that the house would hear
// if every battery had charge.
pub fn Network.cut_off_if_flat(self, id: Id) -> List<Id> {
  var heard = Set.of([house]), ids = List<Id>()
  for sensor in @sensors {
    if sensor.is_off or not heard.has(sensor.relay) { continue }
    if @working_quality(sensor.id, sensor.relay) is none { continue }
    heard.add(sensor.id)
    if sensor.relay == id or ids.has(sensor.relay) { ids.push(sensor.id) }
  }

  ids
}

// Whether `ids` has just `top` and the sensors whose routes go through it.
pub spec fn is_branch(sensors: [Sensor], top: Id, ids: [Id]) -> Bool {
  ids.has(top)
    and (every id in ids {
      id == top or any it in sensors { it.id == id }
    })
    and every it in sensors { it.id == top or ids.has(it.id) == ids.has(it.relay) }
}

// Every change to the sensors goes through here, and is refused unless it leaves a tree.
fn Network.set_sensors(edit self, take sensors: List<Sensor>) -> Bool {
  if not (is_tree(sensors) and has_all_ends(sensors, @links)) { return false }
  @sensors = sensors
  true
}

// Whether `after` has `sensor`, and otherwise just those of `before` that have other ids.
pub spec fn is_put(before: [Sensor], sensor: Sensor, after: [Sensor]) -> Bool {
  after.has(sensor)
    and (every it in before { it.id == sensor.id or after.has(it) })
    and every it in after {
      if it.id == sensor.id { it == sensor } else { before.has(it) }
    }
}

// Adds a sensor, or replaces the one that has its id. Returns false if it can't have that relay.
pub fn Network.put(edit self, sensor: Sensor) -> Bool {
  claim result or identical(self, old self)
  claim identical(self, Network { ..old self, sensors: @sensors })
  claim if result { is_put(old @sensors, sensor, @sensors) }

  // A new sensor can go under any place, and an edit that keeps its relay is never refused.
  claim match (old self).sensor(sensor.id) {
    none => result == has_place(old @sensors, sensor.relay)
    some(it) => result or it.relay != sensor.relay
  }

  current = @sensor(sensor.id) else return @set_sensors(@sensors + [sensor])
  if current.relay != sensor.relay and not @move(sensor.id, sensor.relay) { return false }
  @set_sensors(@sensors.map(it => if it.id == sensor.id { sensor } else { it }))
}

// Nests a sensor under `relay`, with its whole branch, either ahead of the sensor `before` or last.
// Returns false if either has gone, or if the relay is inside the branch.
pub fn Network.move(edit self, id: Id, relay: Id, before: Id? = none) -> Bool {
  claim result or identical(self, old self)
  claim identical(self, Network { ..old self, sensors: @sensors })

  // It changes that sensor's relay and nothing else, and neither loses nor adds a sensor.
  claim if result {
    (old self).sensor(id) is some(it) and is_put(old @sensors, Sensor { ..it, relay }, @sensors)
  }

  // A sensor can always go last under a place that's outside its own branch.
  claim if before is none and (old self).sensor(id) is not none and has_place(old @sensors, relay) {
    result or (old self).branch(id).has(relay)
  }

  moved = Sensor { ..(@sensor(id) else return false), relay }
  branch = @branch(id)
  below = @sensors.filter(it => it.id != id and branch.has(it.id))
  others = @sensors.filter(it => it.id != id and not branch.has(it.id))
  gap = others.find_where(it => it.id == before) else others.size
  sensors = others[..gap] + [moved] + below + others[gap..]
  proof if before is none and has_place(@sensors, relay) and not branch.has(relay) {
    moving_leaves_a_tree(@sensors, sensors[gap], branch, sensors)
  }

  @set_sensors(sensors)
}

// The sensors that reported to the removed one are handed to its own relay.
pub fn Network.remove(edit self, id: Id) -> Bool {
  claim result == any it in old @sensors { it.id == id }
  claim result or identical(self, old self)
  claim identical(self, Network { ..old self, sensors: @sensors, links: @links })

  // Just that sensor goes, and only those that reported to it change.
  claim every it in @sensors { it.id != id }
  claim if result { @sensors.size == old @sensors.size - 1 }
  claim if (old self).sensor(id) is some(gone) {
    every it in old @sensors {
      it.id == id
        or @sensors.has(if it.relay == id { Sensor { ..it, relay: gone.relay } } else { it })
    }
  }

  // Just its own links go.
  claim if result {
    every pair: Pair {
      @links.get(pair)
        == if pair.low == id or pair.high == id { none } else { (old @links).get(pair) }
    }
  }

  gap = @position(id) else return false
  relay = @sensors[gap].relay
  var kept = @sensors.map(it => if it.relay == id { Sensor { ..it, relay } } else { it })
  _ = kept.remove(gap)
  proof removal_leaves_a_tree(@sensors, gap, kept)
  @links.retain((pair, _) => pair.low != id and pair.high != id)
  @set_sensors(kept)
}

// So a removal is never refused after its links have gone.
proof fn removal_leaves_a_tree(sensors: [Sensor], gap: Int, kept: [Sensor]) {
  require is_tree(sensors) and 0 <= gap < sensors.size and kept.size == sensors.size - 1
  require every i, it in kept {
    was = sensors[if i < gap { i } else { i + 1 }]
    it.id == was.id
      and it.relay == if was.relay == sensors[gap].id { sensors[gap].relay } else { was.relay }
  }

  claim is_tree(kept)
  claim every it in sensors { it.id == sensors[gap].id or has_place(kept, it.id) }

  prove every i, it in sensors {
    i == gap or kept[if i < gap { i } else { i - 1 }].id == it.id
  }
}

// Moves the network to another date, on which its sensors have these charges.
pub fn Network.set_charges(edit self, date: StartDate, charges: [Size]) {
  require charges.size == @sensors.size
  claim identical(self, Network { ..old self, sensors: @sensors, date })
  claim @sensors.size == old @sensors.size
  claim every i, it in old @sensors { @sensors[i] == Sensor { ..it, charge_nah: charges[i] } }

  sensors = List.filled_by(charges.size, i => Sensor { ..@sensors[i], charge_nah: charges[i] })
  if @set_sensors(sensors) { @date = date }
}

pub fn Network.fit_batteries(edit self, ids: [Id]) {
  // Every battery that's named is full afterward, and nothing else changes.
  claim identical(self, Network { ..old self, sensors: @sensors })
  claim @sensors.size == old @sensors.size
  claim every i, it in old @sensors {
    fresh = Sensor { ..it, charge_nah: stated.full_nah(it.capacity_mah) }
    @sensors[i] == if ids.has(it.id) { fresh } else { it }
  }

  charges = @sensors.map(it => if ids.has(it.id) { it.full_charge() } else { it.charge_nah })
  @set_charges(@date, charges)
}

pub fn Network.switch(edit self, id: Id, is_off: Bool) {
  // That sensor keeps its place, its links, its settings and its charge, and no other changes.
  claim identical(self, Network { ..old self, sensors: @sensors })
  claim @sensors.size == old @sensors.size
  claim every i, it in old @sensors {
    @sensors[i] == if it.id == id { Sensor { ..it, is_off } } else { it }
  }

  _ = @set_sensors(@sensors.map(it => if it.id == id { Sensor { ..it, is_off } } else { it }))
}

// Switching a sensor off and on again leaves the garden as it was.
pub proof fn switches_back(network: Network, id: Id) {
  claim if network.sensor(id) is some(it) and not it.is_off {
    identical(switched(switched(network, id, true), id, false), network)
  }
}

spec fn switched(network: Network, id: Id, is_off: Bool) -> Network {
  var changed = copy network
  changed.switch(id, is_off)
  changed
}

// Returns false unless the ends are two different places.
pub fn Network.set_link(edit self, one: Id, other: Id, link: Link) -> Bool {
  claim result == (one != other and has_place(@sensors, one) and has_place(@sensors, other))
  claim result or identical(self, old self)
  claim identical(self, Network { ..old self, links: @links })
  claim if result { @link(one, other) == link and @link(other, one) == link }
  claim every ends: Pair {
    ends == pair_of(one, other) or @links.get(ends) == (old @links).get(ends)
  }

  pair = pair_of(one, other) else return false
  if not (has_place(@sensors, one) and has_place(@sensors, other)) { return false }
  @links[pair] = link
  true
}

pub fn Network.forget_link(edit self, pair: Pair) {
  claim identical(self, Network { ..old self, links: @links })
  claim every ends: Pair {
    @links.get(ends) == if ends == pair { none } else { (old @links).get(ends) }
  }

  @links.retain((other, _) => other != pair)
}
