// What's in the form for a sensor, which may be half filled.
import unicode
import ./batteries { Battery }
import ./edits { merged }
import ./link_draft { LinkDraft }
import ./network { Network, Pair, has_place, pair_of }
import ./sensor { Capacity, Id, Minutes, Name, Percent, Sensor, charge_at }
import ./stated

pub data Draft {
  // The sensor as it was when its form opened, or none for a new one.
  opened: Sensor? = none,
  name: Text = "",
  relay: Id,
  link: LinkDraft,
  minutes: Minutes? = 15,
  battery: Battery = :aa,
  mah: Capacity? = Battery.aa.mah,
  percent: Percent? = 100,
}

pub fn draft_under(relay: Id) -> Draft { Draft { relay, link: LinkDraft(none) } }

pub fn draft_of(network: Network, sensor: Sensor) -> Draft {
  claim result.opened == sensor and result.battery == sensor.battery

  Draft {
    opened: sensor,
    name: sensor.name,
    relay: sensor.relay,
    link: LinkDraft(network.link(sensor.id, sensor.relay)),
    minutes: sensor.interval_minutes,
    battery: sensor.battery,
    mah: sensor.capacity_mah,
    percent: sensor.percent(),
  }
}

fn Draft.id(self, network: Network, skipped: u32) -> Id {
  @opened?.id else network.unused_id(skipped)
}

// The link's fields follow the relay, so that one pair's quality is never saved as another's.
pub fn Draft.with_relay(self, network: Network, relay: Id) -> Draft {
  link = if @opened is some(it) { network.link(it.id, relay) } else { none }
  Draft { ..self, relay, link: LinkDraft(link) }
}

pub fn Draft.changes_battery(self) -> Bool {
  @opened is some(it) and (@battery != it.battery or @mah != it.capacity_mah)
}

pub fn Draft.is_name_taken(self, network: Network) -> Bool {
  wanted = unicode.name_key(unicode.trim(@name))
  network.places().any(id => id != @opened?.id and unicode.name_key(network.name(id)) == wanted)
}

// Returns false if a field is empty or wrong, or the sensor or its new relay has gone.
// `skipped` is the random part of a new sensor's id, which `id_spread` in network.stet explains.
pub fn Draft.save(self, edit network: Network, skipped: u32) -> Bool {
  spec id = @id(old network, skipped)
  claim network.id == (old network).id and network.date == (old network).date
  claim network.radio == (old network).radio and network.routine == (old network).routine
  claim identical(network.trips, (old network).trips)

  // A form whose sensor or new relay has gone changes nothing.
  claim if (@opened is some(it) and (old network).sensor(it.id) is none)
      or (@relay != @opened?.relay and not has_place((old network).sensors, @relay)) {
    not result and identical(network, old network)
  }

  // A full form with a free name is saved, if it doesn't move a sensor.
  claim if @is_filled_in() and not @is_name_taken(old network) {
    match (old network).sensor(id) {
      none => result == (@opened is none and has_place((old network).sensors, @relay))
      some(it) => result or it.relay != @relay
    }
  }

  claim if result {
    any it in network.sensors { it.id == id and @is_saved_as((old network).sensor(id), it) }
  }

  claim if result {
    @link.is_saved_as((old network).link(id, @relay), network.link(id, @relay))
  }

  // No other sensor or link changes, and a new sensor never takes the place of one.
  claim every it in (old network).sensors { it.id == @opened?.id or network.sensors.has(it) }
  claim every ends: Pair {
    ends == pair_of(id, @relay) or network.links.get(ends) == (old network).links.get(ends)
  }

  sensor = @sensor(network, @id(network, skipped)) else return false
  not @is_name_taken(network)
    and network.put(sensor)
    and @link.save(edit network, sensor.id, @relay)
}

spec fn Draft.is_filled_in(self) -> Bool {
  not unicode.trim(@name).is_blank()
    and (@link.quality, @minutes, @mah, @percent) is (some(_), some(_), some(_), some(_))
}

// A new sensor is on, and has all that she entered. An old one has what she changed, and keeps all
// the rest.
spec fn Draft.is_saved_as(self, before: Sensor?, after: Sensor) -> Bool {
  (some(minutes), some(mah), some(percent)) = (@minutes, @mah, @percent) else return false
  name = unicode.trim(@name)
  (some(opened), some(was)) = (@opened, before)
    else return after.name == name
      and after.relay == @relay
      and after.interval_minutes == minutes
      and after.battery == @battery
      and after.capacity_mah == mah
      and after.charge_nah == stated.charge_nah(mah, percent)
      and not after.is_off

  (if opened.name == name { after.name == was.name } else { after.name == name })
    and after.relay == (if opened.relay == @relay { was.relay } else { @relay })
    and after.interval_minutes
      == (if opened.interval_minutes == minutes { was.interval_minutes } else { minutes })
    and after.battery == (if opened.battery == @battery { was.battery } else { @battery })
    and after.capacity_mah == (if opened.capacity_mah == mah { was.capacity_mah } else { mah })
    and after.is_off == was.is_off
    and if opened.percent() != percent {
      after.charge_nah == stated.charge_nah(after.capacity_mah, percent)
    } else {
      has_same_share(was, after)
    }
}

// Whether a battery is no fuller than it was, though it would be with one more nanoamp-hour.
spec fn has_same_share(was: Sensor, after: Sensor) -> Bool {
  after.charge_nah * was.capacity_mah
    <= was.charge_nah * after.capacity_mah
    < (after.charge_nah + 1) * was.capacity_mah
}

fn Draft.sensor(self, network: Network, id: Id) -> Sensor? {
  name = try Name.of(unicode.trim(@name))
  (minutes, mah, percent) = (try @minutes, try @mah, try @percent)
  opened = @opened else {
    charge_nah = charge_at(mah, percent)
    return Sensor {
      id,
      name,
      relay: @relay,
      interval_minutes: minutes,
      battery: @battery,
      capacity_mah: mah,
      charge_nah,
    }
  }

  current = try network.sensor(id)
  capacity_mah = merged(opened.capacity_mah, mah, current.capacity_mah)
  Sensor {
    ..current,
    name: merged(opened.name, name, current.name),
    relay: merged(opened.relay, @relay, current.relay),
    interval_minutes: merged(opened.interval_minutes, minutes, current.interval_minutes),
    battery: merged(opened.battery, @battery, current.battery),
    capacity_mah,
    // The percentage that the form opened with is rounded up, so it's only used if she changed it.
    charge_nah: if percent == opened.percent() {
      current.charge_nah * capacity_mah / current.capacity_mah
    } else {
      charge_at(capacity_mah, percent)
    },
  }
}
