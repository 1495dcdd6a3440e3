// What's in the form for a sensor, which may be half filled.
import unicode
import ./batteries { Battery }
import ./network { Link, Network, Pair, Quality, pair_of }
import ./sensor { Capacity, Id, Minutes, Name, Percent, Sensor, charge_at, house }

pub data Draft {
  // A sensor has no id until it's added.
  id: Id? = none,
  name: Text = "",
  relay: Id = house,
  quality: Quality? = none,
  is_working: Bool = true,
  minutes: Minutes? = 15,
  mah: Capacity? = Battery.aa.mah,
  percent: Percent? = 100,
  // What the charge read when an existing sensor's form was opened.
  opening_percent: Percent? = none,
}

pub fn draft_under(network: Network, relay: Id) -> Draft { Draft {}.with_relay(network, relay) }

pub fn draft_of(network: Network, sensor: Sensor) -> Draft {
  percent = Percent.of(sensor.percent_of(sensor.charge_nah))
  draft = Draft {
    id: sensor.id,
    name: sensor.name,
    minutes: sensor.interval_minutes,
    mah: sensor.capacity_mah,
    percent,
    opening_percent: percent,
  }

  draft.with_relay(network, sensor.relay)
}

// The link's fields follow the relay, so that one pair's quality is never saved as another's.
pub fn Draft.with_relay(self, network: Network, relay: Id) -> Draft {
  link = network.link(@id else network.unused_id(), relay)
  Draft { ..self, relay, quality: link?.quality, is_working: link?.is_working else true }
}

pub fn Draft.is_name_taken(self, network: Network) -> Bool {
  wanted = unicode.name_key(unicode.trim(@name))
  network.places().any(id => id != @id and unicode.name_key(network.name(id)) == wanted)
}

// Returns false if a field is empty or wrong, or the relay has gone.
pub fn Draft.save(self, edit network: Network) -> Bool {
  spec id = @id else (old network).unused_id()
  claim network.date == (old network).date
  claim network.radio == (old network).radio and network.routine == (old network).routine

  // It keeps what she entered.
  claim if result {
    network.link(id, @relay) is some(link)
      and link.quality == @quality
      and link.is_working == @is_working
  }

  claim if result {
    any it in network.sensors {
      it.id == id
        and it.relay == @relay
        and it.interval_minutes == @minutes
        and it.capacity_mah == @mah
    }
  }

  // No other sensor or link changes, and a new sensor never takes the place of one.
  claim every it in (old network).sensors { it.id == @id or network.sensors.has(it) }
  claim every ends: Pair {
    ends == pair_of(id, @relay) or network.links.get(ends) == (old network).links.get(ends)
  }

  // If she leaves the battery's fields alone, it's neither topped up nor run down.
  claim if result and @percent == @opening_percent and (old network).sensor(id) is some(was) {
    was.capacity_mah != @mah
      or any it in network.sensors { it.id == id and it.charge_nah == was.charge_nah }
  }

  sensor = @sensor(network) else return false
  link = Link { quality: @quality else return false, is_working: @is_working }
  not @is_name_taken(network) and network.put(sensor) and network.set_link(sensor.id, @relay, link)
}

fn Draft.sensor(self, network: Network) -> Sensor? {
  id = @id else network.unused_id()
  (mah, percent) = (try @mah, try @percent)
  var charge_nah = charge_at(mah, percent)

  // The form's charge is rounded, and may be days old, so it only counts if she has changed it.
  if network.sensor(id) is some(before) and before.capacity_mah == mah {
    if percent == @opening_percent { charge_nah = before.charge_nah }
  }

  name = try Name.of(unicode.trim(@name))
  Sensor { id, name, relay: @relay, interval_minutes: try @minutes, capacity_mah: mah, charge_nah }
}
