// What's in the form for a sensor, which may be half filled.
import unicode
import ./batteries { Battery }
import ./network { Link, Network, Quality }
import ./sensor { Capacity, Id, Minutes, Name, Percent, Sensor, charge_at, house }

pub data Draft {
  // A sensor has no id until it's added.
  id: Id? = none,
  name: Text = "",
  relay: Id = house,
  quality: Quality? = none,
  is_working: Bool = true,
  minutes: Minutes? = 15,
  mah: Capacity? = Battery.aa.mah,
  percent: Percent? = 100,
}

pub fn draft_under(network: Network, relay: Id) -> Draft { Draft {}.with_relay(network, relay) }

pub fn draft_of(network: Network, sensor: Sensor) -> Draft {
  draft = Draft {
    id: sensor.id,
    name: sensor.name,
    minutes: sensor.interval_minutes,
    mah: sensor.capacity_mah,
    percent: Percent.of(sensor.percent_of(sensor.charge_nah)),
  }

  draft.with_relay(network, sensor.relay)
}

// The link's fields follow the relay, so that one pair's quality is never saved as another's.
pub fn Draft.with_relay(self, network: Network, relay: Id) -> Draft {
  link = network.link(@id else network.unused_id(), relay)
  Draft { ..self, relay, quality: link?.quality, is_working: link?.is_working else true }
}

pub fn Draft.is_name_taken(self, network: Network) -> Bool {
  wanted = unicode.name_key(unicode.trim(@name))
  network.places().any(id => id != @id and unicode.name_key(network.name(id)) == wanted)
}

// Returns false if a field is empty or wrong, or the relay has gone.
pub fn Draft.save(self, edit network: Network) -> Bool {
  sensor = @sensor(network) else return false
  link = Link { quality: @quality else return false, is_working: @is_working }
  not @is_name_taken(network) and network.put(sensor) and network.set_link(sensor.id, @relay, link)
}

fn Draft.sensor(self, network: Network) -> Sensor? {
  id = @id else network.unused_id()
  (mah, percent) = (try @mah, try @percent)
  var charge_nah = charge_at(mah, percent)

  // The form shows a rounded charge, so saving it untouched mustn't top the battery up.
  if network.sensor(id) is some(before) and before.capacity_mah == mah {
    if before.percent_of(before.charge_nah) == percent { charge_nah = before.charge_nah }
  }

  name = try Name.of(unicode.trim(@name))
  Sensor { id, name, relay: @relay, interval_minutes: try @minutes, capacity_mah: mah, charge_nah }
}
