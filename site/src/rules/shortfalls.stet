// Finds the batteries that won't last a trip, whatever she does before it.
import ./forecast { days_lasting }
import ./network { Network }
import ./schedule { full_traffic }
import ./sensor { Sensor, nah_per_mah }
import ./traffic { leak_nah_per_mah }
import ./trips { Absence, absences_of }

// `least_mah` is the capacity that would last. It's none if that's too late, or if none would.
pub data Shortfall { sensor: Sensor, trip: Absence, flat_day: Int, least_mah: Int? }

// Those of each trip that isn't over, and whose eve is within `days` days. The earliest trip's
// come first.
pub fn find_shortfalls(network: Network, days: Size) -> List<Shortfall> {
  traffic = full_traffic(network)
  var found = List<Shortfall>()
  for trip in absences_of(network.trips, network.date) {
    if trip.back <= 0 or trip.eve >= days { continue }
    for i, sensor in network.sensors {
      if shortfall_of(sensor, traffic[i].drain_nah, trip) is some(it) { found.push(it) }
    }
  }

  found
}

fn shortfall_of(sensor: Sensor, drain: Int, trip: Absence) -> Shortfall? {
  flat_day = if trip.has_begun() {
    days_lasting(sensor.charge_nah, drain)
  } else {
    trip.eve + days_lasting(sensor.full_charge(), drain)
  }

  if flat_day > trip.back { return none }
  least_mah = if trip.has_begun() {
    none
  } else {
    least_capacity(sensor, drain, trip.back - trip.eve)
  }

  Shortfall { sensor, trip, flat_day, least_mah }
}

// The least capacity that has some charge after `days` days. A larger battery leaks more, and in
// fifty years any battery leaks away.
fn least_capacity(sensor: Sensor, drain: Int, days: Int) -> Int? {
  used = (drain - sensor.capacity_mah * leak_nah_per_mah) * days
  usable_per_mah = nah_per_mah - leak_nah_per_mah * days
  if usable_per_mah <= 0 { return none }
  used / usable_per_mah + 1
}
