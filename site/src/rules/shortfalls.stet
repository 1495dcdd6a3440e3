// Finds the batteries that won't last a trip, whatever she does before it.
import ./forecast { days_lasting }
import ./network { Network }
import ./schedule {
  Round, days_in, full_traffic, is_home, is_ready_for_trips, lasts, life_of, plan_rounds,
  stays_charged,
}
import ./sensor { Sensor, nah_per_mah }
import ./stated
import ./traffic { leak_nah_per_mah }
import ./trips { Absence, absences_of }

// `least_mah` is the capacity that would last. It's none if that's too late, or if none would.
pub data Shortfall { sensor: Sensor, trip: Absence, flat_day: Int, least_mah: Int? }

// Those of each trip that isn't over, and whose eve is within `days` days. The earliest trip's
// come first.
pub fn find_shortfalls(network: Network, days: Size) -> List<Shortfall> {
  spec busiest = full_traffic(network)
  spec trips = absences_of(network.trips, network.date)

  // Each is of one of her trips and a sensor that's on, and has the right day and capacity.
  claim every it in result {
    not it.sensor.is_off
      and trips.has(it.trip)
      and it.trip.back > 0
      and it.trip.eve < days
      and any i, sensor in network.sensors {
        it.sensor == sensor and it.is_right(busiest[i].drain_nah)
      }
  }

  // She's warned only when no change at home could make the battery last.
  claim every it in result {
    any i, sensor in network.sensors {
      it.sensor == sensor and is_hopeless(network, sensor, busiest[i].drain_nah, it.trip.back)
    }
  }

  // None is left out, for any sensor that's on.
  claim every i, sensor in network.sensors {
    has_all_of(network, result, sensor, busiest[i].drain_nah, days)
  }

  traffic = full_traffic(network)
  var found = List<Shortfall>()
  for trip in absences_of(network.trips, network.date) {
    if trip.back <= 0 or trip.eve >= days { continue }
    for i, sensor in network.sensors {
      if shortfall_of(sensor, traffic[i].drain_nah, trip) is some(it) { found.push(it) }
    }
  }

  found
}

// The day on which the battery is flat, if she fits one on the eve or it's too late to.
spec fn latest_flat_day(sensor: Sensor, drain: Int, trip: Absence) -> Int {
  if trip.eve < 0 { days_in(sensor.charge_nah, drain) } else { trip.eve + life_of(sensor, drain) }
}

spec fn Shortfall.is_right(self, drain: Int) -> Bool {
  opaque

  away = @trip.back - @trip.eve
  @flat_day == latest_flat_day(@sensor, drain, @trip)
    and @flat_day <= @trip.back
    and match @least_mah {
      none => @trip.eve < 0 or stated.leaks_away_in(away)
      some(mah) => @trip.eve >= 0
        and would_last(@sensor, drain, mah, away)
        and not would_last(@sensor, drain, mah - 1, away)
    }
}

// Whether a fresh battery of another capacity, with its own leak, has charge after `days` days.
spec fn would_last(sensor: Sensor, drain: Int, mah: Int, days: Int) -> Bool {
  days * (drain + stated.daily_leak_nah(mah - sensor.capacity_mah)) < stated.full_nah(mah)
}

// Whether neither the battery that's in, nor one that's fitted on any day at home, would have
// charge on the morning of the day `back`.
spec fn is_hopeless(network: Network, sensor: Sensor, drain: Int, back: Int) -> Bool {
  opaque

  days_in(sensor.charge_nah, drain) <= back and every day in 0..back {
    if is_home(network, day) { day + life_of(sensor, drain) <= back }
  }
}

// If she follows the calendar, no sensor that's on begins a day flat except as a warning says. One
// that she isn't warned of still has charge on the morning that she's back.
pub proof fn goes_flat_only_as_warned(network: Network, days: Size) {
  claim if plan_rounds(network, days) returns rounds
      and find_shortfalls(network, days) returns warnings
      and full_traffic(network) returns busiest {
    every i, sensor in network.sensors {
      sensor.is_off or is_as_warned(network, rounds, warnings, sensor, busiest[i].drain_nah, days)
    }
  }

  if plan_rounds(network, days) returns rounds
      and find_shortfalls(network, days) returns warnings
      and full_traffic(network) returns busiest {
    prove every i, sensor in network.sensors {
      sensor.is_off or is_as_warned(network, rounds, warnings, sensor, busiest[i].drain_nah, days)
    } by {
      if not sensor.is_off {
        one_is_as_warned(network, rounds, warnings, sensor, busiest[i].drain_nah, days)
      }
    }
  }
}

spec fn is_as_warned(
  network: Network,
  rounds: [Round],
  warnings: [Shortfall],
  sensor: Sensor,
  drain: Int,
  days: Int,
) -> Bool {
  opaque

  (every day in 0..days {
    lasts(network, rounds, sensor, drain, day, day)
      or any it in warnings { it.sensor == sensor and it.flat_day <= day < it.trip.back }
  })
    and every trip in absences_of(network.trips, network.date) {
      if trip.back > 0 and trip.eve < days {
        lasts(network, rounds, sensor, drain, trip.eve, trip.back)
          or any it in warnings { it.sensor == sensor and it.trip == trip }
      }
    }
}

proof fn one_is_as_warned(
  network: Network,
  rounds: [Round],
  warnings: [Shortfall],
  sensor: Sensor,
  drain: Int,
  days: Size,
) {
  require stays_charged(network, rounds, sensor, drain, days, 0)
  require is_ready_for_trips(network, rounds, sensor, drain, days)
  require not sensor.is_off and has_all_of(network, warnings, sensor, drain, days)
  claim is_as_warned(network, rounds, warnings, sensor, drain, days)
}

spec fn has_all_of(
  network: Network,
  warnings: [Shortfall],
  sensor: Sensor,
  drain: Int,
  days: Int,
) -> Bool {
  every trip in absences_of(network.trips, network.date) {
    flat_day = latest_flat_day(sensor, drain, trip)
    if not sensor.is_off and trip.back > 0 and trip.eve < days and flat_day <= trip.back {
      any it in warnings {
        it.sensor == sensor and it.trip == trip and it.flat_day == flat_day
      }
    }
  }
}

fn shortfall_of(sensor: Sensor, drain: Int, trip: Absence) -> Shortfall? {
  proved require drain > 0
    and drain >= stated.daily_leak_nah(sensor.capacity_mah)
    and trip.eve < trip.back
  claim match result {
    none => sensor.is_off or latest_flat_day(sensor, drain, trip) > trip.back
    some(it) => not sensor.is_off
      and it.sensor == sensor
      and it.trip == trip
      and it.flat_day == latest_flat_day(sensor, drain, trip)
      and it.is_right(drain)
  }

  if sensor.is_off { return none }
  flat_day = if trip.has_begun() {
    days_lasting(sensor.charge_nah, drain)
  } else {
    trip.eve + days_lasting(sensor.full_charge(), drain)
  }

  if flat_day > trip.back { return none }
  least_mah = if trip.has_begun() {
    none
  } else {
    least_capacity(sensor, drain, trip.back - trip.eve)
  }

  Shortfall { sensor, trip, flat_day, least_mah }
}

// The least capacity that has some charge after `days` days. A larger battery leaks more, and in
// fifty years any battery leaks away.
fn least_capacity(sensor: Sensor, drain: Int, days: Int) -> Int? {
  proved require drain >= stated.daily_leak_nah(sensor.capacity_mah) and days > 0
  claim match result {
    none => stated.leaks_away_in(days)
    some(mah) =>
      would_last(sensor, drain, mah, days) and not would_last(sensor, drain, mah - 1, days)
  }

  used = (drain - sensor.capacity_mah * leak_nah_per_mah) * days
  usable_per_mah = nah_per_mah - leak_nah_per_mah * days
  if usable_per_mah <= 0 { return none }
  used / usable_per_mah + 1
}
