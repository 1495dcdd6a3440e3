import ./gardens {
  Seeds, add_trips, away, grow, is_out, march_1, small_garden, switch_some_off, trip, vine,
}
import ./schedule { plan_rounds }
import ./sensor { Capacity }
import ./settings { Routine }
import ./traffic { daily_traffic }
import ./tree { Tree }

fn summary(network: Network, days: Size = 366) -> List<(Text, Int, Int?)> {
  find_shortfalls(network, days).map(it => (Text(it.sensor.name), it.flat_day, it.least_mah))
}

test "a battery lasts only if it has charge on the morning that she's back" {
  // A fresh one lasts Vine 42 days.
  expect summary(away(11, 50)) == []
  expect summary(away(11, 51)) == [("Vine", 52, 203)]
  expect summary(away(0, 40)) == []
  expect summary(away(0, 41)) == [("Vine", 42, none)]
}

test "a trip is warned of from when its eve is in the calendar until it's over" {
  expect summary(away(100, 150), 100).size == 1 and summary(away(101, 151), 100) == []

  var network = away(-50, 0)
  network.set_charges(march_1, network.sensors.map(it => if it.id == vine {
    0
  } else {
    it.charge_nah
  }))

  expect summary(network) == [("Vine", 0, none)]
  network.trips = Set.of([trip(march_1, -50, -1)])
  expect summary(network) == []
}

test "no capacity is given for trips so long that any battery would leak away" {
  var network = small_garden(march_1)
  network.trips = Set.of(List.filled_by(50, i => trip(march_1, 1 + 365 * i, 365 * (i + 1))))
  expect summary(network).map(it => it.2) == [none, none, none, none]
}

fn drains(network: Network) -> List<Int> {
  daily_traffic(Tree(network), network.sensors.map(_ => 1)).map(it => it.drain_nah)
}

test "if she follows the calendar, the batteries go flat on her trips just as she was warned" (
  seeds: Seeds,
  routine: Routine,
  travel: u32,
  switches: u32,
) {
  var network = grow(seeds)
  if each(false, true) { switch_some_off(edit network, switches) }
  network.routine = routine
  add_trips(edit network, travel)
  (rounds, drain) = (plan_rounds(network, 90), drains(network))
  var charges = network.sensors.map(it => Int(it.charge_nah))
  var gone_flat = List<(Int, Int)>(), flat_on_this_trip = Set<Int>(), day = 0

  // She lives through the calendar, and to the end of any trip that begins with it or just after.
  while day < 90 or is_out(network, day) or is_out(network, day - 1) {
    is_on_trip = is_out(network, day) or (day > 0 and is_out(network, day - 1))
    round = rounds.first_where(it => it.date == network.date_of(day))
    expect round is none or not is_out(network, day)
    for i, sensor in network.sensors {
      if sensor.is_off { continue }
      if is_on_trip and charges[i] <= 0 and flat_on_this_trip.add(i) {
        gone_flat.push((sensor.id, day))
      }

      if round is some(it) and it.sensors.has(sensor) { charges[i] = sensor.full_charge() }
      expect charges[i] > 0 or is_out(network, day) or day >= 90
      charges[i] -= drain[i]
    }

    if not is_out(network, day) {
      flat_on_this_trip.clear()
      if day >= 90 { break }
    }

    day += 1
  }

  warned = find_shortfalls(network, 90).map(it => (Int(it.sensor.id), it.flat_day))
  expect warned.sorted() == gone_flat.sorted()
}

test "the capacity in a warning would last, and one less wouldn't" (seeds: Seeds, travel: u32) {
  var network = grow(seeds)
  add_trips(edit network, travel)
  for it in find_shortfalls(network, 90) {
    expect (it.least_mah is none) == (is_out(network, 0) and it.trip.eve < 0)
    least = Capacity.of(it.least_mah else continue) else continue
    position = network.position(it.sensor.id) else panic("it's one of hers")
    for mah in [least - 1, least] {
      var refitted = copy network
      expect refitted.put(Sensor { ..it.sensor, capacity_mah: mah, charge_nah: 0 })
      left = mah * 1_000_000 - (it.trip.back - it.trip.eve) * drains(refitted)[position]
      expect (left > 0) == (mah == least)
    }
  }
}
