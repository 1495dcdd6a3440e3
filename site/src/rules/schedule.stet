// Plans battery changes around her trips, so that none goes flat if she can help it. With every
// sensor kept alive, traffic never drops, so each fresh battery lasts as long as the one before.
import time { Date, epoch_day }
import ./batteries { Battery }
import ./forecast { days_lasting }
import ./network { Network }
import ./sensor { Capacity, Sensor, nah_per_mah }
import ./settings { Routine, ShareDays }
import ./traffic { Traffic, daily_traffic, is_traffic_of }
import ./tree { Tree }
import ./trips { Absence, absences_of, is_away }

// One walk round the garden, and the sensors that get a battery on it.
pub data Round { key date: Date, sensors: List<Sensor> }

// The rounds of the next `days` days, in order. There's one on each day that some battery is due.
pub fn plan_rounds(network: Network, days: Size) -> List<Round> {
  spec busiest = full_traffic(network)

  // Each round has a day of its own, and lists some of her sensors, once each.
  claim every k in 1..result.size { result[k - 1].day(network) < result[k].day(network) }
  claim every round in result {
    0 <= round.day(network) < days and is_choice_of(round.sensors, network.sensors)
  }

  claim every round in result { is_home(network, round.day(network)) }

  // If she follows it, no battery begins a day flat while she's at home.
  claim every i, sensor in network.sensors {
    stays_charged(network, result, sensor, busiest[i].drain_nah, days, 0)
  }

  claim every i, sensor in network.sensors {
    keeps_routine(network, result, sensor, busiest[i].drain_nah, days)
  }

  claim every i, sensor in network.sensors {
    is_thrifty(network, result, sensor, busiest[i].drain_nah)
  }

  traffic = full_traffic(network)
  diary = Diary {
    routine: network.routine,
    weekday: network.date.weekday(),
    absences: absences_of(network.trips, network.date),
  }

  var cells =
    List.filled_by(traffic.size, i => diary.first_cell(network.sensors[i], traffic[i].drain_nah))
  var rounds = List<Round>()
  for day in 0..days {
    if not cells.any(it => it.due_day == day) { continue }
    var sensors = List<Sensor>()
    for i, sensor in network.sensors {
      if cells[i].joins(day, network.routine.share_days) {
        sensors.push(sensor)
        cells[i] = diary.fresh_cell(cells[i].life, day)
      }
    }

    rounds.push(Round { date: network.date_of(day), sensors })
  }

  rounds
}

spec fn is_choice_of(chosen: [Sensor], sensors: [Sensor]) -> Bool {
  not chosen.is_empty() and every k, it in chosen { sensors.has(it) and not chosen[..k].has(it) }
}

spec fn is_home(network: Network, day: Int) -> Bool {
  not is_away(network.trips, network.date, day)
}

// On each day at home, the battery that's in has enough charge to begin the day `margin` days
// later.
spec fn stays_charged(
  network: Network,
  rounds: [Round],
  sensor: Sensor,
  drain: Int,
  days: Int,
  margin: Int,
) -> Bool {
  opaque

  every day in 0..days {
    not is_home(network, day) or (day + margin) * drain < sensor.charge_nah or any round in rounds {
      age = day - round.day(network)
      round.sensors.has(sensor)
        and age >= 0
        and (age + margin) * drain < sensor.capacity_mah * nah_per_mah
    }
  }
}

// While she's at home, a battery has her days to spare, or half of its life if that's less. It's
// changed on her weekday, unless it's due today, that might waste over half of it, it shares a
// round, or she's away on the day before or after.
spec fn keeps_routine(
  network: Network,
  rounds: [Round],
  sensor: Sensor,
  drain: Int,
  days: Int,
) -> Bool {
  opaque

  (routine, life) = (network.routine, life_of(sensor, drain))
  stays_charged(network, rounds, sensor, drain, days, min(routine.spare_days, life / 2))
    and every round in rounds {
      if round.sensors.has(sensor)
          and round.day(network) > 0
          and routine.share_days == 0
          and is_home(network, round.day(network) - 1)
          and is_home(network, round.day(network) + 1)
          and life >= 2 * (routine.spare_days + 6) {
        routine.change_day.allows(round.date.weekday())
      }
    }
}

// No battery is taken out with over half of a fresh one's life left, except on a trip's eve.
spec fn is_thrifty(network: Network, rounds: [Round], sensor: Sensor, drain: Int) -> Bool {
  opaque

  life = life_of(sensor, drain)
  every round in rounds {
    day = round.day(network)
    if round.sensors.has(sensor) and is_home(network, day + 1) {
      2 * (days_in(sensor.charge_nah, drain) - day) <= life and every earlier in rounds {
        age = day - earlier.day(network)
        if earlier.sensors.has(sensor) and age > 0 { 2 * age >= life }
      }
    }
  }
}

spec fn days_in(charge: Int, drain: Int) -> Int { charge.ceil_div(max(drain, 1)) }

spec fn life_of(sensor: Sensor, drain: Int) -> Int {
  days_in(sensor.capacity_mah * nah_per_mah, drain)
}

spec fn Round.day(self, network: Network) -> Int { epoch_day(@date) - epoch_day(network.date) }

// The traffic while every sensor is alive.
pub fn full_traffic(network: Network) -> List<Traffic> {
  claim is_traffic_of(Tree(network), network.sensors.map(it => it.full_charge()), result)
  claim result.size == network.sensors.size and every it in result { it.drain_nah > 0 }

  daily_traffic(Tree(network), network.sensors.map(it => it.full_charge()))
}

// The battery that's in a sensor, once the rounds so far are done. A fresh one lasts `life` days,
// and `due_day` is that of its own change.
data Cell { life: Int, flat_day: Int, due_day: Int }

// When she can go out, and when she'd like to. Day 0 falls on `weekday`.
data Diary { routine: Routine, weekday: Int, absences: List<Absence> }

fn Diary.first_cell(self, sensor: Sensor, drain: Int) -> Cell {
  life = days_lasting(sensor.full_charge(), drain)
  if sensor.charge_nah == sensor.full_charge() { return @fresh_cell(life, 0) }
  @cell(life, days_lasting(sensor.charge_nah, drain), none)
}

fn Diary.fresh_cell(self, life: Int, day: Int) -> Cell { @cell(life, day + life, day) }

// `full_day` is the day on whose morning the battery is full, if there is one.
fn Diary.cell(self, life: Int, flat_day: Int, full_day: Int?) -> Cell {
  usual = max(flat_day - days_early(life, @routine, @weekday + flat_day), 0)
  trip = @absences.first_where(it => it.covers(usual))
    else return Cell { life, flat_day, due_day: usual }

  can_wait = flat_day > trip.back and 2 * (flat_day - trip.eve) > life
  waits = trip.has_begun() or full_day == trip.eve or can_wait
  Cell { life, flat_day, due_day: if waits { trip.back } else { trip.eve } }
}

// Whether it's changed in a round on `day`.
fn Cell.joins(self, day: Int, share_days: ShareDays) -> Bool {
  @due_day == day or (@due_day - day <= share_days and 2 * (@flat_day - day) <= @life)
}

// How long before it's flat a battery is changed. Her routine gives way if it would waste more than
// half of the battery.
fn days_early(life: Int, routine: Routine, flat_weekday: Int) -> Int {
  spare = routine.spare_days
  if routine.change_day.number is some(wanted) {
    early = spare + (flat_weekday - spare - wanted).floor_mod(7)
    if early <= life / 2 { return early }
  }

  min(spare, life / 2)
}

pub fn plan_without_sharing(take network: Network, days: Size) -> List<Round> {
  network.routine.share_days = 0
  plan_rounds(network, days)
}

pub fn battery_count(rounds: [Round]) -> Int { rounds.sum(it => it.sensors.size) }

// A line of the shopping list.
pub data Purchase { battery: Battery, mah: Capacity, count: Int }

// How many batteries of each kind and capacity the rounds need. The smallest come first, and ties
// are in the menu's order.
pub fn shopping_list(rounds: [Round]) -> List<Purchase> {
  // She's never told to buy a battery that none of the sensors takes.
  claim every line in result {
    any round in rounds {
      any it in round.sensors { it.battery == line.battery and it.capacity_mah == line.mah }
    }
  }

  var counts = Map<(Battery, Capacity), Int>()
  for round in rounds {
    for sensor in round.sensors {
      counts.get_or_insert((sensor.battery, sensor.capacity_mah), 0) += 1
    }
  }

  counts
    .map(((battery, mah), count) => Purchase { battery, mah, count })
    .sorted_by(it => (it.mah, Int(it.battery)))
}
