// Plans battery changes around her trips, so that none goes flat if she can help it. With every
// sensor kept alive, traffic never drops, so each fresh battery lasts as long as the one before. A
// sensor that's off stays off, and gets none.
import time { Date, epoch_day }
import ./batteries { Battery }
import ./forecast { days_lasting }
import ./network { Network }
import ./sensor { Capacity, Sensor }
import ./settings { Routine, ShareDays }
import ./stated
import ./traffic { Traffic, daily_traffic, is_traffic_of }
import ./tree { Tree }
import ./trips { Absence, absences_of, are_in_order, is_away, is_covered }

part proofs/schedule

// One walk round the garden, and the sensors that get a battery on it.
pub data Round { key date: Date, sensors: List<Sensor> }

// The rounds of the next `days` days, in order. There's one on each day that some battery is due.
pub fn plan_rounds(network: Network, days: Size) -> List<Round> {
  spec busiest = full_traffic(network)

  // Each round has a day of its own, and lists some of her sensors, once each.
  claim every k in 1..result.size { result[k - 1].day(network) < result[k].day(network) }
  claim every round in result {
    0 <= round.day(network) < days and is_choice_of(round.sensors, network.sensors)
  }

  // No round falls on a day away.
  claim every round in result { is_home(network, round.day(network)) }

  // A sensor that's off is in no round.
  claim every round in result {
    every it in round.sensors { not it.is_off }
  }

  // If she follows it, no other's battery begins a day flat while she's at home.
  claim every i, sensor in network.sensors {
    sensor.is_off or stays_charged(network, result, sensor, busiest[i].drain_nah, days, 0)
  }

  claim every i, sensor in network.sensors {
    sensor.is_off or is_ready_for_trips(network, result, sensor, busiest[i].drain_nah, days)
  }

  claim every i, sensor in network.sensors {
    sensor.is_off or keeps_routine(network, result, sensor, busiest[i].drain_nah, days)
  }

  claim every i, sensor in network.sensors {
    sensor.is_off or is_thrifty(network, result, sensor, busiest[i].drain_nah)
  }

  // Sharing never sends her out on another weekday. Some battery in the round needed that day.
  claim every round in result { has_reason(network, round, busiest) }

  traffic = full_traffic(network)
  diary = Diary {
    routine: network.routine,
    weekday: network.date.weekday(),
    absences: absences_of(network.trips, network.date),
  }

  var fitted: List<FittedBattery?> = List.filled_by(traffic.size, i => {
    sensor = network.sensors[i]
    if sensor.is_off { none } else { diary.first_battery(sensor, traffic[i].drain_nah) }
  })

  var rounds = List<Round>()
  for day in 0..days {
    invariant are_on_track(network, diary, traffic, rounds, fitted, day)

    spec earlier = rounds
    spec before = fitted
    if fitted.any(it => it?.due_day == day) {
      rounds.push(diary.go_round(network, edit fitted, day))
      proof all_go_round(network, diary, traffic, earlier, rounds, before, fitted, day)
    } else {
      proof all_rest(network, diary, traffic, rounds, fitted, day)
    }
  }

  rounds
}

spec fn is_choice_of(chosen: [Sensor], sensors: [Sensor]) -> Bool {
  not chosen.is_empty() and every k, it in chosen { sensors.has(it) and not chosen[..k].has(it) }
}

pub spec fn is_home(network: Network, day: Int) -> Bool {
  not is_away(network.trips, network.date, day)
}

// Whether the battery that's in on the evening of `day` has the charge to begin the day `until`.
pub spec fn lasts(
  network: Network,
  rounds: [Round],
  sensor: Sensor,
  drain: Int,
  day: Int,
  until: Int,
) -> Bool {
  until < days_in(sensor.charge_nah, drain) or any round in rounds {
    round.sensors.has(sensor)
      and round.day(network) <= day
      and until < round.day(network) + life_of(sensor, drain)
  }
}

// On each day at home, the battery that's in has enough charge to begin the day `margin` days
// later.
pub spec fn stays_charged(
  network: Network,
  rounds: [Round],
  sensor: Sensor,
  drain: Int,
  days: Int,
  margin: Int,
) -> Bool {
  opaque

  every day in 0..days {
    if is_home(network, day) { lasts(network, rounds, sensor, drain, day, day + margin) }
  }
}

// The battery that she leaves in lasts the trip, or else as long as one that's fitted on the eve.
pub spec fn is_ready_for_trips(
  network: Network,
  rounds: [Round],
  sensor: Sensor,
  drain: Int,
  days: Int,
) -> Bool {
  opaque

  every trip in absences_of(network.trips, network.date) {
    until = min(trip.back, trip.eve + life_of(sensor, drain) - 1)
    if 0 <= trip.eve < days { lasts(network, rounds, sensor, drain, trip.eve, until) }
  }
}

// While she's at home, a battery has her days to spare, or half of its life if that's less. With no
// sharing, each one that lasts long enough keeps to her weekday.
spec fn keeps_routine(
  network: Network,
  rounds: [Round],
  sensor: Sensor,
  drain: Int,
  days: Int,
) -> Bool {
  opaque

  (routine, life) = (network.routine, life_of(sensor, drain))
  stays_charged(network, rounds, sensor, drain, days, min(routine.spare_days, life / 2))
    and every round in rounds {
      if round.sensors.has(sensor) and routine.share_days == 0 {
        is_fair_day(network, round.day(network), life)
      }
    }
}

// A battery's own change is on her weekday, unless it's due today, she's away on the day before or
// after, or waiting for her weekday might waste over half of it. Her weekday can be up to 6 days
// before the last day that leaves her days to spare.
spec fn is_fair_day(network: Network, day: Int, life: Int) -> Bool {
  network.routine.change_day.allows(network.date.weekday() + day)
    or day == 0
    or not (is_home(network, day - 1) and is_home(network, day + 1))
    or life < 2 * (network.routine.spare_days + 6)
}

spec fn has_reason(network: Network, round: Round, traffic: [Traffic]) -> Bool {
  opaque

  any i, sensor in network.sensors {
    round.sensors.has(sensor)
      and traffic.get(i) is some(it)
      and is_fair_day(network, round.day(network), life_of(sensor, it.drain_nah))
  }
}

// No battery is taken out with over half of a fresh one's life left, except on the eve of a trip
// that it wouldn't last.
spec fn is_thrifty(network: Network, rounds: [Round], sensor: Sensor, drain: Int) -> Bool {
  opaque

  life = life_of(sensor, drain)
  every round in rounds {
    day = round.day(network)
    if round.sensors.has(sensor) {
      may_go(network, day, days_in(sensor.charge_nah, drain), life) and every earlier in rounds {
        fitted = earlier.day(network)
        if earlier.sensors.has(sensor) and fitted < day {
          may_go(network, day, fitted + life, life)
        }
      }
    }
  }
}

spec fn may_go(network: Network, day: Int, flat_day: Int, life: Int) -> Bool {
  2 * (flat_day - day) <= life or any trip in absences_of(network.trips, network.date) {
    trip.eve == day and flat_day <= trip.back
  }
}

// How many days a battery begins with some charge.
pub spec fn days_in(charge: Int, drain: Int) -> Int { charge.ceil_div(max(drain, 1)) }

pub spec fn life_of(sensor: Sensor, drain: Int) -> Int {
  days_in(stated.full_nah(sensor.capacity_mah), drain)
}

pub spec fn Round.day(self, network: Network) -> Int { epoch_day(@date) - epoch_day(network.date) }

// The traffic while every battery has charge.
pub fn full_traffic(network: Network) -> List<Traffic> {
  claim is_traffic_of(Tree(network), network.sensors.map(it => it.full_charge()), result)
  claim result.size == network.sensors.size and every it in result { it.drain_nah > 0 }
  claim every i, it in result {
    it.drain_nah >= stated.daily_leak_nah(network.sensors[i].capacity_mah)
  }

  daily_traffic(Tree(network), network.sensors.map(it => it.full_charge()))
}

// The battery that's in a sensor that's on, once the rounds so far are done. A fresh one lasts
// `life` days, and `due_day` is that of its own change.
data FittedBattery { life: Int, flat_day: Int, due_day: Int }

// When she can go out, and when she'd like to. Day 0 falls on `weekday`.
data Diary { routine: Routine, weekday: Int, absences: List<Absence> }

fn Diary.first_battery(self, sensor: Sensor, drain: Int) -> FittedBattery {
  proved require drain > 0 and are_in_order(@absences)
  claim result.life == life_of(sensor, drain)
    and result.flat_day == days_in(sensor.charge_nah, drain)
  claim 0 <= result.flat_day <= result.life and result.is_well_timed(self)

  life = days_lasting(sensor.full_charge(), drain)
  if sensor.charge_nah == sensor.full_charge() { return @fresh_battery(life, 0) }
  @battery(life, days_lasting(sensor.charge_nah, drain), none)
}

fn Diary.fresh_battery(self, life: Int, day: Size) -> FittedBattery {
  proved require life >= 1 and are_in_order(@absences)

  @battery(life, day + life, day)
}

// `full_day` is the day on whose morning the battery is full, if there is one.
fn Diary.battery(self, life: Int, flat_day: Int, full_day: Int?) -> FittedBattery {
  proved require life >= 1 and flat_day >= 0 and are_in_order(@absences)
  proved require if full_day is some(day) { day >= 0 and flat_day == day + life }
  claim result.life == life and result.flat_day == flat_day and result.is_well_timed(self)
  claim if full_day is some(day) and not @is_away(day) { result.due_day > day }

  usual = max(flat_day - days_early(life, @routine, @weekday + flat_day), 0)
  trip = @absences.first_where(it => it.covers(usual))
    else return FittedBattery { life, flat_day, due_day: usual }

  can_wait = flat_day > trip.back and 2 * (flat_day - trip.eve) > life
  waits = trip.has_begun() or full_day == trip.eve or can_wait
  FittedBattery { life, flat_day, due_day: if waits { trip.back } else { trip.eve } }
}

// Changes the batteries that are due on `day`, and those that can share their round.
fn Diary.go_round(self, network: Network, edit fitted: List<FittedBattery?>, day: Size) -> Round {
  proved require fitted.size == network.sensors.size
    and are_in_order(@absences)
    and not @is_away(day)
  proved require every it in fitted {
    if it is some(battery) { battery.life >= 1 }
  }

  claim @is_round(network, old fitted, result, fitted, day)

  spec before = fitted
  var sensors = List<Sensor>()
  for i, sensor in network.sensors {
    invariant every j, other in network.sensors {
      if j < i {
        @is_step(before[j], sensors.has(other), fitted[j], day)
      } else {
        fitted[j] == before[j] and not sensors.has(other)
      }
    }

    if fitted[i] is some(battery) and battery.joins(day, @routine.share_days) {
      sensors.push(sensor)
      fitted[i] = @fresh_battery(battery.life, day)
    }
  }

  Round { date: network.date_of(day), sensors }
}

// Whether it's changed in a round on `day`.
fn FittedBattery.joins(self, day: Int, share_days: ShareDays) -> Bool {
  @due_day == day or (@due_day - day <= share_days and 2 * (@flat_day - day) <= @life)
}

// How long before it's flat a battery is changed. Her routine gives way if it would waste more than
// half of the battery.
fn days_early(life: Int, routine: Routine, flat_weekday: Int) -> Int {
  spare = routine.spare_days
  if routine.change_day.number is some(wanted) {
    early = spare + (flat_weekday - spare - wanted).floor_mod(7)
    if early <= life / 2 { return early }
  }

  min(spare, life / 2)
}

pub fn plan_without_sharing(take network: Network, days: Size) -> List<Round> {
  network.routine.share_days = 0
  plan_rounds(network, days)
}

pub fn battery_count(rounds: [Round]) -> Int { rounds.sum(it => it.sensors.size) }

// A line of the shopping list.
pub data Purchase { battery: Battery, mah: Capacity, count: Int }

// How many batteries of each kind and capacity the rounds need. The smallest come first, and ties
// are in the menu's order.
pub fn shopping_list(rounds: [Round]) -> List<Purchase> {
  // She's never told to buy a battery that none of the sensors takes.
  claim every line in result {
    any round in rounds {
      any it in round.sensors { it.battery == line.battery and it.capacity_mah == line.mah }
    }
  }

  var counts = Map<(Battery, Capacity), Int>()
  for round in rounds {
    for sensor in round.sensors {
      counts.get_or_insert((sensor.battery, sensor.capacity_mah), 0) += 1
    }
  }

  counts
    .map(((battery, mah), count) => Purchase { battery, mah, count })
    .sorted_by(it => (it.mah, Int(it.battery)))
}
