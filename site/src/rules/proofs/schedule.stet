// What carries the claims about one sensor's days over to the rounds.
part of schedule

// Whether a sensor is in a round on each of these days, and in no other.
spec fn is_listed_on(network: Network, rounds: [Round], sensor: Sensor, days: [Int]) -> Bool {
  (every day in days {
    any round in rounds { round.day(network) == day }
  }) and every round in rounds { round.sensors.has(sensor) == days.has(round.day(network)) }
}

// Whether `due` has all the days of the sensors before `next`, and the days `begun` of that one.
spec fn is_gathered(
  due: Map<Int, List<Sensor>>,
  sensors: [Sensor],
  changes: [List<Int>],
  next: Int,
  begun: [Int],
) -> Bool {
  (every i, days in changes {
    if i < next {
      every day in days { due.has(day) }
    }
  })
    and (every day in begun { due.has(day) })
    and every day, listed in due {
      is_choice_of(listed, sensors) and every i, sensor in sensors {
        listed.has(sensor)
          == if i < next {
            changes.get(i) is some(days) and days.has(day)
          } else {
            i == next and begun.has(day)
          }
      }
    }
}

// On every day, the battery that's in has over `margin` days left.
spec fn keeps_margin(changes: [Int], flat_day: Int, life: Int, days: Int, margin: Int) -> Bool {
  every day in 0..days {
    day + margin < flat_day
      or any fitted in changes { fitted <= day and day + margin < fitted + life }
  }
}

spec fn wastes_little(changes: [Int], flat_day: Int, life: Int) -> Bool {
  every k, day in changes {
    2 * (flat_day - day) <= life and every earlier in changes[..k] { 2 * (day - earlier) >= life }
  }
}

spec fn keeps_weekday(changes: [Int], life: Int, routine: Routine, weekday: Int) -> Bool {
  if life >= 2 * (routine.spare_days + 6) {
    every day in changes { day == 0 or routine.change_day.allows(weekday + day) }
  }
}

spec fn are_good_days(
  network: Network,
  changes: [Int],
  sensor: Sensor,
  drain: Int,
  days: Int,
) -> Bool {
  opaque

  (routine, flat_day, life) =
    (network.routine, days_in(sensor.charge_nah, drain), life_of(sensor, drain))
  keeps_margin(changes, flat_day, life, days, min(routine.spare_days, life / 2))
    and wastes_little(changes, flat_day, life)
    and keeps_weekday(changes, life, routine, network.date.weekday())
}

proof fn rounds_serve_all(
  network: Network,
  rounds: [Round],
  traffic: [Traffic],
  changes: [List<Int>],
  days: Size,
) {
  require traffic.size == network.sensors.size and changes.size == network.sensors.size
  require every i, sensor in network.sensors {
    traffic[i].drain_nah > 0
      and are_good_days(network, changes[i], sensor, traffic[i].drain_nah, days)
      and is_listed_on(network, rounds, sensor, changes[i])
  }

  claim every i, sensor in network.sensors {
    drain = traffic[i].drain_nah
    stays_charged(network, rounds, sensor, drain, days, 0)
      and keeps_routine(network, rounds, sensor, drain, days)
      and is_thrifty(network, rounds, sensor, drain)
  } by {
    rounds_serve_one(network, rounds, sensor, traffic[i].drain_nah, changes[i], days)
  }
}

proof fn rounds_serve_one(
  network: Network,
  rounds: [Round],
  sensor: Sensor,
  drain: Int,
  changes: [Int],
  days: Size,
) {
  require drain > 0 and are_good_days(network, changes, sensor, drain, days)
  require is_listed_on(network, rounds, sensor, changes)
  claim stays_charged(network, rounds, sensor, drain, days, 0)
  claim keeps_routine(network, rounds, sensor, drain, days)
  claim is_thrifty(network, rounds, sensor, drain)

  spec margin = min(network.routine.spare_days, life_of(sensor, drain) / 2)
  prove stays_charged(network, rounds, sensor, drain, days, margin)
}
