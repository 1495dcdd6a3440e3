// What carries the facts about each battery's own change over to the rounds, a day at a time.
part of schedule

spec fn Diary.is_of(self, network: Network) -> Bool {
  @routine == network.routine
    and @weekday == network.date.weekday()
    and @absences == absences_of(network.trips, network.date)
}

spec fn Diary.is_away(self, day: Int) -> Bool { is_covered(@absences, day) }

// All that the rounds need of the day on which a battery is due.
spec fn FittedBattery.is_well_timed(self, diary: Diary) -> Bool {
  opaque

  (routine, margin) = (diary.routine, min(diary.routine.spare_days, @life / 2))
  @life >= 1
    and @due_day >= 0
    and not diary.is_away(@due_day)
    and (every day in 0..@due_day { diary.is_away(day) or day + margin < @flat_day })
    and (every trip in diary.absences {
      if 0 <= trip.eve < @due_day and @flat_day < trip.eve + @life { @flat_day > trip.back }
    })
    and (2 * (@flat_day - @due_day) <= @life
      or any trip in diary.absences { trip.eve == @due_day and @flat_day <= trip.back })
    and (routine.change_day.allows(diary.weekday + @due_day)
      or @due_day == 0
      or diary.is_away(@due_day - 1)
      or diary.is_away(@due_day + 1)
      or @life < 2 * (routine.spare_days + 6))
}

// What a round on `day` does to one battery. It passes by a sensor that's off, which has none
// fitted.
spec fn Diary.is_step(
  self,
  was: FittedBattery?,
  is_listed: Bool,
  now: FittedBattery?,
  day: Int,
) -> Bool {
  (some(before), some(after)) = (was, now) else return was == now and not is_listed
  is_listed
      == (before.due_day == day
        or (before.due_day - day <= @routine.share_days
          and 2 * (before.flat_day - day) <= before.life))
    and if is_listed {
      after.life == before.life
        and after.flat_day == day + after.life
        and after.due_day > day
        and after.is_well_timed(self)
    } else {
      after == before
    }
}

spec fn Diary.is_round(
  self,
  network: Network,
  before: [FittedBattery?],
  round: Round,
  after: [FittedBattery?],
  day: Int,
) -> Bool {
  round.day(network) == day
    and before.size == network.sensors.size
    and after.size == network.sensors.size
    and (round.sensors.is_empty() or is_choice_of(round.sensors, network.sensors))
    and every i, sensor in network.sensors {
      @is_step(before[i], round.sensors.has(sensor), after[i], day)
    }
}

// Whether the rounds serve a sensor on the days before `next`, and leave `left_in` in it.
spec fn is_on_track(
  network: Network,
  diary: Diary,
  rounds: [Round],
  sensor: Sensor,
  drain: Int,
  left_in: FittedBattery?,
  next: Int,
) -> Bool {
  opaque

  battery = left_in else return sensor.is_off
  first_flat_day = days_in(sensor.charge_nah, drain)
  not sensor.is_off
    and battery.life == life_of(sensor, drain)
    and battery.due_day >= next
    and battery.is_well_timed(diary)
    and first_flat_day <= battery.flat_day <= next + battery.life
    and lasts(network, rounds, sensor, drain, next, battery.flat_day - 1)
    and (every round in rounds {
      round.day(network) < next
        and if round.sensors.has(sensor) { round.day(network) + battery.life <= battery.flat_day }
    })
    and stays_charged(network, rounds, sensor, drain, next, 0)
    and is_ready_for_trips(network, rounds, sensor, drain, next)
    and keeps_routine(network, rounds, sensor, drain, next)
    and is_thrifty(network, rounds, sensor, drain)
}

spec fn are_on_track(
  network: Network,
  diary: Diary,
  traffic: [Traffic],
  rounds: [Round],
  fitted: [FittedBattery?],
  next: Int,
) -> Bool {
  traffic.size == network.sensors.size
    and fitted.size == network.sensors.size
    and are_proper(network, traffic, rounds, next)
    and every i, sensor in network.sensors {
      is_on_track(network, diary, rounds, sensor, traffic[i].drain_nah, fitted[i], next)
    }
}

spec fn are_proper(network: Network, traffic: [Traffic], rounds: [Round], next: Int) -> Bool {
  (every k in 1..rounds.size { rounds[k - 1].day(network) < rounds[k].day(network) })
    and every round in rounds {
      0 <= round.day(network) < next
        and is_home(network, round.day(network))
        and is_choice_of(round.sensors, network.sensors)
        and has_reason(network, round, traffic)
        and every it in round.sensors { not it.is_off }
    }
}

proof fn one_rests(
  network: Network,
  diary: Diary,
  rounds: [Round],
  sensor: Sensor,
  drain: Int,
  battery: FittedBattery?,
  day: Size,
) {
  require diary.is_of(network) and battery?.due_day != day
  require is_on_track(network, diary, rounds, sensor, drain, battery, day)
  claim is_on_track(network, diary, rounds, sensor, drain, battery, day + 1)
}

proof fn one_goes_round(
  network: Network,
  diary: Diary,
  earlier: [Round],
  round: Round,
  rounds: [Round],
  sensor: Sensor,
  drain: Int,
  before: FittedBattery?,
  after: FittedBattery?,
  day: Size,
) {
  require diary.is_of(network) and rounds == earlier + [round] and round.day(network) == day
  require is_on_track(network, diary, earlier, sensor, drain, before, day)
  require diary.is_step(before, round.sensors.has(sensor), after, day)
  claim is_on_track(network, diary, rounds, sensor, drain, after, day + 1)
}

proof fn all_rest(
  network: Network,
  diary: Diary,
  traffic: [Traffic],
  rounds: [Round],
  fitted: [FittedBattery?],
  day: Size,
) {
  require diary.is_of(network) and are_on_track(network, diary, traffic, rounds, fitted, day)
  require every it in fitted { it?.due_day != day }
  claim are_on_track(network, diary, traffic, rounds, fitted, day + 1)

  prove every i, sensor in network.sensors {
    is_on_track(network, diary, rounds, sensor, traffic[i].drain_nah, fitted[i], day + 1)
  } by {
    one_rests(network, diary, rounds, sensor, traffic[i].drain_nah, fitted[i], day)
  }
}

proof fn all_go_round(
  network: Network,
  diary: Diary,
  traffic: [Traffic],
  earlier: [Round],
  rounds: [Round],
  before: [FittedBattery?],
  after: [FittedBattery?],
  day: Size,
) {
  require diary.is_of(network) and are_on_track(network, diary, traffic, earlier, before, day)
  require any it in before { it?.due_day == day }
  require rounds.size == earlier.size + 1 and rounds == earlier + [rounds[earlier.size]]
  require diary.is_round(network, before, rounds[earlier.size], after, day)
  claim are_on_track(network, diary, traffic, rounds, after, day + 1)

  spec round = rounds[earlier.size]
  prove every i, sensor in network.sensors {
    is_on_track(network, diary, rounds, sensor, traffic[i].drain_nah, after[i], day + 1)
  } by {
    one_goes_round(
      network,
      diary,
      earlier,
      round,
      rounds,
      sensor,
      traffic[i].drain_nah,
      before[i],
      after[i],
      day,
    )
  }

  // The battery that's due gives the round its day.
  if before.find_where(it => it?.due_day == day) is some(i) and before[i] is some(due) {
    prove due.is_well_timed(diary) and due.life == life_of(network.sensors[i], traffic[i].drain_nah)
    prove round.sensors.has(network.sensors[i])
    prove is_home(network, day) and is_fair_day(network, day, due.life)
    prove has_reason(network, round, traffic)
  }
}
