import zone
import ./forecast { aged_to }
import ./gardens { Seeds, friday, grow, small_garden }
import ./settings { ChangeDay }

fn summary(network: Network, days: Size) -> List<Text> {
  plan_rounds(network, days)
    .map(round => "{round.date} {round.sensors.map(it => Text(it.name)).join(" ")}")
}

test "a battery is changed on the last Saturday that leaves a week to spare" {
  // Vine lasts 42 days, so it would first be flat on Friday, February 19. Shed would on April 20.
  expect summary(small_garden(), 100)
    == ["2027-02-06 Vine", "2027-03-13 Vine", "2027-04-10 Shed", "2027-04-17 Vine"]
}

test "on any day, just the spare days are left" {
  var network = small_garden()
  network.routine = Routine { change_day: :whenever, spare_days: 2 }
  expect summary(network, 100) == ["2027-02-17 Vine", "2027-03-29 Vine"]
}

test "flat and short-lived batteries don't wait for Saturday" {
  expect change_days(0, 100, 30, Routine {}, 1) == [0]
  expect change_days(4, 4, 7, Routine {}, 1) == [2, 4, 6]
  expect change_days(1, 1, 3, Routine {}, 1) == [1, 2]
}

test "if she follows the calendar, no battery begins a day flat" (seeds: Seeds, routine: Routine) {
  var network = grow(seeds)
  network.routine = routine
  (tree, rounds) = (Tree(network), plan_rounds(network, 90))
  var charges = network.sensors.map(it => it.charge_nah)
  for day in 0..90 {
    if rounds.first_where(it => it.date == network.date_of(day)) is some(round) {
      for i, sensor in network.sensors {
        if round.sensors.has(sensor) { charges[i] = sensor.full_charge() }
      }
    }

    expect charges.all(charge => charge > 0)
    for i, traffic in daily_traffic(tree, charges) {
      charges[i] = max(charges[i] - traffic.drain_nah, 0)
    }
  }
}

// This goes by the day's name, so that it doesn't share the numbers in ChangeDay.
fn suits_her(network: Network, day: Int) -> Bool {
  wanted = network.routine.change_day
  weekday = zone.format("%A", network.date_of(day.floor_mod(7)).start_of_day())
  wanted == :whenever or weekday.lower_ascii() == wanted.name
}

// Whether she would change this battery today, if she looked at it each morning with no calendar.
fn is_due(network: Network, sensor: Sensor, drain: Int) -> Bool {
  left = (sensor.charge_nah + drain - 1) / drain
  life = (sensor.capacity_mah * 1_000_000 + drain - 1) / drain
  var last_chance = left - network.routine.spare_days
  while not suits_her(network, last_chance) { last_chance -= 1 }

  if 2 * (left - last_chance) <= life { return last_chance <= 0 }
  left <= network.routine.spare_days and 2 * left <= life
}

test "each change is on the last of her days that leaves her days to spare" (
  seeds: Seeds,
  routine: Routine,
) {
  var network = grow(seeds)
  network.routine = routine
  drains = daily_traffic(Tree(network), network.sensors.map(_ => 1)).map(it => it.drain_nah)
  var printed = plan_rounds(network, 90)
  for day in 0..90 {
    // As long as she keeps to it, the page goes on showing the calendar that she printed.
    expect plan_rounds(network, 90 - day).map(ids_on) == printed.map(ids_on)

    var due = List<Size>()
    for i, sensor in network.sensors {
      if is_due(network, sensor, drains[i]) { due.push(sensor.id) }
    }

    if not due.is_empty() {
      expect printed.first().map(ids_on) == (network.date, due)
      _ = printed.remove(0)
    }

    network.fit_batteries(due)
    expect network.sensors.all(it => it.charge_nah > 0)
    network = aged_to(network, network.date_of(1))
  }

  expect printed.is_empty()
}

fn ids_on(round: Round) -> (Date, List<Size>) { (round.date, round.sensors.map(it => it.id)) }

test "every change is on her weekday, whichever day the calendar starts on" {
  var network = small_garden(small_garden().date_of(each(0..7)))
  network.routine.change_day = ChangeDay.all[each(1..8)]
  rounds = plan_rounds(network, 365)
  weekdays = Set.of(rounds.map(it => zone.format("%As", it.date.start_of_day())))
  expect weekdays.size == 1 and weekdays.has(network.routine.change_day.label)
}

test "the shopping list counts together just those that read the same, in order" (
  walks: List<List<(Battery, Bool)>>,
) {
  model = small_garden().sensors[0]
  rounds = walks.map(walk => Round {
    date: friday,
    sensors: walk.map(((battery, is_large)) => Sensor {
      ..model,
      battery,
      capacity_mah: if is_large { 3000 } else { 600 },
    }),
  })

  var expected = List<Purchase>()
  for mah in [600, 3000] {
    for battery in Battery.all {
      count = rounds.sum(
        round => round.sensors.count(it => it.battery == battery and it.capacity_mah == mah)
      )
      if count > 0 { expected.push(Purchase { battery, mah, count }) }
    }
  }

  expect shopping_list(rounds) == expected
}
