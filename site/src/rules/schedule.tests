import ./gardens { Seeds, grow, small_garden }

fn summary(network: Network, days: Size) -> List<Text> {
  plan_rounds(network, days)
    .map(round => "{round.date} {round.sensors.map(it => Text(it.name)).join(" ")}")
}

test "a battery is changed on the last Saturday that leaves a week to spare" {
  // Vine lasts 42 days, so it would first be flat on Friday, February 19. Shed would on April 20.
  expect summary(small_garden(), 100)
    == ["2027-02-06 Vine", "2027-03-13 Vine", "2027-04-10 Shed", "2027-04-17 Vine"]
}

test "on any day, just the spare days are left" {
  var network = small_garden()
  network.routine = Routine { change_day: :whenever, spare_days: 2 }
  expect summary(network, 100) == ["2027-02-17 Vine", "2027-03-29 Vine"]
}

test "flat and short-lived batteries don't wait for Saturday" {
  expect change_days(0, 100, 30, Routine {}, 1) == [0]
  expect change_days(4, 4, 7, Routine {}, 1) == [2, 4, 6]
  expect change_days(1, 1, 3, Routine {}, 1) == [1, 2]
}

test "if she follows the calendar, no battery begins a day flat" (seeds: Seeds, routine: Routine) {
  var network = grow(seeds)
  network.routine = routine
  (tree, rounds) = (Tree(network), plan_rounds(network, 90))
  var charges = network.sensors.map(it => it.charge_nah)
  for day in 0..90 {
    if rounds.first_where(it => it.date == network.date_of(day)) is some(round) {
      for i, sensor in network.sensors {
        if round.sensors.has(sensor) { charges[i] = sensor.full_charge() }
      }
    }

    expect charges.all(charge => charge > 0)
    for i, traffic in daily_traffic(tree, charges) {
      charges[i] = max(charges[i] - traffic.drain_nah, 0)
    }
  }
}
