import time
import zone
import ./forecast { aged_to }
import ./gardens {
  Seeds, add_trips, away, friday, grow, is_out, march_1, plant, small_garden, switch_some_off, trip,
}
import ./sensor { Percent, house }
import ./settings { ChangeDay, Radio }

fn summary(network: Network, days: Size) -> List<Text> {
  plan_rounds(network, days)
    .map(round => "{round.date} {round.sensors.map(it => Text(it.name)).join(" ")}")
}

test "a battery is changed on the last Saturday that leaves a week to spare" {
  // Vine lasts 42 days, so it would first be flat on Friday, February 19. Shed would on April 20.
  expect summary(small_garden(), 100)
    == ["2027-02-06 Vine", "2027-03-13 Vine", "2027-04-10 Shed", "2027-04-17 Vine"]
}

test "on any day, just the spare days are left" {
  var network = small_garden()
  network.routine = Routine { change_day: :whenever, spare_days: 2 }
  expect summary(network, 100) == ["2027-02-17 Vine", "2027-03-29 Vine"]
}

// The days of a lone sensor's changes, from a Monday. It uses a little over 1 mAh a day.
fn change_days(life: Capacity, percent: Percent, days: Size) -> List<Int> {
  var network = Network(march_1)
  network.radio = Radio { send_uah: 40.00, receive_uah: 0.00, sleep_ua: 2 }
  plant(edit network, "Moss", house, mah: life, percent: percent)
  plan_rounds(network, days).map(it => time.days_between(march_1, it.date))
}

test "flat and short-lived batteries don't wait for Saturday" {
  expect change_days(100, 0, 30) == [0]
  expect change_days(4, 100, 7) == [2, 4, 6]
  expect change_days(1, 100, 3) == [1, 2]
}

test "if she follows the calendar, no battery begins a day flat" (
  seeds: Seeds,
  routine: Routine,
  switches: u32,
) {
  var network = grow(seeds)
  network.routine = routine
  if each(false, true) { switch_some_off(edit network, switches) }
  (tree, rounds) = (Tree(network), plan_rounds(network, 90))
  var charges = network.sensors.map(it => it.charge_nah)
  for day in 0..90 {
    if rounds.first_where(it => it.date == network.date_of(day)) is some(round) {
      for i, sensor in network.sensors {
        if round.sensors.has(sensor) { charges[i] = sensor.full_charge() }
      }
    }

    for i, sensor in network.sensors { expect sensor.is_off or charges[i] > 0 }
    for i, traffic in daily_traffic(tree, charges) {
      charges[i] = max(charges[i] - traffic.drain_nah, 0)
    }
  }
}

// This goes by the day's name, so that it doesn't share the numbers in ChangeDay.
fn suits_her(network: Network, day: Int) -> Bool {
  wanted = network.routine.change_day
  weekday = zone.format("%A", network.date_of(day.floor_mod(7)).start_of_day())
  wanted == :whenever or weekday.lower_ascii() == wanted.name
}

// In how many days she would change this battery for its own sake, if she had no calendar.
fn days_to_wait(network: Network, left: Int, life: Int) -> Int {
  var last_chance = left - network.routine.spare_days
  while not suits_her(network, last_chance) { last_chance -= 1 }

  if 2 * (left - last_chance) <= life { return max(last_chance, 0) }
  var day = max(left - network.routine.spare_days, 0)
  while 2 * (left - day) > life { day += 1 }

  day
}

// The same wait, once it has been moved out of any trip. She's at home today.
fn moved_for_trip(network: Network, wait: Int, left: Int, life: Int, is_full: Bool) -> Int {
  var eve = wait, back = wait
  while is_out(network, eve) { eve -= 1 }

  while is_out(network, back) { back += 1 }

  if (is_full and eve == 0) or (left > back and 2 * (left - eve) > life) { back } else { eve }
}

// The batteries that she would change today, if she looked at each one every morning.
fn due_today(network: Network, drains: [Int]) -> List<Size> {
  if is_out(network, 0) { return [] }
  var due = List<Size>(), goes_out = false
  for i, sensor in network.sensors {
    if sensor.is_off { continue }
    full = sensor.capacity_mah * 1_000_000
    (left, life) =
      ((sensor.charge_nah + drains[i] - 1) / drains[i], (full + drains[i] - 1) / drains[i])
    usual = days_to_wait(network, left, life)
    wait = moved_for_trip(network, usual, left, life, sensor.charge_nah == full)
    if wait == 0 { goes_out = true }
    if wait == 0 or (wait <= network.routine.share_days and 2 * left <= life) {
      due.push(sensor.id)
    }
  }

  if goes_out { due } else { [] }
}

test "each change is on the last of her days that will do, unless it's shared or moved for a trip" (
  seeds: Seeds,
  routine: Routine,
  travel: u32,
) {
  set_time_limit(120s)
  var network = grow(seeds)
  network.routine = routine
  if each(true, false) { network.routine.share_days = 0 }
  if each(true, false) { add_trips(edit network, travel) }
  expect_as_walked(network)
}

test "a sensor that's off is passed by, and the others' changes follow the same rules" (
  seeds: Seeds,
  routine: Routine,
  travel: u32,
  switches: u32,
) {
  set_time_limit(120s)
  var network = grow(seeds)
  network.routine = routine
  switch_some_off(edit network, switches)
  if each(true, false) { add_trips(edit network, travel) }
  expect_as_walked(network)
}

fn expect_as_walked(take network: Network) {
  drains = daily_traffic(Tree(network), network.sensors.map(_ => 1)).map(it => it.drain_nah)
  var printed = plan_rounds(network, 90), went_flat = false
  for day in 0..90 {
    // As long as she keeps to it, the page goes on showing the calendar that she printed. A battery
    // that goes flat on a trip eases the drain on its relays, and then she prints it again.
    if went_flat { printed = plan_rounds(network, 90 - day) }
    expect plan_rounds(network, 90 - day).map(ids_on) == printed.map(ids_on)

    due = due_today(network, drains)
    if not due.is_empty() {
      expect printed.first().map(ids_on) == (network.date, due)
      _ = printed.remove(0)
    }

    expect printed.all(it => it.date > network.date)
    network.fit_batteries(due)
    went_flat = network.sensors.any(it => it.charge_nah == 0 and not it.is_off)
    expect not went_flat or is_out(network, 0)
    network = aged_to(network, network.date_of(1))
  }

  expect printed.is_empty()
}

// Whether she would change this battery today, if she has no trips and shares no rounds.
fn is_due(network: Network, sensor: Sensor, drain: Int) -> Bool {
  left = (sensor.charge_nah + drain - 1) / drain
  life = (sensor.capacity_mah * 1_000_000 + drain - 1) / drain
  var last_chance = left - network.routine.spare_days
  while not suits_her(network, last_chance) { last_chance -= 1 }

  if 2 * (left - last_chance) <= life { return last_chance <= 0 }
  left <= network.routine.spare_days and 2 * left <= life
}

test "with no trips and no sharing, each battery is changed on just the days that it's due" (
  seeds: Seeds,
  routine: Routine,
) {
  var network = grow(seeds)
  network.routine = Routine { ..routine, share_days: 0 }
  drains = daily_traffic(Tree(network), network.sensors.map(_ => 1)).map(it => it.drain_nah)
  planned = plan_rounds(network, 90).map(ids_on)
  var walked = List<(Date, List<Size>)>()
  for _ in 0..90 {
    var due = List<Size>()
    for i, sensor in network.sensors {
      if is_due(network, sensor, drains[i]) { due.push(sensor.id) }
    }

    network.fit_batteries(due)
    if not due.is_empty() { walked.push((network.date, due)) }
    network = aged_to(network, network.date_of(1))
  }

  expect planned == walked
}

fn ids_on(round: Round) -> (Date, List<Size>) { (round.date, round.sensors.map(it => it.id)) }

test "every change is on her weekday, whichever day the calendar starts on" {
  var network = small_garden(small_garden().date_of(each(0..7)))
  network.routine.change_day = ChangeDay.all[each(1..8)]
  rounds = plan_rounds(network, 365)
  weekdays = Set.of(rounds.map(it => zone.format("%As", it.date.start_of_day())))
  expect weekdays.size == 1 and weekdays.has(network.routine.change_day.label)
}

test "a battery joins a round from just her days later, but not with over half of its life left" {
  var network = small_garden(march_1)
  network.routine.share_days = each(21, 90)
  expect summary(network, 140)
    == ["2027-04-03 Vine", "2027-05-08 Shed Vine", "2027-06-12 Vine", "2027-07-17 Shed Vine"]

  network.routine.share_days = 20
  expect summary(network, 140)
    == ["2027-04-03 Vine", "2027-05-08 Vine", "2027-05-29 Shed Vine", "2027-07-03 Vine"]
}

test "a battery may join a round from beyond the calendar's end" {
  var network = small_garden(march_1)
  network.routine.share_days = 21
  expect summary(network, 69) == ["2027-04-03 Vine", "2027-05-08 Shed Vine"]
}

test "a change on a day away moves to the eve, unless the battery is over half full and will last" {
  // Vine has 21 of its 42 days left on March 22, and would be flat on April 12.
  expect summary(away(22, 40), 90) == ["2027-03-22 Vine", "2027-04-24 Vine", "2027-05-29 Shed Vine"]
  expect summary(away(21, 40), 90) == ["2027-04-11 Vine", "2027-05-15 Vine", "2027-05-29 Shed"]
  expect summary(away(14, 41), 85) == ["2027-03-14 Vine", "2027-04-17 Vine", "2027-05-22 Vine"]
}

test "a change waits for her if the trip has begun, or the battery is full on the eve" {
  expect summary(away(each(-4, 0, 1), 50), 90)
    == ["2027-04-21 Vine", "2027-05-22 Vine", "2027-05-29 Shed"]
}

test "a battery that's nearly full is still changed on the eve of a trip that it won't last" {
  var network = away(1, 50)
  network.set_charges(march_1, network.sensors.map(it => it.charge_nah - 1))
  expect summary(network, 52) == ["2027-03-01 Vine", "2027-04-21 Vine"]
}

test "a change moves to the eve from beyond the calendar's end" {
  expect summary(away(22, 40), 22) == ["2027-03-22 Vine"] and summary(away(22, 40), 21) == []
}

test "one day at home between two trips is both a first day back and an eve" {
  var network = away(1, 39)
  network.trips.add(trip(march_1, 41, 105))
  expect summary(network, 107) == ["2027-04-10 Shed Vine", "2027-06-15 Vine"]
}

test "the shopping list counts together just those that read the same, in order" (
  walks: List<List<(Battery, Bool)>>,
) {
  model = small_garden().sensors[0]
  rounds = walks.map(walk => Round {
    date: friday,
    sensors: walk.map(((battery, is_large)) => Sensor {
      ..model,
      battery,
      capacity_mah: if is_large { 3000 } else { 600 },
    }),
  })

  var expected = List<Purchase>()
  for mah in [600, 3000] {
    for battery in Battery.all {
      count = rounds.sum(
        round => round.sensors.count(it => it.battery == battery and it.capacity_mah == mah)
      )
      if count > 0 { expected.push(Purchase { battery, mah, count }) }
    }
  }

  expect shopping_list(rounds) == expected
}
