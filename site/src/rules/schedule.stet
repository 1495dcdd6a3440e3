// Plans battery changes so that none goes flat. With every sensor kept alive, traffic never drops,
// so each fresh battery in a sensor lasts as long as the one before.
import time { Date }
import ./forecast { days_lasting }
import ./network { Network }
import ./sensor { Capacity, Sensor }
import ./settings { Routine }
import ./traffic { daily_traffic }
import ./tree { Tree }

// One walk round the garden, and the sensors that get a battery on it.
pub data Round { key date: Date, sensors: List<Sensor> }

// The rounds of the next `days` days, in order.
pub fn plan_rounds(network: Network, days: Size) -> List<Round> {
  traffic = daily_traffic(Tree(network), network.sensors.map(it => it.full_charge()))
  var due = Map<Int, List<Sensor>>()
  for i, sensor in network.sensors {
    flat_day = days_lasting(sensor.charge_nah, traffic[i].drain_nah)
    life = days_lasting(sensor.full_charge(), traffic[i].drain_nah)
    for day in change_days(flat_day, life, days, network.routine, network.date.weekday()) {
      due.get_or_insert(day, []).push(sensor)
    }
  }

  due.map((day, sensors) => Round { date: network.date_of(day), sensors }).sorted_by(it => it.date)
}

// The days to change a battery that would be flat on `flat_day`, if a fresh one lasts `life` days.
// Day 0 falls on `weekday`.
fn change_days(flat_day: Int, life: Int, days: Size, routine: Routine, weekday: Int) -> List<Int> {
  require flat_day >= 0 and life >= 1
  claim every day in result { 0 <= day < days }

  // Each battery is changed by the day that it would be flat, or else outlasts the calendar.
  claim (result.first() else days) <= flat_day
  claim every i in 1..result.size { result[i] <= result[i - 1] + life }
  claim if result.last() is some(last) { days <= last + life }

  // No fresh battery is thrown away before half of its life is over.
  claim every i in 1..result.size { 2 * (result[i] - result[i - 1]) >= life }

  var changes = List<Int>(), next_flat = flat_day
  loop {
    day = max(next_flat - days_early(life, routine, weekday + next_flat), 0)
    if day >= days { return changes }
    changes.push(day)
    next_flat = day + life
  }
}

// How long before it's flat a battery is changed. Her routine gives way if it would waste more than
// half of the battery.
fn days_early(life: Int, routine: Routine, flat_weekday: Int) -> Int {
  spare = routine.spare_days
  if routine.change_day.number is some(wanted) {
    early = spare + (flat_weekday - spare - wanted).floor_mod(7)
    if early <= life / 2 { return early }
  }

  min(spare, life / 2)
}

// How many batteries of each capacity the rounds need, smallest first.
pub fn shopping_list(rounds: [Round]) -> List<(Capacity, Int)> {
  var counts = Map<Capacity, Int>()
  for round in rounds {
    for sensor in round.sensors { counts.get_or_insert(sensor.capacity_mah, 0) += 1 }
  }

  counts.map((mah, count) => (mah, count)).sorted()
}
