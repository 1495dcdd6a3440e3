// Plays the days forward, with nobody changing a battery or a switch. Day 0 is the network's own
// date, and a sensor that's on works on any day that it begins with some charge.
import time { Date }
import ./network { Network, StartDate }
import ./sensor { Id, Sensor }
import ./stated
import ./traffic {
  Traffic, daily_traffic, depends_on_who_lives, ignores_who_is_off, is_sent_by, is_traffic_of,
  readings_through,
}
import ./tree { Tree, is_above }

part proofs/forecast

// A run of days on which the traffic stays the same, with the charges on the first of them.
pub data Stage { start: Int, charges: List<Size>, traffic: List<Traffic> }

pub type Fault = battery | link | relay_off

// The first day that the house doesn't hear a sensor, and who is to blame. A sensor that's off
// never is, so a silence behind it is put down to the sensor that still reports to it.
pub data Silence { day: Int, culprit: Size, fault: Fault }

// Its lists go by position in the tree. A flat day is the first that a battery begins empty. A
// sensor that's off has no silence.
pub data Forecast { stages: List<Stage>, flat_days: List<Int>, silences: List<Silence?> }

pub fn Forecast.new(tree: Tree) -> Forecast {
  claim result.flat_days.size == tree.nodes.size and result.silences.size == tree.nodes.size

  // Just the sensors that are on go silent, and one that's off is never blamed.
  claim every i, it in result.silences {
    (it is none) == tree.nodes[i].sensor.is_off
      and if it is some(silence) { not tree.nodes[silence.culprit].sensor.is_off }
  }

  // A sensor goes silent as soon as it, or any relay above it, dies.
  claim every i, it in result.silences {
    every upper, flat_day in result.flat_days {
      if it is some(silence) and (upper == i or is_above(tree, upper, i)) {
        silence.day <= flat_day
      }
    }
  }

  // A link that isn't working silences its sensor, and every sensor behind it, from the start. So
  // does a relay that's off.
  claim every i, it in result.silences {
    every upper, node in tree.nodes {
      if it is some(silence) and (upper == i or is_above(tree, upper, i)) {
        if node.quality is none or node.sensor.is_off { silence.day == 0 }
      }
    }
  }

  // It never goes silent for no reason.
  claim every i, it in result.silences {
    if it is some(silence) { is_explained(tree, result.flat_days, i, silence) }
  }

  // In every stage, each reading is counted at each hop, and paid for.
  claim every stage in result.stages { is_traffic_of(tree, stage.charges, stage.traffic) }

  // The stages run the batteries down, and the flat days are when they run out.
  claim result.is_of(tree)

  // The shortcut that judges moves gives the earliest of these days.
  claim if first_silence(tree) is some(first) {
    (every it in result.silences {
      if it is some(silence) { silence.day >= first }
    }) and any it in result.silences { it?.day == first }
  }

  (stages, flat_days) = run_down(tree)
  forecast = Forecast { silences: find_silences(tree, flat_days), stages, flat_days }
  proof if first_silence(tree) is some(first) and shortest_life(tree) is some(days) {
    shortest_life_ends_first(tree, forecast, first_stage(tree), first_stage(tree).days_left(), days)
    earliest_silence(tree, forecast, days, first)
  }

  forecast
}

// All that's known of a tree's forecast, for the claims of code that's given one.
pub spec fn Forecast.is_of(self, tree: Tree) -> Bool {
  is_run_down(tree, @stages, @flat_days)
    and @silences.size == tree.nodes.size
    and every i, silence in @silences { is_right(tree, @flat_days, i, silence) }
}

// The stages begin on day 0 with the sensors' charges, and follow on until every battery is flat.
spec fn is_run_down(tree: Tree, stages: [Stage], flat_days: [Int]) -> Bool {
  first = stages.first() else return false
  is_start(tree, first)
    and flat_days.size == tree.nodes.size
    and (every stage in stages { is_traffic_of(tree, stage.charges, stage.traffic) })
    and (every k in 1..stages.size { stages[k - 1].leads_to(stages[k]) })
    and (every charge in stages[stages.size - 1].charges { charge == 0 })
    and (every stage in stages { stage.has_no_late_deaths(flat_days) })
    and (every k in 1..stages.size {
      stages[k - 1].has_no_early_deaths(flat_days, stages[k].start)
    })
    and every day in flat_days { day >= 0 }
}

spec fn is_start(tree: Tree, stage: Stage) -> Bool {
  stage.start == 0
    and every i, node in tree.nodes { stage.charges.get(i) == node.sensor.charge_nah }
}

// What's left in a battery on the morning of `day`, at this stage's drain.
pub spec fn Stage.left_on(self, i: Int, day: Int) -> Int {
  drain = @traffic.get(i)?.drain_nah else 0
  max((@charges.get(i) else 0) - (day - @start) * drain, 0)
}

// The next stage takes over the charges, and no battery is flat before it does.
spec fn Stage.leads_to(self, next: Stage) -> Bool {
  @start < next.start and every i, charge in next.charges {
    charge == @left_on(i, next.start) and (@charges.get(i) == 0 or @left_on(i, next.start - 1) > 0)
  }
}

spec fn Stage.has_no_late_deaths(self, flat_days: [Int]) -> Bool {
  every i, day in flat_days {
    if @charges.get(i) == 0 { day <= @start }
  }
}

spec fn Stage.has_no_early_deaths(self, flat_days: [Int], end: Int) -> Bool {
  every i, day in flat_days {
    if @charges.get(i) != 0 { day >= end }
  }
}

spec fn is_explained(tree: Tree, flat_days: [Int], position: Int, silence: Silence) -> Bool {
  culprit = tree.nodes.get(silence.culprit) else return false
  (silence.culprit == position or is_above(tree, silence.culprit, position))
    and not culprit.sensor.is_off
    and match silence.fault {
      :battery => flat_days.get(silence.culprit) == silence.day
      :link => culprit.quality is none and silence.day == 0
      :relay_off =>
        culprit.relay is some(relay) and tree.nodes[relay].sensor.is_off and silence.day == 0
    }
}

// The day on which the house first misses a sensor, or none if no sensor is on. Traffic doesn't
// change until then, so there's no need to play the rest.
pub fn first_silence(tree: Tree) -> Int? {
  claim (result is none) == every node in tree.nodes { node.sensor.is_off }
  claim result
    == if any i in 0..tree.nodes.size { is_stranded(tree, i) } { 0 } else { shortest_life(tree) }

  for i in 0..tree.nodes.size {
    if is_stranded(tree, i) { return 0 }
  }

  shortest_life(tree)
}

// Whether a sensor is on, but can't get a message to its relay.
fn is_stranded(tree: Tree, position: Size) -> Bool {
  node = tree.nodes[position]
  not node.sensor.is_off and (node.quality is none or tree.is_relay_off(position))
}

// The days until the first battery goes flat in a sensor that's on.
fn shortest_life(tree: Tree) -> Int? {
  claim is_shortest(tree, first_stage(tree).days_left(), result)

  lives = first_stage(tree).days_left()
  var shortest: Int? = none
  for i, days in lives {
    if not tree.nodes[i].sensor.is_off { shortest = min(shortest else days, days) }
  }

  shortest
}

// Whether `shortest` is the least of the lives of the sensors that are on.
spec fn is_shortest(tree: Tree, lives: [Int], shortest: Int?) -> Bool {
  (every i, days in lives {
    tree.nodes.get(i)?.sensor.is_off == true or (shortest is some(least) and least <= days)
  })
    and (shortest is none or any i, days in lives {
      tree.nodes.get(i)?.sensor.is_off == false and days == shortest
    })
}

fn first_stage(tree: Tree) -> Stage {
  stage_from(tree, 0, tree.nodes.map(node => node.sensor.charge_nah))
}

fn stage_from(tree: Tree, start: Int, take charges: List<Size>) -> Stage {
  Stage { start, traffic: daily_traffic(tree, charges), charges }
}

// How many days each battery would last, if the stage went on for ever.
fn Stage.days_left(self) -> List<Int> {
  List.filled_by(@charges.size, i => days_lasting(@charges[i], @traffic[i].drain_nah))
}

pub fn days_lasting(charge: Size, drain: Int) -> Int {
  // It has some charge on the morning of its last day, and none on the next.
  claim if charge == 0 {
    result == 0
  } else if drain > 0 {
    (result - 1) * drain < charge <= result * drain
  }

  if charge == 0 { 0 } else { charge.ceil_div(drain) }
}

pub fn Stage.charges_on(self, day: Int) -> List<Size> {
  claim result.size == @charges.size and every i, charge in result { charge == @left_on(i, day) }

  List.filled_by(@charges.size, i => max(@charges[i] - (day - @start) * @traffic[i].drain_nah, 0))
}

// Skips from each battery's death to the next. Returns the stages, and each sensor's flat day.
fn run_down(tree: Tree) -> (List<Stage>, List<Int>) {
  claim result.1.size == tree.nodes.size
  claim is_run_down(tree, result.0, result.1)

  var stages = List<Stage>(), flat_days = List.filled(tree.nodes.size, 0)
  var stage = first_stage(tree)
  while stage.days_left().filter(days => days > 0).min() is some(length) {
    invariant flat_days.size == tree.nodes.size and stage.charges.size == tree.nodes.size
    invariant stage.traffic == daily_traffic(tree, stage.charges)

    // The stages so far are as is_run_down has them, and lead to this one.
    invariant is_start(tree, stages.first() else stage) and stage.start >= 0
    invariant is_traffic_of(tree, stage.charges, stage.traffic)
    invariant every it in stages { is_traffic_of(tree, it.charges, it.traffic) }
    invariant every k, it in stages { it.leads_to(stages.get(k + 1) else stage) }
    invariant every k, it in stages {
      it.has_no_early_deaths(flat_days, (stages.get(k + 1) else stage).start)
    }

    invariant every it in stages { it.has_no_late_deaths(flat_days) }
    invariant every day in flat_days { 0 <= day <= stage.start }
    invariant every it in stages {
      every i, charge in stage.charges {
        if it.charges.get(i) == 0 { charge == 0 }
      }
    }

    invariant if stages.is_empty() {
      every day in flat_days { day == 0 }
    }

    end = stage.start + length
    proof nobody_dies_sooner(tree, stage, stage.days_left(), length)
    flat_days =
      List.filled_by(flat_days.size, i => if stage.charges[i] > 0 { end } else { flat_days[i] })
    stages.push(stage)
    stage = stage_from(tree, end, stage.charges_on(end))
  }

  stages.push(stage)
  (stages, flat_days)
}

spec fn is_right(tree: Tree, flat_days: [Int], position: Int, found: Silence?) -> Bool {
  node = tree.nodes.get(position) else return false
  silence = found else return node.sensor.is_off
  not node.sensor.is_off
    and is_explained(tree, flat_days, position, silence)
    and silence.day >= 0
    and every upper, flat_day in flat_days {
      if upper == position or is_above(tree, upper, position) {
        silence.day <= flat_day
          and tree.nodes.get(upper) is some(hop)
          and if hop.quality is none or hop.sensor.is_off { silence.day == 0 }
      }
    }
}

// Relays come before their sensors, so one pass takes each silence all the way down.
fn find_silences(tree: Tree, flat_days: [Int]) -> List<Silence?> {
  require flat_days.size == tree.nodes.size
  proved require every day in flat_days { day >= 0 }
  claim result.size == tree.nodes.size
  claim every i, silence in result { is_right(tree, flat_days, i, silence) }

  var silences = List<Silence?>()
  for i, node in tree.nodes {
    if node.sensor.is_off {
      silences.push(none)
    } else if node.quality is none {
      silences.push(Silence { day: 0, culprit: i, fault: :link })
    } else if tree.is_relay_off(i) {
      silences.push(Silence { day: 0, culprit: i, fault: :relay_off })
    } else if node.relay is some(relay)
        and silences[relay] is some(above)
        and above.day < flat_days[i] {
      silences.push(above)
    } else {
      silences.push(Silence { day: flat_days[i], culprit: i, fault: :battery })
    }
  }

  silences
}

pub fn Forecast.stage_on(self, day: Int) -> read Stage {
  claim any k, stage in @stages {
    result == stage and stage.start <= day and every later in @stages[k + 1..] { day < later.start }
  }

  @stages.last_where(stage => stage.start <= day) else panic("a forecast begins on day 0")
}

// Skipping from one death to the next gives just what living through each day would.
pub proof fn agrees_with_each_day(tree: Tree, forecast: Forecast, day: Size) {
  require forecast.is_of(tree)

  spec today = forecast.stage_on(day)

  // Each morning's charge is the last one's, less that day's drain.
  claim every i, node in tree.nodes { forecast.stage_on(0).left_on(i, 0) == node.sensor.charge_nah }
  claim every i, it in today.traffic {
    forecast.stage_on(day + 1).left_on(i, day + 1) == max(today.left_on(i, day) - it.drain_nah, 0)
  }

  // The day's traffic is that of the sensors that begin it with some charge.
  claim if today.charges_on(day) returns charges { is_traffic_of(tree, charges, today.traffic) }

  // A battery is empty on its flat day and after it, and never before.
  claim every i, flat_day in forecast.flat_days {
    (today.left_on(i, day) == 0) == (flat_day <= day)
  }

  stages_are_in_order(tree, forecast)
  nobody_dies_within_a_stage(tree, forecast, day)
  if today.charges_on(day) returns charges {
    depends_on_who_lives(tree, today.charges, charges, today.traffic)
  }
}

pub fn Forecast.last_silence(self) -> Int { @silences.filter_map(it => it?.day).max() else 0 }

// The readings of those among the first `count` sensors that are on, and not silent on a day.
pub spec fn Forecast.readings_heard(self, tree: Tree, day: Int, count: Int) -> Int {
  decreases max(count, 0)

  node = tree.nodes.get(count - 1) else return 0
  found = @silences.get(count - 1) else return 0
  is_heard = found is some(silence) and day < silence.day
  @readings_heard(tree, day, count - 1) + if is_heard { node.sensor.rate() } else { 0 }
}

// The readings that reach the house on a day, in thousandths.
pub fn Forecast.arriving(self, tree: Tree, day: Size) -> Int {
  // They're those of the sensors that aren't silent yet, each counted once.
  claim if @is_of(tree) { result == @readings_heard(tree, day, tree.nodes.size) }

  stage = @stage_on(day)
  spec count = tree.nodes.size
  proof if @is_of(tree) { heard_readings_are_delivered(tree, self, day) }

  var total = 0
  for i, traffic in stage.traffic {
    invariant if @is_of(tree) { total == delivered_by(tree, stage.charges, i, count) }

    proof delivered_by_one_more(tree, stage.charges, i, count)
    if tree.nodes[i].relay is none and tree.nodes[i].quality is not none {
      total += traffic.messages()
    }
  }

  total
}

// The network as it will be on a later date, when its batteries have run down that far.
pub fn aged_to(take network: Network, date: StartDate) -> Network {
  spec away = date.day_number() - (old network).date.day_number()
  claim if away <= 0 { identical(result, old network) }
  claim result.date == if away > 0 { date } else { (old network).date }

  // The days change nothing that she entered but the charges, and none of those goes up.
  claim result.id == (old network).id and identical(result.links, (old network).links)
  claim result.radio == (old network).radio and result.routine == (old network).routine
  claim identical(result.trips, (old network).trips)
  claim result.sensors.size == (old network).sensors.size
  claim every i, it in (old network).sensors {
    charge_nah = result.sensors[i].charge_nah
    charge_nah <= it.charge_nah and result.sensors[i] == Sensor { ..it, charge_nah }
  }

  // Each battery holds what the forecast said that it would.
  claim if away > 0 and Forecast(Tree(old network)) returns foretold {
    every i, it in result.sensors { it.charge_nah == foretold.stage_on(away).left_on(i, away) }
  }

  days = Int(date.day_number()) - network.date.day_number()
  if days <= 0 { return network }
  tree = Tree(network)
  forecast = Forecast(tree)
  proof charges_never_rise(tree, forecast, days)
  network.set_charges(date, forecast.stage_on(days).charges_on(days))
  network
}

// The network on `day`, just after she fitted fresh batteries. Its past isn't kept, so this is none
// for a day before its own date, as well as for one that's still to come.
pub fn fitted_on(network: Network, ids: [Id], day: Date, today: StartDate) -> Network? {
  claim (result is not none) == (network.date <= day <= today)
  claim if result is some(fitted) { fitted.date == day }

  // The batteries that she names are full on that day, and all the rest is as the days left it.
  claim if result is some(fitted) and aged_to(network, fitted.date) returns aged {
    identical(fitted.links, aged.links)
      and identical(fitted.trips, aged.trips)
      and (fitted.id, fitted.radio, fitted.routine) == (aged.id, aged.radio, aged.routine)
      and fitted.sensors.size == aged.sensors.size
      and every i, it in aged.sensors {
        fresh = Sensor { ..it, charge_nah: stated.full_nah(it.capacity_mah) }
        fitted.sensors[i] == if ids.has(it.id) { fresh } else { it }
      }
  }

  // No battery that she didn't name gains any charge.
  claim if result is some(fitted) {
    every i, it in network.sensors {
      ids.has(it.id) or fitted.sensors[i].charge_nah <= it.charge_nah
    }
  }

  if day < network.date or day > today { return none }
  var fitted = aged_to(network, day)
  fitted.fit_batteries(ids)
  fitted
}
