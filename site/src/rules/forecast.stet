// Plays the days forward, with nobody changing a battery. Day 0 is the network's own date, and a
// sensor works on any day that it begins with some charge.
import ./network { Network, StartDate }
import ./traffic { Traffic, daily_traffic }
import ./tree { Tree, is_above }

// A run of days on which the traffic stays the same, with the charges on the first of them.
pub data Stage { start: Int, charges: List<Size>, traffic: List<Traffic> }

pub type Fault = battery | link

// The first day that the house doesn't hear a sensor, and whose battery or link is to blame.
pub data Silence { day: Int, culprit: Size, fault: Fault }

// Its lists go by position in the tree. A flat day is the first that a battery begins empty.
pub data Forecast { stages: List<Stage>, flat_days: List<Int>, silences: List<Silence> }

pub fn Forecast.new(tree: Tree) -> Forecast {
  claim result.flat_days.size == tree.nodes.size and result.silences.size == tree.nodes.size

  // A sensor goes silent as soon as it, or any relay above it, dies.
  claim every i, silence in result.silences {
    every upper, flat_day in result.flat_days {
      if upper == i or is_above(tree, upper, i) { silence.day <= flat_day }
    }
  }

  // It never goes silent for no reason.
  claim every i, silence in result.silences { is_explained(tree, result.flat_days, i, silence) }

  // The shortcut that judges moves gives the earliest of these days.
  claim if first_silence(tree) is some(first) {
    (every silence in result.silences { silence.day >= first })
      and any silence in result.silences { silence.day == first }
  }

  (stages, flat_days) = run_down(tree)
  Forecast { silences: find_silences(tree, flat_days), stages, flat_days }
}

spec fn is_explained(tree: Tree, flat_days: [Int], position: Int, silence: Silence) -> Bool {
  culprit = tree.nodes.get(silence.culprit) else return false
  (silence.culprit == position or is_above(tree, silence.culprit, position))
    and match silence.fault {
      :battery => flat_days.get(silence.culprit) == silence.day
      :link => culprit.quality is none and silence.day == 0
    }
}

// The day on which the house first misses a sensor, or none if there are no sensors. Traffic
// doesn't change until then, so there's no need to play the rest.
pub fn first_silence(tree: Tree) -> Int? {
  if tree.nodes.any(node => node.quality is none) { return 0 }
  first_stage(tree).days_left().min()
}

fn first_stage(tree: Tree) -> Stage {
  stage_from(tree, 0, tree.nodes.map(node => node.sensor.charge_nah))
}

fn stage_from(tree: Tree, start: Int, take charges: List<Size>) -> Stage {
  Stage { start, traffic: daily_traffic(tree, charges), charges }
}

// How many days each battery would last, if the stage went on for ever.
fn Stage.days_left(self) -> List<Int> {
  List.filled_by(@charges.size, i => days_lasting(@charges[i], @traffic[i].drain_nah))
}

pub fn days_lasting(charge: Size, drain: Int) -> Int {
  if charge == 0 { 0 } else { charge.ceil_div(drain) }
}

pub fn Stage.charges_on(self, day: Int) -> List<Size> {
  List.filled_by(@charges.size, i => max(@charges[i] - (day - @start) * @traffic[i].drain_nah, 0))
}

// Skips from each battery's death to the next. Returns the stages, and each sensor's flat day.
fn run_down(tree: Tree) -> (List<Stage>, List<Int>) {
  spec lives = first_stage(tree).days_left()
  spec shortest = lives.min() else 0
  claim result.1.size == tree.nodes.size
  claim every i, day in result.1 { day >= shortest and (lives[i] > shortest or day == shortest) }

  var stages = List<Stage>(), flat_days = List.filled(tree.nodes.size, 0)
  var stage = first_stage(tree)
  while stage.days_left().filter(days => days > 0).min() is some(length) {
    invariant flat_days.size == tree.nodes.size and stage.charges.size == tree.nodes.size
    invariant stage.traffic == daily_traffic(tree, stage.charges)

    // The first stage ends at the shortest life, and no later one touches a battery that's flat.
    invariant if stages.is_empty() {
      stage == first_stage(tree) and every day in flat_days { day == 0 }
    } else {
      stage.start >= shortest and every i, day in flat_days {
        day >= shortest and (lives[i] > shortest or (day == shortest and stage.charges[i] == 0))
      }
    }

    end = stage.start + length
    flat_days =
      List.filled_by(flat_days.size, i => if stage.charges[i] > 0 { end } else { flat_days[i] })
    stages.push(stage)
    stage = stage_from(tree, end, stage.charges_on(end))
  }

  stages.push(stage)
  (stages, flat_days)
}

spec fn is_right(tree: Tree, flat_days: [Int], position: Int, silence: Silence) -> Bool {
  is_explained(tree, flat_days, position, silence)
    and (tree.nodes.get(position)?.quality is not none or silence.day == 0)
    and every upper, flat_day in flat_days {
      if upper == position or is_above(tree, upper, position) { silence.day <= flat_day }
    }
}

// Relays come before their sensors, so one pass takes each silence all the way down.
fn find_silences(tree: Tree, flat_days: [Int]) -> List<Silence> {
  require flat_days.size == tree.nodes.size
  proved require every day in flat_days { day >= 0 }
  claim result.size == tree.nodes.size
  claim every i, silence in result { is_right(tree, flat_days, i, silence) }

  var silences = List<Silence>()
  for i, node in tree.nodes {
    if node.quality is none {
      silences.push(Silence { day: 0, culprit: i, fault: :link })
    } else if node.relay is some(relay) and silences[relay].day < flat_days[i] {
      silences.push(silences[relay])
    } else {
      silences.push(Silence { day: flat_days[i], culprit: i, fault: :battery })
    }
  }

  silences
}

pub fn Forecast.stage_on(self, day: Int) -> read Stage {
  @stages.last_where(stage => stage.start <= day) else panic("a forecast begins on day 0")
}

pub fn Forecast.last_silence(self) -> Int { @silences.map(it => it.day).max() else 0 }

// The readings that reach the house on a day, in thousandths.
pub fn Forecast.arriving(self, tree: Tree, day: Int) -> Int {
  var total = 0
  for i, traffic in @stage_on(day).traffic {
    if tree.nodes[i].relay is none and tree.nodes[i].quality is not none {
      total += traffic.messages()
    }
  }

  total
}

// The network as it will be on a later date, when its batteries have run down that far.
pub fn aged_to(take network: Network, date: StartDate) -> Network {
  days = Int(date.day_number()) - network.date.day_number()
  if days <= 0 { return network }
  charges = Forecast(Tree(network)).stage_on(days).charges_on(days)
  network.set_charges(date, charges)
  network
}
