// The lemmas that take a forecast's claims from its stages to single days.
part of forecast

// Every live battery has some charge on the last morning of the shortest life.
proof fn nobody_dies_sooner(tree: Tree, stage: Stage, lives: [Int], shortest: Int) {
  require is_traffic_of(tree, stage.charges, stage.traffic) and lives.size == stage.charges.size
  require every i, charge in stage.charges {
    charge == 0 or (shortest <= lives[i] and (lives[i] - 1) * stage.traffic[i].drain_nah < charge)
  }

  claim every i, charge in stage.charges {
    charge == 0 or stage.left_on(i, stage.start + shortest - 1) > 0
  }
}

proof fn stages_are_in_order(tree: Tree, forecast: Forecast) {
  require forecast.is_of(tree)
  claim every later, stage in forecast.stages {
    every earlier in 0..later { forecast.stages[earlier].start < stage.start }
  }
}

proof fn nobody_dies_within_a_stage(tree: Tree, forecast: Forecast, day: Size) {
  require forecast.is_of(tree)

  spec stage = forecast.stage_on(day)
  claim is_traffic_of(tree, stage.charges, stage.traffic)
  claim every i, charge in stage.charges { (charge == 0) == (stage.left_on(i, day) == 0) }
  claim every i, charge in stage.charges { (charge == 0) == (forecast.flat_days[i] <= day) }
}

proof fn charges_never_rise(tree: Tree, forecast: Forecast, day: Size) {
  require forecast.is_of(tree)
  claim every i, node in tree.nodes {
    forecast.stage_on(day).left_on(i, day) <= node.sensor.charge_nah
  }

  prove every i, node in tree.nodes {
    every k in 0..forecast.stages.size { forecast.stages[k].charges[i] <= node.sensor.charge_nah }
  }
}

// Until the first of them goes flat, the sensors that are on drain as they do on day 0. The stages
// may change sooner, as the batteries of those that are off leak away.
proof fn drains_steadily(tree: Tree, forecast: Forecast, first: Stage, day: Size) {
  require forecast.is_of(tree)
  require is_start(tree, first) and is_traffic_of(tree, first.charges, first.traffic)
  require every i, node in tree.nodes {
    day == 0 or node.sensor.is_off or first.left_on(i, day - 1) > 0
  }

  decreases day
  claim every i, node in tree.nodes {
    node.sensor.is_off or forecast.stage_on(day).left_on(i, day) == first.left_on(i, day)
  }

  if day == 0 {
    agrees_with_each_day(tree, forecast, 0)
  } else {
    spec eve = forecast.stage_on(day - 1)
    drains_steadily(tree, forecast, first, day - 1)
    agrees_with_each_day(tree, forecast, day - 1)
    ignores_who_is_off(tree, first.charges, first.traffic, eve.charges, eve.traffic)
  }
}

// So the shortest life at that drain ends on the first flat day of a sensor that's on.
proof fn shortest_life_ends_first(
  tree: Tree,
  forecast: Forecast,
  first: Stage,
  lives: [Int],
  shortest: Size,
) {
  require forecast.is_of(tree)
  require is_start(tree, first) and is_traffic_of(tree, first.charges, first.traffic)
  require lives.size == tree.nodes.size and is_shortest(tree, lives, shortest)
  require every i, days in lives {
    first.left_on(i, days) == 0 and (days == 0 or first.left_on(i, days - 1) > 0)
  }

  claim is_shortest(tree, forecast.flat_days, shortest)

  drains_steadily(tree, forecast, first, shortest)
  agrees_with_each_day(tree, forecast, shortest)
  if shortest > 0 {
    drains_steadily(tree, forecast, first, shortest - 1)
    agrees_with_each_day(tree, forecast, shortest - 1)
  }
}

// The earliest silence is on day 0 if some sensor is stranded, and otherwise on the first flat day.
proof fn earliest_silence(tree: Tree, forecast: Forecast, shortest: Size, first: Int) {
  require forecast.is_of(tree) and is_shortest(tree, forecast.flat_days, shortest)
  require first == if any i in 0..tree.nodes.size { is_stranded(tree, i) } { 0 } else { shortest }
  claim every it in forecast.silences {
    if it is some(silence) { silence.day >= first }
  }

  claim any it in forecast.silences { it?.day == first }
}

// A sensor is heard just while all of its route is on, with charge and working links.
pub proof fn heard_over_a_clear_route(tree: Tree, forecast: Forecast, day: Size, start: Size) {
  require forecast.is_of(tree) and start < tree.nodes.size
  claim (forecast.silences[start] is some(it) and day < it.day) == every upper, node in tree.nodes {
    if upper == start or is_above(tree, upper, start) {
      day < forecast.flat_days[upper] and node.quality is not none and not node.sensor.is_off
    }
  }

  if forecast.silences[start] is some(it)
      and it.fault == :relay_off
      and tree.nodes[it.culprit].relay is some(relay) {
    relay_is_above(tree, relay, it.culprit, start)
  }
}

proof fn relay_is_above(tree: Tree, relay: Size, hop: Size, start: Size) {
  require tree.nodes.get(hop)?.relay == relay and (hop == start or is_above(tree, hop, start))
  decreases start
  claim is_above(tree, relay, start)

  if hop != start and tree.nodes.get(start)?.relay is some(next) {
    relay_is_above(tree, relay, hop, next)
  }
}

// The sensor that hands a reading from `start` to the house, or none if it doesn't get that far.
spec fn last_hop(tree: Tree, charges: [Size], start: Int) -> Int? {
  decreases max(start, 0)
  claim if result is some(hop) { 0 <= hop < tree.nodes.size }

  node = try tree.nodes.get(start)
  if (charges.get(start) else 0) == 0 or node.quality is none or node.sensor.is_off { return none }
  relay = node.relay else return start
  last_hop(tree, charges, relay)
}

// The readings of the first `count` sensors that one of the first `hops` hands to the house.
spec fn delivered_by(tree: Tree, charges: [Size], hops: Int, count: Int) -> Int {
  decreases max(count, 0)
  claim hops > 0 or result == 0

  node = tree.nodes.get(count - 1) else return 0
  is_delivered = last_hop(tree, charges, count - 1) is some(hop) and hop < hops
  delivered_by(tree, charges, hops, count - 1) + if is_delivered { node.sensor.rate() } else { 0 }
}

proof fn delivered_by_one_more(tree: Tree, charges: [Size], hop: Size, count: Size) {
  spec is_last =
    tree.nodes.get(hop) is some(node) and node.relay is none and node.quality is not none
  claim delivered_by(tree, charges, hop + 1, count) - delivered_by(tree, charges, hop, count)
    == if is_last { readings_through(tree, charges, hop, count) } else { 0 }

  prove every start in 0..count {
    (last_hop(tree, charges, start) == hop) == (is_last and is_sent_by(tree, charges, start, hop))
  }

  if count > 0 { delivered_by_one_more(tree, charges, hop, count - 1) }
}

proof fn heard_readings_are_delivered(tree: Tree, forecast: Forecast, day: Size) {
  require forecast.is_of(tree)

  spec stage = forecast.stage_on(day)
  spec size = tree.nodes.size
  claim forecast.readings_heard(tree, day, size) == delivered_by(tree, stage.charges, size, size)

  prove every i in 0..size {
    (last_hop(tree, stage.charges, i) is not none)
      == (forecast.silences[i] is some(it) and day < it.day)
  } by {
    delivered_over_a_clear_route(tree, stage.charges, i)
    heard_over_a_clear_route(tree, forecast, day, i)
  }
}

proof fn delivered_over_a_clear_route(tree: Tree, charges: [Size], start: Size) {
  require start < tree.nodes.size and charges.size == tree.nodes.size
  decreases start
  claim (last_hop(tree, charges, start) is not none) == every upper, node in tree.nodes {
    if upper == start or is_above(tree, upper, start) {
      charges[upper] > 0 and node.quality is not none and not node.sensor.is_off
    }
  }

  if tree.nodes[start].relay is some(relay) { delivered_over_a_clear_route(tree, charges, relay) }
}
