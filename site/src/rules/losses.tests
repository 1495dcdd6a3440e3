import ./gardens { Seeds, grow, switch_some_off }
import ./snapshot { snapshots_on }

test "each sensor that's on is in one loss, which has its day and a fault on its route" (
  seeds: Seeds,
  switches: u32,
) {
  var network = grow(seeds)
  if each(false, true) { switch_some_off(edit network, switches) }
  tree = Tree(network)
  snapshots = snapshots_on(tree, Forecast(tree), 0)
  losses = losses_of(tree, Forecast(tree))
  expect losses == losses.sorted_by(it => it.day)
  for now in snapshots {
    own = losses.filter(it => it.culprit == now.sensor or it.cut_off.has(now.sensor))
    if now.sensor.is_off {
      expect own.is_empty()
      continue
    }

    expect own.size == 1 and own[0].day == now.fate?.silent_day
    expect network.branch(own[0].culprit.id).has(now.id)
    if own[0].culprit.id == now.id {
      is_linked = network.working_quality(now.id, now.sensor.relay) is not none
      is_relay_off = network.sensor(now.sensor.relay)?.is_off == true
      expect (own[0].fault == :link) == not is_linked
      expect (own[0].fault == :relay_off) == (is_linked and is_relay_off)
    }
  }
}

test "a day's culprits, and those that they cut off, are each in the garden's order" (
  seeds: Seeds,
  switches: u32,
) {
  var network = grow(seeds)
  if each(false, true) { switch_some_off(edit network, switches) }
  tree = Tree(network)
  snapshots = snapshots_on(tree, Forecast(tree), 0)
  losses = losses_of(tree, Forecast(tree))
  for loss in losses {
    that_day = losses.filter(it => it.day == loss.day)
    silenced = snapshots.filter(it => it.fate?.silent_day == loss.day)
    others = silenced.filter(it => it.fate?.culprit != it.id)
    expect that_day.map(it => it.culprit)
      == silenced.filter(it => it.fate?.culprit == it.id).map(it => it.sensor)
    expect cut_off_by(tree, that_day) == others.map(it => it.sensor)
    expect loss.cut_off
      == others.filter(it => it.fate?.culprit == loss.culprit.id).map(it => it.sensor)
  }
}
