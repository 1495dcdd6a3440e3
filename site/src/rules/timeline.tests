import ./forecast { Forecast }
import ./gardens { Seeds, grow, switch_some_off }
import ./snapshot { snapshots_on }
import ./tree { Tree }

test "each sensor that's on is in one loss, which has its day and a fault on its route" (
  seeds: Seeds,
  switches: u32,
) {
  var network = grow(seeds)
  if each(false, true) { switch_some_off(edit network, switches) }
  tree = Tree(network)
  snapshots = snapshots_on(tree, Forecast(tree), 0)
  losses = losses_of(snapshots)
  expect losses == losses.sorted_by(it => it.day)
  for now in snapshots {
    own = losses.filter(it => it.culprit == now.id or it.cut_off.has(now.id))
    if now.sensor.is_off {
      expect own.is_empty() and bands_of(snapshots).all(it => it.id != now.id)
      continue
    }

    expect own.size == 1 and own[0].day == now.fate?.silent_day
    expect network.branch(own[0].culprit).has(now.id)
    if own[0].culprit == now.id {
      is_linked = network.working_quality(now.id, now.sensor.relay) is not none
      is_relay_off = network.sensor(now.sensor.relay)?.is_off == true
      expect (own[0].fault == :link) == not is_linked
      expect (own[0].fault == :relay_off) == (is_linked and is_relay_off)
    }
  }
}

test "the bands and the losses both add up to the readings that arrive" (
  seeds: Seeds,
  switches: u32,
) {
  var network = grow(seeds)
  if each(false, true) { switch_some_off(edit network, switches) }
  tree = Tree(network)
  forecast = Forecast(tree)
  snapshots = snapshots_on(tree, forecast, 0)
  for stage in forecast.stages {
    for day in [max(stage.start - 1, 0), stage.start] {
      var top = 0
      for band in bands_of(snapshots).filter(it => day < it.silent_day) {
        expect band.below == top
        top += band.rate
      }

      expect top == forecast.arriving(tree, day)
      expect top == losses_of(snapshots).filter(it => day < it.day).sum(it => it.rate)
    }
  }
}
