import ./forecast { Forecast }
import ./gardens { Seeds, grow }
import ./snapshot { snapshots_on }
import ./tree { Tree }

test "each sensor is in one loss, which has its day and a fault on its route" (seeds: Seeds) {
  network = grow(seeds)
  tree = Tree(network)
  snapshots = snapshots_on(tree, Forecast(tree), 0)
  losses = losses_of(snapshots)
  expect losses == losses.sorted_by(it => it.day)
  for now in snapshots {
    own = losses.filter(it => it.culprit == now.id or it.cut_off.has(now.id))
    expect own.map(it => it.day) == [now.silent_day]
    expect network.branch(own[0].culprit).has(now.id)
    if own[0].culprit == now.id {
      expect own[0].is_link == (network.working_quality(now.id, now.sensor.relay) is none)
    }
  }
}

test "the bands and the losses both add up to the readings that arrive" (seeds: Seeds) {
  tree = Tree(grow(seeds))
  forecast = Forecast(tree)
  snapshots = snapshots_on(tree, forecast, 0)
  for stage in forecast.stages {
    for day in [max(stage.start - 1, 0), stage.start] {
      var top = 0
      for band in bands_of(snapshots).filter(it => day < it.silent_day) {
        expect band.below == top
        top += band.rate
      }

      expect top == forecast.arriving(tree, day)
      expect top == losses_of(snapshots).filter(it => day < it.day).sum(it => it.rate)
    }
  }
}
