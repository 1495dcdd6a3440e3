import ./forecast { Forecast }
import ./gardens { Seeds, grow, switch_some_off }
import ./losses { losses_of }
import ./tree { Tree }

test "the sensors that are on have a band each, and bands and losses add up to what arrives" (
  seeds: Seeds,
  switches: u32,
) {
  var network = grow(seeds)
  if each(false, true) { switch_some_off(edit network, switches) }
  tree = Tree(network)
  forecast = Forecast(tree)
  losses = losses_of(tree, forecast)
  expect bands_of(losses).map(it => it.id).sorted()
    == network.sensors.filter(it => not it.is_off).map(it => it.id).sorted()

  for stage in forecast.stages {
    for day in [max(stage.start - 1, 0), stage.start] {
      var top = 0
      for band in bands_of(losses).filter(it => day < it.silent_day) {
        expect band.below == top
        top += band.rate
      }

      expect top == forecast.arriving(tree, day)
      expect top == losses.filter(it => day < it.day).sum(it => it.rate())
    }
  }
}
