// The lemmas that take a forecast's claims from its stages to single days.
part of forecast

proof fn stages_are_in_order(tree: Tree, forecast: Forecast) {
  require forecast.is_of(tree)
  claim every later, stage in forecast.stages {
    every earlier in 0..later { forecast.stages[earlier].start < stage.start }
  }
}

proof fn nobody_dies_within_a_stage(tree: Tree, forecast: Forecast, day: Size) {
  require forecast.is_of(tree)

  spec stage = forecast.stage_on(day)
  claim is_traffic_of(tree, stage.charges, stage.traffic)
  claim every i, charge in stage.charges { (charge == 0) == (stage.left_on(i, day) == 0) }
  claim every i, charge in stage.charges { (charge == 0) == (forecast.flat_days[i] <= day) }
}

proof fn charges_never_rise(tree: Tree, forecast: Forecast, day: Size) {
  require forecast.is_of(tree)
  claim every i, node in tree.nodes {
    forecast.stage_on(day).left_on(i, day) <= node.sensor.charge_nah
  }

  prove every i, node in tree.nodes {
    every k in 0..forecast.stages.size { forecast.stages[k].charges[i] <= node.sensor.charge_nah }
  }
}
